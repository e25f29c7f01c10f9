// The terms and the lemma that the proofs in joint.stet use.
part of joint

pub spec fn keeps_all(actual: Truth, watched: [Limits], window: Span) -> Bool {
  every limits in watched {
    not limits.were_exceeded(actual.against(limits.safe), window)
  }
}

// Whether this history keeps the gauge's limits, and has used at least as much of them by `at`.
spec fn Gauge.is_true_of(self, actual: Truth, window: Span, at: Int) -> Bool {
  to = max(window.from, min(at, window.to))
  held = actual.against(@limits.safe)
  not @limits.were_exceeded(held, window)
    and @total <= held.minutes_out(window.from, to)
    and @open_run <= held.run_before(window.from, to)
}

spec fn follows(trail: [Gauge], actual: Truth, window: Span, at: Int) -> Bool {
  every gauge in trail { gauge.is_true_of(actual, window, at) }
}

spec fn has_follower(group: [List<Gauge>], actual: Truth, window: Span, at: Int) -> Bool {
  any trail in group { follows(trail, actual, window, at) }
}

// Whether some trail has followed this history across the window as far as `at`.
spec fn follow(trails: Trails, actual: Truth, window: Span, at: Int) -> Bool {
  any owed, group in trails {
    guess.all_true(actual, owed) and has_follower(group, actual, window, at)
  }
}

// Whether the cell went this way, as far as the gauge can tell.
spec fn Gauge.sees(self, way: Guess, actual: Truth) -> Bool {
  way.is_true_of(actual)
    and way.out == Tally.unknown(way.out.span)
    and (way.has_true_ends(actual)
      or not (way.range is some(range) and range.straddles(@limits.safe)))
}

spec fn went(way: Guess, actual: Truth, group: [List<Gauge>]) -> Bool {
  way.is_true_of(actual) and every trail in group { trail.all(gauge => gauge.sees(way, actual)) }
}

spec fn reads_out(actual: Truth, safe: Range, from: Int, to: Int) -> Bool {
  every minute in from..to {
    if actual.reading(minute) is some(degrees) { not (safe.low <= degrees <= safe.high) }
  }
}

// From `a` to `b`, every reading is out of three ranges. The first missing one has to end the run
// for `nearest`, and the others the runs for `shortest`. What's left is a run for `safe` too.
proof fn gaps_are_shared(
  actual: Truth,
  safe: Range,
  nearest: Limits,
  shortest: Limits,
  start: Int,
  a: Int,
  b: Int,
) {
  require start <= a <= b, reads_out(actual, safe, a, b)
  require reads_out(actual, nearest.safe, a, b), reads_out(actual, shortest.safe, a, b)
  require actual.against(nearest.safe).longest_run(start, b) <= nearest.continuous
  require actual.against(shortest.safe).longest_run(start, b) <= shortest.continuous
  decreases b - a

  spec missing = actual.minutes_missing(a, b)
  spec carried = actual.against(nearest.safe).run_before(start, a)
  spec left_over =
    b - a - missing - (nearest.continuous - carried) - shortest.continuous * (missing - 1)
  claim if missing == 0 {
    actual.against(nearest.safe).run_before(start, b) == carried + b - a
  } else {
    left_over <= actual.against(shortest.safe).run_before(start, b)
      and left_over <= actual.against(safe).run_before(start, b)
  }

  if a < b {
    gaps_are_shared(actual, safe, nearest, shortest, start, a, b - 1)
  }
}
