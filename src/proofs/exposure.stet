// The terms and lemmas that the proofs in exposure.stet use.
part of exposure

spec fn all_fit(actual: Truth, window: Span, tallies: [Tally]) -> Bool {
  every tally in tallies { window.contains(tally.span) and actual.fits(tally) }
}

pub spec fn Prefix.is_true_of(self, actual: Truth, from: Int, to: Int) -> Bool {
  @total.allow(actual.minutes_out(from, to))
    and actual.longest_run(from, to) <= @longest_run
    and actual.run_before(from, to) <= @open_run
}

// How a stretch from `a` to `b` changes the total and the runs that were counted from `start`.
pub proof fn stretch_adds(actual: Truth, start: Int, a: Int, b: Int) {
  require start <= a <= b
  decreases b - a

  spec out = actual.minutes_out(a, b)
  spec joined = actual.run_before(start, a) + out
  claim actual.minutes_out(start, b) == actual.minutes_out(start, a) + out
  claim actual.run_before(start, b) <= if out == b - a { joined } else { out }
  claim actual.longest_run(start, a) <= actual.longest_run(start, b)
  claim actual.longest_run(start, b) <= max(actual.longest_run(start, a), joined)

  if a < b { stretch_adds(actual, start, a, b - 1) }
}

// If no run is over `limit`, each safe minute takes at most `limit` off the open run.
proof fn open_run_carries(actual: Truth, limit: Int, start: Int, a: Int, b: Int) {
  require start <= a <= b, actual.longest_run(start, b) <= limit
  decreases b - a

  spec out = actual.minutes_out(a, b)
  claim actual.run_before(start, b) >= actual.run_before(start, a) + out - limit * (b - a - out)

  if a < b { open_run_carries(actual, limit, start, a, b - 1) }
}

pub proof fn step_carries(actual: Truth, limit: Int, window: Span, step: Tally) {
  require window.contains(step.span), actual.fits(step)
  require actual.longest_run(window.from, window.to) <= limit

  spec carried = actual.run_before(window.from, step.span.from)
  claim carried + step.least - limit * (step.span.size() - step.least)
    <= actual.run_before(window.from, step.span.to)
    <= limit

  open_run_carries(actual, limit, window.from, step.span.from, step.span.to)
}
