// Works out the least and the most exposure that a unit's summaries allow.
//
// Summaries may overlap, so their minutes can't just be added up. Each is made into steps, and any
// chain of steps that crosses the window end to end counts every minute exactly once. One pass from
// left to right finds the tightest bounds that any chain gives.
part proofs/exposure

import ./span { Bounds, Cuts, Minute, Minutes, Span, Tally }
import ./summary { Range, Summary }
import ./truth { Truth }

// The minutes out of range: in all, and in the longest unbroken run.
pub data Exposure { total: Bounds, continuous: Bounds }

pub spec fn Exposure.allows(self, actual: Truth, window: Span) -> Bool {
  @total.allow(actual.minutes_out(window.from, window.to))
    and @continuous.allow(actual.longest_run(window.from, window.to))
}

pub fn Exposure.is_empty(self) -> Bool { @total.is_empty() or @continuous.is_empty() }

// If the summaries contradict each other, a `least` may be above its `most`.
pub fn measure(summaries: [Summary], safe: Range, window: Span) -> Exposure {
  claim every actual: Truth {
    if actual.safe == safe and summaries.all(told => actual.is_described_by(told)) {
      result.allows(actual, window)
    }
  }

  steps = steps_across(window, tallies_in(window, summaries, safe))
  whole = cross(window, steps)
  least_run = shortest_longest_run(window, steps, whole.longest_run)
  Exposure { total: whole.total, continuous: Bounds { least: least_run, most: whole.longest_run } }
}

// Returns the longest run that the summaries would allow if these tallies were true as well.
pub fn longest_run_given(
  more: [Tally],
  summaries: [Summary],
  safe: Range,
  window: Span,
) -> Minutes {
  cross(window, steps_across(window, tallies_in(window, summaries, safe) + more)).longest_run
}

fn tallies_in(window: Span, summaries: [Summary], safe: Range) -> List<Tally> {
  claim every actual: Truth {
    if actual.safe == safe and summaries.all(told => actual.is_described_by(told)) {
      all_fit(actual, window, result)
    }
  }

  var tallies = List<Tally>()
  for told in summaries {
    if told.span.overlap(window) is some(part) { tallies.push(told.minutes_out(safe).clip(part)) }
  }

  tallies
}

// Returns the steps in the order that they begin. A chain can join or leave a tally wherever
// another one begins or ends, and can always cross a cell by assuming nothing about it.
fn steps_across(window: Span, tallies: [Tally]) -> List<Tally> {
  claim every actual: Truth {
    if all_fit(actual, window, tallies) { all_fit(actual, window, result) }
  }

  cuts = Cuts.of(tallies.map(tally => tally.span) + [window])
  cells = cuts.cells()
  var steps = cells.filter(cell => window.contains(cell)).map(cell => Tally.unknown(cell))
  for tally in tallies {
    invariant every actual: Truth {
      if all_fit(actual, window, tallies) { all_fit(actual, window, steps) }
    }

    steps.push(tally)
    (first, end) = cuts.cells_of(tally.span)
    for i in first + 1..end {
      cut = cells[i].from
      steps.push(tally.clip(Span { from: tally.span.from, to: cut }))
      steps.push(tally.clip(Span { from: cut, to: tally.span.to }))
    }
  }

  steps.sort_by_int(step => step.span.from)
  steps
}

// What's known of the window up to some point. The runs are the longest that are possible, and
// `open_run` is one that reaches that point.
pub data Prefix { total: Bounds, longest_run: Minutes, open_run: Minutes }

pub fn Prefix.empty() -> Prefix {
  Prefix { total: Bounds { least: 0, most: 0 }, longest_run: 0, open_run: 0 }
}

pub fn Prefix.followed_by(self, step: Tally) -> Prefix {
  joined_run = @open_run + step.most
  Prefix {
    total: Bounds { least: @total.least + step.least, most: @total.most + step.most },
    longest_run: max(@longest_run, joined_run),
    open_run: if step.most == step.span.size() { joined_run } else { step.most },
  }
}

// Combines what two chains say about the same minutes.
fn Prefix.narrowed_by(self, other: Prefix) -> Prefix {
  Prefix {
    total: @total.narrowed_by(other.total),
    longest_run: min(@longest_run, other.longest_run),
    open_run: min(@open_run, other.open_run),
  }
}

// Allows whatever either of two alternatives does.
pub fn Prefix.widened_by(self, other: Prefix) -> Prefix {
  Prefix {
    total: @total.widened_by(other.total),
    longest_run: max(@longest_run, other.longest_run),
    open_run: max(@open_run, other.open_run),
  }
}

fn cross(window: Span, steps: [Tally]) -> Prefix {
  claim every actual: Truth {
    if all_fit(actual, window, steps) { result.is_true_of(actual, window.from, window.to) }
  }

  var reached = Map<Minute, Prefix>()
  reached[window.from] = Prefix.empty()
  for step in steps {
    invariant every actual: Truth {
      if all_fit(actual, window, steps) {
        every point, prefix in reached { prefix.is_true_of(actual, window.from, point) }
      }
    }

    before = reached.get(step.span.from) else panic("the cells reach every cut")
    after = before.followed_by(step)
    prove every actual: Truth {
      if all_fit(actual, window, steps) { after.is_true_of(actual, window.from, step.span.to) }
    } by {
      if window.contains(step.span) {
        stretch_adds(actual, window.from, step.span.from, step.span.to)
      }
    }

    reached[step.span.to] = if reached.get(step.span.to) is some(known) {
      known.narrowed_by(after)
    } else {
      after
    }
  }

  reached.get(window.to) else panic("the cells reach the end of the window")
}

// Returns how short the longest run can be, if the minutes out of range are spread as kindly as the
// steps allow.
fn shortest_longest_run(window: Span, steps: [Tally], at_most: Minutes) -> Minutes {
  claim every actual: Truth {
    if all_fit(actual, window, steps) { result <= actual.longest_run(window.from, window.to) }
  }

  var low: Minutes = 0, high: Minutes = at_most
  while low < high {
    // `low` only moves past a length that some run is known to exceed.
    invariant every actual: Truth {
      if all_fit(actual, window, steps) { low <= actual.longest_run(window.from, window.to) }
    }

    middle = (low + high) / 2
    if forces_run_over(middle, window, steps) { low = middle + 1 } else { high = middle }
  }

  low
}

// Each safe minute of a step can end one run of `limit` minutes. The minutes out of range that are
// left over make a run that's still open at its end.
pub fn run_left_open(carried: Minutes, step: Tally, limit: Minutes) -> i128 {
  safe_minutes = step.span.size() - step.least
  i128(carried + step.least) - i128(limit) * i128(safe_minutes)
}

// Tries to keep every run within `limit`.
fn forces_run_over(limit: Minutes, window: Span, steps: [Tally]) -> Bool {
  claim every actual: Truth {
    if result and all_fit(actual, window, steps) {
      actual.longest_run(window.from, window.to) > limit
    }
  }

  var open_runs = Map<Minute, Minutes>()
  for step in steps {
    invariant every actual: Truth {
      if all_fit(actual, window, steps) and actual.longest_run(window.from, window.to) <= limit {
        every point, run in open_runs { run <= actual.run_before(window.from, point) }
      }
    }

    left_over = run_left_open(open_runs.get(step.span.from) else 0, step, limit)
    prove every actual: Truth {
      if all_fit(actual, window, steps) and actual.longest_run(window.from, window.to) <= limit {
        left_over <= actual.run_before(window.from, step.span.to) <= limit
      }
    } by {
      if all_fit(actual, window, steps) and actual.longest_run(window.from, window.to) <= limit {
        step_carries(actual, limit, window, step)
      }
    }

    if left_over > limit { return true }
    if left_over > (open_runs.get(step.span.to) else 0) { open_runs[step.span.to] = Int(left_over) }
  }

  false
}
