// Judges a unit's summaries against its customer's limits.
import ./cell { Cell }
import ./exposure { Exposure }
import ./search { Search }
import ./span { Minutes, Span }
import ./summary { Range, Summary }
import ./truth { Truth }

// How many minutes a refrigerator may spend outside the safe range, in all and in a row.
pub data Limits { safe: Range, total: Minutes, continuous: Minutes }

pub type Verdict = within_limits | exceeded | unknown

pub fn Limits.verdict(self, found: Exposure) -> Verdict {
  if found.total.least > @total or found.continuous.least > @continuous {
    :exceeded
  } else if found.total.most <= @total and found.continuous.most <= @continuous {
    :within_limits
  } else {
    :unknown
  }
}

pub spec fn Limits.were_exceeded(self, actual: Truth, window: Span) -> Bool {
  actual.minutes_out(window.from, window.to) > @total
    or actual.longest_run(window.from, window.to) > @continuous
}

pub data Finding { verdict: Verdict, exposure: Exposure, is_contradictory: Bool }

// Nothing that a unit says is believed once it has contradicted itself.
pub fn judge(summaries: [Summary], limits: Limits, window: Span) -> Finding {
  // The verdict follows from the bounds, except that every history may exceed one limit or the
  // other without all exceeding the same one.
  claim result.verdict == limits.verdict(result.exposure)
    or (result.verdict is :exceeded and limits.verdict(result.exposure) is :unknown)

  // Whatever really happened, the bounds hold it, no spoiled vaccine is passed, and no good vaccine
  // is condemned.
  claim every actual: Truth {
    if actual.safe == limits.safe and summaries.all(told => actual.is_described_by(told)) {
      result.exposure.allows(actual, window)
        and (result.verdict is not :within_limits or not limits.were_exceeded(actual, window))
        and (result.verdict is not :exceeded or limits.were_exceeded(actual, window))
    }
  }

  believe(summary.bearing_on(window, summaries), limits, window) else {
    anything = exposure.measure([], limits.safe, window)
    Finding { verdict: limits.verdict(anything), exposure: anything, is_contradictory: true }
  }
}

// Returns what follows from the summaries, or none if they can't all be true.
fn believe(summaries: [Summary], limits: Limits, window: Span) -> Finding? {
  rough = exposure.measure(summaries, limits.safe, window)
  cells = cell.divide(summaries, limits.safe, [])
  if rough.is_empty() or cell.contradict(summaries, cells) { return none }
  if cells.all(each => each.stands_alone()) {
    return Finding { verdict: limits.verdict(rough), exposure: rough, is_contradictory: false }
  }

  histories = try Search.of(summaries, limits.safe, window)
  exact = try histories.narrow(rough)
  if exact.is_empty() { return none }
  var verdict = limits.verdict(exact)
  if verdict is :unknown and histories.all_exceed(limits.total, limits.continuous) {
    verdict = :exceeded
  }

  Finding { verdict, exposure: exact, is_contradictory: false }
}
