// Judges a unit's summaries against its customer's limits.
import ./alarm { Alarm }
import ./cell { Cell }
import ./exposure { Exposure }
import ./search { Search }
import ./span { Minutes, Span }
import ./summary { Range, Summary }
import ./truth { Truth }

// How many minutes a refrigerator may spend outside the safe range, in all and in a row.
pub data Limits { safe: Range, total: Minutes, continuous: Minutes }

// No window is longer than this, so it stands for a limit that's left out.
pub const no_limit: Minutes = span.end_of_time

claim every actual: Truth {
  every window: Span {
    actual.minutes_out(window.from, window.to) <= no_limit
      and actual.longest_run(window.from, window.to) <= no_limit
  }
}

pub type Verdict = within_limits | exceeded | unknown

pub fn Limits.verdict(self, found: Exposure) -> Verdict {
  if found.total.least > @total or found.continuous.least > @continuous {
    :exceeded
  } else if found.total.most <= @total and found.continuous.most <= @continuous {
    :within_limits
  } else {
    :unknown
  }
}

pub spec fn Limits.were_exceeded(self, actual: Truth, window: Span) -> Bool {
  actual.minutes_out(window.from, window.to) > @total
    or actual.longest_run(window.from, window.to) > @continuous
}

// A finding is too intricate if its verdict is unknown, and it would take too long to tell whether
// the summaries have settled it.
pub data Finding {
  verdict: Verdict,
  exposure: Exposure,
  is_contradictory: Bool,
  is_too_intricate: Bool = false,
  alarms: List<AlarmFinding> = [],
}

pub data AlarmFinding { name: Text, verdict: Verdict, exposure: Exposure }

// Whether the summaries are known to allow both a history that passes and one that fails.
pub fn Finding.is_in_doubt(self) -> Bool {
  claim result == (@verdict is :unknown and not @is_contradictory and not @is_too_intricate)

  not @is_conclusive() and not @is_too_intricate
}

// Whether the unit has a verdict, or has been found to contradict itself.
pub fn Finding.is_conclusive(self) -> Bool { @verdict is not :unknown or @is_contradictory }

// The bounds hold what happened, no spoiled vaccine is passed, and no good vaccine is condemned.
pub spec fn Finding.is_true_of(self, actual: Truth, limits: Limits, window: Span) -> Bool {
  @exposure.allows(actual, window)
    and (@verdict is not :within_limits or not limits.were_exceeded(actual, window))
    and (@verdict is not :exceeded or limits.were_exceeded(actual, window))
}

// The same for a unit with alarms. It's never passed if it broke any limit, or condemned if it
// broke none, and each alarm's bounds and verdict are true.
pub spec fn Finding.is_true_of_unit(
  self,
  actual: Truth,
  own: Limits,
  alarms: [Alarm],
  window: Span,
) -> Bool {
  broke_any = own.were_exceeded(actual, window) or alarms.any(each => each.went_off(actual, window))
  @exposure.allows(actual, window)
    and (@verdict is not :within_limits or not broke_any)
    and (@verdict is not :exceeded or broke_any)
    and @alarms.size == alarms.size
    and every i, each in alarms { @alarms[i].is_true_of(actual, each, window) }
}

pub spec fn AlarmFinding.is_true_of(self, actual: Truth, given: Alarm, window: Span) -> Bool {
  @name == given.name
    and @exposure.allows(actual.against(given.limits.safe), window)
    and (@verdict is not :within_limits or not given.went_off(actual, window))
    and (@verdict is not :exceeded or given.went_off(actual, window))
}

// Nothing that a unit says is believed once it has contradicted itself.
pub fn judge(
  summaries: [Summary],
  limits: Limits,
  window: Span,
  effort: Int = search.max_effort,
) -> Finding {
  // The verdict follows from the bounds, except that every history may exceed one limit or the
  // other without all exceeding the same one.
  claim result.verdict == limits.verdict(result.exposure)
    or (result.verdict is :exceeded and limits.verdict(result.exposure) is :unknown)

  // A verdict that it has reached is never withheld.
  claim if result.is_too_intricate { result.verdict is :unknown and not result.is_contradictory }

  claim result.alarms.is_empty()

  // It's true of whatever really happened.
  claim every actual: Truth {
    if actual.safe == limits.safe and summaries.all(told => actual.is_described_by(told)) {
      result.is_true_of(actual, limits, window)
    }
  }

  believe(summary.bearing_on(window, summaries), limits, window, effort)
    else distrust(limits, window)
}

// Returns the finding for a unit that has contradicted itself, which has the whole window in doubt.
pub fn distrust(limits: Limits, window: Span) -> Finding {
  claim result.verdict == limits.verdict(result.exposure) and result.alarms.is_empty()
  claim result.is_contradictory and not result.is_too_intricate
  claim every actual: Truth {
    if actual.safe == limits.safe { result.is_true_of(actual, limits, window) }
  }

  anything = exposure.measure([], limits.safe, window)
  Finding { verdict: limits.verdict(anything), exposure: anything, is_contradictory: true }
}

// Returns what follows from the summaries, or none if they can't all be true.
fn believe(summaries: [Summary], limits: Limits, window: Span, effort: Int) -> Finding? {
  rough = exposure.measure(summaries, limits.safe, window)
  cells = cell.divide(summaries, limits.safe, [])
  if rough.is_empty() or cell.contradict(summaries, cells) { return none }
  if cells.all(each => each.stands_alone()) { return by_bounds(rough, limits) }

  histories = try Search.of(summaries, limits.safe, window, effort)
  match histories.narrow(rough) {
    :narrowed(found) if found.is_empty() => none
    :narrowed(found) => by_searched_bounds(found, limits, histories, summaries)
    :gave_up => by_rough_bounds(rough, limits, histories, summaries)
    :impossible => none
  }
}

fn by_bounds(found: Exposure, limits: Limits) -> Finding {
  Finding { verdict: limits.verdict(found), exposure: found, is_contradictory: false }
}

// Doubt takes a history that fails and one that passes. Some history reaches each `most` of these
// bounds, so if they leave the verdict unknown, all that's left to find is one that passes.
fn by_searched_bounds(
  found: Exposure,
  limits: Limits,
  histories: Search,
  summaries: [Summary],
) -> Finding {
  finding = by_bounds(found, limits)
  if finding.verdict is not :unknown { return finding }
  if histories.all_exceed(limits.total, limits.continuous) is some(all_fail) {
    if all_fail { Finding { ..finding, verdict: :exceeded } } else { finding }
  } else {
    // That search gave up, but a sample may have such a history.
    Finding { ..finding, is_too_intricate: not show_doubt(histories.samples(summaries), limits) }
  }
}

// These bounds may be wider than any history, so only samples can show a doubt. They're tried
// first, since they're quick, and a whole search has already given up once.
fn by_rough_bounds(
  rough: Exposure,
  limits: Limits,
  histories: Search,
  summaries: [Summary],
) -> Finding {
  finding = by_bounds(rough, limits)
  if finding.verdict is not :unknown or show_doubt(histories.samples(summaries), limits) {
    finding
  } else if histories.all_exceed(limits.total, limits.continuous) == true {
    Finding { ..finding, verdict: :exceeded }
  } else {
    Finding { ..finding, is_too_intricate: true }
  }
}

// Whether these searches find a history that passes and one that fails.
fn show_doubt(samples: [Search], limits: Limits) -> Bool {
  samples.any(sample => sample.all_exceed(limits.total, limits.continuous) == false)
    and samples.any(sample => {
      sample.with_runs_up_to(sample.window.size()) is :possible(whole)
        and (whole.total.most > limits.total or whole.longest_run > limits.continuous)
    })
}
