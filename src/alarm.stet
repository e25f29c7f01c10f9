// Judges a unit against its customer's own limits and its alarms together.
import ./joint
import ./search
import ./span { Span }
import ./summary { Celsius, Range, Summary }
import ./truth { Truth }
import ./verdict { AlarmFinding, Finding, Limits, Verdict }

// An alarm is a pair of limits whose safe range is open at one end.
pub data Alarm { name: Text, limits: Limits }

pub spec fn Alarm.went_off(self, actual: Truth, window: Span) -> Bool {
  @limits.were_exceeded(actual.against(@limits.safe), window)
}

pub fn not_below(low: Celsius) -> Range { Range { low, high: Celsius.units(Int.max_value()) } }

pub fn not_above(high: Celsius) -> Range { Range { low: Celsius.units(Int.min_value()), high } }

// The finding's own bounds are about the safe range, and its verdict is about every limit.
pub fn judge(
  summaries: [Summary],
  own: Limits,
  alarms: [Alarm],
  window: Span,
  effort: Int = search.max_effort,
) -> Finding {
  // A verdict that it has reached is never withheld.
  claim if result.is_too_intricate { result.verdict is :unknown and not result.is_contradictory }
  claim if result.alarms.any(each => each.verdict is :exceeded) { result.verdict is :exceeded }

  // It's true of whatever really happened.
  claim every actual: Truth {
    if actual.safe == own.safe and summaries.all(told => actual.is_described_by(told)) {
      result.is_true_of_unit(actual, own, alarms, window)
    }
  }

  if alarms.is_empty() { return verdict.judge(summaries, own, window, effort) }

  watched = [own] + alarms.map(each => each.limits)
  parts = judge_each(summaries, watched, window, effort)
  finding = Finding {
    verdict: worst_of(parts),
    exposure: parts[0].exposure,
    is_contradictory: parts[0].is_contradictory,
    alarms: List.filled_by(alarms.size, i => {
      AlarmFinding {
        name: alarms[i].name,
        verdict: parts[i + 1].verdict,
        exposure: parts[i + 1].exposure,
      }
    }),
  }

  if finding.is_conclusive() { return finding }

  // Doubt takes a history that fails, and one that keeps all of the limits at once.
  relevant = summary.bearing_on(window, summaries)
  match exceeds_jointly(relevant, own.safe, watched, parts, window, effort) {
    some(true) => Finding { ..finding, verdict: :exceeded }
    some(false) if parts.any(part => part.is_in_doubt()) => finding
    else => Finding { ..finding, is_too_intricate: true }
  }
}

// Returns what follows for each pair of limits by itself.
fn judge_each(summaries: [Summary], watched: [Limits], window: Span, effort: Int) -> List<Finding> {
  claim result.size == watched.size
  claim every actual: Truth {
    if summaries.all(told => actual.is_described_by(told)) {
      every i, limits in watched {
        result[i].is_true_of(actual.against(limits.safe), limits, window)
      }
    }
  }

  parts = watched.map(limits => verdict.judge(summaries, limits, window, effort))

  // A search that gives up can miss a contradiction that another one finds.
  if not parts.any(part => part.is_contradictory) { return parts }
  watched.map(limits => verdict.distrust(limits, window))
}

fn worst_of(parts: [Finding]) -> Verdict {
  if parts.any(part => part.verdict is :exceeded) {
    :exceeded
  } else if parts.any(part => part.verdict is :unknown) {
    :unknown
  } else {
    :within_limits
  }
}

// Whether limits that aren't exceeded one by one can't all be kept at once, or none if it would
// take too long to tell. `parts` has what was found for each by itself.
fn exceeds_jointly(
  summaries: [Summary],
  safe: Range,
  watched: [Limits],
  parts: [Finding],
  window: Span,
  effort: Int,
) -> Bool? {
  claim every actual: Truth {
    if result == true
        and actual.safe == safe
        and summaries.all(told => actual.is_described_by(told)) {
      not joint.keeps_all(actual, watched, window)
    }
  }

  // A limit that's in doubt only for missing readings is kept if those were safe, which suits the
  // others too.
  var rivals = List<Limits>(), can_each_pass = true
  for i, limits in watched {
    invariant rivals.all(each => watched.has(each))

    if parts[i].verdict is :unknown
        and summaries.any(told => told.has_reading_outside(limits.safe)) {
      rivals.push(limits)
      if parts[i].is_too_intricate { can_each_pass = false }
    }
  }

  if rivals.size > 1 {
    return joint.none_keeps_all(summaries, safe, rivals, window, effort)
  }

  if can_each_pass { false } else { none }
}
