// Judges a unit against its customer's own limits and its alarms together.
import ./joint
import ./search
import ./span { Span }
import ./summary { Celsius, Range, Summary }
import ./verdict { AlarmFinding, Finding, Limits, Verdict }

// An alarm is a pair of limits whose safe range is open at one end.
pub data Alarm { name: Text, limits: Limits }

pub fn not_below(low: Celsius) -> Range { Range { low, high: Celsius.units(Int.max_value()) } }

pub fn not_above(high: Celsius) -> Range { Range { low: Celsius.units(Int.min_value()), high } }

// The finding's own bounds are about the safe range, and its verdict is about every limit.
pub fn judge(
  summaries: [Summary],
  own: Limits,
  alarms: [Alarm],
  window: Span,
  effort: Int = search.max_effort,
) -> Finding {
  if alarms.is_empty() { return verdict.judge(summaries, own, window, effort) }

  watched = [own] + alarms.map(each => each.limits)
  var parts = watched.map(limits => verdict.judge(summaries, limits, window, effort))

  // A search that gives up can miss a contradiction that another one finds.
  is_contradictory = parts.any(part => part.is_contradictory)
  if is_contradictory {
    parts = watched.map(limits => verdict.distrust(limits, window))
  }

  finding = Finding {
    verdict: worst_of(parts),
    exposure: parts[0].exposure,
    is_contradictory,
    alarms: List.filled_by(alarms.size, i => {
      AlarmFinding {
        name: alarms[i].name,
        verdict: parts[i + 1].verdict,
        exposure: parts[i + 1].exposure,
      }
    }),
  }

  if finding.is_conclusive() { return finding }

  // Doubt takes a history that fails, and one that keeps all of the limits at once.
  match all_exceed(
    summary.bearing_on(window, summaries),
    own.safe,
    watched,
    parts,
    window,
    effort,
  ) {
    some(true) => Finding { ..finding, verdict: :exceeded }
    some(false) if parts.any(part => part.is_in_doubt()) => finding
    else => Finding { ..finding, is_too_intricate: true }
  }
}

fn worst_of(parts: [Finding]) -> Verdict {
  if parts.any(part => part.verdict is :exceeded) {
    :exceeded
  } else if parts.any(part => part.verdict is :unknown) {
    :unknown
  } else {
    :within_limits
  }
}

// Whether each history breaks one of the limits, or none if it would take too long to tell. `parts`
// has what was found for each by itself, and none of those is exceeded.
fn all_exceed(
  summaries: [Summary],
  safe: Range,
  watched: [Limits],
  parts: [Finding],
  window: Span,
  effort: Int,
) -> Bool? {
  // A limit that's in doubt only for missing readings is kept if those were safe, which suits the
  // others too.
  var rivals = List<Limits>(), can_each_pass = true
  for i, limits in watched {
    if parts[i].verdict is :unknown
        and summaries.any(told => told.has_reading_outside(limits.safe)) {
      rivals.push(limits)
      if parts[i].is_too_intricate { can_each_pass = false }
    }
  }

  if rivals.size > 1 {
    return joint.all_exceed(summaries, safe, rivals, window, effort)
  }

  if can_each_pass { false } else { none }
}
