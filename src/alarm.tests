import ./examples { Point, freeze, heat, short, spans_of, told, unlimited }
import ./exposure { Exposure }
import ./histories {
  Drawn, History, Slack, Watch, all_kept, bounds_of, exposures_beyond, tight_limits,
}

const day = Span { from: 0, to: 1440 }

// Returns the least and most in total, and then the least and most in a row.
fn bounds(found: Exposure) -> (Int, Int, Int, Int) {
  (found.total.least, found.total.most, found.continuous.least, found.continuous.most)
}

fn of_alarms(finding: Finding) -> List<(Verdict, (Int, Int, Int, Int))> {
  finding.alarms.map(each => (each.verdict, bounds(each.exposure)))
}

test "a reading at a threshold doesn't count, and one just beyond it does" {
  at = judge([told(0, 720, -0.5, -0.5), told(720, 1440, 8, 8)], unlimited, [freeze, heat], day)
  expect at.verdict == :within_limits and bounds(at.exposure) == (720, 720, 720, 720)

  beyond = [told(0, 720, -0.51, -0.51), told(720, 1440, 8.01, 8.01)]
  expect of_alarms(judge(beyond, unlimited, [freeze, heat], day))
    == [(:exceeded, (720, 720, 720, 720)), (:exceeded, (720, 720, 720, 720))]
}

test "a minute with no reading may count for every alarm" {
  finding = judge([told(0, 1440, 5, 5, missing: 90)], unlimited, [freeze, heat], day)
  expect finding.is_in_doubt()
  expect of_alarms(finding) == [(:unknown, (0, 90, 0, 90)), (:within_limits, (0, 90, 0, 90))]
}

test "a unit that contradicts itself has the whole window in doubt for every alarm" {
  end = each(60, 600, 1440)
  summaries = [told(0, end, 4, 5), told(10, 12, -2, 5)]
  finding = judge(summaries, unlimited, [freeze, heat], Span { from: 0, to: end })
  expect finding.is_contradictory
  expect finding.verdict == if end == 60 { :within_limits } else { :unknown }
  expect of_alarms(finding) == [
    (finding.verdict, (0, end, 0, end)),
    (if end <= 600 { :within_limits } else { :unknown }, (0, end, 0, end)),
  ]
}

test "a unit is distrusted for every alarm if only some searches reach its contradiction" {
  // The pieces leave one minute for both of the period's extremes.
  summaries = [
    told(0, 100, 5, 12),
    told(50, 150, 5, 12),
    told(150, 1440, 3, 7),
    told(150, 800, 4, 5),
    told(801, 1440, 4, 5),
  ]
  var is_ever_missed = false
  for effort in 0..100 {
    finding = judge(summaries, unlimited, [freeze, heat], day, effort)
    alone = [unlimited, freeze.limits, heat.limits].map(
      limits => verdict.judge(summaries, limits, day, effort).is_contradictory
    )
    if alone.has(true) {
      expect finding.is_contradictory and bounds(finding.exposure) == (0, 1440, 0, 1440)
      expect of_alarms(finding) == List.filled(2, (Verdict.unknown, (0, 1440, 0, 1440)))
      if alone.has(false) { is_ever_missed = true }
    }
  }

  expect is_ever_missed
}

// ## Against every history

type Effort = Int where 0 <= it <= 200

fn verdict_for(passes: [Bool]) -> Verdict {
  if not passes.has(false) {
    :within_limits
  } else if passes.has(true) {
    :unknown
  } else {
    :exceeded
  }
}

// Returns the customer's own limits and then its alarms', and each history's exposures.
fn draw(
  summaries: [Summary],
  own: (Slack, Slack),
  others: Drawn,
  window: Span,
) -> (List<Limits>, List<List<(Int, Int)>>) {
  drawn = [(Watch.safe_range, own.0, own.1)] + others.first_items(5)
  allowed = exposures_beyond(drawn.map(each => each.0.range), summaries, window)
  (tight_limits(drawn, allowed), allowed)
}

fn judge_drawn(summaries: [Summary], watched: [Limits], window: Span, effort: Int) -> Finding {
  alarms = watched[1..].map(limits => Alarm { name: "any", limits })
  judge(summaries, watched[0], alarms, window, effort)
}

test "every bound is exact, and a verdict is unknown only if the summaries allow both answers" (
  history: History,
  ends: List<(Point, Point)>,
  edges: (Point, Point),
  own: (Slack, Slack),
  others: Drawn,
) {
  window = spans_of([edges]).first() else short
  summaries = spans_of(ends.first_items(5)).map(span => history.summary(span))
  (watched, allowed) = draw(summaries, own, others, window)
  finding = judge_drawn(summaries, watched, window, search.max_effort)
  expect not finding.is_too_intricate and not finding.is_contradictory
  expect finding.verdict == verdict_for(allowed.map(exposures => all_kept(watched, exposures)))
  expect bounds_of(allowed.map(exposures => exposures[0])) == bounds(finding.exposure)

  expect finding.alarms.size == watched.size - 1
  for i in 1..watched.size {
    AlarmFinding { verdict, exposure, .. } = finding.alarms[i - 1]
    expect bounds_of(allowed.map(exposures => exposures[i])) == bounds(exposure)
    expect verdict == verdict_for(allowed.map(exposures => all_kept([watched[i]], [exposures[i]])))
  }
}

test "wherever a search with alarms gives up, a verdict is true, and doubt is real" (
  history: History,
  ends: List<(Point, Point)>,
  own: (Slack, Slack),
  others: Drawn,
  effort: Effort,
) {
  summaries = (spans_of(ends.first_items(4)) + [short]).map(span => history.summary(span))
  (watched, allowed) = draw(summaries, own, others, short)
  finding = judge_drawn(summaries, watched, short, effort)
  if finding.is_too_intricate {
    expect finding.verdict is :unknown
  } else {
    expect finding.verdict == verdict_for(allowed.map(exposures => all_kept(watched, exposures)))
  }
}

test "a verdict that takes several alarms is never in doubt, wherever a search gives up" {
  // Minute 10 or 11 was 12 degrees, and the stray piece makes each search some work.
  alarms = [(8, 20), (10, 10)].map(((high, continuous)) => {
    safe = not_above(Celsius.units(100 * high))
    Alarm { name: "{high}", limits: Limits { ..unlimited, safe, continuous } }
  })

  summaries = [
    told(0, 10, 11, 11),
    told(10, 12, 5, 12),
    told(12, 32, 9, 9),
    told(32, 1440, 5, 5, missing: 3),
    told(32, 40, 5, 5),
  ]
  findings = List.filled_by(200, effort => judge(summaries, unlimited, alarms, day, effort))
  expect findings[0].is_too_intricate and findings[199].verdict == :exceeded
  expect not findings.any(each => each.is_in_doubt())
}
