import ./examples {
  Point, Weather, freeze, fridge, heat, length, readings_in, short, spans_of, summarize, told,
  unlimited,
}
import ./histories { Drawn, History, exposures_beyond, tight_limits }

const window = Span { from: 0, to: 400 }
const limits = Limits { safe: fridge, total: 60, continuous: 30 }
const long_memory = Memory { now: 500, size: 1000 }

fn next_span(
  summaries: [Summary],
  memory: Memory = long_memory,
  allowed: Limits = limits,
  exhausted: [Span] = [],
  alarms: [Alarm] = [],
) -> (Int, Int)? {
  finding = alarm.judge(summaries, allowed, alarms, window)
  useful = worth_asking(summaries, stakes(finding, allowed, alarms), window, exhausted, memory)
  most_pressing(useful, window, memory).map(span => (span.from, span.to))
}

test "the planner asks about the doubtful period, or the one with no summary" {
  expect next_span([told(0, 100, 4, 5), told(100, 200, 4, 9), told(200, 400, 4, 5)]) == (100, 200)
  expect next_span([told(0, 100, 4, 5), told(200, 400, 4, 5)]) == (100, 200)
}

test "the larger doubt comes first, unless the other will soon be overwritten" {
  summaries = [told(0, 100, 4, 9), told(100, 200, 4, 5), told(200, 400, 4, 9)]
  expect next_span(summaries) == (200, 400)
  expect next_span(summaries, Memory { now: 500, size: 520 }) == (0, 100)
}

test "the planner asks only for what's still in memory" {
  summaries = [told(0, 200, 4, 9), told(200, 400, 4, 5)]
  expect next_span(summaries, Memory { now: 500, size: 400 }) == (102, 200)
  expect next_span(summaries, Memory { now: 500, size: 300 }) is none
}

test "the planner doesn't ask again where the unit had nothing finer" {
  summaries = [told(0, 200, 4, 9), told(200, 400, 4, 5)]
  expect next_span(summaries, exhausted: [Span { from: 0, to: 50 }]) == (50, 200)
  expect next_span(summaries, exhausted: [Span { from: 0, to: 200 }]) is none
}

test "if only the continuous limit is in doubt, the planner asks only where a long run may be" {
  summaries = [
    told(0, 30, 4, 9),
    told(30, 300, 4, 5),
    told(300, 320, 4, 9),
    told(320, 340, 4, 9),
    told(340, 400, 4, 5),
  ]
  expect next_span(summaries, allowed: Limits { ..limits, total: 100 }) == (300, 320)
}

test "the planner looks for missing readings only if it matters where they are" {
  expect next_span([told(0, 400, 4, 5, missing: 40)]) == (0, 400)
  expect next_span([told(0, 400, 4, 5, missing: 61)]) is none
}

test "the planner doesn't ask when no answer could settle the verdict" {
  // The first 100 minutes are overwritten, and the rest is too little to exceed a limit.
  summaries = [told(0, 100, 4, 9), told(100, 380, 4, 5), told(380, 400, 4, 9)]
  memory = Memory { now: 500, size: 300 }
  expect next_span(summaries, memory) is none
  expect next_span(summaries, memory, Limits { ..limits, total: 110 }) is none
  expect next_span(summaries, memory, Limits { ..limits, continuous: 10 }) == (380, 400)
}

test "overwritten summaries that overlap don't make the planner give up too soon" {
  // Cell by cell, the first 60 minutes seem to allow a run of 50, but they only allow one of 40.
  summaries = [
    told(10, 30, 0, 0, missing: 10),
    told(20, 60, 4, 5, missing: 20),
    told(70, 400, 4, 5),
  ]
  allowed = Limits { safe: fridge, total: 45, continuous: 40 }
  expect next_span(summaries, Memory { now: 500, size: 442 }, allowed) == (60, 70)
}

test "the planner asks about the rest of a period if that can clear its overwritten part" {
  // The first 102 minutes are gone, and the rest may have enough of the missing readings.
  expect next_span([told(0, 400, 4, 5, missing: 40)], Memory { now: 500, size: 400 }) == (102, 400)
}

test "the planner asks about a harmless part only if that can tell about one that isn't" {
  memory = Memory { now: 500, size: 300 }
  piece = told(100, 380, 5, 5)
  expect next_span([told(0, 400, 5, 5, missing: 40), piece], memory) == (380, 400)
  expect next_span([told(0, 100, 4, 9), told(100, 400, 5, 5, missing: 10), piece], memory) is none
}

test "the planner goes on only if a period's pieces have cleared the part that's overwritten" {
  // The first 100 minutes are missing the rest of the period's 40.
  in_piece = each(9, 10)
  summaries = [
    told(0, 200, 5, 5, missing: 40),
    told(100, 101, 5, 5),
    told(101, 200, 5, 5, missing: in_piece),
    told(200, 300, 4, 5),
    told(300, 325, 4, 9),
    told(325, 400, 4, 5),
  ]
  next = next_span(summaries, Memory { now: 500, size: 300 })
  expect next == if in_piece == 10 { some((300, 325)) } else { none }
}

test "in an open window, the planner waits until detail is halfway to being overwritten" {
  summaries = [told(0, 100, 4, 9), told(100, 200, 4, 5)]
  expect next_span([], Memory { now: 249, size: 500 }) is none
  expect next_span([], Memory { now: 250, size: 500 }) == (0, 250)

  // This window is open for longer than half of a long memory.
  long = Span { from: 0, to: 9000 }
  finding = alarm.judge(summaries, limits, [], long)
  for (now, next) in [(1999, none), (2000, some(Span { from: 0, to: 100 }))] {
    memory = Memory { now, size: 4000 }
    useful = worth_asking(summaries, stakes(finding, limits, []), long, [], memory)
    expect most_pressing(useful, long, memory) == next
  }
}

test "in an open window, a span with a summary is asked for a day before it's overwritten" {
  summaries = [told(0, 100, 4, 9), told(100, 200, 4, 5)]
  expect next_span(summaries, Memory { now: 200, size: 1641 }) is none
  expect next_span(summaries, Memory { now: 200, size: 1640 }) == (0, 100)
  expect next_span([], Memory { now: 200, size: 1640 }) is none
}

// ## Alarms

const brief_heat = Alarm { ..heat, limits: Limits { ..heat.limits, continuous: 150 } }

fn next_for_alarms(summaries: [Summary], memory: Memory = long_memory) -> (Int, Int)? {
  next_span(summaries, memory, unlimited, alarms: [freeze, brief_heat])
}

test "the planner doesn't ask about leaving the safe range where no limit is at stake" {
  expect next_for_alarms([told(0, 300, 0, 5), told(300, 400, -2, 5)]) == (300, 400)
  expect next_for_alarms([told(0, 140, 5, 9), told(140, 330, 5, 5), told(330, 400, -2, 5)])
    == (330, 400)
}

test "an alarm that can never be settled doesn't stop detail that could show another exceeded" {
  summaries = [told(0, 200, 5, 9), told(200, 400, -2, 5)]
  expect next_for_alarms(summaries, Memory { now: 500, size: 320 }) == (200, 400)
}

test "an alarm that can never be settled stops detail that could only show that another was kept" {
  // The missing readings could be found to be scattered, but never to be cold.
  summaries = [told(0, 200, 5, 9), told(200, 400, 5, 5, missing: 70)]
  expect next_for_alarms(summaries, Memory { now: 500, size: 300 }) is none
  expect next_for_alarms([told(0, 200, 5, 5), summaries[1]], Memory { now: 500, size: 300 })
    == (202, 400)
}

test "the planner asks for detail that could only show that one alarm or another was exceeded" {
  // One of the overwritten minutes 10 and 11 was 12 degrees, and 13 to 32 may all have been warm.
  warm = Alarm { name: "warm", limits: Limits { ..heat.limits, continuous: 21 } }
  hot = Alarm {
    name: "hot",
    limits: Limits { ..unlimited, safe: alarm.not_above(10), continuous: 10 },
  }

  summaries = [told(0, 10, 11, 11), told(10, 12, 5, 12), told(12, 13, 9, 9), told(33, 400, 5, 5)]
  expect next_span(summaries, Memory { now: 500, size: 490 }, unlimited, alarms: [warm, hot])
    == (13, 33)
}

// ## Against asking for everything

// Returns the verdict that the plan reaches, the one that every reading from `first_kept` on would
// give, and the summaries that it ends with.
fn follow_plan(
  spans: [Span],
  allowed: Limits,
  alarms: [Alarm],
  first_kept: Point,
  summary_of: fn(Span) -> Summary,
) -> (verdict.Verdict, verdict.Verdict, List<Summary>) {
  memory = Memory { now: 100, size: 100 + delivery_minutes - first_kept }
  var summaries = spans.map(span => summary_of(span))
  var everything = copy summaries
  for from in first_kept..length { everything.push(summary_of(Span { from, to: from + 1 })) }

  for _ in 0..2 * length {
    finding = alarm.judge(summaries, allowed, alarms, short)
    if finding.verdict is not :unknown { break }
    useful = worth_asking(summaries, stakes(finding, allowed, alarms), short, [], memory)
    Span { from, to } = most_pressing(useful, short, memory) else break
    middle = (from + to) / 2
    summaries += spans_of([(from, middle), (middle, to)]).map(span => summary_of(span))
  }

  reached = alarm.judge(summaries, allowed, alarms, short).verdict
  (reached, alarm.judge(everything, allowed, alarms, short).verdict, summaries)
}

fn overlap_in_part(a: Span, b: Span) -> Bool {
  a.overlap(b) is not none and not a.contains(b) and not b.contains(a)
}

// What the planner leaves out must really be useless, so this compares it with asking for all.
test "following the plan settles whatever every reading would" (
  history: [Weather; length],
  ends: List<(Point, Point)>,
  total: Point,
  continuous: Point,
  first_kept: Point,
) {
  spans = spans_of(ends)
  allowed = Limits { safe: fridge, total, continuous }
  (reached, possible, summaries) =
    follow_plan(spans, allowed, [], first_kept, span => summarize(readings_in(history), span))

  // Where summaries overlap only in part, a minute that's known to be out of range can still tell
  // which extreme an overwritten one had. The planner doesn't look for such luck.
  may_be_lucky = summaries.any(piece => piece.span.from < first_kept < piece.span.to)
    and spans.any(a => spans.any(b => overlap_in_part(a, b)))
  expect reached == possible or (may_be_lucky and reached is :unknown and possible is :exceeded)
}

fn period_and_pieces(ends: [(Point, Point)]) -> List<Span> {
  var spans: List<Span> = [short]
  for piece in spans_of(ends) {
    if not spans.any(other => overlap_in_part(piece, other)) { spans.push(piece) }
  }

  spans
}

test "for a period and any of its pieces, the plan always settles what every reading would" (
  history: History,
  ends: List<(Point, Point)>,
  total: Point,
  continuous: Point,
  first_kept: Point,
) {
  spans = period_and_pieces(ends)
  allowed = Limits { safe: fridge, total, continuous }
  (reached, possible, _) =
    follow_plan(spans, allowed, [], first_kept, span => history.summary(span))
  expect reached == possible
}

test "with alarms, following the plan settles whatever every reading would" (
  history: History,
  ends: List<(Point, Point)>,
  drawn: Drawn,
  first_kept: Point,
) {
  // The limits are drawn near to what every reading that can be had would show.
  spans = period_and_pieces(ends)
  minutes = List.filled_by(length - first_kept, i => Span { from: length - i - 1, to: length - i })
  everything = (spans + minutes).map(span => history.summary(span))
  allowed = exposures_beyond(drawn.map(each => each.0.range), everything, short)
  alarms = tight_limits(drawn, allowed).map(each => Alarm { name: "any", limits: each })
  (reached, possible, _) =
    follow_plan(spans, unlimited, alarms, first_kept, span => history.summary(span))
  expect reached == possible
}
