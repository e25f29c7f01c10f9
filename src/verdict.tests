import ./examples { Point, Weather, fridge, length, readings_in, short, spans_of, summarize, told }
import ./histories { History, Shade, bounds_of, exposures_allowed }
import ./span { Bounds }

const limits = Limits { safe: fridge, total: 20, continuous: 10 }
const window = Span { from: 0, to: 120 }

// Returns summaries of a window that was too warm in just these spans.
fn warm(spans: [(Int, Int)]) -> List<Summary> {
  List.filled_by(120, minute => {
    degrees = if spans.any(((from, to)) => from <= minute < to) { 9 } else { 5 }
    told(
      minute,
      minute + 1,
      summary.Celsius.units(100 * degrees),
      summary.Celsius.units(100 * degrees),
    )
  })
}

fn verdict_of(summaries: [Summary]) -> Verdict { judge(summaries, limits, window).verdict }

test "exposure that equals a limit is within it, and a minute more isn't" {
  expect verdict_of(warm([(0, 10), (50, 60)])) == :within_limits
  expect verdict_of(warm([(0, 11)])) == :exceeded
  expect verdict_of(warm([(0, 10), (50, 60), (119, 120)])) == :exceeded
}

test "missing readings leave the verdict unknown unless the limits have room for them" {
  expect verdict_of([]) == :unknown
  expect verdict_of([told(0, 120, 4, 5, missing: 11)]) == :unknown
  expect verdict_of([told(0, 120, 4, 5, missing: 10)]) == :within_limits
}

test "a limit of zero is exceeded by a coarse summary alone" {
  strict = Limits { ..limits, total: 0 }
  expect judge([told(0, 120, 4, 9)], strict, window).verdict == :exceeded
}

fn expect_distrusted(summaries: [Summary]) {
  anything = Bounds { least: 0, most: 120 }
  expect judge(summaries, limits, window) == Finding {
    verdict: :unknown,
    exposure: Exposure { total: anything, continuous: anything },
    is_contradictory: true,
  }
}

test "detail that loses its period's high isn't believed" {
  expect_distrusted([told(0, 120, 4, 12), told(0, 60, 4, 5), told(60, 120, 4, 5)])
  expect_distrusted([told(0, 120, 4, 12), told(0, 118, 4, 5), told(118, 120, 4, 9)])
}

test "detail that's outside its period's extremes isn't believed" {
  expect_distrusted([told(0, 120, 4, 5), told(10, 12, 4, 9)])
  expect_distrusted([told(0, 120, 4, 5), told(0, 120, 4, 6)])
}

test "summaries that disagree on what's missing aren't believed" {
  expect_distrusted([told(0, 120, 4, 5), told(0, 60, 4, 5, missing: 30)])
  expect_distrusted([told(0, 120, 4, 5, missing: 30), told(0, 60, 4, 5), told(60, 120, 4, 5)])
}

test "a contradiction at another time counts only if overlapping summaries link it to the window" {
  later = [told(120, 240, 4, 5), told(200, 210, 4, 9)]
  expect verdict_of([told(0, 120, 4, 5)] + later) == :within_limits
  expect_distrusted([told(0, 121, 4, 5)] + later)
}

test "an honest unit is always believed" (history: [Weather; length], ends: List<(Point, Point)>) {
  summaries = spans_of(ends).map(span => summarize(readings_in(history), span))
  expect not judge(summaries, limits, Span { from: 1, to: length }).is_contradictory
}

test "any summaries at all give bounds in order" (
  stories: List<([Weather; length], Point, Point)>,
) {
  summaries = stories.flat_map(
    ((history, a, b)) => spans_of([(a, b)]).map(span => summarize(readings_in(history), span))
  )
  Exposure { total, continuous } = judge(summaries, limits, short).exposure
  expect total.least <= total.most <= length and continuous.least <= continuous.most <= length
}

test "a unit is distrusted just when no history gives its summaries" (
  history: History,
  ends: List<(Point, Point)>,
  wrong_minute: (Point, Shade),
  wrong_ends: List<(Point, Point)>,
) {
  var lie = history
  lie.minutes[wrong_minute.0 % length] = wrong_minute.1
  summaries = spans_of(ends.first_items(4)).map(span => history.summary(span))
    + spans_of(wrong_ends.first_items(2)).map(span => lie.summary(span))
  expect judge(summaries, limits, short).is_contradictory
    == exposures_allowed(summaries, short).is_empty()
}

test "a contradiction that takes three summaries to see isn't believed" {
  // The pieces leave one minute for both of the period's extremes.
  expect_distrusted([told(0, 120, 3, 7), told(0, 60, 4, 5), told(61, 120, 4, 5)])
}

// ## Periods that are only partly divided

test "a period's pieces can settle the verdict without covering it" {
  summaries = [
    told(0, 720, 5, 5, missing: 40),
    told(360, 450, 5, 5),
    told(450, 500, 5, 5),
    Summary { span: Span { from: 500, to: 520 }, extremes: none, missing: 20 },
    told(520, 720, 5, 5),
  ]
  finding =
    judge(summaries, Limits { ..limits, total: 60, continuous: 30 }, Span { from: 0, to: 720 })
  expect finding.verdict == :within_limits
  expect finding.exposure
    == Exposure { total: Bounds { least: 0, most: 40 }, continuous: Bounds { least: 0, most: 20 } }
}

test "a unit is exceeded if every history is over one limit or the other" {
  // Either minute 20 was 12 degrees, which makes a run of 11, or two others were, which makes 12 in
  // all.
  summaries = [told(0, 21, 5, 12), told(10, 20, 9, 9), told(20, 120, 5, 12)]
  finding = judge(summaries, Limits { ..limits, total: 11 }, window)
  expect finding.exposure.total.least == 11 and finding.exposure.continuous.least == 10
  expect finding.verdict == :exceeded
}

test "the verdict is unknown only if the summaries allow both answers" (
  history: History,
  has_period: Bool,
  ends: List<(Point, Point)>,
  edges: (Point, Point),
) {
  part = spans_of([edges]).first() else short
  var summaries = spans_of(ends.first_items(5)).map(span => history.summary(span))
  if has_period { summaries.push(history.summary(short)) }
  allowed = exposures_allowed(summaries, part)

  for total in 0..=length {
    for continuous in 0..=total {
      Finding { verdict, exposure, .. } =
        judge(summaries, Limits { safe: fridge, total, continuous }, part)
      passes = allowed.count(((in_all, in_a_row)) => in_all <= total and in_a_row <= continuous)
      expect verdict
        == if passes == allowed.size {
          :within_limits
        } else if passes == 0 {
          :exceeded
        } else {
          :unknown
        }

      expect bounds_of(allowed)
        == (
          exposure.total.least,
          exposure.total.most,
          exposure.continuous.least,
          exposure.continuous.most,
        )
    }
  }
}

// ## Searches that give up

type Effort = Int where 0 <= it <= 200

test "wherever the search gives up, a verdict is true, and doubt is real" (
  history: History,
  ends: List<(Point, Point)>,
  effort: Effort,
) {
  summaries = (spans_of(ends.first_items(4)) + [short]).map(span => history.summary(span))
  allowed = exposures_allowed(summaries, short)
  rough = exposure.measure(summaries, fridge, short)

  for total in 0..=length {
    for continuous in 0..=total {
      drawn = Limits { safe: fridge, total, continuous }
      finding = judge(summaries, drawn, short, effort)
      passes = allowed.map(((in_all, in_a_row)) => { in_all <= total and in_a_row <= continuous })
      match finding.verdict {
        :within_limits => expect not passes.has(false)
        :exceeded => expect not passes.has(true)
        :unknown if finding.is_too_intricate => expect drawn.verdict(rough) is :unknown
        :unknown => expect passes.has(true) and passes.has(false)
      }
    }
  }
}

test "a certain verdict isn't in doubt if only the search for a history that passes gives up" {
  // The last three put every history over one limit or the other. The first four make it more work
  // to keep the runs short than to find the bounds.
  summaries = [
    told(0, 10, 0, 0),
    told(0, 13, 0, 10),
    told(0, 100, 0, 10, missing: 40),
    told(55, 56, 5, 5),
    told(100, 121, 5, 12),
    told(110, 120, 9, 9),
    told(120, 220, 5, 12),
  ]
  (tight, long) = (Limits { ..limits, total: 22 }, Span { from: 0, to: 220 })
  searched = judge(summaries, tight, long)
  findings = List.filled_by(400, effort => judge(summaries, tight, long, effort))
  expect searched.verdict == :exceeded and tight.verdict(searched.exposure) == :unknown
  expect findings.has(searched) and not findings.any(each => each.is_in_doubt())
}

test "samples show a doubt only if it's real" (
  history: History,
  ends: List<(Point, Point)>,
  edges: (Point, Point),
) {
  part = spans_of([edges]).first() else short
  summaries = (spans_of(ends.first_items(4)) + [short]).map(span => history.summary(span))
  allowed = exposures_allowed(summaries, part)
  samples = (Search.of(summaries, fridge, part) else panic("they're true")).samples(summaries)
  for total in 0..=length {
    for continuous in 0..=total {
      passes = allowed.map(((in_all, in_a_row)) => { in_all <= total and in_a_row <= continuous })
      expect not show_doubt(samples, Limits { safe: fridge, total, continuous })
        or (passes.has(true) and passes.has(false))
    }
  }
}

// These are the least that trials have found it to take.
fn is_too_intricate(summaries: [Summary], total: Minutes, from: Int, to: Int) -> Bool {
  drawn = Limits { safe: fridge, total, continuous: no_limit }
  judge(summaries, drawn, Span { from, to }).is_too_intricate
}

test "a few summaries can still be too intricate, if a limit is very near a bound" {
  expect is_too_intricate([told(0, 1440, -2, 5, 180), told(111, 1355, 5, 5, 180)], 0, 308, 973)

  three = [told(0, 1440, -2, 12, 30), told(182, 1225, -2, 12, 30), told(74, 1070, -2, 5, 30)]
  expect is_too_intricate(three, 0, 690, 1338)

  eight = [
    told(0, 1440, -2, 12, 5),
    told(51, 1360, -2, 12, 5),
    told(62, 1418, -2, 12, 5),
    told(78, 1380, -2, 12, 5),
    told(91, 720, 5, 12, 5),
    told(223, 744, 5, 12, 5),
    told(493, 1035, -2, 5, 5),
    told(1133, 1263, 5, 5),
  ]
  expect is_too_intricate(eight, 1308, 0, 1440)
}
