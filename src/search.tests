import ./examples { Point, fridge, short, spans_of, told }
import ./histories { History, bounds_of, exposures_allowed }

// Returns the least and most in total, and then the least and most in a row.
fn bounds(summaries: [Summary], window: Span) -> (Int, Int, Int, Int)? {
  known = exposure.measure(summaries, fridge, window)
  Exposure { total, continuous } = match (try Search.of(summaries, fridge, window)).narrow(known) {
    :narrowed(found) => found
    :impossible => return none
    :gave_up => panic("it should be searched to the end")
  }

  (total.least, total.most, continuous.least, continuous.most)
}

const period = Span { from: 0, to: 720 }

test "readings that are missing from a piece aren't missing from the rest of its period too" {
  summaries = [told(0, 720, 5, 5, missing: 40), told(360, 720, 5, 5, missing: 25)]
  expect bounds(summaries, period) == (0, 40, 0, 40)
  expect bounds(summaries + [told(360, 361, 5, 5)], period) == (0, 40, 0, 25)
}

test "an extreme that no piece has is in the rest of the period" {
  summaries = [told(0, 720, 5, 12), told(300, 400, 9, 9)]
  expect bounds(summaries, period) == (101, 719, 100, 719)
  expect bounds(summaries + [told(0, 299, 5, 5), told(400, 720, 5, 5)], period)
    == (101, 101, 101, 101)
}

test "the safe minutes of a warm period are shared among the parts that have no piece" {
  summaries = [told(0, 720, 9, 9, missing: 2), told(100, 300, 9, 9), told(400, 500, 9, 9)]
  expect bounds(summaries, period) == (718, 720, 300, 720)
}

test "an ordinary period is searched to the end, however many readings are missing" {
  pieces = [told(180, 181, 5, 5), told(360, 361, 5, 5), told(540, 541, 5, 5)]
  expect bounds([told(0, 720, 4, 6, missing: 300)] + pieces, period) == (0, 300, 0, 180)
}

test "the search gives up where there are too many ways, and says so" {
  end = 4_223_371_680
  all_time = Span { from: 0, to: end }
  summaries = [told(0, end, 5, 5, missing: 2_000_000_000), told(end / 2, end / 2 + 1, 5, 5)]
  search = Search.of(summaries, fridge, all_time) else panic("the counts add up")
  known = exposure.measure(summaries, fridge, all_time)
  expect search.with_runs_up_to(end) is :gave_up and search.narrow(known) is :gave_up
  expect search.all_exceed(60, 30) is none
}

test "the bounds are exact, however summaries overlap" (
  history: History,
  has_period: Bool,
  ends: List<(Point, Point)>,
  edges: (Point, Point),
) {
  window = spans_of([edges]).first() else short
  var summaries = spans_of(ends.first_items(5)).map(span => history.summary(span))
  if has_period { summaries.push(history.summary(short)) }
  expect bounds(summaries, window) == bounds_of(exposures_allowed(summaries, window))
}

test "the search finds no history just when there's none" (
  history: History,
  ends: List<(Point, Point)>,
  other_minutes: History,
  other_ends: (Point, Point),
) {
  other = History { ..other_minutes, palette: history.palette }
  summaries = spans_of(ends.first_items(4)).map(span => history.summary(span))
    + spans_of([other_ends]).map(span => other.summary(span))
  expect bounds(summaries, short) == bounds_of(exposures_allowed(summaries, short))
}
