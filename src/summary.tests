import ./examples { Point, fridge, length, short, spans_of, told }
import ./histories { History, Watch }

// Returns the least and the most minutes out of range in an hour.
fn hour(low: Celsius, high: Celsius, missing: Minutes = 0) -> (Int, Int) {
  tally = told(0, 60, low, high, missing).minutes_out(fridge)
  (tally.least, tally.most)
}

test "the ends of the safe range are safe" {
  expect hour(2, 8) == (0, 0)
  expect hour(1.99, 8) == (1, 59)
  expect hour(2, 8.01) == (1, 59)
}

test "a range's standing is that of the temperatures in it" {
  (low, high) = (each(0..11), each(0..11))
  if low > high { return }
  is_safe = List.filled_by(high - low + 1, i => 2 <= low + i <= 8)
  range = Range { low: Celsius.units(100 * low), high: Celsius.units(100 * high) }
  expect (range.standing(fridge) is :all_safe) == not is_safe.has(false)
  expect (range.standing(fridge) is :all_out) == not is_safe.has(true)
  expect (range.standing(fridge) is :one_end_out) == (is_safe.first() != is_safe.last())
  expect range.straddles(fridge) == (is_safe.has(true) and is_safe.has(false))
}

test "readings that are all on one side are all out" {
  expect hour(9, 12) == (60, 60)
  expect hour(-3, 1) == (60, 60)
}

test "an hour that was too cold and too warm may have had no safe minute" {
  expect hour(0, 10) == (2, 60)
}

test "a missing reading may have been safe or not" {
  expect hour(4, 5, missing: 7) == (0, 7)
  expect hour(9, 12, missing: 7) == (53, 60)

  span = Span { from: 0, to: 60 }
  expect Summary { span, extremes: none, missing: 60 }.minutes_out(fridge) == Tally.unknown(span)
}

test "extremes need enough readings" {
  expect can_summarize(Range { low: 4, high: 4 }, 1) and can_summarize(none, 0)
  expect not can_summarize(Range { low: 4, high: 5 }, 1)
  expect not can_summarize(Range { low: 4, high: 4 }, 0)
  expect not can_summarize(none, 1) and not can_summarize(none, -1)
}

// ## Until when it was safe

fn reach_of(summaries: [Summary]) -> Int {
  safe_until(summaries, fridge, Span { from: 10, to: 90 })
}

test "safe summaries vouch as far as they reach without a break" {
  expect reach_of([told(30, 50, 2, 8), told(10, 30, 5, 5), told(51, 90, 5, 5)]) == 50
  expect reach_of([told(10, 60, 5, 5), told(10, 20, 5, 5), told(30, 40, 5, 5)]) == 60
  expect reach_of([told(10, 30, 5, 5), told(30, 90, each(1.99, 2), 8.01)]) == 30
  expect reach_of([told(10, 30, 5, 5), told(30, 90, 1.99, 8)]) == 30
}

test "safe_until is never outside the window" {
  expect reach_of([]) == 10 and reach_of([told(0, 5, 5, 5), told(11, 90, 5, 5)]) == 10
  expect reach_of([told(0, span.end_of_time, 5, 5)]) == 90
}

test "a summary with a missing reading vouches for nothing, but its complete pieces do" {
  period = told(10, 90, 5, 5, missing: 1)
  expect reach_of([period]) == 10 and reach_of([period, told(10, 40, 5, 5)]) == 40
  expect reach_of([Summary { span: period.span, extremes: none, missing: 80 }]) == 10
}

test "safe_until is the first minute that no wholly safe span has, in any order and with repeats" (
  history: History,
  ends: List<(Point, Point)>,
  edges: (Point, Point),
  watch: Watch,
) {
  window = spans_of([edges]).first() else short
  spans = spans_of(ends)

  // This goes a minute at a time, by the readings themselves.
  is_safe = List.filled_by(length, minute => {
    reading = history.summary(Span { from: minute, to: minute + 1 }).extremes?.low
    reading is some(degrees) and watch.range.low <= degrees <= watch.range.high
  })

  var minute = window.from
  while minute < window.to
      and spans.any(
        span => span.from <= minute < span.to and not is_safe[span.from..span.to].has(false)
      ) {
    minute += 1
  }

  said = spans.map(span => history.summary(span))
  expect safe_until(said, watch.range, window) == minute
  expect safe_until(said.reversed() + said, watch.range, window) == minute
}
