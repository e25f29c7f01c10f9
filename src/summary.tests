const fridge = Range { low: 2, high: 8 }

// Returns the least and the most minutes out of range in an hour.
fn hour(low: Celsius, high: Celsius, missing: Minutes = 0) -> (Int, Int) {
  told = Summary { span: Span { from: 0, to: 60 }, extremes: Range { low, high }, missing }
  tally = told.minutes_out(fridge)
  (tally.least, tally.most)
}

test "the ends of the safe range are safe" {
  expect hour(2, 8) == (0, 0)
  expect hour(1.99, 8) == (1, 59)
  expect hour(2, 8.01) == (1, 59)
}

test "readings that are all on one side are all out" {
  expect hour(9, 12) == (60, 60)
  expect hour(-3, 1) == (60, 60)
}

test "an hour that was too cold and too warm may have had no safe minute" {
  expect hour(0, 10) == (2, 60)
}

test "a missing reading may have been safe or not" {
  expect hour(4, 5, missing: 7) == (0, 7)
  expect hour(9, 12, missing: 7) == (53, 60)

  span = Span { from: 0, to: 60 }
  expect Summary { span, extremes: none, missing: 60 }.minutes_out(fridge) == Tally.unknown(span)
}

test "extremes need enough readings" {
  expect can_summarize(Range { low: 4, high: 4 }, 1) and can_summarize(none, 0)
  expect not can_summarize(Range { low: 4, high: 5 }, 1)
  expect not can_summarize(Range { low: 4, high: 4 }, 0)
  expect not can_summarize(none, 1) and not can_summarize(none, -1)
}
