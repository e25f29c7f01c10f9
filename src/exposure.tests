import ./examples { Point, Weather, fridge, length, readings_in, short, spans_of, summarize, told }

// Returns the least and most in total, and then the least and most in a row.
fn bounds(summaries: [Summary], from: Minute = 0, to: Minute = 120) -> (Int, Int, Int, Int) {
  Exposure { total, continuous } = measure(summaries, fridge, Span { from, to })
  (total.least, total.most, continuous.least, continuous.most)
}

test "minutes that no summary covers may all have been out" {
  expect bounds([]) == (0, 120, 0, 120)
  expect bounds([told(10, 100, 4, 5)]) == (0, 30, 0, 20)
}

test "a run can cross from one period to the next" {
  expect bounds([told(0, 60, 4, 9), told(60, 120, 4, 9)]) == (2, 118, 1, 118)
  expect bounds([told(0, 60, 9, 9), told(60, 120, 0, 1)]) == (120, 120, 120, 120)
}

test "one missing reading can only break a run in one place" {
  expect bounds([told(0, 100, 9, 9, missing: 1), told(100, 200, 9, 9, missing: 1)], to: 200)
    == (198, 200, 66, 200)
}

test "overlapping summaries count a minute once" {
  expect bounds([told(0, 80, 9, 9), told(40, 120, 9, 9), told(0, 80, 9, 9)]) == (120, 120, 120, 120)

  // The same warm minute may be the high of both.
  expect bounds([told(0, 80, 4, 9), told(40, 120, 4, 9)]).0 == 1
}

test "a late coarse summary doesn't undo finer ones" {
  fine = [told(0, 50, 4, 5), told(50, 60, 9, 9), told(60, 120, 4, 5)]
  expect bounds(fine + [told(0, 120, 4, 9)]) == (10, 10, 10, 10)
}

test "an extreme may lie outside the window" {
  expect bounds([told(0, 120, 4, 9)], from: 60) == (0, 60, 0, 60)
}

test "the longest window that timestamps allow doesn't overflow" {
  end = 4_223_371_680
  expect bounds([told(0, end, 4, 9)], to: end) == (1, end - 1, 1, end - 1)
}

// ## Against every history of a short window

// Whether some temperatures give this summary, when just the minutes in `out` are out of range.
fn is_possible(out: [Bool], piece: Summary) -> Bool {
  some(Range { low, high }) = piece.extremes else return true
  out_count = out[piece.span.from..piece.span.to].count(is_out => is_out)
  safe_count = piece.span.size() - out_count
  if low >= 2 and high <= 8 { return out_count <= piece.missing }
  if low > 8 or high < 2 { return safe_count <= piece.missing }
  if low < 2 and high > 8 { return out_count >= 2 }
  out_count >= 1 and safe_count >= 1
}

// Tries every choice of which minutes were out of range.
fn bounds_by_search(summaries: [Summary], window: Span) -> (Int, Int, Int, Int) {
  var found = (length, 0, length, 0)
  for choice in 0..(1 << length) {
    out = List.filled_by(length, minute => ((choice >> minute) & 1) == 1)
    if not summaries.all(piece => is_possible(out, piece)) { continue }

    var total = 0, run = 0, longest = 0
    for is_out in out[window.from..window.to] {
      total += Int(is_out)
      run = if is_out { run + 1 } else { 0 }
      longest = max(longest, run)
    }

    found = (min(found.0, total), max(found.1, total), min(found.2, longest), max(found.3, longest))
  }

  found
}

test "the bounds are exact for periods and their pieces, with gaps" (
  history: [Weather; length],
  points: List<Point>,
  dropped: Point?,
  edges: (Point, Point),
) {
  window = spans_of([edges]).first() else short
  var spans = Cuts.of(spans_of(points.map(point => (0, point)))).cells()
  if dropped is some(index) and index < spans.size {
    _ = spans.remove(index)
  } else if spans.last() is some(last) {
    spans.push(Span { from: 0, to: last.to })  // This is the period that the pieces came from.
  }

  summaries = spans.map(span => summarize(readings_in(history), span))
  expect bounds(summaries, window.from, window.to) == bounds_by_search(summaries, window)
}

test "however summaries overlap, they leave room for every history, in any order" (
  history: [Weather; length],
  ends: List<(Point, Point)>,
) {
  summaries = spans_of(ends).map(span => summarize(readings_in(history), span))
  found = bounds(summaries, to: length)
  exact = bounds_by_search(summaries, short)
  expect found.0 <= exact.0 and found.1 >= exact.1 and found.2 <= exact.2 and found.3 >= exact.3
  expect bounds(summaries.reversed() + summaries, to: length) == found
}

test "another summary never widens the bounds" (
  history: [Weather; length],
  ends: List<(Point, Point)>,
) {
  summaries = spans_of(ends).map(span => summarize(readings_in(history), span))
  for count in 0..summaries.size {
    was = bounds(summaries[..count], to: length)
    now = bounds(summaries[..count + 1], to: length)
    expect now.0 >= was.0 and now.1 <= was.1 and now.2 >= was.2 and now.3 <= was.3
  }
}
