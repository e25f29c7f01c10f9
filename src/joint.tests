import ./examples { Point, fridge, short, spans_of, told }
import ./histories { Drawn, History, Watch, all_kept, exposures_beyond, tight_limits }
import ./verdict { no_limit }

fn in_a_row(watch: Watch, continuous: Minutes) -> Limits {
  Limits { safe: watch.range, total: no_limit, continuous }
}

fn breaks(summaries: [Summary], watched: [Limits], effort: Int = search.max_effort) -> Bool? {
  end = summaries.map(each => each.span.to).max() else panic("there's a summary")
  none_keeps_all(summaries, fridge, watched, Span { from: 0, to: end }, effort)
}

test "a high that has nowhere to go breaks one limit or the other" {
  watched = [in_a_row(:above_8, 20), in_a_row(:above_10, 10)]
  end = each(12, 13)
  summaries = [told(0, 10, 11, 11), told(10, end, 5, 12), told(end, end + 20, 9, 9)]
  expect breaks(summaries, watched) == (end == 12)
}

test "both extremes need five minutes to keep clear of everything" {
  // There's a run of one on each side.
  watched = [in_a_row(:safe_range, 1), in_a_row(:above_8, 1)]
  end = each(5, 6)
  summaries = [told(0, 1, 9, 9), told(1, end, 0, 12), told(end, end + 1, 9, 9)]
  expect breaks(summaries, watched) == (end == 5)
}

test "a missing reading can't be in two places" {
  // The warm run has to end within two minutes, which leaves the rest for the hot one.
  watched = [in_a_row(:above_8, 100), in_a_row(:above_10, 10)]
  end = each(112, 113)
  summaries = [told(0, 99, 9, 9), told(99, end - 1, 11, 11, missing: 1)]
  expect breaks(summaries, watched) == (end == 113)
}

test "the joint search gives up only where readings are missing or a period is partly divided" {
  watched = [in_a_row(:above_8, 2), in_a_row(:below_2, 2)]
  pieces = List.filled_by(500, i => told(2 * i, 2 * i + 2, 0, 12))
  period = told(0, 1000, 0, 12)
  expect breaks(pieces, watched, effort: 0) == false
  expect breaks(pieces + [period], watched, effort: 0) == false
  expect breaks(pieces[1..] + [period], watched, effort: 0) is none
  expect breaks([told(0, 1000, 0, 12, missing: 1)], watched, effort: 0) is none
}

// ## Against every history

fn expect_exact(summaries: [Summary], drawn: Drawn, window: Span) {
  allowed = exposures_beyond(drawn.map(each => each.0.range), summaries, window)
  watched = tight_limits(drawn, allowed)
  can_pass = allowed.any(exposures => all_kept(watched, exposures))
  expect none_keeps_all(summaries, fridge, watched, window) == not can_pass

  cramped = cramped_minutes(summaries, window)
  histories = Search.of(summaries, fridge, window, other_spans: cramped) else panic("they're true")
  expect can_pass
    or histories.samples(summaries).all(sample => leaves_no_trail(sample, watched) == true)
}

test "the joint search finds a history that keeps every limit just when there's one" (
  history: History,
  ends: List<(Point, Point)>,
  edges: (Point, Point),
  drawn: Drawn,
) {
  summaries = spans_of(ends.first_items(5)).map(span => history.summary(span))
  expect_exact(summaries, drawn, spans_of([edges]).first() else short)
}

test "the joint search is exact for periods that follow each other" (
  history: History,
  points: List<Point>,
  drawn: Drawn,
) {
  periods = Cuts.of(spans_of(points.map(point => (0, point))) + [short]).cells()
  expect_exact(periods.map(span => history.summary(span)), drawn, short)
}
