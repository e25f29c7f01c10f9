import ./examples { Point, fridge, short, spans_of, told }
import ./histories { History }

fn counts_for(summaries: [Summary], window: Span) -> List<List<Int>> {
  proposals(summaries, fridge, window, 1000).map(facts => facts.map(each => {
    :missing(count) = each.says else panic("it proposes only counts")
    Int(count)
  }))
}

test "missing readings go halfway, early and late, but only where every summary allows" {
  summaries = [told(0, 100, 5, 5, missing: 30), told(20, 90, 5, 5, missing: 30), told(40, 50, 5, 5)]
  expect counts_for(summaries, Span { from: 0, to: 100 })
    == [[0, 10, 0, 20, 0], [0, 20, 0, 10, 0], [0, 0, 0, 30, 0]]
}

test "counts that can't all be true give no proposal" {
  summaries = [told(0, 100, 5, 5, missing: 10), told(20, 90, 5, 5, missing: 30)]
  expect counts_for(summaries, Span { from: 0, to: 100 }) == []
}

test "every proposal agrees with every count" (history: History, ends: List<(Point, Point)>) {
  summaries = spans_of(ends.first_items(6)).map(span => history.summary(span))
  found = proposals(summaries, fridge, short, 1000)
  expect found.is_empty() == summaries.all(each => each.missing == 0)
  for facts in found {
    for Summary { span, missing, .. } in summaries {
      expect missing == facts.sum(each => {
        if span.contains(each.span) and each.says is :missing(count) { count } else { 0 }
      })
    }
  }
}
