import ./examples { told }

// Returns each count of missing readings after its span, in order.
fn counts_in(summaries: [Summary]) -> List<(Int, Int, Int)>? {
  counts: List<(Int, Int, Int)> = (try of(summaries)).filter_map(fact => {
    :missing(count) = fact.says else return none
    (Int(fact.span.from), Int(fact.span.to), Int(count))
  })

  counts.sorted()
}

test "a summary gives its count and its extremes, once however often it's sent" {
  hour = Span { from: 0, to: 60 }
  expect of([told(0, 60, 4, 9, missing: 3), told(0, 60, 4, 9, missing: 3)]) == [
    Fact { span: hour, says: :missing(3) },
    Fact { span: hour, says: :reading(4) },
    Fact { span: hour, says: :reading(9) },
  ]
}

test "what's missing from a period and not from its pieces is missing from the rest of it" {
  var summaries = [
    told(0, 100, 5, 5, missing: 40),
    told(50, 70, 5, 5, missing: 15),
    told(70, 100, 5, 5, missing: 5),
  ]
  summaries.swap(0, each(0..3))
  expect counts_in(summaries) == [(0, 50, 20), (50, 70, 15), (70, 100, 5)]
}

test "counts that don't add up give no facts" {
  period = told(0, 100, 5, 5, missing: 40)
  expect of([period, told(0, 100, 5, 5, missing: 39)]) is none
  expect of([period, told(50, 100, 5, 5, missing: 41)]) is none
  expect of([period, told(10, 100, 5, 5, missing: 29)]) is none
}
