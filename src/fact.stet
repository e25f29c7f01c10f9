// Takes summaries apart into the facts that a history has to bear out somewhere in a span.
import ./span { Minute, Minutes, Span }
import ./summary { Celsius, Range, Summary }

// Exactly so many of the span's readings are missing, or at least one of them has this value.
pub data Fact { span: Span, says: Says }

pub type Says = missing(Minutes) | reading(Celsius)

// Returns none if the summaries' counts of missing readings don't add up.
pub fn of(summaries: [Summary]) -> List<Fact>? {
  var counts = Map<Minute, Count>(), readings = Set<Fact>()
  for told in summaries {
    if not add_count(edit counts, Count { span: told.span, missing: told.missing }) { return none }
    if told.extremes is some(Range { low, high }) {
      readings.add(Fact { span: told.span, says: :reading(low) })
      readings.add(Fact { span: told.span, says: :reading(high) })
    }
  }

  counts.map((_, count) => Fact { span: count.span, says: :missing(count.missing) })
    + readings.keys()
}

data Count { span: Span, missing: Minutes }

// `counts` has at most one count that ends at each minute. Where two would, the longer gives way to
// what's left of it without the shorter. So a period's pieces are taken off it one by one, which
// leaves the count for the part that they don't cover.
fn add_count(edit counts: Map<Minute, Count>, first: Count) -> Bool {
  var count = first
  while counts.get(count.span.to) is some(known) {
    if known.span == count.span { return known.missing == count.missing }
    (longer, shorter) = if known.span.from < count.span.from {
      (known, count)
    } else {
      (count, known)
    }

    rest = Span { from: longer.span.from, to: shorter.span.from }
    missing = longer.missing - shorter.missing
    if not (0 <= missing <= rest.size()) { return false }
    counts[shorter.span.to] = shorter
    count = Count { span: rest, missing }
  }

  counts[count.span.to] = count
  true
}
