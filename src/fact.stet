// Takes summaries apart into the facts that a history has to bear out somewhere in a span.
import ./span { Minute, Minutes, Span }
import ./summary { Celsius, Range, Summary }
import ./truth { Truth }

// Exactly so many of the span's readings are missing, or at least one of them has this value.
pub data Fact { span: Span, says: Says }

pub type Says = missing(Minutes) | reading(Celsius)

pub fn Fact.begins_with(self, part: Span) -> Bool {
  @span.from == part.from and part.to <= @span.to
}

// Returns none if the summaries' counts of missing readings don't add up.
pub fn of(summaries: [Summary]) -> List<Fact>? {
  claim every actual: Truth {
    if result is some(facts) and summaries.all(told => actual.is_described_by(told)) {
      facts.all(fact => actual.bears_out(fact))
    }
  }

  var counts = Map<Minute, Count>(), readings = Set<Fact>()
  for told in summaries {
    invariant every actual: Truth {
      if summaries.all(each => actual.is_described_by(each)) {
        are_true(counts, actual) and every fact in readings { actual.bears_out(fact) }
      }
    }

    if not add_count(edit counts, Count { span: told.span, missing: told.missing }) { return none }
    if told.extremes is some(Range { low, high }) {
      readings.add(Fact { span: told.span, says: :reading(low) })
      readings.add(Fact { span: told.span, says: :reading(high) })
    }
  }

  counts.map((_, count) => Fact { span: count.span, says: :missing(count.missing) })
    + readings.keys()
}

data Count { span: Span, missing: Minutes }

spec fn Count.is_true_of(self, actual: Truth) -> Bool {
  actual.minutes_missing(@span.from, @span.to) == @missing
}

spec fn are_true(counts: Map<Minute, Count>, actual: Truth) -> Bool {
  every end, count in counts { count.span.to == end and count.is_true_of(actual) }
}

// `counts` has at most one count that ends at each minute. Where two would, the longer gives way to
// what's left of it without the shorter. So a period's pieces are taken off it one by one, which
// leaves the count for the part that they don't cover.
fn add_count(edit counts: Map<Minute, Count>, first: Count) -> Bool {
  claim every actual: Truth {
    if are_true(old counts, actual) and first.is_true_of(actual) { are_true(counts, actual) }
  }

  var count = first
  while counts.get(count.span.to) is some(known) {
    invariant every actual: Truth {
      if are_true(old counts, actual) and first.is_true_of(actual) {
        are_true(counts, actual) and count.is_true_of(actual)
      }
    }

    if known.span == count.span { return known.missing == count.missing }
    (longer, shorter) = if known.span.from < count.span.from {
      (known, count)
    } else {
      (count, known)
    }

    rest = Span { from: longer.span.from, to: shorter.span.from }
    missing = longer.missing - shorter.missing
    if not (0 <= missing <= rest.size()) { return false }

    counts[shorter.span.to] = shorter
    count = Count { span: rest, missing }
  }

  counts[count.span.to] = count
  true
}
