// What really happened in a refrigerator. The program never knows it, and none of this is built.
// Claims use it to say that an answer is right for every history that the summaries allow.
import ./fact { Fact }
import ./span { Span, Tally }
import ./summary { Celsius, Range, Summary }

// A minute has a temperature whether or not the unit recorded it.
pub data Sample { degrees: Celsius, is_recorded: Bool }

// `samples` has an item for each minute since 1970, and `safe` is the customer's range.
pub data Truth { samples: List<Sample>, safe: Range }

// The same history, held against another range, such as an alarm's.
pub spec fn Truth.against(self, safe: Range) -> Truth {
  claim result.safe == safe
  claim every minute: Int { result.reading(minute) == @reading(minute) }
  claim every told: Summary { result.is_described_by(told) == @is_described_by(told) }
  claim every from: Int {
    every to: Int {
      result.minutes_missing(from, to) == @minutes_missing(from, to)
    }
  } by {
    misses_the_same(self, safe, from, to)
  }

  Truth { samples: @samples, safe }
}

proof fn misses_the_same(actual: Truth, safe: Range, from: Int, to: Int) {
  decreases to - from
  claim Truth { samples: actual.samples, safe }.minutes_missing(from, to)
    == actual.minutes_missing(from, to)

  if from < to { misses_the_same(actual, safe, from, to - 1) }
}

pub spec fn Truth.is_out(self, minute: Int) -> Bool {
  @samples.get(minute) is some(sample) and not (@safe.low <= sample.degrees <= @safe.high)
}

pub spec fn Truth.reading(self, minute: Int) -> Celsius? {
  if @samples.get(minute) is some(sample) and sample.is_recorded { sample.degrees } else { none }
}

pub spec fn Truth.minutes_out(self, from: Int, to: Int) -> Int {
  claim 0 <= result <= max(to - from, 0)
  decreases to - from

  if to <= from { 0 } else { @minutes_out(from, to - 1) + Int(@is_out(to - 1)) }
}

pub spec fn Truth.minutes_missing(self, from: Int, to: Int) -> Int {
  claim 0 <= result <= max(to - from, 0)
  decreases to - from

  if to <= from {
    0
  } else {
    @minutes_missing(from, to - 1) + Int(@reading(to - 1) is none)
  }
}

// Whether the unit told the truth in this summary.
pub spec fn Truth.is_described_by(self, told: Summary) -> Bool {
  (from, to) = (told.span.from, told.span.to)
  if told.missing != @minutes_missing(from, to) { return false }
  some(extremes) = told.extremes else return true

  (every minute in from..to {
    if @reading(minute) is some(degrees) { extremes.low <= degrees <= extremes.high }
  })
    and (any minute in from..to { @reading(minute) == extremes.low })
    and (any minute in from..to { @reading(minute) == extremes.high })
}

pub spec fn Truth.has_read(self, span: Span, degrees: Celsius) -> Bool {
  any minute in span.from..span.to { @reading(minute) == degrees }
}

pub spec fn Truth.reads_only(self, span: Span, range: Range) -> Bool {
  every minute in span.from..span.to {
    if @reading(minute) is some(degrees) { range.low <= degrees <= range.high }
  }
}

// Whether each of these minutes has a reading, and it's in the range.
pub spec fn Truth.stayed_in(self, range: Range, from: Int, to: Int) -> Bool {
  every minute in from..to {
    @reading(minute) is some(degrees) and range.low <= degrees <= range.high
  }
}

pub spec fn Truth.bears_out(self, fact: Fact) -> Bool {
  match fact.says {
    :missing(count) => @minutes_missing(fact.span.from, fact.span.to) == count
    :reading(degrees) => @has_read(fact.span, degrees)
  }
}

// Whether the minutes out of range are within the tally's bounds.
pub spec fn Truth.fits(self, tally: Tally) -> Bool {
  tally.least <= @minutes_out(tally.span.from, tally.span.to) <= tally.most
}

// The minutes in a row that were out of range just before `to`, not counting any before `from`.
pub spec fn Truth.run_before(self, from: Int, to: Int) -> Int {
  claim 0 <= result <= max(to - from, 0)
  decreases to - from

  if to <= from or not @is_out(to - 1) { 0 } else { @run_before(from, to - 1) + 1 }
}

pub spec fn Truth.longest_run(self, from: Int, to: Int) -> Int {
  claim @run_before(from, to) <= result <= max(to - from, 0)
  decreases to - from

  if to <= from { 0 } else { max(@longest_run(from, to - 1), @run_before(from, to)) }
}
