// Time as the units keep it: in whole minutes, with one reading for each.

// Minutes since 1970, up to the year 10000, where timestamps end.
pub type Minute = Int where 0 <= it <= 4_223_371_680

// A number of minutes.
pub type Minutes = Int where 0 <= it <= 4_223_371_680

// The minutes from `from` up to, but not including, `to`.
pub data Span { from: Minute, to: Minute } where from < to

// Returns none if there are no such minutes.
pub fn Span.between(from: Int, to: Int) -> Span? {
  if from >= to { return none }
  Span { from: try Minute.of(from), to: try Minute.of(to) }
}

pub fn Span.size(self) -> Minutes { @to - @from }

pub fn Span.contains(self, other: Span) -> Bool { @from <= other.from and other.to <= @to }

pub fn Span.overlap(self, other: Span) -> Span? {
  Span.between(max(@from, other.from), min(@to, other.to))
}

// What's known of a number of minutes.
pub data Bounds { least: Minutes, most: Minutes }

pub spec fn Bounds.allow(self, minutes: Int) -> Bool { @least <= minutes <= @most }

// Says how many minutes of a span are of some kind, such as out of range.
pub data Tally { span: Span, least: Minutes, most: Minutes } where least <= most <= span.size()

pub fn Tally.unknown(span: Span) -> Tally { Tally { span, least: 0, most: span.size() } }

// Returns what follows for a part of the span. The counted minutes may be in the rest of it.
pub fn Tally.clip(self, part: Span) -> Tally {
  require @span.contains(part)

  rest = @span.size() - part.size()
  Tally { span: part, least: max(@least - rest, 0), most: min(@most, part.size()) }
}
