// Time as the units keep it: in whole minutes, with one reading for each.
import ./truth { Truth }

pub const end_of_time = 4_223_371_680  // This is the year 10000, where timestamps end.

// How far a unit's clock may be ahead of ours.
pub const clock_slack_minutes = 5

// Minutes since 1970.
pub type Minute = Int where 0 <= it <= end_of_time

// A number of minutes.
pub type Minutes = Int where 0 <= it <= end_of_time

// Returns the minute that the clock is in.
pub fn minute_of(now: Moment) -> Minute { now.seconds() / 60 }

pub fn start_of(minute: Minute) -> Moment { Moment.from_seconds(minute * 60) }

// A time in a file or a message.
pub type Timestamp = Moment where is_timestamp(it), "must be a whole minute from 1970 to 9999"

fn is_timestamp(moment: Moment) -> Bool {
  0 <= moment.seconds() < end_of_time * 60 and moment.micros() % 60_000_000 == 0
}

// The minutes from `from` up to, but not including, `to`.
pub data Span { from: Minute, to: Minute } where from < to

// Returns none if there are no such minutes.
pub fn Span.between(from: Int, to: Int) -> Span? {
  if from >= to { return none }
  Span { from: try Minute.of(from), to: try Minute.of(to) }
}

pub fn Span.of_times(from: Timestamp, to: Timestamp) -> Span? {
  Span.between(minute_of(from), minute_of(to))
}

pub fn Span.size(self) -> Minutes { @to - @from }

pub fn Span.contains(self, other: Span) -> Bool { @from <= other.from and other.to <= @to }

pub fn Span.overlap(self, other: Span) -> Span? {
  Span.between(max(@from, other.from), min(@to, other.to))
}

// What's known of a number of minutes.
pub data Bounds { least: Minutes, most: Minutes }

pub spec fn Bounds.allow(self, minutes: Int) -> Bool { @least <= minutes <= @most }

pub fn Bounds.is_empty(self) -> Bool { @least > @most }

pub fn Bounds.narrowed_by(self, other: Bounds) -> Bounds {
  Bounds { least: max(@least, other.least), most: min(@most, other.most) }
}

pub fn Bounds.widened_by(self, other: Bounds) -> Bounds {
  Bounds { least: min(@least, other.least), most: max(@most, other.most) }
}

// Says how many minutes of a span are of some kind, such as out of range.
pub data Tally { span: Span, least: Minutes, most: Minutes } where least <= most <= span.size()

pub fn Tally.unknown(span: Span) -> Tally { Tally { span, least: 0, most: span.size() } }

pub fn Tally.bounds(self) -> Bounds { Bounds { least: @least, most: @most } }

// Returns what follows for a part of the span. The counted minutes may be in the rest of it.
pub fn Tally.clip(self, part: Span) -> Tally {
  require @span.contains(part)
  claim result.span == part
  claim every actual: Truth {
    if actual.fits(self) { actual.fits(result) }
  }

  rest = @span.size() - part.size()
  Tally { span: part, least: max(@least - rest, 0), most: min(@most, part.size()) }
}

// The points at which some spans begin or end, in order. They divide time into cells.
pub type Cuts { points: List<Minute> }

pub fn Cuts.of(spans: [Span]) -> Cuts {
  var points = spans.map(span => span.from) + spans.map(span => span.to)
  points.sort()
  points.dedup()
  Cuts { points }
}

// Returns the spans between neighboring cuts.
pub fn Cuts.cells(self) -> List<Span> {
  var cells = List<Span>()
  for i in 1..@points.size { cells.push(Span { from: @points[i - 1], to: @points[i] }) }
  cells
}

// Returns the positions in `cells()` of the first cell of one of the spans, and of the cell after
// its last.
pub fn Cuts.cells_of(self, span: Span) -> (Int, Int) {
  (
    @points.partition_point(point => point < span.from),
    @points.partition_point(point => point < span.to),
  )
}
