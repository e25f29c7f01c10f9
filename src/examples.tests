// Summaries and short histories that several modules' tests use.
import ./alarm { Alarm }
import ./span { Minute, Minutes, Span }
import ./summary { Celsius, Range, Summary }
import ./verdict { Limits, no_limit }

pub const fridge = Range { low: 2, high: 8 }
pub const usual_limits = Limits { safe: fridge, total: 60, continuous: 30 }

// The window that most tests of a unit or a fleet judge.
pub const whole = Span { from: 0, to: 400 }

pub fn at(minute: Int) -> Moment { span.start_of(minute) }

pub fn told(
  from: Minute,
  to: Minute,
  low: Celsius,
  high: Celsius,
  missing: Minutes = 0,
) -> Summary {
  Summary { span: Span { from, to }, extremes: Range { low, high }, missing }
}

// Returns summaries that overlap too much to search, wherever any missing readings are.
pub fn knot(from: Minute) -> List<Summary> {
  List.filled_by(60, i => told(from + i, from + 100 + i, 4, 9))
}

// Returns what a unit that had these readings, from minute 0 on, would say of a span.
pub fn summarize(readings: [Celsius?], span: Span) -> Summary {
  recorded = readings[span.from..span.to].filter_map(reading => reading)
  Summary { span, extremes: extremes_of(recorded), missing: span.size() - recorded.size }
}

pub fn extremes_of(readings: [Celsius]) -> Range? {
  Range { low: try readings.min(), high: try readings.max() }
}

// A history of this many minutes is short enough to try every alternative to it.
pub const length = 9
pub const short = Span { from: 0, to: length }
pub type Point = Int where 0 <= it <= length

pub table Weather | degrees: Celsius? {
  cold            | 0
  fine            | 5
  warm            | 10
  unrecorded      | none
}

pub fn readings_in(history: [Weather]) -> List<Celsius?> { history.map(minute => minute.degrees) }

pub fn spans_of(ends: [(Point, Point)]) -> List<Span> {
  ends.filter_map(((a, b)) => Span.between(min(a, b), max(a, b)))
}

// The usual alarms, for a customer that has no limits of its own.
pub const unlimited = Limits { safe: fridge, total: no_limit, continuous: no_limit }

pub const freeze = Alarm {
  name: "freeze",
  limits: Limits { safe: alarm.not_below(-0.5), total: no_limit, continuous: 60 },
}

pub const heat = Alarm {
  name: "heat",
  limits: Limits { safe: alarm.not_above(8), total: no_limit, continuous: 600 },
}
