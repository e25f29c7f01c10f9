// A slow and plain judge, which tries every history of a few minutes. It shares no reasoning with
// the program.
import ./examples { extremes_of, fridge, length, summarize }
import ./span { Span }
import ./summary { Celsius, Range, Summary }
import ./verdict { Limits }

// ## Histories to try

// These go two deep on each side and in the safe range, so that a piece can have its period's kind
// of readings without having its extremes.
pub table Reading | degrees: Celsius? {
  unrecorded      | none
  fine            | 5
  warm            | 10
  hot             | 12
  cool            | 3
  cold            | 0
  frozen          | -2
}

// A history draws on just three readings, so that long stretches are often alike.
pub data History { palette: [Reading; 3], minutes: [Shade; length] }
pub type Shade = first | second | third

pub fn History.summary(self, span: Span) -> Summary {
  summarize(@minutes.map(shade => @palette[Int(shade)].degrees), span)
}

// Each of these is the safe range, or stands for an alarm with one of the readings as its
// threshold.
pub table Watch | range: Range {
  safe_range    | Range { low: 2, high: 8 }
  above_8       | Range { low: -99, high: 8 }
  above_10      | Range { low: -99, high: 10 }
  below_2       | Range { low: 2, high: 99 }
  below_0       | Range { low: 0, high: 99 }
}

// ## Every history that summaries allow

// Returns the minutes out of range, in all and in a row, of each history that gives these
// summaries. The safe range is 2 to 8.
pub fn exposures_allowed(summaries: [Summary], window: Span) -> List<(Int, Int)> {
  var found = Set<(Int, Int)>(), readings = List<Celsius?>()
  try_each_ending(summaries, edit readings, whole => {
    // Whatever else happened while nothing was recorded lies between these two.
    for in_gaps in [mild, scorching] {
      found.add(exposure_of(whole[window.from..window.to], in_gaps, fridge))
    }
  })

  found.keys()
}

// The same for several ranges, with an item for each. They all have the safe range inside them.
pub fn exposures_beyond(
  ranges: [Range],
  summaries: [Summary],
  window: Span,
) -> List<List<(Int, Int)>> {
  var found = Set<List<(Int, Int)>>(), readings = List<Celsius?>()
  try_each_ending(summaries, edit readings, whole => {
    for in_gaps in [icy, mild, scorching] {
      found.add(ranges.map(range => exposure_of(whole[window.from..window.to], in_gaps, range)))
    }
  })

  found.keys()
}

const icy: Celsius = -50
const mild: Celsius = 5
const scorching: Celsius = 50

fn try_each_ending(summaries: [Summary], edit readings: List<Celsius?>, visit: fn([Celsius?])) {
  if not summaries.all(told => agrees_so_far(readings, told)) { return }
  if readings.size == length { return visit(readings) }

  for reading in readings_to_try(summaries, readings.size) {
    readings.push(reading)
    try_each_ending(summaries, edit readings, visit)
    _ = readings.pop()
  }
}

// Any other reading could be swapped for one of these, with the same summaries and exposure.
fn readings_to_try(summaries: [Summary], minute: Int) -> List<Celsius?> {
  var choices: List<Celsius?> = [none]
  for told in summaries {
    if told.span.from <= minute < told.span.to and told.extremes is some(Range { low, high }) {
      for degrees in [low, high, 5] { choices.push_unique(degrees) }
    }
  }

  choices
}

fn agrees_so_far(readings: [Celsius?], told: Summary) -> Bool {
  if not (told.span.from < readings.size <= told.span.to) { return true }
  recorded = readings[told.span.from..].filter_map(reading => reading)
  missing = readings.size - told.span.from - recorded.size
  if readings.size == told.span.to {
    return missing == told.missing and extremes_of(recorded) == told.extremes
  }

  missing <= told.missing
    and recorded.size <= told.span.size() - told.missing
    and recorded.all(degrees => told.extremes is some(range) and range.low <= degrees <= range.high)
}

fn exposure_of(readings: [Celsius?], in_gaps: Celsius, safe: Range) -> (Int, Int) {
  var total = 0, run = 0, longest = 0
  for reading in readings {
    degrees = reading else in_gaps
    is_out = degrees < safe.low or degrees > safe.high
    run = if is_out { run + 1 } else { 0 }
    (total, longest) = (total + Int(is_out), max(longest, run))
  }

  (total, longest)
}

// Returns the least and most in total, and then the least and most in a row.
pub fn bounds_of(exposures: [(Int, Int)]) -> (Int, Int, Int, Int)? {
  (totals, runs) = (exposures.map(each => each.0), exposures.map(each => each.1))
  (try totals.min(), try totals.max(), try runs.min(), try runs.max())
}

// ## Limits to try

// Limits are hardest to keep together when each can only just be kept, so they're drawn as a few
// minutes over the least that the summaries allow.
pub table Slack | minutes: Int {
  tight         | 0
  also_tight    | 0
  loose         | 1
  looser        | 3
  unlimited     | 1000
  too_tight     | -1
}

// Each has the slack in all, and in a row.
pub type Drawn = List<(Watch, Slack, Slack)> where 1 <= it.size <= 6

// `allowed` has each history's exposures beyond the drawn ranges.
pub fn tight_limits(drawn: [(Watch, Slack, Slack)], allowed: [List<(Int, Int)>]) -> List<Limits> {
  List.filled_by(drawn.size, i => {
    (watch, in_all, in_a_row) = drawn[i]
    least = bounds_of(allowed.map(each => each[i])) else panic("the summaries are true")
    Limits {
      safe: watch.range,
      total: max(least.0 + in_all.minutes, 0),
      continuous: max(least.2 + in_a_row.minutes, 0),
    }
  })
}

pub fn all_kept(watched: [Limits], exposures: [(Int, Int)]) -> Bool {
  every i, limits in watched {
    exposures[i].0 <= limits.total and exposures[i].1 <= limits.continuous
  }
}
