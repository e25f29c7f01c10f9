// A slow and plain judge, which tries every history of a few minutes. It shares no reasoning with
// the program.
import ./examples { length }
import ./span { Span }
import ./summary { Celsius, Range, Summary }

// ## Histories to try

// These go two deep on the warm side and in the safe range, so that a piece can have its period's
// kind of readings without having its extremes.
pub type Reading = unrecorded | fine | warm | hot | cool | cold

// A history draws on just three readings, so that long stretches are often alike.
pub data History { palette: [Reading; 3], minutes: [Shade; length] }
pub type Shade = first | second | third

pub fn History.summary(self, span: Span) -> Summary {
  readings: List<Celsius> = @minutes[span.from..span.to].filter_map(shade => {
    match @palette[Int(shade)] {
      :unrecorded => none
      :cold => Celsius.units(0)
      :cool => Celsius.units(300)
      :fine => Celsius.units(500)
      :warm => Celsius.units(1000)
      :hot => Celsius.units(1200)
    }
  })

  Summary { span, extremes: extremes_of(readings), missing: span.size() - readings.size }
}

fn extremes_of(readings: [Celsius]) -> Range? {
  Range { low: try readings.min(), high: try readings.max() }
}

// ## Every history that summaries allow

// Returns the minutes out of range, in all and in a row, of each history that gives these
// summaries. The safe range is 2 to 8.
pub fn exposures_allowed(summaries: [Summary], window: Span) -> List<(Int, Int)> {
  var found = Set<(Int, Int)>(), readings = List<Celsius?>()
  try_each_ending(summaries, window, edit readings, edit found)
  found.keys()
}

fn try_each_ending(
  summaries: [Summary],
  window: Span,
  edit readings: List<Celsius?>,
  edit found: Set<(Int, Int)>,
) {
  if not summaries.all(told => agrees_so_far(readings, told)) { return }
  if readings.size == length {
    // Whatever else happened while nothing was recorded lies between these two.
    for is_gap_out in [false, true] {
      found.add(exposure_of(readings[window.from..window.to], is_gap_out))
    }

    return
  }

  for reading in readings_to_try(summaries, readings.size) {
    readings.push(reading)
    try_each_ending(summaries, window, edit readings, edit found)
    _ = readings.pop()
  }
}

// Any other reading could be swapped for one of these, with the same summaries and exposure.
fn readings_to_try(summaries: [Summary], minute: Int) -> List<Celsius?> {
  var choices: List<Celsius?> = [none]
  for told in summaries {
    if told.span.from <= minute < told.span.to and told.extremes is some(Range { low, high }) {
      for degrees in [low, high, 5] { choices.push_unique(degrees) }
    }
  }

  choices
}

fn agrees_so_far(readings: [Celsius?], told: Summary) -> Bool {
  if not (told.span.from < readings.size <= told.span.to) { return true }
  recorded = readings[told.span.from..].filter_map(reading => reading)
  missing = readings.size - told.span.from - recorded.size
  if readings.size == told.span.to {
    return missing == told.missing and extremes_of(recorded) == told.extremes
  }

  missing <= told.missing
    and recorded.size <= told.span.size() - told.missing
    and recorded.all(degrees => told.extremes is some(range) and range.low <= degrees <= range.high)
}

fn exposure_of(readings: [Celsius?], is_gap_out: Bool) -> (Int, Int) {
  var total = 0, run = 0, longest = 0
  for reading in readings {
    is_out = if reading is some(degrees) { degrees < 2 or degrees > 8 } else { is_gap_out }
    run = if is_out { run + 1 } else { 0 }
    (total, longest) = (total + Int(is_out), max(longest, run))
  }

  (total, longest)
}

// Returns the least and most in total, and then the least and most in a row.
pub fn bounds_of(exposures: [(Int, Int)]) -> (Int, Int, Int, Int)? {
  (totals, runs) = (exposures.map(each => each.0), exposures.map(each => each.1))
  (try totals.min(), try totals.max(), try runs.min(), try runs.max())
}
