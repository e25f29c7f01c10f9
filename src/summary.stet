// What a unit says about a span of time. A routine report and a piece of detail have the same form.
import ./span { Minute, Minutes, Span, Tally }
import ./truth { Truth }

pub type Celsius = Decimal(2)

// The temperatures from `low` to `high`, including both.
pub data Range { low: Celsius, high: Celsius } where low <= high, "low is above high"

pub fn Range.has(self, degrees: Celsius) -> Bool { @low <= degrees <= @high }

// How a range of readings lies against a safe range.
pub type Standing =
  | all_safe
  | all_out        // They're all too cold, or all too warm.
  | one_end_out    // The other end is safe.
  | both_ends_out  // The low is too cold and the high is too warm.

pub fn Range.standing(self, safe: Range) -> Standing {
  if safe.has(@low) and safe.has(@high) {
    :all_safe
  } else if @high < safe.low or @low > safe.high {
    :all_out
  } else if safe.has(@low) or safe.has(@high) {
    :one_end_out
  } else {
    :both_ends_out
  }
}

// Whether it has both temperatures that are safe and others that aren't.
pub fn Range.straddles(self, safe: Range) -> Bool {
  @standing(safe) is :one_end_out | :both_ends_out
}

// `extremes` has the lowest and the highest reading, and is none if every reading is missing.
pub data Summary { span: Span, extremes: Range?, missing: Minutes }
  where can_summarize(extremes, span.size() - missing)

// Whether that many readings can have these extremes.
pub fn can_summarize(extremes: Range?, readings: Int) -> Bool {
  some(Range { low, high }) = extremes else return readings == 0
  readings >= if low == high { 1 } else { 2 }
}

// Returns the summaries that overlap the window, or overlap one that does, and so on. A piece from
// outside the window can tell about the rest of its period, but the others can tell nothing.
pub fn bearing_on(window: Span, summaries: [Summary]) -> List<Summary> {
  claim result.all(told => summaries.has(told))

  var spans = summaries.map(told => told.span), reach = window
  spans.sort_by_int(span => span.from)
  for span in spans {
    if span.from < reach.to < span.to { reach = Span { ..reach, to: span.to } }
  }

  spans.sort_by_int(span => -span.to)
  for span in spans {
    if span.from < reach.from < span.to { reach = Span { ..reach, from: span.from } }
  }

  summaries.filter(told => told.span.overlap(reach) is not none)
}

pub fn Summary.has_reading_outside(self, safe: Range) -> Bool {
  @extremes is some(range) and range.standing(safe) is not :all_safe
}

// Returns the least and the most minutes that can have been outside the safe range.
pub fn Summary.minutes_out(self, safe: Range) -> Tally {
  claim result.span == @span
  claim every actual: Truth {
    if actual.safe == safe and actual.is_described_by(self) { actual.fits(result) }
  }

  // However good the other readings are, each missing one may have been out of range.
  claim result.most >= @missing

  size = @span.size()
  range = @extremes else return Tally.unknown(@span)
  (least, most) = match range.standing(safe) {
    :all_safe => (0, @missing)
    :all_out => (size - @missing, size)
    :one_end_out => (1, size - 1)
    :both_ends_out => (2, size)  // It may have jumped from one to the other.
  }

  Tally { span: @span, least, most }
}

// Whether it shows that every minute of its span was safe. One with no reading may not have been.
fn Summary.vouches(self, safe: Range) -> Bool {
  claim result
    == (@missing == 0
      and @extremes is some(range)
      and safe.low <= range.low
      and range.high <= safe.high)
  claim every actual: Truth {
    if result and actual.is_described_by(self) { actual.stayed_in(safe, @span.from, @span.to) }
  }

  @missing == 0 and not @has_reading_outside(safe)
}

spec fn is_vouched_for(minute: Int, summaries: [Summary], safe: Range) -> Bool {
  any told in summaries {
    told.vouches(safe) and told.span.from <= minute < told.span.to
  }
}

// Returns how far the summaries vouch for the window from its start, without a break.
pub fn safe_until(summaries: [Summary], safe: Range, window: Span) -> Minute {
  claim window.from <= result <= window.to
  claim every minute in window.from..result { is_vouched_for(minute, summaries, safe) }
  claim result == window.to or not is_vouched_for(result, summaries, safe)

  // Nobody who was given vaccine before then needs to be recalled.
  claim every actual: Truth {
    if summaries.all(told => actual.is_described_by(told)) {
      actual.stayed_in(safe, window.from, result)
    }
  }

  var spans = summaries.filter(told => told.vouches(safe)).map(told => told.span)
  spans.sort_by_int(span => span.from)

  var reach = window.from
  for i, span in spans {
    invariant every j in 0..i { spans[j].to <= reach or reach < spans[j].from }

    if span.from <= reach < span.to { reach = span.to }
  }

  min(reach, window.to)
}

pub proof fn order_and_repeats_are_ignored(a: [Summary], b: [Summary], safe: Range, window: Span) {
  require a.all(told => b.has(told)) and b.all(told => a.has(told))
  claim safe_until(a, safe, window) == safe_until(b, safe, window)
}
