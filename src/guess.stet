// The ways that one cell's readings may have gone, as far as they matter to the cells after it.
import ./cell { Cell }
import ./fact { Fact }
import ./span { Minutes, Span, Tally }
import ./summary { Celsius, Range }

// The minutes out of range in a cell if it went one way, and what that leaves for later cells to
// bear out.
pub data Way { out: Tally, owed: List<Fact> }

// Returns the ways that agree with `owed`, whose facts all begin where the cell does.
pub fn ways_through(place: Cell, safe: Range, owed: [Fact]) -> List<Way> {
  if owed.is_empty() { return [Way { out: Tally.unknown(place.span), owed: [] }] }

  (fewest, most) = missing_allowed(place.span, owed)
  var ways = List<Way>()
  for missing in fewest..most + 1 {
    for guess in guesses(place.span, place.readings(), safe, missing) {
      if guess.leaves(owed) is some(left) { ways.push(Way { out: guess.out, owed: left }) }
    }
  }

  ways
}

// Returns the fewest and the most readings that a cell can be missing.
pub fn missing_allowed(place: Span, owed: [Fact]) -> (Int, Int) {
  var fewest = 0, most: Int = place.size()
  for Fact { span, says } in owed {
    if says is :missing(count) {
      (fewest, most) = (max(fewest, count - (span.to - place.to)), min(most, count))
    }
  }

  (fewest, most)
}

// How many of a cell's readings are missing, and whether they reach each end of `range`, which has
// all that it can have read.
data Guess { out: Tally, missing: Minutes, range: Range?, has_low: Bool, has_high: Bool }

fn guesses(place: Span, range: Range?, safe: Range, missing: Minutes) -> List<Guess> {
  size = place.size()
  plain = Guess { out: Tally.unknown(place), missing, range, has_low: false, has_high: false }
  if missing == size { return [plain] }
  some(Range { low, high }) = range else return []

  is_all_safe = safe.has(low) and safe.has(high)
  is_all_out = high < safe.low or low > safe.high
  readings = size - missing
  if is_all_safe or is_all_out {
    out = if is_all_safe {
      Tally { span: place, least: 0, most: missing }
    } else {
      Tally { span: place, least: readings, most: size }
    }

    // Reaching an end changes nothing here, so it reaches as many as it has readings for.
    both = Guess { ..plain, out, has_low: true, has_high: true }
    if summary.can_summarize(range, readings) { return [both] }
    return [Guess { ..both, has_low: false }, Guess { ..both, has_high: false }]
  }

  var found = List<Guess>()
  for (has_low, has_high) in [(false, false), (true, false), (false, true), (true, true)] {
    ends = Int(has_low) + Int(has_high)
    safe_ends = Int(has_low and safe.has(low)) + Int(has_high and safe.has(high))
    if ends <= readings {
      out = Tally { span: place, least: ends - safe_ends, most: size - safe_ends }
      found.push(Guess { ..plain, out, has_low, has_high })
    }
  }

  found
}

fn Guess.may_have_read(self, degrees: Celsius) -> Bool {
  @range is some(range)
    and range.has(degrees)
    and (@has_low or degrees != range.low)
    and (@has_high or degrees != range.high)
}

// Returns what's still owed after the cell, or none if a fact ends with it and wasn't borne out.
fn Guess.leaves(self, owed: [Fact]) -> List<Fact>? {
  var left = List<Fact>()
  for Fact { span, says } in owed {
    rest = Span.between(@out.span.to, span.to)
    match says {
      :missing(count) => if rest is some(later) {
        left.push(Fact { span: later, says: :missing(count - @missing) })
      }
      :reading(degrees) => if not @may_have_read(degrees) {
        left.push(Fact { span: try rest, says })
      }
    }
  }

  left
}
