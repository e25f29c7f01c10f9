// The ways that one cell's readings may have gone, as far as they matter to the cells after it.
//
// There are two lists of guesses, because there are two searches. The one in search.stet has one
// safe range and finds both bounds, so each of its guesses comes with the least and the most
// minutes out. The one in joint.stet holds a guess against several ranges at once, and only needs
// the least. So its guesses just say which ends are reached, and `Guess.minutes_out` counts for
// each range.
part proofs/guess

import ./cell { Cell }
import ./fact { Fact }
import ./span { Minutes, Span, Tally }
import ./summary { Celsius, Range }
import ./truth { Truth }

// The minutes out of range in a cell if it went one way, and what that leaves for later cells to
// bear out.
pub data Way { out: Tally, owed: List<Fact> }

pub spec fn Way.is_true_of(self, actual: Truth) -> Bool {
  actual.fits(@out) and all_true(actual, @owed)
}

pub spec fn all_true(actual: Truth, facts: [Fact]) -> Bool {
  every fact in facts { actual.bears_out(fact) }
}

// Returns the ways that agree with the facts in `owed`.
pub fn ways_through(place: Cell, safe: Range, owed: [Fact]) -> List<Way> {
  require owed.all(fact => fact.begins_with(place.span))
  claim result.all(way => way.out.span == place.span)

  // Whatever really happened is among them.
  claim every actual: Truth {
    if actual.safe == safe and place.has_true_ranges(actual) and all_true(actual, owed) {
      result.any(way => way.is_true_of(actual))
    }
  }

  if owed.is_empty() { return [Way { out: Tally.unknown(place.span), owed: [] }] }

  (fewest, most) = missing_allowed(place.span, owed)
  range = place.readings()
  var ways = List<Way>()
  for missing in fewest..most + 1 {
    invariant every actual: Truth {
      if actual.safe == safe
          and place.has_true_ranges(actual)
          and all_true(actual, owed)
          and actual.minutes_missing(place.span.from, place.span.to) < missing {
        ways.any(way => way.is_true_of(actual))
      }
    }

    ways.append(ways_of(guesses_for_one_range(place.span, range, safe, missing), owed))
  }

  ways
}

fn ways_of(tried: [Guess], owed: [Fact]) -> List<Way> {
  claim every way in result { tried.any(guess => guess.out == way.out) }
  claim every actual: Truth {
    if all_true(actual, owed)
        and tried.any(
          guess => guess.is_true_of(actual) and owed.all(fact => fact.begins_with(guess.out.span))
        ) {
      result.any(way => way.is_true_of(actual))
    }
  }

  tried.filter_map(guess => Way { out: guess.out, owed: try guess.leaves(owed) })
}

// Returns the fewest and the most readings that a cell can be missing.
pub fn missing_allowed(place: Span, owed: [Fact]) -> (Int, Int) {
  claim every actual: Truth {
    if all_true(actual, owed) and owed.all(fact => fact.begins_with(place)) {
      result.0 <= actual.minutes_missing(place.from, place.to) <= result.1
    }
  }

  var fewest = 0, most: Int = place.size()
  for Fact { span, says } in owed {
    if says is :missing(count) {
      (fewest, most) = (max(fewest, count - (span.to - place.to)), min(most, count))
    }
  }

  (fewest, most)
}

// How many of a cell's readings are missing, and whether they reach each end of `range`, which has
// all that it can have read.
pub data Guess { out: Tally, missing: Minutes, range: Range?, has_low: Bool, has_high: Bool }

fn guesses_for_one_range(place: Span, range: Range?, safe: Range, missing: Minutes) -> List<Guess> {
  claim result.all(guess => guess.out.span == place)
  claim every actual: Truth {
    if describes(actual, place, range, safe, missing) {
      result.any(guess => guess.is_true_of(actual))
    }
  }

  size = place.size()
  plain = Guess { out: Tally.unknown(place), missing, range, has_low: false, has_high: false }
  if missing == size { return [plain] }
  known = range else return []

  readings = size - missing
  out = match known.standing(safe) {
    :all_safe => Tally { span: place, least: 0, most: missing }
    :all_out => Tally { span: place, least: readings, most: size }
    :one_end_out | :both_ends_out => return mixed_guesses(place, known, safe, missing)
  }

  // Reaching an end changes nothing here, so it reaches as many as it has readings for.
  both = Guess { ..plain, out, has_low: true, has_high: true }
  if summary.can_summarize(range, readings) { return [both] }
  [Guess { ..both, has_low: false }, Guess { ..both, has_high: false }]
}

// A cell that may have readings of both kinds may reach neither end, the low one, the high one or
// both.
fn mixed_guesses(place: Span, range: Range, safe: Range, missing: Minutes) -> List<Guess> {
  require range.straddles(safe)
  claim result.all(guess => guess.out.span == place)
  claim every actual: Truth {
    if describes(actual, place, range, safe, missing) {
      result.any(guess => guess.is_true_of(actual))
    }
  }

  Range { low, high } = range
  var found = List<Guess>()
  for ends in 0..4 {
    invariant every actual: Truth {
      if describes(actual, place, range, safe, missing)
          and Int(actual.has_read(place, low)) + 2 * Int(actual.has_read(place, high)) < ends {
        found.any(guess => guess.is_true_of(actual))
      }
    }

    (has_low, has_high) = (ends % 2 == 1, ends >= 2)
    if mixed_guess(place, range, safe, missing, has_low, has_high) is some(guess) {
      found.push(guess)
    }
  }

  found
}

// Each end that the cell reaches is one minute that's known. Returns none if it has too few
// readings for that.
fn mixed_guess(
  place: Span,
  range: Range,
  safe: Range,
  missing: Minutes,
  has_low: Bool,
  has_high: Bool,
) -> Guess? {
  require range.straddles(safe)
  claim if result is some(guess) { guess.out.span == place }
  claim every actual: Truth {
    if describes(actual, place, range, safe, missing)
        and has_low == actual.has_read(place, range.low)
        and has_high == actual.has_read(place, range.high) {
      result is some(guess) and guess.is_true_of(actual)
    }
  }

  ends = Int(has_low) + Int(has_high)
  safe_ends = Int(has_low and safe.has(range.low)) + Int(has_high and safe.has(range.high))
  if ends > place.size() - missing { return none }
  out = Tally { span: place, least: ends - safe_ends, most: place.size() - safe_ends }
  Guess { out, missing, range, has_low, has_high }
}

// Here `out` says nothing. Unless reaching an end can cost a minute in one of the ranges, the cell
// reaches both if it has the readings for that.
pub fn guesses_for_several_ranges(
  place: Span,
  range: Range?,
  missing: Minutes,
  has_costly_ends: Bool,
) -> List<Guess> {
  claim result.all(guess => guess.out == Tally.unknown(place) and guess.range == range)
  claim every actual: Truth {
    if reads_in(actual, place, range) and actual.minutes_missing(place.from, place.to) == missing {
      result.any(
        guess => guess.is_true_of(actual) and (not has_costly_ends or guess.has_true_ends(actual))
      )
    }
  }

  readings = place.size() - missing
  neither = Guess { out: Tally.unknown(place), missing, range, has_low: false, has_high: false }
  if readings == 0 { return [neither] }
  if range is none { return [] }

  both = Guess { ..neither, has_low: true, has_high: true }
  (low, high) = (Guess { ..neither, has_low: true }, Guess { ..neither, has_high: true })
  if not summary.can_summarize(range, readings) { return [neither, low, high] }
  if has_costly_ends { [neither, low, high, both] } else { [both] }
}

pub fn Guess.is_all_out(self, safe: Range) -> Bool {
  @range is some(range) and range.standing(safe) is :all_out
}

// Returns how few of its minutes can have been outside a range.
pub fn Guess.minutes_out(self, safe: Range) -> Tally {
  claim result.span == @out.span
  claim every actual: Truth {
    if actual.safe == safe
        and @is_true_of(actual)
        and (@has_true_ends(actual) or not (@range is some(range) and range.straddles(safe))) {
      actual.fits(result)
    }
  }

  least = if @is_all_out(safe) {
    @out.span.size() - @missing
  } else if @range is some(Range { low, high }) {
    Int(@has_low and not safe.has(low)) + Int(@has_high and not safe.has(high))
  } else {
    0
  }

  Tally { ..Tally.unknown(@out.span), least }
}

fn Guess.may_have_read(self, degrees: Celsius) -> Bool {
  @range is some(range)
    and range.has(degrees)
    and (@has_low or degrees != range.low)
    and (@has_high or degrees != range.high)
}

// Returns what's still owed after the cell, or none if a fact ends with it and wasn't borne out.
pub fn Guess.leaves(self, owed: [Fact]) -> List<Fact>? {
  claim every actual: Truth {
    if @is_true_of(actual)
        and all_true(actual, owed)
        and owed.all(fact => fact.begins_with(@out.span)) {
      result is some(left) and all_true(actual, left)
    }
  }

  var left = List<Fact>()
  for Fact { span, says } in owed {
    rest = Span.between(@out.span.to, span.to)
    match says {
      :missing(count) => if rest is some(later) {
        left.push(Fact { span: later, says: :missing(count - @missing) })
      }
      :reading(degrees) => if not @may_have_read(degrees) {
        left.push(Fact { span: try rest, says })
      }
    }
  }

  left
}
