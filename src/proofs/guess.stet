// The terms that the proofs in guess.stet use.
part of guess

pub spec fn Guess.is_true_of(self, actual: Truth) -> Bool {
  Span { from, to } = @out.span
  actual.fits(@out) and actual.minutes_missing(from, to) == @missing and every minute in from..to {
    if actual.reading(minute) is some(degrees) { @may_have_read(degrees) }
  }
}

// Whether the cell really read each end that it's guessed to reach.
pub spec fn Guess.has_true_ends(self, actual: Truth) -> Bool {
  some(Range { low, high }) = @range else return true
  (not @has_low or actual.has_read(@out.span, low))
    and (not @has_high or actual.has_read(@out.span, high))
}

pub spec fn reads_in(actual: Truth, place: Span, range: Range?) -> Bool {
  every minute in place.from..place.to {
    if actual.reading(minute) is some(degrees) { range is some(known) and known.has(degrees) }
  }
}

// Whether a cell really had so many readings missing, and the others in `range`.
spec fn describes(actual: Truth, place: Span, range: Range?, safe: Range, missing: Int) -> Bool {
  actual.safe == safe
    and reads_in(actual, place, range)
    and actual.minutes_missing(place.from, place.to) == missing
}
