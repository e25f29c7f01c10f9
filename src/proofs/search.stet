// The terms that the proofs in search.stet use.
part of search

// Whether some trail has followed this history across the window as far as `at`.
spec fn follow(trails: Map<Trail, Prefix>, actual: Truth, window: Span, at: Int) -> Bool {
  any trail, prefix in trails { follows(trail, prefix, actual, window, at) }
}

spec fn follows(trail: Trail, prefix: Prefix, actual: Truth, window: Span, at: Int) -> Bool {
  to = max(window.from, min(at, window.to))
  guess.all_true(actual, trail.owed)
    and trail.open_run <= actual.run_before(window.from, to)
    and prefix.is_true_of(actual, window.from, to)
}

spec fn Search.looks_for(self, actual: Truth, limit: Int) -> Bool {
  @covers(actual) and actual.longest_run(@window.from, @window.to) <= limit
}
