// Finds the exact bounds on exposure, by trying every way that each cell may have gone.
//
// The chains in exposure.stet take one summary at a time. That's quick, but it misses what follows
// from several together, such as that a period's high has to be in the part that its pieces don't
// cover.
part proofs/search

import ./cell { Cell }
import ./exposure { Exposure, Prefix }
import ./fact { Fact }
import ./gaps
import ./guess { Way }
import ./span { Bounds, Minute, Minutes, Span }
import ./summary { Range, Summary }
import ./truth { Truth }

// Many summaries that overlap in part and have missing readings can allow more ways than there's
// time to try. This is how many facts one pass may check, which takes about a tenth of a second.
pub const max_effort = 1_000_000

// `facts` has those that begin at each minute.
pub type Search {
  pub readonly cells: List<Cell>,
  pub readonly facts: Map<Minute, List<Fact>>,
  safe: Range,
  pub readonly effort_allowed: Int,
  pub readonly window: Span,
} where can_cross(cells, window)

// Whether the cells follow each other across the whole window, and none straddles its edge.
fn can_cross(cells: [Cell], window: Span) -> Bool {
  cells.size > 0
    and cells[0].span.from <= window.from
    and window.to <= cells[cells.size - 1].span.to
    and (every i in 1..cells.size { cells[i - 1].span.to == cells[i].span.from })
    and cells.all(each => window.contains(each.span) or window.overlap(each.span) is none)
}

// Whether this is one of the histories that it searches.
pub spec fn Search.covers(self, actual: Truth) -> Bool {
  actual.safe == @safe
    and (every place in @cells { place.has_true_ranges(actual) })
    and every _, group in @facts { guess.all_true(actual, group) }
}

// Returns none if the summaries can't all be true. Its cells also begin and end where each of
// `other_spans` does.
pub fn Search.of(
  summaries: [Summary],
  safe: Range,
  window: Span,
  effort_allowed: Int = max_effort,
  other_spans: [Span] = [],
) -> Search? {
  claim if result is some(search) { search.window == window }
  claim every actual: Truth {
    if result is some(search)
        and actual.safe == safe
        and summaries.all(told => actual.is_described_by(told)) {
      search.covers(actual)
    }
  }

  facts = (try fact.of(summaries)).group_by(each => each.span.from)
  cells = cell.divide(summaries, safe, other_spans + [window])
  Search { cells, facts, safe, effort_allowed, window }
}

// Returns a few quick searches, each of just those histories that have their missing readings in
// some places. They can find a history, but can't show that there's none.
pub fn Search.samples(self, summaries: [Summary]) -> List<Search> {
  gaps.proposals(summaries, @safe, @window, @effort_allowed).map(counts => {
    var facts = copy @facts
    for count in counts { facts.get_or_insert(count.span.from, []).push(count) }
    Search { ..self, facts, effort_allowed: @effort_allowed / 4 }
  })
}

// `possible` has the bounds on the histories that were asked about.
pub type Outcome = possible(Prefix) | impossible | gave_up

// Histories that are alike in these ways can go on in the same ways, so they're followed together.
// `open_run` is the shortest run that they can have open.
data Trail { owed: List<Fact>, open_run: Minutes }

// Looks for the histories that agree with the summaries and have no run over `limit`.
pub fn Search.with_runs_up_to(self, limit: Minutes) -> Outcome {
  claim every actual: Truth {
    if @looks_for(actual, limit) {
      result is :gave_up
        or (result is :possible(whole) and whole.is_true_of(actual, @window.from, @window.to))
    }
  }

  var trails = Map<Trail, Prefix>(), effort = 0
  trails[Trail { owed: [], open_run: 0 }] = Prefix.empty()
  for i, place in @cells {
    invariant every actual: Truth {
      if @looks_for(actual, limit) {
        follow(trails, actual, @window, if i == 0 { @window.from } else { @cells[i - 1].span.to })
      }
    }

    trails = @across(place, trails, limit, edit effort) else return :gave_up
  }

  if widest(trails.values()) is some(whole) { :possible(whole) } else { :impossible }
}

fn widest(prefixes: [Prefix]) -> Prefix? {
  claim every prefix in prefixes { result is some(whole) and whole.widened_by(prefix) == whole }

  var whole = try prefixes.first()
  for prefix in prefixes { whole = whole.widened_by(prefix) }
  whole
}

// Returns where the trails lead after one more cell, or none if that's too much work.
fn Search.across(
  self,
  place: Cell,
  trails: Map<Trail, Prefix>,
  limit: Minutes,
  edit effort: Int,
) -> Map<Trail, Prefix>? {
  proved require @cells.has(place)
  claim every actual: Truth {
    if result is some(next)
        and @looks_for(actual, limit)
        and follow(trails, actual, @window, place.span.from) {
      follow(next, actual, @window, place.span.to)
    }
  }

  var next = Map<Trail, Prefix>()
  for trail, prefix in trails {
    invariant every actual: Truth {
      if @looks_for(actual, limit) {
        every done, was in trails {
          if not _rest.has(done) and follows(done, was, actual, @window, place.span.from) {
            follow(next, actual, @window, place.span.to)
          }
        }
      }
    }

    var owed = copy trail.owed
    if @facts.get(place.span.from) is some(new) { owed.extend(new) }
    (fewest, most) = guess.missing_allowed(place.span, owed)
    effort += owed.size * max(most - fewest + 1, 1)
    if effort > @effort_allowed { return none }

    ways = guess.ways_through(place, @safe, owed)
    spec was = next
    for i, way in ways {
      invariant every actual: Truth {
        if @looks_for(actual, limit)
            and (follow(was, actual, @window, place.span.to)
              or (follows(trail, prefix, actual, @window, place.span.from)
                and any j in 0..i { ways[j].is_true_of(actual) })) {
          follow(next, actual, @window, place.span.to)
        }
      }

      if step(trail, prefix, way, @window, limit) is some((onward, after)) {
        merge(edit next, onward, after)
      }
    }
  }

  next
}

// Returns none if going this way makes a run that's over `limit`.
fn step(trail: Trail, prefix: Prefix, way: Way, window: Span, limit: Minutes) -> (Trail, Prefix)? {
  proved require window.contains(way.out.span) or window.overlap(way.out.span) is none
  claim every actual: Truth {
    if follows(trail, prefix, actual, window, way.out.span.from)
        and way.is_true_of(actual)
        and actual.longest_run(window.from, window.to) <= limit {
      result is some((onward, after)) and follows(onward, after, actual, window, way.out.span.to)
    }
  } by {
    if window.contains(way.out.span)
        and way.is_true_of(actual)
        and actual.longest_run(window.from, window.to) <= limit {
      exposure.stretch_adds(actual, window.from, way.out.span.from, way.out.span.to)
      exposure.step_carries(actual, limit, window, way.out)
    }
  }

  if not window.contains(way.out.span) { return (Trail { ..trail, owed: way.owed }, prefix) }
  left_over = exposure.run_left_open(trail.open_run, way.out, limit)
  if left_over > limit { return none }
  (Trail { owed: way.owed, open_run: Int(max(left_over, 0)) }, prefix.followed_by(way.out))
}

fn merge(edit trails: Map<Trail, Prefix>, take trail: Trail, prefix: Prefix) {
  claim every actual: Truth {
    every window: Span {
      every at: Minute {
        if follow(old trails, actual, window, at)
            or follows(old trail, prefix, actual, window, at) {
          follow(trails, actual, window, at)
        }
      }
    }
  }

  edit known = trails.get_or_insert(trail, prefix)
  known = known.widened_by(prefix)
}

// Some history reaches each `most` that's `narrowed`. It's `impossible` if none agrees with the
// summaries.
pub type Narrowing = narrowed(Exposure) | impossible | gave_up

// Narrows bounds that are known to be true.
pub fn Search.narrow(self, known: Exposure) -> Narrowing {
  claim every actual: Truth {
    if @covers(actual) and known.allows(actual, @window) {
      result is :gave_up or (result is :narrowed(found) and found.allows(actual, @window))
    }
  }

  whole = match @with_runs_up_to(@window.size()) {
    :possible(whole) => whole
    :impossible => return :impossible
    :gave_up => return :gave_up
  }

  most = min(known.continuous.most, whole.longest_run)
  :narrowed(Exposure {
    total: known.total.narrowed_by(whole.total),
    continuous: Bounds { least: @shortest_longest_run(known.continuous.least, most), most },
  })
}

// Whether each history is over one limit or the other, or none if it would take too long to tell.
pub fn Search.all_exceed(self, total: Minutes, continuous: Minutes) -> Bool? {
  claim every actual: Truth {
    if result == true and @covers(actual) {
      actual.minutes_out(@window.from, @window.to) > total
        or actual.longest_run(@window.from, @window.to) > continuous
    }
  }

  match @with_runs_up_to(continuous) {
    :possible(whole) => whole.total.least > total
    :impossible => true
    :gave_up => none
  }
}

fn Search.shortest_longest_run(self, at_least: Minutes, at_most: Minutes) -> Minutes {
  claim every actual: Truth {
    if @covers(actual) and at_least <= actual.longest_run(@window.from, @window.to) {
      result <= actual.longest_run(@window.from, @window.to)
    }
  }

  // `at_least` is nearly always the answer, so it's tried first.
  var low = at_least, high = at_most, limit = at_least
  while low < high {
    if @with_runs_up_to(limit) is :impossible { low = limit + 1 } else { high = limit }
    limit = (low + high) / 2
  }

  low
}
