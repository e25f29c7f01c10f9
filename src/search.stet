// Finds the exact bounds on exposure, by trying every way that each cell may have gone.
//
// The chains in exposure.stet take one summary at a time. That's quick, but it misses what follows
// from several together, such as that a period's high has to be in the part that its pieces don't
// cover.
import ./cell { Cell }
import ./exposure { Exposure, Prefix }
import ./fact { Fact }
import ./guess
import ./span { Bounds, Minute, Minutes, Span }
import ./summary { Range, Summary }

// Many summaries that overlap in part and have missing readings can allow more ways than there's
// time to try. This is how many facts one pass may check, which takes some tens of milliseconds.
const max_effort = 1_000_000

// `facts` has those that begin at each minute.
pub type Search { cells: List<Cell>, facts: Map<Minute, List<Fact>>, safe: Range, window: Span }

// Returns none if the summaries can't all be true.
pub fn Search.of(summaries: [Summary], safe: Range, window: Span) -> Search? {
  facts = (try fact.of(summaries)).group_by(each => each.span.from)
  Search { cells: cell.divide(summaries, safe, [window]), facts, safe, window }
}

// `possible` has the bounds on the histories that were asked about.
pub type Outcome = possible(Prefix) | impossible | gave_up

// Histories that are alike in these ways can go on in the same ways, so they're followed together.
// `open_run` is the shortest run that they can have open.
data Trail { owed: List<Fact>, open_run: Minutes }

// Looks for the histories that agree with the summaries and have no run over `limit`.
pub fn Search.with_runs_up_to(self, limit: Minutes) -> Outcome {
  var trails = Map<Trail, Prefix>(), effort = 0
  trails[Trail { owed: [], open_run: 0 }] = Prefix.empty()
  for place in @cells {
    var next = Map<Trail, Prefix>()
    for trail, prefix in trails {
      var owed = copy trail.owed
      if @facts.get(place.span.from) is some(new) { owed.extend(new) }
      (fewest, most) = guess.missing_allowed(place.span, owed)
      effort += owed.size * max(most - fewest + 1, 1)
      if effort > max_effort { return :gave_up }

      for way in guess.ways_through(place, @safe, owed) {
        var after = prefix, open_run = trail.open_run
        if @window.contains(place.span) {
          left_over = exposure.run_left_open(trail.open_run, way.out, limit)
          if left_over > limit { continue }
          (after, open_run) = (prefix.followed_by(way.out), Int(max(left_over, 0)))
        }

        edit known = next.get_or_insert(Trail { owed: way.owed, open_run }, after)
        known = known.widened_by(after)
      }
    }

    trails = next
  }

  var found: Prefix? = none
  for _, prefix in trails { found = prefix.widened_by(found else prefix) }
  if found is some(whole) { :possible(whole) } else { :impossible }
}

// Narrows bounds that are known to be true. Returns none if no history agrees with the summaries.
pub fn Search.narrow(self, known: Exposure) -> Exposure? {
  whole = match @with_runs_up_to(@window.size()) {
    :possible(whole) => whole
    :impossible => return none
    :gave_up => return known
  }

  most = min(known.continuous.most, whole.longest_run)
  Exposure {
    total: known.total.narrowed_by(whole.total),
    continuous: Bounds { least: @shortest_longest_run(known.continuous.least, most), most },
  }
}

// Whether each history is over one limit or the other.
pub fn Search.all_exceed(self, total: Minutes, continuous: Minutes) -> Bool {
  match @with_runs_up_to(continuous) {
    :possible(whole) => whole.total.least > total
    :impossible => true
    :gave_up => false
  }
}

fn Search.shortest_longest_run(self, at_least: Minutes, at_most: Minutes) -> Minutes {
  // `at_least` is nearly always the answer, so it's tried first.
  var low = at_least, high = at_most, limit = at_least
  while low < high {
    if @with_runs_up_to(limit) is :impossible { low = limit + 1 } else { high = limit }
    limit = (low + high) / 2
  }

  low
}
