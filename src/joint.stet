// Looks for one history that keeps several limits at once. Each may be kept by some history, though
// none keeps them all.
//
// Every range here has the safe range inside it. So one reading is the kindest to all of them, and
// all that's left to choose is where a cell's extremes and missing readings fall.
import ./cell { Cell }
import ./exposure
import ./fact { Fact }
import ./guess { Guess }
import ./search { Search }
import ./span { Cuts, Minutes, Span }
import ./summary { Range, Summary }
import ./verdict { Limits }

// In this many minutes, both extremes can be kept from each other and from the ends of their cell,
// which suits every limit. Shorter cells are searched a minute at a time.
const roomy_minutes = 5

// Whether each history breaks one of the limits, or none if it would take too long to tell.
pub fn all_exceed(
  summaries: [Summary],
  safe: Range,
  watched: [Limits],
  window: Span,
  effort: Int = search.max_effort,
) -> Bool? {
  // Plain periods leave only a few trails at a time, so there's no need to give up on them.
  is_plain = summaries.all(told => told.missing == 0)
    and cell.divide(summaries, safe, []).all(each => each.stands_alone())
  allowed = if is_plain { Int.max_value() } else { effort }
  histories =
    Search.of(summaries, safe, window, allowed, cramped_minutes(summaries, window)) else return true

  var trails = Trails(), spent = 0
  trails[[]] = [watched.map(limits => Gauge { limits, total: 0, open_run: 0 })]
  for place in histories.cells {
    trails = try across(histories, place, trails, watched, edit spent)
  }

  trails.is_empty()
}

fn cramped_minutes(summaries: [Summary], window: Span) -> List<Span> {
  Cuts.of(summaries.map(told => told.span) + [window])
    .cells()
    .filter(place => place.size() < roomy_minutes and window.contains(place))
    .flat_map(place => {
      List.filled_by(place.size(), i => Span { from: place.from + i, to: place.from + i + 1 })
    })
}

// The least that some histories can have used of a pair of limits.
data Gauge { limits: Limits, total: Minutes, open_run: Minutes }

// A trail has a gauge for each pair of limits. They're grouped by the facts that they still owe.
type Trails = Map<List<Fact>, List<List<Gauge>>>

// Returns where the trails lead after one more cell, or none if that's too much work.
fn across(
  histories: Search,
  place: Cell,
  trails: Trails,
  watched: [Limits],
  edit effort: Int,
) -> Trails? {
  range = place.readings()
  has_costly_ends = range is some(known) and watched.any(limits => is_mixed(known, limits.safe))
  var next = Trails()
  for carried, group in trails {
    var owed = copy carried
    if histories.facts.get(place.span.from) is some(new) { owed.extend(new) }
    if owed.is_empty() {
      // Nothing is said of the cell, so it may all have been safe.
      for trail in group {
        merge(edit next, [], rested(trail, place.span, histories.window))
      }

      continue
    }

    (fewest, most) = guess.missing_allowed(place.span, owed)
    for missing in fewest..most + 1 {
      effort += owed.size
      for way in guess.any_ends(place.span, range, missing, has_costly_ends) {
        left = way.leaves(owed) else continue
        effort += (group.size - 1) + group.size * max((next.get(left)?.size else 0) - 1, 0)
        for trail in group {
          if step(trail, way, histories.window) is some(onward) { merge(edit next, left, onward) }
        }
      }

      if effort > histories.effort_allowed { return none }
    }
  }

  next
}

// Whether some of these readings are safe and others aren't, or they're out on both sides.
fn is_mixed(readings: Range, safe: Range) -> Bool {
  not (safe.has(readings.low) and safe.has(readings.high))
    and not (readings.high < safe.low or readings.low > safe.high)
}

fn rested(trail: [Gauge], place: Span, window: Span) -> List<Gauge> {
  if not window.contains(place) { return copy trail }
  trail.map(gauge => Gauge { ..gauge, open_run: 0 })
}

// Returns none if going this way breaks a limit.
fn step(trail: [Gauge], way: Guess, window: Span) -> List<Gauge>? {
  if not window.contains(way.out.span) { return copy trail }
  shared = shared_run(trail, way)
  var onward = List<Gauge>()
  for Gauge { limits, total, open_run } in trail {
    out = way.minutes_out(limits.safe)
    run = if way.missing > 0 and way.is_all_out(limits.safe) {
      shared
    } else {
      exposure.run_left_open(open_run, out, limits.continuous)
    }

    // Counting toward a limit that can't be reached would only keep trails apart.
    counted = if limits.total < window.size() { total + out.least } else { 0 }
    if run > limits.continuous or counted > limits.total { return none }
    onward.push(Gauge { limits, total: counted, open_run: Int(max(run, 0)) })
  }

  onward
}

// Where every reading is out of several ranges, the same missing ones have to end the runs of all.
// The first is needed as soon as any run reaches its limit, and the others as often as the shortest
// limit says. Returns the run that's left open at the end.
fn shared_run(trail: [Gauge], way: Guess) -> i128 {
  pressed = trail.filter(gauge => way.is_all_out(gauge.limits.safe))
  nearest = pressed.min_by(gauge => gauge.limits.continuous - gauge.open_run) else return 0
  shortest = pressed.min_by(gauge => gauge.limits.continuous) else return 0
  room = nearest.limits.continuous - nearest.open_run
  readings = way.out.span.size() - way.missing
  i128(readings - room) - i128(shortest.limits.continuous) * i128(way.missing - 1)
}

// Keeps a trail unless another that owes the same has used no more of any limit.
fn merge(edit trails: Trails, owed: [Fact], take trail: List<Gauge>) {
  edit group = trails.get_or_insert(owed, [])
  if group.any(other => is_as_good(other, trail)) { return }
  group.retain(other => not is_as_good(trail, other))
  group.push(trail)
}

fn is_as_good(trail: [Gauge], other: [Gauge]) -> Bool {
  trail.size == other.size and every i, gauge in trail {
    gauge.limits == other[i].limits
      and gauge.total <= other[i].total
      and gauge.open_run <= other[i].open_run
  }
}
