// Looks for one history that keeps several limits at once. Each may be kept by some history, though
// none keeps them all.
//
// Every range here has the safe range inside it. So one reading is the kindest to all of them, and
// all that's left to choose is where a cell's extremes and missing readings fall.
part proofs/joint

import ./cell { Cell }
import ./exposure
import ./fact { Fact }
import ./guess { Guess }
import ./search { Search }
import ./span { Cuts, Minute, Minutes, Span, Tally }
import ./summary { Range, Summary }
import ./truth { Truth }
import ./verdict { Limits }

// In this many minutes, both extremes can be kept from each other and from the ends of their cell,
// which suits every limit. Shorter cells are searched a minute at a time.
const roomy_minutes = 5

// Whether no history keeps all of the limits, or none if it would take too long to tell. The
// summaries aren't known to contradict each other.
pub fn none_keeps_all(
  summaries: [Summary],
  safe: Range,
  watched: [Limits],
  window: Span,
  effort: Int = search.max_effort,
) -> Bool? {
  claim every actual: Truth {
    if result == true
        and actual.safe == safe
        and summaries.all(told => actual.is_described_by(told)) {
      not keeps_all(actual, watched, window)
    }
  }

  // Plain periods leave only a few trails at a time, so there's no need to give up on them.
  is_plain = summaries.all(told => told.missing == 0)
    and cell.divide(summaries, safe, []).all(each => each.stands_alone())
  allowed = if is_plain { Int.max_value() } else { effort }
  histories = try Search.of(summaries, safe, window, allowed, cramped_minutes(summaries, window))
  if leaves_no_trail(histories, watched) is some(answer) { return answer }

  // One history that keeps them all is enough to say no.
  if histories.samples(summaries).any(sample => leaves_no_trail(sample, watched) == false) {
    return false
  }

  none
}

// Follows these histories across the window, and drops each trail where it breaks a limit. Returns
// whether that drops them all, or none if it's too much work.
fn leaves_no_trail(histories: Search, watched: [Limits]) -> Bool? {
  claim every actual: Truth {
    if result == true and histories.covers(actual) {
      not keeps_all(actual, watched, histories.window)
    }
  }

  spec window = histories.window
  var trails = Trails(), spent = 0
  trails[[]] = [watched.map(limits => Gauge { limits, total: 0, open_run: 0 })]
  for i, place in histories.cells {
    invariant every actual: Truth {
      if histories.covers(actual) and keeps_all(actual, watched, window) {
        follow(
          trails,
          actual,
          window,
          if i == 0 { window.from } else { histories.cells[i - 1].span.to },
        )
      }
    }

    trails = try across(histories, place, trails, edit spent)
  }

  trails.is_empty()
}

fn cramped_minutes(summaries: [Summary], window: Span) -> List<Span> {
  Cuts.of(summaries.map(told => told.span) + [window])
    .cells()
    .filter(place => place.size() < roomy_minutes and window.contains(place))
    .flat_map(place => {
      List.filled_by(place.size(), i => Span { from: place.from + i, to: place.from + i + 1 })
    })
}

// The least that some histories can have used of a pair of limits.
data Gauge { limits: Limits, total: Minutes, open_run: Minutes }

// A trail has a gauge for each pair of limits. They're grouped by the facts that they still owe.
type Trails = Map<List<Fact>, List<List<Gauge>>>

// Returns where the trails lead after one more cell, or none if that's too much work.
fn across(histories: Search, place: Cell, trails: Trails, edit effort: Int) -> Trails? {
  proved require histories.cells.has(place)
  claim every actual: Truth {
    if result is some(next)
        and histories.covers(actual)
        and follow(trails, actual, histories.window, place.span.from) {
      follow(next, actual, histories.window, place.span.to)
    }
  }

  window = histories.window
  var next = Trails()
  for carried, group in trails {
    invariant every actual: Truth {
      if histories.covers(actual) {
        every done, was in trails {
          if not _rest.has(done)
              and guess.all_true(actual, done)
              and has_follower(was, actual, window, place.span.from) {
            follow(next, actual, window, place.span.to)
          }
        }
      }
    }

    var owed = copy carried
    if histories.facts.get(place.span.from) is some(new) { owed.extend(new) }
    if owed.is_empty() {
      rest(edit next, group, place.span, window)
    } else if not branch(edit next, group, owed, place, histories, edit effort) {
      return none
    }
  }

  next
}

// Nothing is said of the cell, so it may all have been safe.
fn rest(edit next: Trails, group: [List<Gauge>], place: Span, window: Span) {
  claim every actual: Truth {
    if follow(old next, actual, window, place.to)
        or has_follower(group, actual, window, place.from) {
      follow(next, actual, window, place.to)
    }
  }

  for trail in group {
    merge(edit next, [], trail.map(gauge => gauge.rested(place, window)))
  }
}

fn Gauge.rested(self, place: Span, window: Span) -> Gauge {
  claim every actual: Truth {
    if @is_true_of(actual, window, place.from) { result.is_true_of(actual, window, place.to) }
  }

  if window.overlap(place) is none { self } else { Gauge { ..self, open_run: 0 } }
}

// Leads a group of trails every way that agrees with `owed`. Returns false if that's too much work.
fn branch(
  edit next: Trails,
  group: [List<Gauge>],
  owed: [Fact],
  place: Cell,
  histories: Search,
  edit effort: Int,
) -> Bool {
  require owed.all(fact => fact.begins_with(place.span))
  proved require histories.cells.has(place)

  spec window = histories.window
  claim every actual: Truth {
    if result
        and (follow(old next, actual, window, place.span.to)
          or (histories.covers(actual)
            and guess.all_true(actual, owed)
            and has_follower(group, actual, window, place.span.from))) {
      follow(next, actual, window, place.span.to)
    }
  }

  range = place.readings()
  has_costly_ends = range is some(known)
    and group.any(trail => trail.any(gauge => known.straddles(gauge.limits.safe)))
  (fewest, most) = guess.missing_allowed(place.span, owed)
  for missing in fewest..most + 1 {
    invariant every actual: Truth {
      if follow(old next, actual, window, place.span.to)
          or (histories.covers(actual)
            and guess.all_true(actual, owed)
            and has_follower(group, actual, window, place.span.from)
            and actual.minutes_missing(place.span.from, place.span.to) < missing) {
        follow(next, actual, window, place.span.to)
      }
    }

    effort += owed.size
    ways = guess.guesses_for_several_ranges(place.span, range, missing, has_costly_ends)
    spec was = next
    for i, way in ways {
      invariant every actual: Truth {
        if follow(was, actual, window, place.span.to)
            or (guess.all_true(actual, owed)
              and has_follower(group, actual, window, place.span.from)
              and any j in 0..i { went(ways[j], actual, group) }) {
          follow(next, actual, window, place.span.to)
        }
      }

      if way.leaves(owed) is some(left) {
        // The facts have paid for leading one trail, and for comparing it with one other.
        effort += (group.size - 1) + group.size * max((next.get(left)?.size else 0) - 1, 0)
        lead(edit next, group, way, left, histories.window)
      }
    }

    if effort > histories.effort_allowed { return false }
  }

  true
}

// Leads a group of trails one way, after which they owe `left`.
fn lead(edit next: Trails, group: [List<Gauge>], way: Guess, left: [Fact], window: Span) {
  proved require window.contains(way.out.span) or window.overlap(way.out.span) is none

  spec place = way.out.span
  claim every actual: Truth {
    if follow(old next, actual, window, place.to)
        or (went(way, actual, group)
          and guess.all_true(actual, left)
          and has_follower(group, actual, window, place.from)) {
      follow(next, actual, window, place.to)
    }
  }

  for trail in group {
    if step(trail, way, window) is some(onward) { merge(edit next, left, onward) }
  }
}

// Returns none if going this way breaks a limit.
fn step(trail: [Gauge], way: Guess, window: Span) -> List<Gauge>? {
  proved require window.contains(way.out.span) or window.overlap(way.out.span) is none
  claim every actual: Truth {
    if follows(trail, actual, window, way.out.span.from)
        and trail.all(gauge => gauge.sees(way, actual)) {
      result is some(onward) and follows(onward, actual, window, way.out.span.to)
    }
  }

  if not window.contains(way.out.span) { return copy trail }
  var onward = List<Gauge>()
  for gauge in trail { onward.push(try gauge.after(way, trail, window)) }

  onward
}

fn Gauge.after(self, way: Guess, trail: [Gauge], window: Span) -> Gauge? {
  proved require window.contains(way.out.span)
  claim every actual: Truth {
    if @is_true_of(actual, window, way.out.span.from)
        and @sees(way, actual)
        and follows(trail, actual, window, way.out.span.from) {
      result is some(onward) and onward.is_true_of(actual, window, way.out.span.to)
    }
  }

  out = way.minutes_out(@limits.safe)
  prove every actual: Truth {
    if @is_true_of(actual, window, way.out.span.from) and @sees(way, actual) {
      held = actual.against(@limits.safe)
      @total + out.least <= held.minutes_out(window.from, out.span.to) <= @limits.total
        and exposure.run_left_open(@open_run, out, @limits.continuous)
          <= held.run_before(window.from, out.span.to)
          <= @limits.continuous
    }
  } by {
    if @is_true_of(actual, window, way.out.span.from) and @sees(way, actual) {
      spec held = actual.against(@limits.safe)
      exposure.stretch_adds(held, window.from, out.span.from, out.span.to)
      exposure.step_carries(held, @limits.continuous, window, out)
    }
  }

  run = if way.missing > 0 and way.is_all_out(@limits.safe) {
    shared_run(trail, way)
  } else {
    exposure.run_left_open(@open_run, out, @limits.continuous)
  }

  // Counting toward a limit that can't be reached would only keep trails apart.
  total = if @limits.total < window.size() { @total + out.least } else { 0 }
  if run > @limits.continuous or total > @limits.total { return none }
  Gauge { limits: @limits, total, open_run: Int(max(run, 0)) }
}

// Where every reading is out of several ranges, the same missing ones have to end the runs of all.
// The first is needed as soon as any run reaches its limit, and the others as often as the shortest
// limit says. Returns the run that's left open at the end.
fn shared_run(trail: [Gauge], way: Guess) -> i128 {
  claim every actual: Truth {
    every window: Span {
      every safe: Range {
        if window.contains(way.out.span)
            and way.missing > 0
            and way.is_all_out(safe)
            and way.is_true_of(actual)
            and follows(trail, actual, window, way.out.span.from) {
          result <= actual.against(safe).run_before(window.from, way.out.span.to)
        }
      }
    }
  }

  pressed = trail.filter(gauge => way.is_all_out(gauge.limits.safe))
  nearest = pressed.min_by(gauge => gauge.limits.continuous - gauge.open_run) else return 0
  shortest = pressed.min_by(gauge => gauge.limits.continuous) else return 0
  room = nearest.limits.continuous - nearest.open_run
  readings = way.out.span.size() - way.missing
  run = i128(readings - room) - i128(shortest.limits.continuous) * i128(way.missing - 1)
  prove every actual: Truth {
    every window: Span {
      every safe: Range {
        if window.contains(way.out.span)
            and way.missing > 0
            and way.is_all_out(safe)
            and way.is_true_of(actual)
            and follows(trail, actual, window, way.out.span.from) {
          run <= actual.against(safe).run_before(window.from, way.out.span.to)
        }
      }
    }
  } by {
    if window.contains(way.out.span)
        and way.missing > 0
        and way.is_all_out(safe)
        and way.is_true_of(actual)
        and follows(trail, actual, window, way.out.span.from) {
      exposure.stretch_adds(
        actual.against(nearest.limits.safe),
        window.from,
        way.out.span.to,
        window.to,
      )
      exposure.stretch_adds(
        actual.against(shortest.limits.safe),
        window.from,
        way.out.span.to,
        window.to,
      )
      gaps_are_shared(
        actual, safe, nearest.limits, shortest.limits, window.from, way.out.span.from,
        way.out.span.to,
      )
    }
  }

  run
}

// Keeps a trail unless another that owes the same has used no more of any limit.
fn merge(edit trails: Trails, owed: [Fact], take trail: List<Gauge>) {
  claim every actual: Truth {
    every window: Span {
      every at: Minute {
        if follow(old trails, actual, window, at)
            or (guess.all_true(actual, owed) and follows(old trail, actual, window, at)) {
          follow(trails, actual, window, at)
        }
      }
    }
  }

  admit(edit trails.get_or_insert(owed, []), trail)
}

fn admit(edit group: List<List<Gauge>>, take trail: List<Gauge>) {
  claim every actual: Truth {
    every window: Span {
      every at: Minute {
        if has_follower(old group, actual, window, at) or follows(old trail, actual, window, at) {
          has_follower(group, actual, window, at)
        }
      }
    }
  }

  if group.any(other => is_as_good(other, trail)) { return }
  group.retain(other => not is_as_good(trail, other))
  group.push(trail)
}

fn is_as_good(trail: [Gauge], other: [Gauge]) -> Bool {
  claim every actual: Truth {
    every window: Span {
      every at: Minute {
        if result and follows(other, actual, window, at) { follows(trail, actual, window, at) }
      }
    }
  }

  trail.size == other.size and every i, gauge in trail {
    gauge.limits == other[i].limits
      and gauge.total <= other[i].total
      and gauge.open_run <= other[i].open_run
  }
}
