// Finds the parts of a window whose detail could still change a unit's verdict, and picks the one
// to ask for next. A poor choice here wastes allowance, but can't make a verdict wrong.
import ./alarm { Alarm }
import ./cell { Cell }
import ./exposure { Exposure }
import ./fact { Fact }
import ./span { Bounds, Minute, Minutes, Span, Tally }
import ./summary { Range, Summary }
import ./verdict { Finding, Limits }

// Minutes that are about to be overwritten would be gone before a request arrived.
const delivery_minutes = 2

// How long after the window its last routine summary may take to arrive.
const reporting_minutes = 15

// A unit that's awake now may not be again for this long.
const sleep_minutes = 1440

// A unit's memory, which at the minute `now` holds the last `size` minutes.
pub data Memory { now: Minute, size: Minutes }

pub fn Memory.oldest(self) -> Int { @now - @size }

pub fn Memory.oldest_in_reach(self) -> Int { @oldest() + delivery_minutes }

pub fn Memory.minutes_left(self, span: Span) -> Int { span.from + @size - @now }

// A cell that detail can tell more about, now or once it has happened.
pub type Doubt {
  span: Span,
  access: Access,
  out: Bounds,
  gain: Minutes,         // Detail could move either bound on the total by at most this much.
  at_best: Minutes,      // Detail would leave at least this many minutes that may have been out.
  longest_run: Minutes,  // This is the longest run that may include some of the cell.
  has_summary: Bool,
}

// A cell that's `hidden` can't be asked about, but is part of a longer summary. What that has and
// its `telling` parts don't has to be in the hidden ones.
type Access = alone | telling | hidden

// A pair of limits, and the exposure that's been found against them.
pub data Stake { limits: Limits, found: Exposure }

pub fn stakes(finding: Finding, own: Limits, alarms: [Alarm]) -> List<Stake> {
  var all: List<Stake> = [Stake { limits: own, found: finding.exposure }]
  for i, each in alarms {
    all.push(Stake { limits: each.limits, found: finding.alarms[i].exposure })
  }

  all
}

// Returns the doubts whose detail could help to show either that all of the limits were kept or
// that one was exceeded. `exhausted` has the spans that the unit was asked about, and had no finer
// detail for.
pub fn worth_asking(
  summaries: [Summary],
  at_stake: [Stake],
  window: Span,
  exhausted: [Span],
  memory: Memory,
) -> List<Doubt> {
  open = at_stake.filter(stake => stake.limits.verdict(stake.found) is :unknown).map(stake => {
    (stake, find(summaries, stake.limits.safe, window, exhausted, memory))
  })

  can_pass = open.all(((stake, doubts)) => can_be_kept(stake, doubts, summaries, window))
  open.flat_map(((stake, doubts)) => worth_clearing(doubts, stake, can_pass))
}

fn find(
  summaries: [Summary],
  safe: Range,
  window: Span,
  exhausted: [Span],
  memory: Memory,
) -> List<Doubt> {
  in_reach = Span.between(max(window.from, memory.oldest_in_reach()), window.to) else return []
  var cells = cell.divide(summaries, safe, exhausted + [window, in_reach])
  cells.retain(each => window.contains(each.span))
  if not cells.all(each => each.stands_alone()) { count_missing(edit cells, summaries) }
  runs_before = open_runs(cells)
  runs_after = open_runs(cells.reversed()).reversed()

  var doubts = List<Doubt>()
  for i, place in cells {
    Cell { span, out, missing, .. } = place
    if out.most == 0 or out.least == span.size() or missing.least == span.size() { continue }

    (before, after) = (runs_before[i], runs_after[i])
    adjoining = if out.most == span.size() { before + after } else { max(before, after) }
    longest_run = adjoining + out.most
    has_summary = place.has_own_summary or place.is_in_longer_summary
    if in_reach.contains(span) and not exhausted.any(done => done.contains(span)) {
      // Missing readings stay in doubt however fine the detail is.
      gain = max(out.most - out.least - missing.least, 0)
      access: Access = if place.stands_alone() { :alone } else { :telling }
      doubts.push(Doubt { span, access, out, gain, at_best: 0, longest_run, has_summary })
    } else if not place.stands_alone() {
      (gain, at_best) = told_by_others(place, safe)
      doubts.push(Doubt { span, access: :hidden, out, gain, at_best, longest_run, has_summary })
    }
  }

  doubts
}

// Narrows what each cell may be missing, by taking the pieces' counts off their periods'.
fn count_missing(edit cells: [Cell], summaries: [Summary]) {
  for Fact { span, says } in fact.of(summaries) else [] {
    :missing(count) = says else continue
    (first, end) = cell.positions_in(cells, span)
    for edit place in cells[first..end] { place.learn_missing(span, count) }
  }
}

// Returns a hidden cell's `gain` and `at_best`. Other cells can only tell how many readings it's
// missing, and that it has the lowest or the highest of them.
fn told_by_others(place: Cell, safe: Range) -> (Minutes, Minutes) {
  Cell { span, missing, .. } = place
  range = place.readings() else return (0, span.size())
  uncounted = max(missing.most - missing.least, 0)
  match range.standing(safe) {
    :all_safe => (uncounted, missing.least)
    :all_out => (uncounted, span.size())
    :one_end_out => (1, span.size() - 1)
    :both_ends_out => (2, span.size())
  }
}

// Returns the longest run that may be open as each cell begins.
fn open_runs(cells: [Cell]) -> List<Int> {
  var runs = List<Int>(), run = 0
  for Cell { span, out, .. } in cells {
    runs.push(run)
    run = if out.most == span.size() { run + out.most } else { out.most }
  }

  runs
}

// Whether detail could ever show that these limits were kept.
fn can_be_kept(stake: Stake, doubts: [Doubt], summaries: [Summary], window: Span) -> Bool {
  Stake { limits, found } = stake
  best_news = doubts.map(doubt => Tally { span: doubt.span, least: 0, most: doubt.at_best })
  found.total.most - doubts.sum(doubt => doubt.gain) <= limits.total
    and exposure.longest_run_given(best_news, summaries, limits.safe, window) <= limits.continuous
}

// Keeps the doubts that matter to one pair of limits. If the unit can never pass, that's just those
// whose detail could help to show that they were exceeded.
fn worth_clearing(doubts: [Doubt], stake: Stake, can_pass: Bool) -> List<Doubt> {
  Stake { limits, found } = stake
  most_provable = found.total.least + doubts.sum(doubt => doubt.gain)

  useful = doubts.map(doubt => {
    may_show_excursion = doubt.gain > 0 or doubt.out.least > 0
    helps_total = found.total.most > limits.total
      and doubt.gain > 0
      and (can_pass or most_provable > limits.total)
    helps_run = min(found.continuous.most, doubt.longest_run) > limits.continuous
      and (can_pass or (may_show_excursion and most_provable > limits.continuous))
    helps_total or helps_run
  })

  var kept = List<Doubt>()
  hidden_matters = any i, doubt in doubts {
    useful[i] and doubt.access is :hidden and doubt.gain > 0
  }

  for i, doubt in doubts {
    is_kept = match doubt.access {
      :alone => useful[i]
      :telling => useful[i] or hidden_matters
      :hidden => false
    }

    if is_kept { kept.push(doubt) }
  }

  kept
}

// Whether every routine summary of the window should have arrived.
pub fn is_fully_reported(window: Span, now: Minute) -> Bool { now >= window.to + reporting_minutes }

// Returns the span with the most minutes in doubt for each minute that's left to ask about it.
//
// Routine summaries may yet settle the verdict for nothing. So until they're all in, it only picks
// a span that has reached the older half of the unit's memory, or that has a summary and may be
// overwritten before the unit next wakes.
pub fn most_pressing(doubts: [Doubt], window: Span, memory: Memory) -> Span? {
  var best: Span? = none, best_urgency = 0.0
  for doubt in doubts {
    from = max(doubt.span.from, memory.oldest_in_reach())
    past = Span.between(from, min(doubt.span.to, memory.now)) else continue
    minutes_left = memory.minutes_left(past)
    is_due =
      minutes_left <= memory.size / 2 or (doubt.has_summary and minutes_left <= sleep_minutes)
    if not is_due and not is_fully_reported(window, memory.now) { continue }

    at_stake = (doubt.out.most - doubt.out.least).clamp(1, past.size())
    urgency = F64(at_stake) / F64(minutes_left)
    if urgency > best_urgency { (best, best_urgency) = (past, urgency) }
  }

  best
}
