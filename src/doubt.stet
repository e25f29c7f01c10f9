// Finds the parts of a window whose detail could still change a unit's verdict, and picks the one
// to ask for next. A poor choice here wastes allowance, but can't make a verdict wrong.
import ./cell { Cell }
import ./exposure { Exposure }
import ./span { Bounds, Minute, Minutes, Span }
import ./summary { Range, Summary }
import ./verdict { Limits }

// Minutes that are about to be overwritten would be gone before a request arrived.
const delivery_minutes = 2

// How long after the window its last routine summary may take to arrive.
const reporting_minutes = 15

// A unit's memory, which at the minute `now` holds the last `size` minutes.
pub data Memory { now: Minute, size: Minutes }

fn Memory.oldest_in_reach(self) -> Int { @now - @size + delivery_minutes }

pub fn Memory.minutes_left(self, span: Span) -> Int { span.from + @size - @now }

// The part of a doubtful cell that the unit can tell more about, now or once it has happened.
pub type Doubt {
  span: Span,
  out: Bounds,           // This is for the whole cell.
  gain: Minutes,         // Detail could move either bound on the total by at most this much.
  longest_run: Minutes,  // This is the longest run that may include some of the cell.
}

// `exhausted` has the spans that the unit was asked about, and had no finer detail for.
pub fn find(
  summaries: [Summary],
  safe: Range,
  window: Span,
  exhausted: [Span],
  memory: Memory,
) -> List<Doubt> {
  cells =
    cell.divide(summaries, safe, exhausted + [window]).filter(each => window.contains(each.span))
  runs_before = open_runs(cells)
  runs_after = open_runs(cells.reversed()).reversed()

  var doubts = List<Doubt>()
  for i, Cell { span, out, missing, .. } in cells {
    if out.most == 0 or out.least == span.size() { continue }
    if missing.least == span.size() or exhausted.any(done => done.contains(span)) { continue }
    in_reach = Span.between(max(span.from, memory.oldest_in_reach()), span.to) else continue

    (before, after) = (runs_before[i], runs_after[i])
    adjoining = if out.most == span.size() { before + after } else { max(before, after) }

    // Missing readings stay in doubt however fine the detail is.
    gain = (out.most - out.least - missing.least).clamp(0, in_reach.size())
    doubts.push(Doubt { span: in_reach, out, gain, longest_run: adjoining + out.most })
  }

  doubts
}

// Returns the longest run that may be open as each cell begins.
fn open_runs(cells: [Cell]) -> List<Int> {
  var runs = List<Int>(), run = 0
  for Cell { span, out, .. } in cells {
    runs.push(run)
    run = if out.most == span.size() { run + out.most } else { out.most }
  }

  runs
}

// Keeps the doubts whose detail could help to show either that the limits were kept or that one was
// exceeded. If neither can ever be shown, it keeps none.
pub fn worth_clearing(
  doubts: [Doubt],
  summaries: [Summary],
  found: Exposure,
  limits: Limits,
  window: Span,
) -> List<Doubt> {
  gain = doubts.sum(doubt => doubt.gain)
  best_news = doubts.map(doubt => all_safe(doubt.span, limits.safe))
  can_pass = found.total.most - gain <= limits.total
    and exposure.measure(summaries + best_news, limits.safe, window).continuous.most
      <= limits.continuous
  most_provable = found.total.least + gain

  doubts.filter(doubt => {
    may_show_excursion = doubt.gain > 0 or doubt.out.least > 0
    helps_total = found.total.most > limits.total
      and doubt.gain > 0
      and (can_pass or most_provable > limits.total)
    helps_run = min(found.continuous.most, doubt.longest_run) > limits.continuous
      and (can_pass or (may_show_excursion and most_provable > limits.continuous))
    helps_total or helps_run
  })
}

fn all_safe(span: Span, safe: Range) -> Summary {
  Summary { span, extremes: Range { low: safe.low, high: safe.low }, missing: 0 }
}

// Whether every routine summary of the window should have arrived.
pub fn is_fully_reported(window: Span, now: Minute) -> Bool { now >= window.to + reporting_minutes }

// Returns the span with the most minutes in doubt for each minute that's left to ask about it.
//
// Routine summaries may yet settle the verdict for nothing. So until they're all in, it only picks
// a span that has reached the older half of the unit's memory.
pub fn most_pressing(doubts: [Doubt], window: Span, memory: Memory) -> Span? {
  var best: Span? = none, best_urgency = 0.0
  for doubt in doubts {
    from = max(doubt.span.from, memory.oldest_in_reach())
    past = Span.between(from, min(doubt.span.to, memory.now)) else continue
    minutes_left = memory.minutes_left(past)
    if not is_fully_reported(window, memory.now) and minutes_left > memory.size / 2 { continue }

    at_stake = (doubt.out.most - doubt.out.least).clamp(1, past.size())
    urgency = F64(at_stake) / F64(minutes_left)
    if urgency > best_urgency { (best, best_urgency) = (past, urgency) }
  }

  best
}
