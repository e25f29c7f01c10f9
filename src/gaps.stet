// Proposes a few places for a unit's missing readings, where there are too many to try them all.
//
// Doubt only takes one history that passes and one that fails, and those are quick to search for
// once each cell's count is fixed. The search checks a proposal against the summaries, so a poor
// one can't show a doubt that isn't real.
import ./cell
import ./fact { Fact }
import ./span { Bounds, Span }
import ./summary { Range, Summary }

// How many readings are missing from the cells from `first` up to `end`.
data Count { first: Int, end: Int, missing: Bounds }

// Each proposal has a count for every cell. They put the missing readings halfway, as early as
// they can be, and as late.
pub fn proposals(summaries: [Summary], safe: Range, window: Span, effort: Int) -> List<List<Fact>> {
  if summaries.all(told => told.missing == 0) { return [] }

  cells = cell.divide(summaries, safe, [window])
  var counts =
    List.filled_by(cells.size, i => Count { first: i, end: i + 1, missing: cells[i].missing })
  for Summary { span, missing, .. } in summaries {
    (first, end) = cell.positions_in(cells, span)
    counts.push(Count { first, end, missing: Bounds { least: missing, most: missing } })
  }

  // These have the fewest and the most that can be missing before each cell, and before the end.
  var late = List.filled(cells.size + 1, 0), early: List<Int> = [0]
  for each in cells { early.push(each.span.to - cells[0].span.from) }
  if not narrow(edit late, edit early, counts, effort) { return [] }

  halfway = List.filled_by(late.size, i => (late[i] + early[i]) / 2)
  var all = List<List<Fact>>()
  for before in [halfway, early, late] {
    all.push_unique(List.filled_by(cells.size, i => {
      Fact { span: cells[i].span, says: :missing(before[i + 1] - before[i]) }
    }))
  }

  all
}

// Narrows both until each agrees with every count. Returns false if they can't, or if that's too
// much work.
fn narrow(edit fewest: [Int], edit most: [Int], take counts: List<Count>, effort: Int) -> Bool {
  counts.sort_by_int(count => count.first)
  for _ in 0..effort / counts.size {
    was = (copy fewest, copy most)
    for Count { first, end, missing } in counts {
      fewest[end] = max(fewest[end], fewest[first] + missing.least)
      fewest[first] = max(fewest[first], fewest[end] - missing.most)
      most[end] = min(most[end], most[first] + missing.most)
      most[first] = min(most[first], most[end] - missing.least)
      if fewest[end] > most[end] { return false }
    }

    if was.0 == fewest and was.1 == most { return true }
    counts.reverse()
  }

  false
}
