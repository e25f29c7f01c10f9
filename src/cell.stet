// Divides time into cells that no summary begins or ends inside, and gathers what's known of each.
import ./span { Bounds, Cuts, Minutes, Span, Tally }
import ./summary { Celsius, Range, Summary }
import ./truth { Truth }

// `ranges` has the extremes of each summary that covers the cell.
pub data Cell {
  span: Span,
  out: Bounds,
  missing: Bounds,
  ranges: List<Range> = [],
  has_own_summary: Bool = false,
  is_in_longer_summary: Bool = false,
}

pub spec fn Cell.has_true_ranges(self, actual: Truth) -> Bool {
  every range in @ranges { actual.reads_only(@span, range) }
}

// Returns the cells in order. They also begin and end where each of `other_spans` does.
pub fn divide(summaries: [Summary], safe: Range, other_spans: [Span]) -> List<Cell> {
  claim every actual: Truth {
    if summaries.all(told => actual.is_described_by(told)) {
      result.all(cell => cell.has_true_ranges(actual))
    }
  }

  cuts = Cuts.of(summaries.map(told => told.span) + other_spans)
  var cells = cuts.cells().map(span => Cell.unknown(span))
  for told in summaries {
    (first, end) = cuts.cells_of(told.span)
    for edit cell in cells[first..end] { cell.learn(told, safe) }
  }

  cells
}

fn Cell.unknown(span: Span) -> Cell {
  anything = Bounds { least: 0, most: span.size() }
  Cell { span, out: anything, missing: anything }
}

fn Cell.learn(edit self, told: Summary, safe: Range) {
  claim every actual: Truth {
    if actual.is_described_by(told) and (old self).has_true_ranges(actual) {
      @has_true_ranges(actual)
    }
  }

  out = told.minutes_out(safe).clip(@span)
  @out = @out.narrowed_by(out.bounds())
  @learn_missing(told.span, told.missing)
  if told.extremes is some(range) { @ranges.push(range) }
  if told.span == @span { @has_own_summary = true } else { @is_in_longer_summary = true }
}

// Takes in that a span which has this cell in it is missing so many readings.
pub fn Cell.learn_missing(edit self, span: Span, count: Minutes) {
  @missing = @missing.narrowed_by(Tally { span, least: count, most: count }.clip(@span).bounds())
}

// Whether nothing that's said of other cells can tell more about this one.
pub fn Cell.stands_alone(self) -> Bool { @has_own_summary or not @is_in_longer_summary }

// Returns the readings that every summary of the cell allows, or none if they have none in common.
pub fn Cell.readings(self) -> Range? {
  claim every actual: Truth {
    if @has_true_ranges(actual) {
      every minute in @span.from..@span.to {
        if actual.reading(minute) is some(degrees) { result is some(range) and range.has(degrees) }
      }
    }
  }

  var low = Celsius.units(Int.min_value()), high = Celsius.units(Int.max_value())
  for range in @ranges { (low, high) = (max(low, range.low), min(high, range.high)) }
  if low <= high { Range { low, high } } else { none }
}

fn Cell.may_have_read(self, degrees: Celsius) -> Bool {
  @missing.least < @span.size() and @ranges.all(range => range.has(degrees))
}

// Whether the summaries that made these cells plainly can't all be true.
pub fn contradict(summaries: [Summary], cells: [Cell]) -> Bool {
  cells.any(cell => cell.out.is_empty() or cell.missing.is_empty())
    or summaries.any(told => not has_room_for(told, within(cells, told.span)))
}

fn within(cells: [Cell], span: Span) -> [Cell] {
  (first, end) = positions_in(cells, span)
  cells[first..end]
}

// Returns the positions of the first of the cells in a span, and of the one after the last.
pub fn positions_in(cells: [Cell], span: Span) -> (Int, Int) {
  (
    cells.partition_point(cell => cell.span.from < span.from),
    cells.partition_point(cell => cell.span.from < span.to),
  )
}

// A summary's missing readings and both of its extremes have to be somewhere in its cells.
fn has_room_for(told: Summary, cells: [Cell]) -> Bool {
  if told.missing < cells.sum(cell => cell.missing.least) { return false }
  if told.missing > cells.sum(cell => cell.missing.most) { return false }
  some(Range { low, high }) = told.extremes else return true
  cells.any(cell => cell.may_have_read(low)) and cells.any(cell => cell.may_have_read(high))
}
