// Divides time into cells that no summary begins or ends inside, and gathers what's known of each.
import ./span { Bounds, Cuts, Span, Tally }
import ./summary { Celsius, Range, Summary }

// `ranges` has the extremes of each summary that covers the cell.
pub data Cell { span: Span, out: Bounds, missing: Bounds, ranges: List<Range> = [] }

// Returns the cells in order. They also begin and end where each of `other_spans` does.
pub fn divide(summaries: [Summary], safe: Range, other_spans: [Span]) -> List<Cell> {
  cuts = Cuts.of(summaries.map(told => told.span) + other_spans)
  var cells = cuts.cells().map(span => Cell.unknown(span))
  for told in summaries {
    (first, end) = cuts.cells_of(told.span)
    for edit cell in cells[first..end] { cell.learn(told, safe) }
  }

  cells
}

fn Cell.unknown(span: Span) -> Cell {
  anything = Bounds { least: 0, most: span.size() }
  Cell { span, out: anything, missing: anything }
}

fn Cell.learn(edit self, told: Summary, safe: Range) {
  out = told.minutes_out(safe).clip(@span)
  missing = Tally { span: told.span, least: told.missing, most: told.missing }.clip(@span)
  @out = @out.narrowed_by(out.bounds())
  @missing = @missing.narrowed_by(missing.bounds())
  if told.extremes is some(range) { @ranges.push(range) }
}

// Returns the readings that every summary of the cell allows. That's none if they have none in
// common, or if no summary has any.
pub fn Cell.readings(self) -> Range? {
  var Range { low, high } = try @ranges.first()
  for range in @ranges { (low, high) = (max(low, range.low), min(high, range.high)) }
  if low <= high { Range { low, high } } else { none }
}

fn Cell.may_have_read(self, degrees: Celsius) -> Bool {
  @missing.least < @span.size() and @ranges.all(range => range.has(degrees))
}

// Whether the summaries that made these cells plainly can't all be true.
pub fn contradict(summaries: [Summary], cells: [Cell]) -> Bool {
  cells.any(cell => cell.out.is_empty() or cell.missing.is_empty())
    or summaries.any(told => not has_room_for(told, within(cells, told.span)))
}

fn within(cells: [Cell], span: Span) -> [Cell] {
  first = cells.partition_point(cell => cell.span.from < span.from)
  end = cells.partition_point(cell => cell.span.from < span.to)
  cells[first..end]
}

// A summary's missing readings and both of its extremes have to be somewhere in its cells.
fn has_room_for(told: Summary, cells: [Cell]) -> Bool {
  if told.missing < cells.sum(cell => cell.missing.least) { return false }
  if told.missing > cells.sum(cell => cell.missing.most) { return false }
  some(Range { low, high }) = told.extremes else return true
  cells.any(cell => cell.may_have_read(low)) and cells.any(cell => cell.may_have_read(high))
}
