// Keeps part of the allowance for each unit that's under way. Otherwise a thin allowance would buy
// a little of everyone's detail and settle nothing.

// About what it takes to settle one verdict.
pub const share_per_unit = 16

pub type Shares {
  kept: Map<Text, Size> = Map(),  // has each unit that's under way, even if its share is used up
  total: Int = 0,
}
  claim @total == @kept.values().sum()

pub fn Shares.new() -> Shares { Shares {} }

// How many units are under way.
pub fn Shares.count(self) -> Size { @kept.size }

pub fn Shares.kept_for(self, id: Str) -> Size { @kept.get(id) else 0 }

pub fn Shares.kept_for_others(self, id: Str) -> Int { @total - @kept_for(id) }

// Keeps what's left of the share of a unit that has spent so much.
pub fn Shares.keep(edit self, id: Str, spent: Size) {
  pieces = max(share_per_unit - spent, 0)
  @total += pieces - @kept_for(id)
  @kept[id] = pieces
}

pub fn Shares.release(edit self, id: Str) {
  if @kept.swap_remove(id) is some(pieces) { @total -= pieces }
}

// Whether a unit may have these pieces, out of those that are `left` of the allowance.
pub fn Shares.allow(self, id: Str, pieces: Int, left: Int) -> Bool {
  pieces <= left and (pieces <= @kept_for(id) or pieces + @kept_for_others(id) <= left)
}

// Whether a new unit may start, when so many others are under way.
pub fn have_room(under_way: Int, left: Int) -> Bool {
  under_way == 0 or (under_way + 1) * share_per_unit <= left
}
