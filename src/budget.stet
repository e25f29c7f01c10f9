// What has been spent of the allowance, and what's kept of the rest.
import ./shares { Shares }

pub type Budget {
  pub readonly allowance: Size,
  pub readonly spent: Size,  // An earlier run with a larger allowance may have spent more.
  pub shares: Shares = Shares.new(),
}

pub fn Budget.new(allowance: Size, spent: Size) -> Budget { Budget { allowance, spent } }

pub fn Budget.left(self) -> Int { @allowance - @spent }

// Whether a unit may have these pieces now.
pub fn Budget.allows(self, id: Str, pieces: Int) -> Bool { @shares.allow(id, pieces, @left()) }

pub fn Budget.charge(edit self, pieces: Size) {
  proved require pieces <= @left()

  @spent += pieces
}

pub fn Budget.refund(edit self, pieces: Size) { @spent -= pieces }
