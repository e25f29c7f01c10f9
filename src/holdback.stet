// Holds back a unit that has wasted its share on requests that it never answered, for as long as
// another unit could use the allowance.
import ./shares { share_per_unit }
import ./unit { Unit }

// `is_needed` says whether some unit that hasn't wasted its share could use the allowance, now or
// later. That takes a pass over the fleet, so it's worked out once for many questions.
pub type Holdback { is_needed: Bool, patience: Duration }

pub fn Holdback.among(units: Map<Text, Unit>, now: Moment, patience: Duration) -> Holdback {
  is_needed = units.any((_, each) => {
    each.may_need_detail(now) and not is_wasteful(each, now, patience)
  })

  Holdback { is_needed, patience }
}

pub fn Holdback.holds_back(self, each: Unit, now: Moment) -> Bool {
  @is_needed and is_wasteful(each, now, @patience)
}

// Whether another request would make more than a share that it hasn't answered. One that isn't
// overdue yet takes the place of that other, since it may still be answered or refunded.
fn is_wasteful(each: Unit, now: Moment, patience: Duration) -> Bool {
  wasted = each.unanswered.ignored_pieces()
  if each.unanswered.expects_reply(now, patience) { return wasted > share_per_unit }
  next = each.state(now, patience).wanted() else return wasted >= share_per_unit
  wasted + unit.pieces_for(next) > share_per_unit
}
