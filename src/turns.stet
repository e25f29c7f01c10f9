// The order in which units are asked, from one poll to the next.
//
// 1. The line comes first, by how soon each unit's detail will be overwritten. A new unit joins it
//    only if there's room for its share, and is otherwise passed over. One that can't be paid for
//    when its turn comes is turned away.
// 2. Each refund lets one of each of those back in.
// 3. Units that oversleep come last, the longest untried first. A request for one is a trial. It
//    will most likely be refunded, so it never takes another unit's place.
import ./budget { Budget }
import ./shares
import ./span { Span }
import ./unit { Request, State, Unit }

// A unit that may be asked now. It's new if it has cost nothing yet.
pub type Candidate {
  id: Text,
  pieces: Int,
  minutes_left: Int,
  is_new: Bool,
  last_tried: Moment?,  // if it oversleeps
}

pub fn Candidate.of(each: Unit, state: State, next: Span, now: Moment) -> Candidate {
  Candidate {
    id: each.terms.id,
    pieces: unit.pieces_for(next),
    minutes_left: each.memory(now).minutes_left(next),
    is_new: each.pieces_spent == 0,
    last_tried: if state is :oversleeping(:due(_, tried)) { tried } else { none },
  }
}

pub type Turns {
  line: Deque<Candidate> = Deque(),
  passed_over: Deque<Candidate> = Deque(),
  turned_away: Deque<Candidate> = Deque(),
  oversleepers: List<Candidate> = [],
  pub readonly trials: List<Request> = [],  // those that the gateway has yet to answer
}

pub fn Turns.new() -> Turns { Turns {} }

// There may always be a trial under way, so units are lined up as if it had been refunded.
pub fn Turns.left_after_trials(self, budget: Budget) -> Int {
  budget.left() + @trials.sum(request => request.pieces)
}

// Nobody is asked until the next `line_up`.
pub fn Turns.clear(edit self) {
  @line.clear()
  @passed_over.clear()
  @turned_away.clear()
  @oversleepers.clear()
}

pub fn Turns.line_up(edit self, take candidates: List<Candidate>, budget: Budget) {
  @clear()
  var awake = List<Candidate>()
  for each in take candidates {
    if each.last_tried is none { awake.push(each) } else { @oversleepers.push(each) }
  }

  // There may be too many to try before the next poll, and any of them may have woken.
  @oversleepers.sort_by(each => each.last_tried else panic("it oversleeps"))

  awake.sort_by_int(each => each.minutes_left)
  var under_way: Int = budget.shares.count()
  for each in take awake {
    if not each.is_new {
      @line.push_back(each)
    } else if shares.have_room(under_way, @left_after_trials(budget)) {
      under_way += 1
      @line.push_back(each)
    } else {
      @passed_over.push_back(each)
    }
  }
}

// Returns the next unit whose request can be paid for.
pub fn Turns.next(edit self, edit budget: Budget) -> Text? {
  claim budget.allowance == old budget.allowance and budget.spent == old budget.spent
  claim every id: Text {
    budget.shares.kept_for(id) <= (old budget).shares.kept_for(id)
  }

  while @line.pop_front() is some(candidate) {
    invariant every id: Text {
      budget.shares.kept_for(id) <= (old budget).shares.kept_for(id)
    }

    if budget.allows(candidate.id, candidate.pieces) { return candidate.id }

    // Two units that each kept too little for a request could wait for each other for ever.
    if 0 < budget.shares.kept_for(candidate.id) < candidate.pieces {
      budget.shares.release(candidate.id)
    }

    @turned_away.push_back(candidate)
  }

  @next_oversleeper(budget)
}

fn Turns.next_oversleeper(edit self, budget: Budget) -> Text? {
  // What the trials hold may be all that a unit was turned away for.
  if not @turned_away.is_empty() and not @trials.is_empty() { return none }

  // Nor may they keep another oversleeper from its turn, so it waits for them if it has to.
  turn = try @oversleepers.find_where(each => each.fits(budget, 0, @left_after_trials(budget)))
  if not @oversleepers[turn].fits(budget, @trials.size, budget.left()) { return none }
  @oversleepers.remove(turn).id
}

// A trial may find its unit awake, so it needs the same room as any other request.
fn Candidate.fits(self, budget: Budget, other_trials: Int, left: Int) -> Bool {
  budget.shares.allow(@id, @pieces, left)
    and (not @is_new or shares.have_room(budget.shares.count() + other_trials, left))
}

// Takes in that a request for this unit has been charged.
pub fn Turns.note_charge(edit self, request: Request, asked: Unit) {
  if asked.is_oversleeping() { @trials.push(request) }
}

// Takes in the gateway's answer to a request, and returns whether that was a trial.
pub fn Turns.end_trial(edit self, request: Request) -> Bool {
  _ = @trials.remove(@trials.find(request) else return false)
  true
}

// Takes in that a request for this unit has been refunded.
pub fn Turns.note_refund(edit self, request: Request, asked: Unit) {
  // A new unit that never got started gives its place to the next. Otherwise a few units that can't
  // be reached could take turns with it for ever. A trial had no place to give.
  was_trial = @end_trial(request)
  if not was_trial and asked.pieces_spent == 0 and @passed_over.pop_front() is some(next) {
    @line.push_back(next)
  }

  if @turned_away.pop_front() is some(next) { @line.push_front(next) }
}
