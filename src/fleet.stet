// The job's units, and the parts that decide which is asked next: the inbox of what they've said,
// the budget, who is held back, and whose turn it is.
import ./budget { Budget }
import ./holdback { Holdback }
import ./inbox { Inbox }
import ./report
import ./shares { Shares }
import ./span { Span }
import ./summary { Summary }
import ./turns { Candidate, Turns }
import ./unit { Case, Delay, Judgment, Message, Request, State, Terms, Unit }
import ./verdict { Finding }

pub data Plan {
  window: Span,
  allowance: Size,     // in pieces
  patience: Duration,  // how long a reply may take before the unit is asked again
  deadline: Moment,    // when the worker stops waiting
}

pub type Fleet {
  pub readonly plan: Plan,
  pub readonly units: Map<Text, Unit>,
  pub readonly inbox: Inbox = Inbox.new(),
  pub readonly budget: Budget,
  turns: Turns = Turns.new(),
  holdback: Holdback,                           // as of the last `line_up`
  pub readonly roster: ProofOnly<List<Terms>>,  // the job's units
  // every message that it has received
  pub readonly feed: ProofOnly<List<Message>> = proof_only([]),
}
  // No unit is ever dropped, or judged by other terms than the job's.
  claim every terms in @roster { @units.get(terms.id) is some(each) and each.terms == terms }
  claim every method { @roster == old @roster and @plan == old @plan }

  // A unit or its inbox holds every summary that it sent, and none that another unit sent.
  claim every id, each in @units { each.terms.id == id and each.window == @plan.window }
  claim every id, each in @units {
    every told: Summary {
      unit.was_told(@feed, id, told) == (each.summaries.has(told) or @inbox.holds(id, told))
    }
  }
  claim every method except [receive] { @feed == old @feed }

  // Spending only goes up within the allowance.
  claim @budget.allowance == @plan.allowance
  claim every method {
    @budget.spent <= old @budget.spent or @budget.spent <= @plan.allowance
  }
  claim every method except [next_request, refund] { @budget.spent == old @budget.spent }

// `earlier` has the requests that earlier runs paid for, oldest first.
pub fn Fleet.new(plan: Plan, terms: [Terms], earlier: [Request], now: Moment) -> Fleet {
  proved require terms.all_distinct(each => each.id)
  claim result.plan == plan and result.budget.spent == earlier.sum(request => request.pieces)
  claim result.roster == terms and result.feed.is_empty()

  var units = Map<Text, Unit>()
  for each in terms {
    invariant every _, known in units { known.summaries.is_empty() }

    units[each.id] = Unit.new(each, plan.window, now)
  }

  for request in earlier.filter(each => plan.window.contains(each.span)) {
    if edit units.get(request.unit) is some(asked) { asked.charge(request) }
  }

  Fleet {
    plan,
    holdback: Holdback.among(units, now, plan.patience),
    units,
    budget: Budget.new(plan.allowance, earlier.sum(request => request.pieces)),
    roster: proof_only(terms),
  }
}

pub fn Fleet.can_afford(self, next: Span) -> Bool {
  unit.pieces_for(next) <= @turns.left_after_trials(@budget)
}

// Keeps messages until their senders are judged, and asks nobody meanwhile.
pub fn Fleet.receive(edit self, messages: [Message]) {
  require @inbox.is_empty()
  claim @feed == old @feed + messages

  @clear_line()
  @inbox.fill(messages, @units)
  @feed = proof_only(@feed + messages)
}

// Returns the next unit to judge, in the order that they were heard from.
pub fn Fleet.next_case(self) -> Case? {
  claim (result is none) == @inbox.by_sender.is_empty()

  if @inbox.is_empty() { return none }
  id = @inbox.first_sender()
  @units[id].case_with(@inbox.by_sender[id])
}

// Takes in the messages of the `next_case`. Returns the unit's finding if its verdict has changed.
pub fn Fleet.take_in(edit self, judged: Judgment, now: Moment) -> Finding? {
  (id, news) = @inbox.take_first()
  edit sender = @units.get(id) else panic("only the fleet's units have an inbox")
  was = (sender.finding.verdict, sender.finding.is_contradictory)
  sender.take_in(news, judged, now)
  if (sender.finding.verdict, sender.finding.is_contradictory) == was { return none }
  sender.finding
}

pub fn Fleet.note_unread(edit self) { @inbox.note_unread() }

// Works out afresh who is held back, what's kept for whom, and who may be asked now.
pub fn Fleet.line_up(edit self, now: Moment) {
  @holdback = Holdback.among(@units, now, @plan.patience)
  @budget.shares = Shares.new()
  var candidates = List<Candidate>()
  for id, each in @units {
    if @holdback.holds_back(each, now) { continue }
    state = each.state(now, @plan.patience)
    if @is_under_way(each, state, now) { @budget.shares.keep(id, each.pieces_spent) }
    if state.due() is some(next) and @can_afford(next) {
      candidates.push(Candidate.of(each, state, next, now))
    }
  }

  @turns.line_up(candidates, @budget)
}

pub fn Fleet.clear_line(edit self) { @turns.clear() }

// A unit loses its share once a reply is overdue, if it oversleeps or will sleep past the deadline,
// or if its next request can't be paid for.
fn Fleet.is_under_way(self, each: Unit, state: State, now: Moment) -> Bool {
  if each.pieces_spent == 0 { return false }
  tries = each.unanswered.tries
  match state {
    :ready(next) => tries == 0 and @can_afford(next)
    :asleep(next, until) => tries == 0 and @can_afford(next) and until < @plan.deadline
    :awaiting_reply => tries == 1 and each.unanswered.expects_reply(now, @plan.patience)
    :declined(_) | :oversleeping(_) => false
    :settled | :contradictory | :collecting | :out_of_detail => false
  }
}

fn Fleet.update_share(edit self, id: Str, now: Moment) {
  claim @budget.shares.kept_for_others(id) == (old @budget.shares).kept_for_others(id)

  each = @units.get(id) else panic("requests are only made of the fleet's units")
  if @is_under_way(each, each.state(now, @plan.patience), now) {
    @budget.shares.keep(id, each.pieces_spent)
  } else {
    @budget.shares.release(id)
  }
}

// Takes the next request to send, and charges for it.
pub fn Fleet.next_request(edit self, now: Moment) -> Request? {
  claim if result is some(request) {
    @budget.spent == old @budget.spent + request.pieces and @budget.spent <= @plan.allowance
  } else {
    @budget.spent == old @budget.spent
  }

  // No unit goes beyond its own share by spending what's kept for another.
  claim if result is some(request) {
    request.pieces <= (old @budget.shares).kept_for(request.unit)
      or @budget.spent + @budget.shares.kept_for_others(request.unit) <= @plan.allowance
  }

  // Nothing is requested for a verdict that's already certain, or that may be.
  claim if result is some(request) {
    any _, asked in @units {
      asked.terms.id == request.unit and asked.finding.is_in_doubt()
    }
  }

  while @turns.next(edit @budget) is some(id) {
    // Turning a unit away can only release its share.
    invariant every other: Text {
      @budget.shares.kept_for(other) <= (old @budget.shares).kept_for(other)
    }

    edit asked = @units.get(id) else panic("only the fleet's units are lined up")
    request = asked.next_request(now, @plan.patience) else continue

    // Its request may have grown since it was lined up.
    if not @budget.allows(request.unit, request.pieces) { continue }
    if @holdback.holds_back(asked, now) { continue }
    asked.charge(request)
    @budget.charge(request.pieces)
    @turns.note_charge(request, asked)
    @update_share(request.unit, now)
    return request
  }

  none
}

// What it has yet to be judged on may have settled its verdict.
pub fn Fleet.is_in_doubt(self, id: Str) -> Bool {
  claim result
    == (@units.get(id) is some(each)
      and each.finding.is_in_doubt()
      and not @inbox.by_sender.has(id))

  asked = @units.get(id) else panic("requests are only made of the fleet's units")
  asked.finding.is_in_doubt() and not @inbox.has_from(id)
}

// Takes in that a request stays paid for, since it may have reached its unit.
pub fn Fleet.note_sent(edit self, request: Request) {
  edit asked = @units.get(request.unit) else panic("requests are only made of the fleet's units")
  asked.note_awake()

  // It had no share while it was thought to be asleep.
  if @turns.end_trial(request) { @update_share(request.unit, request.at) }
}

// Takes back a request that didn't reach its unit.
pub fn Fleet.refund(edit self, request: Request, delay: Delay?) {
  claim @budget.spent == old @budget.spent - request.pieces

  edit asked = @units.get(request.unit) else panic("requests are only made of the fleet's units")
  asked.refund(request)
  if delay is some(given) { asked.put_off(given, request.at) }
  @budget.refund(request.pieces)
  @turns.note_refund(request, asked)
  @update_share(request.unit, request.at)
}

// Whether there's nothing left to wait for.
pub fn Fleet.is_finished(self, now: Moment) -> Bool {
  // It never gives up on a unit that has yet to report on the end of the window.
  claim if result {
    every _, each in @units {
      each.finding.verdict is not :unknown
        or each.finding.is_contradictory
        or each.summaries.any(told => told.span.to >= each.window.to)
    }
  }

  @units.all((_, each) => {
    state = each.state(now, @plan.patience)
    if state.wanted() is some(next) {
      not @can_afford(next) and each.unanswered.awaited_count() == 0 and each.has_reported(now)
    } else {
      state is :settled | :contradictory | :out_of_detail
    }
  })
}

pub fn Fleet.report(self, listed: [Terms], now: Moment) -> report.Report {
  report.of(self, listed, now)
}
