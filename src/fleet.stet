// Shares one allowance among the units, and decides whose turn it is.
import ./holdback { Holdback }
import ./inbox { Inbox }
import ./report
import ./shares { Shares }
import ./span { Span }
import ./summary { Summary }
import ./unit { Case, Delay, Judgment, Message, Request, State, Terms, Unit }
import ./verdict { Finding }

pub data Plan {
  window: Span,
  allowance: Size,     // in pieces
  patience: Duration,  // how long a reply may take before the unit is asked again
  deadline: Moment,    // when the worker stops waiting
}

pub type Fleet {
  pub readonly plan: Plan,
  pub readonly units: Map<Text, Unit>,
  pub readonly spent: Size = 0,
  pub readonly inbox: Inbox = Inbox.new(),
  shares: Shares = Shares.new(),
  line: Deque<Candidate> = Deque(),  // the units that may be asked now, most urgent first
  passed_over: Deque<Candidate> = Deque(),  // the new ones that there was no room for
  turned_away: Deque<Candidate> = Deque(),  // those that couldn't be paid for when their turn came
  oversleepers: List<Candidate> = [],  // those that come after the line, the longest untried first
  trials: List<Request> = [],  // the requests for them that the gateway has yet to answer
  holdback: Holdback,  // as of when the line was made
  pub readonly roster: ProofOnly<List<Terms>>,  // the job's units
  // every message that it has received
  pub readonly feed: ProofOnly<List<Message>> = proof_only([]),
}
  // No unit is ever dropped, or judged by other terms than the job's.
  claim every terms in @roster { @units.get(terms.id) is some(each) and each.terms == terms }
  claim every method { @roster == old @roster and @plan == old @plan }

  // A unit or its inbox holds every summary that it sent, and none that another unit sent.
  claim every id, each in @units { each.terms.id == id and each.window == @plan.window }
  claim every id, each in @units {
    every told: Summary {
      unit.was_told(@feed, id, told) == (each.summaries.has(told) or @inbox.holds(id, told))
    }
  }
  claim every method except [receive] { @feed == old @feed }

  // Spending only goes up within the allowance.
  claim every method { @spent <= old @spent or @spent <= @plan.allowance }
  claim every method except [next_request, refund] { @spent == old @spent }

// `earlier` has the requests that earlier runs paid for, oldest first.
pub fn Fleet.new(plan: Plan, terms: [Terms], earlier: [Request], now: Moment) -> Fleet {
  proved require terms.all_distinct(each => each.id)
  claim result.plan == plan and result.spent == earlier.sum(request => request.pieces)
  claim result.roster == terms and result.feed.is_empty()

  var units = Map<Text, Unit>()
  for each in terms {
    invariant every _, known in units { known.summaries.is_empty() }

    units[each.id] = Unit.new(each, plan.window, now)
  }

  for request in earlier.filter(each => plan.window.contains(each.span)) {
    if edit units.get(request.unit) is some(asked) { asked.charge(request) }
  }

  Fleet {
    plan,
    holdback: Holdback.new(plan.patience),
    units,
    roster: proof_only(terms),
    spent: earlier.sum(request => request.pieces),
  }
}

// A trial will most likely be refunded, and there may always be one, so units are lined up as if it
// had been.
fn Fleet.left_after_trials(self) -> Int {
  @plan.allowance - @spent + @trials.sum(request => request.pieces)
}

pub fn Fleet.can_afford(self, next: Span) -> Bool { unit.pieces_for(next) <= @left_after_trials() }

// Keeps messages until their senders are judged, and asks nobody meanwhile.
pub fn Fleet.receive(edit self, messages: [Message]) {
  require @inbox.is_empty()
  claim @feed == old @feed + messages

  @clear_line()
  prove every id, _ in @units {
    every told: Summary {
      unit.was_told(@feed + messages, id, told)
        == (unit.was_told(@feed, id, told) or unit.was_told(messages, id, told))
    }
  }

  @inbox.fill(messages, @units)
  @feed = proof_only(@feed + messages)
}

// Returns the next unit to judge, in the order that they were heard from.
pub fn Fleet.next_case(self) -> Case? {
  claim (result is none) == @inbox.is_empty()

  if @inbox.is_empty() { return none }
  id = @inbox.first_sender()
  @units[id].case_with(@inbox.by_sender[id])
}

// Takes in the messages of the `next_case`. Returns the unit's finding if its verdict has changed.
pub fn Fleet.take_in(edit self, judged: Judgment, now: Moment) -> Finding? {
  (id, news) = @inbox.take_first()
  edit sender = @units.get(id) else panic("only the fleet's units have an inbox")
  was = (sender.finding.verdict, sender.finding.is_contradictory)
  sender.take_in(news, judged, now)
  if (sender.finding.verdict, sender.finding.is_contradictory) == was { return none }
  sender.finding
}

pub fn Fleet.note_unread(edit self) { @inbox.note_unread() }

// Lines up the units that can be asked now, by how soon their detail will be overwritten. One that
// has cost nothing yet has to wait while the allowance is needed by those that are under way. One
// that has wasted its share has to wait while any other could use the allowance. One that
// oversleeps goes behind them all.
pub fn Fleet.line_up(edit self, now: Moment) {
  @holdback = Holdback.among(@units, now, @plan.patience)
  @shares = Shares.new()
  var candidates = List<Candidate>(), late = List<(Moment, Candidate)>()
  for id, each in @units {
    if @holdback.holds_back(each, now) { continue }
    state = each.state(now, @plan.patience)
    if @is_under_way(each, state, now) { @shares.keep(id, each.pieces_spent) }
    if state.due() is some(next) and @can_afford(next) {
      candidate = Candidate {
        id,
        pieces: unit.pieces_for(next),
        minutes_left: each.memory(now).minutes_left(next),
        is_new: each.pieces_spent == 0,
      }

      if state is :oversleeping(:due(_, tried)) {
        late.push((tried, candidate))
      } else {
        candidates.push(candidate)
      }
    }
  }

  candidates.sort_by_int(candidate => candidate.minutes_left)
  @clear_line()
  var under_way: Int = @shares.count()
  for candidate in take candidates {
    if candidate.is_new {
      if not shares.have_room(under_way, @left_after_trials()) {
        @passed_over.push_back(candidate)
        continue
      }

      under_way += 1
    }

    @line.push_back(candidate)
  }

  // There may be too many to try before the next poll, and any of them may have woken.
  late.sort_by(((tried, _)) => tried)
  @oversleepers = late.map(((_, candidate)) => candidate)
}

data Candidate { id: Text, pieces: Int, minutes_left: Int, is_new: Bool }

// A unit loses its share once a reply is overdue, if it oversleeps or will sleep past the deadline,
// or if its next request can't be paid for.
fn Fleet.is_under_way(self, each: Unit, state: State, now: Moment) -> Bool {
  if each.pieces_spent == 0 { return false }
  tries = each.unanswered.tries
  match state {
    :ready(next) => tries == 0 and @can_afford(next)
    :asleep(next, until) => tries == 0 and @can_afford(next) and until < @plan.deadline
    :awaiting_reply => tries == 1 and each.unanswered.expects_reply(now, @plan.patience)
    :declined(_) | :oversleeping(_) => false
    :settled | :contradictory | :collecting | :out_of_detail => false
  }
}

fn Fleet.update_share(edit self, id: Str, now: Moment) {
  claim @shares.kept_for_others(id) == (old @shares).kept_for_others(id)

  each = @units.get(id) else panic("requests are only made of the fleet's units")
  if @is_under_way(each, each.state(now, @plan.patience), now) {
    @shares.keep(id, each.pieces_spent)
  } else {
    @shares.release(id)
  }
}

// Nobody is asked until the next `line_up`.
pub fn Fleet.clear_line(edit self) {
  @line.clear()
  @passed_over.clear()
  @turned_away.clear()
  @oversleepers.clear()
}

fn Fleet.next_in_line(edit self) -> Candidate? {
  if not @line.is_empty() { return @line.pop_front() }

  // What the trials hold may be all that a unit was turned away for.
  if not @turned_away.is_empty() and not @trials.is_empty() { return none }

  // Nor may they keep another oversleeper from its turn, so it waits for them if it has to.
  turn = try @oversleepers.find_where(each => @may_try(each, 0, @left_after_trials()))
  if not @may_try(@oversleepers[turn], @trials.size, @plan.allowance - @spent) { return none }
  @oversleepers.remove(turn)
}

// A trial may find its unit awake, so it needs the same room as any other request.
fn Fleet.may_try(self, candidate: Candidate, other_trials: Int, left: Int) -> Bool {
  @shares.allow(candidate.id, candidate.pieces, left)
    and (not candidate.is_new or shares.have_room(@shares.count() + other_trials, left))
}

// Takes the next request to send, and charges for it.
pub fn Fleet.next_request(edit self, now: Moment) -> Request? {
  claim if result is some(request) {
    @spent == old @spent + request.pieces and @spent <= @plan.allowance
  } else {
    @spent == old @spent
  }

  // No unit goes beyond its own share by spending what's kept for another.
  claim if result is some(request) {
    request.pieces <= (old @shares).kept_for(request.unit)
      or @spent + @shares.kept_for_others(request.unit) <= @plan.allowance
  }

  // Nothing is requested for a verdict that's already certain, or that may be.
  claim if result is some(request) {
    any _, asked in @units {
      asked.terms.id == request.unit and asked.finding.is_in_doubt()
    }
  }

  while @next_in_line() is some(candidate) {
    invariant every id: Text { @shares.kept_for(id) <= (old @shares).kept_for(id) }

    left = @plan.allowance - @spent
    if not @shares.allow(candidate.id, candidate.pieces, left) {
      @turn_away(candidate)
      continue
    }

    edit next = @units.get(candidate.id) else panic("only the fleet's units are lined up")
    request = next.next_request(now, @plan.patience) else continue

    // Its request may have grown since it was lined up.
    if not @shares.allow(request.unit, request.pieces, left) { continue }
    if @holdback.holds_back(next, now) { continue }

    next.charge(request)
    if next.is_oversleeping() { @trials.push(request) }
    @spent += request.pieces
    @update_share(request.unit, now)
    return request
  }

  none
}

fn Fleet.turn_away(edit self, take candidate: Candidate) {
  // Two units that each kept too little for a request could wait for each other for ever.
  if 0 < @shares.kept_for(candidate.id) < candidate.pieces { @shares.release(candidate.id) }
  @turned_away.push_back(candidate)
}

// What it has yet to be judged on may have settled its verdict.
pub fn Fleet.is_in_doubt(self, id: Str) -> Bool {
  claim result
    == (@units.get(id) is some(each) and each.finding.is_in_doubt() and not @inbox.has_from(id))

  asked = @units.get(id) else panic("requests are only made of the fleet's units")
  asked.finding.is_in_doubt() and not @inbox.has_from(id)
}

// Returns whether the request was a trial.
fn Fleet.end_trial(edit self, request: Request) -> Bool {
  _ = @trials.remove(@trials.find(request) else return false)
  true
}

// Takes in that a request stays paid for, since it may have reached its unit.
pub fn Fleet.note_sent(edit self, request: Request) {
  edit asked = @units.get(request.unit) else panic("requests are only made of the fleet's units")
  asked.note_awake()
  if @end_trial(request) { @update_share(request.unit, request.at) }
}

// Takes back a request that didn't reach its unit.
pub fn Fleet.refund(edit self, request: Request, delay: Delay?) {
  claim @spent == old @spent - request.pieces

  edit asked = @units.get(request.unit) else panic("requests are only made of the fleet's units")
  asked.refund(request)
  if delay is some(given) { asked.put_off(given, request.at) }
  @spent -= request.pieces

  // It never got started, so its place goes to the next. Otherwise a few units that can't be
  // reached could take turns with it for ever. A trial had no place to give.
  is_new = asked.pieces_spent == 0
  if not @end_trial(request) and is_new and @passed_over.pop_front() is some(next) {
    @line.push_back(next)
  }

  if @turned_away.pop_front() is some(next) { @line.push_front(next) }
  @update_share(request.unit, request.at)
}

// Whether there's nothing left to wait for.
pub fn Fleet.is_finished(self, now: Moment) -> Bool {
  // It never gives up on a unit that has yet to report on the end of the window.
  claim if result {
    every _, each in @units {
      each.finding.verdict is not :unknown
        or each.finding.is_contradictory
        or each.summaries.any(told => told.span.to >= each.window.to)
    }
  }

  @units.all((_, each) => {
    state = each.state(now, @plan.patience)
    if state.wanted() is some(next) {
      not @can_afford(next) and each.unanswered.awaited_count() == 0 and each.has_reported(now)
    } else {
      state is :settled | :contradictory | :out_of_detail
    }
  })
}

pub fn Fleet.report(self, listed: [Terms], now: Moment) -> report.Report {
  report.of(self, listed, now)
}
