// Shares one allowance among the units, and decides whose turn it is.
import ./report
import ./shares { Shares, share_per_unit }
import ./span { Span }
import ./summary { Summary }
import ./unit { Delay, Message, Request, State, Terms, Unit }
import ./verdict { Finding }

pub data Plan {
  window: Span,
  allowance: Size,     // in pieces
  patience: Duration,  // how long a reply may take before the unit is asked again
  deadline: Moment,    // when the worker stops waiting
}

pub type Fleet {
  pub readonly plan: Plan,
  pub readonly units: Map<Text, Unit>,
  pub readonly spent: Size = 0,
  shares: Shares = Shares.new(),
  line: Deque<Candidate> = Deque(),  // the units that may be asked now, most urgent first
  passed_over: Deque<Candidate> = Deque(),  // the new ones that there was no room for
  turned_away: Deque<Candidate> = Deque(),  // those that couldn't be paid for when their turn came
  was_needed: Bool = true,  // whether the allowance `is_needed`, as of when the line was made
  pub readonly roster: ProofOnly<List<Terms>>,  // the job's units
  pub readonly feed: ProofOnly<List<Message>> = proof_only([]),  // every message that it has heard
}
  // No unit is ever dropped, or judged by other terms than the job's.
  claim every terms in @roster { @units.get(terms.id) is some(each) and each.terms == terms }
  claim every method { @roster == old @roster and @plan == old @plan }

  // A unit holds every summary that it sent, and none that another unit sent.
  claim every id, each in @units { each.terms.id == id and each.window == @plan.window }
  claim every id, each in @units {
    every told: Summary { each.summaries.has(told) == unit.was_told(@feed, id, told) }
  }
  claim every method except [hear] { @feed == old @feed }

  // Spending only goes up within the allowance.
  claim every method { @spent <= old @spent or @spent <= @plan.allowance }
  claim every method except [next_request, refund] { @spent == old @spent }

// `earlier` has the requests that earlier runs paid for, oldest first.
pub fn Fleet.new(plan: Plan, terms: [Terms], earlier: [Request], now: Moment) -> Fleet {
  proved require terms.all_distinct(each => each.id)
  claim result.plan == plan and result.spent == earlier.sum(request => request.pieces)
  claim result.roster == terms and result.feed.is_empty()

  var units = Map<Text, Unit>()
  for each in terms { units[each.id] = Unit.new(each, plan.window, now) }
  for request in earlier.filter(each => plan.window.contains(each.span)) {
    if edit units.get(request.unit) is some(asked) { asked.charge(request) }
  }

  Fleet { plan, units, roster: proof_only(terms), spent: earlier.sum(request => request.pieces) }
}

pub fn Fleet.can_afford(self, next: Span) -> Bool {
  @spent + unit.pieces_for(next) <= @plan.allowance
}

// Returns each unit whose verdict has changed, with its finding. The gateway may also relay for
// units that aren't in this job, and those are ignored.
pub fn Fleet.hear(edit self, messages: [Message], now: Moment) -> List<(Text, Finding)> {
  claim @feed == old @feed + messages

  var changed = List<(Text, Finding)>()
  by_sender = messages.group_by(message => message.unit)
  for id, news in by_sender {
    invariant every name, each in @units { each.terms.id == name and each.window == @plan.window }
    invariant every name, each in @units {
      every told: Summary {
        each.summaries.has(told)
          == (unit.was_told(@feed, name, told)
            or (not _rest.has(name) and unit.was_told(messages, name, told)))
      }
    }

    prove every told: Summary {
      unit.was_told(news, id, told) == unit.was_told(messages, id, told)
    }

    edit sender = @units.get(id) else continue
    was = (sender.finding.verdict, sender.finding.is_contradictory)
    sender.hear(news, now)
    if (sender.finding.verdict, sender.finding.is_contradictory) != was {
      changed.push((id, sender.finding))
    }
  }

  prove every name, _ in @units {
    every told: Summary {
      unit.was_told(@feed + messages, name, told)
        == (unit.was_told(@feed, name, told) or unit.was_told(messages, name, told))
    }
  }

  @feed = proof_only(@feed + messages)
  changed
}

// Lines up the units that can be asked now, by how soon their detail will be overwritten. One that
// has cost nothing yet has to wait while the allowance is needed by those that are under way. One
// that has wasted its share has to wait while any other could use the allowance.
pub fn Fleet.line_up(edit self, now: Moment) {
  @was_needed = @is_needed(now)
  @shares = Shares.new()
  var candidates = List<Candidate>()
  for id, each in @units {
    if @was_needed and @is_wasteful(each, now) { continue }
    state = each.state(now, @plan.patience)
    if @is_under_way(each, state, now) { @shares.keep(id, each.pieces_spent) }
    if state is :ready(next) and @can_afford(next) {
      candidates.push(Candidate {
        id,
        pieces: unit.pieces_for(next),
        minutes_left: each.memory(now).minutes_left(next),
        is_new: each.pieces_spent == 0,
      })
    }
  }

  candidates.sort_by_int(candidate => candidate.minutes_left)
  @clear_line()
  var under_way: Int = @shares.count()
  for candidate in take candidates {
    if candidate.is_new {
      if not shares.have_room(under_way, @plan.allowance - @spent) {
        @passed_over.push_back(candidate)
        continue
      }

      under_way += 1
    }

    @line.push_back(candidate)
  }
}

data Candidate { id: Text, pieces: Int, minutes_left: Int, is_new: Bool }

// Whether a unit that hasn't wasted its share could use the allowance, now or later.
pub fn Fleet.is_needed(self, now: Moment) -> Bool {
  @units.any((_, each) => each.may_need_detail(now) and not @is_wasteful(each, now))
}

// Whether another request would make more than a share that it hasn't answered. One that isn't
// overdue yet takes the place of that other, since it may still be answered or refunded.
pub fn Fleet.is_wasteful(self, each: Unit, now: Moment) -> Bool {
  wasted = each.silence.pieces()
  match each.state(now, @plan.patience) {
    :ready(next) | :delayed(_, next) => wasted + unit.pieces_for(next) > share_per_unit
    :awaiting_reply if each.expects_reply(now, @plan.patience) => wasted > share_per_unit
    else => wasted >= share_per_unit
  }
}

// A unit loses its share once a reply is overdue, if it will sleep past the deadline, or if its
// next request can't be paid for.
fn Fleet.is_under_way(self, each: Unit, state: State, now: Moment) -> Bool {
  if each.pieces_spent == 0 { return false }
  match state {
    :ready(next) | :delayed(_, next) if not @can_afford(next) => false
    :ready(_) => each.unanswered == 0
    :delayed(delay, _) => each.unanswered == 0 and delay.is_asleep and delay.until < @plan.deadline
    :awaiting_reply => each.unanswered == 1 and each.expects_reply(now, @plan.patience)
    :settled | :contradictory | :collecting | :out_of_detail => false
  }
}

fn Fleet.update_share(edit self, id: Str, now: Moment) {
  each = @units.get(id) else panic("requests are only made of the fleet's units")
  if @is_under_way(each, each.state(now, @plan.patience), now) {
    @shares.keep(id, each.pieces_spent)
  } else {
    @shares.release(id)
  }
}

// Nobody is asked until the next `line_up`.
pub fn Fleet.clear_line(edit self) {
  @line.clear()
  @passed_over.clear()
  @turned_away.clear()
}

// Takes the next request to send, and charges for it.
pub fn Fleet.next_request(edit self, now: Moment) -> Request? {
  claim if result is some(request) {
    @spent == old @spent + request.pieces and @spent <= @plan.allowance
  } else {
    @spent == old @spent
  }

  // Nothing is requested for a verdict that's already certain, or that may be.
  claim if result is some(request) {
    any _, asked in @units {
      asked.terms.id == request.unit and asked.finding.is_in_doubt()
    }
  }

  while @line.pop_front() is some(candidate) {
    left = @plan.allowance - @spent
    if not @shares.allow(candidate.id, candidate.pieces, left) {
      @turn_away(candidate)
      continue
    }

    edit next = @units.get(candidate.id) else panic("only the fleet's units are lined up")
    request = next.next_request(now, @plan.patience) else continue

    // Its request may have grown since it was lined up.
    if not @shares.allow(request.unit, request.pieces, left) { continue }
    if @was_needed and next.silence.pieces() + request.pieces > share_per_unit { continue }
    next.charge(request)
    @spent += request.pieces
    @update_share(request.unit, now)
    return request
  }

  none
}

fn Fleet.turn_away(edit self, take candidate: Candidate) {
  // Two units that each kept too little for a request could wait for each other for ever.
  if 0 < @shares.kept_for(candidate.id) < candidate.pieces { @shares.release(candidate.id) }
  @turned_away.push_back(candidate)
}

pub fn Fleet.is_in_doubt(self, id: Str) -> Bool {
  claim result == (@units.get(id) is some(each) and each.finding.is_in_doubt())

  asked = @units.get(id) else panic("requests are only made of the fleet's units")
  asked.finding.is_in_doubt()
}

// Takes back a request that didn't reach its unit.
pub fn Fleet.refund(edit self, request: Request, delay: Delay?) {
  claim @spent == old @spent - request.pieces

  edit asked = @units.get(request.unit) else panic("requests are only made of the fleet's units")
  asked.refund(request)
  if delay is some(given) { asked.put_off(given) }
  @spent -= request.pieces

  // It never got started, so its place goes to the next. Otherwise a few units that can't be
  // reached could take turns with it for ever.
  if asked.pieces_spent == 0 and @passed_over.pop_front() is some(next) { @line.push_back(next) }
  if @turned_away.pop_front() is some(next) { @line.push_front(next) }
  @update_share(request.unit, request.at)
}

// Whether there's nothing left to wait for.
pub fn Fleet.is_finished(self, now: Moment) -> Bool {
  // It never gives up on a unit that has yet to report on the end of the window.
  claim if result {
    every _, each in @units {
      each.finding.verdict is not :unknown
        or each.finding.is_contradictory
        or each.summaries.any(told => told.span.to >= each.window.to)
    }
  }

  @units.all((_, each) => match each.state(now, @plan.patience) {
    :settled | :contradictory | :out_of_detail => true
    :collecting | :awaiting_reply => false
    :ready(next) | :delayed(_, next) => {
      not @can_afford(next) and each.awaited.is_empty() and each.has_reported(now)
    }
  })
}

pub fn Fleet.report(self, listed: [Terms], now: Moment) -> report.Report {
  report.of(self, listed, now)
}
