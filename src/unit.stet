// One refrigerator: what it has said, what follows from that, and what to ask it next.
import ./alarm { Alarm }
import ./doubt { Doubt, Memory }
import ./span { Minute, Minutes, Span }
import ./summary { Range, Summary }
import ./truth { Truth }
import ./unanswered { Unanswered }
import ./verdict { Finding, Limits }

// Two rounds of two pieces would cost as much as one of four, and a unit may not stay awake for
// two.
const pieces_per_request = 4

// `memory` is how many of its latest minutes the unit keeps.
pub data Terms {
  id: Text,
  customer: Text,
  limits: Limits,
  memory: Minutes,
  alarms: List<Alarm> = [],
}

pub type Pieces = Int where 1 <= it <= pieces_per_request

// Asks a unit to divide a span evenly, and to send a summary of each piece. `replies_heard` is how
// many requests the unit had answered by then, since the feed doesn't say when a reply arrived.
pub data Request { unit: Text, span: Span, pieces: Pieces, at: Moment, replies_heard: Size? = none }

// `reply_to` is the span that was asked about, or none in a routine report.
pub data Message { unit: Text, summaries: List<Summary>, reply_to: Span? = none }

fn Message.closes(self, window: Span) -> Bool {
  @reply_to is none and @summaries.any(told => told.span.from < window.to <= told.span.to)
}

// Whether one of the messages is from this unit and has this summary.
pub spec fn was_told(messages: [Message], id: Str, told: Summary) -> Bool {
  any message in messages { message.unit == id and message.summaries.has(told) }
}

// All that it takes to judge a unit. That can take minutes, so it's done on a copy.
pub data Case { terms: Terms, window: Span, summaries: List<Summary> }

pub type Judgment { pub readonly case: Case, finding: Finding }
  claim @finding
    == alarm.judge(@case.summaries, @case.terms.limits, @case.terms.alarms, @case.window)
  claim every actual: Truth {
    if actual.safe == @case.terms.limits.safe
        and @case.summaries.all(told => actual.is_described_by(told)) {
      @finding.is_true_of_unit(actual, @case.terms.limits, @case.terms.alarms, @case.window)
    }
  }

  claim not (@finding.is_too_intricate and @finding.is_conclusive())

pub fn Case.judge(self) -> Judgment {
  claim result.case == self

  Judgment { case: self, finding: alarm.judge(@summaries, @terms.limits, @terms.alarms, @window) }
}

// Why the latest request didn't reach the unit, and when to try again. The gateway only tells of
// the first two, and `put_off` works out the third.
pub type Delay =
  | declined(until: Moment)
  | asleep(until: Moment)
  | oversleeping(until: Moment, last_tried: Moment)

// `next` is the span to ask for.
pub type State =
  | settled
  | contradictory
  | collecting  // Routine summaries are still to come.
  | awaiting_reply
  | ready(next: Span)
  | declined(next: Span)
  | asleep(next: Span, until: Moment)
  | oversleeping(Trial)
  | out_of_detail  // Nothing that it can still send would settle the verdict.

// A request for a unit that oversleeps is a trial of whether it has woken.
pub type Trial = due(next: Span, last_tried: Moment) | put_off(next: Span) | awaited

// Returns what to ask for, now or once the unit can be reached.
pub fn State.wanted(self) -> Span? {
  match self {
    :ready(next) | :declined(next) | :asleep(next, _) => next
    :oversleeping(:due(next, _) | :put_off(next)) => next
    :oversleeping(:awaited) | :awaiting_reply => none
    :settled | :contradictory | :collecting | :out_of_detail => none
  }
}

// Returns what may be asked for now.
pub fn State.due(self) -> Span? {
  if self is :ready(next) | :oversleeping(:due(next, _)) { next } else { none }
}

pub type Unit {
  pub readonly terms: Terms,
  pub readonly window: Span,
  pub readonly summaries: List<Summary> = [],
  pub readonly finding: Finding,
  pub readonly pieces_spent: Size = 0,
  pub readonly unanswered: Unanswered = Unanswered.new(),
  has_last_period: Bool = false,  // whether a routine summary has the window's last minute
  exhausted: List<Span> = [],
  doubts: List<Doubt> = [],
  delay: Delay? = none,
}
  claim is_up_to_date(@finding, @summaries, @terms, @window)
  claim every actual: Truth {
    if actual.safe == @terms.limits.safe and @summaries.all(told => actual.is_described_by(told)) {
      @finding.is_true_of_unit(actual, @terms.limits, @terms.alarms, @window)
    }
  }

  claim not (@finding.is_too_intricate and @finding.is_conclusive())
  claim every method { @terms == old @terms and @window == old @window }
  claim every method except [take_in] { @summaries == old @summaries }
  claim if @has_last_period { @summaries.any(told => told.span.to >= @window.to) }

// A finding is the one for all of the summaries, unless those are too intricate and an earlier one
// had closed the matter.
pub spec fn is_up_to_date(
  finding: Finding,
  summaries: [Summary],
  terms: Terms,
  window: Span,
) -> Bool {
  latest = alarm.judge(summaries, terms.limits, terms.alarms, window)
  finding == latest or (latest.is_too_intricate and finding.is_conclusive())
}

pub fn Unit.new(take terms: Terms, window: Span, now: Moment) -> Unit {
  claim result.terms == old terms and result.window == window and result.summaries.is_empty()

  var unit = Unit { finding: alarm.judge([], terms.limits, terms.alarms, window), terms, window }
  unit.reconsider(now)
  unit
}

pub fn Unit.memory(self, now: Moment) -> Memory {
  Memory { now: span.minute_of(now), size: @terms.memory }
}

// Returns the time up to which it's known to have stayed in a range. That isn't part of the
// finding, which may have been kept from before its latest summaries.
pub fn Unit.safe_until(self, safe: Range) -> Minute {
  claim @window.from <= result <= @window.to
  claim result
    == if @finding.is_contradictory {
      @window.from
    } else {
      summary.safe_until(@summaries, safe, @window)
    }

  claim every actual: Truth {
    if @summaries.all(told => actual.is_described_by(told)) {
      actual.stayed_in(safe, @window.from, result)
    }
  }

  if @finding.is_contradictory { return @window.from }
  summary.safe_until(@summaries, safe, @window)
}

pub fn Unit.case_with(self, messages: [Message]) -> Case {
  summaries = @summaries + messages.flat_map(message => message.summaries)
  Case { terms: @terms, window: @window, summaries }
}

// A reply is used however late it is, and whether or not it's still awaited.
pub fn Unit.take_in(edit self, messages: [Message], judged: Judgment, now: Moment) {
  require judged.case == @case_with(messages)
  proved require messages.all(message => message.unit == @terms.id)
  claim every told: Summary {
    @summaries.has(told) == ((old @summaries).has(told) or was_told(messages, @terms.id, told))
  }

  // A conclusion is never lost for being too hard to reach again.
  claim if (old @finding).is_conclusive() { not @finding.is_too_intricate }

  for message in messages {
    if message.reply_to is some(asked) { @note_reply(asked, message.summaries, now) }
  }

  @summaries.append(messages.flat_map(message => message.summaries))
  latest = judged.finding
  prove latest == alarm.judge(@summaries, @terms.limits, @terms.alarms, @window)
  if not (latest.is_too_intricate and @finding.is_conclusive()) { @finding = latest }
  if messages.any(message => message.closes(@window)) { @has_last_period = true }

  // The unit is evidently awake and in touch.
  @note_awake()
  @unanswered.note_message()
  @reconsider(now)
}

fn Unit.note_reply(edit self, asked: Span, pieces: [Summary], now: Moment) {
  unrefined = unrefined_parts(asked, pieces)
  @unanswered.note_reply(asked, is_whole: unrefined.is_empty())
  @exhausted.append(unrefined.filter(part => not was_cut_off(part, asked, @memory(now))))
}

// A unit leaves out a whole piece once its first minute is overwritten, though it still has the
// rest. That's at most one piece of what was asked, so asking for it can't go on for long.
fn was_cut_off(part: Span, asked: Span, memory: Memory) -> Bool {
  surely_kept = memory.oldest() + span.clock_slack_minutes
  piece_size = asked.size().ceil_div(pieces_for(asked))
  is_same_request = part == asked and asked.from >= memory.oldest_in_reach()
  part.from < surely_kept and part.to <= surely_kept + piece_size and not is_same_request
}

// Returns the parts of a span for which a reply has no smaller piece. The unit has overwritten them
// or can't divide them.
fn unrefined_parts(asked: Span, pieces: [Summary]) -> List<Span> {
  finer = pieces.map(piece => piece.span).filter(piece => piece.size() < asked.size())
  span.Cuts.of(finer + [asked]).cells().filter(part => {
    asked.contains(part) and not finer.any(piece => piece.contains(part))
  })
}

fn Unit.reconsider(edit self, now: Moment) {
  @doubts = []
  if not @finding.is_in_doubt() { return }
  relevant = summary.bearing_on(@window, @summaries)
  stakes = doubt.stakes(@finding, @terms.limits, @terms.alarms)
  @doubts = doubt.worth_asking(relevant, stakes, @window, @exhausted, @memory(now))
}

// Whether all of its routine summaries of the window should be in. The last period may end long
// after the window does.
pub fn Unit.has_reported(self, now: Moment) -> Bool {
  claim if result { @summaries.any(told => told.span.to >= @window.to) }

  @has_last_period and doubt.is_fully_reported(@window, span.minute_of(now))
}

// Whether it has useful detail left, or routine summaries to send that may show that it has.
pub fn Unit.may_need_detail(self, now: Moment) -> Bool {
  if @finding.is_conclusive() { return false }
  not @has_reported(now) or doubt.most_pressing(@doubts, @window, @memory(now)) is not none
}

pub fn Unit.state(self, now: Moment, patience: Duration) -> State {
  claim if result is :settled { @finding.verdict is not :unknown }
  claim if result is :contradictory { @finding.is_contradictory }
  claim if result is :out_of_detail { @has_reported(now) }

  if @finding.verdict is not :unknown { return :settled }
  if @finding.is_contradictory { return :contradictory }
  if @unanswered.expects_reply(now, patience) { return @awaiting_state() }

  if doubt.most_pressing(@doubts, @window, @memory(now)) is some(next) {
    @state_wanting(next, now)
  } else if @unanswered.awaited_count() > 0 {
    @awaiting_state()
  } else if @has_reported(now) {
    :out_of_detail
  } else {
    :collecting
  }
}

fn Unit.awaiting_state(self) -> State {
  if @is_oversleeping() { :oversleeping(:awaited) } else { :awaiting_reply }
}

fn Unit.state_wanting(self, next: Span, now: Moment) -> State {
  delay = @delay else return :ready(next)
  match delay {
    :declined(until) if now < until => :declined(next)
    :asleep(until) if now < until => :asleep(next, until)
    :declined(_) | :asleep(_) => :ready(next)
    :oversleeping(until, _) if now < until => :oversleeping(:put_off(next))
    :oversleeping(_, last_tried) => :oversleeping(:due(next, last_tried))
  }
}

pub fn pieces_for(next: Span) -> Pieces { min(next.size(), pieces_per_request) }

// Returns what to ask for now. It doesn't count as asked until it's passed to `charge`.
pub fn Unit.next_request(edit self, now: Moment, patience: Duration) -> Request? {
  claim if result is some(request) { request.unit == @terms.id and @finding.is_in_doubt() }

  @reconsider(now)  // Some of its memory may have been overwritten since it was last heard from.
  next = try @state(now, patience).due()
  Request {
    unit: @terms.id,
    span: next,
    pieces: pieces_for(next),
    at: now,
    replies_heard: @unanswered.replies,
  }
}

pub fn Unit.charge(edit self, request: Request) {
  @pieces_spent += request.pieces
  @unanswered.charge(request)
}

// Takes back a request that was charged, but is known not to have reached the unit.
pub fn Unit.refund(edit self, request: Request) {
  @pieces_spent -= request.pieces
  @unanswered.refund(request)
}

// A unit oversleeps if it's still asleep after a time that it was to wake, whether that's the one
// that's given now or an earlier one.
pub fn Unit.put_off(edit self, delay: Delay, tried_at: Moment) {
  was_due = @is_oversleeping() or (@delay is some(:asleep(earlier)) and earlier <= tried_at)
  @delay = match delay {
    :asleep(until) if was_due or until <= tried_at => Delay.oversleeping(until, tried_at)
    else => delay
  }
}

pub fn Unit.is_oversleeping(self) -> Bool { @delay is some(:oversleeping(_, _)) }

pub fn Unit.note_awake(edit self) { @delay = none }
