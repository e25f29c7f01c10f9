import random
import ./examples {
  Point, at, freeze, fridge, heat, knot, length, short, spans_of, summarize, told, unlimited,
  usual_limits, whole,
}
import ./histories {
  Drawn, History, all_kept, bounds_of, exposures_allowed, exposures_beyond, tight_limits,
}

const patience = 10m

// Returns a unit that has said nothing by the minute `now`.
fn new_unit(
  memory: Minutes,
  window: Span = short,
  now: Int = 100,
  limits: Limits = usual_limits,
  alarms: List<Alarm> = [],
) -> Unit {
  Unit.new(Terms { id: "a", customer: "clinic", limits, memory, alarms }, window, at(now))
}

fn Unit.hear(edit self, messages: [Message], now: Moment) {
  @take_in(messages, @case_with(messages).judge(), now)
}

fn Unit.say(edit self, summaries: [Summary], minute: Int, reply_to: Span? = none) {
  @hear([Message { unit: "a", summaries, reply_to }], at(minute))
}

// Returns a unit whose one period may have been out of range for almost all of its 400 minutes.
fn doubtful_unit() -> Unit {
  var unit = new_unit(memory: 10_000, window: whole, now: 500)
  unit.say([told(0, 400, 4, 9)], 500)
  unit
}

fn Unit.ask(edit self, minute: Int) -> Request? {
  request = try @next_request(at(minute), patience)
  @charge(request)
  request
}

fn Unit.reply(edit self, summaries: [Summary], minute: Int) { @say(summaries, minute, whole) }

test "a unit is asked one thing at a time, and again at longer and longer intervals" {
  var unit = doubtful_unit()
  var asked_at = List<Int>()
  for minute in 500..700 {
    if unit.ask(minute) is not none { asked_at.push(minute) }
  }

  expect asked_at == [500, 510, 530, 570, 650]
  expect unit.pieces_spent == 20
}

test "a reply leads straight to the next request" {
  var unit = doubtful_unit()
  expect unit.ask(500)
    == Request { unit: "a", span: whole, pieces: 4, at: at(500), replies_heard: 0 }
  unit.reply([told(0, 100, 4, 9), told(100, 400, 4, 5)], 501)
  expect unit.ask(501)?.span == Span { from: 0, to: 100 }
}

test "a late reply settles the verdict, and its twin changes nothing" {
  var unit = doubtful_unit()
  expect unit.ask(500) is not none and unit.ask(510) is not none
  for minute in [515, 516] {
    unit.reply([told(0, 100, 9, 9), told(100, 400, 4, 5)], minute)
    expect unit.finding.exposure.total == span.Bounds { least: 100, most: 100 }
    expect unit.state(at(minute), patience) == :settled
  }

  expect unit.ask(600) is none
}

test "a span that was asked for twice is still awaited only if its reply left something out" {
  var unit = doubtful_unit()
  expect unit.ask(500) is not none and unit.ask(510) is not none
  is_whole = each(true, false)
  unit.reply([told(0, 100, 4, 9), told(100, 400, 4, 5)][Int(not is_whole)..], 511)
  expect unit.unanswered.awaited_count() == if is_whole { 0 } else { 1 }
}

test "a sleeping unit costs nothing, and is asked when it wakes" {
  var unit = doubtful_unit()
  unit.refund(unit.ask(500) else panic("it's in doubt"))
  unit.put_off(:asleep(at(560)), at(500))
  expect unit.pieces_spent == 0 and unit.ask(559) is none and unit.ask(560) is not none
}

test "a unit that reports while it should be asleep is asked at once" {
  var unit = doubtful_unit()
  unit.put_off(:asleep(at(560)), at(500))
  unit.say([told(400, 510, 4, 5)], 510)
  expect unit.ask(510) is not none
}

test "a reply with nothing finer isn't bought twice" {
  var unit = doubtful_unit()
  _ = unit.ask(500)
  unit.reply(if each(true, false) { [] } else { [told(0, 400, 4, 9)] }, 501)
  expect unit.state(at(501), patience) == :out_of_detail and unit.ask(600) is none
}

test "the pieces that a reply leaves out stay in doubt, and aren't asked for again" {
  var unit = doubtful_unit()
  _ = unit.ask(500)
  unit.reply([told(100, 400, 4, 5)], 501)
  expect unit.finding.exposure.total == span.Bounds { least: 1, most: 100 }
  expect unit.state(at(501), patience) == :out_of_detail
}

test "the rest of a piece is asked for if it was left out because its start was overwritten" {
  // The unit keeps 10,000 minutes, so the first three were gone when it got to the request.
  var unit = doubtful_unit()
  expect unit.ask(9998)?.span == whole
  unit.reply([told(100, 400, 4, 5)], 10_003)
  expect unit.ask(10_003)?.span == Span { from: 5, to: 100 }
}

test "the rest of a piece is asked for if its start was overwritten by the unit's clock, not ours" {
  var unit = doubtful_unit()
  expect unit.ask(9998)?.span == whole
  unit.reply([told(100, 400, 4, 5)], 9998)
  expect unit.ask(9998)?.span == Span { from: 0, to: 100 }
}

test "an empty reply at the edge of a unit's memory never leads to the same request again" {
  asked = Span { from: 395, to: 400 }
  expect not was_cut_off(asked, asked, Memory { now: 493, size: 100 })
  expect was_cut_off(asked, asked, Memory { now: 494, size: 100 })
}

test "a unit that keeps less than the job says isn't asked over and over" {
  var unit = doubtful_unit()
  _ = unit.ask(9998)
  unit.reply(if each(true, false) { [] } else { [told(200, 400, 4, 5)] }, 10_003)
  expect unit.ask(10_003) is none
}

test "a unit that has contradicted itself isn't asked again" {
  var unit = doubtful_unit()
  unit.reply([told(0, 200, 4, 5), told(200, 400, 4, 5)], 501)
  expect unit.state(at(501), patience) == :contradictory and unit.ask(501) is none
}

// ## Against every history

// `keeps` says which of a request's pieces the reply has. A request that's never answered is made
// again, by when more of the unit's memory is gone.
type Event = reply(keeps: [Bool; 4]) | late_reply | routine(Point, Point) | silence
type Events = List<Event> where it.size <= 8

fn pieces_of(request: Request) -> List<Span> {
  Span { from, to } = request.span
  cut_at = List.filled_by(request.pieces + 1, i => from + (to - from) * i / request.pieces)
  List.filled_by(request.pieces, i => Span { from: cut_at[i], to: cut_at[i + 1] })
}

test "detail is requested only while some history passes and another fails" (
  history: History,
  events: Events,
  total: Point,
  continuous: Point,
  edges: (Point, Point)?,
) {
  window = edges.map(ends => spans_of([ends]).first() else short) else short
  limits = Limits { safe: fridge, total, continuous }
  var unit = new_unit(memory: 105, window: window, limits: limits)
  var said: List<Summary> = [history.summary(short)], unanswered = List<Request>()
  unit.say(said, 100)

  for turn, event in events {
    now = at(100 + turn)
    if unit.next_request(now, 1s) is some(request) {
      passes = exposures_allowed(said, window)
        .map(((in_all, in_a_row)) => { in_all <= total and in_a_row <= continuous })

      expect passes.has(true) and passes.has(false)
      unit.charge(request)
      unanswered.push(request)
    }

    var spans = List<Span>(), reply_to: Span? = none
    match event {
      :reply(keeps) => if unanswered.pop() is some(request) {
        for i, piece in pieces_of(request) {
          if keeps[i] { spans.push(piece) }
        }

        reply_to = request.span
      }
      :late_reply => if not unanswered.is_empty() {
        request = unanswered.remove(0)
        (spans, reply_to) = (pieces_of(request), request.span)
      }
      :routine(a, b) => spans = spans_of([(a, b)])
      :silence => continue
    }

    summaries = spans.map(span => history.summary(span))
    unit.say(summaries, 100 + turn, reply_to)
    said += summaries
  }
}

test "with any alarms, detail is requested only while some history passes and another fails" (
  history: History,
  ends: List<(Point, Point)>,
  drawn: Drawn,
) {
  var said = (spans_of(ends.first_items(3)) + [short]).map(span => history.summary(span))
  ranges = drawn.map(each => each.0.range)
  watched = tight_limits(drawn, exposures_beyond(ranges, said, short))
  alarms = watched.map(limits => Alarm { name: "any", limits })
  var unit = new_unit(memory: 1000, limits: unlimited, alarms: alarms)
  unit.say(said, 100)

  while unit.ask(100) is some(request) {
    passes = exposures_beyond(ranges, said, short).map(exposures => all_kept(watched, exposures))
    expect passes.has(true) and passes.has(false) and unit.ask(100) is none

    summaries = pieces_of(request).map(span => history.summary(span))
    unit.say(summaries, 100, request.span)
    said += summaries
  }

  expect unit.finding.is_conclusive() or said.any(each => each.missing > 0)
}

// These reach a minute into a short history, and allow anything there. They leave too many ways for
// any search to try.
const tangle = [
  told(length - 1, 40_000_000, -2, 12, missing: 20_000_000),
  told(20_000_000, 20_000_001, 5, 5),
]

test "however hard the summaries are to search, a certain verdict isn't asked about or lost" (
  history: History,
  ends: List<(Point, Point)>,
  is_tangled_later: Bool,
) {
  said = (spans_of(ends.first_items(4)) + [short]).map(span => history.summary(span))
  allowed = exposures_allowed(said, short)
  for total in 0..=length {
    for continuous in 0..=total {
      var unit = new_unit(memory: 105, limits: Limits { safe: fridge, total, continuous })
      if is_tangled_later { unit.say(said, 100) }
      was = copy unit.finding.verdict
      unit.say(said + tangle, 100)

      passes = allowed.map(((in_all, in_a_row)) => { in_all <= total and in_a_row <= continuous })
      expect unit.ask(100) is none or (passes.has(true) and passes.has(false))
      expect was is :unknown or unit.finding.verdict == was
    }
  }
}

test "a unit that's too intricate is judged afresh when it's heard from" {
  var unit = new_unit(memory: 105, limits: Limits { safe: fridge, total: 3, continuous: 2 })
  unit.say(tangle + knot(1000), 100)
  expect unit.finding.is_too_intricate and unit.ask(100) is none
  expect unit.state(at(100), patience) is :out_of_detail and not unit.may_need_detail(at(100))

  unit.say([told(0, 4, 9, 9)], 101)
  expect unit.finding.verdict is :exceeded
}

test "summaries still vouch for a unit that's too intricate, or whose verdict is kept from before" {
  // Only a search shows that the last four minutes can't all be missing.
  settling = [told(0, length, 5, 5, missing: 4), told(1, 4, 5, 5, missing: 2), told(4, 5, 5, 5)]
  var unit = new_unit(memory: 105, limits: Limits { safe: fridge, total: 9, continuous: 3 })
  is_settled_first = each(false, true)
  if is_settled_first { unit.say(settling, 100) }
  unit.say(settling[..] + tangle + [told(0, 1, 5, 5)], 100)

  expect alarm.judge(unit.summaries, unit.terms.limits, [], short).is_too_intricate
  expect unit.finding.is_conclusive() == is_settled_first and unit.safe_until(fridge) == 1
}

test "a known contradiction keeps safe_until at the start, however intricate the summaries get" {
  var unit = new_unit(memory: 105, limits: Limits { safe: fridge, total: 3, continuous: 2 })

  // The pieces leave one minute for both of their period's extremes. That's after the tangle, so a
  // search gives up before it gets there.
  end = tangle[0].span.to
  lies = [told(end - 1, end + 7, 3, 7), told(end - 1, end + 2, 4, 5), told(end + 3, end + 7, 4, 5)]
  unit.say([told(0, 4, 5, 5), tangle[0]], 100)
  expect unit.safe_until(fridge) == 4

  for summaries in [lies[..], tangle[1..]] {
    unit.say(summaries, 100)
    expect unit.finding.is_contradictory and unit.safe_until(fridge) == 0
  }

  expect alarm.judge(unit.summaries, unit.terms.limits, [], short).is_too_intricate
}

test "a unit's bounds are exact for all that it has said, in the window or not" (
  history: History,
  ends: List<(Point, Point)>,
  edges: (Point, Point),
) {
  window = spans_of([edges]).first() else short
  limits = Limits { safe: fridge, total: 3, continuous: 2 }
  var unit = new_unit(memory: 0, window: window, limits: limits)
  said = spans_of(ends.first_items(5)).map(span => history.summary(span))
  for each in said { unit.say([each], 100) }

  (total, run) = (unit.finding.exposure.total, unit.finding.exposure.continuous)
  expect bounds_of(exposures_allowed(said, window))
    == (total.least, total.most, run.least, run.most)
}

// What becomes of a request. A reply that's late is held back until after the unit is given up on.
type Fate = answered | late | refused
type Fates = List<Fate> where it.size <= 6

test "a unit isn't given up on while a reply that would settle it is on its way" (
  history: History,
  fates: Fates,
  total: Point,
  continuous: Point,
) {
  var unit = new_unit(memory: 102, limits: Limits { safe: fridge, total, continuous })
  unit.say([history.summary(short)], 100)

  var on_the_way = List<Message>()
  for turn, fate in fates {
    now = at(100 + turn)
    request = unit.next_request(now, 1s) else continue
    unit.charge(request)
    summaries = pieces_of(request).map(span => history.summary(span))
    reply = Message { unit: "a", summaries, reply_to: request.span }
    match fate {
      :answered => unit.hear([reply], now)
      :late => on_the_way.push(reply)
      :refused => unit.refund(request)
    }
  }

  // By now its memory is all overwritten.
  if unit.state(at(200), 1s) is :out_of_detail {
    unit.hear(on_the_way, at(200))
    expect unit.finding.verdict is :unknown
  }
}

// ## Against what's still in memory

type Start = Int where 0 <= it < 400
type Length = Int where 1 <= it <= 60
type Lag = Int where 0 <= it <= 30
type ClockLead = Int where 0 <= it <= 5

fn summary_of(span: Span, warm: Span) -> Summary {
  low: summary.Celsius = if warm.contains(span) { 9 } else { 5 }
  told(span.from, span.to, low, if warm.overlap(span) is none { 5 } else { 9 })
}

// The unit takes `lag` minutes to get to each request, and its clock is `lead` minutes ahead.
fn expect_best_verdict(start: Start, size: Length, lag: Lag, lead: ClockLead) {
  warm = Span { from: start, to: min(start + size, 400) }
  var unit = new_unit(memory: 500, window: whole, now: 500)
  unit.say([summary_of(whole, warm)], 500)

  var now = 500
  while unit.ask(now) is some(request) {
    now += lag
    kept = pieces_of(request).filter(piece => piece.from >= now + lead - 500)
    summaries = kept.map(piece => summary_of(piece, warm))
    unit.say(summaries, now, request.span)
    expect unit.pieces_spent <= 100
  }

  // A request takes two minutes to arrive.
  var everything = copy unit.summaries
  for from in now + max(lead, 2) - 500..400 {
    everything.push(summary_of(Span { from, to: from + 1 }, warm))
  }

  expect unit.finding.verdict == verdict.judge(everything, usual_limits, whole).verdict
}

test "however slow a unit is, it's out of detail only if what it still has wouldn't settle it" (
  start: Start,
  size: Length,
  lag: Lag,
  lead: ClockLead,
) {
  expect_best_verdict(start, size, lag, lead)
}

test "a unit gets its best verdict though a whole reply is lost to its lag and its clock together" {
  expect_best_verdict(0, 1, 8, 5)
}

// ## Units that are seldom awake

const four_days = Span { from: 0, to: 4 * 1440 }

type Onset = Int where 0 <= it <= 5500
type Spell = Int where 31 <= it <= 260
type Early = Int where 0 <= it <= 1380
type Spare = Int where 0 <= it <= 1500

test "a unit that wakes at least once a day never loses an excursion that it has reported" (
  start: Onset,
  size: Spell,
  early: Early,
  spare: Spare,
) {
  // Each time, it reports on its sleep and stays awake for an hour. It remembers at least that
  // much.
  interval = 1440 - early
  warm = Span { from: start, to: start + size }
  var unit = new_unit(memory: interval + 60 + spare, window: four_days, now: 0)
  for wakes in interval..four_days.to + 2 * interval by interval {
    period = summary_of(Span { from: wakes - interval, to: wakes }, warm)
    unit.say([period], wakes)
    for now in wakes..wakes + 60 {
      if unit.state(at(now), patience) is not :ready(_) { continue }
      request = unit.ask(now) else continue
      summaries = pieces_of(request).map(piece => summary_of(piece, warm))
      unit.say(summaries, now, request.span)
    }
  }

  expect unit.finding.verdict == :exceeded
}

// ## Gaps that several summaries overlap

const one_day = Span { from: 0, to: 1440 }

fn draw_span(edit rng: random.Rng, least: Int, most: Int) -> Span {
  size = least + rng.below(most - least + 1)
  from = rng.below(one_day.to - size + 1)
  Span { from, to: from + size }
}

// Returns a day's readings, which are too warm for over half an hour and have one gap.
fn draw_spoiled_day(edit rng: random.Rng, is_noisy: Bool) -> List<summary.Celsius?> {
  var readings = List<summary.Celsius?>.filled(one_day.to, 5)
  if is_noisy {
    for edit reading in readings { reading = summary.Celsius.units(400 + 10 * rng.below(20)) }
  }

  for (least, most, degrees) in [(30, 180, none), (31, 200, some(summary.Celsius.units(1150)))] {
    Span { from, to } = draw_span(edit rng, least, most)
    for edit reading in readings[from..to] { reading = degrees }
  }

  readings
}

// Returns a spoiled unit that has sent some more summaries, once it has answered every request.
fn follow_spoiled_day(seed: Int, more: Int, is_noisy: Bool, has_alarms: Bool) -> Unit {
  var rng = random.new(seed)
  readings = draw_spoiled_day(edit rng, is_noisy)
  var spans: List<Span> = [Span { from: 0, to: 720 }, Span { from: 720, to: 1440 }]
  for _ in 0..more { spans.push(draw_span(edit rng, 30, 900)) }

  brief_heat = Alarm { ..heat, limits: Limits { ..heat.limits, continuous: 45 } }
  alarms: List<Alarm> = if has_alarms { [freeze, brief_heat] } else { [] }
  var unit = new_unit(memory: 10_000, window: one_day, now: 1500, alarms: alarms)
  var reply_to: Span? = none
  loop {
    summaries = spans.map(span => summarize(readings, span))
    unit.say(summaries, 1500, reply_to)
    request = unit.ask(1500) else return unit
    (spans, reply_to) = (pieces_of(request), request.span)
  }
}

type Few = Int where 3 <= it <= 5

test "a spoiled unit is found out, wherever its gap and a few more summaries fall" (
  seed: Int,
  more: Few,
  is_noisy: Bool,
  has_alarms: Bool,
) {
  expect follow_spoiled_day(seed, more, is_noisy, has_alarms).finding.verdict == :exceeded
}
