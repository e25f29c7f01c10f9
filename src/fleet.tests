import ./examples { at, knot, told, usual_limits, whole }
import ./shares { share_per_unit }
import ./summary

// Returns the units whose verdicts have changed.
fn Fleet.hear(edit self, messages: [Message], now: Moment) -> List<Text> {
  @receive(messages)
  var changed = List<Text>()
  while @next_case() is some(case) {
    if @take_in(case.judge(), now) is not none { changed.push(case.terms.id) }
  }

  changed
}

const names = "abcdefghijklmno"

fn number_of(request: Request) -> Int { names.find(request.unit[0]) else panic("it has a name") }

// Returns units with these memories, which are named a, b and so on.
fn terms_of(memories: [span.Minutes]) -> List<Terms> {
  List.filled_by(memories.size, i => {
    Terms { id: names[i..i + 1], customer: "clinic", limits: usual_limits, memory: memories[i] }
  })
}

// This is a unit's one routine summary, which leaves its verdict in doubt.
fn routine(id: Str) -> Message { Message { unit: id, summaries: [told(0, 400, 4, 9)] } }

// Returns such units at minute 500, once each has sent that.
fn fleet_of(memories: [span.Minutes], allowance: Size, earlier: [Request] = []) -> Fleet {
  terms = terms_of(memories)
  plan = Plan { window: whole, allowance, patience: 10m, deadline: at(900) }
  var fleet = Fleet.new(plan, terms, earlier, at(500))
  _ = fleet.hear(terms.map(each => routine(each.id)), at(500))
  fleet
}

// Returns the names of the units that are asked at this minute, in order.
fn Fleet.ask_all(edit self, minute: Int) -> Text {
  @line_up(at(minute))
  var asked = ""
  while @next_request(at(minute)) is some(request) { asked.add(request.unit) }
  asked
}

fn Fleet.reply(edit self, id: Str, summaries: [summary.Summary], minute: Int) -> List<Text> {
  @hear([Message { unit: id, summaries, reply_to: whole }], at(minute))
}

const warm = [told(0, 100, 9, 9), told(100, 400, 4, 5)]
const still_doubtful = [told(0, 100, 4, 9), told(100, 400, 4, 5)]

test "the unit whose detail will be overwritten first is asked first" {
  var fleet = fleet_of([3000, 1000, 2000], allowance: 100)
  expect fleet.ask_all(500) == "bca" and fleet.budget.spent == 12
}

test "a thin allowance finishes one unit before it starts the next" {
  var fleet = fleet_of([1000, 2000], allowance: 20)
  expect fleet.ask_all(500) == "a" and fleet.ask_all(501) == ""
  expect fleet.reply("a", warm, 502) == ["a"]
  expect fleet.ask_all(502) == "b"
}

test "units with too little of their shares left for a request don't wait for each other" {
  brief = Span { from: 0, to: 2 }
  earlier = ["a", "b"].flat_map(id => old_requests(id, 1, brief) + old_requests(id, 3))
  var fleet = fleet_of([1000, 2000], allowance: 33, earlier)
  for id in ["a", "b"] {
    for _ in 0..3 { _ = fleet.reply(id, still_doubtful, 500) }
  }

  expect fleet.ask_all(500).size == 1
}

test "what was kept for a unit that's declined goes at once to one that was turned away" {
  var fleet = fleet_of([1000, 2000], allowance: 16, old_requests("b", 1))
  fleet.line_up(at(500))
  request = fleet.next_request(at(500)) else panic("a is in doubt")
  expect request.unit == "a" and fleet.next_request(at(500)) is none

  fleet.refund(request, :declined(at(510)))
  expect fleet.next_request(at(500))?.unit == "b"
}

test "a silent unit gives up its share" {
  var fleet = fleet_of([1000, 2000], allowance: 20)
  expect fleet.ask_all(500) == "a" and fleet.ask_all(510) == "ab"
}

// These are as an older ledger has them, with no count of replies.
fn old_requests(id: Str, count: Int, span: Span = whole) -> List<Request> {
  List.filled(count, Request { unit: id, span, pieces: unit.pieces_for(span), at: at(410) })
}

test "a unit that has wasted its share waits for the others, however large the allowance" {
  var fleet = fleet_of([1000, 2000], allowance: each(35, 36, 1000), old_requests("a", 4))
  expect fleet.ask_all(500) == "b"
  expect fleet.reply("b", warm, 520) == ["b"] and fleet.ask_all(520) == "a"
}

test "in an older ledger, a reply clears the requests up to the one that it answers" {
  count = each(3, 4)
  earlier = old_requests("a", 5) + old_requests("a", count, Span { from: 0, to: 100 })
  var fleet = fleet_of([1000, 2000], allowance: 100, earlier)
  _ = fleet.reply("a", still_doubtful, 500)
  expect fleet.ask_all(500) == if count == 3 { "ab" } else { "b" }
}

test "a short request doesn't let a unit go over its share" {
  earlier = old_requests("a", 3) + old_requests("a", 1, Span { from: 0, to: 3 })
  var fleet = fleet_of([1000, 2000], allowance: 100, earlier)
  expect fleet.ask_all(500) == "b"
}

test "a unit that has wasted its share waits for routine summaries, but not for lost detail" {
  // All that b had is overwritten, and it may owe a reply.
  earlier = old_requests("a", 4) + old_requests("b", each(0, 1))
  var fleet = fleet_of([1000, 10], allowance: 100, earlier)
  expect fleet.ask_all(500) == "a"

  // The same goes for c, but it has yet to report.
  fleet = Fleet.new(fleet.plan, terms_of([1000, 10, 10]), earlier, at(500))
  _ = fleet.hear([routine("a"), routine("b")], at(500))
  expect fleet.ask_all(500) == ""
  _ = fleet.hear([routine("c")], at(501))
  expect fleet.ask_all(501) == "a"
}

test "a unit that turns out to be too intricate isn't asked, and holds nobody back" {
  var fleet = fleet_of([1000, 2000], allowance: 100, old_requests("a", 4))
  fleet.line_up(at(500))
  request = fleet.next_request(at(500)) else panic("b is in doubt")
  tangle = [told(399, 40_000_000, 4, 9, missing: 20_000_000), told(20_000_000, 20_000_001, 5, 5)]
  _ = fleet.hear([Message { unit: "b", summaries: tangle + knot(1000) }], at(500))
  expect request.unit == "b" and not fleet.is_in_doubt("b")

  fleet.refund(request, none)
  expect fleet.ask_all(501) == "a"
  expect fleet.reply("a", warm, 502) == ["a"] and fleet.is_finished(at(502))
}

test "a request that may yet be refunded doesn't count as unanswered" {
  earlier = old_requests("a", 4) + old_requests("b", 3)
  var fleet = fleet_of([1000, 2000], allowance: 100, earlier)
  expect fleet.ask_all(500) == "b" and fleet.ask_all(501) == "" and fleet.ask_all(520) == "ab"
}

test "a unit that's held back is reported as not replying, even if it's asleep too" {
  earlier = old_requests("a", 4) + old_requests("b", 4)
  var fleet = fleet_of([1000, 2000], allowance: 100, earlier)
  fleet.line_up(at(500))
  request = fleet.next_request(at(500)) else panic("neither holds the other back")
  fleet.refund(request, :asleep(at(600)))
  listed = fleet.units.map((_, each) => copy each.terms)
  expect fleet.report(listed, at(501)).text().lines()[0].contains(`"reason":"asleep"`)

  _ = fleet.reply("b", still_doubtful, 501)
  expect fleet.report(listed, at(501)).text().lines()[0].contains(`"reason":"no_reply"`)
}

test "a unit whose next request can't be paid for doesn't keep one that can from its turn" {
  var fleet = fleet_of([1000, 2000], allowance: 7)
  expect fleet.ask_all(500) == "a" and fleet.reply("a", still_doubtful, 500) == []

  // Three pieces are left, and b's verdict turns on two minutes.
  summaries = [told(0, 30, 9, 9), told(32, 400, 4, 5)]
  _ = fleet.hear([Message { unit: "b", summaries }], at(500))
  expect fleet.ask_all(501) == "b"
}

test "a sleeping unit keeps its share only if it's under way and will wake in time" {
  var fleet = fleet_of([1000, 2000], allowance: 20)
  (is_under_way, wakes) = (each(true, false), each(600, 901))
  if is_under_way {
    expect fleet.ask_all(500) == "a" and fleet.reply("a", still_doubtful, 500) == []
  }

  fleet.line_up(at(501))
  request = fleet.next_request(at(501)) else panic("a is in doubt")
  fleet.refund(request, :asleep(at(wakes)))
  expect fleet.ask_all(502) == if is_under_way and wakes == 600 { "" } else { "b" }
}

// Tries the next unit, which is found to be still asleep.
fn Fleet.find_oversleeping(edit self, minute: Int) {
  @line_up(at(minute))
  request = @next_request(at(minute)) else panic("there's a unit to ask")
  @refund(request, :asleep(at(minute - 5)))
}

test "a unit that oversleeps goes last, and has its share again once it takes a request" {
  var fleet = fleet_of([1000, 2000], allowance: 100)
  fleet.find_oversleeping(500)
  expect fleet.ask_all(501) == "ba" and fleet.budget.shares.kept_for("a") == 0
  fleet.note_sent(copy fleet.turns.trials[0])
  expect fleet.budget.shares.kept_for("a") == 12
}

test "trying a unit that oversleeps neither takes a new one's place nor makes another" {
  var fleet = fleet_of([1000, 2000, 3000], allowance: 24)
  fleet.line_up(at(500))
  for wakes in [495, 501, 501] {
    request = fleet.next_request(at(500)) else panic("each gets its turn")
    fleet.refund(request, :asleep(at(wakes)))
  }

  expect fleet.ask_all(500) == "a" and fleet.ask_all(501) == "b"
  fleet.refund(copy fleet.turns.trials[0], :asleep(at(495)))
  expect fleet.next_request(at(501)) is none
}

test "a unit that's settled while it stands in line isn't asked" {
  var fleet = fleet_of([1000], allowance: 100)
  fleet.line_up(at(500))
  _ = fleet.reply("a", warm, 500)
  expect fleet.next_request(at(500)) is none and fleet.is_finished(at(500))
}

test "a unit isn't asked while a message of its own waits to be judged" {
  var fleet = fleet_of([1000, 2000], allowance: 100)
  fleet.line_up(at(500))
  fleet.receive([Message { unit: "a", summaries: warm }])
  expect fleet.next_request(at(500)) is none
  expect not fleet.is_in_doubt("a") and fleet.is_in_doubt("b")
}

test "messages that weren't judged count as not heard, and their senders as stopped early" {
  var fleet = fleet_of([1000, 1000, 1000], allowance: 0)
  fleet.receive(["c", "a"].map(id => Message { unit: id, summaries: warm }))
  _ = fleet.take_in((fleet.next_case() else panic("there are two")).judge(), at(500))
  lines = fleet.report(fleet.units.map((_, each) => copy each.terms), at(500)).text().lines()
  expect lines[0].contains(`"reason":"stopped_early","total_minutes":{"least":1,"most":399}`)
  expect lines[1].contains(`"reason":"allowance_spent"`) and lines[2].contains("exceeded")
}

test "each unit gets its own summaries, however the feed mixes them" {
  var fleet = fleet_of([1000, 1000, 1000], allowance: 100)
  feed = [
    ("b", warm[0]),
    ("stranger", warm[0]),
    ("a", told(0, 1, 9, 9)),
    ("b", warm[1]),
    ("a", told(400, 500, 9, 9)),
  ]
  _ = fleet.hear(feed.map(((id, piece)) => Message { unit: id, summaries: [piece] }), at(500))
  expect fleet.units.map((id, each) => (id, copy each.summaries[1..]))
    == [("a", [told(0, 1, 9, 9), told(400, 500, 9, 9)]), ("b", [warm[0], warm[1]]), ("c", [])]
}

test "earlier runs' requests count against the allowance, and are still awaited" {
  earlier = ["a", "gone"].map(id => Request { unit: id, span: whole, pieces: 4, at: at(499) })
  var fleet = fleet_of([1000], allowance: each(0, 11), earlier)
  expect fleet.budget.spent == 8 and fleet.ask_all(500) == "" and fleet.ask_all(600) == ""

  // What's been paid for may still come.
  expect not fleet.is_finished(at(600))
  _ = fleet.reply("a", still_doubtful, 600)
  expect fleet.is_finished(at(600))
}

test "a request from a job for another window costs allowance, but isn't awaited" {
  earlier = [Request { unit: "a", span: Span { from: 400, to: 450 }, pieces: 4, at: at(499) }]
  var fleet = fleet_of([1000], allowance: 100, earlier)
  expect fleet.ask_all(500) == "a" and fleet.budget.spent == 8
}

// ## One good unit among bad ones

// A `deaf` unit takes requests and never answers them, but is heard from every half hour. An
// `oversleeping` one is always asleep, and should have woken already.
type Fault = silent | deaf | declined | oversleeping
type Faults = List<Fault> where it.size <= 14
type Wake = Int where 500 <= it <= 860
type Spare = Int where 0 <= it < share_per_unit

// Returns memories for so many units, with the most urgent first.
fn by_urgency(count: Size) -> List<span.Minutes> { List.filled_by(count, i => 2000 + i) }

test "a unit that works gets its share, whatever the others do" (
  faults: Faults,
  wakes: Wake,
  spare: Spare,
) {
  // The good unit is the least urgent, and has the last name.
  good = names[faults.size..faults.size + 1]
  allowance = share_per_unit * (1 + faults.count(fault => fault is :silent | :deaf)) + spare
  var fleet = fleet_of(by_urgency(faults.size + 1), allowance)

  // Each reply halves its doubt, so it needs all four requests of its share.
  for minute in 500..900 {
    for i, fault in faults {
      if fault is :deaf and minute % 30 == 0 {
        _ = fleet.hear([Message { unit: names[i..i + 1], summaries: [] }], at(minute))
      }
    }

    fleet.line_up(at(minute))
    while fleet.next_request(at(minute)) is some(request) {
      if faults.get(number_of(request)) is some(fault) {
        match fault {
          :silent | :deaf => {}
          :declined => fleet.refund(request, :declined(at(minute + 10)))
          :oversleeping => fleet.refund(request, :asleep(at(minute - 1)))
        }
      } else if minute < wakes {
        fleet.refund(request, :asleep(at(wakes)))
      } else {
        to = request.span.to / 2
        summaries = [told(0, to, 4, 9), told(to, request.span.to, 4, 5)]
        reply = Message { unit: good, summaries, reply_to: request.span }
        _ = fleet.hear([reply], at(minute))
      }
    }
  }

  expect fleet.units.get(good)?.finding.verdict == :within_limits
}

// ## Against a plain count of what's kept for each unit

type Replies = Int where 1 <= it <= 9
type Lag = Int where 0 <= it <= 14

// It's settled by so many replies. Each takes `lag` minutes, and then it sleeps for `nap`.
data Habit { replies: Replies, lag: Lag, nap: Lag, is_mute: Bool }
type Habits = List<Habit> where it.size <= 6
type Allowance = Int where 0 <= it <= 120

data Account {
  spent: Int = 0,
  replies: Int = 0,
  owed: List<Request> = [],
  wakes: Int = 0,
  is_settled: Bool = false,
}

fn Account.kept(self, now: Moment) -> Int {
  is_under_way = @spent > 0 and not @is_settled and @owed.all(request => now < request.at + 10m)
  if is_under_way { max(16 - @spent, 0) } else { 0 }
}

// Returns the reply to its oldest request, if that's due.
fn Account.reply(edit self, habit: Habit, minute: Int) -> Message? {
  if habit.is_mute or at(minute) < (try @owed.first()).at + 1m * habit.lag { return none }
  Request { unit, span, .. } = copy @owed[0]
  (@owed, @replies, @wakes) = ([], @replies + 1, minute + habit.nap)
  @is_settled = @replies == habit.replies
  rest = if @is_settled { told(0, 100, 9, 9) } else { told(0, span.to - 1, 4, 9) }
  Message { unit, summaries: [rest, told(span.to - 1, span.to, 5, 5)], reply_to: span }
}

test "no request spends what's kept for another, and what's free is used" (
  habits: Habits,
  allowance: Allowance,
) {
  var fleet = fleet_of(by_urgency(habits.size), allowance)
  var accounts = List.filled(habits.size, Account {})
  for minute in 500..850 {
    for i, habit in habits {
      if accounts[i].reply(habit, minute) is some(reply) { _ = fleet.hear([reply], at(minute)) }
    }

    fleet.line_up(at(minute))
    while fleet.next_request(at(minute)) is some(request) {
      i = number_of(request)
      if minute < accounts[i].wakes {
        fleet.refund(request, :asleep(at(accounts[i].wakes)))
        continue
      }

      own = accounts[i].kept(at(minute))
      for_others = accounts.sum(each => each.kept(at(minute))) - own
      left = allowance - accounts.sum(each => each.spent) - request.pieces
      expect left >= if request.pieces <= own { 0 } else { for_others }
      accounts[i].spent += request.pieces
      accounts[i].owed.push(request)
    }
  }

  expect allowance - fleet.budget.spent < 4
    or every i, habit in habits { habit.is_mute or accounts[i].is_settled }
}

// ## Against a plain count of what each unit has left unanswered

type Name = a | b | c
type Rounds = Int where 1 <= it <= 6

type Step =
  | pass(Rounds)
  | reply(Name, is_to_oldest: Bool)
  | repeat_reply(Name)
  | routine(Name)
  | doze_or_wake(Name)
  | settle(Name)
  | restart

type Steps = List<Step> where it.size <= 20

data Model {
  ignored: Int = 0,  // the pieces that it's been asked for since it last answered
  owed: List<Span> = [],
  last_reply: Message? = none,
  is_asleep: Bool = false,
  is_settled: Bool = false,
}

// Returns what the unit sends. Its replies always leave more to ask.
fn Model.act(edit self, id: Str, step: Step) -> Message? {
  match step {
    :reply(_, is_to_oldest) if not @owed.is_empty() => {
      asked = @owed.remove(if is_to_oldest { 0 } else { @owed.size - 1 })
      summaries = [told(asked.from, asked.to - 1, 4, 9), told(asked.to - 1, asked.to, 5, 5)]
      (@ignored, @last_reply) = (0, Message { unit: id, summaries, reply_to: asked })
      @last_reply
    }
    :repeat_reply(_) if @last_reply?.reply_to is some(asked) and not @owed.has(asked) => @last_reply
    :routine(_) => routine(id)
    :settle(_) => {
      @is_settled = true
      Message { unit: id, summaries: [told(200, 300, 9, 9)] }
    }
    :doze_or_wake(_) => {
      @is_asleep = not @is_asleep
      none
    }
    else => none
  }
}

// With the shorter memory, each request is for a different span, since its start is overwritten.
test "a unit is asked beyond its share just when no other could use the allowance" (
  steps: Steps,
  is_forgetful: Bool,
) {
  memory = if is_forgetful { 500 } else { 5000 }
  terms = terms_of([memory, memory, memory])

  // Every reply is overdue by the next round.
  plan = Plan { window: whole, allowance: 10_000, patience: 1us, deadline: at(900) }
  var feed = terms.map(each => routine(each.id))
  var fleet = Fleet.new(plan, terms, [], at(500)), paid = List<Request>(), minute = 500
  var models = List.filled(3, Model {})
  _ = fleet.hear(feed, at(minute))

  for step in steps + [Step.pass(6)] {
    match step {
      :pass(rounds) => for _ in 0..rounds {
        minute += 1
        is_needed = models.any(each => not each.is_settled and each.ignored < 16)
        due = Name.all.filter(name => {
          not models[Int(name)].is_settled and (models[Int(name)].ignored < 16 or not is_needed)
        })

        // A message with nothing in it keeps the wait for a reply from doubling.
        _ = fleet.hear(terms.map(each => Message { unit: each.id, summaries: [] }), at(minute))
        var asked = List<Name>()
        fleet.line_up(at(minute))
        while fleet.next_request(at(minute)) is some(request) {
          name = Name.from_name(request.unit) else panic("it's one of the three")
          asked.push(name)
          edit model = models[Int(name)]
          if model.is_asleep {
            fleet.refund(request, :asleep(at(minute + 1)))
          } else {
            model.ignored += request.pieces
            model.owed.push(request.span)
            paid.push(request)
          }
        }

        expect asked.sorted_by(name => Int(name)) == due
      }
      :restart => {
        fleet = Fleet.new(plan, terms, paid, at(minute))
        _ = fleet.hear(feed, at(minute))
      }
      :reply(name, _)
          | :repeat_reply(name)
          | :routine(name)
          | :doze_or_wake(name)
          | :settle(name) => {
        message = models[Int(name)].act(name.name, step) else continue
        _ = fleet.hear([message], at(minute))
        feed.push(message)
      }
    }
  }
}
