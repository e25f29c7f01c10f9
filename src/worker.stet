// Runs the tasks that share the fleet. One follows the gateway's feed and lines up the units, and
// several others send their requests, so a slow call holds up neither the feed nor the other units.
import cores
import tasks
import ./fleet { Fleet, Plan }
import ./gateway { Gateway }
import ./ledger { Ledger }
import ./report { Report }
import ./unit { Delay, Message, Request, Terms }
import ./verdict { Finding }

const senders = 8

// How long units are still judged after a signal. The report needs some of the 10 seconds too.
const last_judging = 2s

// Each of these runs without a pause, so two senders can't both spend the last of the allowance.
shared port Units = Fleet {
  receive,
  next_case,
  take_in,
  note_unread,
  line_up,
  clear_line,
  next_request,
  is_in_doubt,
  note_sent,
  refund,
  is_finished,
  report,
}

const lined_up = tasks.Notify.new()

pub data Setup { gateway: Gateway, ledger: Ledger, poll: Duration }

// The feed couldn't be read at the start, which usually means a wrong address.
pub data NoFeed { cause: LogLine }

NoFeed is Shown {
  fn text(self) -> LogLine { "can't read from the gateway: {@cause}" }
}

// Runs until every verdict is as certain as it can get, or until the deadline. If it's canceled, it
// reports what's known so far.
pub fn run(take all: Fleet, listed: [Terms], setup: Setup) -> Report {
  proved require listed == all.roster
  claim if succeeds { result.lists(listed) }

  plan = all.plan
  with Units = take all {
    _ = tasks.all(
      () => {
        listen(setup, plan)
        tasks.cancel_siblings()
      },
      () => tasks.each_index(senders, _ => send_requests(setup, plan)),
    ) catch e {
      // A signal cuts off a wait for the ledger, which mustn't cost the report.
      if not tasks.is_canceled() { fail e }
      Log.line("while stopping: {e}")
    }

    Units.report(listed, Clock.now())
  }
}

// How the poll before this one went.
type LastPoll = none_yet | succeeded | failed

// Why a poll didn't reach the end of the feed, and whether a page had said that there was more.
data ReadFailure { cause: LogLine, is_between_pages: Bool }

// Whether the fleet is known to lack some of the feed. A later poll that got no page leaves it as
// up to date as a signal between two polls would, so its units keep their reasons in the report.
fn ReadFailure.leaves_unread(self, last_poll: LastPoll) -> Bool {
  @is_between_pages or last_poll is :none_yet
}

fn listen(setup: Setup, plan: Plan) {
  // The fleet receives all that's read from the feed, and nothing else.
  claim before Units.receive(heard) { last catch_up returned (got, _) and got == heard }
  claim before catch_up(_, _, _) { Units.receive.calls.size == catch_up.calls.size }
  claim if succeeds { Units.receive.calls.size == catch_up.calls.size }

  // Unless it's canceled, all of that is judged before anyone is lined up, and before the report.
  claim after Units.receive returned _ { judge_all called }
  claim before Units.line_up(_) { last judge_all returned true }

  var position: Size = 0, last_poll = LastPoll.none_yet
  loop {
    (messages, failure) = catch_up(setup.gateway, plan, edit position)
    now = Clock.now()
    Units.receive(messages)
    if not judge_all(now) {
      // A signal has come, and may be what cut the reading short.
      if failure is some(failed) and failed.leaves_unread(last_poll) { Units.note_unread() }
      _ = tasks.uncanceled(last_judging, () => judge_all(now))
      return
    }

    if failure is some(ReadFailure { cause, .. }) {
      match last_poll {
        :none_yet => fail NoFeed { cause }
        :succeeded => Log.line("can't read from the gateway, and will keep trying: {cause}")
        :failed => {}
      }

      // Nobody is lined up, since what we couldn't read may settle their verdicts.
      if now >= plan.deadline { return }
      last_poll = :failed
    } else {
      if now >= plan.deadline or Units.is_finished(now) { return }
      Units.line_up(now)
      lined_up.wake_all()
      last_poll = :succeeded
    }

    if tasks.sleep(min(setup.poll, plan.deadline - now)) is not :woke { return }
  }
}

// Reads to the end of the feed, so that each unit is judged once however much it has said. If that
// fails, it returns the messages that it got, and why it stopped.
fn catch_up(relay: Gateway, plan: Plan, edit position: Size) -> (List<Message>, ReadFailure?) {
  claim result.0 == Gateway.read.calls.flat_map(call => call.result?.messages else [])

  claim (last Gateway.read returned page and position == page.next) or result.1 is not none

  // Each page is read from where the one before it ended.
  claim before Gateway.read(_, _, after) {
    (last Gateway.read returned page and after == page.next)
      or (not Gateway.read called and after == old position)
  }

  var messages = List<Message>(), is_between_pages = false
  loop {
    page = relay.read(plan.window, position) catch e {
      return (messages, ReadFailure { cause: "{e}", is_between_pages })
    }

    messages.append(page.messages)
    position = page.next
    if not page.has_more { return (messages, none) }
    is_between_pages = true
    Units.clear_line()  // What's been read so far may settle their verdicts.
  }
}

// Returns false if it's canceled. One unit can take longer than a signal may wait, so each is
// judged on another thread, whose work is dropped at once.
fn judge_all(now: Moment) -> Bool {
  claim if result { last Units.next_case returned none }

  while Units.next_case() is some(case) {
    judged = cores.compute(() => case.judge()) else return false
    if Units.take_in(judged, now) is some(finding) { announce(case.terms.id, finding) }
  }

  not tasks.is_canceled()
}

// The report may be days away, and spoiled vaccine can't wait for it.
fn announce(id: Str, finding: Finding) {
  if finding.is_contradictory {
    link: LogLine = if finding.verdict is :unknown { "because" } else { "though" }
    Log.line("{id}: {finding.verdict.name}, {link} its summaries contradict each other")
  } else {
    var line: LogLine = "{id}: {finding.verdict.name}"
    for each in finding.alarms {
      if each.verdict is :exceeded { line.add(", alarm {each.name}") }
    }

    Log.line(line)
  }
}

fn send_requests(setup: Setup, plan: Plan) {
  // Each request that's sent was taken from the allowance, and is sent once.
  claim before send(request, _, _) { last Units.next_request returned taken and taken == request }
  claim before send(_, _, _) {
    after send returned _ { Units.next_request called }
  }

  while lined_up.wait_for_item(() => Units.next_request(Clock.now())) is :ok(request) {
    send(request, setup, plan)
  }
}

fn send(request: Request, setup: Setup, plan: Plan) {
  claim Gateway.ask.calls.size <= 1
  claim before Gateway.ask(_, sent) { sent == request }
  claim Ledger.refund.calls.size <= 1 and Units.refund.calls.size <= 1
  claim before Ledger.refund(_, refunded) {
    refunded == request
      and (not Gateway.ask called
        or any Gateway.ask(_, _) returned outcome { outcome is :asleep(_) | :declined(_) })
  }

  claim before Gateway.ask(_, _) { not Ledger.refund called }

  // A verdict may be settled while the ledger is written, so it's looked at again afterward.
  claim before Units.is_in_doubt(_) { Ledger.charge returned _ }
  claim before Gateway.ask(_, _) {
    last Units.is_in_doubt(id) returned true and id == request.unit
  }

  // Allowance is never free to spend again while the ledger still has it as spent.
  claim before Units.refund(refunded, _) { Ledger.refund(request: refunded) returned _ }

  setup.ledger.charge(request)
  if not Units.is_in_doubt(request.unit) {
    setup.ledger.refund(request)
    return Units.refund(request, none)
  }

  delay = match setup.gateway.ask(request) {
    :accepted => return Units.note_sent(request)
    :unconfirmed(cause) => {
      // It may have reached the unit, so it stays paid for, and its reply is awaited. But one that
      // the end of the run cut off is no sign that the unit woke.
      if not tasks.is_canceled() { Units.note_sent(request) }
      return Log.line("{request.unit}: a request wasn't confirmed: {cause}")
    }
    :asleep(until) => Delay.asleep(until)
    :declined(cause) => {
      Log.line("{request.unit}: a request was declined: {cause}")
      Delay.declined(Clock.now() + plan.patience)
    }
  }

  setup.ledger.refund(request)
  Units.refund(request, delay)
}
