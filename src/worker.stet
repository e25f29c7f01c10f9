// Follows the gateway's feed until every verdict is as certain as it can get.
import tasks
import ./fleet { Fleet }
import ./gateway { Gateway }
import ./report { Report }
import ./unit { Message }
import ./verdict { Finding }

pub data Setup { gateway: Gateway, poll: Duration }

// The feed couldn't be read at the start, which usually means a wrong address.
pub data NoFeed { cause: LogLine }

NoFeed is Shown {
  fn text(self) -> LogLine { "can't read from the gateway: {@cause}" }
}

// If it's canceled, it reports what's known so far.
pub fn run(take all: Fleet, setup: Setup) -> Report {
  listen(edit all, setup)
  report.of(all, Clock.now())
}

fn listen(edit all: Fleet, setup: Setup) {
  var position: Size = 0, has_read = false, is_failing = false
  loop {
    (messages, failure) = catch_up(setup.gateway, all.plan, edit position)
    now = Clock.now()
    for (id, finding) in all.hear(messages, now) { announce(id, finding) }
    if tasks.is_canceled() { return }

    if failure is some(cause) {
      if not has_read { fail NoFeed { cause } }
      if not is_failing {
        Log.line("can't read from the gateway, and will keep trying: {cause}")
      }
    } else if all.is_finished(now) {
      return
    }

    (has_read, is_failing) = (true, failure is not none)
    if now >= all.plan.deadline { return }
    if tasks.sleep(min(setup.poll, all.plan.deadline - now)) is not :woke { return }
  }
}

// Reads to the end of the feed, so that each unit is judged once however much it has said. If that
// fails, it returns the messages that it got, and why it stopped.
fn catch_up(relay: Gateway, plan: fleet.Plan, edit position: Size) -> (List<Message>, LogLine?) {
  var messages = List<Message>()
  loop {
    page = relay.read(plan.window, position) catch e { return (messages, "{e}") }
    messages.append(page.messages)
    position = page.next
    if not page.has_more { return (messages, none) }
  }
}

// The report may be days away, and spoiled vaccine can't wait for it.
fn announce(id: Str, finding: Finding) {
  if finding.is_contradictory {
    Log.line("{id}: unknown, because its summaries contradict each other")
  } else {
    Log.line("{id}: {finding.verdict.name}")
  }
}
