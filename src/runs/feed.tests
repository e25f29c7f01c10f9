// What a run does when the feed is down, slow or damaged.
import server/scenarios {
  Behavior, CommandResult, Peers, run_command, set_peer, set_peer_behavior, start_command, wait,
}
import ./fridges { door }
import ./lines { verdicts }
import ./scene { Scene, command }
import ./site { Fridge, Site, day, times }

with scenarios
with Peers = Site.new()

test "a window that's still open is followed to its end, through an outage" {
  Scene { fridges: [Fridge { id: "steady" }], window: (0, day + 720) }.play(() => {
    worker = start_command(command("--poll 20m"))
    wait(1h)
    set_peer("gateway", :status(503))
    wait(11h)
    expect worker.exit_code() is none
    set_peer("gateway", :ok)
    expect worker.wait_for_exit(1h) == 0 and verdicts(worker.stdout()) == ["within_limits"]
    expect worker.stderr().count("will keep trying") == 1
  })
}

test "nothing is requested while the feed can't be read" {
  Scene { fridges: [Fridge { ..door, reads: [(0, 200, 11)] }] }.play(() => {
    worker = start_command(command())
    wait(1s)
    set_peer_behavior("gateway", Behavior { path: "/messages", response: :status(500) })
    wait(1h)
    set_peer_behavior("gateway", Behavior { path: "/messages" })
    expect worker.wait_for_exit(1h) == 1 and Peers.asked.size == 1
  })
}

test "a unit that's already in line isn't asked once the feed can't be read" {
  fridges = List.filled_by(9, i => Fridge { ..door, id: "unit{i}", reply_delays: [1s] })
  Scene { fridges }.play(() => {
    // Eight requests take until 20s, and the ninth waits in line.
    Peers.relay_delay_ms = 20_000
    worker = start_command(command("--poll 5s"))
    wait(1s)
    set_peer_behavior("gateway", Behavior { path: "/messages", response: :status(500) })
    wait(1m)
    expect Peers.asked.size == 8
    set_peer_behavior("gateway", Behavior { path: "/messages" })
    expect worker.wait_for_exit(1h) == 0
  })
}

test "nothing is requested in the middle of catching up with the feed" {
  fridges = List.filled_by(9, i => Fridge { ..door, id: "unit{i}", reply_delays: [1s] })
  Scene { fridges }.play(() => {
    // Eight requests take until 20s, and the ninth waits in line. Their replies take three pages to
    // read, which come at 15s, 25s and 35s.
    Peers.relay_delay_ms = 20_000
    worker = start_command(command("--poll 5s"))
    wait(1s)
    Peers.page_delay_ms = 10_000
    wait(29s)
    expect Peers.asked.size == 8
    expect worker.wait_for_exit(1h) == 0
  })
}

// ## Bytes that aren't UTF-8

const bad_byte: [u8] = [0xFF]

// Returns a message for the whole hour, without its closing brace.
fn steady_hour(id: Str, degrees: Str) -> Text {
  summary = "\{{times(0, 60)},\"low\":{degrees},\"high\":{degrees},\"missing\":0}"
  "\{\"unit\":\"{id}\",\"summaries\":[{summary}]"
}

// Runs a job for a and b, on a page with these messages and then b's, which is too warm.
fn run_on_page(messages: [u8]) -> CommandResult {
  var run = CommandResult {}
  fridges = ["a", "b"].map(id => Fridge { id, reports: [] })
  Scene { fridges, allowance: 0, window: (0, 60) }.play(() => {
    ending = ",{steady_hour("b", "11.5")}" + `}],"next":0,"has_more":false}`
    Peers.first_page = concat([`{"messages":[`, messages, ending])
    run = run_command(command("--wait 2m"))
  })

  run
}

test "a stranger's bad byte doesn't keep the fleet from being heard" {
  stranger = concat([`{"unit":"other-`, bad_byte, `","summaries":[]}`])
  run = run_on_page(concat([steady_hour("a", "5"), "},", stranger]))
  expect run.exit_code == 1 and verdicts(run.stdout) == ["within_limits", "exceeded"]
  expect run.stdout.lines()[1].contains(`"total_minutes":{"least":60,"most":60}`)
}

test "a message with a bad byte is logged and ignored whole" {
  run = run_on_page(concat([steady_hour("a", "5"), `,"note":"`, bad_byte, `"}`]))
  expect run.exit_code == 1 and verdicts(run.stdout) == ["allowance_spent", "exceeded"]
  expect run.stdout.lines()[0].contains(`"total_minutes":{"least":0,"most":60}`)
  expect run.stderr.count("ignoring a message") == 1
}

test "a page that isn't JSON stops the run" {
  run = run_on_page(concat([`{"unit":"a",,{"unit":"other-`, bad_byte, `","summaries":[]}`]))
  expect run.exit_code == 2 and run.stdout == ""
}
