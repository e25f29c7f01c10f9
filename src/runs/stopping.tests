// Runs that can't start, are stopped, fail or are resumed.
import server/scenarios {
  Peers, run_command, set_disk_fault, set_peer, start_command, wait, write_file,
}
import ./fridges { door, outage }
import ./lines { verdicts }
import ./scene { Scene, command }
import ./site { Fridge, Site, day, nap }

with scenarios
with Peers = Site.new()

test "a run that can't start reports nothing, and exits with 2" {
  Scene { fridges: [Fridge { id: "steady" }] }.play(() => {
    (arguments, complaint): (Text, Str) = match each(0..5) {
      0 => (command().replace("job.json", "lost.json"), "no such file")
      1 => (command("--patience 0s"), "must be more than 0s")
      2 => (command().replace("http", "ftp"), "must be an http or https URL")
      3 => {
        write_file("job.json", "[]")
        (command(), "job.json")
      }
      else => {
        usual = command()
        set_peer("gateway", :down)
        (usual, "can't read from the gateway")
      }
    }

    run = run_command(arguments)
    expect run.exit_code == 2 and run.stdout == "" and run.stderr.contains(complaint)
  })
}

test "a signal brings the report forward" {
  Scene { fridges: [Fridge { id: "steady" }], window: (0, 2 * day) }.play(() => {
    worker = start_command(command())
    wait(5m)
    worker.signal(:term)
    expect worker.wait_for_exit(1m) == 143 and verdicts(worker.stdout()) == ["stopped_early"]
  })
}

test "a signal while the feed is read keeps the verdicts so far, and the rest are stopped early" {
  fridges = [Fridge { id: "broken", reads: [(0, 720, 11)] }, Fridge { id: "a" }, Fridge { id: "b" }]
  pages = each(0, 1)
  Scene { fridges, allowance: 0 }.play(() => {
    Peers.page_delay_ms = 10_000
    worker = start_command(command())
    wait(5s + 10s * pages)
    worker.signal(:int)
    expect worker.wait_for_exit(10s) == 130
    expect verdicts(worker.stdout())
      == [if pages == 1 { "exceeded" } else { "stopped_early" }, "stopped_early", "stopped_early"]
  })
}

test "a signal in a later poll stops units early only if a page has said that there's more" {
  pages = each(0, 1)
  fridges = [Fridge { ..door, memory: 2000 }]
  Scene { fridges, allowance: 0, window: (0, 2 * day) }.play(() => {
    worker = start_command(command())
    wait(1s)
    Peers.page_delay_ms = 10_000
    for _ in 0..4 { Peers.report(door, 720, day) }
    wait(64s + 10s * pages)
    worker.signal(:int)
    expect worker.wait_for_exit(10s) == 130
    expect verdicts(worker.stdout())
      == [if pages == 1 { "stopped_early" } else { "allowance_spent" }]
  })
}

test "a second run pays for nothing twice, and goes on if the allowance is raised" {
  Scene { fridges: [door], allowance: 8 }.play(() => {
    first = run_command(command())
    expect verdicts(first.stdout) == ["allowance_spent"]
    expect run_command(command()) == first and Peers.pieces_sent == 8

    Scene { fridges: [door], allowance: 12 }.rewrite_job()
    expect verdicts(run_command(command()).stdout) == ["within_limits"] and Peers.pieces_sent == 12
  })
}

test "a reply that comes after one run has ended is used by the next" {
  Scene { fridges: [Fridge { ..door, reads: [(0, 200, 11)], reply_delays: [8m] }] }.play(() => {
    expect verdicts(run_command(command("--wait 2m")).stdout) == ["no_reply"]
    expect verdicts(run_command(command()).stdout) == ["exceeded"] and Peers.asked.size == 1
  })
}

test "two workers can't share a ledger" {
  Scene { fridges: [door] }.play(() => {
    first = start_command(command())
    wait(1s)
    second = run_command(command())
    expect second.exit_code == 2 and second.stderr.contains("another worker")
    expect first.wait_for_exit(1h) == 0 and Peers.pieces_sent == 12
  })
}

test "a request that can't be recorded isn't sent" {
  Scene { fridges: [door] }.play(() => {
    worker = start_command(command())
    wait(1s)
    set_disk_fault(:full)
    expect worker.wait_for_exit(1h) == 2 and Peers.asked.size == 1
  })
}

test "whatever fails, the allowance holds and the verdicts can still be reached" {
  fridges = [
    Fridge { ..door, naps: [nap(day, day + 62)] },
    Fridge { ..outage, reads: [(500, 760, 11)] },
  ]
  Scene { fridges, allowance: 12 }.play(() => {
    _ = simulate(() => run_command(command("--wait 5m --patience 1m")))
    _ = run_command(command("--wait 5m --patience 1m"))
    expect Peers.pieces_sent <= 12

    Scene { fridges, allowance: 100 }.rewrite_job()
    expect verdicts(run_command(command()).stdout) == ["within_limits", "exceeded"]
  })
}
