// Which detail is asked for, and when.
import json
import server/scenarios { Peers, run_command, start_command, wait }
import ./fridges { door }
import ./lines { bounds_in, costs, verdicts }
import ./scene { Scene, brisk, command }
import ./site { Fridge, Site, day, nap }

with scenarios
with Peers = Site.new()

test "detail is fetched only where there's doubt, and only until the verdict is certain" {
  broken = Fridge { id: "broken", reads: [(700, 1440, 11)] }
  Scene { fridges: [Fridge { id: "steady" }, broken, door] }.play(() => {
    run = run_command(command())
    expect verdicts(run.stdout) == ["within_limits", "exceeded", "within_limits"]
    expect Peers.asked == [("door", 0, 720), ("door", 0, 180), ("door", 90, 135)]
    expect run.stdout.ends_with(`"pieces_spent":12}` + "\n")
  })
}

test "nothing is requested if some of a period's pieces have settled the verdict" {
  // With the shorter memory, the half that has no pieces is overwritten.
  fridge = Fridge { id: "gaps", unrecorded: [(100, 120), (500, 520)], memory: each(7 * day, 1100) }
  Scene { fridges: [fridge] }.play(() => {
    for (from, to) in [(360, 450), (450, 500), (500, 520), (520, 720)] {
      Peers.report(fridge, from, to)
    }

    run = run_command(command())
    expect run.exit_code == 0 and verdicts(run.stdout) == ["within_limits"] and Peers.asked == []
    expect run.stdout.contains(`"continuous_minutes":{"least":0,"most":20}`)
  })
}

test "nothing is requested if a piece from before the window has settled the verdict" {
  // The job for the day before asked about the first period, which has its gap in that day.
  reports = [(-360, 360), (-360, 0), (360, day)]
  fridge = Fridge { id: "gap", unrecorded: [(-200, -160)], reports }
  Scene { fridges: [fridge], allowance: 100 }.play(() => {
    expect verdicts(run_command(command()).stdout) == ["within_limits"] and Peers.asked == []
  })
}

test "nothing is spent on detail that's already overwritten" {
  Scene { fridges: [Fridge { ..door, memory: 600 }] }.play(() => {
    expect verdicts(run_command(command()).stdout) == ["no_useful_detail"] and Peers.asked == []
  })
}

test "a span of three minutes is asked for in three pieces, if the allowance has them" {
  reports = [(0, 30), (30, 33), (33, day)]
  fridge = Fridge { id: "a", reads: [(0, 30, 11.5), (31, 32, 11.5)], reports, reply_delays: [0s] }
  allowance = each(3, 2)
  Scene { fridges: [fridge], allowance }.play(() => {
    line = run_command(command(brisk)).stdout
    bounds = bounds_in(json.parse(line).root())
    if allowance == 3 {
      expect Peers.asked == [("a", 30, 33)] and Peers.pieces_sent == 3
      expect costs(line) == ["within_limits 3"] and bounds == "31-31 30-30"
    } else {
      expect Peers.asked == [] and costs(line) == ["allowance_spent 0"] and bounds == "31-32 30-32"
    }
  })
}

// ## Replies that come late

test "replies that come late, twice and out of order give the same verdict" {
  slow = Fridge { ..door, reply_delays: [25m, 1m, 12m] }
  Scene { fridges: [slow] }.play(() => {
    run = run_command(command())
    expect Peers.asked[..2] == [("door", 0, 720), ("door", 0, 720)]
    expect verdicts(run.stdout) == ["within_limits"]
    expect run.stdout.contains(`"total_minutes":{"least":2,"most":20}`)
  })
}

test "a late reply is waited for, though the unit was asleep when it was asked again" {
  // It takes a request and falls asleep. By the time it sends the reply, those minutes are gone.
  fridge = Fridge {
    id: "a",
    reads: [(540, 720, 11)],
    memory: 1530,
    reply_delays: [15h],
    naps: [nap(day + 65, day + 960)],
  }

  Scene { fridges: [fridge] }.play(() => {
    worker = start_command(command("--poll 20m --wait 24h"))
    expect worker.wait_for_exit(24h) == 1 and verdicts(worker.stdout()) == ["exceeded"]
  })
}

// ## Windows that are still open

test "a window that's still open is followed after the allowance is spent" {
  // The first day leaves a doubt that can't be paid for, and the second day's summaries are free.
  fridge = Fridge { id: "a", reads: [(100, 105, 11), (day + 720, 2 * day, 11)], memory: 2000 }
  Scene { fridges: [fridge], allowance: 0, window: (0, 2 * day) }.play(() => {
    worker = start_command(command("--poll 20m"))
    expect worker.wait_for_exit(30h) == 1 and verdicts(worker.stdout()) == ["exceeded"]
  })
}

test "the run waits for the summary of a period that ends after the window does" {
  Scene { fridges: [Fridge { id: "a", memory: 10 }], window: (0, day + 40) }.play(() => {
    worker = start_command(command("--poll 20m --wait 12h"))
    expect worker.wait_for_exit(12h) == 0 and verdicts(worker.stdout()) == ["within_limits"]
  })
}

test "in a long window, detail is fetched before it's overwritten" {
  Scene { fridges: [Fridge { ..door, memory: 1800 }], window: (0, 2 * day) }.play(() => {
    worker = start_command(command("--poll 15m"))
    expect worker.wait_for_exit(30h) == 0
  })
}

// The window is three days, of which the unit has reported two.
fn open_window(fridge: Fridge) -> Scene {
  reports = List.filled_by(4, i => (720 * i, 720 * (i + 1)))
  Scene { fridges: [Fridge { ..fridge, reports }], window: (0, 3 * day) }
}

fn start_on_third_day() -> scenarios.HostProcess {
  wait(23h)
  start_command(command())
}

const second_day = Fridge { id: "a", reads: [(2200, 2400, 11.5)], memory: 1800, reply_delays: [0s] }

test "a unit that wakes once a day is asked for what it would overwrite by the next time" {
  open_window(Fridge { ..second_day, naps: [nap(0, 2880), nap(2940, 4320)] }).play(() => {
    worker = start_on_third_day()
    wait(59m)
    expect Peers.asked.first() == ("a", 2160, 2880)
    expect worker.stderr() == "\"a\": exceeded\n" and costs(worker.stdout()) == ["exceeded 8"]
  })
}

test "a span that has a summary is asked for a day before it's overwritten, and no sooner" {
  open_window(Fridge { ..second_day, memory: 2400 }).play(() => {
    worker = start_on_third_day()
    wait(1m * (3120 - 2880) - 1s)
    expect Peers.asked == []
    wait(5m)
    expect costs(worker.stdout()) == ["exceeded 8"]
  })
}

test "a span that has no summary waits for the older half of the memory" {
  open_window(Fridge { ..second_day, reads: [] }).play(() => {
    _worker = start_on_third_day()
    wait(1m * (3780 - 2880) - 1s)
    expect Peers.asked == []
    wait(1m)
    expect Peers.asked.first() == ("a", 2880, 3780)
  })
}
