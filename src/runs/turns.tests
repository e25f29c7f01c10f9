// How the units share the allowance, when some of them sleep, are declined or never answer.
import server/scenarios { Peers, run_command, set_peer, start_command, wait }
import ../summary { Celsius }
import ./fridges { door, outage, overdue, sleeper, spoiled, warm_night }
import ./lines { costs, verdicts }
import ./scene { Scene, brisk, command }
import ./site { Fridge, Nap, Site, day, nap, time_at }

with scenarios
with Peers = Site.new()

test "requests are sent side by side, and never for more than the allowance" {
  fridges = List.filled_by(12, i => Fridge { ..outage, id: "unit{i}" })
  allowance = each(3, 50, 200)
  Scene { fridges, allowance }.play(() => {
    worker = start_command(command())
    set_peer("gateway", :slow(2s))
    wait(25s)  // The feed's eight pages take 16s of this.
    if allowance == 200 { expect Peers.asked.size == 12 }
    expect worker.wait_for_exit(1h) is not none
    expect allowance - 4 < Peers.pieces_sent <= allowance
    expect verdicts(worker.stdout()).all(each => each == "exceeded" or each == "allowance_spent")
  })
}

test "a sleeping, a silent and an unlisted unit don't hold up the rest" {
  fridges = [
    Fridge { ..door, id: "napping", naps: [nap(day, day + 120)] },
    Fridge { ..door, id: "hibernating", naps: [nap(day, 9 * day)] },
    Fridge { ..door, id: "silent", reply_delays: [1000h] },
    Fridge { ..door, id: "unlisted" },
    door,
  ]
  Scene { fridges }.play(() => {
    Peers.fridges.retain(each => each.id != "unlisted")
    worker = start_command(command("--wait 125m"))
    wait(5m)
    expect worker.stderr().contains(`"door": within_limits`)
    expect worker.wait_for_exit(3h) == 3
    expect verdicts(worker.stdout())
      == ["within_limits", "asleep", "no_reply", "declined", "within_limits"]
    expect Peers.pieces_sent == 12 + 16 + 12
    expect worker.stdout().count(`"pieces_spent":0`) == 2
  })
}

test "a silent unit doesn't spend the share of one that's asleep" {
  fridges = [
    Fridge { ..door, id: "silent", reply_delays: [1000h] },
    Fridge { ..door, naps: [nap(day, day + 400)] },
  ]
  Scene { fridges, allowance: 32 }.play(() => {
    worker = start_command(command())
    expect worker.wait_for_exit(7h) == 3
    expect verdicts(worker.stdout()) == ["no_reply", "within_limits"]
  })
}

test "units that can't be reached don't keep one that can from its turn" {
  fridges = List.filled_by(12, i => Fridge { ..door, id: "unlisted{i}", memory: 5000 }) + [door]
  Scene { fridges, allowance: 20 }.play(() => {
    Peers.fridges.retain(each => each.id == "door")
    worker = start_command(command("--wait 30m"))
    expect worker.wait_for_exit(1h) == 3 and verdicts(worker.stdout()).last() == "within_limits"
  })
}

// ## Requests that the gateway doesn't relay

test "a declined unit is asked again as soon as it's heard from, and no sooner" {
  Scene { fridges: [Fridge { ..spoiled, refusals: [404] }], allowance: 100 }.play(() => {
    worker = start_command(command(brisk))
    wait(2s)
    expect Peers.fridges[0].refusals == [] and Peers.asked == []
    Peers.report(spoiled, 720, day)
    expect worker.wait_for_exit(1s) == 1 and costs(worker.stdout()) == ["exceeded 8"]
  })
}

test "a request that gets a 503 stays paid for, and is made again after --patience" {
  Scene { fridges: [Fridge { ..spoiled, refusals: [503] }], allowance: 100 }.play(() => {
    worker = start_command(command("{brisk} --patience 1s"))
    wait(900ms)
    expect Peers.asked == []
    expect worker.wait_for_exit(500ms) == 1
    expect costs(worker.stdout()) == ["exceeded 12"] and Peers.pieces_sent == 8
    expect worker.stderr().lines() == [
      `"spoiled": a request wasn't confirmed: the gateway responded with 503`,
      `"spoiled": exceeded`,
    ]
  })
}

// ## A unit that never answers

const deaf = Fridge { ..door, id: "deaf", reply_delays: [1000h] }
const late_riser = Fridge { id: "late_riser", reads: [(700, 750, 11)], naps: [nap(day, day + 120)] }
const impatient = "--patience 1m --wait 2h --poll 30s"

// Lets time pass, while each of these units repeats its last routine summary once a minute.
fn wait_with_repeats(fridges: [Fridge], minutes: Int) {
  for _ in 0..minutes {
    wait(1m)
    for each in fridges { Peers.report(each, day / 2, day) }
  }
}

fn requests_to(id: Str) -> Int { Peers.asked.count(((asked, _, _)) => asked == id) }

test "a deaf unit waits for one that's asleep, even if the worker is restarted" {
  is_restarted = each(false, true)
  Scene { fridges: [deaf, late_riser], allowance: 100 }.play(() => {
    var worker = start_command(command(impatient))
    wait_with_repeats([deaf], 10)
    if is_restarted {
      worker.signal(:term)
      expect worker.wait_for_exit(1m) == 143 and verdicts(worker.stdout()) == ["no_reply", "asleep"]
      worker = start_command(command(impatient))
    }

    wait_with_repeats([deaf], 110)
    expect worker.wait_for_exit(1h) == 1 and verdicts(worker.stdout()) == ["no_reply", "exceeded"]

    last =
      Peers.asked.find_last_where(((id, _, _)) => id == "late_riser") else panic("it was asked")
    expect Peers.asked[..last].count(((id, _, _)) => id == "deaf") == 4
    expect Peers.pieces_sent == 100
  })
}

test "a unit that's alone is asked until it answers" {
  late = Fridge { ..deaf, reply_delays: List.filled(5, 1000h) + List.filled(5, 1s) }
  Scene { fridges: [late], allowance: 100 }.play(() => {
    worker = start_command(command(impatient))
    wait_with_repeats([late], 15)
    expect worker.wait_for_exit(1m) == 0 and verdicts(worker.stdout()) == ["within_limits"]
  })
}

test "two deaf units don't hold each other back" {
  fridges = [deaf, Fridge { ..deaf, id: "twin" }]
  Scene { fridges, allowance: 100 }.play(() => {
    worker = start_command(command(impatient))
    wait_with_repeats(fridges, 20)
    expect worker.wait_for_exit(2h) == 3 and verdicts(worker.stdout()) == ["no_reply", "no_reply"]
    expect requests_to("deaf") > 4 and requests_to("twin") > 4
  })
}

// ## What's kept for a unit under way

test "a unit that needs many pieces leaves a slow one its share, and then gets what's left" {
  openings: List<(Int, Int, Celsius)> = List.filled_by(8, i => (50 + 180 * i, 52 + 180 * i, 9))
  fridges = [
    Fridge { id: "doors", reads: openings, reply_delays: [0s] },
    Fridge { ..spoiled, reply_delays: [3s] },
  ]
  Scene { fridges, allowance: 40 }.play(() => {
    worker = start_command(command("--poll 50ms"))
    wait(2.9s)
    expect requests_to("doors") == 6
    expect worker.wait_for_exit(1m) == 1
    expect costs(worker.stdout()) == ["allowance_spent 32", "exceeded 8"]
  })
}

test "units that never reply don't spend a sleeping one's share on their retries" {
  fridges = List.filled_by(6, i => Fridge { ..warm_night, id: "mute{i}", reply_delays: [1000h] })
    + [Fridge { ..spoiled, naps: [Nap { until: time_at(day + 60) + 13s, after_requests: 1 }] }]
  Scene { fridges, allowance: 100 }.play(() => {
    run = run_command(command("--wait 20s --patience 1s --poll 50ms"))
    expect costs(run.stdout).last() == "exceeded 8" and Peers.pieces_sent == 100
  })
}

// ## Units that oversleep

test "units that oversleep don't keep an awake one from being asked" {
  (count, allowance) = each((12, 24), (100, 10_000))
  fridges = List.filled_by(count, i => Fridge { ..sleeper, id: "sleeper{i}" })
    + [Fridge { ..spoiled, id: "awake" }]
  Scene { fridges, allowance }.play(() => {
    Peers.relay_delay_ms = 1000
    run = run_command(command("--wait 3m --poll 10s"))
    expect run.exit_code == 1 and costs(run.stdout).last() == "exceeded 8"
    expect verdicts(run.stdout)[..count].all(reason => reason == "asleep")
  })
}

test "a unit that oversleeps to the end is reported as asleep, and costs nothing" {
  Scene { fridges: [sleeper], allowance: 100 }.play(() => {
    expect costs(run_command(command("--wait 3s --poll 1s")).stdout) == ["asleep 0"]
  })
}

test "a unit that oversleeps is tried until it wakes" {
  late = Fridge { ..sleeper, naps: [Nap { ..overdue, until: time_at(day + 60) + 2s }] }
  Scene { fridges: [late], allowance: 100 }.play(() => {
    expect verdicts(run_command(command("--wait 20s --poll 1s")).stdout) == ["exceeded"]
  })
}

test "a unit that's held back for not answering waits for one that oversleeps" {
  recovering = Fridge { ..spoiled, reply_delays: List.filled(4, 1000h) + List.filled(4, 0s) }
  is_alone = each(false, true)
  fridges: List<Fridge> = if is_alone { [recovering] } else { [recovering, sleeper] }
  Scene { fridges, allowance: 100 }.play(() => {
    run = run_command(command("--wait 8s --patience 100ms --poll 50ms"))
    if is_alone {
      expect run.exit_code == 1 and costs(run.stdout) == ["exceeded 24"]
    } else {
      expect run.exit_code == 3 and costs(run.stdout) == ["no_reply 16", "asleep 0"]
    }
  })
}

test "the run doesn't wait for a unit that oversleeps once the allowance is spent" {
  Scene { fridges: [sleeper, spoiled], allowance: 8 }.play(() => {
    worker = start_command(command(brisk))
    expect worker.wait_for_exit(1s) == 1
    expect costs(worker.stdout()) == ["allowance_spent 0", "exceeded 8"]
  })
}

// It may answer a request before it falls asleep, and its `wakes_at` may keep moving on.
data Sleep { is_under_way: Bool, is_put_off: Bool }
type Sleeps = List<Sleep> where it.size <= 14
type Seconds = Int where 0 <= it <= 25
type Spare = Int where 0 <= it <= 200

fn Sleep.nap(self, until: Moment) -> Nap {
  Nap { until, after_requests: Int(@is_under_way), promise: if @is_put_off { 1s } else { -5m } }
}

test "however the others oversleep, a unit is asked once it's awake" (
  others: Sleeps,
  own: Sleep?,
  relay: Seconds,
  spare: Spare,
) {
  expect_to_be_asked(others, own, relay, spare)
}

test "a unit that wakes is asked, though oversleepers' tries always leave it too little room" {
  others = List.filled(6, Sleep { is_under_way: true, is_put_off: false })
  expect_to_be_asked(others, Sleep { is_under_way: false, is_put_off: false }, each(7, 13), 4)
}

fn expect_to_be_asked(others: Sleeps, own: Sleep?, relay: Seconds, spare: Spare) {
  // It's the least urgent, and there may be just enough allowance for it.
  wakes = time_at(day + 63)
  fridges = List.filled_by(others.size, i => {
    Fridge { ..sleeper, id: "sleeper{i}", naps: [others[i].nap(overdue.until)] }
  }) + [Fridge { ..spoiled, naps: if own is some(sleep) { [sleep.nap(wakes)] } else { [] } }]

  allowance = 8 + 4 * others.count(each => each.is_under_way) + spare
  Scene { fridges, allowance }.play(() => {
    Peers.relay_delay_ms = 1000 * relay
    worker = start_command(command("--wait 1h --poll 10s"))
    for _ in 0..180 {
      wait(10s)
      if worker.stderr().contains("exceeded") { break }
    }

    if worker.exit_code() is none { worker.signal(:term) }
    _ = worker.wait_for_exit(1m)
    expect costs(worker.stdout()).last() == "exceeded 8"
  })
}
