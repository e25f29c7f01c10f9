// These tests run the real main against the fake gateway in site.tests, on a simulated machine.
import json
import time
import server/scenarios {
  Behavior, CommandResult, Peers, peer_address, run_command, set_disk_fault, set_peer,
  set_peer_behavior, start_command, wait, write_file,
}
import ./runs/scene { Scene, command }
import ./runs/site { Fridge, Nap, Site, day, minute_at, nap, time_at, times }
import ./summary { Celsius }

with scenarios
with Peers = Site.new()

// Returns a report's verdicts, with the reason in place of each one that's unknown.
fn verdicts(report: Str) -> List<Text> {
  report.lines().map(line => {
    fields = json.parse(line)
    copy (fields.at("reason").opt_text() else fields.at("verdict").text())
  })
}

test "summaries alone settle a steady unit and a broken one" {
  fridges = [Fridge { id: "steady" }, Fridge { id: "broken", reads: [(720, 1440, 11)] }]
  Scene { fridges }.play(() => {
    expect run_command(command()) == CommandResult {
      exit_code: 1,
      stdout: `{"unit":"steady","customer":"clinic","verdict":"within_limits",`
        + `"total_minutes":{"least":0,"most":0},"continuous_minutes":{"least":0,"most":0},`
        + `"safe_until":"2027-03-01T08:00:00Z","pieces_spent":0}`
        + "\n"
        + `{"unit":"broken","customer":"clinic","verdict":"exceeded",`
        + `"total_minutes":{"least":720,"most":720},"continuous_minutes":{"least":720,"most":720},`
        + `"safe_until":"2027-02-28T20:00:00Z","pieces_spent":0}`
        + "\n",
      stderr: "\"steady\": within_limits\n\"broken\": exceeded\n",
    }
  })
}

test "a unit that's silent isn't passed on the word of another, whose name is almost its own" {
  fridges = [Fridge { id: "A", reports: [] }, Fridge { id: "a" }]
  Scene { fridges, allowance: 0 }.play(() => {
    for (from, to) in [(0, 720), (720, day)] { Peers.report(Fridge { id: "A " }, from, to) }
    run = run_command(command())
    expect run.exit_code == 3 and verdicts(run.stdout) == ["allowance_spent", "within_limits"]
  })
}

test "a unit that contradicts itself is unknown, and isn't asked" {
  Scene { fridges: [Fridge { id: "a" }] }.play(() => {
    Peers.report(Fridge { id: "a", reads: [(100, 105, 11)] }, 90, 120)
    run = run_command(command())
    expect run.exit_code == 3 and verdicts(run.stdout) == ["contradictory"] and Peers.asked == []
    expect run.stderr == "\"a\": unknown, because its summaries contradict each other\n"
  })
}

test "the log agrees with the report if the window is too short for any limit to be exceeded" {
  Scene { fridges: [Fridge { id: "a" }], window: (0, 30) }.play(() => {
    Peers.report(Fridge { id: "a", reads: [(10, 15, 11)] }, 0, 20)
    run = run_command(command())
    expect run.exit_code == 0 and verdicts(run.stdout) == ["within_limits"]
    expect run.stderr == "\"a\": within_limits, though its summaries contradict each other\n"
  })
}

test "with no allowance, a doubtful unit is unknown" {
  Scene { fridges: [Fridge { id: "door", reads: [(100, 105, 11)] }], allowance: 0 }.play(() => {
    run = run_command(command())
    expect run.exit_code == 3 and verdicts(run.stdout) == ["allowance_spent"]
    expect run.stdout.contains(`"total_minutes":{"least":1,"most":719}`)
  })
}

test "a window that's still open is followed to its end, through an outage" {
  Scene { fridges: [Fridge { id: "steady" }], window: (0, day + 720) }.play(() => {
    worker = start_command(command("--poll 20m"))
    wait(1h)
    set_peer("gateway", :status(503))
    wait(11h)
    expect worker.exit_code() is none
    set_peer("gateway", :ok)
    expect worker.wait_for_exit(1h) == 0 and verdicts(worker.stdout()) == ["within_limits"]
    expect worker.stderr().count("will keep trying") == 1
  })
}

test "a window that's still open is followed after the allowance is spent" {
  // The first day leaves a doubt that can't be paid for, and the second day's summaries are free.
  fridge = Fridge { id: "a", reads: [(100, 105, 11), (day + 720, 2 * day, 11)], memory: 2000 }
  Scene { fridges: [fridge], allowance: 0, window: (0, 2 * day) }.play(() => {
    worker = start_command(command("--poll 20m"))
    expect worker.wait_for_exit(30h) == 1 and verdicts(worker.stdout()) == ["exceeded"]
  })
}

test "it waits for the summary of a period that ends after the window does" {
  Scene { fridges: [Fridge { id: "a", memory: 10 }], window: (0, day + 40) }.play(() => {
    worker = start_command(command("--poll 20m --wait 12h"))
    expect worker.wait_for_exit(12h) == 0 and verdicts(worker.stdout()) == ["within_limits"]
  })
}

test "a signal brings the report forward" {
  Scene { fridges: [Fridge { id: "steady" }], window: (0, 2 * day) }.play(() => {
    worker = start_command(command())
    wait(5m)
    worker.signal(:term)
    expect worker.wait_for_exit(1m) == 143 and verdicts(worker.stdout()) == ["stopped_early"]
  })
}

test "a signal while the feed is read keeps the verdicts so far, and the rest are stopped early" {
  fridges = [Fridge { id: "broken", reads: [(0, 720, 11)] }, Fridge { id: "a" }, Fridge { id: "b" }]
  pages = each(0, 1)
  Scene { fridges, allowance: 0 }.play(() => {
    Peers.page_delay_ms = 10_000
    worker = start_command(command())
    wait(5s + 10s * pages)
    worker.signal(:int)
    expect worker.wait_for_exit(10s) == 130
    expect verdicts(worker.stdout())
      == [if pages == 1 { "exceeded" } else { "stopped_early" }, "stopped_early", "stopped_early"]
  })
}

test "a run that can't start reports nothing, and exits with 2" {
  Scene { fridges: [Fridge { id: "steady" }] }.play(() => {
    (arguments, complaint): (Text, Str) = match each(0..5) {
      0 => (command().replace("job.json", "lost.json"), "no such file")
      1 => (command("--patience 0s"), "must be more than 0s")
      2 => (command().replace("http", "ftp"), "must be an http or https URL")
      3 => {
        write_file("job.json", "[]")
        (command(), "job.json")
      }
      else => {
        usual = command()
        set_peer("gateway", :down)
        (usual, "can't read from the gateway")
      }
    }

    run = run_command(arguments)
    expect run.exit_code == 2 and run.stdout == "" and run.stderr.contains(complaint)
  })
}

// ## Fetching detail

const door = Fridge { id: "door", reads: [(100, 105, 11)] }
const outage = Fridge { id: "outage", reads: [(700, 745, 11)] }

test "detail is fetched only where there's doubt, and only until the verdict is certain" {
  broken = Fridge { id: "broken", reads: [(700, 1440, 11)] }
  Scene { fridges: [Fridge { id: "steady" }, broken, door] }.play(() => {
    run = run_command(command())
    expect verdicts(run.stdout) == ["within_limits", "exceeded", "within_limits"]
    expect Peers.asked == [("door", 0, 720), ("door", 0, 180), ("door", 90, 135)]
    expect run.stdout.ends_with(`"pieces_spent":12}` + "\n")
  })
}

test "a run that crosses two periods is found" {
  Scene { fridges: [outage] }.play(() => {
    run = run_command(command())
    expect run.exit_code == 1 and verdicts(run.stdout) == ["exceeded"]
  })
}

test "a gap in the readings is never passed as safe" {
  fridges = [
    Fridge { id: "short", unrecorded: [(100, 120), (300, 320)] },
    Fridge { id: "long", unrecorded: [(100, 140)] },
  ]
  Scene { fridges }.play(() => {
    expect verdicts(run_command(command()).stdout) == ["within_limits", "no_useful_detail"]
  })
}

test "nothing is requested if some of a period's pieces have settled the verdict" {
  // With the shorter memory, the half that has no pieces is overwritten.
  fridge = Fridge { id: "gaps", unrecorded: [(100, 120), (500, 520)], memory: each(7 * day, 1100) }
  Scene { fridges: [fridge] }.play(() => {
    for (from, to) in [(360, 450), (450, 500), (500, 520), (520, 720)] {
      Peers.report(fridge, from, to)
    }

    run = run_command(command())
    expect run.exit_code == 0 and verdicts(run.stdout) == ["within_limits"] and Peers.asked == []
    expect run.stdout.contains(`"continuous_minutes":{"least":0,"most":20}`)
  })
}

test "nor if the piece that settles it is from before the window" {
  // The job for the day before asked about the first period, which has its gap in that day.
  reports = [(-360, 360), (-360, 0), (360, day)]
  fridge = Fridge { id: "gap", unrecorded: [(-200, -160)], reports }
  Scene { fridges: [fridge], allowance: 100 }.play(() => {
    expect verdicts(run_command(command()).stdout) == ["within_limits"] and Peers.asked == []
  })
}

test "a sleeping, a silent and an unlisted unit don't hold up the rest" {
  fridges = [
    Fridge { ..door, id: "napping", naps: [nap(day, day + 120)] },
    Fridge { ..door, id: "hibernating", naps: [nap(day, 9 * day)] },
    Fridge { ..door, id: "silent", reply_delays: [1000h] },
    Fridge { ..door, id: "unlisted" },
    door,
  ]
  Scene { fridges }.play(() => {
    Peers.fridges.retain(each => each.id != "unlisted")
    worker = start_command(command("--wait 125m"))
    wait(5m)
    expect worker.stderr().contains(`"door": within_limits`)
    expect worker.wait_for_exit(3h) == 3
    expect verdicts(worker.stdout())
      == ["within_limits", "asleep", "no_reply", "declined", "within_limits"]
    expect Peers.pieces_sent == 12 + 16 + 12
    expect worker.stdout().count(`"pieces_spent":0`) == 2
  })
}

test "a silent unit doesn't spend the share of one that's asleep" {
  fridges = [
    Fridge { ..door, id: "silent", reply_delays: [1000h] },
    Fridge { ..door, naps: [nap(day, day + 400)] },
  ]
  Scene { fridges, allowance: 32 }.play(() => {
    worker = start_command(command())
    expect worker.wait_for_exit(7h) == 3
    expect verdicts(worker.stdout()) == ["no_reply", "within_limits"]
  })
}

test "units that can't be reached don't keep one that can from its turn" {
  fridges = List.filled_by(12, i => Fridge { ..door, id: "unlisted{i}", memory: 5000 }) + [door]
  Scene { fridges, allowance: 20 }.play(() => {
    Peers.fridges.retain(each => each.id == "door")
    worker = start_command(command("--wait 30m"))
    expect worker.wait_for_exit(1h) == 3 and verdicts(worker.stdout()).last() == "within_limits"
  })
}

test "replies that come late, twice and out of order give the same verdict" {
  slow = Fridge { ..door, reply_delays: [25m, 1m, 12m] }
  Scene { fridges: [slow] }.play(() => {
    run = run_command(command())
    expect Peers.asked[..2] == [("door", 0, 720), ("door", 0, 720)]
    expect verdicts(run.stdout) == ["within_limits"]
    expect run.stdout.contains(`"total_minutes":{"least":2,"most":20}`)
  })
}

test "a late reply is waited for, though the unit was asleep when it was asked again" {
  // It takes a request and falls asleep. By the time it sends the reply, those minutes are gone.
  fridge = Fridge {
    id: "a",
    reads: [(540, 720, 11)],
    memory: 1530,
    reply_delays: [15h],
    naps: [nap(day + 65, day + 960)],
  }

  Scene { fridges: [fridge] }.play(() => {
    worker = start_command(command("--poll 20m --wait 24h"))
    expect worker.wait_for_exit(24h) == 1 and verdicts(worker.stdout()) == ["exceeded"]
  })
}

test "nothing is spent on detail that's already overwritten" {
  Scene { fridges: [Fridge { ..door, memory: 600 }] }.play(() => {
    expect verdicts(run_command(command()).stdout) == ["no_useful_detail"] and Peers.asked == []
  })
}

test "in a long window, detail is fetched before it's overwritten" {
  Scene { fridges: [Fridge { ..door, memory: 1800 }], window: (0, 2 * day) }.play(() => {
    worker = start_command(command("--poll 15m"))
    expect worker.wait_for_exit(30h) == 0
  })
}

test "requests are sent side by side, and never for more than the allowance" {
  fridges = List.filled_by(12, i => Fridge { ..outage, id: "unit{i}" })
  allowance = each(3, 50, 200)
  Scene { fridges, allowance }.play(() => {
    worker = start_command(command())
    set_peer("gateway", :slow(2s))
    wait(25s)  // The feed's eight pages take 16s of this.
    if allowance == 200 { expect Peers.asked.size == 12 }
    expect worker.wait_for_exit(1h) is not none
    expect allowance - 4 < Peers.pieces_sent <= allowance
    expect verdicts(worker.stdout()).all(each => each == "exceeded" or each == "allowance_spent")
  })
}

// ## Summaries that take too long to search

// Runs a job for some days that each lack 600 readings and have three stray pieces, and then one
// whose pieces show that no run is over 790 minutes. Returns the unit's line of the report.
fn judge_gappy_days(days: Int) -> Text {
  var gaps = List<(Int, Int)>(), spans = List<(Int, Int)>()
  for start in 0..days * day by day {
    gaps += [(start + 300, start + 600), (start + 700, start + 1000)]
    for (from, to) in [(0, day), (250, 300), (650, 700), (1100, 1150)] {
      spans.push((start + from, start + to))
    }
  }

  last = days * day
  gaps += [(last, last + 500), (last + 900, last + 1400)]
  for (from, to) in [(0, day), (800, 900), (900, 1400), (1400, day)] {
    spans.push((last + from, last + to))
  }

  fridge = Fridge { id: "gappy", unrecorded: gaps, reports: spans, memory: 30 * day }
  terms = `"max_total_minutes":100000,"max_continuous_minutes":800`
  var line = ""
  Scene { fridges: [fridge], allowance: 100, window: (0, last + day), terms }.play(() => {
    wait(1m * last)
    line = run_command(command()).stdout
  })

  expect Peers.asked == [] and line.contains(`"pieces_spent":0}`)
  line
}

test "nothing is requested if it would take too long to tell that the verdict is certain" {
  line = judge_gappy_days(9)
  expect verdicts(line) == ["too_intricate"]
  expect json.parse(line).at("continuous_minutes").at("most").int() >= 790
}

test "fewer such days are searched to the end" {
  line = judge_gappy_days(3)
  expect verdicts(line) == ["within_limits"]
  expect line.contains(`"total_minutes":{"least":0,"most":2800}`)
  expect line.contains(`"continuous_minutes":{"least":0,"most":790}`)
}

test "a few summaries that overlap a gap don't keep a spoiled unit from being asked" {
  fridge = Fridge { id: "a", reads: [(330, 430, 11.5)], unrecorded: [(510, 540)] }
  has_more = each(false, true)
  Scene { fridges: [fridge], allowance: 100 }.play(() => {
    if has_more {
      for (from, to) in [(300, 420), (180, 540), (240, 960)] { Peers.report(fridge, from, to) }
    }

    report = run_command(command()).stdout
    expect verdicts(report) == ["exceeded"] and (has_more or costs(report) == ["exceeded 12"])
  })
}

// ## Bytes that aren't UTF-8

const bad_byte: [u8] = [0xFF]

// Returns a message for the whole hour, without its closing brace.
fn steady_hour(id: Str, degrees: Str) -> Text {
  summary = "\{{times(0, 60)},\"low\":{degrees},\"high\":{degrees},\"missing\":0}"
  "\{\"unit\":\"{id}\",\"summaries\":[{summary}]"
}

// Runs a job for a and b, on a page with these messages and then b's, which is too warm.
fn run_on_page(messages: [u8]) -> CommandResult {
  var run = CommandResult {}
  fridges = ["a", "b"].map(id => Fridge { id, reports: [] })
  Scene { fridges, allowance: 0, window: (0, 60) }.play(() => {
    ending = ",{steady_hour("b", "11.5")}" + `}],"next":0,"has_more":false}`
    Peers.first_page = concat([`{"messages":[`, messages, ending])
    run = run_command(command("--wait 2m"))
  })

  run
}

test "a stranger's bad byte doesn't keep the fleet from being heard" {
  stranger = concat([`{"unit":"other-`, bad_byte, `","summaries":[]}`])
  run = run_on_page(concat([steady_hour("a", "5"), "},", stranger]))
  expect run.exit_code == 1 and verdicts(run.stdout) == ["within_limits", "exceeded"]
  expect run.stdout.lines()[1].contains(`"total_minutes":{"least":60,"most":60}`)
}

test "a message with a bad byte is logged and ignored whole" {
  run = run_on_page(concat([steady_hour("a", "5"), `,"note":"`, bad_byte, `"}`]))
  expect run.exit_code == 1 and verdicts(run.stdout) == ["allowance_spent", "exceeded"]
  expect run.stdout.lines()[0].contains(`"total_minutes":{"least":0,"most":60}`)
  expect run.stderr.count("ignoring a message") == 1
}

test "a page that isn't JSON still stops the run" {
  run = run_on_page(concat([`{"unit":"a",,{"unit":"other-`, bad_byte, `","summaries":[]}`]))
  expect run.exit_code == 2 and run.stdout == ""
}

// ## A unit that never answers

const deaf = Fridge { ..door, id: "deaf", reply_delays: [1000h] }
const late_riser = Fridge { id: "late_riser", reads: [(700, 750, 11)], naps: [nap(day, day + 120)] }
const impatient = "--patience 1m --wait 2h --poll 30s"

// Lets time pass, while each of these units repeats its last routine summary once a minute.
fn wait_with_repeats(fridges: [Fridge], minutes: Int) {
  for _ in 0..minutes {
    wait(1m)
    for each in fridges { Peers.report(each, day / 2, day) }
  }
}

fn requests_to(id: Str) -> Int { Peers.asked.count(((asked, _, _)) => asked == id) }

test "a deaf unit waits for one that's asleep, even if the worker is restarted" {
  is_restarted = each(false, true)
  Scene { fridges: [deaf, late_riser], allowance: 100 }.play(() => {
    var worker = start_command(command(impatient))
    wait_with_repeats([deaf], 10)
    if is_restarted {
      worker.signal(:term)
      expect worker.wait_for_exit(1m) == 143 and verdicts(worker.stdout()) == ["no_reply", "asleep"]
      worker = start_command(command(impatient))
    }

    wait_with_repeats([deaf], 110)
    expect worker.wait_for_exit(1h) == 1 and verdicts(worker.stdout()) == ["no_reply", "exceeded"]

    last =
      Peers.asked.find_last_where(((id, _, _)) => id == "late_riser") else panic("it was asked")
    expect Peers.asked[..last].count(((id, _, _)) => id == "deaf") == 4
    expect Peers.pieces_sent == 100
  })
}

test "a unit that's alone is asked until it answers" {
  late = Fridge { ..deaf, reply_delays: List.filled(5, 1000h) + List.filled(5, 1s) }
  Scene { fridges: [late], allowance: 100 }.play(() => {
    worker = start_command(command(impatient))
    wait_with_repeats([late], 15)
    expect worker.wait_for_exit(1m) == 0 and verdicts(worker.stdout()) == ["within_limits"]
  })
}

test "two deaf units don't hold each other back" {
  fridges = [deaf, Fridge { ..deaf, id: "twin" }]
  Scene { fridges, allowance: 100 }.play(() => {
    worker = start_command(command(impatient))
    wait_with_repeats(fridges, 20)
    expect worker.wait_for_exit(2h) == 3 and verdicts(worker.stdout()) == ["no_reply", "no_reply"]
    expect requests_to("deaf") > 4 and requests_to("twin") > 4
  })
}

// ## What's kept for a unit under way

// Alone, it's exceeded for 8 pieces.
const spoiled = Fridge { id: "spoiled", reads: [(800, 1000, 11.5)], reply_delays: [0s] }
const warm_night = Fridge { ..spoiled, id: "warm_night", reads: [(100, 150, 11.5)] }

// Gives each line's reason or verdict, and the pieces that it took.
fn costs(report: Str) -> List<Text> {
  lines = report.lines()
  found = verdicts(report)
  List.filled_by(lines.size, i => "{found[i]} {json.parse(lines[i]).at("pieces_spent").int()}")
}

test "a unit that needs many pieces leaves a slow one its share, and then gets what's left" {
  openings: List<(Int, Int, Celsius)> = List.filled_by(8, i => (50 + 180 * i, 52 + 180 * i, 9))
  fridges = [
    Fridge { id: "doors", reads: openings, reply_delays: [0s] },
    Fridge { ..spoiled, reply_delays: [3s] },
  ]
  Scene { fridges, allowance: 40 }.play(() => {
    worker = start_command(command("--poll 50ms"))
    wait(2.9s)
    expect requests_to("doors") == 6
    expect worker.wait_for_exit(1m) == 1
    expect costs(worker.stdout()) == ["allowance_spent 32", "exceeded 8"]
  })
}

test "units that never reply don't spend a sleeping one's share on their retries" {
  fridges = List.filled_by(6, i => Fridge { ..warm_night, id: "mute{i}", reply_delays: [1000h] })
    + [Fridge { ..spoiled, naps: [Nap { until: time_at(day + 60) + 13s, after_requests: 1 }] }]
  Scene { fridges, allowance: 100 }.play(() => {
    run = run_command(command("--wait 20s --patience 1s --poll 50ms"))
    expect costs(run.stdout).last() == "exceeded 8" and Peers.pieces_sent == 100
  })
}

// ## Units that oversleep

const overdue = Nap { until: time_at(9 * day), promise: -5m }
const sleeper = Fridge { ..warm_night, id: "sleeper", naps: [overdue] }

test "units that oversleep don't keep an awake one from being asked" {
  (count, allowance) = each((12, 24), (100, 10_000))
  fridges = List.filled_by(count, i => Fridge { ..sleeper, id: "sleeper{i}" })
    + [Fridge { ..spoiled, id: "awake" }]
  Scene { fridges, allowance }.play(() => {
    Peers.relay_delay_ms = 1000
    run = run_command(command("--wait 3m --poll 10s"))
    expect run.exit_code == 1 and costs(run.stdout).last() == "exceeded 8"
    expect verdicts(run.stdout)[..count].all(reason => reason == "asleep")
  })
}

test "a unit that oversleeps to the end is reported as asleep, and costs nothing" {
  Scene { fridges: [sleeper], allowance: 100 }.play(() => {
    expect costs(run_command(command("--wait 3s --poll 1s")).stdout) == ["asleep 0"]
  })
}

test "a unit that oversleeps is tried until it wakes" {
  late = Fridge { ..sleeper, naps: [Nap { ..overdue, until: time_at(day + 60) + 2s }] }
  Scene { fridges: [late], allowance: 100 }.play(() => {
    expect verdicts(run_command(command("--wait 20s --poll 1s")).stdout) == ["exceeded"]
  })
}

// It may answer a request before it falls asleep, and its `wakes_at` may keep moving on.
data Sleep { is_under_way: Bool, is_put_off: Bool }
type Sleeps = List<Sleep> where it.size <= 14
type Seconds = Int where 0 <= it <= 25
type Spare = Int where 0 <= it <= 200

fn Sleep.nap(self, until: Moment) -> Nap {
  Nap { until, after_requests: Int(@is_under_way), promise: if @is_put_off { 1s } else { -5m } }
}

test "however the others oversleep, a unit is asked once it's awake" (
  others: Sleeps,
  own: Sleep?,
  relay: Seconds,
  spare: Spare,
) {
  expect_to_be_asked(others, own, relay, spare)
}

test "that's so where the others' tries always leave it too little room to start" {
  others = List.filled(6, Sleep { is_under_way: true, is_put_off: false })
  expect_to_be_asked(others, Sleep { is_under_way: false, is_put_off: false }, each(7, 13), 4)
}

fn expect_to_be_asked(others: Sleeps, own: Sleep?, relay: Seconds, spare: Spare) {
  // It's the least urgent, and there may be just enough allowance for it.
  wakes = time_at(day + 63)
  fridges = List.filled_by(others.size, i => {
    Fridge { ..sleeper, id: "sleeper{i}", naps: [others[i].nap(overdue.until)] }
  }) + [Fridge { ..spoiled, naps: if own is some(sleep) { [sleep.nap(wakes)] } else { [] } }]

  allowance = 8 + 4 * others.count(each => each.is_under_way) + spare
  Scene { fridges, allowance }.play(() => {
    Peers.relay_delay_ms = 1000 * relay
    worker = start_command(command("--wait 1h --poll 10s"))
    for _ in 0..180 {
      wait(10s)
      if worker.stderr().contains("exceeded") { break }
    }

    if worker.exit_code() is none { worker.signal(:term) }
    _ = worker.wait_for_exit(1m)
    expect costs(worker.stdout()).last() == "exceeded 8"
  })
}

// ## Units that are seldom awake

// The window is three days, of which the unit has reported two.
fn open_window(fridge: Fridge) -> Scene {
  reports = List.filled_by(4, i => (720 * i, 720 * (i + 1)))
  Scene { fridges: [Fridge { ..fridge, reports }], window: (0, 3 * day) }
}

fn start_on_third_day() -> scenarios.HostProcess {
  wait(23h)
  start_command(command())
}

const second_day = Fridge { id: "a", reads: [(2200, 2400, 11.5)], memory: 1800, reply_delays: [0s] }

test "a unit that wakes once a day is asked for what it would overwrite by the next time" {
  open_window(Fridge { ..second_day, naps: [nap(0, 2880), nap(2940, 4320)] }).play(() => {
    worker = start_on_third_day()
    wait(59m)
    expect Peers.asked.first() == ("a", 2160, 2880)
    expect worker.stderr() == "\"a\": exceeded\n" and costs(worker.stdout()) == ["exceeded 8"]
  })
}

test "a span that has a summary is asked for a day before it's overwritten, and no sooner" {
  open_window(Fridge { ..second_day, memory: 2400 }).play(() => {
    worker = start_on_third_day()
    wait(1m * (3120 - 2880) - 1s)
    expect Peers.asked == []
    wait(5m)
    expect costs(worker.stdout()) == ["exceeded 8"]
  })
}

test "a span that has none waits for the older half of the memory" {
  open_window(Fridge { ..second_day, reads: [] }).play(() => {
    _worker = start_on_third_day()
    wait(1m * (3780 - 2880) - 1s)
    expect Peers.asked == []
    wait(1m)
    expect Peers.asked.first() == ("a", 2880, 3780)
  })
}

// ## Alarms

const freeze = `{"name":"freeze","below_celsius":-0.5,"max_continuous_minutes":60}`
const heat = `{"name":"heat","above_celsius":8,"max_continuous_minutes":600}`
const usual_alarms = "\"alarms\":[{freeze},{heat}]"
const alarmed = Scene { fridges: [], allowance: 100, terms: usual_alarms }

// Gives the bounds in all, and then in a row.
fn bounds_in(fields: json.Node) -> Text {
  ["total_minutes", "continuous_minutes"]
    .map(name => "{fields.at(name).at("least").int()}-{fields.at(name).at("most").int()}")
    .join(" ")
}

fn alarms_in(line: Str) -> List<Text> {
  fields = json.parse(line)
  var found = List<Text>()
  for each in fields.at("alarms").items() {
    found.push("{each.at("name").text()} {each.at("verdict").text()} {bounds_in(each)}")
  }

  found
}

test "a unit that leaves the safe range but sets off no alarm is passed for nothing" {
  Scene { ..alarmed, fridges: [Fridge { id: "a", reads: [(800, 900, -0.5)] }] }.play(() => {
    run = run_command(command())
    nothing = `"total_minutes":{"least":0,"most":0},"continuous_minutes":{"least":0,"most":0},`
      + `"safe_until":"2027-03-01T08:00:00Z"`
    expect run.exit_code == 0 and Peers.asked == []
    expect run.stdout
      == `{"unit":"a","customer":"clinic","verdict":"within_limits",`
        + `"total_minutes":{"least":1,"most":719},"continuous_minutes":{"least":1,"most":719},`
        + `"safe_until":"2027-02-28T20:00:00Z",`
        + `"pieces_spent":0,"alarms":[{"name":"freeze","verdict":"within_limits",`
        + nothing
        + `},{"name":"heat","verdict":"within_limits",`
        + nothing
        + "}]}\n"
  })
}

test "frost spoils what warmth doesn't, and other alarms use the detail that's been bought" {
  fridges = [
    Fridge { id: "warm", reads: [(100, 220, 11.5)] },
    Fridge { id: "frozen", reads: [(100, 200, -2)] },
  ]
  Scene { ..alarmed, fridges }.play(() => {
    first = run_command(command())
    lines = first.stdout.lines()
    expect first.exit_code == 1 and verdicts(first.stdout) == ["within_limits", "exceeded"]
    expect alarms_in(lines[0])[1] == "heat within_limits 2-358 1-358"
    expect alarms_in(lines[1])[0].starts_with("freeze exceeded")
    expect alarms_in(lines[1])[1] == "heat within_limits 0-0 0-0"
    expect first.stderr.lines().sorted()
      == [`"frozen": exceeded, alarm freeze`, `"warm": within_limits`]
    expect Peers.asked.filter(((id, _, _)) => id == "warm") == [("warm", 0, 720)]
    expect Peers.asked.all(((_, _, to)) => to <= 720)

    count = Peers.asked.size
    Scene { ..alarmed, fridges, terms: usual_alarms.replace("600", "700") }.rewrite_job()
    expect run_command(command()).stdout == first.stdout and Peers.asked.size == count
  })
}

test "a gap in the readings may have been frost" {
  allowance = each(100, 0)
  fridges = [Fridge { id: "a", unrecorded: [(100, 190)] }]
  Scene { ..alarmed, fridges, allowance }.play(() => {
    run = run_command(command())
    expect run.exit_code == 3
    expect verdicts(run.stdout)
      == [if allowance == 0 { "allowance_spent" } else { "no_useful_detail" }]
    expect alarms_in(run.stdout) == ["freeze unknown 0-90 0-90", "heat within_limits 0-90 0-90"]
  })
}

test "a warm spell ends a cold run, but not a run outside the safe range" {
  (terms, overall, frost): (Text, Str, Str) = match each(0..4) {
    0 => (usual_alarms, "within_limits", "within_limits")
    1 => (`"max_continuous_minutes":100,` + usual_alarms, "exceeded", "within_limits")
    2 => (
      usual_alarms.replace("60}", `60,"max_total_minutes":80}`),
      "within_limits",
      "within_limits",
    )
    else => (usual_alarms.replace("60}", `60,"max_total_minutes":79}`), "exceeded", "exceeded")
  }

  fridge = Fridge {
    id: "a",
    reads: [(0, 40, -2), (40, 80, 11.5), (80, 120, -2)],
    reports: [(0, 40), (40, 80), (80, 120), (120, day)],
  }

  Scene { ..alarmed, fridges: [fridge], terms }.play(() => {
    line = run_command(command()).stdout
    expect verdicts(line) == [overall] and Peers.asked == []
    expect bounds_in(json.parse(line).root()) == "120-120 120-120"
    expect alarms_in(line) == ["freeze {frost} 80-80 40-40", "heat within_limits 40-40 40-40"]
  })
}

test "nothing is requested for one alarm once another is exceeded" {
  fridges = [Fridge { id: "a", reads: [(0, 720, 11.5), (800, 900, -2)] }]
  Scene { ..alarmed, fridges }.play(() => {
    line = run_command(command()).stdout
    expect verdicts(line) == ["exceeded"] and Peers.asked == []
    expect alarms_in(line) == ["freeze unknown 1-719 1-719", "heat exceeded 720-720 720-720"]
  })
}

test "an alarm that's overwritten isn't asked about, and doesn't stop another being exceeded" {
  fridge = Fridge { id: "a", reads: [(100, 105, 11.5), (1000, 1100, -2)], memory: day + 60 - 700 }
  Scene { ..alarmed, fridges: [fridge] }.play(() => {
    line = run_command(command()).stdout
    expect verdicts(line) == ["exceeded"] and Peers.asked.all(((_, from, _)) => from >= 720)
    expect alarms_in(line)[0].starts_with("freeze exceeded")
    expect alarms_in(line)[1] == "heat unknown 1-719 1-719"
  })
}

test "nothing is requested if every history breaks one alarm or the other" {
  terms = `"alarms":[{"name":"warm","above_celsius":8,"max_continuous_minutes":20},`
    + `{"name":"hot","above_celsius":10,"max_continuous_minutes":10}]`
  peak = each(10, 11)
  fridge = Fridge {
    id: "a",
    reads: [(0, 10, 11), (peak, peak + 1, 12), (12, 32, 9)],
    reports: [(0, 10), (10, 12), (12, 32), (32, 60)],
  }

  Scene { ..alarmed, fridges: [fridge], terms, window: (0, 60) }.play(() => {
    run = run_command(command())
    expect run.exit_code == 1 and verdicts(run.stdout) == ["exceeded"] and Peers.asked == []
    expect alarms_in(run.stdout) == ["warm unknown 31-31 20-21", "hot unknown 11-11 10-11"]
    expect run.stderr == "\"a\": exceeded\n"
  })
}

test "the log names every alarm that's exceeded, and a name can't forge a line" {
  fridge = Fridge { id: "a", reads: [(0, 720, 11.5), (720, day, -2)] }
  terms = usual_alarms.replace("heat", `too\nhot`)
  Scene { ..alarmed, fridges: [fridge], terms }.play(() => {
    expect run_command(command()).stderr == `"a": exceeded, alarm freeze, alarm "too\x0ahot"` + "\n"
  })
}

fn named_alarms(count: Int) -> Text {
  "\"alarms\":[{List.filled_by(count, i => heat.replace("heat", "heat{i}")).join(",")}]"
}

test "a job with a mistake in its alarms is refused before anything is requested" {
  terms: Text = match each(0..10) {
    0 => usual_alarms.replace("-0.5", `-0.5,"above_celsius":8`)
    1 => usual_alarms.replace(`"above_celsius":8,`, "")
    2 => usual_alarms.replace(`,"max_continuous_minutes":600`, "")
    3 => usual_alarms.replace("heat", "")
    4 => usual_alarms.replace(":8,", ":7.99,")
    5 => usual_alarms.replace("-0.5", "2.01")
    6 => usual_alarms.replace("600", `600,"max_totl_minutes":5`)
    7 => usual_alarms.replace("freeze", "heat")
    8 => named_alarms(6)
    else => `"alarms":[],"max_continuous_minutes":30`
  }

  Scene { ..alarmed, fridges: [door], terms }.play(() => {
    run = run_command(command())
    expect run.exit_code == 2 and run.stdout == "" and Peers.asked == []
  })
}

test "a customer may have five alarms, and another may use the same names or have none" {
  fridges = ["a", "b", "c"].map(id => Fridge { id })
  Scene { ..alarmed, fridges }.play(() => {
    no_alarms = `"alarms":[],"max_total_minutes":0,"max_continuous_minutes":0`
    customers = [
      Scene { fridges: [fridges[0]], terms: named_alarms(5) }.customer("clinic"),
      Scene { fridges: [fridges[1]], terms: named_alarms(1) }.customer("pharmacy"),
      Scene { fridges: [fridges[2]], terms: no_alarms }.customer("school"),
    ]

    write_file("job.json", alarmed.job_file(customers))
    run = run_command(command())
    lines = run.stdout.lines()
    expect run.exit_code == 0 and alarms_in(lines[0]).size == 5
    expect alarms_in(lines[1]) == ["heat0 within_limits 0-0 0-0"]
      and not lines[2].contains("alarms")
  })
}

// ## Until when a unit was safe

fn safe_minute(fields: json.Node) -> Int {
  minute_at(time.parse(fields.at("safe_until").text()) else panic("it's a time"))
}

// Gives a line's verdict, the pieces that it took and the minute until which it was safe.
fn outcome_of(line: Str) -> (Text, Int, Int) {
  fields = json.parse(line)
  (fields.at("verdict").text(), fields.at("pieces_spent").int(), safe_minute(fields.root()))
}

test "a unit that only touches the ends of the range is safe to the end of the window" {
  fridge = Fridge { id: "a", reads: [(100, 200, 2), (800, 900, 8)] }
  Scene { fridges: [fridge], allowance: 100 }.play(() => {
    expect run_command(command()).stdout
      == `{"unit":"a","customer":"clinic","verdict":"within_limits",`
        + `"total_minutes":{"least":0,"most":0},"continuous_minutes":{"least":0,"most":0},`
        + `"safe_until":"2027-03-01T08:00:00Z","pieces_spent":0}`
        + "\n"
    expect Peers.asked == []
  })
}

test "the detail that settled the verdict shows how long the unit was safe" {
  allowance = each(100, 0)
  fridge = Fridge { id: "a", reads: [(700, 750, 11.5)] }
  Scene { fridges: [fridge], allowance }.play(() => {
    outcome = outcome_of(run_command(command()).stdout)
    expect outcome == if allowance == 0 { ("unknown", 0, 0) } else { ("exceeded", 24, 697) }
    expect Peers.asked.has(("a", 675, 720)) == (allowance > 0)
  })
}

test "a short excursion ends it, though the unit is within limits" {
  allowance = each(100, 0)
  fridge = Fridge { id: "a", reads: [(1000, 1005, 11.5)] }
  Scene { fridges: [fridge], allowance }.play(() => {
    line = run_command(command()).stdout
    expect outcome_of(line)
      == if allowance == 0 { ("unknown", 0, 720) } else { ("within_limits", 12, 990) }

    count = Peers.asked.size
    expect run_command(command()).stdout == line and Peers.asked.size == count
  })
}

test "summaries that overlap vouch together, in whatever order they arrive" (ranks: [u8; 5]) {
  spans = [(0, day), (300, 800), (0, 400), (820, 880), (0, 400)]
  reports = List.filled_by(5, i => i).sorted_by(i => ranks[i]).map(i => spans[i])
  fridge = Fridge { id: "a", reads: [(900, 1000, 11.5)], reports }
  Scene { fridges: [fridge], allowance: 0 }.play(() => {
    expect outcome_of(run_command(command()).stdout) == ("unknown", 0, 800)
  })
}

test "it stays inside a window that begins and ends within periods" {
  is_warm = each(false, true)
  fridge = Fridge { id: "a", reads: if is_warm { [(50, 60, 11.5)] } else { [] } }
  Scene { fridges: [fridge], allowance: 0, window: (100, 1340) }.play(() => {
    expect outcome_of(run_command(command()).stdout).2 == if is_warm { 100 } else { 1340 }
  })
}

test "a gap in the readings ends it, and nothing is bought to find the gap" {
  Scene { fridges: [Fridge { id: "a", unrecorded: [(1000, 1001)] }] }.play(() => {
    expect outcome_of(run_command(command()).stdout) == ("within_limits", 0, 720)
  })
}

test "a unit that contradicts itself was never known to be safe, even if it's within limits" {
  Scene { fridges: [Fridge { id: "a" }], window: (0, 30) }.play(() => {
    Peers.report(Fridge { id: "a", reads: [(10, 15, 11)] }, 0, 20)
    expect outcome_of(run_command(command()).stdout) == ("within_limits", 0, 0)
  })
}

// Gives the line's own minute, and then each alarm's.
fn safe_minutes(line: Str) -> List<Int> {
  fields = json.parse(line)
  [safe_minute(fields.root())] + fields.at("alarms").items().map(each => safe_minute(each))
}

test "each alarm has its own time, by its own threshold" {
  fridges = [Fridge { id: "a", reads: [(200, 320, 11.5), (1000, 1100, -2)] }]
  Scene { ..alarmed, fridges }.play(() => {
    line = run_command(command()).stdout
    expect outcome_of(line) == ("exceeded", 20, 180) and safe_minutes(line) == [180, 990, 180]
  })
}

test "a gap in the readings ends every alarm's time too" {
  Scene { ..alarmed, fridges: [Fridge { id: "a", unrecorded: [(1000, 1001)] }] }.play(() => {
    expect safe_minutes(run_command(command()).stdout) == [720, 720, 720]
  })
}

test "a contradiction leaves no time even for an alarm that it isn't about" {
  Scene { ..alarmed, fridges: [Fridge { id: "a", reports: [(0, day)] }] }.play(() => {
    Peers.report(Fridge { id: "a", reads: [(800, 900, 11.5)] }, 800, 900)
    line = run_command(command()).stdout
    expect outcome_of(line) == ("unknown", 0, 0) and verdicts(line) == ["contradictory"]
    expect safe_minutes(line) == [0, 0, 0]
  })
}

// ## Restarts and failures

test "a second run pays for nothing twice, and goes on if the allowance is raised" {
  Scene { fridges: [door], allowance: 8 }.play(() => {
    first = run_command(command())
    expect verdicts(first.stdout) == ["allowance_spent"]
    expect run_command(command()) == first and Peers.pieces_sent == 8

    Scene { fridges: [door], allowance: 12 }.rewrite_job()
    expect verdicts(run_command(command()).stdout) == ["within_limits"] and Peers.pieces_sent == 12
  })
}

test "a reply that comes after one run has ended is used by the next" {
  Scene { fridges: [Fridge { ..door, reads: [(0, 200, 11)], reply_delays: [8m] }] }.play(() => {
    expect verdicts(run_command(command("--wait 2m")).stdout) == ["no_reply"]
    expect verdicts(run_command(command()).stdout) == ["exceeded"] and Peers.asked.size == 1
  })
}

test "two workers can't share a ledger" {
  Scene { fridges: [door] }.play(() => {
    first = start_command(command())
    wait(1s)
    second = run_command(command())
    expect second.exit_code == 2 and second.stderr.contains("another worker")
    expect first.wait_for_exit(1h) == 0 and Peers.pieces_sent == 12
  })
}

test "a request that can't be recorded isn't sent" {
  Scene { fridges: [door] }.play(() => {
    worker = start_command(command())
    wait(1s)
    set_disk_fault(:full)
    expect worker.wait_for_exit(1h) == 2 and Peers.asked.size == 1
  })
}

test "nothing is requested while the feed can't be read" {
  Scene { fridges: [Fridge { ..door, reads: [(0, 200, 11)] }] }.play(() => {
    worker = start_command(command())
    wait(1s)
    set_peer_behavior("gateway", Behavior { path: "/messages", response: :status(500) })
    wait(1h)
    set_peer_behavior("gateway", Behavior { path: "/messages" })
    expect worker.wait_for_exit(1h) == 1 and Peers.asked.size == 1
  })
}

test "a unit that's already in line isn't asked once the feed can't be read" {
  fridges = List.filled_by(9, i => Fridge { ..door, id: "unit{i}", reply_delays: [1s] })
  Scene { fridges }.play(() => {
    // Eight requests take until 20s, and the ninth waits in line.
    Peers.relay_delay_ms = 20_000
    worker = start_command(command("--poll 5s"))
    wait(1s)
    set_peer_behavior("gateway", Behavior { path: "/messages", response: :status(500) })
    wait(1m)
    expect Peers.asked.size == 8
    set_peer_behavior("gateway", Behavior { path: "/messages" })
    expect worker.wait_for_exit(1h) == 0
  })
}

test "nothing is requested in the middle of catching up with the feed" {
  fridges = List.filled_by(9, i => Fridge { ..door, id: "unit{i}", reply_delays: [1s] })
  Scene { fridges }.play(() => {
    // Eight requests take until 20s, and the ninth waits in line. Their replies take three pages to
    // read, which come at 15s, 25s and 35s.
    Peers.relay_delay_ms = 20_000
    worker = start_command(command("--poll 5s"))
    wait(1s)
    Peers.page_delay_ms = 10_000
    wait(29s)
    expect Peers.asked.size == 8
    expect worker.wait_for_exit(1h) == 0
  })
}

test "whatever fails, the allowance holds and the verdicts can still be reached" {
  fridges = [
    Fridge { ..door, naps: [nap(day, day + 62)] },
    Fridge { ..outage, reads: [(500, 760, 11)] },
  ]
  Scene { fridges, allowance: 12 }.play(() => {
    _ = simulate(() => run_command(command("--wait 5m --patience 1m")))
    _ = run_command(command("--wait 5m --patience 1m"))
    expect Peers.pieces_sent <= 12

    Scene { fridges, allowance: 100 }.rewrite_job()
    expect verdicts(run_command(command()).stdout) == ["within_limits", "exceeded"]
  })
}

// ## Against the true history

type Start = Int where 0 <= it < day
type Length = Int where 1 <= it <= 45
type Stretches = List<(Start, Length)> where it.size <= 4

fn spans(stretches: Stretches) -> List<(Int, Int)> {
  stretches.map(((start, length)) => (start, start + length))
}

// Returns how many of the day's minutes are in these spans, in all and in a row.
fn exposure_in(out: [(Int, Int)]) -> (Int, Int) {
  var total = 0, run = 0, longest = 0
  for minute in 0..day {
    run = if out.any(((from, to)) => from <= minute < to) { run + 1 } else { 0 }
    (total, longest) = (total + min(run, 1), max(longest, run))
  }

  (total, longest)
}

test "the report holds the truth, and is certain if every reading can be had" (
  warm: Stretches,
  gap: (Start, Length)?,
  is_flaky: Bool,
) {
  unrecorded = spans(if gap is some(stretch) { [stretch] } else { [] })
  reads: List<(Int, Int, Celsius)> = spans(warm).map(((from, to)) => (from, to, 11))
  fridge = Fridge { id: "a", reads, unrecorded, reply_delays: [20s, 3m, 20s] }
  Scene { fridges: [fridge], allowance: 10_000 }.play(() => {
    worker = start_command(command("--patience 2m --wait 100h"))
    wait(1s)
    if is_flaky { set_peer("gateway", :flaky(10), optional: true) }
    expect worker.wait_for_exit(100h) is not none
    line = json.parse(worker.stdout())
    (in_all, in_a_row) = (line.at("total_minutes"), line.at("continuous_minutes"))

    expect (spans(warm) + unrecorded).all(((from, _)) => safe_minute(line.root()) <= from)

    // The minutes with no reading may have been as they seem, or all out of range.
    for (total, longest) in [exposure_in(spans(warm)), exposure_in(spans(warm) + unrecorded)] {
      expect in_all.at("least").int() <= total <= in_all.at("most").int()
      expect in_a_row.at("least").int() <= longest <= in_a_row.at("most").int()
      truth = if total > 60 or longest > 30 { "exceeded" } else { "within_limits" }
      verdict = line.at("verdict").text()
      expect verdict == truth or (verdict == "unknown" and gap is not none)
    }
  })
}
