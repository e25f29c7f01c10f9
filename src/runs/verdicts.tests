// Which verdict a unit gets, and what the report and the log say of it.
import json
import server/scenarios { CommandResult, Peers, run_command, set_peer, start_command, wait }
import ../summary { Celsius }
import ./fridges { outage, spoiled }
import ./lines { bounds_in, costs, safe_minute, verdicts }
import ./scene { Scene, brisk, command }
import ./site { Fridge, Site, day }

with scenarios
with Peers = Site.new()

test "summaries alone settle a steady unit and a broken one" {
  fridges = [Fridge { id: "steady" }, Fridge { id: "broken", reads: [(720, 1440, 11)] }]
  Scene { fridges }.play(() => {
    expect run_command(command()) == CommandResult {
      exit_code: 1,
      stdout: `{"unit":"steady","customer":"clinic","verdict":"within_limits",`
        + `"total_minutes":{"least":0,"most":0},"continuous_minutes":{"least":0,"most":0},`
        + `"safe_until":"2027-03-01T08:00:00Z","pieces_spent":0}`
        + "\n"
        + `{"unit":"broken","customer":"clinic","verdict":"exceeded",`
        + `"total_minutes":{"least":720,"most":720},"continuous_minutes":{"least":720,"most":720},`
        + `"safe_until":"2027-02-28T20:00:00Z","pieces_spent":0}`
        + "\n",
      stderr: "\"steady\": within_limits\n\"broken\": exceeded\n",
    }
  })
}

test "a unit that's silent isn't passed on the word of another, whose name is almost its own" {
  fridges = [Fridge { id: "A", reports: [] }, Fridge { id: "a" }]
  Scene { fridges, allowance: 0 }.play(() => {
    for (from, to) in [(0, 720), (720, day)] { Peers.report(Fridge { id: "A " }, from, to) }
    run = run_command(command())
    expect run.exit_code == 3 and verdicts(run.stdout) == ["allowance_spent", "within_limits"]
  })
}

test "a unit that contradicts itself is unknown, and isn't asked" {
  Scene { fridges: [Fridge { id: "a" }] }.play(() => {
    Peers.report(Fridge { id: "a", reads: [(100, 105, 11)] }, 90, 120)
    run = run_command(command())
    expect run.exit_code == 3 and verdicts(run.stdout) == ["contradictory"] and Peers.asked == []
    expect run.stderr == "\"a\": unknown, because its summaries contradict each other\n"
  })
}

test "a later contradiction undoes `exceeded` in the report, and the log has both" {
  fridges = [Fridge { id: "a", reads: [(0, 720, 11.5)] }, Fridge { ..spoiled, reply_delays: [2s] }]
  Scene { fridges, allowance: 100 }.play(() => {
    worker = start_command(command(brisk))
    wait(1s)
    Peers.report(Fridge { id: "a" }, 100, 200)
    expect worker.wait_for_exit(20s) == 1
    expect worker.stderr().lines() == [
      `"a": exceeded`,
      `"a": unknown, because its summaries contradict each other`,
      `"spoiled": exceeded`,
    ]

    report = worker.stdout()
    line = json.parse(report.lines()[0])
    expect costs(report) == ["contradictory 0", "exceeded 8"]
    expect bounds_in(line.root()) == "0-1440 0-1440" and safe_minute(line.root()) == 0
  })
}

test "the log agrees with the report if the window is too short for any limit to be exceeded" {
  Scene { fridges: [Fridge { id: "a" }], window: (0, 30) }.play(() => {
    Peers.report(Fridge { id: "a", reads: [(10, 15, 11)] }, 0, 20)
    run = run_command(command())
    expect run.exit_code == 0 and verdicts(run.stdout) == ["within_limits"]
    expect run.stderr == "\"a\": within_limits, though its summaries contradict each other\n"
  })
}

test "with no allowance, a doubtful unit is unknown" {
  Scene { fridges: [Fridge { id: "door", reads: [(100, 105, 11)] }], allowance: 0 }.play(() => {
    run = run_command(command())
    expect run.exit_code == 3 and verdicts(run.stdout) == ["allowance_spent"]
    expect run.stdout.contains(`"total_minutes":{"least":1,"most":719}`)
  })
}

test "a run that crosses two periods is found" {
  Scene { fridges: [outage] }.play(() => {
    run = run_command(command())
    expect run.exit_code == 1 and verdicts(run.stdout) == ["exceeded"]
  })
}

test "a gap in the readings is never passed as safe" {
  fridges = [
    Fridge { id: "short", unrecorded: [(100, 120), (300, 320)] },
    Fridge { id: "long", unrecorded: [(100, 140)] },
  ]
  Scene { fridges }.play(() => {
    expect verdicts(run_command(command()).stdout) == ["within_limits", "no_useful_detail"]
  })
}

// ## Summaries that take too long to search

// Runs a job for some days that each lack 600 readings and have three stray pieces, and then one
// whose pieces show that no run is over 790 minutes. Returns the unit's line of the report.
fn judge_gappy_days(days: Int) -> Text {
  var gaps = List<(Int, Int)>(), spans = List<(Int, Int)>()
  for start in 0..days * day by day {
    gaps += [(start + 300, start + 600), (start + 700, start + 1000)]
    for (from, to) in [(0, day), (250, 300), (650, 700), (1100, 1150)] {
      spans.push((start + from, start + to))
    }
  }

  last = days * day
  gaps += [(last, last + 500), (last + 900, last + 1400)]
  for (from, to) in [(0, day), (800, 900), (900, 1400), (1400, day)] {
    spans.push((last + from, last + to))
  }

  fridge = Fridge { id: "gappy", unrecorded: gaps, reports: spans, memory: 30 * day }
  terms = `"max_total_minutes":100000,"max_continuous_minutes":800`
  var line = ""
  Scene { fridges: [fridge], allowance: 100, window: (0, last + day), terms }.play(() => {
    wait(1m * last)
    line = run_command(command()).stdout
  })

  expect Peers.asked == [] and line.contains(`"pieces_spent":0}`)
  line
}

test "nothing is requested if it would take too long to tell that the verdict is certain" {
  line = judge_gappy_days(9)
  expect verdicts(line) == ["too_intricate"]
  expect json.parse(line).at("continuous_minutes").at("most").int() >= 790
}

test "three days with long gaps and stray pieces are searched to the end" {
  line = judge_gappy_days(3)
  expect verdicts(line) == ["within_limits"]
  expect line.contains(`"total_minutes":{"least":0,"most":2800}`)
  expect line.contains(`"continuous_minutes":{"least":0,"most":790}`)
}

test "a few summaries that overlap a gap don't keep a spoiled unit from being asked" {
  fridge = Fridge { id: "a", reads: [(330, 430, 11.5)], unrecorded: [(510, 540)] }
  has_more = each(false, true)
  Scene { fridges: [fridge], allowance: 100 }.play(() => {
    if has_more {
      for (from, to) in [(300, 420), (180, 540), (240, 960)] { Peers.report(fridge, from, to) }
    }

    report = run_command(command()).stdout
    expect verdicts(report) == ["exceeded"] and (has_more or costs(report) == ["exceeded 12"])
  })
}

// ## Against the true history

type Start = Int where 0 <= it < day
type Length = Int where 1 <= it <= 45
type Stretches = List<(Start, Length)> where it.size <= 4

fn spans(stretches: Stretches) -> List<(Int, Int)> {
  stretches.map(((start, length)) => (start, start + length))
}

// Returns how many of the day's minutes are in these spans, in all and in a row.
fn exposure_in(out: [(Int, Int)]) -> (Int, Int) {
  var total = 0, run = 0, longest = 0
  for minute in 0..day {
    run = if out.any(((from, to)) => from <= minute < to) { run + 1 } else { 0 }
    (total, longest) = (total + min(run, 1), max(longest, run))
  }

  (total, longest)
}

test "the report holds the truth, and is certain if every reading can be had" (
  warm: Stretches,
  gap: (Start, Length)?,
  is_flaky: Bool,
) {
  unrecorded = spans(if gap is some(stretch) { [stretch] } else { [] })
  reads: List<(Int, Int, Celsius)> = spans(warm).map(((from, to)) => (from, to, 11))
  fridge = Fridge { id: "a", reads, unrecorded, reply_delays: [20s, 3m, 20s] }
  Scene { fridges: [fridge], allowance: 10_000 }.play(() => {
    worker = start_command(command("--patience 2m --wait 100h"))
    wait(1s)
    if is_flaky { set_peer("gateway", :flaky(10), optional: true) }
    expect worker.wait_for_exit(100h) is not none
    line = json.parse(worker.stdout())
    (in_all, in_a_row) = (line.at("total_minutes"), line.at("continuous_minutes"))

    expect (spans(warm) + unrecorded).all(((from, _)) => safe_minute(line.root()) <= from)

    // The minutes with no reading may have been as they seem, or all out of range.
    for (total, longest) in [exposure_in(spans(warm)), exposure_in(spans(warm) + unrecorded)] {
      expect in_all.at("least").int() <= total <= in_all.at("most").int()
      expect in_a_row.at("least").int() <= longest <= in_a_row.at("most").int()
      truth = if total > 60 or longest > 30 { "exceeded" } else { "within_limits" }
      verdict = line.at("verdict").text()
      expect verdict == truth or (verdict == "unknown" and gap is not none)
    }
  })
}
