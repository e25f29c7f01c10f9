// Customers that have alarms for freezing and heat.
import json
import server/scenarios { Peers, run_command, start_command, wait, write_file }
import ./fridges { door, spoiled }
import ./lines { alarms_in, bounds_in, costs, verdicts }
import ./scene { Scene, alarmed, brisk, command, heat, usual_alarms }
import ./site { Fridge, Site, day }

with scenarios
with Peers = Site.new()

test "a unit that leaves the safe range but sets off no alarm is passed for nothing" {
  Scene { ..alarmed, fridges: [Fridge { id: "a", reads: [(800, 900, -0.5)] }] }.play(() => {
    run = run_command(command())
    nothing = `"total_minutes":{"least":0,"most":0},"continuous_minutes":{"least":0,"most":0},`
      + `"safe_until":"2027-03-01T08:00:00Z"`
    expect run.exit_code == 0 and Peers.asked == []
    expect run.stdout
      == `{"unit":"a","customer":"clinic","verdict":"within_limits",`
        + `"total_minutes":{"least":1,"most":719},"continuous_minutes":{"least":1,"most":719},`
        + `"safe_until":"2027-02-28T20:00:00Z",`
        + `"pieces_spent":0,"alarms":[{"name":"freeze","verdict":"within_limits",`
        + nothing
        + `},{"name":"heat","verdict":"within_limits",`
        + nothing
        + "}]}\n"
  })
}

test "frost spoils what warmth doesn't, and other alarms use the detail that's been bought" {
  fridges = [
    Fridge { id: "warm", reads: [(100, 220, 11.5)] },
    Fridge { id: "frozen", reads: [(100, 200, -2)] },
  ]
  Scene { ..alarmed, fridges }.play(() => {
    first = run_command(command())
    lines = first.stdout.lines()
    expect first.exit_code == 1 and verdicts(first.stdout) == ["within_limits", "exceeded"]
    expect alarms_in(lines[0])[1] == "heat within_limits 2-358 1-358"
    expect alarms_in(lines[1])[0].starts_with("freeze exceeded")
    expect alarms_in(lines[1])[1] == "heat within_limits 0-0 0-0"
    expect first.stderr.lines().sorted()
      == [`"frozen": exceeded, alarm freeze`, `"warm": within_limits`]
    expect Peers.asked.filter(((id, _, _)) => id == "warm") == [("warm", 0, 720)]
    expect Peers.asked.all(((_, _, to)) => to <= 720)

    count = Peers.asked.size
    Scene { ..alarmed, fridges, terms: usual_alarms.replace("600", "700") }.rewrite_job()
    expect run_command(command()).stdout == first.stdout and Peers.asked.size == count
  })
}

test "a gap in the readings may have been frost" {
  allowance = each(100, 0)
  fridges = [Fridge { id: "a", unrecorded: [(100, 190)] }]
  Scene { ..alarmed, fridges, allowance }.play(() => {
    run = run_command(command())
    expect run.exit_code == 3
    expect verdicts(run.stdout)
      == [if allowance == 0 { "allowance_spent" } else { "no_useful_detail" }]
    expect alarms_in(run.stdout) == ["freeze unknown 0-90 0-90", "heat within_limits 0-90 0-90"]
  })
}

test "a warm spell ends a cold run, but not a run outside the safe range" {
  (terms, overall, frost): (Text, Str, Str) = match each(0..4) {
    0 => (usual_alarms, "within_limits", "within_limits")
    1 => (`"max_continuous_minutes":100,` + usual_alarms, "exceeded", "within_limits")
    2 => (
      usual_alarms.replace("60}", `60,"max_total_minutes":80}`),
      "within_limits",
      "within_limits",
    )
    else => (usual_alarms.replace("60}", `60,"max_total_minutes":79}`), "exceeded", "exceeded")
  }

  fridge = Fridge {
    id: "a",
    reads: [(0, 40, -2), (40, 80, 11.5), (80, 120, -2)],
    reports: [(0, 40), (40, 80), (80, 120), (120, day)],
  }

  Scene { ..alarmed, fridges: [fridge], terms }.play(() => {
    line = run_command(command()).stdout
    expect verdicts(line) == [overall] and Peers.asked == []
    expect bounds_in(json.parse(line).root()) == "120-120 120-120"
    expect alarms_in(line) == ["freeze {frost} 80-80 40-40", "heat within_limits 40-40 40-40"]
  })
}

test "nothing is requested for one alarm once another is exceeded" {
  fridges = [Fridge { id: "a", reads: [(0, 720, 11.5), (800, 900, -2)] }]
  Scene { ..alarmed, fridges }.play(() => {
    line = run_command(command()).stdout
    expect verdicts(line) == ["exceeded"] and Peers.asked == []
    expect alarms_in(line) == ["freeze unknown 1-719 1-719", "heat exceeded 720-720 720-720"]
  })
}

test "an alarm that's overwritten isn't asked about, and doesn't stop another being exceeded" {
  fridge = Fridge { id: "a", reads: [(100, 105, 11.5), (1000, 1100, -2)], memory: day + 60 - 700 }
  Scene { ..alarmed, fridges: [fridge] }.play(() => {
    line = run_command(command()).stdout
    expect verdicts(line) == ["exceeded"] and Peers.asked.all(((_, from, _)) => from >= 720)
    expect alarms_in(line)[0].starts_with("freeze exceeded")
    expect alarms_in(line)[1] == "heat unknown 1-719 1-719"
  })
}

test "nothing is requested if every history breaks one alarm or the other" {
  terms = `"alarms":[{"name":"warm","above_celsius":8,"max_continuous_minutes":20},`
    + `{"name":"hot","above_celsius":10,"max_continuous_minutes":10}]`
  peak = each(10, 11)
  fridge = Fridge {
    id: "a",
    reads: [(0, 10, 11), (peak, peak + 1, 12), (12, 32, 9)],
    reports: [(0, 10), (10, 12), (12, 32), (32, 60)],
  }

  Scene { ..alarmed, fridges: [fridge], terms, window: (0, 60) }.play(() => {
    run = run_command(command())
    expect run.exit_code == 1 and verdicts(run.stdout) == ["exceeded"] and Peers.asked == []
    expect alarms_in(run.stdout) == ["warm unknown 31-31 20-21", "hot unknown 11-11 10-11"]
    expect run.stderr == "\"a\": exceeded\n"
  })
}

test "the log names every alarm that's exceeded, and a name can't forge a line" {
  fridge = Fridge { id: "a", reads: [(0, 720, 11.5), (720, day, -2)] }
  terms = usual_alarms.replace("heat", `too\nhot`)
  Scene { ..alarmed, fridges: [fridge], terms }.play(() => {
    expect run_command(command()).stderr == `"a": exceeded, alarm freeze, alarm "too\x0ahot"` + "\n"
  })
}

test "an alarm that's exceeded after its unit is in the report, but not in the log" {
  fridge = Fridge { id: "a", reads: [(0, 720, 11.5), (720, day, -2)], reports: [(0, 720)] }
  slow = Fridge { ..spoiled, reply_delays: [2s] }
  Scene { fridges: [fridge, slow] }.play(() => {
    customers = [
      Scene { ..alarmed, fridges: [fridge] }.customer("pharmacy"),
      Scene { fridges: [slow] }.customer("clinic"),
    ]

    write_file("job.json", alarmed.job_file(customers))
    worker = start_command(command(brisk))
    wait(1s)
    Peers.report(fridge, 720, day)
    expect worker.wait_for_exit(20s) == 1
    expect worker.stderr().lines() == [`"a": exceeded, alarm heat`, `"spoiled": exceeded`]

    report = worker.stdout()
    expect costs(report) == ["exceeded 0", "exceeded 8"]
    expect alarms_in(report.lines()[0])
      == ["freeze exceeded 720-720 720-720", "heat exceeded 720-720 720-720"]
  })
}

fn named_alarms(count: Int) -> Text {
  "\"alarms\":[{List.filled_by(count, i => heat.replace("heat", "heat{i}")).join(",")}]"
}

test "a job with a mistake in its alarms is refused before anything is requested" {
  terms: Text = match each(0..10) {
    0 => usual_alarms.replace("-0.5", `-0.5,"above_celsius":8`)
    1 => usual_alarms.replace(`"above_celsius":8,`, "")
    2 => usual_alarms.replace(`,"max_continuous_minutes":600`, "")
    3 => usual_alarms.replace("heat", "")
    4 => usual_alarms.replace(":8,", ":7.99,")
    5 => usual_alarms.replace("-0.5", "2.01")
    6 => usual_alarms.replace("600", `600,"max_totl_minutes":5`)
    7 => usual_alarms.replace("freeze", "heat")
    8 => named_alarms(6)
    else => `"alarms":[],"max_continuous_minutes":30`
  }

  Scene { ..alarmed, fridges: [door], terms }.play(() => {
    run = run_command(command())
    expect run.exit_code == 2 and run.stdout == "" and Peers.asked == []
  })
}

test "a customer may have five alarms, and another may use the same names or have none" {
  fridges = ["a", "b", "c"].map(id => Fridge { id })
  Scene { ..alarmed, fridges }.play(() => {
    no_alarms = `"alarms":[],"max_total_minutes":0,"max_continuous_minutes":0`
    customers = [
      Scene { fridges: [fridges[0]], terms: named_alarms(5) }.customer("clinic"),
      Scene { fridges: [fridges[1]], terms: named_alarms(1) }.customer("pharmacy"),
      Scene { fridges: [fridges[2]], terms: no_alarms }.customer("school"),
    ]

    write_file("job.json", alarmed.job_file(customers))
    run = run_command(command())
    lines = run.stdout.lines()
    expect run.exit_code == 0 and alarms_in(lines[0]).size == 5
    expect alarms_in(lines[1]) == ["heat0 within_limits 0-0 0-0"]
      and not lines[2].contains("alarms")
  })
}
