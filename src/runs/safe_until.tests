// Until when a unit is reported to have been safe.
import server/scenarios { Peers, run_command }
import ./lines { outcome_of, safe_minutes, verdicts }
import ./scene { Scene, alarmed, command }
import ./site { Fridge, Site, day }

with scenarios
with Peers = Site.new()

test "a unit that only touches the ends of the range is safe to the end of the window" {
  fridge = Fridge { id: "a", reads: [(100, 200, 2), (800, 900, 8)] }
  Scene { fridges: [fridge], allowance: 100 }.play(() => {
    expect run_command(command()).stdout
      == `{"unit":"a","customer":"clinic","verdict":"within_limits",`
        + `"total_minutes":{"least":0,"most":0},"continuous_minutes":{"least":0,"most":0},`
        + `"safe_until":"2027-03-01T08:00:00Z","pieces_spent":0}`
        + "\n"
    expect Peers.asked == []
  })
}

test "the detail that settled the verdict shows how long the unit was safe" {
  allowance = each(100, 0)
  fridge = Fridge { id: "a", reads: [(700, 750, 11.5)] }
  Scene { fridges: [fridge], allowance }.play(() => {
    outcome = outcome_of(run_command(command()).stdout)
    expect outcome == if allowance == 0 { ("unknown", 0, 0) } else { ("exceeded", 24, 697) }
    expect Peers.asked.has(("a", 675, 720)) == (allowance > 0)
  })
}

test "a short excursion ends safe_until, though the unit is within limits" {
  allowance = each(100, 0)
  fridge = Fridge { id: "a", reads: [(1000, 1005, 11.5)] }
  Scene { fridges: [fridge], allowance }.play(() => {
    line = run_command(command()).stdout
    expect outcome_of(line)
      == if allowance == 0 { ("unknown", 0, 720) } else { ("within_limits", 12, 990) }

    count = Peers.asked.size
    expect run_command(command()).stdout == line and Peers.asked.size == count
  })
}

test "summaries that overlap vouch together, in whatever order they arrive" (ranks: [u8; 5]) {
  spans = [(0, day), (300, 800), (0, 400), (820, 880), (0, 400)]
  reports = List.filled_by(5, i => i).sorted_by(i => ranks[i]).map(i => spans[i])
  fridge = Fridge { id: "a", reads: [(900, 1000, 11.5)], reports }
  Scene { fridges: [fridge], allowance: 0 }.play(() => {
    expect outcome_of(run_command(command()).stdout) == ("unknown", 0, 800)
  })
}

test "safe_until stays inside a window that begins and ends within periods" {
  is_warm = each(false, true)
  fridge = Fridge { id: "a", reads: if is_warm { [(50, 60, 11.5)] } else { [] } }
  Scene { fridges: [fridge], allowance: 0, window: (100, 1340) }.play(() => {
    expect outcome_of(run_command(command()).stdout).2 == if is_warm { 100 } else { 1340 }
  })
}

test "a gap in the readings ends safe_until, and nothing is bought to find the gap" {
  Scene { fridges: [Fridge { id: "a", unrecorded: [(1000, 1001)] }] }.play(() => {
    expect outcome_of(run_command(command()).stdout) == ("within_limits", 0, 720)
  })
}

test "a unit that contradicts itself was never known to be safe, even if it's within limits" {
  Scene { fridges: [Fridge { id: "a" }], window: (0, 30) }.play(() => {
    Peers.report(Fridge { id: "a", reads: [(10, 15, 11)] }, 0, 20)
    expect outcome_of(run_command(command()).stdout) == ("within_limits", 0, 0)
  })
}

test "each alarm has its own safe_until, by its own threshold" {
  fridges = [Fridge { id: "a", reads: [(200, 320, 11.5), (1000, 1100, -2)] }]
  Scene { ..alarmed, fridges }.play(() => {
    line = run_command(command()).stdout
    expect outcome_of(line) == ("exceeded", 20, 180) and safe_minutes(line) == [180, 990, 180]
  })
}

test "a gap in the readings ends every alarm's safe_until" {
  Scene { ..alarmed, fridges: [Fridge { id: "a", unrecorded: [(1000, 1001)] }] }.play(() => {
    expect safe_minutes(run_command(command()).stdout) == [720, 720, 720]
  })
}

test "a contradiction leaves no safe time even for an alarm that it isn't about" {
  Scene { ..alarmed, fridges: [Fridge { id: "a", reports: [(0, day)] }] }.play(() => {
    Peers.report(Fridge { id: "a", reads: [(800, 900, 11.5)] }, 800, 900)
    line = run_command(command()).stdout
    expect outcome_of(line) == ("unknown", 0, 0) and verdicts(line) == ["contradictory"]
    expect safe_minutes(line) == [0, 0, 0]
  })
}
