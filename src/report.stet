// The final report, which has a line of JSON for each unit.
import json { Json }
import ./fleet { Fleet }
import ./span { Bounds }
import ./unit { Unit }
import ./verdict { Verdict }

data Line {
  unit: Text,
  customer: Text,
  verdict: Verdict,
  reason: Reason?,
  total_minutes: Bounds,
  continuous_minutes: Bounds,
  pieces_spent: Int,
}

Line is Json

// Why a verdict is unknown.
type Reason =
  | contradictory
  | no_useful_detail
  | allowance_spent
  | no_reply
  | asleep
  | declined
  | stopped_early

fn reason(all: Fleet, each: Unit, now: Moment) -> Reason? {
  match each.state(now, all.plan.patience) {
    :settled => none
    :contradictory => :contradictory
    :out_of_detail => :no_useful_detail
    :awaiting_reply => :no_reply
    :collecting => :stopped_early
    :ready(_) if each.awaited is not none => :no_reply
    :ready(next) | :delayed(_, next) if not all.can_afford(next) => :allowance_spent
    :ready(_) => :stopped_early
    :delayed(delay, _) => if delay.is_asleep { :asleep } else { :declined }
  }
}

fn line_for(all: Fleet, each: Unit, now: Moment) -> Line {
  // A line gives the finding for everything that the unit has said.
  spec finding = verdict.judge(each.summaries, each.terms.limits, each.window)
  claim result.unit == each.terms.id and result.verdict == finding.verdict
  claim result.total_minutes == finding.exposure.total
  claim result.continuous_minutes == finding.exposure.continuous

  Line {
    unit: each.terms.id,
    customer: each.terms.customer,
    verdict: each.finding.verdict,
    reason: reason(all, each, now),
    total_minutes: each.finding.exposure.total,
    continuous_minutes: each.finding.exposure.continuous,
    pieces_spent: each.pieces_spent,
  }
}

pub data Report { text: Text, exit_code: u8 }

pub fn of(all: Fleet, now: Moment) -> Report {
  lines = all.units.map((_, each) => line_for(all, each, now))
  exit_code: u8 = if lines.any(line => line.verdict is :exceeded) {
    1
  } else if lines.any(line => line.verdict is :unknown) {
    3
  } else {
    0
  }

  Report { text: lines.map(line => "{json.encode(line)}\n").join(""), exit_code }
}
