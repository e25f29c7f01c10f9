// The final report, which has a line of JSON for each unit.
import json { Json }
import time
import ./fleet { Fleet }
import ./holdback { Holdback }
import ./span { Bounds, Minute }
import ./truth { Truth }
import ./unit { Terms, Unit }
import ./verdict { AlarmFinding, Finding, Verdict }

data Line {
  unit: Text,
  customer: Text,
  verdict: Verdict,
  reason: Reason?,
  total_minutes: Bounds,
  continuous_minutes: Bounds,
  safe_until: time.Timestamp,
  pieces_spent: Int,
  alarms: List<AlarmLine>?,
}

data AlarmLine {
  name: Text,
  verdict: Verdict,
  total_minutes: Bounds,
  continuous_minutes: Bounds,
  safe_until: time.Timestamp,
}

Line is Json

// A Moment would be written with milliseconds.
fn timestamp(minute: Minute) -> time.Timestamp {
  // A job whose window ends any later is refused.
  claim if minute < span.end_of_time { result.moment().micros() == minute * 60_000_000 }

  time.Timestamp.of(span.start_of(minute))
}

// Why a verdict is unknown.
type Reason =
  | contradictory
  | too_intricate
  | no_useful_detail
  | allowance_spent
  | no_reply
  | asleep
  | declined
  | stopped_early

fn reason(all: Fleet, each: Unit, is_held_back: Bool, now: Moment) -> Reason? {
  if all.inbox.is_behind_on(each.terms.id) and not each.finding.is_conclusive() {
    return :stopped_early
  }

  if each.finding.is_too_intricate { return :too_intricate }

  state = each.state(now, all.plan.patience)
  if state.wanted() is some(next) {
    is_overdue = state is :ready(_) and each.unanswered.tries > 0
    if is_held_back or is_overdue { return :no_reply }
    if not all.can_afford(next) { return :allowance_spent }
  }

  match state {
    :settled => none
    :contradictory => :contradictory
    :out_of_detail => :no_useful_detail
    :awaiting_reply => :no_reply
    :asleep(_, _) | :oversleeping(_) => :asleep
    :declined(_) => :declined
    :collecting | :ready(_) => :stopped_early
  }
}

spec fn Line.gives(self, finding: Finding) -> Bool {
  @verdict == finding.verdict
    and @total_minutes == finding.exposure.total
    and @continuous_minutes == finding.exposure.continuous
    and match @alarms {
      none => finding.alarms.is_empty()
      some(lines) => lines.size > 0
        and lines.size == finding.alarms.size
        and every i, found in finding.alarms { lines[i].gives(found) }
    }
}

spec fn AlarmLine.gives(self, found: AlarmFinding) -> Bool {
  @name == found.name
    and @verdict == found.verdict
    and @total_minutes == found.exposure.total
    and @continuous_minutes == found.exposure.continuous
}

// Whether the line and each of its alarms has the unit's time for its own range.
spec fn Line.gives_times_of(self, each: Unit) -> Bool {
  @safe_until == timestamp(each.safe_until(each.terms.limits.safe))
    and (@alarms is none
      or (@alarms is some(lines) and every i, line in lines {
        each.terms.alarms.get(i) is some(given)
          and line.safe_until == timestamp(each.safe_until(given.limits.safe))
      }))
}

fn line_for(all: Fleet, each: Unit, is_held_back: Bool, now: Moment) -> Line {
  claim result.unit == each.terms.id and result.gives(each.finding)
  claim result.gives_times_of(each)

  alarms = List.filled_by(each.finding.alarms.size, i => {
    found = each.finding.alarms[i]
    AlarmLine {
      name: found.name,
      verdict: found.verdict,
      total_minutes: found.exposure.total,
      continuous_minutes: found.exposure.continuous,
      safe_until: timestamp(each.safe_until(each.terms.alarms[i].limits.safe)),
    }
  })

  Line {
    unit: each.terms.id,
    customer: each.terms.customer,
    verdict: each.finding.verdict,
    reason: reason(all, each, is_held_back, now),
    total_minutes: each.finding.exposure.total,
    continuous_minutes: each.finding.exposure.continuous,
    safe_until: timestamp(each.safe_until(each.terms.limits.safe)),
    pieces_spent: each.pieces_spent,
    alarms: if alarms.is_empty() { none } else { alarms },
  }
}

pub type Report { lines: List<Line> }

// `listed` has the job's units.
pub fn of(all: Fleet, listed: [Terms], now: Moment) -> Report {
  claim result.lists(listed)

  // Each line judges its own unit's summaries, by the job's limits for that unit.
  claim if listed == all.roster {
    every i, terms in listed {
      all.units.get(terms.id) is some(each)
        and result.lines[i].gives(each.finding)
        and result.lines[i].gives_times_of(each)
        and unit.is_up_to_date(each.finding, each.summaries, terms, all.plan.window)
        and every actual: Truth {
          if actual.safe == terms.limits.safe
              and each.summaries.all(told => actual.is_described_by(told)) {
            each.finding.is_true_of_unit(actual, terms.limits, terms.alarms, all.plan.window)
          }
        }
    }
  }

  holdback = Holdback.among(all.units, now, all.plan.patience)
  Report {
    lines: listed.map(terms => {
      each = all.units.get(terms.id) else panic("the fleet has the job's units")
      line_for(all, each, holdback.holds_back(each, now), now)
    }),
  }
}

// Whether it has a line for each of these units, in order, and no others.
pub spec fn Report.lists(self, listed: [Terms]) -> Bool {
  @lines.size == listed.size and every i, terms in listed { @lines[i].unit == terms.id }
}

pub spec fn Report.has(self, wanted: Verdict) -> Bool { @lines.any(line => line.verdict == wanted) }

pub fn Report.exit_code(self) -> u8 {
  claim (result == 0) == @lines.all(line => line.verdict is :within_limits)
  claim (result == 1) == @has(:exceeded)
  claim result is 0 | 1 | 3

  if @lines.any(line => line.verdict is :exceeded) {
    1
  } else if @lines.any(line => line.verdict is :unknown) {
    3
  } else {
    0
  }
}

pub fn Report.text(self) -> Text { @lines.map(line => "{json.encode(line)}\n").join("") }
