// The job file: which units to judge, over what time, by whose limits and with what allowance.
import json { Json }
import ./alarm { Alarm }
import ./span { Minutes, Span, Timestamp }
import ./summary { Celsius, Range }
import ./unit { Terms }
import ./verdict { Limits, no_limit }

const max_alarms = 5

pub data Job { window: Span, allowance: Size, units: List<Terms> }

pub type Invalid = malformed(json.Error) | repeated_unit(Text)

Invalid is Shown {
  fn text(self) -> LogLine {
    match self {
      :malformed(e) => "{e}"
      :repeated_unit(id) => "the unit {id} is listed twice"
    }
  }
}

data JobFile { from: Timestamp, to: Timestamp, allowance: Size, customers: List<Customer> }
  where from < to, "`from` must be before `to`"

JobFile is Json

data Customer {
  name: Text,
  safe_celsius: Range,
  max_total_minutes: Minutes?,
  max_continuous_minutes: Minutes?,
  alarms: List<AlarmListing> = [],
  units: List<Listing>,
}
  where not alarms.is_empty()
      or (max_total_minutes is not none and max_continuous_minutes is not none),
    "needs both `max_total_minutes` and `max_continuous_minutes`, unless it has an alarm",
    alarms.size <= max_alarms, "can have at most five alarms",
    Set.of(alarms.map(each => each.name)).size == alarms.size, "has two alarms with the same name",
    alarms.all(each => each.is_beyond(safe_celsius)),
    "has an alarm whose threshold isn't at or beyond that end of `safe_celsius`"

Customer is Json { null_is_none = false }

data AlarmListing {
  name: Id,
  below_celsius: Celsius?,
  above_celsius: Celsius?,
  max_total_minutes: Minutes?,
  max_continuous_minutes: Minutes?,
}
  where (below_celsius is none) != (above_celsius is none),
    "needs exactly one of `below_celsius` and `above_celsius`",
    max_total_minutes is not none or max_continuous_minutes is not none,
    "needs `max_total_minutes`, `max_continuous_minutes` or both"

AlarmListing is Json { null_is_none = false }

fn AlarmListing.range(self) -> Range {
  if @below_celsius is some(low) { return alarm.not_below(low) }
  alarm.not_above(@above_celsius else panic("it has one threshold"))
}

fn AlarmListing.is_beyond(self, safe: Range) -> Bool {
  @range().has(safe.low) and @range().has(safe.high)
}

fn AlarmListing.alarm(self) -> Alarm {
  claim result.name == @name
  claim result.limits.total == (@max_total_minutes else no_limit)
    and result.limits.continuous == (@max_continuous_minutes else no_limit)

  // A minute counts just if it's strictly beyond the threshold.
  claim every degrees: Celsius {
    (degrees < result.limits.safe.low or degrees > result.limits.safe.high)
      == ((@below_celsius is some(low) and degrees < low)
        or (@above_celsius is some(high) and degrees > high))
  }

  limits = Limits {
    safe: @range(),
    total: @max_total_minutes else no_limit,
    continuous: @max_continuous_minutes else no_limit,
  }

  Alarm { name: @name, limits }
}

data Listing { id: Id, memory_minutes: Minutes }
type Id = Text where not it.is_empty(), "can't be empty"

// A misspelled field is refused, so that nobody relies on a setting that was never read.
pub fn parse(contents: [u8]) -> Job {
  claim if succeeds { result.units.all_distinct(each => each.id) }
  claim every file: JobFile {
    if succeeds and json.means_strictly(contents, file) { result == file.job() }
  }

  file = json.decode_strict<JobFile>(contents) catch e { fail Invalid.malformed(e) }
  file.job()
}

fn Customer.terms(self, listing: Listing) -> Terms {
  claim result.id == listing.id and result.limits.safe == @safe_celsius
  claim result.alarms.size == @alarms.size
    and every i, each in @alarms { result.alarms[i] == each.alarm() }
  claim result.limits.total == (@max_total_minutes else no_limit)
    and result.limits.continuous == (@max_continuous_minutes else no_limit)

  limits = Limits {
    safe: @safe_celsius,
    total: @max_total_minutes else no_limit,
    continuous: @max_continuous_minutes else no_limit,
  }

  alarms = @alarms.map(each => each.alarm())
  Terms { id: listing.id, customer: @name, limits, memory: listing.memory_minutes, alarms }
}

fn JobFile.job(self) -> Job {
  claim if succeeds {
    result.allowance == @allowance and result.window == Span.of_times(@from, @to)
  }

  // Every unit that's listed is in the job, once, with its own customer's limits.
  claim if succeeds { result.units.all_distinct(each => each.id) }
  claim if succeeds {
    every customer in @customers {
      every listing in customer.units { result.units.has(customer.terms(listing)) }
    }
  }

  units = @customers.flat_map(customer => customer.units.map(listing => customer.terms(listing)))
  var ids = Set<Text>()
  for each in units {
    if not ids.add(each.id) { fail Invalid.repeated_unit(each.id) }
  }

  window = Span.of_times(@from, @to) else panic("`from` is before `to`")
  Job { window, allowance: @allowance, units }
}
