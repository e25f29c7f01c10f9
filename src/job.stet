// The job file: which units to judge, over what time, by whose limits and with what allowance.
import json { Json }
import ./span { Minutes, Span, Timestamp }
import ./summary { Range }
import ./unit { Terms }
import ./verdict { Limits }

pub data Job { window: Span, allowance: Size, units: List<Terms> }

pub type Invalid = malformed(json.Error) | repeated_unit(Text)

Invalid is Shown {
  fn text(self) -> LogLine {
    match self {
      :malformed(e) => "{e}"
      :repeated_unit(id) => "the unit {id} is listed twice"
    }
  }
}

data JobFile { from: Timestamp, to: Timestamp, allowance: Size, customers: List<Customer> }
  where from < to, "`from` must be before `to`"

JobFile is Json

data Customer {
  name: Text,
  safe_celsius: Range,
  max_total_minutes: Minutes,
  max_continuous_minutes: Minutes,
  units: List<Listing>,
}

data Listing { id: Id, memory_minutes: Minutes }
type Id = Text where not it.is_empty(), "can't be empty"

// A misspelled field is refused, so that nobody relies on a setting that was never read.
pub fn parse(contents: [u8]) -> Job {
  file = json.decode_strict<JobFile>(contents) catch e { fail Invalid.malformed(e) }
  var units = List<Terms>(), ids = Set<Text>()
  for customer in file.customers {
    limits = Limits {
      safe: customer.safe_celsius,
      total: customer.max_total_minutes,
      continuous: customer.max_continuous_minutes,
    }

    for Listing { id, memory_minutes } in customer.units {
      if not ids.add(id) { fail Invalid.repeated_unit(id) }
      units.push(Terms { id, customer: customer.name, limits, memory: memory_minutes })
    }
  }

  window = Span.of_times(file.from, file.to) else panic("`from` is before `to`")
  Job { window, allowance: file.allowance, units }
}
