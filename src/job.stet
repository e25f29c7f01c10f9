// The job file: which units to judge, over what time, by whose limits and with what allowance.
import json { Json }
import ./span { Minutes, Span, Timestamp }
import ./summary { Range }
import ./unit { Terms }
import ./verdict { Limits }

pub data Job { window: Span, allowance: Size, units: List<Terms> }

pub type Invalid = malformed(json.Error) | repeated_unit(Text)

Invalid is Shown {
  fn text(self) -> LogLine {
    match self {
      :malformed(e) => "{e}"
      :repeated_unit(id) => "the unit {id} is listed twice"
    }
  }
}

data JobFile { from: Timestamp, to: Timestamp, allowance: Size, customers: List<Customer> }
  where from < to, "`from` must be before `to`"

JobFile is Json

data Customer {
  name: Text,
  safe_celsius: Range,
  max_total_minutes: Minutes,
  max_continuous_minutes: Minutes,
  units: List<Listing>,
}

data Listing { id: Id, memory_minutes: Minutes }
type Id = Text where not it.is_empty(), "can't be empty"

// A misspelled field is refused, so that nobody relies on a setting that was never read.
pub fn parse(contents: [u8]) -> Job {
  claim if succeeds { result.units.all_distinct(each => each.id) }
  claim every file: JobFile {
    if succeeds and json.means_strictly(contents, file) { result == file.job() }
  }

  file = json.decode_strict<JobFile>(contents) catch e { fail Invalid.malformed(e) }
  file.job()
}

fn Customer.terms(self, listing: Listing) -> Terms {
  claim result.id == listing.id and result.limits.safe == @safe_celsius
  claim result.limits.total == @max_total_minutes
    and result.limits.continuous == @max_continuous_minutes

  limits = Limits {
    safe: @safe_celsius,
    total: @max_total_minutes,
    continuous: @max_continuous_minutes,
  }

  Terms { id: listing.id, customer: @name, limits, memory: listing.memory_minutes }
}

fn JobFile.job(self) -> Job {
  claim if succeeds {
    result.allowance == @allowance and result.window == Span.of_times(@from, @to)
  }

  // Every unit that's listed is in the job, once, with its own customer's limits.
  claim if succeeds { result.units.all_distinct(each => each.id) }
  claim if succeeds {
    every customer in @customers {
      every listing in customer.units { result.units.has(customer.terms(listing)) }
    }
  }

  units = @customers.flat_map(customer => customer.units.map(listing => customer.terms(listing)))
  var ids = Set<Text>()
  for each in units {
    if not ids.add(each.id) { fail Invalid.repeated_unit(each.id) }
  }

  window = Span.of_times(@from, @to) else panic("`from` is before `to`")
  Job { window, allowance: @allowance, units }
}
