const sample = """
  \{"from": "1970-01-01T01:00:00Z", "to": "1970-01-01T04:00:00+01:00", "allowance": 40,
   "customers": [\{"name": "clinic", "safe_celsius": \{"low": 2, "high": 8.5},
     "max_total_minutes": 60, "max_continuous_minutes": 30,
     "units": [\{"id": "a", "memory_minutes": 1440}, \{"id": "b", "memory_minutes": 0}]}]}
  """

// Returns what's wrong with the sample after an edit.
fn complaint(before: Str, after: Str) -> Text {
  _ = parse(sample.replace(before, after)) catch e { return "{e}" }
  "nothing"
}

test "each unit gets its customer's limits" {
  limits = Limits { safe: Range { low: 2, high: 8.5 }, total: 60, continuous: 30 }
  expect parse(sample) == Job {
    window: Span { from: 60, to: 180 },
    allowance: 40,
    units: [
      Terms { id: "a", customer: "clinic", limits, memory: 1440 },
      Terms { id: "b", customer: "clinic", limits, memory: 0 },
    ],
  }
}

test "a mistake is refused, with its place" {
  expect complaint(`"b"`, `"a"`) == "the unit a is listed twice"
  expect complaint(`"b"`, `""`).contains("units[1].id")
  expect complaint("T04:00", "T02:00").contains("must be before")
  expect complaint("01:00:00Z", "01:00:30Z").contains("whole minute")
  expect complaint("1970-01-01T01", "1969-01-01T01").contains("from 1970")
  expect complaint("1970-01-01T04:00:00+01:00", "9999-12-31T23:59:00-23:00").contains("9999")
  expect complaint("8.5", "1").contains("low is above high")
  expect complaint(": 40", ": -1").contains("allowance")
  expect complaint("max_total_minutes", "max_total").contains("max_total")
}

test "a damaged file is read or refused" (position: u16, new_byte: u8) {
  var contents = copy sample.bytes
  contents[Int(position) % contents.size] = new_byte
  _ = parse(contents) catch _ { return }
}
