const sample = """
  \{"from": "1970-01-01T01:00:00Z", "to": "1970-01-01T04:00:00+01:00", "allowance": 40,
   "customers": [\{"name": "clinic", "safe_celsius": \{"low": 2, "high": 8.5},
     "max_total_minutes": 60, "max_continuous_minutes": 30,
     "units": [\{"id": "a", "memory_minutes": 1440}, \{"id": "b", "memory_minutes": 0}]}]}
  """

// Returns what's wrong with the sample after an edit.
fn complaint(before: Str, after: Str) -> Text {
  _ = parse(sample.replace(before, after)) catch e { return "{e}" }
  "nothing"
}

test "each unit gets its customer's limits" {
  limits = Limits { safe: Range { low: 2, high: 8.5 }, total: 60, continuous: 30 }
  expect parse(sample) == Job {
    window: Span { from: 60, to: 180 },
    allowance: 40,
    units: [
      Terms { id: "a", customer: "clinic", limits, memory: 1440 },
      Terms { id: "b", customer: "clinic", limits, memory: 0 },
    ],
  }
}

test "a mistake is refused, with its place" {
  expect complaint(`"b"`, `"a"`) == "the unit a is listed twice"
  expect complaint(`"b"`, `""`).contains("units[1].id")
  expect complaint("T04:00", "T02:00").contains("must be before")
  expect complaint("01:00:00Z", "01:00:30Z").contains("whole minute")
  expect complaint("1970-01-01T01", "1969-01-01T01").contains("from 1970")
  expect complaint("1970-01-01T04:00:00+01:00", "9999-12-31T23:59:00-23:00").contains("9999")
  expect complaint("8.5", "1").contains("low is above high")
  expect complaint(": 40", ": -1").contains("allowance")
  expect complaint("max_total_minutes", "max_total").contains("max_total")
}

const own_limits = `"max_total_minutes": 60, "max_continuous_minutes": 30`

const alarms = `"alarms": [{"name": "frost", "below_celsius": 2, "max_total_minutes": 5},`
  + `{"name": "heat", "above_celsius": 8.5, "max_continuous_minutes": 7}]`

test "each unit gets its customer's alarms, and a limit that's left out is never reached" {
  job = parse(sample.replace(own_limits, alarms))
  expect job.units.size == 2
  for terms in job.units {
    expect terms.limits.total == no_limit and terms.limits.continuous == no_limit
    expect terms.alarms == [
      Alarm {
        name: "frost",
        limits: Limits { safe: alarm.not_below(2), total: 5, continuous: no_limit },
      },
      Alarm {
        name: "heat",
        limits: Limits { safe: alarm.not_above(8.5), total: no_limit, continuous: 7 },
      },
    ]
  }
}

fn alarm_complaint(before: Str, after: Str) -> Text {
  complaint(own_limits, alarms.replace(before, after))
}

test "a mistake in an alarm is refused, with its reason" {
  expect alarm_complaint(`"below_celsius": 2,`, "").contains("exactly one of")
  expect alarm_complaint(": 2,", `: 2, "above_celsius": 9,`).contains("exactly one of")
  expect alarm_complaint(": 2,", `: 2, "above_celsius": null,`).contains("alarms[0].above_celsius")
  expect alarm_complaint(`, "max_total_minutes": 5`, "").contains("or both")
  expect alarm_complaint(": 5", ": -1").contains("alarms[0].max_total_minutes")
  expect alarm_complaint("heat", "").contains("alarms[1].name")
  expect alarm_complaint("heat", "frost").contains("same name")
  expect alarm_complaint("8.5", "8.49").contains("`safe_celsius`")
  expect alarm_complaint(": 2,", ": 9,").contains("`safe_celsius`")
  expect alarm_complaint("8.5", "8.505").contains("alarms[1].above_celsius")
  expect complaint(own_limits, `"max_total_minutes": null, ` + alarms).contains("max_total_minutes")
  expect complaint(own_limits, own_limits + `, "alarms": null`).contains("alarms")
  expect complaint(`"max_total_minutes": 60,`, "").contains("unless it has an alarm")
  expect complaint(`"max_continuous_minutes": 30,`, "").contains("unless it has an alarm")
}

test "a damaged file is read or refused" (position: u16, new_byte: u8, has_alarms: Bool) {
  var contents =
    sample.replace(own_limits, if has_alarms { alarms } else { own_limits }).into_bytes()
  contents[Int(position) % contents.size] = new_byte
  _ = parse(contents) catch _ { return }
}
