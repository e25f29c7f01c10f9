// Reads the lines of a report.
import json
import time
import ./site { minute_at }

// Returns a report's verdicts, with the reason in place of each one that's unknown.
pub fn verdicts(report: Str) -> List<Text> {
  report.lines().map(line => {
    fields = json.parse(line)
    copy (fields.at("reason").opt_text() else fields.at("verdict").text())
  })
}

// Gives each line's reason or verdict, and the pieces that it took.
pub fn costs(report: Str) -> List<Text> {
  lines = report.lines()
  found = verdicts(report)
  List.filled_by(lines.size, i => "{found[i]} {json.parse(lines[i]).at("pieces_spent").int()}")
}

// Gives a line's verdict, the pieces that it took and the minute until which it was safe.
pub fn outcome_of(line: Str) -> (Text, Int, Int) {
  fields = json.parse(line)
  (fields.at("verdict").text(), fields.at("pieces_spent").int(), safe_minute(fields.root()))
}

pub fn safe_minute(fields: json.Node) -> Int {
  minute_at(time.parse(fields.at("safe_until").text()) else panic("it's a time"))
}

// Gives the line's own minute, and then each alarm's.
pub fn safe_minutes(line: Str) -> List<Int> {
  fields = json.parse(line)
  [safe_minute(fields.root())] + fields.at("alarms").items().map(each => safe_minute(each))
}

// Gives the bounds in all, and then in a row.
pub fn bounds_in(fields: json.Node) -> Text {
  ["total_minutes", "continuous_minutes"]
    .map(name => "{fields.at(name).at("least").int()}-{fields.at(name).at("most").int()}")
    .join(" ")
}

pub fn alarms_in(line: Str) -> List<Text> {
  fields = json.parse(line)
  var found = List<Text>()
  for each in fields.at("alarms").items() {
    found.push("{each.at("name").text()} {each.at("verdict").text()} {bounds_in(each)}")
  }

  found
}
