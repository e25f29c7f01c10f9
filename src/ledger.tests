import system { FakeDisk }
import ./span { Span }

with Fs, Disk, FileInfo, FileControl = FakeDisk.new()

fn request(id: Str) -> Request {
  Request { unit: id, span: Span { from: 0, to: 60 }, pieces: 4, at: Moment.from_ms(3_600_123) }
}

fn line(entry: Entry) -> Text { "{json.encode(entry)}\n" }

test "what was charged and not refunded is still paid for after a restart" {
  io.make_folders("state")
  (ledger, paid) = open("state")
  expect paid == []
  for id in ["a", "b", "c"] { ledger.record(:charged(request(id))) }
  ledger.record(:refunded(request("b")))
  expect open("state").1 == [request("a"), request("c")]
}

test "a torn last line is cut off, so that the next entry can be read" {
  io.make_folders("state")
  whole = line(:charged(request("a")))
  torn = whole[..each(1, 30, whole.size - 2)] + each("", "\n")
  io.save("state/ledger.jsonl", whole + torn)
  open("state").0.record(:charged(request("b")))
  expect open("state").1 == [request("a"), request("b")]
}

test "damage before the last line is refused, so that it can't free some allowance" {
  charge = line(:charged(request("a")))
  expect replay(charge + "?\n" + charge) fails Damaged { line_number: 2 }
  expect replay(charge + line(:refunded(request("b")))) fails Damaged { line_number: 2 }
}

test "a request that's charged twice and refunded once is still paid for once" {
  (charge, refund) = (line(:charged(request("a"))), line(:refunded(request("a"))))
  expect replay(charge + charge + refund).0 == [request("a")]
  expect replay(charge + refund + refund) fails Damaged { line_number: 3 }
}

test "an entry with no count of replies, as older ledgers have, is still read" {
  older = `{"charged":{"unit":"a","span":{"from":0,"to":60},"pieces":4,`
    + `"at":"1970-01-01T01:00:00.123Z"}}`
  expect replay(older + "\n").0 == [request("a")]
}

// A refund is matched by comparing whole requests, so nothing may be lost in writing one.
test "a refund matches its charge, whatever the unit's name and the time" (
  id: Text,
  at: Moment,
  replies_heard: Size?,
) {
  asked = Request { ..request(id), at, replies_heard }
  expect replay(line(:charged(asked))).0 == [asked]
  expect replay(line(:charged(asked)) + line(:refunded(asked))).0 == []
}
