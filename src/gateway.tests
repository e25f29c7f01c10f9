import ./examples { told }

const hour = Span { from: 0, to: 60 }
const times = `"from":"1970-01-01T00:00:00.000Z","to":"1970-01-01T01:00:00.000Z"`

fn message(fields: Str, now: Moment = span.start_of(60)) -> Message? {
  text = `{"unit":"a","summaries":[{` + "{times},{fields}" + "}]}"
  decode(json.RawJson.read_json(text) else panic("that's JSON"), now) catch _ { none }
}

test "a summary is read with its missing readings" {
  expect message(`"low":2.5,"high":8,"missing":3,"battery":9`)?.summaries
    == [told(0, 60, 2.5, 8, 3)]
  expect message(`"missing":60`)?.summaries == [Summary { span: hour, extremes: none, missing: 60 }]
}

test "a summary that can't be true, or doesn't count its gaps, is refused" {
  expect message(
    each(
      `"low":4,"high":5`,
      `"low":4,"high":5,"missing":59`,
      `"low":4,"high":4,"missing":61`,
      `"low":4,"high":5,"missing":-1`,
      `"low":5,"high":4,"missing":0`,
      `"low":4,"missing":0`,
      `"low":4,"high":8.001,"missing":0`,
      `"low":4,"high":9,"high":5,"missing":0`,
      `"missing":0`,
    )
  ) is none
}

test "minutes that haven't happened can't have been safe" {
  expect message(`"low":4,"high":5,"missing":0`, span.start_of(55)) is not none
  expect message(`"low":4,"high":5,"missing":0`, span.start_of(54)) is none
}

test "a bad message doesn't hide the others" {
  page = `{"messages":[7,{"unit":"a","summaries":[],"reply_to":{`
    + times
    + `}}],"next":2,"has_more":false}`
  with Http = web.FakeHttp { replies: [web.reply(200, page)] } {
    expect at("http://gateway.example").read(hour, 0).messages
      == [Message { unit: "a", summaries: [], reply_to: hour }]
  }
}

test "a feed that never moves on is a failure" {
  page = `{"messages":[],"next":2,"has_more":true}`
  with Http = web.FakeHttp { replies: [web.reply(200, page)] } {
    expect at("http://gateway.example").read(hour, 2) fails error.Error { .. }
  }
}

fn outcome_of(status: u16, body: Str = "") -> Outcome {
  with Http = web.FakeHttp { replies: [web.reply(status, body)] } {
    at("http://gateway.example")
      .ask(Request { unit: "a", span: hour, pieces: 4, at: Moment.epoch() })
  }
}

test "only a refusal shows that a request cost nothing" {
  expect outcome_of(202) is :accepted
  expect outcome_of(409, `{"wakes_at":"1970-01-01T02:00:00Z"}`) is :asleep(until)
    and until == span.start_of(120)
  expect outcome_of(each(404, 409, 429)) is :declined(_)
  expect outcome_of(each(302, 500, 503)) is :unconfirmed(_)
}

// ## Any bytes in any string

fn read_page(body: [u8]) -> Page {
  with Http = web.FakeHttp { replies: [:response(web.Response { status: 200, body })] } {
    at("http://gateway.example").read(hour, 0)
  }
}

// Some of these are only UTF-8 beside each other, and some look like the end of a message.
const scraps: List<List<u8>> = [
  concat(["?"]),
  concat(["!"]),
  concat(["é"]),
  concat(["\u{FFFD}"]),
  concat([`\"`]),
  concat([`\\`]),
  concat(["},]"]),
  [0xFF],
  [0xC3],
  [0xA9],
  [0xF0, 0x9F],
  [0xC0, 0xAF],
  [0xED, 0xA0, 0x80],
]

type Scrap = Int where 0 <= it < 13
type Place = in_id | in_value | in_name | in_summary | alone
data Draft { place: Place, scraps: List<Scrap> }

fn Draft.string(self) -> List<u8> { concat([`"`, @scraps.flat_map(i => copy scraps[i]), `"`]) }

// The count of missing readings tells the messages apart.
fn Draft.message(self, missing: Int) -> List<u8> {
  string = @string()
  summary = `"summaries":[{` + "{times},\"low\":5,\"high\":5,\"missing\":{missing}"
  match @place {
    :in_id => concat([`{"unit":`, string, ",", summary, "}]}"])
    :in_value => concat([`{"unit":"a","note":[`, string, "],", summary, "}]}"])
    :in_name => concat([`{"unit":"a",`, string, ":1,", summary, "}]}"])
    :in_summary => concat([`{"unit":"a",`, summary, `,"note":`, string, "}]}"])
    :alone => string
  }
}

test "a page gives just the messages that are UTF-8 throughout, as they were sent" (
  drawn: List<Draft>,
) {
  drafts = drawn.first_items(8)
  var sent = List<List<u8>>(), sound = List<Message>()
  for i, draft in drafts {
    sent.push(draft.message(i))
    string = draft.string()
    if string.utf8() is some(text) and draft.place is not :alone {
      id = if draft.place is :in_id { json.decode<Text>(text) } else { "a" }
      sound.push(Message { unit: id, summaries: [told(0, 60, 5, 5, missing: i)] })
    }
  }

  page = concat([`{"messages":[`, sent.join([',']), `],"next":8,"has_more":true}`])
  expect read_page(page) == Page { messages: sound, next: 8, has_more: true }
}

test "a bad byte that isn't inside a message's string still fails the page" {
  bad: List<u8> = [0xFF]
  (before, after): (Str, Str) = each(
    (`"messages":[`, `]`),
    (`"messages":[{"unit":"a","summaries":[]`, `}]`),
    (`"messages":[{"unit":"a","summaries":[],"battery":1`, `}]`),
    (`"messages":[{"unit":"a\`, `","summaries":[]}]`),
    (`"messages":[],"note":"`, `"`),
    (`"messages":[],"`, `":1`),
  )

  page = concat([`{"next":1,"has_more":false,`, before, bad, after, "}"])
  expect read_page(page) fails error.Error { .. }
}
