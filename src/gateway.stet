// The maker's gateway, which relays between this worker and the units. README.md has its protocol.
import error
import json { Json }
import web
import ./span { Minutes, Span, Timestamp }
import ./summary { Celsius, Range, Summary }
import ./unit { Message, Request }

pub type Gateway { api: web.Client }
  // The client never retries, since a request that's sent twice is paid for twice.
  claim @api.retry is none

pub fn at(url: Url) -> Gateway {
  Gateway { api: web.Client { site: web.site(url), timeout: 30s } }
}

// ## The feed of messages

// `next` is the position to read on from.
pub data Page { messages: List<Message>, next: Size, has_more: Bool }

data WirePage { messages: List<json.RawJson>, next: Size, has_more: Bool }
WirePage is Json

data WireMessage { unit: Text, summaries: List<WireSummary>, reply_to: WireSpan? }
WireMessage is Json

data WireSpan { from: Timestamp, to: Timestamp }

// `missing` has no default, because a unit that doesn't count its gaps can't vouch for any minute.
data WireSummary { from: Timestamp, to: Timestamp, low: Celsius?, high: Celsius?, missing: Minutes }

// A message that makes no sense is logged and left out, so its minutes stay in doubt and the rest
// of the feed is still read.
pub fn Gateway.read(self, window: Span, after: Size) -> Page {
  (from, to) = (span.start_of(window.from), span.start_of(window.to))
  call = web.Request {
    headers: [("accept", "application/json")],
    decompress: true,
    allow_close_delimited: true,  // A page that's cut short isn't JSON.
  }

  page = parse_page(@api.request("/messages?from={from}&to={to}&after={after}", call))
  if page.has_more and page.next <= after { fail error.other("its feed doesn't move on") }

  now = Clock.now()
  messages = page.messages.filter_map(raw => {
    decode(raw, now) catch e {
      log_ignored(raw, "{e}")
      none
    }
  })

  Page { messages, next: page.next, has_more: page.has_more }
}

fn log_ignored(raw: json.RawJson, cause: LogLine) {
  Log.line("ignoring a message: {cause}: {raw.text().first_bytes(200)}")
}

// Leaves out the messages that aren't UTF-8. One such byte makes the parser refuse a whole page, so
// it's given the page twice, with a different mark for those bytes. JSON allows either mark only
// inside a string, and a message that reads the same both times had none.
fn parse_page(response: web.Response) -> WirePage {
  if response.body.utf8() is not none { return response.parse_json<WirePage>() }

  (body, bad_bytes) = mark_bad_bytes(response.body, '?')
  page = web.Response { ..response, body }.parse_json<WirePage>()
  twin =
    web.Response { ..response, body: mark_bad_bytes(response.body, '!').0 }.parse_json<WirePage>()
  marks = List.filled_by(page.messages.size, i => {
    page.messages[i].text().count("?") - twin.messages[i].text().count("?")
  })

  if marks.sum() != bad_bytes { fail error.other("a page isn't UTF-8 outside its messages") }

  var messages = List<json.RawJson>()
  for i, raw in page.messages {
    if marks[i] == 0 { messages.push(raw) } else { log_ignored(raw, "it isn't UTF-8") }
  }

  WirePage { ..page, messages }
}

// Puts `mark` in place of each byte that isn't part of a character, and counts them.
fn mark_bad_bytes(bytes: [u8], mark: u8) -> (List<u8>, Int) {
  var marked = copy bytes, count = 0, at = 0
  while at < bytes.size {
    if bytes.decode_char(at) is some((_, size)) {
      at += size
    } else {
      marked[at] = mark
      (count, at) = (count + 1, at + 1)
    }
  }

  (marked, count)
}

fn decode(raw: json.RawJson, now: Moment) -> Message {
  json.decode_strict<WireMessage>(raw.text(), ignores_unknown_names: true).checked(now)
}

fn WireMessage.checked(self, now: Moment) -> Message {
  // A message keeps its sender and all of its summaries, or is refused whole.
  claim if succeeds {
    result.unit == @unit and result.summaries.size == @summaries.size
  }

  claim if succeeds {
    every i, sent in @summaries { sent.says(result.summaries[i]) }
  }

  Message {
    unit: @unit,
    summaries: @summaries.map(each => each.checked(now)),
    reply_to: @reply_to.map(asked => checked_span(asked.from, asked.to)),
  }
}

fn checked_span(from: Timestamp, to: Timestamp) -> Span {
  Span.of_times(from, to) else fail error.other("a span doesn't end after it begins")
}

spec fn WireSummary.says(self, told: Summary) -> Bool {
  @from.seconds() == 60 * told.span.from
    and @to.seconds() == 60 * told.span.to
    and @low == told.extremes?.low
    and @high == told.extremes?.high
    and @missing == told.missing
}

fn WireSummary.checked(self, now: Moment) -> Summary {
  claim if succeeds { @says(result) }

  covered = checked_span(@from, @to)
  if @to > now + 1m * span.clock_slack_minutes {
    fail error.other("a summary covers minutes that haven't happened")
  }

  extremes: Range? = match (@low, @high) {
    (none, none) => none
    (some(low), some(high)) if low <= high => Range { low, high }
    else => fail error.other("a summary's low and high don't make a range")
  }

  if not summary.can_summarize(extremes, covered.size() - @missing) {
    fail error.other("a summary's low and high don't fit its number of readings")
  }

  Summary { span: covered, extremes, missing: @missing }
}

// ## Requests for detail

// What became of a request. After `asleep` or `declined`, it's known to have cost nothing.
pub type Outcome = accepted | asleep(until: Moment) | declined(LogLine) | unconfirmed(LogLine)

data WireRequest { unit: Text, from: Moment, to: Moment, pieces: Int }
WireRequest is Json

data Asleep { wakes_at: Moment }
Asleep is Json

// The reply comes later, in the feed.
pub fn Gateway.ask(self, request: Request) -> Outcome {
  claim web.Client.send.calls.size <= 1
  claim never uses network except [web.Client.send]

  body = json.encode(WireRequest {
    unit: request.unit,
    from: span.start_of(request.span.from),
    to: span.start_of(request.span.to),
    pieces: request.pieces,
  })

  sent = @api.send("/requests", web.Request { method: "POST", body: :json(body) })
  :response(response) = sent else {
    return if sent.shows_not_done() { :declined("{sent}") } else { :unconfirmed("{sent}") }
  }

  match response.status {
    200..=299 => :accepted
    409 if wake_time(response) is some(until) => :asleep(until)
    400..=499 => :declined("the gateway responded with {response.status}")
    else => :unconfirmed("the gateway responded with {response.status}")
  }
}

fn wake_time(response: web.Response) -> Moment? {
  json.try_decode<Asleep>(try response.body.utf8())?.wakes_at
}
