// A fake gateway and its refrigerators. Times are in minutes from the start of the day that's
// judged, and each test begins an hour after that day has ended.
import json
import time
import server/scenarios { FakeResponse, PeerRequest, Peers }
import ../examples { summarize }
import ../span { Span }
import ../summary { Celsius, Range }

pub const day = 1440

pub fn time_at(minute: Int) -> Moment {
  (time.parse("2027-02-28T08:00:00Z") else panic("that's a time")) + 1m * minute
}

pub fn minute_at(moment: Moment) -> Int { (moment - time_at(0)).seconds() / 60 }

pub fn times(from: Int, to: Int) -> Text { "\"from\":\"{time_at(from)}\",\"to\":\"{time_at(to)}\"" }

// A refrigerator is at 5 degrees, except in the spans where it `reads` something else. It
// `reports` on these spans without being asked, or else twice a day up to the end of the window.
pub data Fridge {
  id: Text,
  reads: List<(Int, Int, Celsius)> = [],
  unrecorded: List<(Int, Int)> = [],
  reports: List<(Int, Int)>? = none,
  memory: Int = 7 * day,
  naps: List<Nap> = [],
  refusals: List<u16> = [],  // The gateway drops its first requests, and answers them with these.
  reply_delays: List<Duration> = [20s],  // These are used in turn, over and over.
}

// The unit sleeps between two times, once it has taken so many requests. With a `promise`, the
// gateway always says that it wakes so long from now, which may be past.
pub data Nap {
  from: Moment = time_at(0),
  until: Moment,
  after_requests: Int = 0,
  promise: Duration? = none,
}

pub fn nap(from: Int, to: Int) -> Nap { Nap { from: time_at(from), until: time_at(to) } }

fn Fridge.reading(self, minute: Int) -> Celsius? {
  if @unrecorded.any(((from, to)) => from <= minute < to) { return none }
  @reads.first_where(((from, to, _)) => from <= minute < to)?.2 else 5
}

fn Fridge.summary(self, from: Int, to: Int) -> Text {
  readings = List.filled_by(to - from, i => @reading(from + i))
  told = summarize(readings, Span { from: 0, to: readings.size })
  extremes = if told.extremes is some(Range { low, high }) {
    ",\"low\":{low},\"high\":{high}"
  } else {
    ""
  }

  "\{{times(from, to)}{extremes},\"missing\":{told.missing}}"
}

// A message, and when it reaches the gateway.
data Sent { arrives: Moment, text: Text }

pub shared type Site {
  pub fridges: List<Fridge> = [],
  pub page_delay_ms: Int = 0,
  pub relay_delay_ms: Int = 0,
  pub first_page: List<u8>? = none,  // served as it is, in place of the feed
  under_way: List<Sent> = [],
  feed: List<Text> = [],
  pub pieces_sent: Int = 0,
  pub asked: List<(Text, Int, Int)> = [],  // each request that reached a unit, with its span
}

pub fn Site.new() -> Site { Site {} }

pub fn Site.install(edit self, fridges: [Fridge], window_end: Int) {
  @fridges = copy fridges
  for from in 0..window_end by day / 2 {
    for each in fridges {
      if each.reports is none { @report(each, from, from + day / 2) }
    }
  }

  for each in fridges {
    for (from, to) in each.reports else [] { @report(each, from, to) }
  }
}

// Has a unit send a summary that nobody asked for.
pub fn Site.report(edit self, fridge: Fridge, from: Int, to: Int) {
  text = "\{\"unit\":\"{fridge.id}\",\"summaries\":[{fridge.summary(from, to)}]}"
  @under_way.push(Sent { arrives: time_at(to), text })
}

// The feed comes three messages at a time.
fn Site.page(edit self, call: PeerRequest) -> FakeResponse {
  if @first_page.take() is some(page) { return FakeResponse { binary_body: page } }
  for sent in @under_way {
    if sent.arrives <= call.at { @feed.push(sent.text) }
  }

  @under_way.retain(sent => sent.arrives > call.at)

  after = call.query.get("after")?.to_int() else return FakeResponse { status: 400 }
  next = min(after + 3, @feed.size)
  page = json.object().raw_list("messages", @feed[after..next])
  FakeResponse { body: page.put("next", next).put("has_more", next < @feed.size).finish() }
}

fn Site.relay(edit self, call: PeerRequest) -> FakeResponse {
  id = call.text_at("unit")
  edit fridge = @fridges.first_where(each => each.id == id) else return FakeResponse { status: 404 }
  if not fridge.refusals.is_empty() { return FakeResponse { status: fridge.refusals.remove(0) } }

  taken = @asked.count(((earlier, _, _)) => earlier == id)
  for each in fridge.naps {
    if each.from <= call.at < each.until and taken >= each.after_requests {
      wakes_at = if each.promise is some(soon) { call.at + soon } else { each.until }
      return FakeResponse { status: 409, body: "\{\"wakes_at\":\"{wakes_at}\"}" }
    }
  }

  now = minute_at(call.at)
  from = minute_at(time.parse(call.text_at("from")) else panic("it has a start"))
  to = minute_at(time.parse(call.text_at("to")) else panic("it has an end"))
  count = call.int_at("pieces")
  expect 1 <= count <= to - from and to <= now

  var pieces = List<Text>()
  for i in 0..count {
    (start, end) = (from + (to - from) * i / count, from + (to - from) * (i + 1) / count)
    if start >= now - fridge.memory { pieces.push(fridge.summary(start, end)) }
  }

  turn = taken % fridge.reply_delays.size
  text = "\{\"unit\":\"{id}\",\"reply_to\":\{{times(from, to)}},\"summaries\":[{pieces.join(",")}]}"
  @under_way.push(Sent { arrives: call.at + fridge.reply_delays[turn], text })
  @pieces_sent += count
  @asked.push((id, from, to))
  FakeResponse { status: 202 }
}

pub Site is Peers {
  fn respond(edit self, call: PeerRequest) -> FakeResponse {
    match call.route {
      ["GET", "messages"] => FakeResponse { ..@page(call), delay_ms: @page_delay_ms }
      ["POST", "requests"] => FakeResponse { ..@relay(call), delay_ms: @relay_delay_ms }
      else => FakeResponse { status: 404 }
    }
  }
}
