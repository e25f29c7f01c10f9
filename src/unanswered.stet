// The requests that a unit has been charged for, until nothing more depends on their replies.
//
// A reply names only a span, and may be late, partial or a repeat. So it doesn't simply close one
// request, and each of the three flags below is cleared by its own rule. After a restart the whole
// ledger is charged before the feed is read again, and that gives the same `ignored_pieces`.
import ./span { Span }
import ./unit { Request }

data Entry {
  request: Request,

  // No reply has been counted for it. Each reply is counted for one request, and one that finds
  // none is a repeat, which doesn't show that the unit is answering.
  is_unmatched: Bool = true,

  // Its reply could bring something new, so the run waits for it. A whole reply ends the wait for
  // every request for its span. A partial one ends just one, since another may have what it lacks.
  is_awaited: Bool = true,

  // It was made since the unit last answered anything, so it counts toward holding the unit back.
  is_ignored: Bool = true,
}

pub type Unanswered {
  entries: List<Entry> = [],       // oldest first
  pub readonly replies: Size = 0,  // how many requests the unit has answered

  // How many times in a row it has been asked with no reply to the latest, which sets how long a
  // reply may take.
  pub readonly tries: Size = 0,
}

pub fn Unanswered.new() -> Unanswered { Unanswered {} }

pub fn Unanswered.awaited_count(self) -> Size { @entries.count(each => each.is_awaited) }

pub fn Unanswered.ignored_pieces(self) -> Int {
  @entries.sum(each => if each.is_ignored { each.request.pieces } else { 0 })
}

fn Unanswered.latest_awaited(self) -> read Request? {
  @entries.last_where(each => each.is_awaited)?.request
}

// A reply is overdue after `patience`. That doubles with each one that doesn't come, so a dead unit
// costs little.
pub fn Unanswered.expects_reply(self, now: Moment, patience: Duration) -> Bool {
  if @tries == 0 { return false }
  request = @latest_awaited() else return false
  var wait = patience
  for _ in 1..@tries { wait = wait * 2 }
  now < request.at + wait
}

pub fn Unanswered.charge(edit self, request: Request) {
  @entries.push(Entry { request })
  @tries += 1
}

// Takes back a request that never reached the unit. Messages may have come since it was charged.
pub fn Unanswered.refund(edit self, request: Request) {
  if @entries.find_last_where(each => each.request == request) is some(index) {
    refunded = @entries.remove(index)
    if refunded.is_awaited { @tries = max(@tries - 1, 0) }
    if refunded.is_unmatched { return }
  }

  // The reply that was counted for it must have been to another request.
  _ = @match_reply(request.span)
  @drop_closed()
}

// Any message shows that the unit is in touch, so the wait stops doubling.
pub fn Unanswered.note_message(edit self) { @tries = min(@tries, 1) }

pub fn Unanswered.note_reply(edit self, asked: Span, is_whole: Bool) {
  if @latest_awaited()?.span == asked { @tries = 0 }
  for edit each in @entries {
    if each.is_awaited and each.request.span == asked {
      each.is_awaited = false
      if not is_whole { break }
    }
  }

  if @match_reply(asked) { @count_answer(asked) }
  @drop_closed()
}

// Counts a reply for the oldest request for its span that has none, and returns whether there was
// one.
fn Unanswered.match_reply(edit self, asked: Span) -> Bool {
  edit oldest =
    @entries.first_where(each => each.is_unmatched and each.request.span == asked) else return false
  oldest.is_unmatched = false
  true
}

// However late an answer is, the requests that were made before it no longer count as ignored. An
// older ledger doesn't say which those are, so there it's the ones up to the last for its span.
fn Unanswered.count_answer(edit self, asked: Span) {
  @replies += 1
  last_before = @entries.find_last_where(each => {
    each.request.span == asked or (each.request.replies_heard is some(count) and count < @replies)
  }) else return

  for edit each in @entries[..last_before + 1] { each.is_ignored = false }
}

fn Unanswered.drop_closed(edit self) {
  @entries.retain(each => each.is_unmatched or each.is_awaited or each.is_ignored)
}
