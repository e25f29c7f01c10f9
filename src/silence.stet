// Keeps count of what has gone on a unit's requests since it last answered one. After a restart the
// whole ledger is charged before the feed is read again, and that gives the same count.
import ./span { Span }
import ./unit { Request }

pub type Silence {
  pub readonly replies: Size = 0,  // how many of its requests have been answered
  owed: List<Span> = [],           // the span of each of the others
  ignored: List<Request> = [],     // those that were made since its latest reply, oldest first
}

pub fn Silence.new() -> Silence { Silence {} }

pub fn Silence.pieces(self) -> Int { @ignored.sum(request => request.pieces) }

pub fn Silence.charge(edit self, request: Request) {
  @owed.push(request.span)
  @ignored.push(request)
}

pub fn Silence.refund(edit self, request: Request) {
  if @owed.find(request.span) is some(index) { _ = @owed.remove(index) }
  if @ignored.find(request) is some(index) { _ = @ignored.remove(index) }
}

// A reply ends the silence however late it is, unless it answers nothing, as a repeat doesn't.
pub fn Silence.note_reply(edit self, asked: Span) {
  _ = @owed.remove(@owed.find(asked) else return)
  @replies += 1

  // A request from an older ledger doesn't say which replies came before it.
  last_before = @ignored.find_last_where(request => {
    request.span == asked or (request.replies_heard is some(count) and count < @replies)
  })

  if last_before is some(index) { @ignored.remove_range(0, index + 1) }
}
