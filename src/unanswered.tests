import ./examples { at, whole }

const part = Span { from: 0, to: 100 }

fn request_for(span: Span, minute: Int) -> Request {
  Request { unit: "a", span, pieces: 4, at: at(minute), replies_heard: 0 }
}

// The requests are made at minute 500, 501 and so on.
fn asked_for(spans: [Span]) -> Unanswered {
  var unanswered = Unanswered.new()
  for i, span in spans { unanswered.charge(request_for(span, 500 + i)) }
  unanswered
}

test "a late reply clears what was ignored, though the latest request is still waited for" {
  var unanswered = asked_for([whole, part])
  unanswered.note_reply(whole, is_whole: true)
  expect unanswered.ignored_pieces() == 0
  expect unanswered.awaited_count() == 1 and unanswered.tries == 2
}

test "a span that was asked for twice has two answers, and a third reply is a repeat" {
  var unanswered = asked_for([whole, whole])
  for _ in 0..2 { unanswered.note_reply(whole, is_whole: true) }
  unanswered.charge(Request { ..request_for(part, 510), replies_heard: 2 })
  unanswered.note_reply(whole, is_whole: true)
  expect unanswered.replies == 2 and unanswered.ignored_pieces() == 4
}

test "a reply that was counted for a request that's then refunded counts for its twin" {
  var unanswered = asked_for([whole, whole])
  unanswered.note_reply(whole, is_whole: each(true, false))
  unanswered.refund(request_for(whole, 500))
  unanswered.note_reply(whole, is_whole: true)
  expect unanswered.replies == 1 and unanswered.entries == []
}

test "a routine message stops the wait from doubling, and answers nothing" {
  var unanswered = asked_for([whole, whole, whole])
  expect unanswered.expects_reply(at(541), 10m)
  unanswered.note_message()
  expect unanswered.expects_reply(at(511), 10m) and not unanswered.expects_reply(at(512), 10m)
  expect unanswered.awaited_count() == 3 and unanswered.ignored_pieces() == 12
}
