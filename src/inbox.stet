// The messages that have been read from the feed, until their senders are judged on them.
import ./summary { Summary }
import ./unit { Message, Unit }

pub type Inbox {
  pub readonly by_sender: Map<Text, List<Message>> = Map(),
  senders: Deque<Text> = Deque(),  // in the order that they were heard from
  has_unread: Bool = false,  // whether the run was stopped before it had caught up with the feed
}
  claim every id, news in @by_sender { news.all(message => message.unit == id) }

pub fn Inbox.new() -> Inbox { Inbox {} }

pub fn Inbox.is_empty(self) -> Bool { @by_sender.is_empty() }

pub fn Inbox.has_from(self, id: Str) -> Bool { @by_sender.has(id) }

// Whether one of its messages from this unit has this summary.
pub spec fn Inbox.holds(self, id: Str, told: Summary) -> Bool {
  @by_sender.get(id) is some(news) and unit.was_told(news, id, told)
}

// The gateway may also relay for units that aren't in this job, and those are ignored.
pub fn Inbox.fill(edit self, messages: [Message], units: Map<Text, Unit>) {
  require @is_empty()
  claim every id, _ in units {
    every told: Summary { @holds(id, told) == unit.was_told(messages, id, told) }
  }

  var by_sender = messages.group_by(message => message.unit)
  by_sender.retain((id, _) => units.has(id))
  prove every id, news in by_sender {
    every told: Summary {
      unit.was_told(news, id, told) == unit.was_told(messages, id, told)
    }
  }

  @senders = Deque.of(by_sender.keys())
  @by_sender = by_sender
}

pub fn Inbox.first_sender(self) -> Str { @senders[0] }

// Removes the `first_sender`, and returns it with its messages.
pub fn Inbox.take_first(edit self) -> (Text, List<Message>) {
  id = @senders.pop_front() else panic("the inbox isn't empty")
  news = @by_sender.swap_remove(id) else panic("each sender has its messages")
  (id, news)
}

pub fn Inbox.note_unread(edit self) { @has_unread = true }

// Whether the unit may have said something that it hasn't been judged on.
pub fn Inbox.is_behind_on(self, id: Str) -> Bool { @has_unread or @has_from(id) }
