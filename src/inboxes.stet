// Each person's unread messages. The backend numbers the messages in a conversation, and a mark
// says how far the conversation has been cleared. The mark outlives the messages, so one that's
// posted again, or late, can't become unread.
import server/store
import ./names { MessageId }
import ./privacy { Message }
import ./refusal { Refusal }

const max_unread_per_person = 500

type ConversationKey = (Text, Text)  // The person and the conversation.
type MessageKey = (Text, Text, Int)  // The same, and then the message's number.

data Marks { latest_posted: Int = 0, cleared_through: Int = 0 }

pub type Inboxes {
  marks: store.Table<ConversationKey, Marks> = store.Table(),
  unread: store.Table<MessageKey, Message> = store.Table(),
}

pub Inboxes is store.Tables

pub fn Inboxes.new() -> Inboxes { Inboxes {} }

// This and the next are rules, which State.rules applies to every change.
pub fn Inboxes.marks_only_rise(self, before: Inboxes) -> Bool {
  @marks.all_changes(before.marks, (_, was, now) => {
    (now?.cleared_through else 0) >= (was?.cleared_through else 0)
  })
}

// A message is added only above its conversation's mark, and removed only once the mark reaches it.
pub fn Inboxes.messages_follow_marks(self, before: Inboxes) -> Bool {
  @unread.all_changes(before.unread, ((person, conversation, number), _, now) => {
    (now is none) == (number <= @marks_of(person, conversation).cleared_through)
  })
}

fn Inboxes.marks_of(self, person: Str, conversation: Str) -> Marks {
  @marks.get((person, conversation)) else Marks {}
}

// The messages are in order of conversation, and then of number.
pub fn Inboxes.unread_ids(self, person: Str) -> List<MessageId> {
  @unread.all()
    .under(person)
    .keys()
    .map(((_, conversation, number)) => { MessageId { conversation, number } })
}

pub fn Inboxes.is_unread(self, person: Str, id: MessageId) -> Bool {
  @unread.has((person, id.conversation, id.number))
}

pub fn Inboxes.unread_message(self, person: Str, id: MessageId) -> Message? {
  @unread.get((person, id.conversation, id.number))
}

// Returns whether the message is new. If it has been posted or read before, nothing changes. If the
// inbox is full, an old message makes way, so that a flood can't stop a person from being notified.
pub fn Inboxes.post(edit self, person: Str, id: MessageId, take message: Message) -> Bool {
  claim @messages_follow_marks(old self)

  // A message counts as new, and so rings, only if it's neither unread nor cleared.
  spec is_cleared = id.number <= (old self).marks_of(person, id.conversation).cleared_through
  claim result == not (is_cleared or (old self).is_unread(person, id))
  claim if result and (old @unread).count_under(person) < max_unread_per_person {
    @unread_message(person, id) == some(old message)
  }

  key: MessageKey = (person, id.conversation, id.number)
  marks = @marks_of(person, id.conversation)
  if id.number <= marks.cleared_through or @unread.has(key) { return false }

  is_full = @unread.count_under(person) >= max_unread_per_person
  displaced = if is_full { @displaced_by(person, id) } else { none }
  latest_posted = max(marks.latest_posted, id.number)
  @marks.put((person, id.conversation), Marks { ..marks, latest_posted })
  @unread.insert(key, message)
  if displaced is some(oldest) { @clear_through(person, oldest) }
  true
}

// Which message a full inbox gives up for a new one. Clearing a message also clears those before
// it, so a latecomer that would be first in the busiest conversation has to be the one to go.
fn Inboxes.displaced_by(self, person: Str, new: MessageId) -> MessageId? {
  first = try @least_missed(person)
  if new.conversation == first.conversation and new.number < first.number { new } else { first }
}

// The first message of the conversation that has the most, so that a busy group doesn't push out a
// friend's only message. Among equals, it's the one that was posted first.
fn Inboxes.least_missed(self, person: Str) -> MessageId? {
  ids = @unread_ids(person)
  conversations = ids.chunks_by(id => id.conversation).map(chunk => (chunk[0], chunk.size))
  (first, _) = try conversations.min_by(((id, count)) => {
    message = @unread_message(person, id) else panic("an unread id has a message")
    (-count, message.posted_at)
  })

  first
}

pub fn Inboxes.mark_read(edit self, person: Str, id: MessageId) {
  // Whatever has been posted can be read, which removes exactly the messages that it covers.
  claim succeeds == (id.number <= (old self).marks_of(person, id.conversation).latest_posted)
  claim every key: MessageKey {
    if succeeds and covers(person, id, key) {
      @unread.row(key) is none
    } else {
      identical(@unread.row(key), (old @unread).row(key))
    }
  }

  // One wrong number from a device would otherwise hide the conversation's future messages.
  if id.number > @marks_of(person, id.conversation).latest_posted { fail Refusal.not_posted }
  @clear_through(person, id)
}

spec fn covers(person: Str, id: MessageId, key: MessageKey) -> Bool {
  key.0 == person and key.1 == id.conversation and key.2 <= id.number
}

// Clears this message, and the earlier ones in its conversation.
fn Inboxes.clear_through(edit self, person: Str, id: MessageId) {
  claim every key: MessageKey {
    if covers(person, id, key) {
      @unread.row(key) is none
    } else {
      identical(@unread.row(key), (old @unread).row(key))
    }
  }

  marks = @marks_of(person, id.conversation)
  cleared_through = max(marks.cleared_through, id.number)
  @marks.put((person, id.conversation), Marks { ..marks, cleared_through })
  for key in @unread.keys_in(:under((person, id.conversation))) {
    invariant every other: MessageKey {
      identical(@unread.row(other), (old @unread).row(other))
        or (@unread.row(other) is none and covers(person, id, other))
    }

    if key.2 <= id.number { @unread.remove(key) }
  }
}
