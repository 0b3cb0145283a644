// Each person's unread messages. The backend numbers the messages in a conversation, and a mark
// says how far the conversation has been cleared. The mark outlives the messages, so one that's
// posted again, or late, can't become unread.
part proofs/inboxes

import server/store
import ./early_reads { EarlyRead, EarlyReads }
import ./names { ConversationKey, MessageId }
import ./privacy { Message }
import ./refusal { Refusal }

const max_unread_per_person = 500

type MessageKey = (Text, Text, Int)  // The person, the conversation and the message's number.

data Marks { latest_posted: Int = 0, cleared_through: Int = 0 }

pub type Inboxes {
  marks: store.Table<ConversationKey, Marks> = store.Table(),
  unread: store.Table<MessageKey, Message> = store.Table(),
  pub readonly early_reads: EarlyReads = EarlyReads(),
}

pub Inboxes is store.Tables

pub fn Inboxes.new() -> Inboxes { Inboxes {} }

// This and the next two are rules, which State.rules applies to every change.
pub fn Inboxes.marks_only_rise(self, before: Inboxes) -> Bool {
  @marks.all_changes(before.marks, (_, was, now) => {
    (now?.cleared_through else 0) >= (was?.cleared_through else 0)
  })
}

// A message is added only above its conversation's mark, and removed only once the mark reaches it.
pub fn Inboxes.messages_follow_marks(self, before: Inboxes) -> Bool {
  @unread.all_changes(before.unread, ((person, conversation, number), _, now) => {
    (now is none) == (number <= @marks_of(person, conversation).cleared_through)
  })
}

// A wait is timed from the change that begins it. It ends within five minutes only if a higher read
// takes its place, or the mark has reached it.
pub fn Inboxes.reads_wait_their_time(self, before: Inboxes, now: Moment) -> Bool {
  @early_reads.rows.all_changes(before.early_reads.rows, ((person, conversation), was, next) => {
    reached = max(next?.number else 0, @marks_of(person, conversation).cleared_through)
    is_lost = was is some(read) and now - read.read_at < 5m and reached < read.number
    not is_lost and (next is none or next?.read_at == now)
  })
}

// Every unread message is above what has been cleared, is within what has been posted, and has no
// early read waiting beyond it.
pub spec fn Inboxes.is_valid(self) -> Bool {
  every key: MessageKey {
    if @unread.row(key) is not none {
      @marks.row((key.0, key.1)) is some(marks)
        and max(marks.cleared_through, 0) < key.2 <= marks.latest_posted
        and @early_reads.rows.row((key.0, key.1)) is none
    }
  }
}

fn Inboxes.marks_of(self, person: Str, conversation: Str) -> Marks {
  @marks.get((person, conversation)) else Marks {}
}

// The messages are in order of conversation, and then of number.
pub fn Inboxes.unread_ids(self, person: Str) -> List<MessageId> {
  claim every id: MessageId { result.has(id) == @is_unread(person, id) }
  claim result.size == @unread.count_under(person)
  claim is_in_order(result)
  claim every key: MessageKey {
    if key.0 == person and @unread.row(key) is not none {
      any id in result { key == key_of(person, id) }
    }
  }

  @unread.all()
    .under(person)
    .keys()
    .map(((_, conversation, number)) => { MessageId { conversation, number } })
}

spec fn is_in_order(ids: [MessageId]) -> Bool {
  every later in 0..ids.size {
    every earlier in 0..later {
      (ids[earlier].conversation, ids[earlier].number)
        < (ids[later].conversation, ids[later].number)
    }
  }
}

pub fn Inboxes.is_unread(self, person: Str, id: MessageId) -> Bool {
  @unread.has((person, id.conversation, id.number))
}

pub fn Inboxes.unread_message(self, person: Str, id: MessageId) -> Message? {
  @unread.get((person, id.conversation, id.number))
}

// Returns whether the message is new. If it has been posted or read before, it isn't kept. If the
// inbox is full, an old message makes way, so that a flood can't stop a person from being notified.
pub fn Inboxes.post(edit self, person: Str, id: MessageId, take message: Message) -> Bool {
  claim @messages_follow_marks(old self)

  // A message counts as new only if it's neither unread nor cleared, and no read is waiting for it.
  spec was = (old self).marks_of(person, id.conversation)
  spec is_repeat = id.number <= was.cleared_through or (old self).is_unread(person, id)
  spec waiting = (old @early_reads).waiting_in(person, id.conversation, (old message).posted_at)
  claim result == not (is_repeat or (waiting is some(read) and id.number <= read.number))
  claim if result and (old @unread).count_under(person) < max_unread_per_person {
    @unread_message(person, id) == some(old message)
  }

  claim if is_repeat { identical(self, old self) }

  // A waiting read now lasts for good as far as this post, and goes on waiting for any more.
  claim if not is_repeat and waiting is some(read) {
    @marks_of(person, id.conversation).cleared_through >= min(read.number, id.number)
  }

  claim if not is_repeat {
    @marks_of(person, id.conversation).latest_posted == max(was.latest_posted, id.number)
      and @early_reads.rows.row((person, id.conversation))
        == if waiting is some(read) and id.number < read.number { waiting } else { none }
  }

  claim @early_reads.rows.differs_only_at((old @early_reads).rows, (person, id.conversation))

  // It's kept and every other message stays, apart from the one that a full inbox gives up.
  // The limit is NOTES.md's, written out so that a slip in the constant can't change it too.
  spec was_full = (old @unread).count_under(person) >= 500
  claim every key: MessageKey {
    if result
        and was_full
        and (old self).displaced_by(person, id) is some(lost)
        and key == key_of(person, lost) {
      @unread.row(key) is none
    } else if result and key == key_of(person, id) {
      identical(@unread.row(key), some(old message))
    } else {
      identical(@unread.row(key), (old @unread).row(key))
    }
  }

  // Even a full inbox keeps a new message, unless a later one in its conversation got there first.
  claim if result and not @is_unread(person, id) {
    any later: MessageId {
      (old self).is_unread(person, later)
        and later.conversation == id.conversation
        and later.number > id.number
    }
  }

  // No mark rises except to the message that's given up, or as far as both a waiting read and this
  // post reach. Otherwise later posts would be taken for read.
  claim every key: ConversationKey {
    @marks_of(key.0, key.1).cleared_through == (old self).marks_of(key.0, key.1).cleared_through
      or (was_full
        and (old self).displaced_by(person, id) is some(lost)
        and (key.0, key.1, @marks_of(key.0, key.1).cleared_through) == key_of(person, lost))
      or (key == (person, id.conversation)
        and waiting is some(read)
        and @marks_of(key.0, key.1).cleared_through == min(read.number, id.number))
  }

  claim every key: ConversationKey { key.0 == person or @marks.row(key) == (old @marks).row(key) }

  // A post never leaves a person with fewer messages, or takes them past the limit.
  claim @unread.count_under(person)
    == (old @unread).count_under(person) + if result and not was_full { 1 } else { 0 }

  key: MessageKey = (person, id.conversation, id.number)
  marks = @marks_of(person, id.conversation)
  if id.number <= marks.cleared_through or @unread.has(key) { return false }

  read_through = @early_reads.meet_post(person, id, message.posted_at) else marks.cleared_through
  cleared_through = max(marks.cleared_through, read_through)
  latest_posted = max(marks.latest_posted, id.number)
  @marks.put((person, id.conversation), Marks { latest_posted, cleared_through })
  if id.number <= cleared_through { return false }

  is_full = @unread.count_under(person) >= max_unread_per_person
  displaced = if is_full { @displaced_by(person, id) } else { none }
  @unread.insert(key, message)
  if displaced is some(oldest) { @clear_through(person, oldest) }
  true
}

// Which message a full inbox gives up for a new one. Clearing a message also clears those before
// it, so a latecomer that would be first in the busiest conversation has to be the one to go.
fn Inboxes.displaced_by(self, person: Str, new: MessageId) -> MessageId? {
  claim if result is some(lost) {
    is_in_busiest(@unread_ids(person), lost) and @has_none_before(person, lost)
  }

  first = try @least_missed(person)
  if new.conversation == first.conversation and new.number < first.number { new } else { first }
}

// The first message of the conversation that has the most, so that a busy group doesn't push out a
// friend's only message. Among equals, it's the one that was posted first.
fn Inboxes.least_missed(self, person: Str) -> MessageId? {
  claim (result is none) == (@unread.count_under(person) == 0)
  claim if result is some(first) {
    @is_unread(person, first) and @has_none_before(person, first)
  }

  claim if result is some(first) { is_in_busiest(@unread_ids(person), first) }

  ids = @unread_ids(person)
  proof runs_are_conversations(ids)
  conversations = ids.chunks_by(id => id.conversation).map(chunk => (chunk[0], chunk.size))
  (first, _) = try conversations.min_by(((id, count)) => {
    message = @unread_message(person, id) else panic("an unread id has a message")
    (-count, message.posted_at)
  })

  spec runs = ids.chunks_by(id => id.conversation)
  prove every run in runs { count_beside(ids, run[0]) <= count_beside(ids, first) }
  prove every id in ids { count_beside(ids, id) <= count_beside(ids, first) } by {
    prove every run in runs {
      if run[0].conversation == id.conversation {
        count_beside(ids, id) == count_beside(ids, run[0])
      }
    }
  }

  prove every id in ids {
    if id.conversation == first.conversation { first.number <= id.number }
  }

  first
}

spec fn Inboxes.has_none_before(self, person: Str, id: MessageId) -> Bool {
  every key: MessageKey {
    if covers(person, id, key) and key.2 < id.number { @unread.row(key) is none }
  }
}

spec fn is_in_busiest(ids: [MessageId], id: MessageId) -> Bool {
  every other in ids { count_beside(ids, other) <= count_beside(ids, id) }
}

// How many of these messages are in the same conversation as `id`.
spec fn count_beside(ids: [MessageId], id: MessageId) -> Int {
  ids.count(other => other.conversation == id.conversation)
}

// A read is early if its number is higher than any that has been posted. It can begin a wait only
// if the broker `has_memory`.
pub fn Inboxes.mark_read(edit self, person: Str, id: MessageId, now: Moment, has_memory: Bool) {
  // Whatever has been posted can be read, and so can anything else if there's room to wait for it.
  spec was = (old self).marks_of(person, id.conversation)
  spec is_early = id.number > was.latest_posted
  claim succeeds
    == (not is_early
      or (old @early_reads).waiting_in(person, id.conversation, now) is not none
      or (has_memory and (old @early_reads).count_waiting(person, now) < 100))

  // That removes exactly the messages that it covers.
  claim every key: MessageKey {
    if succeeds and covers(person, id, key) {
      @unread.row(key) is none or (is_early and not (old self).is_valid())
    } else {
      identical(@unread.row(key), (old @unread).row(key))
    }
  }

  claim if (old self).is_valid() and (old self).is_unread(person, id) { succeeds }
  claim if fails { fails :not_posted and identical(self, old self) }

  // The mark reaches that number, so no post revives the message. It goes no further than that or
  // the latest post, so the next one isn't lost. No other mark moves.
  spec reached = min(id.number, was.latest_posted)
  claim if succeeds and reached > 0 {
    @marks_of(person, id.conversation)
        == Marks { ..was, cleared_through: max(was.cleared_through, reached) }
      and @marks.differs_only_at(old @marks, (person, id.conversation))
  } else {
    identical(@marks, old @marks)
  }

  // An early read waits from now, unless one that's as high is already waiting.
  claim if succeeds and is_early and not (old @early_reads).covers(person, id, now) {
    @early_reads.rows.row((person, id.conversation))
      == EarlyRead { number: id.number, read_at: now }
  } else {
    identical(@early_reads, old @early_reads)
  }

  latest_posted = @marks_of(person, id.conversation).latest_posted
  if id.number > latest_posted { @early_reads.add(person, id, now, has_memory) }
  if latest_posted > 0 {
    @clear_through(person, MessageId { ..id, number: min(id.number, latest_posted) })
  }
}

spec fn key_of(person: Str, id: MessageId) -> MessageKey { (person, id.conversation, id.number) }

spec fn covers(person: Str, id: MessageId, key: MessageKey) -> Bool {
  key.0 == person and key.1 == id.conversation and key.2 <= id.number
}

// Clears this message, and the earlier ones in its conversation.
fn Inboxes.clear_through(edit self, person: Str, id: MessageId) {
  claim every key: MessageKey {
    if covers(person, id, key) {
      @unread.row(key) is none
    } else {
      identical(@unread.row(key), (old @unread).row(key))
    }
  }

  claim if (old self).has_none_before(person, id) {
    @unread.differs_only_at(old @unread, key_of(person, id))
  }

  marks = @marks_of(person, id.conversation)
  cleared_through = max(marks.cleared_through, id.number)
  @marks.put((person, id.conversation), Marks { ..marks, cleared_through })
  for key in @unread.keys_in(:under((person, id.conversation))) {
    invariant every other: MessageKey {
      identical(@unread.row(other), (old @unread).row(other))
        or (@unread.row(other) is none and covers(person, id, other))
    }

    if key.2 <= id.number { @unread.remove(key) }
  }
}
