// Proofs about inboxes. The broker never runs this code.
part of inboxes

pub proof fn new_inboxes_are_valid() { claim Inboxes().is_valid() }

// In a list that's in order, each conversation is one run, which begins with its lowest number.
proof fn runs_are_conversations(ids: [MessageId]) {
  require is_in_order(ids)
  decreases ids.size

  spec runs = ids.chunks_by(id => id.conversation)
  claim every run in runs { ids.has(run[0]) and run.size == count_beside(ids, run[0]) }
  claim every run in runs {
    every id in ids {
      if id.conversation == run[0].conversation { run[0].number <= id.number }
    }
  }

  claim every id in ids {
    any run in runs { run[0].conversation == id.conversation }
  }

  if ids.size > 0 {
    end = runs[0].size
    rest = ids[end..]
    runs_are_conversations(rest)
    prove identical(runs, [ids[..end]] + rest.chunks_by(id => id.conversation))
    prove every id in ids[..end] { id.conversation == ids[0].conversation }
    prove end == ids.size or ids[end].conversation != ids[0].conversation
    prove every id in rest { id.conversation != ids[0].conversation }
    prove every id: MessageId {
      count_beside(ids, id) == count_beside(ids[..end], id) + count_beside(rest, id)
    }

    prove count_beside(ids, ids[0]) == end
    prove every id in rest { count_beside(ids, id) == count_beside(rest, id) }
  }
}

// A device reads any number at all, and then a message is posted that's later than any before it.
// It's hidden exactly if the device read that far less than five minutes ago.
pub fn wrong_number_hides_no_future(
  edit inboxes: Inboxes,
  person: Str,
  read: MessageId,
  read_at: Moment,
  posted: MessageId,
  message: Message,
) -> Bool fails nothing {
  claim if (old inboxes).is_valid() { result }

  marks = inboxes.marks_of(person, posted.conversation)
  if posted.number <= max(marks.latest_posted, marks.cleared_through) { return true }
  if inboxes.early_reads.rows.has((person, posted.conversation)) { return true }

  inboxes.mark_read(person, read, read_at, has_memory: true) catch _ { return true }
  was_just_read = posted.conversation == read.conversation
    and posted.number <= read.number
    and message.posted_at - read_at < 5m
  inboxes.post(person, posted, message) == not was_just_read
}

// All that a device can learn from the inboxes about one message.
data Sight { unread: List<MessageId>, message: Message?, refusal_to_read: Refusal? }

fn Inboxes.sight(self, person: Str, id: MessageId, now: Moment, has_memory: Bool) -> Sight {
  var scratch = copy self, refusal_to_read: Refusal? = none

  // allow(lost-edit): only the refusal matters here.
  scratch.mark_read(person, id, now, has_memory) catch refusal { refusal_to_read = refusal }
  Sight { unread: @unread_ids(person), message: @unread_message(person, id), refusal_to_read }
}

// What's posted to someone else, or read by them, makes no difference to a person's messages, or to
// which of their reads are refused.
pub fn others_make_no_difference(
  edit inboxes: Inboxes,
  person: Str,
  asked: MessageId,
  now: Moment,
  has_memory: Bool,
  other: Str,
  id: MessageId,
  posted: Message?,
  read_at: Moment,
) -> Bool fails nothing {
  claim result

  if other == person { return true }
  before = inboxes.sight(person, asked, now, has_memory)
  spec waits = inboxes.early_reads
  if posted is some(message) {
    _ = inboxes.post(other, id, message)
  } else {
    inboxes.mark_read(other, id, read_at, has_memory) catch _ {}
  }

  proof same_waits_count_alike(waits, inboxes.early_reads, person, now)
  after = inboxes.sight(person, asked, now, has_memory)
  prove every each: MessageId { before.unread.has(each) == after.unread.has(each) }
  proof same_members_sorted(
    before.unread,
    after.unread,
    (a, b) => (a.conversation, a.number) < (b.conversation, b.number),
  )
  before == after
}

proof fn same_waits_count_alike(first: EarlyReads, second: EarlyReads, person: Str, now: Moment) {
  require every key: ConversationKey {
    key.0 != person or first.rows.row(key) == second.rows.row(key)
  }

  claim first.count_waiting(person, now) == second.count_waiting(person, now)

  (keys, others) = (first.rows.keys_in(:under(person)), second.rows.keys_in(:under(person)))
  prove every key: ConversationKey { keys.has(key) == others.has(key) }
  same_members_sorted(keys, others, (a, b) => a < b)
}
