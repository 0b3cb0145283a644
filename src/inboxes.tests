import ./names { Name, Number }

fn id(conversation: Name, number: Number) -> MessageId { MessageId { conversation, number } }

fn hello(at: Duration = 0s) -> Message { Message("Bob", "hello", Moment.epoch() + at) }

fn Inboxes.read(edit self, message: MessageId, at: Duration = 0s, has_memory: Bool = true) {
  @mark_read("ann", message, Moment.epoch() + at, has_memory)
}

fn inbox_with(ids: [MessageId]) -> Inboxes {
  var inboxes = Inboxes()
  for posted in ids { expect inboxes.post("ann", posted, hello()) }
  inboxes
}

test "reading a message clears it and the earlier ones, in that conversation for that person" {
  var inboxes = inbox_with([id("a", 3), id("a", 1), id("a", 2), id("ab", 1)])
  expect inboxes.post("anna", id("a", 1), hello())

  inboxes.read(id("a", 2))
  expect inboxes.unread_ids("ann") == [id("a", 3), id("ab", 1)]
  expect inboxes.unread_ids("anna") == [id("a", 1)]
}

test "a late read, a late post or a repeated post doesn't bring a message back" {
  var inboxes = inbox_with([id("a", 1), id("a", 3)])
  inboxes.read(id("a", 3))
  inboxes.read(id("a", 1))

  expect not inboxes.post("ann", id("a", each(1, 2, 3)), hello())
  expect inboxes.unread_ids("ann") == []
}

test "a post that's out of order doesn't stop a later message from being read" {
  var inboxes = inbox_with([id("a", 3), id("a", 1)])
  inboxes.read(id("a", 3))
  expect inboxes.unread_ids("ann") == [] and inboxes.post("ann", id("a", 4), hello())
}

test "a repeated post keeps the first text" {
  var inboxes = inbox_with([id("a", 1)])
  expect not inboxes.post("ann", id("a", 1), Message("Eve", "goodbye", Moment.epoch()))
  expect inboxes.unread_message("ann", id("a", 1)) == hello()
}

test "a read ahead of what has been posted hides new messages until it's five minutes old" {
  var inboxes = inbox_with([id("a", 1)])
  conversation = each("a", "b")
  inboxes.read(id(conversation, 900))
  inboxes.read(id(conversation, each(900, 4)), at: 4m)

  expect not inboxes.post("ann", id(conversation, 3), hello(at: 5m - 1ms))
  expect inboxes.post("ann", id(conversation, each(4, 900)), hello(at: 5m))
  expect not inboxes.post("ann", id(conversation, each(1, 2, 3)), hello(at: 1h))
}

test "once a wait is over, an equal or a lower number can wait afresh" {
  var inboxes = Inboxes()
  inboxes.read(id("a", 9))
  inboxes.read(id("a", each(2, 9)), at: 5m)
  expect not inboxes.post("ann", id("a", 2), hello(at: 9m))
}

test "a read that has no room to wait changes nothing, and other reads still work" {
  var inboxes = inbox_with([id("a", 1)])
  (waiting, has_memory) = each((100, true), (1, false))
  for i in 0..waiting { inboxes.read(id("c{i}", 1)) }

  expect inboxes.read(id("a", 2), has_memory: has_memory) fails :not_posted
  expect inboxes.is_unread("ann", id("a", 1)) and inboxes.post("ann", id("a", 2), hello())

  for message in [id("a", 2), id("c0", 1), id("c0", 2)] { inboxes.read(message, 0s, has_memory) }
  expect not inboxes.post("ann", id("c0", 2), hello()) and inboxes.unread_ids("ann") == []
}

test "reads that no post reaches give up their places, and leave nothing behind" {
  var inboxes = Inboxes()
  for i in 0..99 { inboxes.read(id("c{i}", 1)) }
  inboxes.read(id("a", 1), at: 1m)
  expect inboxes.read(id("b", 1), at: 5m - 1ms) fails :not_posted

  inboxes.read(id("b", 1), at: 5m)
  expect inboxes.early_reads.rows.all().keys() == [("ann", "a"), ("ann", "b")]
  expect inboxes.marks.size() == 0
}

test "a full inbox drops the first message of its busiest conversation, for good" {
  var inboxes = inbox_with([id("friend", 1)] + List.filled_by(499, i => id("group", i + 1)))
  expect inboxes.unread_ids("ann").size == 500
  expect inboxes.post("bob", id("group", 1), hello())
  expect inboxes.is_unread("ann", id("group", 1))

  expect inboxes.post("ann", id("work", 1), hello())
  expect not inboxes.post("ann", id("group", 1), hello())
  expect inboxes.unread_ids("ann")
    == [id("friend", 1)] + List.filled_by(498, i => id("group", i + 2)) + [id("work", 1)]
}

test "a full inbox drops just one message for a post that's out of order" {
  (late, first_kept) = each((1, 2), (3, 3))
  later = List.filled_by(499, i => id("group", i + 4))
  var inboxes = inbox_with([id("group", 2)] + later)

  expect inboxes.post("ann", id("group", late), hello())
  expect inboxes.unread_ids("ann") == [id("group", first_kept)] + later
  expect not inboxes.post("ann", id("group", first_kept - 1), hello())
}

test "if no conversation is busiest, a full inbox drops its oldest message" {
  var inboxes = Inboxes()
  for i in 0..=500 {
    expect inboxes.post("ann", id("chat-{999 - i}", 1), Message("Bob", "hello", Moment.from_ms(i)))
  }

  expect inboxes.unread_ids("ann") == List.filled_by(500, i => id("chat-{499 + i}", 1))
}

// Returns whether the rules allow this edit, after a 1 and b 5 have been read and a 2 hasn't.
fn is_allowed(make_edit: fn(edit Inboxes) fails Refusal) -> Bool {
  var before = inbox_with([id("a", 1), id("a", 2)])
  before.read(id("a", 1))
  before.read(id("b", 5))

  var after = copy before
  make_edit(edit after)
  after.marks_only_rise(before)
    and after.messages_follow_marks(before)
    and after.reads_wait_their_time(before, Moment.epoch())
}

test "the rules refuse a change that would revive or lose a message" {
  expect is_allowed(inboxes => inboxes.read(id("a", 2)))
  expect not is_allowed(inboxes => inboxes.marks.remove(("ann", "a")))
  expect not is_allowed(inboxes => inboxes.unread.put(("ann", "a", 1), hello()))
  expect not is_allowed(inboxes => inboxes.unread.remove(("ann", "a", 2)))
}

test "the rules refuse a change that would lose a waiting read, or make one wait too long" {
  expect is_allowed(inboxes => inboxes.read(id("b", 6)))
  expect is_allowed(inboxes => { _ = inboxes.post("ann", id("b", each(4, 5, 6)), hello()) })
  expect not is_allowed(inboxes => { _ = inboxes.post("ann", id("b", 5), hello(at: 1h)) })
  expect not is_allowed(inboxes => inboxes.read(id("b", 6), at: 1h))
}
