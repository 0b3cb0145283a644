import ./names { Name, Number }

fn id(conversation: Name, number: Number) -> MessageId { MessageId { conversation, number } }

fn hello() -> Message { Message("Bob", "hello", Moment.epoch()) }

fn inbox_with(ids: [MessageId]) -> Inboxes {
  var inboxes = Inboxes()
  for posted in ids { expect inboxes.post("ann", posted, hello()) }
  inboxes
}

test "reading a message clears it and the earlier ones, in that conversation for that person" {
  var inboxes = inbox_with([id("a", 3), id("a", 1), id("a", 2), id("ab", 1)])
  expect inboxes.post("anna", id("a", 1), hello())

  inboxes.mark_read("ann", id("a", 2))
  expect inboxes.unread_ids("ann") == [id("a", 3), id("ab", 1)]
  expect inboxes.unread_ids("anna") == [id("a", 1)]
}

test "a late read, a late post or a repeated post doesn't bring a message back" {
  var inboxes = inbox_with([id("a", 1), id("a", 3)])
  inboxes.mark_read("ann", id("a", 3))
  inboxes.mark_read("ann", id("a", 1))

  expect not inboxes.post("ann", id("a", each(1, 2, 3)), hello())
  expect inboxes.unread_ids("ann") == []
}

test "a post that's out of order doesn't stop a later message from being read" {
  var inboxes = inbox_with([id("a", 3), id("a", 1)])
  inboxes.mark_read("ann", id("a", 3))
  expect inboxes.unread_ids("ann") == [] and inboxes.post("ann", id("a", 4), hello())
}

test "a repeated post keeps the first text" {
  var inboxes = inbox_with([id("a", 1)])
  expect not inboxes.post("ann", id("a", 1), Message("Eve", "goodbye", Moment.epoch()))
  expect inboxes.unread_message("ann", id("a", 1)) == hello()
}

test "a device can't read ahead of what has been posted" {
  var inboxes = inbox_with([id("a", 1)])
  expect inboxes.mark_read("ann", each(id("a", 2), id("b", 1))) fails :not_posted
  expect inboxes.post("ann", id("a", 2), hello()) and inboxes.post("ann", id("b", 1), hello())
}

test "a full inbox drops the first message of its busiest conversation, for good" {
  var inboxes = inbox_with([id("friend", 1)] + List.filled_by(499, i => id("group", i + 1)))
  expect inboxes.unread_ids("ann").size == 500
  expect inboxes.post("bob", id("group", 1), hello())
  expect inboxes.is_unread("ann", id("group", 1))

  expect inboxes.post("ann", id("work", 1), hello())
  expect not inboxes.post("ann", id("group", 1), hello())
  expect inboxes.unread_ids("ann")
    == [id("friend", 1)] + List.filled_by(498, i => id("group", i + 2)) + [id("work", 1)]
}

test "a full inbox drops just one message for a post that's out of order" {
  (late, first_kept) = each((1, 2), (3, 3))
  later = List.filled_by(499, i => id("group", i + 4))
  var inboxes = inbox_with([id("group", 2)] + later)

  expect inboxes.post("ann", id("group", late), hello())
  expect inboxes.unread_ids("ann") == [id("group", first_kept)] + later
  expect not inboxes.post("ann", id("group", first_kept - 1), hello())
}

test "if no conversation is busiest, a full inbox drops its oldest message" {
  var inboxes = Inboxes()
  for i in 0..=500 {
    expect inboxes.post("ann", id("chat-{999 - i}", 1), Message("Bob", "hello", Moment.from_ms(i)))
  }

  expect inboxes.unread_ids("ann") == List.filled_by(500, i => id("chat-{499 + i}", 1))
}

// Returns whether the rules allow this edit, after message 1 has been read and 2 hasn't.
fn is_allowed(make_edit: fn(edit Inboxes) fails Refusal) -> Bool {
  var before = inbox_with([id("a", 1), id("a", 2)])
  before.mark_read("ann", id("a", 1))

  var after = copy before
  make_edit(edit after)
  after.marks_only_rise(before) and after.messages_follow_marks(before)
}

test "the rules refuse a change that would revive or lose a message" {
  expect is_allowed(inboxes => inboxes.mark_read("ann", id("a", 2)))
  expect not is_allowed(inboxes => inboxes.marks.remove(("ann", "a")))
  expect not is_allowed(inboxes => inboxes.unread.put(("ann", "a", 1), hello()))
  expect not is_allowed(inboxes => inboxes.unread.remove(("ann", "a", 2)))
}
