import ../privacy { Message }

test "a message is announced once, when it's saved, and ahead of the next edit" {
  var people = People {}, tx = Tx.for_test(), saved = State {}
  people.arriving.put("ann", Map.of_pairs([(1, message), (2, message)]))
  _ = people.refresh_row(edit tx, saved, "ann")
  expect people.rows.get("ann")?.ringer.messages() == some([])

  expect saved.inboxes.post("ann", message, Message("Bob", "hello", Moment.epoch()))
  edit ann = people.refresh_row(edit tx, saved, "ann")
  expect ann.ringer.messages() == [message]
  ann.ringer.dismiss(message)

  _ = people.refresh_row(edit tx, saved, "ann")
  expect people.rows.get("ann")?.ringer.messages() == some([])
}

test "a post that isn't saved is forgotten, and doesn't stop another of that message" {
  var people = People {}, tx = Tx.for_test(), saved = State {}
  people.arriving.put("ann", Map.of_pairs([(1, message), (2, message)]))
  people.settle_post(edit tx, saved, "ann", 1)

  is_second_saved = each(true, false)
  if is_second_saved {
    expect saved.inboxes.post("ann", message, Message("Bob", "hello", Moment.epoch()))
  }

  people.settle_post(edit tx, saved, "ann", 2)
  expect people.rows.get("ann")?.ringer.has(message) == is_second_saved
  expect people.arriving.is_empty()
}

// Mutes "chat" for Ann, from some time ago.
fn State.mute_chat(edit self, seconds: Int, ago: Duration = 0s) {
  @mutes.set("ann", "chat", seconds, Clock.now() - ago, has_memory: true)
}

test "a message that's saved in a mute never rings, even if that ends before it's announced" {
  var people = People {}, tx = Tx.for_test(), saved = State {}
  people.arriving.put("ann", Map.of_pairs([(1, message)]))
  (seconds, is_unmuted) = each((1, false), (600, true))
  saved.mute_chat(seconds, ago: 2s)
  saved.post("ann", message, "Bob", "hello", Clock.now() - 2s)
  if is_unmuted { saved.mute_chat(0) }

  people.settle_post(edit tx, saved, "ann", 1)
  expect people.rows.get("ann")?.ringer.messages() == some([])
    and saved.inboxes.is_unread("ann", message)
}

test "a saved mute ends a call, even if its device's task never gets to say so" {
  var people = People {}, tx = Tx.for_test(), saved = State {}
  people.arriving.put("ann", Map.of_pairs([(1, message)]))
  saved.post("ann", message, "Bob", "hello", Clock.now())
  if each(false, true) { _ = people.refresh_row(edit tx, saved, "ann") }

  saved.mute_chat(600)
  people.settle_post(edit tx, saved, "ann", 1)
  expect people.rows.get("ann")?.ringer.messages() == some([])
}
