import ./privacy { Message }

const message = MessageId { conversation: "chat", number: 1 }

test "a person is forgotten once no device is connected and nothing can ring" {
  var people = People {}, tx = Tx.for_test()
  now = Clock.monotonic()
  people.update(edit tx, Inboxes(), "connected", person => person.connections["phone"] = 1)
  people.update(edit tx, Inboxes(), "wanted", person => person.ringer.announce(message, now))
  people.update(edit tx, Inboxes(), "gone", _ => {})

  people.remove_unneeded_rows(now + 4m)
  expect people.rows.keys().sorted() == ["connected", "wanted"]
  people.remove_unneeded_rows(now + 5m)
  expect people.rows.keys() == ["connected"]
}

test "a message is announced once, when it's saved, and ahead of the next edit" {
  var people = People {}, tx = Tx.for_test(), inboxes = Inboxes()
  people.arriving.put("ann", Map.of_pairs([(1, message), (2, message)]))
  people.update(edit tx, inboxes, "ann", _ => {})
  expect people.rows.at("ann").ringer.messages() == []

  expect inboxes.post("ann", message, Message("Bob", "hello", Moment.epoch()))
  people.update(edit tx, inboxes, "ann", ann => {
    expect ann.ringer.messages() == [message]
    ann.ringer.silence(message)
  })

  people.update(edit tx, inboxes, "ann", _ => {})
  expect people.rows.at("ann").ringer.messages() == []
}

test "a post that isn't saved is forgotten, and doesn't stop another of that message" {
  var people = People {}, tx = Tx.for_test(), inboxes = Inboxes()
  people.arriving.put("ann", Map.of_pairs([(1, message), (2, message)]))
  people.end_post(edit tx, inboxes, "ann", 1)

  is_second_saved = each(true, false)
  if is_second_saved {
    expect inboxes.post("ann", message, Message("Bob", "hello", Moment.epoch()))
  }

  people.end_post(edit tx, inboxes, "ann", 2)
  expect people.rows.at("ann").ringer.messages().has(message) == is_second_saved
  expect people.arriving.is_empty()
}
