test "a person is forgotten once no device is connected and nothing can ring" {
  var people = People {}, tx = Tx.for_test()
  now = Clock.monotonic()
  message = MessageId { conversation: "chat", number: 1 }
  people.update(edit tx, "connected", person => person.connections["phone"] = 1)
  people.update(edit tx, "wanted", person => person.ringer.announce(message, now))
  people.update(edit tx, "gone", _ => {})

  people.remove_unneeded_rows(now + 4m)
  expect people.rows.keys().sorted() == ["connected", "wanted"]
  people.remove_unneeded_rows(now + 5m)
  expect people.rows.keys() == ["connected"]
}
