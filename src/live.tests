import sha256
import system { FakeDisk, FakeEnv }
import server/saved_state
import ./privacy { Message, Screen }

const message = MessageId { conversation: "chat", number: 1 }

test "a person is forgotten once no device is connected and nothing can ring" {
  var people = People {}, tx = Tx.for_test()
  now = Clock.monotonic()
  phone = Connection { number: 1, last_heard: now + 5m }
  people.update(edit tx, State {}, "connected", person => person.connections["phone"] = phone)
  people.update(edit tx, State {}, "wanted", person => person.ringer.announce(message, now))
  people.update(edit tx, State {}, "gone", _ => {})

  people.remove_unneeded_rows(now + 4m)
  expect people.rows.keys().sorted() == ["connected", "wanted"]
  people.remove_unneeded_rows(now + 5m)
  expect people.rows.keys() == ["connected"]
}

test "a message is announced once, when it's saved, and ahead of the next edit" {
  var people = People {}, tx = Tx.for_test(), saved = State {}
  people.arriving.put("ann", Map.of_pairs([(1, message), (2, message)]))
  people.update(edit tx, saved, "ann", _ => {})
  expect people.rows.at("ann").ringer.messages() == []

  expect saved.inboxes.post("ann", message, Message("Bob", "hello", Moment.epoch()))
  people.update(edit tx, saved, "ann", ann => {
    expect ann.ringer.messages() == [message]
    ann.ringer.dismiss(message)
  })

  people.update(edit tx, saved, "ann", _ => {})
  expect people.rows.at("ann").ringer.messages() == []
}

test "a post that isn't saved is forgotten, and doesn't stop another of that message" {
  var people = People {}, tx = Tx.for_test(), saved = State {}
  people.arriving.put("ann", Map.of_pairs([(1, message), (2, message)]))
  people.end_post(edit tx, saved, "ann", 1)

  is_second_saved = each(true, false)
  if is_second_saved {
    expect saved.inboxes.post("ann", message, Message("Bob", "hello", Moment.epoch()))
  }

  people.end_post(edit tx, saved, "ann", 2)
  expect people.rows.at("ann").ringer.messages().has(message) == is_second_saved
  expect people.arriving.is_empty()
}

// Mutes "chat" for Ann, from some time ago.
fn State.mute_chat(edit self, seconds: Int, ago: Duration = 0s) {
  @mutes.set("ann", "chat", seconds, Clock.now() - ago, has_memory: true)
}

test "a message that's saved in a mute never rings, even if that ends before it's announced" {
  var people = People {}, tx = Tx.for_test(), saved = State {}
  people.arriving.put("ann", Map.of_pairs([(1, message)]))
  (seconds, is_unmuted) = each((1, false), (600, true))
  saved.mute_chat(seconds, ago: 2s)
  saved.post("ann", message, "Bob", "hello", Clock.now() - 2s)
  if is_unmuted { saved.mute_chat(0) }

  people.end_post(edit tx, saved, "ann", 1)
  expect people.rows.at("ann").ringer.messages() == [] and saved.inboxes.is_unread("ann", message)
}

test "a saved mute ends a call, even if its device's task never gets to say so" {
  var people = People {}, tx = Tx.for_test(), saved = State {}
  people.arriving.put("ann", Map.of_pairs([(1, message)]))
  saved.post("ann", message, "Bob", "hello", Clock.now())
  if each(false, true) {
    people.update(edit tx, saved, "ann", _ => {})
  }

  saved.mute_chat(600)
  people.end_post(edit tx, saved, "ann", 1)
  expect people.rows.at("ann").ringer.messages() == []
}

// ## Lost cleanups

with Fs, Disk, FileInfo, FileControl = FakeDisk.new(), Env = FakeEnv.new()

fn connect_and_report(device: Str, screen: Screen, on_display: Text? = none) -> Link {
  link = connect("ann", device)
  token_hash = sha256.sha256(device)
  link.report(Presence { token_hash, screen, last_active: Clock.monotonic(), on_display })
  link
}

// A connection's cleanup is stopped if memory is short, and then the connection ends like this.
fn vanish(take link: Link) { link.cancel_cleanup() }

fn post_message(name: Str = "ann", id: MessageId = message) {
  _arrival = begin_post(name, id)
  _ = state.save((saved, tx) => saved.inboxes.post(name, id, Message("Bob", "hello", tx.now)))
}

fn Link.is_ringing(self) -> Bool {
  @look(sha256.sha256(@device), database.state(), Clock.monotonic(), Clock.now()).rings.has(message)
}

test "a viewer that has vanished keeps the others quiet for just its minute" {
  with saved_state.Store = database.open_in("data"), Live = new() {
    (delay, rings) = each((59s, false), (60s, true))
    vanish(connect_and_report("laptop", :unlocked, "chat"))
    _ = tasks.sleep(delay)
    phone = connect_and_report("phone", :locked)
    post_message()
    expect phone.is_ringing() == rings
  }
}

test "whatever a vanished device reported, it has no effect after a minute" {
  with saved_state.Store = database.open_in("data"), Live = new() {
    vanish(connect_and_report("laptop", each(Screen.all), each("chat", "work")))
    _ = tasks.sleep(each(60s, 1h))
    post_message()

    phone = connect("ann", "phone")
    token_hash = sha256.sha256("phone")
    phone.report(Presence { token_hash, screen: :off, last_active: Clock.monotonic() - 1h })
    expect phone.is_ringing()

    vanish(phone)
    _ = tasks.within(7m, tidy_up)
    expect shared_state.read(Live, people => people.rows.is_empty())
  }
}

test "a vanished device gets no turn that comes due after its minute" {
  with saved_state.Store = database.open_in("data"), Live = new() {
    vanish(connect_and_report("laptop", :unlocked))
    _ = tasks.sleep(55s)
    phone = connect_and_report("phone", :unlocked)
    tablet = connect_and_report("tablet", :locked)
    post_message()
    expect phone.is_ringing()

    _ = tasks.sleep(11s)
    expect tablet.is_ringing()
  }
}

// ## Tidying up

type Who = ann | bob
type Topic = family | work | lunch

test "a call is forgotten within two minutes of its end, whatever else is posted" (
  posts: List<(Who, Topic, u8)>,
) {
  with saved_state.Store = database.open_in("data"), Live = new() {
    tasks.cancel_when(() => post_and_check_calls(posts), tidy_up)
  }
}

// Each post is followed by that many seconds of quiet. No device connects.
fn post_and_check_calls(posts: [(Who, Topic, u8)]) {
  var ends = Map<(Who, Topic), MonotonicTime>()
  for i, (who, topic, seconds) in posts {
    post_message(who.name, MessageId { conversation: topic.name, number: i + 1 })
    ends[(who, topic)] = Clock.monotonic() + 5m
    _ = tasks.sleep(Duration.from_seconds(seconds))

    for (person, conversation), end in ends {
      held = shared_state.read(Live, people => people.rows.get(person.name)?.ringer.messages())
      is_held = (held else []).any(id => id.conversation == conversation.name)
      expect if is_held { Clock.monotonic() < end + 2m } else { Clock.monotonic() >= end }
    }
  }
}
