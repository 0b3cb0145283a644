import sha256
import system { FakeDisk, FakeEnv }
import server/saved_state
import ./privacy { Message, Screen }
import ./room { Room, Seats }

const message = MessageId { conversation: "chat", number: 1 }

test "a message is announced once, when it's saved, and ahead of the next edit" {
  var people = People {}, tx = Tx.for_test(), saved = State {}
  people.arriving.put("ann", Map.of_pairs([(1, message), (2, message)]))
  people.update(edit tx, saved, "ann", _ => {})
  expect people.rows.get("ann")?.ringer.messages() == some([])

  expect saved.inboxes.post("ann", message, Message("Bob", "hello", Moment.epoch()))
  people.update(edit tx, saved, "ann", ann => {
    expect ann.ringer.messages() == [message]
    ann.ringer.dismiss(message)
  })

  people.update(edit tx, saved, "ann", _ => {})
  expect people.rows.get("ann")?.ringer.messages() == some([])
}

test "a post that isn't saved is forgotten, and doesn't stop another of that message" {
  var people = People {}, tx = Tx.for_test(), saved = State {}
  people.arriving.put("ann", Map.of_pairs([(1, message), (2, message)]))
  people.end_post(edit tx, saved, "ann", 1)

  is_second_saved = each(true, false)
  if is_second_saved {
    expect saved.inboxes.post("ann", message, Message("Bob", "hello", Moment.epoch()))
  }

  people.end_post(edit tx, saved, "ann", 2)
  expect people.rows.get("ann")?.ringer.has(message) == is_second_saved
  expect people.arriving.is_empty()
}

// Mutes "chat" for Ann, from some time ago.
fn State.mute_chat(edit self, seconds: Int, ago: Duration = 0s) {
  @mutes.set("ann", "chat", seconds, Clock.now() - ago, has_memory: true)
}

test "a message that's saved in a mute never rings, even if that ends before it's announced" {
  var people = People {}, tx = Tx.for_test(), saved = State {}
  people.arriving.put("ann", Map.of_pairs([(1, message)]))
  (seconds, is_unmuted) = each((1, false), (600, true))
  saved.mute_chat(seconds, ago: 2s)
  saved.post("ann", message, "Bob", "hello", Clock.now() - 2s)
  if is_unmuted { saved.mute_chat(0) }

  people.end_post(edit tx, saved, "ann", 1)
  expect people.rows.get("ann")?.ringer.messages() == some([])
    and saved.inboxes.is_unread("ann", message)
}

test "a saved mute ends a call, even if its device's task never gets to say so" {
  var people = People {}, tx = Tx.for_test(), saved = State {}
  people.arriving.put("ann", Map.of_pairs([(1, message)]))
  saved.post("ann", message, "Bob", "hello", Clock.now())
  if each(false, true) {
    people.update(edit tx, saved, "ann", _ => {})
  }

  saved.mute_chat(600)
  people.end_post(edit tx, saved, "ann", 1)
  expect people.rows.get("ann")?.ringer.messages() == some([])
}

// ## Lost cleanups

with Fs, Disk, FileInfo, FileControl = FakeDisk.new(), Env = FakeEnv.new(), Room = Seats(slots: 100)

fn connect_and_report(device: Str, screen: Screen, on_display: Text? = none) -> Link {
  link = connect("ann", device)
  token_hash = sha256.sha256(device)
  link.report(Presence { token_hash, screen, last_active: Clock.monotonic(), on_display })
  link
}

// A connection's cleanup is stopped if memory is short, and then the connection ends like this.
fn vanish(take link: Link) { link.cancel_cleanup() }

fn post_message(name: Str = "ann", id: MessageId = message) {
  _arrival = begin_post(name, id)
  _ = state.save((saved, tx) => saved.inboxes.post(name, id, Message("Bob", "hello", tx.now)))
}

fn Link.is_ringing(self) -> Bool {
  @look(sha256.sha256(@device), database.state(), Clock.monotonic(), Clock.now()).rings.has(message)
}

test "a viewer that has vanished keeps the others quiet for just its minute" {
  with saved_state.Store = database.open_in("data"), Live = new() {
    (delay, rings) = each((59s, false), (60s, true))
    vanish(connect_and_report("laptop", :unlocked, "chat"))
    _ = tasks.sleep(delay)
    phone = connect_and_report("phone", :locked)
    post_message()
    expect phone.is_ringing() == rings
  }
}

test "whatever a vanished device reported, it has no effect after a minute" {
  with saved_state.Store = database.open_in("data"), Live = new() {
    vanish(connect_and_report("laptop", each(Screen.all), each("chat", "work")))
    _ = tasks.sleep(each(60s, 1h))
    post_message()

    phone = connect("ann", "phone")
    token_hash = sha256.sha256("phone")
    phone.report(Presence { token_hash, screen: :off, last_active: Clock.monotonic() - 1h })
    expect phone.is_ringing()

    vanish(phone)
    _ = tasks.within(7m, tidy_up)
    expect shared_state.read(Live, people => people.rows.in_use().is_empty())
  }
}

test "a vanished device gets no turn that comes due after its minute" {
  with saved_state.Store = database.open_in("data"), Live = new() {
    vanish(connect_and_report("laptop", :unlocked))
    _ = tasks.sleep(55s)
    phone = connect_and_report("phone", :unlocked)
    tablet = connect_and_report("tablet", :locked)
    post_message()
    expect phone.is_ringing()

    _ = tasks.sleep(11s)
    expect tablet.is_ringing()
  }
}

// ## Tidying up

test "a person is forgotten once no device is connected and nothing can ring" {
  with saved_state.Store = database.open_in("data"), Live = new() {
    now = Clock.monotonic()
    phone = Connection { number: 1, last_heard: now + 5m }
    update("connected", person => person.connections["phone"] = phone)
    update("wanted", person => person.ringer.announce(message, now))
    update("gone", _ => {})

    names: List<Text> = ["connected", "wanted", "gone"]
    expect left_after(4m, names) == ["connected", "wanted"]
    expect left_after(1m, names) == ["connected"]
  }
}

test "tidying keeps the rows that share a shard with those that go" {
  with saved_state.Store = database.open_in("data"), Live = new() {
    (names, now) = (List.filled_by(3000, i => "p{i}"), Clock.monotonic())
    for name in names[..1500] { update(name, person => person.ringer.announce(message, now)) }
    for name in names[1500..] { wake_devices(name) }
    expect left_after(4m, names) == names[..1500]
  }
}

// Waits and then tidies up, and returns those of these people who still have a row.
fn left_after(time: Duration, names: [Text]) -> List<Text> {
  _ = tasks.sleep(time)
  for shard in shared_state.read(Live, people => people.rows.in_use()) { tidy_shard(shard) }
  shared_state.read(Live, people => names.filter(name => people.rows.get(name) is not none))
}

type Who = ann | bob
type Topic = family | work | lunch

test "a call is forgotten within two minutes of its end, whatever else is posted" (
  posts: List<(Who, Topic, u8)>,
) {
  with saved_state.Store = database.open_in("data"), Live = new() {
    tasks.cancel_when(() => post_and_check_calls(posts), tidy_up)
  }
}

test "a call is forgotten while another of its person's goes on" {
  with saved_state.Store = database.open_in("data"), Live = new() {
    tasks.cancel_when(
      () => post_and_check_calls([(:ann, :work, 209), (:ann, :lunch, 211)]),
      tidy_up,
    )
  }
}

// Each post is followed by that many seconds of quiet. No device connects.
fn post_and_check_calls(posts: [(Who, Topic, u8)]) {
  var ends = Map<(Who, Topic), MonotonicTime>()
  for i, (who, topic, seconds) in posts {
    post_message(who.name, MessageId { conversation: topic.name, number: i + 1 })
    ends[(who, topic)] = Clock.monotonic() + 5m
    _ = tasks.sleep(Duration.from_seconds(seconds))

    for (person, conversation), end in ends {
      held = shared_state.read(Live, people => people.rows.get(person.name)?.ringer.messages())
      is_held = (held else []).any(id => id.conversation == conversation.name)
      expect if is_held { Clock.monotonic() < end + 2m } else { Clock.monotonic() >= end }
    }
  }
}
