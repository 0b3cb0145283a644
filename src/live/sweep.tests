import system { FakeDisk, FakeEnv }
import server/saved_state
import ../room { Room, Seats }

with Fs, Disk, FileInfo, FileControl = FakeDisk.new(), Env = FakeEnv.new(), Room = Seats(slots: 100)

test "a person is forgotten once no device is connected and nothing can ring" {
  with saved_state.Store = database.open_in("data"), Live = new() {
    now = Clock.monotonic()
    phone = Connection { number: 1, last_heard: now + 5m }
    edit_person("connected", person => person.connections["phone"] = phone)
    edit_person("wanted", person => person.ringer.announce(message, now))
    refresh_person("gone")

    names: List<Text> = ["connected", "wanted", "gone"]
    expect left_after(4m, names) == ["connected", "wanted"]
    expect left_after(1m, names) == ["connected"]
  }
}

test "tidying keeps the rows that share a shard with those that go" {
  with saved_state.Store = database.open_in("data"), Live = new() {
    (names, now) = (List.filled_by(3000, i => "p{i}"), Clock.monotonic())
    for name in names[..1500] {
      edit_person(name, person => person.ringer.announce(message, now))
    }

    for name in names[1500..] { refresh_person(name) }
    expect left_after(4m, names) == names[..1500]
  }
}

// Waits and then tidies up, and returns those of these people who still have a row.
fn left_after(time: Duration, names: [Text]) -> List<Text> {
  _ = tasks.sleep(time)
  for shard in shared_state.read(Live, people => people.rows.in_use()) { tidy_shard(shard) }
  shared_state.read(Live, people => names.filter(name => people.rows.get(name) is not none))
}

type Who = ann | bob
type Topic = family | work | lunch

test "a call is forgotten within two minutes of its end, whatever else is posted" (
  posts: List<(Who, Topic, u8)>,
) {
  with saved_state.Store = database.open_in("data"), Live = new() {
    tasks.cancel_when(() => post_and_check_calls(posts), tidy_up)
  }
}

test "a call is forgotten while another of its person's goes on" {
  with saved_state.Store = database.open_in("data"), Live = new() {
    tasks.cancel_when(
      () => post_and_check_calls([(:ann, :work, 209), (:ann, :lunch, 211)]),
      tidy_up,
    )
  }
}

// Each post is followed by that many seconds of quiet. No device connects.
fn post_and_check_calls(posts: [(Who, Topic, u8)]) {
  var ends = Map<(Who, Topic), MonotonicTime>()
  for i, (who, topic, seconds) in posts {
    post_message(who.name, MessageId { conversation: topic.name, number: i + 1 })
    ends[(who, topic)] = Clock.monotonic() + 5m
    _ = tasks.sleep(Duration.from_seconds(seconds))

    for (person, conversation), end in ends {
      held = shared_state.read(Live, people => people.rows.get(person.name)?.ringer.messages())
      is_held = (held else []).any(id => id.conversation == conversation.name)
      expect if is_held { Clock.monotonic() < end + 2m } else { Clock.monotonic() >= end }
    }
  }
}
