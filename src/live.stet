// What's known about each person only while the broker runs: which devices are connected, what they
// last reported and which is ringing. A device's own task is the only one that writes to its
// socket, so other tasks just wake it.
import serving
import shared_state { SharedState, Table, Tx, Visitor }
import tasks
import ./devices { TokenHash }
import ./names { MessageId }
import ./presence { Presence }
import ./refusal { Refusal }
import ./ringer { Ringer }
import ./room
import ./shards { Shards }
import ./state { State, database }

// A device's last report can't be trusted for ever.
pub const max_silence = 60s

// No turn begins once saved data and calls take this much of the memory. From 80%, Stet refuses any
// change that removes no row, so a person's old calls couldn't be dropped while another went on.
const max_percent_for_turns = 78

const has_news = tasks.Notify.new()

pub shared port Live = SharedState<People>

pub type People {
  rows: Shards<Person> = Shards(),
  // Each person's messages that are being saved, by the number of each post. They're kept apart
  // from `rows`, since a change copies each row that it edits.
  arriving: Table<Text, Map<Int, MessageId>> = Table(),
  connections_made: Int = 0,
  posts_begun: Int = 0,
}

data Connection { number: Int, last_heard: MonotonicTime }

fn Connection.is_silent(self, now: MonotonicTime) -> Bool { now - @last_heard >= max_silence }

type Person {
  connections: Map<Text, Connection> = Map(),  // Each device's current one.
  ringer: Ringer = Ringer(),
  version: Int = 0,  // This goes up whenever the devices should look again.
}

fn People.visit_tables(edit self, edit visitor: Visitor) {
  @rows.visit(edit visitor)
  @arriving.visit(edit visitor)
}

pub fn new() -> SharedState<People> { shared_state.new(People {}, People.visit_tables) }

fn Person.wake_devices(edit self, edit tx: Tx, name: Str) {
  @version += 1
  tx.wake_all(has_news.derive_from_text(name))
}

// A row stays while a message may still ring, so that a device that reconnects finds its turn.
fn Person.is_needed(self, now: MonotonicTime) -> Bool {
  @connections.any((_, connection) => not connection.is_silent(now)) or not @ringer.is_finished(now)
}

// This can't be left to a connection's cleanup, which is stopped if memory is short.
fn Person.forget_silent_devices(edit self, now: MonotonicTime) {
  for device, connection in @connections {
    if connection.is_silent(now) { @ringer.forget_device(device) }
  }
}

// The store says what has been read or muted, so neither can be missed here.
fn Person.catch_up(edit self, saved: State, name: Str, date: Moment) {
  // Just the messages that are unread and unmuted stay in their calls.
  claim every id: MessageId {
    @ringer.has(id)
      == ((old @ringer).has(id)
        and saved.inboxes.is_unread(name, id)
        and not saved.mutes.is_muted(name, id.conversation, date))
  }

  muted = saved.mutes.muted(name, date)
  for done, conversation in muted {
    invariant every id: MessageId {
      @ringer.has(id) == ((old @ringer).has(id) and not muted[..done].has(id.conversation))
    }

    @ringer.end_call(conversation)
  }

  ids = @ringer.messages()
  for done, id in ids {
    invariant every other: MessageId {
      @ringer.has(other)
        == (ids.has(other) and (saved.inboxes.is_unread(name, other) or not ids[..done].has(other)))
    }

    if not saved.inboxes.is_unread(name, id) { @ringer.clear(id) }
  }
}

// Edits a person's row, and wakes their devices. A device can respond to a saved message before the
// task that posted it runs again, so whichever of them gets here first announces it.
fn People.update(edit self, edit tx: Tx, saved: State, name: Str, make_edit: fn(edit Person)) {
  // A message that arrived in a mute never gets into a call.
  claim before Ringer.announce(_, id, _) {
    saved.inboxes.unread_message(name, id) is some(message) and not message.arrived_muted
  }

  edit person = @rows.get_or_insert(name, Person {})
  person.forget_silent_devices(Clock.monotonic())

  // This comes first, so that a new message doesn't join a call that has been read to its end.
  date = Clock.now()
  person.catch_up(saved, name, date)
  if edit @arriving.get_to_edit(name) is some(posts) {
    for _, id in posts {
      if saved.may_ring(name, id, date) { person.ringer.announce(id, Clock.monotonic()) }
    }

    posts.retain((_, id) => not saved.inboxes.is_unread(name, id))
  }

  make_edit(edit person)
  person.wake_devices(edit tx, name)
}

fn update(name: Str, make_edit: pure fn(edit Person) uses nothing) {
  saved = database.state()
  shared_state.change(Live, (people, tx) => people.update(edit tx, saved, name, make_edit))
}

// Call this after saving a change that a person's devices may need to hear about.
pub fn wake_devices(name: Str) {
  update(name, _ => {})
}

// Call this after revoking or replacing a device's token. Its own task may be waiting to save, and
// its last report mustn't decide who rings meanwhile.
pub fn forget_device(name: Str, device: Str) {
  if shared_state.read(Live, people => people.rows.get(name) is none) { return }
  update(name, person => person.ringer.forget_device(device))
}

fn tidy_shard(shard: Int) {
  now = Clock.monotonic()
  has_waste = shared_state.read(Live, people => {
    people.rows.any(shard, row => not row.is_needed(now) or row.ringer.has_call_that_is_over(now))
  })

  if not has_waste { return }

  // This is a change of its own, since it works even when there's no memory for the next.
  shared_state.change(Live, (people, _) => people.rows.retain(shard, row => row.is_needed(now)))
  shared_state.change(Live, (people, _) => {
    people.rows.rebuild(shard, row => row.ringer.end_calls_that_are_over(now))
  })
}

// Gives back the memory of calls that are over, until it's canceled. A change panics if memory is
// short, which mustn't end the broker, or keep the other shards from being tidied.
pub fn tidy_up() {
  while tasks.sleep(30s) is :woke {
    for shard in shared_state.read(Live, people => people.rows.in_use()) {
      if not tasks.yield_now() { return }
      tasks.isolated(() => tidy_shard(shard)) catch why { Log.line("can't tidy up: {why}") }
    }
  }
}

// ## One post

// A post that's being saved. If it's saved, its message is announced by the time this is dropped.
pub unique type Arrival { person: Text, number: Int } cleanup end_post(person, number)

// Call this before saving a post. Returns none if the message is already unread, since it mustn't
// ring again.
pub fn begin_post(name: Str, id: MessageId) -> Arrival? {
  saved = database.state()
  if saved.inboxes.is_unread(name, id) { return none }

  // A message that has been read isn't kept, and a retry might come after its read stopped waiting.
  is_awaited = saved.inboxes.early_reads.covers(name, id, Clock.now())
  if not is_awaited and not room.has_memory_for_data() { fail Refusal.unavailable }

  number = shared_state.change(Live, (people, _) => {
    people.posts_begun += 1
    people.arriving.get_or_insert(name, Map())[people.posts_begun] = id
    people.posts_begun
  })

  Arrival { person: name, number }
}

fn end_post(name: Str, number: Int) {
  saved = database.state()
  shared_state.change(Live, (people, tx) => people.end_post(edit tx, saved, name, number))
}

fn People.end_post(edit self, edit tx: Tx, saved: State, name: Str, number: Int) {
  @update(edit tx, saved, name, _ => {})
  edit posts = @arriving.get_to_edit(name) else return
  posts.swap_remove(number)
  if posts.is_empty() { @arriving.remove(name) }
}

// ## One device's connection

// A device's place among those that are connected. It's given up when the connection ends.
pub unique type Link { person: Text, device: Text, number: Int }
  cleanup disconnect(person, device, number)

// This replaces any earlier connection from the same device, which may be dead without the broker
// knowing.
pub fn connect(name: Str, device: Str) -> Link {
  number = shared_state.change(Live, (people, _) => {
    people.connections_made += 1
    people.connections_made
  })

  connection = Connection { number, last_heard: Clock.monotonic() }
  update(name, person => {
    person.connections[device] = connection
    person.ringer.forget_device(device)
  })

  Link { person: name, device, number }
}

fn disconnect(name: Str, device: Str, number: Int) {
  update(name, person => {
    if person.connections.get(device)?.number == number {
      person.connections.swap_remove(device)
      person.ringer.forget_device(device)
    }
  })
}

fn People.check_current(self, link: Link) {
  // The row may have been tidied away while a save held the connection up.
  person = @rows.get(link.person) else fail Refusal.unavailable
  if person.connections.get(link.device)?.number != link.number { fail Refusal.replaced }
}

// Notes that the device has just been heard from. Fails if this connection has been replaced.
pub fn Link.check_in(self) {
  shared_state.change(Live, (people, _) => {
    people.check_current(self)
    people.rows.at_to_edit(@person).connections[@device].last_heard = Clock.monotonic()
  })
}

pub fn Link.report(self, latest: Presence) {
  now = Clock.monotonic()
  update(@person, person => person.ringer.report(@device, latest, now))
}

// Ends the call that a message is in, and leaves its messages unread.
pub fn Link.dismiss(self, id: MessageId) { update(@person, person => person.ringer.dismiss(id)) }

// Ends this device's turn, if it's ringing for that message.
pub fn Link.pass(self, token_hash: TokenHash, id: MessageId) {
  claim before Ringer.pass(_, device, hash, passed, _) {
    device == @device and hash == token_hash and passed == id
  }

  now = Clock.monotonic()
  update(@person, person => person.ringer.pass(@device, token_hash, id, now))
}

// Call this after saving a mute. It ends the conversation's call even if the mute is already over.
pub fn Link.end_call(self, conversation: Str) {
  update(@person, person => person.ringer.end_call(conversation))
}

// What a device should be ringing for, which holds until `next_change` or a new version.
pub data Outlook { rings: Map<MessageId, MonotonicTime>, next_change: MonotonicTime?, version: Int }

// No timer moves a ring. Each connected device looks again at `next_change`, and the first to do so
// moves it for them all, so one that's waiting to save holds up no other.
pub fn Link.look(
  self,
  token_hash: TokenHash,
  saved: State,
  now: MonotonicTime,
  date: Moment,
) -> Outlook {
  // Nothing rings for a conversation that's muted, or for a message that has been read.
  claim if succeeds {
    every id, _ in result.rings {
      not saved.mutes.is_muted(@person, id.conversation, date)
        and saved.inboxes.is_unread(@person, id)
    }
  }

  is_memory_full = serving.lasts_past(max_percent_for_turns, pages: 0)
  shared_state.change(Live, (people, tx) => {
    people.check_current(self)
    edit person = people.rows.at_to_edit(@person)
    person.forget_silent_devices(now)
    person.catch_up(saved, @person, date)
    if person.ringer.advance(now) {
      if is_memory_full { fail Refusal.unavailable }
      person.wake_devices(edit tx, @person)
    }

    Outlook {
      rings: person.ringer.rings_on(@device, token_hash, now),
      next_change: person.ringer.next_change(now),
      version: person.version,
    }
  })
}

pub fn Link.wake_key(self) -> tasks.Notify { has_news.derive_from_text(@person) }

pub fn Link.has_news_since(self, version: Int) -> Bool {
  shared_state.read(Live, people => people.rows.get(@person)?.version != version)
}
