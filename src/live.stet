// What's known about each person only while the broker runs: which devices are connected, what they
// last reported and which is ringing. A device's own task is the only one that writes to its
// socket, so other tasks just wake it.
//
// This file has people's rows. Its parts take in posts, link each device to its person's row, and
// sweep away what's no longer needed.
part live/arrivals, live/link, live/sweep

import shared_state { SharedState, Table, Tx, Visitor }
import tasks
import ./devices { TokenHash }
import ./names { MessageId }
import ./presence { Presence }
import ./refusal { Refusal }
import ./ringer { Ringer }
import ./room
import ./shards { Shards }
import ./state { State, database }

// A device's last report can't be trusted for ever.
pub const max_silence = 60s

const has_news = tasks.Notify.new()

pub shared port Live = SharedState<People>

pub type People {
  rows: Shards<Person> = Shards(),
  // Each person's messages that are being saved, by the number of each post. They're kept apart
  // from `rows`, since a change copies each row that it edits.
  arriving: Table<Text, Map<Int, MessageId>> = Table(),
  connections_made: Int = 0,
  posts_begun: Int = 0,
}

data Connection { number: Int, last_heard: MonotonicTime }

fn Connection.is_silent(self, now: MonotonicTime) -> Bool { now - @last_heard >= max_silence }

type Person {
  connections: Map<Text, Connection> = Map(),  // Each device's current one.
  ringer: Ringer = Ringer(),
  version: Int = 0,  // This goes up whenever the devices should look again.
}

fn People.visit_tables(edit self, edit visitor: Visitor) {
  @rows.visit(edit visitor)
  @arriving.visit(edit visitor)
}

pub fn new() -> SharedState<People> { shared_state.new(People {}, People.visit_tables) }

fn Person.wake_devices(edit self, edit tx: Tx, name: Str) {
  @version += 1
  tx.wake_all(has_news.derive_from_text(name))
}

// This can't be left to a connection's cleanup, which is stopped if memory is short.
fn Person.forget_silent_devices(edit self, now: MonotonicTime) {
  claim every id: MessageId { @ringer.has(id) == (old @ringer).has(id) }

  for device, connection in @connections {
    if connection.is_silent(now) { @ringer.forget_device(device) }
  }
}

// Drops what no longer counts: silent devices' reports, muted calls and messages that have been
// read. The store says what has been read or muted, so neither can be missed here.
fn Person.catch_up(edit self, saved: State, name: Str, now: MonotonicTime, date: Moment) {
  // Just the messages that are unread and unmuted stay in their calls.
  claim every id: MessageId {
    @ringer.has(id)
      == ((old @ringer).has(id)
        and saved.inboxes.is_unread(name, id)
        and not saved.mutes.is_muted(name, id.conversation, date))
  }

  @forget_silent_devices(now)

  muted = saved.mutes.muted(name, date)
  for done, conversation in muted {
    invariant every id: MessageId {
      @ringer.has(id) == ((old @ringer).has(id) and not muted[..done].has(id.conversation))
    }

    @ringer.end_call(conversation)
  }

  ids = @ringer.messages()
  for done, id in ids {
    invariant every other: MessageId {
      @ringer.has(other)
        == (ids.has(other) and (saved.inboxes.is_unread(name, other) or not ids[..done].has(other)))
    }

    if not saved.inboxes.is_unread(name, id) { @ringer.clear(id) }
  }
}

// Brings a person's row up to date, making one if there's none, and returns it. Their devices are
// woken when this change is committed. A device can respond to a saved message before the task that
// posted it runs again, so whichever of them gets here first announces it.
fn People.refresh_row(edit self, edit tx: Tx, saved: State, name: Str) -> edit Person {
  edit person = @rows.get_or_insert(name, Person {})

  // This comes first, so that a new message doesn't join a call that has been read to its end.
  date = Clock.now()
  person.catch_up(saved, name, Clock.monotonic(), date)
  if edit @arriving.get_to_edit(name) is some(posts) {
    person.announce_saved(edit posts, saved, name, date)
  }

  person.wake_devices(edit tx, name)
  person
}

// Edits a person's row once it's up to date, and wakes their devices.
fn edit_person(name: Str, make_edit: pure fn(edit Person) uses nothing) {
  saved = database.state()
  shared_state.change(
    Live,
    (people, tx) => make_edit(edit people.refresh_row(edit tx, saved, name)),
  )
}

// Call this after saving a change that a person's devices may need to hear about. It makes them a
// row if they have none, announces any of their posts that have been saved, and wakes their
// devices.
pub fn refresh_person(name: Str) {
  saved = database.state()
  shared_state.change(Live, (people, tx) => { _ = people.refresh_row(edit tx, saved, name) })
}

// Call this after revoking or replacing a device's token. Its own task may be waiting to save, and
// its last report mustn't decide who rings meanwhile.
pub fn forget_device(name: Str, device: Str) {
  if shared_state.read(Live, people => people.rows.get(name) is none) { return }
  edit_person(name, person => person.ringer.forget_device(device))
}
