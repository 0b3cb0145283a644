// Links one device's connection to its person's row.
part of live

// A device's place among those that are connected. It's given up when the connection ends.
pub unique type Link { person: Text, device: Text, number: Int }
  cleanup disconnect(person, device, number)

// This replaces any earlier connection from the same device, which may be dead without the broker
// knowing.
pub fn connect(name: Str, device: Str) -> Link {
  number = shared_state.change(Live, (people, _) => {
    people.connections_made += 1
    people.connections_made
  })

  connection = Connection { number, last_heard: Clock.monotonic() }
  edit_person(name, person => {
    person.connections[device] = connection
    person.ringer.forget_device(device)
  })

  Link { person: name, device, number }
}

fn disconnect(name: Str, device: Str, number: Int) {
  edit_person(name, person => {
    if person.connections.get(device)?.number == number {
      person.connections.swap_remove(device)
      person.ringer.forget_device(device)
    }
  })
}

fn People.check_current(self, link: Link) {
  // The row may have been tidied away while a save held the connection up.
  person = @rows.get(link.person) else fail Refusal.unavailable
  if person.connections.get(link.device)?.number != link.number { fail Refusal.replaced }
}

// Notes that the device has just been heard from. Fails if this connection has been replaced.
pub fn Link.check_in(self) {
  shared_state.change(Live, (people, _) => {
    people.check_current(self)
    people.rows.at_to_edit(@person).connections[@device].last_heard = Clock.monotonic()
  })
}

pub fn Link.report(self, latest: Presence) {
  now = Clock.monotonic()
  edit_person(@person, person => person.ringer.report(@device, latest, now))
}

// Ends the call that a message is in, and leaves its messages unread.
pub fn Link.dismiss(self, id: MessageId) {
  edit_person(@person, person => person.ringer.dismiss(id))
}

// Ends this device's turn, if it's ringing for that message.
pub fn Link.pass(self, token_hash: TokenHash, id: MessageId) {
  claim before Ringer.pass(_, device, hash, passed, _) {
    device == @device and hash == token_hash and passed == id
  }

  now = Clock.monotonic()
  edit_person(@person, person => person.ringer.pass(@device, token_hash, id, now))
}

// Call this after saving a mute. It ends the conversation's call even if the mute is already over.
pub fn Link.end_call(self, conversation: Str) {
  edit_person(@person, person => person.ringer.end_call(conversation))
}

// What a device should be ringing for, which holds until `next_change` or a new version.
pub data Outlook { rings: Map<MessageId, MonotonicTime>, next_change: MonotonicTime?, version: Int }

// Begins any turns that are due on this person's devices, wakes them if there was one, and returns
// this device's outlook. Fails if the connection has been replaced, or there's no memory for a
// turn.
//
// No timer moves a ring. Each connected device calls this again at `next_change`, and the first to
// do so moves it for them all, so one that's waiting to save holds up no other.
pub fn Link.begin_due_turns(
  self,
  token_hash: TokenHash,
  saved: State,
  now: MonotonicTime,
  date: Moment,
) -> Outlook {
  // Nothing rings for a conversation that's muted, or for a message that has been read.
  claim if succeeds {
    every id, _ in result.rings {
      not saved.mutes.is_muted(@person, id.conversation, date)
        and saved.inboxes.is_unread(@person, id)
    }
  }

  has_memory = room.has_memory_for_turn()
  shared_state.change(Live, (people, tx) => {
    people.check_current(self)
    edit person = people.rows.at_to_edit(@person)
    person.catch_up(saved, @person, now, date)
    if person.ringer.advance(now) {
      if not has_memory { fail Refusal.unavailable }
      person.wake_devices(edit tx, @person)
    }

    Outlook {
      rings: person.ringer.rings_on(@device, token_hash, now),
      next_change: person.ringer.next_change(now),
      version: person.version,
    }
  })
}

pub fn Link.wake_key(self) -> tasks.Notify { has_news.derive_from_text(@person) }

pub fn Link.has_news_since(self, version: Int) -> Bool {
  shared_state.read(Live, people => people.rows.get(@person)?.version != version)
}
