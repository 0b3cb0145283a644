// What one connection has told its device. Notices aren't queued. They're worked out just before
// they're sent, by comparing this with the present, so none was made for a screen that has since
// been locked, or for a message that has since been read.
import bytes { Bytes }
import json { Json }
import ./inboxes { Inboxes }
import ./names { MessageId, Name, Number }
import ./privacy { Detail, MessageCopy, Privacy, Screen }

// A backlog goes out in batches, so that a report of a locked screen is noticed partway through.
const max_copies_per_batch = 16

pub type Notice = show(MessageCopy) | clear(MessageId) | ring(Ring) | hush(MessageId)
pub data Ring { conversation: Name, number: Number, for_ms: Int }

pub Notice is Json { tag = :member("type") }

fn Ring.id(self) -> MessageId { MessageId { conversation: @conversation, number: @number } }

pub data Batch { notices: List<Notice> = [], has_more: Bool = false }

spec fn Batch.shows(self, id: MessageId) -> Bool {
  any notice in @notices { notice is :show(shown) and shown.id() == id }
}

spec fn has_ring(notices: [Notice], id: MessageId) -> Bool {
  any notice in notices {
    notice is :ring(ring) and ring.conversation == id.conversation and ring.number == id.number
  }
}

pub type Tray { shown: Map<MessageId, Detail> = Map(), ringing: Set<MessageId> = Set() }

pub fn Tray.new() -> Tray { Tray {} }

Tray is Bytes  // This puts it in saved/, though no tray is ever written to disk.

// A connection keeps its tray in one block between batches. A tray's own small blocks would lie
// among a batch's, and keep all of that memory from being given back.
pub type PackedTray { encoded: List<u8> }

pub fn Tray.pack(self) -> PackedTray {
  claim bytes.try_decode<Tray>(result.encoded) == self

  var encoded = bytes.encode(self)
  encoded.shrink_to_fit()
  PackedTray { encoded }
}

pub fn PackedTray.unpack(self) -> Tray {
  bytes.try_decode<Tray>(@encoded) else panic("a tray reads back")
}

// Returns the notices that bring the device's copies up to date. A message is shown again whenever
// the detail that the device may have changes, and the new copy replaces the old.
pub fn Tray.update_copies(
  edit self,
  inboxes: Inboxes,
  person: Str,
  setting: Privacy,
  screen: Screen,
  rings: Map<MessageId, MonotonicTime>,
) -> Batch {
  // Nothing for a locked private screen has any text.
  claim every notice in result.notices {
    if notice is :show(shown) and setting is not :open and screen is not :unlocked {
      shown.text is none
    }
  }

  // Each copy is of one of this person's unread messages, and is the one for this setting and
  // screen. Nothing else is sent but clears.
  claim every notice in result.notices {
    notice is :clear(_)
      or (notice is :show(shown)
        and inboxes.unread_message(person, shown.id()) is some(message)
        and shown == message.copy_for(shown.id(), setting, screen))
  }

  // A copy is cleared exactly when the device has it and it's no longer unread.
  claim every id: MessageId {
    result.notices.has(:clear(id)) == ((old @shown).has(id) and not inboxes.is_unread(person, id))
  }

  // The tray records just what the device is told.
  spec allowed = privacy.allowed_detail(setting, screen)
  claim every id: MessageId {
    if result.shows(id) {
      @shown.get(id) == allowed
    } else if inboxes.is_unread(person, id) {
      @shown.get(id) == (old @shown).get(id)
    } else {
      not @shown.has(id)
    }
  }

  claim identical(@ringing, old @ringing)

  // After the last batch the device has every unread message, and each earlier one gets it closer.
  claim if result.has_more {
    any id: MessageId { result.shows(id) and (old @shown).get(id) != allowed }
  } else {
    every id: MessageId {
      if inboxes.is_unread(person, id) { @shown.get(id) == allowed }
    }
  }

  // While a ring is waiting for its copy, no other kind of copy is sent.
  claim every id: MessageId {
    if rings.has(id) and inboxes.is_unread(person, id) and not (old @shown).has(id) {
      every other: MessageId {
        if result.shows(other) { rings.has(other) and not (old @shown).has(other) }
      }
    }
  }

  var batch = Batch {}
  unread = inboxes.unread_ids(person)
  still_unread = Set.of(unread)
  for done, id in @shown.keys() {
    invariant every notice in batch.notices { notice is :clear(_) }
    invariant every other: MessageId {
      batch.notices.has(:clear(other))
        == (@shown.keys()[..done].has(other) and not still_unread.has(other))
    }

    if not still_unread.has(id) { batch.notices.push(:clear(id)) }
  }

  @shown.retain((id, _) => still_unread.has(id))

  detail = privacy.allowed_detail(setting, screen)
  outdated = unread.filter(id => @shown.get(id) != detail)

  // Copies that rings are waiting for get a batch to themselves, so those rings come next.
  awaited = outdated.filter(id => rings.has(id) and not @shown.has(id))
  prove every id: MessageId {
    awaited.has(id)
      == (rings.has(id) and inboxes.is_unread(person, id) and not (old @shown).has(id))
  }

  due = if awaited.is_empty() { outdated[..] } else { awaited[..] }
  chosen = due.first_items(max_copies_per_batch)
  prove every id in chosen { awaited.is_empty() or awaited.has(id) }
  spec clears = batch.notices
  spec kept = @shown
  for done, id in chosen {
    invariant every other: MessageId {
      batch.notices.has(:clear(other)) == clears.has(:clear(other))
    }

    invariant every other: MessageId { batch.shows(other) == chosen[..done].has(other) }
    invariant every other: MessageId {
      @shown.get(other) == if chosen[..done].has(other) { some(detail) } else { kept.get(other) }
    }

    message = inboxes.unread_message(person, id) else panic("an unread id has a message")
    batch.notices.push(:show(message.copy_for(id, setting, screen)))
    @shown[id] = detail
  }

  batch.has_more = outdated.size > chosen.size
  prove if batch.has_more {
    batch.shows(chosen[0]) and (old @shown).get(chosen[0]) != detail
  }

  batch
}

// Returns the notices that start and stop the device's rings. `rings` has the end of each.
pub fn Tray.update_rings(
  edit self,
  rings: Map<MessageId, MonotonicTime>,
  now: MonotonicTime,
) -> List<Notice> {
  // A device is told to ring only in its turn, and never past the end of it.
  claim every notice in result {
    notice is :hush(_)
      or (notice is :ring(ring)
        and rings.get(MessageId { conversation: ring.conversation, number: ring.number })
          is some(ends)
        and ring.for_ms == (ends - now).ms())
  }

  // It's told of each turn as soon as it has the copy, and is hushed when the turn is over.
  claim every id: MessageId {
    has_ring(result, id) == (rings.has(id) and @shown.has(id) and not (old @ringing).has(id))
  }

  claim every id: MessageId {
    result.has(:hush(id)) == ((old @ringing).has(id) and not rings.has(id))
  }

  claim every id: MessageId {
    @ringing.has(id) == (rings.has(id) and (@shown.has(id) or (old @ringing).has(id)))
  }

  claim identical(@shown, old @shown)

  var notices = List<Notice>()
  for id in @ringing {
    if not rings.has(id) { notices.push(:hush(id)) }
  }

  @ringing.retain(id => rings.has(id))

  // A ring waits for its copy, so that there's something to look at.
  for id, ends in rings {
    invariant every other: MessageId {
      has_ring(notices, other) == (@ringing.has(other) and not (old @ringing).has(other))
    }

    invariant every other: MessageId {
      @ringing.has(other)
        == (rings.has(other)
          and ((old @ringing).has(other) or (@shown.has(other) and not _rest.has(other))))
    }

    if @shown.has(id) and @ringing.add(id) {
      for_ms = (ends - now).ms()
      notices.push(:ring(Ring { conversation: id.conversation, number: id.number, for_ms }))
    }
  }

  notices
}

// Forgets a ring that the device has passed, and returns whether it's owed a hush for it.
pub fn Tray.stop_ring(edit self, id: MessageId) -> Bool {
  claim result == (old @ringing).has(id) and identical(@shown, old @shown)
  claim every other: MessageId {
    @ringing.has(other) == (other != id and (old @ringing).has(other))
  }

  @ringing.swap_remove(id)
}

// Forgets a notice that wasn't sent, so that it's made again if it's still owed. `before` is the
// tray as it was before that notice's batch.
pub fn Tray.take_back(edit self, notice: Notice, before: Tray) {
  // What the notice was about is as it was, and nothing else changes.
  claim every id: MessageId {
    if notice == :clear(id) or (notice is :show(shown) and shown.id() == id) {
      @shown.get(id) == before.shown.get(id)
    } else {
      @shown.get(id) == (old @shown).get(id)
    }
  }

  claim every id: MessageId {
    @ringing.has(id)
      == (notice == :hush(id) or ((old @ringing).has(id) and not has_ring([notice], id)))
  }

  match notice {
    :show(shown) => @restore_copy(shown.id(), before)
    :clear(id) => @restore_copy(id, before)
    :ring(ring) => _ = @ringing.swap_remove(ring.id())
    :hush(id) => _ = @ringing.add(id)
  }
}

fn Tray.restore_copy(edit self, id: MessageId, before: Tray) {
  if before.shown.get(id) is some(detail) { @shown[id] = detail } else { @shown.swap_remove(id) }
}
