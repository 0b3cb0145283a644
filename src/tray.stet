// What one connection has told its device. Notices aren't queued. They're worked out just before
// they're sent, by comparing this with the present, so none was made for a screen that has since
// been locked, or for a message that has since been read.
import json { Json }
import ./inboxes { Inboxes }
import ./names { MessageId, Name, Number }
import ./privacy { Detail, MessageCopy, Privacy, Screen }

// A backlog goes out in batches, so that a report of a locked screen is noticed partway through.
const max_copies_per_batch = 16

pub type Notice = show(MessageCopy) | clear(MessageId) | ring(Ring) | hush(MessageId)
pub data Ring { conversation: Name, number: Number, for_ms: Int }

pub Notice is Json { tag = :member("type") }

pub data Batch { notices: List<Notice> = [], has_more: Bool = false }

pub type Tray { shown: Map<MessageId, Detail> = Map(), ringing: Set<MessageId> = Set() }

pub fn Tray.new() -> Tray { Tray {} }

// Returns the notices that bring the device's copies up to date. A message is shown again whenever
// the detail that the device may have changes, and the new copy replaces the old.
pub fn Tray.update_copies(
  edit self,
  inboxes: Inboxes,
  person: Str,
  setting: Privacy,
  screen: Screen,
) -> Batch {
  // Nothing for a locked private screen has any text.
  claim every notice in result.notices {
    if notice is :show(shown) and setting is not :open and screen is not :unlocked {
      shown.text is none
    }
  }

  // Only this person's unread messages are shown.
  claim every notice in result.notices {
    if notice is :show(shown) { inboxes.unread_message(person, shown.id()) is not none }
  }

  var batch = Batch {}
  unread = inboxes.unread_ids(person)
  still_unread = Set.of(unread)
  for id in @shown.keys() {
    if not still_unread.has(id) { batch.notices.push(:clear(id)) }
  }

  @shown.retain((id, _) => still_unread.has(id))

  detail = privacy.allowed_detail(setting, screen)
  outdated = unread.filter(id => @shown.get(id) != detail)
  for id in outdated.first_items(max_copies_per_batch) {
    message = inboxes.unread_message(person, id) else panic("an unread id has a message")
    batch.notices.push(:show(message.copy_for(id, setting, screen)))
    @shown[id] = detail
  }

  batch.has_more = outdated.size > max_copies_per_batch
  batch
}

// Returns the notices that start and stop the device's rings. `rings` has the end of each.
pub fn Tray.update_rings(
  edit self,
  rings: Map<MessageId, MonotonicTime>,
  now: MonotonicTime,
) -> List<Notice> {
  // A device is told to ring only in its turn, and never past the end of it.
  claim every notice in result {
    notice is :hush(_)
      or (notice is :ring(ring)
        and rings.get(MessageId { conversation: ring.conversation, number: ring.number })
          is some(ends)
        and ring.for_ms == (ends - now).ms())
  }

  var notices = List<Notice>()
  for id in @ringing {
    if not rings.has(id) { notices.push(:hush(id)) }
  }

  @ringing.retain(id => rings.has(id))

  // A ring waits for its copy, so that there's something to look at.
  for id, ends in rings {
    if @shown.has(id) and @ringing.add(id) {
      for_ms = (ends - now).ms()
      notices.push(:ring(Ring { conversation: id.conversation, number: id.number, for_ms }))
    }
  }

  notices
}
