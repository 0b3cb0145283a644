// Everything that's saved on disk.
import error
import server/rules
import server/saved_state
import server/store
import ./devices { Caller, Devices }
import ./inboxes { Inboxes }
import ./mutes { MuteSeconds, Mutes }
import ./names { MessageId }
import ./privacy { Body, Message, Sender }
import ./refusal { Refusal }

pub type State {
  pub devices: Devices = Devices(),
  pub inboxes: Inboxes = Inboxes(),
  pub mutes: Mutes = Mutes(),
}

pub State is store.Tables

pub State is saved_state.Stored {
  fn rules(before: State, after: State, edit tx: saved_state.Tx) {
    marks_rise = after.inboxes.marks_only_rise(before.inboxes)
    kept_marks_rise = tx.keeps_rule("what has been read stays read", marks_rise)
    proved require kept_marks_rise

    follow_marks = after.inboxes.messages_follow_marks(before.inboxes)
    kept_follow_marks = tx.keeps_rule("no message is revived or lost", follow_marks)
    proved require kept_follow_marks

    reads_wait = after.inboxes.reads_wait_their_time(before.inboxes, tx.now)
    kept_reads_wait = tx.keeps_rule("an early read waits its five minutes", reads_wait)
    proved require kept_reads_wait

    privacy_stays = after.devices.new_tokens_keep_privacy(before.devices)
    kept_privacy_stays = tx.keeps_rule("a new token makes no setting less strict", privacy_stays)
    proved require kept_privacy_stays

    // This one is only proved, since testing it would read every message.
    proved require if before.inboxes.is_valid() { after.inboxes.is_valid() }
  }
}

// Whether the conversation is muted is saved with the message, since the mute may have ended by the
// time that the message is announced.
pub fn State.post(edit self, person: Str, id: MessageId, sender: Sender, text: Body, now: Moment) {
  // A mute never keeps a message from its inbox, and changes nothing in it but that.
  claim Inboxes.post called
  claim before Inboxes.post(_, recipient, posted, message) {
    recipient == person
      and posted == id
      and message == Message(sender, text, now, (old @mutes).is_muted(person, id.conversation, now))
  }

  is_muted = @mutes.is_muted(person, id.conversation, now)
  _ = @inboxes.post(person, id, Message(sender, text, now, is_muted))
}

// Whether a message is unread, and its conversation is neither muted nor was when it arrived.
pub fn State.may_ring(self, person: Str, id: MessageId, now: Moment) -> Bool {
  @inboxes.unread_message(person, id) is some(message)
    and not message.arrived_muted
    and not @mutes.is_muted(person, id.conversation, now)
}

// The token is checked in the same change, since a revocation may be saved just ahead of it.
pub fn State.mark_read(edit self, caller: Caller, id: MessageId, now: Moment, has_memory: Bool) {
  claim if not (old @devices).accepts(caller) { fails :revoked and identical(self, old self) }
  claim if (old @devices).accepts(caller)
      and (old @inboxes).is_valid()
      and (old @inboxes).is_unread(caller.person, id) {
    succeeds
  }

  claim if succeeds and (old @inboxes).is_valid() { not @inboxes.is_unread(caller.person, id) }

  // An enrolled device's read is passed on as it was made, and gets the inboxes' answer.
  claim if (old @devices).accepts(caller) { Inboxes.mark_read called }
  claim succeeds == (Inboxes.mark_read returned _)
  claim before Inboxes.mark_read(_, person, read_id, at, may_grow) {
    person == caller.person and read_id == id and at == now and may_grow == has_memory
  }

  @devices.check_enrolled(caller)
  @inboxes.mark_read(caller.person, id, now, has_memory)
}

// This checks the token in the same change too.
pub fn State.mute(
  edit self,
  caller: Caller,
  conversation: Str,
  seconds: MuteSeconds,
  now: Moment,
  has_memory: Bool,
) {
  claim if not (old @devices).accepts(caller) { fails :revoked and identical(self, old self) }

  // A mute leaves every message and every device as it was.
  claim identical(@inboxes, old @inboxes) and identical(@devices, old @devices)

  // An enrolled device's mute is passed on as it was made, for its own person.
  claim if (old @devices).accepts(caller) { Mutes.set called }
  claim succeeds == (Mutes.set returned _)
  claim before Mutes.set(_, person, muted, length, at, may_grow) {
    person == caller.person
      and muted == conversation
      and length == seconds
      and at == now
      and may_grow == has_memory
  }

  @devices.check_enrolled(caller)
  @mutes.set(caller.person, conversation, seconds, now, has_memory)
}

pub const database = saved_state.Database<State>.new()

// Makes one change, and returns once it's on disk. If it fails with `unavailable`, it may still
// have been saved. Any other refusal leaves the state as it was.
pub inline fn save<T: Copy + Owned>(
  change: pure fn(edit State, edit saved_state.Tx) -> T fails Refusal uses nothing,
) -> T fails Refusal {
  database.change(
    rules.no_caller(),
    (state, tx) => change(edit state, edit tx),
  ) catch error.Error(e) {
    Log.line("can't save a change: {e}")
    fail Refusal.unavailable
  }
}
