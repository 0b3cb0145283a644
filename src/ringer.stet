// Decides which of one person's devices rings, and for which conversations. Only one handset sounds
// at a time, though it may ring for several calls at once.
part proofs/ringer

import ./call { Call, Turn, pause }
import ./devices { TokenHash }
import ./names { MessageId, Name, Number }
import ./presence { Presence }

pub type Ringer {
  devices: Map<Text, Presence> = Map(),
  calls: Map<Name, Call> = Map(),
  calls_started: Int = 0,
  // Of the turns at calls that have ended, this one ends last. It outlasts its call, since a
  // handset that wasn't hushed in time may still be ringing.
  leftover_turn: Box<Turn>? = none,  // It's boxed because most people in an announcement have none.
  history: ProofOnly<List<Turn>> = proof_only([]),  // Every turn at a call that has ended.
  // When it last took in a report or a message.
  as_of: ProofOnly<MonotonicTime> = proof_only(MonotonicTime.distant_past()),
}
  // There's always a second between two handsets' turns, whatever became of their calls.
  claim every first: Turn {
    every second: Turn {
      if has_begun(first, @calls, @history) and has_begun(second, @calls, @history) {
        are_compatible(first, second)
      }
    }
  }
  claim every turn in @history {
    @leftover_turn is some(leftover) and turn.starts <= turn.ends <= leftover.ends
  }
  claim if @leftover_turn is some(leftover) { @history.has(leftover.value) }

  // Calls are numbered in the order that they started.
  claim every _, call in @calls { call.order <= @calls_started }

  // A conversation that's being viewed has nothing that could ring.
  claim every conversation, _ in @calls { not is_viewed(@devices, conversation, @as_of) }

spec fn are_compatible(first: Turn, second: Turn) -> Bool {
  (first.device == second.device and first.token_hash == second.token_hash)
    or second.starts - first.ends >= 1s
    or first.starts - second.ends >= 1s
}

spec fn has_begun(turn: Turn, calls: Map<Name, Call>, history: [Turn]) -> Bool {
  history.has(turn) or any _, call in calls { call.turns.has(turn) }
}

spec fn Ringer.has_had(self, turn: Turn) -> Bool { has_begun(turn, @calls, @history) }

spec fn Ringer.has_same_turns(self, before: Ringer) -> Bool {
  every turn: Turn { @has_had(turn) == before.has_had(turn) }
}

fn is_viewed(devices: Map<Text, Presence>, conversation: Str, now: MonotonicTime) -> Bool {
  devices.any((_, device) => device.is_viewing(conversation, now))
}

pub fn Ringer.new() -> Ringer { Ringer {} }

// The messages that are in a call.
pub fn Ringer.messages(self) -> List<MessageId> {
  claim every id: MessageId { result.has(id) == @has(id) }

  var ids = List<MessageId>()
  for conversation, call in @calls {
    invariant every id: MessageId { ids.has(id) == (@has(id) and not _rest.has(id.conversation)) }

    spec earlier = ids
    for number, _ in call.messages {
      invariant every id: MessageId {
        ids.has(id)
          == (earlier.has(id)
            or (id.conversation == conversation
              and call.messages.has(id.number)
              and not _rest.has(id.number)))
      }

      ids.push(MessageId { conversation, number })
    }
  }

  ids
}

pub fn Ringer.has(self, id: MessageId) -> Bool {
  @calls.get(id.conversation) is some(call) and call.messages.has(id.number)
}

spec fn Ringer.differs_only_in(self, before: Ringer, conversation: Str) -> Bool {
  identical(@devices, before.devices) and @has_same_turns(before) and every other: Name {
    other == conversation or identical(@calls.get(other), before.calls.get(other))
  }
}

// The turn that ends last, at any call. Another handset has to wait for it.
fn Ringer.latest_turn(self) -> Turn? {
  claim if result is some(latest) { @has_had(latest) }
  claim every turn: Turn {
    if @has_had(turn) { result is some(latest) and turn.ends <= latest.ends }
  }

  var turns = @calls.filter_map((_, call) => call.turns.last())
  if @leftover_turn is some(turn) { turns.push(turn.value) }
  turns.max_by(turn => turn.ends)
}

pub fn Ringer.is_finished(self, now: MonotonicTime) -> Bool {
  // A finished ringer may be forgotten, so no turn can still be holding up another.
  claim if result {
    every turn: Turn {
      if @has_had(turn) { now - turn.ends >= 1s }
    }
  }

  @calls.all((_, call) => call.is_over(now))
    and (@latest_turn() is not some(turn) or now - turn.ends >= pause)
}

// Call this once for each message, when it's first posted.
pub fn Ringer.announce(edit self, id: MessageId, now: MonotonicTime) {
  // Only a device that has been touched in the last two minutes can silence a new message.
  spec is_ignored = (old self).has(id) or any _, device in old @devices {
    device.screen is :unlocked
      and now - device.last_active < 2m
      and device.on_display == some(id.conversation)
  }

  claim if is_ignored { identical(self, old self) } else { @as_of == max(old @as_of, now) }
  claim @differs_only_in(old self, id.conversation)

  // The message joins its call, which adds no turn and lengthens none, or else starts a new one.
  claim if not is_ignored {
    @calls.get(id.conversation) is some(call)
      and call.messages.get(id.number) == now
      and if (old @calls).get(id.conversation) is some(was) and was.can_be_joined(now) {
        call.turns == was.turns
          and call.named == was.named
          and call.order == was.order
          and every other: Number {
            other == id.number or call.messages.get(other) == was.messages.get(other)
          }
      } else {
        call.turns.is_empty()
          and call.messages.size == 1
          and every _, earlier in old @calls { earlier.order < call.order }
      }
  }

  if is_viewed(@devices, id.conversation, now) or @has(id) { return }
  @as_of = proof_only(max(@as_of, now))
  can_join = @calls.get(id.conversation) is some(call) and call.can_be_joined(now)
  if not can_join {
    @end_call(id.conversation)
    @calls_started += 1
    @calls[id.conversation] = Call(@calls_started)
  }

  @calls[id.conversation].join(id.number, now)
}

// Takes a message that has been cleared out of its call.
pub fn Ringer.clear(edit self, id: MessageId) {
  claim @differs_only_in(old self, id.conversation) and not @has(id)
  claim every other: MessageId { other == id or @has(other) == (old self).has(other) }

  // Any others go on to the next turn, and if there are none, the call ends.
  claim if @calls.get(id.conversation) is some(call) {
    (old @calls).get(id.conversation) is some(was)
      and call.turns == was.turns
      and call.named == was.named
      and call.order == was.order
      and not call.messages.is_empty()
      and every number, arrived in call.messages { was.messages.get(number) == arrived }
  }

  edit call = @calls.get(id.conversation) else return
  call.leave(id.number)
  if call.messages.is_empty() { @end_call(id.conversation) }
}

// Every call ends here, so that its last turn isn't forgotten.
pub fn Ringer.end_call(edit self, conversation: Str) {
  claim @differs_only_in(old self, conversation) and not @calls.has(conversation)

  call = @calls.swap_remove(conversation) else return
  @history = proof_only(@history + call.turns)
  turn = call.turns.last() else return
  if @leftover_turn is not some(leftover) or leftover.ends < turn.ends {
    @leftover_turn = Box.of(turn)
  }
}

// Ends the call that a message is in, for good.
pub fn Ringer.dismiss(edit self, id: MessageId) {
  claim @differs_only_in(old self, id.conversation)
  claim if (old self).has(id) { not @calls.has(id.conversation) } else { identical(self, old self) }

  if @has(id) { @end_call(id.conversation) }
}

// Ends a handset's turn now, if it's ringing for that message, so that the next can have one.
pub fn Ringer.pass(
  edit self,
  device: Str,
  token_hash: TokenHash,
  id: MessageId,
  now: MonotonicTime,
) {
  // It does nothing unless that handset is ringing for that message, and it isn't afterwards.
  spec was_ringing = (old self).rings_on(device, token_hash, now).has(id)
  claim was_ringing or identical(self, old self)
  claim not @rings_on(device, token_hash, now).has(id)

  // Then that turn ends now, and all else is as it was.
  claim if was_ringing {
    (old @calls).get(id.conversation) is some(was)
      and was.turns.last() is some(turn)
      and @calls.get(id.conversation) is some(call)
      and call.turns == was.turns[..was.turns.size - 1] + [Turn { ..turn, ends: now }]
      and call.order == was.order
  }

  claim identical(self, Ringer { ..old self, calls: @calls })
  claim every other: Name {
    other == id.conversation or identical(@calls.get(other), (old @calls).get(other))
  }

  // No call ends or loses a message, and one that has a recent message isn't over.
  claim every conversation, was in old @calls {
    @calls.get(conversation) is some(call)
      and identical(call.messages, was.messages)
      and every _, arrived in was.messages { now - arrived >= 5m or not call.is_over(now) }
  }

  // No other handset's turn is touched.
  claim every turn: Turn {
    (turn.device == device and turn.token_hash == token_hash)
      or @has_had(turn) == (old self).has_had(turn)
  }

  edit call = @calls.get(id.conversation) else return
  call.pass(device, token_hash, id.number, now)
}

// Opening a conversation counts as responding to its call.
pub fn Ringer.report(edit self, device: Str, take latest: Presence, now: MonotonicTime) {
  claim @devices.get(device) == some(old latest) and @as_of == max(old @as_of, now)
  claim every other: Text {
    other == device or @devices.get(other) == (old @devices).get(other)
  }

  claim @has_same_turns(old self)
  claim every conversation: Name {
    if (old latest).is_viewing(conversation, now) {
      not @calls.has(conversation)
    } else {
      identical(@calls.get(conversation), (old @calls).get(conversation))
    }
  }

  if latest.on_display is some(shown) and latest.is_viewing(shown, now) { @end_call(shown) }
  @as_of = proof_only(max(@as_of, now))
  @devices[device] = latest
}

pub fn Ringer.forget_device(edit self, device: Str) {
  // Its turns stand, since it may still be ringing.
  claim not @devices.has(device) and identical(@calls, old @calls) and @history == old @history
  claim every other: Text {
    other == device or @devices.get(other) == (old @devices).get(other)
  }

  @devices.swap_remove(device)
}

// Of the calls that are due a turn, the one that goes first.
fn Ringer.first_in_line(self, now: MonotonicTime) -> Name? {
  claim if result is some(first) {
    @calls.get(first) is some(call) and call.is_due(@devices, now)
  }

  // That's the one that has had fewest turns, and then the one that started first.
  claim every _, other in @calls {
    if other.is_due(@devices, now) {
      result is some(first)
        and @calls[first].turns.size <= other.turns.size
        and (@calls[first].turns.size < other.turns.size or @calls[first].order <= other.order)
    }
  }

  @calls.keys()
    .filter(conversation => @calls[conversation].is_due(@devices, now))
    .min_by(conversation => @calls[conversation].place_in_line())
}

// The turn that begins now, if any. If the first call's choice has to wait, so do all the others.
fn Ringer.next_turn(self, now: MonotonicTime) -> Turn? {
  claim if @first_in_line(now) is none { result is none }

  // It's ten seconds for the first call's own choice, unless another handset is in the way.
  claim if @first_in_line(now) is some(first)
      and @calls[first].choice(@devices, now) is some(device) {
    token_hash = @devices[device].token_hash
    must_wait = @latest_turn() is some(latest)
      and now - latest.ends < 1s
      and not (latest.device == device and latest.token_hash == token_hash and latest.starts <= now)
    if must_wait {
      result is none
    } else {
      result == Turn { device, token_hash, starts: now, ends: now + 10s }
    }
  }

  first = try @first_in_line(now)
  device = try @calls[first].choice(@devices, now)
  turn = Turn(device, @devices[device].token_hash, now)
  if @latest_turn() is some(latest) and not latest.makes_way_for(turn) { none } else { turn }
}

pub fn Ringer.has_call_that_is_over(self, now: MonotonicTime) -> Bool {
  @calls.any((_, call) => call.is_over(now))
}

pub fn Ringer.end_calls_that_are_over(edit self, now: MonotonicTime) {
  claim identical(@devices, old @devices) and @has_same_turns(old self)
  claim every conversation: Name {
    if (old @calls).get(conversation) is some(call) and call.is_over(now) {
      not @calls.has(conversation)
    } else {
      identical(@calls.get(conversation), (old @calls).get(conversation))
    }
  }

  over = @calls.filter((_, call) => call.is_over(now)).keys()
  for done, conversation in over {
    invariant identical(@devices, old @devices) and @has_same_turns(old self)
    invariant every other: Name {
      if over[..done].has(other) {
        not @calls.has(other)
      } else {
        identical(@calls.get(other), (old @calls).get(other))
      }
    }

    @end_call(conversation)
  }
}

// Begins the next turn at each call that chooses its device, and returns whether there was one.
pub fn Ringer.advance(edit self, now: MonotonicTime) -> Bool {
  // A device that was told to ring keeps its turn until the end that it was told.
  claim every conversation, call in old @calls {
    if call.turns.last() is some(turn) and now < turn.ends {
      identical(@calls.get(conversation), some(call))
    }
  }

  // Those calls all move on, and a call is dropped only when it's over.
  spec begun = (old self).next_turn(now)
  claim every conversation, call in old @calls {
    if begun is some(turn) and call.choice(@devices, now) == turn.device {
      @calls.get(conversation) is some(next) and next.has_moved_on(call, turn)
    } else if call.is_over(now) {
      not @calls.has(conversation)
    } else {
      identical(@calls.get(conversation), some(call))
    }
  }

  claim result == (begun is not none)
  claim every turn: Turn {
    @has_had(turn) == ((old self).has_had(turn) or begun == turn)
  }

  claim identical(@devices, old @devices)
  claim every conversation, _ in @calls { (old @calls).has(conversation) }

  next = @next_turn(now)
  @end_calls_that_are_over(now)
  turn = next else return false
  for _, edit call in @calls { call.offer_turn(turn, @devices) }
  true
}

// When the next turn ends or may be able to begin, if nothing else happens first.
pub fn Ringer.next_change(self, now: MonotonicTime) -> MonotonicTime? {
  // Devices sleep until then, so it's never later than the end of a turn or of the pause after it.
  claim every _, call in @calls {
    if call.turns.last() is some(turn) and now < turn.ends + 1s {
      result is some(wakes) and wakes <= if now < turn.ends { turn.ends } else { turn.ends + 1s }
    }
  }

  // That goes for a turn that others are waiting on too, even if its own call has ended.
  claim if @latest_turn() is some(turn)
      and now < turn.ends + 1s
      and any _, call in @calls { call.is_due(@devices, now) } {
    result is some(wakes) and wakes <= turn.ends + 1s
  }

  claim if result is some(wakes) { wakes > now }

  var times = @calls.filter_map((_, call) => {
    turn = try call.turns.last()
    if now < turn.ends { turn.ends } else { turn.ends + pause }
  })

  // A turn waits for the sounding device to finish, or else to become its choice.
  if @calls.any((_, call) => call.is_due(@devices, now)) and @latest_turn() is some(latest) {
    times.push(latest.ends + pause)
    for _, device in @devices { times.push(device.goes_idle()) }
  }

  times.filter(time => time > now).min()
}

// Returns the messages that a device should be ringing for, each with the time when it has to stop.
pub fn Ringer.rings_on(
  self,
  device: Str,
  token_hash: TokenHash,
  now: MonotonicTime,
) -> Map<MessageId, MonotonicTime> {
  claim every id, ends in result {
    @calls.get(id.conversation) is some(call)
      and call.named == id.number
      and call.messages.has(id.number)
      and call.turns.last() is some(turn)
      and turn.device == device
      and turn.token_hash == token_hash
      and turn.starts <= now < ends == turn.ends
  }

  // No turn is left out, unless the message that it names has been cleared.
  claim every conversation, call in @calls {
    if call.named is some(number)
        and call.messages.has(number)
        and call.turns.last() is some(turn)
        and turn.device == device
        and turn.token_hash == token_hash
        and turn.starts <= now < turn.ends {
      result.has(MessageId { conversation, number })
    }
  }

  // Nothing rings for a conversation that's open on a device in use, unless time has run backward.
  claim every id, _ in result {
    every _, other in @devices { now < @as_of or not other.is_viewing(id.conversation, now) }
  }

  var rings = Map<MessageId, MonotonicTime>()
  for conversation, call in @calls {
    (number, ends) = call.ring_on(device, token_hash, now) else continue
    rings[MessageId { conversation, number }] = ends
  }

  rings
}
