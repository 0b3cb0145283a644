// Proofs about who rings. The broker never runs this code.
part of ringer

// Two devices are never told to ring at once, whatever the messages, and even if only their tokens
// differ.
pub proof fn one_rings_at_a_time(
  ringer: Ringer,
  first: (Text, TokenHash),
  second: (Text, TokenHash),
  now: MonotonicTime,
) {
  require first != second

  claim ringer.rings_on(first.0, first.1, now).is_empty()
    or ringer.rings_on(second.0, second.1, now).is_empty()
}

// If nothing else is ringing or waiting to, a device is connected and none is viewing its
// conversation, a new message rings at once, on a device that no other outranks.
pub fn likeliest_rings_first(edit ringer: Ringer, id: MessageId, now: MonotonicTime) -> Bool {
  claim result

  if ringer.devices.is_empty()
      or not ringer.is_finished(now)
      or ringer.has(id)
      or is_viewed(ringer.devices, id.conversation, now) {
    return true
  }

  // The clock stops there, after 18,000 years.
  if now == MonotonicTime.distant_future() { return true }

  ringer.announce(id, now)
  spec announced = ringer.calls[id.conversation]
  prove announced.is_due(ringer.devices, now)

  // No other call is due, and no earlier turn is in the way.
  prove every other, call in ringer.calls {
    other == id.conversation or not call.is_due(ringer.devices, now)
  }

  prove every turn: Turn {
    if ringer.has_had(turn) { now - turn.ends >= 1s }
  }

  _ = ringer.advance(now)
  turn = ringer.calls.get(id.conversation)?.turns.last() else return false
  chosen = ringer.devices.get(turn.device) else return false
  ringer.rings_on(turn.device, chosen.token_hash, now).get(id) == now + 10s
    and ringer.devices.all((_, other) => not other.is_likelier_than(chosen, now))
}
