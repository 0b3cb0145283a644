// Decides which of one person's devices rings for each new message.
//
// Devices take turns, and a turn has a fixed end that its device is told. The next one never begins
// before then, even if that device disconnects, since it may still be ringing. For the same reason,
// a turn belongs to the token that it began under, and not to another handset that gets its name.
import ./devices { TokenHash }
import ./names { MessageId }
import ./presence { Presence }

const ring_time = 10s
const pause = 1s        // This comes between turns, to allow for a notice that was slow to arrive.
const ring_window = 5m  // No turn begins once a message is this old.

data Turn { device: Text, token_hash: TokenHash, starts: MonotonicTime, ends: MonotonicTime }

// A message that nobody has responded to.
type Alert { gives_up: MonotonicTime, turns: List<Turn> = [] }
  // Turns never overlap, and no device gets two.
  claim every later in 0..@turns.size {
    every earlier in 0..later {
      @turns[earlier].ends <= @turns[later].starts
        and @turns[earlier].device != @turns[later].device
    }
  }
  claim every turn in @turns { turn.starts <= turn.ends }

fn Alert.is_between_turns(self, now: MonotonicTime) -> Bool {
  claim result == if @turns.last() is some(turn) { now - turn.ends >= 1s } else { true }

  @turns.last() is not some(turn) or now - turn.ends >= pause
}

fn Alert.is_over(self, now: MonotonicTime) -> Bool { now >= @gives_up and @is_between_turns(now) }

spec fn Alert.has_rung_on(self, device: Str) -> Bool {
  any turn in @turns { turn.device == device }
}

// It's time for another turn, and some connected device hasn't had one.
spec fn Alert.is_due(self, devices: Map<Text, Presence>, now: MonotonicTime) -> Bool {
  now < @gives_up and @is_between_turns(now) and any name, _ in devices { not @has_rung_on(name) }
}

// This is `before` with one more turn, of ten seconds from now, for the likeliest device that was
// still waiting.
spec fn Alert.has_moved_on(
  self,
  before: Alert,
  devices: Map<Text, Presence>,
  now: MonotonicTime,
) -> Bool {
  @turns.last() is some(begun)
    and @turns == before.turns + [begun]
    and @gives_up == before.gives_up
    and begun.starts == now
    and begun.ends == now + 10s
    and not before.has_rung_on(begun.device)
    and devices.get(begun.device) is some(chosen)
    and begun.token_hash == chosen.token_hash
    and every name, other in devices {
      before.has_rung_on(name) or not other.is_likelier_than(chosen, now)
    }
}

// Returns whether a turn began.
fn Alert.begin_next_turn(edit self, devices: Map<Text, Presence>, now: MonotonicTime) -> Bool {
  // There's a new turn exactly when one is due and some device hasn't had one.
  spec is_waiting = any name, _ in devices {
    every turn in old @turns { turn.device != name }
  }

  claim result == ((old self).is_between_turns(now) and is_waiting)
  claim result or @turns == old @turns

  // It goes to a connected device, and no device that's still waiting is likelier.
  claim if result {
    @turns.last() is some(begun)
      and devices.get(begun.device) is some(chosen)
      and every name, other in devices {
        (old @turns).any(turn => turn.device == name) or not other.is_likelier_than(chosen, now)
      }
  }

  claim if result { @has_moved_on(old self, devices, now) } else { self == old self }

  if not @is_between_turns(now) { return false }
  device = presence.likeliest(devices, @turns.map(turn => turn.device), now) else return false
  token_hash = devices[device].token_hash
  @turns.push(Turn { device, token_hash, starts: now, ends: now + ring_time })
  true
}

pub type Ringer { devices: Map<Text, Presence> = Map(), alerts: Map<MessageId, Alert> = Map() }
  // A conversation that's being viewed has nothing that could ring.
  claim every id, _ in @alerts { not is_viewed(@devices, id.conversation) }

fn is_viewed(devices: Map<Text, Presence>, conversation: Str) -> Bool {
  devices.any((_, device) => device.is_viewing(conversation))
}

pub fn Ringer.new() -> Ringer { Ringer {} }

// The messages that are ringing or still may.
pub fn Ringer.messages(self) -> List<MessageId> { @alerts.keys() }

pub fn Ringer.is_finished(self, now: MonotonicTime) -> Bool {
  @alerts.all((_, alert) => alert.is_over(now))
}

// Call this once for each message, when it's first posted.
pub fn Ringer.announce(edit self, id: MessageId, now: MonotonicTime) {
  // Unless its conversation is being viewed, a new message waits five minutes for turns.
  claim if not (old @alerts).has(id)
      and every _, device in @devices { not device.is_viewing(id.conversation) } {
    @alerts.get(id) is some(alert) and alert.turns.is_empty() and alert.gives_up == now + 5m
  }

  // No other message changes, and announcing one again doesn't start its turns over.
  claim every other: MessageId {
    (other == id and not (old @alerts).has(id)) or @alerts.get(other) == (old @alerts).get(other)
  }

  claim identical(@devices, old @devices)

  if is_viewed(@devices, id.conversation) or @alerts.has(id) { return }
  @alerts[id] = Alert { gives_up: now + ring_window }
}

// Stops a message from ringing, for good.
pub fn Ringer.silence(edit self, id: MessageId) {
  claim not @alerts.has(id) and identical(@devices, old @devices)
  claim every other: MessageId {
    other == id or @alerts.get(other) == (old @alerts).get(other)
  }

  @alerts.swap_remove(id)
}

// Opening a conversation counts as responding to its messages.
pub fn Ringer.report(edit self, device: Str, take latest: Presence) {
  claim @devices.get(device) == some(old latest)
  claim every other: Text {
    other == device or @devices.get(other) == (old @devices).get(other)
  }

  claim every id: MessageId {
    if (old latest).is_viewing(id.conversation) {
      not @alerts.has(id)
    } else {
      @alerts.get(id) == (old @alerts).get(id)
    }
  }

  @alerts.retain((id, _) => not latest.is_viewing(id.conversation))
  @devices[device] = latest
}

pub fn Ringer.forget_device(edit self, device: Str) {
  // Its turns stand, since it may still be ringing.
  claim not @devices.has(device) and identical(@alerts, old @alerts)
  claim every other: Text {
    other == device or @devices.get(other) == (old @devices).get(other)
  }

  @devices.swap_remove(device)
}

// Begins each turn that's due, and returns whether there were any.
pub fn Ringer.advance(edit self, now: MonotonicTime) -> Bool {
  // A device that was told to ring keeps its turn until the end that it was told.
  claim every id, alert in old @alerts {
    if alert.turns.last() is some(turn) and now < turn.ends {
      @alerts.get(id) is some(kept) and kept.turns == alert.turns
    }
  }

  // Every turn that's due begins, and a message is dropped only when its time is up.
  claim every id, alert in old @alerts {
    if alert.is_due(@devices, now) {
      @alerts.get(id) is some(next) and next.has_moved_on(alert, @devices, now)
    } else if now >= alert.gives_up and alert.is_between_turns(now) {
      not @alerts.has(id)
    } else {
      @alerts.get(id) == some(alert)
    }
  }

  claim result == any _, alert in old @alerts { alert.is_due(@devices, now) }
  claim identical(@devices, old @devices) and every id, _ in @alerts { (old @alerts).has(id) }

  @alerts.retain((_, alert) => not alert.is_over(now))

  var has_begun = false
  spec kept = @alerts
  for _, edit alert in @alerts {
    invariant every id, was in kept {
      if _rest.has(id) or not was.is_due(@devices, now) {
        @alerts.get(id) == some(was)
      } else {
        @alerts.get(id) is some(next) and next.has_moved_on(was, @devices, now)
      }
    }

    invariant has_begun == any id, was in kept { not _rest.has(id) and was.is_due(@devices, now) }

    if alert.begin_next_turn(@devices, now) { has_begun = true }
  }

  has_begun
}

// When the next turn ends or is due to begin, if nothing else happens first.
pub fn Ringer.next_change(self, now: MonotonicTime) -> MonotonicTime? {
  // Devices sleep until then, so it's never later than the end of a turn or of the pause after it.
  claim every _, alert in @alerts {
    if alert.turns.last() is some(turn) and now < turn.ends + 1s {
      result is some(wakes) and wakes <= if now < turn.ends { turn.ends } else { turn.ends + 1s }
    }
  }

  claim if result is some(wakes) { wakes > now }

  @alerts
    .filter_map((_, alert) => {
      turn = try alert.turns.last()
      if now < turn.ends {
        turn.ends
      } else if now < turn.ends + pause {
        turn.ends + pause
      } else {
        none
      }
    })
    .min()
}

// Returns the messages that a device should be ringing for, each with the time when it has to stop.
pub fn Ringer.rings_on(
  self,
  device: Str,
  token_hash: TokenHash,
  now: MonotonicTime,
) -> Map<MessageId, MonotonicTime> {
  claim every id, ends in result {
    @alerts.get(id) is some(alert)
      and alert.turns.last() is some(turn)
      and turn.device == device
      and turn.token_hash == token_hash
      and now < ends == turn.ends
  }

  // No turn is left out.
  claim every id, alert in @alerts {
    if alert.turns.last() is some(turn)
        and turn.device == device
        and turn.token_hash == token_hash
        and now < turn.ends {
      result.has(id)
    }
  }

  // Nothing rings for a conversation that's open on an unlocked screen.
  claim every id, _ in result {
    every _, other in @devices {
      not (other.screen is :unlocked and other.on_display == some(id.conversation))
    }
  }

  var rings = Map<MessageId, MonotonicTime>()
  for id, alert in @alerts {
    if alert.turns.last() is some(turn)
        and turn.device == device
        and turn.token_hash == token_hash
        and now < turn.ends {
      rings[id] = turn.ends
    }
  }

  rings
}

// Two devices are never told to ring for one message at once, even if only their tokens differ.
pub proof fn one_rings_at_a_time(
  ringer: Ringer,
  first: (Text, TokenHash),
  second: (Text, TokenHash),
  now: MonotonicTime,
) {
  require first != second

  claim every id: MessageId {
    not (ringer.rings_on(first.0, first.1, now).has(id)
      and ringer.rings_on(second.0, second.1, now).has(id))
  }
}

// If a device is connected and none is viewing its conversation, a new message rings at once, on a
// device that no other outranks. Nothing calls this.
pub fn likeliest_rings_first(edit ringer: Ringer, id: MessageId, now: MonotonicTime) -> Bool {
  claim result

  if ringer.devices.is_empty()
      or ringer.alerts.has(id)
      or is_viewed(ringer.devices, id.conversation) {
    return true
  }

  // The clock stops there, after 18,000 years.
  if now == MonotonicTime.distant_future() { return true }

  ringer.announce(id, now)
  spec announced = ringer.alerts[id]
  prove announced.is_due(ringer.devices, now)
  _ = ringer.advance(now)
  prove ringer.alerts[id].has_moved_on(announced, ringer.devices, now)
  turn = ringer.alerts.get(id)?.turns.last() else return false
  chosen = ringer.devices.get(turn.device) else return false
  ringer.rings_on(turn.device, chosen.token_hash, now).get(id) == now + 10s
    and ringer.devices.all((_, other) => not other.is_likelier_than(chosen, now))
}
