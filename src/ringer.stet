// Decides which of one person's devices rings for each new message.
//
// Devices take turns, and a turn has a fixed end that its device is told. The next one never begins
// before then, even if that device disconnects, since it may still be ringing.
import ./names { MessageId }
import ./presence { Presence }

const ring_time = 10s
const pause = 1s        // This comes between turns, to allow for a notice that was slow to arrive.
const ring_window = 5m  // No turn begins once a message is this old.

data Turn { device: Text, starts: MonotonicTime, ends: MonotonicTime }

// A message that nobody has responded to.
type Alert { gives_up: MonotonicTime, turns: List<Turn> = [] }
  // Turns never overlap, and no device gets two.
  claim every later in 0..@turns.size {
    every earlier in 0..later {
      @turns[earlier].ends <= @turns[later].starts
        and @turns[earlier].device != @turns[later].device
    }
  }
  claim every turn in @turns { turn.starts <= turn.ends }

fn Alert.is_between_turns(self, now: MonotonicTime) -> Bool {
  @turns.last() is not some(turn) or now - turn.ends >= pause
}

fn Alert.is_over(self, now: MonotonicTime) -> Bool { now >= @gives_up and @is_between_turns(now) }

// Returns whether a turn began.
fn Alert.begin_next_turn(edit self, devices: Map<Text, Presence>, now: MonotonicTime) -> Bool {
  // There's a new turn exactly when one is due and some device hasn't had one.
  spec is_waiting = any name, _ in devices {
    every turn in old @turns { turn.device != name }
  }

  claim result == ((old self).is_between_turns(now) and is_waiting)
  claim result or @turns == old @turns

  // It goes to a connected device, and no device that's still waiting is likelier.
  claim if result {
    @turns.last() is some(begun)
      and devices.get(begun.device) is some(chosen)
      and every name, other in devices {
        (old @turns).any(turn => turn.device == name) or not other.is_likelier_than(chosen, now)
      }
  }

  if not @is_between_turns(now) { return false }
  device = presence.likeliest(devices, @turns.map(turn => turn.device), now) else return false
  @turns.push(Turn { device, starts: now, ends: now + ring_time })
  true
}

pub type Ringer { devices: Map<Text, Presence> = Map(), alerts: Map<MessageId, Alert> = Map() }
  // A conversation that's being viewed has nothing that could ring.
  claim every id, _ in @alerts { not is_viewed(@devices, id.conversation) }

fn is_viewed(devices: Map<Text, Presence>, conversation: Str) -> Bool {
  devices.any((_, device) => device.is_viewing(conversation))
}

pub fn Ringer.new() -> Ringer { Ringer {} }

// The messages that are ringing or still may.
pub fn Ringer.messages(self) -> List<MessageId> { @alerts.keys() }

pub fn Ringer.is_finished(self, now: MonotonicTime) -> Bool {
  @alerts.all((_, alert) => alert.is_over(now))
}

// Call this once for each message, when it's first posted.
pub fn Ringer.announce(edit self, id: MessageId, now: MonotonicTime) {
  if is_viewed(@devices, id.conversation) or @alerts.has(id) { return }
  @alerts[id] = Alert { gives_up: now + ring_window }
}

// Stops a message from ringing, for good.
pub fn Ringer.silence(edit self, id: MessageId) { @alerts.swap_remove(id) }

// Opening a conversation counts as responding to its messages.
pub fn Ringer.report(edit self, device: Str, take latest: Presence) {
  @alerts.retain((id, _) => not latest.is_viewing(id.conversation))
  @devices[device] = latest
}

pub fn Ringer.forget_device(edit self, device: Str) { @devices.swap_remove(device) }

// Begins each turn that's due, and returns whether there were any.
pub fn Ringer.advance(edit self, now: MonotonicTime) -> Bool {
  // A device that was told to ring keeps its turn until the end that it was told.
  claim every id, alert in old @alerts {
    if alert.turns.last() is some(turn) and now < turn.ends {
      @alerts.get(id) is some(kept) and kept.turns == alert.turns
    }
  }

  @alerts.retain((_, alert) => not alert.is_over(now))

  var has_begun = false
  for _, edit alert in @alerts {
    if alert.begin_next_turn(@devices, now) { has_begun = true }
  }

  has_begun
}

// When the next turn ends or is due to begin, if nothing else happens first.
pub fn Ringer.next_change(self, now: MonotonicTime) -> MonotonicTime? {
  @alerts
    .filter_map((_, alert) => {
      turn = try alert.turns.last()
      if now < turn.ends {
        turn.ends
      } else if now < turn.ends + pause {
        turn.ends + pause
      } else {
        none
      }
    })
    .min()
}

// Returns the messages that a device should be ringing for, each with the time when it has to stop.
pub fn Ringer.rings_on(self, device: Str, now: MonotonicTime) -> Map<MessageId, MonotonicTime> {
  claim every id, ends in result {
    @alerts.get(id) is some(alert)
      and alert.turns.last() is some(turn)
      and turn.device == device
      and now < ends == turn.ends
  }

  // No turn is left out.
  claim every id, alert in @alerts {
    if alert.turns.last() is some(turn) and turn.device == device and now < turn.ends {
      result.has(id)
    }
  }

  // Nothing rings for a conversation that's open on an unlocked screen.
  claim every id, _ in result {
    every _, other in @devices {
      not (other.screen is :unlocked and other.on_display == some(id.conversation))
    }
  }

  var rings = Map<MessageId, MonotonicTime>()
  for id, alert in @alerts {
    if alert.turns.last() is some(turn) and turn.device == device and now < turn.ends {
      rings[id] = turn.ends
    }
  }

  rings
}

// Two devices are never told to ring for one message at once.
pub proof fn one_rings_at_a_time(ringer: Ringer, first: Text, second: Text, now: MonotonicTime) {
  require first != second

  claim every id: MessageId {
    not (ringer.rings_on(first, now).has(id) and ringer.rings_on(second, now).has(id))
  }
}
