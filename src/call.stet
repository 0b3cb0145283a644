// A conversation's messages ring as one call, at which each device gets one turn.
//
// A turn has an end that its device is told, and only that device can bring it forward, by passing.
// The next one never begins before then, even if that device disconnects, since it may still be
// ringing. For the same reason, a turn belongs to the token that it began under, and not to another
// handset that gets its name.
import ./devices { TokenHash }
import ./names { Number }
import ./presence { Presence }

const ring_time = 10s
pub const pause = 1s    // This comes between turns, to allow for a notice that was slow to arrive.
const ring_window = 5m  // No turn begins once a call's newest message is this old.
const join_time = 60s   // No message joins a call this long after its latest turn.

pub data Turn { device: Text, token_hash: TokenHash, starts: MonotonicTime, ends: MonotonicTime }

pub fn Turn.new(device: Str, token_hash: TokenHash, now: MonotonicTime) -> Turn {
  Turn { device, token_hash, starts: now, ends: now + ring_time }
}

fn Turn.is_for(self, device: Str, token_hash: TokenHash) -> Bool {
  @device == device and @token_hash == token_hash
}

fn Turn.is_under_way(self, now: MonotonicTime) -> Bool { @starts <= now < @ends }

// Whether `next` may begin, if this was the latest turn at any call.
pub fn Turn.makes_way_for(self, next: Turn) -> Bool {
  claim result
    == (next.starts - @ends >= 1s
      or (next.device == @device and next.token_hash == @token_hash and next.starts >= @starts))

  next.starts - @ends >= pause or (@is_for(next.device, next.token_hash) and next.starts >= @starts)
}

pub type Call {
  pub readonly order: Int,  // A call that started later has a higher one.
  pub readonly messages: Map<Number, MonotonicTime> = Map(),  // When each one arrived.
  pub readonly turns: List<Turn> = [],
  pub readonly named: Number? = none,  // The message that the latest turn rings for.
}
  // Turns never overlap, and no device gets two.
  claim every later in 0..@turns.size {
    every earlier in 0..later {
      @turns[earlier].ends <= @turns[later].starts
        and @turns[earlier].device != @turns[later].device
    }
  }
  claim every turn in @turns { turn.starts <= turn.ends }

pub fn Call.new(order: Int) -> Call { Call { order } }

pub fn Call.join(edit self, number: Number, now: MonotonicTime) { @messages[number] = now }

pub fn Call.leave(edit self, number: Number) { @messages.swap_remove(number) }

fn Call.has_recent_message(self, now: MonotonicTime) -> Bool {
  claim result == any _, arrived in @messages { now - arrived < 5m }

  @messages.any((_, arrived) => now - arrived < ring_window)
}

// Whether `time` has passed since the latest turn ended, if there has been one.
fn Call.has_rested(self, time: Duration, now: MonotonicTime) -> Bool {
  claim result == if @turns.last() is some(turn) { now - turn.ends >= time } else { true }

  @turns.last() is not some(turn) or now - turn.ends >= time
}

pub fn Call.is_over(self, now: MonotonicTime) -> Bool {
  spec are_all_old = every _, arrived in @messages { now - arrived >= 5m }
  claim result == (are_all_old and every turn in @turns { turn.ends <= now })

  not @has_recent_message(now) and @has_rested(0s, now)
}

// If it can't be joined, a new message starts a call in its place.
pub fn Call.can_be_joined(self, now: MonotonicTime) -> Bool {
  claim result
    == if @turns.last() is some(turn) {
      now < turn.ends or (now - turn.ends < 60s and @has_recent_message(now))
    } else {
      @has_recent_message(now)
    }

  not @is_over(now) and (@turns.is_empty() or not @has_rested(join_time, now))
}

pub fn Call.has_rung_on(self, device: Str) -> Bool { @turns.any(turn => turn.device == device) }

// It's time for another turn, and some connected device hasn't had one.
pub fn Call.is_due(self, devices: Map<Text, Presence>, now: MonotonicTime) -> Bool {
  claim result
    == (@has_recent_message(now)
      and @has_rested(1s, now)
      and any name, _ in devices { not @has_rung_on(name) })

  @has_rested(pause, now)
    and @has_recent_message(now)
    and devices.any((name, _) => not @has_rung_on(name))
}

// The device that the next turn should go to, if one is due.
pub fn Call.choice(self, devices: Map<Text, Presence>, now: MonotonicTime) -> Text? {
  claim (result is not none) == @is_due(devices, now)

  // It's connected and hasn't had a turn, and no device that's still waiting is likelier.
  claim if result is some(device) {
    not @has_rung_on(device)
      and devices.get(device) is some(chosen)
      and every name, other in devices {
        @has_rung_on(name) or not other.is_likelier_than(chosen, now)
      }
  }

  if not @is_due(devices, now) { return none }
  presence.likeliest(devices, @turns.map(turn => turn.device), now)
}

// Of the calls that are due, the one with the lowest goes first.
pub fn Call.place_in_line(self) -> (Int, Int) { (@turns.size, @order) }

// This is `before` with one more turn, which names its highest number.
pub spec fn Call.has_moved_on(self, before: Call, turn: Turn) -> Bool {
  @turns == before.turns + [turn]
    and @order == before.order
    and identical(@messages, before.messages)
    and @named is some(highest)
    and @messages.has(highest)
    and every number, _ in @messages { number <= highest }
}

// Begins the turn if one is due, and its device is this call's choice.
pub fn Call.offer_turn(edit self, turn: Turn, devices: Map<Text, Presence>) {
  proved require turn.starts <= turn.ends

  claim if (old self).choice(devices, turn.starts) == turn.device {
    @has_moved_on(old self, turn)
  } else {
    identical(self, old self)
  }

  if @choice(devices, turn.starts) != turn.device { return }
  @turns.push(turn)
  @named = @messages.keys().max()
}

// The number that a handset is ringing for at this call, if any, and when that turn ends.
pub fn Call.ring_on(
  self,
  device: Str,
  token_hash: TokenHash,
  now: MonotonicTime,
) -> (Number, MonotonicTime)? {
  claim if @turns.last() is some(turn)
      and turn.device == device
      and turn.token_hash == token_hash
      and turn.starts <= now < turn.ends
      and @named is some(number)
      and @messages.has(number) {
    result == (number, turn.ends)
  } else {
    result is none
  }

  turn = try @turns.last()
  if not (turn.is_for(device, token_hash) and turn.is_under_way(now)) { return none }
  number = try @named
  if @messages.has(number) { (number, turn.ends) } else { none }
}

// Ends the latest turn now, if that handset is ringing for that message.
pub fn Call.pass(
  edit self,
  device: Str,
  token_hash: TokenHash,
  number: Number,
  now: MonotonicTime,
) {
  claim identical(self, Call { ..old self, turns: @turns })
  claim if (old @turns).last() is some(turn)
      and @named == number
      and @messages.has(number)
      and turn.device == device
      and turn.token_hash == token_hash
      and turn.starts <= now < turn.ends {
    @turns == (old @turns)[..(old @turns).size - 1] + [Turn { ..turn, ends: now }]
  } else {
    @turns == old @turns
  }

  (ringing_for, _) = @ring_on(device, token_hash, now) else return
  if ringing_for == number { @turns[@turns.size - 1].ends = now }
}
