// The conversations that each person has muted, and until when.
import json { Json }
import server/store
import ./names { ConversationKey, Name }
import ./refusal { Refusal }

const max_mutes_per_person = 100

pub type MuteSeconds = Int where 0 <= it <= 31_536_000

// No timer ends a mute. A row whose time has passed counts for nothing, and is removed when its
// person adds another mute.
pub type Mutes { pub readonly ends: store.Table<ConversationKey, Moment> = store.Table() }

pub Mutes is store.Tables

pub data MuteInForce { conversation: Name, seconds: Int }

pub MuteInForce is Json

pub fn Mutes.new() -> Mutes { Mutes {} }

pub fn Mutes.is_muted(self, person: Str, conversation: Str, now: Moment) -> Bool {
  claim result == (@ends.row((person, conversation)) is some(ends) and now < ends)

  @ends.get((person, conversation)) is some(ends) and now < ends
}

// The conversations are in order of id.
pub fn Mutes.muted(self, person: Str, now: Moment) -> List<Text> {
  claim every conversation: Text {
    result.has(conversation) == @is_muted(person, conversation, now)
  }

  @ends.keys_in(:under(person)).filter(key => @is_muted(person, key.1, now)).map(key => key.1)
}

// Each has the seconds that are left, rounded up.
pub fn Mutes.list(self, person: Str, now: Moment) -> List<MuteInForce> {
  claim result.map(mute => mute.conversation) == @muted(person, now)
  claim every mute in result {
    @ends.row((person, mute.conversation)) is some(ends)
      and (mute.seconds - 1) * 1_000_000 < (ends - now).micros() <= mute.seconds * 1_000_000
  }

  @muted(person, now).map(conversation => {
    ends = @ends.get((person, conversation)) else panic("a muted conversation has a row")
    MuteInForce { conversation, seconds: (ends - now).micros().ceil_div(1_000_000) }
  })
}

// Replaces any earlier mute. A new one can be added only if the broker `has_memory`.
pub fn Mutes.set(
  edit self,
  person: Str,
  conversation: Str,
  seconds: MuteSeconds,
  now: Moment,
  has_memory: Bool,
) {
  // Only a new mute can be refused, and that changes nothing.
  claim succeeds
    == (seconds == 0
      or (old self).is_muted(person, conversation, now)
      or (has_memory and (old self).muted(person, now).size < 100))
  claim if fails { fails :too_many_mutes and identical(self, old self) }

  // It lasts for just that long, and zero unmutes.
  claim if succeeds {
    if seconds == 0 {
      @ends.row((person, conversation)) is none
    } else {
      @ends.row((person, conversation)) == now + Duration.from_seconds(seconds)
    }
  }

  // No other row changes, except that this person's may go once their time is up.
  claim every key: ConversationKey {
    key == (person, conversation)
      or @ends.row(key) == (old @ends).row(key)
      or (key.0 == person and @ends.row(key) is none and not (old self).is_muted(key.0, key.1, now))
  }

  if seconds == 0 {
    @ends.remove((person, conversation))
    return
  }

  if not @is_muted(person, conversation, now) {
    has_room = has_memory and @muted(person, now).size < max_mutes_per_person
    if not has_room { fail Refusal.too_many_mutes }
    @remove_lapsed(person, now)
  }

  @ends.put((person, conversation), now + Duration.from_seconds(seconds))
}

fn Mutes.remove_lapsed(edit self, person: Str, now: Moment) {
  for key in @ends.keys_in(:under(person)) {
    invariant every other: ConversationKey {
      @ends.row(other) == (old @ends).row(other)
        or (other.0 == person
          and @ends.row(other) is none
          and not (old self).is_muted(other.0, other.1, now))
    }

    if not @is_muted(key.0, key.1, now) { @ends.remove(key) }
  }
}
