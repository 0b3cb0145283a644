// Reads of numbers that haven't been posted yet. Each waits only a while for its post, so that one
// wrong number can't hide a conversation's future.
import server/store
import ./names { ConversationKey, MessageId }
import ./refusal { Refusal }

const wait_time = 5m
const max_waiting_per_person = 100

pub data EarlyRead { number: Int, read_at: Moment }

// No timer ends a wait. A row that's too old counts for nothing, and is removed at its
// conversation's next post or when its person begins another wait.
pub type EarlyReads { pub readonly rows: store.Table<ConversationKey, EarlyRead> = store.Table() }

pub EarlyReads is store.Tables

pub fn EarlyReads.new() -> EarlyReads { EarlyReads {} }

pub fn EarlyReads.waiting_in(self, person: Str, conversation: Str, now: Moment) -> EarlyRead? {
  spec row = @rows.row((person, conversation))
  claim result == if row is some(read) and now - read.read_at < 5m { row } else { none }

  read = try @rows.get((person, conversation))
  if now - read.read_at < wait_time { read } else { none }
}

// Whether this message would count as read if it were posted now.
pub fn EarlyReads.covers(self, person: Str, id: MessageId, now: Moment) -> Bool {
  claim result
    == (@rows.row((person, id.conversation)) is some(row)
      and row.number >= id.number
      and now - row.read_at < 5m)

  @waiting_in(person, id.conversation, now) is some(read) and id.number <= read.number
}

pub fn EarlyReads.count_waiting(self, person: Str, now: Moment) -> Int {
  @rows.keys_in(:under(person)).count(key => @waiting_in(key.0, key.1, now) is not none)
}

// Begins a wait, unless one for this number or a higher one is under way.
pub fn EarlyReads.add(edit self, person: Str, id: MessageId, now: Moment, has_memory: Bool) {
  // Only a new wait can be refused.
  claim succeeds
    == ((old self).waiting_in(person, id.conversation, now) is not none
      or (has_memory and (old self).count_waiting(person, now) < 100))
  claim if fails { fails :not_posted }

  claim if fails or (old self).covers(person, id, now) {
    identical(self, old self)
  } else {
    @rows.row((person, id.conversation)) == EarlyRead { number: id.number, read_at: now }
  }

  // No other row changes, except that this person's may go once their time is up.
  claim every key: ConversationKey {
    key == (person, id.conversation)
      or @rows.row(key) == (old @rows).row(key)
      or (key.0 == person
        and @rows.row(key) is none
        and (old self).waiting_in(key.0, key.1, now) is none)
  }

  if @covers(person, id, now) { return }
  if @waiting_in(person, id.conversation, now) is none {
    has_room = has_memory and @count_waiting(person, now) < max_waiting_per_person
    if not has_room { fail Refusal.not_posted }
    @remove_lapsed(person, now)
  }

  @rows.put((person, id.conversation), EarlyRead { number: id.number, read_at: now })
}

fn EarlyReads.remove_lapsed(edit self, person: Str, now: Moment) {
  for key in @rows.keys_in(:under(person)) {
    invariant every other: ConversationKey {
      @rows.row(other) == (old @rows).row(other)
        or (other.0 == person
          and @rows.row(other) is none
          and (old self).waiting_in(other.0, other.1, now) is none)
    }

    if @waiting_in(key.0, key.1, now) is none { @rows.remove(key) }
  }
}

// Call this for a new post. Returns the number that its conversation is now read through for good,
// or none if no read was waiting there.
pub fn EarlyReads.meet_post(edit self, person: Str, id: MessageId, now: Moment) -> Int? {
  spec was = (old self).waiting_in(person, id.conversation, now)
  claim if was is some(read) { result == min(read.number, id.number) } else { result is none }

  // A read goes on waiting just if the post falls short of it.
  claim @rows.row((person, id.conversation))
    == if was is some(read) and id.number < read.number { was } else { none }
  claim @rows.differs_only_at(old @rows, (person, id.conversation))

  waiting = @waiting_in(person, id.conversation, now)
  if waiting is some(read) and id.number < read.number { return id.number }
  @rows.remove((person, id.conversation))
  waiting?.number
}
