// Follows each post while it's being saved, so that its message is announced just once.
part of live

// A post that's being saved. If it's saved, its message is announced by the time this is dropped.
pub unique type Arrival { person: Text, number: Int } cleanup end_post(person, number)

// Call this before saving a post. Returns none if the message is already unread, since it mustn't
// ring again.
pub fn begin_post(name: Str, id: MessageId) -> Arrival? {
  saved = database.state()
  if saved.inboxes.is_unread(name, id) { return none }

  // A message that has been read isn't kept, and a retry might come after its read stopped waiting.
  is_awaited = saved.inboxes.early_reads.covers(name, id, Clock.now())
  if not is_awaited and not room.has_memory_for_data() { fail Refusal.unavailable }

  number = shared_state.change(Live, (people, _) => {
    people.posts_begun += 1
    people.arriving.get_or_insert(name, Map())[people.posts_begun] = id
    people.posts_begun
  })

  Arrival { person: name, number }
}

fn end_post(name: Str, number: Int) {
  saved = database.state()
  shared_state.change(Live, (people, tx) => people.settle_post(edit tx, saved, name, number))
}

// Announces a post's message if it was saved, and forgets the post either way.
fn People.settle_post(edit self, edit tx: Tx, saved: State, name: Str, number: Int) {
  _ = @refresh_row(edit tx, saved, name)
  edit posts = @arriving.get_to_edit(name) else return
  posts.swap_remove(number)
  if posts.is_empty() { @arriving.remove(name) }
}

// Takes out the posts whose messages are now in the inbox, and announces those that may ring.
fn Person.announce_saved(
  edit self,
  edit posts: Map<Int, MessageId>,
  saved: State,
  name: Str,
  date: Moment,
) {
  // A message that arrived in a mute never gets into a call.
  claim before Ringer.announce(_, id, _) {
    saved.inboxes.unread_message(name, id) is some(message) and not message.arrived_muted
  }

  for _, id in posts {
    if saved.may_ring(name, id, date) { @ringer.announce(id, Clock.monotonic()) }
  }

  posts.retain((_, id) => not saved.inboxes.is_unread(name, id))
}
