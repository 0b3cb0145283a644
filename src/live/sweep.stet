// Drops the calls that are over, and the rows that nobody needs.
part of live

// A row stays while a message may still ring, so that a device that reconnects finds its turn.
fn Person.is_needed(self, now: MonotonicTime) -> Bool {
  @connections.any((_, connection) => not connection.is_silent(now)) or not @ringer.is_finished(now)
}

fn tidy_shard(shard: Int) {
  now = Clock.monotonic()
  has_waste = shared_state.read(Live, people => {
    people.rows.any(shard, row => not row.is_needed(now) or row.ringer.has_call_that_is_over(now))
  })

  if not has_waste { return }

  // This is a change of its own, since it works even when there's no memory for the next.
  shared_state.change(Live, (people, _) => people.rows.retain(shard, row => row.is_needed(now)))
  shared_state.change(Live, (people, _) => {
    people.rows.rebuild(shard, row => row.ringer.end_calls_that_are_over(now))
  })
}

// Gives back the memory of calls that are over, until it's canceled. A change panics if memory is
// short, which mustn't end the broker, or keep the other shards from being tidied.
pub fn tidy_up() {
  while tasks.sleep(30s) is :woke {
    for shard in shared_state.read(Live, people => people.rows.in_use()) {
      if not tasks.yield_now() { return }
      tasks.isolated(() => tidy_shard(shard)) catch why { Log.line("can't tidy up: {why}") }
    }
  }
}
