fn at(time: Duration) -> Moment { Moment.epoch() + time }

fn Mutes.mute(
  edit self,
  conversation: Str,
  seconds: MuteSeconds,
  time: Duration = 0s,
  has_memory: Bool = true,
) {
  @set("ann", conversation, seconds, at(time), has_memory)
}

fn Mutes.describe(self, time: Duration) -> Text {
  @list("ann", at(time)).map(mute => "{mute.conversation} {mute.seconds}").join(", ")
}

test "a person's mutes are listed in order of id, with the seconds left rounded up" {
  var mutes = Mutes()
  for (conversation, seconds) in [("work", 1), ("c2", 31_536_000), ("c10", 60)] {
    mutes.mute(conversation, seconds)
  }

  mutes.set("anna", "lunch", 60, at(0s), has_memory: true)
  expect mutes.describe(each(0s, 1us, 1s - 1us)) == "c10 60, c2 31536000, work 1"
  expect mutes.describe(1s) == "c10 59, c2 31535999"
}

test "a shorter mute replaces a longer one" {
  var mutes = Mutes()
  mutes.mute("lunch", 600)
  mutes.mute("lunch", 5, 10s)
  expect mutes.describe(14s) == "lunch 1" and mutes.describe(15s) == ""
}

test "with memory short, a mute can be replaced or ended, but not begun or begun again" {
  var mutes = Mutes()
  mutes.mute("lunch", 60)
  expect mutes.mute("work", 60, has_memory: false) fails :too_many_mutes
  mutes.mute("work", 0, has_memory: false)
  mutes.mute("lunch", 120, has_memory: false)
  expect mutes.describe(0s) == "lunch 120"

  expect mutes.mute("lunch", 60, 120s, has_memory: false) fails :too_many_mutes
  mutes.mute("lunch", 0, has_memory: false)
  expect mutes.ends.size() == 0
}

test "mutes that have run out leave room for others, and their rows go" {
  var mutes = Mutes()
  for i in 1..=100 { mutes.mute("c{i}", 60) }
  mutes.set("anna", "c1", 1, at(0s), has_memory: true)
  expect mutes.mute("lunch", 60, 60s - 1us) fails :too_many_mutes

  mutes.mute("lunch", 60, 60s)
  expect mutes.describe(60s) == "lunch 60" and mutes.ends.count_under("ann") == 1
}
