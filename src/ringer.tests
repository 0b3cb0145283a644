import sha256
import ./privacy { Screen }

const message = MessageId { conversation: "chat", number: 1 }
const device_names = ["laptop", "phone", "tablet"]

fn at(time: Duration) -> MonotonicTime { MonotonicTime.distant_past() + 24h + time }

fn Ringer.touch(
  edit self,
  device: Str,
  time: Duration,
  screen: Screen = :locked,
  on_display: Text? = none,
) {
  token_hash = sha256.sha256(device)
  @report(device, Presence { token_hash, screen, last_active: at(time), on_display }, at(time))
}

// Advances to a time, and describes every ring, as in "phone chat 1".
fn Ringer.rings_at(edit self, time: Duration) -> Text {
  _ = @advance(at(time))
  device_names
    .flat_map(device => {
      @rings_on(device, sha256.sha256(device), at(time))
        .map((id, _) => "{device} {id.conversation} {id.number}")
    })
    .sorted()
    .join(", ")
}

// The phone was touched last, and the tablet before it.
fn three_devices() -> Ringer {
  var ringer = Ringer()
  ringer.touch("laptop", -3m)
  ringer.touch("phone", -1m)
  ringer.touch("tablet", -2m)
  ringer
}

fn phone_ringing() -> Ringer {
  var ringer = three_devices()
  ringer.announce(message, at(0s))
  expect ringer.rings_at(0s) == "phone chat 1"
  ringer
}

test "the ring visits each device once, with a pause between them" {
  var ringer = phone_ringing()
  for (time, rings, next_change) in [
    (9999ms, "phone chat 1", 10s),
    (10s, "", 11s),
    (11s, "tablet chat 1", 21s),
    (22s, "laptop chat 1", 32s),
  ] {
    expect ringer.rings_at(time) == rings
    expect ringer.next_change(at(time)) == at(next_change)
  }

  expect ringer.rings_at(33s) == "" and ringer.next_change(at(33s)) is none
}

test "the next device is chosen by the latest reports, but never cuts a turn short" {
  var ringer = phone_ringing()
  ringer.touch("laptop", 1s, :unlocked)
  expect ringer.rings_at(1s) == "phone chat 1"
  expect ringer.rings_at(11s) == "laptop chat 1"
}

test "a device that disconnects keeps its turn to the end, and misses one that hasn't begun" {
  var ringer = phone_ringing()
  for device in ["phone", "tablet"] { ringer.forget_device(device) }
  expect ringer.rings_at(9s) == "phone chat 1"
  expect ringer.rings_at(11s) == "laptop chat 1"
}

test "a message that arrives while its conversation is viewed never rings" {
  var ringer = three_devices()
  ringer.touch("laptop", -90s, :unlocked, "chat")
  ringer.announce(message, at(0s))
  expect ringer.rings_at(0s) == ""

  ringer.touch("laptop", 1s, :unlocked)
  expect ringer.rings_at(1s) == ""
}

test "opening the conversation stops the ring, but not behind a lock screen" {
  var ringer = phone_ringing()
  ringer.touch("laptop", 1s, each(Screen.off, :locked), "chat")
  ringer.touch("tablet", 1s, :unlocked, "another")
  expect ringer.rings_at(1s) == "phone chat 1"

  ringer.touch("laptop", 2s, :unlocked, "chat")
  expect ringer.rings_at(2s) == "" and ringer.rings_at(11s) == ""
}

test "a conversation on display silences a message or ends a call only for two minutes" {
  (idle, rings) = each((2m - 1us, ""), (2m, "phone chat 1"), (8h, "phone chat 1"))
  var ringer = three_devices()
  has_call = each(false, true)
  if has_call { ringer.announce(message, at(0s)) }

  token_hash = sha256.sha256("laptop")
  laptop = Presence { token_hash, screen: :unlocked, last_active: at(-idle), on_display: "chat" }
  ringer.report("laptop", laptop, at(if has_call { 0s } else { -30s }))
  if not has_call { ringer.announce(message, at(0s)) }
  expect ringer.rings_at(0s) == rings
}

test "a device that connects late rings only within five minutes of the message" {
  (connects, rings) = each((299s, "phone chat 1"), (300s, ""))
  var ringer = Ringer()
  ringer.announce(message, at(0s))
  expect ringer.rings_at(0s) == ""

  ringer.touch("phone", 0s)
  expect ringer.rings_at(connects) == rings
  expect ringer.rings_at(connects + 9s) == rings
  expect ringer.rings_at(connects + 11s) == "" and ringer.messages() == []
}

// ## Calls

fn chat(number: Number) -> MessageId { MessageId { conversation: "chat", number } }

test "a turn names the highest number that was there when it began, whatever came last" {
  var ringer = phone_ringing()
  for number in [5, 3] { ringer.announce(chat(number), at(1s)) }
  expect ringer.rings_at(1s) == "phone chat 1" and ringer.rings_at(10s) == ""
  expect ringer.rings_at(11s) == "tablet chat 5"

  ringer.clear(chat(1))
  expect ringer.rings_at(12s) == "tablet chat 5"
}

test "clearing the named message hushes its ring, and the rest wait for the next turn" {
  var ringer = phone_ringing()
  ringer.announce(chat(2), at(1s))
  ringer.clear(chat(1))
  expect ringer.rings_at(2s) == "" and ringer.rings_at(10999ms) == ""
  expect ringer.rings_at(11s) == "tablet chat 2"
}

test "once a call has ended, the next message starts again from the likeliest device" {
  var ringer = phone_ringing()
  ringer.announce(chat(2), at(1s))
  match each("clear", "dismiss", "view") {
    "clear" => for number in 1..=2 { ringer.clear(chat(number)) }
    "dismiss" => ringer.dismiss(chat(each(1, 2)))
    else => for screen in [Screen.unlocked, :locked] {
      ringer.touch("laptop", -90s, screen, "chat")
    }
  }

  expect ringer.rings_at(2s) == ""
  ringer.announce(chat(3), at(3s))
  expect ringer.rings_at(3s) == "phone chat 3" and ringer.messages() == [chat(3)]
}

test "a call that starts in another's place has only the new message" {
  var ringer = phone_ringing()
  (arrives, rings) = each((70s - 1us, "tablet chat 2"), (70s, "phone chat 2"))
  ringer.announce(chat(2), at(arrives))
  expect ringer.rings_at(arrives) == rings

  ringer.dismiss(chat(1))
  expect ringer.rings_at(arrives) == if arrives == 70s { rings } else { "" }
}

test "a call's five minutes count from the last to arrive of the messages that are left" {
  var ringer = Ringer()
  ringer.announce(chat(5), at(0s))
  ringer.announce(chat(3), at(4m))
  is_cleared = each(false, true)
  if is_cleared { ringer.clear(chat(3)) }
  ringer.touch("phone", 0s)
  expect ringer.rings_at(5m) == if is_cleared { "" } else { "phone chat 5" }
}

test "a call whose five minutes are up can be joined until its last turn is over" {
  var ringer = three_devices()
  ringer.announce(chat(1), at(0s))
  expect ringer.rings_at(295s) == "phone chat 1"

  (arrives, rings) = each((305s - 1us, "tablet chat 2"), (305s, "phone chat 2"))
  ringer.announce(chat(2), at(arrives))
  expect ringer.rings_at(306s) == rings
}

// ## One device at a time

const work = MessageId { conversation: "work", number: 1 }

// The tablet has the turn at "chat" from 11 to 21, and "work" is waiting for the phone.
fn work_waiting() -> Ringer {
  var ringer = phone_ringing()
  expect ringer.rings_at(11s) == "tablet chat 1"
  ringer.announce(work, at(12s))
  expect ringer.rings_at(12s) == "tablet chat 1"
  ringer
}

test "a turn keeps the others waiting to its full end, even if its call or its device has gone" {
  var ringer = work_waiting()
  ringer.dismiss(message)
  if each(false, true) { ringer.forget_device("tablet") }
  expect ringer.rings_at(13s) == "" and ringer.next_change(at(13s)) == at(22s)
  expect ringer.rings_at(22s - 1us) == "" and ringer.rings_at(22s) == "phone work 1"
}

test "the next handset waits for the turn that ends last, however and whenever the calls end" {
  var ringer = phone_ringing()
  ringer.announce(work, at(4s))
  expect ringer.rings_at(4s) == "phone chat 1, phone work 1"
  for id in each([work, message], [message, work]) {
    match each("clear", "dismiss", "view") {
      "clear" => ringer.clear(id)
      "dismiss" => ringer.dismiss(id)
      else => ringer.touch("laptop", -90s, :unlocked, id.conversation)
    }
  }

  ringer.touch("laptop", 5s)
  ringer.announce(chat(2), at(5s))
  expect ringer.rings_at(15s - 1us) == "" and ringer.rings_at(15s) == "laptop chat 2"
}

test "a call that runs out, or is replaced, still keeps a second between turns" {
  var ringer = three_devices()
  ringer.announce(chat(1), at(0s))
  expect ringer.rings_at(295s) == "phone chat 1"
  if each(false, true) { expect ringer.rings_at(305s) == "" }

  ringer.touch("laptop", 305s)
  ringer.announce(chat(2), at(305s))
  expect ringer.rings_at(306s - 1us) == "" and ringer.rings_at(306s) == "laptop chat 2"
}

test "a ringer isn't finished until a second after its latest turn, even with no calls" {
  var ringer = phone_ringing()
  ringer.clear(message)
  expect not ringer.is_finished(at(11s - 1us)) and ringer.is_finished(at(11s))
}

test "a waiting turn's device is chosen afresh, and it begins at once if that one is sounding" {
  var ringer = work_waiting()
  (touched, at_15, at_22) = each(
    ("laptop", "tablet chat 1", "laptop chat 1, laptop work 1"),
    ("tablet", "tablet chat 1, tablet work 1", "tablet work 1"),
  )
  ringer.touch(touched, 15s)
  expect ringer.rings_at(15s) == at_15 and ringer.rings_at(22s) == at_22
}

test "the devices look again when a waiting turn's choice stops being in use" {
  var ringer = work_waiting()
  ringer.touch("phone", 15s - 2m, :unlocked)
  ringer.touch("tablet", 0s)
  expect ringer.rings_at(13s) == "tablet chat 1" and ringer.next_change(at(13s)) == at(15s)
  expect ringer.rings_at(15s) == "tablet chat 1, tablet work 1"
}

test "of two calls with as many turns, the one that started first goes first" {
  var ringer = Ringer()
  (first, second) = each((message, work), (work, message))
  gone = MessageId { conversation: "gone", number: 1 }
  for id in [gone, first, second] { ringer.announce(id, at(0s)) }
  ringer.dismiss(gone)
  expect ringer.first_in_line(at(0s)) is none

  ringer.touch("phone", 0s)
  expect ringer.first_in_line(at(0s)) == first.conversation
}

// ## Passing

fn Ringer.pass_at(edit self, time: Duration, device: Str, id: MessageId) {
  @pass(device, sha256.sha256(device), id, at(time))
}

test "a turn can be passed from its first moment to its last, and the next is a second later" {
  var ringer = phone_ringing()
  (passes, next) = each((0s, 1s), (10s - 1us, 11s - 1us), (10s, 11s), (10.5s, 11s))
  ringer.pass_at(passes, "phone", message)
  expect ringer.rings_at(passes) == "" and ringer.next_change(at(passes)) == at(next)
  expect ringer.rings_at(next - 1us) == "" and ringer.rings_at(next) == "tablet chat 1"
}

test "a pass needs both the name and the token that the turn began under" {
  var ringer = phone_ringing()
  (device, token) = each(("phone", "new phone"), ("tablet", "phone"))
  ringer.pass(device, sha256.sha256(token), message, at(2s))
  expect ringer.rings_at(9s) == "phone chat 1"
}

test "a passed call waits for the handset's other turn, unless that's passed too" {
  var ringer = phone_ringing()
  ringer.announce(work, at(4s))
  expect ringer.rings_at(4s) == "phone chat 1, phone work 1"
  (passed, other, other_ends) = each((message, work, 14s), (work, message, 10s))
  ringer.pass_at(5s, "phone", passed)
  expect ringer.rings_at(6s) == "phone {other.conversation} 1"

  deed = each("nothing", "dismiss", "clear", "pass")
  if deed == "dismiss" { ringer.dismiss(other) }
  if deed == "clear" { ringer.clear(other) }
  if deed != "nothing" { ringer.pass_at(7s, "phone", other) }
  next = if deed == "pass" { 8s } else { other_ends + 1s }
  expect ringer.rings_at(next - 1us) == ""
  expect ringer.rings_at(next).contains("tablet {passed.conversation} 1")
}

test "passing a new call doesn't shorten the hushed turn of its conversation's last one" {
  var ringer = phone_ringing()
  ringer.dismiss(message)
  ringer.announce(chat(2), at(2s))
  expect ringer.rings_at(2s) == "phone chat 2"
  ringer.pass_at(3s, "phone", chat(2))
  expect ringer.rings_at(11s - 1us) == "" and ringer.rings_at(11s) == "tablet chat 2"
}

test "a pass frees a call that was waiting for another handset" {
  var ringer = work_waiting()
  ringer.pass_at(13s, "tablet", message)
  expect ringer.rings_at(14s - 1us) == "" and ringer.rings_at(14s) == "phone work 1"
}

test "a call whose five minutes are up is over with its passed turn, as if that had run out" {
  var ringer = three_devices()
  ringer.announce(chat(1), at(0s))
  expect ringer.rings_at(295s) == "phone chat 1"

  (passes, rings) = each((299s - 1us, "tablet chat 1"), (299s, ""), (302s, ""))
  ringer.pass_at(passes, "phone", chat(1))
  expect ringer.rings_at(passes + 1s) == rings
  expect ringer.messages().is_empty() == rings.is_empty()
}
