// Devices that read more slowly than the broker writes.
import json
import net
import tasks
import server/scenarios { wait }
import ./helpers {
  about, add_device, enroll, heard, ok, post, post_request, refusal, report_request, request,
  revoke, send, sign_in_device, summarize, use_up_waits, with_broker,
}

with scenarios

const in_flight = 64 << 10  // The simulated network holds this many bytes that haven't been read.

// A device's connection that's read only when the test says so.
unique type SlowLink { socket: net.Conn }

// Signs in, and reports an unlocked screen that has just been touched.
fn SlowLink.new(token: Str) -> SlowLink {
  link = SlowLink { socket: net.connect("127.0.0.1", 8090) }
  link.say("{request("device", [("token", token)])}\n{report_request("unlocked")}")
  link
}

fn SlowLink.say(self, line: Str) {
  expect Net.write(@socket, "{line}\n") is :sent
  wait(100ms)
}

// Reads until the broker has no more to send. Also returns whether it has closed the connection.
fn SlowLink.catch_up(self) -> (Text, Bool) {
  var bytes = List<u8>()
  loop {
    outcome = tasks.limit_waits(100ms, () => Net.read(@socket, edit bytes, in_flight))
    if outcome is not :ok(_) { return (bytes.utf8_lossy(), outcome is :closed | :malformed) }
  }
}

// Posts 24 messages to a person's "chat". JSON takes six bytes for each byte of their texts.
fn post_backlog(person: Str, text_size: Int = 4096) {
  text = "\u{1}".repeat(text_size)
  posts = List.filled_by(24, i => post_request(person, "chat", i + 1, text))
  expect send("backend", posts.join("\n")).count(ok) == 24
}

test "a device that's behind with its notices can still say that it's viewing" {
  with_broker(() => {
    laptop = SlowLink(enroll("ann", "laptop"))
    _ = add_device("phone", "discreet", "unlocked")
    post_backlog("ann")
    _ = heard("phone")

    laptop.say(report_request("unlocked", 60, viewing: "work"))
    post("ann", "work", 1)
    expect heard("phone") == "show work 1 Bob"
  })
}

type Deed = view | lock | read | dismiss | reconnect | revoke | enroll
type LongTextSize = Int where 512 <= it <= 4096  // A backlog of these is more than `in_flight`.

// A laptop is sent a backlog, and then says something or is shut out. Returns what the person's
// phone is told because of that, and whether the laptop's connection is closed.
fn effects_of(deed: Deed, person: Str, text_size: Int) -> (Text, Bool) {
  token = enroll(person, "laptop")
  laptop = SlowLink(token)
  laptop.say(report_request("unlocked", 60, viewing: "family"))
  _ = sign_in_device(person, enroll(person, "phone", "discreet"))
  expect send(person, report_request("unlocked")) == ok
  post_backlog(person, text_size)
  _ = heard(person)

  match deed {
    :view => laptop.say(report_request("unlocked", 60, viewing: "chat"))
    :lock => laptop.say(report_request("locked"))
    :read | :dismiss => laptop.say(about(deed.name, "chat", 2))
    :reconnect => _ = sign_in_device("{person} again", token)
    :revoke => revoke(person, "laptop")
    :enroll => _ = enroll(person, "laptop")
  }

  post(person, "family", 1)
  told = heard(person)
  (received, is_closed) = laptop.catch_up()
  expect not is_closed or received.size <= in_flight  // The broker kept nothing back for it.
  (told, is_closed)
}

test "a device's requests and its removal take effect however far behind it is" (
  text_size: LongTextSize,
) {
  set_time_limit(120s)
  with_broker(() => {
    deed = each(Deed.all)
    expect effects_of(deed, "behind", text_size) == effects_of(deed, "level", 1)
  })
}

// The lines that the broker hadn't begun to write when a link first filled up.
fn written_late(received: Str) -> Text { received[in_flight..].cut('\n').1 else "" }

test "a private device that locks partway through its backlog is sent no more text" {
  with_broker(() => {
    post_backlog("ann")
    phone = SlowLink(enroll("ann", "phone", "private"))
    phone.say(report_request("locked"))
    expect written_late(phone.catch_up().0).count(`"text"`) == 0
  })
}

test "a device that catches up in another's turn isn't told to ring" {
  with_broker(() => {
    post_backlog("ann")
    phone = SlowLink(enroll("ann", "phone"))
    _ = sign_in_device("laptop", enroll("ann", "laptop", "discreet"))
    _ = send("laptop", report_request("locked"))
    wait(12s)
    expect heard("laptop") == "ring chat 24"
    expect written_late(phone.catch_up().0).count(`"ring"`) == 0
  })
}

test "whatever changes while a device is behind, the rest of what it's sent is up to date" (
  text_size: LongTextSize,
) {
  set_time_limit(120s)
  with_broker(() => {
    // The ring is for the first message if the phone is there in time, and otherwise for the last.
    named = each(1, 24)
    if named == 24 { post_backlog("ann", text_size) }
    phone = SlowLink(enroll("ann", "phone", "private"))
    if named == 1 { post_backlog("ann", text_size) }
    _ = sign_in_device("laptop", enroll("ann", "laptop", "discreet"))

    change = each("nothing", "lock", "set", "read", "view", "time")
    match change {
      "lock" => phone.say(report_request("locked"))
      "set" => phone.say(request("set_privacy", [("privacy", "discreet")]))
      "read" => _ = send("laptop", about("read", "chat", 20))
      "view" => _ = send("laptop", report_request("unlocked", viewing: "chat"))
      "time" => wait(12s)
      else => {}
    }

    unread =
      Set.of(List.filled_by(24, i => i + 1).filter(number => change != "read" or number > 20))
    due: Set<Int> = if change is "view" | "time" {
      Set()
    } else {
      unread.filter(number => number == named)
    }

    has_text = change is not "lock" | "set"

    (received, _) = phone.catch_up()
    lines = received.lines()
    first_late = lines.size - written_late(received).lines().size
    var copies = Map<Int, Bool>(), ringing = Set<Int>()
    for at, line in lines {
      notice = json.parse(line)
      if notice.at("conversation").opt_text() is none { continue }
      number = notice.at("number").int()
      match notice.at("type").text() {
        "show" => {
          copies[number] = notice.at("text").opt_text() is not none
          expect at < first_late or (unread.has(number) and copies[number] == has_text)
        }
        "ring" => {
          expect copies.has(number) and ringing.add(number)
          expect at < first_late or due.has(number)
        }
        "clear" => expect copies.swap_remove(number) is not none
        "hush" => expect ringing.swap_remove(number)
        else => panic("no such notice")
      }
    }

    // Nothing that it's owed was dropped on the way.
    expect Set.of(copies.keys()) == unread and copies.all((_, is_whole) => is_whole == has_text)
    expect ringing == due
  })
}

test "a copy that finds the link exactly full is made afresh when there's room" {
  with_broker(() => {
    phone = SlowLink(enroll("ann", "phone", "private"))
    phone.say(report_request("unlocked", viewing: "chat"))
    _ = phone.catch_up()
    post("ann", "chat", 10, "")
    text = "x".repeat(in_flight / 16 - phone.catch_up().0.size)
    for number in 11..=27 { post("ann", "chat", number, text) }

    locks = each(true, false)
    if locks { phone.say(report_request("locked")) }
    (received, _) = phone.catch_up()
    expect received[in_flight - 1] == '\n'
    rest = summarize(received[in_flight..])
    expect rest.count("show chat 27") == 1 and rest.contains(text) == not locks
  })
}

test "a ring waits for a copy that didn't fit, even if the link drains just after it" {
  with_broker(() => {
    _ = add_device("phone", "open", "locked")  // It's alone, so that the next write is to it.
    Net.write_some.answer_next(:sent(0))
    post("ann", "lunch", 1)
    refused = Net.write_some.calls.filter(call => call.result is some(:sent(0)))
    expect refused.map(call => summarize(call.args.bytes.utf8_lossy()))
      == ["show lunch 1 Bob hello"]

    wait(5s)
    expect heard("phone") == "show lunch 1 Bob hello, ring lunch 1"
  })
}

test "a device's requests wait once its unread replies have piled up" {
  with_broker(() => {
    _ = add_device("laptop", "discreet", "locked")
    use_up_waits("laptop")
    phone = SlowLink(enroll("ann", "phone"))
    post_backlog("ann")
    _ = heard("laptop")
    for _ in 0..4 {
      phone.say(List.filled(450, about("read", "work", 1)).join("\n"))
    }

    phone.say(about("read", "chat", 1))
    wait(5s)
    expect heard("laptop") == ""

    expect phone.catch_up().0.count(refusal("not_posted")) == 1800
    expect heard("laptop") == "clear chat 1"
  })
}

test "a device on a slow link rings without waiting for the end of its backlog" {
  with_broker(() => {
    if each(false, true) { post("ann", "books", 1) }
    post_backlog("ann")
    phone = SlowLink(enroll("ann", "phone"))
    var received = List<u8>()
    for _ in 0..20 {
      expect Net.read(phone.socket, edit received, 8000) is :ok(_)
      wait(100ms)
    }

    expect received.contains(`"ring"`)
  })
}

// Reads 100 KB a second for this long, and returns what came.
fn SlowLink.read_slowly(self, time: Duration) -> List<u8> {
  var bytes = List<u8>()
  for _ in 0..time.ms() / 100 {
    wait(100ms)
    _ = tasks.limit_waits(1ms, () => Net.read(@socket, edit bytes, 10_000))
  }

  bytes
}

// The numbers of the copies that a device has received, in order.
fn numbers_shown(received: [u8]) -> List<Int> {
  notices = received.utf8_lossy().lines().map(line => json.parse(line))
  notices.filter(line => line.at("type").text() == "show").map(line => line.at("number").int())
}

test "a ring's copy goes ahead of a full inbox, so a slow device rings within two seconds" {
  set_time_limit(120s)
  with_broker(() => {
    for number in 1..=500 { post("ann", "chat", number, "x".repeat(4096)) }
    phone = SlowLink(enroll("ann", "phone"))
    early = phone.read_slowly(1800ms)
    expect early.contains(`{"type":"ring","conversation":"chat","number":500,`)
    expect numbers_shown(early + phone.read_slowly(25s)) == [500] + List.filled_by(499, i => i + 1)
  })
}

test "a turn that begins partway through a backlog has its copy and its ring sent next" {
  with_broker(() => {
    _ = add_device("laptop", "discreet", "locked")
    post_backlog("ann")
    phone = SlowLink(enroll("ann", "phone"))
    wait(12s)

    (received, _) = phone.catch_up()
    [shown, ring, ..] = written_late(received).lines() else panic("too few lines")
    expect summarize(shown).starts_with("show chat 24") and summarize(ring) == "ring chat 24"
    expect numbers_shown(received) == [1, 2, 3, 24] + List.filled_by(20, i => i + 4)
  })
}

test "a device that's behind can pass, and its one hush comes straight after the reply" {
  with_broker(() => {
    _ = add_device("laptop", "discreet", "locked")
    phone = SlowLink(enroll("ann", "phone"))
    post_backlog("ann")
    _ = heard("laptop")
    for _ in 0..2 { phone.say(about("pass", "chat", 1)) }
    wait(1s)
    expect heard("laptop") == "ring chat 24"

    late = summarize(written_late(phone.catch_up().0))
    expect late.starts_with("ok, hush chat 1, ok, show") and late.count("hush") == 1
  })
}

test "a device that talks but doesn't read gets every reply, or is cut off after a minute" {
  with_broker(() => {
    _ = sign_in_device("laptop", enroll("ann", "laptop"))
    use_up_waits("laptop")
    post_backlog("ann")
    phone = SlowLink(enroll("ann", "phone"))
    for _ in 0..3 {
      phone.say(List.filled(500, about("read", "work", 1)).join("\n"))
    }

    is_too_late = each(false, true)
    wait(if is_too_late { 60s } else { 55s })

    (received, is_closed) = phone.catch_up()
    expect is_closed == is_too_late
    expect received.count(refusal("not_posted")) == if is_too_late { 0 } else { 1500 }
  })
}

test "reports don't keep a device that never reads, but do keep one that has caught up" {
  with_broker(() => {
    post_backlog("ann")
    phone = SlowLink(enroll("ann", "phone"))
    has_caught_up = each(false, true)
    wait(40s)
    if has_caught_up { _ = phone.catch_up() }
    phone.say(report_request("unlocked"))
    wait(21s)
    expect phone.catch_up().1 == not has_caught_up
  })
}

test "a shutdown ends on time if a device is behind, and doesn't break into its line" {
  with_broker(() => {
    post_backlog("ann")
    phone = SlowLink(enroll("ann", "phone"))
    since = scenarios.checkpoint()
    scenarios.send_sigterm()
    expect since.exit_codes() == [0] and scenarios.checkpoint().at - since.at < 4000
    expect phone.catch_up().0.size <= in_flight
  })
}
