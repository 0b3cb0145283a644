// These tests run the real main on a simulated network, disk and clock.
import json
import net
import runtime
import tasks
import server/scenarios { set_disk_fault, wait, write_bytes }
import ./scenes/helpers {
  about, add_device, add_household, ask, enroll, heard, household, is_ringing, mute_request, ok,
  post, post_request, race_with_post, refusal, report_request, request, restart, revoke, send,
  sign_in_backend, sign_in_device, summarize, use_up_waits, with_broker,
}

with scenarios

// ## Connections

test "a device's new connection replaces its old one, and starts with no screen" {
  with_broker(() => {
    token = add_device("phone", "private", "unlocked")
    _ = sign_in_device("phone again", token)
    expect heard("phone") == "error replaced"

    post("ann", "chat", 1)
    expect heard("phone again") == ""
    expect ask("phone again", report_request("locked")) == "ok, show chat 1 Bob, ring chat 1"
  })
}

test "when memory is short, newcomers are refused, and those who are connected carry on" {
  with_broker(() => {
    phone = add_household()[0]
    tablet = enroll("ann", "tablet")
    runtime.simulate_memory_shortage(true)
    (newcomer, replacement, posted) = simulate(
      only: [],
      () => tasks.all(
        () => sign_in_device("tablet", tablet),
        () => sign_in_device("phone again", phone),
        () => send("backend", post_request("ann", "chat", 1)),
      ),
    )

    expect newcomer == refusal("unavailable") and posted == refusal("unavailable")
    expect summarize(replacement) == "welcome" and heard("phone") == "error replaced"
    expect ask("laptop", report_request("locked")) == "ok"
    expect summarize(sign_in_device("phone once more", phone)) == "welcome"
    sign_in_backend("other backend")

    runtime.simulate_memory_shortage(false)
    expect summarize(sign_in_device("tablet again", tablet)) == "welcome"
  })
}

test "a replaced connection's report no longer keeps the others quiet, or wins a turn" {
  with_broker(() => {
    _ = add_device("laptop", "open", "locked", idle_seconds: 60)
    token = add_device("phone", "open", "unlocked")
    expect send("phone", report_request("unlocked", viewing: each("chat", "work"))) == ok
    _ = sign_in_device("phone again", token)

    post("ann", "chat", 1)
    expect heard("laptop") == "show chat 1 Bob hello, ring chat 1"
  })
}

test "a setting that's saved while its device reconnects applies to the new connection" {
  with_broker(() => {
    token = add_device("phone", "open", "locked")
    post("ann", "chat", 1)
    _ = ask("phone", about("dismiss", "chat", 1))

    set_disk_fault(:slow(2s))
    _ = write_bytes("phone", request("set_privacy", [("privacy", "private")]) + "\n", 100ms)
    _ = sign_in_device("phone again", token)
    expect ask("phone again", report_request("locked")) == "ok, show chat 1 Bob hello"
    wait(10s)
    expect heard("phone again") == "show chat 1 Bob"
  })
}

test "a late request on a replaced connection can't undo what the new one has said" {
  with_broker(() => {
    token = add_device("phone", "private", "locked")
    post("ann", "chat", 1)
    _ = heard("phone")

    // The late request waits behind a slow one, while the device reconnects.
    set_disk_fault(:slow(2s))
    late = each(
      request("set_privacy", [("privacy", "open")]),
      report_request("unlocked", viewing: "work"),
      mute_request("work", 60),
    )
    _ = write_bytes("phone", "{about("read", "chat", 1)}\n{late}\n", 100ms)
    _ = sign_in_device("phone again", token)
    _ = send("phone again", report_request("locked"))
    wait(10s)
    expect heard("phone") == "ok, error replaced"

    set_disk_fault(:ok)
    _ = heard("phone again")
    post("ann", "work", 1)
    expect heard("phone again") == "show work 1 Bob, ring work 1"
  })
}

test "a replaced connection can't stay open by sending reads" {
  with_broker(() => {
    token = add_device("phone", "open", "locked")
    for number in 1..=20 { post("ann", "chat", number) }
    _ = heard("phone")

    set_disk_fault(:slow(2s))
    reads = List.filled_by(20, i => about("read", "chat", i + 1) + "\n")
    _ = write_bytes("phone", reads.join(""), 100ms)
    _ = sign_in_device("phone again", token)
    wait(10s)
    expect heard("phone") == "ok, error replaced"
  })
}

test "a device is disconnected after a minute's silence" {
  with_broker(() => {
    _ = add_device("phone", "private", "unlocked")
    for _ in 0..2 {
      wait(55s)
      expect ask("phone", report_request("unlocked")) == "ok"
    }

    wait(61s)
    post("ann", "chat", 1)
    expect heard("phone") == "error silent"
  })
}

test "any request keeps a device's last report in force" {
  with_broker(() => {
    _ = add_device("phone", "open", "locked")
    use_up_waits("phone")
    wait(55s)
    expect send("phone", about("read", "chat", 1)) == refusal("not_posted")
    wait(55s)
    post("ann", "chat", 1)
    expect heard("phone") == "show chat 1 Bob hello, ring chat 1"
  })
}

// Has the laptop view a conversation, and then sends it so much that the broker waits to write.
fn jam_viewer(after: Duration) {
  _ = add_device("laptop", "open", "unlocked")
  expect send("laptop", report_request("unlocked", viewing: "chat")) == ok
  wait(after)
  _ = add_device("phone", "discreet", "locked")
  for number in 1..=30 { post("ann", "chat", number, "x".repeat(4096)) }
  expect not heard("phone").contains("ring")
}

test "a revoked device can't keep the others quiet by not reading" {
  with_broker(() => {
    jam_viewer(after: 0s)
    if each(true, false) { revoke("ann", "laptop") } else { _ = enroll("ann", "laptop") }
    post("ann", "chat", 31)
    expect heard("phone") == "show chat 31, ring chat 31"
  })
}

test "a silent device that isn't reading keeps the others quiet for just its minute" {
  with_broker(() => {
    jam_viewer(after: 50s)
    wait(5s)
    post("ann", "chat", 31)
    expect heard("phone") == "show chat 31"
    wait(2s)
    post("ann", "chat", 32)
    expect heard("phone") == "show chat 32, ring chat 32"
  })
}

test "half of a request doesn't hold up notices, and an endless one is refused" {
  with_broker(() => {
    _ = add_device("phone", "open", "locked")
    line = report_request("off")
    _ = write_bytes("phone", line[..9], 100ms)
    post("ann", "chat", 1)
    expect heard("phone") == "show chat 1 Bob hello, ring chat 1"
    expect ask("phone", line[9..]) == "ok"

    expect write_bytes("phone", "x".repeat(40_000), 1s).contains("too long")
  })
}

test "a shutdown doesn't wait for connected devices" {
  with_broker(() => {
    _ = add_device("phone", "open", "locked")
    since = scenarios.checkpoint()
    scenarios.send_sigterm()
    expect since.exit_codes() == [0] and scenarios.checkpoint().at - since.at < 1000
    expect heard("phone") == "error unavailable"
  })
}

// ## Slow links

const in_flight = 64 << 10  // The simulated network holds this many bytes that haven't been read.

// A device's connection that's read only when the test says so.
unique type SlowLink { socket: net.Conn }

// Signs in, and reports an unlocked screen that has just been touched.
fn SlowLink.new(token: Str) -> SlowLink {
  link = SlowLink { socket: net.connect("127.0.0.1", 8090) }
  link.say("{request("device", [("token", token)])}\n{report_request("unlocked")}")
  link
}

fn SlowLink.say(self, line: Str) {
  expect Net.write(@socket, "{line}\n") is :sent
  wait(100ms)
}

// Reads until the broker has no more to send. Also returns whether it has closed the connection.
fn SlowLink.catch_up(self) -> (Text, Bool) {
  var bytes = List<u8>()
  loop {
    outcome = tasks.limit_waits(100ms, () => Net.read(@socket, edit bytes, in_flight))
    if outcome is not :ok(_) { return (bytes.utf8_lossy(), outcome is :closed | :malformed) }
  }
}

// Posts 24 messages to a person's "chat". JSON takes six bytes for each byte of their texts.
fn post_backlog(person: Str, text_size: Int = 4096) {
  text = "\u{1}".repeat(text_size)
  posts = List.filled_by(24, i => post_request(person, "chat", i + 1, text))
  expect send("backend", posts.join("\n")).count(ok) == 24
}

test "a device that's behind with its notices can still say that it's viewing" {
  with_broker(() => {
    laptop = SlowLink(enroll("ann", "laptop"))
    _ = add_device("phone", "discreet", "unlocked")
    post_backlog("ann")
    _ = heard("phone")

    laptop.say(report_request("unlocked", 60, viewing: "work"))
    post("ann", "work", 1)
    expect heard("phone") == "show work 1 Bob"
  })
}

type Deed = view | lock | read | dismiss | reconnect | revoke | enroll
type LongTextSize = Int where 512 <= it <= 4096  // A backlog of these is more than `in_flight`.

// A laptop is sent a backlog, and then says something or is shut out. Returns what the person's
// phone is told because of that, and whether the laptop's connection is closed.
fn effects_of(deed: Deed, person: Str, text_size: Int) -> (Text, Bool) {
  token = enroll(person, "laptop")
  laptop = SlowLink(token)
  laptop.say(report_request("unlocked", 60, viewing: "family"))
  _ = sign_in_device(person, enroll(person, "phone", "discreet"))
  expect send(person, report_request("unlocked")) == ok
  post_backlog(person, text_size)
  _ = heard(person)

  match deed {
    :view => laptop.say(report_request("unlocked", 60, viewing: "chat"))
    :lock => laptop.say(report_request("locked"))
    :read | :dismiss => laptop.say(about(deed.name, "chat", 2))
    :reconnect => _ = sign_in_device("{person} again", token)
    :revoke => revoke(person, "laptop")
    :enroll => _ = enroll(person, "laptop")
  }

  post(person, "family", 1)
  told = heard(person)
  (received, is_closed) = laptop.catch_up()
  expect not is_closed or received.size <= in_flight  // The broker kept nothing back for it.
  (told, is_closed)
}

test "a device's requests and its removal take effect however far behind it is" (
  text_size: LongTextSize,
) {
  set_time_limit(120s)
  with_broker(() => {
    deed = each(Deed.all)
    expect effects_of(deed, "behind", text_size) == effects_of(deed, "level", 1)
  })
}

// The lines that the broker hadn't begun to write when a link first filled up.
fn written_late(received: Str) -> Text { received[in_flight..].cut('\n').1 else "" }

test "a private device that locks partway through its backlog is sent no more text" {
  with_broker(() => {
    post_backlog("ann")
    phone = SlowLink(enroll("ann", "phone", "private"))
    phone.say(report_request("locked"))
    expect written_late(phone.catch_up().0).count(`"text"`) == 0
  })
}

test "a device that catches up in another's turn isn't told to ring" {
  with_broker(() => {
    post_backlog("ann")
    phone = SlowLink(enroll("ann", "phone"))
    _ = sign_in_device("laptop", enroll("ann", "laptop", "discreet"))
    _ = send("laptop", report_request("locked"))
    wait(12s)
    expect heard("laptop") == "ring chat 24"
    expect written_late(phone.catch_up().0).count(`"ring"`) == 0
  })
}

test "whatever changes while a device is behind, the rest of what it's sent is up to date" (
  text_size: LongTextSize,
) {
  set_time_limit(120s)
  with_broker(() => {
    // The ring is for the first message if the phone is there in time, and otherwise for the last.
    named = each(1, 24)
    if named == 24 { post_backlog("ann", text_size) }
    phone = SlowLink(enroll("ann", "phone", "private"))
    if named == 1 { post_backlog("ann", text_size) }
    _ = sign_in_device("laptop", enroll("ann", "laptop", "discreet"))

    change = each("nothing", "lock", "set", "read", "view", "time")
    match change {
      "lock" => phone.say(report_request("locked"))
      "set" => phone.say(request("set_privacy", [("privacy", "discreet")]))
      "read" => _ = send("laptop", about("read", "chat", 20))
      "view" => _ = send("laptop", report_request("unlocked", viewing: "chat"))
      "time" => wait(12s)
      else => {}
    }

    unread =
      Set.of(List.filled_by(24, i => i + 1).filter(number => change != "read" or number > 20))
    due: Set<Int> = if change is "view" | "time" {
      Set()
    } else {
      unread.filter(number => number == named)
    }

    has_text = change is not "lock" | "set"

    (received, _) = phone.catch_up()
    lines = received.lines()
    first_late = lines.size - written_late(received).lines().size
    var copies = Map<Int, Bool>(), ringing = Set<Int>()
    for at, line in lines {
      notice = json.parse(line)
      if notice.at("conversation").opt_text() is none { continue }
      number = notice.at("number").int()
      match notice.at("type").text() {
        "show" => {
          copies[number] = notice.at("text").opt_text() is not none
          expect at < first_late or (unread.has(number) and copies[number] == has_text)
        }
        "ring" => {
          expect copies.has(number) and ringing.add(number)
          expect at < first_late or due.has(number)
        }
        "clear" => expect copies.swap_remove(number) is not none
        "hush" => expect ringing.swap_remove(number)
        else => panic("no such notice")
      }
    }

    // Nothing that it's owed was dropped on the way.
    expect Set.of(copies.keys()) == unread and copies.all((_, is_whole) => is_whole == has_text)
    expect ringing == due
  })
}

test "a copy that finds the link exactly full is made afresh when there's room" {
  with_broker(() => {
    phone = SlowLink(enroll("ann", "phone", "private"))
    phone.say(report_request("unlocked", viewing: "chat"))
    _ = phone.catch_up()
    post("ann", "chat", 10, "")
    text = "x".repeat(in_flight / 16 - phone.catch_up().0.size)
    for number in 11..=27 { post("ann", "chat", number, text) }

    locks = each(true, false)
    if locks { phone.say(report_request("locked")) }
    (received, _) = phone.catch_up()
    expect received[in_flight - 1] == '\n'
    rest = summarize(received[in_flight..])
    expect rest.count("show chat 27") == 1 and rest.contains(text) == not locks
  })
}

test "a ring waits for a copy that didn't fit, even if the link drains just after it" {
  with_broker(() => {
    _ = add_device("phone", "open", "locked")  // It's alone, so that the next write is to it.
    Net.write_some.answer_next(:sent(0))
    post("ann", "lunch", 1)
    refused = Net.write_some.calls.filter(call => call.result is some(:sent(0)))
    expect refused.map(call => summarize(call.args.bytes.utf8_lossy()))
      == ["show lunch 1 Bob hello"]

    wait(5s)
    expect heard("phone") == "show lunch 1 Bob hello, ring lunch 1"
  })
}

test "a device's requests wait once its unread replies have piled up" {
  with_broker(() => {
    _ = add_device("laptop", "discreet", "locked")
    use_up_waits("laptop")
    phone = SlowLink(enroll("ann", "phone"))
    post_backlog("ann")
    _ = heard("laptop")
    for _ in 0..4 {
      phone.say(List.filled(450, about("read", "work", 1)).join("\n"))
    }

    phone.say(about("read", "chat", 1))
    wait(5s)
    expect heard("laptop") == ""

    expect phone.catch_up().0.count(refusal("not_posted")) == 1800
    expect heard("laptop") == "clear chat 1"
  })
}

test "a device on a slow link rings without waiting for the end of its backlog" {
  with_broker(() => {
    if each(false, true) { post("ann", "books", 1) }
    post_backlog("ann")
    phone = SlowLink(enroll("ann", "phone"))
    var received = List<u8>()
    for _ in 0..20 {
      expect Net.read(phone.socket, edit received, 8000) is :ok(_)
      wait(100ms)
    }

    expect received.contains(`"ring"`)
  })
}

// Reads 100 KB a second for this long, and returns what came.
fn SlowLink.read_slowly(self, time: Duration) -> List<u8> {
  var bytes = List<u8>()
  for _ in 0..time.ms() / 100 {
    wait(100ms)
    _ = tasks.limit_waits(1ms, () => Net.read(@socket, edit bytes, 10_000))
  }

  bytes
}

// The numbers of the copies that a device has received, in order.
fn numbers_shown(received: [u8]) -> List<Int> {
  notices = received.utf8_lossy().lines().map(line => json.parse(line))
  notices.filter(line => line.at("type").text() == "show").map(line => line.at("number").int())
}

test "a ring's copy goes ahead of a full inbox, so a slow device rings within two seconds" {
  set_time_limit(120s)
  with_broker(() => {
    for number in 1..=500 { post("ann", "chat", number, "x".repeat(4096)) }
    phone = SlowLink(enroll("ann", "phone"))
    early = phone.read_slowly(1800ms)
    expect early.contains(`{"type":"ring","conversation":"chat","number":500,`)
    expect numbers_shown(early + phone.read_slowly(25s)) == [500] + List.filled_by(499, i => i + 1)
  })
}

test "a turn that begins partway through a backlog has its copy and its ring sent next" {
  with_broker(() => {
    _ = add_device("laptop", "discreet", "locked")
    post_backlog("ann")
    phone = SlowLink(enroll("ann", "phone"))
    wait(12s)

    (received, _) = phone.catch_up()
    [shown, ring, ..] = written_late(received).lines() else panic("too few lines")
    expect summarize(shown).starts_with("show chat 24") and summarize(ring) == "ring chat 24"
    expect numbers_shown(received) == [1, 2, 3, 24] + List.filled_by(20, i => i + 4)
  })
}

test "a device that's behind can pass, and its one hush comes straight after the reply" {
  with_broker(() => {
    _ = add_device("laptop", "discreet", "locked")
    phone = SlowLink(enroll("ann", "phone"))
    post_backlog("ann")
    _ = heard("laptop")
    for _ in 0..2 { phone.say(about("pass", "chat", 1)) }
    wait(1s)
    expect heard("laptop") == "ring chat 24"

    late = summarize(written_late(phone.catch_up().0))
    expect late.starts_with("ok, hush chat 1, ok, show") and late.count("hush") == 1
  })
}

test "a device that talks but doesn't read gets every reply, or is cut off after a minute" {
  with_broker(() => {
    _ = sign_in_device("laptop", enroll("ann", "laptop"))
    use_up_waits("laptop")
    post_backlog("ann")
    phone = SlowLink(enroll("ann", "phone"))
    for _ in 0..3 {
      phone.say(List.filled(500, about("read", "work", 1)).join("\n"))
    }

    is_too_late = each(false, true)
    wait(if is_too_late { 60s } else { 55s })

    (received, is_closed) = phone.catch_up()
    expect is_closed == is_too_late
    expect received.count(refusal("not_posted")) == if is_too_late { 0 } else { 1500 }
  })
}

test "reports don't keep a device that never reads, but do keep one that has caught up" {
  with_broker(() => {
    post_backlog("ann")
    phone = SlowLink(enroll("ann", "phone"))
    has_caught_up = each(false, true)
    wait(40s)
    if has_caught_up { _ = phone.catch_up() }
    phone.say(report_request("unlocked"))
    wait(21s)
    expect phone.catch_up().1 == not has_caught_up
  })
}

test "a shutdown ends on time if a device is behind, and doesn't break into its line" {
  with_broker(() => {
    post_backlog("ann")
    phone = SlowLink(enroll("ann", "phone"))
    since = scenarios.checkpoint()
    scenarios.send_sigterm()
    expect since.exit_codes() == [0] and scenarios.checkpoint().at - since.at < 4000
    expect phone.catch_up().0.size <= in_flight
  })
}

// ## Races and failures

test "when backends post one message at once, it's shown once and rings once" {
  with_broker(() => {
    _ = add_household(["open"; 3])
    for i in 0..3 { sign_in_backend("backend-{i}") }
    replies = simulate(only: [], () => {
      tasks.map_index(3, i => send("backend-{i}", post_request("ann", "chat", 1)))
    })

    expect replies.all(reply => reply == ok)
    shown = "show chat 1 Bob hello"
    expect household.map(device => heard(device)).sorted() == [shown, shown, "{shown}, ring chat 1"]
  })
}

test "when two reads and a repeated post race, the later read wins everywhere" {
  with_broker(() => {
    _ = add_household(["open"; 3])
    for number in 1..=3 { post("ann", "chat", number) }
    for device in household { _ = heard(device) }

    (laptop, tablet, _) = simulate(
      only: [],
      () => tasks.all(
        () => ask("laptop", about("read", "chat", 2)),
        () => ask("tablet", about("read", "chat", 1)),
        () => post("ann", "chat", 2),
      ),
    )

    for told in [heard("phone"), laptop + heard("laptop"), tablet + heard("tablet")] {
      expect told.count("clear chat 1") == 1 and told.count("clear chat 2") == 1
      expect not told.contains("show") and not told.contains("chat 3")
    }
  })
}

// Reading number 1 leaves that message unread. After `use_up_waits`, it's refused until the message
// has been saved, so the reply tells whether `line` is sure to have come after the post.
fn probe_then(line: Str) -> Text { "{about("read", "chat", 1)}\n{line}" }

test "when two reads race with the post, the message ends up read everywhere" {
  with_broker(() => {
    _ = add_household(["open"; 3])
    number = each(2, 3)
    (laptop, tablet, _) = simulate(
      only: [],
      () => tasks.all(
        () => ask("laptop", about("read", "chat", number)),
        () => ask("tablet", about("read", "chat", 1)),
        () => post("ann", "chat", 2),
      ),
    )

    for told in [heard("phone"), laptop + heard("laptop"), tablet + heard("tablet")] {
      expect told.count("show") == told.count("clear") and not is_ringing(told)
      expect not told.contains("error")
    }

    scenarios.move_clock(1h)
    for late in 1..=2 { post("ann", "chat", late) }
    wait(30s)
    for device in household { expect heard(device) == "" }
  })
}

test "a dismissal that comes just after its message is saved ends the ring" {
  with_broker(() => {
    _ = add_household()
    use_up_waits("laptop")
    reply = race_with_post(() => ask("laptop", probe_then(about("dismiss", "chat", 2))))
    phone = heard("phone")
    wait(30s)
    laptop = reply + heard("laptop")

    expect phone.count("show chat 2") == 1 and laptop.count("show chat 2") == 1
    expect reply.contains("not_posted") or not is_ringing(phone)
    expect laptop.contains("ring") == is_ringing(phone)
  })
}

test "a message that's saved just before its conversation is closed never rings" {
  with_broker(() => {
    _ = add_device("phone", "open", "unlocked")
    _ = add_device("laptop", "open", "locked")
    expect send("laptop", report_request("unlocked", viewing: "chat")) == ok
    use_up_waits("laptop")
    reply = race_with_post(() => ask("laptop", probe_then(report_request("locked"))))
    wait(30s)

    told = reply + heard("laptop") + heard("phone")
    expect told.count("show chat 2") == 2
    expect reply.contains("not_posted") or not told.contains("ring")
  })
}

// This needs no probe, so it's shorter than the two above, and is run in more orders.
test "a response that's queued just behind a post counts, whichever task runs first" {
  with_broker(() => {
    _ = add_household()
    (viewing, response) =
      each(("work", about("dismiss", "chat", 2)), ("chat", report_request("locked")))
    expect send("laptop", report_request("unlocked", 60, viewing)) == ok

    // The phone's save holds up the next two, which then end together.
    set_disk_fault(:slow(1s))
    for (connection, lines) in [
      ("phone", request("set_privacy", [("privacy", "private")])),
      ("backend", post_request("ann", "chat", 2)),
      ("laptop", "{about("read", "chat", 1)}\n{response}"),
    ] {
      _ = write_bytes(connection, "{lines}\n", 100ms)
    }

    simulate(only: [], () => wait(5s))
    told = heard("phone") + heard("laptop")
    expect told.count("show chat 2") == 2 and not is_ringing(told)
    expect viewing != "chat" or not told.contains("ring")
  })
}

test "when opening a conversation races with a post, nothing is left ringing" {
  with_broker(() => {
    _ = add_device("phone", "open", "unlocked")
    _ = add_device("laptop", "open", "locked")
    reply = race_with_post(() => ask("laptop", report_request("unlocked", 60, viewing: "chat")))
    phone = heard("phone")
    expect phone.count("show chat 2") == 1 and not is_ringing(phone)

    laptop = reply + ask("laptop", report_request("locked"))
    expect laptop.count("show chat 2") == 1 and not laptop.contains("ring")
    wait(30s)
    expect heard("phone") == "" and heard("laptop") == ""
  })
}

test "when a reconnection races with a post, each device has one turn, and they don't overlap" {
  with_broker(() => {
    token = add_household(["private", "private"])[0]
    if each(true, false) { scenarios.close("phone") }
    greeting = "{request("device", [("token", token)])}\n{report_request("locked")}"
    reply = race_with_post(() => ask("phone again", greeting))

    (phone, laptop) = (reply + heard("phone again"), heard("laptop"))
    expect phone.count("show chat 2") == 1 and laptop.count("show chat 2") == 1
    expect (phone + laptop).count("ring") == 1 and not (phone + laptop).contains("hello")

    (first, second) = if is_ringing(phone) {
      ("phone again", "laptop")
    } else {
      ("laptop", "phone again")
    }

    expect summarize(write_bytes(first, "", 15s).bytes().utf8_lossy()) == "hush chat 2"
    expect heard(second) == ""
    wait(30s)
    expect heard(first) == "" and heard(second) == "ring chat 2, hush chat 2"
  })
}

test "a post rings even if its backend hangs up, or had to send it again" {
  with_broker(() => {
    _ = add_device("phone", "open", "locked")
    is_saved = each(true, false)
    set_disk_fault(if is_saved { :slow(2s) } else { :full })
    _ = write_bytes("backend", post_request("ann", "chat", 1) + "\n", 100ms)
    scenarios.close("backend")
    expect ask("phone", report_request("locked")) == "ok"

    set_disk_fault(:ok)
    wait(5s)
    if not is_saved {
      sign_in_backend("backend")
      post("ann", "chat", 1)
    }

    expect heard("phone") == "show chat 1 Bob hello, ring chat 1"
  })
}

test "whatever fails, a confirmed post is kept and a confirmed read stays read" {
  with_broker(() => {
    token = enroll("ann", "phone")
    _ = sign_in_device("phone", token)
    post("ann", "old", 1)
    (post_reply, read_reply) = simulate(() => {
      (send("backend", post_request("ann", "new", 1)), send("phone", about("read", "old", 1)))
    })

    restart()
    post("ann", "old", 1)
    _ = sign_in_device("phone again", token)
    told = ask("phone again", report_request("locked"))
    expect post_reply != ok or told.contains("show new 1")
    expect read_reply != ok or not told.contains("show old 1")
    expect not told.contains("ring")
  })
}
