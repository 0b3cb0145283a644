// These tests run the real main on a simulated network, disk and clock.
import runtime
import tasks
import server/scenarios { set_disk_fault, wait, write_bytes }
import ./scenes/helpers {
  about, add_device, add_household, ask, enroll, heard, household, is_ringing, mute_request, ok,
  post, post_request, race_with_post, refusal, report_request, request, restart, revoke, send,
  sign_in_backend, sign_in_device, summarize, use_up_waits, with_broker,
}

with scenarios

// ## Connections

test "a device's new connection replaces its old one, and starts with no screen" {
  with_broker(() => {
    token = add_device("phone", "private", "unlocked")
    _ = sign_in_device("phone again", token)
    expect heard("phone") == "error replaced"

    post("ann", "chat", 1)
    expect heard("phone again") == ""
    expect ask("phone again", report_request("locked")) == "ok, show chat 1 Bob, ring chat 1"
  })
}

test "when memory is short, newcomers are refused, and those who are connected carry on" {
  with_broker(() => {
    phone = add_household()[0]
    tablet = enroll("ann", "tablet")
    runtime.simulate_memory_shortage(true)
    (newcomer, replacement, posted) = simulate(
      only: [],
      () => tasks.all(
        () => sign_in_device("tablet", tablet),
        () => sign_in_device("phone again", phone),
        () => send("backend", post_request("ann", "chat", 1)),
      ),
    )

    expect newcomer == refusal("unavailable") and posted == refusal("unavailable")
    expect summarize(replacement) == "welcome" and heard("phone") == "error replaced"
    expect ask("laptop", report_request("locked")) == "ok"
    expect summarize(sign_in_device("phone once more", phone)) == "welcome"
    sign_in_backend("other backend")

    runtime.simulate_memory_shortage(false)
    expect summarize(sign_in_device("tablet again", tablet)) == "welcome"
  })
}

test "a replaced connection's report no longer keeps the others quiet, or wins a turn" {
  with_broker(() => {
    _ = add_device("laptop", "open", "locked", idle_seconds: 60)
    token = add_device("phone", "open", "unlocked")
    expect send("phone", report_request("unlocked", viewing: each("chat", "work"))) == ok
    _ = sign_in_device("phone again", token)

    post("ann", "chat", 1)
    expect heard("laptop") == "show chat 1 Bob hello, ring chat 1"
  })
}

test "a setting that's saved while its device reconnects applies to the new connection" {
  with_broker(() => {
    token = add_device("phone", "open", "locked")
    post("ann", "chat", 1)
    _ = ask("phone", about("dismiss", "chat", 1))

    set_disk_fault(:slow(2s))
    _ = write_bytes("phone", request("set_privacy", [("privacy", "private")]) + "\n", 100ms)
    _ = sign_in_device("phone again", token)
    expect ask("phone again", report_request("locked")) == "ok, show chat 1 Bob hello"
    wait(10s)
    expect heard("phone again") == "show chat 1 Bob"
  })
}

test "a late request on a replaced connection can't undo what the new one has said" {
  with_broker(() => {
    token = add_device("phone", "private", "locked")
    post("ann", "chat", 1)
    _ = heard("phone")

    // The late request waits behind a slow one, while the device reconnects.
    set_disk_fault(:slow(2s))
    late = each(
      request("set_privacy", [("privacy", "open")]),
      report_request("unlocked", viewing: "work"),
      mute_request("work", 60),
    )
    _ = write_bytes("phone", "{about("read", "chat", 1)}\n{late}\n", 100ms)
    _ = sign_in_device("phone again", token)
    _ = send("phone again", report_request("locked"))
    wait(10s)
    expect heard("phone") == "ok, error replaced"

    set_disk_fault(:ok)
    _ = heard("phone again")
    post("ann", "work", 1)
    expect heard("phone again") == "show work 1 Bob, ring work 1"
  })
}

test "a replaced connection can't stay open by sending reads" {
  with_broker(() => {
    token = add_device("phone", "open", "locked")
    for number in 1..=20 { post("ann", "chat", number) }
    _ = heard("phone")

    set_disk_fault(:slow(2s))
    reads = List.filled_by(20, i => about("read", "chat", i + 1) + "\n")
    _ = write_bytes("phone", reads.join(""), 100ms)
    _ = sign_in_device("phone again", token)
    wait(10s)
    expect heard("phone") == "ok, error replaced"
  })
}

test "a device is disconnected after a minute's silence" {
  with_broker(() => {
    _ = add_device("phone", "private", "unlocked")
    for _ in 0..2 {
      wait(55s)
      expect ask("phone", report_request("unlocked")) == "ok"
    }

    wait(61s)
    post("ann", "chat", 1)
    expect heard("phone") == "error silent"
  })
}

test "any request keeps a device's last report in force" {
  with_broker(() => {
    _ = add_device("phone", "open", "locked")
    use_up_waits("phone")
    wait(55s)
    expect send("phone", about("read", "chat", 1)) == refusal("not_posted")
    wait(55s)
    post("ann", "chat", 1)
    expect heard("phone") == "show chat 1 Bob hello, ring chat 1"
  })
}

// Has the laptop view a conversation, and then sends it so much that the broker waits to write.
fn jam_viewer(after: Duration) {
  _ = add_device("laptop", "open", "unlocked")
  expect send("laptop", report_request("unlocked", viewing: "chat")) == ok
  wait(after)
  _ = add_device("phone", "discreet", "locked")
  for number in 1..=30 { post("ann", "chat", number, "x".repeat(4096)) }
  expect not heard("phone").contains("ring")
}

test "a revoked device can't keep the others quiet by not reading" {
  with_broker(() => {
    jam_viewer(after: 0s)
    if each(true, false) { revoke("ann", "laptop") } else { _ = enroll("ann", "laptop") }
    post("ann", "chat", 31)
    expect heard("phone") == "show chat 31, ring chat 31"
  })
}

test "a silent device that isn't reading keeps the others quiet for just its minute" {
  with_broker(() => {
    jam_viewer(after: 50s)
    wait(5s)
    post("ann", "chat", 31)
    expect heard("phone") == "show chat 31"
    wait(2s)
    post("ann", "chat", 32)
    expect heard("phone") == "show chat 32, ring chat 32"
  })
}

test "half of a request doesn't hold up notices, and an endless one is refused" {
  with_broker(() => {
    _ = add_device("phone", "open", "locked")
    line = report_request("off")
    _ = write_bytes("phone", line[..9], 100ms)
    post("ann", "chat", 1)
    expect heard("phone") == "show chat 1 Bob hello, ring chat 1"
    expect ask("phone", line[9..]) == "ok"

    expect write_bytes("phone", "x".repeat(40_000), 1s).contains("too long")
  })
}

test "a shutdown doesn't wait for connected devices" {
  with_broker(() => {
    _ = add_device("phone", "open", "locked")
    since = scenarios.checkpoint()
    scenarios.send_sigterm()
    expect since.exit_codes() == [0] and scenarios.checkpoint().at - since.at < 1000
    expect heard("phone") == "error unavailable"
  })
}

// ## Races and failures

test "when backends post one message at once, it's shown once and rings once" {
  with_broker(() => {
    _ = add_household(["open"; 3])
    for i in 0..3 { sign_in_backend("backend-{i}") }
    replies = simulate(only: [], () => {
      tasks.map_index(3, i => send("backend-{i}", post_request("ann", "chat", 1)))
    })

    expect replies.all(reply => reply == ok)
    shown = "show chat 1 Bob hello"
    expect household.map(device => heard(device)).sorted() == [shown, shown, "{shown}, ring chat 1"]
  })
}

test "when two reads and a repeated post race, the later read wins everywhere" {
  with_broker(() => {
    _ = add_household(["open"; 3])
    for number in 1..=3 { post("ann", "chat", number) }
    for device in household { _ = heard(device) }

    (laptop, tablet, _) = simulate(
      only: [],
      () => tasks.all(
        () => ask("laptop", about("read", "chat", 2)),
        () => ask("tablet", about("read", "chat", 1)),
        () => post("ann", "chat", 2),
      ),
    )

    for told in [heard("phone"), laptop + heard("laptop"), tablet + heard("tablet")] {
      expect told.count("clear chat 1") == 1 and told.count("clear chat 2") == 1
      expect not told.contains("show") and not told.contains("chat 3")
    }
  })
}

// Reading number 1 leaves that message unread. After `use_up_waits`, it's refused until the message
// has been saved, so the reply tells whether `line` is sure to have come after the post.
fn probe_then(line: Str) -> Text { "{about("read", "chat", 1)}\n{line}" }

test "when two reads race with the post, the message ends up read everywhere" {
  with_broker(() => {
    _ = add_household(["open"; 3])
    number = each(2, 3)
    (laptop, tablet, _) = simulate(
      only: [],
      () => tasks.all(
        () => ask("laptop", about("read", "chat", number)),
        () => ask("tablet", about("read", "chat", 1)),
        () => post("ann", "chat", 2),
      ),
    )

    for told in [heard("phone"), laptop + heard("laptop"), tablet + heard("tablet")] {
      expect told.count("show") == told.count("clear") and not is_ringing(told)
      expect not told.contains("error")
    }

    scenarios.move_clock(1h)
    for late in 1..=2 { post("ann", "chat", late) }
    wait(30s)
    for device in household { expect heard(device) == "" }
  })
}

test "a dismissal that comes just after its message is saved ends the ring" {
  with_broker(() => {
    _ = add_household()
    use_up_waits("laptop")
    reply = race_with_post(() => ask("laptop", probe_then(about("dismiss", "chat", 2))))
    phone = heard("phone")
    wait(30s)
    laptop = reply + heard("laptop")

    expect phone.count("show chat 2") == 1 and laptop.count("show chat 2") == 1
    expect reply.contains("not_posted") or not is_ringing(phone)
    expect laptop.contains("ring") == is_ringing(phone)
  })
}

test "a message that's saved just before its conversation is closed never rings" {
  with_broker(() => {
    _ = add_device("phone", "open", "unlocked")
    _ = add_device("laptop", "open", "locked")
    expect send("laptop", report_request("unlocked", viewing: "chat")) == ok
    use_up_waits("laptop")
    reply = race_with_post(() => ask("laptop", probe_then(report_request("locked"))))
    wait(30s)

    told = reply + heard("laptop") + heard("phone")
    expect told.count("show chat 2") == 2
    expect reply.contains("not_posted") or not told.contains("ring")
  })
}

// This needs no probe, so it's shorter than the two above, and is run in more orders.
test "a response that's queued just behind a post counts, whichever task runs first" {
  with_broker(() => {
    _ = add_household()
    (viewing, response) =
      each(("work", about("dismiss", "chat", 2)), ("chat", report_request("locked")))
    expect send("laptop", report_request("unlocked", 60, viewing)) == ok

    // The phone's save holds up the next two, which then end together.
    set_disk_fault(:slow(1s))
    for (connection, lines) in [
      ("phone", request("set_privacy", [("privacy", "private")])),
      ("backend", post_request("ann", "chat", 2)),
      ("laptop", "{about("read", "chat", 1)}\n{response}"),
    ] {
      _ = write_bytes(connection, "{lines}\n", 100ms)
    }

    simulate(only: [], () => wait(5s))
    told = heard("phone") + heard("laptop")
    expect told.count("show chat 2") == 2 and not is_ringing(told)
    expect viewing != "chat" or not told.contains("ring")
  })
}

test "when opening a conversation races with a post, nothing is left ringing" {
  with_broker(() => {
    _ = add_device("phone", "open", "unlocked")
    _ = add_device("laptop", "open", "locked")
    reply = race_with_post(() => ask("laptop", report_request("unlocked", 60, viewing: "chat")))
    phone = heard("phone")
    expect phone.count("show chat 2") == 1 and not is_ringing(phone)

    laptop = reply + ask("laptop", report_request("locked"))
    expect laptop.count("show chat 2") == 1 and not laptop.contains("ring")
    wait(30s)
    expect heard("phone") == "" and heard("laptop") == ""
  })
}

test "when a reconnection races with a post, each device has one turn, and they don't overlap" {
  with_broker(() => {
    token = add_household(["private", "private"])[0]
    if each(true, false) { scenarios.close("phone") }
    greeting = "{request("device", [("token", token)])}\n{report_request("locked")}"
    reply = race_with_post(() => ask("phone again", greeting))

    (phone, laptop) = (reply + heard("phone again"), heard("laptop"))
    expect phone.count("show chat 2") == 1 and laptop.count("show chat 2") == 1
    expect (phone + laptop).count("ring") == 1 and not (phone + laptop).contains("hello")

    (first, second) = if is_ringing(phone) {
      ("phone again", "laptop")
    } else {
      ("laptop", "phone again")
    }

    expect summarize(write_bytes(first, "", 15s).bytes().utf8_lossy()) == "hush chat 2"
    expect heard(second) == ""
    wait(30s)
    expect heard(first) == "" and heard(second) == "ring chat 2, hush chat 2"
  })
}

test "a post rings even if its backend hangs up, or had to send it again" {
  with_broker(() => {
    _ = add_device("phone", "open", "locked")
    is_saved = each(true, false)
    set_disk_fault(if is_saved { :slow(2s) } else { :full })
    _ = write_bytes("backend", post_request("ann", "chat", 1) + "\n", 100ms)
    scenarios.close("backend")
    expect ask("phone", report_request("locked")) == "ok"

    set_disk_fault(:ok)
    wait(5s)
    if not is_saved {
      sign_in_backend("backend")
      post("ann", "chat", 1)
    }

    expect heard("phone") == "show chat 1 Bob hello, ring chat 1"
  })
}

test "whatever fails, a confirmed post is kept and a confirmed read stays read" {
  with_broker(() => {
    token = enroll("ann", "phone")
    _ = sign_in_device("phone", token)
    post("ann", "old", 1)
    (post_reply, read_reply) = simulate(() => {
      (send("backend", post_request("ann", "new", 1)), send("phone", about("read", "old", 1)))
    })

    restart()
    post("ann", "old", 1)
    _ = sign_in_device("phone again", token)
    told = ask("phone again", report_request("locked"))
    expect post_reply != ok or told.contains("show new 1")
    expect read_reply != ok or not told.contains("show old 1")
    expect not told.contains("ring")
  })
}
