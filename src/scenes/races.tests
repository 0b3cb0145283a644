// Posts that race with other requests, or that meet a failure.
import tasks
import server/scenarios { set_disk_fault, wait, write_bytes }
import ./helpers {
  about, add_device, add_household, ask, enroll, heard, household, is_ringing, ok, post,
  post_request, race_with_post, report_request, request, restart, send, sign_in_backend,
  sign_in_device, summarize, use_up_waits, with_broker,
}

with scenarios

test "when backends post one message at once, it's shown once and rings once" {
  with_broker(() => {
    _ = add_household(["open"; 3])
    for i in 0..3 { sign_in_backend("backend-{i}") }
    replies = simulate(only: [], () => {
      tasks.map_index(3, i => send("backend-{i}", post_request("ann", "chat", 1)))
    })

    expect replies.all(reply => reply == ok)
    shown = "show chat 1 Bob hello"
    expect household.map(device => heard(device)).sorted() == [shown, shown, "{shown}, ring chat 1"]
  })
}

test "when two reads and a repeated post race, the later read wins everywhere" {
  with_broker(() => {
    _ = add_household(["open"; 3])
    for number in 1..=3 { post("ann", "chat", number) }
    for device in household { _ = heard(device) }

    (laptop, tablet, _) = simulate(
      only: [],
      () => tasks.all(
        () => ask("laptop", about("read", "chat", 2)),
        () => ask("tablet", about("read", "chat", 1)),
        () => post("ann", "chat", 2),
      ),
    )

    for told in [heard("phone"), laptop + heard("laptop"), tablet + heard("tablet")] {
      expect told.count("clear chat 1") == 1 and told.count("clear chat 2") == 1
      expect not told.contains("show") and not told.contains("chat 3")
    }
  })
}

// Reading number 1 leaves that message unread. After `use_up_waits`, it's refused until the message
// has been saved, so the reply tells whether `line` is sure to have come after the post.
fn probe_then(line: Str) -> Text { "{about("read", "chat", 1)}\n{line}" }

test "when two reads race with the post, the message ends up read everywhere" {
  with_broker(() => {
    _ = add_household(["open"; 3])
    number = each(2, 3)
    (laptop, tablet, _) = simulate(
      only: [],
      () => tasks.all(
        () => ask("laptop", about("read", "chat", number)),
        () => ask("tablet", about("read", "chat", 1)),
        () => post("ann", "chat", 2),
      ),
    )

    for told in [heard("phone"), laptop + heard("laptop"), tablet + heard("tablet")] {
      expect told.count("show") == told.count("clear") and not is_ringing(told)
      expect not told.contains("error")
    }

    scenarios.move_clock(1h)
    for late in 1..=2 { post("ann", "chat", late) }
    wait(30s)
    for device in household { expect heard(device) == "" }
  })
}

test "a dismissal that comes just after its message is saved ends the ring" {
  with_broker(() => {
    _ = add_household()
    use_up_waits("laptop")
    reply = race_with_post(() => ask("laptop", probe_then(about("dismiss", "chat", 2))))
    phone = heard("phone")
    wait(30s)
    laptop = reply + heard("laptop")

    expect phone.count("show chat 2") == 1 and laptop.count("show chat 2") == 1
    expect reply.contains("not_posted") or not is_ringing(phone)
    expect laptop.contains("ring") == is_ringing(phone)
  })
}

test "a message that's saved just before its conversation is closed never rings" {
  with_broker(() => {
    _ = add_device("phone", "open", "unlocked")
    _ = add_device("laptop", "open", "locked")
    expect send("laptop", report_request("unlocked", viewing: "chat")) == ok
    use_up_waits("laptop")
    reply = race_with_post(() => ask("laptop", probe_then(report_request("locked"))))
    wait(30s)

    told = reply + heard("laptop") + heard("phone")
    expect told.count("show chat 2") == 2
    expect reply.contains("not_posted") or not told.contains("ring")
  })
}

// This needs no probe, so it's shorter than the two above, and is run in more orders.
test "a response that's queued just behind a post counts, whichever task runs first" {
  with_broker(() => {
    _ = add_household()
    (viewing, response) =
      each(("work", about("dismiss", "chat", 2)), ("chat", report_request("locked")))
    expect send("laptop", report_request("unlocked", 60, viewing)) == ok

    // The phone's save holds up the next two, which then end together.
    set_disk_fault(:slow(1s))
    for (connection, lines) in [
      ("phone", request("set_privacy", [("privacy", "private")])),
      ("backend", post_request("ann", "chat", 2)),
      ("laptop", "{about("read", "chat", 1)}\n{response}"),
    ] {
      _ = write_bytes(connection, "{lines}\n", 100ms)
    }

    simulate(only: [], () => wait(5s))
    told = heard("phone") + heard("laptop")
    expect told.count("show chat 2") == 2 and not is_ringing(told)
    expect viewing != "chat" or not told.contains("ring")
  })
}

test "when opening a conversation races with a post, nothing is left ringing" {
  with_broker(() => {
    _ = add_device("phone", "open", "unlocked")
    _ = add_device("laptop", "open", "locked")
    reply = race_with_post(() => ask("laptop", report_request("unlocked", 60, viewing: "chat")))
    phone = heard("phone")
    expect phone.count("show chat 2") == 1 and not is_ringing(phone)

    laptop = reply + ask("laptop", report_request("locked"))
    expect laptop.count("show chat 2") == 1 and not laptop.contains("ring")
    wait(30s)
    expect heard("phone") == "" and heard("laptop") == ""
  })
}

test "when a reconnection races with a post, each device has one turn, and they don't overlap" {
  with_broker(() => {
    token = add_household(["private", "private"])[0]
    if each(true, false) { scenarios.close("phone") }
    greeting = "{request("device", [("token", token)])}\n{report_request("locked")}"
    reply = race_with_post(() => ask("phone again", greeting))

    (phone, laptop) = (reply + heard("phone again"), heard("laptop"))
    expect phone.count("show chat 2") == 1 and laptop.count("show chat 2") == 1
    expect (phone + laptop).count("ring") == 1 and not (phone + laptop).contains("hello")

    (first, second) = if is_ringing(phone) {
      ("phone again", "laptop")
    } else {
      ("laptop", "phone again")
    }

    expect summarize(write_bytes(first, "", 15s).bytes().utf8_lossy()) == "hush chat 2"
    expect heard(second) == ""
    wait(30s)
    expect heard(first) == "" and heard(second) == "ring chat 2, hush chat 2"
  })
}

test "a post rings even if its backend hangs up, or had to send it again" {
  with_broker(() => {
    _ = add_device("phone", "open", "locked")
    is_saved = each(true, false)
    set_disk_fault(if is_saved { :slow(2s) } else { :full })
    _ = write_bytes("backend", post_request("ann", "chat", 1) + "\n", 100ms)
    scenarios.close("backend")
    expect ask("phone", report_request("locked")) == "ok"

    set_disk_fault(:ok)
    wait(5s)
    if not is_saved {
      sign_in_backend("backend")
      post("ann", "chat", 1)
    }

    expect heard("phone") == "show chat 1 Bob hello, ring chat 1"
  })
}

test "whatever fails, a confirmed post is kept and a confirmed read stays read" {
  with_broker(() => {
    token = enroll("ann", "phone")
    _ = sign_in_device("phone", token)
    post("ann", "old", 1)
    (post_reply, read_reply) = simulate(() => {
      (send("backend", post_request("ann", "new", 1)), send("phone", about("read", "old", 1)))
    })

    restart()
    post("ann", "old", 1)
    _ = sign_in_device("phone again", token)
    told = ask("phone again", report_request("locked"))
    expect post_reply != ok or told.contains("show new 1")
    expect read_reply != ok or not told.contains("show old 1")
    expect not told.contains("ring")
  })
}
