// Replacing a device's connection, refusing a new one and dropping a silent one.
import runtime
import tasks
import server/scenarios { set_disk_fault, wait, write_bytes }
import ./helpers {
  about, add_device, add_household, ask, enroll, heard, mute_request, ok, post, post_request,
  refusal, report_request, request, revoke, send, sign_in_backend, sign_in_device, summarize,
  use_up_waits, with_broker,
}

with scenarios

test "a device's new connection replaces its old one, and starts with no screen" {
  with_broker(() => {
    token = add_device("phone", "private", "unlocked")
    _ = sign_in_device("phone again", token)
    expect heard("phone") == "error replaced"

    post("ann", "chat", 1)
    expect heard("phone again") == ""
    expect ask("phone again", report_request("locked")) == "ok, show chat 1 Bob, ring chat 1"
  })
}

test "when memory is short, newcomers are refused, and those who are connected carry on" {
  with_broker(() => {
    phone = add_household()[0]
    tablet = enroll("ann", "tablet")
    runtime.simulate_memory_shortage(true)
    (newcomer, replacement, posted) = simulate(
      only: [],
      () => tasks.all(
        () => sign_in_device("tablet", tablet),
        () => sign_in_device("phone again", phone),
        () => send("backend", post_request("ann", "chat", 1)),
      ),
    )

    expect newcomer == refusal("unavailable") and posted == refusal("unavailable")
    expect summarize(replacement) == "welcome" and heard("phone") == "error replaced"
    expect ask("laptop", report_request("locked")) == "ok"
    expect summarize(sign_in_device("phone once more", phone)) == "welcome"
    sign_in_backend("other backend")

    runtime.simulate_memory_shortage(false)
    expect summarize(sign_in_device("tablet again", tablet)) == "welcome"
  })
}

test "a replaced connection's report no longer keeps the others quiet, or wins a turn" {
  with_broker(() => {
    _ = add_device("laptop", "open", "locked", idle_seconds: 60)
    token = add_device("phone", "open", "unlocked")
    expect send("phone", report_request("unlocked", viewing: each("chat", "work"))) == ok
    _ = sign_in_device("phone again", token)

    post("ann", "chat", 1)
    expect heard("laptop") == "show chat 1 Bob hello, ring chat 1"
  })
}

test "a setting that's saved while its device reconnects applies to the new connection" {
  with_broker(() => {
    token = add_device("phone", "open", "locked")
    post("ann", "chat", 1)
    _ = ask("phone", about("dismiss", "chat", 1))

    set_disk_fault(:slow(2s))
    _ = write_bytes("phone", request("set_privacy", [("privacy", "private")]) + "\n", 100ms)
    _ = sign_in_device("phone again", token)
    expect ask("phone again", report_request("locked")) == "ok, show chat 1 Bob hello"
    wait(10s)
    expect heard("phone again") == "show chat 1 Bob"
  })
}

test "a late request on a replaced connection can't undo what the new one has said" {
  with_broker(() => {
    token = add_device("phone", "private", "locked")
    post("ann", "chat", 1)
    _ = heard("phone")

    // The late request waits behind a slow one, while the device reconnects.
    set_disk_fault(:slow(2s))
    late = each(
      request("set_privacy", [("privacy", "open")]),
      report_request("unlocked", viewing: "work"),
      mute_request("work", 60),
    )
    _ = write_bytes("phone", "{about("read", "chat", 1)}\n{late}\n", 100ms)
    _ = sign_in_device("phone again", token)
    _ = send("phone again", report_request("locked"))
    wait(10s)
    expect heard("phone") == "ok, error replaced"

    set_disk_fault(:ok)
    _ = heard("phone again")
    post("ann", "work", 1)
    expect heard("phone again") == "show work 1 Bob, ring work 1"
  })
}

test "a replaced connection can't stay open by sending reads" {
  with_broker(() => {
    token = add_device("phone", "open", "locked")
    for number in 1..=20 { post("ann", "chat", number) }
    _ = heard("phone")

    set_disk_fault(:slow(2s))
    reads = List.filled_by(20, i => about("read", "chat", i + 1) + "\n")
    _ = write_bytes("phone", reads.join(""), 100ms)
    _ = sign_in_device("phone again", token)
    wait(10s)
    expect heard("phone") == "ok, error replaced"
  })
}

test "a device is disconnected after a minute's silence" {
  with_broker(() => {
    _ = add_device("phone", "private", "unlocked")
    for _ in 0..2 {
      wait(55s)
      expect ask("phone", report_request("unlocked")) == "ok"
    }

    wait(61s)
    post("ann", "chat", 1)
    expect heard("phone") == "error silent"
  })
}

test "any request keeps a device's last report in force" {
  with_broker(() => {
    _ = add_device("phone", "open", "locked")
    use_up_waits("phone")
    wait(55s)
    expect send("phone", about("read", "chat", 1)) == refusal("not_posted")
    wait(55s)
    post("ann", "chat", 1)
    expect heard("phone") == "show chat 1 Bob hello, ring chat 1"
  })
}

// Has the laptop view a conversation, and then sends it so much that the broker waits to write.
fn jam_viewer(after: Duration) {
  _ = add_device("laptop", "open", "unlocked")
  expect send("laptop", report_request("unlocked", viewing: "chat")) == ok
  wait(after)
  _ = add_device("phone", "discreet", "locked")
  for number in 1..=30 { post("ann", "chat", number, "x".repeat(4096)) }
  expect not heard("phone").contains("ring")
}

test "a revoked device can't keep the others quiet by not reading" {
  with_broker(() => {
    jam_viewer(after: 0s)
    if each(true, false) { revoke("ann", "laptop") } else { _ = enroll("ann", "laptop") }
    post("ann", "chat", 31)
    expect heard("phone") == "show chat 31, ring chat 31"
  })
}

test "a silent device that isn't reading keeps the others quiet for just its minute" {
  with_broker(() => {
    jam_viewer(after: 50s)
    wait(5s)
    post("ann", "chat", 31)
    expect heard("phone") == "show chat 31"
    wait(2s)
    post("ann", "chat", 32)
    expect heard("phone") == "show chat 32, ring chat 32"
  })
}

test "half of a request doesn't hold up notices, and an endless one is refused" {
  with_broker(() => {
    _ = add_device("phone", "open", "locked")
    line = report_request("off")
    _ = write_bytes("phone", line[..9], 100ms)
    post("ann", "chat", 1)
    expect heard("phone") == "show chat 1 Bob hello, ring chat 1"
    expect ask("phone", line[9..]) == "ok"

    expect write_bytes("phone", "x".repeat(40_000), 1s).contains("too long")
  })
}
