// Which device rings for one message, and what keeps it quiet.
import json
import server/scenarios { wait, write_bytes }
import ./helpers {
  Watch, about, add_device, add_household, ask, enroll, expect_shown_and_rung, heard,
  keep_reporting, now_ms, ok, post, report_request, revoke, ring_phone, send, sign_in_device,
  with_broker,
}

with scenarios

test "if nobody responds, the ring moves on, and stops when every device has had it" {
  with_broker(() => {
    _ = ring_phone()
    wait(9s)
    expect heard("phone") == "" and heard("laptop") == ""
    wait(500ms)
    expect heard("phone") == "hush chat 1" and heard("laptop") == ""
    wait(1s)
    expect write_bytes("laptop", "", 100ms).bytes()
      == `{"type":"ring","conversation":"chat","number":1,"for_ms":10000}` + "\n"

    wait(30s)
    expect heard("phone") == "" and heard("laptop") == "hush chat 1"
  })
}

test "nothing rings for a conversation that's being viewed, though another does" {
  with_broker(() => {
    _ = add_device("phone", "open", "unlocked")
    _ = add_device("laptop", "open", "locked")
    expect send("laptop", report_request("unlocked", 60, viewing: "chat")) == ok
    post("ann", "chat", 1)
    post("ann", "work", 1)
    wait(30s)
    shown = "show chat 1 Bob hello, show work 1 Bob hello"
    for device in ["phone", "laptop"] {
      expect heard(device) == "{shown}, ring work 1, hush work 1"
    }
  })
}

test "opening the conversation on one device hushes another" {
  with_broker(() => {
    _ = ring_phone()
    expect ask("laptop", report_request("unlocked", viewing: "chat")) == "ok"
    expect heard("phone") == "hush chat 1"

    expect ask("laptop", report_request("unlocked")) == "ok"
    wait(30s)
    expect heard("phone") == "" and heard("laptop") == ""
  })
}

test "dismissing a ring on any device ends it, and leaves the message unread" {
  with_broker(() => {
    _ = ring_phone()
    expect ask("laptop", about("dismiss", "chat", 1)) == "ok"
    post("ann", "chat", 1)
    wait(30s)
    expect heard("phone") == "hush chat 1" and heard("laptop") == ""
  })
}

test "a viewer that has disconnected no longer keeps the others quiet" {
  with_broker(() => {
    for device in ["phone", "laptop"] { _ = add_device(device, "open", "locked") }
    expect send("laptop", report_request("unlocked", viewing: "chat")) == ok
    scenarios.close("laptop")
    wait(1s)
    post("ann", "chat", 1)
    expect heard("phone") == "show chat 1 Bob hello, ring chat 1"
  })
}

test "a device that drops out may still be ringing, so the next waits for its turn to end" {
  with_broker(() => {
    _ = ring_phone()
    scenarios.close("phone")
    wait(9s)
    expect heard("laptop") == ""
    wait(2s)
    expect heard("laptop") == "ring chat 1"
  })
}

test "a device that reconnects in its turn rings for just the rest of it" {
  with_broker(() => {
    token = ring_phone()
    scenarios.close("phone")
    wait(5s)
    _ = sign_in_device("phone", token)
    [_, _, ring] = send("phone", report_request("locked")).lines() else panic("no ring")
    expect 4000 < json.parse(ring).at("for_ms").int() < 5000
  })
}

test "a new handset doesn't ring in the turn of the old one that had its name" {
  with_broker(() => {
    _ = add_household()
    began = now_ms()
    post("ann", "lunch", 1)
    expect_shown_and_rung("lunch 1")

    keep_reporting(began, 2s)
    if each(false, true) { revoke("ann", "phone") }
    _ = sign_in_device("new phone", enroll("ann", "phone"))
    expect ask("new phone", report_request("locked")) == "ok, show lunch 1 Bob hello"
    expect heard("phone") == "error revoked"

    for (time, told) in [(10.8s, ""), (11s, "ring lunch 1"), (20.8s, ""), (21s, "hush lunch 1")] {
      keep_reporting(began, time)
      expect heard("laptop") == told
    }

    wait(30s)
    expect heard("new phone") == "" and heard("laptop") == ""
    post("ann", "work", 1)
    expect heard("new phone") == "show work 1 Bob hello, ring work 1"
  })
}

test "a device that has stopped reading doesn't keep the ring from the next" {
  with_broker(() => {
    _ = add_device("laptop", "discreet", "locked", idle_seconds: 60)
    _ = add_device("stuck", "open", "unlocked")
    for number in 1..=30 { post("ann", "chat", number, "x".repeat(4096)) }
    wait(12s)
    told = heard("laptop")
    expect told.count("ring") == 1 and told.ends_with("ring chat 30")
  })
}

test "a message rings on a device that connects a few minutes later, but no later than that" {
  with_broker(() => {
    (delay, ring) = each((4m, ", ring chat 1"), (6m, ""))
    token = enroll("ann", "phone")
    post("ann", "chat", 1)
    wait(delay)
    _ = sign_in_device("phone", token)
    expect ask("phone", report_request("locked")) == "ok, show chat 1 Bob hello{ring}"
  })
}

// ## A desktop that's left open

// Connects a desktop that has "lunch" on display and a phone that's in use, and returns a watch on
// them. It makes no reports of its own in its first minute.
fn watch_desktop_and_phone(idle_seconds: Int) -> Watch {
  _ = add_device("desktop", "open", "unlocked")
  expect send("desktop", report_request("unlocked", idle_seconds, viewing: "lunch")) == ok
  _ = add_device("phone", "open", "unlocked")
  Watch { began_ms: now_ms(), devices: ["desktop", "phone"], reported_ms: 60_000 }
}

test "a desktop that has been left alone silences nothing, until it's touched" {
  with_broker(() => {
    var watch = watch_desktop_and_phone(idle_seconds: 28_800)
    watch.post(0, "lunch", 1)
    for (second, idle_seconds) in [(5, 28_805), (13, 0)] {
      watch.until(second)
      watch.send("desktop", report_request("unlocked", idle_seconds, viewing: "lunch"))
    }

    watch.post(14, "lunch", 2)
    watch.until(40)
    expect watch.rings == ["phone: lunch 1 from 0 to 10", "desktop: lunch 1 from 11 to 13"]
    for device in watch.devices {
      expect watch.told[device] == ["show lunch 1 Bob hello at 0", "show lunch 2 Bob hello at 14"]
    }
  })
}

test "viewing runs out between reports, but a message that arrived in it never rings" {
  with_broker(() => {
    var watch = watch_desktop_and_phone(idle_seconds: 110)
    watch.post(9, "lunch", 1)
    watch.post(10, "lunch", 2)
    watch.until(40)
    expect watch.rings == ["phone: lunch 2 from 10 to 20", "desktop: lunch 2 from 21 to 31"]
  })
}
