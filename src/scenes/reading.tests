// Posting messages, and reading them.
import json
import sim
import server/scenarios { start, wait, write_bytes }
import ./helpers {
  about, add_device, add_household, ask, enroll, expect_no_notices, expect_shown_and_rung, heard,
  household, keep_reporting, now_ms, ok, post, post_request, refusal, report_request, restart, send,
  sign_in_device, summarize, use_up_waits, with_broker,
}

with scenarios

test "with no room to wait, a device can read only what was posted to its own person" {
  with_broker(() => {
    _ = sign_in_device("phone", enroll("ann", "phone"))
    use_up_waits("phone")
    post("bob", "chat", 1)
    expect send("phone", about("read", "chat", 1)) == refusal("not_posted")

    post("ann", "chat", 1)
    expect send("phone", about("read", "chat", 1)) == ok
  })
}

test "reading a message anywhere clears it everywhere" {
  with_broker(() => {
    _ = add_household()
    post("ann", "chat", 1)
    post("bob", "chat", 2)
    expect heard("phone") == "show chat 1 Bob hello, ring chat 1"
    expect heard("laptop") == "show chat 1 Bob hello"

    expect ask("laptop", about("read", "chat", 1)) == "ok, clear chat 1"
    expect heard("phone") == "clear chat 1, hush chat 1"

    post("ann", "chat", 1)
    wait(30s)
    expect heard("phone") == "" and heard("laptop") == ""
  })
}

test "a device that was away gets what's still unread, even after a power failure" {
  with_broker(() => {
    token = enroll("ann", "tablet")
    for number in 1..=40 { post("ann", "chat", number) }
    _ = sign_in_device("phone", enroll("ann", "phone"))
    expect ask("phone", about("read", "chat", 2)) == "ok"

    restart()
    post("ann", "chat", 2)
    expect summarize(sign_in_device("tablet", token)) == "welcome"
    expected = List.filled_by(38, i => "show chat {i + 3} Bob hello").join(", ")
    expect ask("tablet", report_request("locked")) == "ok, {expected}"
  })
}

test "a repeated post changes no copy, and nothing rings after a restart" {
  with_broker(() => {
    token = add_device("phone", "private", "locked")
    began = now_ms()
    post("ann", "lunch", 1, "Noon?")
    locked = write_bytes("phone", "", 100ms).bytes().utf8_lossy()
    expect summarize(locked) == "show lunch 1 Bob, ring lunch 1"

    wait(Duration.from_ms(began + 2000 - now_ms()))
    expect send("backend", post_request("ann", "lunch", 1, "One?", sender: "Eve")) == ok
    unlocked = send("phone", report_request("unlocked"))

    scenarios.kill()
    start([])
    _ = sign_in_device("phone again", token)
    restarted = send("phone again", report_request("unlocked"))
    for lines in [unlocked, restarted] {
      expect summarize(lines) == "ok, show lunch 1 Bob Noon?"
      expect json.parse(lines.lines()[1]).at("posted_at").text()
        == json.parse(locked.lines()[0]).at("posted_at").text()
    }

    wait(30s)
    expect heard("phone again") == ""
  })
}

// ## Reads that come before their posts

test "a message that's read before it's posted never shows or rings, but the next one does" {
  with_broker(() => {
    _ = add_household()
    expect ask("laptop", about("read", "lunch", 3)) == "ok"
    for number in 1..=3 { post("ann", "lunch", number) }
    expect_no_notices()

    post("ann", "lunch", 4)
    expect_shown_and_rung("lunch 4")
  })
}

test "a wrong number clears what's unread for good, and hides new posts for just five minutes" {
  sim.set_max_delay(0ms)  // The last post comes exactly five minutes after the read.
  with_broker(() => {
    _ = add_household()
    post("ann", "lunch", 1)
    expect_shown_and_rung("lunch 1")
    post("ann", "lunch", 2)
    for device in ["phone", "laptop"] { expect heard(device) == "show lunch 2 Bob hello" }

    began = now_ms()
    expect ask("laptop", about("read", "lunch", 900)) == "ok, clear lunch 1, clear lunch 2"
    expect heard("phone") == "clear lunch 1, clear lunch 2, hush lunch 1"
    keep_reporting(began, 4m)
    expect ask("laptop", about("read", "lunch", 900)) == "ok"

    keep_reporting(began, 299s)
    post("ann", "lunch", 3)
    expect_no_notices()
    keep_reporting(began, 5m)
    post("ann", "lunch", 4)
    expect_shown_and_rung("lunch 4")

    for number in 1..=3 { post("ann", "lunch", number) }
    expect_no_notices()
  })
}

test "an early read lasts for good once a higher number is posted" {
  with_broker(() => {
    _ = add_household()
    began = now_ms()
    expect ask("laptop", about("read", "lunch", 7)) == "ok"
    expect ask("phone", about("read", "lunch", 5)) == "ok"
    keep_reporting(began, 1m)
    post("ann", "lunch", 8)
    expect_shown_and_rung("lunch 8")
    expect ask("phone", about("dismiss", "lunch", 8)) == "ok, hush lunch 8"
    expect send("laptop", report_request("locked", 60)) == ok

    keep_reporting(began, 10m)
    for number in 6..=7 { post("ann", "lunch", number) }
    expect_no_notices()
  })
}

test "a higher early read waits afresh, across a restart, and only for its own person" {
  with_broker(() => {
    tokens = add_household()
    began = now_ms()
    expect ask("laptop", about("read", "lunch", 1)) == "ok"
    keep_reporting(began, 4m)
    expect ask("laptop", about("read", "lunch", 2)) == "ok"

    restart()
    for rank, token in tokens {
      scenarios.close(household[rank])
      _ = sign_in_device(household[rank], token)
    }

    keep_reporting(began, 8m)
    _ = add_household(["discreet"], "bob")
    for (number, told) in [(1, "show lunch 1, ring lunch 1"), (2, "show lunch 2")] {
      for person in ["ann", "bob"] { post(person, "lunch", number) }
      expect_no_notices()
      expect heard("bob's phone") == told
    }
  })
}

test "a person may have reads waiting in 100 conversations" {
  with_broker(() => {
    _ = add_household()
    use_up_waits("laptop")
    expect ask("laptop", about("read", "c101", 1)) == "error not_posted"
    expect ask("laptop", about("read", "c1", 2)) == "ok"

    post("ann", "c2", 1)
    expect_no_notices()
    expect ask("laptop", about("read", "c101", 1)) == "ok"
  })
}

test "a post that has already been read displaces nothing from a full inbox" {
  set_time_limit(120s)
  with_broker(() => {
    for number in 1..=500 { post("ann", "group", number) }
    restart()  // This ends the rings.
    for device in ["phone", "laptop"] {
      _ = sign_in_device(device, enroll("ann", device, "discreet"))
      expect ask(device, report_request("locked")).count("show group") == 500
    }

    expect ask("laptop", about("read", "lunch", 1)) == "ok"
    post("ann", "lunch", 1)
    expect_no_notices()
    expect ask("phone", report_request("unlocked")).count("show group") == 500
  })
}

test "whatever fails, a confirmed early read waits out its five minutes, and no more" {
  with_broker(() => {
    token = enroll("ann", "phone")
    _ = sign_in_device("phone", token)
    reply = simulate(() => send("phone", about("read", "lunch", 900)))

    restart()
    scenarios.move_clock(3m)
    post("ann", "lunch", 1)
    restart()
    scenarios.move_clock(2m)
    for number in 1..=2 { post("ann", "lunch", number) }
    _ = sign_in_device("phone again", token)
    told = ask("phone again", report_request("locked"))
    expect reply != ok or not told.contains("lunch 1")
    expect told.contains("show lunch 2") and told.contains("ring lunch 2")
  })
}
