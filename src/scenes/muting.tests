// Muting conversations, and listing the mutes.
import sim
import tasks
import server/scenarios { set_disk_fault, start, wait, write_bytes }
import ./helpers {
  Watch, add_device, add_household, ask, enroll, expect_no_notices, expect_shown_and_rung, heard,
  household, is_ringing, keep_reporting, list_mutes, mute_request, mutes_reply, now_ms, ok, post,
  post_request, race_with_post, refusal, restart, ring_phone, send, sign_in_backend, sign_in_device,
  summarize, with_broker,
}

with scenarios

test "a mute hushes a call, outlasts a restart, and keeps only its own person's messages quiet" {
  sim.set_max_delay(0ms)  // The last post comes just as the mute runs out.
  with_broker(() => {
    var watch = Watch()
    watch.post(0, "lunch", 1)
    watch.until(2)
    expect send("laptop", mute_request("lunch", 600)) == ok
    watch.until(100)

    scenarios.kill()
    start([])
    for connection in ["backend", "phone", "laptop", "tablet"] { scenarios.close(connection) }
    sign_in_backend("backend")
    watch.devices.clear()
    for rank, device in household { watch.connect(device, watch.tokens[rank]) }
    watch.until(302)
    expect send("tablet", list_mutes) == mutes_reply([("lunch", 300)])

    watch.until(600)
    _ = add_household(["discreet"], "bob")
    watch.post(601, "lunch", 2)
    post("bob", "lunch", 2)
    expect heard("bob's phone") == "show lunch 2, ring lunch 2"
    watch.post(602, "lunch", 3)
    watch.until(613)

    expect send("tablet", list_mutes) == mutes_reply([])
    expect watch.rings == ["phone: lunch 1 from 0 to 2", "phone: lunch 3 from 602 to 612"]
    for device in household {
      expect watch.told[device].last_items(2) == ["show lunch 2 at 601", "show lunch 3 at 602"]
    }
  })
}

test "unmuting, a refused mute and a mute of another conversation all leave a call alone" {
  with_broker(() => {
    _ = add_household()
    _ = send("laptop", List.filled_by(100, i => mute_request("c{i}", 600)).join("\n"))
    post("ann", "lunch", 1)
    expect_shown_and_rung("lunch 1")

    (conversation, seconds, reply) =
      each(("lunch", 0, ok), ("lunch", 60, refusal("too_many_mutes")), ("c1", 60, ok))
    expect send("laptop", mute_request(conversation, seconds)) == reply
    expect_no_notices()
    wait(11s)
    expect heard("laptop") == "ring lunch 1"
  })
}

test "a mute ends a call even if it has run out by the time that it's saved" {
  with_broker(() => {
    _ = ring_phone()
    set_disk_fault(:slow(2s))
    expect send("laptop", mute_request("chat", 1)) == ok
    expect heard("phone") == "hush chat 1"
    wait(30s)
    expect_no_notices()
  })
}

test "when a mute races with a post, the message is shown and nothing is left ringing" {
  with_broker(() => {
    _ = add_household()
    reply = race_with_post(() => ask("laptop", mute_request("chat", 600)))
    (phone, laptop) = (heard("phone"), reply + heard("laptop"))
    expect phone.count("show chat 2") == 1 and not is_ringing(phone)
    expect laptop.count("show chat 2") == 1 and not laptop.contains("ring")

    expect send("phone", mute_request("chat", 0)) == ok
    wait(30s)
    expect_no_notices()
  })
}

test "a post and an unmute that are saved together take effect in order" {
  with_broker(() => {
    _ = add_household()
    expect send("laptop", mute_request("chat", 600)) == ok
    posting = ("backend", post_request("ann", "chat", 1))
    unmuting = ("laptop", mute_request("chat", 0))
    (first, second, rings) = each((posting, unmuting, 0), (unmuting, posting, 1))

    // The phone's save holds up the next two, which then end together.
    set_disk_fault(:slow(1s))
    for (connection, line) in [("phone", mute_request("work", 600)), first, second] {
      _ = write_bytes(connection, "{line}\n", 100ms)
    }

    simulate(only: [], () => wait(5s))
    told = heard("phone") + heard("laptop")
    expect told.count("show chat 1") == 2 and told.count("ring") == rings
  })
}

test "a person may have 100 mutes in force" {
  with_broker(() => {
    _ = add_household()
    requests = List.filled_by(101, i => mute_request("c{i + 1}", 60))
      + [("c101", 0), ("c1", 120), ("c2", 0), ("c101", 60)].map(
        ((id, seconds)) => mute_request(id, seconds)
      )
    replies = List.filled(100, "ok") + ["error too_many_mutes", "ok", "ok", "ok", "ok"]
    expect ask("laptop", requests.join("\n")) == replies.join(", ")

    keep_reporting(now_ms(), 60s)
    expect send("laptop", list_mutes) == mutes_reply([("c1", 60)])
    expect ask("laptop", mute_request("c1", 31_536_001)) == "error bad_request"
  })
}

test "a mute takes a whole number of seconds up to a year, and a list takes nothing" {
  with_broker(() => {
    _ = add_device("phone", "open", "locked")
    expect send("phone", mute_request("lunch", 31_536_000)) == ok
    expect send("phone", list_mutes)
      == `{"type":"mutes","mutes":[{"conversation":"lunch","seconds":31536000}]}`

    line = each(
      mute_request("lunch", -1),
      mute_request("my lunch", 60),
      `{"type":"mute","conversation":"lunch","seconds":1.5}`,
      `{"type":"mute","conversation":"lunch","seconds":"60"}`,
      `{"type":"mute","conversation":"lunch"}`,
      `{"type":"list_mutes","person":"bob"}`,
    )
    reply = write_bytes("phone", "{line}\n", 1s)
    expect summarize(reply.bytes().utf8_lossy()) == "error bad_request" and reply.is_closed()
  })
}

test "when two devices race for the last mute, just one gets it" {
  with_broker(() => {
    _ = add_household()
    _ = send("phone", List.filled_by(99, i => mute_request("c{i}", 600)).join("\n"))
    replies = simulate(only: [], () => {
      tasks.map(["phone", "laptop"], device => ask(device, mute_request(device, 600)))
    })

    expect replies.sorted() == ["error too_many_mutes", "ok"]
    expect send("phone", list_mutes).count("conversation") == 100
  })
}

test "whatever fails, a confirmed mute is kept, and only for its own person" {
  with_broker(() => {
    _ = sign_in_device("phone", enroll("ann", "phone"))
    reply = simulate(() => send("phone", mute_request("lunch", 3600)))

    restart()
    for person in ["ann", "anna"] { _ = sign_in_device(person, enroll(person, "laptop")) }
    expect reply != ok or send("ann", list_mutes).contains("lunch")
    expect send("anna", list_mutes) == mutes_reply([])
  })
}
