// Enrolling, signing in and revoking, and refusing what's malformed.
import json
import server/scenarios { set_disk_fault, wait, write_bytes }
import ./helpers {
  about, ask, backend_token, enroll, enroll_request, heard, list_mutes, mute_request, mutes_reply,
  ok, post, post_request, refusal, report_request, request, restart, revoke, send, set_privacy,
  sign_in_device, summarize, with_broker,
}

with scenarios

test "nothing is done for a backend with a wrong token, or with none" {
  with_broker(() => {
    sign_in = request("backend", [("token", "a guess")])
    reply = write_bytes("guesser", "{sign_in}\n{enroll_request("ann", "spy", "open")}\n", 1s)
    expect reply.bytes() == "{refusal("bad_token")}\n" and reply.is_closed()

    expect send("stranger", enroll_request("ann", "spy", "open")).contains("bad_request")
  })
}

test "a stranger has ten seconds to sign in, however it spaces its bytes" {
  with_broker(() => {
    (pause, is_in_time) = each((4500ms, true), (5500ms, false))
    _ = write_bytes("stranger", each("", " "), 100ms)
    wait(pause)
    _ = write_bytes("stranger", " ", 100ms)
    wait(pause)
    expect write_bytes("stranger", "", 100ms).is_closed() == not is_in_time
  })
}

test "a malformed request says what's wrong, and ends the connection" {
  with_broker(() => {
    line = each(
      "hello",
      enroll_request("ann", "my phone", "open"),
      enroll_request("ann", "phone", "secret"),
      request("enroll", [("person", "ann"), ("device", "phone")]),
      post_request("ann", "chat", 0),
      post_request("ann", "chat", 1 << 53),
      post_request("ann", "chat", 1, "x".repeat(4097)),
      "x".repeat(40_000),
    )
    reply = write_bytes("backend", "{line}\n", 1s)
    answer = json.parse(reply.bytes())
    expect answer.at("reason").text() == "bad_request" and answer.at("detail").text() != ""
    expect reply.is_closed()
  })
}

test "an id may have 1 to 64 characters, and a sender 256 bytes" {
  with_broker(() => {
    (longest_id, longest_sender) = ("c".repeat(64), "é".repeat(128))
    expect send("backend", post_request("ann", longest_id, 1, sender: longest_sender)) == ok

    line = each(
      post_request("ann", longest_id + "c", 1),
      post_request("ann", "", 1),
      post_request("ann", "chat", 1, sender: longest_sender + "x"),
    )
    reply = write_bytes("backend", "{line}\n", 1s)
    expect summarize(reply.bytes().utf8_lossy()) == "error bad_request" and reply.is_closed()
  })
}

test "a device's line may have 32,768 bytes, besides its LF or CR LF" {
  with_broker(() => {
    _ = sign_in_device("phone", enroll("ann", "phone"))
    for extra in ["", "\r"] {
      expect send("phone", list_mutes.pad_end(32_768) + extra) == mutes_reply([])
    }

    reply = write_bytes("phone", list_mutes.pad_end(32_769) + "\n", 1s)
    expect summarize(reply.bytes().utf8_lossy()) == "error bad_request" and reply.is_closed()
  })
}

test "a person may have 16 devices, which are remembered after a power failure" {
  with_broker(() => {
    tokens = List.filled_by(16, i => enroll("ann", "device-{i}"))
    expect Set.of(tokens).size == 16

    restart()
    expect send("backend", enroll_request("ann", "extra", "open")) == refusal("too_many_devices")
    _ = enroll("ann", "device-0")
    _ = enroll("bob", "extra")
  })
}

test "only revoking a device that's enrolled makes room for another" {
  with_broker(() => {
    for i in 1..=16 { _ = enroll("ann", "d{i}") }
    revoke("ann", "d17")
    expect send("backend", enroll_request("ann", "d17", "open")) == refusal("too_many_devices")

    revoke("ann", "d1")
    _ = enroll("ann", "d17")
    expect send("backend", enroll_request("ann", "d1", "open")) == refusal("too_many_devices")
  })
}

test "a change that can't be saved isn't confirmed" {
  with_broker(() => {
    set_disk_fault(:full)
    expect send("backend", enroll_request("ann", "phone", "open")) == refusal("unavailable")
  })
}

test "a device signs in with its token, and its privacy setting is saved" {
  with_broker(() => {
    token = enroll("ann", "phone", "open")
    expect sign_in_device("phone", token)
      == `{"type":"welcome","person":"ann","device":"phone","privacy":"open"}`
    expect set_privacy("phone", "discreet") == ok

    restart()
    expect sign_in_device("phone again", token).contains(`"privacy":"discreet"`)
  })
}

test "a device can't act as the backend, and the backend's token isn't a device's" {
  with_broker(() => {
    token = enroll("ann", "phone")
    expect send("a", request("backend", [("token", token)])) == refusal("bad_token")
    expect sign_in_device("b", backend_token) == refusal("bad_token")

    _ = sign_in_device("phone", token)
    expect send("phone", enroll_request("bob", "spy", "open")).contains("bad_request")
  })
}

test "a token stops working once it's revoked or replaced, even on an open connection" {
  with_broker(() => {
    token = enroll("ann", "phone")
    _ = sign_in_device("phone", token)
    if each(true, false) { revoke("ann", "phone") } else { _ = enroll("ann", "phone") }

    goodbye = write_bytes("phone", "", 1s)
    expect goodbye.bytes() == "{refusal("revoked")}\n" and goodbye.is_closed()
    expect sign_in_device("thief", token) == refusal("bad_token")
  })
}

test "a request that's saved just after a revocation is refused" {
  with_broker(() => {
    token = enroll("ann", "phone", "private")
    _ = sign_in_device("phone", token)
    post("ann", "chat", 1)

    set_disk_fault(:slow(2s))
    removal = each(
      request("revoke", [("person", "ann"), ("device", "phone")]),
      enroll_request("ann", "phone", "private"),
    )
    late = each(
      about("read", "chat", 1),
      request("set_privacy", [("privacy", "open")]),
      mute_request("chat", 60),
    )
    _ = write_bytes("backend", "{removal}\n", 100ms)
    expect send("phone", late) == refusal("revoked")

    set_disk_fault(:ok)
    _ = heard("backend")
    expect sign_in_device("thief", token) == refusal("bad_token")
    _ = sign_in_device("laptop", enroll("ann", "laptop"))
    expect ask("laptop", report_request("locked")) == "ok, show chat 1 Bob hello, ring chat 1"
    expect send("laptop", list_mutes) == mutes_reply([])
  })
}
