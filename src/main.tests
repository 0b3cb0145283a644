// These tests run the real main on a simulated network, disk and clock.
import json
import server/scenarios { power_loss, set_disk_fault, start, write_bytes }

with scenarios

const backend_token = "0123456789abcdef0123456789abcdef"
const ok = `{"type":"ok"}`

// Runs `scene` against a new broker. The connection named "backend" is signed in.
fn with_broker(scene: fn()) {
  tokens = "BACKEND_TOKENS=app:{backend_token}"
  scenarios.run(main, settings: ["--listen", "127.0.0.1:8090", tokens], () => {
    sign_in_backend("backend")
    scene()
  })
}

// Sends a line on the named connection, and returns the lines that arrive next.
fn send(connection: Str, line: Str) -> Text {
  write_bytes(connection, "{line}\n", 5s).bytes().utf8_lossy().trim_end()
}

// Writes a line of the protocol, whose other fields are all text.
fn request(kind: Str, fields: [(Str, Str)]) -> Text {
  var object = json.object().put("type", kind)
  for (name, value) in fields { object = object.put(name, value) }
  object.finish()
}

fn refusal(reason: Str) -> Text { request("error", [("reason", reason)]) }

fn sign_in_backend(connection: Str) {
  expect send(connection, request("backend", [("token", backend_token)])) == ok
}

fn restart() {
  power_loss()
  start([])
  scenarios.close("backend")
  sign_in_backend("backend")
}

fn enroll_request(person: Str, device: Str, setting: Str) -> Text {
  request("enroll", [("person", person), ("device", device), ("privacy", setting)])
}

// Returns the device's token.
fn enroll(person: Str, device: Str, setting: Str = "open") -> Text {
  json.parse(send("backend", enroll_request(person, device, setting))).at("token").text()
}

fn sign_in_device(connection: Str, token: Str) -> Text {
  send(connection, request("device", [("token", token)]))
}

fn set_privacy(device: Str, setting: Str) -> Text {
  send(device, request("set_privacy", [("privacy", setting)]))
}

fn revoke(person: Str, device: Str) {
  expect send("backend", request("revoke", [("person", person), ("device", device)])) == ok
}

// Writes a line of the protocol that's about one message.
fn about(kind: Str, conversation: Str, number: Int) -> Text {
  json.object().put("type", kind).put("conversation", conversation).put("number", number).finish()
}

fn post_request(person: Str, conversation: Str, number: Int, text: Str = "hello") -> Text {
  json.object()
    .put("type", "post")
    .put("person", person)
    .put("conversation", conversation)
    .put("number", number)
    .put("sender", "Bob")
    .put("text", text)
    .finish()
}

fn post(person: Str, conversation: Str, number: Int, text: Str = "hello") {
  expect send("backend", post_request(person, conversation, number, text)) == ok
}

// ## Enrolling and signing in

test "nothing is done for a backend with a wrong token, or with none" {
  with_broker(() => {
    sign_in = request("backend", [("token", "a guess")])
    reply = write_bytes("guesser", "{sign_in}\n{enroll_request("ann", "spy", "open")}\n", 1s)
    expect reply.bytes() == "{refusal("bad_token")}\n" and reply.is_closed()

    expect send("stranger", enroll_request("ann", "spy", "open")).contains("bad_request")
  })
}

test "a malformed request says what's wrong, and ends the connection" {
  with_broker(() => {
    line = each(
      "hello",
      enroll_request("ann", "my phone", "open"),
      enroll_request("ann", "phone", "secret"),
      request("enroll", [("person", "ann"), ("device", "phone")]),
      post_request("ann", "chat", 0),
      post_request("ann", "chat", 1 << 53),
      post_request("ann", "chat", 1, "x".repeat(4097)),
      "x".repeat(40_000),
    )
    reply = write_bytes("backend", "{line}\n", 1s)
    answer = json.parse(reply.bytes())
    expect answer.at("reason").text() == "bad_request" and answer.at("detail").text() != ""
    expect reply.is_closed()
  })
}

test "a person may have 16 devices, which are remembered after a power failure" {
  with_broker(() => {
    tokens = List.filled_by(16, i => enroll("ann", "device-{i}"))
    expect Set.of(tokens).size == 16

    restart()
    expect send("backend", enroll_request("ann", "extra", "open")) == refusal("too_many_devices")
    _ = enroll("ann", "device-0")
    _ = enroll("bob", "extra")
  })
}

test "a change that can't be saved isn't confirmed" {
  with_broker(() => {
    set_disk_fault(:full)
    expect send("backend", enroll_request("ann", "phone", "open")) == refusal("unavailable")
  })
}

test "a device signs in with its token, and its privacy setting is saved" {
  with_broker(() => {
    token = enroll("ann", "phone", "open")
    expect sign_in_device("phone", token)
      == `{"type":"welcome","person":"ann","device":"phone","privacy":"open"}`
    expect set_privacy("phone", "discreet") == ok

    restart()
    expect sign_in_device("phone again", token).contains(`"privacy":"discreet"`)
  })
}

test "a device can't act as the backend, and the backend's token isn't a device's" {
  with_broker(() => {
    token = enroll("ann", "phone")
    expect send("a", request("backend", [("token", token)])) == refusal("bad_token")
    expect sign_in_device("b", backend_token) == refusal("bad_token")

    _ = sign_in_device("phone", token)
    expect send("phone", enroll_request("bob", "spy", "open")).contains("bad_request")
  })
}

test "a token stops working once it's revoked or replaced, even on an open connection" {
  with_broker(() => {
    token = enroll("ann", "phone")
    _ = sign_in_device("phone", token)
    if each(true, false) { revoke("ann", "phone") } else { _ = enroll("ann", "phone") }

    expect set_privacy("phone", "open") == refusal("revoked")
    expect sign_in_device("thief", token) == refusal("bad_token")
  })
}

// ## Posting and reading

test "a device can read only what was posted to its own person" {
  with_broker(() => {
    _ = sign_in_device("phone", enroll("ann", "phone"))
    post("bob", "chat", 1)
    expect send("phone", about("read", "chat", 1)) == refusal("not_posted")

    post("ann", "chat", 1)
    expect send("phone", about("read", "chat", 1)) == ok
  })
}
