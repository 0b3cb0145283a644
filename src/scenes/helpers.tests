// What the scenes share. A scene runs the real main on a simulated network, disk and clock, and
// speaks to it on connections that have names, such as "backend" or "phone".
import json
import tasks
import server/scenarios { power_loss, start, wait, write_bytes }
import ../main as program

// ## The broker

pub const backend_token = "0123456789abcdef0123456789abcdef"

// Runs `scene` against a new broker. The connection named "backend" is signed in.
pub fn with_broker(scene: fn()) {
  tokens = "BACKEND_TOKENS=app:{backend_token}"
  scenarios.run(program.main, settings: ["--listen", "127.0.0.1:8090", tokens], () => {
    sign_in_backend("backend")
    scene()
  })
}

pub fn restart() {
  power_loss()
  start([])
  scenarios.close("backend")
  sign_in_backend("backend")
}

pub fn now_ms() -> Int { (Clock.monotonic() - MonotonicTime.distant_past()).ms() }

// ## Writing lines

pub const ok = `{"type":"ok"}`
pub const list_mutes = `{"type":"list_mutes"}`

// Writes a line of the protocol, whose other fields are all text.
pub fn request(kind: Str, fields: [(Str, Str)]) -> Text {
  var object = json.object().put("type", kind)
  for (name, value) in fields { object = object.put(name, value) }
  object.finish()
}

// Writes a line of the protocol that's about one message.
pub fn about(kind: Str, conversation: Str, number: Int) -> Text {
  json.object().put("type", kind).put("conversation", conversation).put("number", number).finish()
}

pub fn enroll_request(person: Str, device: Str, setting: Str) -> Text {
  request("enroll", [("person", person), ("device", device), ("privacy", setting)])
}

pub fn post_request(
  person: Str,
  conversation: Str,
  number: Int,
  text: Str = "hello",
  sender: Str = "Bob",
) -> Text {
  json.object()
    .put("type", "post")
    .put("person", person)
    .put("conversation", conversation)
    .put("number", number)
    .put("sender", sender)
    .put("text", text)
    .finish()
}

pub fn report_request(screen: Str, idle_seconds: Int = 0, viewing: Str? = none) -> Text {
  var report =
    json.object().put("type", "report").put("screen", screen).put("idle_seconds", idle_seconds)
  if viewing is some(conversation) { report = report.put("viewing", conversation) }
  report.finish()
}

pub fn mute_request(conversation: Str, seconds: Int) -> Text {
  json.object()
    .put("type", "mute")
    .put("conversation", conversation)
    .put("seconds", seconds)
    .finish()
}

pub fn refusal(reason: Str) -> Text { request("error", [("reason", reason)]) }

pub fn mutes_reply(mutes: [(Str, Int)]) -> Text {
  items = mutes.map(((id, seconds)) => "\{\"conversation\":\"{id}\",\"seconds\":{seconds}}")
  "\{\"type\":\"mutes\",\"mutes\":[{items.join(",")}]}"
}

// ## Sending and listening

// Sends a line on the named connection, and returns the lines that arrive next.
pub fn send(connection: Str, line: Str) -> Text {
  write_bytes(connection, "{line}\n", 5s).bytes().utf8_lossy().trim_end()
}

// Shortens each line to a few words, such as "show chat 1 Bob hello", and joins them with commas.
pub fn summarize(lines: Str) -> Text {
  lines.lines()
    .map(line => {
      parsed = json.parse(line)
      var words = parsed.at("type").text()
      if parsed.at("conversation").opt_text() is some(conversation) {
        words.add(" {conversation} {parsed.at("number").int()}")
      }

      for field in ["reason", "sender", "text"] {
        if parsed.at(field).opt_text() is some(value) { words.add(" {value}") }
      }

      words
    })
    .join(", ")
}

// Sends a device's request, and summarizes the reply and any notices.
pub fn ask(device: Str, line: Str) -> Text { summarize(send(device, line)) }

// Summarizes what a device has been sent since it last looked.
pub fn heard(device: Str) -> Text {
  summarize(write_bytes(device, "", 100ms).bytes().utf8_lossy())
}

// Whether a device that was told this should be ringing now.
pub fn is_ringing(told: Str) -> Bool { told.count("ring") > told.count("hush") }

// ## The backend

pub fn sign_in_backend(connection: Str) {
  expect send(connection, request("backend", [("token", backend_token)])) == ok
}

// Returns the device's token.
pub fn enroll(person: Str, device: Str, setting: Str = "open") -> Text {
  json.parse(send("backend", enroll_request(person, device, setting))).at("token").text()
}

pub fn revoke(person: Str, device: Str) {
  expect send("backend", request("revoke", [("person", person), ("device", device)])) == ok
}

pub fn post(person: Str, conversation: Str, number: Int, text: Str = "hello") {
  expect send("backend", post_request(person, conversation, number, text)) == ok
}

// Posts Ann's first message in "chat", numbered 2, while `act` runs. Returns what `act` did.
pub fn race_with_post(act: concurrent fn() -> Text) -> Text {
  simulate(only: [], () => tasks.all(() => post("ann", "chat", 2), act)).1
}

// ## Devices

pub fn sign_in_device(connection: Str, token: Str) -> Text {
  send(connection, request("device", [("token", token)]))
}

pub fn set_privacy(device: Str, setting: Str) -> Text {
  send(device, request("set_privacy", [("privacy", setting)]))
}

// Leaves reads waiting in c1 to c100, so that an early read in any other conversation is refused.
pub fn use_up_waits(device: Str) {
  reads = List.filled_by(100, i => about("read", "c{i + 1}", 1))
  expect send(device, reads.join("\n")) == List.filled(100, ok).join("\n")
}

// Enrolls and connects a device that has no notices waiting, and returns its token. Ann's
// connections have her devices' names, and anyone else's have names such as "bob's phone".
pub fn add_device(
  device: Str,
  setting: Str,
  screen: Str,
  idle_seconds: Int = 0,
  person: Str = "ann",
) -> Text {
  connection: Text = if person == "ann" { device } else { "{person}'s {device}" }
  token = enroll(person, device, setting)
  _ = sign_in_device(connection, token)
  expect send(connection, report_request(screen, idle_seconds)) == ok
  token
}

// ## Households

pub const household = ["phone", "laptop", "tablet"]

// Connects one device of the household for each setting, and returns their tokens. They're locked,
// and each has been idle a minute longer than the one before, so they ring in that order.
pub fn add_household(settings: [Str] = ["open", "open"], person: Str = "ann") -> List<Text> {
  List.filled_by(
    settings.size,
    rank => add_device(household[rank], settings[rank], "locked", 60 * rank, person),
  )
}

// Posts a message that rings on Ann's private phone, ahead of her laptop, which was left unlocked.
// Returns the phone's token.
pub fn ring_phone() -> Text {
  tokens = add_household(["private", "open"])
  expect send("laptop", report_request("unlocked", idle_seconds: 600)) == ok
  post("ann", "chat", 1)
  expect heard("phone") == "show chat 1 Bob, ring chat 1"
  expect heard("laptop") == "show chat 1 Bob hello"
  tokens[0]
}

// Has Ann's phone and laptop report until `time` after `began_ms`. Neither may be sent a notice.
pub fn keep_reporting(began_ms: Int, time: Duration) {
  until = began_ms + time.ms()
  while until - now_ms() > 45_000 {
    wait(30s)
    expect send("phone", report_request("locked")) == ok
    expect send("laptop", report_request("locked", 60)) == ok
  }

  wait(Duration.from_ms(until - now_ms()))
}

pub fn expect_no_notices() { expect heard("phone") == "" and heard("laptop") == "" }

pub fn expect_shown_and_rung(message: Str) {
  expect heard("phone") == "show {message} Bob hello, ring {message}"
  expect heard("laptop") == "show {message} Bob hello"
}

// ## Watching who rings

// Listens to some devices, and keeps a log of when they ring. Times count from its creation.
pub data Watch {
  began_ms: Int,
  tokens: List<Text> = [],
  devices: List<Text> = [],
  reported_ms: Int = 0,
  rings: List<Text> = [],               // Such as "phone: lunch 1 from 0 to 10".
  told: Map<Text, List<Text>> = Map(),  // Each device's other lines, such as "show lunch 1 at 0".
}

// Connects all of Ann's household, and returns a watch on it.
pub fn Watch.new() -> Watch {
  tokens = add_household(["discreet"; 3])
  Watch { began_ms: now_ms(), tokens, devices: household.map(device => "{device}") }
}

pub fn Watch.elapsed_ms(self) -> Int { now_ms() - @began_ms }

// Logs what a device has just been sent, at the whole second that's passing.
pub fn Watch.note(edit self, device: Str, lines: Str) {
  second = @elapsed_ms() / 1000
  for line in lines.lines() {
    (kind, message) = summarize(line).cut(' ')
    ring = "{device}: {message else ""} from "
    match kind {
      "ok" => {}
      "ring" => @rings.push("{ring}{second}")
      "hush" => {
        edit begun = @rings.last_where(each => each.starts_with(ring)) else panic("no such ring")
        begun.add(" to {second}")
      }
      else => @told.get_or_insert(device, []).push("{summarize(line)} at {second}")
    }
  }
}

pub fn Watch.send(edit self, device: Str, line: Str) { @note(device, send(device, line)) }

fn Watch.listen(edit self) {
  for device in copy @devices {
    @note(device, write_bytes(device, "", 1ms).bytes().utf8_lossy())
  }
}

// Listens halfway through each second, and returns as this one begins.
pub fn Watch.until(edit self, second: Int) {
  while @elapsed_ms() < second * 1000 {
    wait(Duration.from_ms(max(500 - @elapsed_ms() % 1000, 0)))
    next_ms = (@elapsed_ms() / 1000 + 1) * 1000
    @listen()
    if @elapsed_ms() - @reported_ms > 25_000 and next_ms - @elapsed_ms() > 400 {
      @reported_ms = @elapsed_ms()
      for rank, device in copy @devices { @send(device, report_request("locked", 60 * rank)) }
    }

    wait(Duration.from_ms(next_ms - @elapsed_ms()))
  }
}

pub fn Watch.post(edit self, second: Int, conversation: Str, number: Int) {
  @until(second)
  post("ann", conversation, number)
}

pub fn Watch.pass(edit self, second: Int, device: Str, conversation: Str, number: Int) {
  @until(second)
  lines = send(device, about("pass", conversation, number))
  expect lines.lines().has(ok)
  @note(device, lines)
}

// Signs a device in and has it report, so that it ranks after those that are being watched.
pub fn Watch.connect(edit self, device: Str, token: Str) {
  expect summarize(sign_in_device(device, token)) == "welcome"
  @send(device, report_request("locked", 60 * @devices.size))
  @devices.push(device)
}
