// What each device's copy holds, and who can change its setting.
import json
import server/scenarios { set_disk_fault, wait, write_bytes }
import ./helpers {
  about, add_device, ask, enroll, heard, ok, post, refusal, report_request, request, restart,
  revoke, send, set_privacy, sign_in_device, summarize, with_broker,
}

with scenarios

test "each device's copy suits its setting and its screen" {
  with_broker(() => {
    (setting, screen, expected) = each(
      ("open", "off", "show chat 1 Bob hello"),
      ("open", "locked", "show chat 1 Bob hello"),
      ("private", "off", "show chat 1 Bob"),
      ("private", "locked", "show chat 1 Bob"),
      ("private", "unlocked", "show chat 1 Bob hello"),
      ("discreet", "locked", "show chat 1"),
      ("discreet", "unlocked", "show chat 1 Bob"),
    )
    _ = add_device("phone", setting, screen)
    post("ann", "chat", 1)
    expect heard("phone") == "{expected}, ring chat 1"
  })
}

test "a copy is replaced when the screen or the setting changes" {
  with_broker(() => {
    _ = add_device("phone", "private", "locked")
    post("ann", "chat", 1)
    _ = heard("phone")
    expect ask("phone", report_request("unlocked")) == "ok, show chat 1 Bob hello"
    expect ask("phone", report_request("locked")) == "ok, show chat 1 Bob"
    expect summarize(set_privacy("phone", "discreet")) == "ok, show chat 1"
  })
}

// Signs a device in, and returns the setting that its welcome gives.
fn welcomed_as(connection: Str, token: Str) -> Text {
  json.parse(sign_in_device(connection, token)).at("privacy").text()
}

test "a new token keeps the setting that its device chose, until the device chooses another" {
  with_broker(() => {
    old_token = add_device("phone", "open", "locked")
    expect set_privacy("phone", "private") == ok
    restart()
    token = enroll("ann", "phone", "open")
    expect sign_in_device("old phone", old_token) == refusal("bad_token")
    expect welcomed_as("new phone", token) == "private"

    expect send("new phone", report_request("locked")) == ok
    post("ann", "lunch", 1)
    expect heard("new phone") == "show lunch 1 Bob, ring lunch 1"
    expect summarize(set_privacy("new phone", "open")) == "ok, show lunch 1 Bob hello"
  })
}

test "enrolling again keeps the stricter setting, unless the device was revoked" {
  with_broker(() => {
    given = ["open", "private", "discreet", "private", "open"]
    welcomes = List.filled_by(5, i => welcomed_as("phone {i}", enroll("ann", "phone", given[i])))
    expect welcomes == ["open", "private", "discreet", "discreet", "discreet"]

    revoke("ann", "phone")
    expect welcomed_as("new phone", enroll("ann", "phone", "open")) == "open"
  })
}

test "no text is sent when an unlock and a lock arrive together" {
  with_broker(() => {
    _ = add_device("phone", "private", "locked")
    post("ann", "chat", 1)
    _ = heard("phone")
    expect ask("phone", "{report_request("unlocked")}\n{report_request("locked")}") == "ok, ok"
  })
}

test "no text is sent when a lock arrives while the broker is busy saving" {
  with_broker(() => {
    _ = add_device("phone", "discreet", "unlocked")
    post("ann", "chat", 1)
    _ = heard("phone")

    set_disk_fault(:slow(2s))
    _ = write_bytes("phone", request("set_privacy", [("privacy", "private")]) + "\n", 100ms)
    _ = write_bytes("phone", report_request("locked") + "\n", 100ms)
    wait(10s)
    expect heard("phone") == "ok, ok, hush chat 1"
  })
}

test "a message's text can't pass for another line" {
  with_broker(() => {
    _ = add_device("phone", "open", "locked")
    text = "é\n{about("clear", "other", 1)}\r\n"
    post("ann", "chat", 1, text)
    expect heard("phone") == "show chat 1 Bob {text}, ring chat 1"
  })
}
