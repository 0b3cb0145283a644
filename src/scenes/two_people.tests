// Keeping one person's messages from another, and secrets out of the log.
import server/scenarios { set_disk_fault, wait }
import ./helpers {
  about, add_device, add_household, ask, backend_token, enroll, heard, mute_request, post,
  post_request, refusal, report_request, request, revoke, send, set_privacy, sign_in_device,
  summarize, use_up_waits, with_broker,
}

with scenarios

test "nothing that Ann does changes what Anna is sent, though their ids are the same" {
  with_broker(() => {
    annas_token = add_household(["private", "open"], "anna")[0]
    anns_token = add_household(["private", "open"])[0]
    use_up_waits("anna's phone")
    post("anna", "chat", 1)
    for number in 1..=2 { post("ann", "chat", number, "secret") }
    expect heard("anna's phone") == "show chat 1 Bob, ring chat 1"
    expect heard("anna's laptop") == "show chat 1 Bob hello"
    expect heard("phone") == "show chat 1 Bob, ring chat 1, show chat 2 Bob"
    expect heard("laptop") == "show chat 1 Bob secret, show chat 2 Bob secret"

    hush = "hush chat 1"
    match each(
      "nothing",
      "view",
      "read",
      "dismiss",
      "pass",
      "mute",
      "set",
      "reconnect",
      "revoke",
      "enroll",
    ) {
      "view" => {
        expect ask("laptop", report_request("unlocked", viewing: "chat")) == "ok"
        expect heard("phone") == hush
      }
      "read" => expect ask("phone", about("read", "chat", each(2, 3)))
        == "ok, clear chat 1, clear chat 2, {hush}"
      "dismiss" => expect ask("phone", about("dismiss", "chat", 1)) == "ok, hush chat 1"
      "pass" => expect ask("phone", about("pass", "chat", 1)) == "ok, {hush}"
      "mute" => expect ask("phone", mute_request("chat", 600)) == "ok, {hush}"
      "set" => expect set_privacy("phone", "open").count("secret") == 2
      "reconnect" => expect summarize(sign_in_device("phone again", anns_token)) == "welcome"
      "revoke" => revoke("ann", "phone")
      "enroll" => _ = enroll("ann", "phone", "open")
      else => {}
    }

    expect heard("anna's phone") == "" and heard("anna's laptop") == ""
    expect send("anna's phone", about("read", "chat", 2)) == refusal("not_posted")

    post("anna", "chat", 2)
    wait(12s)
    expect heard("anna's phone") == "show chat 2 Bob, {hush}"
    expect heard("anna's laptop") == "show chat 2 Bob hello, ring chat 2"
    expect sign_in_device("anna's phone again", annas_token)
      == `{"type":"welcome","person":"anna","device":"phone","privacy":"private"}`
  })
}

test "no token is saved or logged, and no text is logged, even if a request fails" {
  with_broker(() => {
    since = scenarios.checkpoint()
    text = "meet me at the old mill"
    token = add_device("phone", "open", "locked")
    post("ann", "chat", 1, text)
    expect send("stranger", request("backend", [("token", token)])) == refusal("bad_token")
    set_disk_fault(:full)
    expect send("backend", post_request("ann", "chat", 2, text)) == refusal("unavailable")

    for secret in [token, backend_token, text] { expect since.places_reached(secret) == [] }
    for secret in [token, backend_token] { expect scenarios.count_writes_containing(secret) == 0 }
    expect scenarios.count_writes_containing(text) > 0 and since.was_logged("can't save")
  })
}
