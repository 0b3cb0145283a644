// Starting and stopping the broker. Its other scenes are in scenes/, with a file for each subject.
import server/scenarios
import ./scenes/helpers { add_device, heard, ok, post, refusal, request, send, with_broker }

with scenarios

test "a shutdown doesn't wait for connected devices" {
  with_broker(() => {
    _ = add_device("phone", "open", "locked")
    since = scenarios.checkpoint()
    scenarios.send_sigterm()
    expect since.exit_codes() == [0] and scenarios.checkpoint().at - since.at < 1000
    expect heard("phone") == "error unavailable"
  })
}

test "the broker exits with 2 if it's given no backend tokens" {
  scenarios.run(main, autostart: false, () => {
    expect scenarios.run_command("--listen 127.0.0.1:8090").exit_code == 2
  })
}

test "a backend signs in with any of the tokens, and without that token's name" {
  (first, second) = ("a".repeat(32), "z".repeat(32))
  tokens = "BACKEND_TOKENS=app:{first},jobs:{second}"
  scenarios.run(main, settings: ["--listen", "127.0.0.1:8090", tokens], () => {
    expect send("app", request("backend", [("token", first)])) == ok
    expect send("jobs", request("backend", [("token", second)])) == ok
    expect send("named", request("backend", [("token", "app:{first}")])) == refusal("bad_token")
  })
}

test "a second broker on the same data exits with 3, and the first goes on serving" {
  with_broker(() => {
    _ = add_device("phone", "open", "locked")
    expect scenarios.run_command("--listen 127.0.0.1:8091").exit_code == 3
    post("ann", "chat", 1)
    expect heard("phone") == "show chat 1 Bob hello, ring chat 1"
  })
}
