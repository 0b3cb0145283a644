// Starting and stopping the broker. Its other scenes are in scenes/, with a file for each subject.
import server/scenarios
import ./scenes/helpers { add_device, heard, with_broker }

with scenarios

test "a shutdown doesn't wait for connected devices" {
  with_broker(() => {
    _ = add_device("phone", "open", "locked")
    since = scenarios.checkpoint()
    scenarios.send_sigterm()
    expect since.exit_codes() == [0] and scenarios.checkpoint().at - since.at < 1000
    expect heard("phone") == "error unavailable"
  })
}
