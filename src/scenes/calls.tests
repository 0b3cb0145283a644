// How several messages and conversations share the ring.
import sim
import tasks
import server/scenarios { wait }
import ./helpers {
  Watch, about, add_household, ask, enroll, heard, household, is_ringing, now_ms, post,
  post_request, report_request, send, sign_in_backend, sign_in_device, with_broker,
}

with scenarios

test "a busy conversation rings once on each device, and afresh a minute after that" {
  sim.set_max_delay(0ms)  // The last post comes exactly a minute after the last turn.
  with_broker(() => {
    var watch = Watch()
    times = [0, 4, 8, 12, 16, 20, 24, 28, 91, 92]
    for i, second in times { watch.post(second, "lunch", i + 1) }
    watch.until(103)

    shown = List.filled_by(10, i => "show lunch {i + 1} at {times[i]}")
    for device in household { expect watch.told[device] == shown }
    expect watch.rings == [
      "phone: lunch 1 from 0 to 10",
      "laptop: lunch 3 from 11 to 21",
      "tablet: lunch 6 from 22 to 32",
      "phone: lunch 10 from 92 to 102",
    ]
  })
}

test "a call lasts until its newest message is five minutes old" {
  sim.set_max_delay(0ms)  // The laptop connects at exactly that time.
  with_broker(() => {
    (phone, laptop) = (enroll("ann", "phone", "discreet"), enroll("ann", "laptop", "discreet"))
    var watch = Watch { began_ms: now_ms() }
    post("ann", "lunch", 1)
    wait(Duration.from_ms(290_000 - watch.elapsed_ms()))
    post("ann", "lunch", 2)
    watch.until(400)
    watch.connect("phone", phone)
    watch.until(590)
    watch.connect("laptop", laptop)
    watch.until(615)

    expect watch.told["phone"] == ["show lunch 2 at 400", "show lunch 1 at 400"]
    expect watch.told["laptop"] == ["show lunch 1 at 590", "show lunch 2 at 590"]
    expect watch.rings == ["phone: lunch 2 from 400 to 410"]
  })
}

test "dismissing a message that has just been read leaves the rest of its call" {
  with_broker(() => {
    var watch = Watch()
    for number in 1..=2 { post("ann", "lunch", number) }
    watch.until(2)
    watch.send("phone", "{about("read", "lunch", 1)}\n{about("dismiss", "lunch", 1)}")
    watch.until(12)
    expect watch.rings == ["phone: lunch 1 from 0 to 2", "laptop: lunch 2 from 11"]
  })
}

test "a device that's sounding may ring for another conversation, and the next waits for both" {
  with_broker(() => {
    var watch = Watch()
    watch.post(0, "lunch", 1)
    watch.post(4, "work", 1)
    watch.until(60)
    expect watch.rings == [
      "phone: lunch 1 from 0 to 10",
      "phone: work 1 from 4 to 14",
      "laptop: lunch 1 from 15 to 25",
      "laptop: work 1 from 15 to 25",
      "tablet: lunch 1 from 26 to 36",
      "tablet: work 1 from 26 to 36",
    ]
  })
}

test "a new call waits for the likeliest device, and then goes ahead of an older one" {
  with_broker(() => {
    var watch = Watch()
    watch.post(0, "lunch", 1)
    watch.post(13, "work", 1)
    watch.until(70)
    expect watch.rings == [
      "phone: lunch 1 from 0 to 10",
      "laptop: lunch 1 from 11 to 21",
      "phone: work 1 from 22 to 32",
      "laptop: work 1 from 33 to 43",
      "tablet: lunch 1 from 44 to 54",
      "tablet: work 1 from 44 to 54",
    ]
  })
}

test "a read hushes a turn, a dismissal ends the call, and the next call waits out both" {
  with_broker(() => {
    var watch = Watch()
    for (second, number) in [(0, 1), (1, 2), (1, 3)] { watch.post(second, "lunch", number) }
    watch.until(2)
    watch.send("laptop", about("read", "lunch", 1))
    watch.until(12)
    watch.send("tablet", about("dismiss", "lunch", 2))
    watch.post(14, "lunch", 4)
    watch.until(33)

    expect watch.rings == [
      "phone: lunch 1 from 0 to 2",
      "laptop: lunch 3 from 11 to 12",
      "phone: lunch 4 from 22 to 32",
    ]
    for device in household {
      expect watch.told[device].filter(line => line.starts_with("clear")) == ["clear lunch 1 at 2"]
    }
  })
}

test "a new handset waits for the old one's turn to end, even at another call" {
  with_broker(() => {
    var watch = Watch()
    watch.post(0, "lunch", 1)
    watch.until(2)
    _ = sign_in_device("new phone", enroll("ann", "phone", "discreet"))
    watch.send("new phone", report_request("locked"))
    expect heard("phone") == "error revoked"
    watch.devices[0] = "new phone"
    watch.post(3, "work", 1)
    watch.until(60)

    expect watch.rings == [
      "phone: lunch 1 from 0",
      "new phone: work 1 from 11 to 21",
      "laptop: lunch 1 from 22 to 32",
      "laptop: work 1 from 22 to 32",
      "tablet: lunch 1 from 33 to 43",
      "tablet: work 1 from 33 to 43",
    ]
  })
}

test "when posts to different conversations race with reports, only one device sounds" {
  with_broker(() => {
    _ = add_household()
    sign_in_backend("other backend")
    (laptop, _, _) = simulate(
      only: [],
      () => tasks.all(
        () => ask("laptop", report_request("unlocked")),
        () => post("ann", "lunch", 1),
        () => send("other backend", post_request("ann", "work", 1)),
      ),
    )

    told = [heard("phone"), laptop + heard("laptop")]
    expect told.all(lines => lines.count("show") == 2) and told.count(is_ringing) == 1
  })
}
