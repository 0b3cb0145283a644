// Passing a turn to the next device.
import sim
import tasks
import server/scenarios { set_disk_fault, wait, write_bytes }
import ./helpers {
  Watch, about, add_device, add_household, ask, enroll, heard, household, mute_request, now_ms, ok,
  post, ring_phone, send, sign_in_device, summarize, with_broker,
}

with scenarios

test "a pass moves the ring on for a full turn, and every device keeps its copy" {
  with_broker(() => {
    var watch = Watch()
    watch.post(0, "lunch", 1)
    watch.pass(2, "phone", "lunch", 1)
    watch.until(40)

    for device in household { expect watch.told[device] == ["show lunch 1 at 0"] }
    expect watch.rings == [
      "phone: lunch 1 from 0 to 2",
      "laptop: lunch 1 from 3 to 13",
      "tablet: lunch 1 from 14 to 24",
    ]
  })
}

test "every device may pass, and the minute for joining counts from the last pass" {
  sim.set_max_delay(0ms)  // The last post comes exactly a minute after that pass.
  with_broker(() => {
    var watch = Watch()
    watch.post(0, "lunch", 1)
    for rank, device in household { watch.pass(2 + 2 * rank, device, "lunch", 1) }
    watch.post(65, "lunch", 2)
    watch.post(66, "lunch", 3)
    watch.until(77)

    shown: List<Text> = ["show lunch 1 at 0", "show lunch 2 at 65", "show lunch 3 at 66"]
    for device in household { expect watch.told[device] == shown }
    expect watch.rings == [
      "phone: lunch 1 from 0 to 2",
      "laptop: lunch 1 from 3 to 4",
      "tablet: lunch 1 from 5 to 6",
      "phone: lunch 3 from 66 to 76",
    ]
  })
}

test "a pass does nothing if it names another message, is another device's or is sent again" {
  with_broker(() => {
    var watch = Watch()
    for second in 0..=1 { watch.post(second, "lunch", second + 1) }
    watch.pass(2, "phone", "lunch", 2)
    watch.pass(3, "laptop", "lunch", 1)
    watch.pass(4, "phone", "nothing", 1)
    for second in [5, 7] { watch.pass(second, "phone", "lunch", 1) }
    watch.until(40)
    expect watch.rings == [
      "phone: lunch 1 from 0 to 5",
      "laptop: lunch 2 from 6 to 16",
      "tablet: lunch 2 from 17 to 27",
    ]
  })
}

test "a pass does nothing once its ring has been hushed by a read, or has run out" {
  with_broker(() => {
    var watch = Watch()
    for second in 0..=1 { watch.post(second, "lunch", second + 1) }
    watch.until(2)
    watch.send("laptop", about("read", "lunch", 1))
    watch.pass(3, "phone", "lunch", 1)
    watch.until(21)
    wait(500ms)
    watch.pass(21, "laptop", "lunch", 2)

    // The tablet's turn hasn't been put back by half a second.
    watch.until(22)
    watch.note("tablet", write_bytes("tablet", "", 100ms).bytes().utf8_lossy())
    expect watch.rings.last() == "tablet: lunch 2 from 22"
    watch.until(40)
    expect watch.rings == [
      "phone: lunch 1 from 0 to 2",
      "laptop: lunch 2 from 11 to 21",
      "tablet: lunch 2 from 22 to 32",
    ]
  })
}

test "a dismissal and a pass that come before their message do nothing" {
  with_broker(() => {
    _ = add_household()
    for kind in ["dismiss", "pass"] { expect send("phone", about(kind, "lunch", 1)) == ok }

    var watch = Watch { began_ms: now_ms(), devices: ["phone", "laptop"] }
    watch.post(0, "lunch", 1)
    watch.until(30)
    expect watch.rings == ["phone: lunch 1 from 0 to 10", "laptop: lunch 1 from 11 to 21"]
  })
}

test "a call that its only device has passed rings on one that connects later" {
  with_broker(() => {
    (phone, laptop) = (enroll("ann", "phone", "discreet"), enroll("ann", "laptop", "discreet"))
    var watch = Watch { began_ms: now_ms() }
    watch.connect("phone", phone)
    watch.post(0, "lunch", 1)
    watch.pass(2, "phone", "lunch", 1)
    watch.until(20)
    watch.connect("laptop", laptop)
    watch.until(45)
    expect watch.rings == ["phone: lunch 1 from 0 to 2", "laptop: lunch 1 from 20 to 30"]
  })
}

test "a malformed pass is refused, and ends the connection" {
  with_broker(() => {
    _ = add_device("phone", "open", "locked")
    line = each(`{"type":"pass","conversation":"lunch"}`, about("pass", "lunch", 0))
    reply = write_bytes("phone", "{line}\n", 1s)
    expect summarize(reply.bytes().utf8_lossy()) == "error bad_request" and reply.is_closed()
  })
}

test "a device can pass its turn on a new connection, but a new handset with its name can't" {
  with_broker(() => {
    token = ring_phone()
    is_same_handset = each(true, false)
    _ = sign_in_device("phone again", if is_same_handset { token } else { enroll("ann", "phone") })
    expect send("phone again", about("pass", "chat", 1)) == ok
    wait(1s)
    expect heard("laptop") == if is_same_handset { "ring chat 1" } else { "" }
  })
}

test "a pass needs no disk" {
  with_broker(() => {
    _ = ring_phone()
    set_disk_fault(:full, optional: true)  // Nothing should run into it.
    expect ask("phone", about("pass", "chat", 1)) == "ok, hush chat 1"
    wait(1s)
    expect heard("laptop") == "ring chat 1"
  })
}

test "a device is hushed before the next rings, even if a slow save comes right behind its pass" {
  with_broker(() => {
    _ = ring_phone()
    set_disk_fault(:slow(3s))
    requests = "{about("pass", "chat", 1)}\n{mute_request("work", 60)}"
    expect ask("phone", requests) == "ok, hush chat 1"
    wait(1s)
    expect heard("laptop") == "ring chat 1"
    wait(30s)
    expect heard("phone") == "ok"
  })
}

test "when every device passes at once, and a post races with them, the ring moves on just once" {
  with_broker(() => {
    var watch = Watch()
    watch.post(0, "lunch", 1)
    watch.until(2)
    (replies, _) = simulate(
      only: [],
      () => tasks.all(
        () => tasks.map(household, device => send(device, about("pass", "lunch", 1))),
        () => post("ann", "lunch", 2),
      ),
    )

    for rank, device in household { watch.note(device, replies[rank]) }
    watch.until(15)
    expect watch.rings
      == ["phone: lunch 1 from 0 to 2", "laptop: lunch 2 from 3 to 13", "tablet: lunch 2 from 14"]
  })
}

test "when a pass races with a response to its message, nothing rings again" {
  with_broker(() => {
    _ = ring_phone()
    response = each(about("read", "chat", 1), about("dismiss", "chat", 1), mute_request("chat", 60))
    (phone, laptop) = simulate(
      only: [],
      () => tasks.all(() => ask("phone", about("pass", "chat", 1)), () => ask("laptop", response)),
    )

    wait(30s)
    expect (phone + heard("phone")).count("hush chat 1") == 1
    expect not (laptop + heard("laptop")).contains("ring")
  })
}
