import ./names { Number }
import ./privacy { Message }

fn id(number: Number) -> MessageId { MessageId { conversation: "chat", number } }

fn inbox_of_size(size: Int) -> Inboxes {
  var inboxes = Inboxes()
  for number in 1..=size {
    expect inboxes.post("ann", id(number), Message("Bob", "hello", Moment.epoch()))
  }

  inboxes
}

// Describes each notice in the next batch for a private device.
fn Tray.next(
  edit self,
  inboxes: Inboxes,
  screen: Screen,
  ringing: List<Number> = [],
) -> List<Text> {
  rings = Map.of(ringing, number => (id(number), Clock.monotonic() + 10s))
  @update_copies(inboxes, "ann", :private, screen, rings).notices.map(notice => match notice {
    :show(shown) => "show {shown.number} {shown.text else "-"}"
    :clear(cleared) => "clear {cleared.number}"
    :ring(_) | :hush(_) => panic("copies don't ring")
  })
}

test "a message is shown once, and cleared once" {
  var tray = Tray(), inboxes = inbox_of_size(2)
  expect tray.next(inboxes, :unlocked) == ["show 1 hello", "show 2 hello"]
  expect tray.next(inboxes, :unlocked) == []

  inboxes.mark_read("ann", id(1), Moment.epoch(), has_memory: true)
  expect tray.next(inboxes, :unlocked) == ["clear 1"]
  expect tray.next(inboxes, :unlocked) == []
}

test "unlocking adds the text to a copy, and locking takes it away" {
  var tray = Tray()
  inboxes = inbox_of_size(1)
  expect tray.next(inboxes, :locked) == ["show 1 -"]
  expect tray.next(inboxes, :off) == []
  expect tray.next(inboxes, :unlocked) == ["show 1 hello"]
  expect tray.next(inboxes, :off) == ["show 1 -"]
}

test "a backlog comes in batches, and a lock between them applies to the rest" {
  var tray = Tray()
  inboxes = inbox_of_size(20)
  first = tray.update_copies(inboxes, "ann", :private, :unlocked, Map())
  expect first.notices.size == 16 and first.has_more

  rest = tray.next(inboxes, :locked) + tray.next(inboxes, :locked)
  expect rest == List.filled_by(20, i => "show {i + 1} -")
  expect not tray.update_copies(inboxes, "ann", :private, :locked, Map()).has_more
}

test "copies that rings are waiting for go first, and the rest keep their order" {
  var tray = Tray()
  inboxes = inbox_of_size(20)
  expect tray.next(inboxes, :locked, [20]) == ["show 20 -"]
  expect tray.next(inboxes, :locked, [20]) == List.filled_by(16, i => "show {i + 1} -")
  expect tray.next(inboxes, :locked, [20, 19, 18]) == ["show 18 -", "show 19 -"]
  expect tray.next(inboxes, :locked, [20, 19, 18]) == ["show 17 -"]
}

test "a ringing message that's shown again in another form keeps its place" {
  var tray = Tray()
  inboxes = inbox_of_size(2)
  _ = tray.next(inboxes, :locked)
  expect tray.next(inboxes, :unlocked, [2]) == ["show 1 hello", "show 2 hello"]
}

test "a ring is sent once, after its copy, for the time that's left" {
  var tray = Tray()
  now = Clock.monotonic()
  rings = Map.of_pairs([(id(1), now + 10s)])
  expect tray.update_rings(rings, now) == []

  _ = tray.next(inbox_of_size(1), :locked)
  expect tray.update_rings(rings, now + 3s)
    == [:ring(Ring { conversation: "chat", number: 1, for_ms: 7000 })]
  expect tray.update_rings(rings, now + 4s) == []
  expect tray.update_rings(Map(), now + 5s) == [:hush(id(1))]
  expect tray.update_rings(Map(), now + 6s) == []
}
