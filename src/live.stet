// What's known about each person only while the broker runs: which devices are connected. A
// device's own task is the only one that writes to its socket, so other tasks just wake it.
import shared_state { SharedState, Table, Tx, Visitor }
import tasks
import ./refusal { Refusal }

const has_news = tasks.Notify.new()

pub shared port Live = SharedState<People>

pub type People { rows: Table<Text, Person> = Table(), connections_made: Int = 0 }

type Person {
  connections: Map<Text, Int> = Map(),  // The number of each device's current connection.
  version: Int = 0,                     // This goes up whenever the devices should look again.
}

fn People.visit_tables(edit self, edit visitor: Visitor) { @rows.visit(edit visitor) }

pub fn new() -> SharedState<People> { shared_state.new(People {}, People.visit_tables) }

// Edits a person's row, and wakes their devices.
fn People.update(edit self, edit tx: Tx, name: Str, make_edit: fn(edit Person)) {
  edit person = @rows.get_or_insert(name, Person {})
  make_edit(edit person)
  person.version += 1
  tx.wake_all(has_news.derive_from_text(name))
  if person.connections.is_empty() { @rows.remove(name) }
}

// Call this after saving a change that a person's devices may need to hear about.
pub fn wake_devices(person: Str) {
  shared_state.change(Live, (people, tx) => people.update(edit tx, person, _ => {}))
}

// A device's place among those that are connected. It's given up however the connection ends.
pub unique type Link { person: Text, device: Text, number: Int }
  cleanup disconnect(person, device, number)

// This replaces any earlier connection from the same device, which may be dead without the broker
// knowing.
pub fn connect(name: Str, device: Str) -> Link {
  number = shared_state.change(Live, (people, tx) => {
    people.connections_made += 1
    made = people.connections_made
    people.update(edit tx, name, person => person.connections[device] = made)
    made
  })

  Link { person: name, device, number }
}

fn disconnect(name: Str, device: Str, number: Int) {
  shared_state.change(Live, (people, tx) => people.update(edit tx, name, person => {
    if person.connections.get(device) == number { person.connections.swap_remove(device) }
  }))
}

fn People.check_current(self, link: Link) {
  if @rows.get(link.person)?.connections.get(link.device) != link.number { fail Refusal.replaced }
}

// Returns the version to pass to `has_news_since`.
pub fn Link.look(self) -> Int {
  shared_state.read(Live, people => {
    people.check_current(self)
    people.rows.at(@person).version
  })
}

pub fn Link.wake_key(self) -> tasks.Notify { has_news.derive_from_text(@person) }

pub fn Link.has_news_since(self, version: Int) -> Bool {
  shared_state.read(Live, people => people.rows.get(@person)?.version != version)
}
