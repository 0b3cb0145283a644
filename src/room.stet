// Decides what the broker has room for, so that only newcomers go without. Each device or backend
// that has signed in holds a seat.
import runtime
import serving
import ./names { DeviceKey }
import ./refusal { Refusal }

// ## Memory
// Each level is a percentage of the memory limit, by one of two measures. Lasting memory is mostly
// saved data and calls. Committed memory also counts what devices use or have set aside.

// New data stops first: posts, enrollments, mutes and early reads.
const max_lasting_for_data = 70
const max_committed_for_data = 78

// New devices stop a little later, so that one can sign in to read what has filled the memory. They
// can't go on much longer, since Stet refuses a person a row in Live once 75% is lasting, and
// begins to stop connections at about 85% in all.
const max_lasting_for_devices = 74
const max_committed_for_devices = 80

// New turns stop last, since they're for devices that are already connected. Once 80% is lasting,
// Stet refuses any change that removes no row, so a person's old calls couldn't be dropped while
// another went on.
const max_lasting_for_turns = 78

// This is set aside from a device's welcome, since a full inbox may come at any time. It covers its
// packed tray and a line that it's behind with. Its stack counts as lasting memory.
const memory_per_device = 64 << 10

const page_size = 4096  // `serving.lasts_past` counts in these.

// Ask this before saving anything new.
pub fn has_memory_for_data() -> Bool {
  not is_lasting_past(max_lasting_for_data) and not is_committed_past(max_committed_for_data)
}

fn has_memory_for_device() -> Bool {
  not is_lasting_past(max_lasting_for_devices) and not is_committed_past(max_committed_for_devices)
}

pub fn has_memory_for_turn() -> Bool { not is_lasting_past(max_lasting_for_turns) }

fn is_lasting_past(percent: Int) -> Bool { serving.lasts_past(percent, pages: 0) }

fn is_committed_past(percent: Int) -> Bool {
  limit = runtime.read(:memory_limit) else return false
  in_use = runtime.read(:memory) else panic("memory is measured if it has a limit")
  set_aside = Room.count_devices() * memory_per_device
  in_use > limit / 100 * percent or serving.lasts_past(percent, pages: set_aside / page_size)
}

// ## Seats

// Each connection takes one of the listener's slots, and each slot needs this much of the limit.
pub const memory_per_slot = 256 << 10

// Devices leave some of the slots for the backend, and some for callers who are still signing in,
// since one of those may be replacing its own connection.
const backend_slots = 4
const sign_in_slots = 16

// This isn't part of Live, whose changes are refused when memory is short. A seat would be lost.
pub shared port Room = Seats { seat_device, seat_backend, vacate, count_devices }

pub type Seats {
  slots: Int,
  devices: Map<DeviceKey, Int> = Map(),  // The number of each one's latest seat.
  backends: Set<Int> = Set(),
  seats_given: Int = 0,
}
  // However many devices sign in, they leave slots for four backends and for a replacement.
  claim @devices.is_empty() or @devices.size + 5 <= @slots

pub fn Seats.new(slots: Int) -> Seats { Seats { slots } }

pub unique type Seat { device: DeviceKey?, number: Int } cleanup Room.vacate(device, number)

fn Seats.seat_device(edit self, device: DeviceKey, has_memory: Bool) -> Seat? {
  // A connected device is never refused, and a new one only for want of room.
  spec leaves_slots = (old @devices).size + max((old @backends).size, 4) + 16 < old @slots
  claim (result is not none) == ((old @devices).has(device) or (leaves_slots and has_memory))

  // Nobody else loses a seat.
  claim identical(@backends, old @backends) and every other: DeviceKey {
    other == device or @devices.get(other) == (old @devices).get(other)
  }

  has_slot = @devices.size + max(@backends.size, backend_slots) + sign_in_slots < @slots
  if not @devices.has(device) and not (has_slot and has_memory) { return none }

  @seats_given += 1
  @devices[device] = @seats_given
  Seat { device, number: @seats_given }
}

fn Seats.seat_backend(edit self) -> Seat {
  @seats_given += 1
  @backends.add(@seats_given)
  Seat { device: none, number: @seats_given }
}

fn Seats.vacate(edit self, device: DeviceKey?, number: Int) {
  @backends.swap_remove(number)
  if device is some(key) and @devices.get(key) == number { @devices.swap_remove(key) }
}

fn Seats.count_devices(self) -> Size { @devices.size }

// A device that's already connected takes over its own seat, and the memory that goes with it.
pub fn admit_device(person: Str, device: Str) -> Seat {
  Room.seat_device((person, device), has_memory_for_device()) else fail Refusal.unavailable
}

// The backend is never refused. Its seats are counted so that devices leave enough beside them.
pub fn admit_backend() -> Seat { Room.seat_backend() }
