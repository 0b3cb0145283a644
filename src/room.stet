// Decides who the broker has room for. Each device or backend that has signed in holds a seat.
import ./refusal { Refusal }

// Devices leave some of the listener's slots for the backend, and some for callers who are still
// signing in, since one of those may be replacing its own connection.
const backend_slots = 4
const sign_in_slots = 16

type DeviceKey = (Text, Text)  // The person, and then the device's name.

// This isn't part of Live, whose changes are refused when memory is short. A seat would be lost.
pub shared port Room = Seats { seat_device, seat_backend, vacate }

pub type Seats {
  slots: Int,
  devices: Map<DeviceKey, Int> = Map(),  // The number of each one's latest seat.
  backends: Set<Int> = Set(),
  seats_given: Int = 0,
}
  // However many devices sign in, they leave slots for four backends and for a replacement.
  claim @devices.is_empty() or @devices.size + 5 <= @slots

pub fn Seats.new(slots: Int) -> Seats { Seats { slots } }

pub unique type Seat { device: DeviceKey?, number: Int } cleanup Room.vacate(device, number)

fn Seats.seat_device(edit self, device: DeviceKey) -> Seat? {
  // A connected device is never refused, and a new one only for want of room.
  spec has_room = (old @devices).size + max((old @backends).size, 4) + 16 < old @slots
  claim (result is not none) == ((old @devices).has(device) or has_room)

  // Nobody else loses a seat.
  claim identical(@backends, old @backends) and every other: DeviceKey {
    other == device or @devices.get(other) == (old @devices).get(other)
  }

  has_slot = @devices.size + max(@backends.size, backend_slots) + sign_in_slots < @slots
  if not @devices.has(device) and not has_slot { return none }

  @seats_given += 1
  @devices[device] = @seats_given
  Seat { device, number: @seats_given }
}

fn Seats.seat_backend(edit self) -> Seat {
  @seats_given += 1
  @backends.add(@seats_given)
  Seat { device: none, number: @seats_given }
}

fn Seats.vacate(edit self, device: DeviceKey?, number: Int) {
  @backends.swap_remove(number)
  if device is some(key) and @devices.get(key) == number { @devices.swap_remove(key) }
}

// A device that's already connected takes over its own seat.
pub fn admit_device(person: Str, device: Str) -> Seat {
  Room.seat_device((person, device)) else fail Refusal.unavailable
}

// The backend is never refused. Its seats are counted so that devices leave enough beside them.
pub fn admit_backend() -> Seat { Room.seat_backend() }
