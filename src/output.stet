// Writes to a device without ever waiting, so that its session goes on listening while it's behind.
import net
import tasks
import server/listener

// A device's requests aren't taken in while this much is waiting, or their replies would pile up.
const max_unsent_size = 64 << 10

pub type Output {
  socket: net.ConnId,
  unsent: List<u8> = [],  // The rest of a line that has been begun, and then any replies.
  pub readonly blocked_since: MonotonicTime? = none,  // This is none while the socket has room.
}

pub fn Output.new(socket: net.ConnId) -> Output { Output { socket } }

pub fn Output.is_blocked(self) -> Bool { @blocked_since is not none }

// The system may have taken megabytes that the device hasn't.
pub fn Output.is_far_behind(self) -> Bool {
  @is_blocked() or Net.unacked_bytes(@socket) > max_unsent_size
}

pub fn Output.has_room(self) -> Bool { @unsent.size < max_unsent_size }

// Sends a line now or later.
pub fn Output.send(edit self, line: [u8]) {
  @unsent.extend(line)
  @write_what_fits()
}

// Begins a line now or not at all, and returns whether it did.
pub fn Output.offer(edit self, line: [u8]) -> Bool {
  if not @unsent.is_empty() { return false }
  @send(line)
  if @unsent.size < line.size { return true }
  @unsent = []  // This frees the line's memory, which `clear` would keep while the device is stuck.
  false
}

pub fn Output.write_what_fits(edit self) {
  if @unsent.is_empty() { return }
  :sent(size) = Net.write_some(@socket, @unsent) else fail listener.EndReason.aborted
  @unsent.remove_range(0, size)
  if @unsent.is_empty() { @unsent.shrink_to_fit() }
  @blocked_since = if @unsent.is_empty() { none } else { @blocked_since else Clock.monotonic() }
}

// Waits until more can be written or a request can be taken in, or else until `other_wait` ends.
pub fn Output.wait_for_socket_or(edit self, other_wait: concurrent fn()) {
  to_read: List<net.ConnId> = if @has_room() { [@socket] } else { [] }
  outcome = tasks.cancel_when(() => Net.wait_for_any(to_read, [@socket]), other_wait)
  if tasks.is_canceled() { fail listener.EndReason.aborted }

  is_writable = outcome is :ready(indexes) and indexes.has(to_read.size)
  if is_writable { @blocked_since = none }
}
