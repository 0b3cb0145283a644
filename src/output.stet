// Writes to a device without ever waiting, so that its session goes on listening while it's behind.
import net
import tasks
import server/listener

// A device's requests aren't taken in while this much is waiting, or their replies would pile up.
const max_unsent_size = 64 << 10

pub type Output {
  socket: net.ConnId,
  unsent: List<u8> = [],
  pub readonly blocked_since: MonotonicTime? = none,  // This is none if everything has been sent.
}

pub fn Output.new(socket: net.ConnId) -> Output { Output { socket } }

pub fn Output.is_blocked(self) -> Bool { not @unsent.is_empty() }

pub fn Output.has_room(self) -> Bool { @unsent.size < max_unsent_size }

// The system may have taken megabytes that the device hasn't.
pub fn Output.is_far_behind(self) -> Bool {
  @is_blocked() or Net.unacked_bytes(@socket) > max_unsent_size
}

pub fn Output.send(edit self, bytes: [u8]) {
  @unsent.extend(bytes)
  @write_what_fits()
}

pub fn Output.write_what_fits(edit self) {
  if @unsent.is_empty() { return }
  :sent(size) = Net.write_some(@socket, @unsent) else fail listener.EndReason.aborted
  @unsent = copy @unsent[size..]
  @blocked_since = if @is_blocked() { @blocked_since else Clock.monotonic() } else { none }
}

// Waits until more can be written or a request can be taken in, or else until `other_wait` ends.
pub fn Output.wait_for_socket_or(self, other_wait: concurrent fn()) {
  to_read: List<net.ConnId> = if @has_room() { [@socket] } else { [] }
  _ = tasks.cancel_when(() => Net.wait_for_any(to_read, [@socket]), other_wait)
  if tasks.is_canceled() { fail listener.EndReason.aborted }
}
