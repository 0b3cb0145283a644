// ring-one --listen HOST:PORT [--data FOLDER]
//
// A notification broker that copies a message to all of a person's devices, and tells one of them
// to ring. BACKEND_TOKENS holds the tokens that the backend signs in with, as `name:token,…`.

import cli
import net
import system
import tasks
import server/config
import server/listener
import server/saved_state
import ./devices
import ./inboxes
import ./live { Live }
import ./mutes
import ./privacy
import ./ringer
import ./room { Room, Seats }
import ./session
import ./state { database }
import ./talk
import ./tray

// These are the only ways to post a message, to mark one as read, to make a copy of one or to mute,
// so their claims cover the whole broker.
claim never uses inboxes.Inboxes.post except [state.State.post]
claim never uses inboxes.Inboxes.mark_read except [state.State.mark_read]
claim never uses privacy.Message.copy_for except [tray.Tray.update_copies]
claim never uses tray.Tray.update_copies except [session.Session.send_notices]
claim never uses mutes.Mutes.set except [state.State.mute]

// Likewise, this is the only way for a message to get into a call.
claim never uses ringer.Ringer.announce except [live.Person.announce_saved]

// This leaves out what connected devices need, so the broker goes by room.stet's levels instead.
claim never uses config.has_memory_for_growth

// Only a device's own request can make its setting less strict.
claim never uses devices.Devices.set_privacy except [session.Session.respond]

data Options is cli.Cli {
  listen: net.Address,  // where the backend and the devices connect
  data: cli.File?,      // the folder for devices and unread messages (data by default)
}

fn serve(address: net.Address, backend_tokens: config.Tokens) {
  has_listened = listener.serve(
    address.host,
    address.port,
    talk.options,
    port => Console.line("listening on {address.line_with_port(port)}"),
    connection => talk.handle_connection(edit connection, backend_tokens),
    talk.send_goodbye,
    background: live.tidy_up,
  )
  if not has_listened { tasks.quit(1) }
}

// The exit code is 2 for a bad setting, 3 if the data is in use, 4 if it's damaged, and 1 for any
// other failure.
pub fn main() {
  system.private_file_modes()  // so that this machine's other users can't read the messages
  options = cli.read<Options>("ring-one")
  backend_tokens = config.tokens_from_env("BACKEND_TOKENS")
  folder: Path = options.data?.path() else "data"
  seats = Seats(talk.options.effective_max_connections())
  with saved_state.Store = database.open_in(folder), Live = live.new(), Room = seats {
    database.upkeep().run(() => serve(options.listen, backend_tokens))
  }
}
