// Serves one device, for as long as it stays connected.
import json
import server/listener
import ./devices { Caller }
import ./protocol { DeviceRequest, Reply, SetPrivacy, Welcome }
import ./state { database }

const max_silence = 60s

pub fn serve(edit connection: listener.Connection, caller: Caller) {
  connection.idle_timeout = max_silence
  privacy = database.state().devices.privacy_of(caller)
  welcome = Welcome { person: caller.person, device: caller.device, privacy }
  connection.send(protocol.line(Reply.welcome(welcome)))
  loop {
    connection.mark_idle()
    request = json.decode_strict<DeviceRequest>(connection.read_line(protocol.max_line_size))
    connection.send(protocol.line(protocol.reply_or_refusal(() => respond(caller, request))))
  }
}

fn respond(caller: Caller, request: DeviceRequest) -> Reply {
  match request {
    :read(id) => state.save((saved, _) => {
      saved.devices.check_enrolled(caller)
      saved.inboxes.mark_read(caller.person, id)
    })
    :set_privacy(SetPrivacy { privacy }) =>
      state.save((saved, _) => saved.devices.set_privacy(caller, privacy))
  }

  :ok
}
