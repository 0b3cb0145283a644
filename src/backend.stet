// Serves the social network's backend, which may act for any person.
import codec
import json
import server/listener
import ./live
import ./names { MessageId }
import ./protocol { BackendRequest, Credentials, Enroll, Post, Reply, Revoke }
import ./refusal { Refusal }
import ./room
import ./state { database }

pub fn serve(edit connection: listener.Connection) {
  _seat = room.admit_backend()
  connection.idle_timeout = forever  // TCP keepalive drops a dead one.
  connection.send(protocol.line(Reply.ok))
  loop {
    connection.mark_idle()
    request = json.decode_strict<BackendRequest>(connection.read_line(protocol.max_line_size))
    connection.send(protocol.line(protocol.reply_or_refusal(() => respond(request))))
  }
}

fn respond(request: BackendRequest) -> Reply {
  match request {
    :enroll(Enroll { person, device, privacy }) => {
      // Replacing a token takes no more room, and has to work if the old one has leaked.
      is_new = not database.state().devices.has(person, device)
      if is_new and not room.has_memory_for_data() { fail Refusal.unavailable }

      token = codec.hex(Random.bytes(16))
      state.save((saved, _) => saved.devices.enroll(person, device, privacy, token))
      live.forget_device(person, device)
      :enrolled(Credentials { token })
    }
    :revoke(Revoke { person, device }) => {
      state.save((saved, tx) => {
        tx.allow_when_full()
        saved.devices.revoke(person, device)
      })

      live.forget_device(person, device)
      :ok
    }
    :post(Post { person, conversation, number, sender, text }) => {
      id = MessageId { conversation, number }
      _arrival = live.begin_post(person, id)
      state.save((saved, tx) => saved.post(person, id, sender, text, tx.now))
      :ok
    }
  }
}
