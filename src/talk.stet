// The start and the end of each connection: who is calling, and what they're told last.
import json
import net
import tasks
import server/auth_throttle
import server/config
import server/listener
import ./backend
import ./protocol { Reply, SignIn }
import ./refusal { Refusal }
import ./room
import ./session
import ./state { database }

const sign_in_time = 10s

pub const options: listener.Options = listener.Options {
  read_timeout: 30s,
  request_read_timeout: 30s,
  shutdown_timeout: 4s,
  files_per_connection: 0,
  // The listener fits its slots into half of the memory limit, so it's told half of a slot's share.
  memory_per_connection: room.memory_per_slot / 2,
  limits: tasks.Limits { cpu: :per_slice(10s), memory: 8 << 20 },
}

pub fn handle_connection(edit connection: listener.Connection, backend_tokens: config.Tokens) {
  sign_in_and_serve(edit connection, backend_tokens) catch e {
    reply: Reply = match e {
      Refusal(refusal) => protocol.refused(refusal)
      json.Error(mistake) => protocol.refused(:bad_request, mistake.public_message())
      listener.EndReason(reason) => fail reason
    }

    connection.send(protocol.line(reply))
  }
}

fn sign_in_and_serve(edit connection: listener.Connection, backend_tokens: config.Tokens) {
  connection.mark_idle()
  line = tasks.limit_waits(sign_in_time, () => connection.read_line(protocol.max_line_size))
  match json.decode_strict<SignIn>(line) {
    :backend(credentials) => {
      _ = accepted(
        auth_throttle.verify_token_text(connection.socket, credentials.token, backend_tokens)
      )
      backend.serve(edit connection)
    }
    :device(credentials) => {
      source = auth_throttle.from_conn(connection.socket).unless_long_token_text(credentials.token)
      caller = accepted(
        auth_throttle.attempt(source, () => database.state().devices.sign_in(credentials.token))
      )
      session.serve(edit connection, caller)
    }
  }
}

fn accepted<T: Owned>(take outcome: auth_throttle.Outcome<T>) -> T {
  match take outcome {
    :valid(caller) => caller
    :invalid => fail Refusal.bad_token
    :try_later => fail Refusal.unavailable
  }
}

// The listener calls this whenever a connection ends, unless handle_connection returned normally.
pub fn send_goodbye(socket: net.Conn, reason: listener.EndReason) {
  reply = match reason {
    :full | :draining => protocol.refused(:unavailable)
    :too_long => protocol.refused(:bad_request, "the line is too long")
    :idle | :stopped(_) | :closed | :aborted => return
  }

  _ = Net.write(socket, protocol.line(reply))
}
