// Why a request was refused. The client is sent the case's name.
pub table Refusal  | ends_connection: Bool {
  bad_request      | true  // The client may be speaking some other protocol.
  bad_token        | true
  revoked          | true  // The token was revoked or replaced after the device signed in.
  replaced         | true  // The device has signed in again on another connection.
  silent           | true  // The device has sent nothing for too long.
  too_many_devices | false
  too_many_mutes   | false
  not_posted       | false  // A read came before its post, and there's no room for it to wait.
  unavailable      | true   // The broker is full, is stopping or couldn't save a change.
}
