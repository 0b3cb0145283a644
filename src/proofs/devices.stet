// Proofs about a token's life. The broker never runs this code.
part of devices

// Once a device has been revoked or given a different token, its old one can't sign in as it, and a
// connection that's already open is refused.
pub fn old_token_stops_working(
  edit devices: Devices,
  person: Name,
  device: Name,
  token: Str,
  replacement: Text?,
  privacy: Privacy,
) -> Bool {
  claim succeeds and result

  caller = devices.sign_in(token) else return true
  if caller.person != person or caller.device != device { return true }

  if replacement is some(new_token) {
    if sha256.sha256(new_token) == sha256.sha256(token) { return true }
    devices.enroll(person, device, privacy, new_token)
  } else {
    devices.revoke(person, device)
  }

  devices.check_enrolled(caller) catch :revoked { return devices.sign_in(token) is none }
  false
}
