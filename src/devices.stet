// The enrolled devices. Only a hash of each one's token is saved.
import sha256
import server/store
import ./names { Name }
import ./privacy { Privacy }
import ./refusal { Refusal }

const max_devices_per_person = 16

type TokenHash = [u8; 32]
type DeviceKey = (Text, Text)  // The person, and then the device's name.

data Device { token_hash: TokenHash, privacy: Privacy }
data DeviceIndexes { token_hash: store.Index<TokenHash> }

DeviceIndexes is store.Indexes<DeviceKey, Device> {
  fn add_keys(edit self, _key: DeviceKey, device: Device) {
    @token_hash.add_unique(device.token_hash)
  }
}

pub type Devices {
  rows: store.Table<DeviceKey, Device, store.InMemory, DeviceIndexes> = store.Table(),
}

pub Devices is store.Tables

// A device that has signed in. A connection can outlive its token, so check this at each use.
pub type Caller { pub readonly person: Text, pub readonly device: Text, token_hash: TokenHash }

pub fn Devices.new() -> Devices { Devices {} }

// If the person already has a device of this name, this replaces it, and its token stops working.
pub fn Devices.enroll(edit self, person: Name, device: Name, privacy: Privacy, token: Str) {
  if not @rows.has((person, device)) and @rows.count_under(person) >= max_devices_per_person {
    fail Refusal.too_many_devices
  }

  @rows.put((person, device), Device { token_hash: sha256.sha256(token), privacy })
}

pub fn Devices.revoke(edit self, person: Name, device: Name) { @rows.remove((person, device)) }

pub fn Devices.sign_in(self, token: Str) -> Caller? {
  token_hash = sha256.sha256(token)
  ((person, device), _) = try @rows.find(it => it.token_hash, token_hash)
  Caller { person, device, token_hash }
}

// Fails if the caller's token has been revoked or replaced.
pub fn Devices.check_enrolled(self, caller: Caller) {
  if @rows.get((caller.person, caller.device))?.token_hash != caller.token_hash {
    fail Refusal.revoked
  }
}

pub fn Devices.privacy_of(self, caller: Caller) -> Privacy {
  @check_enrolled(caller)
  @rows.get((caller.person, caller.device))?.privacy else panic("the device is enrolled")
}

pub fn Devices.set_privacy(edit self, caller: Caller, privacy: Privacy) {
  @check_enrolled(caller)
  @rows.put((caller.person, caller.device), Device { token_hash: caller.token_hash, privacy })
}
