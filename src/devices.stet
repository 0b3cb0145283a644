// The enrolled devices. Only a hash of each one's token is saved.
import sha256
import server/store
import ./names { Name }
import ./privacy { Privacy }
import ./refusal { Refusal }

const max_devices_per_person = 16

type TokenHash = [u8; 32]

data Device { token_hash: TokenHash, privacy: Privacy }

// A row's key is its person and its device's name.
pub type Devices { rows: store.Table<(Text, Text), Device> = store.Table() }

pub Devices is store.Tables

pub fn Devices.new() -> Devices { Devices {} }

// If the person already has a device of this name, this replaces it.
pub fn Devices.enroll(edit self, person: Name, device: Name, privacy: Privacy, token: Str) {
  if not @rows.has((person, device)) and @rows.count_under(person) >= max_devices_per_person {
    fail Refusal.too_many_devices
  }

  @rows.put((person, device), Device { token_hash: sha256.sha256(token), privacy })
}
