// The enrolled devices. Only a hash of each one's token is saved.
part proofs/devices

import sha256
import server/store
import ./names { DeviceKey, Name }
import ./privacy { Privacy }
import ./refusal { Refusal }

const max_devices_per_person = 16

pub type TokenHash = [u8; 32]

data Device { token_hash: TokenHash, privacy: Privacy }
data DeviceIndexes { token_hash: store.Index<TokenHash> }

DeviceIndexes is store.Indexes<DeviceKey, Device> {
  fn add_keys(edit self, _key: DeviceKey, device: Device) {
    @token_hash.add_unique(device.token_hash)
  }
}

pub type Devices {
  rows: store.Table<DeviceKey, Device, store.InMemory, DeviceIndexes> = store.Table(),
}

pub Devices is store.Tables

// A device that has signed in. A connection can outlive its token, so check this at each use.
pub type Caller {
  pub readonly person: Text,
  pub readonly device: Text,
  pub readonly token_hash: TokenHash,
}

pub fn Devices.new() -> Devices { Devices {} }

pub fn Devices.has(self, person: Name, device: Name) -> Bool { @rows.has((person, device)) }

// This is a rule, which State.rules applies to every change. A setting can become less strict only
// while its token stays the same, as it does when the device itself chooses.
pub fn Devices.new_tokens_keep_privacy(self, before: Devices) -> Bool {
  @rows.all_changes(before.rows, (_, old_row, new_row) => {
    was = old_row else return true
    now = new_row else return true
    now.token_hash == was.token_hash
      or (was.privacy, now.privacy) is (:open, _) | (:private, :private) | (_, :discreet)
  })
}

// The caller's device is enrolled, and still has the token that it signed in with.
pub spec fn Devices.accepts(self, caller: Caller) -> Bool {
  @rows.row((caller.person, caller.device)) is some(row) and row.token_hash == caller.token_hash
}

// If the person already has a device of this name, this replaces it, and its token stops working.
// It keeps its setting if that's stricter, since the backend can't know what its user has chosen.
pub fn Devices.enroll(edit self, person: Name, device: Name, privacy: Privacy, token: Str) {
  claim succeeds == ((old @rows).has((person, device)) or (old @rows).count_under(person) < 16)
  claim if fails { identical(self, old self) }

  // The device now has this token and the stricter setting, and no other device changes.
  spec was = (old @rows).row((person, device))?.privacy else :open
  spec kept = if was is :open or privacy is :discreet { privacy } else { was }
  claim if succeeds {
    @rows.row((person, device)) == Device { token_hash: sha256.sha256(token), privacy: kept }
      and @rows.differs_only_at(old @rows, (person, device))
  }

  if not @rows.has((person, device)) and @rows.count_under(person) >= max_devices_per_person {
    fail Refusal.too_many_devices
  }

  setting = privacy.or_stricter(@rows.get((person, device))?.privacy else privacy)
  @rows.put((person, device), Device { token_hash: sha256.sha256(token), privacy: setting })
}

pub fn Devices.revoke(edit self, person: Name, device: Name) {
  // The device is shut out, whichever token it signed in with, and no other device changes.
  claim every caller: Caller {
    if caller.person == person and caller.device == device { not @accepts(caller) }
  }

  claim @rows.differs_only_at(old @rows, (person, device))

  @rows.remove((person, device))
}

pub fn Devices.sign_in(self, token: Str) -> Caller? {
  // A token signs in only as the device that it's enrolled for, and is refused only if there's
  // none.
  claim if result is some(caller) {
    @accepts(caller) and caller.token_hash == sha256.sha256(token)
  } else {
    every key: DeviceKey { @rows.row(key)?.token_hash != sha256.sha256(token) }
  }

  token_hash = sha256.sha256(token)
  ((person, device), _) = try @rows.find(it => it.token_hash, token_hash)
  Caller { person, device, token_hash }
}

// Fails if the caller's token has been revoked or replaced.
pub fn Devices.check_enrolled(self, caller: Caller) {
  claim if @accepts(caller) { succeeds } else { fails :revoked }

  if @rows.get((caller.person, caller.device))?.token_hash != caller.token_hash {
    fail Refusal.revoked
  }
}

pub fn Devices.privacy_of(self, caller: Caller) -> Privacy {
  claim succeeds == @accepts(caller)
  claim if succeeds { @rows.row((caller.person, caller.device))?.privacy == result }

  @check_enrolled(caller)
  @rows.get((caller.person, caller.device))?.privacy else panic("the device is enrolled")
}

pub fn Devices.set_privacy(edit self, caller: Caller, privacy: Privacy) {
  claim succeeds == (old self).accepts(caller)
  claim if fails { identical(self, old self) }
  claim if succeeds {
    @privacy_of(caller) == privacy
      and @rows.differs_only_at(old @rows, (caller.person, caller.device))
  }

  // A late change can't bring back a token that has been revoked or replaced.
  claim every other: Caller { @accepts(other) == (old self).accepts(other) }

  @check_enrolled(caller)
  @rows.put((caller.person, caller.device), Device { token_hash: caller.token_hash, privacy })
}
