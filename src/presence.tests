import sha256

fn first_of(laptop: (Screen, Duration), phone: (Screen, Duration)) -> Text? {
  now = Clock.monotonic()
  var devices = Map<Text, Presence>()
  for (name, (screen, idle)) in each(
    [("laptop", laptop), ("phone", phone)],
    [("phone", phone), ("laptop", laptop)],
  ) {
    devices[name] = Presence { token_hash: sha256.sha256(name), screen, last_active: now - idle }
  }

  likeliest(devices, [], now)
}

test "a device in use comes before one that was touched since and locked" {
  expect first_of(laptop: (:unlocked, 119s), phone: (:locked, 1s)) == "laptop"
}

test "an unlocked device that has been left alone doesn't" {
  expect first_of(laptop: (:unlocked, 120s), phone: (:off, 1m)) == "phone"
}

test "otherwise the last one touched comes first, and the screen breaks a tie" {
  expect first_of(laptop: (:unlocked, 9s), phone: (:unlocked, 8s)) == "phone"
  expect first_of(laptop: (:off, 1h), phone: (:locked, 2h)) == "laptop"
  expect first_of(laptop: (:off, 1h), phone: (:locked, 1h)) == "phone"
}

test "a tie still has a winner" {
  expect first_of(laptop: (:off, 1h), phone: (:off, 1h)) is not none
}
