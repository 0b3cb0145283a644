// What happens when a connection's cleanup is lost.
import sha256
import system { FakeDisk, FakeEnv }
import server/saved_state
import ../privacy { Screen }
import ../room { Room, Seats }

with Fs, Disk, FileInfo, FileControl = FakeDisk.new(), Env = FakeEnv.new(), Room = Seats(slots: 100)

fn connect_and_report(device: Str, screen: Screen, on_display: Text? = none) -> Link {
  link = connect("ann", device)
  token_hash = sha256.sha256(device)
  link.report(Presence { token_hash, screen, last_active: Clock.monotonic(), on_display })
  link
}

// A connection's cleanup is stopped if memory is short, and then the connection ends like this.
fn vanish(take link: Link) { link.cancel_cleanup() }

fn Link.is_ringing(self) -> Bool {
  @begin_due_turns(sha256.sha256(@device), database.state(), Clock.monotonic(), Clock.now()).rings
    .has(message)
}

test "a viewer that has vanished keeps the others quiet for just its minute" {
  with saved_state.Store = database.open_in("data"), Live = new() {
    (delay, rings) = each((59s, false), (60s, true))
    vanish(connect_and_report("laptop", :unlocked, "chat"))
    _ = tasks.sleep(delay)
    phone = connect_and_report("phone", :locked)
    post_message()
    expect phone.is_ringing() == rings
  }
}

test "whatever a vanished device reported, it has no effect after a minute" {
  with saved_state.Store = database.open_in("data"), Live = new() {
    vanish(connect_and_report("laptop", each(Screen.all), each("chat", "work")))
    _ = tasks.sleep(each(60s, 1h))
    post_message()

    phone = connect("ann", "phone")
    token_hash = sha256.sha256("phone")
    phone.report(Presence { token_hash, screen: :off, last_active: Clock.monotonic() - 1h })
    expect phone.is_ringing()

    vanish(phone)
    _ = tasks.within(7m, tidy_up)
    expect shared_state.read(Live, people => people.rows.in_use().is_empty())
  }
}

test "a vanished device gets no turn that comes due after its minute" {
  with saved_state.Store = database.open_in("data"), Live = new() {
    vanish(connect_and_report("laptop", :unlocked))
    _ = tasks.sleep(55s)
    phone = connect_and_report("phone", :unlocked)
    tablet = connect_and_report("tablet", :locked)
    post_message()
    expect phone.is_ringing()

    _ = tasks.sleep(11s)
    expect tablet.is_ringing()
  }
}
