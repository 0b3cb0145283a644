// Everything that's saved on disk.
import error
import server/rules
import server/saved_state
import server/store
import ./devices { Devices }
import ./refusal { Refusal }

pub type State { pub devices: Devices = Devices() }

pub State is store.Tables

pub State is saved_state.Stored {
  fn rules(_before: State, _after: State, edit _tx: saved_state.Tx) {}
}

pub const database = saved_state.Database<State>.new()

// Makes one change, and returns once it's on disk. If it fails with `unavailable`, it may still
// have been saved. Any other refusal leaves the state as it was.
pub fn save<T: Copy + Owned>(
  change: pure fn(edit State, edit saved_state.Tx) -> T fails Refusal uses nothing,
) -> T fails Refusal {
  database.change(
    rules.no_caller(),
    (state, tx) => change(edit state, edit tx),
  ) catch error.Error(e) {
    Log.line("can't save a change: {e}")
    fail Refusal.unavailable
  }
}
