// What survives a restart: the seats that are kept.
import tasks
import server/rules
import server/saved_state
import server/store
import ./commands { Refusal }
import ./hours { WorkWeek }
import ./member { Name }
import ./rooms { SeatId }

pub const max_kept_seats = 1000

// What a member joined with. `table` is their time zone's, and is empty if they brought a rule.
pub data Joined {
  room: Name,
  name: Name,
  zone_name: Text,
  table: List<u8>,
  hours: WorkWeek,
  profile: Text,
}

pub data Kept { password_hash: Text }

// A change writes each row that it touches whole, so what's large and never changes is kept apart.
pub type Saved {
  pub readonly seats: store.Table<SeatId, Kept> = store.Table(),
  pub readonly joined: store.Table<SeatId, Joined> = store.Table(),
}

pub Saved is store.Tables

pub Saved is saved_state.Stored {
  fn rules(_before: Saved, _after: Saved, edit _tx: saved_state.Tx) {}
}

pub const database = saved_state.Database<Saved>.new()

pub fn is_kept(id: SeatId) -> Bool { database.state().seats.has(id) }

// Makes a change, and returns once it's on the disk. A shutdown doesn't cut it short.
pub fn save<T: Copy + Owned>(change: saved_state.Edit<Saved, T>) -> T {
  tasks.uncanceled(forever, () => database.change(rules.no_caller(), change)) catch e {
    Log.line("couldn't save: {e}")
    fail Refusal {
      reason: if e.had_no_effect() {
        "the broker can't save that now, so try again later"
      } else {
        "the broker's disk failed, so that may or may not have been saved"
      },
    }
  }
}

// Keeps a seat, or replaces its password. Returns false if no more can be kept.
pub fn Saved.keep(edit self, id: SeatId, joined: Joined, password_hash: Text) -> Bool {
  if @seats.update(id, kept => { kept.password_hash = password_hash }) { return true }
  if @seats.size() >= max_kept_seats { return false }
  @seats.insert(id, Kept { password_hash })
  @joined.insert(id, joined)
  true
}

pub fn Saved.remove(edit self, id: SeatId) {
  @seats.remove(id)
  @joined.remove(id)
}
