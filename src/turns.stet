// Lets one task at a time act on a room. What's saved and who's connected are changed in separate
// steps, with a wait for the disk between them, and nobody else may act in that gap.
import tasks
import ./member { Name }

const turn_ended = tasks.Notify.new()

pub shared port Turns = BusyRooms { try_start, end }

pub type BusyRooms { turns: Map<Text, Int> = Map(), next_number: Int = 0 }

pub fn new() -> BusyRooms { BusyRooms {} }

// A turn lasts until this is dropped. A cleanup may run twice, so each turn has its own number.
pub unique type Turn { key: Text, number: Int } cleanup Turns.end(key, number)

// Waits for the turn that's under way, which never waits for a client.
pub fn wait_for(room: Name) -> Turn {
  key = room.lower_ascii()
  loop {
    if Turns.try_start(key) is some(turn) { return turn }
    woken = tasks.uncanceled(forever, () => turn_ended.derive_from_text(key).wait())
    if woken is not :woke { panic("nothing can cut this wait short") }
  }
}

fn BusyRooms.try_start(edit self, key: Str) -> Turn? {
  if @turns.has(key) { return none }
  @next_number += 1
  @turns[key] = @next_number
  Turn { key, number: @next_number }
}

fn BusyRooms.end(edit self, key: Str, number: Int) {
  if @turns.get(key) == number { @turns.swap_remove(key) }
  turn_ended.derive_from_text(key).wake_all()
}

pub fn Turn.end(take self) {}
