// How a connection comes to hold a seat, and what becomes of the seat when it ends.
import shared_state
import tasks
import ./commands { Join, Refusal, Resume, wrong_resume }
import ./member { Member, Name, Profile }
import ./rooms { Broker, Link, Replaced, Rooms, SeatId }
import ./passwords
import ./saved { Backlog, SavedMember, Saved, database, save, save_in_place }
import ./tables
import ./turns { Turn }

// One connection's hold on a seat. However the connection ends, its Visit is dropped.
pub unique type Visit {
  pub readonly room: Name,
  pub readonly link: Link,
  pub readonly member: Frozen<Member>,
} cleanup depart(room, link)

pub fn join(request: Join, zones: Path) -> Visit {
  Join { room, name, profile } = request
  member = new_member(name, profile, zones)
  id = shared_state.change(Broker, (state, tx) => state.join(edit tx, room, member)) catch e {
    fail Refusal {
      reason: match e {
        :name_taken => "that name is taken in this room"
        :room_full => "a room holds at most {rooms.max_room_size} members"
      },
    }
  }

  Visit { room, link: Link { id }, member: Frozen.of(member) }
}

// Reads the table that a profile names, and refuses it if there's no such zone.
fn new_member(name: Name, profile: Profile, zones: Path) -> Member {
  table = tables.member_table(zones, profile.zone_name) catch e { fail tables.unreadable(e) }
  member_with(name, profile, table) else fail Refusal {
    reason: "write a zone like Asia/Jerusalem, or a rule like TZ=EST5EDT,M3.2.0,M11.1.0",
  }
}

fn member_with(name: Name, take profile: Profile, take table: List<u8>) -> Member? {
  zone = Frozen.of(try tables.member_zone(profile.zone_name, table))
  Member { name, profile, table, zone }
}

pub fn resume(request: Resume, zones: Path) -> (Visit, Backlog) {
  // A seat is only taken, or its messages read, with a password that matches its hash.
  claim before Rooms.resume(_, _, _, id) {
    last lock_on(request.room, request.name) returned some(latest)
      and latest.id == id
      and passwords.matches(request.password, some(latest.password_hash)) returned true
  }

  claim before Saved.backlog(_, id, _) { Rooms.resume(id: id) returned _ }

  // The same goes for changing its zone and hours, which the room only hears of once it's saved.
  claim before save_relocation(id, _) {
    last lock_on(request.room, request.name) returned some(latest)
      and latest.id == id
      and passwords.matches(request.password, some(latest.password_hash)) returned true
  }

  claim before Rooms.relocate(_, _, _, id, _) {
    Rooms.resume(id: id) returned _ and save_relocation(id: id) returned _
  }

  // One that's refused changes nothing in the room, and hasn't tried to save unless a save failed.
  claim if fails { shared_state.change never called }
  claim if fails { save never called or save failed _ }

  lock = lock_on(request.room, request.name)
  is_right = passwords.matches(request.password, lock?.password_hash)
  id = lock?.id else fail wrong_resume()
  if not is_right { fail wrong_resume() }

  wanted = request.new_profile()
    .map(profile => SavedMember.of(request.room, new_member(request.name, profile, zones)))

  // The seat may have been given up in that time, or given another password.
  turn = turns.wait_for(request.room)
  if lock_on(request.room, request.name) != lock { fail wrong_resume() }

  unfinished = wanted.map(_ => UnfinishedRelocation { id, before: database.state().member(id) })
  cut_off = if wanted is some(new) {
    save_relocation(id, new)
  } else {
    save_in_place(state => state.come_back(id))
  }

  (room, member) = kept_member(id)
  link = shared_state.change(Broker, (state, tx) => {
    resumed = state.resume(edit tx, room, id)
    if wanted is not none { state.relocate(edit tx, room, id, member) }
    resumed
  })

  if take unfinished is some(finished) { finished.cancel_cleanup() }
  visit = Visit { room, link, member: Frozen.of(member) }
  received = received_at(id) else panic("the seat was just resumed")
  backlog = database.state().backlog(id, received)
  turn.end()
  (visit, Backlog { ..backlog, lost: backlog.lost + cut_off })
}

// Saves the relocation and the return as one change, which may need more room for the table.
fn save_relocation(id: SeatId, wanted: SavedMember) -> Int {
  claim before Saved.relocate(_, relocated, to) { relocated == id and to == wanted }

  save((state, _) => {
    state.relocate(id, wanted)
    state.come_back(id)
  })
}

// A relocation may reach the disk even though its save fails, or its task is stopped. The room
// hasn't heard of it then, so it's undone before the turn ends.
unique type UnfinishedRelocation { id: SeatId, before: SavedMember }
  cleanup undo_relocation(id, before)

fn undo_relocation(id: SeatId, before: SavedMember) {
  loop {
    // Even if there's nothing to undo yet, this waits for a save that's under way.
    save_in_place(state => if state.member(id) != before { state.put_back(id, before) }) catch _ {}

    if database.state().member(id) == before or tasks.sleep(1s) is not :woke { return }
  }
}

data Lock { id: SeatId, password_hash: Text }

// Returns none unless the room has a kept seat with that name, which hasn't expired.
fn lock_on(room: Name, name: Name) -> Lock? {
  id = try shared_state.read(Broker, state => state.seat_named(room, name))
  kept = try database.state().seats.get(id)
  if kept.has_expired(Clock.now()) { return none }
  Lock { id, password_hash: kept.password_hash }
}

// Returns a kept seat's room and its member, as they're saved.
fn kept_member(id: SeatId) -> (Name, Member) {
  row = database.state().member(id)
  member = member_with(row.name, row.profile(), row.table)
    else panic("the zone was read when its member gave it")
  (row.room, member)
}

// Whatever a connection changes, it does in its room's turn, and only while the seat is its own.
pub fn Visit.wait_for_turn(self) -> Turn {
  turn = turns.wait_for(@room)
  if not is_current(@link) { fail Replaced {} }
  turn
}

fn is_current(link: Link) -> Bool { shared_state.read(Broker, state => state.is_current(link)) }

// Makes the seat outlast its connection.
pub fn Visit.stay(self, password: Str) {
  hash = passwords.hash(password)
  turn = @wait_for_turn()
  if not save((state, _) => state.keep(@link.id, SavedMember.of(@room, @member.value), hash)) {
    fail Refusal { reason: "the broker keeps at most {saved.max_kept_seats} seats" }
  }

  turn.end()
}

pub fn Visit.leave(self) {
  turn = @wait_for_turn()
  give_up(@room, @link.id)
  turn.end()
}

fn give_up(room: Name, id: SeatId) {
  if saved.is_kept(id) { save_in_place(state => state.remove(id)) }
  shared_state.change(Broker, (state, tx) => state.leave(edit tx, room, id))
}

// Runs `write`, which sends a held message or a LOST, and counts it as received if that succeeds.
pub fn Visit.hand_over<E>(self, receipt: Int, write: fn() fails E) {
  count = shared_state.change(Broker, (state, _) => state.begin_write(@link, receipt))
  write() catch e {
    // It stays held, unless a new connection has gone on without it.
    if not is_current(@link) {
      save_in_place(state => state.add_cut_off(@link.id, count)) catch _ {}
    }

    fail e
  }

  shared_state.change(Broker, (state, _) => state.end_write(@link))
}

fn received_at(id: SeatId) -> Int? { shared_state.read(Broker, state => state.received(id)) }

// Until this is saved, a crash repeats those messages. If it fails, the next one makes up for it.
pub fn save_receipts(id: SeatId) {
  received = received_at(id) else return
  kept = database.state().seats.get(id) else return
  if received <= kept.received { return }
  save_in_place(state => state.receive(id, received)) catch _ {}
}

fn depart(room: Name, link: Link) {
  if saved.is_kept(link.id) {
    shared_state.change(Broker, (state, tx) => state.go_away(edit tx, room, link))
    save_receipts(link.id)
    review_absence(room, link.id) catch _ {}  // If it can't be saved now, `watch_absences` does it.
  } else {
    shared_state.change(Broker, (state, tx) => state.leave(edit tx, room, link.id))
  }
}

// If the member is away, this saves when that began, or gives up their seat once it has expired.
fn review_absence(room: Name, id: SeatId) {
  turn = turns.wait_for(room)
  now = Clock.now()
  kept = database.state().seats.get(id) else return
  if not is_away(id) { return }
  if kept.away_since is none { save_in_place(state => state.start_absence(id, now)) }
  if kept.has_expired(now) { give_up(room, id) }
  turn.end()
}

pub fn is_away(id: SeatId) -> Bool { shared_state.read(Broker, state => state.is_away(id)) }

// If the disk fails, the rest wait for the next time.
fn review_absences() {
  now = Clock.now()
  for (id, kept) in database.state().seats.all().to_list() {
    is_due = is_away(id) and (kept.away_since is none or kept.has_expired(now))
    if is_due and saved.is_kept(id) {
      review_absence(database.state().member(id).room, id) catch _ { return }
    }
  }
}

pub fn watch_absences() {
  while tasks.sleep(1s) is :woke { review_absences() }
}

// Puts the kept seats back in their rooms as the broker starts, with their members away.
pub fn restore_seats() {
  for (id, kept) in database.state().seats.all().to_list() {
    (room, member) = kept_member(id)
    shared_state.change(Broker, (state, _) => state.restore(room, id, member, kept.received))
  }

  review_absences()
}
