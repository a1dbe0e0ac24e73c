// What survives a restart: the seats that are kept, and the messages that they have yet to receive.
import sha256
import tasks
import server/rules
import server/saved_state
import server/store
import ./commands { Refusal }
import ./hours { WorkWeek }
import ./member { Member, Name, Profile }
import ./rooms { Seat, SeatId, message_line }

pub const max_kept_seats = 1000
const max_absence = 24h * 60
const max_held_messages = 1000
const max_held_size = 1 << 20

// The row of a kept seat's member. It's flat, as data folders have always had it, so other code
// goes through `SavedMember.of` and `profile`.
pub data SavedMember {
  room: Name,
  name: Name,
  zone_name: Text,
  table: List<u8>,
  hours: WorkWeek,
  profile_text: Text,
}

pub SavedMember is store.Row { profile_text as "profile" }

pub fn SavedMember.of(room: Name, member: Member) -> SavedMember {
  Profile { zone_name, hours, text } = member.profile
  SavedMember { room, name: member.name, zone_name, table: member.table, hours, profile_text: text }
}

pub fn SavedMember.profile(self) -> Profile {
  Profile { zone_name: @zone_name, hours: @hours, text: @profile_text }
}

// A seat's messages are numbered from 0. Those before `received` have been written to its member,
// those from there to `first` were dropped, and those from there to `next` are held, in `size`
// bytes.
pub data Kept {
  password_hash: Text,
  away_since: Moment? = none,
  received: Int = 0,
  first: Int = 0,
  next: Int = 0,
  size: Int = 0,
  cut_off: Int = 0,  // how many more were lost, partway out to a connection that had been replaced
}

pub fn Kept.has_expired(self, now: Moment) -> Bool {
  @away_since is some(since) and now - since >= max_absence
}

// Enough of a profile and its table to tell whether a note was made for them. Each held message may
// have one, so it only has hashes of the table and the hours.
pub data Fingerprint { zone_name: Text, table_hash: List<u8>, hours_hash: List<u8> }

pub fn fingerprint(profile: Profile, table: [u8]) -> Fingerprint {
  Fingerprint {
    zone_name: profile.zone_name,
    table_hash: sha256.sha256(table),
    hours_hash: sha256.sha256(profile.hours.outline()),
  }
}

fn SavedMember.fingerprint(self) -> Fingerprint { fingerprint(@profile(), @table) }

// Until its member relocates, it has no `made_for`, and its notes are for the zone and hours that
// they have.
pub data Held { sent: Moment, line: Text, made_for: Fingerprint? = none }

pub Held is store.Row {
  version = 2

  // Only the name of an old clock was saved, and it counts as old from then on.
  fn upgrade(take old: HeldV1) -> Held {
    made_for =
      old.old_zone.map(zone_name => Fingerprint { zone_name, table_hash: [], hours_hash: [] })
    Held { sent: old.sent, line: old.line, made_for }
  }
}

data HeldV1 { sent: Moment, line: Text, old_zone: Text? = none }
pub HeldV1 is store.Row

// A change writes each row that it touches whole, so what's large and seldom changes is kept apart.
pub type Saved {
  pub readonly seats: store.Table<SeatId, Kept> = store.Table(),
  members: store.Table<SeatId, SavedMember> = store.Table(),
  held: store.Table<(SeatId, Int), Held> = store.Table(),
}

pub Saved is store.Tables { members as "joined" }

pub Saved is saved_state.Stored {
  fn rules(_before: Saved, _after: Saved, edit _tx: saved_state.Tx) {}
}

pub const database = saved_state.Database<Saved>.new()

pub fn is_kept(id: SeatId) -> Bool { database.state().seats.has(id) }

// Makes a change, and returns once it's on the disk. A shutdown doesn't cut it short.
pub fn save<T: Copy + Owned>(change: saved_state.Edit<Saved, T>) -> T {
  tasks.uncanceled(forever, () => database.change(rules.no_caller(), change)) catch e {
    Log.line("couldn't save: {e}")
    fail Refusal {
      reason: if e.had_no_effect() {
        "the broker can't save that now, so try again later"
      } else {
        "the broker's disk failed, so that may or may not have been saved"
      },
    }
  }
}

// The same, for a change that needs no more room, and so is tried even if the disk is full.
pub fn save_in_place<T: Copy + Owned>(change: pure fn(edit Saved) -> T) -> T {
  save((state, tx) => {
    tx.allow_when_full()
    change(edit state)
  })
}

// Keeps a seat, or replaces its password. Returns false if no more can be kept.
pub fn Saved.keep(edit self, id: SeatId, member: SavedMember, password_hash: Text) -> Bool {
  claim result == ((old @seats).row(id) is not none or (old @seats).size() < 1000)
  claim if result {
    @seats.row(id)?.password_hash == password_hash
  } else {
    identical(self, old self)
  }

  claim @seats.differs_only_at(old @seats, id) and identical(@held, old @held)
  claim if (old @seats).row(id) is not none { identical(@members, old @members) }

  if @seats.update(id, kept => { kept.password_hash = password_hash }) { return true }
  if @seats.size() >= max_kept_seats { return false }
  @seats.insert(id, Kept { password_hash })
  @members.insert(id, member)
  true
}

pub fn Saved.keeps_any(self, seats: [Seat]) -> Bool { seats.any(seat => @seats.has(seat.id)) }

pub fn Saved.member(self, id: SeatId) -> SavedMember {
  @members.get(id) else panic("the seat is kept")
}

// Replaces a member's zone and hours. Their room and name keep the spelling that they joined with.
pub fn Saved.relocate(edit self, id: SeatId, wanted: SavedMember) {
  claim (old @members).row(id) is some(was)
    and @members.row(id) == SavedMember { ..wanted, room: was.room, name: was.name }

  // No other seat relocates, and no password or held message is lost or changed.
  claim @members.differs_only_at(old @members, id) and identical(@seats, old @seats)
  claim every key: (SeatId, Int) {
    @held.row(key)?.line == (old @held).row(key)?.line
      and @held.row(key)?.sent == (old @held).row(key)?.sent
  }

  // Each held message still says which clock and hours its notes were made for.
  claim @seats.row(id) is some(seat) and every number in seat.first..seat.next {
    @fingerprint_of(id, number) == (old self).fingerprint_of(id, number)
  }

  before = @member(id)
  @members.put(id, SavedMember { ..wanted, room: before.room, name: before.name })
  kept = @seats.get(id) else panic("the seat is kept")
  made_for = before.fingerprint()
  if wanted.fingerprint() == made_for { return }

  for number in kept.first..kept.next {
    invariant every at in kept.first..kept.next {
      @held.row((id, at))?.made_for
        == if at < number {
          (old self).fingerprint_of(id, at)
        } else {
          (old @held).row((id, at))?.made_for
        }
    }

    message = @message(id, number)
    if message.made_for is none { @held.put((id, number), Held { ..message, made_for }) }
  }
}

spec fn Saved.fingerprint_of(self, id: SeatId, number: Int) -> Fingerprint? {
  @held.row((id, number))?.made_for else @members.row(id).map(member => member.fingerprint())
}

// Undoes a relocation that never took effect.
pub fn Saved.put_back(edit self, id: SeatId, before: SavedMember) { @members.put(id, before) }

pub fn Saved.remove(edit self, id: SeatId) {
  @seats.remove(id)
  @members.remove(id)
  _ = @held.remove_range(:under(id))
}

// Holds a message for each seat that's kept, even if its member is here, since they may be cut off
// before it's written. Returns its number at each of those seats.
pub fn Saved.hold(
  edit self,
  sent: Moment,
  sender: Name,
  seats: [Seat],
  versions: [Text],
) -> List<Int?> {
  require versions.size == seats.size

  // Each seat is offered its own version, once, and no other seat is offered anything.
  claim Saved.hold_for.calls.size == seats.size and result.size == seats.size
  claim before Saved.hold_for(_, id, message) {
    id == seats[Saved.hold_for.calls.size].id
      and message.sent == sent
      and message.line == "MSG {sender} {versions[Saved.hold_for.calls.size]}"
  }

  var numbers = List<Int?>()
  for i, seat in seats {
    invariant Saved.hold_for.calls.size == i and numbers.size == i

    numbers.push(@hold_for(seat.id, Held { sent, line: message_line(sender, versions[i]) }))
  }

  numbers
}

fn Saved.hold_for(edit self, id: SeatId, message: Held) -> Int? {
  claim result == (old @seats).row(id)?.next
  claim @changes_only(old self, id)

  // It becomes the newest, and nothing that's dropped for it counts as received.
  claim if (old @seats).row(id) is some(before) {
    @seats.row(id) is some(after)
      and after.next == before.next + 1
      and after.received == before.received
      and after.first >= before.first
      and after.next - after.first <= 1000
      and (if after.first <= before.next { @held.row((id, before.next)) == message })
      and every number in after.first..before.next {
        @held.row((id, number)) == (old @held).row((id, number))
      }
  }

  // A seat that has room drops nothing.
  claim if (old @seats).row(id) is some(before)
      and before.next - before.first < 1000
      and before.size + message.line.size <= 1_048_576 {
    @seats.row(id)?.first == before.first
  }

  var kept = try @seats.get(id)
  number = kept.next
  @held.put((id, number), message)
  kept.next += 1
  kept.size += message.line.size
  while kept.next - kept.first > max_held_messages or kept.size > max_held_size {
    @remove_oldest(id, edit kept)
  }

  @seats.put(id, kept)
  number
}

// Records that the messages before number `received` have been written, or counted in a LOST that
// was.
pub fn Saved.receive(edit self, id: SeatId, received: Int) {
  claim @changes_only(old self, id)

  // No later message is removed, or counts as received.
  claim if (old @seats).row(id) is some(before) {
    @seats.row(id) is some(after)
      and after.next == before.next
      and after.received == max(before.received, received)
      and after.first == max(before.first, received)
      and every number in after.first..after.next {
        @held.row((id, number)) == (old @held).row((id, number))
      }
  }

  var kept = @seats.get(id) else return
  while kept.first < received {
    invariant every number: Int {
      number < kept.first or @held.row((id, number)) == (old @held).row((id, number))
    }

    @remove_oldest(id, edit kept)
  }

  kept.received = max(kept.received, received)
  @seats.put(id, kept)
}

pub fn Saved.add_cut_off(edit self, id: SeatId, count: Int) {
  _ = @seats.update(id, kept => { kept.cut_off += count })
}

pub fn Saved.start_absence(edit self, id: SeatId, now: Moment) {
  _ = @seats.update(id, kept => { kept.away_since = now })
}

// Returns how many messages were cut off since the member last came back.
pub fn Saved.come_back(edit self, id: SeatId) -> Int {
  kept = @seats.get(id) else panic("the seat is kept")
  @seats.put(id, Kept { ..kept, away_since: none, cut_off: 0 })
  kept.cut_off
}

// Whether all other seats and their messages are as they were.
spec fn Saved.changes_only(self, before: Saved, id: SeatId) -> Bool {
  @seats.differs_only_at(before.seats, id) and every other: SeatId {
    every number: Int {
      other == id or @held.row((other, number)) == before.held.row((other, number))
    }
  }
}

fn Saved.remove_oldest(edit self, id: SeatId, edit kept: Kept) {
  kept.size -= @message(id, kept.first).line.size
  @held.remove((id, kept.first))
  kept.first += 1
}

fn Saved.message(self, id: SeatId, number: Int) -> Held {
  @held.get((id, number)) else panic("a seat has each message from its first to its next")
}

// What a member has missed. `lost` were dropped, and the `messages` are numbered from `first`.
pub data Backlog { lost: Int, first: Int, messages: List<Held> }

// `received` may be ahead of what has been saved.
pub fn Saved.backlog(self, id: SeatId, received: Int) -> Backlog {
  // Each message that the seat hasn't received is either listed, in order, or counted as lost.
  claim @seats.row(id) is some(seat)
    and result.lost + result.messages.size == seat.next - received
    and result.lost == max(seat.first - received, 0)
    and result.first == received + result.lost
  claim every i, message in result.messages { @held.row((id, result.first + i)) == message }

  kept = @seats.get(id) else panic("the seat is kept")
  first = max(kept.first, received)
  messages = List.filled_by(kept.next - first, i => @message(id, first + i))
  Backlog { lost: first - received, first, messages }
}
