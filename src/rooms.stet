// The state that all connections share: who is in which room, and what each has yet to be sent.
import shared_state { Queue, SharedState, Table, Tx, Visitor }
import tasks
import ./member { Member, Name }

pub const max_room_size = 100
const max_outbox_size = 1 << 20  // A member who falls further behind than this is disconnected.
const output_added = tasks.Notify.new()

pub shared port Broker = SharedState<Rooms>

// A place in a room, from a JOIN until it's given up. Later seats have higher ids. While the broker
// runs, an id is never used again, even by someone who joins under the same name.
pub type SeatId = distinct Int

// `relocations` counts the times that the member's zone and hours have been replaced.
pub data Seat { id: SeatId, member: Frozen<Member>, relocations: Size = 0 }

// One of the connections that a seat has had. They're numbered from 0, and only the latest counts.
pub data Link { id: SeatId, number: Int = 0 }

// If it has a `receipt`, the kept seat has received that many messages once this is written.
pub data Line { text: Text, receipt: Int? = none }

// A kept seat has `received` that many messages. `begun` also counts one that's being written.
type Outbox {
  link_number: Int = 0,
  is_away: Bool = false,
  received: Int = 0,
  begun: Int = 0,
  lines: Queue<Line> = Queue(),
  size: Int = 0,
  has_overflowed: Bool = false,
}

pub type Rooms {
  seats: Table<Text, List<Seat>> = Table(),  // by the room's name in lower case
  outboxes: Table<SeatId, Outbox> = Table(),
  next_id: Int = 0,
}

fn Outbox.visit_tables(edit self, edit visitor: Visitor) { @lines.visit(edit visitor) }

fn Rooms.visit_tables(edit self, edit visitor: Visitor) {
  @seats.visit(edit visitor)
  @outboxes.visit_with_rows(edit visitor, Outbox.visit_tables)
}

pub fn new() -> SharedState<Rooms> { shared_state.new(Rooms {}, Rooms.visit_tables) }

pub type JoinRefusal = name_taken | room_full

pub fn Rooms.join(edit self, edit tx: Tx, room: Name, member: Member) -> SeatId {
  // The member gets a new seat in this room, and in no other.
  claim if succeeds {
    result == SeatId(old @next_id)
      and @next_id == old @next_id + 1
      and @seats_in(room).map(seat => seat.id)
        == (old self).seats_in(room).map(seat => seat.id) + [result]
  }

  claim every key: Text {
    key == room.lower_ascii() or identical(@seats.get(key), (old @seats).get(key))
  }

  present = @seats_in(room)
  if present.size >= max_room_size { fail JoinRefusal.room_full }
  if present.any(seat => seat.member.name.equals_no_case_ascii(member.name)) {
    fail JoinRefusal.name_taken
  }

  for seat in present {
    @deliver(edit tx, seat.id, "JOINED {member.name} {member.profile.text}")
  }

  id = SeatId(@next_id)
  @next_id += 1
  @seats.get_or_insert(room.lower_ascii(), []).push(Seat { id, member: Frozen.of(member) })
  @outboxes.put(id, Outbox {})
  id
}

pub fn Rooms.leave(edit self, edit tx: Tx, room: Name, id: SeatId) {
  claim every key: Text {
    key == room.lower_ascii() or identical(@seats.get(key), (old @seats).get(key))
  }

  claim every seat in (old self).seats_in(room) {
    seat.id == id or any kept in @seats_in(room) { kept.id == seat.id }
  }

  var present = @seats_in(room)
  at = present.find_where(seat => seat.id == id) else return
  leaver = present.remove(at)
  @outboxes.remove(id)
  for seat in present { @deliver(edit tx, seat.id, "LEFT {leaver.member.name}") }

  key = room.lower_ascii()
  if present.is_empty() { @seats.remove(key) } else { @seats.put(key, present) }
}

// Puts back a seat that was kept through a restart. They have to come in the order of their ids.
pub fn Rooms.restore(edit self, room: Name, id: SeatId, member: Member, received: Int) {
  require Int(id) >= @next_id

  @next_id = Int(id) + 1
  @seats.get_or_insert(room.lower_ascii(), []).push(Seat { id, member: Frozen.of(member) })
  @outboxes.put(id, Outbox { is_away: true, received, begun: received })
}

pub fn Rooms.go_away(edit self, edit tx: Tx, room: Name, link: Link) {
  claim identical(@seats, old @seats)
  claim if not (old self).is_current(link) { identical(self, old self) }

  if not @is_current(link) { return }
  received = @outboxes.at(link.id).received
  @outboxes.put(link.id, Outbox {
    link_number: link.number,
    is_away: true,
    received,
    begun: received,
  })

  @announce(edit tx, room, link.id, "AWAY")
}

// Gives the seat to a new connection, in place of any that it has. A message that's being written
// stays with the old one, which can't be told anything until that line ends.
pub fn Rooms.resume(edit self, edit tx: Tx, room: Name, id: SeatId) -> Link {
  claim identical(@seats, old @seats)
  claim result.id == id and @is_current(result) and not (old self).is_current(result)

  if @is_away(id) { @announce(edit tx, room, id, "BACK") }
  link = Link { id, number: @outboxes.at(id).link_number + 1 }
  begun = @outboxes.at(id).begun
  @outboxes.put(id, Outbox { link_number: link.number, received: begun, begun })
  tx.wake_all(output_notify(id))
  link
}

// Replaces a member's zone and hours, and tells the room unless they're written as before.
pub fn Rooms.relocate(edit self, edit tx: Tx, room: Name, id: SeatId, member: Member) {
  // Everyone keeps their place, and nobody else's zone or hours change.
  spec before = (old self).seats_in(room)
  claim @seats_in(room).map(seat => seat.id) == before.map(seat => seat.id)
  claim any seat in @seats_in(room) { seat.id == id and identical(seat.member.value, member) }
  claim every i, seat in before { seat.id == id or identical(@seats_in(room)[i], seat) }
  claim every key: Text {
    key == room.lower_ascii() or identical(@seats.get(key), (old @seats).get(key))
  }

  var present = @seats_in(room)
  at = present.find_where(seat => seat.id == id) else panic("the seat is in this room")
  is_news = present[at].member.profile.text != member.profile.text
  present[at] = Seat { id, member: Frozen.of(member), relocations: present[at].relocations + 1 }
  @seats.put(room.lower_ascii(), present)
  if is_news {
    @announce(edit tx, room, id, "MOVED", " {member.profile.text}")
  }
}

pub fn Rooms.is_current(self, link: Link) -> Bool {
  @outboxes.get(link.id) is some(outbox)
    and outbox.link_number == link.number
    and not outbox.is_away
}

pub fn Rooms.seat_named(self, room: Name, name: Name) -> SeatId? {
  @seats_in(room).first_where(seat => seat.member.name.equals_no_case_ascii(name))?.id
}

// Tells the rest of the room that a member has gone away, come back or relocated.
fn Rooms.announce(edit self, edit tx: Tx, room: Name, id: SeatId, news: Str, details: Str = "") {
  present = @seats_in(room)
  subject = present.first_where(seat => seat.id == id) else panic("the seat is in this room")
  for seat in present {
    if seat.id != id {
      @deliver(edit tx, seat.id, "{news} {subject.member.name}{details}")
    }
  }
}

pub fn Rooms.is_away(self, id: SeatId) -> Bool { @outboxes.get(id)?.is_away else false }

// Returns the room's members, in the order that they joined.
pub fn Rooms.seats_in(self, room: Name) -> List<Seat> {
  if @seats.get(room.lower_ascii()) is some(seats) { seats } else { [] }
}

// Returns the same seats as they are now, or none if nobody has relocated since they were listed.
pub fn Rooms.after_relocations(self, room: Name, seats: [Seat]) -> List<Seat>? {
  // Nobody is added or left out, and no relocation goes unnoticed.
  claim if result is some(latest) {
    latest.map(seat => seat.id) == seats.map(seat => seat.id) and every i, seat in latest {
      identical(seat, seats[i]) or any now in @seats_in(room) { identical(seat, now) }
    }
  }

  claim (result is none) == every now in @seats_in(room) {
    every seat in seats { seat.id != now.id or seat.relocations >= now.relocations }
  }

  relocated = @seats_in(room).filter(
    now => now.relocations > 0
      and seats.any(seat => seat.id == now.id and seat.relocations < now.relocations)
  )
  if relocated.is_empty() { return none }
  seats.map(seat => relocated.first_where(now => now.id == seat.id) else seat)
}

// Sends a message in one change, so that no other can come between two of its readers. `numbers`
// has its number at each seat that holds it.
pub fn Rooms.post(
  edit self,
  edit tx: Tx,
  sender: Name,
  seats: [Seat],
  versions: [Text],
  numbers: [Int?],
) {
  require versions.size == seats.size, numbers.size == seats.size

  // Each seat gets its own version, once, and no other seat gets anything.
  claim Rooms.deliver.calls.size == seats.size
  claim before Rooms.deliver(_, _, id, line, receipt) {
    id == seats[Rooms.deliver.calls.size].id
      and line == "MSG {sender} {versions[Rooms.deliver.calls.size]}"
      and receipt == numbers[Rooms.deliver.calls.size].map(number => number + 1)
  }

  for i, seat in seats {
    invariant Rooms.deliver.calls.size == i

    @deliver(
      edit tx,
      seat.id,
      message_line(sender, versions[i]),
      numbers[i].map(number => number + 1),
    )
  }
}

pub fn message_line(sender: Name, version: Str) -> Text { "MSG {sender} {version}" }

// Adds a line to a member's outbox, unless they have left or are away.
fn Rooms.deliver(edit self, edit tx: Tx, id: SeatId, line: Str, receipt: Int? = none) {
  claim every other: SeatId {
    other == id or identical(@outboxes.get(other), (old @outboxes).get(other))
  }

  claim identical(@seats, old @seats)

  edit outbox = @outboxes.get_to_edit(id) else return
  if outbox.is_away or outbox.has_overflowed { return }
  if outbox.size + line.size > max_outbox_size {
    outbox.has_overflowed = true
  } else {
    outbox.lines.push_back(Line { text: line, receipt })
    outbox.size += line.size
  }

  tx.wake_all(output_notify(id))
}

// What a member has yet to be sent. If `has_overflowed` is set, later lines were dropped.
pub data Output { lines: List<Line>, has_overflowed: Bool }

// The seat has been resumed on another connection.
pub data Replaced {}

pub fn Rooms.take_output(edit self, link: Link) -> Output {
  if not @is_current(link) { fail Replaced {} }
  edit outbox = @outboxes.at_to_edit(link.id)
  var lines = List<Line>()
  while outbox.lines.pop_front() is some(line) { lines.push(line) }
  outbox.size = 0
  Output { lines, has_overflowed: outbox.has_overflowed }
}

// Returns how many messages the line stands for, which may be several for a LOST.
pub fn Rooms.begin_write(edit self, link: Link, receipt: Int) -> Int {
  if not @is_current(link) { fail Replaced {} }
  edit outbox = @outboxes.at_to_edit(link.id)
  outbox.begun = receipt
  receipt - outbox.received
}

pub fn Rooms.end_write(edit self, link: Link) {
  if not @is_current(link) { return }
  edit outbox = @outboxes.at_to_edit(link.id)
  outbox.received = outbox.begun
}

// Returns none if the seat has been given up.
pub fn Rooms.received(self, id: SeatId) -> Int? { @outboxes.get(id)?.received }

pub fn Rooms.has_output(self, link: Link) -> Bool {
  if not @is_current(link) { return true }
  outbox = @outboxes.at(link.id)
  outbox.has_overflowed or not outbox.lines.is_empty()
}

pub fn output_notify(id: SeatId) -> tasks.Notify { output_added.derive(Int(id)) }
