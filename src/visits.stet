// How a connection comes to hold a seat, and what becomes of the seat when it ends.
import shared_state
import ./commands { Join, Refusal }
import ./member { Member, Name }
import ./rooms { Broker, SeatId }
import ./passwords
import ./saved { Joined, database, save }
import ./tables

// One connection's hold on a seat. However the connection ends, its Visit is dropped.
pub unique type Visit {
  pub readonly room: Name,
  pub readonly id: SeatId,
  pub readonly member: Member,
  joined: Joined,
} cleanup depart(room, id)

pub fn join(request: Join, zones: Path) -> Visit {
  Join { room, name, zone: zone_name, hours, profile } = request
  table = tables.member_table(zones, zone_name) catch e { fail tables.unreadable(e) }
  joined = Joined { room, name, zone_name, table, hours, profile }
  member = member_of(joined) else fail Refusal {
    reason: "write a zone like Asia/Jerusalem, or a rule like TZ=EST5EDT,M3.2.0,M11.1.0",
  }

  id = shared_state.change(Broker, (state, tx) => state.join(edit tx, room, member)) catch e {
    fail Refusal {
      reason: match e {
        :name_taken => "that name is taken in this room"
        :room_full => "a room holds at most {rooms.max_room_size} members"
      },
    }
  }

  Visit { room, id, member, joined }
}

fn member_of(joined: Joined) -> Member? {
  Joined { name, zone_name, table, hours, profile, .. } = joined
  zone = try tables.member_zone(zone_name, table)
  Member { name, zone: Frozen.of(zone), zone_name, hours, profile }
}

// Makes the seat outlast its connection.
pub fn Visit.stay(self, password: Str) {
  hash = passwords.hash(password)
  if not save((state, _) => state.keep(@id, @joined, hash)) {
    fail Refusal { reason: "the broker keeps at most {saved.max_kept_seats} seats" }
  }
}

pub fn Visit.leave(self) { give_up(@room, @id) }

fn give_up(room: Name, id: SeatId) {
  if saved.is_kept(id) {
    save((state, tx) => {
      tx.allow_when_full()
      state.remove(id)
    })
  }

  shared_state.change(Broker, (state, tx) => state.leave(edit tx, room, id))
}

fn depart(room: Name, id: SeatId) {
  if saved.is_kept(id) {
    shared_state.change(Broker, (state, tx) => state.go_away(edit tx, room, id))
  } else {
    shared_state.change(Broker, (state, tx) => state.leave(edit tx, room, id))
  }
}

// Puts the kept seats back in their rooms as the broker starts, with their members away.
pub fn restore_seats() {
  for (id, joined) in database.state().joined.all().to_list() {
    member = member_of(joined) else panic("the zone was read when its member joined")
    shared_state.change(Broker, (state, _) => state.restore(joined.room, id, member))
  }
}
