// How a connection comes to hold a seat, and what becomes of the seat when it ends.
import shared_state
import ./commands { Join, Refusal }
import ./member { Member, Name }
import ./rooms { Broker, SeatId }
import ./tables

// One connection's hold on a seat. However the connection ends, its Visit is dropped.
pub unique type Visit {
  pub readonly room: Name,
  pub readonly id: SeatId,
  pub readonly member: Member,
} cleanup depart(room, id)

pub fn join(request: Join, zones: Path) -> Visit {
  Join { room, name, zone: zone_name, hours, profile } = request
  found = tables.member_zone(zones, zone_name) catch e { fail tables.unreadable(e) }
  zone = found else fail Refusal {
    reason: "write a zone like Asia/Jerusalem, or a rule like TZ=EST5EDT,M3.2.0,M11.1.0",
  }

  member = Member { name, zone: Frozen.of(zone), zone_name, hours, profile }
  id = shared_state.change(Broker, (state, tx) => state.join(edit tx, room, member)) catch e {
    fail Refusal {
      reason: match e {
        :name_taken => "that name is taken in this room"
        :room_full => "a room holds at most {rooms.max_room_size} members"
      },
    }
  }

  Visit { room, id, member }
}

fn depart(room: Name, id: SeatId) {
  shared_state.change(Broker, (state, tx) => state.leave(edit tx, room, id))
}
