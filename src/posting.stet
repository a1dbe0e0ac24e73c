// Restates a message for its sender's room, saves it for the kept seats, and sends it out.
import cores
import shared_state
import server/listener
import ./clocks { Occasion }
import ./commands { Refusal }
import ./member { Member }
import ./mentions { Mention, find_mentions }
import ./replies
import ./restate { Restated, restate }
import ./rooms { Broker, Rooms }
import ./saved { Saved, database, save }
import ./tables
import ./visits { Visit, is_away }

// Returns the sender's reply. The work is done away from the shared state, so that a long message
// holds up nobody else. Its readers are those who were in the room when it arrived, and are still
// there.
pub fn say(visit: Visit, message: Str, zones: Path) -> Text {
  // The message goes to the seats of the sender's room, each with the version for its member as
  // they are after any relocations. Those are made from all of its times, as that sender meant
  // them.
  claim before Rooms.post(_, _, name, seats, versions, _) {
    name == visit.member.name
      and (any Rooms.seats_in(_, room) returned present {
        room == visit.room
          and any Rooms.after_relocations(_, same_room, listed) returned latest {
            same_room == room
              and identical(listed, present)
              and identical(seats, latest else present)
          }
      })
      and any restate(text, times, occasion) returned restated {
        text == message
          and (any find_mentions(searched) returned all { searched == message and all == times })
          and identical(occasion.sender, visit.member)
          and restated.versions == versions
          and identical(occasion.readers, seats.map(seat => seat.member))
      }
  }

  // If any of those seats is kept, the same versions have been saved for them first.
  claim before Rooms.post(_, _, name, seats, versions, _) {
    Saved.keeps_any(_, seats) returned false
      or (Saved.hold(_, _, name, seats, versions) returned _ and save returned _)
  }

  // That takes one change. Its work may be run again, but it's only committed once.
  claim shared_state.change.calls.size <= 1
  claim if succeeds { Rooms.post returned _ }

  now = Clock.now().round_down(1m)
  var seats = shared_state.read(Broker, state => state.seats_in(visit.room))
  found = find_mentions(message) catch _ {
    fail Refusal { reason: "a message has at most {mentions.max_mentions} dates and times" }
  }

  needed = found.flat_map(mention => mention.clocks.filter_map(name => clocks.table_needed(name)))
  sender = visit.member
  occasion = Occasion {
    now,
    sender,
    readers: seats.map(seat => seat.member),
    tables: tables.load_all(zones, needed) catch e { fail tables.unreadable(e) },
  }

  var restated = restate_aside(message, found, occasion)
  turn = visit.wait_for_turn()

  // If a reader has relocated in that time, the work is done again. Nobody can during the turn.
  if shared_state.read(Broker, state => state.after_relocations(visit.room, seats))
      is some(latest) {
    seats = latest
    restated = Restated { versions: [], advice: [] }  // There may not be memory for both.
    readers = seats.map(seat => seat.member)
    restated = restate_aside(message, found, Occasion { ..occasion, readers })
  }

  // It's on the disk before anyone reads it, so one that can't be saved reaches nobody.
  numbers = if database.state().keeps_any(seats) {
    save((state, _) => state.hold(now, sender.name, seats, restated.versions))
  } else {
    List.filled<Int?>(seats.size, none)
  }

  shared_state.change(
    Broker,
    (state, tx) => state.post(edit tx, sender.name, seats, restated.versions, numbers),
  )
  turn.end()

  var absent = List<Frozen<Member>>()
  for i, seat in seats {
    if numbers[i] is not none and is_away(seat.id) { absent.push(seat.member) }
  }

  replies.posted(restated.advice, absent, sender.value, now)
}

fn restate_aside(message: Str, found: [Mention], occasion: Occasion) -> Restated {
  computed = cores.compute(() => restate(message, found, occasion)) catch _ {
    fail Refusal { reason: "that's too much to restate for this room, so send fewer times at once" }
  }

  computed else fail listener.EndReason.draining
}
