// Handles one connection, from its JOIN or RESUME until it ends. Only this task writes to its
// socket.
import cores
import net
import rate_limit { Bucket, BucketLimit }
import shared_state
import tasks
import server/listener { Connection }
import ./attendance { next_at_work }
import ./clocks { Occasion }
import ./commands { Refusal, max_line_size, parse_command }
import ./member { Member, Name }
import ./mentions { Mention, find_mentions }
import ./notes { notes_in }
import ./restate { Restated, max_added_size, restate }
import ./rooms { Broker, Line, Link, Replaced, Rooms }
import ./saved { Backlog, Fingerprint, Held, Saved, database, save }
import ./tables
import ./visits { Visit, is_away }
import ./wall

pub const options: listener.Options = listener.Options {
  shutdown_timeout: 4s,
  read_timeout: 60s,
  memory_per_connection: 256 << 10,
  limits: tasks.Limits { cpu: :per_slice(10s), memory: 5 * max_added_size },
}

// A member who sends faster than this is slowed down. Otherwise one flood would overflow the
// outboxes of those on slow links, and disconnect them.
const pace = BucketLimit { n: 10, per: 1s, burst: 100 }

pub fn handle_connection(edit connection: Connection, zones: Path) {
  connection.mark_idle()

  // A bad first line closes the connection, since the client may be speaking some other protocol.
  (visit, greeting) = enter(connection.read_line(max_line_size), zones) catch Refusal(refusal) {
    return connection.send("ERROR {refusal.reason}\n")
  }

  connection.send("WELCOME {visit.room} {visit.member.name} {local_time(visit.member.value)}\n")
  connection.idle_timeout = forever  // A member may only listen. TCP keepalive drops a dead one.
  {
    send_lines(edit connection, visit, greeting, "")
    converse(edit connection, visit, zones)
  } catch Replaced(_) {
    connection.send("BYE you resumed elsewhere\n")
  }
}

// Returns the visit, and what follows its WELCOME.
fn enter(line: [u8], zones: Path) -> (Visit, List<Line>) {
  match parse_command(line) {
    :join(request) => (visits.join(request, zones), [])
    :resume(request) => {
      (visit, backlog) = visits.resume(request, zones)
      lines = catch_up(backlog, visit)
      (visit, lines)
    }
    else => fail Refusal { reason: "JOIN a room first" }
  }
}

fn catch_up(backlog: Backlog, visit: Visit) -> List<Line> {
  Backlog { lost, first, messages } = backlog
  now = saved.fingerprint(visit.member.profile, visit.member.table)
  var lines = List<Line>()
  if lost > 0 { lines.push(Line { text: "LOST {lost}", receipt: first }) }
  for i, message in messages {
    sent = wall.stamp(visit.member.zone.value, message.sent)
    lines.push(Line { text: "SENT {sent.describe()}{warning(message, now)}" })
    lines.push(Line { text: message.line, receipt: first + i + 1 })
  }

  lines.push(Line { text: "OK" })
  lines
}

// Returns the end of a held message's SENT line, for a reader who now has this clock and these
// hours.
fn warning(message: Held, now: Fingerprint) -> Text {
  made_for = message.made_for else return ""
  if made_for == now or notes_in(message.line).is_empty() { return "" }
  if made_for.zone_name == now.zone_name and made_for.table_hash == now.table_hash {
    "; notes for your old hours"
  } else {
    "; notes on your old clock, {made_for.zone_name}"
  }
}

// Each held message is written by itself, so that it's known which were if the connection fails.
fn send_lines(edit connection: Connection, visit: Visit, take lines: List<Line>, reply: Str) {
  var text = ""
  for line in lines {
    text.add(line.text)
    text.push('\n')
    receipt = line.receipt else continue
    visit.hand_over(receipt, () => {
      connection.send(replace(edit text, ""))
      connection.flush()
    })
  }

  connection.send(text + reply)
  if lines.any(line => line.receipt is not none) { visits.save_receipts(visit.link.id) }
}

// A command's reply waits here until the outbox has been sent, so that the sender of a message sees
// it before what is said about it.
fn converse(edit connection: Connection, visit: Visit, zones: Path) {
  var reply = "", allowance = Bucket.full(pace, Clock.monotonic())
  loop {
    has_overflowed = {
      output = shared_state.change(Broker, (state, _) => state.take_output(visit.link))
      send_lines(edit connection, visit, output.lines, reply)
      output.has_overflowed
    } catch Replaced(replaced) {
      connection.send(reply)
      fail replaced
    }

    if has_overflowed { return connection.send("BYE you fell too far behind\n") }

    reply = ""
    connection.mark_idle()
    reply = {
      line = next_line(edit connection, visit.link) else continue
      keep_pace(edit connection, edit allowance)
      match parse_command(line) {
        :join(_) | :resume(_) => fail Refusal { reason: "you're already in a room" }
        :say(message) => say(visit, message, zones)
        :who => who(visit.room)
        :stay(password) => {
          visit.stay(password)
          "OK\n"
        }
        :quit => return connection.send("BYE\n")
        :leave => {
          visit.leave()
          return connection.send("BYE\n")
        }
      }
    } catch Refusal(refusal) {
      "ERROR {refusal.reason}\n"
    }
  }
}

fn keep_pace(edit connection: Connection, edit allowance: Bucket) {
  while allowance.try_take(pace, Clock.monotonic()) is :wait(delay) {
    connection.flush()
    if tasks.sleep(delay) is not :woke { fail listener.EndReason.draining }
  }
}

// Returns the member's next line, or none if there's output to send first.
fn next_line(edit connection: Connection, link: Link) -> List<u8>? {
  connection.read_line_or(
    max_line_size,
    rooms.output_notify(link.id),
    () => shared_state.read(Broker, state => state.has_output(link)),
  ) catch :too_long {
    connection.skip_line()
    fail Refusal { reason: "a message has at most {commands.max_message_size} bytes" }
  }
}

// The work is done away from the shared state, so that a long message holds up nobody else. Its
// readers are those who were in the room when it arrived, and are still there.
fn say(visit: Visit, message: Str, zones: Path) -> Text {
  // The message goes to the seats of the sender's room, each with the version for its member as
  // they are after any moves. Those are made from all of its times, as that sender meant them.
  claim before Rooms.post(_, _, name, seats, versions, _) {
    name == visit.member.name
      and (any Rooms.seats_in(_, room) returned present {
        room == visit.room
          and any Rooms.after_moves(_, same_room, listed) returned latest {
            same_room == room
              and identical(listed, present)
              and identical(seats, latest else present)
          }
      })
      and any restate(text, times, occasion) returned restated {
        text == message
          and (any find_mentions(searched) returned all { searched == message and all == times })
          and identical(occasion.sender, visit.member)
          and restated.versions == versions
          and identical(occasion.readers, seats.map(seat => seat.member))
      }
  }

  // If any of those seats is kept, the same versions have been saved for them first.
  claim before Rooms.post(_, _, name, seats, versions, _) {
    Saved.keeps_any(_, seats) returned false
      or (Saved.hold(_, _, name, seats, versions) returned _ and save returned _)
  }

  // That takes one change. Its work may be run again, but it's only committed once.
  claim shared_state.change.calls.size <= 1
  claim if succeeds { Rooms.post returned _ }

  now = Clock.now().round_down(1m)
  var seats = shared_state.read(Broker, state => state.seats_in(visit.room))
  found = find_mentions(message) catch _ {
    fail Refusal { reason: "a message has at most {mentions.max_mentions} dates and times" }
  }

  needed = found.flat_map(mention => mention.clocks.filter_map(name => clocks.table_needed(name)))
  sender = visit.member
  occasion = Occasion {
    now,
    sender,
    readers: seats.map(seat => seat.member),
    tables: tables.load_all(zones, needed) catch e { fail tables.unreadable(e) },
  }

  var restated = restate_aside(message, found, occasion)
  turn = visit.wait_for_turn()

  // If a reader has moved in that time, the work is done again. Nobody can move during the turn.
  if shared_state.read(Broker, state => state.after_moves(visit.room, seats)) is some(latest) {
    seats = latest
    restated = Restated { versions: [], advice: [] }  // There may not be memory for both.
    readers = seats.map(seat => seat.member)
    restated = restate_aside(message, found, Occasion { ..occasion, readers })
  }

  // It's on the disk before anyone reads it, so one that can't be saved reaches nobody.
  numbers = if database.state().keeps_any(seats) {
    save((state, _) => state.hold(now, sender.name, seats, restated.versions))
  } else {
    List.filled<Int?>(seats.size, none)
  }

  shared_state.change(
    Broker,
    (state, tx) => state.post(edit tx, sender.name, seats, restated.versions, numbers),
  )
  turn.end()

  var reply = ""
  for line in restated.advice { reply.add("{line}\n") }
  for i, seat in seats {
    if numbers[i] is not none and is_away(seat.id) {
      reply.add("{held_line(seat.member.value, sender.value, now)}\n")
    }
  }

  reply + "OK\n"
}

fn restate_aside(message: Str, found: [Mention], occasion: Occasion) -> Restated {
  computed = cores.compute(() => restate(message, found, occasion)) catch _ {
    fail Refusal { reason: "that's too much to restate for this room, so send fewer times at once" }
  }

  computed else fail listener.EndReason.draining
}

fn held_line(absent: Member, sender: Member, now: Moment) -> Text {
  start = next_at_work(absent, now)
  if start == now { return "HELD {absent.name}: at work now" }
  "HELD {absent.name}: next at work {wall.stamp(sender.zone.value, start).describe()}"
}

fn who(room: Name) -> Text {
  var reply = ""
  for seat in shared_state.read(Broker, state => state.seats_in(room)) {
    member = seat.member.value
    now = wall.wall_at(member.zone.value, Clock.now())
    status = if member.profile.hours.includes(now.weekday(), now.second) {
      "at work"
    } else {
      "off work"
    }

    away = if is_away(seat.id) { "; away" } else { "" }
    reply.add(
      "MEMBER {member.name} {member.profile.text}; {status} at {local_time(member)}{away}\n"
    )
  }

  reply + "OK\n"
}

fn local_time(member: Member) -> Text {
  wall.stamp(member.zone.value, Clock.now().round_down(1m)).describe()
}

pub fn send_goodbye(socket: net.Conn, reason: listener.EndReason) {
  match reason {
    :full => _ = Net.write(socket, "BYE the broker is full\n")
    :draining => _ = Net.write(socket, "BYE the broker is shutting down\n")
    :idle => _ = Net.write(socket, "BYE you took too long to send a line\n")
    :too_long => _ = Net.write(socket, "ERROR that line is too long\n")
    :stopped(_) | :closed | :aborted => {}
  }
}
