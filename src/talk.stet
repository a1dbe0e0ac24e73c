// Handles one connection, from its JOIN or RESUME until it ends. Only this task writes to its
// socket.
import net
import rate_limit { Bucket, BucketLimit }
import shared_state
import tasks
import server/listener { Connection }
import ./commands { Refusal, max_line_size, parse_command }
import ./member { Name }
import ./posting { say }
import ./replies
import ./restate { max_added_size }
import ./rooms { Broker, Line, Link, Replaced }
import ./visits { Visit, is_away }

pub const options: listener.Options = listener.Options {
  shutdown_timeout: 4s,
  read_timeout: 60s,
  memory_per_connection: 256 << 10,
  limits: tasks.Limits { cpu: :per_slice(10s), memory: 5 * max_added_size },
}

// A member who sends faster than this is slowed down. Otherwise one flood would overflow the
// outboxes of those on slow links, and disconnect them.
const pace = BucketLimit { n: 10, per: 1s, burst: 100 }

pub fn handle_connection(edit connection: Connection, zones: Path) {
  connection.mark_idle()

  // A bad first line closes the connection, since the client may be speaking some other protocol.
  (visit, greeting) = enter(connection.read_line(max_line_size), zones) catch Refusal(refusal) {
    return connection.send(replies.refused(refusal))
  }

  connection.send(replies.welcome(visit.room, visit.member.value, Clock.now()))
  connection.idle_timeout = forever  // A member may only listen. TCP keepalive drops a dead one.
  {
    send_lines(edit connection, visit, greeting, "")
    converse(edit connection, visit, zones)
  } catch Replaced(_) {
    connection.send(replies.replaced)
  }
}

// Returns the visit, and what follows its WELCOME.
fn enter(line: [u8], zones: Path) -> (Visit, List<Line>) {
  match parse_command(line) {
    :join(request) => (visits.join(request, zones), [])
    :resume(request) => {
      (visit, backlog) = visits.resume(request, zones)
      lines = replies.catch_up(backlog, visit.member.value)
      (visit, lines)
    }
    else => fail Refusal { reason: "JOIN a room first" }
  }
}

// Each held message is written by itself, so that it's known which were if the connection fails.
fn send_lines(edit connection: Connection, visit: Visit, take lines: List<Line>, reply: Str) {
  var text = ""
  for line in lines {
    text.add(line.text)
    text.push('\n')
    receipt = line.receipt else continue
    visit.hand_over(receipt, () => {
      connection.send(replace(edit text, ""))
      connection.flush()
    })
  }

  connection.send(text + reply)
  if lines.any(line => line.receipt is not none) { visits.save_receipts(visit.link.id) }
}

// A command's reply waits here until the outbox has been sent, so that the sender of a message sees
// it before what is said about it.
fn converse(edit connection: Connection, visit: Visit, zones: Path) {
  var reply = "", allowance = Bucket.full(pace, Clock.monotonic())
  loop {
    has_overflowed = {
      output = shared_state.change(Broker, (state, _) => state.take_output(visit.link))
      send_lines(edit connection, visit, output.lines, reply)
      output.has_overflowed
    } catch Replaced(replaced) {
      connection.send(reply)
      fail replaced
    }

    if has_overflowed { return connection.send(replies.too_far_behind) }

    reply = ""
    connection.mark_idle()
    reply = {
      line = next_line(edit connection, visit.link) else continue
      keep_pace(edit connection, edit allowance)
      match parse_command(line) {
        :join(_) | :resume(_) => fail Refusal { reason: "you're already in a room" }
        :say(message) => say(visit, message, zones)
        :who => who(visit.room)
        :stay(password) => {
          visit.stay(password)
          replies.ok
        }
        :quit => return connection.send(replies.bye)
        :leave => {
          visit.leave()
          return connection.send(replies.bye)
        }
      }
    } catch Refusal(refusal) {
      replies.refused(refusal)
    }
  }
}

fn keep_pace(edit connection: Connection, edit allowance: Bucket) {
  while allowance.try_take(pace, Clock.monotonic()) is :wait(delay) {
    connection.flush()
    if tasks.sleep(delay) is not :woke { fail listener.EndReason.draining }
  }
}

// Returns the member's next line, or none if there's output to send first.
fn next_line(edit connection: Connection, link: Link) -> List<u8>? {
  connection.read_line_or(
    max_line_size,
    rooms.output_notify(link.id),
    () => shared_state.read(Broker, state => state.has_output(link)),
  ) catch :too_long {
    connection.skip_line()
    fail Refusal { reason: "a message has at most {commands.max_message_size} bytes" }
  }
}

fn who(room: Name) -> Text {
  var reply = ""
  for seat in shared_state.read(Broker, state => state.seats_in(room)) {
    reply.add(replies.listed(seat.member.value, is_away(seat.id), Clock.now()))
  }

  reply + replies.ok
}

pub fn send_goodbye(socket: net.Conn, reason: listener.EndReason) {
  if replies.goodbye(reason) is some(line) { _ = Net.write(socket, line) }
}
