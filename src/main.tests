// These tests run the real main on a simulated network and clock.
import tasks
import server/scenarios {
  checkpoint, close, move_clock, send_sigterm, write_bytes, write_bytes_until,
}
import ./scenes { israel, join, join_dana_and_sam, new_york, receive, send, with_broker }

test "a message reaches its own room and no other" with scenarios {
  with_broker(() => {
    join_dana_and_sam()
    expect join("lee", "sales", "lee").starts_with("WELCOME sales lee")
    expect send("dana", "SAY  שלום,\tSam \r\n") == "MSG dana  שלום,\tSam \nOK\n"
    expect receive("sam") == "MSG dana  שלום,\tSam \n"
    expect receive("lee") == ""
  })
}

test "each member reads a time on their own clock" with scenarios {
  with_broker(() => {
    join_dana_and_sam()
    expect send("sam", "SAY Call tomorrow at 9 am?\n") == """
      MSG sam Call tomorrow at 9 am ⟦Fri 8 Jan 2027 09:00 EST⟧?
      OFF dana "tomorrow at 9 am": off work: Fri 8 Jan 2027 16:00 IST
      OK

      """
    expect receive("dana")
      == "MSG sam Call tomorrow at 9 am ⟦Fri 8 Jan 2027 16:00 IST, outside your hours⟧?\n"
  })
}

test "a named clock comes from the supplied tables" with scenarios {
  with_broker(() => {
    _ = join("sam", "support", "sam")
    expect send("sam", "SAY 5 pm Israel time, or 5 pm in Paris\n") == """
      MSG sam 5 pm Israel time ⟦Thu 7 Jan 2027 10:00 EST⟧, or 5 pm in Paris ⟦unclear (whose clock?)⟧
      UNCLEAR "5 pm in Paris": whose clock?
      OK

      """
  })
}

test "a message with too many times reaches nobody" with scenarios {
  with_broker(() => {
    join_dana_and_sam()
    expect send("sam", "SAY {"3 pm. ".repeat(33)}\n")
      == "ERROR a message has at most 32 dates and times\n"
    expect receive("dana") == ""
  })
}

test "an end that gets no note counts toward a message's dates and times" with scenarios {
  with_broker(() => {
    join_dana_and_sam()
    most = "Every Monday at 10am until Feb 28. ".repeat(16)
    expect send("sam", "SAY {most}\n").ends_with("\nOK\n") and receive("dana").count(" ⟦") == 16
    expect send("sam", "SAY {most}Tuesday at 10am\n")
      == "ERROR a message has at most 32 dates and times\n"
    expect receive("dana") == ""
  })
}

test "someone who takes over a name never gets its last holder's times" with scenarios {
  with_broker(() => {
    join_dana_and_sam()
    replies = simulate(only: [], () => tasks.map_index(2, i => {
      if i == 0 { return send("sam", "SAY at noon\n") }
      close("dana")
      join("new", "support", "dana")
    }))

    expect not (replies[1] + receive("new")).contains("IST")
  })
}

test "members have a named zone or a rule of their own, and working hours" with scenarios {
  with_broker(() => {
    expect send("dana", "JOIN support dana {israel}\n")
      == "WELCOME support dana Thu 7 Jan 2027 16:00 IST\n"
    _ = send("kim", "JOIN support kim TZ=PST8PDT,M3.2.0,M11.1.0  Mon-Fri 09:00-17:00\n")
    expect send("kim", "WHO\n") == """
      MEMBER dana {israel}; at work at Thu 7 Jan 2027 16:00 IST
      MEMBER kim TZ=PST8PDT,M3.2.0,M11.1.0 Mon-Fri 09:00-17:00; off work at Thu 7 Jan 2027 06:00 PST
      OK

      """
  })
}

test "a zone that wasn't supplied is refused" with scenarios {
  with_broker(() => {
    for zone in ["Asia/Tokyo", "Asia", "README", "../outside", "UTC+2", "TZ=", "TZ=IST-2IDT"] {
      expect send(zone, "JOIN support dana {zone} Mon 09:00-17:00\n")
        .starts_with("ERROR write a zone")
    }

    expect send("a", "JOIN support dana TZ=JST-9 Mon 09:00-17:00\n").ends_with("23:00 JST\n")
  })
}

test "a name is held until its member leaves" with scenarios {
  with_broker(() => {
    join_dana_and_sam()
    expect join("other", "SUPPORT", "Sam") == "ERROR that name is taken in this room\n"
    close("sam")
    expect receive("dana") == "LEFT sam\n"
    expect join("again", "support", "Sam").starts_with("WELCOME")
    expect receive("dana").starts_with("JOINED Sam")
    expect send("again", "quit\n") == "BYE\n"
    expect receive("dana") == "LEFT Sam\n"
  })
}

test "any member may leave" with scenarios {
  with_broker(() => {
    join_dana_and_sam()
    expect send("dana", "LEAVE\n") == "BYE\n"
    expect receive("sam") == "LEFT dana\n"
  })
}

test "a bad first line closes the connection" with scenarios {
  with_broker(() => {
    reply = write_bytes("a", "{each("SAY hello", "JOIN support", "hello")}\n", 1s)
    expect reply.bytes().starts_with("ERROR ") and reply.is_closed()
  })
}

test "a command that comes before JOIN is refused, and closes the connection" with scenarios {
  with_broker(() => {
    (line, reason) = each(
      ("WHO", "JOIN a room first"),
      ("LEAVE", "JOIN a room first"),
      ("leave", "write LEAVE in capitals, with nothing after it"),
    )

    reply = write_bytes("a", "{line}\n", 1s)
    expect reply.bytes() == "ERROR {reason}\n" and reply.is_closed()
  })
}

test "a line that isn't UTF-8 and a second JOIN leave a member in the room" with scenarios {
  with_broker(() => {
    join_dana_and_sam()
    expect write_bytes("sam", concat(["SAY ", [0xff], "\n"]), 1s).bytes()
      == "ERROR a line has to be UTF-8\n"
    expect send("sam", "JOIN sales sam UTC Mon 09:00-17:00\n") == "ERROR you're already in a room\n"
    expect send("sam", "SAY Hello\n") == "MSG sam Hello\nOK\n"
    expect receive("dana") == "MSG sam Hello\n"
  })
}

test "a member's bad line is refused, and the next is still read" with scenarios {
  with_broker(() => {
    join_dana_and_sam()
    for line in ["SAY a\rMSG lee b", "SAY \u{202e}", "SAY ", "hello", "SAY {"x".repeat(4001)}"] {
      reply = send("dana", "{line}\n")
      expect reply.starts_with("ERROR ") and reply.lines().size == 1
    }

    expect send("dana", "SAY {"x".repeat(4000)}\n").ends_with("OK\n")
    expect receive("sam") == "MSG dana {"x".repeat(4000)}\n"
  })
}

test "of those who ask for one name at once, one gets it" with scenarios {
  with_broker(() => {
    replies =
      simulate(only: [], () => tasks.map_index(3, i => join("client-{i}", "support", "sam")))
    expect replies.count(reply => reply.starts_with("WELCOME")) == 1
  })
}

test "members who speak at once are all heard once, in one order" with scenarios {
  with_broker(() => {
    for i in 0..3 { _ = join("client-{i}", "support", "m{i}") }
    replies =
      simulate(only: [], () => tasks.map_index(3, i => send("client-{i}", "SAY a\nSAY b\n")))
    var heard = List<List<Text>>()
    for i, reply in replies {
      all = reply + receive("client-{i}")
      heard.push(all.lines().filter(line => line.starts_with("MSG")).map(line => "{line}"))
    }

    expect heard[0] == heard[1] and heard[1] == heard[2]
    expect heard[0].sorted().join(",") == "MSG m0 a,MSG m0 b,MSG m1 a,MSG m1 b,MSG m2 a,MSG m2 b"
  })
}

type Client = ann | bo | cy | di
type Room = support | sales

type Action = enter(Client, Room) | quit(Client) | drop(Client) | speak(Client) | listen(Client)
type Actions = List<Action> where it.size <= 24

// Half of the clients are in Israel, so a version that goes to the wrong one is noticed.
fn Client.profile(self) -> Str {
  if self is :ann | :cy { israel } else { new_york }
}

// This names a clock, so the broker waits for a table before it sends the message.
fn words(number: Int) -> Text { "No. {number}: Jan 20 at 10am ET" }

fn version_for(reader: Client, sender: Client, number: Int) -> Text {
  time = if reader.profile() == israel { "17:00 IST" } else { "10:00 EST" }
  "MSG {sender.name} {words(number)} ⟦Wed 20 Jan 2027 {time}⟧\n"
}

// A member, and what they have yet to read.
data Present { room: Room, unread: Text = "" }

test "the broker agrees with a plain list of who is where" (actions: Actions) with scenarios {
  set_time_limit(120s)
  with_broker(() => {
    var model = Map<Client, Present>()
    opening: List<Action> = [:enter(:ann, :support), :enter(:bo, :support), :enter(:cy, :sales)]
    for number, action in opening + actions {
      match action {
        :enter(client, room) => {
          if model.has(client) { continue }
          room_name = if number % 2 == 0 { room.name.upper_ascii() } else { "{room.name}" }
          reply = send(client.name, "JOIN {room_name} {client.name} {client.profile()}\n")
          expect reply.starts_with("WELCOME") and reply.lines().size == 1
          tell(edit model, room, _ => "JOINED {client.name} {client.profile()}\n")
          model[client] = Present { room }
        }
        :quit(client) | :drop(client) => {
          leaver = model.swap_remove(client) else continue
          if action is :quit(_) {
            expect send(client.name, "QUIT\n") == leaver.unread + "BYE\n"
          }

          close(client.name)
          _ = tasks.sleep(100ms)
          tell(edit model, leaver.room, _ => "LEFT {client.name}\n")
        }
        :speak(client) => {
          room = model.get(client)?.room else continue
          tell(edit model, room, reader => version_for(reader, client, number))
          expect send(client.name, "SAY {words(number)}\n")
            == replace(edit model[client].unread, "") + "OK\n"
        }
        :listen(client) => if edit model.get(client) is some(present) {
          expect receive(client.name) == replace(edit present.unread, "")
        }
      }
    }

    for client, present in model { expect receive(client.name) == present.unread }
  })
}

fn tell(edit model: Map<Client, Present>, room: Room, line_for: fn(Client) -> Text) {
  for client in model.keys() {
    if model[client].room == room { model[client].unread.add(line_for(client)) }
  }
}

test "those who stay get their own versions in one order, while others come and go" with scenarios {
  with_broker(() => {
    _ = join("leaver", "support", "leaver")
    _ = join("outsider", "sales", "outsider")
    stayers = [Client.ann, :bo, :cy]
    for client in stayers {
      _ = send(client.name, "JOIN support {client.name} {client.profile()}\n")
    }

    replies = simulate(only: [], () => tasks.map_index(5, i => match i {
      0..=2 => send(stayers[i].name, "SAY {words(0)}\nSAY {words(1)}\n")
      3 => join("di", "support", "di")
      else => send("leaver", "QUIT\n")
    }))

    // Each line has to be the reader's own version of one of the six messages.
    orders = List.filled_by(4, i => {
      reader = Client.all[i]
      heard = (replies[i] + receive(reader.name)).lines().filter(line => line.starts_with("MSG"))
      sent = List.filled_by(6, n => version_for(reader, stayers[n / 2], n % 2))
      heard.map(line => sent.find("{line}\n") else panic("not for this reader"))
    })

    expect orders[0].sorted() == [0, 1, 2, 3, 4, 5]
    expect orders[1] == orders[0] and orders[2] == orders[0]
    expect orders[3] == orders[0].filter(n => orders[3].has(n))
    expect receive("outsider") == ""
  })
}

test "a flood is slowed down, and none of it is lost" with scenarios {
  with_broker(() => {
    _ = join("sam", "support", "sam")
    since = checkpoint()
    reply = write_bytes_until(
      "sam",
      "SAY hi\n".repeat(150),
      60s,
      so_far => so_far.bytes().size >= 150 * "MSG sam hi\nOK\n".size,
    )
    expect reply.bytes() == "MSG sam hi\nOK\n".repeat(150)
    expect checkpoint().at - since.at >= 5000
  })
}

test "a member who stops reading holds up nobody, and is told what happened" with scenarios {
  with_broker(() => {
    join_dana_and_sam()
    for i in 0..300 {
      expect send("sam", "SAY n{i} {"x".repeat(3990)}\n").ends_with("OK\n")
    }

    backlog = write_bytes_until("dana", "", 60s, so_far => so_far.is_closed()).bytes().utf8_lossy()
    lines = backlog.lines()
    expect lines.last() == "BYE you fell too far behind"
    for i in 0..lines.size - 1 { expect lines[i].starts_with("MSG sam n{i} ") }
    expect receive("sam") == "LEFT dana\n"
  })
}

test "a shutdown says goodbye, and doesn't wait for idle members" with scenarios {
  with_broker(() => {
    _ = join("dana", "support", "dana")
    since = checkpoint()
    send_sigterm()
    expect since.exit_codes() == [0]
    expect checkpoint().at - since.at < 1000
    expect receive("dana") == "BYE the broker is shutting down\n"
  })
}
