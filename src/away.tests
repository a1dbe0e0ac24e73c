// Scenes of members who keep their seats. The numbered cases are the ticket's.
import tasks
import server/scenarios { checkpoint, close, kill, move_clock, start, write_bytes }
import ./samples { utc }
import ./scenes { israel, join, join_dana_and_sam, new_york, receive, send, with_broker }

fn set_clock(time: Str) { move_clock(utc(time) - Moment.from_ms(checkpoint().at)) }

// It's Saturday 9 January 2027, at 08:00 in New York. Dana has kept her seat, and Sam hasn't.
fn with_dana_staying(scene: fn()) {
  with_broker(() => {
    set_clock("2027-01-09 13:00")
    join_dana_and_sam()
    expect send("dana", "STAY olive-tree-7\n") == "OK\n"
    scene()
  })
}

fn dana_quits() {
  expect send("dana", "QUIT\n") == "BYE\n"
  expect receive("sam") == "AWAY dana\n"
}

fn restart() {
  kill()
  start([])
}

fn resume(connection: Str, password: Str = "olive-tree-7") -> Text {
  send(connection, "RESUME support dana {password}\n")
}

fn is_refused(request: Str) -> Bool {
  reply = write_bytes("refused", "RESUME {request}\n", 1s)
  close("refused")
  reply.bytes() == "ERROR wrong room, name or password\n" and reply.is_closed()
}

const welcome = "WELCOME support dana Sat 9 Jan 2027 15:00 IST\n"
const dana_away = "MEMBER dana {israel}; off work at Sat 9 Jan 2027 15:00 IST; away\n"

test "case 1: someone who's away is still a member" with scenarios {
  with_dana_staying(() => {
    dana_quits()
    expect send("sam", "WHO\n")
      == "{dana_away}MEMBER sam {new_york}; off work at Sat 9 Jan 2027 08:00 EST\nOK\n"
    expect send("sam", "SAY Call on Friday at 9 am?\n") == """
      MSG sam Call on Friday at 9 am ⟦Fri 15 Jan 2027 09:00 EST⟧?
      OFF dana "Friday at 9 am": off work: Fri 15 Jan 2027 16:00 IST
      OK

      """
  })
}

test "a password is one word of 8 to 64 bytes" with scenarios {
  with_broker(() => {
    join_dana_and_sam()
    for password in ["", "1234567", "x".repeat(65), "olive-tree-7 cedar-tree-8"] {
      expect send("dana", "STAY {password}\n") == "ERROR a password is one word of 8 to 64 bytes\n"
    }

    for password in ["12345678", "x".repeat(64), "שלום"] {
      expect send("sam", "STAY {password}\n") == "OK\n"
    }

    close("dana")
    expect receive("sam") == "LEFT dana\n"
  })
}

test "kept seats outlast a restart, in their order and with their own tables" with scenarios {
  with_dana_staying(() => {
    _ = send("kim", "JOIN support kim TZ=TZif8 Mon 09:00-17:00\nSTAY cedar-tree-8\n")
    _ = send("lee", "JOIN support lee {new_york}\nSTAY maple-tree-9\nLEAVE\n")
    scenarios.remove_file("zones/Asia/Jerusalem")
    restart()
    expect join("other", "support", "DANA") == "ERROR that name is taken in this room\n"
    _ = join("ann", "support", "ann")
    expect send("ann", "WHO\n") == dana_away + """
      MEMBER kim TZ=TZif8 Mon 09:00-17:00; off work at Sat 9 Jan 2027 05:00 TZif; away
      MEMBER ann {new_york}; off work at Sat 9 Jan 2027 08:00 EST
      OK

      """
  })
}

test "case 3: only the right room, name and password resume a seat" with scenarios {
  with_dana_staying(() => {
    dana_quits()
    expect is_refused("support dana Olive-Tree-7")
    expect is_refused("sales dana olive-tree-7")
    expect is_refused("support sam olive-tree-7")
    expect is_refused("support dana short") and is_refused("support dana")
    expect is_refused("support d@na olive-tree-7") and is_refused("support dana olive-tree-7 x")
    expect send("other", "JOIN support DANA UTC Mon 09:00-17:00\n")
      == "ERROR that name is taken in this room\n"
    expect receive("sam") == ""
    expect send("back", "RESUME SUPPORT Dana olive-tree-7\n") == "{welcome}OK\n"
    expect receive("sam") == "BACK dana\n"
  })
}

test "case 4: a new password replaces the old, and so does a new connection" with scenarios {
  with_dana_staying(() => {
    expect send("dana", "STAY short\n").starts_with("ERROR ")
    expect send("dana", "STAY cedar-tree-8\n") == "OK\n"
    expect is_refused("support dana olive-tree-7")
    expect resume("third", "cedar-tree-8") == "{welcome}OK\n"
    last = write_bytes("dana", "", 1s)
    expect last.bytes() == "BYE you resumed elsewhere\n" and last.is_closed()
    expect send("sam", "SAY Hello\n") == "MSG sam Hello\nOK\n"
    expect receive("third") == "MSG sam Hello\n"
  })
}

test "case 7: LEAVE gives up a kept seat for good" with scenarios {
  with_dana_staying(() => {
    expect send("dana", "LEAVE\n") == "BYE\n"
    expect receive("sam") == "LEFT dana\n"
    expect send("sam", "SAY Call on Friday at 9 am?\n")
      == "MSG sam Call on Friday at 9 am ⟦Fri 15 Jan 2027 09:00 EST⟧?\nOK\n"
    expect is_refused("support dana olive-tree-7")
    restart()
    expect is_refused("support dana olive-tree-7")
    expect send("again", "JOIN support dana {israel}\n") == welcome
  })
}

test "wrong passwords don't lock a member out" with scenarios {
  with_dana_staying(() => {
    for i in 0..40 { expect is_refused("support dana wrong-guess-{i}") }
    expect resume("back").ends_with("OK\n")
  })
}

test "a seat that's left or given a new password during a RESUME goes one way or the other"
    with scenarios {
  with_dana_staying(() => {
    (command, done) = each(("LEAVE", "BYE\n"), ("STAY cedar-tree-8", "OK\n"))
    (first, second) =
      simulate(only: [], () => tasks.all(() => send("dana", "{command}\n"), () => resume("new")))
    if first == done {
      expect second == "ERROR wrong room, name or password\n"
    } else {
      expect first == "BYE you resumed elsewhere\n" and second == "{welcome}OK\n"
      expect receive("sam") == "" and resume("again") == "{welcome}OK\n"
    }
  })
}
