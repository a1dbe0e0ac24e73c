// Scenes of members who keep their seats.
import codec
import tasks
import server/scenarios {
  checkpoint, close, count_writes_containing, day, kill, move_clock, power_loss, start, stored_rows,
  wait, write_bytes, write_bytes_until,
}
import ./scenes {
  catch_up, dana_quits, israel, join, join_dana_and_sam, new_york, receive, refusal, restart,
  resume, resume_without_reading, sam_says, sam_says_long, send, send_until, set_clock,
  welcome_in_israel, with_broker, with_dana_staying, without_times, wrong_password,
}

const sent = "SENT Sat 9 Jan 2027 15:00 IST\n"
const dana_away = "MEMBER dana {israel}; off work at Sat 9 Jan 2027 15:00 IST; away\n"

test "someone who's away is still a member" with scenarios {
  with_dana_staying(() => {
    dana_quits()
    expect send("sam", "WHO\n")
      == "{dana_away}MEMBER sam {new_york}; off work at Sat 9 Jan 2027 08:00 EST\nOK\n"
    expect send("sam", "SAY Call on Friday at 9 am?\n") == """
      MSG sam Call on Friday at 9 am ⟦Fri 15 Jan 2027 09:00 EST⟧?
      OFF dana "Friday at 9 am": off work: Fri 15 Jan 2027 16:00 IST
      HELD dana: next at work Sun 10 Jan 2027 02:00 EST
      OK

      """
  })
}

test "a password is one word of 8 to 64 bytes" with scenarios {
  with_broker(() => {
    join_dana_and_sam()
    for password in ["", "1234567", "x".repeat(65), "olive-tree-7 cedar-tree-8"] {
      expect send("dana", "STAY {password}\n") == "ERROR a password is one word of 8 to 64 bytes\n"
    }

    for password in ["12345678", "x".repeat(64), "שלום"] {
      expect send("sam", "STAY {password}\n") == "OK\n"
    }

    close("dana")
    expect receive("sam") == "LEFT dana\n"
  })
}

test "kept seats outlast a restart, in their order and with their own tables" with scenarios {
  with_dana_staying(() => {
    _ = send("kim", "JOIN support kim TZ=TZif8 Mon 09:00-17:00\nSTAY cedar-tree-8\n")
    _ = send("lee", "JOIN support lee {new_york}\nSTAY maple-tree-9\nLEAVE\n")
    scenarios.remove_file("zones/Asia/Jerusalem")
    restart()
    expect join("other", "support", "DANA") == "ERROR that name is taken in this room\n"
    _ = join("ann", "support", "ann")
    expect send("ann", "WHO\n") == dana_away + """
      MEMBER kim TZ=TZif8 Mon 09:00-17:00; off work at Sat 9 Jan 2027 05:00 TZif; away
      MEMBER ann {new_york}; off work at Sat 9 Jan 2027 08:00 EST
      OK

      """
  })
}

test "held messages outlast a crash, and are received once" with scenarios {
  with_dana_staying(() => {
    since = checkpoint()
    close("dana")
    expect receive("sam") == "AWAY dana\n"
    sam_says("Hello")
    sam_says("Or tomorrow at 4pm your time")
    if each(true, false) { kill() } else { power_loss() }
    start([])
    set_clock("2027-01-11 07:00")
    monday = "WELCOME support dana Mon 11 Jan 2027 09:00 IST\n"
    expect resume("back") == monday + """
      SENT Sat 9 Jan 2027 15:00 IST
      MSG sam Hello
      SENT Sat 9 Jan 2027 15:00 IST
      MSG sam Or tomorrow at 4pm your time ⟦Sun 10 Jan 2027 16:00 IST⟧
      OK

      """
    expect send("back", "WHO\n")
      == "MEMBER dana {israel}; at work at Mon 11 Jan 2027 09:00 IST\nOK\n"
    expect send("back", "QUIT\n") == "BYE\n"
    expect resume("again") == "{monday}OK\n"

    expect count_writes_containing("Hello") > 0
    for spelling in ["olive-tree-7", codec.hex("olive-tree-7")] {
      expect count_writes_containing(spelling) == 0 and not since.was_logged(spelling)
    }
  })
}

test "only the right room, name and password resume a seat" with scenarios {
  with_dana_staying(() => {
    dana_quits()
    sam_says("Hello")
    expect refusal("support dana Olive-Tree-7") == wrong_password
    expect refusal("sales dana olive-tree-7") == wrong_password
    expect refusal("support sam olive-tree-7") == wrong_password
    expect refusal("support dana short") == wrong_password
    expect refusal("support dana") == wrong_password
    expect refusal("support d@na olive-tree-7") == wrong_password
    expect refusal("support dana Olive-Tree-7 x") == wrong_password
    expect send("other", "JOIN support DANA UTC Mon 09:00-17:00\n")
      == "ERROR that name is taken in this room\n"
    expect receive("sam") == ""
    expect send("back", "RESUME SUPPORT Dana olive-tree-7\n")
      == "{welcome_in_israel}{sent}MSG sam Hello\nOK\n"
    expect receive("sam") == "BACK dana\n"
  })
}

test "a new password replaces the old, and so does a new connection" with scenarios {
  with_dana_staying(() => {
    expect send("dana", "STAY short\n").starts_with("ERROR ")
    expect send("dana", "STAY cedar-tree-8\n") == "OK\n"
    expect refusal("support dana olive-tree-7") == wrong_password
    expect resume("third", "cedar-tree-8") == "{welcome_in_israel}OK\n"
    last = write_bytes("dana", "", 1s)
    expect last.bytes() == "BYE you resumed elsewhere\n" and last.is_closed()
    expect send("sam", "SAY Hello\n") == "MSG sam Hello\nOK\n"
    expect receive("third") == "MSG sam Hello\n"
  })
}

test "a full seat drops its oldest messages, and says how many" with scenarios {
  set_time_limit(120s)
  with_dana_staying(() => {
    dana_quits()
    said = List.filled_by(1003, i => "m{i + 1}")
    replies = write_bytes_until(
      "sam",
      said.map(message => "SAY {message}\n").join(""),
      10m,
      so_far => so_far.bytes().contains("m1003\n") and so_far.bytes().ends_with("OK\n"),
    )
    expect replies.bytes().utf8_lossy().count("\nOK\n") == 1003

    (heard, _) = tasks.all(
      () => send_until("back", "RESUME support dana olive-tree-7\n", "late\n"),
      () => {
        expect send_until("sam", "", "\n") == "BACK dana\n"
        sam_says("late")
      },
    )
    held = said[3..].map(message => "SENT\nMSG sam {message}\n").join("")
    expect without_times(heard).join("\n") == "WELCOME\nLOST 3\n{held}OK\nMSG sam late"
    expect without_times(resume("again")) == ["WELCOME", "OK"]
  })
}

test "the sender is told when someone who's away is next at work" with scenarios {
  with_dana_staying(() => {
    set_clock("2027-03-18 15:59")
    dana_quits()
    expect send("sam", "SAY Hello\n") == "MSG sam Hello\nHELD dana: at work now\nOK\n"
    set_clock("2027-03-18 16:00")
    expect send("sam", "SAY Hello\n")
      == "MSG sam Hello\nHELD dana: next at work Sun 21 Mar 2027 03:00 EDT\nOK\n"
  })
}

test "HELD lines are in the order of joining, and not of staying or going" with scenarios {
  with_broker(() => {
    join_dana_and_sam()
    _ = send("kim", "JOIN support kim {new_york}\nSTAY cedar-tree-8\nQUIT\n")
    _ = send("dana", "STAY olive-tree-7\nQUIT\n")
    expect send("sam", "SAY Hello\n")
      .ends_with("Hello\nHELD dana: at work now\nHELD kim: at work now\nOK\n")
  })
}

test "being away changes no notes and no advice" with scenarios {
  with_dana_staying(() => {
    message = "SAY Friday at 4pm your time, 9am Dana's time, or every Monday at 10am. Or at nine?\n"
    (told, read) = (send("sam", message), receive("dana"))
    expect ["UNCLEAR", "OFF dana", "SHIFT dana"].all(start => told.contains(start))
    dana_quits()
    if each(false, true) {
      restart()
      close("sam")
      _ = join("sam", "support", "sam")
    }

    held = "HELD dana: next at work Sun 10 Jan 2027 02:00 EST\n"
    expect send("sam", message) == told.replace("\nOK\n", "\n{held}OK\n")
    expect resume("back") == "{welcome_in_israel}{sent}{read}OK\n"
  })
}

test "LEAVE gives up a kept seat for good" with scenarios {
  with_dana_staying(() => {
    expect send("dana", "LEAVE\n") == "BYE\n"
    expect receive("sam") == "LEFT dana\n"
    expect send("sam", "SAY Call on Friday at 9 am?\n")
      == "MSG sam Call on Friday at 9 am ⟦Fri 15 Jan 2027 09:00 EST⟧?\nOK\n"
    expect refusal("support dana olive-tree-7") == wrong_password
    restart()
    expect refusal("support dana olive-tree-7") == wrong_password
    expect send("again", "JOIN support dana {israel}\n") == welcome_in_israel
  })
}

test "after 60 days away, a seat and its messages are gone" with scenarios {
  with_dana_staying(() => {
    dana_quits()
    sam_says("Hello")
    set_clock("2027-03-10 12:59")
    wait(5s)
    expect send("sam", "WHO\n").starts_with("MEMBER dana ")
    set_clock("2027-03-10 13:01")
    expect refusal("support dana olive-tree-7") == wrong_password
    wait(2s)
    expect receive("sam") == "LEFT dana\n" and stored_rows("held").is_empty()
    expect send("new", "JOIN support dana {israel}\nSTAY olive-tree-7\nQUIT\n")
      .ends_with("OK\nBYE\n")
    expect without_times(resume("back")) == ["WELCOME", "OK"]
  })
}

test "only days away in a row count, and restarts don't begin them again" with scenarios {
  with_dana_staying(() => {
    dana_quits()
    move_clock(day * 59)
    expect resume("back").ends_with("OK\n")
    move_clock(day * 61)
    wait(5s)
    expect receive("sam") == "BACK dana\n"

    restart()
    move_clock(day * 59)
    restart()
    expect join("early", "support", "dana") == "ERROR that name is taken in this room\n"
    kill()
    move_clock(day * 1)
    start([])
    expect join("late", "support", "dana").starts_with("WELCOME")
  })
}

test "wrong passwords don't lock a member out" with scenarios {
  with_dana_staying(() => {
    for i in 0..40 {
      expect refusal("support dana wrong-guess-{i}") == wrong_password
    }

    expect resume("back").ends_with("OK\n")
  })
}

test "a seat that's left or given a new password during a RESUME goes one way or the other"
    with scenarios {
  with_dana_staying(() => {
    (command, done) = each(("LEAVE", "BYE\n"), ("STAY cedar-tree-8", "OK\n"))
    (first, second) =
      simulate(only: [], () => tasks.all(() => send("dana", "{command}\n"), () => resume("new")))
    if first == done {
      expect second == wrong_password
    } else {
      expect first == "BYE you resumed elsewhere\n" and second == "{welcome_in_israel}OK\n"
      expect receive("sam") == "" and resume("again") == "{welcome_in_israel}OK\n"
    }
  })
}

// Returns the numbers of those messages, leaving out any that was cut short.
fn numbers_in(text: Str) -> List<Int> {
  whole = text.lines().filter(line => line.starts_with("MSG sam ") and line.count("x") == 3990)
  whole.map(line => line.words().get(2)?.to_int() else panic("no number"))
}

fn read_to_end(connection: Str) -> Text {
  write_bytes_until(connection, "", 10m, so_far => so_far.is_closed()).bytes().utf8_lossy()
}

test "someone who's cut off for falling behind gets the rest later" with scenarios {
  with_dana_staying(() => {
    sam_says_long(300)
    before = read_to_end("dana")
    expect before.ends_with("BYE you fell too far behind\n") and receive("sam") == "AWAY dana\n"
    after = catch_up("back")
    expect numbers_in(before) + numbers_in(after) == List.filled_by(300, i => i)
    expect not numbers_in(after).is_empty() and not after.contains("LOST")
  })
}

test "someone who's cut off while catching up gets the rest later" with scenarios {
  with_dana_staying(() => {
    dana_quits()
    sam_says_long(100)
    resume_without_reading("stalled")
    match each(0..3) {
      0 => close("stalled")
      1 => wait(2m)  // The broker gives up on the connection.
      else => start([])
    }

    // The simulated network takes 64 KB, which is 16 messages and a part of the next.
    after = catch_up("back")
    expect numbers_in(after) == List.filled_by(84, i => 16 + i) and not after.contains("LOST")
  })
}

test "a stalled connection doesn't hold up a new one, and they share no message" with scenarios {
  with_dana_staying(() => {
    sam_says_long(100)
    since = checkpoint()
    after = catch_up("new")
    expect checkpoint().at - since.at < 1000
    before = read_to_end("dana")
    expect before.ends_with("x\nBYE you resumed elsewhere\n")
    expect numbers_in(before) + numbers_in(after) == List.filled_by(100, i => i)
    expect receive("sam") == "" and without_times(resume("again")) == ["WELCOME", "OK"]
  })
}

test "a message that a replaced connection never takes is counted as lost, once" with scenarios {
  with_dana_staying(() => {
    sam_says_long(100)
    expect numbers_in(catch_up("new")) == List.filled_by(83, i => 17 + i)
    wait(2m)
    restart()
    expect without_times(resume("again")) == ["WELCOME", "LOST 1", "OK"]
    expect without_times(resume("once more")) == ["WELCOME", "OK"]
  })
}
