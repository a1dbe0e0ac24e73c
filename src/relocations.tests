// Scenes of members who relocate, which is to come back with another zone or hours.
import server/scenarios { kill, power_loss, start, write_file }
import ./samples { zone_file }
import ./scenes {
  israel, join, los_angeles, new_york, receive, refusal, restart, resume, resume_in, sam_says, send,
  welcome_in_israel, welcome_in_los_angeles, with_dana_away, wrong_password,
}

const welcome_in_new_york = "WELCOME support dana Sat 9 Jan 2027 08:00 EST\n"

test "the room hears of a relocation, and the new hours count" with scenarios {
  with_dana_away(() => {
    office = "America/New_York Mon-Fri 08:00-16:00"
    expect resume_in("back", office) == "{welcome_in_new_york}OK\n"
    expect receive("sam") == "BACK dana\nMOVED dana {office}\n"
    expect send("sam", "WHO\n")
      .starts_with("MEMBER dana {office}; off work at Sat 9 Jan 2027 08:00 EST\n")
    message = "MSG sam Call on Friday at 9 am ⟦Fri 15 Jan 2027 09:00 EST⟧?\n"
    expect send("sam", "SAY Call on Friday at 9 am?\n") == "{message}OK\n"
    expect receive("back") == message
  })
}

test "the new clock is the one for \"your time\" and for what I write" with scenarios {
  with_dana_away(() => {
    expect resume_in("back", los_angeles) == "{welcome_in_los_angeles}OK\n"
    _ = receive("sam")
    phrase = each("Tuesday at 2pm your time", "Tuesday at 2pm Dana's time")
    expect send("sam", "SAY {phrase}\n") == """
      MSG sam {phrase} ⟦Tue 12 Jan 2027 17:00 EST, outside your hours⟧
      OFF sam "{phrase}": off work: Tue 12 Jan 2027 17:00 EST
      OK

      """
    expect receive("back") == "MSG sam {phrase} ⟦Tue 12 Jan 2027 14:00 PST⟧\n"
    expect send("back", "SAY every Monday at 10 am\n")
      == "MSG dana every Monday at 10 am ⟦every Mon 10:00, checked to 10 Jan 2028⟧\nOK\n"
    expect receive("sam")
      == "MSG dana every Monday at 10 am ⟦every Mon 13:00, checked to 10 Jan 2028⟧\n"
  })
}

test "a relocation outlasts a crash" with scenarios {
  with_dana_away(() => {
    expect resume_in("back", los_angeles).ends_with("OK\n")
    if each(true, false) { kill() } else { power_loss() }
    start([])
    _ = join("new sam", "support", "sam")
    expect send("new sam", "SAY Hello\n")
      == "MSG sam Hello\nHELD dana: next at work Mon 11 Jan 2027 10:00 EST\nOK\n"
    expect resume("again")
      == "{welcome_in_los_angeles}SENT Sat 9 Jan 2027 05:00 PST\nMSG sam Hello\nOK\n"
    expect receive("new sam") == "BACK dana\n"
  })
}

const wrong_zone =
  "ERROR write a zone like Asia/Jerusalem, or a rule like TZ=EST5EDT,M3.2.0,M11.1.0\n"

const wrong_hours = "ERROR write hours like Sun-Thu 09:00-18:00, Fri 09:00-13:00\n"
const no_hours = "ERROR write RESUME ROOM NAME PASSWORD ZONE HOURS\n"

test "a RESUME that's refused changes nothing" with scenarios {
  with_dana_away(() => {
    sam_says("Hello")
    before = send("sam", "WHO\n")
    for rest in ["UTC Mon-Fri 09:00-17:00", "Mars/Base Mon-Fri 09:00-17:00", "UTC Mon 9-5", "UTC"] {
      expect refusal("support dana wrong-tree-9 {rest}") == wrong_password
    }

    for zone in ["Mars/Base", "README", "../outside", "TZ=IST-2IDT"] {
      expect refusal("support dana olive-tree-7 {zone} Mon-Fri 09:00-17:00") == wrong_zone
    }

    expect refusal("support dana olive-tree-7 UTC Mon-Fri 9-5") == wrong_hours
    expect refusal("support dana olive-tree-7 Mars/Base Mon-Fri 9-5") == wrong_hours
    expect refusal("support dana olive-tree-7 UTC") == no_hours
      and refusal("support dana olive-tree-7 Mars/Base ") == no_hours
    expect send("sam", "WHO\n") == before
    if each(false, true) { restart() }
    expect resume("back") == "{welcome_in_israel}SENT Sat 9 Jan 2027 15:00 IST\nMSG sam Hello\nOK\n"
  })
}

test "only a relocation that's accepted replaces an open connection" with scenarios {
  with_dana_away(() => {
    expect resume("first") == "{welcome_in_israel}OK\n" and receive("sam") == "BACK dana\n"
    expect refusal("support dana olive-tree-7 Mars/Base Mon-Fri 09:00-17:00") == wrong_zone
    expect send("first", "WHO\n").starts_with("MEMBER dana {israel};")

    longer = "{israel}, Fri 09:00-17:00"
    expect resume_in("third", longer) == "{welcome_in_israel}OK\n"
    expect receive("first") == "BYE you resumed elsewhere\n"
    expect receive("sam") == "MOVED dana {longer}\n"
    expect send("sam", "SAY Call on Friday at 9 am?\n")
      == "MSG sam Call on Friday at 9 am ⟦Fri 15 Jan 2027 09:00 EST⟧?\nOK\n"
    expect receive("third") == "MSG sam Call on Friday at 9 am ⟦Fri 15 Jan 2027 16:00 IST⟧?\n"
  })
}

test "naming the same zone picks up its newer table" with scenarios {
  with_dana_away(() => {
    write_file("zones/Asia/Jerusalem", zone_file("America/New_York"))
    expect resume("first") == "{welcome_in_israel}OK\n" and send("first", "QUIT\n") == "BYE\n"
    expect receive("sam") == "BACK dana\nAWAY dana\n"
    expect resume_in("second", israel) == "{welcome_in_new_york}OK\n"
    expect receive("sam") == "BACK dana\n"
    expect send("sam", "WHO\n")
      .starts_with("MEMBER dana {israel}; off work at Sat 9 Jan 2027 08:00 EST\n")

    write_file("zones/Asia/Jerusalem", zone_file("UTC"))
    restart()
    expect resume("third") == "{welcome_in_new_york}OK\n"
  })
}

test "a relocation keeps my name's spelling, my place and my password" with scenarios {
  with_dana_away(() => {
    _ = send("kim", "JOIN support kim {new_york}\nSTAY cedar-tree-8\nQUIT\n")
    _ = receive("sam")
    expect send("back", "RESUME SUPPORT Dana olive-tree-7  TZ=JST-9  Mon  09:00-17:00 \n")
      == "WELCOME support dana Sat 9 Jan 2027 22:00 JST\nOK\n"
    expect receive("sam") == "BACK dana\nMOVED dana TZ=JST-9 Mon 09:00-17:00\n"
    expect resume_in("same", "TZ=JST-9 Mon 09:00-17:00").ends_with("OK\n") and receive("sam") == ""
    expect send("same", "STAY olive-tree-7\n") == "OK\n"

    restart()
    expect resume("again") == "WELCOME support dana Sat 9 Jan 2027 22:00 JST\nOK\n"
    expect send("new kim", "RESUME support kim cedar-tree-8\nWHO\n") == """
      WELCOME support kim Sat 9 Jan 2027 08:00 EST
      OK
      MEMBER dana TZ=JST-9 Mon 09:00-17:00; off work at Sat 9 Jan 2027 22:00 JST
      MEMBER kim {new_york}; off work at Sat 9 Jan 2027 08:00 EST
      OK

      """
  })
}

test "\"your time\" is flagged if two tables of one zone disagree" with scenarios {
  with_dana_away(() => {
    _ = send("kim", "JOIN support kim {israel}\n")
    write_file("zones/Asia/Jerusalem", zone_file("UTC"))
    _ = resume_in("back", israel)
    _ = receive("sam")
    expect send("sam", "SAY Tuesday at 5pm your time\n").lines()[0]
      == "MSG sam Tuesday at 5pm your time ⟦unclear (whose clock?): Tue 12 Jan 2027 10:00 EST; or Tue 12 Jan 2027 12:00 EST⟧"

    _ = send("kim", "STAY cedar-tree-8\n")
    _ = send("new kim", "RESUME support kim cedar-tree-8 {israel}\n")
    expect send("sam", "SAY Tuesday at 5pm your time\n")
      == "MSG sam Tuesday at 5pm your time ⟦Tue 12 Jan 2027 12:00 EST⟧\nOK\n"
  })
}
