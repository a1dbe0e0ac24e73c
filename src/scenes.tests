// Helpers for the tests that run the real main on a simulated network, disk and clock.
import server/scenarios {
  checkpoint, close, kill, move_clock, start, wait, write_bytes, write_bytes_until,
}
import ./main
import ./samples { utc, zone_file }

pub const israel = "Asia/Jerusalem Sun-Thu 09:00-18:00"
pub const new_york = "America/New_York Mon-Fri 09:00-17:00"
pub const los_angeles = "America/Los_Angeles Mon-Fri 07:00-15:00"

// Starts the broker on Thursday 7 January 2027, at 16:00 in Israel and 09:00 in New York.
pub fn with_broker(scenario: fn()) {
  scenarios.run(
    main.main,
    settings: ["--listen", "127.0.0.1:8090", "--zones", "zones", "--data", "kept"],
    files: [
      ("zones/Asia/Jerusalem", zone_file("Asia/Jerusalem")),
      ("zones/America/New_York", zone_file("America/New_York")),
      ("zones/America/Los_Angeles", zone_file("America/Los_Angeles")),
      ("zones/UTC", zone_file("UTC")),
      ("zones/README", "not a table"),
      ("outside", zone_file("UTC")),
    ],
    () => {
      set_clock("2027-01-07 14:00")
      scenario()
    },
  )
}

pub fn set_clock(time: Str) { move_clock(utc(time) - Moment.from_ms(checkpoint().at)) }

pub fn restart() {
  kill()
  start([])
}

// Sends text on the named connection, which stays open, and returns what arrives within a second.
pub fn send(connection: Str, text: Str) -> Text {
  write_bytes(connection, text, 1s).bytes().utf8_lossy()
}

// Sends text, and reads until what has arrived ends in this way.
pub fn send_until(connection: Str, text: Str, ending: Str) -> Text {
  write_bytes_until(connection, text, 10m, so_far => so_far.bytes().ends_with(ending))
    .bytes()
    .utf8_lossy()
}

pub fn receive(connection: Str) -> Text { send(connection, "") }

pub fn join(connection: Str, room: Str, name: Str) -> Text {
  send(connection, "JOIN {room} {name} {new_york}\n")
}

// Puts dana and sam in one room, with nothing left to read.
pub fn join_dana_and_sam() {
  expect send("dana", "JOIN support dana {israel}\n").starts_with("WELCOME")
  expect send("sam", "JOIN support sam {new_york}\n").starts_with("WELCOME")
  expect receive("dana") == "JOINED sam {new_york}\n"
}

// Returns the lines, without the rest of those that say what time it is.
pub fn without_times(text: Str) -> List<Text> {
  text.lines().map(line => match line.cut(' ').0 {
    "SENT" => "SENT"
    "WELCOME" => "WELCOME"
    else => "{line}"
  })
}

// It's Saturday 9 January 2027, at 08:00 in New York. Dana has kept her seat, and Sam hasn't.
pub fn with_dana_staying(scene: fn()) {
  with_broker(() => {
    set_clock("2027-01-09 13:00")
    join_dana_and_sam()
    expect send("dana", "STAY olive-tree-7\n") == "OK\n"
    scene()
  })
}

pub fn dana_quits() {
  expect send("dana", "QUIT\n") == "BYE\n"
  expect receive("sam") == "AWAY dana\n"
}

pub fn with_dana_away(scene: fn()) {
  with_dana_staying(() => {
    dana_quits()
    scene()
  })
}

pub fn sam_says(message: Str) { expect send("sam", "SAY {message}\n").ends_with("OK\n") }

// Each is long enough that a few of them fill a connection that isn't being read.
pub fn sam_says_long(count: Int) {
  for i in 0..count { sam_says("{i} {"x".repeat(3990)}") }
}

pub fn resume(connection: Str, password: Str = "olive-tree-7") -> Text {
  send(connection, "RESUME support dana {password}\n")
}

pub fn resume_in(connection: Str, profile: Str) -> Text {
  send(connection, "RESUME support dana olive-tree-7 {profile}\n")
}

pub fn catch_up(connection: Str) -> Text {
  send_until(connection, "RESUME support dana olive-tree-7\n", "\nOK\n")
}

// Resumes, with a new zone and hours if there's a `profile`, and reads none of the reply.
pub fn resume_without_reading(connection: Str, profile: Str = "") {
  _ = write_bytes(connection, "RESUME support dana olive-tree-7 {profile}".trim() + "\n", 0s)
  wait(1s)
}

// Returns the reply to a RESUME, which has to close its connection.
pub fn refusal(request: Str) -> Text {
  reply = write_bytes("refused", "RESUME {request}\n", 1s)
  close("refused")
  expect reply.is_closed()
  reply.bytes().utf8_lossy()
}

pub const wrong_password = "ERROR wrong room, name or password\n"
pub const welcome_in_israel = "WELCOME support dana Sat 9 Jan 2027 15:00 IST\n"
pub const welcome_in_los_angeles = "WELCOME support dana Sat 9 Jan 2027 05:00 PST\n"
