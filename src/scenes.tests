// Helpers for the tests that run the real main on a simulated network, disk and clock.
import server/scenarios { checkpoint, move_clock, write_bytes }
import ./main
import ./samples { utc, zone_file }

pub const israel = "Asia/Jerusalem Sun-Thu 09:00-18:00"
pub const new_york = "America/New_York Mon-Fri 09:00-17:00"

// Starts the broker on Thursday 7 January 2027, at 16:00 in Israel and 09:00 in New York.
pub fn with_broker(scenario: fn()) {
  scenarios.run(
    main.main,
    settings: ["--listen", "127.0.0.1:8090", "--zones", "zones", "--data", "kept"],
    files: [
      ("zones/Asia/Jerusalem", zone_file("Asia/Jerusalem")),
      ("zones/America/New_York", zone_file("America/New_York")),
      ("zones/America/Los_Angeles", zone_file("America/Los_Angeles")),
      ("zones/UTC", zone_file("UTC")),
      ("zones/README", "not a table"),
      ("outside", zone_file("UTC")),
    ],
    () => {
      move_clock(utc("2027-01-07 14:00") - Moment.from_ms(checkpoint().at))
      scenario()
    },
  )
}

// Sends text on the named connection, which stays open, and returns what arrives within a second.
pub fn send(connection: Str, text: Str) -> Text {
  write_bytes(connection, text, 1s).bytes().utf8_lossy()
}

pub fn receive(connection: Str) -> Text { send(connection, "") }

pub fn join(connection: Str, room: Str, name: Str) -> Text {
  send(connection, "JOIN {room} {name} {new_york}\n")
}

// Puts dana and sam in one room, with nothing left to read.
pub fn join_dana_and_sam() {
  expect send("dana", "JOIN support dana {israel}\n").starts_with("WELCOME")
  expect send("sam", "JOIN support sam {new_york}\n").starts_with("WELCOME")
  expect receive("dana") == "JOINED sam {new_york}\n"
}

// Returns the lines, without the rest of those that say what time it is.
pub fn without_times(text: Str) -> List<Text> {
  text.lines().map(line => match line.cut(' ').0 {
    "SENT" => "SENT"
    "WELCOME" => "WELCOME"
    else => "{line}"
  })
}
