// A time that's given on two clocks is never shown as certain on just one of them.
import sim
import ./chat { advice_for, dana_reads, readings, sam_reads, whose_clock }

fn invitation(date: Str) -> Text {
  "When: Tuesday, {date}, 2027 10:00 AM-11:00 AM (UTC-05:00) Eastern Time (US & Canada)"
}

test "an invitation's offset isn't taken for its zone in summer" {
  expect dana_reads(invitation("July 6")) == [
    "{whose_clock}: Tue 6 Jul 2027 17:00-18:00 IDT; or Tue 6 Jul 2027 18:00-19:00 IDT, outside your hours",
  ]
  expect advice_for(invitation("July 6")) == [
    "UNCLEAR : whose clock?",
    "OFF dana  if it's Tue 6 Jul 2027 11:00-12:00 EDT: off work: Tue 6 Jul 2027 18:00-19:00 IDT",
  ]
}

test "two clocks that agree aren't flagged" {
  expect dana_reads(invitation("January 12")) == ["Tue 12 Jan 2027 17:00-18:00 IST"]
  expect dana_reads("July 6 at 10am ET (UTC-4)") == ["Tue 6 Jul 2027 17:00 IDT"]
}

test "a recurring time's two clocks have to agree at each occurrence" {
  [note] = sam_reads("Every Monday at 17:00 (GMT+2) Jerusalem") else panic("not one note")
  expect note.starts_with(whose_clock)
  expect readings(note)
    == sam_reads("Every Monday at 17:00 UTC+2") + sam_reads("Every Monday at 17:00")
}

test "an abbreviation's second clock counts, if it's known or ends in time" {
  expect dana_reads("Tuesday at 10am CST (UTC+8)") == [
    "{whose_clock}: Tue 12 Jan 2027 04:00 IST, outside your hours; or Tue 12 Jan 2027 18:00 IST, outside your hours",
  ]
  expect dana_reads("Tuesday at 10am CST (Beijing time)") == [whose_clock]
  expect dana_reads("Tuesday at 10am ET (Zoom)") == ["Tue 12 Jan 2027 17:00 IST"]
}

test "a second clock's offset isn't a time of its own" {
  expect dana_reads("Tuesday at 10am ET ({each("UTC-05:00", "-05:00")})")
    == ["Tue 12 Jan 2027 17:00 IST"]
}

// Each of these is a clock when it follows a time.
const clocks: List<Text> = [
  "ET",
  "Eastern Time",
  "EST",
  "EDT",
  "Central Standard Time",
  "Pacific",
  "Jerusalem",
  "IST",
  "Israel time",
  "in London",
  "UTC",
  "UTC-05:00",
  "GMT-4",
  "UTC+2",
  "+03:00",
  "your time",
  "my time",
  "Dana's time",
  "Mike's time",
  "Beijing time",
  "India Standard Time",
  "Central Africa Time",
]

type Clock = Int where 0 <= it < clocks.size

// Expects the note of a call that may be on either clock, going by what it gets on each alone.
fn expect_either_clock(message: Str, note: Str, call: Str, first: Str, second: Str) {
  alone = [first, second].map(clock => dana_reads("{call} {clock}")[0])
  if alone[0] == alone[1] {
    expect (message, note) == (message, alone[0])
    return
  }

  is_unknown = alone.any(each => readings(each).is_empty())
  listed: List<Text> = if is_unknown { [] } else { alone.flat_map(each => readings(each)) }
  expect (message, note.starts_with(whose_clock)) == (message, true)
  expect (message, Set.of(readings(note))) == (message, Set.of(listed))
}

test "whichever two clocks follow a time, it's on both or is flagged" (
  first: Clock,
  second: Clock,
) {
  call = sim.one_of([
    "Tuesday at 10am",
    "July 6 at 16:00",
    "March 17, 9-11 am",
    "every Monday at 15:00",
    "Thursday afternoon",
    "10am on July 6",
  ])

  (one, other) = (clocks[first], clocks[second])

  // With only a space between them, "Pacific Jerusalem" and "UTC +03:00" are each one name, and
  // "UTC-05:00 UTC" is the end of a range.
  runs_on = one == "Pacific"
    or (one == "UTC" and other == "+03:00")
    or (one is "UTC-05:00" | "GMT-4" | "UTC+2" and other.first_bytes(3) is "UTC" | "GMT")
  pair = if runs_on { "{one} ({other})" } else { "{one} {other}" }
  message = sim.one_of([
    "{call} {one} ({other})",
    "{call} ({one}) {other}",
    "{call} [{one}] [{other}], OK?",
    "{call} ({pair})",
    "{call} {pair}.",
  ])

  [note] = dana_reads(message) else panic("not one note in {message}")
  expect_either_clock(message, note, call, one, other)
}

test "a city is a second clock if no word follows it, and a third clock counts too" {
  expect dana_reads("July 6 at 10am {each("(UTC+00:00) Dublin, Edinburgh", "UTC (UTC+0) Dublin")}")
    == ["{whose_clock}: Tue 6 Jul 2027 12:00 IDT; or Tue 6 Jul 2027 13:00 IDT"]
}

test "a city in brackets is a second clock, but its office isn't" {
  expect dana_reads("Tuesday at 10am ET (Amsterdam)")
    == ["{whose_clock}: Tue 12 Jan 2027 11:00 IST; or Tue 12 Jan 2027 17:00 IST"]
  expect dana_reads("Tuesday at 10am ET (Amsterdam office)") == ["Tue 12 Jan 2027 17:00 IST"]
}

test "a city of several words is a second clock only if it's written with spaces" {
  expect dana_reads("Tuesday at 10am ET (Buenos Aires)") == [whose_clock]  // It has no table here.
  expect dana_reads("Tuesday at 10am ET ({each("Buenos-Aires", "Buenos_Aires")})")
    == ["Tue 12 Jan 2027 17:00 IST"]
}

test "a second clock that isn't known and doesn't end in time is passed over" {
  expect dana_reads("Tuesday at 10am CST (HKT)")
    == ["Tue 12 Jan 2027 18:00 IST, outside your hours"]
  expect dana_reads("Tuesday at 10am IST (UTC+5.5)") == ["Tue 12 Jan 2027 10:00 IST"]
}

test "a second name that ends in time is flagged, however it starts" {
  name = each("St. Louis", "Beijing local", "AUS Eastern Standard", "in Dallas", "new delhi")
  expect dana_reads("Tuesday at 10am ET ({name} time)") == [whose_clock]
}

test "other words after a clock leave it as it is" {
  rest = each(
    "(India)",
    "in Dallas",
    "Sofia will call",
    "for you",
    "this time",
    "gives us time to prepare",
    "(DRAFT)",
    ", Israel time",
  )

  expect dana_reads("Tuesday at 10am ET {rest}") == ["Tue 12 Jan 2027 17:00 IST"]
}

test "the rest of a clock's name isn't a second clock" {
  name = each(
    "New York City time",
    "New York local time",
    "Boston area time",
    "Eastern Daylight Savings Time",
    "Eastern summer time",
    "UTC-4 daylight time",
    "EDT US time",
  )

  expect dana_reads("July 6 at 10am {name}") == ["Tue 6 Jul 2027 17:00 IDT"]
}

expect dana_reads("10am ET Tuesday time permitting") == ["Tue 12 Jan 2027 17:00 IST"]

test "one call on both clocks isn't shown as two calls" {
  expect dana_reads("Call on Tuesday at 10am, 5pm your time") == [
    "{whose_clock}: Tue 12 Jan 2027 10:00 IST; or Tue 12 Jan 2027 17:00 IST",
    "Tue 12 Jan 2027 17:00 IST",
  ]
  expect sam_reads("Tuesday at 17:00, 10am ET") == [
    "{whose_clock}: Tue 12 Jan 2027 10:00 EST; or Tue 12 Jan 2027 17:00 EST, outside your hours",
    "Tue 12 Jan 2027 10:00 EST",
  ]
}

test "times share a clock that's the sender's, or that comes after an \"or\"" {
  expect dana_reads("Tuesday at 10am, 11am ET")
    == ["Tue 12 Jan 2027 17:00 IST", "Tue 12 Jan 2027 18:00 IST, outside your hours"]
  expect dana_reads("Tuesday at 10am, 11am or 2pm your time")
    == ["10:00", "11:00", "14:00"].map(time => "Tue 12 Jan 2027 {time} IST")
}

test "in any list, a time is only sure to be on the last one's clock after \"and\" or \"or\"" (
  at: Clock,
) {
  clock = clocks[at]
  times = ["8am", "10-11 am", "14:30", "5pm"][Sim.below(3)..].map(time => "{time}")
  (earlier, last) = (times[..times.size - 1], times[times.size - 1])
  joiner = sim.one_of([", ", ", ", ",", " or ", " and ", ", or ", ", and "])
  list = "{earlier.join(sim.one_of([", ", " or "]))}{joiner}{last}"
  day = sim.one_of(["Tuesday", "July 6", "every Monday"])
  message = sim.one_of([
    "{day} at {list} {clock}",
    "{day} at {list} ({clock})",
    "{list} {clock} {day}",
    "{list} {day} {clock}",
  ])

  // A name that runs on ends its phrase, so a day after it is on its own.
  if message.contains("Africa Time {day}") { return }
  notes = dana_reads(message)
  expect (message, notes.size) == (message, times.size)
  for i, time in times {
    is_own = time == last or joiner.trim() != ","
    expect_either_clock(
      message,
      notes[i],
      "{day} at {time}",
      if is_own { clock } else { "my time" },
      clock,
    )
  }
}

test "a call on two clocks has both of its times on each day that's offered" {
  expect dana_reads("Tuesday or Wednesday at 10am, 5pm your time")
    == ["Tuesday", "Wednesday"].flat_map(day => dana_reads("{day} at 10am, 5pm your time"))
}

test "with \"your\" before it, the first of two times may be on the reader's clock" {
  expect sam_reads("Your 10am, 5pm my time on Tuesday")
    == sam_reads("Your 10am on Tuesday") + sam_reads("5pm on Tuesday")
}
