// A time is never shown as certain on a clock other than the one that its sender named.
import sim
import ./calendar { Weekday }
import ./chat { all_told, dana_reads, monday, readings, said, sam_is_told, sam_reads, whose_clock }
import ./samples { dana, sam }
import ./wordings { Call, Time, times }

const in_new_york = "Tue 12 Jan 2027 15:00 EST"

const either_clock =
  "{whose_clock}: Tue 12 Jan 2027 08:00 EST, outside your hours; or {in_new_york}"

test "a clock may be set off from its time, or be written with US or full stops" {
  clock = each("US Eastern", "U.S. Eastern time", "E.T.", "E.S.T", "[Eastern]", "- New York time")
  expect sam_reads("Tuesday at 3pm {clock}") == [in_new_york]
}

test "a clock that's named further off is flagged" {
  message = each(
    "All times Eastern. Tuesday at 3pm?",
    "all times are est. Tuesday at 3pm?",
    "Tuesday at 3pm, Eastern if that works",
    "Tuesday at 3pm on the East Coast",
    "New York: Tuesday at 3pm",
    "Tuesday at 3pm at your end",
    "Tuesday at 3pm on your clock",
  )

  expect sam_reads(message) == [either_clock]
}

test "a clock that isn't known is flagged with no reading, wherever it's named" {
  message = each(
    "All times are AEST. Tuesday at 3pm?",
    "Tuesday at 3pm on Zoom, Texas time",
    "Tuesday at 3pm jst",
    "Tuesday at 3pm U.S. time",
    "Tuesday at 3pm St. Louis time",
    "Tuesday at 3pm Zürich time",
  )

  expect sam_reads(message) == [whose_clock]
}

test "everyday words name no clock" {
  message = each(
    "Start time: Tuesday at 3pm",
    "New Meeting Time: Tuesday at 3pm",
    "OK. Long time no see. Tuesday at 3pm?",
    "Give us time to prepare. Tuesday at 3pm?",
    "Give Sam time to prepare. Tuesday at 3pm?",
    "It's time we met. Tuesday at 3pm?",
    "JUST a TEST on Tuesday at 3pm",
    "Tuesday at 3pm - New York is closed on Monday",
    "Tuesday at 3pm - show time",
    "The New York team can do Tuesday at 3pm",
  )

  expect sam_reads(message)[0] == sam_reads("Tuesday at 3pm")[0]
}

// None of these is dana's clock, and the last few aren't known.
const other_clocks: List<Text> = [
  "ET",
  "E.T.",
  "EST",
  "est",
  "Eastern",
  "US Eastern",
  "eastern time",
  "East Coast",
  "New York",
  "N.Y. time",
  "NYC",
  "UTC",
  "utc",
  "GMT-5",
  "your time",
  "Sam's time",
  "Pacific",
  "AEST",
  "nzdt",
  "Texas time",
  "São Paulo time",
  "India Standard Time",
]

test "wherever a clock is named, the time is on that clock or is flagged" {
  set_time_limit(120s)
  for clock in other_clocks {
    for call in ["Tuesday at 3pm", "3-4 pm tomorrow", "every Monday at 15:00"] {
      meant = readings(sam_reads("{call} {clock}")[0])
      expect (clock, meant) != (clock, sam_reads(call))

      for message in [
        "{call} ({clock})",
        "{call} [{clock}]",
        "{call} - {clock}",
        "{call}, {clock}",
        "*{call}* {clock}",
        "{call} on Zoom ({clock})",
        "{call}. That's {clock}.",
        "All times are {clock}. How about {call}?",
        "In our calendar, {clock}: {call}",
      ] {
        note = sam_reads(message)[0]
        is_flagged = note.starts_with(whose_clock)
        is_right = if is_flagged {
          meant.all(reading => readings(note).has(reading))
        } else {
          readings(note) == meant
        }

        expect (message, is_right) == (message, true)
      }
    }
  }
}

test "a clock isn't taken for the one that its name starts with" {
  clock = each(
    "Eastern European Time",
    "Central Europe time",
    "Mountain View",
    "(GMT - 05:00)",
    "UTC minus 5",
    "UTC+5.5",
    "ET/PT",
  )

  expect sam_reads("Tuesday at 3pm {clock}")[0] == whose_clock
}

test "words after a clock's whole name leave that clock as it is" {
  rest = each("Tuesday", "on Tuesday", "Time Tuesday", "US Tuesday", "Tuesday I think")
  expect sam_reads("3pm Eastern {rest}") == [in_new_york]
  expect sam_reads("Tuesday 20:00 UTC - {each("30 min", "9 pm UTC", "21:00")}")[0] == in_new_york
}

test "an offset isn't taken for the end of a range, or dropped" {
  timestamp = each(
    "2027-01-12 15:00:00-05:00",
    "2027-01-12T15:00:00-05",
    "2027-01-12 20:00:00+00",
    "Tuesday 15:00 (-05:00)",
  )

  expect sam_reads(timestamp) == [in_new_york]
}

test "the end of a range isn't taken for an offset" {
  expect sam_reads("Tuesday 09:00 GMT-11:00 GMT")[0] == sam_reads("Tuesday 09:00 GMT")[0]
  expect sam_reads("2027-01-12 {each("09:00:00-11:00:00", "09:00-11:00")}")
    == sam_reads("Tuesday 9-11 am")
}

type OffsetHours = Int where -12 <= it <= 13

test "however an offset is written, all of it counts or the time is flagged" (
  hours: OffsetHours,
  has_half: Bool,
) {
  sign = if hours < 0 { "-" } else { "+" }
  (whole, minutes) = (hours.abs().zero_pad(2), if has_half { "30" } else { "00" })
  meant = sam_reads("Tuesday 15:00 UTC{sign}{whole}:{minutes}")

  short = if has_half { "{whole}:30" } else { whole }
  offset = sign + sim.one_of(["{whole}:{minutes}", "{whole}{minutes}", short])
  timestamp = "2027-01-12{sim.one_of(["T", " "])}15:00:00{sim.one_of(["", ".000"])}"
  expect sam_reads("{timestamp}{sim.one_of(["", " "])}{offset}") == meant

  spelled = sim.one_of(["{sign}", " {sign} ", if hours < 0 { " minus " } else { " plus " }])
  amount = "{hours.abs()}{if has_half { sim.one_of([":30", ".5", ".30"]) } else { "" }}"
  note = sam_reads("Tuesday at 3pm {sim.one_of(["UTC", "GMT"])}{spelled}{amount}")[0]
  expect note == meant[0] or note == whose_clock
}

test "a zone's name that runs on into another name is flagged" {
  region = each("Eastern", "Central", "Mountain", "Pacific")
  rest = each("Europe", "Africa Time", "Australia time", "Park", "/ UTC", "or Israel time")
  expect sam_reads("Tuesday at 3pm {each("", "in ")}{region} {rest}") == [whose_clock]
}

test "a time in a place that isn't known is flagged" {
  message = "Tuesday at 10am in {each("Dallas", "the US")}"
  expect sam_reads(message) == [whose_clock]
  expect said(dana(), message).advice == ["UNCLEAR \"{message}\": whose clock?"]
  expect sam_reads("Tuesday at 10am in Zoom") == ["Tue 12 Jan 2027 03:00 EST, outside your hours"]
}

fn call_in(place: Str) -> Text {
  sim.one_of([
    "Tuesday at 3pm in {place}",
    "3pm in {place} on Tuesday",
    "3-4 pm tomorrow in {place}, OK?",
    "every Monday at 15:00 (in {place})",
    "Jan 20 at noon, in {place}.",
    "Let's say Tuesday at three in {place} if you can",
  ])
}

type Letter = u8 where 'a' <= it <= 'z'

test "whatever a place is called, a time there isn't shown on the sender's clock" (
  letters: [Letter; 4],
) {
  name = "X{letters.map(letter => "{Char(letter)}").join("")}"
  place = sim.one_of([
    "{name}",
    "the {name}",
    "San {name}",
    "{name}-{name}",
    "{name.upper_ascii()}",
    "{name}2",
    "the U.S.",
    "the Paris office",
    "{name} time",
  ])

  message = call_in(place)

  // A lower-case word isn't part of the name, so it sets the day apart from the time.
  day_notes = if message.ends_with("office on Tuesday") { sam_reads("Tuesday") } else { [] }
  expect (message, sam_reads(message)) == (message, ["{whose_clock}"] + day_notes)
}

test "what isn't a place leaves a time as it is" (is_shouted: Bool) {
  words = sim.one_of([
    "Zoom", "Teams", "Meet", "Slack", "Room 4", "the Zoom room", "January", "Feb", "Monday's slot",
    "the Friday series", "person", "the lab",
  ])

  call = sim.one_of(["Jan 20 at 3pm", "every Monday at 15:00"])
  message = "{call} in {if is_shouted and words != words.lower_ascii() { words.upper_ascii() } else { words }}"
  expect (message, sam_reads(message)[0]) == (message, sam_reads(call)[0])
}

test "a known clock after \"in\" keeps its readings" {
  expect sam_reads("Tuesday at 3pm in {each("New York", "ET")}") == [in_new_york]
  expect sam_reads("Tuesday at 3pm in {each("EST", "the Boston office", "US Eastern")}")
    == [either_clock]
}

test "a place doesn't make a time of two numbers" { expect sam_reads("We won 3-1 in Dallas") == [] }

test "someone else's time isn't taken for the reader's" {
  message = each(
    "Our customer in Chicago can do Tuesday at 10am their time",
    "Mike in London says Tuesday at 10am his time",
  )

  expect dana_reads(message) == [whose_clock] and sam_is_told(message) == ["UNCLEAR"]
}

test "\"your time\" is the reader's clock, and time that's wasted is no clock" {
  expect dana_reads("Tuesday at 10am your time") == ["Tue 12 Jan 2027 10:00 IST"]
  expect dana_reads("Call Tuesday at 10am, I don't want to waste his time")
    == ["Tue 12 Jan 2027 17:00 IST"]
}

test "wherever it stands, the time of someone who isn't named is a stranger's" (is_shouted: Bool) {
  whose = sim.one_of(["their", "his", "her"])
  call = sim.one_of(["Tuesday at 10am", "3-4 pm tomorrow", "Mondays at 15:00", "Friday morning"])
  message = sim.one_of([
    "{call} WHOSE",
    "{call} (WHOSE)",
    "{call}, WHOSE",
    "{call} - WHOSE",
    "{call} in WHOSE",
    "{call} ET (WHOSE)",
    "{call} WHOSE (Chicago)",
    "{call} on Zoom, WHOSE",
    "{call} or Jan 20 at noon WHOSE",
    "All times are in WHOSE. {call}?",
    "Thank Lee for WHOSE. {call}?",
  ])

  clock = "{whose} {sim.one_of(["time", "local time", "time zone", "timezone"])}"
  unnamed = message.replace("WHOSE", if is_shouted { clock.upper_ascii() } else { clock })
  expect (unnamed, dana_reads(unnamed))
    == (unnamed, dana_reads(message.replace("WHOSE", "mike's time")))
}

test "a time with \"your\" beside it may be on the reader's clock" {
  message = each(
    "Does your 10am Tuesday work?",
    "Tuesday at 10am your end",
    "Tuesday at 10am your side",
    "Tuesday at 10am yours",
  )

  expect sam_reads(message) == [
    "unclear (whose clock?): Tue 12 Jan 2027 03:00 EST, outside your hours; or Tue 12 Jan 2027 10:00 EST",
  ]
}

test "\"your\" casts no doubt on a named clock, a whole day, or a time that's further off" {
  expect sam_reads(each("Tuesday at 10am your time", "Does your 10am ET Tuesday work?"))
    == ["Tue 12 Jan 2027 10:00 EST"]
  expect sam_reads("Is your Tuesday free?") == sam_reads("Tuesday")
  message = each(
    "Your demo is Tuesday at 10am",
    "Tuesday at 10am, your agenda is attached",
    "Tuesday at 10am. Your thoughts?",
    "Tuesday at 10am. I know that your 3pm Monday is taken",
  )

  expect sam_reads(message)[0] == "Tue 12 Jan 2027 03:00 EST, outside your hours"
}

test "a place that's written with a hyphen is still a clock" {
  message = "Tuesday 10am Tel-Aviv time"
  expect dana_reads(message) == ["Tue 12 Jan 2027 10:00 IST"]
  expect said(sam(), message).advice
    == [`OFF sam "Tuesday 10am Tel-Aviv time": off work: Tue 12 Jan 2027 03:00 EST`]
}

test "a hyphen in an everyday word names no clock" {
  expect dana_reads("Monday at 10am {each("stand-up time", "in-person", "- see you")}") == [monday]
}

test "\"your\" beside any time is read as \"on your end\" is" (call: Call, other: Weekday) {
  time = times[call.time]
  if time.contains("Israel") or time.contains("EST") { return }

  phrase = sim.one_of([
    "{call.weekday.name} at {time}",
    "tomorrow at {time}",
    "every {call.weekday.name} at {time}",
    "every day at {time} except {other.name}",
    "{call.weekday.name} at {time} or Jan 20 at 8am",
  ])

  message = sim.one_of([
    "Does your {phrase} work?",
    "YOUR {phrase}",
    "{phrase} yours",
    "{phrase} your end",
    "{phrase}, your side",
    "{phrase} (your end)",
  ])

  expect all_told(message) == all_told("{phrase} on your end")
}
