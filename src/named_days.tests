// A time is never shown as certain on a day other than the one that its sender named.
import sim
import time { Date }
import ./calendar { Weekday }
import ./chat { dana_reads, monday, readings, which_day }
import ./wordings { Call, from_today }

test "a time isn't taken for today if the message has another day that isn't read" {
  message = each(
    "Mondays work best. Say 3pm?",
    "3pm on alternate Mondays",
    "weekends at 10am",
    "everyday at 10am",
    "Wedensday at 3pm",
    "tmw at 3pm",
    "3pm in a month",
    "3pm on the twentieth",
    "19.1 15:00",
  )

  expect dana_reads(message) == [which_day]
}

test "words that only look like days leave a lone time on today" {
  message = each(
    "3pm on the first floor",
    "At the booth at 3pm",
    "Version 19.1 is out. Call at 3pm?",
    "3pm this quarter",
  )
  expect dana_reads(message) == dana_reads("today at 3pm")
}

// Drops, doubles or swaps letters before the "day" of a weekday's name.
fn misspelled(weekday: Weekday) -> Text {
  name = weekday.name
  at = Sim.below(name.size - "day".size - 1)
  sim.one_of([
    name[..at] + name[at + 1..],
    name[..at + 1] + name[at..],
    name[..at] + name[at + 1..at + 2] + name[at..at + 1] + name[at + 2..],
  ])
}

test "no way to name another day leaves a time certain to be today" (weekday: Weekday) {
  days = sim.one_of([
    "{weekday.name}s",
    "most {weekday.name}s",
    misspelled(weekday),
    sim.one_of(["weekdays", "weekends", "workdays", "someday", "payday", "holidays"]),
    sim.one_of(["tommorrow", "tomorow", "2morrow", "tmr", "tmw"]),
    "{sim.one_of(["in a", "next"])} {sim.one_of(["fortnight", "month", "quarter", "year"])}",
    "on the {sim.one_of(["first", "third", "twelfth", "twenty-second", "thirtieth"])}",
    "{10 + Sim.below(19)}.{sim.one_of(["", "0"])}{1 + Sim.below(9)}",
  ])

  message = sim.one_of(["{days} at 15:00", "{days}, 15:00", "3pm ({days})", "3pm - {days}?"])
  expect (message, dana_reads(message).has(dana_reads("today at 3pm")[0])) == (message, false)
}

// The first note that gives a time of day, or else a flag with no reading.
fn time_note(message: Str) -> Text {
  notes = dana_reads(message).filter(note => not note.contains("the day from"))
  notes.first_where(note => note != which_day) else notes[0]
}

const coming_tuesday = "Tue 12 Jan 2027 17:00 IST"

test "a weekday beside its date isn't taken for the coming one" {
  message = each(
    "Jan 19, Tuesday at 10am",
    "1/19 - Tuesday at 10am",
    "Tuesday at 10am - Jan 19",
    "10am Tuesday 19.1",
    "Tuesday at 10am, Jan 19 if you can",
  )

  expect time_note(message) == "{which_day}: {coming_tuesday}; or Tue 19 Jan 2027 17:00 IST"
}

test "a day that other words change isn't taken for the coming one" {
  message = each(
    "In two weeks, Tuesday at 10am",
    "Tuesday in two weeks at 10am",
    "Week commencing Jan 25: Tuesday at 10am",
    "w/c Jan 25, Tuesday at 10am",
    "a week tomorrow at 10am",
    "a year from today at 10am",
    "this past Tuesday at 10am",
    "the Tuesday after Jan 20 at 10am",
    "Tuesday at 10am after Passover",
    "next year on Jan 20 at 10am",
    "In 2028, Jan 20 at 10am",
    "in 2 business days at 10am",
  )

  expect time_note(message) == which_day
}

test "a date that isn't the weekday's own leaves it alone" {
  message = each(
    "Jan 12, Tuesday at 10am",
    "I can't do Jan 20, Tuesday at 10am?",
    "I'm away until Jan 19. Tuesday at 10am?",
    "I'm back in two weeks. Tuesday at 10am?",
    "Not tomorrow, Tuesday at 10am",
    "Tuesday at 10am, 2nd floor",
    "Release 3.4 Tuesday at 10am",
    "Tuesday at 10am after breakfast",
    "I'm free all week, Tuesday at 10am?",
  )

  expect time_note(message) == coming_tuesday
}

// Expects the note to be the one that `date` gets, or a flag that lists that reading or none.
fn expect_no_other_date(message: Str, date: Date) {
  meant = dana_reads("{date} at 10am")[0]
  listed = readings(time_note(message))
  expect (message, listed.is_empty() or listed.has(meant)) == (message, true)
}

type DaysAhead = Int where 8 <= it <= 250

test "a weekday and its date mean that date, in either order" (days: DaysAhead) {
  date = from_today(days)
  weekday = calendar.weekday_of(date).name
  month = time.month_names[date.month - 1]
  words = sim.one_of([
    "{month} {date.day}",
    "{date.day} {month}",
    "{date}",
    "{date.month}/{date.day}",
    "{date.day}.{date.month}",
  ])

  sign = sim.one_of([" ", ", ", " - ", ": "])
  call = sim.one_of(["{weekday} at 10am", "10am {weekday}", "on {weekday} at 10am"])
  message = sim.one_of([
    "{words}{sign}{call}",
    "{call}{sign}{words}",
    "{call} ({words})",
    "{call} [{words}]",
    "{words} ({call})",
  ])

  expect_no_other_date(message, date)
}

type Weeks = Int where 1 <= it <= 9

test "a day that's counted from another isn't taken for that other" (weeks: Weeks, is_back: Bool) {
  (day, days) = sim.one_of([("today", 0), ("tomorrow", 1), ("Tuesday", 3)])
  length = if weeks == 1 { "a week" } else { "{weeks} weeks" }
  words = if is_back {
    sim.one_of(["{length} ago {day}", "{length} before {day}"])
  } else {
    sim.one_of(["{length} {day}", "{length} from {day}", "{length} after {day}"])
  }

  message = sim.one_of(["{words} at 10am", "10am {words}", "It's {words}, 10am"])
  expect_no_other_date(message, from_today(days + if is_back { -7 * weeks } else { 7 * weeks }))
}

test "a day in a list isn't cut off from the list's month, year or week" {
  expect dana_reads("March 19th or 20th at 10am")[1]
    == "{which_day}: Wed 20 Jan 2027 17:00 IST; or Sat 20 Mar 2027 16:00 IST, outside your hours"
  expect dana_reads("March 3 or March 4, 2028 at 10am")[0].starts_with(which_day)
  expect dana_reads("Tuesday or Wednesday last week at 10am")[0]
    == "{which_day}: Tue 29 Dec 2026 17:00 IST; or {coming_tuesday}"
}

test "a day in a list isn't flagged if the list's month or week gives the same date" {
  expect dana_reads(each("Jan 12th or 13th at 10am", "Tuesday or Wednesday next week at 10am"))
    == [coming_tuesday, "Wed 13 Jan 2027 17:00 IST"]
}

type DayOfMonth = Int where 1 <= it <= 28

test "each day in a list may mean what it does when it's written out" (
  numbers: (DayOfMonth, DayOfMonth),
  weekdays: (Weekday, Weekday),
) {
  month = sim.one_of(time.month_names.map(name => "{name}"))
  week = sim.one_of(["last", "this", "next"])
  (m, n) = ("{numbers.0}th", "{numbers.1}th")
  (v, w) = (weekdays.0.name, weekdays.1.name)
  joiner = sim.one_of([" or ", " and ", ", or on "])
  (short, in_full) = sim.one_of([
    (["{month} {m}", n], ["{month} {m}", "{month} {n}"]),
    (["the {m}", "the {n} of {month} 2028"], ["{month} {m} 2028", "{month} {n} 2028"]),
    (["{month} {m}", "{month} {n}, 2028"], ["{month} {m} 2028", "{month} {n} 2028"]),
    (["{v}", "{w} {week} week"], ["{v} {week} week", "{w} {week} week"]),
    (["{week} {v}", "{w}"], ["{week} {v}", "{week} {w}"]),
    (["{week} week on {v}", "{w}"], ["{v} {week} week", "{w} {week} week"]),
  ])

  message = "{short.join(joiner)} at 10am"
  for i, note in dana_reads(message) {
    meant = readings(dana_reads("{in_full[i]} at 10am")[0])
    expect (message, meant.all(reading => readings(note).has(reading))) == (message, true)
  }
}

test "a date that looks like a time isn't taken for one today" {
  expect dana_reads(each("12.01, 15:00", "12.01 - 15:00")).all(note => note == which_day)
  expect dana_reads("at 12.10") == dana_reads("at 12:10")
}

test "a weekday in the week of some date isn't the coming one" {
  expect dana_reads("Week of Jan 25: Tuesday at 10am?")[1] == which_day
}

test "words that name no other week leave a bare weekday the coming one" {
  before = each("I'm away until Jan 20.", "After a week of testing,", "Week 4 is full.")
  expect dana_reads("{before} Monday at 10am?").last() == monday
}

test "\"week of\" a date casts the same doubt as \"the week of\" does" (call: Call) {
  period = sim.one_of(["week", "Week", "weekend"])
  date =
    sim.one_of(["Jan 25", "25 January", "the 25th", "1/25", "25.1", "Monday Jan 25", "Passover"])
  (before, after) = sim.one_of([
    ("", ": {call.words()}?"),
    ("How about ", "? Say {call.words()}"),
    ("Let's talk {call.words()}, ", ""),
    ("On the 26th at 10am (", ")"),
  ])

  notes = dana_reads("{before}{period} of {date}{after}")
  expect notes.has(which_day)
  expect notes == dana_reads("{before}the {period} of {date}{after}")
}
