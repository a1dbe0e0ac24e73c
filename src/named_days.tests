// A time is never shown as certain on a day other than the one that its sender named.
import sim
import ./calendar { Weekday }
import ./chat { dana_reads, readings, which_day }

test "a time isn't taken for today if the message has another day that isn't read" {
  message = each(
    "Mondays work best. Say 3pm?",
    "3pm on alternate Mondays",
    "weekends at 10am",
    "everyday at 10am",
    "Wedensday at 3pm",
    "tmw at 3pm",
    "3pm in a month",
    "3pm on the twentieth",
    "19.1 15:00",
  )

  expect dana_reads(message) == [which_day]
}

test "words that only look like days leave it today" {
  message = each(
    "3pm on the first floor",
    "At the booth at 3pm",
    "Version 19.1 is out. Call at 3pm?",
    "3pm this quarter",
  )
  expect dana_reads(message) == dana_reads("today at 3pm")
}

// Drops, doubles or swaps letters before the "day" of a weekday's name.
fn misspelled(weekday: Weekday) -> Text {
  name = weekday.name
  at = Sim.below(name.size - "day".size - 1)
  sim.one_of([
    name[..at] + name[at + 1..],
    name[..at + 1] + name[at..],
    name[..at] + name[at + 1..at + 2] + name[at..at + 1] + name[at + 2..],
  ])
}

test "no way to name another day leaves a time certain to be today" (weekday: Weekday) {
  days = sim.one_of([
    "{weekday.name}s",
    "most {weekday.name}s",
    misspelled(weekday),
    sim.one_of(["weekdays", "weekends", "workdays", "someday", "payday", "holidays"]),
    sim.one_of(["tommorrow", "tomorow", "2morrow", "tmr", "tmw"]),
    "{sim.one_of(["in a", "next"])} {sim.one_of(["fortnight", "month", "quarter", "year"])}",
    "on the {sim.one_of(["first", "third", "twelfth", "twenty-second", "thirtieth"])}",
    "{10 + Sim.below(19)}.{sim.one_of(["", "0"])}{1 + Sim.below(9)}",
  ])

  message = sim.one_of(["{days} at 15:00", "{days}, 15:00", "3pm ({days})", "3pm - {days}?"])
  expect (message, dana_reads(message).has(dana_reads("today at 3pm")[0])) == (message, false)
}

// The note on the message's only time of day.
fn time_note(message: Str) -> Text {
  [note] = dana_reads(message)
      .filter(note => note != which_day and not note.contains("the day from"))
    else return which_day
  note
}

const coming_tuesday = "Tue 12 Jan 2027 17:00 IST"

test "a weekday beside its date isn't taken for the coming one" {
  message = each(
    "Jan 19, Tuesday at 10am",
    "1/19 - Tuesday at 10am",
    "Tuesday at 10am - Jan 19",
    "Tuesday at 10am, Jan 19 if you can",
  )

  expect time_note(message) == "{which_day}: {coming_tuesday}; or Tue 19 Jan 2027 17:00 IST"
}

test "nor is one that other words move" {
  message = each(
    "In two weeks, Tuesday at 10am",
    "Tuesday in two weeks at 10am",
    "Week commencing Jan 25: Tuesday at 10am",
    "w/c Jan 25, Tuesday at 10am",
    "10am Tuesday 19.1",
    "a week tomorrow at 10am",
    "a year from today at 10am",
    "this past Tuesday at 10am",
    "the Tuesday after Jan 20 at 10am",
    "Tuesday at 10am after Passover",
    "next year on Jan 20 at 10am",
    "In 2028, Jan 20 at 10am",
    "in 2 business days at 10am",
  )

  expect time_note(message) == which_day
}

test "a date that isn't the weekday's own leaves it alone" {
  message = each(
    "Jan 12, Tuesday at 10am",
    "I can't do Jan 20, Tuesday at 10am?",
    "I'm away until Jan 19. Tuesday at 10am?",
    "I'm back in two weeks. Tuesday at 10am?",
    "Not tomorrow, Tuesday at 10am",
    "Tuesday at 10am, 2nd floor",
    "Tuesday at 10am after breakfast",
    "I'm free all week, Tuesday at 10am?",
  )

  expect time_note(message) == coming_tuesday
}
