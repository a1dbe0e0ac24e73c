// A time that's given for several days is never shown as certain for just some of them.
import sim
import ./calendar { Weekday }
import ./chat { dana_reads, once_or_repeating, sam_is_told, which_day }

test "a list of days may be joined by \"&\", \"+\", \"and on\" or \"and every\"" {
  expect dana_reads("Sun & Mon at 10am") == dana_reads("Sunday and Monday at 10am")
  message = each(
    "on Fridays and on Mondays at 10am",
    "every Friday and every Monday at 10am",
    "10am on Fridays and on Mondays",
    "Is 10am every Friday and on Monday OK?",
    "every Fri. and Mon. at 10am",
    "every Fri + Mon at 10am",
  )

  expect dana_reads(message) == dana_reads("Fridays and Mondays at 10am")
}

test "a choice of recurring days has a reading for each" {
  (fridays, mondays) = (dana_reads("Fridays at 10am")[0], dana_reads("Mondays at 10am")[0])
  expect dana_reads(each("Fridays or Mondays at 10am", "10am on Fridays or Mondays"))
    == ["{which_day}: {fridays}; or {mondays}"]
}

test "a run of weekdays with a time may be a schedule" {
  (friday, week) = (dana_reads("Friday 9am-5pm")[0], dana_reads("Mon-Fri 9am-5pm")[0])
  expect dana_reads(each("Mon to Fri 9am-5pm", "Mon, Tue, Wed, Thu, Fri 9am-5pm"))
    == ["{once_or_repeating}: {friday}; or {week}"]
  expect sam_is_told("10am Mon to Fri").has("OFF dana")
}

test "the end of a range of dates isn't taken for all of it" {
  message = each(
    "19-21 March at 10am",
    "19 or 20 Jan at 10am",
    "10am on March 19 or 20",
    "Sun-Thu next week at 10am",
  )

  expect dana_reads(message) == [which_day]
}

test "two days with only a comma between them are no list" {
  expect dana_reads("I can't do Sunday, Monday at 10am?")[1] == dana_reads("Monday at 10am")[0]
}

// Expects each day to be in a note that gives the time, unless the time is flagged with no reading.
fn expect_all_days(message: Str, days: [Text]) {
  notes = dana_reads(message).filter(note => not note.contains("the day from"))
  is_complete = days.all(day => notes.any(note => note.contains(day)))
  expect (message, is_complete or notes.has(which_day)) == (message, true)
}

fn with_time(days: Str) -> Text {
  sim.one_of(["{days} at 10am", "{days} 10-11 am", "10am {days}", "Is 10am on {days} OK?"])
}

test "however weekdays are listed, the time is given for each" (days: [Weekday; 3]) {
  listed = days[..2 + Sim.below(2)]
  (every_word, ending) = sim.one_of([("", ""), ("", "s"), ("every ", "")])
  names = listed.map(day => if ending == "s" { "{day.name}s" } else { "{day.name}" })
  joiner =
    sim.one_of([" and ", " or ", " & ", " + ", "/", " and on ", ", or ", " and {every_word}"])
  expect_all_days(with_time(every_word + names.join(joiner)), listed.map(day => "{day.short}"))
}

test "however a range of weekdays is written, the time is given for each" (
  first: Weekday,
  last: Weekday,
) {
  joiner = sim.one_of(["-", " - ", " to ", " through ", " until "])
  (before, after) = sim.one_of([("", ""), ("every ", ""), ("next ", ""), ("", " next week")])
  days = "{before}{first.short}{joiner}{last.short}{after}"
  expect_all_days(with_time(days), first.through(last).map(day => "{day.short}"))
}

type DayOfMonth = Int where 1 <= it <= 28

test "however two dates share a month, the time is given for each" (m: DayOfMonth, n: DayOfMonth) {
  joiner = sim.one_of(["-", " to ", " or ", " and ", " & "])
  days = sim.one_of(["{m}{joiner}{n} March", "March {m}{joiner}{n}", "{m}th{joiner}{n}th of March"])
  expect_all_days(with_time(days), [" {m} Mar", " {n} Mar"])
}

test "a run of weekdays has the days that are listed after it, and none that are left out" {
  expect dana_reads("Mon to Fri at 10am except Wednesday")[0]
    .ends_with(dana_reads("every Mon, Tue, Thu and Fri at 10am")[0])
  expect dana_reads("Mon to Wed and Fri at 10am")[1]
    .ends_with(dana_reads("every Mon, Tue, Wed and Fri at 10am")[0])
}

test "a day that starts a clause isn't part of the list before it" {
  expect dana_reads("10am every Monday and on Friday I'm off")[0]
    == dana_reads("Mondays at 10am")[0]
}

test "the last day of a run isn't taken for the end of a recurring time" {
  expect dana_reads("10am Thu until Wed next week")[0].ends_with(dana_reads("daily at 10am")[0])
}
