// Nobody is told of a weekday that's left out. limits.tests has the dates that are.
import sim
import ./chat {
  all_told, dana_reads, every_monday, monday, once_or_repeating, sam_is_told, which_day,
}
import ./wordings { Time, times }

test "a weekday that's left out isn't part of a recurring time, and has no note" {
  message = each(
    "Standup is every weekday except Friday at 10am",
    "Standup is every weekday at 10am, except Fridays",
    "Standup is every weekday but Friday at 10am",
    "Standup is every weekday (but Friday) at 10am",
    "Standup is every weekday, but Friday, at 10am",
    "Standup is at 10am every day but Fri-Sun",
    "Standup is every weekday at 10am, except holidays and Fridays",
    "every day except Friday at 10am (apart from Sat. and Sun.)",
  )

  expect dana_reads(message) == [
    "every Mon/Tue/Wed/Thu 17:00, but Mon/Tue/Wed/Thu 16:00 from 15 Mar 2027 to 25 Mar 2027 and from 1 Nov 2027 to 4 Nov 2027, checked to 10 Jan 2028",
  ]
  expect sam_is_told(message) == ["SHIFT dana"]
}

test "a clock may come after the days that are left out" {
  expect dana_reads("every weekday at 5pm except Friday, Israel time")
    == dana_reads("Mon-Thu at 5pm Israel time")
}

test "a recurring time with no day left, or none that's known, is flagged" {
  message = each(
    "every Friday at nine except Fridays",
    "every weekday except Mon-Fri at 10am",
    "every Friday except Friday",
    "every day at 10am except weekends",
  )

  expect dana_reads(message) == [which_day]
  expect sam_is_told(message) == ["UNCLEAR"]
}

test "a single time on a day that's left out is flagged" {
  message = each(
    "Any day but Friday at 10am works",
    "Any time except on Friday at 10am",
    "Whenever, apart from Fridays at 10am",
    "Any time except tomorrow at 10am",
    "I'm free any day except Friday",
  )

  expect dana_reads(message) == [which_day]
  expect sam_is_told(message) == ["UNCLEAR"]
  expect dana_reads("Any day but Friday or Sunday. Say 10am?") == [which_day, which_day, which_day]
}

test "a \"but\" that starts a clause leaves nothing out" {
  friday = "Fri 15 Jan 2027 17:00 IST, outside your hours"
  expect dana_reads("Monday is bad, but Friday at 10am works")[1] == friday
  expect dana_reads("I'm busy every day, but Friday at 10am works") == [friday]
}

test "an exception is only about its own recurring time" {
  weekdays = dana_reads("every weekday at 10am")[0]
  standup = dana_reads("Mon-Thu at 10am")[0]
  expect dana_reads(
    each(
      "Standup is every weekday at 10am. Lunch is free except Friday",
      "Standup is every weekday at 10am, and I can do lunch any day except Friday",
    )
  ) == [weekdays, which_day]
  expect dana_reads("every weekday at 10am except Jan 18")
    == [weekdays.replace(", checked", ", not on 18 Jan 2027, checked")]
  expect dana_reads("every weekday except Friday 15 January at 10am")
    == [weekdays.replace(", checked", ", not on 15 Jan 2027, checked")]
  expect dana_reads("every weekday at 10am, except Friday at 9am") == [standup, which_day]
  expect dana_reads("every weekday at 10am except Friday, and every Friday at 9am")
    == [standup, dana_reads("every Friday at 9am")[0]]
  expect dana_reads("every weekday at 10am except Friday, and Sunday at 9am")
    == [standup, dana_reads("A weekly call on Sunday at 9am")[0]]
  expect dana_reads("every Monday at 10am. Except Friday, we sync every weekday at 10am")
    == [every_monday, standup]
}

test "with no time, a day that's left out of every day has no note" {
  expect dana_reads("I'm in every day except Friday") == []
  expect dana_reads("every {each("Mon-Wed", "Mon, Tue and Wed")} except Tuesday")
    == dana_reads("every Monday and Wednesday")
}

test "with no time, each day of a range has one note" {
  for first in Weekday.all {
    for count in 2..7 {
      days = List.filled_by(count, i => Weekday.all[(Int(first) + i) % 7])
      range = "{first.name} to {days[count - 1].name}"
      expected = days.flat_map(day => dana_reads("this {day.name}"))
      expect dana_reads("every {range}") == expected
      expect dana_reads("every {range} and {days[1].name}") == expected
    }
  }
}

// One to three weekdays, in any order and perhaps twice.
type SomeDays = List<Weekday> where 1 <= it.size <= 3

// Words that leave out these days, in one of the ways to put it.
fn leaving_out(days: SomeDays) -> Text {
  names = days.map(day => sim.one_of(["{day.name}", "{day.name}s", "{day.short}"]))
  list = names.join(sim.one_of([" and ", " or ", ", ", "/", " and on "]))
  words = sim.one_of([
    "except", "apart from", "except on", "except for", "excluding", "other than", "but not",
    "but not on",
  ])

  "{words} {list}"
}

fn every_but(days: [Weekday], left_out: [Weekday], time: Str) -> Text {
  "every {days.filter(day => not left_out.has(day)).map(day => day.name).join(", ")} at {time}"
}

test "leaving days out is the same as listing the others" (left_out: SomeDays, at: Time) {
  (often, days) = sim.one_of([
    ("every day", Weekday.monday.through(:sunday)),
    ("daily", Weekday.monday.through(:sunday)),
    ("every weekday", Weekday.monday.through(:friday)),
    ("each working day", Weekday.monday.through(:friday)),
    ("Sun-Thu", Weekday.sunday.through(:thursday)),
  ])

  time = times[at]
  words = leaving_out(left_out)
  exception = sim.one_of([" {words}", ", {words},", " ({words})", " [{words}]"])
  message = sim.one_of([
    "{often}{exception} at {time}",
    "{often} at {time}{exception}",
    "at {time} {often}{exception}",
    "{often} at {time} on Zoom{exception}",
    "{exception} standup is {often} at {time}",
    "{often} at {time}. {words[..1].upper_ascii()}{words[1..]}.",
  ])

  expect all_told(message) == all_told(every_but(days, left_out, time))
}

test "nobody is told anything about a day that's left out" (left_out: SomeDays) {
  words = leaving_out(left_out)
  message = sim.one_of([
    "Any day {words} at 10am",
    "Any day {words}. Say 10am?",
    "10am works, {words}",
    "Daily standup {words} at 10am",
    "Daily standup at 10am, {words}",
    "A weekly call, {words} at 10am",
  ])

  for line in all_told(message) { expect left_out.all(day => not line.contains(day.short)) }
}

test "a call that may be daily is followed on the days that are left" {
  message = "Daily standup at 10am, except {each("Friday", "Fridays", "Fri")}"
  rest = dana_reads("Sat-Thu at 10am")[0]
  expect dana_reads(message) == ["{once_or_repeating}: {dana_reads("today at 10am")[0]}; or {rest}"]
  expect dana_reads("Daily standup at 10am, except Saturdays")
    == ["{once_or_repeating}: {dana_reads("Sun-Fri at 10am")[0]}"]
}

test "\"excluding\", \"other than\" and \"not\" leave a day out" {
  message = each(
    "every weekday excluding Friday at 10am",
    "every weekday other than Friday at 10am",
    "every weekday but not Friday at 10am",
    "every weekday at 10am (not Fridays)",
  )

  expect all_told(message) == all_told("Mon-Thu at 10am")
}

test "a time may come before the day that's left out" {
  expect all_told("every weekday at 10am except 10am Friday")
    == all_told("every weekday at 10am except Friday at 10am")
}

test "a \"not\" that isn't about a recurring time leaves nothing out" {
  expect dana_reads("Monday at 10am, not Friday") == [monday, dana_reads("Friday")[0]]
  expect dana_reads("every Monday at 10am, not just Mondays in winter") == [every_monday]
}
