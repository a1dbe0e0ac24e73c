// Everyday ways to propose a call, from the words to what dana and sam are told.
import sim
import time { Date }
import ./calendar { Weekday }
import ./chat {
  all_told, dana_reads, once_or_repeating, readings, said, sam_is_told, sam_reads, which_day,
  whose_clock,
}
import ./samples { sam }
import ./wordings { from_today }

const monday = "Mon 11 Jan 2027 17:00 IST"
const every_monday = "every Mon 17:00, but Mon 16:00 from 15 Mar 2027 to 22 Mar 2027 and on 1 Nov 2027, checked to 10 Jan 2028"

test "a weekly call is flagged, and followed through the year" {
  message = "Let's set up a weekly call on Monday at 10am"
  expect dana_reads(message) == ["{once_or_repeating}: {monday}; or {every_monday}"]
  expect said(sam(), message).advice == [
    `UNCLEAR "Monday at 10am": once or repeating?`,
    `SHIFT dana "Monday at 10am" if it's every Mon 10:00: Mon 16:00 instead of Mon 17:00 from 15 Mar 2027 to 22 Mar 2027 and on 1 Nov 2027`,
  ]
}

test "a daily call is flagged, as today or every day" {
  today = "Sat 9 Jan 2027 16:15 IST, outside your hours"
  expect dana_reads("Daily standup at 9:15 am")
    == ["{once_or_repeating}: {today}; or {dana_reads("daily at 9:15 am")[0]}"]
}

test "a bi-weekly call isn't taken for a weekly one" {
  message = "Let's meet bi-weekly on Monday at 10am"
  expect dana_reads(message) == ["{once_or_repeating}: {monday}"]
  expect sam_is_told(message) == ["UNCLEAR"]
}

test "a repeat word casts no doubt on a day that's pinned down" {
  day = each("on Jan 11", "this Monday", "this coming Monday", "on Monday the 11th")
  expect dana_reads("I'll send the weekly report {day} at 10am") == [monday]
}

test "a repeat word leaves alone what has no time of day, or no reading" {
  expect dana_reads("The weekly report is due Monday") == dana_reads("Monday")
  expect dana_reads("The daily standup is in 20 minutes") == dana_reads("in 20 minutes")
  expect dana_reads(each("Weekly sync at 10am", "A weekly call next month, Monday at 10am"))
    == [which_day]
  expect dana_reads("A weekly call on Monday at 10am AEST") == [whose_clock]
}

const repeat_words: List<Text> = [
  "daily",
  "weekly",
  "recurring",
  "biweekly",
  "bi-weekly",
  "fortnightly",
  "monthly",
  "quarterly",
  "Weekly",
  "BI\u{2011}WEEKLY",
]

const times: List<Text> = ["10am", "16:30", "9-11 am", "nine", "noon Israel time", "3pm EST"]

type RepeatWord = Int where 0 <= it < repeat_words.size
type Time = Int where 0 <= it < times.size

data Call { weekday: Weekday, time: Time, is_time_first: Bool }

fn Call.words(self) -> Text {
  time = times[@time]
  if @is_time_first { "at {time} on {@weekday.name}" } else { "on {@weekday.name} at {time}" }
}

fn Call.single_readings(self) -> List<Text> { readings(dana_reads(@words())[0]) }

fn Call.weekly_readings(self) -> List<Text> {
  readings(dana_reads("every {@weekday.name} at {times[@time]}")[0])
}

test "wherever a repeat word is, a time on a bare weekday is flagged" (call: Call, at: RepeatWord) {
  word = repeat_words[at]
  message = sim.one_of([
    "A {word} call {call.words()}",
    "Let's talk {call.words()}. It's {word}!",
    "Standup is {word} on Sundays at noon. Let's talk {call.words()}",
  ])

  note = dana_reads(message).last() else panic("no note")
  is_weekly = word.lower_ascii() is "weekly" | "recurring"
  expect note.contains("once or repeating?")
  expect readings(note)
    == call.single_readings() + if is_weekly { call.weekly_readings() } else { [] }
}

test "a repeat word flags a time with no day, or only a day of the month" (
  at: RepeatWord,
  time: Time,
) {
  word = repeat_words[at]
  for day in ["", "on the 20th "] {
    call = "call {day}at {times[time]}"
    [note] = dana_reads("A {word} {call}") else panic("not one note")

    // These words hint at another day, so a time with none has no reading.
    if day == ""
        and word.lower_ascii() is not ("daily" | "recurring" | "biweekly" | "fortnightly"
          | "quarterly") {
      expect note == which_day
      continue
    }

    var expected = readings(dana_reads(call)[0])
    if day == "" and word == "daily" {
      expected.append(readings(dana_reads("daily at {times[time]}")[0]))
    }

    expect note.contains("once or repeating?") and readings(note) == expected
  }
}

test "a weekday that's joined to a recurring time may repeat too" {
  expect dana_reads("every Monday at 10am and Thursday at 9am") == [
    every_monday,
    "{once_or_repeating}: Thu 14 Jan 2027 16:00 IST; or every Thu 16:00, but Thu 15:00 from 18 Mar 2027 to 25 Mar 2027 and on 4 Nov 2027, checked to 6 Jan 2028",
  ]
}

test "a weekday that's only near a recurring time is a single call" {
  between = each(". ", ", ", ", but this once ", " and the demo is on ")
  expect dana_reads("every Thursday at 9am{between}Monday at 10am")[1] == monday
  expect dana_reads("every week on working days at 9am{between}Monday at 10am")[1] == monday
}

test "a time with every week after it is simply recurring" {
  message = each(
    "Monday at 10am every week",
    "Monday at 10am, each week",
    "10am on Monday every week",
    "Monday at 5pm Israel time each week",
    "Monday at 10am every week, New York time",
  )

  same = if message.contains("Israel") { "Mondays at 5pm Israel time" } else { "Mondays at 10am" }
  expect dana_reads(message) == dana_reads(same)
  expect dana_reads("Monday and Friday at 10am every week")
    == dana_reads("every Monday and Friday at 10am")
}

test "every week leaves in doubt the days that it may not be about" {
  message = each(
    "Monday or Friday at 10am every week",
    "Monday to Friday at 10am every week",
    "Mon, Wed, Fri at 10am every week",
    "Jan 11 at 10am every week",
  )

  expect dana_reads(message).all(note => note == which_day)
  expect dana_reads("Thursday at 9am, Monday at 10am every week") == [which_day, every_monday]
}

test "a bare weekday in a list with a recurring time is flagged as with weekly" (call: Call) {
  recurring = sim.one_of(["every Tuesday at 8am", "8am on Tuesdays", "Tuesday at 8am every week"])
  joiner = sim.one_of([" and ", " or ", ", and ", " and also "])
  (message, at) = sim.one_of([
    ("{recurring}{joiner}{call.words()}", 1),
    ("{call.words()}{joiner}{recurring}", 0),
    ("{recurring}, {call.words()}{joiner}Friday at 7am", 1),
    ("{recurring}{joiner}Friday at 7am{joiner}{call.words()}", 2),
  ])

  note = dana_reads(message)[at]
  expect note.contains("once or repeating?")
  expect readings(note) == call.single_readings() + call.weekly_readings()
}

test "a weekday that's left out isn't part of a recurring time, and has no note" {
  message = each(
    "Standup is every weekday except Friday at 10am",
    "Standup is every weekday at 10am, except Fridays",
    "Standup is every weekday but Friday at 10am",
    "Standup is every weekday (but Friday) at 10am",
    "Standup is every weekday, but Friday, at 10am",
    "Standup is at 10am every day but Fri-Sun",
    "Standup is every weekday at 10am, except holidays and Fridays",
    "every day except Friday at 10am (apart from Sat. and Sun.)",
  )

  expect dana_reads(message) == [
    "every Mon/Tue/Wed/Thu 17:00, but Mon/Tue/Wed/Thu 16:00 from 15 Mar 2027 to 25 Mar 2027 and from 1 Nov 2027 to 4 Nov 2027, checked to 10 Jan 2028",
  ]
  expect sam_is_told(message) == ["SHIFT dana"]
}

test "a clock may come after the days that are left out" {
  expect dana_reads("every weekday at 5pm except Friday, Israel time")
    == dana_reads("Mon-Thu at 5pm Israel time")
}

test "a recurring time with no day left, or none that's known, is flagged" {
  message = each(
    "every Friday at nine except Fridays",
    "every weekday except Mon-Fri at 10am",
    "every Friday except Friday",
    "every day at 10am except weekends",
  )

  expect dana_reads(message) == [which_day]
  expect sam_is_told(message) == ["UNCLEAR"]
}

test "any other time on a day that's left out is flagged" {
  message = each(
    "Any day but Friday at 10am works",
    "Any time except on Friday at 10am",
    "Whenever, apart from Fridays at 10am",
    "Any time except tomorrow at 10am",
    "I'm free any day except Friday",
  )

  expect dana_reads(message) == [which_day]
  expect sam_is_told(message) == ["UNCLEAR"]
  expect dana_reads("Any day but Friday or Sunday. Say 10am?") == [which_day, which_day, which_day]
}

test "a but that starts a clause leaves nothing out" {
  friday = "Fri 15 Jan 2027 17:00 IST, outside your hours"
  expect dana_reads("Monday is bad, but Friday at 10am works")[1] == friday
  expect dana_reads("I'm busy every day, but Friday at 10am works") == [friday]
}

test "an exception is only about its own recurring time" {
  weekdays = dana_reads("every weekday at 10am")[0]
  standup = dana_reads("Mon-Thu at 10am")[0]
  expect dana_reads(
    each(
      "Standup is every weekday at 10am. Lunch is free except Friday",
      "Standup is every weekday at 10am, and I can do lunch any day except Friday",
    )
  ) == [weekdays, which_day]
  expect dana_reads("every weekday at 10am except Jan 18")
    == [weekdays.replace(", checked", ", not on 18 Jan 2027, checked")]
  expect dana_reads("every weekday except Friday 15 January at 10am")
    == [weekdays.replace(", checked", ", not on 15 Jan 2027, checked")]
  expect dana_reads("every weekday at 10am, except Friday at 9am") == [standup, which_day]
  expect dana_reads("every weekday at 10am except Friday, and every Friday at 9am")
    == [standup, dana_reads("every Friday at 9am")[0]]
  expect dana_reads("every weekday at 10am except Friday, and Sunday at 9am")
    == [standup, dana_reads("A weekly call on Sunday at 9am")[0]]
  expect dana_reads("every Monday at 10am. Except Friday, we sync every weekday at 10am")
    == [every_monday, standup]
}

test "with no time, a day that's left out of every day has no note" {
  expect dana_reads("I'm in every day except Friday") == []
  expect dana_reads("every {each("Mon-Wed", "Mon, Tue and Wed")} except Tuesday")
    == dana_reads("every Monday and Wednesday")
}

test "with no time, each day of a range has one note" {
  for first in Weekday.all {
    for count in 2..7 {
      days = List.filled_by(count, i => Weekday.all[(Int(first) + i) % 7])
      range = "{first.name} to {days[count - 1].name}"
      expected = days.flat_map(day => dana_reads("this {day.name}"))
      expect dana_reads("every {range}") == expected
      expect dana_reads("every {range} and {days[1].name}") == expected
    }
  }
}

// One to three weekdays, in any order and perhaps twice.
type SomeDays = List<Weekday> where 1 <= it.size <= 3

// Words that leave out these days, in one of the ways to put it.
fn leaving_out(days: SomeDays) -> Text {
  names = days.map(day => sim.one_of(["{day.name}", "{day.name}s", "{day.short}"]))
  list = names.join(sim.one_of([" and ", " or ", ", ", "/", " and on "]))
  words = sim.one_of([
    "except", "apart from", "except on", "except for", "excluding", "other than", "but not",
    "but not on",
  ])

  "{words} {list}"
}

fn every_but(days: [Weekday], left_out: [Weekday], time: Str) -> Text {
  "every {days.filter(day => not left_out.has(day)).map(day => day.name).join(", ")} at {time}"
}

test "leaving days out is the same as listing the others" (left_out: SomeDays, at: Time) {
  (often, days) = sim.one_of([
    ("every day", Weekday.monday.through(:sunday)),
    ("daily", Weekday.monday.through(:sunday)),
    ("every weekday", Weekday.monday.through(:friday)),
    ("each working day", Weekday.monday.through(:friday)),
    ("Sun-Thu", Weekday.sunday.through(:thursday)),
  ])

  time = times[at]
  words = leaving_out(left_out)
  exception = sim.one_of([" {words}", ", {words},", " ({words})", " [{words}]"])
  message = sim.one_of([
    "{often}{exception} at {time}",
    "{often} at {time}{exception}",
    "at {time} {often}{exception}",
    "{often} at {time} on Zoom{exception}",
    "{exception} standup is {often} at {time}",
    "{often} at {time}. {words[..1].upper_ascii()}{words[1..]}.",
  ])

  expect all_told(message) == all_told(every_but(days, left_out, time))
}

test "nobody is told anything about a day that's left out" (left_out: SomeDays) {
  words = leaving_out(left_out)
  message = sim.one_of([
    "Any day {words} at 10am",
    "Any day {words}. Say 10am?",
    "10am works, {words}",
    "Daily standup {words} at 10am",
    "Daily standup at 10am, {words}",
    "A weekly call, {words} at 10am",
  ])

  for line in all_told(message) { expect left_out.all(day => not line.contains(day.short)) }
}

test "a call that may be daily is followed on the days that are left" {
  message = "Daily standup at 10am, except {each("Friday", "Fridays", "Fri")}"
  rest = dana_reads("Sat-Thu at 10am")[0]
  expect dana_reads(message) == ["{once_or_repeating}: {dana_reads("today at 10am")[0]}; or {rest}"]
  expect dana_reads("Daily standup at 10am, except Saturdays")
    == ["{once_or_repeating}: {dana_reads("Sun-Fri at 10am")[0]}"]
}

test "a time with your beside it may be on the reader's clock" {
  message = each(
    "Does your 10am Tuesday work?",
    "Tuesday at 10am your end",
    "Tuesday at 10am your side",
    "Tuesday at 10am yours",
  )

  expect sam_reads(message) == [
    "unclear (whose clock?): Tue 12 Jan 2027 03:00 EST, outside your hours; or Tue 12 Jan 2027 10:00 EST",
  ]
}

test "your casts no doubt on a named clock, a whole day, or a time that's further off" {
  expect sam_reads(each("Tuesday at 10am your time", "Does your 10am ET Tuesday work?"))
    == ["Tue 12 Jan 2027 10:00 EST"]
  expect sam_reads("Is your Tuesday free?") == sam_reads("Tuesday")
  message = each(
    "Your demo is Tuesday at 10am",
    "Tuesday at 10am, your agenda is attached",
    "Tuesday at 10am. Your thoughts?",
    "Tuesday at 10am. I know that your 3pm Monday is taken",
  )

  expect sam_reads(message)[0] == "Tue 12 Jan 2027 03:00 EST, outside your hours"
}

test "Tel-Aviv is Tel Aviv" {
  message = "Tuesday 10am Tel-Aviv time"
  expect dana_reads(message) == ["Tue 12 Jan 2027 10:00 IST"]
  expect said(sam(), message).advice
    == [`OFF sam "Tuesday 10am Tel-Aviv time": off work: Tue 12 Jan 2027 03:00 EST`]
}

test "a hyphen in an everyday word names no clock" {
  expect dana_reads("Monday at 10am {each("stand-up time", "in-person", "- see you")}") == [monday]
}

test "your beside any time is read as on your end is" (call: Call, other: Weekday) {
  time = times[call.time]
  if time.contains("Israel") or time.contains("EST") { return }

  phrase = sim.one_of([
    "{call.weekday.name} at {time}",
    "tomorrow at {time}",
    "every {call.weekday.name} at {time}",
    "every day at {time} except {other.name}",
    "{call.weekday.name} at {time} or Jan 20 at 8am",
  ])

  message = sim.one_of([
    "Does your {phrase} work?",
    "YOUR {phrase}",
    "{phrase} yours",
    "{phrase} your end",
    "{phrase}, your side",
    "{phrase} (your end)",
  ])

  expect all_told(message) == all_told("{phrase} on your end")
}

test "a weekday in the week of some date isn't the coming one" {
  expect dana_reads("Week of Jan 25: Tuesday at 10am?")[1] == which_day
}

test "other words before a bare weekday leave it the coming one" {
  before = each("I'm away until Jan 20.", "After a week of testing,", "Week 4 is full.")
  expect dana_reads("{before} Monday at 10am?").last() == monday
}

test "a period that's named by its date casts the same doubt without the" (call: Call) {
  period = sim.one_of(["week", "Week", "weekend"])
  date =
    sim.one_of(["Jan 25", "25 January", "the 25th", "1/25", "25.1", "Monday Jan 25", "Passover"])
  (before, after) = sim.one_of([
    ("", ": {call.words()}?"),
    ("How about ", "? Say {call.words()}"),
    ("Let's talk {call.words()}, ", ""),
    ("On the 26th at 10am (", ")"),
  ])

  notes = dana_reads("{before}{period} of {date}{after}")
  expect notes.has(which_day)
  expect notes == dana_reads("{before}the {period} of {date}{after}")
}

test "a date that's left out of a recurring time isn't among its shifts" {
  told = all_told("every Monday at 10am except {each("Nov 1", "Jan 18 and Nov 1")}")
  expect told.any(line => line.starts_with("SHIFT dana") and line.contains("15 Mar"))
  expect told.all(line => not without_missing(line).contains("1 Nov"))
  expect dana_reads("every weekday at 10am except Jan 18 and Friday")
    == dana_reads("Mon-Thu at 10am except Jan 18")
}

// Drops the part of a note that names what's left out.
fn without_missing(line: Str) -> Text {
  (before, rest) = line.cut_text(", not on ")
  missing = rest else return line
  before + without_missing(missing.cut_text(", checked").1 else panic("a note has no end"))
}

test "a time with days of its own isn't put on those of the time before it" {
  days = each("on Thursdays", "Thursdays", ", on Thursdays", "every Thursday", "Thu-Fri", "daily")
  expect dana_reads("every Monday at 10am and 3pm {days}")
    == [every_monday, dana_reads("3pm {days}")[0]]
}

test "days that start a clause, or only repeat what was said, take no time from before them" {
  both = [every_monday, dana_reads("Mondays at 3pm")[0]]
  expect dana_reads("every Monday at 10am and 3pm, Thursdays are off") == both
  expect dana_reads("every Monday at 10am and 3pm{each(", ", " ")}every Thursday at 9am")
    == both + dana_reads("Thursdays at 9am")
  expect dana_reads("Mon-Fri at 10am and 3pm every day") == dana_reads("Mon-Fri at 10am and 3pm")
}

test "a day or a time that could go with the one on either side is flagged" {
  thursday = dana_reads("Thursday at 3pm")[0]
  expect dana_reads("Monday at 10am or 2pm or 3pm on Thursday") == [monday, which_day, thursday]
  expect dana_reads("10am on Monday or Tuesday or Thursday at 3pm") == [monday, which_day, thursday]

  thursdays = dana_reads("Thursdays at 3pm")[0]
  expect dana_reads("Mondays at 10am and 2pm and 3pm on Thursdays")
    == [every_monday, which_day, thursdays]
  expect dana_reads("10am on Mondays and Tuesdays and Thursdays at 3pm") == [which_day, thursdays]
}

test "a comma says which side a day or a time goes with" {
  first = each("Monday at 10am or 2pm", "10am on Monday or Tuesday", "10am on Mondays and Tuesdays")
  second = each("3pm on Thursdays", "Thursdays at 3pm")
  notes = dana_reads("{first}, {each("", "and ")}{second}")
  expect notes.size == dana_reads(first).size + 1 and not notes.has(which_day)
  expect notes.last() == dana_reads(second)[0]
}

// Ways to name the days of a call.
const call_days: List<Text> = [
  "Monday",
  "on Monday",
  "tomorrow",
  "on Jan 20",
  "on Friday the 22nd",
  "next Tuesday",
  "this Thursday",
  "every Wednesday",
  "on Wednesdays",
  "Wednesdays",
  "Fri-Sat",
  "every Tuesday and Thursday",
  "on Tuesday or Thursday",
]

type CallDays = Int where 0 <= it < call_days.size

fn offer(days: Str, time: Str, is_time_first: Bool) -> Text {
  if is_time_first { "{time} {days}" } else { "{days} at {time}" }
}

// Expects the notes that each offer gets alone, in order. One on a bare weekday that's in a list
// with a recurring time is also read as weekly.
fn expect_own_notes(offers: [Text], joiner: Str) {
  message = offers.join(joiner)
  expected = offers.flat_map(words => dana_reads(words).map(note => (note, "{words}")))
  notes = dana_reads(message)
  expect (message, notes.size) == (message, expected.size)

  for i, note in notes {
    (alone, words) = expected[i]

    // If a list of days runs on into the next offer's, it can't be told where one ends.
    has_list = words.contains("Tuesday and") or words.contains("Tuesday or")
    if has_list and note == which_day { continue }
    is_also_weekly = note.starts_with(once_or_repeating) and readings(note).size == 2
    expect (message, if is_also_weekly { readings(note)[0] } else { note }) == (message, alone)
  }
}

test "each of two times gets one note, on its own day" {
  set_time_limit(120s)
  for first in call_days {
    for second in call_days {
      for order in 0..4 {
        offers = [offer(first, "10am", order < 2), offer(second, "3pm", order % 2 == 0)]
        for joiner in [" and ", ", "] { expect_own_notes(offers, joiner) }
      }
    }
  }
}

test "each time in a longer list gets one note, on its own day" (calls: [(CallDays, Bool); 4]) {
  hours = ["8am", "10:30 am", "3-4 pm", "17:00"]
  offers = List.filled_by(4, i => offer(call_days[calls[i].0], hours[i], calls[i].1))
  expect_own_notes(offers, sim.one_of([" and ", " or ", ", ", ", and ", " & ", "; ", ". "]))
}

test "a date is left out of a call that may be weekly" {
  weekly = dana_reads("every Monday at 10am except Nov 1")[0]
  expect dana_reads("A weekly call on Monday at 10am except Nov 1")
    == ["{once_or_repeating}: {monday}; or {weekly}"]
  expect dana_reads("A weekly call on Monday at 10am except Jan 11")
    == ["{once_or_repeating}: {every_monday.replace(", checked", ", not on 11 Jan 2027, checked")}"]
  expect dana_reads("every Monday at 10am and Thursday at 9am except Nov 1")[0] == weekly
}

test "with no time, a date that's left out isn't restated as the coming one" {
  expect dana_reads("every Monday and Friday except Jan 15") == [dana_reads("Monday")[0], which_day]
  expect sam_is_told("every Friday except Jan 15") == ["UNCLEAR"]
  expect dana_reads("every Friday except Jan 22") == dana_reads("Friday")
}

// Days from 9 January. The notes name those of the first week and the last, and those on which only
// one of the two countries is on summer time.
fn named_date() -> Date {
  (first, count) = sim.one_of([(1, 7), (64, 13), (295, 8), (359, 8)])
  from_today(first + Sim.below(count))
}

test "a date that's left out is only named as missing" (is_iso: Bool) {
  date = named_date()
  day = calendar.weekday_of(date).name
  shown = calendar.date_text(date)
  except =
    "{sim.one_of(["except", "apart from", "except on"])} {if is_iso { "{date}" } else { shown }}"
  message = sim.one_of([
    "every {day} at 11am {except}",
    "11am on {day}s ({except})",
    "{day} at 11am every week, {except}",
    "daily at 11am. Except {shown}.",
    "{except}, we meet every {day} at 9am or 11am",
    "A weekly call on {day} at 11am {except}",
    "A monthly call on {day} at 11am {except}",
    "every {calendar.weekday_of(calendar.add_days(date, 1)).name} at 9am and {day} at 11am {except}",
    "every {day} {except}",
  ])

  for line in all_told(message) { expect not without_missing(line).contains(" {shown}") }
}

test "other everyday words leave a day out too" {
  message = each(
    "every weekday excluding Friday at 10am",
    "every weekday other than Friday at 10am",
    "every weekday but not Friday at 10am",
    "every weekday at 10am (not Fridays)",
  )

  expect all_told(message) == all_told("Mon-Thu at 10am")
}

test "a time may come before the day that's left out" {
  expect all_told("every weekday at 10am except 10am Friday")
    == all_told("every weekday at 10am except Friday at 10am")
}

test "a left-out date that could be two is flagged" {
  expect dana_reads("every Monday at 10am except 1/11") == [every_monday, which_day]
}

test "a not that isn't about a recurring time leaves nothing out" {
  expect dana_reads("Monday at 10am, not Friday") == [monday, dana_reads("Friday")[0]]
  expect dana_reads("every Monday at 10am, not just Mondays in winter") == [every_monday]
}

type DaysAhead = Int where 1 <= it <= 366

test "however a left-out date is written, it's named as missing or has a flag" (days: DaysAhead) {
  date = from_today(days)
  words = sim.one_of([
    "{date}",
    "{date.month}/{date.day}",
    "{date.day}/{date.month}",
    "the {date.day}th",
    calendar.date_text(date).lower_ascii(),
  ])

  message = "every day at 11am except {words}"
  if words.has('/') and date.day <= 12 and date.day != date.month {
    expect dana_reads(message) == [dana_reads("every day at 11am")[0], which_day]
    expect sam_is_told(message).last() == "UNCLEAR"
  } else {
    // With no year it may be today, and with no month it's the coming one.
    meant = if words.starts_with("the") {
      coming = calendar.add_days(date, -days).through(date)
      coming.first_where(each => each.day == date.day) else panic("no such day")
    } else if words.has('/') and days > 364 {
      Date { ..date, year: 2027 }
    } else {
      date
    }

    [note] = dana_reads(message) else panic("not one note")
    expect note.contains(", not on {calendar.date_text(meant)}, checked")
  }
}
