// A time that may repeat is never shown as a single call with no flag.
import sim
import ./chat {
  dana_reads, every_monday, monday, once_or_repeating, readings, said, sam_is_told, which_day,
  whose_clock,
}
import ./samples { sam }
import ./wordings { Call, Time, times }

test "a weekly call is flagged, and followed through the year" {
  message = "Let's set up a weekly call on Monday at 10am"
  expect dana_reads(message) == ["{once_or_repeating}: {monday}; or {every_monday}"]
  expect said(sam(), message).advice == [
    `UNCLEAR "Monday at 10am": once or repeating?`,
    `SHIFT dana "Monday at 10am" if it's every Mon 10:00: Mon 16:00 instead of Mon 17:00 from 15 Mar 2027 to 22 Mar 2027 and on 1 Nov 2027`,
  ]
}

test "a daily call is flagged, as today or every day" {
  today = "Sat 9 Jan 2027 16:15 IST, outside your hours"
  expect dana_reads("Daily standup at 9:15 am")
    == ["{once_or_repeating}: {today}; or {dana_reads("daily at 9:15 am")[0]}"]
}

test "a bi-weekly call isn't taken for a weekly one" {
  message = "Let's meet bi-weekly on Monday at 10am"
  expect dana_reads(message) == ["{once_or_repeating}: {monday}"]
  expect sam_is_told(message) == ["UNCLEAR"]
}

test "a repeat word casts no doubt on a day that's pinned down" {
  day = each("on Jan 11", "this Monday", "this coming Monday", "on Monday the 11th")
  expect dana_reads("I'll send the weekly report {day} at 10am") == [monday]
}

test "a repeat word leaves alone what has no time of day, or no reading" {
  expect dana_reads("The weekly report is due Monday") == dana_reads("Monday")
  expect dana_reads("The daily standup is in 20 minutes") == dana_reads("in 20 minutes")
  expect dana_reads(each("Weekly sync at 10am", "A weekly call next month, Monday at 10am"))
    == [which_day]
  expect dana_reads("A weekly call on Monday at 10am AEST") == [whose_clock]
}

const repeat_words: List<Text> = [
  "daily",
  "weekly",
  "recurring",
  "biweekly",
  "bi-weekly",
  "fortnightly",
  "monthly",
  "quarterly",
  "Weekly",
  "BI\u{2011}WEEKLY",
]

type RepeatWord = Int where 0 <= it < repeat_words.size

fn single_readings(call: Call) -> List<Text> { readings(dana_reads(call.words())[0]) }

fn weekly_readings(call: Call) -> List<Text> {
  readings(dana_reads("every {call.weekday.name} at {times[call.time]}")[0])
}

test "wherever a repeat word is, a time on a bare weekday is flagged" (call: Call, at: RepeatWord) {
  word = repeat_words[at]
  message = sim.one_of([
    "A {word} call {call.words()}",
    "Let's talk {call.words()}. It's {word}!",
    "Standup is {word} on Sundays at noon. Let's talk {call.words()}",
  ])

  note = dana_reads(message).last() else panic("no note")
  is_weekly = word.lower_ascii() is "weekly" | "recurring"
  expect note.contains("once or repeating?")
  expect readings(note)
    == single_readings(call) + if is_weekly { weekly_readings(call) } else { [] }
}

test "a repeat word flags a time with no day, or only a day of the month" (
  at: RepeatWord,
  time: Time,
) {
  word = repeat_words[at]
  for day in ["", "on the 20th "] {
    call = "call {day}at {times[time]}"
    [note] = dana_reads("A {word} {call}") else panic("not one note")

    // These words hint at another day, so a time with none has no reading.
    if day == ""
        and word.lower_ascii() is not ("daily" | "recurring" | "biweekly" | "fortnightly"
          | "quarterly") {
      expect note == which_day
      continue
    }

    var expected = readings(dana_reads(call)[0])
    if day == "" and word == "daily" {
      expected.append(readings(dana_reads("daily at {times[time]}")[0]))
    }

    expect note.contains("once or repeating?") and readings(note) == expected
  }
}

test "a weekday that's joined to a recurring time may repeat too" {
  expect dana_reads("every Monday at 10am and Thursday at 9am") == [
    every_monday,
    "{once_or_repeating}: Thu 14 Jan 2027 16:00 IST; or every Thu 16:00, but Thu 15:00 from 18 Mar 2027 to 25 Mar 2027 and on 4 Nov 2027, checked to 6 Jan 2028",
  ]
}

test "a weekday that's only near a recurring time is a single call" {
  between = each(". ", ", ", ", but this once ", " and the demo is on ")
  expect dana_reads("every Thursday at 9am{between}Monday at 10am")[1] == monday
  expect dana_reads("every week on working days at 9am{between}Monday at 10am")[1] == monday
}

test "a time with \"every week\" after it is simply recurring" {
  message = each(
    "Monday at 10am every week",
    "Monday at 10am, each week",
    "10am on Monday every week",
    "Monday at 5pm Israel time each week",
    "Monday at 10am every week, New York time",
  )

  same = if message.contains("Israel") { "Mondays at 5pm Israel time" } else { "Mondays at 10am" }
  expect dana_reads(message) == dana_reads(same)
  expect dana_reads("Monday and Friday at 10am every week")
    == dana_reads("every Monday and Friday at 10am")
}

test "\"every week\" leaves in doubt the days that it may not be about" {
  message = each(
    "Monday or Friday at 10am every week",
    "Monday to Friday at 10am every week",
    "Mon, Wed, Fri at 10am every week",
    "Jan 11 at 10am every week",
  )

  expect dana_reads(message).all(note => note == which_day)
  expect dana_reads("Thursday at 9am, Monday at 10am every week") == [which_day, every_monday]
}

test "a bare weekday in a list with a recurring time is flagged as with \"weekly\"" (call: Call) {
  recurring = sim.one_of(["every Tuesday at 8am", "8am on Tuesdays", "Tuesday at 8am every week"])
  joiner = sim.one_of([" and ", " or ", ", and ", " and also "])
  (message, at) = sim.one_of([
    ("{recurring}{joiner}{call.words()}", 1),
    ("{call.words()}{joiner}{recurring}", 0),
    ("{recurring}, {call.words()}{joiner}Friday at 7am", 1),
    ("{recurring}{joiner}Friday at 7am{joiner}{call.words()}", 2),
  ])

  note = dana_reads(message)[at]
  expect note.contains("once or repeating?")
  expect readings(note) == single_readings(call) + weekly_readings(call)
}
