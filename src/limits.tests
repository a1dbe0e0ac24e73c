// A recurring time has no occurrence that its sender ruled out, and loses no other.
import sim
import time { Date }
import ./calendar
import ./chat {
  advice_for, all_told, dana_reads, every_monday, monday, once_or_repeating, sam_is_told, which_day,
}
import ./weekly_model { CallDay, runs_text, weekly_call }
import ./wordings { from_today, written }

test "a date that's left out is named in the note, and isn't flagged" {
  message = "every Monday at 10am and every Thursday at 10am except Mar 15"
  expect dana_reads(message) == [
    "every Mon 17:00, but Mon 16:00 on 22 Mar 2027 and on 1 Nov 2027, not on 15 Mar 2027, checked to 10 Jan 2028",
    dana_reads("every Thursday at 10am")[0],
  ]
  expect sam_is_told(message) == ["SHIFT dana", "SHIFT dana"]
}

test "a month can be left out" {
  expect dana_reads("every Monday at 10am except in March") == [
    "every Mon 17:00, but Mon 16:00 on 1 Nov 2027, not from 1 Mar 2027 to 29 Mar 2027, checked to 10 Jan 2028",
  ]
}

// Half of the dates are around the weeks in which the call shifts.
fn any_date() -> Date {
  (first, count) = sim.one_of([(1, 364), (1, 364), (57, 28), (289, 21)])
  from_today(first + Sim.below(count))
}

// Returns some words for what's left out, and the dates that they cover.
fn any_gap() -> (Text, List<Date>) {
  (date, other) = (any_date(), any_date())
  (first, last) = (min(date, other), max(date, other))
  month = time.month_names[date.month - 1]
  year = from_today(0).through(from_today(366))
  sim.one_of([
    (written(date), date.through(date)),
    ("in {month}", year.filter(each => each.month == date.month)),
    ("during {month} {date.year}", year.filter(each => each.year_month() == date.year_month())),
    (
      "{written(first)}{sim.one_of([" to ", " through ", " - "])}{written(last)}",
      first.through(last),
    ),
  ])
}

// Expects the notes and the advice that the model gives each call.
fn expect_calls(message: Str, calls: [(Text, List<Text>)]) {
  expect (message, dana_reads(message)) == (message, calls.map(call => call.0))
  expect (message, advice_for(message)) == (message, calls.flat_map(call => call.1))
}

test "just what's left out is gone, from each time that's joined" (
  first: CallDay,
  second: CallDay,
) {
  gaps = List.filled_by(1 + Sim.below(3), _ => any_gap())
  left_out = gaps.flat_map(gap => gap.1)
  except = "{sim.one_of(["except", "apart from"])} {gaps.map(gap => gap.0).join(" and ")}"
  (one, other) = ("every {first.name} at 10am", "every {second.name} at 10am")
  joiner = sim.one_of(["and", "or"])

  alone = sim.one_of([
    "{one} {except}",
    "{one} on Zoom, {except}.",
    "{first.name}s {except} at 10am",
    "10am on {first.name}s ({except})",
    "{except}, we meet {one}",
  ])
  expect_calls(alone, [weekly_call(first, left_out)])

  joined = sim.one_of([
    "{one} {joiner} {other} {except}",
    "{one} {except} {joiner} {other}",
    "{one} ({except}), {joiner} 10am on {second.name}s",
    "{except}, we meet {one} {joiner} {other}",
  ])
  expect_calls(joined, [weekly_call(first, left_out), weekly_call(second, left_out)])
  expect_calls("{one}. The demo is {other} {except}", [
    weekly_call(first, []),
    weekly_call(second, left_out),
  ])
}

fn mondays_without(days: [Int]) -> Text { weekly_call(:monday, days.map(day => from_today(day))).0 }

test "a left-out date with no year is the coming one, though it came lately" {
  expect dana_reads("every Monday at 10am except Jan 3") == [mondays_without([359])]
}

test "a left-out date takes no year from another in its list" {
  dates = each("2027-01-18 and January 3", "Jan 18 and Jan 3, 2028")
  expect dana_reads("every Monday at 10am except {dates}") == [mondays_without([9, 359])]
}

test "left-out dates and months may be listed with commas, or as ranges" {
  expect dana_reads("every Monday at 10am except Jan 18, Feb 1.") == [mondays_without([9, 23])]
  expect dana_reads("every Monday at 10am except from Jan 18 to Jan 25")
    == [mondays_without([9, 16])]
  summer = each("June through August", "in June, July and August", "in Jun-Aug")
  expect dana_reads("every Monday at 10am except {summer}")
    == dana_reads("every Monday at 10am except June 1 to Aug 31")
}

test "what may leave out more than is understood is flagged" {
  dates = each("and 22", ", 22", "-29", ", 22nd", "until March 29", "or 22nd")
  expect dana_reads("every Monday at 10am except March 15 {dates}")
    == [mondays_without([65]), which_day]
  unclear =
    each("April", "in March next year", "Feb 30", "March 29 to March 15", "March 15 next year")
  expect dana_reads("every Monday at 10am except {unclear}") == [mondays_without([]), which_day]
}

test "days with no time yet don't lose what's left out of them to a new time" {
  expect all_told("every weekday except Jan 18 and every Friday at 10am")
    == all_told("Mon-Thu at 10am except Jan 18")
}

test "a daily call that's flagged keeps its readings on the other dates" {
  daily = dana_reads("daily at 10am except Jan 9")[0]
  expect dana_reads("Daily standup at 10am except Jan 9") == ["{once_or_repeating}: {daily}"]
}

test "an occurrence that's left out isn't flagged for a change of the clocks" {
  expect sam_is_told("Sundays 02:30 except March 14").all(line => line != "UNCLEAR")
}

test "a missing occurrence is named by its date on the reader's clock" {
  expect dana_reads("every Monday at 9pm except Jan 18")[0].contains(", not on 19 Jan 2027,")
}

test "a date that's left out of a recurring time isn't among its shifts" {
  told = all_told("every Monday at 10am except {each("Nov 1", "Jan 18 and Nov 1")}")
  expect told.any(line => line.starts_with("SHIFT dana") and line.contains("15 Mar"))
  expect told.all(line => not without_missing(line).contains("1 Nov"))
  expect dana_reads("every weekday at 10am except Jan 18 and Friday")
    == dana_reads("Mon-Thu at 10am except Jan 18")
}

// Drops the part of a note that names what's left out.
fn without_missing(line: Str) -> Text {
  (before, rest) = line.cut_text(", not on ")
  missing = rest else return line
  before + without_missing(missing.cut_text(", checked").1 else panic("a note has no end"))
}

test "a date is left out of a call that may be weekly" {
  weekly = dana_reads("every Monday at 10am except Nov 1")[0]
  expect dana_reads("A weekly call on Monday at 10am except Nov 1")
    == ["{once_or_repeating}: {monday}; or {weekly}"]
  expect dana_reads("A weekly call on Monday at 10am except Jan 11")
    == ["{once_or_repeating}: {every_monday.replace(", checked", ", not on 11 Jan 2027, checked")}"]
  expect dana_reads("every Monday at 10am and Thursday at 9am except Nov 1")[0] == weekly
}

test "with no time, a date that's left out isn't restated as the coming one" {
  expect dana_reads("every Monday and Friday except Jan 15") == [dana_reads("Monday")[0], which_day]
  expect sam_is_told("every Friday except Jan 15") == ["UNCLEAR"]
  expect dana_reads("every Friday except Jan 22") == dana_reads("Friday")
}

// Days from 9 January. The notes name those of the first week and the last, and those on which only
// one of the two countries is on summer time.
fn named_date() -> Date {
  (first, count) = sim.one_of([(1, 7), (64, 13), (295, 8), (359, 8)])
  from_today(first + Sim.below(count))
}

test "a date that's left out is only named as missing" (is_iso: Bool) {
  date = named_date()
  day = calendar.weekday_of(date).name
  shown = calendar.date_text(date)
  except =
    "{sim.one_of(["except", "apart from", "except on"])} {if is_iso { "{date}" } else { shown }}"
  message = sim.one_of([
    "every {day} at 11am {except}",
    "11am on {day}s ({except})",
    "{day} at 11am every week, {except}",
    "daily at 11am. Except {shown}.",
    "{except}, we meet every {day} at 9am or 11am",
    "A weekly call on {day} at 11am {except}",
    "A monthly call on {day} at 11am {except}",
    "every {calendar.weekday_of(calendar.add_days(date, 1)).name} at 9am and {day} at 11am {except}",
    "every {day} {except}",
  ])

  for line in all_told(message) { expect not without_missing(line).contains(" {shown}") }
}

test "a left-out date that could be two is flagged" {
  expect dana_reads("every Monday at 10am except 1/11") == [every_monday, which_day]
}

type DaysAhead = Int where 1 <= it <= 366

test "however a left-out date is written, it's named as missing or has a flag" (days: DaysAhead) {
  date = from_today(days)
  words = sim.one_of([
    "{date}",
    "{date.month}/{date.day}",
    "{date.day}/{date.month}",
    "the {date.day}th",
    calendar.date_text(date).lower_ascii(),
  ])

  message = "every day at 11am except {words}"
  if words.has('/') and date.day <= 12 and date.day != date.month {
    expect dana_reads(message) == [dana_reads("every day at 11am")[0], which_day]
    expect sam_is_told(message).last() == "UNCLEAR"
  } else {
    // With no year it may be today, and with no month it's the coming one.
    meant = if words.starts_with("the") {
      coming = calendar.add_days(date, -days).through(date)
      coming.first_where(each => each.day == date.day) else panic("no such day")
    } else if words.has('/') and days > 364 {
      Date { ..date, year: 2027 }
    } else {
      date
    }

    [note] = dana_reads(message) else panic("not one note")
    expect note.contains(", not on {calendar.date_text(meant)}, checked")
  }
}

test "a recurring time stops at its end" {
  message = each("every Monday at 10am until Feb 28", "every Monday until Feb 28 at 10am")
  expect dana_reads(message) == ["every Mon 17:00, checked to 22 Feb 2027"]
  expect sam_is_told(message) == []
}

test "a recurring time doesn't begin before its start" {
  message = "Starting March 1, every Monday at 10am until April 26"
  weeks = "from 15 Mar 2027 to 22 Mar 2027"
  expect dana_reads(message)
    == ["every Mon 17:00, but Mon 16:00 {weeks}, checked from 1 Mar 2027 to 26 Apr 2027"]
  expect advice_for(message) == ["SHIFT dana : Mon 16:00 instead of Mon 17:00 {weeks}"]
}

// A start with no year is unclear if that date also came in the last 90 days.
fn written_start(date: Date) -> Text {
  if date < from_today(275) { written(date) } else { calendar.date_text(date) }
}

fn set_off(words: Str) -> Text { sim.one_of([" {words}", ", {words},", " ({words})"]) }

test "just the occurrences from its start to its end remain" (first: CallDay, second: CallDay) {
  (start, end) = (any_date(), any_date())
  starting = "{sim.one_of(["starting", "Beginning", "from", "starting on", "starting from"])} {written_start(start)}"
  until = "{sim.one_of(["until", "till", "through"])} {written(end)}"
  open: Date? = none
  (words, from, to) = sim.one_of([
    (until, open, some(end)),
    (starting, some(start), open),
    ("{starting}{sim.one_of([" ", ", ", " and "])}{until}", some(start), some(end)),
    ("from {written_start(start)} to {written(end)}", some(start), some(end)),
  ])

  (one, other) = ("every {first.name} at 10am", "every {second.name} at 10am")
  (gap, left_out) = any_gap()
  (alone, joined) = sim.one_of([
    ("{one}{set_off(words)}", "{one} and {other}{set_off(words)}"),
    ("{first.name}s{set_off(words)} at 10am", "{one}{set_off(words)} or {other}"),
    ("10am every {first.name}{set_off(words)}", "every {first.name} {words} at 10am and {other}"),
    ("at 10am{set_off(words)} on {first.name}s", "{one} and 10am on {second.name}s {words}"),
    ("{first.name} at 10am every week{set_off(words)}", "{one} {words}, and {other}"),
  ])

  expect_calls(alone, [weekly_call(first, [], from, to)])
  expect_calls(joined, [weekly_call(first, [], from, to), weekly_call(second, [], from, to)])
  expect_calls(sim.one_of(["{one} {words} except {gap}", "{one}, except {gap}, {words}"]), [
    weekly_call(first, left_out, from, to),
  ])

  expect_calls(
    "{starting}{sim.one_of([" ", ", "])}{sim.one_of([one, "10am on {first.name}s"])} and {other} {until}",
    [weekly_call(first, [], start, end), weekly_call(second, [], start, end)],
  )
}

test "a time with an end of its own doesn't take that of the one that it's joined to" (
  first: CallDay,
  second: CallDay,
) {
  (one, other) = (any_date(), any_date())
  expect_calls(
    "every {first.name} at 10am until {written(one)} and every {second.name} at 10am until {written(other)}",
    [weekly_call(first, [], end: one), weekly_call(second, [], end: other)],
  )
}

fn mondays(start: Int?, end: Int?) -> Text {
  weekly_call(:monday, [], start.map(day => from_today(day)), end.map(day => from_today(day))).0
}

test "an end may be in digits, or follow a weekday, a clock or narrower days" {
  message = each(
    "every Monday at 10am until 2/28",
    "every Monday at 10am from now until Feb 28",
    "every Monday through Monday, Feb 22 at 10am",
    "every Monday at 10am EST until Feb 28",
    "daily at 10am on Mondays until Feb 28",
  )

  expect dana_reads(message) == [mondays(none, 50)]
  expect dana_reads("every Monday at 10am until Jan 3") == [mondays(none, 359)]
}

test "a range after a left-out date and a comma is the whole series" {
  expect dana_reads("every Monday at 10am except Mar 8, from March 1 to April 26")
    == dana_reads("every Monday at 10am from March 1 to April 26 except Mar 8")
}

test "a start and an end are on the time's own clock" {
  expect dana_reads("every Monday at 1am Israel time from Feb 1 to Feb 22")
    == ["every Mon 01:00 (outside your hours), checked from 1 Feb 2027 to 22 Feb 2027"]
  expect dana_reads("every Monday at 9pm from Feb 1 to Feb 22")
    == ["every Tue 04:00 (outside your hours), checked from 2 Feb 2027 to 23 Feb 2027"]
}

test "an unclear start or end is flagged, and bounds nothing" {
  words = each(
    "until 3/4",
    "until next Sunday",
    "until March",
    "until the end of the month",
    "starting Jan 4",
    "starting next week",
    "from March 1-29",
    "starting March 1 or March 8",
  )

  expect dana_reads("every Monday at 10am {words}") == [mondays(none, none), which_day]
  expect dana_reads("every Monday {words} at 10am") == [which_day, mondays(none, none)]
}

test "an end that the words after it change is flagged, and bounds nothing" {
  expect dana_reads("every Monday at 10am until Feb 28 next year")
    == [mondays(none, none), which_day]
  expect dana_reads("every Monday until Feb 28 next year at 10am")[1..] == [which_day, which_day]
}

test "a clear start or end still counts if the other is unclear" {
  expect dana_reads("every Monday at 10am from Jan 4 to Feb 28") == [mondays(none, 50), which_day]
  expect dana_reads("every Monday at 10am from March 1 to Feb 30")
    == [mondays(51, none), "unclear (no such date)"]
}

test "with no occurrence left, a time has no reading" {
  words = each(
    "until Jan 10",
    "until Jan 4, 2027",
    "starting March 1, 2028",
    "until Jan 31 except in January",
  )
  expect dana_reads("every Monday at {each("10am", "nine")} {words}") == [which_day]
}

test "words that only look like a start or an end bound nothing" {
  rest = each(
    "from the 3rd floor",
    "from now on",
    "from Monday to Friday",
    "on Zoom. I'm away until Feb 28",
  )
  expect dana_reads("every Monday at 10am {rest}")[0] == mondays(none, none)
  expect dana_reads(each("Monday at 10am until Feb 28", "I'm out every day until Feb 28")).last()
    == dana_reads("Feb 28")[0]
}

test "a start between two times goes with the one that no comma sets it off from" {
  call = "every Monday at 10am"
  (all, later) = (mondays(none, none), mondays(51, none))
  expect dana_reads("{call} starting March 1, {call}") == [later, all]
  expect dana_reads("{call}, starting March 1 {call}") == [all, later]
  expect dana_reads("{call}, starting March 1, {call}") == [all, which_day, all]
}

test "a call that may be weekly has no reading outside its dates" {
  expect dana_reads("A weekly call on Monday at 10am until Feb 28")
    == ["{once_or_repeating}: Mon 11 Jan 2027 17:00 IST; or {mondays(none, 50)}"]
  expect dana_reads("every Thursday at 9am and Monday at 10am starting March 1")[1]
    == "{once_or_repeating}: {mondays(51, none)}"
  expect dana_reads("Daily standup at 10am starting March 1")
    == ["{once_or_repeating}: {dana_reads("daily at 10am starting March 1")[0]}"]
  expect dana_reads("every Friday starting March 1") == [which_day]
}

test "a time after a start keeps its own note" {
  expect dana_reads("every Monday at 10am, starting March 1 at 10am")
    == [mondays(51, none), "Mon 1 Mar 2027 17:00 IST"]
}

test "a verb or a person after a left-out date isn't taken for a month" {
  call = "every Monday at 10am except Mar 15"
  expect dana_reads("{call} and may run late") == dana_reads(call)
  expect dana_reads("{call} and {each("Jan", "April", "June")} will host")
    == [dana_reads(call)[0], which_day]
  expect dana_reads("every Monday except in march and may at 10am")
    == dana_reads("every Monday at 10am except in March and in May")
}

test "OFF names no dates on which nobody is off" {
  (gap, fridays) = each(("Mar 19", ""), ("Mar 17", "from 18 Mar 2027 to 25 Mar 2027 and "))
  expect advice_for("Every weekday at 10am except {gap}").filter(line => line.starts_with("OFF"))
    == [
      "OFF dana : off work: Fri 17:00 in the usual weeks",
      "OFF dana : off work: Fri 16:00 {fridays}from 1 Nov 2027 to 5 Nov 2027",
    ]
}

test "OFF has just those of a shift's stretches that hold a day off" (has_end: Bool) {
  shifted = from_today(64).through(from_today(75)) + from_today(295).through(from_today(301))
  left_out = List.filled_by(1 + Sim.below(4), _ => sim.one_of(shifted))
  end = if has_end { sim.one_of(shifted) } else { from_today(366) }
  message = "Every day at 10am until {end} except {left_out.map(date => "{date}").join(" and ")}"

  // Dana is off on Fridays and Saturdays, and in these weeks the call is at 16:00 for her.
  stretches = from_today(0)
    .through(end)
    .split_where(date => not shifted.has(date) or left_out.has(date))
    .filter(run => run.any(date => calendar.weekday_of(date) is :friday | :saturday))
  expected = stretches.map(run => runs_text(run, run)).join(" and ")
  told = advice_for(message).filter_map(line => {
    if line.starts_with("OFF dana") {
      line.cut_text(" 16:00 ").1.map(dates => "{dates}")
    } else {
      none
    }
  })

  expect (message, told.join("; ")) == (message, expected)
}
