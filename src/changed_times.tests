// A time is never shown as certain when the words around it make it another time.
import sim
import ./chat { dana_reads, readings, sam_is_told }

const which_time = "unclear (which time?)"

test "a time that's counted from another isn't taken for that other" {
  message = each("an hour before Monday 10am", "two hours after 3pm on Tuesday")
  expect dana_reads(message) == [which_time]
  expect sam_is_told(message) == ["UNCLEAR"]
}

test "a time that's counted from another is worked out if that's plain" {
  expect dana_reads("15 minutes before 3pm on Tuesday")
    == ["Tue 12 Jan 2027 21:45 IST, outside your hours"]
  expect dana_reads("a day after tomorrow at 10am") == ["Mon 11 Jan 2027 17:00 IST"]
}

type Count = Int where 1 <= it <= 120

test "after any length of time, a phrase is worked out or has no reading" (count: Count) {
  length = sim.one_of([
    "{count} {sim.one_of(["seconds", "minutes", "mins", "hours", "hrs", "days", "weeks", "months"])}",
    "{count}{sim.one_of(["h", "m", "min", "h30", ".5 hours"])}",
    "{sim.one_of(["an", "one", "half an", "a half", "a quarter of an", "the"])} hour",
    "{sim.one_of(["a few", "a couple of", "several", "forty-five", "two and a half"])} hours",
    "an hour {sim.one_of(["and a half", "or so", "or two", "and {count} minutes"])}",
    "2 hours {count} minutes",
  ])

  is_before = sim.one_of([true, false])
  phrase = sim.one_of(["15:00 on Tuesday", "Tuesday at 3pm", "3pm", "15:00 every Monday", "Jan 20"])
  message = "Call me {length} {if is_before { "before" } else { "after" }} {phrase}"

  if length == "{count} minutes" and count < 60 and phrase.bytes[0].is_digit() {
    meant = if is_before { "14:{(60 - count).zero_pad(2)}" } else { "15:{count.zero_pad(2)}" }
    expect dana_reads(message) == dana_reads("{meant} {phrase.cut(' ').1 else ""}")
  } else {
    expect (message, dana_reads(message)) == (message, [which_time])
  }
}

test "\"before\" and \"after\" change nothing with no length of time" {
  words = each("Call me", "Send the minutes", "I have office hours", "It takes an hour. Do it")
  expect dana_reads("{words} {each("before", "after")} 3pm on Tuesday")
    == dana_reads("3pm on Tuesday")
}

test "a call that's put off by some minutes isn't shown that much early" {
  message = "Let's push the call by 30 minutes to 4pm on Tuesday"
  expect dana_reads(message) == [
    "{which_time}: Tue 12 Jan 2027 22:30 IST, outside your hours; or Tue 12 Jan 2027 23:00 IST, outside your hours",
  ]
  expect sam_is_told(message) == ["UNCLEAR", "OFF dana", "OFF dana"]

  [note] = dana_reads("Moved by 15 minutes to 10:15am every Monday") else panic("not one note")
  expect note.starts_with(which_time)
  expect readings(note) == dana_reads("Mondays at 10am") + dana_reads("Mondays at 10:15am")
}

test "minutes are counted back after \"at\", and an hour or more never is" {
  expect dana_reads("Tuesday at 10 minutes to 4pm") == dana_reads("Tuesday at 15:50")
  expect dana_reads("Push it by 90 minutes to 4pm on Tuesday") == dana_reads("Tuesday at 16:00")
}

type Minutes = Int where 1 <= it < 60

test "the time of \"N minutes to\" is a reading too, unless that follows \"at\"" (
  minutes: Minutes,
) {
  (before, after) = sim.one_of([
    ("We're delayed", "tomorrow"),
    ("Put Tuesday by", ""),
    ("Tuesday by", "Israel time"),
    ("Tuesday afternoon, about", ""),
    ("Later by an hour and", "on July 6"),
    ("Back", "every Monday"),
    ("Our weekly call slips", "on Monday"),
    ("It's", "- 5pm on Tuesday"),
    ("It's Tuesday from 2pm until", ""),
    ("It's Tuesday at noon or", ""),
    ("Move it on Tuesday from 2pm to", ""),
    ("Move it on Tuesday from", "to 5pm"),
  ])

  counted = "3:{(60 - minutes).zero_pad(2)}pm"
  note = dana_reads("{before} {minutes} minutes to 4pm {after}").last() else panic("no note")
  meant = [counted, "4pm"].flat_map(
    time => readings(dana_reads("{before} {time} {after}").last() else panic("no note"))
  )

  expect (before, note.starts_with("unclear (which time?")) == (before, true)
  expect (before, Set.of(readings(note))) == (before, Set.of(meant))
  expect dana_reads("Tuesday at {minutes} minutes to 4pm") == dana_reads("Tuesday at {counted}")
}

test "both readings of \"N minutes to\" take their am or pm from the words after them" {
  rest = each("in the afternoon", "or 5pm")
  expect dana_reads("Tuesday by 30 minutes to 4 {rest}")[0]
    == dana_reads("Tuesday by 30 minutes to 4pm")[0]
}

test "\"quarter to\" and \"minutes before\" are counted back with no flag" {
  words = each("by a quarter to", "by quarter to", "by 15 minutes before", "at fifteen minutes to")
  expect dana_reads("Tuesday {words} 4pm") == dana_reads("Tuesday at 15:45")
}

test "minutes that may not count back, in a range that may be rescheduled, have all four readings" {
  expect dana_reads("Move the call on Tuesday from 9am to 30 minutes to 11am") == [
    "unclear (which time?, range or move?): Tue 12 Jan 2027 16:00-17:30 IST; or Tue 12 Jan 2027 17:30 IST; or Tue 12 Jan 2027 16:00-18:00 IST; or Tue 12 Jan 2027 18:00 IST, outside your hours",
  ]
}

test "minutes that may not count back are read both ways on each clock that the time may be on" {
  expect dana_reads("Push it by 30 minutes to 10am, 5pm your time on Tuesday") == [
    "unclear (which time?, whose clock?): Tue 12 Jan 2027 09:30 IST; or Tue 12 Jan 2027 16:30 IST; or Tue 12 Jan 2027 10:00 IST; or Tue 12 Jan 2027 17:00 IST",
    "Tue 12 Jan 2027 17:00 IST",
  ]
}
