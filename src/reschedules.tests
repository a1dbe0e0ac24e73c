// A rescheduled call is never shown as certain to be a range, nor a range of dates as certain to be
// its last day.
import sim
import ./chat { dana_reads, readings, said, sam_is_told, which_day }
import ./samples { sam }
import ./wordings { from_today, twelve_hour, written }

const range_or_move = "unclear (range or move?)"

test "the new time of a rescheduled call isn't taken for the end of a call" {
  message = "Move the call on Tuesday from 10am to 11am"
  expect dana_reads(message) == [
    "{range_or_move}: Tue 12 Jan 2027 17:00-18:00 IST; or Tue 12 Jan 2027 18:00 IST, outside your hours",
  ]
  expect said(sam(), message).advice == [
    `UNCLEAR "Tuesday from 10am to 11am": range or move?`,
    `OFF dana "Tuesday from 10am to 11am" if it's Tue 12 Jan 2027 11:00 EST: off work: Tue 12 Jan 2027 18:00 IST`,
  ]
}

test "a range is only flagged if it has \"to\", and follows a word such as \"move\"" {
  message = each(
    "The call is on Tuesday from 10am to 11am",
    "We had to move. The call is on Tuesday from 10am to 11am",
    "The call on Tuesday from 10am to 11am won't change",
    "Remove the call on Tuesday from 10am to 11am",
    "Move the call to Tuesday 10am-11am",
    "Move the call to Tuesday from 10am until 11am",
  )

  expect dana_reads(message) == ["Tue 12 Jan 2027 17:00-18:00 IST"]
  expect sam_is_told(message) == []
}

fn reschedule_word() -> Str {
  sim.one_of([
    "Move", "moves", "moved", "moving", "push", "pushes", "pushed", "Pushing", "shift", "shifts",
    "shifted", "shifting", "change", "changes", "CHANGED", "changing", "postpone", "postpones",
    "postponed", "postponing", "reschedule", "reschedules", "rescheduled", "re-scheduling",
  ])
}

fn hour_text(hours: Int) -> Text { "{twelve_hour(hours)}{if hours < 12 { "am" } else { "pm" }}" }

type Hour = Int where 6 <= it <= 20

test "whatever is rescheduled, it's read as the range and as the new time" (from: Hour, to: Hour) {
  if to <= from and from - to < 8 { return }  // These make no range.
  (before, after) = sim.one_of([
    ("the call on Tuesday", ""),
    ("Mr Lee's 9 a.m. call", " on Jan. 20"),
    ("tomorrow", " Israel time"),
    ("the call every Monday", ""),
    ("the weekly call on Monday", ""),
  ])

  call = "{before} from {hour_text(from)} to {hour_text(to)}{after}"
  note = dana_reads("{reschedule_word()} {call}").last() else panic("no note")
  as_range = dana_reads(call).last() else panic("no note")
  as_move = dana_reads("{before} at {hour_text(to)}{after}").last() else panic("no note")
  expect (call, note.starts_with("unclear (range or move?")) == (call, true)
  expect (call, readings(note)) == (call, readings(as_range) + readings(as_move))
}

test "a new time with no am or pm keeps the one that was meant" (from: Hour, to: Hour) {
  if (to - from).abs() > 8 { return }  // Nobody leaves the am or pm off a time that's further away.
  message = "Move it on Jan 20 from {hour_text(from)} to {twelve_hour(to)}"
  listed = dana_reads(message).flat_map(note => readings(note))
  expect (message, listed.has(dana_reads("Jan 20 at {hour_text(to)}")[0])) == (message, true)
}

test "a time on a range of dates isn't shown on the last alone" {
  expect dana_reads("Training is Jan 18 to Jan 20, 9am-11am")
    == [dana_reads("Jan 18")[0], which_day]
  expect dana_reads("Move it from Jan 18 to Jan 20 at 10am")[1] == "Wed 20 Jan 2027 17:00 IST"
}

type DaysAhead = Int where 1 <= it <= 250

test "however two dates make a range, its time has no reading unless it's rescheduled" (
  first: DaysAhead,
  last: DaysAhead,
) {
  (from, to) = (written(from_today(first)), written(from_today(last)))
  dates = "{from}{sim.one_of([" to ", " through ", " - ", " – "])}{to}"
  time = sim.one_of(["at 10am", "from 9-11 am"])
  for (message, at) in [
    ("It's {time} on {dates}", 0),
    ("It's {dates} {time}", 1),
    ("It moved. {dates}, {time}?", 1),
  ] {
    notes = dana_reads(message)
    expect (message, notes.size, notes[at]) == (message, 2, which_day)
  }

  expect dana_reads("{reschedule_word()} it from {dates} {time}").last()
    == dana_reads("{to} {time}")[0]
}

expect dana_reads("Jan 18 - 2027-01-20 at 10am") == [dana_reads("Jan 18")[0], which_day]

test "dates with times of their own are no range" {
  expect dana_reads("{each("Jan 18 at 9am", "9am on Jan 18")} to Jan 20 at 10am")
    == dana_reads("Jan 18 at 9am and Jan 20 at 10am")
  expect dana_reads("{each("tomorrow - Sunday", "Sunday - Jan 10")} at 10am").last()
    == dana_reads("tomorrow at 10am")[0]
}
