// A part of a day is never shown as all of it.
import sim
import ./calendar { Weekday }
import ./chat { dana_reads, readings, said, sam_is_told, sam_reads }
import ./slots { DayPart }
import ./samples { sam }

test "the sender hears who works in none of an afternoon" {
  stretch = "some time from Thu 14 Jan 2027 19:00 IST to Fri 15 Jan 2027 01:00 IST"
  expect dana_reads("Thursday afternoon") == ["{stretch}, outside your hours"]
  expect said(sam(), "Thursday afternoon").advice
    == ["OFF dana \"Thursday afternoon\": off work: {stretch}"]
}

test "someone who works in some of a morning isn't off" {
  expect dana_reads("Thursday morning")
    == ["some time from Thu 14 Jan 2027 13:00 IST to Thu 14 Jan 2027 19:00 IST"]
  expect sam_is_told("Thursday morning") == []
}

table hours_of(part: DayPart) -> Str {
  :morning           => "06:00-12:00"
  :afternoon         => "12:00-18:00"
  :evening or :night => "18:00-24:00"
}

// Rewords a range's reading as one that's only off if all of it is.
fn as_some_time(reading: Str) -> Text {
  (range, remark) = reading.cut(',')
  in_full = if range.cut('-') is (start, some(end)) {
    "{start} {end.cut(' ').1 else ""} to {start.cut_last(' ').0} {end}"
  } else {
    "{range}"
  }

  "some time from {in_full}{if remark == " outside your hours" { ", outside your hours" } else { "" }}"
}

test "on any day and clock, a part of a day is some time in its hours" (
  weekday: Weekday,
  part: DayPart,
) {
  day = sim.one_of([
    "{weekday.name}",
    "next {weekday.name}",
    "tomorrow",
    "March 14",
    "March 26",
    "7 Nov 2027",
    "on 3/4",
  ])

  clock = sim.one_of(["", " Israel time", " (ET)", " EST", " your time", " for you", " in Dallas"])
  message = "{day} {sim.one_of(["", "in the "])}{part.name}{clock}"
  range = "{day} at {hours_of(part)}{clock}"
  for (notes, ranges) in [
    (dana_reads(message), dana_reads(range)),
    (sam_reads(message), sam_reads(range)),
  ] {
    expect (message, notes.size, notes[0].starts_with("unclear"))
      == (message, 1, ranges[0].starts_with("unclear"))
    expect (message, readings(notes[0]))
      == (message, readings(ranges[0]).map(reading => as_some_time(reading)))
  }
}

test "\"tonight\" and \"this evening\" name a part of a day, as does a day in a list" {
  expect dana_reads(each("tonight", "this evening")) == dana_reads("today in the evening")
  expect dana_reads("every Thursday afternoon") == dana_reads("Thursday afternoon")
  expect dana_reads("Monday morning or Tuesday afternoon")
    == dana_reads("Monday morning") + dana_reads("Tuesday afternoon")
}

test "two parts stay the whole day" (first: DayPart, second: DayPart) {
  joiner = sim.one_of([" or ", " and ", "/", " to ", ", or in the ", " or early ", " ET or ", ", "])
  message = "{sim.one_of(["", "every "])}Thursday {first.name}{joiner}{second.name}"
  expect (message, dana_reads(message)) == (message, dana_reads("Thursday"))
}

test "a part of a day isn't guessed to be on the sender's clock" {
  message = each("All times are ET. Thursday afternoon?", "Is your Thursday afternoon free?")
  either = sam_reads("Thursday afternoon") + sam_reads("Thursday afternoon ET")
  expect sam_reads(message) == ["unclear (whose clock?): {either.join("; or ")}"]
}
