// Everyday ways to propose a call, from the words to what dana and sam are told.
import ./member { Member }
import ./mentions { find_mentions }
import ./restate { Restated, restate }
import ./samples { dana, occasion, sam }

// Restates a message for dana and sam, at 11:00 UTC on Saturday 9 January 2027.
fn said(sender: Member, message: Str) -> Restated {
  mentions = find_mentions(message) catch _ { panic("too many mentions") }
  restate(message, mentions, occasion(sender, [dana(), sam()], "2027-01-09 11:00"))
}

fn notes_in(version: Str) -> List<Text> {
  version.split_text("⟦").list()[1..].map(part => "{part.cut_text("⟧").0}")
}

// The notes that dana gets when sam speaks.
fn dana_reads(message: Str) -> List<Text> { notes_in(said(sam(), message).versions[0]) }

// The start of each line of advice that sam gets, such as "OFF dana".
fn sam_is_told(message: Str) -> List<Text> {
  said(sam(), message).advice.map(line => "{line.cut_text(" \"").0}")
}

const once_or_repeating = "unclear (once or repeating?)"
const which_day = "unclear (which day?)"
const monday = "Mon 11 Jan 2027 17:00 IST"
const every_monday = "every Mon 17:00, but Mon 16:00 from 15 Mar 2027 to 22 Mar 2027 and on 1 Nov 2027, checked to 10 Jan 2028"

test "a weekly call is flagged, and followed through the year" {
  message = "Let's set up a weekly call on Monday at 10am"
  expect dana_reads(message) == ["{once_or_repeating}: {monday}; or {every_monday}"]
  expect said(sam(), message).advice == [
    `UNCLEAR "Monday at 10am": once or repeating?`,
    `SHIFT dana "Monday at 10am" if it's every Mon 10:00: Mon 16:00 instead of Mon 17:00 from 15 Mar 2027 to 22 Mar 2027 and on 1 Nov 2027`,
  ]
}

test "a daily call is flagged, as today or every day" {
  today = "Sat 9 Jan 2027 16:15 IST, outside your hours"
  expect dana_reads("Daily standup at 9:15 am")
    == ["{once_or_repeating}: {today}; or {dana_reads("daily at 9:15 am")[0]}"]
}

test "a bi-weekly call isn't taken for a weekly one" {
  message = "Let's meet bi-weekly on Monday at 10am"
  expect dana_reads(message) == ["{once_or_repeating}: {monday}"]
  expect sam_is_told(message) == ["UNCLEAR"]
}

test "a repeat word casts no doubt on a day that's pinned down" {
  day = each("on Jan 11", "this Monday", "this coming Monday", "on Monday the 11th")
  expect dana_reads("I'll send the weekly report {day} at 10am") == [monday]
}

test "a repeat word leaves alone what has no time of day, or no reading" {
  expect dana_reads("The weekly report is due Monday") == dana_reads("Monday")
  expect dana_reads("The daily standup is in 20 minutes") == dana_reads("in 20 minutes")
  expect dana_reads(each("Weekly sync at 10am", "A weekly call next month, Monday at 10am"))
    == [which_day]
  expect dana_reads("A weekly call on Monday at 10am AEST") == ["unclear (whose clock?)"]
}
