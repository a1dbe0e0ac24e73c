// A time that's given on two clocks is never shown as certain on just one of them.
import ./chat { advice_for, dana_reads, readings, sam_reads }

const whose_clock = "unclear (whose clock?)"

fn invitation(date: Str) -> Text {
  "When: Tuesday, {date}, 2027 10:00 AM-11:00 AM (UTC-05:00) Eastern Time (US & Canada)"
}

test "an invitation's offset isn't taken for its zone in summer" {
  expect dana_reads(invitation("July 6")) == [
    "{whose_clock}: Tue 6 Jul 2027 17:00-18:00 IDT; or Tue 6 Jul 2027 18:00-19:00 IDT, outside your hours",
  ]
  expect advice_for(invitation("July 6")) == [
    "UNCLEAR : whose clock?",
    "OFF dana  if it's Tue 6 Jul 2027 11:00-12:00 EDT: off work: Tue 6 Jul 2027 18:00-19:00 IDT",
  ]
}

test "two clocks that agree aren't flagged" {
  expect dana_reads(invitation("January 12")) == ["Tue 12 Jan 2027 17:00-18:00 IST"]
  expect dana_reads("July 6 at 10am ET (UTC-4)") == ["Tue 6 Jul 2027 17:00 IDT"]
}

test "they have to agree at each occurrence" {
  [note] = sam_reads("Every Monday at 17:00 (GMT+2) Jerusalem") else panic("not one note")
  expect note.starts_with(whose_clock)
  expect readings(note)
    == sam_reads("Every Monday at 17:00 UTC+2") + sam_reads("Every Monday at 17:00")
}

test "an abbreviation's second clock counts, if it's known or ends in time" {
  expect dana_reads("Tuesday at 10am CST (UTC+8)") == [
    "{whose_clock}: Tue 12 Jan 2027 04:00 IST, outside your hours; or Tue 12 Jan 2027 18:00 IST, outside your hours",
  ]
  expect dana_reads("Tuesday at 10am CST (Beijing time)") == [whose_clock]
  expect dana_reads("Tuesday at 10am ET (Zoom)") == ["Tue 12 Jan 2027 17:00 IST"]
}

test "a second clock's offset isn't a time of its own" {
  expect dana_reads("Tuesday at 10am ET ({each("UTC-05:00", "-05:00")})")
    == ["Tue 12 Jan 2027 17:00 IST"]
}
