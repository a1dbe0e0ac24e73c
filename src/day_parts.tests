// A part of a day is never shown as all of it.
import ./chat { dana_reads, said, sam_is_told }
import ./samples { sam }

test "the sender hears who works in none of an afternoon" {
  stretch = "some time from Thu 14 Jan 2027 19:00 IST to Fri 15 Jan 2027 01:00 IST"
  expect dana_reads("Thursday afternoon") == ["{stretch}, outside your hours"]
  expect said(sam(), "Thursday afternoon").advice
    == ["OFF dana \"Thursday afternoon\": off work: {stretch}"]
}

test "someone who works in some of it isn't off" {
  expect dana_reads("Thursday morning")
    == ["some time from Thu 14 Jan 2027 13:00 IST to Thu 14 Jan 2027 19:00 IST"]
  expect sam_is_told("Thursday morning") == []
}
