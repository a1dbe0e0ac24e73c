// A recurring time has no occurrence that its sender ruled out, and loses no other.
import ./chat { dana_reads, sam_is_told }

test "a date that's left out is named in the note, and isn't flagged" {
  message = "every Monday at 10am and every Thursday at 10am except Mar 15"
  expect dana_reads(message) == [
    "every Mon 17:00, but Mon 16:00 on 22 Mar 2027 and on 1 Nov 2027, not on 15 Mar 2027, checked to 10 Jan 2028",
    dana_reads("every Thursday at 10am")[0],
  ]
  expect sam_is_told(message) == ["SHIFT dana", "SHIFT dana"]
}

test "a month can be left out" {
  expect dana_reads("every Monday at 10am except in March") == [
    "every Mon 17:00, but Mon 16:00 on 1 Nov 2027, not from 1 Mar 2027 to 29 Mar 2027, checked to 10 Jan 2028",
  ]
}
