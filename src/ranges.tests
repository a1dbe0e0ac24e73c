// Which words join the two ends of a range.
import ./chat { dana_reads, which_day }

test "til joins two times" {
  expect dana_reads("Tuesday 9am til 10am") == ["Tue 12 Jan 2027 16:00-17:00 IST"]
}

test "thru and til end a recurring time" {
  expect dana_reads("Every Monday at 10am {each("thru", "til")} Feb 28")
    == ["every Mon 17:00, checked to 22 Feb 2027"]
}

test "thru makes a range of two dates, but until leaves a time on the second" {
  first = "the day from Mon 18 Jan 2027 07:00 IST to Tue 19 Jan 2027 07:00 IST"
  expect dana_reads("Jan 18 thru Jan 20 at 10am") == [first, which_day]
  expect dana_reads("Jan 18 until Jan 20 at 10am") == [first, "Wed 20 Jan 2027 17:00 IST"]
}
