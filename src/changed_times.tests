// A time is never shown as certain when the words around it make it another time.
import ./chat { dana_reads, sam_is_told }

const which_time = "unclear (which time?)"

test "a time that's counted from another isn't taken for that other" {
  message = each("an hour before Monday 10am", "two hours after 3pm on Tuesday")
  expect dana_reads(message) == [which_time]
  expect sam_is_told(message) == ["UNCLEAR"]
}

test "unless it's worked out" {
  expect dana_reads("15 minutes before 3pm on Tuesday")
    == ["Tue 12 Jan 2027 21:45 IST, outside your hours"]
  expect dana_reads("a day after tomorrow at 10am") == ["Mon 11 Jan 2027 17:00 IST"]
}
