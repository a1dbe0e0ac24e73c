// A time is never shown as certain on a day other than the one that its sender named.
import ./chat { dana_reads, which_day }

test "a time isn't taken for today if the message has another day that isn't read" {
  message = each(
    "Mondays work best. Say 3pm?",
    "3pm on alternate Mondays",
    "weekends at 10am",
    "everyday at 10am",
    "Wedensday at 3pm",
    "tmw at 3pm",
    "3pm in a month",
    "3pm on the twentieth",
    "19.1 15:00",
  )

  expect dana_reads(message) == [which_day]
}

test "words that only look like days leave it today" {
  message = each("3pm on the first floor", "Version 19.1 is out. Call at 3pm?", "3pm this quarter")
  expect dana_reads(message) == dana_reads("today at 3pm")
}
