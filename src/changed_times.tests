// A time is never shown as certain when the words around it make it another time.
import sim
import ./chat { dana_reads, sam_is_told }

const which_time = "unclear (which time?)"

test "a time that's counted from another isn't taken for that other" {
  message = each("an hour before Monday 10am", "two hours after 3pm on Tuesday")
  expect dana_reads(message) == [which_time]
  expect sam_is_told(message) == ["UNCLEAR"]
}

test "unless it's worked out" {
  expect dana_reads("15 minutes before 3pm on Tuesday")
    == ["Tue 12 Jan 2027 21:45 IST, outside your hours"]
  expect dana_reads("a day after tomorrow at 10am") == ["Mon 11 Jan 2027 17:00 IST"]
}

type Count = Int where 1 <= it <= 120

test "after any length of time, a phrase is worked out or has no reading" (count: Count) {
  length = sim.one_of([
    "{count} {sim.one_of(["seconds", "minutes", "mins", "hours", "hrs", "days", "weeks", "months"])}",
    "{count}{sim.one_of(["h", "m", "min", "h30", ".5 hours"])}",
    "{sim.one_of(["an", "one", "half an", "a half", "a quarter of an", "the"])} hour",
    "{sim.one_of(["a few", "a couple of", "several", "forty-five", "two and a half"])} hours",
    "an hour {sim.one_of(["and a half", "or so", "or two", "and {count} minutes"])}",
    "2 hours {count} minutes",
  ])

  is_before = sim.one_of([true, false])
  phrase = sim.one_of(["15:00 on Tuesday", "Tuesday at 3pm", "3pm", "15:00 every Monday", "Jan 20"])
  message = "Call me {length} {if is_before { "before" } else { "after" }} {phrase}"

  if length == "{count} minutes" and count < 60 and phrase.bytes[0].is_digit() {
    meant = if is_before { "14:{(60 - count).zero_pad(2)}" } else { "15:{count.zero_pad(2)}" }
    expect dana_reads(message) == dana_reads("{meant} {phrase.cut(' ').1 else ""}")
  } else {
    expect (message, dana_reads(message)) == (message, [which_time])
  }
}

test "before and after change nothing with no length" {
  words = each("Call me", "Send the minutes", "I have office hours", "It takes an hour. Do it")
  expect dana_reads("{words} {each("before", "after")} 3pm on Tuesday")
    == dana_reads("3pm on Tuesday")
}
