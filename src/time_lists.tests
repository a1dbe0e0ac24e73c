// Each time in a list gets one note, on its own day.
import sim
import ./chat { dana_reads, every_monday, monday, once_or_repeating, readings, which_day }

test "a time with days of its own isn't put on those of the time before it" {
  days = each("on Thursdays", "Thursdays", ", on Thursdays", "every Thursday", "Thu-Fri", "daily")
  expect dana_reads("every Monday at 10am and 3pm {days}")
    == [every_monday, dana_reads("3pm {days}")[0]]
}

test "days that start a clause, or only repeat what was said, take no time from before them" {
  both = [every_monday, dana_reads("Mondays at 3pm")[0]]
  expect dana_reads("every Monday at 10am and 3pm, Thursdays are off") == both
  expect dana_reads("every Monday at 10am and 3pm{each(", ", " ")}every Thursday at 9am")
    == both + dana_reads("Thursdays at 9am")
  expect dana_reads("Mon-Fri at 10am and 3pm every day") == dana_reads("Mon-Fri at 10am and 3pm")
}

test "a day or a time that could go with the one on either side is flagged" {
  thursday = dana_reads("Thursday at 3pm")[0]
  expect dana_reads("Monday at 10am or 2pm or 3pm on Thursday") == [monday, which_day, thursday]
  expect dana_reads("10am on Monday or Tuesday or Thursday at 3pm") == [monday, which_day, thursday]

  thursdays = dana_reads("Thursdays at 3pm")[0]
  expect dana_reads("Mondays at 10am and 2pm and 3pm on Thursdays")
    == [every_monday, which_day, thursdays]
  expect dana_reads("10am on Mondays and Tuesdays and Thursdays at 3pm") == [which_day, thursdays]
}

test "a comma says which side a day or a time goes with" {
  first = each("Monday at 10am or 2pm", "10am on Monday or Tuesday", "10am on Mondays and Tuesdays")
  second = each("3pm on Thursdays", "Thursdays at 3pm")
  notes = dana_reads("{first}, {each("", "and ")}{second}")
  expect notes.size == dana_reads(first).size + 1 and not notes.has(which_day)
  expect notes.last() == dana_reads(second)[0]
}

// Ways to name the days of a call.
const call_days: List<Text> = [
  "Monday",
  "on Monday",
  "tomorrow",
  "on Jan 20",
  "on Friday the 22nd",
  "next Tuesday",
  "this Thursday",
  "every Wednesday",
  "on Wednesdays",
  "Wednesdays",
  "Fri-Sat",
  "every Tuesday and Thursday",
  "on Tuesday or Thursday",
]

type CallDays = Int where 0 <= it < call_days.size

fn offer(days: Str, time: Str, is_time_first: Bool) -> Text {
  if is_time_first { "{time} {days}" } else { "{days} at {time}" }
}

// Expects the notes that each offer gets alone, in order. One on a bare weekday that's in a list
// with a recurring time is also read as weekly.
fn expect_own_notes(offers: [Text], joiner: Str) {
  message = offers.join(joiner)
  expected = offers.flat_map(words => dana_reads(words).map(note => (note, "{words}")))
  notes = dana_reads(message)
  expect (message, notes.size) == (message, expected.size)

  for i, note in notes {
    (alone, words) = expected[i]

    // If a list of days runs on into the next offer's, it can't be told where one ends.
    has_list = words.contains("Tuesday and") or words.contains("Tuesday or")
    if has_list and note == which_day { continue }
    is_also_weekly = note.starts_with(once_or_repeating) and readings(note).size == 2
    expect (message, if is_also_weekly { readings(note)[0] } else { note }) == (message, alone)
  }
}

test "each of two times gets one note, on its own day" {
  set_time_limit(120s)
  for first in call_days {
    for second in call_days {
      for order in 0..4 {
        offers = [offer(first, "10am", order < 2), offer(second, "3pm", order % 2 == 0)]
        for joiner in [" and ", ", "] { expect_own_notes(offers, joiner) }
      }
    }
  }
}

test "each time in a longer list gets one note, on its own day" (calls: [(CallDays, Bool); 4]) {
  hours = ["8am", "10:30 am", "3-4 pm", "17:00"]
  offers = List.filled_by(4, i => offer(call_days[calls[i].0], hours[i], calls[i].1))
  expect_own_notes(offers, sim.one_of([" and ", " or ", ", ", ", and ", " & ", "; ", ". "]))
}
