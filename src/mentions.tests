import sim
import ./calendar { hour }

// Returns the days that the message's last mention could be on.
fn last_days(message: Str) -> List<Day> {
  match find_mentions(message).last()?.subject {
    some(:timed(days, _)) | some(:whole_day(days)) => days
    else => panic("no day")
  }
}

test "a mention knows its words, and where its note goes" {
  expect find_mentions("שלום, Tomorrow morning at 9?") == [
    Mention {
      quote: "Tomorrow morning at 9",
      position: 27,
      subject: :timed([:from_today(1)], [Period { start: 9 * hour, length: 0 }]),
      clocks: [:senders],
    },
  ]
}

test "each day and time that's offered is a mention of its own" {
  expect find_mentions("Monday or Tuesday at 3 or 4 pm, else Friday").size == 5
  expect find_mentions("today ".repeat(3)).size == 2
}

test "a lone time isn't taken for today if the message may mean another day" {
  expect last_days("May I call at 3 pm?") == [:unstated]
  expect last_days("Friday works. Say 3 pm?") == [:from_today(0), :plain(:friday)]
  expect last_days(each("next week at 3 pm", "3 pm some day", "מחר ב-15:00", "3 pm in March")) == []
}

test "a day that other words change isn't taken as it stands" {
  expect last_days(
    each(
      "a week from Monday at 3 pm",
      "two days from tomorrow",
      "the first Monday at 9 am",
      "the last Friday of the month at noon",
      "the Friday after next",
      "Next week is better. Monday at 3 pm?",
      "the 5th at noon, in June",
    )
  ) == []
  expect find_mentions("two days after tomorrow")[0].subject == :unknown_time
  expect last_days("Next week is full. Tomorrow at 3 pm?") == [:from_today(1)]
}

test "a message has a limited number of mentions" {
  expect find_mentions("3 pm. ".repeat(32)).size == 32
  expect find_mentions("3 pm. ".repeat(33)) fails TooManyMentions {}
}

test "a day that isn't understood is never replaced by another" {
  message = each(
    "Christmas at 3 pm",
    "3 pm on 31/31",
    "2nd Tuesday at 3 pm",
    "12 January at 3 pm next year",
  )
  expect last_days(message) == []
}

test "words that hint at another clock leave it open" {
  expect find_mentions("3 pm in the Chicago office")[0].clocks
    == [:senders, :place("America/Chicago")]
  expect find_mentions("3 pm for you")[0].clocks == [:anyones]
  expect find_mentions("at 3 pm Sofia will call")[0].clocks == [:unknown]
  expect find_mentions("Thanks for your time. 3 pm in the central office?")[0].clocks == [:senders]
}

expect find_mentions("Monday's call")[0].position == "Monday's".size

test "a name in an address isn't a day" {
  expect find_mentions(each("monday.com", "friday@example.com", "www.x.test/2027/01/19/post")) == []
  expect last_days("Meet at 3 pm on monday.com") == [:unstated]
  expect last_days(
    each("It's Monday.Come at 3 pm", "Monday@3pm", "a@b.com,Monday 3pm", "Monday 3pm.Net loss")
  ).has(:plain(:monday))
}

test "a length of time isn't cut short" {
  expect find_mentions(each("in 1h30", "in 1 hour 30"))[0].subject == :from_now(90 * 60)
  expect find_mentions("in an hour and a quarter")[0].subject == :from_now(75 * 60)
  expect find_mentions("in 2 hours 30 people arrive")[0].subject == :from_now(2 * hour)
}

test "an address changes nothing, whatever day or time is in it" (is_first: Bool) {
  inside = sim.one_of(["monday", "Today", "jan-20", "2027-01-19", "3pm", "noon", "weekly", "est"])
  ending = sim.one_of(["com", "org", "net", "io", "co.il"])
  address = sim.one_of([
    "{inside}.{ending}",
    "app.{inside}.{ending}/x",
    "x.{ending}/{inside}/post",
    "{inside}@example.{ending}",
    "www.x.test/{inside}",
    "https://x.test/{inside}",
  ])

  call = sim.one_of(["at 3 pm", "Tuesday at 3 pm"])
  message = if is_first { "See {address} then, {call}" } else { "{call}, see {address}" }
  expect (message, find_mentions(message).map(found => (found.subject, found.clocks)))
    == (message, find_mentions(call).map(found => (found.subject, found.clocks)))
}

type Hours = Int where 1 <= it <= 48
type Minutes = Int where 10 <= it < 60

test "hours and minutes add up, however they're written" (hours: Hours, minutes: Minutes) {
  first = sim.one_of(["{hours}h", "{hours} h ", "{hours} hours ", "{hours} hrs and "])
  message = "Back in {first}{minutes}{sim.one_of(["", "m", " min", " minutes"])}"
  [found] = find_mentions(message) else panic("not one mention")
  expect found.subject == :from_now(hours * hour + minutes * 60) and found.position == message.size
}
