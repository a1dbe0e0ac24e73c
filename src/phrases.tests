import ./tokens { tokenize }

// Returns the tokens of the first phrase in the message, and how many days and times it has.
fn first_phrase(message: Str) -> Text {
  tokens = tokenize(message)
  for at in 0..tokens.items.size {
    found = read_phrase(tokens, at) else continue
    words = message[tokens.items[at].start..tokens.items[found.next - 1].end]
    return match found.value {
      :dated(days, slots) => "{words}: {days.size}x{slots.size}"
      :recurring(_, slots) => "{words}: every x{slots.size}"
      :from_now(seconds) => "{words}: {seconds / minute}"
    }
  }

  "nothing"
}

test "a day and a time go together in either order" {
  phrase = each(
    "tomorrow at 3 pm",
    "3 pm tomorrow",
    "Monday, 15:00",
    "9-5 on Friday",
    "Sat 3pm",
    "Monday at nine",
    "2027-03-14T02:30",
    "14.3 at 15:00",
    "Monday at 3 pm on 18 January",
    "tomorrow (Friday) at noon",
  )
  expect first_phrase("so {phrase} then?") == "{phrase}: 1x1"
}

test "a phrase may offer several days and times" {
  expect first_phrase("Monday or Tuesday at 3 or 4 pm") == "Monday or Tuesday at 3 or 4 pm: 2x2"
}

test "a phrase leaves the next one its own day" {
  expect first_phrase(each("Monday at 3 pm, Tuesday at 4 pm", "Monday at 3 pm or 4 pm on Tuesday"))
    == "Monday at 3 pm: 1x1"
  expect first_phrase("3 pm, Tuesday is full") == "3 pm: 0x1"
}

test "a bare number is only a time where one is expected" {
  expect first_phrase("see you at 9.") == "9: 0x1"
  expect first_phrase("tomorrow 9 people come") == "tomorrow: 1x0"
  expect first_phrase("tomorrow at one of our offices") == "tomorrow: 1x0"
  expect first_phrase(
    each(
      "look at 9 files",
      "at one point",
      "priced at 2000.",
      "at 5%",
      "at 1,000",
      "open 24/7",
      "we sat down",
      "ssh to 10.0.0.1:22",
      "version 1.2.3",
      "from 3 to 5",
      "I am here",
      "B3pm",
    )
  ) == "nothing"
}

test "a time may be counted from now" {
  expect first_phrase("back in 20 min") == "in 20 min: 20"
  expect first_phrase("in an hour and a half") == "in an hour and a half: 90"
  expect first_phrase("in two hours and 15 minutes") == "in two hours and 15 minutes: 135"
}

test "a time may repeat each week" {
  phrase = each("every Monday at nine", "9 am on Mondays", "Sun-Thu 9-5", "15:00 daily")
  expect first_phrase("so {phrase} then?") == "{phrase}: every x1"
}

test "a list of days or times leaves the next phrase what belongs to it" {
  expect first_phrase("8am on Tuesdays and Friday at 7am") == "8am on Tuesdays: every x1"
  expect first_phrase("8am on Tuesday or on Friday 7am") == "8am on Tuesday: 1x1"
  expect first_phrase("Friday at 7am and 8am on Tuesdays") == "Friday at 7am: 1x1"
  expect first_phrase("8am Monday and Friday at 10 Main St") == "8am Monday and Friday: 2x1"
  expect first_phrase("weekdays at 3 and 4 pm daily") == "weekdays at 3 and 4 pm: every x2"
}
