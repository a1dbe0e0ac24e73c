import ./tokens { tokenize }
import ./wordings { twelve_hour }

fn in_hours(period: Period) -> Text {
  start = F64(period.start) / F64(hour)
  if period.length == 0 { "{start}" } else { "{start}-{start + F64(period.length) / F64(hour)}" }
}

// Lists the slots at the start of `text`, with a slash between the meanings of each.
fn means(text: Str) -> Text {
  tokens = tokenize(text)
  found = read_slots(tokens, tokens.skip(0, ["between"])) else return "nothing"
  found.value.map(slot => slot.timing.periods.map(period => in_hours(period)).join("/")).join(", ")
}

test "a range takes am or pm from either end" {
  expect means(each("3-4 pm", "3pm–4", "between 3 and 4pm", "15:00 until 16:00")) == "15-16"
  expect means(each("11-1 pm", "11 to 1 in the afternoon")) == "11-13"
  expect means("9-5") == "9-17/21-29"
  expect means("10 pm to 1 am") == "22-25"
  expect means("10 pm to midnight") == "22-24"
  expect means("6 am to 11 pm") == "6-23"
}

test "a list has a slot for each time" {
  expect means("2, 3 or 4:30 pm") == "14, 15, 16.5"
  expect means("8 or 3 pm") == "8/20, 15"
  expect means("3 pm to 2 pm") == "15, 14"
  expect means(each("3 pm and 5 people", "3 pm to 1,000 people", "3 pm, 5/3")) == "15"
}

test "a part of the day settles am or pm" {
  expect means("9 in the morning") == "9"
  expect means("9 at night") == "21"
  expect means("1 at night") == "25"
  expect means("5 at night") == "17/29"
  expect means("12 at night") == "24"
}

test "a time takes no pm from one that it would then come after" {
  expect means("9 or 6 pm") == "9/21, 18"
  expect means("9-10 or 6-7 pm") == "9-10/21-22, 18-19"
  expect means("8 and 8 pm") == "8/20, 20"
}

test "twelve in the morning may be noon" { expect means("12:30 in the morning") == "0.5/12.5" }

// Nobody writes "1 or 2 pm" for two times that are thirteen hours apart.
test "each time in a rising list keeps the meaning that was meant" {
  for first in 1..23 {
    for second in first + 1..=min(first + 12, 23) {
      text = "{twelve_hour(first)} or {twelve_hour(second)} {if second < 12 { "am" } else { "pm" }}"
      slots = read_slots(tokenize(text), 0) else panic("no times")
      expect (text, slots.value[0].timing.periods.any(period => period.start == first * hour))
        == (text, true)
    }
  }
}

test "a part of the day keeps each time that people put in it" {
  for (part, first, last) in [
    (DayPart.morning, 0, 12),
    (:afternoon, 12, 19),
    (:evening, 16, 24),
    (:night, 18, 29),
  ] {
    for meant in first..=last {
      slots = read_slots(tokenize(twelve_hour(meant)), 0) else panic("no time")
      periods = slots.value[0].timing.during(part)
      expect (part, meant, periods.any(period => period.start == meant * hour))
        == (part, meant, true)
    }
  }
}
