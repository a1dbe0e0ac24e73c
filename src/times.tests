import ./tokens { tokenize }

// Lists what the whole of `text` could mean, as hours and minutes since the start of the day.
fn means(text: Str) -> Text {
  tokens = tokenize(text)
  found = read_time(tokens, tokens.skip(0, ["at"])) else return "nothing"
  if found.next < tokens.items.size { return "only a part" }
  found.value.seconds
    .map(second => "{second.floor_div(hour)}:{(second.floor_mod(hour) / minute).zero_pad(2)}")
    .join(" ")
}

test "a clear time has one meaning" {
  expect means(each("3 pm", "3PM", "3 p.m.", "three pm", "15:00", "03:00 pm", "1500", "15"))
    == "15:00"
  expect means(
    each("9:30am", "9.30 a.m", "09:30", "0930", "930 am", "nine-thirty am", "half past 9 am")
  ) == "9:30"
  expect means(each("noon", "12 pm", "12 noon", "midday")) == "12:00"
  expect means(each("12:30 am", "00:30", "0:30")) == "0:30"
  expect means("24:00") == "24:00"
  expect means("a quarter to noon") == "11:45"
}

test "a time with no am or pm has two meanings" {
  expect means(each("nine", "9", "9:00", "nine o'clock")) == "9:00 21:00"
  expect means(each("nine oh five", "five past nine", "5 minutes after 9")) == "9:05 21:05"
  expect means("at ten to five") == "4:50 16:50"
  expect means("quarter to twelve") == "11:45 23:45"
  expect means("12:30") == "0:30 12:30"
  expect means("15:00 am") == "3:00 15:00"
}

expect means(each("midnight", "12 am", "12:00 AM")) == "0:00 24:00"
expect means(each("25:00", "24:01", "9:60", "9:5", "thirteen", "12345", "lunch")) == "nothing"
expect means("ten to five") == "only a part"
