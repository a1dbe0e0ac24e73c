fn texts(message: Str) -> Text { tokenize(message).items.map(token => token.text).join("|") }

expect texts("At 3:30PM,\u{202f}ok?") == "at|3|:|30|pm|,|ok|?"
expect texts("9–5 o’clock") == "9|-|5|o|'|clock"
expect texts("see https://x.test/2027-01-09 now") == "see|https://x.test/2027-01-09|now"
expect tokenize("מחר 15").items.last()?.end == 6

expect tokenize("forty-five past").spelled_number(0) == Found { value: 45, next: 3 }
expect tokenize("twenty - ten").spelled_number(0) == Found { value: 20, next: 1 }
expect tokenize("in the evening").after(0, ["in the morning", "in the", "in"]) == 2

expect tokenize("1.2.3").is_inside_something(2) and not tokenize("at 2.").is_inside_something(2)

test "tokens are in order, and within the message" (message: Text) {
  var end = 0
  for token in tokenize(message).items {
    expect end <= token.start < token.end <= message.char_count()
    end = token.end
  }
}
