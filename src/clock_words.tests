import ./tokens { tokenize }

// Reads the clock after "3 pm", which has to take up all of `text`.
fn clock(text: Str) -> ClockName? {
  tokens = tokenize("3 pm {text}")
  found = try read_clock(tokens, 2)
  if found.next != tokens.items.size { panic("only a part is a clock") }
  found.value
}

expect clock(each("ET", "eastern", "(New York time)", ", NY time", "in Boston", "America/New_York"))
  == :place("America/New_York")

expect clock(each("in Lisbon", "lisbon time", "Europe/Lisbon")) == :place("Europe/Lisbon")
expect clock(each("EST", "est", "Eastern Standard Time")) == :abbreviation(:est)
expect clock(each("UTC+2", "GMT +02:00", "+0200", "+02:00")) == :offset(2 * hour)
expect clock(each("UTC-3:30", "-0330")) == :offset(-210 * minute)
expect clock("your time") == :readers and clock("my time") == :senders
expect clock("Dana's time") == :members("dana")

expect clock(each("AEST", "Narnia time", "far east time", "UTC+25", "UTC+99999999999999999999"))
  == :unknown

expect clock(
  each(
    "is a good time",
    "this time",
    "in Room B",
    "+1",
    "- 17:00",
    ", Israel is closed",
    "NEXT",
    "sharp",
  )
) is none

expect read_distant_clock(tokenize(each("ET", "in New York", "Eastern time")), 0)
  == :place("America/New_York")

expect read_distant_clock(tokenize(each("my time", "central", "et al", "long time")), 0) is none

expect read_distant_clock(tokenize("all your time"), 1) == :readers
expect read_distant_clock(tokenize("for your time"), 1) is none
expect clock(each("Monday Israel time", "tonight my time")) is none

expect read_clock(tokenize("ET/10 pm IST"), 0)
  == Found { value: :place("America/New_York"), next: 1 }

expect clock(each("Atlantic/Azores", "Europe/Narnia")) == :unknown

test "a place is the same clock with hyphens as with spaces" {
  others = [
    "Tel Aviv", "East Coast", "San Francisco", "Central European", "Petah Tikva", "Rishon Le Zion",
  ]
  for name in cities.keys().map(city => city[..1].upper_ascii() + city[1..])
      + others.map(other => "{other}") {
    spaced = name.replace("-", " ")
    for hyphen in ["-", "\u{2011}"] {
      expect clock("{spaced.replace(" ", hyphen)} time") == clock("{spaced} time")
    }
  }
}
