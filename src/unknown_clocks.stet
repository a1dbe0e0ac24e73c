// Spots the name of a clock that isn't known. Passing it over would put a time on the wrong clock.
//
// Whether "Something time" is such a name depends on where it stands, so it has three readers:
// - Straight after a time, a clock is likely. `read_unknown_name` takes up to three words in any
//   case, but stops at a name that's known, since that may be the time's real clock.
// - After another clock, a name may be long, or start like a known one, as a calendar's do.
//   `read_long_unknown_name` takes any number of words there, if they're capitalized.
// - Anywhere else, most such words are no clock. `is_unknown_name_anywhere` keeps just the clearest
//   of those that `read_unknown_name` finds.
part of clock_words

const everyday_words: [Str; 32] = [
  "a", "an", "the", "this", "that", "next", "last", "any", "every", "each", "same", "some", "no",
  "is", "it", "in", "on", "at", "for", "to", "and", "or", "but", "not", "just", "if", "i", "we",
  "you", "what", "today", "tomorrow",
]

// These are clocks wherever they are, and in either case. Most words in capitals aren't.
const other_abbreviations: [Str; 22] = [
  "acdt", "acst", "aedt", "aest", "akdt", "akst", "awst", "adt", "brt", "eest", "eet", "hkt", "hst",
  "ict", "jst", "kst", "msk", "nzdt", "nzst", "pkt", "sast", "sgt",
]

// Reads "AEST", or three to five capitals that end in T.
fn read_unknown_abbreviation(tokens: Tokens, at: Int) -> Found<ClockName>? {
  word = tokens.text(at)
  is_calendar_word = word is "sat" | "oct" | "sept" | "night"
  is_like_abbreviation = tokens.is_all_capitals(at)
    and 3 <= word.size <= 5
    and word.ends_with("t")
    and not everyday_words.has(word)
    and not is_calendar_word
  if is_like_abbreviation or other_abbreviations.has(word) {
    Found { value: :unknown, next: at + 1 }
  } else {
    none
  }
}

// Reads "Narnia time" or "far east time".
fn read_unknown_name(tokens: Tokens, at: Int) -> Found<ClockName>? {
  // "Petah-Tikva time" names a clock, but "stand-up time" doesn't.
  words = if tokens.is_capitalized(at) { three_words(tokens, at) } else { [at, at + 1, at + 2] }
  for end in words {
    if not tokens.is_word(end) or everyday_words.has(tokens.text(end)) { return none }

    // In "3 pm Monday Israel time", the clock comes later.
    if read_persons_clock(tokens, end) is not none or read_place(tokens, end) is not none {
      return none
    }

    if calendar.parse_weekday(tokens.text(end)) is not none { return none }
    if tokens.text(end + 1) == "time" { return Found { value: :unknown, next: end + 2 } }
  }

  none
}

// Reads "Central America Standard Time" or "Beijing local time".
fn read_long_unknown_name(tokens: Tokens, at: Int) -> Found<ClockName>? {
  start = tokens.skip(at, ["in", "st ."])
  var end = start
  while tokens.text(end) != "time" {
    is_name = tokens.is_capitalized(end)
      and not everyday_words.has(tokens.text(end))
      and read_day(tokens, end) is none
    if not is_name and tokens.text(end) != "local" { return none }
    end = tokens.next_word(end)
  }

  if end > start { Found { value: :unknown, next: end + 1 } } else { none }
}

// Whether the words are like "Texas time", and not "CPU time", the "Start time" that begins a
// sentence or the end of "New York time".
fn is_unknown_name_anywhere(tokens: Tokens, start: Int, end: Int) -> Bool {
  if tokens.text(end - 1) != "time" or not tokens.is_capitalized(start) { return false }
  ends_known_name = any earlier in start - 4..start {
    read_clock_name(tokens, earlier) is some(known)
      and known.value is not :unknown
      and known.next > start
  }

  if ends_known_name { return false }
  if tokens.text(end - 2) is "standard" | "daylight" | "." { return true }
  if tokens.text(start) == "us" { return tokens.is_all_capitals(start) }

  starts_sentence =
    tokens.text(start - 1) is "" | "." | "!" | "?" | ":" and tokens.text(start - 2) != "st"
  end == start + 2
    and not starts_sentence
    and tokens.text(start - 1) is not ("give" | "gives")
    and not tokens.is_all_capitals(start)
    and not tokens.is_capitalized(start + 1)
}

const meeting_places: [Str; 5] = ["zoom", "teams", "meet", "slack", "room"]

// Reads "in Dallas" or "in the US". A known clock, as in "in the Boston office", is left to
// `read_distant_clock`, which gives it a reading.
fn read_unknown_place(tokens: Tokens, at: Int) -> Found<ClockName>? {
  name_at = try tokens.after(at, ["in the", "in"])
  word = tokens.text(name_at)
  is_exempt = meeting_places.has(word)
    or parse_month(word) is not none
    or parse_weekday_or_plural(word) is not none
    or read_day(tokens, at) is not none
  if is_exempt or not tokens.is_capitalized(name_at) { return none }
  if read_distant_clock(tokens, name_at) is some(clock) and clock is not :unknown { return none }

  Found { value: :unknown_place, next: tokens.skip(end_of_name(tokens, name_at), ["time"]) }
}

// A note mustn't split a name such as "San Antonio", "Winston-Salem", "U.S." or "B12".
fn end_of_name(tokens: Tokens, start: Int) -> Int {
  var end = start + 1
  loop {
    has_sign = tokens.text(end) is "-" | "." | "'" and tokens.is_joined(end)
    if has_sign and tokens.is_joined(end + 1) and tokens.is_word(end + 1) {
      if read_day(tokens, end + 1) is not none { return end }
      end += 2
    } else if tokens.is_inside_something(end) or starts_other_name(tokens, end) {
      end += 1
    } else {
      return if tokens.text(end - 2) == "." { tokens.skip(end, ["."]) } else { end }
    }
  }
}
