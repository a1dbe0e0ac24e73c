// Reads the name of a clock, such as "EST", "New York time", "UTC+2" or "your time".
part unknown_clocks

import tzdata
import ./calendar { hour, minute }
import ./day_words { parse_month, read_day }
import ./recurrences { parse_weekday_or_plural, read_recurrence }
import ./tokens { Found, Tokens, max_list_size }

pub type ClockName =
  | senders
  | readers
  | anyones
  | members(name: Text)
  | someone_elses  // as in "their time"
  | offset(seconds: Int)
  | place(table: Text)
  | abbreviation(Abbreviation)
  | unknown
  | unknown_place  // as in "in Dallas", which is less sure to be about a time

// Where an abbreviation has several uses, this has the Israeli or American one.
pub table Abbreviation | hours_ahead: Int | table: Str {
  est                  | -5               | "America/New_York"
  edt                  | -4               | "America/New_York"
  cst                  | -6               | "America/Chicago"
  cdt                  | -5               | "America/Chicago"
  mst                  | -7               | "America/Denver"
  mdt                  | -6               | "America/Denver"
  pst                  | -8               | "America/Los_Angeles"
  pdt                  | -7               | "America/Los_Angeles"
  ist                  | 2                | "Asia/Jerusalem"
  idt                  | 3                | "Asia/Jerusalem"
  gmt                  | 0                | "Europe/London"
  bst                  | 1                | "Europe/London"
  cet                  | 1                | "Europe/Berlin"
  cest                 | 2                | "Europe/Berlin"
}

// Names that may come straight after a time, as in "3 pm Eastern".
table common_place(name: Str) -> Str? {
  "et" or "eastern" or "east coast" or "new york" or "ny" or "nyc" or "boston" => "America/New_York"
  "ct" or "central" or "chicago" => "America/Chicago"
  "mt" or "mountain" or "denver" => "America/Denver"
  "pt" or "pacific" or "west coast" or "california" or "la" or "sf" => "America/Los_Angeles"
  "los angeles" or "san francisco" or "seattle" => "America/Los_Angeles"
  "israel" or "israeli" or "il" or "jerusalem" or "tel aviv" or "haifa" => "Asia/Jerusalem"
  "uk" or "london"               => "Europe/London"
  "central european"             => "Europe/Berlin"
  else                           => none
}

const areas: [Str; 10] = [
  "africa", "america", "asia", "atlantic", "australia", "europe", "indian", "pacific", "etc", "us",
]

// The other cities that have a table. Only their names are built in.
const cities: Map<Text, Text> = Map.of(
  tzdata.names().filter(
    name => name.cut('/').0 is "Africa" | "America" | "Asia" | "Australia" | "Europe" | "Pacific"
  ),
  name => ((name.cut_last('/').1 else "").replace("_", " ").lower_ascii(), name),
)

// Reads the clock after a time. It may be in brackets, or after a comma or a dash.
pub fn read_clock(tokens: Tokens, at: Int) -> Found<ClockName>? {
  if read_plain_offset(tokens, at) is some(found) { return found }
  if tokens.text(at) is "(" | "[" {
    inside = try (read_one_clock(tokens, at + 1) else read_bracketed_offset(tokens, at + 1))
    return Found { ..inside, next: tokens.skip(inside.next, [")", "]"]) }
  }

  found = try read_one_clock(tokens, tokens.skip(at, [",", "-", "sharp"]))

  // In "3 pm, Israel is closed", the name starts a new clause. "3 pm - show time" names no clock.
  is_new_clause = tokens.text(at) is "," | "-"
    and tokens.text(found.next - 1) != "time"
    and tokens.is_word(found.next)
    and found.value is not :unknown_place
  if is_new_clause or (tokens.text(at) == "-" and found.value is :unknown) { none } else { found }
}

// A choice of clocks, such as "ET/PT", is unknown.
fn read_one_clock(tokens: Tokens, at: Int) -> Found<ClockName>? {
  found = read_clock_name(tokens, at) else return read_unknown_place(tokens, at)
  other_at = tokens.after(found.next, ["/", "or"]) else return found
  other = read_clock_name(tokens, other_at) else return found
  if other.value is :unknown { found } else { Found { value: :unknown, next: other.next } }
}

// Lists a time's first clock and those that come after it with only spaces or brackets between, as
// in "(UTC-05:00) Eastern Time".
pub fn with_further_clocks(tokens: Tokens, first: Found<ClockName>) -> Found<List<ClockName>> {
  var clocks: List<ClockName> = [first.value], end = first.next
  for _ in 0..max_list_size {
    further = read_further_clock(tokens, end) else break
    clocks.push(further.value)
    end = further.next
  }

  Found { value: clocks, next: end }
}

// These go with the clock before them, as in "New York City time" or "I booked 3 pm ET for you".
const words_after_clocks: [Str; 11] = [
  "city time", "area time", "local time", "standard time", "daylight time", "saving time",
  "savings time", "summer time", "winter time", "us time", "for you",
]

fn read_further_clock(tokens: Tokens, start: Int) -> Found<ClockName>? {
  if tokens.after(start, words_after_clocks) is not none { return none }

  var at = start
  while tokens.text(at) is "(" | ")" | "[" | "]" { at += 1 }
  offset = if tokens.text(at - 1) is "(" | "[" { read_bracketed_offset(tokens, at) } else { none }
  found = (offset
      else read_plain_offset(tokens, at)
      else read_clock_name(tokens, at, is_further: true))
    else return read_long_unknown_name(tokens, at)
  if found.value is not :unknown { return found }

  // "3 pm ET gives us time" names no second clock.
  is_clause = at == start and not tokens.is_capitalized(at) and found.next > at + 2
  if tokens.text(found.next - 1) == "time" and not is_clause { return found }
  read_long_unknown_name(tokens, at)
}

// Reads a clock that isn't beside any time, as in "all times are ET". It takes clearer words than
// `read_clock` does, since "thanks for your time" names no clock.
pub fn read_distant_clock(tokens: Tokens, at: Int) -> ClockName? {
  found = try read_clock_name(tokens, at)
  is_clock = match found.value {
    :offset(_) => tokens.text(at) != "z" or tokens.is_all_capitals(at)
    :abbreviation(_) => true
    :place(_) => is_place_as_clock(tokens, at, found.next)
    :readers | :members(_) | :someone_elses =>
      tokens.text(at - 1) is not ("for" | "of" | "appreciate" | "take" | "value" | "waste")
    :unknown =>
      other_abbreviations.has(tokens.text(at)) or is_unknown_name_anywhere(tokens, at, found.next)
    :senders | :anyones | :unknown_place => false
  }

  if is_clock { found.value } else { none }
}

// Whether the place from `start` up to `end` may be a clock, unlike that of "the Boston team".
fn is_place_as_clock(tokens: Tokens, start: Int, end: Int) -> Bool {
  stands_for_clock = is_region(tokens.text(start))
    or not tokens.is_word(end)
    or tokens.after(start - 2, ["in the"]) is not none
  tokens.text(start) == "in"
    or tokens.text(end - 1) == "time"
    or tokens.is_all_capitals(start)
    or (tokens.is_capitalized(start) and stands_for_clock)
}

// Whether the word starts the name of one of America's zones.
fn is_region(word: Str) -> Bool {
  word is "eastern" | "central" | "mountain" | "pacific" | "east" | "west"
}

// `is_further` is set if the name comes straight after another clock.
fn read_clock_name(tokens: Tokens, at: Int, is_further: Bool = false) -> Found<ClockName>? {
  if tokens.after(at, ["us", "u . s ."]) is some(region_at) and is_region(tokens.text(region_at)) {
    return read_place(tokens, region_at)
  }

  if read_initials(tokens, at) is some(found) { return found }

  word = tokens.text(at)
  if word is "utc" | "gmt" and read_utc_offset(tokens, at + 1) is some(found) { return found }
  if word is "utc" | "zulu" or (word == "z" and tokens.is_joined(at)) {
    return Found { value: :offset(0), next: at + 1 }
  }

  if Abbreviation.from_name(word) is some(known) {
    return Found { value: :abbreviation(known), next: tokens.skip(at + 1, ["time"]) }
  }

  read_persons_clock(tokens, tokens.skip(at, ["in"]))
    else read_place(tokens, at, is_further)
    else read_unknown_abbreviation(tokens, at)
    else read_unknown_name(tokens, at)
}

// Reads "E.T." or "N.Y. time".
fn read_initials(tokens: Tokens, at: Int) -> Found<ClockName>? {
  var letters = "", end = at
  while letters.size < 4 and tokens.is_word(end) and tokens.text(end).size == 1 {
    letters.add(tokens.text(end))
    end += 1
    if tokens.text(end) != "." or not tokens.is_joined(end) { break }
    end += 1
    if not tokens.is_joined(end) { break }
  }

  if letters.size < 2 { return none }
  next = tokens.skip(end, ["time"])
  if Abbreviation.from_name(letters) is some(known) {
    return Found { value: :abbreviation(known), next }
  }

  if common_place(letters) is some(table) { return Found { value: :place(table), next } }
  if next > end and tokens.is_capitalized(at) { Found { value: :unknown, next } } else { none }
}

const your_clock: [Str; 6] = [
  "for you", "on your end", "at your end", "on your side", "on your clock", "by your clock",
]

fn read_persons_clock(tokens: Tokens, at: Int) -> Found<ClockName>? {
  if tokens.after(at, your_clock) is some(next) { return Found { value: :anyones, next } }

  if tokens.after(at + 1, ["' s time"]) is some(next)
      and tokens.text(at) is not ("it" | "that" | "there" | "let") {
    return Found { value: :members(tokens.text(at)), next }
  }

  next = try tokens.after(at + 1, ["local time", "time zone", "timezone", "time"])
  match tokens.text(at) {
    "my" | "our" => Found { value: :senders, next }
    "your" => Found { value: :readers, next }
    "their" | "his" | "her" => Found { value: :someone_elses, next }
    "local" => Found { value: :anyones, next }
    else => none
  }
}

// Reads "Eastern", "Eastern Standard Time", "in Paris", "Paris time" or "Europe/Paris".
fn read_place(tokens: Tokens, at: Int, is_further: Bool = false) -> Found<ClockName>? {
  has_area = areas.has(tokens.text(at)) and tokens.text(at + 1) == "/" and tokens.is_word(at + 2)
  name_at = if has_area { at + 2 } else { tokens.skip(at, ["in"]) }
  words = three_words(tokens, name_at)
  for index, last in reverse words {
    if not tokens.is_word(last) { continue }
    name = words[..index + 1].map(i => tokens.text(i)).filter(word => word != "_").join(" ")
    end = last + 1
    common = common_place(name)
    table: Text = if common is some(known) { known } else { cities.get(name) else continue }
    if tokens.after(end, ["standard time", "daylight time", "standard", "daylight"]) is some(next) {
      is_standard = tokens.text(end) == "standard"
      return Found { value: seasonal_clock(table, is_standard), next }
    }

    if is_region(name) and starts_other_name(tokens, end) {
      return Found { value: :unknown, next: end }
    }

    next = tokens.skip(end, ["time", "us time", "us"])
    is_introduced = name_at > at and tokens.is_capitalized(name_at)
    if common is not none or next > end or is_introduced {
      return Found { value: :place(table), next }
    }

    if not tokens.is_capitalized(name_at) { continue }

    // In "at 3 pm Sofia will call", it may be a person. After another clock it's a city, if no word
    // follows it and only spaces are between its own.
    is_city = is_further and not tokens.is_word(end) and end - name_at == name.words().count()
    return Found { value: if is_city { :place(table) } else { :unknown }, next }
  }

  if has_area { Found { value: :unknown, next: name_at + 1 } } else { none }
}

// Whether the word is like the "Europe" of "Eastern Europe", and not the day of "Eastern Tuesday".
fn starts_other_name(tokens: Tokens, at: Int) -> Bool {
  tokens.is_capitalized(at)
    and not tokens.is_all_capitals(at)
    and tokens.text(at) != "time"
    and read_day(tokens, at) is none
    and read_recurrence(tokens, at) is none
}

// A name has at most three words, with spaces or hyphens between them.
fn three_words(tokens: Tokens, at: Int) -> [Int; 3] {
  second = tokens.next_word(at)
  [at, second, tokens.next_word(second)]
}

// "Eastern Standard Time" is EST.
fn seasonal_clock(table: Str, is_standard: Bool) -> ClockName {
  [standard, daylight] = Abbreviation.all.filter(known => known.table == table) else return :unknown
  :abbreviation(if is_standard { standard } else { daylight })
}

// Reads an offset with no "UTC" before it. "3 pm +1" isn't one, and "09:00-10:00" is a range unless
// it's in a timestamp.
pub fn read_plain_offset(tokens: Tokens, at: Int) -> Found<ClockName>? {
  has_four_digits = tokens.text(at + 1).size == 4
  if ends_timestamp(tokens, at) {
    is_time = tokens.joins_number(at + 2, ":") and tokens.joins_number(at + 4, ":")
    return if is_time or tokens.text(at + 1).size < 2 {
      none
    } else {
      read_signed_offset(tokens, at)
    }
  }

  if not has_four_digits and not tokens.joins_number(at + 2, ":") { return none }
  stands_apart = has_four_digits and not tokens.is_joined(at) and tokens.is_joined(at + 1)
  if tokens.text(at) == "+" or stands_apart { read_signed_offset(tokens, at) } else { none }
}

// Whether the time that ends here has seconds, or comes after the T of a timestamp.
fn ends_timestamp(tokens: Tokens, at: Int) -> Bool {
  seconds_end = if tokens.joins_number(at - 2, ".") { at - 2 } else { at }
  (tokens.joins_number(seconds_end - 2, ":") and tokens.joins_number(seconds_end - 4, ":"))
    or (tokens.text(at - 4) == "t" and tokens.is_joined(at - 4) and tokens.is_joined(at - 3))
}

// Reads the offset of "15:00 (-05:00)".
fn read_bracketed_offset(tokens: Tokens, at: Int) -> Found<ClockName>? {
  if tokens.joins_number(at + 2, ":") { read_signed_offset(tokens, at) } else { none }
}

// Reads what follows "UTC". It's unknown if it could be an offset but isn't plainly one, as in
// "UTC - 5" or "UTC+5.5".
fn read_utc_offset(tokens: Tokens, at: Int) -> Found<ClockName>? {
  if tokens.text(at) is not ("+" | "-" | "plus" | "minus") { return none }
  has_fraction = tokens.joins_number(at + 2, ".")
  next = at + if has_fraction or tokens.joins_number(at + 2, ":") { 4 } else { 2 }

  // In "9 am UTC - 5 pm UTC" and "09:00 UTC-11:00 UTC", the dash is no sign.
  if tokens.text(next) is "am" | "pm" | "utc" | "gmt" { return none }
  if not has_fraction and read_signed_offset(tokens, at) is some(found) { return found }
  if try tokens.digits(at + 1, 1, 2) <= 14 { Found { value: :unknown, next } } else { none }
}

// Reads "+2", "-05:00" or "+0530".
fn read_signed_offset(tokens: Tokens, at: Int) -> Found<ClockName>? {
  if tokens.text(at) is not ("+" | "-") or not tokens.is_number(at + 1) { return none }
  if tokens.text(at + 2) is "am" | "pm"
      or (tokens.text(at) == "-" and not tokens.is_joined(at + 1)) {
    return none
  }

  has_minutes = tokens.joins_number(at + 2, ":")
  next = at + if has_minutes { 4 } else { 2 }
  digits = if has_minutes {
    tokens.text(at + 1) + tokens.text(at + 3)
  } else {
    copy tokens.text(at + 1)
  }

  number = (if digits.size <= 2 { digits + "00" } else { digits }).to_int()
    else return Found { value: :unknown, next }

  if number > 1400 or number % 100 >= 60 { return Found { value: :unknown, next } }
  seconds = number / 100 * hour + number % 100 * minute
  Found { value: :offset(if tokens.text(at) == "-" { -seconds } else { seconds }), next }
}
