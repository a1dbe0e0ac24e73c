// Reads a day, such as "tomorrow", "next Monday morning" or "3 March 2027".
import time
import ./calendar { Weekday }
import ./days { Day, SaidDate }
import ./slots { DayPart }
import ./tokens { Found, Tokens, max_list_size }

// `choices` has everything that the words could mean. Words such as "sat" and "24/7" usually aren't
// days at all, so they have `needs_time`, and only count with a time beside them.
pub data SaidDay {
  choices: List<Day>,
  part: DayPart? = none,
  needs_time: Bool = false,
  bare_weekday: Weekday? = none,  // if nothing but its name was said, unlike "this coming Monday"
}

pub fn SaidDay.or_else(self, other: SaidDay) -> SaidDay {
  SaidDay {
    choices: @choices + other.choices,
    part: @part else other.part,
    needs_time: @needs_time and other.needs_time,
    bare_weekday: if @bare_weekday == other.bare_weekday { @bare_weekday } else { none },
  }
}

pub const max_date_tokens = 7  // as in "the 19th of January, 2027"

pub fn SaidDay.is_date(self) -> Bool { @choices.all(day => day is :date(_)) }

// Whether this is like "the 5th", with no month or weekday.
pub fn SaidDay.is_day_of_month_alone(self) -> Bool {
  @choices.all(day => day is :date(said) and said.month is none and said.weekday is none)
}

// In "March 15th to the 19th", the 19th may be in March too, or be the coming one.
pub fn SaidDay.in_range_with(self, other: SaidDay) -> List<Day> {
  if @is_day_of_month_alone() { completed([self, other], 0).choices } else { @choices }
}

// Reads one day, or a list such as "Monday, Tuesday or Friday". Commas alone don't make a list.
pub fn read_days(tokens: Tokens, at: Int) -> Found<List<SaidDay>>? {
  first = try read_day(tokens, at)
  var days: List<SaidDay> = [first.value], next = first.next, list_size = 1, list_end = next
  while days.size < max_list_size
      and tokens.after(next, [", or", ", and", "or", "and", "&", "+", "/", ","])
        is some(after_joiner) {
    further = read_day(tokens, tokens.skip(after_joiner, ["on"])) else break
    days.push(further.value)
    next = further.next
    if tokens.text(after_joiner - 1) != "," {
      list_size = days.size
      list_end = next
    }
  }

  days.truncate(list_size)
  Found { value: List.filled_by(days.size, i => completed(days, i)), next: list_end }
}

// In "March 19th or 20th", the 20th may be in March too, or be the coming one.
fn completed(days: [SaidDay], index: Size) -> SaidDay {
  var day = copy days[index]
  for choice in days[index].choices {
    for i, other in days {
      for full in other.choices.filter_map(named => choice.completed_by(named, index > i)) {
        day.choices.push_unique(full)
      }
    }
  }

  day
}

pub fn read_day(tokens: Tokens, at: Int) -> Found<SaidDay>? {
  found =
    try (read_relative_day(tokens, at) else read_date(tokens, at) else read_weekday(tokens, at))
  if tokens.is_inside_something(found.next) and tokens.text(found.next) != "t" { return none }
  part_at = tokens.skip(found.next, ["in the"])
  part = DayPart.from_name(tokens.text(part_at)) else return found
  Found { value: SaidDay { ..found.value, part }, next: part_at + 1 }
}

fn only(day: Day, next: Int, part: DayPart? = none) -> Found<SaidDay> {
  Found { value: SaidDay { choices: [day], part }, next }
}

const days_from_today: [(Str, Int); 6] = [
  ("today", 0),
  ("tomorrow", 1),
  ("tmrw", 1),
  ("yesterday", -1),
  ("day after tomorrow", 2),
  ("day before yesterday", -2),
]

fn read_relative_day(tokens: Tokens, at: Int) -> Found<SaidDay>? {
  for (words, count) in days_from_today {
    if tokens.after(at, [words]) is some(next) { return only(:from_today(count), next) }
  }

  if tokens.after(at, ["tonight"]) is some(next) { return only(:night(0), next, :night) }
  if tokens.after(at, ["last night"]) is some(next) { return only(:night(-1), next, :night) }
  if tokens.text(at) == "this" and DayPart.from_name(tokens.text(at + 1)) is some(part) {
    return only(:from_today(0), at + 2, part)
  }

  if tokens.text(at) != "in" { return none }
  count = if tokens.text(at + 1) == "a" {
    Found { value: 1, next: at + 2 }
  } else {
    try tokens.count(at + 1)
  }

  match tokens.text(count.next) {
    "day" | "days" => only(:from_today(count.value), count.next + 1)
    "week" | "weeks" => only(:from_today(7 * count.value), count.next + 1)
    else => none
  }
}

// Reads "Monday", "next Monday", "Monday next week" or "next week on Monday".
fn read_weekday(tokens: Tokens, at: Int) -> Found<SaidDay>? {
  if read_week(tokens, at) is some(week) {
    weekday_at = tokens.skip(week.next, [", on", "on", ","])
    return only(
      :in_week(try calendar.parse_weekday(tokens.text(weekday_at)), week.value),
      weekday_at + 1,
    )
  }

  name_at = tokens.skip(at, ["this coming", "this", "next", "last"])
  weekday = try calendar.parse_weekday(tokens.text(name_at))
  if read_week(tokens, tokens.skip(name_at + 1, ["of"])) is some(week) {
    return only(:in_week(weekday, week.value), week.next)
  }

  day: Day = match tokens.text(name_at - 1) {
    _ if name_at == at => :plain(weekday)
    "this" => :this(weekday)
    "next" => :next(weekday)
    "last" => :last(weekday)
    else => :plain(weekday)
  }

  needs_time = tokens.text(name_at) != weekday.name
    and not (tokens.is_capitalized(name_at)
      and tokens.text(name_at - 1) is "on" | "this" | "next" | "last")
  bare_weekday: Weekday? = if name_at == at { weekday } else { none }
  Found { value: SaidDay { choices: [day], needs_time, bare_weekday }, next: name_at + 1 }
}

// Reads "next week" as 1, and so on.
fn read_week(tokens: Tokens, at: Int) -> Found<Int>? {
  if tokens.text(at + 1) != "week" { return none }
  Found { value: try ["last", "this", "next"].find(tokens.text(at)) - 1, next: at + 2 }
}

data Dates { choices: List<SaidDate>, needs_time: Bool }

// Reads a date, and the weekday that may come before it.
fn read_date(tokens: Tokens, at: Int) -> Found<SaidDay>? {
  weekday_at = tokens.skip(at, ["this", "next"])
  weekday: Weekday? = calendar.parse_weekday(tokens.text(weekday_at))
  date_at = if weekday is none { at } else { tokens.skip(weekday_at + 1, [",", ". ,"]) }
  Found { value: dates, next } = try (read_numeric_date(tokens, date_at)
    else read_month_first(tokens, date_at)
    else read_day_first(tokens, date_at))
  choices = dates.choices.map(date => Day.date(SaidDate { ..date, weekday }))
  Found { value: SaidDay { choices, needs_time: dates.needs_time and weekday is none }, next }
}

// Reads "2027-03-04", or "3/4" with or without a year. That is in March for an American and in
// April for an Israeli, so it has both meanings.
fn read_numeric_date(tokens: Tokens, at: Int) -> Found<Dates>? {
  sign = tokens.text(at + 1)
  if sign is not ("/" | "." | "-") or not tokens.joins_number(at + 1, sign) { return none }
  second = try tokens.digits(at + 2, 1, 2)
  has_third = tokens.joins_number(at + 3, sign)
  if has_third and tokens.digits(at, 4, 4) is some(year) {
    date = SaidDate { year, month: second, day: try tokens.digits(at + 4, 1, 2) }
    return Found { value: Dates { choices: [date], needs_time: false }, next: at + 5 }
  }

  // "3-4" is a range, and "3.4" is usually a number.
  if not has_third and (sign == "-" or (sign == "." and tokens.text(at + 3) != "at")) {
    return none
  }

  first = try tokens.digits(at, 1, 2)
  full_year = if has_third { tokens.digits(at + 4, 4, 4) } else { none }
  year: Int? = if has_third and full_year is none {
    2000 + try tokens.digits(at + 4, 2, 2)
  } else {
    full_year
  }

  var choices = List<SaidDate>()
  for (month, day) in [(first, second), (second, first)] {
    if 1 <= month <= 12 and 1 <= day <= 31 { choices.push_unique(SaidDate { day, month, year }) }
  }

  if choices.is_empty() { return none }
  needs_time =
    full_year is none and not (sign == "/" and (has_third or tokens.text(at - 1) == "on"))
  Found { value: Dates { choices, needs_time }, next: at + if has_third { 5 } else { 3 } }
}

// Reads "March 3rd, 2027".
fn read_month_first(tokens: Tokens, at: Int) -> Found<Dates>? {
  month = try parse_month(tokens.text(at))
  day = try read_day_number(tokens, tokens.skip(at + 1, [".", "the"]))
  if tokens.text(day.next) is "am" | "pm" { return none }  // as in "ask Jan 3 pm or 4 pm"
  with_year(tokens, day.next, SaidDate { day: day.value, month }, is_month_likely_verb(tokens, at))
}

// Reads "the 3rd of March 2027", "3-Mar-2027" or just "the 3rd".
fn read_day_first(tokens: Tokens, at: Int) -> Found<Dates>? {
  day = try read_day_number(tokens, tokens.skip(at, ["the"]))
  month_at = tokens.skip(day.next, ["of", "-"])
  if parse_month(tokens.text(month_at)) is some(month) {
    return with_year(
      tokens,
      month_at + 1,
      SaidDate { day: day.value, month },
      is_month_likely_verb(tokens, month_at),
    )
  }

  // "The 2nd Monday" counts Mondays.
  is_ordinal = tokens.is_word(day.next - 1)
  if not is_ordinal or calendar.parse_weekday(tokens.text(day.next)) is not none { return none }
  Found {
    value: Dates { choices: [SaidDate { day: day.value }], needs_time: true },
    next: day.next,
  }
}

fn read_day_number(tokens: Tokens, at: Int) -> Found<Int>? {
  value = try tokens.digits(at, 1, 2)
  if not 1 <= value <= 31 { return none }
  has_suffix = tokens.is_joined(at + 1) and tokens.text(at + 1) is "st" | "nd" | "rd" | "th"
  Found { value, next: at + if has_suffix { 2 } else { 1 } }
}

fn with_year(tokens: Tokens, at: Int, date: SaidDate, needs_time: Bool) -> Found<Dates> {
  year_at = tokens.skip(at, [",", "-"])
  if tokens.digits(year_at, 4, 4) is some(year)
      and year >= 1900
      and read_numeric_date(tokens, year_at) is none {
    return Found {
      value: Dates { choices: [SaidDate { ..date, year }], needs_time },
      next: year_at + 1,
    }
  }

  Found { value: Dates { choices: [date], needs_time }, next: at }
}

pub fn parse_month(word: Str) -> Int? {
  if word == "sept" { return 9 }
  index = try time.month_names.find_where(name => {
    word.equals_no_case_ascii(name) or word.equals_no_case_ascii(name[..3])
  })

  index + 1
}

// Whether the month's name is likelier to be a verb.
pub fn is_month_likely_verb(tokens: Tokens, at: Int) -> Bool {
  tokens.text(at) is "may" | "march" | "mar" and not tokens.is_capitalized(at)
}
