// Looks at the words around a phrase for what could change its day, or name another one.
import unicode
import ./calendar
import ./day_words { SaidDay, max_date_tokens, read_day }
import ./days { Day, SaidDate }
import ./phrases { Phrase, starts_with_time }
import ./tokens { Found, Tokens }

// Whether a token that's in no phrase may still name a day.
pub fn hints_at_day(tokens: Tokens, at: Int) -> Bool {
  if tokens.is_address(at) { return false }
  word = tokens.text(at)

  // Hebrew, for one, has its own word for "tomorrow".
  is_other_script = word.chars.any(c => Int(c) >= 0x250 and unicode.is_letter(c))
  is_distant = word is "fortnight" | "month" | "quarter" | "year"
    and (tokens.text(at - 1) == "next" or tokens.text(at - 2) == "in")
  is_other_script
    or is_distant
    or word.trim_suffix("s").ends_with("day")  // as "Mondays", "payday" and "Wedensday" do
    or words_about_days.has(word)
    or read_day(tokens, at) is not none
    or is_odd_date(tokens, at)
}

// Whether this is like "19.1", or the "12.01" of "12.01, 15:00", which could be a time too.
pub fn may_be_dotted_date(tokens: Tokens, at: Int) -> Bool {
  read_dotted_date(tokens, at) is not none
    and not tokens.is_word(at + 3)
    and tokens.text(at - 1) != "at"
}

// Whether this is like "on 31/31" or "on the twentieth", and not "on the first floor".
fn is_odd_date(tokens: Tokens, at: Int) -> Bool {
  if tokens.is_number(at) { return tokens.text(at - 1) == "on" }

  word = tokens.text(at)
  is_ordinal = word is "first" | "second" | "third" | "fourth" | "fifth" | "sixth" | "seventh"
      | "eighth" | "ninth" | "twelfth" | "twentieth" | "thirtieth"
    or word.ends_with("enth")
  is_ordinal
    and (tokens.text(at - 1) == "the" or tokens.text(at - 2) is "twenty" | "thirty")
    and (not tokens.is_word(at + 1) or tokens.text(at + 1) == "at")
}

// Reads a day and a month as Israelis write them, though "19.1" is often just a number.
fn read_dotted_date(tokens: Tokens, at: Int) -> Day? {
  (day, month) = (try tokens.digits(at, 1, 2), try tokens.digits(at + 2, 1, 2))
  is_whole = tokens.joins_number(at + 1, ".")
    and not tokens.is_inside_something(at)
    and not tokens.is_inside_something(at + 3)
  if is_whole and 1 <= day <= 31 and 1 <= month <= 12 {
    :date(SaidDate { day, month })
  } else {
    none
  }
}

// Whether this is like the "week" of "week of Jan 25", and not that of "a week of testing".
pub fn is_named_by_day(tokens: Tokens, at: Int) -> Bool {
  if tokens.text(at + 1) is "commencing" | "starting" | "beginning" { return true }
  if tokens.text(at + 1) != "of" { return false }
  not tokens.is_word(at - 1)
    or tokens.is_number(at + 2)
    or words_about_days.has(tokens.text(at + 2))
    or read_day(tokens, at + 2) is not none
}

const words_about_days: [Str; 30] = [
  "day", "days", "week", "weekend", "weekends", "every", "weekly", "monthly", "holiday", "eve",
  "christmas", "easter", "thanksgiving", "halloween", "shabbat", "passover", "pesach", "purim",
  "hanukkah", "sukkot", "shavuot", "kippur", "hashanah", "tmr", "tmw", "tmrow", "morrow",
  "tommorow", "tommorrow", "tomorow",
]

const signs_between: [Str; 5] = [",", "-", ":", "(", "["]

// In "Jan 19, Tuesday at 10 am", the weekday may be that date's, or the date may be about something
// else. A date that's on another weekday then adds no reading.
pub fn with_days_beside(tokens: Tokens, start: Int, found: Found<Phrase>) -> Phrase {
  :dated([day], slots) = found.value else return found.value
  weekday = day.bare_weekday else return found.value
  var choices = day.choices
  for other in days_before(tokens, start) + days_after(tokens, found.next) {
    match other {
      :date(said) if said.weekday is none => choices.push(:date(SaidDate { ..said, weekday }))
      :from_today(days) if days >= 7 => choices.push(other)
      else => {}
    }
  }

  :dated([SaidDay { ..day, choices }], slots)
}

// Returns where the words before a phrase end, past a sign and an "on" or "at".
fn end_before(tokens: Tokens, start: Int) -> Int {
  word_at = if tokens.text(start - 1) is "on" | "at" { start - 1 } else { start }
  if signs_between.has(tokens.text(word_at - 1)) { word_at - 1 } else { word_at }
}

fn days_before(tokens: Tokens, start: Int) -> List<Day> {
  end = end_before(tokens, start)
  if read_dotted_date(tokens, end - 3) is some(date) { return [date] }
  for at in end - max_date_tokens..end {
    if read_day(tokens, at) is some(day) and day.next == end { return day.value.choices }
  }

  []
}

// A day with a time of its own isn't returned, and nor is the "2nd" of "2nd floor".
fn days_after(tokens: Tokens, end: Int) -> List<Day> {
  at = tokens.skip(end, signs_between)
  if read_dotted_date(tokens, at) is some(date) { return [date] }
  day = read_day(tokens, at) else return []
  is_other =
    starts_with_time(tokens, day.next) or (day.value.needs_time and tokens.is_word(day.next))
  if is_other { [] } else { day.value.choices }
}

// Whether the words next to a phrase change its day in a way that isn't understood.
pub fn is_modified(tokens: Tokens, start: Int, end: Int) -> Bool {
  is_modified_from_before(tokens, start) or is_modified_from_after(tokens, start, end)
}

// As in "a week from Monday", "two weeks today", "the first Monday" or "in 2 business days".
fn is_modified_from_before(tokens: Tokens, start: Int) -> Bool {
  (two_back, before) = (tokens.text(start - 2), tokens.text(start - 1))
  is_length = two_back is "day" | "days" | "week" | "weeks" | "month" | "months" | "fortnight"
    | "year" | "years"
  is_counted = (before is "from" | "after" | "before" | "on" and is_length)
    or (before is "week" | "weeks" | "fortnight"
      and (two_back == "a" or is_count(tokens, start - 2)))
    or (before is "after" | "before" and calendar.parse_weekday(two_back) is not none)
    or (two_back is "in" | "within"
      and tokens.text(start + 1) == "days"
      and is_count(tokens, start - 1))
  year_at = end_before(tokens, start) - 2
  is_counted
    or before is "every" | "each" | "other" | "alternate" | "alternating" | "following" | "previous"
      | "past" | "next" | "ago" | "first" | "second" | "third" | "fourth" | "fifth" | "st" | "nd"
      | "rd" | "th"
    or tokens.after(year_at, ["next year", "last year"]) is not none
    or (tokens.text(year_at) == "in" and is_year(tokens, year_at + 1))
}

// As in "the Friday after next" or "Friday at 3 pm after Passover".
pub fn is_modified_from_after(tokens: Tokens, start: Int, end: Int) -> Bool {
  has_weekday = any at in start..end { calendar.parse_weekday(tokens.text(at)) is not none }
  is_counted = has_weekday
    and tokens.text(end) is "after" | "before"
    and (read_day(tokens, end + 1) is not none or words_about_days.has(tokens.text(end + 1)))
  is_counted
    or (tokens.text(end) is "of" | "in" and is_year(tokens, end + 1))
    or tokens.after(end, [
      "week", "after next", "after that", "weekly", "every week", "before last", "next year",
      "last year", "of next year", "of last year",
    ]) is not none
}

fn is_count(tokens: Tokens, at: Int) -> Bool { tokens.count(at) is not none }

fn is_year(tokens: Tokens, at: Int) -> Bool { tokens.digits(at, 4, 4) is some(2000..=2099) }

// Whether the phrase that starts here is counted from, as it is in "an hour before 3 pm". In "an
// hour and 15 minutes before 3 pm", it has only worked out the minutes.
pub fn is_counted_from(tokens: Tokens, start: Int) -> Bool {
  if tokens.text(start - 1) is "before" | "after" { return ends_length(tokens, start - 1) }

  minutes_at =
    tokens.after(start, ["a quarter", "quarter"]) else tokens.count(start)?.next else start
  tokens.text(tokens.skip(minutes_at, ["minutes"])) is "before" | "after"
    and ends_length(tokens, if tokens.text(start - 1) is "and" | "," { start - 1 } else { start })
}

const units: [Str; 24] = [
  "second", "seconds", "sec", "secs", "minute", "minutes", "min", "mins", "m", "hour", "hours",
  "hr", "hrs", "h", "day", "days", "week", "weeks", "fortnight", "fortnights", "month", "months",
  "year", "years",
]

// A length needs an amount, unlike "the minutes" and "office hours".
pub fn ends_length(tokens: Tokens, end: Int) -> Bool {
  unit_at = end
    - if tokens.after(end - 3, ["and a half", "and a quarter"]) is not none {
      4
    } else if tokens.text(end - 2) is "or" | "and" and is_amount(tokens, end - 1) {
      3
    } else if tokens.is_number(end - 1) {
      2
    } else {
      1
    }

  amount_at = unit_at - if tokens.text(unit_at - 1) == "-" { 2 } else { 1 }
  units.has(tokens.text(unit_at))
    and (is_amount(tokens, amount_at) or tokens.after(amount_at, ["the hour"]) is not none)
}

fn is_amount(tokens: Tokens, at: Int) -> Bool {
  tokens.is_number(at)
    or is_count(tokens, at)
    or tokens.text(at) is "a" | "an" | "half" | "quarter" | "few" | "couple" | "several" | "some"
      | "½"
    or tokens.after(at - 1, ["couple of", "or so"]) is not none
}
