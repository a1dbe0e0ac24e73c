// Reads the days that a message leaves out, as in "except Fridays" or "any day but tomorrow".
import ./calendar { Weekday }
import ./day_words { read_day, read_days }
import ./gaps { read_gaps, read_months }
import ./limits { WrittenLimit }
import ./phrases { starts_with_time }
import ./range_words { after_range_word }
import ./recurrences { parse_weekday_or_plural, read_recurrence, skip_full_stop }
import ./slots { DayPart, read_slots }
import ./tokens { Found, Tokens, max_list_size }

// The tokens from `start` up to `end`. `weekdays` are left out of every week, and `dates` has
// single days, ranges of them and months.
pub data Exception {
  start: Int,
  end: Int,
  weekdays: List<Weekday> = [],
  dates: List<WrittenLimit> = [],
  has_time: Bool = false,  // as in "except 9 am Friday"
}

pub fn Exception.has_dates(self) -> Bool { not @dates.is_empty() }

pub fn Exception.covers(self, at: Int) -> Bool { @start <= at < @end }

pub fn read_exception(tokens: Tokens, at: Int) -> Exception? {
  words_end = try after_exception_words(tokens, at)
  var found = Exception { start: at, end: at }
  var item_at = tokens.skip(tokens.skip(words_end, [",", ":", "("]), ["for"])

  // Holidays aren't known, but the days that are listed after them still count.
  item_at = tokens.skip(item_at, ["holidays and", "holidays or", "holidays ,"])
  if read_slots(tokens, tokens.skip(item_at, ["at"])) is some(slots)
      and not slots.value[0].is_bare {
    found.has_time = true
    item_at = slots.next
  }

  for count in 0..max_list_size {
    days_at = tokens.skip(item_at, ["on", "every", "each"])
    follows_comma =
      count > 0 and (tokens.text(item_at - 1) == "," or tokens.text(item_at - 2) == ",")
    if read_weekly_days(tokens, days_at) is some(days) {
      // In "except Friday, and Sunday at 9", the comma ends the list.
      is_new_clause =
        count == 1 and tokens.text(item_at - 2) == "," and starts_with_time(tokens, days.next)
      if is_new_clause or (found.has_dates() and starts_next_time(tokens, at, item_at)) { break }
      found.weekdays.append(days.value)
      found.end = days.next
    } else if read_dates(tokens, days_at, found.has_dates()) is some(item)
        and (not follows_comma
          or (found.has_dates() and not listed_date_starts_clause(tokens, item.end))) {
      found.weekdays.extend(item.weekdays)
      found.dates.extend(item.dates)
      found.end = item.end
    } else {
      break
    }

    joiner_at = skip_full_stop(tokens, found.end)
    item_at = tokens.after(joiner_at, [", and", ", or", "( and", "and", "or", "nor", "&", "/", ","])
      else break
  }

  // "Every day, but Friday, at 9" leaves Friday out. In "busy every day, but Friday at 9 works", a
  // new clause starts.
  is_clause = is_day_but(tokens, at)
    and tokens.text(at - 1) == ","
    and (found.has_dates() or tokens.text(at - 3) != "every" or tokens.text(found.end) != ",")
  if found.end > at and not is_clause { found } else { none }
}

// Reads some months, or a list of days. `follows_date` is set if it isn't the first such item.
fn read_dates(tokens: Tokens, start: Int, follows_date: Bool) -> Exception? {
  if read_months(tokens, start, follows_date) is some(months) {
    return Exception { start, end: months.next, dates: [months.value] }
  }

  // In "except Jan 18, from March 1 to April 26", the range is that of the whole series.
  is_after_comma = follows_date and tokens.text(start - 1) == ","
  days_at = if is_after_comma { start } else { tokens.skip(start, ["from"]) }
  days = try read_days(tokens, days_at)
  Found { value: gaps, next: end } = read_gaps(tokens, days_at, days)
  if days_at > start and end == days.next { return none }

  // In "March 15, 22nd", the second date's month can't be told.
  is_cut_off = follows_date and days.value[0].is_day_of_month_alone()
  Exception {
    start,
    end,
    weekdays: days.value.filter_map(day => day.bare_weekday),
    dates: if is_cut_off { gaps.map(gap => gap.unknown()) } else { gaps },
  }
}

// Whether the date that ends here is like the second of "except Jan 18, Feb 1 is the demo".
fn listed_date_starts_clause(tokens: Tokens, end: Int) -> Bool {
  if tokens.text(end) == "," { return starts_with_time(tokens, end + 1) }
  tokens.is_number(end) or (tokens.is_word(end) and tokens.text(end) is not ("and" | "or"))
}

// Whether the item at `item_at` is like the end of "Mondays at 9 am except Mar 15 and Fridays at 10
// am". It isn't if the days before the exception have no time yet.
fn starts_next_time(tokens: Tokens, exception_at: Int, item_at: Int) -> Bool {
  days = read_recurrence(tokens, tokens.skip(item_at, ["on"])) else return false
  if not starts_with_time(tokens, days.next) { return false }
  for at in reverse exception_at - 2 * max_list_size..exception_at {
    if tokens.text(at) is "and" | "or" | "but" | "!" | "?" | ";" { return false }
    if read_slots(tokens, at, 1) is some(slots)
        and (not slots.value[0].is_bare or tokens.text(at - 1) == "at") {
      return true
    }
  }

  false
}

fn after_exception_words(tokens: Tokens, at: Int) -> Int? {
  if is_day_but(tokens, at) { return at + 1 }

  // "Not Friday" may just correct a day, but "not Fridays" is about every week.
  name = tokens.text(tokens.skip(at + 1, ["on"]))
  is_plural = parse_weekday_or_plural(name) is not none and calendar.parse_weekday(name) is none
  if tokens.text(at) == "not" and tokens.text(at - 1) is "," | "(" | "[" and is_plural {
    return at + 1
  }

  tokens.after(at, ["except", "apart from", "excluding", "other than", "but not"])
}

// Whether this is the "but" of "any day but Friday".
pub fn is_day_but(tokens: Tokens, at: Int) -> Bool {
  day_at = at - if tokens.text(at - 1) is "(" | "[" | "," { 2 } else { 1 }
  tokens.text(at) == "but"
    and tokens.text(at + 1) != "not"
    and tokens.text(day_at) is "day" | "weekday" | "workday"
}

// Reads "Friday", "Friday mornings" or "Fri-Sun", but not "Friday the 15th".
fn read_weekly_days(tokens: Tokens, at: Int) -> Found<List<Weekday>>? {
  // People's weekends differ, so no day is sure to be left.
  if tokens.after(tokens.skip(at, ["the"]), ["weekend", "weekends", "shabbat"]) is some(next) {
    return Found { value: Weekday.monday.through(:sunday), next }
  }

  first = try parse_weekday_or_plural(tokens.text(at))
  if read_day(tokens, at) is some(day) and day.value.bare_weekday is none { return none }
  if after_range_word(tokens, at + 1, :days) is some(last_at)
      and parse_weekday_or_plural(tokens.text(last_at)) is some(last) {
    return Found { value: first.through(last), next: last_at + 1 }
  }

  has_part = DayPart.from_name(tokens.text(at + 1).trim_suffix("s")) is not none
  Found { value: [first], next: at + if has_part { 2 } else { 1 } }
}

// Reads the days that are left out here, with their comma or brackets. One with a time isn't read,
// since that gets a note of its own.
pub fn read_exception_beside(tokens: Tokens, at: Int) -> Found<Exception>? {
  found = try read_exception(tokens, tokens.skip(at, [",", "(", "[", "-"]))
  if found.has_time { return none }
  has_bracket = any i in at..found.end { tokens.text(i) is "(" | "[" }
  next = if has_bracket { tokens.skip(found.end, [")", ". )", "]"]) } else { found.end }
  Found { value: found, next }
}

// Returns the position after any weekdays that are left out here. A date isn't skipped, since it
// may get a flag of its own.
pub fn skip_exception(tokens: Tokens, at: Int) -> Int {
  found = read_exception_beside(tokens, at) else return at
  if found.value.has_dates() { at } else { found.next }
}
