// Reads the dates and months after a word such as "except".
import ./day_runs { is_day_number }
import ./day_words { SaidDay, is_month_likely_verb, parse_month, read_day }
import ./limits { SaidLimit, WrittenLimit }
import ./range_words { after_range_word, is_range_word }
import ./slots { read_slots }
import ./surroundings { is_modified }
import ./tokens { Found, Tokens }

// Takes the dates in a list of days that begins at `start`. The last may begin a range.
pub fn read_gaps(
  tokens: Tokens,
  start: Int,
  days: Found<List<SaidDay>>,
) -> Found<List<WrittenLimit>> {
  listed = days.value.map(day => without_borrowed_year(day))
  dates = listed.filter(day => day.bare_weekday is none)
  var limits = dates.map(day => SaidLimit.gap(day.choices, day.choices)), end = days.next
  first = listed[listed.size - 1]
  if first.bare_weekday is none {
    if after_range_word(tokens, end, :days) is some(last_at)
        and read_day(tokens, last_at) is some(last) {
      limits[limits.size - 1] =
        :gap(first.in_range_with(last.value), last.value.in_range_with(first))
      end = last.next
    } else if after_range_word(tokens, end, :gap_or_end) is some(last_at)
        and read_day(tokens, last_at) is some(last) {
      // That may end the gap or the series. Either way, the first date is left out.
      limits.push(:gap([], []))
      end = last.next
    } else if after_bare_day(tokens, end) is not none {
      limits.push(:gap([], []))
    }
  }

  if is_modified(tokens, start, end) { limits = limits.map(limit => limit.unknown()) }
  Found { value: limits.map(limit => WrittenLimit { limit, start, end }), next: end }
}

// A left-out date with no year is the coming one, whatever year another in its list has.
fn without_borrowed_year(day: SaidDay) -> SaidDay {
  if day.choices is [:date(own), ..] and own.month is not none and own.year is none {
    SaidDay {
      ..day,
      choices: day.choices.filter(choice => choice is :date(said) and said.year is none),
    }
  } else {
    day
  }
}

// Returns the position after what may be another date, as in "March 15, 22" or "March 15-19".
pub fn after_bare_day(tokens: Tokens, end: Int) -> Int? {
  at = try (tokens.after(end, [", and", ", or", ",", "and", "or", "&", "+"])
    else after_range_word(tokens, end, :day_numbers))

  is_time = read_slots(tokens, at, 1) is some(slots) and not slots.value[0].is_bare
  if is_day_number(tokens, at) and read_day(tokens, at) is none and not is_time {
    at + 1
  } else {
    none
  }
}

// Reads "in March", "March 2028" or "June through August". `follows_date` is set later in a list.
pub fn read_months(tokens: Tokens, start: Int, follows_date: Bool) -> Found<WrittenLimit>? {
  at = tokens.skip(start, ["in", "during"])
  first = try month_at(tokens, at)
  is_surely_month = at > start or (follows_date and may_end_item(tokens, at + 1))
  if not is_surely_month and is_month_likely_verb(tokens, at) { return none }

  last_at = after_range_word(tokens, at + 1, :days) else at
  last = month_at(tokens, last_at) else first
  year_at = if last == first { at + 1 } else { last_at + 1 }
  year = tokens.digits(year_at, 4, 4)
  end = if year is none { year_at } else { year_at + 1 }

  // "Everyone except April" may be about a person, and a range needn't start in the year it ends.
  may_be_person =
    not is_surely_month and end == at + 1 and tokens.text(at) is "jan" | "april" | "may" | "june"
  limit: SaidLimit = if may_be_person
      or (year is not none and last != first)
      or is_modified(tokens, start, end) {
    :gap([], [])
  } else {
    :months(List.filled_by((last - first).floor_mod(12) + 1, i => (first - 1 + i) % 12 + 1), year)
  }

  Found { value: WrittenLimit { limit, start: at, end }, next: end }
}

// Whether an item of a list may end before this token, unlike the "May" of "and May will host".
fn may_end_item(tokens: Tokens, at: Int) -> Bool {
  not tokens.is_word(at)
    or tokens.text(at) is "and" | "or" | "at" | "from" | "starting" | "beginning"
    or is_range_word(tokens, at, :after_month)
}

// The month of a date or of "March's" isn't one.
fn month_at(tokens: Tokens, at: Int) -> Int? {
  month = try parse_month(tokens.text(at))
  if read_day(tokens, at) is none and tokens.text(at + 1) != "'" { month } else { none }
}
