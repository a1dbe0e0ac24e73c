// Finds the rest of a range or list of days that a phrase only has one end of, as "Fri at 9" does
// in "Mon to Fri at 9". The tokens before `free_from` belong to an earlier time.
import ./calendar { Weekday }
import ./day_words { max_date_tokens, parse_month, read_day }
import ./reschedules { follows_reschedule_word }
import ./phrases { read_phrase, starts_with_time }
import ./range_words { is_range_word }
import ./slots { may_follow_bare_time }
import ./tokens { Tokens, max_list_size }

// Returns the weekdays of "Mon to Fri" or "Mon, Wed, Fri", if the phrase from `start` up to `end`
// starts with the last or ends with the first.
pub fn weekday_run(tokens: Tokens, free_from: Int, start: Int, end: Int) -> List<Weekday>? {
  if start - 2 >= free_from and weekday_range(tokens, start - 2) is some(days) { return days }
  if weekday_range(tokens, end - 1) is some(days) and not starts_with_time(tokens, end + 2) {
    return days
  }

  var first = start, last = end - 1
  while first - 2 >= max(free_from, start - 2 * max_list_size)
      and is_comma_pair(tokens, first - 2) {
    first -= 2
  }

  while last < end + 2 * max_list_size
      and is_comma_pair(tokens, last)
      and not starts_with_time(tokens, last + 3) {
    last += 2
  }

  // Two days with a comma between them are usually in different clauses.
  if (start - first) + (last + 1 - end) < 4 { return none }
  List.filled_by(last + 1 - first, i => first + i).filter_map(at => weekday_at(tokens, at))
}

fn weekday_at(tokens: Tokens, at: Int) -> Weekday? { calendar.parse_weekday(tokens.text(at)) }

fn weekday_range(tokens: Tokens, at: Int) -> List<Weekday>? {
  if not is_range_word(tokens, at + 1, :loose_days) { return none }
  (try weekday_at(tokens, at)).through(try weekday_at(tokens, at + 2))
}

fn is_comma_pair(tokens: Tokens, at: Int) -> Bool {
  weekday_at(tokens, at) is not none
    and tokens.text(at + 1) == ","
    and weekday_at(tokens, at + 2) is not none
}

// Whether the phrase has just one of the dates of "19-21 March" or "March 19 or 20".
pub fn has_part_of_dates(tokens: Tokens, free_from: Int, start: Int, end: Int) -> Bool {
  number_at = start - if is_suffix(tokens, start - 2) { 3 } else { 2 }
  has_last = number_at >= free_from
    and is_day_number(tokens, number_at)
    and joins_dates(tokens, start - 1)
    and tokens.is_number(start)
    and read_day(tokens, start) is not none
  has_first_ordinal = is_suffix(tokens, end - 1)
    and is_range_word(tokens, end, :loose_days)
    and is_suffix(tokens, tokens.skip(end + 1, ["the"]) + 1)
  has_last or has_first_ordinal or any at in start..end { starts_dates(tokens, at) }
}

// The same for a phrase with a time, which may also have just one end of "Jan 18 to Jan 20". After
// a word such as "move", that's no range.
pub fn has_time_on_part_of_dates(tokens: Tokens, free_from: Int, start: Int, end: Int) -> Bool {
  has_last = is_range_of_days(tokens, free_from, start - 1)
  has_first = is_range_of_days(tokens, start, end)
    and (read_phrase(tokens, end + 1)?.value.slots() else []).is_empty()
  ((has_last or has_first) and not follows_reschedule_word(tokens, start))
    or has_part_of_dates(tokens, if has_last { start } else { free_from }, start, end)
}

// Two bare weekdays are left to `weekday_run`. A dash may join two names of one day, as in
// "Tuesday - Jan 19", so it needs a date on each side.
fn is_range_of_days(tokens: Tokens, free_from: Int, joiner_at: Int) -> Bool {
  if not is_range_word(tokens, joiner_at, :days) { return false }
  last = read_day(tokens, joiner_at + 1)?.value else return false
  any at in max(free_from, joiner_at - max_date_tokens)..joiner_at {
    read_day(tokens, at) is some(first)
      and first.next == joiner_at
      and if tokens.text(joiner_at) == "-" {
        first.value.is_date() and last.is_date()
      } else {
        first.value.bare_weekday is none or last.bare_weekday is none
      }
  }
}

fn is_suffix(tokens: Tokens, at: Int) -> Bool { tokens.text(at) is "st" | "nd" | "rd" | "th" }

// The second number mustn't be a time, as it is in "March 19-8 pm", or an amount.
fn starts_dates(tokens: Tokens, at: Int) -> Bool {
  parse_month(tokens.text(at)) is not none
    and is_day_number(tokens, at + 1)
    and joins_dates(tokens, at + 2)
    and is_day_number(tokens, at + 3)
    and may_follow_bare_time(tokens, at + 4)
}

pub fn is_day_number(tokens: Tokens, at: Int) -> Bool {
  tokens.digits(at, 1, 2) is some(1..=31) and not tokens.is_inside_something(at)
}

fn joins_dates(tokens: Tokens, at: Int) -> Bool {
  if tokens.text(at) == "-" { return tokens.is_joined(at) }
  is_range_word(tokens, at, :loose_days) or tokens.text(at) is "or" | "and" | "&"
}
