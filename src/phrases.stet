// Puts days and times together into phrases, such as "tomorrow at 3 pm" or "9-5 on Friday".
import ./bounds { read_bounds }
import ./calendar { hour, minute }
import ./day_words { SaidDay, read_day, read_days }
import ./exceptions { skip_exception }
import ./range_words { is_range_word }
import ./recurrences {
  Recurrence, SaidRecurrence, every_day, read_every_week, read_recurrence, skip_full_stop,
}
import ./slots { Slot, may_follow_bare_time, read_slots, with_clock }
import ./tokens { Found, Tokens }

// In `dated`, either list may be empty, but not both.
pub type Phrase =
  | dated(days: List<SaidDay>, slots: List<Slot>)
  | recurring(SaidRecurrence, slots: List<Slot>)
  | from_now(seconds: Int)

pub fn read_phrase(tokens: Tokens, at: Int) -> Found<Phrase>? {
  if tokens.is_inside_something(at) { return none }
  var found = try read_longest(tokens, at)
  if last_listed_days(tokens, at, found.next) is some(last)
      and starts_with_time(tokens, last.next) {
    joiner_at = if found.value is :recurring(_, _) {
      start_of_listed_days(tokens, at, last.value)
    } else {
      last.value
    }

    found = try read_up_to(tokens, at, joiner_at)
  }

  phrase = with_later_clock(tokens, found)
  with_later_clock(tokens, with_every_week(tokens, at, phrase) else return phrase)
}

fn read_longest(tokens: Tokens, at: Int) -> Found<Phrase>? {
  read_from_now(tokens, at)
    else read_recurring(tokens, at)
    else read_day_then_time(tokens, at)
    else read_time_then_day(tokens, at)
}

// If the phrase from `start` up to `end` ends in a list of days, this finds the joiner before the
// last of them, and where that day ends.
fn last_listed_days(tokens: Tokens, start: Int, end: Int) -> Found<Int>? {
  for at in reverse start + 1..end {
    if tokens.text(at) is not ("and" | "or" | "&" | "+" | "/" | ",") { continue }
    days_at = tokens.skip(at + 1, ["on"])
    next =
      (read_recurrence(tokens, days_at)?.next else read_day(tokens, days_at)?.next) else continue
    return if next >= end { Found { value: at, next } } else { none }
  }

  none
}

// In "9 am every Monday and on Tuesday or Friday at 3 pm", the "on" shows where the later phrase's
// days start. Without one, they start at the last joiner.
fn start_of_listed_days(tokens: Tokens, start: Int, last_joiner: Int) -> Int {
  for at in reverse start + 1..=last_joiner {
    if tokens.text(at) is "and" | "or" | "&" and tokens.text(at + 1) is "on" | "every" | "each" {
      return at
    }
  }

  last_joiner
}

// In "9 am on Mondays and Friday at 3 pm", the last day starts a phrase of its own, so this one
// stops at the joiner. A day that's between the two could have either time, and so is unknown.
fn read_up_to(tokens: Tokens, at: Int, joiner_at: Int) -> Found<Phrase>? {
  // allow(repeated-copy): it takes a phrase of several words to get here, and messages are short.
  before = Tokens { items: tokens.items[..joiner_at] }
  found = try read_longest(before, at)
  has_comma = tokens.text(joiner_at) == "," or tokens.text(joiner_at - 1) == ","
  if has_comma or last_listed_days(before, at, found.next) is none { return found }

  value: Phrase = match found.value {
    :dated(days, slots) => :dated(
      List.filled_by(days.size, i => if i == 0 { days[0] } else { SaidDay { choices: [] } }),
      slots,
    )
    :recurring(_, slots) if read_recurrence(before, at) is none =>
      :recurring(SaidRecurrence { choices: [] }, slots)
    else => found.value
  }

  Found { value, next: found.next }
}

pub fn starts_with_time(tokens: Tokens, at: Int) -> Bool {
  read_whole_slots(tokens, tokens.skip(at, ["at", "@"])) is some(slots)
    and (not slots.value[0].is_bare or ends_like_a_time(tokens, slots))
}

// The clock may come after the day, as in "3 pm tomorrow ET".
fn with_later_clock(tokens: Tokens, found: Found<Phrase>) -> Found<Phrase> {
  Found { value: phrase, next } = found
  slots = with_clock(tokens, Found { value: phrase.slots(), next })
  Found { value: phrase.with_slots(slots.value), next: slots.next }
}

// Makes "Monday at 9 am every week" recurring, if it's plain which days repeat. It isn't in "Monday
// or Friday", or if the phrase only has the end of "Monday to Friday".
fn with_every_week(tokens: Tokens, start: Int, found: Found<Phrase>) -> Found<Phrase>? {
  :dated(days, slots) = found.value else return none
  next = try read_every_week(tokens, tokens.skip(found.next, [","]))
  part = (try days.first()).part
  is_choice = days.size > 1 and any i in start..found.next { tokens.text(i) == "or" }
  has_earlier_days = calendar.parse_weekday(tokens.text(start - 2)) is not none
    and (tokens.text(start - 1) is "," | "&" or is_range_word(tokens, start - 1, :loose_days))
  is_plain = days.all(day => day.bare_weekday is not none and day.part == part)
  if slots.is_empty() or is_choice or has_earlier_days or not is_plain { return none }

  weekdays = days.filter_map(day => day.bare_weekday)
  Found { value: :recurring(SaidRecurrence { choices: [:on(weekdays)], part }, slots), next }
}

pub fn Phrase.slots(self) -> List<Slot> {
  match self {
    :dated(_, slots) | :recurring(_, slots) => slots
    :from_now(_) => []
  }
}

// Whether it says when in the day it is, with a time or with a part of the day.
pub fn Phrase.has_hours(self) -> Bool {
  match self {
    :dated(days, slots) => not slots.is_empty() or days.any(day => day.part is not none)
    :recurring(days, slots) => not slots.is_empty() or days.part is not none
    :from_now(_) => false
  }
}

pub fn Phrase.with_slots(self, take slots: List<Slot>) -> Phrase {
  match self {
    :dated(days, _) => :dated(days, slots)
    :recurring(days, _) => :recurring(days, slots)
    :from_now(_) => self
  }
}

pub const words_before_hours: [Str; 13] = [
  "at around", "at about", "starting at", "at", "@", "around", "about", "by", "from", "between",
  "after", "before", "until",
]

// Reads "every Monday at nine", "9 am on Mondays" or just "every Monday". It takes in the days that
// are left out beside it, and mentions.stet applies those along with any that are further off.
fn read_recurring(tokens: Tokens, at: Int) -> Found<Phrase>? {
  if read_recurrence(tokens, at) is some(days) {
    bounds = read_bounds(tokens, days.next)
    days_end = skip_exception(tokens, bounds.next)
    if read_slots_after_day(tokens, days_end, days.value.has_several_days()) is some(slots) {
      return with_narrower_days(
        tokens,
        SaidRecurrence { ..days.value, bounds: bounds.value },
        slots,
      )
    }

    return if tokens.text(at) is "every" | "each" {
      Found { value: :recurring(days.value, []), next: skip_exception(tokens, days.next) }
    } else {
      none
    }
  }

  slots = try read_whole_slots(tokens, at)
  bounds = read_bounds(tokens, slots.next)
  has_bounds = not bounds.value.is_empty()
  days_at = if has_bounds { bounds.next } else { slots.next }
  days = try read_recurrence(tokens, tokens.skip(days_at, [", on", "on", ","]))
  if not is_time_before_day(tokens, at, slots.value[0]) { return none }
  if has_bounds and starts_with_time(tokens, days.next) { return none }
  with_narrower_days(
    tokens,
    SaidRecurrence { ..days.value, bounds: bounds.value },
    Found { ..slots, next: days.next },
  )
}

// Ends a recurring phrase. "Daily at 9 am on weekdays" is only on weekdays.
fn with_narrower_days(
  tokens: Tokens,
  take days: SaidRecurrence,
  slots: Found<List<Slot>>,
) -> Found<Phrase> {
  var said = days, next = slots.next
  if said.choices == [every_day()] {
    if read_narrower_days(tokens, next) is some(narrower) {
      said.choices = narrower.value.choices
      said.part = narrower.value.part else said.part
      next = narrower.next
    } else {
      for choice in possibly_narrower_days(tokens, next) { said.choices.push_unique(choice) }
    }
  }

  Found { value: :recurring(said, slots.value), next: skip_exception(tokens, next) }
}

// Reads recurring days that have no time or clause of their own, unlike ", Fridays are optional".
fn read_narrower_days(tokens: Tokens, at: Int) -> Found<SaidRecurrence>? {
  days = try read_recurrence(tokens, tokens.skip(at, [", on", "on", ",", "("]))
  if tokens.text(at) == "(" {
    return Found { ..days, next: try tokens.after(days.next, [")"]) }
  }

  is_clause = tokens.is_word(days.next)
    and tokens.text(days.next) is not ("and" | "only")
    and skip_exception(tokens, read_bounds(tokens, days.next).next) == days.next
  if is_clause or starts_with_time(tokens, days.next) { none } else { days }
}

// Returns the days that may be about the time that ends here, as in "9 am and 3 pm on weekdays" or
// "9 am on Mondays please".
fn possibly_narrower_days(tokens: Tokens, at: Int) -> List<Recurrence> {
  if tokens.after(at, ["and", "or"]) is some(time_at) {
    later = read_whole_slots(tokens, time_at) else return []
    return read_narrower_days(tokens, later.next)?.value.choices else []
  }

  if tokens.text(at) != "on" { return [] }
  days = read_recurrence(tokens, at + 1) else return []
  if starts_with_time(tokens, days.next) { [] } else { days.value.choices }
}

fn read_day_then_time(tokens: Tokens, at: Int) -> Found<Phrase>? {
  days = try read_agreeing_days(tokens, at)
  if read_slots_after_day(tokens, days.next) is some(slots) {
    return with_later_day(tokens, days.value, slots)
  }

  if days.value.all(day => day.needs_time) { return none }
  Found { value: :dated(days.value, []), next: days.next }
}

fn read_slots_after_day(tokens: Tokens, at: Int, is_daily: Bool = false) -> Found<List<Slot>>? {
  word_at = if tokens.text(at + 1) == "at" and skip_full_stop(tokens, at) > at {
    at + 1
  } else {
    tokens.skip(at, [",", "-", ":", ")", "t"])
  }

  slots_at = tokens.skip(word_at, words_before_hours)
  var slots = try read_whole_slots(tokens, slots_at)

  // In "Monday at 3 or 4 pm on Tuesday", the last time starts a phrase of its own. A time that's
  // between the two could be on either day, unless a comma says which.
  if slots.value.size > 1 and has_own_days(tokens, slots.next, is_daily) {
    slots = try read_slots(tokens, slots_at, slots.value.size - 1)
    if tokens.text(slots.next) != "," {
      for edit slot in slots.value[1..] { slot.is_between_days = true }
    }
  }

  if not slots.value[0].is_bare { return slots }
  if tokens.text(slots_at - 1) is "at" | "@" {
    return if tokens.text(slots.next) == "of" { none } else { slots }
  }

  is_introduced = slots_at > word_at or slots.value[0].is_range()
  if is_introduced and ends_like_a_time(tokens, slots) { slots } else { none }
}

// Whether the time that ends here has its days after it. If `is_daily` is set, its phrase already
// has several days a week, and "weekdays at 3 and 4 pm daily" only says twice that it repeats.
fn has_own_days(tokens: Tokens, at: Int, is_daily: Bool) -> Bool {
  if read_later_day(tokens, at) is not none { return true }
  days = read_recurrence(tokens, tokens.skip(at, [", on", "on", ","])) else return false
  if is_daily and days.value.choices == [every_day()] { return false }

  // In "3 pm every Friday at 9 am", the days go with the later time.
  has_own_time = tokens.text(at) != "on"
    and starts_with_time(tokens, days.next)
    and last_listed_days(tokens, at, days.next) is none
  not has_own_time and not later_day_starts_clause(tokens, at, days.next)
}

fn read_time_then_day(tokens: Tokens, at: Int) -> Found<Phrase>? {
  slots = try read_whole_slots(tokens, at)
  days = read_later_day(tokens, slots.next)
  is_time = if days is none {
    is_lone_time(tokens, at, slots)
  } else {
    is_time_before_day(tokens, at, slots.value[0])
  }

  if not is_time { return none }
  Found { value: :dated(days?.value else [], slots.value), next: days?.next else slots.next }
}

fn is_time_before_day(tokens: Tokens, at: Int, slot: Slot) -> Bool {
  not slot.is_bare or slot.is_range() or words_before_hours.has(tokens.text(at - 1))
}

fn is_lone_time(tokens: Tokens, at: Int, slots: Found<List<Slot>>) -> Bool {
  if not slots.value[0].is_bare { return true }
  is_amount = tokens.digits(at, 3, 4) is not none and not tokens.text(at).starts_with("0")

  // "3-4 ET" is a time, but "3-1 in Dallas" needn't be.
  if slots.value[0].clock is some(clock)
      and clock.value is not :unknown_place
      and slots.value[0].is_range() {
    return true
  }

  tokens.text(at - 1) is "at" | "@" and ends_like_a_time(tokens, slots) and not is_amount
}

fn ends_like_a_time(tokens: Tokens, slots: Found<List<Slot>>) -> Bool {
  slots.value[0].clock is not none or may_follow_bare_time(tokens, slots.next)
}

fn read_whole_slots(tokens: Tokens, at: Int) -> Found<List<Slot>>? {
  slots = try read_slots(tokens, at)
  if tokens.is_inside_something(slots.next) { none } else { slots }
}

// Reads the day after a time, unless it starts a new clause.
fn read_later_day(tokens: Tokens, at: Int) -> Found<List<SaidDay>>? {
  days = try read_agreeing_days(tokens, tokens.skip(at, [", on", "on", ",", "("]))
  if later_day_starts_clause(tokens, at, days.next) { none } else { days }
}

// Whether the days from `start` up to `end` are like the ", Tuesday" of "3 pm, Tuesday is full".
fn later_day_starts_clause(tokens: Tokens, start: Int, end: Int) -> Bool {
  tokens.text(start) == "," and (tokens.is_word(end) or tokens.is_number(end))
}

// A day may be named twice, as in "tomorrow (Friday)". Both names are kept as choices, so that it's
// flagged if they differ.
fn read_agreeing_days(tokens: Tokens, at: Int) -> Found<List<SaidDay>>? {
  days = try read_days(tokens, at)
  [first] = days.value else return days
  again = read_day(tokens, tokens.skip(days.next, ["on", "("])) else return days
  Found { value: [first.or_else(again.value)], next: again.next }
}

// The same goes for "Monday at 3 pm on 18 January".
fn with_later_day(tokens: Tokens, days: List<SaidDay>, slots: Found<List<Slot>>) -> Found<Phrase> {
  later = read_later_day(tokens, slots.next)
  if days is [first]
      and later is some(again)
      and again.value is [second]
      and read_slots_after_day(tokens, again.next) is none {
    return Found { value: :dated([first.or_else(second)], slots.value), next: again.next }
  }

  Found { value: :dated(days, slots.value), next: slots.next }
}

// Reads "in 20 minutes", "in half an hour" or "in 2 hours and 15 minutes".
fn read_from_now(tokens: Tokens, at: Int) -> Found<Phrase>? {
  if tokens.text(at) != "in" { return none }
  if tokens.after(at + 1, ["half an hour"]) is some(next) {
    return Found { value: :from_now(30 * minute), next }
  }

  first = try read_length(tokens, at + 1)
  minutes = if first.value % hour == 0 {
    read_minutes_after_hours(tokens, first.next)
  } else {
    none
  }

  rest = read_length(tokens, tokens.skip(first.next, ["and", ","])) else minutes
  Found { value: :from_now(first.value + (rest?.value else 0)), next: rest?.next else first.next }
}

// Reads the end of "1h30", "1h30m" or "an hour and a half".
fn read_minutes_after_hours(tokens: Tokens, at: Int) -> Found<Int>? {
  for (words, minutes) in [("and a half", 30), ("and a quarter", 15)] {
    if tokens.after(at, [words]) is some(next) { return Found { value: minutes * minute, next } }
  }

  number_at = tokens.skip(at, ["and"])
  minutes = try tokens.digits(number_at, 2, 2)
  next = tokens.skip(number_at + 1, ["m"])
  is_minutes = minutes < 60 and may_follow_bare_time(tokens, next)
  if is_minutes { Found { value: minutes * minute, next } } else { none }
}

fn read_length(tokens: Tokens, at: Int) -> Found<Int>? {
  count = if tokens.text(at) == "an" {
    Found { value: 1, next: at + 1 }
  } else {
    try tokens.count(at)
  }

  unit = match tokens.text(count.next) {
    "minute" | "minutes" | "min" | "mins" => minute
    "hour" | "hours" | "hr" | "hrs" | "h" => hour
    else => return none
  }

  Found { value: count.value * unit, next: count.next + 1 }
}
