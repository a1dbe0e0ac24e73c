// Reads the start and the end of a recurring time, as in "from March 1 until April 26".
import ./calendar
import ./day_words { SaidDay, is_month_likely_verb, parse_month, read_day }
import ./exceptions { read_exception_beside }
import ./gaps { after_bare_day }
import ./limits { SaidLimit, WrittenLimit }
import ./phrases { read_phrase, starts_with_time }
import ./range_words { after_range_word, is_range_word }
import ./recurrences { read_recurrence }
import ./slots { words_after_times }
import ./surroundings { ends_length, is_modified_from_after }
import ./tokens { Found, Tokens, max_list_size }

const start_words: [Str; 7] = [
  "starting on", "starting from", "starting", "beginning on", "beginning from", "beginning", "from",
]

// Reads the starts and ends that stand together here, which may be none, and skips any dates that
// are left out among them.
pub fn read_bounds(tokens: Tokens, start: Int) -> Found<List<WrittenLimit>> {
  read_own_bounds(tokens, start, _ => false)
}

// The same after a whole recurring time, where a start may be that of the next one.
pub fn read_bounds_after(tokens: Tokens, start: Int) -> Found<List<WrittenLimit>> {
  read_own_bounds(tokens, start, at => {
    read_phrase(tokens, phrase_start(tokens, at))?.value is some(:recurring(_, [_, ..]))
  })
}

fn read_own_bounds(
  tokens: Tokens,
  start: Int,
  starts_next_time: fn(Int) -> Bool,
) -> Found<List<WrittenLimit>> {
  var bounds = List<WrittenLimit>(), at = start, end = start
  for _ in 0..max_list_size {
    if read_exception_beside(tokens, at) is some(exception) {
      at = exception.next
      if exception.value.has_dates() { end = at }
      continue
    }

    sign_end = tokens.skip(at, [",", "(", "[", "-"])
    word_at = if bounds.is_empty() { sign_end } else { tokens.skip(sign_end, ["and"]) }
    var found = read_bound(tokens, word_at) else break
    is_start = found.value[0].limit is :start(_)

    // In "until Feb 28 and from March 1 I'm away", a new clause starts.
    if is_start and word_at > sign_end and tokens.is_word(found.next) { break }

    // A start between two recurring times is the later one's, or may be either's if it has a comma
    // on each side.
    if is_start and tokens.text(at) == "," and starts_next_time(found.next) {
      if tokens.text(found.next) != "," { break }
      found.value = found.value.map(bound => bound.unknown())
    }

    bounds.extend(found.value)
    has_bracket = any i in start..found.next { tokens.text(i) is "(" | "[" }
    at = if has_bracket { tokens.skip(found.next, [")", "]"]) } else { found.next }
    end = at
  }

  Found { value: bounds, next: end }
}

// Reads a start, and any end with it, up to where a recurring time would begin.
pub fn read_bounds_before(tokens: Tokens, at: Int) -> Found<List<WrittenLimit>>? {
  if tokens.after(at, start_words) is none { return none }
  if tokens.text(at) == "from" and ends_length(tokens, at) { return none }  // "a month from Monday"
  bounds = read_bounds(tokens, at)
  if bounds.value.is_empty() { return none }
  Found { ..bounds, next: phrase_start(tokens, bounds.next) }
}

fn phrase_start(tokens: Tokens, at: Int) -> Int {
  tokens.skip(tokens.skip(at, [",", ":", "-"]), ["on", "at"])
}

// A date, and the tokens that it was read from.
data WrittenDay { day: SaidDay, start: Int, end: Int }

fn WrittenDay.as_limit(self, limit: SaidLimit) -> WrittenLimit {
  WrittenLimit { limit, start: @start, end: @end }
}

// Reads an end, a start, or a start that runs on to its end.
fn read_bound(tokens: Tokens, at: Int) -> Found<List<WrittenLimit>>? {
  if tokens.after(at, ["from now", "starting now"]) is some(next) {
    return read_end(tokens, try after_range_word(tokens, next, :start_to_end))
  }

  if after_range_word(tokens, at, :end) is some(date_at) {
    is_run = calendar.parse_weekday(tokens.text(at - 1)) is not none  // as in "Monday until Friday"
      and read_day(tokens, date_at)?.value.bare_weekday is not none
    return if is_run { none } else { read_end(tokens, date_at) }
  }

  first = try read_bound_day(tokens, try tokens.after(at, start_words))
  last_at = after_range_word(tokens, first.end, :start_to_end)
  last = (if last_at is some(date_at) { read_bound_day(tokens, date_at) } else { none })
    else return Found { value: [first.as_limit(:start(first.day.choices))], next: first.end }

  // "From Monday to Friday" is about every week.
  if tokens.text(at) == "from"
      and first.day.bare_weekday is not none
      and last.day.bare_weekday is not none {
    return none
  }

  Found {
    value: [
      first.as_limit(:start(first.day.in_range_with(last.day))),
      last.as_limit(:end(last.day.in_range_with(first.day))),
    ],
    next: last.end,
  }
}

fn read_end(tokens: Tokens, at: Int) -> Found<List<WrittenLimit>>? {
  last = try read_bound_day(tokens, at)
  Found { value: [last.as_limit(:end(last.day.choices))], next: last.end }
}

// Its day has no choices if it isn't understood, as in "March", "March 1-29" or "March 1 next
// year".
fn read_bound_day(tokens: Tokens, start: Int) -> WrittenDay? {
  unknown = SaidDay { choices: [] }
  Found { value: day, next: end } = read_day(tokens, start)
    else return WrittenDay { day: unknown, start, end: try after_period(tokens, start) }

  if tokens.text(end) == "'" or (day.is_day_of_month_alone() and starts_noun(tokens, end)) {
    return none
  }

  // In "until Feb 28 or Friday at 9 am", the weekday begins another call.
  if tokens.text(end) == "or" and read_day(tokens, end + 1) is some(other) {
    is_call = starts_with_time(tokens, other.next) or read_recurrence(tokens, end + 1) is not none
    if other.value.is_date() or not is_call {
      return WrittenDay { day: unknown, start, end: other.next }
    }
  }

  // A number after a comma may be its time.
  if tokens.text(end) != "," and after_bare_day(tokens, end) is some(next) {
    return WrittenDay { day: unknown, start, end: next }
  }

  WrittenDay {
    day: if is_modified_from_after(tokens, start, end) { unknown } else { day },
    start,
    end,
  }
}

// Whether this is like the "floor" of "from the 3rd floor".
fn starts_noun(tokens: Tokens, at: Int) -> Bool {
  word = tokens.text(at)
  tokens.is_word(at)
    and not (words_after_times.has(word)
      or is_range_word(tokens, at, :end)
      or start_words.has(word))
    and read_recurrence(tokens, at) is none
    and read_exception_beside(tokens, at) is none
}

// Returns the position after "March", "next week" or "the end of the month".
fn after_period(tokens: Tokens, at: Int) -> Int? {
  name_at = tokens.skip(at, [
    "in", "the end of", "end of", "the start of", "the beginning of", "the middle of", "mid -",
    "mid", "early", "late",
  ])

  if parse_month(tokens.text(name_at)) is not none
      and (name_at > at or not is_month_likely_verb(tokens, at)) {
    return read_day(tokens, name_at)?.next else name_at + 1
  }

  is_pointed_at =
    tokens.text(name_at) is "next" | "this" or (name_at > at and tokens.text(name_at) == "the")
  if is_pointed_at and tokens.text(name_at + 1) is "week" | "month" | "quarter" | "year" {
    name_at + 2
  } else {
    none
  }
}
