// Reads ranges and lists of times, such as "3-4 pm" or "9 or 10 in the morning".
import ./calendar { day, hour }
import ./clock_words { ClockName, read_clock, read_plain_offset }
import ./times { SaidTime, read_time }
import ./tokens { Found, Tokens, max_list_size }

// `start` is in seconds from the start of the day. `length` is 0 for a time that has no end.
pub data Period { start: Int, length: Int }

// One time or range, with every period that it could mean.
pub data Slot {
  periods: List<Period>,
  is_bare: Bool,
  clock: ClockName? = none,
  clock_end: Int? = none,         // the position after that clock, where another may be
  follows_comma: Bool = false,    // with no "and" or "or", as "5 pm" does in "10 am, 5 pm ET"
  is_between_days: Bool = false,  // as "2 pm" is in "Monday at 1 pm or 2 pm or 3 pm on Friday"
  second_time: List<Int> = [],    // what the end of a range with "to" could mean alone
  may_leave_part: Bool = false,   // as "2" does in "move it on Monday morning from 10 to 2"
  if_uncounted: Uncounted? = none,
}

// A slot's `periods` and `second_time`, if the minutes of "by 30 minutes to 4 pm" aren't counted
// back.
pub data Uncounted { periods: List<Period>, second_time: List<Int> = [] }

pub fn Slot.uncounted(self) -> Slot {
  Uncounted { periods, second_time } = @if_uncounted else return self
  Slot { ..self, periods, second_time }
}

pub fn Slot.is_range(self) -> Bool { @periods.any(period => period.length > 0) }

// Takes "10 am to 11" for a move, and returns the new time. That only takes its am or pm from the
// first if it's then shortly after it, unlike the 10 of "11 am to 10".
pub fn Slot.moved(self) -> Slot {
  if @second_time.is_empty() { return self }
  is_far = @periods.any(period => period.length > near_enough)
  starts = if is_far { @second_time } else { @periods.map(period => period.start + period.length) }
  Slot { ..self, periods: without_ends(starts), may_leave_part: is_far }
}

const near_enough = 3 * hour

// The hours in which a time may be, if it's said to be in this part of the day.
pub table DayPart | from_hour: Int | to_hour: Int {
  morning         | 0              | 13
  afternoon       | 12             | 19
  evening         | 15             | 25
  night           | 16             | 30
}

// The hours that a part of the day stands for, if no time is given.
pub table own_hours(part: DayPart) -> Period {
  :morning           => Period { start: 6 * hour, length: 6 * hour }
  :afternoon         => Period { start: 12 * hour, length: 6 * hour }
  :evening or :night => Period { start: 18 * hour, length: 6 * hour }
}

// Reads one slot, or several that are joined by "or", "and" or commas.
pub fn read_slots(tokens: Tokens, at: Int, max_count: Int = max_list_size) -> Found<List<Slot>>? {
  first = try read_slot(tokens, at)
  var slots: List<Slot> = [first.value], next = first.next
  while slots.size < max_count and read_further_slot(tokens, next) is some(further) {
    slots.push(further.value)
    next = further.next
  }

  for i in reverse 1..slots.size { slots[i - 1] = slots[i - 1].leading_up_to(slots[i]) }
  with_clock(tokens, Found { value: slots, next })
}

// If a clock is named next, it goes with all the slots.
pub fn with_clock(tokens: Tokens, slots: Found<List<Slot>>) -> Found<List<Slot>> {
  if slots.value.all(slot => slot.clock is not none) { return slots }
  clock = read_clock(tokens, slots.next) else return slots
  value = slots.value.map(slot => Slot { ..slot, clock: clock.value, clock_end: clock.next })
  Found { value, next: clock.next }
}

// "To" only gets here if it doesn't make a range, as in "moved from 3 pm to 2 pm".
fn read_further_slot(tokens: Tokens, at: Int) -> Found<Slot>? {
  if tokens.is_inside_something(at) { return none }
  start = try tokens.after(at, [", or", ", and", ",", "or", "and", "to"])
  Found { value: slot, next } = try read_slot(tokens, start)
  if slot.is_bare and not may_follow_bare_time(tokens, next) { return none }
  Found { value: Slot { ..slot, follows_comma: tokens.text(start - 1) == "," }, next }
}

fn read_slot(tokens: Tokens, at: Int) -> Found<Slot>? {
  start = try read_time_of_day(tokens, at)
  is_between = tokens.text(at - 1) == "between"
  range_end = read_range_end(tokens, start.next, is_between)
  if range_end is some(end)
      and range(start.value, end.value, tokens.text(start.next) == "to") is some(slot) {
    return Found { value: slot, next: end.next }
  }

  SaidTime { seconds, is_bare, if_uncounted } = start.value
  slot = Slot {
    periods: without_ends(seconds),
    is_bare,
    if_uncounted: if_uncounted.map(others => Uncounted { periods: without_ends(others) }),
  }

  Found { value: slot, next: start.next }
}

fn range(start: SaidTime, end: SaidTime, has_to: Bool) -> Slot? {
  var slot = Slot {
    periods: try periods_between(start.seconds, end.seconds),
    is_bare: start.is_bare and end.is_bare,
    second_time: if has_to { end.seconds } else { [] },
  }

  if start.if_uncounted is not none or end.if_uncounted is not none {
    slot.if_uncounted = Uncounted {
      periods: periods_between(start.uncounted(), end.uncounted())
        else without_ends(start.uncounted()),
      second_time: if has_to { end.uncounted() } else { [] },
    }
  }

  slot
}

fn without_ends(starts: [Int]) -> List<Period> { starts.map(start => Period { start, length: 0 }) }

fn read_range_end(tokens: Tokens, at: Int, is_between: Bool) -> Found<SaidTime>? {
  if read_plain_offset(tokens, at) is not none { return none }
  has_and = is_between and tokens.text(at) == "and"
  end_at = if has_and {
    at + 1
  } else {
    try tokens.after(at, ["-", "to", "until", "till", "til", "through"])
  }

  end = try read_time_of_day(tokens, end_at)
  if end.value.is_bare and not may_follow_bare_time(tokens, end.next) { none } else { end }
}

// Reads a time, and words such as "in the morning" after it.
fn read_time_of_day(tokens: Tokens, at: Int) -> Found<SaidTime>? {
  time = try read_time(tokens, at)
  part_at = tokens.after(time.next, ["in the", "at"]) else return time
  part = DayPart.from_name(tokens.text(part_at)) else return time
  seconds = part.places_among(time.value.seconds) else return time
  if_uncounted = time.value.if_uncounted.map(others => part.places_among(others) else others)
  Found { value: SaidTime { seconds, is_bare: false, if_uncounted }, next: part_at + 1 }
}

// A range is as short as its words allow, so "11-1 pm" starts in the morning.
fn periods_between(starts: [Int], ends: [Int]) -> List<Period>? {
  var periods = List<Period>()
  for first in starts {
    for last in ends {
      length = (last - first).floor_mod(day)
      runs_backward = last < first and length > 16 * hour
      if length > 0 and not runs_backward { periods.push_unique(Period { start: first, length }) }
    }
  }

  shortest = try periods.map(period => period.length).min()
  periods.filter(period => period.length == shortest)
}

// In "3 or 4 pm", the first time takes its pm from the second. That's only safe if it's then
// shortly before it, unlike the 9 of "9 or 6 pm".
fn Slot.leading_up_to(self, following: Slot) -> Slot {
  [only] = following.periods else return self
  Slot {
    ..self,
    periods: shortly_before(@periods, only) else return self,
    is_bare: @is_bare and following.is_bare,
    if_uncounted: @if_uncounted.map(other => Uncounted {
      ..other,
      periods: shortly_before(other.periods, only) else other.periods,
    }),
  }
}

fn shortly_before(periods: [Period], later: Period) -> List<Period>? {
  near = periods.filter(period => 0 < later.start - period.start <= near_enough)
  if near.is_empty() { none } else { near }
}

// Keeps the meanings that suit a part of the day, as in "tomorrow morning at 9".
pub fn Slot.during(self, said_part: DayPart?) -> Slot {
  part = said_part else return self
  if @may_leave_part { return self }
  var periods = List<Period>()
  for period in @periods {
    for start in part.places_for(period.start) { periods.push_unique(Period { ..period, start }) }
  }

  if periods.is_empty() { self } else { Slot { ..self, periods } }
}

// A night runs on past midnight, so 1 o'clock on Friday night is on Saturday.
fn DayPart.places_for(self, second: Int) -> List<Int> {
  [second, second + day].filter(place => @from_hour * hour <= place < @to_hour * hour)
}

// Returns none if the part of the day has no place for any of them.
fn DayPart.places_among(self, seconds: [Int]) -> List<Int>? {
  var places = seconds.flat_map(second => @places_for(second)).sorted()
  places.dedup()
  if places.is_empty() { none } else { places }
}

pub const words_after_times: [Str; 27] = [
  "and", "or", "but", "so", "then", "if", "as", "at", "in", "on", "to", "for", "with", "until",
  "sharp", "please", "ok", "okay", "instead", "works", "is", "would", "today", "tomorrow",
  "tonight", "this", "next",
]

// Whether a bare number before this token may be a time, unlike those in "at 9 files" or "1,000".
pub fn may_follow_bare_time(tokens: Tokens, at: Int) -> Bool {
  if tokens.is_inside_something(at) or tokens.joins_number(at, "-") { return false }
  if read_clock(tokens, at) is not none { return true }
  word = tokens.text(at)
  not tokens.is_word(at) or words_after_times.has(word) or calendar.parse_weekday(word) is not none
}
