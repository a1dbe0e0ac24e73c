// Reads ranges and lists of times, such as "3-4 pm" or "9 or 10 in the morning".
import ./calendar { day, hour }
import ./clock_words { ClockName, read_clock, read_plain_offset }
import ./other_ways { OtherWay }
import ./range_words { after_range_word }
import ./times { SaidTime, read_time }
import ./tokens { Found, Tokens, max_list_size }

// `start` is in seconds from the start of the day. `length` is 0 for a time that has no end.
pub data Period { start: Int, length: Int }

// Every period that a time or a range could mean, if its words are taken in one way. Another way
// may have more of its own, since the range of "from 9 to 30 minutes to 11" may be rescheduled
// whether or not its minutes are counted back.
pub data Timing {
  periods: List<Period>,
  may_leave_part: Bool = false,  // as "2" does in "move it on Monday morning from 10 to 2"
  other_ways: List<OtherWay<Timing>> = [],
}

// One time or range.
pub data Slot {
  timing: Timing,
  is_bare: Bool,
  clock: Found<ClockName>? = none,  // the first that's named after it, where others may follow
  may_be_on_other_clock: Bool = false,  // as "10 am" may in "10 am, 5 pm your time"
  is_between_days: Bool = false,  // as "2 pm" is in "Monday at 1 pm or 2 pm or 3 pm on Friday"
}

pub fn Slot.is_range(self) -> Bool { @timing.periods.any(period => period.length > 0) }

const near_enough = 3 * hour

// The hours in which a time may be, if it's said to be in this part of the day.
pub table DayPart | from_hour: Int | to_hour: Int {
  morning         | 0              | 13
  afternoon       | 12             | 19
  evening         | 15             | 25
  night           | 16             | 30
}

// The hours that a part of the day stands for, if no time is given.
pub table own_hours(part: DayPart) -> Period {
  :morning           => Period { start: 6 * hour, length: 6 * hour }
  :afternoon         => Period { start: 12 * hour, length: 6 * hour }
  :evening or :night => Period { start: 18 * hour, length: 6 * hour }
}

// Reads one slot, or several that are joined by "or", "and" or commas.
pub fn read_slots(tokens: Tokens, at: Int, max_count: Int = max_list_size) -> Found<List<Slot>>? {
  first = try read_slot(tokens, at)
  var slots: List<Slot> = [first.value], next = first.next, last_at = at
  while slots.size < max_count
      and after_joiner(tokens, next) is some(further_at)
      and read_further_slot(tokens, further_at) is some(further) {
    slots.push(further.value)
    last_at = further_at
    next = further.next
  }

  // With only a comma before it, the last time may be an earlier one again, on another clock.
  for i in reverse 1..slots.size {
    slots[i - 1].lead_up_to(slots[i])
    slots[i - 1].may_be_on_other_clock = tokens.text(last_at - 1) == ","
  }

  with_clock(tokens, Found { value: slots, next })
}

// If a clock is named next, it goes with all the slots.
pub fn with_clock(tokens: Tokens, slots: Found<List<Slot>>) -> Found<List<Slot>> {
  if slots.value.all(slot => slot.clock is not none) { return slots }
  clock = read_clock(tokens, slots.next) else return slots
  Found { value: slots.value.map(slot => Slot { ..slot, clock }), next: clock.next }
}

// "To" only gets here if it doesn't make a range, as in "moved from 3 pm to 2 pm".
fn after_joiner(tokens: Tokens, at: Int) -> Int? {
  if tokens.is_inside_something(at) { return none }
  tokens.after(at, [", or", ", and", ",", "or", "and", "to"])
}

fn read_further_slot(tokens: Tokens, at: Int) -> Found<Slot>? {
  found = try read_slot(tokens, at)
  if found.value.is_bare and not may_follow_bare_time(tokens, found.next) { none } else { found }
}

fn read_slot(tokens: Tokens, at: Int) -> Found<Slot>? {
  Found { value: start, next } = try read_time_of_day(tokens, at)
  is_between = tokens.text(at - 1) == "between"
  if read_range_end(tokens, next, is_between) is some(end)
      and range(start, end.value, tokens.text(next) == "to") is some(timing) {
    slot = Slot { timing, is_bare: start.is_bare and end.value.is_bare }
    return Found { value: slot, next: end.next }
  }

  var timing = without_ends(start.seconds)
  for way in start.other_ways {
    timing.other_ways.push(OtherWay { reason: way.reason, value: without_ends(way.value) })
  }

  Found { value: Slot { timing, is_bare: start.is_bare }, next }
}

fn range(start: SaidTime, end: SaidTime, has_to: Bool) -> Timing? {
  var timing = try timing_between(start.seconds, end.seconds, has_to)
  if not (start.other_ways.is_empty() and end.other_ways.is_empty()) {
    uncounted = timing_between(start.uncounted(), end.uncounted(), has_to)
      else without_ends(start.uncounted())
    timing.other_ways.push(OtherWay { reason: :uncounted, value: uncounted })
  }

  timing
}

// With "to", the end may be the new time of a call that's rescheduled. That only takes its am or pm
// from the start if it's then shortly after it, as in "10 am to 11" but not "11 am to 10".
fn timing_between(starts: [Int], ends: [Int], has_to: Bool) -> Timing? {
  periods = try periods_between(starts, ends)
  if not has_to { return Timing { periods } }

  new_time = if periods.any(period => period.length > near_enough) {
    Timing { ..without_ends(ends), may_leave_part: true }
  } else {
    ends_of(periods)
  }

  Timing { periods, other_ways: [OtherWay { reason: :rescheduled, value: new_time }] }
}

fn without_ends(starts: [Int]) -> Timing {
  Timing { periods: starts.map(start => Period { start, length: 0 }) }
}

fn ends_of(periods: [Period]) -> Timing {
  without_ends(periods.map(period => period.start + period.length))
}

fn read_range_end(tokens: Tokens, at: Int, is_between: Bool) -> Found<SaidTime>? {
  if read_plain_offset(tokens, at) is not none { return none }
  has_and = is_between and tokens.text(at) == "and"
  end_at = if has_and { at + 1 } else { try after_range_word(tokens, at, :times) }
  end = try read_time_of_day(tokens, end_at)
  if end.value.is_bare and not may_follow_bare_time(tokens, end.next) { none } else { end }
}

// Reads a time, and words such as "in the morning" after it.
fn read_time_of_day(tokens: Tokens, at: Int) -> Found<SaidTime>? {
  time = try read_time(tokens, at)
  part_at = tokens.after(time.next, ["in the", "at"]) else return time
  part = DayPart.from_name(tokens.text(part_at)) else return time
  seconds = part.places_among(time.value.seconds) else return time
  other_ways = time.value.other_ways.map(way => OtherWay {
    ..way,
    value: part.places_among(way.value) else way.value,
  })

  Found { value: SaidTime { seconds, is_bare: false, other_ways }, next: part_at + 1 }
}

// A range is as short as its words allow, so "11-1 pm" starts in the morning.
fn periods_between(starts: [Int], ends: [Int]) -> List<Period>? {
  var periods = List<Period>()
  for first in starts {
    for last in ends {
      length = (last - first).floor_mod(day)
      runs_backward = last < first and length > 16 * hour
      if length > 0 and not runs_backward { periods.push_unique(Period { start: first, length }) }
    }
  }

  shortest = try periods.map(period => period.length).min()
  periods.filter(period => period.length == shortest)
}

// In "3 or 4 pm", the first time takes its pm from the second. That's only safe if it's then
// shortly before it, unlike the 9 of "9 or 6 pm".
fn Slot.lead_up_to(edit self, following: Slot) {
  [only] = following.timing.periods else return
  @timing = @timing.shortly_before(only) else return
  @is_bare = @is_bare and following.is_bare
}

fn Timing.shortly_before(self, later: Period) -> Timing? {
  periods = @periods.filter(period => 0 < later.start - period.start <= near_enough)
  if periods.is_empty() { return none }

  other_ways = @other_ways.map(way => OtherWay {
    ..way,
    value: match way.reason {
      :uncounted => way.value.shortly_before(later) else way.value
      :rescheduled if way.value.may_leave_part => way.value  // It doesn't go by the range's start.
      :rescheduled => ends_of(periods)
    },
  })

  Timing { periods, other_ways }
}

// Keeps the periods that suit a part of the day, as in "tomorrow morning at 9".
pub fn Timing.during(self, said_part: DayPart?) -> List<Period> {
  part = said_part else return @periods
  if @may_leave_part { return @periods }
  var periods = List<Period>()
  for period in @periods {
    for start in part.places_for(period.start) { periods.push_unique(Period { ..period, start }) }
  }

  if periods.is_empty() { @periods } else { periods }
}

// A night runs on past midnight, so 1 o'clock on Friday night is on Saturday.
fn DayPart.places_for(self, second: Int) -> List<Int> {
  [second, second + day].filter(place => @from_hour * hour <= place < @to_hour * hour)
}

// Returns none if the part of the day has no place for any of them.
fn DayPart.places_among(self, seconds: [Int]) -> List<Int>? {
  var places = seconds.flat_map(second => @places_for(second)).sorted()
  places.dedup()
  if places.is_empty() { none } else { places }
}

pub const words_after_times: [Str; 27] = [
  "and", "or", "but", "so", "then", "if", "as", "at", "in", "on", "to", "for", "with", "until",
  "sharp", "please", "ok", "okay", "instead", "works", "is", "would", "today", "tomorrow",
  "tonight", "this", "next",
]

// Whether a bare number before this token may be a time, unlike those in "at 9 files" or "1,000".
pub fn may_follow_bare_time(tokens: Tokens, at: Int) -> Bool {
  if tokens.is_inside_something(at) or tokens.joins_number(at, "-") { return false }
  if read_clock(tokens, at) is not none { return true }
  word = tokens.text(at)
  not tokens.is_word(at) or words_after_times.has(word) or calendar.parse_weekday(word) is not none
}
