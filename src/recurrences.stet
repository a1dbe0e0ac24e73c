// Reads the days of something that repeats each week, such as "every Monday" or "on weekdays".
import ./calendar { Weekday }
import ./day_words { read_day }
import ./hours { WorkWeek }
import ./limits { WrittenLimit }
import ./range_words { after_range_word, is_range_word }
import ./slots { DayPart, words_after_times }
import ./tokens { Found, Tokens, max_list_size }

pub type Recurrence = on(List<Weekday>) | working_days

// `choices` has everything that the words could mean. `bounds` has any start and end that come
// between these days and their time.
pub data SaidRecurrence {
  choices: List<Recurrence>,
  part: DayPart? = none,
  bounds: List<WrittenLimit> = [],
}

pub fn SaidRecurrence.has_several_days(self) -> Bool { @choices is not [:on([_])] }

// Lists the days from Monday on. The working days are those of the sender.
pub fn Recurrence.weekdays(self, sender_hours: WorkWeek) -> List<Weekday> {
  claim every weekday: Weekday { result.has(weekday) == @names(weekday, sender_hours) }

  Weekday.all.filter(weekday => @names(weekday, sender_hours))
}

pub fn Recurrence.names(self, weekday: Weekday, sender_hours: WorkWeek) -> Bool {
  match self {
    :on(weekdays) => weekdays.has(weekday)
    :working_days => sender_hours.shifts.any(shift => shift.weekday == weekday)
  }
}

// What a repeat word says about how often. Only the first two can be followed through the year.
pub type Frequency = daily | weekly | other

pub fn read_repeat_word(tokens: Tokens, at: Int) -> Frequency? {
  match tokens.text(at) {
    "weekly" if tokens.after(at - 2, ["bi -"]) is not none or tokens.text(at - 1) == "bi" => :other
    "daily" => :daily
    "weekly" | "recurring" => :weekly
    "biweekly" | "fortnightly" | "monthly" | "quarterly" => :other
    else => none
  }
}

// Whether the words here say that something misses some weeks, as "monthly" and "every other week"
// do.
pub fn misses_weeks(tokens: Tokens, at: Int) -> Bool {
  is_counted = tokens.text(at) == "every"
    and (tokens.text(at + 1) is "other" | "second" | "third" or tokens.count(at + 1) is not none)
    and tokens.text(at + 2) is "week" | "weeks"
  is_counted
    or read_repeat_word(tokens, at) is some(:other)
    or tokens.after(at, ["alternate weeks", "once a month", "twice a month"]) is not none
}

pub fn read_recurrence(tokens: Tokens, at: Int) -> Found<SaidRecurrence>? {
  if read_repeat_word(tokens, at) is some(:other) { return none }  // as in "bi-weekly on Monday"
  days_at = tokens.skip(at, ["every week on", "weekly on", "every", "each"])
  has_every = days_at > at
  if has_every and DayPart.from_name(tokens.text(days_at)) is some(part) {
    return Found { value: SaidRecurrence { choices: [every_day()], part }, next: days_at + 1 }
  }

  Found { value: choices, next } = try read_choices(tokens, days_at, has_every)
  part: DayPart? = DayPart.from_name(tokens.text(next).trim_suffix("s"))
  Found {
    value: SaidRecurrence { choices, part },
    next: if part is none { next } else { next + 1 },
  }
}

// Returns the position after an "every week" that has no days of its own.
pub fn read_every_week(tokens: Tokens, at: Int) -> Int? {
  next = try tokens.after(at, ["every week", "each week"])
  has_days = read_recurrence(tokens, at) is not none
    or read_weekdays(tokens, tokens.skip(next, ["on"])) is not none
  if has_days { none } else { next }
}

pub fn every_day() -> Recurrence { :on(Weekday.monday.through(:sunday)) }

fn read_choices(tokens: Tokens, at: Int, has_every: Bool) -> Found<List<Recurrence>>? {
  if tokens.text(at) == "daily" or (has_every and tokens.text(at) == "day") {
    return Found { value: [every_day()], next: at + 1 }
  }

  // In Israel, a weekday may or may not include Sunday.
  if tokens.text(at) == "weekdays" or (has_every and tokens.text(at) == "weekday") {
    return Found { value: [:working_days, :on(Weekday.monday.through(:friday))], next: at + 1 }
  }

  working = tokens.after(at, ["workdays", "working days", "business days"])
    else (if has_every {
      tokens.after(at, ["workday", "work day", "working day", "business day"])
    } else {
      none
    })

  if working is some(next) { return Found { value: [:working_days], next } }

  Found { value: weekdays, next } = try read_weekdays(tokens, at)
  is_plural = calendar.parse_weekday(tokens.text(at)) is none
  is_range = next > at + 1 and is_range_word(tokens, at + 1, :schedule)
  if not (has_every or is_plural or is_range) { return none }

  // "Mondays or Fridays" has a reading for each.
  var choices: List<Recurrence> = [:on(weekdays)], end = next
  while choices.size < max_list_size and tokens.after(end, [", or", "or"]) is some(other_at) {
    other = read_weekdays(tokens, tokens.skip(other_at, words_before_weekdays)) else break
    choices.push(:on(other.value))
    end = other.next
  }

  Found { value: choices, next: end }
}

const words_before_weekdays: [Str; 3] = ["on", "every", "each"]

// Reads "Mondays", "Monday, Tuesday and Friday" or "Sun-Thu", and lists each day once.
fn read_weekdays(tokens: Tokens, at: Int) -> Found<List<Weekday>>? {
  var last = try parse_weekday_or_plural(tokens.text(at))
  var weekdays: List<Weekday> = [last], next = at + 1
  for _ in 1..max_list_size {
    joiner_at = skip_full_stop(tokens, next)
    range_end_at = after_range_word(tokens, joiner_at, :days)
    name_at = (range_end_at else after_list_joiner(tokens, joiner_at)) else break
    weekday = parse_weekday_or_plural(tokens.text(name_at)) else break
    if is_last_date(tokens, at, name_at) { break }
    first = if range_end_at is none { weekday } else { last }
    for named in first.through(weekday) { weekdays.push_unique(named) }
    last = weekday
    next = name_at + 1
  }

  Found { value: weekdays, next }
}

// Whether the weekday at `name_at` is like the last of "every Monday through Monday, Feb 22".
fn is_last_date(tokens: Tokens, first_at: Int, name_at: Int) -> Bool {
  repeats = tokens.text(first_at - 1) is "every" | "each"
    or calendar.parse_weekday(tokens.text(first_at)) is none
  repeats
    and is_range_word(tokens, name_at - 1, :end_on_weekday)
    and read_day(tokens, name_at)?.value.choices is some([:date(said), ..])
    and said.month is not none
}

fn after_list_joiner(tokens: Tokens, at: Int) -> Int? {
  next = tokens.after(at, [", and", "and", "&", "+"]) else return tokens.after(at, ["/", ","])
  name_at = tokens.skip(next, words_before_weekdays)

  // In "every Monday and on Friday I'm off", a new clause starts.
  is_clause = tokens.text(next) == "on"
    and calendar.parse_weekday(tokens.text(name_at)) is not none
    and tokens.is_word(name_at + 1)
    and not words_after_times.has(tokens.text(name_at + 1))
    and tokens.text(name_at + 1) != "from"
  if is_clause { none } else { name_at }
}

// Returns the position after the full stop of "Fri.", if that's what is here.
pub fn skip_full_stop(tokens: Tokens, at: Int) -> Int {
  name = tokens.text(at - 1)
  is_short = calendar.parse_weekday(name) is some(weekday) and name != weekday.name
  if is_short { tokens.skip(at, ["."]) } else { at }
}

pub fn parse_weekday_or_plural(word: Str) -> Weekday? {
  calendar.parse_weekday(word) else Weekday.from_name(word.trim_suffix("s"))
}
