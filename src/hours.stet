// A member's working week, on their own clock.
import time { TimeOfDay }
import ./calendar { SecondOfDay, Weekday, day, hour, minute, week }

pub const max_shifts = 70

// One stretch of work. It may run past midnight, and then belongs to the day on which it starts.
pub data Shift { weekday: Weekday, start: SecondOfDay, length: Int } where 0 < length <= day

pub data WorkWeek { shifts: List<Shift> }

// Reads hours such as "Sun-Thu 09:00-18:00, Fri 09:00-13:00".
pub fn parse_work_week(text: Str) -> WorkWeek? {
  var shifts = List<Shift>()
  for part in text.lower_ascii().split(',') {
    [days, times] = part.words().list() else return none
    (first_day, last_day) = days.cut('-')
    first = try calendar.parse_weekday(first_day)
    last = try calendar.parse_weekday(last_day else first_day)
    (start, length) = try parse_times(times)
    for weekday in first.through(last) { shifts.push(Shift { weekday, start, length }) }
  }

  if shifts.size <= max_shifts { WorkWeek { shifts } } else { none }
}

// Returns the start and length of "09:00-18:00". "09:00-09:00" could be all day or none of it.
fn parse_times(text: Str) -> (SecondOfDay, Int)? {
  (start_text, end_text) = text.cut('-')
  start = try parse_time(start_text)
  end: Int = if end_text == "24:00" { day } else { try parse_time(try end_text) }
  if start == end { return none }
  (start, if start < end { end - start } else { end + day - start })
}

fn parse_time(text: Str) -> SecondOfDay? {
  if text.size != "09:00".size { return none }
  parsed = try TimeOfDay.parse(text)
  parsed.hour * hour + parsed.minute * minute
}

// Whether the member is at work at this time. A shift includes its start but not its end.
pub fn WorkWeek.includes(self, weekday: Weekday, second: SecondOfDay) -> Bool {
  claim result == any shift in @shifts { is_during(shift, weekday, second) }

  @shifts.any(shift => seconds_since_start(shift, weekday, second) < shift.length)
}

// Says when in the week work starts and stops, which doesn't depend on how the shifts were written.
pub fn WorkWeek.outline(self) -> Text {
  var edges = @shifts
    .flat_map(shift => {
      start = Int(shift.weekday) * day + shift.start
      List<Int>() + [start, (start + shift.length) % week]
    })
    .sorted()
  edges.dedup()
  edges
    .filter(edge => @includes_at(edge) != @includes_at(edge - 1))
    .map(edge => "{if @includes_at(edge) { "+" } else { "-" }}{edge}")
    .join("")
}

// `second` counts from the start of a Monday.
fn WorkWeek.includes_at(self, second: Int) -> Bool {
  @includes(Weekday.all[second.floor_div(day).floor_mod(7)], second.floor_mod(day))
}

pub spec fn is_during(shift: Shift, weekday: Weekday, second: Int) -> Bool {
  end = shift.start + shift.length
  is_day_after = Int(weekday) == (Int(shift.weekday) + 1) % 7
  (weekday == shift.weekday and shift.start <= second < end)
    or (is_day_after and second + day < end)
}

// The same, when the clock shows `local` seconds since the start of 1970, which was a Thursday.
pub spec fn covers(shift: Shift, local: Int) -> Bool {
  is_during(shift, weekday_at(local), local.floor_mod(day))
}

pub spec fn weekday_at(local: Int) -> Weekday {
  Weekday.all[(local.floor_div(day) + 3).floor_mod(7)]
}

pub proof fn is_steady_until_edge(shift: Shift, local: Int, later: Int) {
  require local <= later < local + seconds_to_edge(shift, weekday_at(local), local.floor_mod(day))
  claim covers(shift, later) == covers(shift, local)

  covers_by_week(shift, local)
  covers_by_week(shift, later)
}

proof fn covers_by_week(shift: Shift, local: Int) {
  spec elapsed = seconds_since_start(shift, weekday_at(local), local.floor_mod(day))
  claim elapsed == (local + (3 - Int(shift.weekday)) * day - shift.start).floor_mod(week)
  claim covers(shift, local) == (elapsed < shift.length)
}

// Returns how long it is, on the clock's face, until a shift next starts or ends.
pub fn WorkWeek.seconds_to_next_edge(self, weekday: Weekday, second: SecondOfDay) -> Int {
  claim 0 < result <= week
  claim every shift in @shifts { result <= seconds_to_edge(shift, weekday, second) }

  var soonest = week
  for shift in @shifts {
    soonest = min(soonest, seconds_to_edge(shift, weekday, second))
  }

  soonest
}

fn seconds_to_edge(shift: Shift, weekday: Weekday, second: SecondOfDay) -> Int {
  elapsed = seconds_since_start(shift, weekday, second)
  if elapsed < shift.length { shift.length - elapsed } else { week - elapsed }
}

// Returns how long ago the shift last started.
fn seconds_since_start(shift: Shift, weekday: Weekday, second: SecondOfDay) -> Int {
  ((Int(weekday) - Int(shift.weekday)) * day + second - shift.start).floor_mod(week)
}
