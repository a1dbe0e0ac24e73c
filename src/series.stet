// Sorts the occurrences of a recurring time by what one member's clock shows at each.
import time { Date }
import ./attendance { Attendance, attendances }
import ./calendar { SecondOfDay, Weekday, day }
import ./member { Member }
import ./spans { Span }
import ./wall { Pass, Wall, pass_at, second_at, shows, wall_at }

// Where an occurrence falls on the clock's face.
pub data ClockTime { start: SecondOfDay, end: SecondOfDay, pass: Pass }

// One occurrence, as it is for the member.
pub data Occurrence { date: Date, weekday: Weekday, time: ClockTime, attendance: Attendance }

// All the occurrences that are at one time on the member's clock. `dates` has the first and last of
// each unbroken run of them. `days` has each weekday that they're on, with the member's attendance
// then. That can differ from week to week, if the clock changes during an occurrence.
pub data Variation {
  time: ClockTime,
  dates: List<(Date, Date)>,
  days: List<(Weekday, Attendance)>,
  count: Size,
}

// The usual time is the commonest one, and the shifts are all the others.
pub data Series { occurrences: List<Occurrence>, usual: Variation, shifts: List<Variation> }

pub fn Series.first_date(self) -> Date { @occurrences[0].date }

pub fn Series.last_date(self) -> Date { @occurrences[@occurrences.size - 1].date }

// Returns a variation's stretches of dates, with a break before each of the occurrences in `cuts`.
pub fn Series.dates_cut_at(self, variation: Variation, cuts: [Int]) -> List<(Date, Date)> {
  var dates = List<(Date, Date)>(), start = 0
  for end in cuts + [@occurrences.size] {
    dates.append(stretches(variation.time, @occurrences[start..end]))
    start = end
  }

  dates
}

// Keeps those of a variation's stretches in which it falls on one of the weekdays.
pub fn Series.stretches_on(
  self,
  weekdays: [Weekday],
  variation: Variation,
  all: [(Date, Date)],
) -> List<(Date, Date)> {
  on_those_days =
    @occurrences.filter(each => each.time == variation.time and weekdays.has(each.weekday))
  all.filter(((first, last)) => on_those_days.any(each => first <= each.date <= last))
}

pub fn series_for(member: Member, spans: [Span]) -> Series {
  require not spans.is_empty()
  claim result.occurrences.size == spans.size
  claim every i, span in spans { result.occurrences[i].is_of(member, span) }

  // No shift is missed, and the usual time isn't reported as one.
  claim every occurrence in result.occurrences {
    occurrence.time == result.usual.time
      or any shift in result.shifts { shift.time == occurrence.time }
  }

  claim every shift in result.shifts {
    shift.time != result.usual.time and 0 < shift.count <= result.usual.count
  }

  claim result.usual.sums_up(result.occurrences)
  claim every shift in result.shifts { shift.sums_up(result.occurrences) }

  statuses = attendances(member, spans)
  occurrences = List.filled_by(spans.size, i => occurrence(member, spans[i], statuses[i]))
  variations = variations_of(occurrences)
  usual = variations.max_by(each => each.count) else panic("there's an occurrence")
  Series { occurrences, usual, shifts: variations.filter(each => each.time != usual.time) }
}

fn occurrence(member: Member, span: Span, attendance: Attendance) -> Occurrence {
  claim if attendance.describes(member, span) { result.is_of(member, span) }

  zone = member.zone.value
  start = wall_at(zone, span.start)
  end = second_at(zone, span.end)
  time = ClockTime { start: start.second, end, pass: pass_at(zone, span.start, start) }
  Occurrence { date: start.date, weekday: start.weekday(), time, attendance }
}

fn variations_of(occurrences: [Occurrence]) -> List<Variation> {
  claim every each in occurrences {
    any found in result { found.time == each.time }
  }

  claim every found in result { found.count > 0 and found.sums_up(occurrences) }

  var variations = List<Variation>()
  for each in occurrences {
    if not variations.any(found => found.time == each.time) {
      variations.push(variation(each.time, occurrences))
    }
  }

  variations
}

fn variation(time: ClockTime, occurrences: [Occurrence]) -> Variation {
  claim result.time == time and result.sums_up(occurrences)

  var days = List<(Weekday, Attendance)>()
  for each in occurrences {
    if each.time == time { days.push_unique((each.weekday, each.attendance)) }
  }

  count = occurrences.count(each => each.time == time)
  Variation { time, dates: stretches(time, occurrences), days, count }
}

fn stretches(time: ClockTime, occurrences: [Occurrence]) -> List<(Date, Date)> {
  claim if is_in_order(occurrences) { are_dates_of(result, time, occurrences) }

  all_runs = runs(occurrences)
  var dates = List<(Date, Date)>()
  for at, run in all_runs {
    invariant if is_in_order(occurrences) {
      every stretch in dates { is_stretch(stretch, time, occurrences) }
    }

    invariant if is_in_order(occurrences) {
      every i in 0..(if at == 0 { 0 } else { all_runs[at - 1].last + 1 }) {
        if occurrences[i].time == time { is_among(occurrences[i].date, dates) }
      }
    }

    if occurrences[run.first].time == time {
      dates.push((occurrences[run.first].date, occurrences[run.last].date))
    }
  }

  dates
}

// Whether this is what the member's clock shows during `span`, and how much of it they work.
pub spec fn Occurrence.is_of(self, member: Member, span: Span) -> Bool {
  zone = member.zone.value
  shows(zone, span.start, Wall { date: @date, second: @time.start })
    and @weekday == calendar.weekday_of(@date)
    and @time.end == (span.end.seconds() + zone.offset_at(span.end).seconds).floor_mod(day)
    and @attendance.describes(member, span)
}

// Whether this tells of every occurrence that's at its time, and of no others.
pub spec fn Variation.sums_up(self, occurrences: [Occurrence]) -> Bool {
  @count == occurrences.count(each => each.time == @time)
    and @has_days_of(occurrences)
    and if is_in_order(occurrences) { are_dates_of(@dates, @time, occurrences) }
}

pub spec fn Variation.has_days_of(self, occurrences: [Occurrence]) -> Bool {
  (every each in occurrences {
    if each.time == @time { @days.has((each.weekday, each.attendance)) }
  })
    and every pair in @days {
      any each in occurrences {
        each.time == @time and pair == (each.weekday, each.attendance)
      }
    }
}

spec fn are_dates_of(dates: [(Date, Date)], time: ClockTime, occurrences: [Occurrence]) -> Bool {
  (every each in occurrences {
    if each.time == time { is_among(each.date, dates) }
  }) and every stretch in dates { is_stretch(stretch, time, occurrences) }
}

spec fn is_among(date: Date, dates: [(Date, Date)]) -> Bool {
  any stretch in dates { stretch.0 <= date <= stretch.1 }
}

// Whether it starts and ends with an occurrence at `time`, and has none at another time inside it.
spec fn is_stretch(stretch: (Date, Date), time: ClockTime, occurrences: [Occurrence]) -> Bool {
  (any each in occurrences { each.time == time and each.date == stretch.0 })
    and (any each in occurrences { each.time == time and each.date == stretch.1 })
    and every each in occurrences {
      if stretch.0 < each.date < stretch.1 { each.time == time }
    }
}

// This only fails if the member's clock goes back by a whole day.
spec fn is_in_order(occurrences: [Occurrence]) -> Bool {
  every j in 0..occurrences.size {
    every i in 0..j { occurrences[i].date <= occurrences[j].date }
  }
}

data Run { first: Size, last: Size }

// Splits the occurrences wherever their time changes.
fn runs(occurrences: [Occurrence]) -> List<Run> {
  claim covers(result, occurrences.size)
  claim every run in result { is_steady(occurrences, run) }

  size = occurrences.size
  var found = List<Run>(), first = 0
  for at in 0..size {
    invariant first <= at and covers(found, first) and (at == size) == (first == size)

    if at + 1 == size or occurrences[at + 1].time != occurrences[at].time {
      found.push(Run { first, last: at })
      first = at + 1
    }
  }

  found
}

// Whether the runs take in the first `count` occurrences, in order and with none left out.
spec fn covers(runs: [Run], count: Int) -> Bool {
  if runs.size == 0 { return count == 0 }
  runs[0].first == 0
    and runs[runs.size - 1].last + 1 == count
    and every i in 1..runs.size { runs[i].first == runs[i - 1].last + 1 }
}

spec fn is_steady(occurrences: [Occurrence], run: Run) -> Bool {
  run.first <= run.last < occurrences.size
    and every i in run.first..=run.last { occurrences[i].time == occurrences[run.first].time }
}
