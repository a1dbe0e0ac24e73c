// Puts a reading into words for one member.
import time { Date }
import ./attendance { Attendance, attendance, is_off_throughout, local_seconds, works_throughout }
import ./calendar { Weekday, date_text, day, time_text }
import ./meaning { Doubt, Reading }
import ./member { Member }
import ./schedules { Extent }
import ./series { Series, Variation, series_for }
import ./spans { Span }
import ./wall { Stamp, shows, stamp, wall_at }

// A reading on one member's clock. `note` is for that member, and the rest is for the sender.
pub data View { time: Text, note: Text, absences: List<Text> = [], shifts: List<Text> = [] }

// Whether the member would be off work. For a whole day, or a part of one, that means all of it.
pub spec fn is_absent(member: Member, reading: Reading) -> Bool {
  match reading {
    :once(span) => not works_throughout(member, span)
    :whole_day(span) | :part_of_day(span) => is_off_throughout(member, span)
    :recurring(occurrences, _) => any span in occurrences { not works_throughout(member, span) }
  }
}

// Whether the member's clock shows different times at the start of two occurrences.
pub spec fn is_shifted(member: Member, reading: Reading) -> Bool {
  reading is :recurring(occurrences, _) and any span in occurrences {
    (local_seconds(member, span.start) - local_seconds(member, occurrences[0].start)).floor_mod(day)
      != 0
  }
}

pub spec fn View.warns_of(self, reading: Reading, member: Member) -> Bool {
  @absences.is_empty() != is_absent(member, reading)
    and if is_shifted(member, reading) { not @shifts.is_empty() }
}

pub fn view(reading: Reading, member: Member) -> View {
  claim result.warns_of(reading, member)

  // A note starts with what the member's own clock shows at the reading's instant.
  claim if reading is :once(span) {
    result.note.starts_with(wall_at(member.zone.value, span.start).describe())
  }

  match reading {
    :once(span) => single_view(span_text(span, member), attendance(member, span))
    :whole_day(span) => untimed_view("the day from {span_text(span, member)}", span, member)
    :part_of_day(span) => {
      LocalSpan { start, end } = local_span(span, member)
      untimed_view("some time from {start.describe()} to {end.describe()}", span, member)
    }
    :recurring(occurrences, Extent { gaps, has_start }) => {
      zone = member.zone.value
      series_view(
        series_for(member, occurrences),
        gaps.map(gap => (wall_at(zone, gap.first).date, wall_at(zone, gap.last).date)),
        gaps.map(gap => occurrences.partition_point(span => span.start < gap.first)),
        has_start,
      )
    }
  }
}

fn untimed_view(time: Text, span: Span, member: Member) -> View {
  single_view(time, if attendance(member, span) is :off { :off } else { :at_work })
}

fn single_view(time: Text, status: Attendance) -> View {
  if status is :at_work { return View { time, note: time } }
  View {
    time,
    note: "{time}, {degree(status)}outside your hours",
    absences: ["{degree(status)}off work: {time}"],
  }
}

fn degree(status: Attendance) -> Str {
  if status is :partly_off { "partly " } else { "" }
}

// `missing` has the dates of each gap, and `cuts` has how many occurrences come before it.
fn series_view(series: Series, missing: [(Date, Date)], cuts: [Int], has_start: Bool) -> View {
  claim result.shifts.size == series.shifts.size
  claim result.absences.is_empty()
    == (is_never_off(series.usual) and every shift in series.shifts { is_never_off(shift) })

  usual = weekly_text(series.usual)
  var seen = View { time: "every {usual}", note: "every {usual}{hours_remark(series.usual)}" }
  seen.absences = absences(series.usual, _ => if series.shifts.is_empty() {
    "every week"
  } else {
    "in the usual weeks"
  })

  for shift in series.shifts {
    seen.note.add(", but {weekly_text(shift)}{hours_remark(shift)} {dates_text(shift.dates)}")

    // Advice doesn't say what's missing, so its dates mustn't span a gap.
    dates = if cuts.is_empty() { shift.dates } else { series.dates_cut_at(shift, cuts) }
    seen.absences.append(
      absences(shift, weekdays => dates_text(series.stretches_on(weekdays, shift, dates)))
    )
    seen.shifts.push("{weekly_text(shift)} instead of {usual} {dates_text(dates)}")
  }

  if not missing.is_empty() { seen.note.add(", not {dates_text(missing)}") }
  from = if has_start { " from {date_text(series.first_date())}" } else { "" }
  seen.note.add(", checked{from} to {date_text(series.last_date())}")
  seen
}

spec fn is_never_off(variation: Variation) -> Bool {
  every pair in variation.days { pair.1 is :at_work }
}

// Writes "Mon/Wed 09:00-10:00".
fn weekly_text(variation: Variation) -> Text {
  "{weekdays_text(variation.days.map(((weekday, _)) => weekday))} {clock_text(variation)}"
}

fn clock_text(variation: Variation) -> Text {
  time = variation.time
  end = if time.end == time.start { "" } else { "-{time_text(time.end)}" }
  "{time_text(time.start)}{end}{time.pass.remark}"
}

fn weekdays_text(weekdays: [Weekday]) -> Text {
  Weekday.sunday.through(:saturday)
    .filter(weekday => weekdays.has(weekday))
    .map(weekday => weekday.short)
    .join("/")
}

fn dates_text(stretches: [(Date, Date)]) -> Text {
  stretches
    .map(((first, last)) => {
      if first == last {
        "on {date_text(first)}"
      } else {
        "from {date_text(first)} to {date_text(last)}"
      }
    })
    .join(" and ")
}

// Weekdays on which the member is off or partly off, either each time or only in some weeks.
data DaysOff { status: Attendance, is_each_time: Bool, weekdays: List<Weekday> }

fn days_off(variation: Variation) -> List<DaysOff> {
  claim result.is_empty() == is_never_off(variation)

  var found = List<DaysOff>()
  for (weekday, status) in variation.days {
    if status is :at_work { continue }
    is_each_time = variation.days.count(((other, _)) => other == weekday) == 1
    if found.find_where(off => off.status == status and off.is_each_time == is_each_time)
        is some(i) {
      found[i].weekdays.push(weekday)
    } else {
      found.push(DaysOff { status, is_each_time, weekdays: [weekday] })
    }
  }

  found.sorted_by(off => (off.status is :partly_off, not off.is_each_time))
}

const in_some_weeks = "in some weeks"

fn hours_remark(variation: Variation) -> Text {
  days_off(variation)
    .map(off => {
      is_every_day = variation.days.all(((weekday, _)) => off.weekdays.has(weekday))
      which = if is_every_day { "" } else { " on {weekdays_text(off.weekdays)}" }
      when = if off.is_each_time { "" } else { " {in_some_weeks}" }
      " ({degree(off.status)}outside your hours{which}{when})"
    })
    .join("")
}

// `dates_for` words the dates of an absence that's on these weekdays.
fn absences(variation: Variation, dates_for: fn([Weekday]) -> Text) -> List<Text> {
  claim result.is_empty() == is_never_off(variation)

  days_off(variation).map(off => {
    when = if off.is_each_time { dates_for(off.weekdays) } else { in_some_weeks }
    "{degree(off.status)}off work: {weekdays_text(off.weekdays)} {clock_text(variation)} {when}"
  })
}

pub data LocalSpan { start: Stamp, end: Stamp }

pub fn local_span(span: Span, member: Member) -> LocalSpan {
  // Whoever the member is, their clock shows these times at the span's own instants.
  claim shows(member.zone.value, span.start, result.start.wall)
  claim shows(member.zone.value, span.end, result.end.wall)

  LocalSpan { start: stamp(member.zone.value, span.start), end: stamp(member.zone.value, span.end) }
}

fn span_text(span: Span, member: Member) -> Text {
  LocalSpan { start, end } = local_span(span, member)
  if span.start == span.end { return start.describe() }

  is_one_stretch = start.wall.date == end.wall.date
    and start.abbreviation == end.abbreviation
    and start.pass == end.pass
  if not is_one_stretch { return "{start.describe()} to {end.describe()}" }
  "{start.wall.describe()}-{time_text(end.wall.second)} {end.abbreviation}{end.pass.remark}"
}

pub fn doubts_text(doubts: [Doubt]) -> Text { doubts.map(doubt => doubt_text(doubt)).join(", ") }

fn doubt_text(doubt: Doubt) -> Text {
  match doubt {
    :range_or_rescheduled => "range or move?"
    :once_or_repeating => "once or repeating?"
    :am_or_pm => "am or pm?"
    :which_day => "which day?"
    :which_time => "which time?"
    :which_clock => "whose clock?"
    :no_such_date => "no such date"
    :skipped(shown) => "the clocks skip {shown.describe()}"
    :repeated(shown) => "the clocks repeat {shown.describe()}"
  }
}
