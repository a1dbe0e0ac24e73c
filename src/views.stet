// Puts a reading into words for one member.
import ./attendance { Attendance, attendance }
import ./calendar { Weekday, date_text, time_text }
import ./meaning { Doubt, Reading }
import ./member { Member }
import ./series { Series, Variation, series_for }
import ./spans { Span }
import ./wall { Stamp, shows, stamp }

// A reading on one member's clock. `note` is for that member, and the rest is for the sender.
pub data View { time: Text, note: Text, absences: List<Text> = [], shifts: List<Text> = [] }

pub fn view(reading: Reading, member: Member) -> View {
  match reading {
    :once(span) => single_view(span_text(span, member), attendance(member, span))
    :whole_day(span) => {
      // Nobody works all day, so only a day with no working time at all is worth a warning.
      is_off = attendance(member, span) is :off
      single_view("the day from {span_text(span, member)}", if is_off { :off } else { :at_work })
    }
    :recurring(occurrences) => series_view(series_for(member, occurrences))
  }
}

fn single_view(time: Text, status: Attendance) -> View {
  if status is :at_work { return View { time, note: time } }
  View {
    time,
    note: "{time}, {degree(status)}outside your hours",
    absences: ["{degree(status)}off work: {time}"],
  }
}

fn degree(status: Attendance) -> Str {
  if status is :partly_off { "partly " } else { "" }
}

fn series_view(series: Series) -> View {
  usual = weekly_text(series.usual)
  var seen = View { time: "every {usual}", note: "every {usual}{hours_remark(series.usual)}" }
  seen.absences = absences(
    series.usual,
    if series.shifts.is_empty() { "every week" } else { "in the usual weeks" },
  )
  for shift in series.shifts {
    dates = dates_text(shift)
    seen.note.add(", but {weekly_text(shift)}{hours_remark(shift)} {dates}")
    seen.absences.append(absences(shift, dates))
    seen.shifts.push("{weekly_text(shift)} instead of {usual} {dates}")
  }

  seen.note.add(", checked to {date_text(series.last_date)}")
  seen
}

// Writes "Mon/Wed 09:00-10:00".
fn weekly_text(variation: Variation) -> Text {
  "{weekdays_text(variation.weekdays.keys())} {clock_text(variation)}"
}

fn clock_text(variation: Variation) -> Text {
  time = variation.time
  end = if time.end == time.start { "" } else { "-{time_text(time.end)}" }
  "{time_text(time.start)}{end}{time.pass.remark}"
}

fn weekdays_text(weekdays: [Weekday]) -> Text {
  Weekday.sunday.through(:saturday)
    .filter(weekday => weekdays.has(weekday))
    .map(weekday => weekday.short)
    .join("/")
}

fn dates_text(variation: Variation) -> Text {
  variation.dates
    .map(((first, last)) => {
      if first == last {
        "on {date_text(first)}"
      } else {
        "from {date_text(first)} to {date_text(last)}"
      }
    })
    .join(" and ")
}

// Lists the weekdays on which the member is off, and then those on which they're partly off.
fn days_off(variation: Variation) -> List<(Attendance, List<Weekday>)> {
  [Attendance.off, :partly_off]
    .map(
      status => (
        status,
        variation.weekdays.keys().filter(weekday => variation.weekdays.get(weekday) == status),
      )
    )
    .filter(((_, weekdays)) => not weekdays.is_empty())
}

fn hours_remark(variation: Variation) -> Text {
  days_off(variation)
    .map(((status, weekdays)) => {
      which = if weekdays.size == variation.weekdays.size {
        ""
      } else {
        " on {weekdays_text(weekdays)}"
      }

      " ({degree(status)}outside your hours{which})"
    })
    .join("")
}

fn absences(variation: Variation, when: Str) -> List<Text> {
  days_off(variation).map(((status, weekdays)) => {
    "{degree(status)}off work: {weekdays_text(weekdays)} {clock_text(variation)} {when}"
  })
}

pub data LocalSpan { start: Stamp, end: Stamp }

pub fn local_span(span: Span, member: Member) -> LocalSpan {
  // Whoever the member is, their clock shows these times at the span's own instants.
  claim shows(member.zone.value, span.start, result.start.wall)
  claim shows(member.zone.value, span.end, result.end.wall)

  LocalSpan { start: stamp(member.zone.value, span.start), end: stamp(member.zone.value, span.end) }
}

fn span_text(span: Span, member: Member) -> Text {
  LocalSpan { start, end } = local_span(span, member)
  if span.start == span.end { return start.describe() }

  is_one_stretch = start.wall.date == end.wall.date
    and start.abbreviation == end.abbreviation
    and start.pass == end.pass
  if not is_one_stretch { return "{start.describe()} to {end.describe()}" }
  "{start.wall.describe()}-{time_text(end.wall.second)} {end.abbreviation}{end.pass.remark}"
}

pub fn doubts_text(doubts: [Doubt]) -> Text { doubts.map(doubt => doubt_text(doubt)).join(", ") }

fn doubt_text(doubt: Doubt) -> Text {
  match doubt {
    :once_or_repeating => "once or repeating?"
    :am_or_pm => "am or pm?"
    :which_day => "which day?"
    :which_clock => "whose clock?"
    :no_such_date => "no such date"
    :skipped(shown) => "the clocks skip {shown.describe()}"
    :repeated(shown) => "the clocks repeat {shown.describe()}"
  }
}
