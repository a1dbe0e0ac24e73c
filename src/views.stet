// Puts a reading into words for one member.
import ./attendance { Attendance, attendance }
import ./calendar
import ./meaning { Doubt, Reading }
import ./member { Member }
import ./spans { Span }
import ./wall { Stamp, shows, stamp }

// A reading on one member's clock. `note` is for that member, and the rest is for the sender.
pub data View { time: Text, note: Text, absence: Text? = none }

pub fn view(reading: Reading, member: Member) -> View {
  match reading {
    :once(span) => single_view(span_text(span, member), attendance(member, span))
    :whole_day(span) => {
      // Nobody works all day, so only a day with no working time at all is worth a warning.
      is_off = attendance(member, span) is :off
      single_view("the day from {span_text(span, member)}", if is_off { :off } else { :at_work })
    }
  }
}

fn single_view(time: Text, status: Attendance) -> View {
  match status {
    :at_work => View { time, note: time }
    :partly_off => View {
      time,
      note: "{time}, partly outside your hours",
      absence: "partly off work: {time}",
    }
    :off => View { time, note: "{time}, outside your hours", absence: "off work: {time}" }
  }
}

pub data LocalSpan { start: Stamp, end: Stamp }

pub fn local_span(span: Span, member: Member) -> LocalSpan {
  // Whoever the member is, their clock shows these times at the span's own instants.
  claim shows(member.zone.value, span.start, result.start.wall)
  claim shows(member.zone.value, span.end, result.end.wall)

  LocalSpan { start: stamp(member.zone.value, span.start), end: stamp(member.zone.value, span.end) }
}

fn span_text(span: Span, member: Member) -> Text {
  LocalSpan { start, end } = local_span(span, member)
  if span.start == span.end { return start.describe() }

  is_one_stretch = start.wall.date == end.wall.date
    and start.abbreviation == end.abbreviation
    and start.pass == end.pass
  if not is_one_stretch { return "{start.describe()} to {end.describe()}" }
  "{start.wall.describe()}-{calendar.time_text(end.wall.second)} {end.abbreviation}{end.pass.remark}"
}

pub fn doubts_text(doubts: [Doubt]) -> Text { doubts.map(doubt => doubt_text(doubt)).join(", ") }

fn doubt_text(doubt: Doubt) -> Text {
  match doubt {
    :am_or_pm => "am or pm?"
    :which_day => "which day?"
    :no_such_date => "no such date"
    :skipped(shown) => "the clocks skip {shown.describe()}"
    :repeated(shown) => "the clocks repeat {shown.describe()}"
  }
}
