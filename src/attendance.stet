// Says whether a member would be at work.
import ./calendar { Weekday, day }
import ./hours
import ./member { Member }
import ./spans { Span }
import ./wall { wall_at }

pub type Attendance = at_work | partly_off | off

pub fn is_at_work(member: Member, instant: Moment) -> Bool {
  spec local = instant.seconds() + member.zone.value.offset_at(instant).seconds
  spec weekday = Weekday.all[(local.floor_div(day) + 3).floor_mod(7)]  // 1970 began on a Thursday.
  claim result
    == any shift in member.hours.shifts { hours.is_during(shift, weekday, local.floor_mod(day)) }

  shown = wall_at(member.zone.value, instant)
  member.hours.includes(shown.weekday(), shown.second)
}

// A span includes its start but not its end, so a call may end just as the working day does.
pub fn attendance(member: Member, span: Span) -> Attendance {
  starts_at_work = is_at_work(member, span.start)
  var at = next_edge(member, span.start)
  while at < span.end {
    if is_at_work(member, at) != starts_at_work { return :partly_off }
    at = next_edge(member, at)
  }

  if starts_at_work { :at_work } else { :off }
}

// Returns the next instant at which a shift starts or ends, or the member's clock changes.
fn next_edge(member: Member, after: Moment) -> Moment {
  shown = wall_at(member.zone.value, after)
  edge = after + 1s * member.hours.seconds_to_next_edge(shown.weekday(), shown.second)
  min(edge, member.zone.value.next_change(after) else edge)
}
