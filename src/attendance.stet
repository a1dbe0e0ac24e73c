// Says whether a member would be at work.
import ./calendar { day }
import ./hours
import ./member { Member }
import ./spans { Span }
import ./wall { wall_at }

pub type Attendance = at_work | partly_off | off

// Whether the member's clock is within one of their shifts.
pub spec fn works_at(member: Member, instant: Moment) -> Bool {
  any shift in member.hours.shifts { hours.covers(shift, local_seconds(member, instant)) }
}

spec fn local_seconds(member: Member, instant: Moment) -> Int {
  instant.seconds() + member.zone.value.offset_at(instant).seconds
}

pub spec fn works_throughout(member: Member, span: Span) -> Bool {
  every instant: Moment {
    if is_within(instant, span) { works_at(member, instant) }
  }
}

pub spec fn is_off_throughout(member: Member, span: Span) -> Bool {
  every instant: Moment {
    if is_within(instant, span) { not works_at(member, instant) }
  }
}

// A span includes its start but not its end, so a call may end just as the working day does.
spec fn is_within(instant: Moment, span: Span) -> Bool {
  instant == span.start or span.start < instant < span.end
}

pub fn is_at_work(member: Member, instant: Moment) -> Bool {
  claim result == works_at(member, instant)

  shown = wall_at(member.zone.value, instant)
  member.hours.includes(shown.weekday(), shown.second)
}

pub fn attendance(member: Member, span: Span) -> Attendance {
  claim (result is :at_work) == works_throughout(member, span)
  claim (result is :off) == is_off_throughout(member, span)

  starts_at_work = is_at_work(member, span.start)
  var at = next_edge(member, span.start)
  while at < span.end {
    invariant span.start < at and is_steady(member, span.start, at)

    if is_at_work(member, at) != starts_at_work { return :partly_off }
    at = next_edge(member, at)
  }

  if starts_at_work { :at_work } else { :off }
}

// Whether the member neither starts nor stops work from `start` up to `end`.
spec fn is_steady(member: Member, start: Moment, end: Moment) -> Bool {
  every instant: Moment {
    if start <= instant < end { works_at(member, instant) == works_at(member, start) }
  }
}

// Returns the next instant at which a shift starts or ends, or the member's clock changes.
fn next_edge(member: Member, after: Moment) -> Moment {
  claim after < result and is_steady(member, after, result)

  shown = wall_at(member.zone.value, after)
  wait = member.hours.seconds_to_next_edge(shown.weekday(), shown.second)
  edge = Moment.from_seconds(after.seconds() + wait)
  next = min(edge, member.zone.value.next_change(after) else edge)

  spec local = local_seconds(member, after)
  prove shown.weekday() == hours.weekday_at(local) and shown.second == local.floor_mod(day)
  prove every instant: Moment {
    if after <= instant < next { works_at(member, instant) == works_at(member, after) }
  } by {
    prove local <= local_seconds(member, instant) < local + wait
    prove every shift in member.hours.shifts {
      hours.covers(shift, local_seconds(member, instant)) == hours.covers(shift, local)
    } by {
      hours.is_steady_until_edge(shift, local, local_seconds(member, instant))
    }
  }

  next
}
