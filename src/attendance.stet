// Says whether a member would be at work.
import zone { OffsetSeconds }
import ./calendar { day, week }
import ./hours
import ./member { Member }
import ./spans { Span }
import ./wall { wall_at }

pub type Attendance = at_work | partly_off | off

// Whether the member's clock is within one of their shifts.
pub spec fn works_at(member: Member, instant: Moment) -> Bool {
  any shift in member.profile.hours.shifts { hours.covers(shift, local_seconds(member, instant)) }
}

pub spec fn local_seconds(member: Member, instant: Moment) -> Int {
  instant.seconds() + member.zone.value.offset_at(instant).seconds
}

pub spec fn works_throughout(member: Member, span: Span) -> Bool {
  every instant: Moment {
    if is_within(instant, span) { works_at(member, instant) }
  }
}

pub spec fn is_off_throughout(member: Member, span: Span) -> Bool {
  every instant: Moment {
    if is_within(instant, span) { not works_at(member, instant) }
  }
}

// A span includes its start but not its end, so a call may end just as the working day does.
spec fn is_within(instant: Moment, span: Span) -> Bool {
  instant == span.start or span.start < instant < span.end
}

pub spec fn Attendance.describes(self, member: Member, span: Span) -> Bool {
  (self is :at_work) == works_throughout(member, span)
    and (self is :off) == is_off_throughout(member, span)
}

pub fn is_at_work(member: Member, instant: Moment) -> Bool {
  claim result == works_at(member, instant)

  shown = wall_at(member.zone.value, instant)
  member.profile.hours.includes(shown.weekday(), shown.second)
}

pub fn attendance(member: Member, span: Span) -> Attendance {
  claim result.describes(member, span)

  starts_at_work = is_at_work(member, span.start)
  var at = next_edge(member, span.start)
  while at < span.end {
    invariant span.start < at and is_steady(member, span.start, at)

    if is_at_work(member, at) != starts_at_work { return :partly_off }
    at = next_edge(member, at)
  }

  if starts_at_work { :at_work } else { :off }
}

// Returns the first instant at which the member is at work, from this one on.
pub fn next_at_work(member: Member, from: Moment) -> Moment {
  require not member.profile.hours.shifts.is_empty()
  claim from <= result and works_at(member, result)
  claim every instant: Moment {
    if from <= instant < result { not works_at(member, instant) }
  }

  var at = from
  while not is_at_work(member, at) { at = next_edge(member, at) }

  at
}

// Whether the member neither starts nor stops work from `start` up to `end`.
spec fn is_steady(member: Member, start: Moment, end: Moment) -> Bool {
  every instant: Moment {
    if start <= instant < end { works_at(member, instant) == works_at(member, start) }
  }
}

// Returns the next instant at which a shift starts or ends, or the member's clock changes.
fn next_edge(member: Member, after: Moment) -> Moment {
  claim after < result and is_steady(member, after, result)

  shown = wall_at(member.zone.value, after)
  wait = member.profile.hours.seconds_to_next_edge(shown.weekday(), shown.second)
  edge = Moment.from_seconds(after.seconds() + wait)
  next = min(edge, member.zone.value.next_change(after) else edge)

  // Until then the clock runs evenly, and so reaches the edge of no shift.
  spec local = local_seconds(member, after)
  prove every instant: Moment {
    if after <= instant < next { works_at(member, instant) == works_at(member, after) }
  } by {
    prove every shift in member.profile.hours.shifts {
      hours.covers(shift, local_seconds(member, instant)) == hours.covers(shift, local)
    } by {
      hours.is_steady_until_edge(shift, local, local_seconds(member, instant))
    }
  }

  next
}

// Working hours repeat each week, so the first span at each place in the week speaks for the rest.
pub fn attendances(member: Member, spans: [Span]) -> List<Attendance> {
  claim result.size == spans.size and every i, span in spans { result[i].describes(member, span) }

  var found = List<Attendance>(), firsts = Map<PlaceInWeek, Size>(), season: Season? = none
  for at, span in spans {
    invariant found.size == at and every i in 0..at { found[i].describes(member, spans[i]) }
    invariant every place, i in firsts { i < at and place.is_of(member, spans[i]) }
    invariant if season is some(latest) { latest.is_of(member) }

    current = if season is some(latest) and latest.has(span.start) {
      latest
    } else {
      season_from(member, span.start)
    }

    season = current
    place = place_in_week(span, current)
    if place is some(known) and firsts.get(known) is some(first) {
      proof weeks_are_alike(member, known, spans[first], span)
      proof weeks_are_alike(member, known, span, spans[first])
      found.push(found[first])
    } else {
      found.push(attendance(member, span))
      if place is some(new) { firsts[new] = at }
    }
  }

  found
}

const second_micros = 1_000_000

// When a span starts in the week on a member's clock, and how long it lasts, in microseconds.
data PlaceInWeek { start: Int, length: Int }

// A span in which the member's clock changes has none, since it takes in other hours than usual.
fn place_in_week(span: Span, season: Season) -> PlaceInWeek? {
  if season.end is some(change) and change < span.end { return none }

  local = span.start.micros() + second_micros * season.offset
  PlaceInWeek {
    start: local.floor_mod(week * second_micros),
    length: span.end.micros() - span.start.micros(),
  }
}

// A time in which a clock doesn't change. Looking that up for each span would be slow.
data Season { start: Moment, end: Moment?, offset: OffsetSeconds }

fn season_from(member: Member, start: Moment) -> Season {
  claim result.has(start) and result.is_of(member)

  zone = member.zone.value
  Season { start, end: zone.next_change(start), offset: zone.offset_at(start).seconds }
}

fn Season.has(self, instant: Moment) -> Bool {
  @start <= instant and if @end is some(change) { instant < change } else { true }
}

spec fn Season.is_of(self, member: Member) -> Bool {
  every instant: Moment {
    if @has(instant) { member.zone.value.offset_at(instant).seconds == @offset }
  }
}

spec fn PlaceInWeek.is_of(self, member: Member, span: Span) -> Bool {
  offset = member.zone.value.offset_at(span.start).seconds
  @start == (span.start.micros() + second_micros * offset).floor_mod(week * second_micros)
    and @length == span.end.micros() - span.start.micros()
    and every instant: Moment {
      if is_within(instant, span) { member.zone.value.offset_at(instant).seconds == offset }
    }
}

proof fn weeks_are_alike(member: Member, place: PlaceInWeek, known: Span, other: Span) {
  require place.is_of(member, known), place.is_of(member, other)
  claim if works_throughout(member, known) { works_throughout(member, other) }
  claim if is_off_throughout(member, known) { is_off_throughout(member, other) }

  // Each instant of one span has a twin in the other, at the same time of the week.
  prove every instant: Moment {
    if is_within(instant, other) {
      is_within(known.start + (instant - other.start), known)
        and works_at(member, instant) == works_at(member, known.start + (instant - other.start))
    }
  } by {
    spec twin = known.start + (instant - other.start)
    prove is_within(twin, known)
    prove (local_seconds(member, instant) - local_seconds(member, twin)).floor_mod(week) == 0
  }
}
