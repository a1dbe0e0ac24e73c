// Decides whether some words are sure to mean one stretch of time.
import time { Date }
import zone { Zone }
import ./calendar { day }
import ./slots { Period }
import ./wall { Wall, instants_at }

// A time with no end has the same `start` and `end`.
pub data Span { start: Moment, end: Moment }

// One thing that the words could mean, on one clock.
pub data Candidate { zone: Frozen<Zone>, start: Wall, end: Wall }
  where 0 < start.date.year < 9999 and 0 < end.date.year < 9999

// Whether the clocks show `wall` at `instant` and at no other time.
spec fn is_only_instant(zone: Zone, wall: Wall, instant: Moment) -> Bool {
  zone.shows(instant, wall.local_time()) and every other: Moment {
    if zone.shows(other, wall.local_time()) { other == instant }
  }
}

pub spec fn can_only_mean(candidate: Candidate, span: Span) -> Bool {
  is_only_instant(candidate.zone.value, candidate.start, span.start)
    and is_only_instant(candidate.zone.value, candidate.end, span.end)
}

// Whether this is the span that `period` is on `date`, and the clocks neither skip nor repeat it.
pub spec fn falls_on(span: Span, zone: Zone, date: Date, period: Period) -> Bool {
  start = date.day_number() * day + period.start
  is_only_then(zone, start, span.start) and is_only_then(zone, start + period.length, span.end)
}

// `local` is what the clocks show, in seconds since they showed the start of 1970.
spec fn is_only_then(zone: Zone, local: Int, instant: Moment) -> Bool {
  every other: Moment {
    (other.micros() == 1_000_000 * (local - zone.offset_at(other).seconds)) == (other == instant)
  }
}

pub fn candidate(zone: Frozen<Zone>, date: Date, period: Period) -> Candidate {
  claim every span: Span {
    can_only_mean(result, span) == falls_on(span, zone.value, date, period)
  }

  Candidate {
    zone,
    start: wall.after_midnight(date, period.start),
    end: wall.after_midnight(date, period.start + period.length),
  }
}

// Returns the span that all the candidates mean, unless they differ, or the clocks skip or repeat
// one of their times.
pub fn certain_span(candidates: [Candidate]) -> Span? {
  claim if result is some(span) {
    not candidates.is_empty() and every candidate in candidates { can_only_mean(candidate, span) }
  }

  claim every span: Span {
    if not candidates.is_empty()
        and every candidate in candidates { can_only_mean(candidate, span) } {
      result == span
    }
  }

  span = try only_span(try candidates.first())
  for candidate in candidates {
    if only_span(candidate) != span { return none }
  }

  span
}

fn only_span(candidate: Candidate) -> Span? {
  claim every span: Span { (result == span) == can_only_mean(candidate, span) }

  [start] = instants_at(candidate.zone.value, candidate.start) else return none
  [end] = instants_at(candidate.zone.value, candidate.end) else return none
  Span { start, end }
}

// Returns every span that a candidate could be.
pub fn possible_spans(candidate: Candidate) -> List<Span> {
  starts = instants_at(candidate.zone.value, candidate.start)
  if candidate.start == candidate.end { return starts.map(start => Span { start, end: start }) }

  ends = instants_at(candidate.zone.value, candidate.end)
  starts.flat_map(start => ends.filter(end => start < end).map(end => Span { start, end }))
}
