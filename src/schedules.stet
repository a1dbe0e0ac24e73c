// Follows one reading of a recurring time through the coming year.
import time { Date }
import zone { Zone }
import ./calendar { Weekday, day }
import ./limits { Limit }
import ./slots { Period }
import ./spans { Candidate, Span, can_only_mean, candidate, certain_span, falls_on }
import ./wall { after_midnight, instants_at, wall_at }

// A year takes in each change of the clocks.
const days_ahead = 366

// The same period on each of the `weekdays` on one clock, from `now` on.
pub data Schedule {
  weekdays: [Weekday],
  limits: [Limit],
  period: Period,
  zone: Frozen<Zone>,
  now: Moment,
}

// Whether there's an occurrence for this date. Yesterday's night may not be over.
pub spec fn Schedule.is_due(self, date: Date) -> Bool {
  local = @now.seconds() + @zone.value.offset_at(@now).seconds
  @weekdays.has(calendar.weekday_of(date))
    and (every limit in @limits { not limit.rules_out(date) })
    and -1 <= date.day_number() - local.floor_div(day) <= 366
    and date.day_number() * day + @period.start >= local
}

// Whether each span is an occurrence, and none is missing unless the clocks skip or repeat it.
pub spec fn Schedule.is_followed_by(self, spans: [Span]) -> Bool {
  (every span in spans {
    any date: Date { @is_due(date) and falls_on(span, @zone.value, date, @period) }
  })
    and every date: Date {
      every span: Span {
        if @is_due(date) and falls_on(span, @zone.value, date, @period) { spans.has(span) }
      }
    }
}

// Whether the clocks neither skip nor repeat any occurrence.
pub spec fn Schedule.is_clear(self) -> Bool {
  every date: Date {
    if @is_due(date) {
      any span: Span { falls_on(span, @zone.value, date, @period) }
    }
  }
}

// `unclear` has the occurrences that the clocks skip or repeat, and `sure` has the others.
pub data Year { sure: List<Span>, unclear: List<Candidate> }

pub fn Schedule.follow(self) -> Year {
  claim @is_followed_by(result.sure)
  claim if result.unclear.is_empty() { @is_clear() }
  claim every occurrence in result.unclear { certain_span([occurrence]) is none }

  var sure = List<Span>(), unclear = List<Candidate>()
  dates = @due_dates()
  for at, date in dates {
    invariant every span in sure {
      any i in 0..at { falls_on(span, @zone.value, dates[i], @period) }
    }

    invariant every i in 0..at {
      every span: Span {
        if falls_on(span, @zone.value, dates[i], @period) { sure.has(span) }
      }
    }

    invariant if unclear.is_empty() {
      every i in 0..at {
        any span in sure { falls_on(span, @zone.value, dates[i], @period) }
      }
    }

    occurrence = candidate(@zone, date, @period)
    if certain_span([occurrence]) is some(span) {
      sure.push(span)
    } else {
      unclear.push(occurrence)
    }
  }

  Year { sure, unclear }
}

// When the first and the last of an unbroken run of left-out occurrences would have started.
pub data Gap { first: Moment, last: Moment }

// What a note says of the limits.
pub data Extent { gaps: List<Gap>, has_start: Bool }

pub fn Schedule.extent(self) -> Extent {
  Extent { gaps: @gaps(), has_start: @limits.any(limit => limit is :start(_)) }
}

fn Schedule.gaps(self) -> List<Gap> {
  bounds = @limits.filter(limit => limit is :start(_) | :end(_))
  if bounds.size == @limits.size { return [] }
  dates = Schedule { ..self, limits: bounds }.due_dates()
  dates.split_where(date => @allows(date)).filter_map(run => {
    starts = run.flat_map(date => instants_at(@zone.value, after_midnight(date, @period.start)))
    Gap { first: try starts.first(), last: try starts.last() }
  })
}

fn Schedule.allows(self, date: Date) -> Bool { @limits.all(limit => limit.allows(date)) }

fn Schedule.due_dates(self) -> List<Date> {
  claim every date: Date { result.has(date) == @is_due(date) }

  sent = wall_at(@zone.value, @now)
  yesterday = calendar.add_days(sent.date, -1)
  yesterday.through(calendar.add_days(sent.date, days_ahead)).filter(date => {
    @weekdays.has(calendar.weekday_of(date))
      and @allows(date)
      and (date.day_number() - sent.date.day_number()) * day + @period.start >= sent.second
  })
}
