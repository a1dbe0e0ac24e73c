// Follows every way to take the words of a recurring time.
import ./calendar { Weekday, day }
import ./clocks { NamedClock }
import ./hours { WorkWeek }
import ./limits { Limit }
import ./meaning { Doubt, Reading, clock_changes }
import ./recurrences { Recurrence }
import ./schedules { Schedule }
import ./slots { Period }

// The time could be on any of the sets of weekdays in `weeks`, in any of the periods, and on any of
// the clocks.
pub data Pattern {
  weeks: List<List<Weekday>>,
  limits: List<Limit>,
  periods: List<Period>,
  clocks: List<NamedClock>,
  now: Moment,
}

fn Pattern.schedule(self, week: [Weekday], period: Period, clock: NamedClock) -> Schedule {
  Schedule { weekdays: week, limits: @limits, period, zone: clock.zone, now: @now }
}

// Whether the reading has just the occurrences of one of the ways to take the words.
pub spec fn Pattern.may_mean(self, reading: Reading) -> Bool {
  any week in @weeks {
    any period in @periods {
      any clock in @clocks { is_year(reading, @schedule(week, period, clock)) }
    }
  }
}

// Whether it has just those of every way, and the clocks neither skip nor repeat any.
pub spec fn Pattern.can_only_mean(self, reading: Reading) -> Bool {
  every week in @weeks {
    every period in @periods { @is_on_every_clock(reading, week, period) }
  }
}

spec fn Pattern.is_on_every_clock(self, reading: Reading, week: [Weekday], period: Period) -> Bool {
  every clock in @clocks {
    is_year(reading, @schedule(week, period, clock)) and @schedule(week, period, clock).is_clear()
  }
}

// Whether every way to take the words has a reading, unless it has no occurrence that's clear.
pub spec fn Pattern.is_listed_in(self, readings: [Reading]) -> Bool {
  every week in @weeks {
    every period in @periods { @has_every_clock(readings, week, period) }
  }
}

spec fn Pattern.has_every_clock(
  self,
  readings: [Reading],
  week: [Weekday],
  period: Period,
) -> Bool {
  every clock in @clocks {
    @schedule(week, period, clock).is_followed_by([])
      or any reading in readings { is_year(reading, @schedule(week, period, clock)) }
  }
}

spec fn is_year(reading: Reading, schedule: Schedule) -> Bool {
  reading is :recurring(sure, _) and schedule.is_followed_by(sure)
}

pub data Followed { readings: List<Reading>, doubts: List<Doubt> }

pub fn Pattern.follow(self) -> Followed {
  claim @is_listed_in(result.readings)
  claim every reading in result.readings { @may_mean(reading) }
  claim if result.doubts.is_empty() {
    every reading in result.readings { @can_only_mean(reading) }
  }

  times_of_day = Set.of(@periods.map(period => period.start.floor_mod(day)))
  var doubts = List<Doubt>(), readings = List<Reading>()
  if times_of_day.size > 1 { doubts.push(:am_or_pm) }
  if @weeks.size > 1 or times_of_day.size < @periods.size { doubts.push(:which_day) }

  for weeks_done, week in @weeks {
    for done, period in @periods {
      invariant every i in 0..weeks_done {
        every each in @periods { @has_every_clock(readings, @weeks[i], each) }
      }

      invariant every i in 0..done { @has_every_clock(readings, week, @periods[i]) }
      invariant every reading in readings { @may_mean(reading) }
      invariant if doubts.is_empty() {
        @weeks.size <= 1 and @periods.size <= 1 and every each in readings { @can_only_mean(each) }
      }

      found = @on_each_clock(week, period)
      doubts.append(found.doubts)
      readings.append(found.readings)
    }
  }

  Followed { readings, doubts }
}

fn Pattern.on_each_clock(self, week: [Weekday], period: Period) -> Followed {
  claim @has_every_clock(result.readings, week, period)
  claim every reading in result.readings {
    any clock in @clocks { is_year(reading, @schedule(week, period, clock)) }
  }

  claim if result.doubts.is_empty() {
    every reading in result.readings { @is_on_every_clock(reading, week, period) }
  }

  var doubts = List<Doubt>(), readings = List<Reading>()
  for at, clock in @clocks {
    invariant every reading in readings {
      any each in @clocks { is_year(reading, @schedule(week, period, each)) }
    }

    invariant every i in 0..at {
      any reading in readings { is_year(reading, @schedule(week, period, @clocks[i])) }
    }

    invariant if doubts.is_empty() {
      every i in 0..at { @schedule(week, period, @clocks[i]).is_clear() }
    }

    // An occurrence that the clocks skip or repeat is flagged, and left out.
    schedule = @schedule(week, period, clock)
    year = schedule.follow()
    doubts.append(year.unclear.flat_map(occurrence => clock_changes(occurrence)))
    if not readings.any(reading => reading is :recurring(known, _) and known == year.sure) {
      readings.push(:recurring(year.sure, schedule.extent()))
    }
  }

  if readings.size > 1 { doubts.push(:which_clock) }
  Followed { readings: readings.filter(reading => reading is not :recurring([], _)), doubts }
}

// Lists each set of weekdays that a recurring time could be on.
pub fn weeks_for(
  choices: [Recurrence],
  left_out: [Weekday],
  hours: WorkWeek,
) -> List<List<Weekday>> {
  claim every said in choices {
    any week in result { is_week(week, said, left_out, hours) }
  }

  claim every week in result {
    any said in choices { is_week(week, said, left_out, hours) }
  }

  var weeks = List<List<Weekday>>()
  for at, said in choices {
    invariant every i in 0..at {
      any week in weeks { is_week(week, choices[i], left_out, hours) }
    }

    weeks.push_unique(said.weekdays(hours).filter(weekday => not left_out.has(weekday)))
  }

  weeks
}

pub spec fn is_week(
  week: [Weekday],
  said: Recurrence,
  left_out: [Weekday],
  hours: WorkWeek,
) -> Bool {
  every weekday: Weekday {
    week.has(weekday) == (said.names(weekday, hours) and not left_out.has(weekday))
  }
}
