// Sorts the occurrences of a recurring time by what one member's clock shows at each.
import time { Date }
import ./attendance { Attendance, attendances }
import ./calendar { SecondOfDay, Weekday }
import ./member { Member }
import ./spans { Span }
import ./wall { Pass, stamp, wall_at }

// Where an occurrence falls on the clock's face.
pub data ClockTime { start: SecondOfDay, end: SecondOfDay, pass: Pass }

// All the occurrences that are at one time on the member's clock. `dates` has the first and last of
// each unbroken run of them. `days` has each weekday that they're on, with the member's attendance
// then. That can differ from week to week, if the clock changes during an occurrence.
pub data Variation {
  time: ClockTime,
  dates: List<(Date, Date)> = [],
  days: List<(Weekday, Attendance)> = [],
  count: Int = 0,
}

// The usual time is the commonest one, and the shifts are all the others.
pub data Series { usual: Variation, shifts: List<Variation>, last_date: Date }

pub fn series_for(member: Member, occurrences: [Span]) -> Series {
  require not occurrences.is_empty()

  zone = member.zone.value
  starts = occurrences.map(span => stamp(zone, span.start))
  times = List.filled_by(starts.size, i => ClockTime {
    start: starts[i].wall.second,
    end: wall_at(zone, occurrences[i].end).second,
    pass: starts[i].pass,
  })

  statuses = attendances(member, occurrences)
  var by_time = Map<ClockTime, Variation>()
  for run in runs(times) {
    edit variation = by_time.get_or_insert(times[run.first], Variation { time: times[run.first] })
    variation.dates.push((starts[run.first].wall.date, starts[run.last].wall.date))
    for i in run.first..=run.last {
      variation.count += 1
      variation.days.push_unique((starts[i].wall.weekday(), statuses[i]))
    }
  }

  var shifts = by_time.values()
  usual = shifts.remove(
    shifts.find_max_by(variation => variation.count) else panic("there's an occurrence")
  )
  Series { usual, shifts, last_date: starts[starts.size - 1].wall.date }
}

data Run { first: Size, last: Size }

// Splits the occurrences wherever their time changes.
fn runs(times: [ClockTime]) -> List<Run> {
  claim covers(result, times.size)
  claim every run in result { is_steady(times, run) }

  var found = List<Run>(), first = 0
  for at in 0..times.size {
    invariant first <= at and covers(found, first) and (at == times.size) == (first == times.size)

    if at + 1 == times.size or times[at + 1] != times[at] {
      found.push(Run { first, last: at })
      first = at + 1
    }
  }

  found
}

// Whether the runs take in the first `count` occurrences, in order and with none left out.
spec fn covers(runs: [Run], count: Int) -> Bool {
  if runs.size == 0 { return count == 0 }
  runs[0].first == 0
    and runs[runs.size - 1].last + 1 == count
    and every i in 1..runs.size { runs[i].first == runs[i - 1].last + 1 }
}

spec fn is_steady(times: [ClockTime], run: Run) -> Bool {
  run.first <= run.last < times.size
    and every i in run.first..=run.last { times[i] == times[run.first] }
}
