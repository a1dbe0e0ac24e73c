// Converts between instants and what a zone's clocks show.
import time { Date, TimeOfDay }
import zone { LocalTime, Zone }
import ./calendar { SecondOfDay, Weekday, day }

// What a clock on the wall shows. It isn't an instant until it's given a zone.
pub data Wall { date: Date, second: SecondOfDay }

pub Wall is Ordered

// Whether the zone's clocks show `wall` during the second that `instant` is in.
pub spec fn shows(zone: Zone, instant: Moment, wall: Wall) -> Bool {
  instant.seconds() + zone.offset_at(instant).seconds == wall.date.day_number() * day + wall.second
}

pub fn wall_at(zone: Zone, instant: Moment) -> Wall {
  claim shows(zone, instant, result)

  seconds = instant.seconds() + zone.offset_at(instant).seconds
  Wall { date: Date.from_day_number(seconds.floor_div(day)), second: seconds.floor_mod(day) }
}

// The same, without the cost of working out the date.
pub fn second_at(zone: Zone, instant: Moment) -> SecondOfDay {
  (instant.seconds() + zone.offset_at(instant).seconds).floor_mod(day)
}

// Returns every instant at which the zone's clocks show `wall`. There are none if the clocks skip
// it, and two if they repeat it.
pub fn instants_at(zone: Zone, wall: Wall) -> List<Moment> {
  require 0 < wall.date.year < 9999
  claim every instant in result { zone.shows(instant, wall.local_time()) }
  claim result.is_empty() == every instant: Moment { not zone.shows(instant, wall.local_time()) }
  claim if result.size == 1 {
    every instant: Moment {
      if zone.shows(instant, wall.local_time()) { instant == result[0] }
    }
  }

  claim result.size <= 2 and if result.size == 2 { result[0] < result[1] }

  match zone.to_moment(wall.local_time()) {
    :unique(only) => [only]
    :ambiguous(first, second) => [first, second]
    :skipped(_, _) => []
  }
}

// Returns what the clock shows when its hands have moved `seconds` on from the start of `date`.
pub fn after_midnight(date: Date, seconds: Int) -> Wall {
  Wall { date: calendar.add_days(date, seconds.floor_div(day)), second: seconds.floor_mod(day) }
}

pub fn Wall.local_time(self) -> LocalTime {
  claim result.date == @date and result.time.ms_since_midnight() == 1000 * @second

  LocalTime { date: @date, time: TimeOfDay.from_ms_since_midnight(1000 * @second) }
}

pub fn Wall.weekday(self) -> Weekday { calendar.weekday_of(@date) }

// Writes it as Mon 11 Jan 2027 09:00.
pub fn Wall.describe(self) -> Text {
  "{@weekday().short} {calendar.date_text(@date)} {calendar.time_text(@second)}"
}

// Which of the two times this is, if the clocks go back and show it twice.
pub table Pass | remark: Str {
  only         | ""
  first        | " (before the clocks go back)"
  second       | " (after the clocks go back)"
}

// An instant as one member sees it.
pub data Stamp { wall: Wall, abbreviation: Text, pass: Pass }

pub fn stamp(zone: Zone, instant: Moment) -> Stamp {
  claim shows(zone, instant, result.wall)

  wall = wall_at(zone, instant)
  Stamp { wall, abbreviation: zone.offset_at(instant).name, pass: pass_at(zone, instant, wall) }
}

// `wall` is what the zone's clocks show at `instant`.
pub fn pass_at(zone: Zone, instant: Moment, wall: Wall) -> Pass {
  :ambiguous(_, later) = zone.to_moment(wall.local_time()) else return :only
  if instant < later { :first } else { :second }
}

pub fn Stamp.describe(self) -> Text { "{@wall.describe()} {@abbreviation}{@pass.remark}" }
