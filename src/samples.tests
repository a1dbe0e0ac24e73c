// Values that many tests use.
import time
import tzdata
import zone { Zone }
import ./hours { parse_work_week }
import ./member { Member, Name }

pub fn zone_named(name: Str) -> Zone { tzdata.load(name) else panic("no such zone") }

// Reads a time in UTC, such as "2027-01-09 08:00".
pub fn utc(text: Str) -> Moment { time.parse("{text}:00Z") else panic("bad time") }

pub fn member_in(name: Name, zone: Str, hours: Str) -> Member {
  Member {
    name,
    zone: Frozen.of(zone_named(zone)),
    hours: parse_work_week(hours) else panic("bad hours"),
    profile: "{zone} {hours}",
  }
}

pub fn dana() -> Member { member_in("dana", "Asia/Jerusalem", "Sun-Thu 09:00-18:00") }

pub fn sam() -> Member { member_in("sam", "America/New_York", "Mon-Fri 09:00-17:00") }
