// Values that many tests use.
import time
import tzdata
import zone { Zone }
import ./clocks { Occasion }
import ./hours { parse_work_week }
import ./member { Member, Name, Profile }

pub fn zone_named(name: Str) -> Zone { tzdata.load(name) else panic("no such zone") }

pub fn zone_file(name: Str) -> List<u8> { tzdata.tzif(name) else panic("no such zone") }

// Reads a time in UTC, such as "2027-01-09 08:00".
pub fn utc(text: Str) -> Moment { time.parse("{text}:00Z") else panic("bad time") }

pub fn member_in(name: Name, zone: Str, hours: Str) -> Member {
  profile = Profile {
    zone_name: zone,
    hours: parse_work_week(hours) else panic("bad hours"),
    text: "{zone} {hours}",
  }

  Member { name, profile, table: zone_file(zone), zone: Frozen.of(zone_named(zone)) }
}

pub fn dana() -> Member { member_in("dana", "Asia/Jerusalem", "Sun-Thu 09:00-18:00") }

pub fn sam() -> Member { member_in("sam", "America/New_York", "Mon-Fri 09:00-17:00") }

// Unless `at` says otherwise, it's Thursday 7 January 2027, at 16:00 in Israel and 09:00 in New
// York.
pub fn occasion(sender: Member, readers: [Member], at: Str = "2027-01-07 14:00") -> Occasion {
  Occasion {
    now: utc(at),
    sender: Frozen.of(sender),
    readers: readers.map(reader => Frozen.of(reader)),
    tables: Map.of(
      [
        "America/New_York", "America/Chicago", "America/Denver", "America/Los_Angeles",
        "Europe/London", "Europe/Dublin", "Europe/Amsterdam", "Asia/Jerusalem",
      ],
      name => ("{name}", Frozen.of(zone_named(name))),
    ),
  }
}
