// Values that many tests use.
import time
import tzdata
import zone { Zone }

pub fn zone_named(name: Str) -> Zone { tzdata.load(name) else panic("no such zone") }

// Reads a time in UTC, such as "2027-01-09 08:00".
pub fn utc(text: Str) -> Moment { time.parse("{text}:00Z") else panic("bad time") }
