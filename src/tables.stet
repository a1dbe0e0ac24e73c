// The time zone tables that the operator and the members supply.
import io
import zone { Zone }
import ./commands { Refusal }

// A member's own table is a POSIX rule. It needs this prefix, since "UTC+2" is such a rule too, and
// means two hours *behind* UTC.
const rule_prefix = "TZ="
const max_rule_size = 200

// Returns the zone that a member asks for, or none if there's no such zone.
pub fn member_zone(folder: Path, text: Str) -> Zone? {
  rule = text.strip_prefix(rule_prefix) else return load(folder, text)

  // Given summer time but no dates for it, the parser would assume those of the United States.
  parsed = try zone.parse_posix(rule)
  has_assumed_dates = not rule.has(',') and parsed.next_change(Moment.epoch()) is not none
  if rule.size > max_rule_size or has_assumed_dates { none } else { parsed }
}

// Reads a table such as Asia/Jerusalem. It's read afresh each time, so that the operator can supply
// new tables without a restart.
fn load(folder: Path, name: Str) -> Zone? {
  if not zone.is_valid_name(name) { return none }
  bytes = io.read(try folder.inside(name), zone.max_file_bytes) catch e {
    if e.reason is :missing | :not_folder | :is_folder { return none }
    fail e
  }

  zone.parse_tzif(bytes)
}

// Reads those of the tables that were supplied.
pub fn load_all(folder: Path, names: [Text]) -> Map<Text, Frozen<Zone>> {
  var found = Map<Text, Frozen<Zone>>()
  for name in Set.of(names) {
    if load(folder, name) is some(table) { found[name] = Frozen.of(table) }
  }

  found
}

pub fn unreadable(error: io.Error) -> Refusal {
  Log.line("couldn't read a time zone table: {error}")
  Refusal { reason: "that time zone's table can't be read" }
}
