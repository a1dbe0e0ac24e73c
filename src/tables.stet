// The time zone tables that the operator and the members supply.
import codec
import io
import sha256
import zone { Zone }
import ./commands { Refusal }

// A member's own table is a POSIX rule. It needs this prefix, since "UTC+2" is such a rule too, and
// means two hours *behind* UTC.
const rule_prefix = "TZ="
const max_rule_size = 200

// Returns the table that a member asks for. It's empty for a rule, or if there's no such table.
pub fn member_table(folder: Path, text: Str) -> List<u8> {
  if text.starts_with(rule_prefix) { [] } else { read(folder, text) else [] }
}

// Returns the zone that a member asks for, given its table, or none if there's no such zone.
pub fn member_zone(text: Str, table: [u8]) -> Zone? {
  rule = text.strip_prefix(rule_prefix) else return parse(table)

  // Given summer time but no dates for it, the parser would assume those of the United States.
  parsed = try zone.parse_posix(rule)
  has_assumed_dates = not rule.has(',') and parsed.next_change(Moment.epoch()) is not none
  if rule.size > max_rule_size or has_assumed_dates { none } else { parsed }
}

// Zones have no `==`, so each is named by its table's hash. That name is never shown.
fn parse(table: [u8]) -> Zone? {
  parsed = try zone.parse_tzif(table)
  parsed.named(codec.hex(sha256.sha256(table)))
}

// Reads a table such as Asia/Jerusalem. It's read afresh each time, so that the operator can supply
// new tables without a restart.
fn read(folder: Path, name: Str) -> List<u8>? {
  if not zone.is_valid_name(name) { return none }
  io.read(try folder.inside(name), zone.max_file_bytes) catch e {
    if e.reason is :missing | :not_folder | :is_folder { return none }
    fail e
  }
}

// Reads those of the tables that were supplied.
pub fn load_all(folder: Path, names: [Text]) -> Map<Text, Frozen<Zone>> {
  var found = Map<Text, Frozen<Zone>>()
  for name in Set.of(names) {
    bytes = read(folder, name) else continue
    if parse(bytes) is some(table) { found[name] = Frozen.of(table) }
  }

  found
}

pub fn unreadable(error: io.Error) -> Refusal {
  Log.line("couldn't read a time zone table: {error}")
  Refusal { reason: "that time zone's table can't be read" }
}
