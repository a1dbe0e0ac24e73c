// Finds the zones that a named clock could be.
import zone { Offset, OffsetSeconds, Zone }
import ./calendar { hour }
import ./clock_words { Abbreviation, ClockName }
import ./member { Member }

// A time that could be on more clocks than this is just flagged.
const max_clocks = 8

// All that a message's times are worked out from. `now` is the start of the minute in which it was
// sent, and `tables` has those that it names, if they were supplied.
pub data Occasion {
  now: Moment,
  sender: Frozen<Member>,
  readers: List<Frozen<Member>>,
  tables: Map<Text, Frozen<Zone>> = Map(),
}

// People write "EST" all year, so in summer it may mean New York's clock, or just what it says. The
// first of those has `unless_offset`, since it adds nothing while New York really is on EST.
pub data NamedClock { name: Text, zone: Frozen<Zone>, unless_offset: Int? = none }

// Two with one name may come from different tables, if those were read at different times.
fn NamedClock.is_same_as(self, other: NamedClock) -> Bool {
  @name == other.name
    and @unless_offset == other.unless_offset
    and @zone.name() == other.zone.name()
}

pub fn table_needed(name: ClockName) -> Text? {
  match name {
    :place(table) => table
    :abbreviation(known) => known.table
    :senders
      | :readers
      | :anyones
      | :members(_)
      | :someone_elses
      | :offset(_)
      | :unknown
      | :unknown_place => none
  }
}

// Returns every clock that the names could mean, or nothing if one of them isn't known.
pub fn clocks_named(names: [ClockName], occasion: Occasion) -> List<NamedClock> {
  var clocks = List<NamedClock>()
  for name in names {
    found = clocks_for(name, occasion)
    if found.is_empty() { return [] }
    for clock in found {
      if not clocks.any(other => other.is_same_as(clock)) { clocks.push(clock) }
      if clocks.size > max_clocks { return [] }
    }
  }

  clocks
}

fn clocks_for(name: ClockName, occasion: Occasion) -> List<NamedClock> {
  match name {
    :senders => [clock_of(occasion.sender.value)]
    :readers => clocks_of(occasion, member => member.name != occasion.sender.name)
    :anyones => clocks_of(occasion, _ => true)
    :members(wanted) => clocks_of(occasion, member => member.name.equals_no_case_ascii(wanted))
    :offset(seconds) => [fixed_clock(seconds)]
    :place(table) => [NamedClock { name: table, zone: occasion.tables.get(table) else return [] }]
    :abbreviation(known) => clocks_abbreviated(known, occasion)
    :someone_elses | :unknown | :unknown_place => []
  }
}

// With someone from India in the room, "IST" may be their clock too.
fn clocks_abbreviated(known: Abbreviation, occasion: Occasion) -> List<NamedClock> {
  seconds = known.hours_ahead * hour
  region = occasion.tables.get(known.table) else return []
  namesakes = clocks_of(occasion, member => {
    offset = member.zone.value.offset_at(occasion.now)
    offset.name.equals_no_case_ascii(known.name) and offset.seconds != seconds
  })

  var clocks: List<NamedClock> = [
    fixed_clock(seconds),
    NamedClock { name: known.table, zone: region, unless_offset: seconds },
  ]
  clocks.append(namesakes)
  clocks
}

fn clock_of(member: Member) -> NamedClock {
  NamedClock { name: member.profile.zone_name, zone: member.zone }
}

fn clocks_of(occasion: Occasion, is_meant: fn(Member) -> Bool) -> List<NamedClock> {
  occasion.readers.filter(reader => is_meant(reader.value)).map(reader => clock_of(reader.value))
}

fn fixed_clock(seconds: OffsetSeconds) -> NamedClock {
  name = "{seconds}"
  NamedClock { name, zone: Frozen.of(Zone.from_changes(Offset { seconds, name }, [])) }
}
