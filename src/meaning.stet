// Turns what was said into instants. This is done once, and every reader's note is made from it.
import time { Date }
import zone { Zone }
import ./calendar { day }
import ./clocks { NamedClock, Occasion, clocks_named }
import ./days { Day }
import ./limits { Limit, clear_limits }
import ./mentions { Mention, Subject }
import ./other_ways { Reason }
import ./patterns { Followed, Pattern, is_week, weeks_for }
import ./recurrences { Recurrence }
import ./schedules { Extent }
import ./slots { Period }
import ./spans { Candidate, Span, candidate, certain_span, possible_spans }
import ./wall { Wall, instants_at, wall_at }

// A longer list of readings wouldn't help anyone, so the time is just flagged.
const max_readings = 8

pub type Reading =
  | once(Span)
  | whole_day(Span)
  | part_of_day(Span)
  | recurring(occurrences: List<Span>, extent: Extent)

pub type Doubt =
  | range_or_rescheduled
  | once_or_repeating
  | am_or_pm
  | which_day
  | which_time
  | which_clock
  | no_such_date
  | skipped(Wall)
  | repeated(Wall)

pub type Meaning = certain(Reading) | flagged(doubts: List<Doubt>, readings: List<Reading>)

pub fn Meaning.readings(self) -> List<Reading> {
  match self {
    :certain(reading) => [reading]
    :flagged(_, readings) => readings
  }
}

fn Meaning.doubts(self) -> List<Doubt> {
  if self is :flagged(doubts, _) { doubts } else { [] }
}

// A date that limits a recurring time is told of in that time's note, unless it's unclear.
pub fn needs_note(mention: Mention, occasion: Occasion) -> Bool {
  :limit(said) = mention.subject else return true
  said.settled(wall_at(occasion.sender.zone.value, occasion.now)) is none
}

pub fn interpret(mention: Mention, occasion: Occasion) -> Meaning {
  spec as_said = interpret_as(mention.subject, mention, occasion)
  claim if mention.other_ways.is_empty() { result == as_said }

  // If it can be taken in another way, it's flagged, and lists the readings of every way, or none.
  claim if not mention.other_ways.is_empty() {
    result is :flagged(_, _)
      and is_either(
        result,
        [as_said] + mention.other_ways.map(way => interpret_as(way.value, mention, occasion)),
      )
  }

  said = interpret_as(mention.subject, mention, occasion)
  if mention.other_ways.is_empty() { return said }
  reasons = Reason.all.filter(reason => mention.other_ways.any(way => way.reason == reason))
  others = mention.other_ways.map(way => interpret_as(way.value, mention, occasion))
  either(reasons.map(reason => doubt_for(reason)), [said] + others)
}

table doubt_for(reason: Reason) -> Doubt {
  :uncounted   => :which_time
  :rescheduled => :range_or_rescheduled
}

fn interpret_as(subject: Subject, mention: Mention, occasion: Occasion) -> Meaning {
  spec named_clocks = clocks_named(mention.clocks, occasion)
  spec own_zone = occasion.sender.zone.value

  // A time is only certain if all that it could mean comes to the same instants.
  claim if subject is :once_or_repeating(_, _, _) or named_clocks.is_empty() {
    result is :flagged(_, _)
  }

  claim if subject is :unknown_time | :limit(_) { result is :flagged(_, []) }

  claim if subject is :timed(days, periods) and result is :certain(reading) {
    reading is :once(span) and every clock in named_clocks {
      every found in candidates(days, periods, clock, occasion) { spans.can_only_mean(found, span) }
    }
  }

  // Nor is a single time flagged for nothing.
  claim if subject is :timed(days, periods)
      and not days.is_empty()
      and certain_span(all_candidates(days, periods, named_clocks, occasion)) is some(span) {
    result == :certain(:once(span))
  }

  claim if subject is :whole_day(days) and result is :certain(reading) {
    reading is :whole_day(span) and every named in days {
      every date in named.dates(wall_at(own_zone, occasion.now)) { is_day(span, own_zone, date) }
    }
  }

  claim if subject is :part_of_day(days, period) and result is :certain(reading) {
    reading is :part_of_day(span) and every clock in named_clocks {
      every found in candidates(days, [period], clock, occasion) {
        spans.can_only_mean(found, span)
      }
    }
  }

  claim if subject is :recurring(days, periods) and result is :certain(reading) {
    pattern_for(days, periods, mention, occasion).can_only_mean(reading)
  }

  claim if subject is :from_now(seconds) and not named_clocks.is_empty() {
    result is :certain(:once(span))
      and span.start == occasion.now + 1s * seconds
      and span.end == span.start
  }

  // A recurring time has each occurrence of the coming year, and none that was left out.
  claim if subject is :recurring(days, periods) {
    every reading in result.readings() {
      pattern_for(days, periods, mention, occasion).may_mean(reading)
    }
  }

  // If any of its readings is given, all are.
  claim if subject is :recurring(days, periods) and not result.readings().is_empty() {
    pattern_for(days, periods, mention, occasion).is_listed_in(result.readings())
  }

  claim if subject is :once_or_repeating(_, periods, some(said)) {
    every reading in result.readings() {
      reading is :once(_) or pattern_for([said], periods, mention, occasion).may_mean(reading)
    }
  }

  Occasion { now, sender, .. } = occasion
  clocks = clocks_named(mention.clocks, occasion)
  if clocks.is_empty() { return :flagged([:which_clock], []) }

  sent = wall_at(sender.zone.value, now)
  limits = clear_limits(mention.limits, sent)
  match subject {
    :from_now(seconds) =>
      :certain(:once(Span { start: now + 1s * seconds, end: now + 1s * seconds }))
    :unknown_time => :flagged([:which_time], [])
    :limit(:start(days)) | :limit(:end(days))
      if not days.is_empty() and days.all(named => named.dates(sent).is_empty()) =>
        :flagged([:no_such_date], [])
    :limit(_) => :flagged([:which_day], [])
    :timed([], _)
      | :once_or_repeating([], _, _)
      | :whole_day([])
      | :part_of_day([], _)
      | :recurring([], _) => :flagged([:which_day], [])
    :timed(days, periods) => judge(all_candidates(days, periods, clocks, occasion))
    :once_or_repeating(days, periods, repeats) => {
      singles = all_candidates(days, periods, clocks, occasion)
      kept = singles.filter(
        single => not mention.left_out.has(single.start.weekday())
          and limits.all(limit => limit.allows(single.start.date))
      )
      is_left_out =
        (kept.is_empty() and not singles.is_empty()) or may_be_ruled_out(days, limits, sent)
      var ways = List<Meaning>()
      if not is_left_out { ways.push(judge(kept)) }
      if repeats is some(said) {
        ways.push(recurring(pattern_for([said], periods, mention, occasion)))
      }

      once_or_repeating(ways)
    }
    :whole_day(days) | :part_of_day(days, _) if may_be_ruled_out(days, limits, sent) =>
      :flagged([:which_day], [])
    :whole_day(days) => whole_day(days, sender.zone.value, now)
    :part_of_day(days, period) => part_of_day(all_candidates(days, [period], clocks, occasion))
    :recurring(days, periods) => recurring(pattern_for(days, periods, mention, occasion))
  }
}

fn may_be_ruled_out(days: [Day], limits: [Limit], sent: Wall) -> Bool {
  days.any(named => named.dates(sent).any(date => not limits.all(limit => limit.allows(date))))
}

fn pattern_for(
  days: [Recurrence],
  periods: [Period],
  mention: Mention,
  occasion: Occasion,
) -> Pattern {
  spec sent = wall_at(occasion.sender.zone.value, occasion.now)
  spec hours = occasion.sender.profile.hours
  claim every week in result.weeks {
    every weekday in mention.left_out { not week.has(weekday) }
  }

  claim every said in days {
    any week in result.weeks { is_week(week, said, mention.left_out, hours) }
  }

  claim result.limits == clear_limits(mention.limits, sent)
  claim result.periods == periods and result.now == occasion.now
  claim identical(result.clocks, clocks_named(mention.clocks, occasion))

  Occasion { now, sender, .. } = occasion
  Pattern {
    weeks: weeks_for(days, mention.left_out, sender.profile.hours),
    limits: clear_limits(mention.limits, wall_at(sender.zone.value, now)),
    periods,
    clocks: clocks_named(mention.clocks, occasion),
    now,
  }
}

fn all_candidates(
  days: [Day],
  periods: [Period],
  clocks: [NamedClock],
  occasion: Occasion,
) -> List<Candidate> {
  clocks.flat_map(clock => candidates(days, periods, clock, occasion))
}

fn candidates(
  days: [Day],
  periods: [Period],
  clock: NamedClock,
  occasion: Occasion,
) -> List<Candidate> {
  // No date or time that the words could mean is passed over.
  claim every named in days {
    if named is not :unstated and clock.unless_offset is none {
      every date in named.dates(wall_at(clock.zone.value, occasion.now)) {
        every period in periods { result.has(candidate(clock.zone, date, period)) }
      }
    }
  }

  sent = wall_at(clock.zone.value, occasion.now)
  sent_locally = wall_at(occasion.sender.zone.value, occasion.now)
  found = days.flat_map(named => candidates_on(named, periods, clock.zone, sent, sent_locally))

  excluded = clock.unless_offset else return found
  found.filter(
    option => not (is_at_offset(option.zone.value, option.start, excluded)
      and is_at_offset(option.zone.value, option.end, excluded))
  )
}

fn candidates_on(
  named: Day,
  periods: [Period],
  zone: Frozen<Zone>,
  sent: Wall,
  sent_locally: Wall,
) -> List<Candidate> {
  claim if named is not :unstated {
    every date in named.dates(sent) {
      every period in periods { result.has(candidate(zone, date, period)) }
    }
  }

  if named is :unstated {
    today = periods.flat_map(period => periods_with_no_day(period, sent))
    return today.map(period => candidate(zone, sent.date, period))
  }

  // If it's already tomorrow on one of the two clocks, "tomorrow" may be either date.
  dates = without_repeats(named.dates(sent) + named.dates(sent_locally))
  dates.flat_map(date => candidates_at(date, periods, zone))
}

fn candidates_at(date: Date, periods: [Period], zone: Frozen<Zone>) -> List<Candidate> {
  claim every period in periods { result.has(candidate(zone, date, period)) }

  var found = List<Candidate>()
  for period in periods { found.push(candidate(zone, date, period)) }
  found
}

// Whether the zone is this far ahead of UTC when its clocks show `shown`, or one of the times they
// do.
fn is_at_offset(zone: Zone, shown: Wall, seconds: Int) -> Bool {
  instants_at(zone, shown).any(instant => zone.offset_at(instant).seconds == seconds)
}

// A time that's over may be today's or tomorrow's. But midnight is always the coming one.
fn periods_with_no_day(period: Period, sent: Wall) -> List<Period> {
  today = Period { ..period, start: period.start.floor_mod(day) }
  tomorrow = Period { ..period, start: today.start + day }
  if today.start == 0 { return [tomorrow] }
  if today.start + today.length < sent.second { [today, tomorrow] } else { [today] }
}

fn judge(candidates: [Candidate]) -> Meaning {
  claim if result is :certain(reading) {
    reading is :once(span)
      and not candidates.is_empty()
      and every candidate in candidates { spans.can_only_mean(candidate, span) }
  }

  claim if certain_span(candidates) is some(span) { result == :certain(:once(span)) }
  claim every reading in result.readings() { reading is :once(_) }

  if certain_span(candidates) is some(span) { return :certain(:once(span)) }
  if candidates.is_empty() { return :flagged([:no_such_date], []) }

  possible =
    candidates.flat_map(candidate => possible_spans(candidate)).sorted_by(span => span.start)
  flagged(
    differences(candidates) + candidates.flat_map(candidate => clock_changes(candidate)),
    possible.map(span => Reading.once(span)),
  )
}

// A part of a day is as clear as its hours would be, if they were written as a range.
fn part_of_day(candidates: [Candidate]) -> Meaning {
  if certain_span(candidates) is some(span) { return :certain(:part_of_day(span)) }
  as_range = judge(candidates)
  :flagged(
    as_range.doubts(),
    as_range.readings().map(reading => {
      if reading is :once(span) { Reading.part_of_day(span) } else { reading }
    }),
  )
}

// Says how the candidates differ from each other.
fn differences(candidates: [Candidate]) -> List<Doubt> {
  var doubts = List<Doubt>()
  by_time = candidates.group_by(candidate => Int(candidate.start.second))
  if by_time.size > 1 { doubts.push(:am_or_pm) }
  if by_time.any((_, group) => group.any(other => other.start != group[0].start)) {
    doubts.push(:which_day)
  }

  by_start = candidates.group_by(candidate => candidate.start)
  if by_start.any(
    (_, group) => group.any(other => possible_spans(other) != possible_spans(group[0]))
  ) {
    doubts.push(:which_clock)
  }

  doubts
}

// Says which of a candidate's times the clocks skip or repeat.
pub fn clock_changes(candidate: Candidate) -> List<Doubt> {
  claim if result.is_empty() { certain_span([candidate]) is not none }

  var doubts = List<Doubt>()
  starts = instants_at(candidate.zone.value, candidate.start)
  ends = instants_at(candidate.zone.value, candidate.end)
  if starts.is_empty() { doubts.push(:skipped(candidate.start)) }
  if starts.size > 1 { doubts.push(:repeated(candidate.start)) }
  if ends.is_empty() { doubts.push(:skipped(candidate.end)) }
  if ends.size > 1 { doubts.push(:repeated(candidate.end)) }
  prove if doubts.is_empty() {
    spans.can_only_mean(candidate, Span { start: starts[0], end: ends[0] })
  }

  doubts
}

// `ways` has the single meaning first. What's flagged with no reading stays so, since a list of
// just the others would look complete.
fn once_or_repeating(ways: [Meaning]) -> Meaning {
  claim result is :flagged(_, _)
  claim every reading in result.readings() {
    any way in ways { way.readings().has(reading) }
  }

  if ways.first() is some(:flagged(doubts, [])) { return :flagged(doubts, []) }
  either([:once_or_repeating], ways)
}

fn either(reasons: [Doubt], ways: [Meaning]) -> Meaning {
  claim result is :flagged(_, _) and is_either(result, ways)

  doubts = reasons + ways.flat_map(way => way.doubts())
  if ways.any(way => way.readings().is_empty()) { return flagged(doubts, []) }
  flagged(doubts, ways.flat_map(way => way.readings()))
}

// Whether the meaning has just the readings of all the ways, or else none.
spec fn is_either(meaning: Meaning, ways: [Meaning]) -> Bool {
  listed = meaning.readings()
  (every reading in listed {
    any way in ways { way.readings().has(reading) }
  })
    and (listed.is_empty() or every way in ways {
      every reading in way.readings() { listed.has(reading) }
    })
}

fn flagged(doubts: [Doubt], readings: [Reading]) -> Meaning {
  claim result is :flagged(_, _)
  claim every reading in result.readings() { readings.has(reading) }
  claim result.readings().is_empty() or every reading in readings { result.readings().has(reading) }

  distinct = without_repeats(readings)
  :flagged(without_repeats(doubts), if distinct.size <= max_readings { distinct } else { [] })
}

fn without_repeats<T: Equal + Copy + Owned>(items: [T]) -> List<T> {
  claim every item in items { result.has(item) }
  claim every item in result { items.has(item) }

  var kept = List<T>()
  for item in items { kept.push_unique(item) }
  kept
}

fn recurring(pattern: Pattern) -> Meaning {
  claim every reading in result.readings() { pattern.may_mean(reading) }
  claim if result is :certain(reading) { pattern.can_only_mean(reading) }
  claim result.readings().is_empty() or pattern.is_listed_in(result.readings())

  Followed { readings, doubts } = pattern.follow()
  has_none = readings.is_empty() and not doubts.any(doubt => doubt is :skipped(_) | :repeated(_))
  if has_none { return :flagged([:which_day], []) }
  if doubts.is_empty() and readings is [only] { :certain(only) } else { flagged(doubts, readings) }
}

// A day with no time is the whole of that day on the sender's clock.
fn whole_day(days: [Day], zone: Zone, now: Moment) -> Meaning {
  claim if result is :certain(reading) {
    reading is :whole_day(span) and every named in days {
      every date in named.dates(wall_at(zone, now)) { is_day(span, zone, date) }
    }
  }

  sent = wall_at(zone, now)
  dates = without_repeats(days.flat_map(named => named.dates(sent)))
  if dates is [date] and day_span(zone, date) is some(span) { return :certain(:whole_day(span)) }

  spans = dates.sorted().filter_map(date => day_span(zone, date))
  if spans.is_empty() { return :flagged([:no_such_date], []) }
  flagged([:which_day], spans.map(span => Reading.whole_day(span)))
}

// A country that crosses the date line can skip a whole day.
fn day_span(zone: Zone, date: Date) -> Span? {
  claim if result is some(span) { is_day(span, zone, date) }

  span = Span { start: zone.start_of_day(date), end: zone.start_of_day(calendar.add_days(date, 1)) }
  if span.start < span.end { span } else { none }
}

spec fn is_day(span: Span, zone: Zone, date: Date) -> Bool {
  date.plus_days(1) is some(next)
    and span.start == zone.start_of_day(date)
    and span.end == zone.start_of_day(next)
}
