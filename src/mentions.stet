// Finds every date and time in a message, and checks each against the words around it.
part mention_limits, mention_offers

import ./bounds { read_bounds_after, read_bounds_before }
import ./calendar { Weekday }
import ./clock_words { ClockName, read_distant_clock, with_further_clocks }
import ./day_parts { read_clock_of_part, without_first_of_two_parts }
import ./day_runs { has_part_of_dates, has_time_on_part_of_dates, weekday_run }
import ./day_words { SaidDay, is_month_likely_verb, parse_month, read_day }
import ./days { Day }
import ./exceptions { Exception, is_day_but, read_exception }
import ./limits { SaidLimit, WrittenLimit }
import ./reschedules { follows_reschedule_word }
import ./other_ways { OtherWay }
import ./phrases { Phrase, read_phrase, starts_with_time, words_before_hours }
import ./recurrences {
  Frequency, Recurrence, SaidRecurrence, every_day, misses_weeks, read_every_week, read_repeat_word,
}
import ./slots { DayPart, Period, Slot, Timing, own_hours }
import ./surroundings {
  hints_at_day, is_modified, is_counted_from, is_named_by_day, may_be_dotted_date, with_days_beside,
}
import ./tokens { Found, Tokens, tokenize }

pub const max_mentions = 32

// `days` and `periods` have all that the words could mean. If the day can't be told, there are no
// `days`. A time that may repeat has `repeats` if its words could mean days that can be followed.
pub type Subject =
  | timed(days: List<Day>, periods: List<Period>)
  | once_or_repeating(days: List<Day>, periods: List<Period>, repeats: Recurrence?)
  | whole_day(days: List<Day>)
  | part_of_day(days: List<Day>, period: Period)
  | recurring(days: List<Recurrence>, periods: List<Period>)
  | from_now(seconds: Int)
  | unknown_time
  | limit(SaidLimit)  // of a recurring time, which only gets a note if it's unclear

// One date or time. `position` is how many of the message's characters come before its note, and
// `clocks` has those that it could be on. If it may repeat, it never falls on the days in
// `left_out`, or on a date that one of its `limits` rules out.
pub data Mention {
  quote: Text,
  position: Size,
  subject: Subject,
  other_ways: List<OtherWay<Subject>> = [],
  clocks: List<ClockName>,
  left_out: List<Weekday> = [],
  limits: List<SaidLimit> = [],
}

pub data TooManyMentions {}

// A phrase, and the tokens from `start` up to `end` that it was read from.
data Located {
  phrase: Phrase,
  start: Int,
  end: Int,
  clocks: Found<List<ClockName>>?,  // those that it names, which may disagree and run past its end
  is_left_out: Bool,                // as "Friday at 9" is in "any day but Friday at 9"
  is_modified: Bool,                // as "Friday" is in "a week from Friday"
  is_counted_from: Bool,            // as "3 pm" is in "an hour before 3 pm"
  run: List<Weekday>?,              // the days of "Mon to Fri", if it only has one of them
  left_out: List<Weekday> = [],     // the days that are left out of it
  gaps: List<SaidLimit> = [],       // the dates that are
  bounds: List<WrittenLimit> = [],  // its start and its end
  takes_limits: Bool = false,       // if the words so far show that it may repeat
  outer_end: Int,                   // past any limits that come straight after it
}

// What the rest of the message says about days and clocks.
data Context {
  named_days: List<Day> = [],
  named_clocks: List<ClockName> = [],
  names_other_period: Bool = false,  // such as "next week" or "in March", outside any phrase
  may_name_a_day: Bool = false,      // in words that aren't understood
  says_every_week: Bool = false,     // which may be about more than the time beside it
  exceptions: List<Exception> = [],
  missed_weeks_at: List<Int> = [],  // where words such as "monthly" and "every other week" are
  repeat_words: List<Frequency> = [],
  loose_repeat_words: List<Frequency> = [],  // those that aren't part of a phrase
}

pub fn find_mentions(message: Str) -> List<Mention> {
  (tokens, chars) = (tokenize(message), message.char_list())
  var context = Context {}, phrases = scan(tokens, edit context)
  bounds = phrases.flat_map(located => located.bounds)
  limits = bounds + apply_exceptions(tokens, context, edit phrases)
  if limits.size > max_mentions { fail TooManyMentions {} }

  var mentions = limits.map(written => {
    (quote, position) = words_at(chars, tokens, written.start, written.end)
    Mention { quote, position, subject: :limit(context.checked(written.limit)), clocks: [:senders] }
  })

  for list in joined_lists(tokens, phrases) {
    context.add_mentions(chars, tokens, list, edit mentions)
  }

  mentions.sorted_by(mention => mention.position)
}

// Reads the phrases from left to right, and adds all that's said to the context.
fn scan(tokens: Tokens, edit context: Context) -> List<Located> {
  var phrases = List<Located>(), at = 0
  for i in 0..tokens.items.size { context.add_token(tokens, i) }
  while at < tokens.items.size {
    if context.read_located(tokens, at, phrases) is some(located) {
      context.add_phrase(located)

      // No phrase starts in a further clock, as at the 05:00 of "10 am ET (UTC-05:00)".
      at = max(located.outer_end, located.clocks?.next else located.outer_end)
      for i in located.outer_end..at { context.add_loose_token(tokens, i) }
      phrases.push(located)
    } else {
      context.add_loose_token(tokens, at)
      at += 1
    }
  }

  phrases
}

// Adds a mention for each day and time in a list of joined phrases.
fn Context.add_mentions(
  self,
  chars: [Char],
  tokens: Tokens,
  list: [Located],
  edit mentions: List<Mention>,
) {
  has_recurring = list.any(located => located.phrase is :recurring(_, _))
  has_your = list.any(located => has_your_beside(tokens, located))
  for index, located in list {
    (quote, position) = words_at(chars, tokens, located.start, located.word_end(tokens))
    for offer in offers(located, self, has_recurring) {
      if mentions.size == max_mentions { fail TooManyMentions {} }
      mentions.push(Mention {
        quote,
        position,
        subject: if located.is_counted_from { :unknown_time } else { offer.subject },
        other_ways: located.ways_that_count(tokens, offer),
        clocks: @clocks_for(located, offer, has_your),
        left_out: located.left_out,
        limits: @limits_for(list, index),
      })
    }
  }
}

// Returns the sender's own words for some tokens, and how many characters come before their end.
fn words_at(chars: [Char], tokens: Tokens, start: Int, end: Int) -> (Text, Size) {
  position = tokens.items[end - 1].end
  (Text.from_chars(chars[tokens.items[start].start..position]), position)
}

// Reads a phrase, along with the limits around it if it may repeat.
fn Context.read_located(self, tokens: Tokens, at: Int, earlier: [Located]) -> Located? {
  // In "from Monday at 10 am", the day is the time's own.
  if not @leaves_out(at)
      and read_bounds_before(tokens, at) is some(bounds)
      and read_phrase(tokens, bounds.next) is some(found)
      and found.value is not :dated([], _) {
    located = locate(tokens, at, bounds.next, found, earlier, self)
    if located.takes_limits { return with_bounds(tokens, located, bounds.value) }
  }

  found = try (read_phrase(tokens, at) else @read_left_out_date(tokens, at))
  located = locate(tokens, at, at, found, earlier, self)
  if located.takes_limits { with_bounds(tokens, located, []) } else { located }
}

// `outer_start` is before any start that comes straight before the phrase.
fn locate(
  tokens: Tokens,
  outer_start: Int,
  start: Int,
  as_read: Found<Phrase>,
  earlier: [Located],
  context: Context,
) -> Located {
  found = without_first_of_two_parts(tokens, as_read)
  end = found.next
  free_from = earlier.last_where(located => not located.phrase.slots().is_empty())?.end else 0
  run = weekday_run(tokens, free_from, start, end)
  is_cut_off = match found.value {
    :dated(days, _) if run is not none and days.all(day => day.bare_weekday is none) => true
    :dated(_, []) => has_part_of_dates(tokens, free_from, start, end)
    :dated(_, _) => has_time_on_part_of_dates(tokens, free_from, start, end)
    // "Every Monday until Friday" may be a range, unless that Friday has a date.
    :recurring(_, _) =>
      run is not none and read_day(tokens, end + 1)?.value.bare_weekday is not none
    :from_now(_) => false
  }

  clock_of_part = read_clock_of_part(tokens, found)
  first_clock = clock_of_part else found.value.slots().first()?.clock
  located = Located {
    phrase: with_days_beside(tokens, start, found),
    start,
    end: clock_of_part?.next else end,
    outer_end: clock_of_part?.next else end,
    clocks: first_clock.map(first => with_further_clocks(tokens, first)),
    is_left_out: context.leaves_out(start),
    is_modified: is_cut_off
      or is_modified(tokens, outer_start, end)
      or (found.value is :recurring(_, _) and context.may_miss_weeks(tokens, start, end)),
    is_counted_from: is_counted_from(tokens, start),
    run,
  }

  Located { ..located, takes_limits: context.takes_limits(tokens, located, earlier) }
}

// Whether a recurring time may not be every week, as in "monthly on Mondays" or "Mon-Wed next
// week".
fn Context.may_miss_weeks(self, tokens: Tokens, start: Int, end: Int) -> Bool {
  tokens.after(end, ["this week", "next week"]) is not none
    or @missed_weeks_at.any(at => is_one_sentence(tokens, min(at, end), max(at, start)))
}

// A note mustn't split a word such as "Monday's".
fn Located.word_end(self, tokens: Tokens) -> Int { tokens.skip(@end, ["' s", "- ish"]) }

fn is_one_sentence(tokens: Tokens, start: Int, end: Int) -> Bool {
  every at in start..end { not tokens.ends_sentence(at) }
}

fn Context.leaves_out(self, at: Int) -> Bool { @exceptions.any(exception => exception.covers(at)) }

// A date such as "1/11" usually needs a time beside it, but not when it's left out.
fn Context.read_left_out_date(self, tokens: Tokens, at: Int) -> Found<Phrase>? {
  if not @leaves_out(at) { return none }
  day = try read_day(tokens, at)
  if day.value.bare_weekday is not none { return none }
  Found { value: :dated([day.value], []), next: day.next }
}

// Groups the phrases that "and" or "or" joins, as in "A, B and C". Commas alone don't make a list.
fn joined_lists(tokens: Tokens, phrases: [Located]) -> List<List<Located>> {
  var lists = List<List<Located>>(), end = phrases.size
  for i in reverse 0..phrases.size {
    if i > 0 and are_joined(tokens, phrases[i - 1], phrases[i], end > i + 1) { continue }
    lists.push(phrases[i..end])
    end = i
  }

  lists.reverse()
  lists
}

// A comma is enough if the list goes on.
fn are_joined(tokens: Tokens, first: Located, second: Located, goes_on: Bool) -> Bool {
  comma_end = tokens.skip(max(first.word_end(tokens), first.outer_end), [",", "("])
  joiner_end = tokens.skip(comma_end, ["and also", "and then", "and", "or", "&"])
  is_next = second.start <= tokens.skip(tokens.skip(joiner_end, ["on"]), words_before_hours)
  is_next and (joiner_end > comma_end or (tokens.text(comma_end - 1) == "," and goes_on))
}

// Takes in what counts whether or not it's part of a phrase.
fn Context.add_token(edit self, tokens: Tokens, at: Int) {
  if read_repeat_word(tokens, at) is some(word) { @repeat_words.push_unique(word) }
  if read_every_week(tokens, at) is not none { @says_every_week = true }
  if may_be_dotted_date(tokens, at) { @may_name_a_day = true }
  if misses_weeks(tokens, at) { @missed_weeks_at.push(at) }
  if read_exception(tokens, at) is some(exception) { @exceptions.push(exception) }
}

fn Context.add_phrase(edit self, located: Located) {
  phrase = located.phrase
  if located.clocks is some(clocks) { @named_clocks.push_unique(clocks.value[0]) }
  if located.bounds.any(bound => bound.limit == bound.limit.unknown()) {
    @names_other_period = true
  }

  if located.is_left_out { return }
  if phrase is :recurring(_, _) { @may_name_a_day = true }
  :dated(days, _) = phrase else return
  if located.is_modified and not days.is_empty() { @may_name_a_day = true }
  for day in days {
    for choice in day.choices { @named_days.push_unique(choice) }
  }
}

fn Context.add_loose_token(edit self, tokens: Tokens, at: Int) {
  if read_distant_clock(tokens, at) is some(clock) { @named_clocks.push_unique(clock) }
  if read_repeat_word(tokens, at) is some(word) { @loose_repeat_words.push_unique(word) }

  word = tokens.text(at)
  is_month = parse_month(word) is not none
    and not is_month_likely_verb(tokens, at)
    and not (word == "may" and tokens.text(at + 1) is "i" | "we")
  is_pointed_at = tokens.text(at - 1) is "next" | "last" | "following" | "that" | "other" | "the"
    | "every" | "each"
  if is_month
      or word is "weeks" | "months"
      or tokens.after(at, ["w / c"]) is not none
      or ((is_pointed_at or is_named_by_day(tokens, at))
        and word is "week" | "weekend" | "month" | "year") {
    @names_other_period = true
  }

  if hints_at_day(tokens, at) and not @leaves_out(at) { @may_name_a_day = true }
}

// A time with no clock beside it is on the sender's, or perhaps on another that the message names.
// With "your" beside it, or beside a time that it's joined to, it may be on anyone's.
fn Context.clocks_for(self, located: Located, offer: Offer, has_your: Bool) -> List<ClockName> {
  if offer.subject is :whole_day(_) or not located.phrase.has_hours() { return [:senders] }
  unnamed = if has_your { ClockName.anyones } else { :senders }
  named = located.clocks?.value else return [unnamed] + @named_clocks
  if offer.may_be_on_other_clock { [unnamed] + named } else { named }
}

// Whether a time that names no clock is like "your 10 am", "10 am yours" or "10 am (your end)".
fn has_your_beside(tokens: Tokens, located: Located) -> Bool {
  end = located.word_end(tokens)
  is_beside = [located.start - 1, end].any(at => tokens.text(at) is "your" | "yours")
    or tokens.after(tokens.skip(end, [",", "("]), ["your end", "your side"]) is not none
  (is_beside and located.phrase.has_hours() and located.clocks is none)
    or (tokens.text(located.start - 1) == "your"
      and located.phrase.slots().first()?.may_be_on_other_clock == true)
}
