// Decides which times a start, an end or an exception is about.
part of mentions

fn with_bounds(tokens: Tokens, take located: Located, before: [WrittenLimit]) -> Located {
  within: List<WrittenLimit> = if located.phrase is :recurring(days, _) { days.bounds } else { [] }
  Found { value: after, next } = read_bounds_after(tokens, located.end)

  // The date of "until Feb 28 at 5 pm" is read again, as that time's day.
  outer_end = if after.last() is some(last) and starts_with_time(tokens, last.end) {
    last.start
  } else {
    next
  }

  Located { ..located, bounds: before + within + after, outer_end }
}

// Takes each exception's days out of the time that it's about, and returns the dates among them.
fn apply_exceptions(
  tokens: Tokens,
  context: Context,
  edit phrases: List<Located>,
) -> List<WrittenLimit> {
  var dates = List<WrittenLimit>()
  for exception in context.exceptions {
    if leave_out(tokens, exception, context, edit phrases) { dates.extend(exception.dates) }
  }

  dates
}

// If the time that an exception is about may repeat, the days that are left out lose their own
// phrases, and this returns true.
fn leave_out(
  tokens: Tokens,
  exception: Exception,
  context: Context,
  edit phrases: List<Located>,
) -> Bool {
  // A time on a bare weekday may turn out to be weekly, so a date is left out of that too.
  nearest = find_excepted(
    tokens,
    exception,
    phrases,
    located => context.may_repeat(located) or is_on_bare_weekday(located),
  ) else return false
  dates = exception.dates.map(written => written.limit)
  phrases[nearest].gaps.extend(dates)
  if find_excepted(tokens, exception, phrases, located => context.may_repeat(located))
      is some(index) {
    phrases[index].left_out.extend(exception.weekdays)
    if index != nearest { phrases[index].gaps.extend(dates) }
  } else if dates.is_empty() or not phrases[nearest].takes_limits {
    return false
  }

  phrases.retain(
    located => not (exception.covers(located.start) and located.phrase.slots().is_empty())
  )
  true
}

// An exception is about the last repeating time before it in its sentence, or else the next one.
// One that trails after a full stop, as in "Daily at 9. Except Fridays.", is about the sentence
// before.
fn find_excepted(
  tokens: Tokens,
  exception: Exception,
  phrases: [Located],
  may_repeat: fn(Located) -> Bool,
) -> Int? {
  Exception { start, end, .. } = exception
  before = phrases.find_last_where(located => located.start < start and may_repeat(located))
  after = phrases.find_where(located => located.start >= end and may_repeat(located))

  // In "and I'm free any day except Friday", it's about "any day".
  has_own_subject = is_day_but(tokens, start) or tokens.text(start - 2) == "any"
  if before is some(i) and is_one_sentence(tokens, phrases[i].outer_end, start) {
    is_beside = start <= tokens.skip(tokens.skip(phrases[i].outer_end, [",", "("]), ["any day"])
    if is_beside or not has_own_subject { return i }
  }

  if has_own_subject { return none }
  if after is some(i) and is_one_sentence(tokens, end, phrases[i].start) { return i }
  is_trailing = tokens.text(start) == "except" or tokens.text(end) is "" | "." | "!"
  if is_trailing and is_one_sentence(tokens, phrases[try before].outer_end, start - 1) {
    before
  } else {
    none
  }
}

fn Context.may_repeat(self, located: Located) -> Bool {
  is_daily = located.phrase is :dated([], _) and @loose_repeat_words.has(:daily)
  is_run = located.run is not none and not located.phrase.slots().is_empty()
  not located.is_left_out and (is_daily or is_run or located.phrase is :recurring(_, _))
}

// A time on a bare weekday may repeat too, if there's a repeat word or it's joined to one that may.
fn Context.takes_limits(self, tokens: Tokens, located: Located, earlier: [Located]) -> Bool {
  // "Every day" gets no note, so the date of "every day until Feb 28" keeps its own.
  if located.phrase is :recurring(days, []) and coming_days(days, []).is_empty() { return false }

  // The end of "10 am Thu until Wed next week" is part of its days.
  if located.phrase is :dated(_, _)
      and located.run is not none
      and calendar.parse_weekday(tokens.text(located.end + 1)) is not none {
    return false
  }

  is_joined =
    earlier.last() is some(last) and last.takes_limits and are_joined(tokens, last, located, false)
  @may_repeat(located)
    or (is_on_bare_weekday(located) and (is_joined or not @repeat_words.is_empty()))
}

// The times in a list share their gaps. One with no start of its own takes the last before it, and
// one with no end takes the next after it, or else the nearest on the other side.
fn Context.limits_for(self, list: [Located], index: Size) -> List<SaidLimit> {
  if not @may_repeat(list[index]) and not is_on_bare_weekday(list[index]) { return [] }
  starts = list.map(located => located.bounds.filter(bound => bound.limit is :start(_)))
  ends = list.map(located => located.bounds.filter(bound => bound.limit is :end(_)))
  start = starts[..index + 1].last_where(own => not own.is_empty())
    else starts.first_where(own => not own.is_empty())
    else []
  end = ends[index..].first_where(own => not own.is_empty())
    else ends.last_where(own => not own.is_empty())
    else []
  limits = (start + end).map(bound => bound.limit) + list.flat_map(located => located.gaps)
  limits.map(limit => @checked(limit))
}

// After "in March", "the 15th" needn't be the coming one.
fn Context.checked(self, limit: SaidLimit) -> SaidLimit {
  if @names_other_period and limit.depends_on_context() { limit.unknown() } else { limit }
}

fn is_on_bare_weekday(located: Located) -> Bool {
  :dated(days, [_, ..]) = located.phrase else return false
  not located.is_left_out and days.any(day => day.bare_weekday is not none)
}
