// Puts each of a phrase's times on each of its days, going by the rest of the message.
part of mentions

// One of a phrase's days, with one of its times if it has any.
data Offer {
  subject: Subject,
  other_ways: List<OtherWay<Subject>> = [],
  may_be_on_other_clock: Bool = false,
}

// `is_joined` says whether the phrase is in a list with a recurring time.
fn offers(located: Located, context: Context, is_joined: Bool) -> List<Offer> {
  is_unknown = located.is_left_out or located.is_modified
  match located.phrase {
    :from_now(seconds) => [Offer { subject: :from_now(seconds) }]
    :recurring(_, []) if located.is_left_out => [Offer { subject: :whole_day([]) }]
    :recurring(days, []) => coming_days(days, located.left_out).map(subject => Offer { subject })
    :recurring(days, slots) => slots.map(slot => {
      choices: List<Recurrence> = if is_unknown or slot.is_between_days { [] } else { days.choices }
      offer_of(slot, timing => :recurring(choices, timing.during(days.part)))
    })
    :dated([], slots) =>
      slots.map(slot => offer_of(slot, timing => context.lone_time(timing.periods, located)))
    :dated(days, slots) => days.flat_map(day => {
      may_be_weekly = is_joined and day.bare_weekday is not none and not slots.is_empty()
      is_doubted = is_unknown or context.casts_doubt_on(day, may_be_weekly)
      choices: List<Day> = if is_doubted { [] } else { day.choices }
      if slots.is_empty() { return [Offer { subject: untimed(choices, day.part) }] }
      slots.map(slot => offer_of(slot, timing => {
        if slot.is_between_days { return Subject.timed([], timing.periods) }
        if located.run is some(run) {
          weekdays = run + days.filter_map(listed => listed.bare_weekday)
          return Subject.once_or_repeating(choices, timing.during(day.part), :on(weekdays))
        }

        context.time_on(day, choices, timing.during(day.part), may_be_weekly)
      }))
    })
  }
}

// `subject_for` puts one way to take the slot on its day.
fn offer_of(slot: Slot, subject_for: fn(Timing) -> Subject) -> Offer {
  subject = subject_for(slot.timing)
  Offer {
    subject,
    other_ways: other_subjects(slot.timing, subject, subject_for),
    may_be_on_other_clock: slot.may_be_on_other_clock,
  }
}

// Lists the ways that come to something other than `plain`, each followed by its own.
fn other_subjects(
  timing: Timing,
  plain: Subject,
  subject_for: fn(Timing) -> Subject,
) -> List<OtherWay<Subject>> {
  var ways = List<OtherWay<Subject>>()
  for way in timing.other_ways {
    subject = subject_for(way.value)
    if subject == plain { continue }
    ways.push(OtherWay { reason: way.reason, value: subject })
    ways.append(other_subjects(way.value, subject, subject_for))
  }

  ways
}

// A range may only be a call's old time and its new one after a word such as "move".
fn Located.ways_that_count(self, tokens: Tokens, offer: Offer) -> List<OtherWay<Subject>> {
  if @is_counted_from { return [] }
  offer.other_ways.filter(
    way => way.reason is not :rescheduled or follows_reschedule_word(tokens, @start)
  )
}

// Words can't tell "a daily call at 9" from "the daily report at 9", so both may repeat.
fn Context.lone_time(self, periods: List<Period>, located: Located) -> Subject {
  days = @days_for_lone_time(located)
  if @loose_repeat_words.is_empty() { return :timed(days, periods) }
  :once_or_repeating(
    days,
    periods,
    if @loose_repeat_words.has(:daily) { every_day() } else { none },
  )
}

// Any repeat word casts doubt on a bare weekday, even one that's part of a recurring time.
fn Context.time_on(
  self,
  day: SaidDay,
  choices: List<Day>,
  periods: List<Period>,
  may_be_weekly: Bool,
) -> Subject {
  if day.bare_weekday is some(weekday) and (may_be_weekly or not @repeat_words.is_empty()) {
    repeats: Recurrence? = if may_be_weekly or @repeat_words.has(:weekly) {
      :on([weekday])
    } else {
      none
    }

    :once_or_repeating(choices, periods, repeats)
  } else if day.is_day_of_month_alone() and not @loose_repeat_words.is_empty() {
    :once_or_repeating(choices, periods, none)
  } else {
    :timed(choices, periods)
  }
}

// With no time, "every Friday" is restated as the coming Friday. "Every day" needs no note.
fn coming_days(days: SaidRecurrence, left_out: [Weekday]) -> List<Subject> {
  var weekdays = List<Weekday>()
  for choice in days.choices {
    :on(named) = choice else return []
    for weekday in named { weekdays.push_unique(weekday) }
  }

  if weekdays.size >= 7 { return [] }
  kept = weekdays.filter(weekday => not left_out.has(weekday))
  if kept.is_empty() {
    [:whole_day([])]
  } else {
    kept.map(weekday => untimed([:this(weekday)], days.part))
  }
}

fn untimed(days: [Day], said_part: DayPart?) -> Subject {
  if said_part is some(part) { :part_of_day(days, own_hours(part)) } else { :whole_day(days) }
}

// A time with no day beside it may be on any day that the message names. Its day is unknown if
// the message leaves out any that aren't left out of it.
fn Context.days_for_lone_time(self, located: Located) -> List<Day> {
  leaves_out_more = @exceptions.any(
    exception => exception.dates.any(written => not located.gaps.has(written.limit))
      or exception.weekdays.any(day => not located.left_out.has(day))
  )
  if @names_other_period or @may_name_a_day or leaves_out_more { return [] }
  if @named_days.is_empty() { [:unstated] } else { [Day.from_today(0)] + @named_days }
}

// After "next week is better", "Monday" needn't be the coming one. Nor need it near "every week",
// unless it's already read both ways, or in "Monday in two weeks".
fn Context.casts_doubt_on(self, day: SaidDay, may_be_weekly: Bool) -> Bool {
  is_weeks_away = day.choices.any(choice => choice is :from_today(days) and days >= 7)
  (@names_other_period or is_weeks_away or (@says_every_week and not may_be_weekly))
    and day.choices.any(choice => choice.depends_on_context())
}
