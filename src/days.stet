// The ways to name a day, and the dates that each could mean.
import time { Date }
import ./calendar { Weekday, hour, weekday_of }
import ./wall { Wall }

pub type Day =
  | unstated  // of a time with no day, which is today or, if that has passed, perhaps tomorrow
  | from_today(days: Int)
  | night(days: Int)  // "tonight" is 0, and "last night" is -1
  | plain(Weekday)
  | this(Weekday)
  | next(Weekday)
  | last(Weekday)
  | in_week(Weekday, weeks: Int)
  | date(SaidDate)

// A date as it was written, which may not exist.
pub data SaidDate { day: Int, month: Int? = none, year: Int? = none, weekday: Weekday? = none }

// A date with no year that passed this few days ago may be the one that's meant.
const recent_days = 90

// Returns every date that the day could be, if it's said when the clock shows `now`. There are none
// if no such date exists.
pub fn Day.dates(self, now: Wall) -> List<Date> {
  today = now.weekday()
  offsets: List<Int> = match self {
    :unstated => [0]
    :from_today(days) => [days]
    :night(days) => if days == 0 and now.second < 5 * hour { [-1, 0] } else { [days] }
    :plain(weekday) => if weekday == today { [0, 7] } else { [today.days_until(weekday)] }
    :this(weekday) => [today.days_until(weekday)]
    :next(weekday) => in_week(today, weekday, 1) + [7 - weekday.days_until(today)]
    :last(weekday) => in_week(today, weekday, -1) + [today.days_until(weekday) - 7]
    :in_week(weekday, weeks) => in_week(today, weekday, weeks)
    :date(said) => return said.dates(now.date)
  }

  var dates = List<Date>()
  for offset in offsets.sorted() { dates.push_unique(calendar.add_days(now.date, offset)) }
  dates
}

// Whether talk of another week or month could change which date this is.
pub fn Day.depends_on_context(self) -> Bool {
  match self {
    :unstated | :plain(_) | :last(_) => true
    :date(said) => said.month is none
    :from_today(_) | :night(_) | :this(_) | :next(_) | :in_week(_, _) => false
  }
}

// Returns this day in the week, month or year of `other`, if only that one names it. A "next" only
// reaches the days that come after it in a list.
pub fn Day.completed_by(self, other: Day, comes_after: Bool) -> Day? {
  match (self, other) {
    (:plain(weekday), :next(_)) if comes_after => :next(weekday)
    (:plain(weekday), :last(_)) if comes_after => :last(weekday)
    (:plain(weekday), :in_week(_, weeks)) => :in_week(weekday, weeks)
    (:date(own), :date(said)) if own.year is none =>
      :date(SaidDate { ..own, month: own.month else said.month, year: said.year })
    else => none
  }
}

// Returns how many days away a day of this or another week is. For some people a week starts on
// Sunday and for others on Monday, so there's an answer for each.
fn in_week(today: Weekday, weekday: Weekday, weeks: Int) -> List<Int> {
  [Weekday.sunday, :monday].map(first => {
    7 * weeks + first.days_until(weekday) - first.days_until(today)
  })
}

fn SaidDate.dates(self, today: Date) -> List<Date> {
  nearby = @candidates(today)
  if @year is not none { return nearby.filter(date => @suits(date)) }

  coming = nearby.filter(date => date >= today)
  latest = nearby.filter(date => @is_recent(date, today)).last_items(1)
  (latest.map(date => date) + coming.first_items(1)).filter(date => @suits(date))
}

// Lists the dates that have this day, month and year, going far enough to find a 29 February.
fn SaidDate.candidates(self, today: Date) -> List<Date> {
  month = @month else {
    months = List.filled_by(4, i => today.plus_months(i - 1) else panic("the calendar has ended"))
    return months.filter_map(date => Date.of(date.year, date.month, @day))
  }

  years: List<Int> = if @year is some(year) {
    [year]
  } else {
    List.filled_by(10, i => today.year - 1 + i)
  }

  years.filter_map(year => Date.of(year, month, @day))
}

// With no month, "the 5th" is only recent if it was in this month.
fn SaidDate.is_recent(self, date: Date, today: Date) -> Bool {
  0 < time.days_between(date, today) <= recent_days
    and (@month is not none or date.month == today.month)
}

fn SaidDate.suits(self, date: Date) -> Bool {
  calendar.min_year <= date.year <= calendar.max_year
    and (@weekday is none or @weekday == weekday_of(date))
}
