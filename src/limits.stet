// The dates on which a recurring time doesn't fall, although they're on its weekdays.
import time { Date }
import ./days { Day }
import ./wall { Wall }

// A limit as it was said. A list of days has all that the words could mean, and is empty if that
// can't be told.
pub type SaidLimit =
  | start(List<Day>)
  | end(List<Day>)
  | gap(first: List<Day>, last: List<Day>)
  | months(List<Int>, year: Int?)

// A limit, and the tokens from `start` up to `end` that are flagged if it's unclear.
pub data WrittenLimit { limit: SaidLimit, start: Int, end: Int }

// A start and an end are kept, and both dates of a gap are left out. Months with no year are left
// out of every year.
pub type Limit =
  | start(Date)
  | end(Date)
  | gap(first: Date, last: Date)
  | months(List<Int>, year: Int?)

pub fn Limit.allows(self, date: Date) -> Bool {
  claim result != @rules_out(date)

  match self {
    :start(first) => first <= date
    :end(last) => date <= last
    :gap(first, last) => date < first or last < date
    :months(months, year) => not months.has(date.month) or (year else date.year) != date.year
  }
}

pub spec fn Limit.rules_out(self, date: Date) -> Bool {
  match self {
    :start(first) => date < first
    :end(last) => date > last
    :gap(first, last) => first <= date <= last
    :months(months, none) => months.has(date.month)
    :months(months, some(year)) => months.has(date.month) and date.year == year
  }
}

// Returns the limits that are clear. A guess at another could hide a shift.
pub fn clear_limits(said: [SaidLimit], sent: Wall) -> List<Limit> {
  claim every each in said {
    if each.settled(sent) is some(limit) { result.has(limit) }
  }

  claim every limit in result {
    any each in said { each.settled(sent) == limit }
  }

  said.filter_map(each => each.settled(sent))
}

// Returns the limit, if it can only mean one thing when the sender's clock shows `sent`.
pub fn SaidLimit.settled(self, sent: Wall) -> Limit? {
  match self {
    :start(days) => :start(try only_date(days.flat_map(named => named.dates(sent))))
    :end(days) => :end(try coming_date(days, sent))
    :gap(first_days, last_days) => {
      (first, last) = (try coming_date(first_days, sent), try coming_date(last_days, sent))
      if first <= last { :gap(first, last) } else { none }
    }
    :months(months, year) => :months(months, year)
  }
}

// A date with no year is the coming one here, even if it also came lately.
fn coming_date(days: [Day], sent: Wall) -> Date? {
  only_date(days.flat_map(named => {
    dates = named.dates(sent)
    if named is :date(_) { dates.last_items(1).map(date => date) } else { dates }
  }))
}

fn only_date(dates: [Date]) -> Date? {
  first = try dates.first()
  if dates.all(date => date == first) { first } else { none }
}

// The same kind of limit, on a day that can't be told.
pub fn SaidLimit.unknown(self) -> SaidLimit {
  match self {
    :start(_) => :start([])
    :end(_) => :end([])
    :gap(_, _) | :months(_, _) => :gap([], [])
  }
}

// Whether talk of another week or month could change it.
pub fn SaidLimit.depends_on_context(self) -> Bool {
  match self {
    :start(days) | :end(days) => days.any(day => day.depends_on_context())
    :gap(first, last) => (first + last).any(day => day.depends_on_context())
    :months(_, _) => false
  }
}

pub fn WrittenLimit.unknown(self) -> WrittenLimit {
  WrittenLimit { ..self, limit: @limit.unknown() }
}
