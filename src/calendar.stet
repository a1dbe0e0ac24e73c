// Days of the week, and how dates and times are written in everything that the broker sends.
import time { Date }

pub const minute = 60
pub const hour = 60 * minute
pub const day = 24 * hour
pub const week = 7 * day

// The years that a message may name. They leave room at both ends of the calendar for any offset.
pub const min_year = 1000
pub const max_year = 9000

// Seconds on the clock's face since midnight.
pub type SecondOfDay = Int where 0 <= it < day

pub table Weekday | short: Str {
  monday          | "Mon"
  tuesday         | "Tue"
  wednesday       | "Wed"
  thursday        | "Thu"
  friday          | "Fri"
  saturday        | "Sat"
  sunday          | "Sun"
}

pub fn weekday_of(date: Date) -> Weekday { Weekday.all[date.weekday() - 1] }

pub fn add_days(date: Date, days: Int) -> Date {
  date.plus_days(days) else panic("dates stay far from the ends of the calendar")
}

// Reads a name in lower case, which may be cut short as in "thu" or "thurs".
pub fn parse_weekday(word: Str) -> Weekday? {
  if word is not ("mon" | "tue" | "tues" | "wed" | "weds" | "thu" | "thur" | "thurs" | "fri" | "sat"
      | "sun") {
    return Weekday.from_name(word)
  }

  Weekday.all[try Weekday.all.find_where(weekday => weekday.name.starts_with(word[..3]))]
}

// Returns how many days it is until `other` next comes, which is 0 if it's this day.
pub fn Weekday.days_until(self, other: Weekday) -> Int { (Int(other) - Int(self)).floor_mod(7) }

// Lists the days from this one to `last`, which may be in the next week.
pub fn Weekday.through(self, last: Weekday) -> List<Weekday> {
  List.filled_by(@days_until(last) + 1, i => Weekday.all[(Int(self) + i) % 7])
}

// Writes a time as 09:30, with seconds only if it has some.
pub fn time_text(second: SecondOfDay) -> Text {
  text = "{(second / hour).zero_pad(2)}:{(second % hour / minute).zero_pad(2)}"
  if second % minute == 0 { text } else { "{text}:{(second % minute).zero_pad(2)}" }
}

// Writes a date as 9 Jan 2027, which can't be read with its day and month swapped.
pub fn date_text(date: Date) -> Text {
  "{date.day} {time.month_names[date.month - 1][..3]} {date.year}"
}

expect Weekday.sunday.through(:tuesday) == [:sunday, :monday, :tuesday]
expect parse_weekday("thurs") == :thursday and parse_weekday("month") is none
expect time_text(9 * hour + 5) == "09:00:05"
