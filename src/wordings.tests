// Dates and times for the tests to draw, and the ways in which a sender writes them.
import sim
import time { Date }
import ./calendar { Weekday, add_days, date_text, weekday_of }

// Counts from Saturday 9 January 2027, which is when chat.tests sends a message.
pub fn from_today(days: Int) -> Date { add_days(Date { year: 2027, month: 1, day: 9 }, days) }

// Draws one of the clear ways to write a date.
pub fn written(date: Date) -> Text {
  month = time.month_names[date.month - 1]
  sim.one_of([
    "{month} {date.day}",
    "{month[..3]}. {date.day}th",
    "the {date.day}th of {month}",
    "{date}",
    "{weekday_of(date).short} {date_text(date)}",
    "{weekday_of(date).short}, {date_text(date)}",
  ])
}

// Writes an hour of the day as on a 12-hour clock, with no am or pm.
pub fn twelve_hour(hours: Int) -> Text { "{(hours + 11) % 12 + 1}" }

pub const times: List<Text> = ["10am", "16:30", "9-11 am", "nine", "noon Israel time", "3pm EST"]

pub type Time = Int where 0 <= it < times.size

pub data Call { weekday: Weekday, time: Time, is_time_first: Bool }

pub fn Call.words(self) -> Text {
  time = times[@time]
  if @is_time_first { "at {time} on {@weekday.name}" } else { "on {@weekday.name} at {time}" }
}
