// Dates and times for the tests to draw, and the ways in which a sender writes them.
import sim
import time { Date }
import ./calendar { add_days, date_text, weekday_of }

// Counts from Saturday 9 January 2027, which is when chat.tests sends a message.
pub fn from_today(days: Int) -> Date { add_days(Date { year: 2027, month: 1, day: 9 }, days) }

// Draws one of the clear ways to write a date.
pub fn written(date: Date) -> Text {
  month = time.month_names[date.month - 1]
  sim.one_of([
    "{month} {date.day}",
    "{month[..3]}. {date.day}th",
    "the {date.day}th of {month}",
    "{date}",
    "{weekday_of(date).short} {date_text(date)}",
    "{weekday_of(date).short}, {date_text(date)}",
  ])
}

// Writes an hour of the day as on a 12-hour clock, with no am or pm.
pub fn twelve_hour(hours: Int) -> Text { "{(hours + 11) % 12 + 1}" }
