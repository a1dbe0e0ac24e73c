// Lists what `day` could mean at noon on that day of January 2027, whose 10th is a Sunday.
fn said_on(today: Int, day: Day) -> Text {
  now = Wall { date: Date { year: 2027, month: 1, day: today }, second: 12 * hour }
  day.dates(now)
    .map(date => calendar.date_text(date).trim_suffix(" 2027").replace(" Jan", ""))
    .join(", ")
}

test "a weekday is the coming one, but on that day it may be either" {
  expect said_on(7, :plain(:monday)) == "11"
  expect said_on(7, :plain(:thursday)) == "7, 14"
  expect said_on(7, :this(:thursday)) == "7"
}

test "next and last are only clear if the nearest such day is in another week" {
  expect said_on(7, :next(:monday)) == "11"
  expect said_on(7, :next(:thursday)) == "14"
  expect said_on(7, :next(:friday)) == "8, 15"
  expect said_on(7, :last(:thursday)) == "31 Dec 2026"
  expect said_on(7, :last(:monday)) == "28 Dec 2026, 4"
}

test "Sunday starts some people's week and ends other people's" {
  expect said_on(7, :in_week(:sunday, 1)) == "10, 17"
  expect said_on(10, :in_week(:tuesday, 1)) == "12, 19"
  expect said_on(11, :in_week(:tuesday, 1)) == "19"
}

test "a date with no year is the coming one, or perhaps one that has just passed" {
  expect said_on(7, :date(SaidDate { day: 7, month: 1 })) == "7"
  expect said_on(7, :date(SaidDate { day: 1, month: 9 })) == "1 Sep"
  expect said_on(7, :date(SaidDate { day: 20, month: 12 })) == "20 Dec 2026, 20 Dec"
  expect said_on(7, :date(SaidDate { day: 29, month: 2 })) == "29 Feb 2028"
  expect said_on(7, :date(SaidDate { day: 15 })) == "15"
  expect said_on(31, :date(SaidDate { day: 30 })) == "30, 30 Mar"
}

test "a date has to exist, and to be on the weekday that's named" {
  expect said_on(7, :date(SaidDate { day: 30, month: 2 })) == ""
  expect said_on(7, :date(SaidDate { day: 1, month: 1, year: 9999 })) == ""
  expect said_on(7, :date(SaidDate { day: 12, month: 1, weekday: :monday })) == ""
  expect said_on(7, :date(SaidDate { day: 20, month: 12, weekday: :monday })) == "20 Dec"
}

test "in the small hours, tonight may be the night that isn't over" {
  now = Wall { date: Date { year: 2027, month: 1, day: 7 }, second: hour }
  expect Day.night(0).dates(now).map(date => Int(date.day)) == [6, 7]
}
