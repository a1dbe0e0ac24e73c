fn hours(text: Str) -> WorkWeek { parse_work_week(text) else panic("bad hours") }

test "an Israeli week runs from Sunday, and may have a short Friday" {
  work = hours("Sun-Thu 09:00-18:00, fri 09:00-13:00")
  expect work.includes(:sunday, 9 * hour) and not work.includes(:sunday, 9 * hour - 1)
  expect work.includes(:thursday, 18 * hour - 1) and not work.includes(:thursday, 18 * hour)
  expect work.includes(:friday, 12 * hour) and not work.includes(:friday, 14 * hour)
  expect not work.includes(:saturday, 12 * hour)
}

test "a night shift runs into the next day, even at the end of the week" {
  work = hours("Sunday 22:00-06:00")
  expect work.includes(:sunday, 23 * hour) and work.includes(:monday, 5 * hour)
  expect not work.includes(:sunday, 5 * hour) and not work.includes(:monday, 23 * hour)
}

test "someone may always be at work" (weekday: Weekday, second: SecondOfDay) {
  expect hours("Mon-Sun 00:00-24:00").includes(weekday, second)
}

test "hours that aren't clear are refused" {
  text = each(
    "",
    "Mon",
    "Mon 9-5",
    "Mon 09:00",
    "Mon 09:00-09:00",
    "Mon 24:00-06:00",
    "Mon- 09:00-17:00",
    "Mon 09:00-17:60",
    "Mon 09:00-17:00,",
  )
  expect parse_work_week(text) is none
}

expect parse_work_week("Mon-Sun 09:00-10:00,".repeat(10) + "Mon 11:00-12:00") is none
