fn hours(text: Str) -> WorkWeek { parse_work_week(text) else panic("bad hours") }

test "an Israeli week runs from Sunday, and may have a short Friday" {
  work = hours("Sun-Thu 09:00-18:00, fri 09:00-13:00")
  expect work.includes(:sunday, 9 * hour) and not work.includes(:sunday, 9 * hour - 1)
  expect work.includes(:thursday, 18 * hour - 1) and not work.includes(:thursday, 18 * hour)
  expect work.includes(:friday, 12 * hour) and not work.includes(:friday, 14 * hour)
  expect not work.includes(:saturday, 12 * hour)
}

test "a night shift runs into the next day, even at the end of the week" {
  work = hours("Sunday 22:00-06:00")
  expect work.includes(:sunday, 23 * hour) and work.includes(:monday, 5 * hour)
  expect not work.includes(:sunday, 5 * hour) and not work.includes(:monday, 23 * hour)
}

test "someone may always be at work" (weekday: Weekday, second: SecondOfDay) {
  expect hours("Mon-Sun 00:00-24:00").includes(weekday, second)
}

test "hours that aren't clear are refused" {
  text = each(
    "",
    "Mon",
    "Mon 9-5",
    "Mon 09:00",
    "Mon 09:00-09:00",
    "Mon 24:00-06:00",
    "Mon- 09:00-17:00",
    "Mon 09:00-17:60",
    "Mon 09:00-17:00,",
  )
  expect parse_work_week(text) is none
}

expect parse_work_week("Mon-Sun 09:00-10:00,".repeat(10) + "Mon 11:00-12:00") is none

type FewShifts = List<(Weekday, u8, u8)> where 1 <= it.size <= 3

// Each shift starts and ends on a quarter of the day, so that many of them meet or overlap.
fn quartered(shifts: FewShifts) -> WorkWeek {
  WorkWeek {
    shifts: shifts.map(((weekday, start, length)) => Shift {
      weekday,
      start: Int(start) % 4 * 6 * hour,
      length: (1 + Int(length) % 4) * 6 * hour,
    }),
  }
}

test "two weeks have one outline just if they have the same hours" (
  first: FewShifts,
  more: FewShifts,
) {
  (one, other) = (quartered(first), quartered(more))
  both = WorkWeek { shifts: other.shifts + one.shifts }
  for work in [other, both] {
    is_same = Weekday.all.all(
      weekday => [0, 6, 12, 18].all(
        at => one.includes(weekday, at * hour) == work.includes(weekday, at * hour)
      )
    )

    expect (one.outline() == work.outline()) == is_same
  }
}
