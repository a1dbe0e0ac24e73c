// A recurring time is never shown as certain on days or in weeks that its words rule out.
import sim
import ./calendar { Weekday }
import ./chat { all_told, dana_reads, which_day }

test "a time that isn't every week isn't shown as weekly" {
  message = each(
    "biweekly on Mondays at 10am",
    "Our monthly review is on Mondays at 10am",
    "Mondays at 10am every other week",
    "Mon-Wed at 10am next week",
  )

  expect dana_reads(message) == [which_day]
}

test "another sentence's repeat word leaves a weekly time as it is" {
  expect dana_reads("The monthly report is late. We meet on Mondays at 10am")
    == dana_reads("Mondays at 10am")
  expect dana_reads("We meet on Mondays at 10am, next week too") == dana_reads("Mondays at 10am")
}

test "days after a daily time narrow it" {
  message = each("daily at 10am on weekdays", "10am daily Mon-Fri", "every day at 10am, Mon-Fri")
  expect all_told(message) == all_told("Mon-Fri at 10am")
}

test "days that start a clause, or have a time of their own, don't narrow a daily time" {
  rest = each(", Fridays are optional", " Fridays included", ", Fridays at 9am")
  expect dana_reads("every day at 10am{rest}")[0] == dana_reads("every day at 10am")[0]
}

test "days after the last of several daily times may be about them all" {
  (daily, weekdays) = (dana_reads("daily at 9am")[0], dana_reads("weekdays at 9am")[0])
  expect dana_reads("daily at 9am and 3pm on weekdays")
    == ["{which_day}: {daily}; or {weekdays}", dana_reads("weekdays at 3pm")[0]]
  expect dana_reads("daily at 9am, and 3pm on weekdays")[0] == daily
}

test "wherever it's said that some weeks are missed, no weekly time is shown" (weekday: Weekday) {
  often = sim.one_of([
    "biweekly", "bi-weekly", "fortnightly", "monthly", "quarterly", "every other week",
    "every second week", "every 2 weeks", "every three weeks", "alternate weeks", "once a month",
    "twice a month",
  ])

  call = sim.one_of([
    "{weekday.name}s at 10am",
    "10am on {weekday.name}s",
    "every {weekday.name} at 10am",
    "{weekday.short}-{Weekday.all[(Int(weekday) + 2) % 7].short} 10-11 am",
  ])

  message = sim.one_of([
    "{call} {often}",
    "{call} ({often})",
    "{often}, {call}",
    "We meet {often} in the lab, {call}",
    "It's {call}, but only {often}.",
  ])

  expect (message, dana_reads(message)) == (message, [which_day])
}

test "a daily time on some days is the same as a time on those days" (
  first: Weekday,
  last: Weekday,
) {
  days = sim.one_of([
    "{first.short}-{last.short}",
    "{first.name}s and {last.name}s",
    "weekdays",
    "working days",
  ])

  daily = sim.one_of(["daily", "every day", "each morning"])
  call = sim.one_of(["{daily} at 10am", "10am {daily}", "{daily} at 10am ET", "10am ET {daily}"])
  message = sim.one_of(["{call} on {days}", "{call} {days}.", "{call}, {days}", "{call} ({days})"])
  expect (message, all_told(message)) == (message, all_told("{days} at 10am"))
}

test "days with words after them may or may not narrow a daily time" {
  (daily, mondays) = (dana_reads("daily at 10am")[0], dana_reads("Mondays at 10am")[0])
  expect dana_reads("daily at 10am on Mondays {each("we skip", "please")}")
    == ["{which_day}: {daily}; or {mondays}"]
}
