// A time that's given for several days is never shown as certain for just some of them.
import ./chat { dana_reads, once_or_repeating, sam_is_told, which_day }

test "a list of days may be joined in other ways" {
  expect dana_reads("Sun & Mon at 10am") == dana_reads("Sunday and Monday at 10am")
  message = each(
    "on Fridays and on Mondays at 10am",
    "every Friday and every Monday at 10am",
    "10am on Fridays and on Mondays",
    "every Fri. and Mon. at 10am",
    "every Fri + Mon at 10am",
  )

  expect dana_reads(message) == dana_reads("Fridays and Mondays at 10am")
}

test "a choice of recurring days has a reading for each" {
  (fridays, mondays) = (dana_reads("Fridays at 10am")[0], dana_reads("Mondays at 10am")[0])
  expect dana_reads(each("Fridays or Mondays at 10am", "10am on Fridays or Mondays"))
    == ["{which_day}: {fridays}; or {mondays}"]
}

test "a run of weekdays with a time may be a schedule" {
  (friday, week) = (dana_reads("Friday 9am-5pm")[0], dana_reads("Mon-Fri 9am-5pm")[0])
  expect dana_reads(each("Mon to Fri 9am-5pm", "Mon, Tue, Wed, Thu, Fri 9am-5pm"))
    == ["{once_or_repeating}: {friday}; or {week}"]
  expect sam_is_told("10am Mon to Fri").has("OFF dana")
}

test "the end of a range of dates isn't taken for all of it" {
  message = each(
    "19-21 March at 10am",
    "19 or 20 Jan at 10am",
    "10am on March 19 or 20",
    "Sun-Thu next week at 10am",
  )

  expect dana_reads(message) == [which_day]
}

test "two days with only a comma between them are no list" {
  expect dana_reads("I can't do Sunday, Monday at 10am?")[1] == dana_reads("Monday at 10am")[0]
}
