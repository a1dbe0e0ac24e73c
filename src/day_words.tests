import ./tokens { tokenize }

// Reads a day that has to take up all of `text`.
fn said(text: Str) -> SaidDay {
  tokens = tokenize(text)
  found = read_day(tokens, 0) else panic("no day")
  if found.next != tokens.items.size { panic("only a part is a day") }
  found.value
}

fn dated(day: Int, month: Int?, year: Int? = none) -> Day { :date(SaidDate { day, month, year }) }

test "days are named from today" {
  expect said(each("day after tomorrow", "in two days")).choices == [:from_today(2)]
  expect said("in a week").choices == [:from_today(7)]
  expect said("Tomorrow morning") == SaidDay { choices: [:from_today(1)], part: :morning }
  expect said("tonight") == SaidDay { choices: [:night(0)], part: :night }
}

test "a weekday may be named with its week" {
  expect said(each("Monday", "mon", "this coming Monday")).choices == [:plain(:monday)]
  expect said("next Fri").choices == [:next(:friday)]
  expect said(each("Sunday next week", "next week on Sunday")).choices == [:in_week(:sunday, 1)]
}

test "a date may be written in many ways, and 3/4 is two dates" {
  expect said(
    each(
      "2027-03-14",
      "March 14th, 2027",
      "the 14th of March 2027",
      "14-Mar-2027",
      "3/14/27",
      "14.3.2027",
    )
  ).choices == [dated(14, 3, 2027)]
  expect said("3/4").choices == [dated(4, 3), dated(3, 4)]
  expect said("Monday the 11th").choices == [:date(SaidDate { day: 11, weekday: :monday })]
}

expect said(each("sat", "24/7", "the 3rd", "may 5", "1.2.23")).needs_time
expect not said(each("Saturday", "May 5", "3/4/27", "Mon 3/4")).needs_time

expect read_day(
  tokenize(each("3.4", "3-4", "13/13", "March 2027", "Jan 3 pm", "March 3:30", "next week")),
  0,
) is none

expect read_days(tokenize("Monday, Tuesday or on Friday"), 0)?.value.size == 3
expect read_days(tokenize("Monday, Tuesday at 3"), 0)?.next == 1
