import sim
import ./calendar { minute }
import ./member { Member }
import ./mentions { find_mentions }
import ./samples { dana, member_in, occasion, sam, utc }

// Interprets a message that's sent on Thursday 7 January 2027, at 16:00 in Israel.
fn means(sender: Member, message: Str, at: Str = "2027-01-07 14:00") -> Meaning {
  [mention] = find_mentions(message) catch _ { panic("too many") } else panic("not one mention")
  interpret(mention, occasion(sender, [dana(), sam()], at))
}

fn once(at: Str) -> Reading { :once(Span { start: utc(at), end: utc(at) }) }

fn shown(month: time.Month, day_of_month: time.Day, minutes: Int) -> Wall {
  wall.after_midnight(Date { year: 2027, month, day: day_of_month }, minutes * minute)
}

test "a time is on the sender's clock and calendar" {
  expect means(dana(), "tomorrow at 3 pm") == :certain(once("2027-01-08 13:00"))
  expect means(sam(), "tomorrow at 3 pm") == :certain(once("2027-01-08 20:00"))
  expect means(sam(), "tomorrow at 3 pm", "2027-01-08 03:00") == :certain(once("2027-01-08 20:00"))
  expect means(sam(), "March 15 at 3 pm") == :certain(once("2027-03-15 19:00"))
  expect means(sam(), "in 2 hours", "2027-03-14 06:00") == :certain(once("2027-03-14 08:00"))
}

test "a time with no day is today, and is flagged once it has passed" {
  expect means(dana(), "at 4 pm") == :certain(once("2027-01-07 14:00"))
  expect means(dana(), "at 3 pm")
    == :flagged([:which_day], [once("2027-01-07 13:00"), once("2027-01-08 13:00")])
  expect means(dana(), "3-5 pm") == means(dana(), "today 3-5 pm")
  expect means(dana(), "by midnight") == :certain(once("2027-01-07 22:00"))
}

test "ambiguous words are flagged, with each reading" {
  expect means(dana(), "Monday at nine")
    == :flagged([:am_or_pm], [once("2027-01-11 07:00"), once("2027-01-11 19:00")])
  expect means(dana(), "3/2 at noon")
    == :flagged([:which_day], [once("2027-02-03 10:00"), once("2027-03-02 10:00")])
  expect means(dana(), "Friday at midnight")
    == :flagged([:which_day], [once("2027-01-07 22:00"), once("2027-01-08 22:00")])
  expect means(dana(), "next week at noon") == :flagged([:which_day], [])
  expect means(dana(), "30 Feb at noon") == :flagged([:no_such_date], [])
}

test "a time that the clocks skip or repeat is flagged" {
  expect means(sam(), "March 14 at 2:30 am") == :flagged([:skipped(shown(3, 14, 150))], [])
  expect means(sam(), "March 14, 1-2:30 am") == :flagged([:skipped(shown(3, 14, 150))], [])
  expect means(dana(), "March 14 at 2:30 am") == :certain(once("2027-03-14 00:30"))
  expect means(sam(), "2027-11-07 01:30")
    == :flagged([:repeated(shown(11, 7, 90))], [once("2027-11-07 05:30"), once("2027-11-07 06:30")])
}

test "a whole day needn't have 24 hours, or any" {
  expect means(sam(), "March 14")
    == :certain(:whole_day(Span { start: utc("2027-03-14 05:00"), end: utc("2027-03-15 04:00") }))
  samoan = member_in("sina", "Pacific/Apia", "Mon 09:00-17:00")
  expect means(samoan, "30 Dec 2011") == :flagged([:no_such_date], [])
}

test "a time may name its clock" {
  message = each(
    "tomorrow at 3 pm ET",
    "3 pm EST tomorrow",
    "3 pm tomorrow, New York time",
    "Friday 3pm your time",
    "Friday at 3 pm Sam's time",
    "8 Jan 20:00 UTC",
    "2027-01-08T20:00:00.000Z",
    "2027-01-08T12:00-08:00",
    "2027-01-08 22:00:00 +0200",
  )
  expect means(dana(), message) == :certain(once("2027-01-08 20:00"))
}

test "an abbreviation settles a repeated time, and is flagged out of its season" {
  expect means(dana(), "2027-11-07 01:30 EST") == :certain(once("2027-11-07 06:30"))
  expect means(dana(), "2027-11-07 01:30 EDT") == :certain(once("2027-11-07 05:30"))
  expect means(dana(), "July 1 at 3 pm EST")
    == :flagged([:which_clock], [once("2027-07-01 19:00"), once("2027-07-01 20:00")])
  expect means(dana(), "Mondays at 3 pm EST") is :flagged([:which_clock], [_, _])
  expect means(dana(), "Mondays at 3 pm ET") == means(sam(), "Mondays at 3 pm")
}

test "a clock that isn't clear is never taken for the sender's" {
  expect means(
    dana(),
    "Friday 3 pm {each("AEST", "Narnia time", "in Paris", "Lee's time", "lee2's time")}",
  ) == :flagged([:which_clock], [])
  message = each("Friday 3 pm local time", "All times are ET. Friday at 3 pm?")
  expect means(dana(), message)
    == :flagged([:which_clock], [once("2027-01-08 13:00"), once("2027-01-08 20:00")])
}

test "tomorrow is unclear if the sender's date isn't that of the named clock" {
  expect means(dana(), "tomorrow at 3 pm ET", "2027-01-07 23:00")
    == :flagged([:which_day], [once("2027-01-08 20:00"), once("2027-01-09 20:00")])
}

test "an abbreviation is unclear if someone in the room has another use for it" {
  mentions = find_mentions("Friday 3 pm IST")
  room = [dana(), member_in("ravi", "Asia/Kolkata", "Mon-Fri 09:00-17:00")]
  expect interpret(mentions[0], occasion(dana(), room))
    == :flagged([:which_clock], [once("2027-01-08 09:30"), once("2027-01-08 13:00")])
}

test "a recurring time has a reading for each way to take its days, its time and its clock" {
  var expected = List<Reading>()
  for days in ["Sun-Thu", "Mon-Fri"] {
    for time in ["9 am", "9 pm"] {
      for clock in ["Israel time", "ET"] {
        expected.append(means(dana(), "{days} at {time} {clock}").readings())
      }
    }
  }

  expect means(dana(), "weekdays at nine local time")
    == :flagged([:am_or_pm, :which_day, :which_clock], expected)
}

fn occurrences(message: Str) -> List<Span> {
  meaning = interpret(find_mentions(message)[0], occasion(sam(), []))
  :certain(:recurring(spans, _)) = meaning else panic("not certain")
  spans
}

test "today can be left out of a daily time" {
  expect occurrences("every day at 10am except today") == occurrences("every day at 10am")[1..]
}

type DaysAhead = Int where 1 <= it <= 366

test "leaving dates out takes away their occurrences, and no others" (offsets: [DaysAhead; 2]) {
  dates = offsets.map(offset => calendar.add_days(Date { year: 2027, month: 1, day: 7 }, offset))
  (time, days_late) = sim.one_of([("day at 10am", 0), ("day at 23:00-00:30", 0), ("night at 3", 1)])
  expected = occurrences("every {time}").filter(span => {
    not dates.has(calendar.add_days(wall_at(sam().zone.value, span.start).date, -days_late))
  })

  expect occurrences("every {time} except {dates[0]} and {dates[1]}") == expected
}
