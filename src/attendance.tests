import ./hours { Shift, WorkWeek }
import ./samples { dana, member_in, sam, utc }

fn during(member: Member, start: Str, end: Str) -> Attendance {
  attendance(member, Span { start: utc(start), end: utc(end) })
}

test "the two weekends differ" {
  expect is_at_work(sam(), utc("2027-01-08 15:00"))
    and not is_at_work(dana(), utc("2027-01-08 15:00"))
  expect is_at_work(dana(), utc("2027-01-10 15:00"))
    and not is_at_work(sam(), utc("2027-01-10 15:00"))
}

test "a call may end as the working day does, but not start then" {
  expect during(dana(), "2027-01-07 15:00", "2027-01-07 16:00") == :at_work
  expect during(dana(), "2027-01-07 15:00", "2027-01-07 16:01") == :partly_off
  expect during(dana(), "2027-01-07 16:00", "2027-01-07 16:00") == :off
}

test "work next starts when the clock first shows a working hour" {
  night = member_in("kim", "America/New_York", "Sun 02:30-03:30")
  expect next_at_work(night, utc("2027-03-13 12:00")) == utc("2027-03-14 07:00")
  skipped = member_in("kim", "America/New_York", "Sun 02:00-03:00")
  expect next_at_work(skipped, utc("2027-03-13 12:00")) == utc("2027-03-21 06:00")
  repeated = member_in("kim", "America/New_York", "Sun 01:00-01:30")
  expect next_at_work(repeated, utc("2027-11-07 05:30")) == utc("2027-11-07 06:00")
}

type Quarters = Int where 0 <= it < 96

// The spans are around the nights on which New York's clocks change, and so are the shifts.
test "attendance agrees with checking every quarter of an hour" (
  shifts: [(Bool, Quarters, Quarters)],
  is_spring: Bool,
  from: Quarters,
  length: Quarters,
) {
  work = shifts.map(((is_sunday, start, extra)) => Shift {
    weekday: if is_sunday { :sunday } else { :saturday },
    start: 900 * start,
    length: 900 * (extra + 1),
  })

  var member = sam()
  member.profile.hours = WorkWeek { shifts: work }
  start = utc(if is_spring { "2027-03-13 18:00" } else { "2027-11-06 18:00" }) + 15m * from
  at_work = List.filled_by(length + 1, i => is_at_work(member, start + 15m * i))
  expected: Attendance = if not at_work.has(false) {
    :at_work
  } else if at_work.has(true) {
    :partly_off
  } else {
    :off
  }

  expect attendance(member, Span { start, end: start + 15m * (length + 1) }) == expected
}
