import ./calendar { hour }
import ./samples { dana, member_in, utc }

// 14:00 in UTC on the 52 Mondays from 11 January 2027.
fn mondays() -> List<Span> {
  List
    .filled_by(52, i => utc("2027-01-11 14:00") + 24h * (7 * i))
    .map(start => Span { start, end: start })
}

fn date(text: Str) -> Date { Date.parse(text) else panic("bad date") }

test "the usual time is the commonest, and the others are shifts" {
  series = series_for(member_in("dana", "Asia/Jerusalem", "Sun-Thu 09:00-17:00"), mondays())
  expect series.usual.time.start == 17 * hour
  expect series.usual.dates == [(date("2027-03-29"), date("2027-10-25"))]
  expect series.usual.days == [(:monday, :off)]

  [winter] = series.shifts else panic("not one shift")
  expect winter.time.start == 16 * hour
  expect winter.dates
    == [(date("2027-01-11"), date("2027-03-22")), (date("2027-11-01"), date("2028-01-03"))]
  expect winter.days == [(:monday, :at_work)]
}

expect series_for(member_in("aiko", "Asia/Tokyo", "Mon 09:00-17:00"), mondays()).shifts == []
expect series_for(dana(), mondays()[..1]).last_date() == date("2027-01-11")
