import ./calendar { minute }
import ./samples { utc, zone_named }

fn new_york(at: Str) -> Text { stamp(zone_named("America/New_York"), utc(at)).describe() }

expect new_york("2027-01-10 03:30") == "Sat 9 Jan 2027 22:30 EST"
expect new_york("2027-03-14 07:00") == "Sun 14 Mar 2027 03:00 EDT"
expect new_york("2027-11-07 05:30") == "Sun 7 Nov 2027 01:30 EDT (before the clocks go back)"
expect new_york("2027-11-07 06:30") == "Sun 7 Nov 2027 01:30 EST (after the clocks go back)"

test "Israel's clocks skip an hour in March, and repeat one in October" {
  israel = zone_named("Asia/Jerusalem")
  expect instants_at(israel, Wall {
    date: Date { year: 2027, month: 3, day: 26 },
    second: 150 * minute,
  }) == []

  expect instants_at(israel, Wall {
    date: Date { year: 2027, month: 10, day: 31 },
    second: 90 * minute,
  }) == [utc("2027-10-30 22:30"), utc("2027-10-30 23:30")]
}
