// A time is never shown as certain on a clock other than the one that its sender named.
import ./chat { sam_reads }

const whose_clock = "unclear (whose clock?)"
const in_new_york = "Tue 12 Jan 2027 15:00 EST"

const either_clock =
  "{whose_clock}: Tue 12 Jan 2027 08:00 EST, outside your hours; or {in_new_york}"

test "a clock may be set off from its time, or be written with US or full stops" {
  clock = each("US Eastern", "U.S. Eastern time", "E.T.", "E.S.T", "[Eastern]", "- New York time")
  expect sam_reads("Tuesday at 3pm {clock}") == [in_new_york]
}

test "a clock that's named further off is flagged" {
  message = each(
    "All times Eastern. Tuesday at 3pm?",
    "all times are est. Tuesday at 3pm?",
    "Tuesday at 3pm, Eastern if that works",
    "Tuesday at 3pm on the East Coast",
    "New York: Tuesday at 3pm",
    "Tuesday at 3pm at your end",
    "Tuesday at 3pm on your clock",
  )

  expect sam_reads(message) == [either_clock]
}

test "so is one that isn't known" {
  message = each(
    "All times are AEST. Tuesday at 3pm?",
    "Tuesday at 3pm on Zoom, Texas time",
    "Tuesday at 3pm jst",
    "Tuesday at 3pm U.S. time",
    "Tuesday at 3pm St. Louis time",
    "Tuesday at 3pm Zürich time",
  )

  expect sam_reads(message) == [whose_clock]
}

test "everyday words name no clock" {
  message = each(
    "Start time: Tuesday at 3pm",
    "New Meeting Time: Tuesday at 3pm",
    "OK. Long time no see. Tuesday at 3pm?",
    "JUST a TEST on Tuesday at 3pm",
    "Tuesday at 3pm - New York is closed on Monday",
    "Tuesday at 3pm - show time",
    "The New York team can do Tuesday at 3pm",
  )

  expect sam_reads(message)[0] == sam_reads("Tuesday at 3pm")[0]
}
