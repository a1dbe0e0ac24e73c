// A move is never shown as certain to be a range, nor a range as certain to be its last day.
import ./chat { dana_reads, said, sam_is_told }
import ./samples { sam }

const range_or_move = "unclear (range or move?)"

test "the new time of a move isn't taken for the end of a call" {
  message = "Move the call on Tuesday from 10am to 11am"
  expect dana_reads(message) == [
    "{range_or_move}: Tue 12 Jan 2027 17:00-18:00 IST; or Tue 12 Jan 2027 18:00 IST, outside your hours",
  ]
  expect said(sam(), message).advice == [
    `UNCLEAR "Tuesday from 10am to 11am": range or move?`,
    `OFF dana "Tuesday from 10am to 11am" if it's Tue 12 Jan 2027 11:00 EST: off work: Tue 12 Jan 2027 18:00 IST`,
  ]
}

test "other ranges aren't flagged" {
  message = each(
    "The call is on Tuesday from 10am to 11am",
    "We had to move. The call is on Tuesday from 10am to 11am",
    "The call on Tuesday from 10am to 11am won't change",
    "Remove the call on Tuesday from 10am to 11am",
    "Move the call to Tuesday 10am-11am",
    "Move the call to Tuesday from 10am until 11am",
  )

  expect dana_reads(message) == ["Tue 12 Jan 2027 17:00-18:00 IST"]
  expect sam_is_told(message) == []
}
