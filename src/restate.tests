import ./mentions { find_mentions }
import ./samples { dana, member_in, sam, utc }

// Restates a message that's sent on Thursday 7 January 2027, at 16:00 in Israel.
fn restated(sender: Member, message: Str, readers: [Member]) -> Restated {
  mentions = find_mentions(message) catch _ { panic("too many mentions") }
  restate(
    message,
    mentions,
    sender,
    readers.map(reader => Frozen.of(reader)),
    utc("2027-01-07 14:00"),
  )
}

test "each reader gets their own time, and the sender hears who is off" {
  expect restated(sam(), "Call tomorrow at 9 am?", [sam(), dana()]) == Restated {
    versions: [
      "Call tomorrow at 9 am ⟦Fri 8 Jan 2027 09:00 EST⟧?",
      "Call tomorrow at 9 am ⟦Fri 8 Jan 2027 16:00 IST, outside your hours⟧?",
    ],
    advice: [`OFF dana "tomorrow at 9 am": off work: Fri 8 Jan 2027 16:00 IST`],
  }
}

test "a day with no time is off for those who don't work in any of it" {
  lee = member_in("lee", "America/New_York", "Mon-Thu 10:00-12:00")
  expect restated(dana(), "Sunday or Monday", [dana(), sam(), lee]).advice == [
    `OFF sam,lee "Sunday or Monday": off work: the day from Sat 9 Jan 2027 17:00 EST to Sun 10 Jan 2027 17:00 EST`,
  ]
}

test "a range may run past the end of someone's day" {
  expect restated(sam(), "Monday 10-12 pm", [dana()]) == Restated {
    versions: ["Monday 10-12 pm ⟦Mon 11 Jan 2027 17:00-19:00 IST, partly outside your hours⟧"],
    advice: [`OFF dana "Monday 10-12 pm": partly off work: Mon 11 Jan 2027 17:00-19:00 IST`],
  }
}

test "an ambiguous time is flagged for everyone, with advice on each reading" {
  expect restated(dana(), "Monday at nine", [sam()]) == Restated {
    versions: [
      "Monday at nine ⟦unclear (am or pm?): Mon 11 Jan 2027 02:00 EST, outside your hours; or Mon 11 Jan 2027 14:00 EST⟧",
    ],
    advice: [
      `UNCLEAR "Monday at nine": am or pm?`,
      `OFF sam "Monday at nine" if it's Mon 11 Jan 2027 09:00 IST: off work: Mon 11 Jan 2027 02:00 EST`,
    ],
  }
}

test "a skipped time is given to nobody" {
  expect restated(dana(), "26 March 02:30", [sam()]) == Restated {
    versions: ["26 March 02:30 ⟦unclear (the clocks skip Fri 26 Mar 2027 02:30)⟧"],
    advice: [`UNCLEAR "26 March 02:30": the clocks skip Fri 26 Mar 2027 02:30`],
  }
}

test "a reader whose own clock repeats the time is told which one it is" {
  expect restated(dana(), "7 Nov 2027 08:30", [sam()]).versions == [
    "7 Nov 2027 08:30 ⟦Sun 7 Nov 2027 01:30 EST (after the clocks go back), outside your hours⟧",
  ]
}
