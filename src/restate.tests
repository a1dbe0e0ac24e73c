import ./mentions { find_mentions }
import ./samples { dana, member_in, occasion, sam }

// Restates a message that's sent on Thursday 7 January 2027, at 16:00 in Israel.
fn restated(
  sender: Member,
  message: Str,
  readers: [Member],
  at: Str = "2027-01-07 14:00",
) -> Restated {
  mentions = find_mentions(message) catch _ { panic("too many mentions") }
  restate(message, mentions, occasion(sender, readers, at))
}

test "each reader gets their own time, and the sender hears who is off" {
  expect restated(sam(), "Call tomorrow at 9 am?", [sam(), dana()]) == Restated {
    versions: [
      "Call tomorrow at 9 am ⟦Fri 8 Jan 2027 09:00 EST⟧?",
      "Call tomorrow at 9 am ⟦Fri 8 Jan 2027 16:00 IST, outside your hours⟧?",
    ],
    advice: [`OFF dana "tomorrow at 9 am": off work: Fri 8 Jan 2027 16:00 IST`],
  }
}

test "a day with no time is off for those who don't work in any of it" {
  lee = member_in("lee", "America/New_York", "Mon-Thu 10:00-12:00")
  expect restated(dana(), "Sunday or Monday", [dana(), sam(), lee]).advice == [
    `OFF sam,lee "Sunday or Monday": off work: the day from Sat 9 Jan 2027 17:00 EST to Sun 10 Jan 2027 17:00 EST`,
  ]
}

test "everyone of whom the same thing is said is named on its line" {
  readers = ["a", "b", "c", "d"].map(name => Member { ..dana(), name })
  lines = restated(sam(), "Mondays at noon", readers).advice.map(line => "{line.cut_text(" \"").0}")
  expect lines == ["OFF a,b,c,d", "OFF a,b,c,d", "SHIFT a,b,c,d"]
}

test "advice quotes the first 100 bytes of a phrase" {
  expect restated(sam(), "Friday{" ".repeat(100)}at 9am", [dana()], "2027-01-09 13:00").advice
    == ["OFF dana \"Friday{" ".repeat(94)}\": off work: Fri 15 Jan 2027 16:00 IST"]
}

test "each end of a range is named in full if the reader's clock changes between them" {
  expect restated(dana(), "14 March 2027 08:00-10:00", [sam()]).versions == [
    "14 March 2027 08:00-10:00 ⟦Sun 14 Mar 2027 01:00 EST to Sun 14 Mar 2027 04:00 EDT, outside your hours⟧",
  ]
}

test "a range may run past the end of someone's day" {
  expect restated(sam(), "Monday 10-12 pm", [dana()]) == Restated {
    versions: ["Monday 10-12 pm ⟦Mon 11 Jan 2027 17:00-19:00 IST, partly outside your hours⟧"],
    advice: [`OFF dana "Monday 10-12 pm": partly off work: Mon 11 Jan 2027 17:00-19:00 IST`],
  }
}

test "an ambiguous time is flagged for everyone, with advice on each reading" {
  expect restated(dana(), "Monday at nine", [sam()]) == Restated {
    versions: [
      "Monday at nine ⟦unclear (am or pm?): Mon 11 Jan 2027 02:00 EST, outside your hours; or Mon 11 Jan 2027 14:00 EST⟧",
    ],
    advice: [
      `UNCLEAR "Monday at nine": am or pm?`,
      `OFF sam "Monday at nine" if it's Mon 11 Jan 2027 09:00 IST: off work: Mon 11 Jan 2027 02:00 EST`,
    ],
  }
}

test "a skipped time is given to nobody" {
  expect restated(dana(), "26 March 02:30", [sam()]) == Restated {
    versions: ["26 March 02:30 ⟦unclear (the clocks skip Fri 26 Mar 2027 02:30)⟧"],
    advice: [`UNCLEAR "26 March 02:30": the clocks skip Fri 26 Mar 2027 02:30`],
  }
}

test "a reader whose own clock repeats the time is told which one it is" {
  expect restated(dana(), "7 Nov 2027 08:30", [sam()]).versions == [
    "7 Nov 2027 08:30 ⟦Sun 7 Nov 2027 01:30 EST (after the clocks go back), outside your hours⟧",
  ]
}

// The United States changes on 14 March and 7 November, and Israel on 26 March and 31 October.
test "the sender is told in which weeks a recurring time shifts" {
  weeks = "from 15 Mar 2027 to 22 Mar 2027 and on 1 Nov 2027"
  expect restated(sam(), "every Monday at 11 am", [sam(), dana()]) == Restated {
    versions: [
      "every Monday at 11 am ⟦every Mon 11:00, checked to 3 Jan 2028⟧",
      "every Monday at 11 am ⟦every Mon 18:00 (outside your hours), but Mon 17:00 {weeks}, checked to 3 Jan 2028⟧",
    ],
    advice: [
      "OFF dana \"every Monday at 11 am\": off work: Mon 18:00 in the usual weeks",
      "SHIFT dana \"every Monday at 11 am\": Mon 17:00 instead of Mon 18:00 {weeks}",
    ],
  }
}

test "every Monday at nine is flagged, and followed both ways" {
  advice = restated(dana(), "every Monday at nine", [sam()]).advice
  expect advice[0] == `UNCLEAR "every Monday at nine": am or pm?`
  expect advice.filter(line => line.starts_with("SHIFT")) == [
    `SHIFT sam "every Monday at nine" if it's every Mon 09:00: Mon 03:00 instead of Mon 02:00 from 15 Mar 2027 to 22 Mar 2027 and on 1 Nov 2027`,
    `SHIFT sam "every Monday at nine" if it's every Mon 21:00: Mon 15:00 instead of Mon 14:00 from 15 Mar 2027 to 22 Mar 2027 and on 1 Nov 2027`,
  ]
}

test "a shift may move a call to another day, or out of someone's hours" {
  expect restated(dana(), "Mondays at 6 am", [sam()]).advice.last()
    == `SHIFT sam "Mondays at 6 am": Mon 00:00 instead of Sun 23:00 from 15 Mar 2027 to 22 Mar 2027 and on 1 Nov 2027`
  expect restated(dana(), "Mondays 11 pm", [sam()]).advice[0]
    == `OFF sam "Mondays 11 pm": off work: Mon 17:00 from 15 Mar 2027 to 22 Mar 2027 and on 1 Nov 2027`
}

test "a daily call is off on the days that the other side doesn't work" {
  expect restated(dana(), "every working day at 5 pm", [sam()]).advice[0]
    == `OFF sam "every working day at 5 pm": off work: Sun 10:00 in the usual weeks`
  expect restated(dana(), "weekdays at 5 pm", [sam()]).advice[0]
    == `UNCLEAR "weekdays at 5 pm": which day?`
  expect restated(sam(), "weekdays at 9 am", [sam()]).advice == []
}

test "a week in which the clocks change during a call doesn't speak for the others" {
  // On 14 March, the clocks skip lee's break.
  lee = member_in("lee", "America/New_York", "Sun 00:00-02:00, Sun 03:00-08:00")
  expect restated(sam(), "Sundays 00:00-04:00", [lee], "2027-03-10 12:00") == Restated {
    versions: [
      "Sundays 00:00-04:00 ⟦every Sun 00:00-04:00 (partly outside your hours in some weeks), checked to 5 Mar 2028⟧",
    ],
    advice: [`OFF lee "Sundays 00:00-04:00": partly off work: Sun 00:00-04:00 in some weeks`],
  }
}

test "an absence in just the week when the clocks change during a call is reported" {
  // On 7 November, the call ends when lee's clock shows 01:30 for the second time.
  hal = member_in("hal", "America/Halifax", "Sun 00:00-24:00")
  lee = member_in("lee", "America/New_York", "Sat 20:00-01:30")
  expect restated(hal, "Sundays 00:00-02:30", [lee]).advice.last()
    == `OFF lee "Sundays 00:00-02:30" if it's every Sun 00:00-02:30: partly off work: Sat 23:00-01:30 in some weeks`
}

test "a week in which the clocks skip or repeat a recurring time is flagged" {
  expect restated(sam(), "Sundays 02:30", []).advice
    == [`UNCLEAR "Sundays 02:30": the clocks skip Sun 14 Mar 2027 02:30`]
  expect restated(sam(), "Sundays 01:30", []).advice
    == [`UNCLEAR "Sundays 01:30": the clocks repeat Sun 7 Nov 2027 01:30`]
}

test "a pattern that isn't understood is flagged" {
  message = each(
    "every other Monday at 9 am",
    "alternate Mondays at 9 am",
    "every last Friday at noon",
    "Monday at 9 am weekly",
  )
  expect restated(sam(), message, [dana()]).versions[0].contains("⟦unclear (which day?)⟧")
}

// Pieces that make phrases, near misses and clock changes when they're strung together.
const pieces: List<Text> = [
  " ", " at ", " on ", " in ", " or ", ", ", "-", ":", "/", ".", "(", "⟦", "⟧", " ⟦", "T", "Z", "+",
  "'s", "every ", "next ", "Monday", "Sundays", "weekday", "tomorrow", "tonight", "March 14",
  "Nov 7", "2027-03-26", "9000-12-31", "1000-01-01", "31st", "999 weeks", "0", "1", "2:30", "01:30",
  "12", "24:00", "nine", "quarter to ", "midnight", " am", " pm", " night", " hours", " EST", " ET",
  " UTC", " your time", " local time", "מחר", "daily ", "bi-weekly ", " every week", " except ",
  "day but ", " and ", " your ", " Tel-Aviv", "week of ", " to ", " & ", "[", "Fri", "19th", "19.1",
  "15:00:00", " E.T.", " US Eastern", " Texas time", " but not ", " monthly", ".com", "ü",
  " until ", " from ", "Starting ", " through ", " in March", "May", " move ", " afternoon",
  " in Dallas", "an hour before ", ")",
]

type Piece = Int where 0 <= it < pieces.size

// Removes notes in the way that README.md tells a client to.
fn without_notes(version: Str) -> Text {
  var kept = "", rest = version
  while not rest.is_empty() {
    if rest.starts_with("⟦⟦") {
      kept.add("⟦")
      rest = rest["⟦⟦".size..]
    } else if rest.starts_with(" ⟦") and not rest.starts_with(" ⟦⟦") {
      rest = rest.cut_text("⟧").1 else panic("a note has no end")
    } else {
      size = rest.char_list()[0].utf8_size()
      kept.add(rest[..size])
      rest = rest[size..]
    }
  }

  kept
}

test "any message is restated, and is flagged for all or for none" (chosen: [Piece; 12]) {
  message = chosen.map(piece => pieces[piece]).join("")
  Restated { versions, advice } = restated(sam(), message, [sam(), dana()])
  for version in versions {
    expect without_notes(version) == message
    expect version.count("⟦unclear (") == advice.count(line => line.starts_with("UNCLEAR"))
    expect not version.contains("unclear ()")
  }
}
