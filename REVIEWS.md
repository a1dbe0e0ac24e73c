# Reviews

## 9 January 2027, at 58821c0
The examples were run on the built broker on Sat 9 Jan 2027, at about 10:00 EST. Sam is in America/New_York with Mon-Fri 09:00-17:00, and Dana is in Asia/Jerusalem with Sun-Thu 09:00-18:00. Sam is the sender unless it says otherwise, and the notes shown are the sender's, without "outside your hours".

### What was tried
- About 400 phrases written by hand, and 33 odd zones and rules.
- 145,000 random messages, some of nearly 4,000 bytes. None ended a connection or took over 50 ms, and removing the notes always gave back the message.
- Three senders and two racing `RESUME`s with moves, through three kills and three shutdowns. All 5,642 accepted messages arrived once.
- 1,100 messages for one seat, 1,000 kept seats, and 32 recurring times for a full room of different clocks (under 2 s).
- A second broker on the same folder, a folder reached through a link, and each saved file cut in half. The broker either refused to start or had all the messages.

Only that one day could be tried, so not the 60 days, or sending while the clocks change. Nor was a failing disk.

### Bugs, worst first
In 1 to 7 there's no flag and no `UNCLEAR`, against rule 2 of NOTES.md, and any `OFF` and `SHIFT` lines are for the wrong reading.

**1. Giving a time on both clocks moves the first one by seven hours.**
- Input: `SAY Call on Tuesday at 10am, 5pm your time`
- Right: that's one call, at 10:00 EST and 17:00 IST. Both notes should say so, or the 10am should be flagged `whose clock?`, as it is in "10am (5pm your time)".
- Got: `⟦Tue 12 Jan 2027 03:00 EST⟧ ⟦Tue 12 Jan 2027 10:00 EST⟧`, and `OFF sam` for 03:00. So it reads as two calls, and one was never proposed.
- The same goes for "10am, 5pm Israel time", "10am, 7am PT" and "Every Monday at 10am, 5pm your time". Dana's "Tuesday at 17:00, 10am ET" gets `⟦Wed 13 Jan 2027 00:00 IST⟧` first. "Tuesday at 10am - 5pm your time" is the range 03:00-10:00 EST, though that one could be meant.

**2. An evening time with a leading zero is put in the morning.**
- Input, from Dana: `SAY Call tonight at 08:30`
- Right: 20:30, as "tonight at 8:30" gets, or a flag. NOTES.md puts "08:30" on the 24-hour clock, but "tonight" says otherwise, so the morning is a guess.
- Got: `⟦Sat 9 Jan 2027 08:30 IST⟧`, which was over eight hours ago.
- "Tuesday evening at 08:00" is 08:00, and "Tuesday at 05:00 in the afternoon" is 05:00.

**3. A year or a dotted date is taken for a time of day.**
- Input: `SAY Every Monday at 9am through 2027`
- Right: every Monday at 09:00, when both are at work. README.md says that an end that isn't understood bounds nothing.
- Got: `⟦every Mon 09:00-20:27 …⟧`, and `OFF` for both Sam and Dana, against rule 4.
- "Until 2028" ends at 20:28. Dana's "Every Monday at 14:00 until 15.03", which is how an Israeli writes 15 March, gets `⟦every Mon 14:00-15:03, checked to 10 Jan 2028⟧`.
- "Call on Feb 20 at 10am, 2028" gets `⟦Sat 20 Feb 2027 10:00 EST⟧ ⟦Sat 20 Feb 2027 20:28 EST⟧`, with the wrong year too.

**4. A place is taken for another with a like name.** Each of these follows "Call Tuesday at 10am". The right answer is that place's clock, or `whose clock?`, as NOTES.md promises for a clock that isn't known or a name that runs on.

| Words | Right | Got |
|-|-|-|
| in San Juan | 09:00 EST, if it's Puerto Rico's | 08:00 EST, which is Argentina's |
| in La Crosse | 11:00 EST | `in La ⟦Tue 12 Jan 2027 13:00 EST⟧ Crosse`, which is Los Angeles's |
| in London, Ontario | 10:00 EST | 05:00 EST |
| eastern european time | 03:00 EST | `eastern ⟦Tue 12 Jan 2027 10:00 EST⟧ european time`. With capitals it's flagged. |
| Australian Eastern Standard Time | Mon 19:00 EST | 10:00 EST |

**5. The full stop of a short weekday or month hides the rest of the date.**
- Input: `SAY Call Tue. Jan 20 at 3pm`
- Right: a flag, as "Tue Jan 20 at 3pm" gets. The 20th is a Wednesday, and NOTES.md says that a date that isn't on its named weekday is flagged.
- Got: `⟦Wed 20 Jan 2027 15:00 EST⟧`
- "Call at 3pm on 20 Feb. 2028" gets `⟦Sat 20 Feb 2027 15:00 EST⟧`, a year early. With no full stop it's right.

**6. A "1-on-1" after a dash makes an eleven-hour call.**
- Input: `SAY Call Tuesday at 2pm - 1-on-1`, or `- 1 on 1 with Dana`, or `- one on one with Dana`
- Right: Tuesday at 14:00, when Sam is at work.
- Got: `2pm - 1 ⟦Tue 12 Jan 2027 14:00 EST to Wed 13 Jan 2027 01:00 EST⟧-on-1`, and `OFF sam`.

**7. Some ways to say how often are passed over.**
- Input: `SAY Call Tuesdays at 3pm on alternating weeks`, or `every fortnight`
- Right: `which day?`, as "on alternate weeks" gets. README.md says that a recurring time is flagged if its sentence says that it misses weeks.
- Got: `⟦every Tue 15:00, checked to 4 Jan 2028⟧`, with shifts for weeks that have no call.
- "Every single Tuesday at 3pm" is one call on 12 Jan, so Sam isn't told of Dana's shifts (rule 5).

**8. After a move, a held note can pass for the new clock with no warning.**
- Input: Dana joins from Asia/Kolkata, and sends `STAY` and `QUIT`. Sam says "Call on July 6 at 10 am". She resumes with `Europe/Dublin Mon-Fri 09:00-18:00`.
- Right: `SENT` ends `; notes on your old clock, Asia/Kolkata`. README.md promises that wherever a note could be taken for the new clock, and Dublin's is IST in July.
- Got: a plain `SENT Sat 9 Jan 2027 15:01 GMT`, and `⟦Tue 6 Jul 2027 19:30 IST⟧`. The same words sent after the move get `⟦Tue 6 Jul 2027 15:00 IST⟧`.
- Moving from America/Havana to America/Chicago does the same, with `10:00 CDT` for a call that's at 09:00 CDT.

### Known gaps that could hurt, for the owner to decide
README.md or NOTES.md allows each of these, and each was tried.

1. **Held messages can be lost on a live link, with no `LOST`.** A message counts as received once it's written, but README.md only warns of a link that has silently died.
   - Dana had 250 messages of 3,900 bytes held. She resumed, and didn't read for 70 s. The broker cut her off, and she could read numbers 0 to 43. Her next `RESUME` began at 123, so 79 were gone. Six of seven tries with a pause of over a minute lost 68 to 79.
   - With 500 short messages held, a client that closed half a second after `WELCOME` lost them all.
2. **A stranger can keep a seat.** One who joined as "dana" and sent `STAY` was held the room's messages, and the real Dana was refused her name. There's no command to remove such a seat. One client took 901 seats in 16 s, and once 1,000 are kept, nobody else can `STAY`.
3. **Passwords can be guessed at about 58 a second,** one connection after another. The owner has already accepted that guesses aren't slowed.
4. **A clock that's named another way is passed over.** Dana's "Call in Dallas on Tuesday at 10am", "Tuesday at 10am (US)" and "Tuesday 10am שעון ניו יורק" are all 10:00 IST, with no flag.
5. **So is a day that's named another way.** "M-F at 3pm", "3pm next wk" and "3pm on Rosh Hashana" are today. "In a month, Tuesday at 3pm" and "I'm away until Jan 20. Tuesday at 10am?" are on 12 Jan. "Twice a week, Tuesday and Thursday at 3pm" is two single calls.
6. **An exception can leave out too much, and so hide an absence.** "Every day at 10am except Fridays in March" leaves out every Friday, so Sam isn't told that Dana is off on the others.
7. **An end or an exception can be ignored with no flag.** "For six weeks", "in February", "except next week" and "skipping Fridays" all leave a recurring time as it was, for the whole year.
8. **Some other times aren't what was meant.** "An hour before the 3pm call" is 15:00, and "Bump Tuesday from 10am to 2pm" is a four-hour call.

## 9 January 2027, second review, at aca7b8a
This looked where the first didn't. The code is the same, so the first review's bugs still stand, and aren't repeated. Sam, Dana and the notes are as above. The examples were run on the built broker, at about 10:30 EST on Sat 9 Jan 2027 unless another time is given. For other dates and a failing disk, it ran under a tracer that changed what its system calls returned.

### What was tried
- About 350 phrases written by hand. They included text in the style of calendar invitations and logs, the broker's own output, and phrases sent just after midnight, as the clocks change, and at the end of a month or a year.
- 5,000 single and weekly times, sent within a day or so of a clock change, in 16 zones and in years up to 2041. The notes, the reader's `OFF` and `SHIFT`, and the dates of each shift all agreed with Python's time zone code.
- The 60 days. A seat resumed 30 s before its end, and was gone 5 s after. A refused `RESUME` didn't extend it. Received messages had left the folder's files after 13 hours.
- Failing writes and syncs during `SAY`, `STAY`, `LEAVE` and both forms of `RESUME`, each followed by a restart. Each got an `ERROR`, the restart showed no change from it, and the broker went on once the disk worked.
- The zones folder replaced while in use, directly or through a link, and tables cut short. Lines cut short, CRLF, and a line of 3 MB. Nothing went wrong.
- 300 connections guessing passwords, which slowed a right `RESUME` to 1.5 s. 98 heavy messages at once in one room didn't slow another.

### Bugs, worst first
In 2 to 10, the wrong time has no flag and no `UNCLEAR`, against rule 2 of NOTES.md, and any `OFF` and `SHIFT` lines are for the wrong reading.

**1. An ordinary line that starts with "Leave" gives up a kept seat.**
- Input: Dana has sent `STAY olive-tree-7`. She pastes a message of two lines, so only the first has `SAY`:

      SAY I'm off for the weekend.
      Leave the Friday call with me, Sam

- Right: an `ERROR` for the second line, as other stray lines get. README.md's `LEAVE` has no words after it, and it can't be undone.
- Got: `BYE`, just as for `QUIT`, and Sam got `LEFT dana`. His next message wasn't held, her `RESUME` got `ERROR wrong room, name or password`, and another connection could join as dana. `LEAVE sales`, sent in a room with another name, gives up the seat there.
- A second line of `Stay connected!` gets `OK`, and makes her password "connected!", so her own is refused. That one is a well-formed `STAY`, so it's for the owner to decide.

**2. Of two clocks named together, the second is ignored, so an invitation is an hour out all summer.**
- Input, as Outlook writes it all year: `SAY When: Tuesday, July 6, 2027 10:00 AM-11:00 AM (UTC-05:00) Eastern Time (US & Canada)`
- Right: 10:00-11:00 EDT, or `whose clock?`, since the two clocks differ that day. "10am EST" in July is flagged for the same reason.
- Got: `⟦Tue 6 Jul 2027 11:00-12:00 EDT⟧`, and `OFF dana`, though she's at work for the real call.
- Dana's "Every Monday at 17:00 (GMT+2) Jerusalem" gets `every Mon 18:00`, with `OFF` and `SHIFT` lines for herself, and the wrong weeks for Sam's.
- "Tuesday at 10am IST (India)" is on Israel's clock, and "10am CST (Beijing time)" and "10am CST (UTC+8)" are on Chicago's.

**3. "Their time", "his time" and "her time" are taken for the reader's, whoever is meant.**
- Input: `SAY Our customer in Chicago can do Tuesday at 10am their time`
- Right: 11:00 EST, or `whose clock?`, which is what it gets without "their time". Only "your time" is said to be the readers' clock.
- Got: `⟦Tue 12 Jan 2027 03:00 EST⟧`, which is 10:00 in Jerusalem and eight hours out. Sam gets `OFF sam`, and isn't told that Dana is off at 18:00.
- The same goes for "Tuesday at 10am their time (Chicago)" and "Mike in London says Tuesday at 10am her time".

**4. A call that's put off by some minutes is shown that much before its new time.**
- Input: `SAY Let's push the call by 30 minutes to 4pm on Tuesday`
- Right: 16:00, as it is with "30 mins", "half an hour" or "90 minutes", or a flag.
- Got: `⟦Tue 12 Jan 2027 15:30 EST⟧`, straight after the words "4pm on Tuesday". That's likely to be the old time, so Dana would miss the change.
- "We're delayed 15 minutes to 3:15pm tomorrow" is 15:00, and "Moved by 15 minutes to 10:15am every Monday" is `every Mon 10:00`.

**5. Places that start with "North" or "South" are in Australia.** This is like the first review's bug 4, but these are everyday places for American customers.
- Input: `SAY Call Tuesday at 10am in North Carolina`
- Right: 10:00 EST, or `whose clock?`.
- Got: `in North ⟦Mon 11 Jan 2027 19:30 EST⟧ Carolina`, which is Darwin's 10:00, and `OFF` for both.
- "In South Carolina", "in South Africa" and "in South Conference Room" are Mon 18:30 EST. "In Norfolk" is Mon 17:00 EST, and "in Jersey City" is 05:00 EST.

**6. The length of a call is added to the wait for it.**
- Input, at 10:28: `SAY Call in 10 minutes, 1 hour max`
- Right: 10:38.
- Got: `⟦Sat 9 Jan 2027 11:38 EST⟧`
- "In 2 hours, 45 minutes long" is added up too. The other way round, "at 10am in a week and a half" is in exactly a week, and "in an hour and half" is in an hour.

**7. An offset of two digits is ignored, though the broker writes its own that way.**
- Input: `SAY Call Fri 15 Jan 2027 16:00 +04`, which is how a member in Asia/Dubai is shown a time.
- Right: 07:00 EST, or `whose clock?`
- Got: `⟦Fri 15 Jan 2027 16:00 EST⟧`, nine hours out.
- "2027-01-12 15:00+02" is 15:00 EST, though with a T it's right. "Fri 15 Jan 2027 16:00 -03" is an eleven-hour call.

**8. A time that runs past midnight lands on the wrong day.**

| Words | Right | Got |
|-|-|-|
| Friday evening at 1am | Sat 16 Jan 01:00, as with "night" | Fri 15 Jan 01:00 |
| Tuesday at 10pm or 1am | the second is Wed 13 Jan 01:00, or a flag | Tue 12 Jan 01:00 |
| Tuesday, 30 minutes after 11:45pm | Wed 13 Jan 00:15 | Tue 12 Jan 00:15 |
| The night before Jan 20 at 10pm | Tue 19 Jan, or a flag, as "the day before" gets | Wed 20 Jan 22:00 |
| Upgrade on Monday night at 1am, sent on Tue 12 Jan at 00:30 | a flag, as "tonight at 1am" gets, since it may be in half an hour | Tue 19 Jan 01:00 |

**9. Yesterday's date is two months ahead, or doesn't exist, on the first of a month.**
- Input, on Mon 1 Feb 2027: `SAY The outage was on the 31st at 3pm`
- Right: a flag with Sun 31 Jan among its readings. NOTES.md says that a date with no year is flagged if it also came in the last 90 days. "The 2nd", sent on 28 December, is flagged that way.
- Got: `⟦Wed 31 Mar 2027 15:00 EDT⟧`
- "Sunday the 31st at 3pm" is flagged `no such date`, though its weekday settles it.

**10. More ways to write a year are passed over.** This is like the end of the first review's bug 5.
- Input: `SAY Call at 10am on Jan 20 (2028)`, or `on Jan 20 '28`, or `on 20-Jan-28`, or `Jan 20 15:00:00 UTC 2028`
- Right: Thu 20 Jan 2028, or a flag, as "Jan 20th of 2028" gets.
- Got: Wed 20 Jan 2027.

### Known gaps that could hurt, for the owner to decide
These are besides the first review's, and each was tried.

1. **A wrong date on the machine gives up every absent member's seat.** The date was put 61 days ahead for two seconds, and then put right. Sam got `LEFT dana`, and her seat and its held message were gone for good.
2. **Replacing the data folder with a copy, while the broker runs, loses a message that got `OK`.** In four tries of four, the next message got `OK`, and wasn't there after a restart. Later ones were refused. README.md doesn't say to stop the broker first.
3. **"Tomorrow" just after midnight is always the next date.** Sent on Tue 12 Jan at 00:30, "tomorrow at 9am" is on Wednesday with no flag, though the sender may mean that morning. Dana's midnight is 17:00 for Sam, so it can come up.
4. **A start is taken from the sender's date, and applied on another clock.** On Tue 12 Jan at 00:30 IST, Dana's "Every day at 6pm ET starting today until Jan 14" leaves out the call that's in half an hour, with no flag. Her "today at 6pm ET" is flagged.
5. **A week that's named first doesn't bound a recurring time.** "This week only: daily at 10am" and "Next week, every day at 10am" run for the whole year, with `OFF` and `SHIFT` lines for March. "Daily at 10am this week" is flagged.
6. **A place straight after a time is its clock, whatever follows.** "Tuesday at 10am Israel team sync" is 03:00 EST, and "10am Mt Sinai hospital" is on Mountain Time.
7. **"Respectively" isn't noticed.** "Monday and Thursday at 10am and 2pm respectively" is four calls.
