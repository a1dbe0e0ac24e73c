# Reviews

## 9 January 2027, at 58821c0
The examples were run on the built broker on Sat 9 Jan 2027, at about 10:00 EST. Sam is in America/New_York with Mon-Fri 09:00-17:00, and Dana is in Asia/Jerusalem with Sun-Thu 09:00-18:00. Sam is the sender unless it says otherwise, and the notes shown are the sender's, without "outside your hours".

### What was tried
- About 400 phrases written by hand, and 33 odd zones and rules.
- 145,000 random messages, some of nearly 4,000 bytes. None ended a connection or took over 50 ms, and removing the notes always gave back the message.
- Three senders and two racing `RESUME`s with moves, through three kills and three shutdowns. All 5,642 accepted messages arrived once.
- 1,100 messages for one seat, 1,000 kept seats, and 32 recurring times for a full room of different clocks (under 2 s).
- A second broker on the same folder, a folder reached through a link, and each saved file cut in half. The broker either refused to start or had all the messages.

Only that one day could be tried, so not the 60 days, or sending while the clocks change. Nor was a failing disk.

### Bugs, worst first
In 1 to 7 there's no flag and no `UNCLEAR`, against rule 2 of NOTES.md, and any `OFF` and `SHIFT` lines are for the wrong reading.

**1. Giving a time on both clocks moves the first one by seven hours.**
- Input: `SAY Call on Tuesday at 10am, 5pm your time`
- Right: that's one call, at 10:00 EST and 17:00 IST. Both notes should say so, or the 10am should be flagged `whose clock?`, as it is in "10am (5pm your time)".
- Got: `⟦Tue 12 Jan 2027 03:00 EST⟧ ⟦Tue 12 Jan 2027 10:00 EST⟧`, and `OFF sam` for 03:00. So it reads as two calls, and one was never proposed.
- The same goes for "10am, 5pm Israel time", "10am, 7am PT" and "Every Monday at 10am, 5pm your time". Dana's "Tuesday at 17:00, 10am ET" gets `⟦Wed 13 Jan 2027 00:00 IST⟧` first. "Tuesday at 10am - 5pm your time" is the range 03:00-10:00 EST, though that one could be meant.

**2. An evening time with a leading zero is put in the morning.**
- Input, from Dana: `SAY Call tonight at 08:30`
- Right: 20:30, as "tonight at 8:30" gets, or a flag. NOTES.md puts "08:30" on the 24-hour clock, but "tonight" says otherwise, so the morning is a guess.
- Got: `⟦Sat 9 Jan 2027 08:30 IST⟧`, which was over eight hours ago.
- "Tuesday evening at 08:00" is 08:00, and "Tuesday at 05:00 in the afternoon" is 05:00.

**3. A year or a dotted date is taken for a time of day.**
- Input: `SAY Every Monday at 9am through 2027`
- Right: every Monday at 09:00, when both are at work. README.md says that an end that isn't understood bounds nothing.
- Got: `⟦every Mon 09:00-20:27 …⟧`, and `OFF` for both Sam and Dana, against rule 4.
- "Until 2028" ends at 20:28. Dana's "Every Monday at 14:00 until 15.03", which is how an Israeli writes 15 March, gets `⟦every Mon 14:00-15:03, checked to 10 Jan 2028⟧`.
- "Call on Feb 20 at 10am, 2028" gets `⟦Sat 20 Feb 2027 10:00 EST⟧ ⟦Sat 20 Feb 2027 20:28 EST⟧`, with the wrong year too.

**4. A place is taken for another with a like name.** Each of these follows "Call Tuesday at 10am". The right answer is that place's clock, or `whose clock?`, as NOTES.md promises for a clock that isn't known or a name that runs on.

| Words | Right | Got |
|-|-|-|
| in San Juan | 09:00 EST, if it's Puerto Rico's | 08:00 EST, which is Argentina's |
| in La Crosse | 11:00 EST | `in La ⟦Tue 12 Jan 2027 13:00 EST⟧ Crosse`, which is Los Angeles's |
| in London, Ontario | 10:00 EST | 05:00 EST |
| eastern european time | 03:00 EST | `eastern ⟦Tue 12 Jan 2027 10:00 EST⟧ european time`. With capitals it's flagged. |
| Australian Eastern Standard Time | Mon 19:00 EST | 10:00 EST |

**5. The full stop of a short weekday or month hides the rest of the date.**
- Input: `SAY Call Tue. Jan 20 at 3pm`
- Right: a flag, as "Tue Jan 20 at 3pm" gets. The 20th is a Wednesday, and NOTES.md says that a date that isn't on its named weekday is flagged.
- Got: `⟦Wed 20 Jan 2027 15:00 EST⟧`
- "Call at 3pm on 20 Feb. 2028" gets `⟦Sat 20 Feb 2027 15:00 EST⟧`, a year early. With no full stop it's right.

**6. A "1-on-1" after a dash makes an eleven-hour call.**
- Input: `SAY Call Tuesday at 2pm - 1-on-1`, or `- 1 on 1 with Dana`, or `- one on one with Dana`
- Right: Tuesday at 14:00, when Sam is at work.
- Got: `2pm - 1 ⟦Tue 12 Jan 2027 14:00 EST to Wed 13 Jan 2027 01:00 EST⟧-on-1`, and `OFF sam`.

**7. Some ways to say how often are passed over.**
- Input: `SAY Call Tuesdays at 3pm on alternating weeks`, or `every fortnight`
- Right: `which day?`, as "on alternate weeks" gets. README.md says that a recurring time is flagged if its sentence says that it misses weeks.
- Got: `⟦every Tue 15:00, checked to 4 Jan 2028⟧`, with shifts for weeks that have no call.
- "Every single Tuesday at 3pm" is one call on 12 Jan, so Sam isn't told of Dana's shifts (rule 5).

**8. After a move, a held note can pass for the new clock with no warning.**
- Input: Dana joins from Asia/Kolkata, and sends `STAY` and `QUIT`. Sam says "Call on July 6 at 10 am". She resumes with `Europe/Dublin Mon-Fri 09:00-18:00`.
- Right: `SENT` ends `; notes on your old clock, Asia/Kolkata`. README.md promises that wherever a note could be taken for the new clock, and Dublin's is IST in July.
- Got: a plain `SENT Sat 9 Jan 2027 15:01 GMT`, and `⟦Tue 6 Jul 2027 19:30 IST⟧`. The same words sent after the move get `⟦Tue 6 Jul 2027 15:00 IST⟧`.
- Moving from America/Havana to America/Chicago does the same, with `10:00 CDT` for a call that's at 09:00 CDT.

### Known gaps that could hurt, for the owner to decide
README.md or NOTES.md allows each of these, and each was tried.

1. **Held messages can be lost on a live link, with no `LOST`.** A message counts as received once it's written, but README.md only warns of a link that has silently died.
   - Dana had 250 messages of 3,900 bytes held. She resumed, and didn't read for 70 s. The broker cut her off, and she could read numbers 0 to 43. Her next `RESUME` began at 123, so 79 were gone. Six of seven tries with a pause of over a minute lost 68 to 79.
   - With 500 short messages held, a client that closed half a second after `WELCOME` lost them all.
2. **A stranger can keep a seat.** One who joined as "dana" and sent `STAY` was held the room's messages, and the real Dana was refused her name. There's no command to remove such a seat. One client took 901 seats in 16 s, and once 1,000 are kept, nobody else can `STAY`.
3. **Passwords can be guessed at about 58 a second,** one connection after another. The owner has already accepted that guesses aren't slowed.
4. **A clock that's named another way is passed over.** Dana's "Call in Dallas on Tuesday at 10am", "Tuesday at 10am (US)" and "Tuesday 10am שעון ניו יורק" are all 10:00 IST, with no flag.
5. **So is a day that's named another way.** "M-F at 3pm", "3pm next wk" and "3pm on Rosh Hashana" are today. "In a month, Tuesday at 3pm" and "I'm away until Jan 20. Tuesday at 10am?" are on 12 Jan. "Twice a week, Tuesday and Thursday at 3pm" is two single calls.
6. **An exception can leave out too much, and so hide an absence.** "Every day at 10am except Fridays in March" leaves out every Friday, so Sam isn't told that Dana is off on the others.
7. **An end or an exception can be ignored with no flag.** "For six weeks", "in February", "except next week" and "skipping Fridays" all leave a recurring time as it was, for the whole year.
8. **Some other times aren't what was meant.** "An hour before the 3pm call" is 15:00, and "Bump Tuesday from 10am to 2pm" is a four-hour call.
