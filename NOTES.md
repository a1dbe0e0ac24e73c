# Notes
These are the rules that must always hold, and then the others that neither SPEC.md nor README.md gives. "Limits" in README.md says where the program is known to fall short of them.

## Rules that must always hold
1. Whatever my clock, the time that I'm shown is the same instant that everyone else is shown.
2. If a time could mean two things, or the clocks skip it or repeat it, we're all told so. Nobody is shown a guess. So if my message has a repeat word, a time on a bare weekday is never shown as a single call with no flag.
3. If I remove the notes from a message, I have exactly what the sender wrote.
4. When I propose a time, I'm told of everyone who would be off work then, and of nobody else.
5. When I propose a recurring time, I'm told of every week in the coming year in which it's held and shifts on someone's clock.
6. Everyone in my room gets my message once, in the same order as the others do, and nobody outside it does.
7. Nobody is shown, or reported as off or shifted on, an occurrence before my start, after my end, or that I left out.
8. Each time in my message gets one note, on its own day.
9. My being away changes neither the notes that anyone reads nor the sender's `UNCLEAR`, `OFF` and `SHIFT` lines.
10. While I keep my seat, each message that's accepted in my room reaches me once, in the room's order, or is counted in `LOST`. A message reaches me once it's written to my connection, even if I never read it. Only a crash may repeat one.
11. Without my password, nobody takes my kept seat, reads its messages, changes its zone or hours, or gives it up.
12. A line that's refused changes neither my seat nor my password. A `RESUME` that's refused changes nothing at all, and the room hears nothing of it.
13. If a held note was made for a clock or hours that I no longer have, I'm told so.

## Other rules
### Days
- "Monday" is the coming Monday, even in the past tense. On a Monday it's flagged, as today or a week on.
- "Next Friday", "last Friday" and "Friday next week" are flagged unless they're the same date however they're counted, with weeks starting on Sunday or on Monday.
- A date with no year is the coming one. It's flagged if it also came in the last 90 days, unless a weekday settles it, or it ends or is left out of a recurring time. With no month either, it's only flagged if it came earlier in this month.
- In a list such as "March 19th or 20th", "next Tuesday or Wednesday" or "Tuesday or Wednesday next week", a day may have the month, year or week of another. It's flagged if that isn't the coming one. A left-out date takes no other's year.
- "3/4" is flagged, whoever sends it. So is a date that doesn't exist, isn't on the weekday that's named, or is outside the years 1000 to 9000.
- A time with no day is today. It's flagged if it has passed, or if the message names or hints at another day, or has words in a script such as Hebrew. Any word that ends in "day" or "days" is such a hint, and so are "weekly", "monthly" and a "19.1" with no word after it. So "weekly sync at 10 am" is flagged `which day?` with no reading.
- A day with no time or part is the whole of that day on the sender's clock.
- A pattern that isn't understood, such as "every other Monday", "a week from Friday", "the Friday after Passover", "Monday at 9 am weekly" or "in 2 business days", is flagged with no reading. So is a phrase with more than 8 readings.

### Times
- A time with no am or pm, such as "10:30" or the "nine" of "every Monday at nine", is flagged and restated both ways, whatever the sender's working hours. "09:30", "13:30" and a time after an ISO date are on the 24-hour clock.
- "Friday at midnight" and "Friday at 12 am" are flagged. "Friday night at 1" is on Saturday.
- In "3 or 4 pm", the first time takes the pm only if it's then up to three hours before the second. So the 9 of "9 or 6 pm" is flagged. So is "12:30 in the morning".
- A range is as short as its words allow, so "11-1 pm" starts at 11:00.
- The new time of a rescheduled call takes its am or pm from the old one only if it's then up to three hours later. Otherwise it's read alone, on the same day, so the 10 of "from 11 am to 10" is flagged.
- If "N minutes to" is flagged at both ends of a range, its readings count back at both or at neither.
- Working hours and ranges include their start but not their end. Holidays aren't known.
- The sender is among those who may be reported as off work.

### Recurring times
- The 366 days are counted from now, even if the time starts later. The commonest time on a reader's clock is the usual one, and the others are shifts.
- "Every working day" is the sender's working days. "Weekdays" is flagged unless those are Monday to Friday.
- With no time, "every Friday" is restated as the coming Friday, and "every Friday morning" as its morning. It's flagged with no reading if that date is left out, or is before its start or after its end. The date of "every day until Feb 28" keeps its own note.
- "Daily" or "every day" after a list of times adds nothing if several days came before it, as in "weekdays at 3 and 4 pm daily".
- "Daily at 10 am on Mondays please" is flagged with both readings, since the words after the days may start a clause.
- A recurring range says which pass of a repeated hour it starts in, but not which it ends in.
- In "A, B and C", all three are joined. A comma alone joins nothing.
- Elsewhere in a message with "Monday at 10 am every week", a bare weekday that isn't joined to a recurring time is flagged with no reading.
- A day with no time is flagged after "except" too, unless it's left out of a time that may repeat.
- A month with no year is left out wherever it comes, so in January that's both this one and the next. A run of months with a year is flagged, and so is a range of dates that runs backward.
- `checked from` and `checked to` name the first and last occurrences that remain.
- Joined times share a start or an end unless they have their own. So in "A until Feb 28 and B from March 1", neither has an occurrence, and both are flagged. The start of "A and from March 1 B" is B's alone.
- In a note, a shift's dates may span one that's left out, as in "from 15 Mar to 25 Mar, not on 17 Mar". In `SHIFT` and `OFF` lines they break around it. "Every week" and "in the usual weeks" there mean those that have an occurrence.
- A start between two recurring times is the earlier one's, unless a comma comes before it. It's then the later one's, or is flagged if a comma follows it too.
- An end with no year is the coming one even if the start is later, so "from Sep 1 to Feb 28" is flagged in January.
- A start or an end that has a time of its own, as in "starting March 1 at 11 am", still counts, and that time gets its own note.
- "Daily standup at 9 am, except Fridays" leaves Fridays out of both its readings, and the same goes for a date. Any other time with no day has no reading if the message leaves out a day.

### Clocks
- A time is on the sender's clock unless it names another. If the message names one somewhere else, it's flagged unless the two agree.
- Further off, a place is only taken for a clock if it has "in" before it, has "time" or no word after it, or is like "Eastern" or "NYC". So "the Boston team" isn't one. A name that isn't known needs "time", as in "Texas time", and mustn't start its sentence, unless it's an abbreviation such as AEST.
- Abbreviations have their Israeli, American or European meaning, and are flagged if a member's clock is using the same one for another offset when the message is sent. "EST" in summer is flagged, and so is "EST" for a recurring time.
- "Your time" is the clock of everyone else in the room, and is flagged if those differ. A clock that isn't known, or whose table wasn't supplied, is flagged.
- A third clock after a time counts as its second does. With no bracket before them, these are no second clock: "for you", the rest of a name such as "New York City time" or "Israel local time", and two or three words in lower case before "time", as in "gives us time".
- In "your 10am, 5pm ET", the 10am may be on anyone's clock.
- A city's name alone after a time, as in "10am Amsterdam", is flagged with no reading, since it may be a person's. A few, such as Boston, London and Tel Aviv, are taken as clocks.
- A time's first clock is flagged if it's an American zone whose name runs on, as in "Eastern Europe", a choice such as "ET/PT", or an offset such as "UTC - 5" or "UTC+5.5". After a time with seconds or a timestamp's T, "-05:00" is an offset, and elsewhere it ends a range.
- An unknown name with a hyphen is only taken for a clock if it's capitalized, so "Petah-Tikva time" is flagged and "stand-up time" isn't.
- A member keeps the table that was read when they last gave their zone, so two who name the same zone may be on different clocks. A `TZ=` rule with summer time has to give its dates.

### Kept seats
- The 1 MiB of a seat counts its `MSG` lines, with their notes and without their line ends.
- My own messages are held for me like any others, if I'm cut off before they're written back.
- `WELCOME`, `BACK` and `MOVED` spell the room and my name as I did when I joined.
- `SENT` and `HELD` go by the minute in which the message arrived.
- A `RESUME` that doesn't start with a room, a name and a password gets the same `ERROR` as a wrong one.
- For `MOVED`, a zone and hours are written as before if only the spaces between their words differ. Their case counts.
- Earlier brokers didn't save which hours a held note was for. So a change of hours that was made under one gets no warning, and a change of clock gets one even if I change back.
- A message that arrives as I change my zone or hours is either posted before that, or has its notes and advice for the new ones.
- If my `RESUME` gets no answer, as in a crash, its zone and hours may or may not have been saved. The next `WELCOME` and `WHO` show which.
- A message that's partway out when I resume elsewhere stays with the old connection. If that never takes it, my next `RESUME` counts it in `LOST`.
- If I was connected at a crash, my 60 days start when the broker does.
- A connection that I've resumed elsewhere can't speak, change my password or give up my seat.
- If the disk can't save a `STAY`, a `RESUME`, a kept seat's `LEAVE` or a message for a room that has a kept seat, that gets an `ERROR`. Other rooms don't use the disk.
- An `ERROR` that says "may or may not have been saved" means just that. The disk failed partway, so after a crash the line may turn out to have counted.

### Names, messages and connections
- `UNCLEAR`, `OFF` and `SHIFT` quote at most the first 100 bytes of a phrase.
- Nothing in a link or an e-mail address gets a note. It's known by "://", "www." or an ending of .com, .org, .net, .io or .il.
- A name has 1 to 32 ASCII letters, digits, `_`, `-` or `.`, and its case doesn't matter. A room holds 100 members, and a member has at most 70 shifts a week.
- A message is refused whole if it's blank, over 4,000 bytes, or has more than 32 dates and times (counting those that get no note), a control character other than a tab, or a direction override.
- It's also refused if its notes and advice for the whole room come to more than 24 MiB. That takes many unclear recurring times, in a large room of different clocks.
- After 100 lines in a burst, a member is slowed to 10 a second. One who falls 1 MiB behind in reading is disconnected.
- A bad first line closes the connection, and so does a minute without one.
