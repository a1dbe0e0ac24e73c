# Times in Your Time

This is a chat server, or broker, for people who work in different time zones. It was made for an Israeli firm and its American customers, who kept missing calls because their weekends differ and their clocks change on different dates.

Each member joins a room with their time zone and working hours. The broker finds the dates and times in each message, and adds a note that restates each one on the reader's own clock. It tells the sender who would be off work, and in which weeks a recurring time shifts. If it sees that a time is unclear, it flags it and lists what it could mean. It doesn't see every such time, so read [Limits](#limits) before you rely on it.

## Running it
Build the broker with Stet, and start it:

    stet build
    tmp/main --listen 127.0.0.1:9000 --zones /usr/share/zoneinfo --data data

`--zones` is a folder of time zone tables in the usual TZif format. `--data` is the folder where the broker saves the seats and messages of members who are away, and it's made if it's missing. Press Ctrl-C to stop the broker.

### An example
A client is any program that sends lines of UTF-8 over TCP. To type the lines yourself, run `nc 127.0.0.1 9000` or `curl telnet://127.0.0.1:9000`. This example uses bash itself as the client, with one connection for Dana and one for Sam. Paste it into bash in a second terminal:

    exec 3<>/dev/tcp/127.0.0.1/9000 4<>/dev/tcp/127.0.0.1/9000
    echo 'JOIN support dana Asia/Jerusalem Sun-Thu 09:00-18:00' >&3; read -r welcome <&3
    echo 'JOIN support sam America/New_York Mon-Fri 09:00-17:00' >&4; read -r welcome <&4
    echo 'SAY Call on 15 Jan 2027 at 9 am?' >&4
    echo 'SAY The upgrade is on 14 March 2027 at 2:30 am' >&4
    echo 'Sam reads:'; head -n 6 <&4
    echo 'Dana reads:'; head -n 3 <&3
    exec 3>&- 4>&-

The messages give their years, so it prints the same on any day:

    Sam reads:
    MSG sam Call on 15 Jan 2027 at 9 am ⟦Fri 15 Jan 2027 09:00 EST⟧?
    OFF dana "15 Jan 2027 at 9 am": off work: Fri 15 Jan 2027 16:00 IST
    OK
    MSG sam The upgrade is on 14 March 2027 at 2:30 am ⟦unclear (the clocks skip Sun 14 Mar 2027 02:30)⟧
    UNCLEAR "14 March 2027 at 2:30 am": the clocks skip Sun 14 Mar 2027 02:30
    OK
    Dana reads:
    JOINED sam America/New_York Mon-Fri 09:00-17:00
    MSG sam Call on 15 Jan 2027 at 9 am ⟦Fri 15 Jan 2027 16:00 IST, outside your hours⟧?
    MSG sam The upgrade is on 14 March 2027 at 2:30 am ⟦unclear (the clocks skip Sun 14 Mar 2027 02:30)⟧

You can also write "tomorrow at 3 pm" or "every Monday at 10 am". For a recurring time, the sender gets a `SHIFT` line with the weeks of the coming year in which it falls at another time on someone's clock.

## What's proved, and what's only tested
Stet's compiler proves these rules for every input:

- Removing the notes from a message gives back exactly what the sender wrote.
- Everyone's note for a time is made from the same meaning. For a single time with no flag, each reader's note starts with the same instant, on their own clock.
- If a time that was found could be two instants, or the clocks skip or repeat it, it's flagged for everyone. Working out those instants is only tested for a time that has no day, or has an abbreviation such as EST.
- The `OFF` lines name everyone who would be off work at a time that a note lists, and nobody else. The `SHIFT` lines name everyone on whose clock a recurring time shifts.
- A message is handed to those who were in the sender's room when it arrived, and to nobody else.
- A seat that's kept for someone is only taken back once the check of its password has passed.

The proofs start from the days, times and clocks that were found in a message. **Finding them in the English is only tested,** so a phrase that's misread can get a wrong note with no flag. Reading commands, wording and sending replies, checking a password, recovering from a crash and serving several members at once are only tested too. [The last section](#the-proofs-and-the-tests-in-detail) says exactly where each proof stops.

## Limits
**A message can be lost with no `LOST`.** It counts as received once it's written to your connection. So it's lost if you never read it, if you're cut off before you read it, or if the link has silently died.

**Kept seats depend on the machine.** Putting its date 60 days ahead, even briefly, gives up the seats of those who are away, with their messages. Replacing the data folder while the broker runs can lose messages that got `OK`, so stop the broker first.

**Anyone who can reach the port is trusted.** There are no accounts, so a stranger can join any room and keep a seat under any free name, and nobody can remove it. Passwords and messages cross the network unencrypted. Keep the broker on a network that you trust.

**Some times are wrong with no flag,** and their `OFF` and `SHIFT` lines are then wrong too. These are exceptions to the rules further down:

- A place can be taken for one with a like name. "In North Carolina" is put on the clock of northern Australia, "in London, Ontario" on England's, and "10am Mt Sinai hospital" on Mountain Time.
- A number can be taken for a time. After a time, "through 2027" ends a call at 20:27, and "until 15.03" ends one at 15:03. "2pm - 1-on-1" lasts until 1am, and "in 10 minutes, 1 hour max" is in 70 minutes.
- A time can land in the wrong half of a day, or on the wrong day. "Tonight at 08:30" is in the morning. The 1am of "Friday evening at 1am" or of "10pm or 1am" comes before that evening, and not after it. Just after midnight, "tomorrow" is the next date, though the sender may mean that morning. On 1 February, "the 31st" is in March.
- Words can be passed over. The offset of "16:00 +04", the year of "Jan 20 '28" and the weekday of "Tue. Jan 20" are ignored. "Tuesdays at 3pm on alternating weeks" is every week, "every single Tuesday at 3pm" is one call, and "this week only: daily at 10am" runs all year. "Monday and Thursday at 10am and 2pm respectively" is four calls.

## The protocol
| Send | To |
|-|-|
| `JOIN ROOM NAME ZONE HOURS` | Enter any room, under any name that's free in it. This comes first, and a connection is in one room. |
| `RESUME ROOM NAME PASSWORD` | Come back to a kept seat. This comes first, in place of `JOIN`. |
| `RESUME ROOM NAME PASSWORD ZONE HOURS` | The same, and replace your zone and hours. |
| `SAY MESSAGE` | Send a message to everyone in the room, yourself included. |
| `WHO` | List the members, with a `MEMBER` line for each that has their time and whether they're at work. It ends `; away` if they are. |
| `STAY PASSWORD` | Keep your seat when your connection ends, or replace its password. |
| `QUIT` | End the connection. You leave the room, unless your seat is kept. |
| `LEAVE` | Leave the room, and give up your seat and its held messages. |

`STAY` and `LEAVE` only count in capitals, and `LEAVE` and `QUIT` only with no words after them. Otherwise you get an `ERROR` that says how to write the command, nothing changes, and you stay in the room. The other commands may be in any case. So a pasted "Say hello" is still sent, and "STAY CONNECTED!" is still a new password.

`ZONE` is a table in the folder, or a POSIX rule of your own such as `TZ=EST5EDT,M3.2.0,M11.1.0`. `HOURS` are on that clock, as in `Sun-Thu 09:00-18:00, Fri 09:00-13:00` or `Mon-Fri 22:00-06:00`.

| You get | When |
|-|-|
| `WELCOME ROOM NAME TIME` | You've joined or resumed. Check that the time is yours. |
| `MSG NAME MESSAGE` | Someone spoke. The notes are on your clock. |
| `JOINED NAME ZONE HOURS`, `LEFT NAME` | Someone came or went. |
| `AWAY NAME`, `BACK NAME` | Someone with a kept seat lost their connection, or resumed. |
| `MOVED NAME ZONE HOURS` | Someone resumed with another zone or hours. |
| `SENT TIME` | The next `MSG` was held for you. `TIME` is on your clock. After a change of zone or hours, it may end `; notes on your old clock, ZONE` or `; notes for your old hours`. |
| `LOST N` | That many messages for you were dropped before they were written to you. |
| `UNCLEAR "PHRASE": WHY` | A time of yours is ambiguous, skipped or repeated. The notes list what it could mean. |
| `OFF NAMES "PHRASE": WHEN` | These members would be off work at a time of yours. `WHEN` is on their clock. |
| `SHIFT NAMES "PHRASE": WHEN` | A recurring time of yours is at another time on these members' clocks in some weeks. |
| `HELD NAME: at work now`, `HELD NAME: next at work TIME` | Your message is held for a member who's away. `TIME` is on your clock. |
| `OK`, `ERROR WHY` | Your `SAY`, `WHO`, `STAY` or `RESUME` is done, or a line was refused. |
| `BYE`, perhaps with a reason | The connection is ending. |

If the clocks change during a recurring range, someone may be off in only some of its weeks, and `OFF` then says `in some weeks`. An `OFF` line for a shift only names the stretches of dates that hold one of its absences, though a stretch may start or end on a day when they're at work. If a phrase is unclear, `OFF` and `SHIFT` are given for each reading, with `if it's TIME` after the phrase.

A note is a space and then `⟦…⟧`. If the sender wrote a `⟦`, it's doubled, so nobody can forge a note. To get back exactly what they wrote, replace each match of `⟦(⟦)| ⟦[^⟦⟧]*⟧` with its first group.

## Being away
After `STAY`, you're away whenever you aren't connected, and you're still a member: for `OFF`, `SHIFT`, "your time", "Dana's time", your name and the room's size. Each message is held for you, with the notes that you'd have got when it was sent. News of comings and goings isn't held.

    > RESUME support dana olive-tree-7
    WELCOME support dana Mon 11 Jan 2027 09:00 IST
    SENT Sat 9 Jan 2027 15:00 IST
    MSG sam Or tomorrow at 4pm your time ⟦Sun 10 Jan 2027 16:00 IST⟧
    OK

Anything newer comes after that `OK`. If your old connection is still open, it gets `BYE you resumed elsewhere`, and the room gets no `AWAY` or `BACK`.

- A password is one word of 8 to 64 bytes, and its case matters. Only a salted hash of it is saved, and it's never logged. Wrong guesses aren't limited or slowed down, and lock nobody out, so choose one that's hard to guess.
- A message counts as received once it's written to your connection. So **one that's written but that you never read is lost**, even on a live link, and isn't counted in `LOST`. If you're cut off, only those that weren't yet written stay held.
- Kept seats and their unreceived messages survive a restart or a crash, and their members are then away. A message is on the disk once its sender has `OK`, unless the data folder was replaced while the broker ran. A crash may repeat one that was just received.
- A seat holds its newest 1,000 messages, within 1 MiB. If older ones were dropped, `LOST N` straight after `WELCOME` says how many. Nobody's message is refused because a seat is full.
- After 60 days away in a row, going by the machine's date, a seat is given up as if by `LEAVE`.
- The broker keeps 1,000 seats at most, and beyond that refuses `STAY`. With all of them full, it took 1.4 GB of memory and 5 seconds to start. Give its folder five times that much disk.

Held messages are saved unencrypted, and one that has been received or dropped can stay in the folder's files for a day.

### Changing your zone and hours
Give both after your password, written as for `JOIN`:

    > RESUME support dana olive-tree-7 America/New_York Mon-Fri 08:00-16:00
    WELCOME support dana Sat 9 Jan 2027 08:00 EST
    OK

They count from then on, through a restart or a crash, and you keep your password and your place in the room. The others get `MOVED dana America/New_York Mon-Fri 08:00-16:00`, straight after any `BACK`, unless the zone and hours are written just as before. The zone's table is read afresh, so this is also how to pick up a newer one. A `RESUME` that's refused changes nothing, and the room doesn't hear of it.

Messages that were already held keep the notes that were made for your old zone and hours. So if one has a note, its `SENT` line warns you. It names the zone if your clock has changed since, and otherwise says if your hours have:

    SENT Sat 9 Jan 2027 08:00 EST; notes on your old clock, Asia/Jerusalem
    MSG sam Every Sunday at noon Israel time ⟦every Sun 12:00, checked to 9 Jan 2028⟧
    SENT Sat 9 Jan 2027 09:30 EST; notes for your old hours
    MSG sam Friday at 9am ⟦Fri 15 Jan 2027 09:00 EST⟧

Another name for your zone, or a newer table of it, counts as another clock. The same hours written another way are no change, and there's no warning once you're back on the zone and hours that a note was made for.

## What it recognizes
The broker reads English. Words that it doesn't recognize get no note, and [Limits](#limits) lists some that it misreads.

- **Times:** 3 pm, 15:00, at nine thirty, quarter to five, noon, 3-4 pm, 9 or 10 in the morning, in 20 minutes
- **Days:** tomorrow, tonight, Friday, next Monday, Sunday next week, in two weeks, March 14, on 14/3, 2027-03-14
- **Every week:** every Monday, Mondays and Wednesdays, Sun-Thu, daily, every working day, Monday at 10am every week
- **Other clocks, after a time:** ET, EST, US Eastern, UTC+2, Israel time, in Paris, your time, Dana's time

### Parts of a day
With no time, a morning is 06:00-12:00, an afternoon is 12:00-18:00, and an evening, a night or "tonight" is 18:00-24:00. That's on the sender's clock, or on one that's named after it. Beside "your", or with another clock elsewhere in the message, it's flagged as a time is. The note reads `some time from START to END`, and someone is off only if they work in none of it. Two parts, as in "Thursday morning or afternoon", stay the whole day. So does a part that isn't straight after its day or after "in the" there, as in "the morning of Jan 20", "Thursday late afternoon" and the Monday of "Monday or Tuesday afternoon".

### Several times in a row
Each time keeps its own day, as in "every Monday at 10am and 3pm on Thursdays". A day or a time that could go with either side, like the 2pm of "Monday at 10am or 2pm or 3pm on Thursday", is flagged `which day?` with no reading, unless a comma comes before the last one. Days at the end narrow a daily time, as in "daily at 9am on weekdays". The 9am of "daily at 9am and 3pm on weekdays" is flagged with both readings.

### Several days
Days may be joined by "and", "or", "&", "+" or "/". "Mondays or Fridays at 10am" is flagged with a reading for each. "Mon to Fri at 10am" and "Mon, Wed, Fri at 10am" are flagged `once or repeating?`, as that Friday or as a schedule. A time on "19-21 March", "March 19 or 20" or "Sun-Thu next week" is flagged with no reading. So is one before or after "Jan 18 to Jan 20", with "to", "through" or a dash, unless a word such as "move" comes earlier in its sentence. It's then on the date that it's beside, as it is in "Jan 18 until Jan 20 at 10am".

### Once or repeating?
The repeat words are daily, weekly, recurring, biweekly, bi-weekly, fortnightly, monthly and quarterly. If a message has one outside a recurring time, each time on a bare weekday, on a day of the month alone or with no day is flagged `once or repeating?`. One inside a recurring time only flags those on a bare weekday. The single readings come first. Then "weekly" and "recurring" add every week for a weekday, and "daily" adds every day if no day is given.

A time on a bare weekday that "and" or "or" joins to a recurring one is flagged as with "weekly". "Monday at 10am every week", or "each week", is simply recurring, but "Monday or Friday" and "Monday to Friday" are flagged there.

The rule doesn't ask what the word describes, so "the weekly report on Monday at 10am" is flagged too. Other words, such as "regular" or "annual", aren't noticed. A full date isn't flagged, and nor is a day with no time, "in 20 minutes", "this coming Monday" or "Monday the 11th". A time that's recurring already is flagged `which day?` with no reading if its sentence says that it misses weeks, as "biweekly on Mondays at 10am" and "every other week" do. "Alternating weeks" and "every fortnight" aren't noticed. A time that's flagged with no reading gets none from this rule.

### Starts and ends
"Until", "till" or "through" and a date end a recurring time. "Starting", "beginning" or "from" and a date start it, and "from March 1 to April 26" does both. They count straight after it or between its days and its time, and a start also counts straight before it, with or without a comma. They apply to every recurring time that "and" or "or" joins, unless it has its own, and to a time that's flagged `once or repeating?`.

- Both dates are included, on that time's own clock, and get no note. Notes, `OFF` and `SHIFT` cover only the occurrences between them, within the next 366 days. With a start, the note ends `checked from FIRST to LAST`. If no occurrence is left, the time is flagged `which day?` with no reading.
- An end with no year is the coming one. An unclear date is flagged and bounds nothing, as in "until 3/4", "until March", "starting next week", "from March 1-29", or a start with no year that also came in the last 90 days.
- Other wordings and places bound nothing, and aren't flagged, though a year or a dotted date may be taken for a time, as [Limits](#limits) says. They include "for six weeks", "ending Feb 28", "until Passover", "from Monday to Friday", "on Zoom until Feb 28", "Starting March 1, we meet every Monday at 10am" and an end that comes before the recurring time. A date that's too far off to count gets a note of its own. A time that's only flagged `once or repeating?` takes none between its day and its time, so "a weekly call on Monday until Feb 28 at 10am" is one call on Feb 28.

### Days that are left out
Weekdays after "except", "apart from", "excluding", "other than", "but not", "every day but" or "every weekday but" are left out of a recurring time, and get no note. So are those of ", not Fridays". They may come before or after its time, with or without a comma or brackets. If no day is left, it's flagged `which day?` with no reading. So is any other time whose day comes straight after one of those words, or after "day but".

- Weekdays are left out of one recurring time: the last before it in its sentence, or else the next, or else the one in the sentence that it trails, as in "Daily at 10am. Except Fridays."
- Dates, months and ranges of either are left out too, as in "except Jan 18", "except in March" and "except Dec 24 to Jan 2". They come out of every recurring time that "and" or "or" joins, and of a time that's flagged `once or repeating?`. A date with no year is the coming one. They get no note, and the time's note names the missing occurrences on the reader's clock, as in `not on 18 Jan 2027, checked to 10 Jan 2028`.
- A date that's unclear, such as "1/11", is flagged and isn't left out. The same goes for Jan, April, May or June with no "in", which may be a person. "Except March 15 and 22", "March 15-19" and "March 15 until March 29" leave out the 15th alone, and are flagged.
- "Except Friday mornings" and "except Fridays in March" leave out all Fridays. "Except weekends" and "except Shabbat" leave the days unknown.
- Other wordings leave nothing out. They include "except the week of Mar 15", "skipping Fridays", "not Friday", and a "but" after the time or after a lone comma.

### Whose clock?
A time that names no clock is flagged `whose clock?`, with a reading for each member's, if "your" or "yours" stands directly before or after its phrase. So are the times that "and" or "or" joins to it. The rule doesn't ask what the word describes, so "your 10am talk" is flagged too. "Your" further off isn't noticed, apart from ", your end", "(your side)", "at your end" and "on your clock", and nor are "their" and "Dana's" without "time". A place may be written with hyphens, as in "Tel-Aviv time".

"Their time", "his time" and "her time" are flagged `whose clock?` with no reading, as "Mike's time" is if no member has that name. The broker doesn't work out who is meant, even if the message says where they are. Further off, those words flag each time that names no clock, unless they follow for, of, appreciate, take, value or waste.

A time with "in" or "in the" and a capitalized word after it is flagged `whose clock?` with no reading, unless that starts like a known clock, or is a month, a weekday, Zoom, Teams, Meet, Slack or Room. Only the first word counts, so "in Google Meet" and "in Conference Room B" are flagged too. The "in" has to follow the time or its day. So "in Dallas at 10am", "10am on Zoom in Dallas", "in dallas", "TLV", "there" and a clock that's named in Hebrew leave the time on the sender's clock, with no flag.

### Two clocks
A time's clock may be followed by another, with only spaces or brackets between, as in "10:00 AM (UTC-05:00) Eastern Time". If they differ then, or at any occurrence, the time is flagged `whose clock?` with a reading for each. If they agree, it isn't. Either way, the note comes after the first. If the second isn't known but ends in "time", as in "10am CST (Beijing time)", the time is flagged with no reading.

- Any other second name is passed over. So "10am IST (India)" stays on Israel's clock, and so does "10am IST (UTC+5.5)". "10am CST (HKT)" stays on Chicago's. A city only counts with "in" before it, or with "time" or no word after it. So "(Amsterdam)" counts, and "(Amsterdam office)" doesn't.
- So is one that's set off by anything else, as in "10am ET, Israel time" and "10am ET tomorrow (UTC+2)".
- The rule doesn't ask what the name describes, so "10am ET (Israel 5pm)" is flagged too.
- A day, a start or an end after the second clock isn't that time's. So write "Tuesday at 10am ET (UTC-5)", and not "10am ET (UTC-5) on Tuesday", which is flagged `which day?`.

"10am, 5pm your time" may be one call on both clocks. So if only a comma comes before the last of several times, and that one names a clock, each earlier one that names none is flagged `whose clock?`, unless that clock agrees with the sender's. Its readings are on those two, and the last time keeps its note and its day. The rule doesn't ask whether they come to one instant, so "9am, 10am, 11am your time" is flagged too. With "and", "or" or "to" before the last, they all share its clock with no flag, even in "10am or 11am, 5pm or 6pm your time". "10am - 5pm your time" is a range on that clock.

### Range or move?
After any form of move, push, shift, change, postpone or reschedule in its sentence, a range of times with "to" is flagged `range or move?`. Its readings are the range, and then the second time alone. The rule doesn't ask what the word describes, so "my shift is 9am to 5pm" is flagged too. Other words, such as "bump" or "switch", aren't noticed, and nor is one that comes after the range. "10am-11am" and "10am until 11am" are always ranges. "3pm to 2pm" is too long for a range, so each time has its own note.

### Which time?
A phrase straight after a length of time and "before" or "after" is flagged `which time?` with no reading, as in "an hour before 3pm" and "two days after Monday". Under an hour of "minutes" straight before a time of day is worked out, as in "15 minutes before 3pm". The rule doesn't ask what the length describes, so "free for an hour after 3pm" is flagged too. "An hour before the 3pm call", "an hour ahead of 3pm" and "shortly before 3pm" are noted as 3pm.

"N minutes to" is only counted back from a time straight after "at", as in "at 10 minutes to 4pm". Anywhere else, under an hour of them is flagged `which time?`, so "push it by 30 minutes to 4pm" reads as 15:30 or 16:00. The rule doesn't ask what the minutes describe, so "it's 10 minutes to 4pm" and "at about 10 minutes to 4pm" are flagged too. "Quarter to" and "at ten to" are always counted back, and "30 mins to 4pm" and "90 minutes to 4pm" never are.

### Which week?
If a message has "the week of", "Week of Jan 25", "week commencing" or "w/c", a bare weekday in it is flagged `which day?`, and the week isn't worked out. The same goes for one that's right beside "in two weeks". Beside a later date that's on that weekday, as in "Jan 19, Tuesday at 10am", it's flagged with both dates. Words further off don't move it. After "I'm away until Jan 20.", "Tuesday at 10am" is still the coming Tuesday, with no flag.

## The proofs and the tests in detail
Four gaps apply to all the rules below:

- **Reading English is only tested.** The proofs start from the days, times, clocks, starts, ends and exceptions that were found in a message. They don't say that those are what the sender meant, so a phrase that's misread can get a wrong note with no flag. Nor do they say which date "Monday" is, which hours "afternoon" is, or which zone "ET" or "your time" is.
- **Reading commands and writing replies are only tested,** apart from the rule on stray lines below. That includes a member's zone and hours, how dates and times are spelled, the wording of every line, and putting `UNCLEAR`, `OFF`, `SHIFT` and `HELD` into the sender's reply.
- **It isn't proved that a message arrives.** Sending each member's queue of lines to the right connection, in order, is only tested. So are crashes, and connections that act at the same time. A message that's written to your connection counts as received, even if you never read it.
- **Stet's library is trusted** to read time zone tables and to store data.

Within those, these are proved for every input:

| | What's proved | Where it stops |
|-|-|-|
| The message | Removing the notes from your version gives back the sender's message exactly. | That a note holds no double brackets is checked as each is made. |
| One instant for all | Each time that was found gets one note, except a clear date that starts, ends or is left out of a recurring time. There are no other notes. Everyone's note is made from the same meaning. For a single time with no flag, yours starts with the date and time on your clock at that instant. | The rest of a note is only tested, and so is what the note of a day or a recurring time says. |
| No guesses | A single time, a recurring time or a part of a day is flagged if it could mean two instants, or the clocks skip or repeat it. A whole day is flagged if it could be two days. | What a single time could mean is only tested if it has no day, or has an abbreviation such as EST. |
| Flags | Whatever is found to be "once or repeating", a range that may be a rescheduled call, counted from another time, after minutes that may not count back, or an unclear start, end or exception is flagged. Any other single time that's clear isn't. A flagged time's note starts with `unclear` for everyone. Each flagged time has an `UNCLEAR` line, and no other time does. A range that may be a rescheduled call lists the readings of both the range and the new time, or none. So does a time after such minutes, of both ways to take it. | It's only tested that a clear day, part of a day or recurring time isn't flagged. So are the reason that a flag gives, which single readings it lists, and that either of those two lists any. |
| Who is off | The `OFF` lines for a time name everyone who'd be off work at any moment of any of its readings, and nobody else. For a day or a part of one, they name those who work in none of it. | A time that's flagged with no reading has no `OFF` lines. Which line a name is on is only tested, and so are that line's dates. |
| Recurring times | A reading has every occurrence of the next 366 days, except those that the clocks skip or repeat or that the sender ruled out. It has no others. If any readings are listed, there's one for each way to take the words that has an occurrence. | |
| Shifts | Everyone on whose clock the start shifts is on a `SHIFT` line. The dates that are worked out for each time of day on your clock cover all the occurrences at that time, and span none at another. | A change of exactly 24 hours isn't a shift, and the dates aren't proved for a clock that goes back to an earlier date. It's only tested that nobody else is on a `SHIFT` line, and that its dates break around one that's left out. |
| Starts, ends and days that are left out | A recurring reading has no occurrence on a weekday that was left out, or on a date that a clear start, end or exception rules out. | Which times each is about, and whether it's clear, are only tested. So are the dates after `not` and `checked`, and keeping a single reading or a whole day within them. |
| Delivery | A message goes out in one step, to those who were in the sender's room when it arrived, and to nobody else. Each is handed their own version, once. Joining or leaving changes no other room's members. Marking you as away or back changes nobody's seat. | It's only tested that a kept seat stays when its connection ends, that someone who leaves is gone, and that a reader who has just changed zone gets their new clock. A message that's over a limit is refused, and reaches nobody. |
| Holding a message | If a reader's seat is found to be kept, the message is saved for the kept seats before it goes out. Holding it touches no other seat, and keeps the order. A seat holds at most 1,000 messages, and drops none while it has room. | It's only tested that a full seat drops no more than it must. So are the count of its bytes, the 1 MiB and the 60 days. |
| Catching up | The list of what you've missed has each message that isn't marked as received, in order, or counts it as lost. Marking some as received removes no later one. | It's only tested that just the messages written to you are marked, and that you're sent that list and count. |
| Passwords | Only `RESUME` takes a kept seat, lists its held messages or changes its zone and hours. It only does so once the check of that seat's password has passed. | Finding the seat and the check itself are only tested. So is it that the right password is let in, that nobody can `JOIN` under your name, that a replaced connection can't act, and that no password is saved or logged. |
| New zone and hours | They're saved before the room sees them. Replacing them changes nobody else's, nobody's place or password, and no held message's text or time. Nor does it change which clock and hours a held message is known to have been made for. A `RESUME` that's refused changes no room and sends it nothing. It saves nothing, unless it was refused because a save failed. | `RESUME` also marks your saved seat as back, and it's only tested that this keeps your password and messages. So are who gets `MOVED`, which `ERROR` is given, which `SENT` lines warn of an old clock or old hours, and undoing a change whose save failed or was cut short. |
| Stray lines | A line is only read as `STAY` or `LEAVE` if it starts with that word in capitals. It's only read as `LEAVE` or `QUIT` if it has no second word. | It's only tested that those commands are accepted, and that a line that's refused changes nothing. |
| Next at work | The time for `HELD` is the first moment from then on at which that member works. | Who gets a `HELD` line is only tested. |

Everything else is only tested. The tests are the .tests files in src/, each named for the module or the subject that it covers. Besides fixed examples, they draw random wordings, compare the broker with plain models, and simulate races, crashes and a bad disk. The scripts in test/ run the built broker. They check its notes against Python's time zone code, put the largest loads through it, and run the example above.

To check all of it, run `stet prove --thorough`, and then `stet test --thorough --scripts`. NOTES.md has the rules that must always hold, and the smaller ones that this page leaves out.
