# Times in Your Time

A chat broker that finds the dates and times in each message, and restates them for every reader's clock and working week. It tells the sender who would be off work, and in which weeks a recurring time shifts. If a time isn't clear, it says so and doesn't guess.

    stet build
    tmp/main --listen 127.0.0.1:9000 --zones /usr/share/zoneinfo

`--zones` is a folder of time zone tables in the usual TZif format. The broker saves nothing. It has no passwords or encryption, so keep it on a network that you trust.

## A conversation
Connect with any program that sends lines of UTF-8 over TCP. Dana has sent `JOIN support dana Asia/Jerusalem Sun-Thu 09:00-18:00`, and this is Sam's side, on 9 January 2027:

    > JOIN support sam America/New_York Mon-Fri 09:00-17:00
    WELCOME support sam Sat 9 Jan 2027 04:15 EST
    > SAY Call on Friday at 9 am?
    MSG sam Call on Friday at 9 am ⟦Fri 15 Jan 2027 09:00 EST⟧?
    OFF dana "Friday at 9 am": off work: Fri 15 Jan 2027 16:00 IST
    OK
    > SAY Or every Monday at 10 am
    MSG sam Or every Monday at 10 am ⟦every Mon 10:00, checked to 10 Jan 2028⟧
    SHIFT dana "every Monday at 10 am": Mon 16:00 instead of Mon 17:00 from 15 Mar 2027 to 22 Mar 2027 and on 1 Nov 2027
    OK
    > SAY The upgrade is March 14 at 2:30 am
    MSG sam The upgrade is March 14 at 2:30 am ⟦unclear (the clocks skip Sun 14 Mar 2027 02:30)⟧
    UNCLEAR "March 14 at 2:30 am": the clocks skip Sun 14 Mar 2027 02:30
    OK

Dana reads the first of those as:

    MSG sam Call on Friday at 9 am ⟦Fri 15 Jan 2027 16:00 IST, outside your hours⟧?

## The protocol
| Send | To |
|-|-|
| `JOIN ROOM NAME ZONE HOURS` | Enter a room. This comes first, and a connection is in one room. |
| `SAY MESSAGE` | Send a message to everyone in the room, yourself included. |
| `WHO` | List the members, with a `MEMBER` line for each that has their time and whether they're at work. |
| `QUIT` | Leave. |

`ZONE` is a table in the folder, or a POSIX rule of your own such as `TZ=EST5EDT,M3.2.0,M11.1.0`. `HOURS` are on that clock, as in `Sun-Thu 09:00-18:00, Fri 09:00-13:00` or `Mon-Fri 22:00-06:00`.

| You get | When |
|-|-|
| `WELCOME ROOM NAME TIME` | You've joined. Check that the time is yours. |
| `MSG NAME MESSAGE` | Someone spoke. The notes are on your clock. |
| `JOINED NAME ZONE HOURS`, `LEFT NAME` | Someone came or went. |
| `UNCLEAR "PHRASE": WHY` | A time of yours is ambiguous, skipped or repeated. The notes list what it could mean. |
| `OFF NAMES "PHRASE": WHEN` | These members would be off work at a time of yours. `WHEN` is on their clock. |
| `SHIFT NAMES "PHRASE": WHEN` | A recurring time of yours moves on these members' clocks in some weeks. |
| `OK`, `ERROR WHY` | Your `SAY` or `WHO` is done, or a line was refused. |
| `BYE`, perhaps with a reason | The connection is ending. |

If a phrase is unclear, `OFF` and `SHIFT` are given for each reading, with `if it's TIME` after the phrase.

A note is a space and then `⟦…⟧`. If the sender wrote a `⟦`, it's doubled, so nobody can forge a note. To get back exactly what they wrote, replace each match of `⟦(⟦)| ⟦[^⟦⟧]*⟧` with its first group.

## What it recognizes
It reads English. Words that it doesn't recognize get no note.

- **Times:** 3 pm, 15:00, at nine thirty, quarter to five, noon, 3-4 pm, 9 or 10 in the morning, in 20 minutes
- **Days:** tomorrow, tonight, Friday, next Monday, Sunday next week, in two weeks, March 14, on 14/3, 2027-03-14
- **Every week:** every Monday, Mondays and Wednesdays, Sun-Thu, daily, every working day, Monday at 10am every week
- **Other clocks, after a time:** ET, EST, UTC+2, Israel time, in Paris, your time, Dana's time

### Once or repeating?
The repeat words are daily, weekly, recurring, biweekly, bi-weekly, fortnightly, monthly and quarterly. If a message has one outside a recurring time, each time on a bare weekday, on a day of the month alone or with no day is flagged `once or repeating?`. One inside a recurring time only flags those on a bare weekday. The single readings come first. Then "weekly" and "recurring" add every week for a weekday, and "daily" adds every day if no day is given.

A time on a bare weekday that "and" or "or" joins to a recurring one is flagged as with "weekly". "Monday at 10am every week", or "each week", is simply recurring, but "Monday or Friday" and "Monday to Friday" are flagged there.

The rule doesn't ask what the word describes, so "the weekly report on Monday at 10am" is flagged too. Other words, such as "regular" or "annual", aren't noticed. A full date isn't flagged, and nor is a time that's recurring already, so "biweekly on Mondays at 10am" is shown as every Monday. A time that's flagged with no reading gets none from this rule.

### Days that are left out
Weekdays after "except", "apart from", "every day but" or "every weekday but" are left out of a recurring time, and get no note. They may come before or after its time, with or without a comma or brackets. If no day is left, it's flagged `which day?` with no reading. So is any other time whose day comes straight after "except", "apart from" or "day but".

- An exception applies to one recurring time: the last before it in its sentence, or else the next, or else the one in the sentence that it trails, as in "Daily at 10am. Except Fridays."
- In "except Jan 18" the date is flagged. It isn't reported as a shift unless it could be several dates, but the note still says "every Mon", and a run of shifted weeks may span it. Longer stretches, such as "except in March", aren't left out. "Except Friday mornings" leaves out Fridays. "Except weekends" and "except Shabbat" leave the days unknown.
- Other wordings leave nothing out. They include "excluding", "other than", "but not", a "but" after the time or after a lone comma, and "except 10am Friday".

### Whose clock?
A time that names no clock is flagged `whose clock?`, with a reading for each member's, if "your" or "yours" stands directly before or after its phrase. So are the times that "and" or "or" joins to it. The rule doesn't ask what the word describes, so "your 10am talk" is flagged too. "Your" further off isn't noticed, apart from ", your end" and "(your side)", and nor are "their" and "Dana's" without "time". A place may be written with hyphens, as in "Tel-Aviv time".

### Which week?
If a message has "the week of" or "Week of Jan 25", a bare weekday in it is flagged `which day?`, and the week isn't worked out. Other words don't move it. After "I'm away until Jan 20" or "w/c Jan 25", "Tuesday at 10am" is still the coming Tuesday, with no flag.

## What's proved, and what's tested
These are proved for every input:
- Removing the notes from any reader's version gives back the sender's message exactly.
- The date and time that are worked out for a reader are what their clock shows at the instant in question. Giving every reader the same instant, and putting it into words, are only tested.
- A single time or range on a clock goes unflagged only if all the meanings that were found for it are the same instants, and the clocks neither skip nor repeat them. Finding those meanings in English is only tested.
- A member counts as at work at an instant exactly when their clock is within one of their shifts. Reading their hours and telling the sender are only tested.

Everything else is only tested, including recurring times, repeat words, days that are left out, whole days, who is off during a range, and delivery to rooms. test/reference.py checks notes, absences and shifts in ten zones against Python's time zone code, and test/load.py runs the largest messages through a full room. That a note holds no double brackets is checked as each is made.
