# Notes

## Open questions
- **Is "every Monday at nine" 09:00?** The spec wants that phrase restated, and also wants nothing ambiguous guessed. So an hour with no am or pm is flagged, and restated both ways. Choosing the one in the sender's working hours would be quieter, but wrong for "dinner at nine".
- **Who supplies the time zone tables?** Both can. The operator supplies a folder of them, and a member either names one of those or brings a rule of their own.
- **Who may join?** The spec has no accounts and no history. So anyone who can reach the port may join any room under any free name, and a message only reaches those who are there.

## Rules that must always hold
1. Whatever my clock, the time that I'm shown is the same instant that everyone else is shown.
2. If a time could mean two things, or the clocks skip it or repeat it, we're all told so. Nobody is shown a guess.
3. If I remove the notes from a message, I have exactly what the sender wrote.
4. When I propose a time, I'm told of everyone who would be off work then, and of nobody else.
5. When I propose a recurring time, I'm told of every week in the coming year in which it moves on someone's clock.
6. Everyone in my room gets my message once, in the same order as the others do, and nobody outside it does.
