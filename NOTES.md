# Notes

## Open questions
- **Does a punctual second errand undo an earlier late one?** The brief says both that late returners move back, and that someone who returns on time is called before everyone who joined later. If both held to the letter, a one-minute errand would wipe out any penalty. So places that were lost stay lost, and returning on time keeps the place that you left.
- **Is someone who is out a "place"?** We count them, since they still hold one. So a late returner may move behind someone who isn't in the room.
- **Should "I'm back" need proof of being there?** It's taken on trust. Someone who presses it from elsewhere risks being called, and marked as a no-show.

## Rules that must always hold
Who may see and do what:
- **Anyone** may watch the public screen. It shows ticket numbers, and never a name, a reason or a return time.
- **A customer** may take a ticket, step out, come back and leave, for their own ticket alone. Of other people they see what the public screen shows.
- **A clerk** may also read every ticket, call the next person, finish a visit, mark a no-show, look after paper tickets, and open or close the line. A clerk can't choose who is next, or step out or come back for someone who has an account.
- **An admin** may also give out roles.

The line:
1. The next person called is the first in line who is here. Nobody is called while they're out.
2. Newcomers join at the back.
3. If I return on time, I'm called before everyone still waiting who joined after me.
4. If I return late, I move back one place for each full five minutes, or to the end if that's nearer. Nothing else ever moves me back.
5. Two clerks never get the same customer, and no ticket is called twice.
6. A clerk serves one customer at a time, and so does a desk.
7. Nobody holds two tickets at once, and no two people who are waiting have the same number.
8. A ticket never just vanishes. It's in the line, at a desk or in the log, and the log is never rewritten.
9. Only clerks and I can read the reason for my visit.
