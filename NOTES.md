# Notes

## Open questions
- **Does a punctual second errand undo an earlier late one?** The brief says both that late returners move back, and that someone who returns on time is called before everyone who joined later. If both held to the letter, a one-minute errand would wipe out any penalty. So places that were lost stay lost, and returning on time keeps the place that you left.
- **Is someone who is out a "place"?** We count them, since they still hold one. So a late returner may move behind someone who isn't in the room, and still be called next. The alternative is to count only those who are here.
- **Should "I'm back" need proof of being there?** It's taken on trust. Someone who presses it from elsewhere risks being called, and marked as a no-show. But by stepping straight out again, they can put off their return as often as they like. A limit on errands, or a code on the public screen, would stop that.
- **Should a no-show have to wait?** A clerk can call someone and mark them a no-show in the same second, which in effect skips them. Only the log shows it. The alternative is a minute or two's grace.
- **Should one person be able to fill the line?** Anyone can sign up from anywhere, so someone with 500 email addresses can take every place, and then paper tickets are refused too. The alternatives are a code on the public screen, or places that are kept for paper tickets.
- **May a clerk disable a customer who holds a ticket?** They can. The ticket stays, but a holder who is out can't press "I'm back". The alternative is to leave that to admins.
- **May the day end while someone is out and not yet due?** It may, and they're turned away although they'd have been on time. The alternative is to refuse until they're overdue.

## Rules that must always hold
Who may see and do what:
- **Anyone** may watch the public screen. It shows ticket numbers, and never a name, a reason or a return time.
- **A customer** may take a ticket, step out, come back and leave, for their own ticket alone. Of other people they see what the public screen shows.
- **A clerk** may also read every ticket, call the next person, finish a visit, mark a no-show, look after paper tickets, and open or close the line. A clerk can't choose who is next, or step out or come back for someone who has an account.
- **An admin** may also give out roles.

The line:
1. The next person called is the first in line who is here. Nobody is called while they're out.
2. Newcomers join at the back.
3. If I return on time, I'm called before everyone still waiting who joined after me.
4. If I return late, I move back one place for each full five minutes, or to the end if that's nearer. Nothing else ever moves me back.
5. Two clerks never get the same customer, and no ticket is called twice.
6. A clerk serves one customer at a time, and so does a desk.
7. Nobody holds two tickets at once, and no two people who are waiting have the same number.
8. A ticket never just vanishes. It's in the line, at a desk or in the log, and the log is never rewritten.
9. Only clerks and I can read the reason for my visit.
10. Until the day is ended, nobody can take me out of the line, except to call me or once I'm half an hour late.
11. My lateness is measured from the return time that I gave, which can't be changed while I'm out.
12. A ticket keeps its holder and its number.

## Other rules
- A reason has up to 140 characters, and can't be edited.
- A return time has to be within two hours, and is rounded up to a whole minute. You can step out again after coming back.
- Lateness is charged when you come back. If there are too few people behind you, the rest is forgiven. The move shows on the public screen, so a watcher can tell roughly how late you were.
- "Went ahead while you were out" lists those called since you left who joined after you, or who had lost places. So it may list a late returner who was still ahead of you.
- A no-show can't be undone, so that customer has to take a new ticket.
- Any clerk may end any visit, so that an abandoned desk can be freed.
- Desks are numbered from 1 to 20, and each device remembers its own.
- The line holds 500 people, and an account can take ten tickets in an hour.
- A new server's line is open. Closing it stops new tickets, including paper ones, and those in line are still served.
- Ending the day turns away whoever is left, and starts the numbers again from 1. The line has to be closed and the desks free. Nothing ends or restarts by itself at midnight.
- Estimates use the average visit of the last hour, or five minutes if there was none, shared among the clerks who are serving or have served in the last ten minutes. They ignore a visit of over two hours, as one that was left open by mistake.
- For four hours after their ticket ends, a customer is told how it ended.
- Alerts have to be switched on after each reload, and need the page to stay open. Without a connection, the countdown and the reminder to head back go on, up to a minute or so behind.
- The log keeps names and reasons for good. Its days are in the clerk's time zone, and its averages cover those who were served, with errands counted as waiting.
