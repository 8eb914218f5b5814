# Notes

## Rules that must always hold
Who may see and do what:
- **Anyone** may watch the public screen. It shows ticket numbers, and never a name, a reason or a return time.
- **A customer** may take a ticket, step out, come back and leave, for their own ticket alone. Of other people they see what the public screen shows.
- **Whoever has a paper ticket's current code** may read that ticket, step out, come back and leave, signed in or not. A code opens no other ticket, and tells no more of anyone else than the public screen does.
- **A stand** may issue paper tickets. Without a code it learns no more of anyone than the public screen shows, and can't act for a ticket, even one that it issued. It's never also a clerk or an admin, and never holds a ticket.
- **A clerk** may also read every ticket, call the next person, finish a visit, mark a no-show, look after paper tickets and give them new codes, and open or close the line. A clerk can't choose who is next, or step out or come back for someone who has an account.
- **An admin** may also give out roles, and make a customer's account a stand or undo that.

The line:
1. The next person called is the first in line who is here. Nobody is called while they're out.
2. Newcomers join at the back.
3. If I return on time, I keep the place that I left. So I'm called before everyone still waiting who joined after me, apart from those that an earlier late return put ahead of me. Lost places stay lost.
4. If I return late, I move back one place for each full five minutes, or to the end if that's nearer. Someone who is out counts as a place. Nothing else ever moves me back.
5. Two clerks never get the same customer, and no ticket is called twice.
6. A clerk serves one customer at a time, and so does a desk.
7. Nobody holds two tickets at once, and no two people who are waiting have the same number.
8. A ticket never just vanishes. It's in the line, at a desk or in the log, and the log is never rewritten.
9. Only clerks and I can read the reason for my visit. For a paper ticket, "I" is whoever has its current code.
10. Until the day is ended, nobody can take me out of the line, except to call me or once I'm half an hour late.
11. My lateness is measured from the return time that I gave, which can't be changed while I'm out.
12. A ticket keeps its holder and its number.
13. While I hold a ticket, in line or at a desk, only an admin can disable my account.
14. Only a clerk's paper ticket can make the line longer than 450.
15. Someone is listed as having gone ahead of me if, and only if, they were called from behind me during this errand.
16. Every new paper ticket has a code, and an account's ticket never has one. Only a clerk can replace a code, and the old one then stops working at once.
17. A code is shown once. It's never in /log or the server's log.
18. The low end of a quoted wait is one turn for each person ahead who is here, and one more. The high end is never below it.
19. An estimate never changes anyone's place, or who is called.

The screens:
20. A stand never shows my reason to the next person, even once its session has ended.
21. If I'm told that I'm back, then the line has me as back.
22. One press never takes effect twice.
23. While the page stays open, my countdown is never more than a minute or so behind, with or without a signal.
24. A stand never shows me a message that was meant for someone before me.
25. While I'm at a stand, I'm told if my press was refused or may not have been saved.

## Other rules
- A reason has up to 140 characters, and can't be edited.
- A return time has to be within two hours, and is rounded up to a whole minute.
- "I'm back" is taken on trust, and there's no limit on errands.
- Lateness is charged when you come back. If there are too few people behind you, the rest is forgiven. The move shows on the public screen, so a watcher can tell roughly how late you were.
- "Went ahead while you were out" is in order of number. A call that an earlier release saved doesn't say whom it passed, so it's listed if that ticket joined after yours or had lost places.
- A no-show at a desk needs no grace period: the clerk judges. It can't be undone, so that customer has to take a new ticket.
- After "This may or may not have been saved", pressing again is a new request. The exception is a paper ticket, from a clerk or a stand: if the next one that's asked for on that page has the same name and reason, it's taken for a retry, and gets the first one's slip.
- Any clerk may end any visit, so that an abandoned desk can be freed.
- Desks are numbered from 1 to 20, and each device remembers its own.
- The line holds 500 people. Once it has 450 of any kind, only clerks issue paper tickets, and a stand or any account, even a clerk's, is told that it's nearly full. Every other refusal comes before that one.
- An account can take ten tickets in an hour. A stand has no such limit.
- A code is ten random letters and digits, without 0, O, 1, I or L, in two groups of five. Case, spaces and hyphens don't matter when it's entered.
- A code works until four hours after its ticket ends. Wrong, replaced and expired codes all get "We don't know that code.", and wrong tries never lock anyone out.
- A device remembers one code, whoever signs in or out, until "Forget this ticket" is pressed or the code stops working.
- "Forget this ticket" asks first, unless the ticket has ended. The question says "It stays in the line." only while that's so. If the ticket can't be loaded, it still asks, without a number.
- "New code" is for a paper ticket that's in the line, and changes nothing else about it. A paper ticket that an earlier release saved has no code until then.
- A printed slip has just the number, the code and the app's address. That address is SITE_URL, or else the one that the page was opened at. The public screen shows it too, while the line is open.
- On a 16:9 display, the public screen fits all 20 desks' calls and its footer without scrolling.
- An account can't be made a stand while it holds a ticket, in line or at a desk. A clerk has to be made a customer first, and a stand has to be undone before it's given a role. The codes that a stand issued outlast it.
- A clerk may disable a stand, as they may a customer, but only an admin may withdraw its invitation.
- A stand offers "Take a ticket" and "I have a ticket code", with no navigation, signing out or alerts. It returns to those on "Done", on "Cancel" in a form, or after 60 seconds without a touch or a key. It never remembers a code, and neither Back nor a reload brings back anything that was typed or shown.
- Every message about what someone did at a stand goes when it returns to its choices, or is signed out. An answer that arrives after that shows nothing, though the press may still take effect.
- A stand that has no connection says "This page couldn't be brought up to date. It will keep trying." until it has one. It also says so once an earlier person's press has gone unanswered for 30 seconds, since that holds up every other request. Someone whose own press is held up behind it is told that it's waiting, and then that it may not have been saved.
- A browser that was a stand when its session ended says "This stand is signed out. Please ask a clerk." at every address but /screen, and offers only signing in, without "Forgot your password?". That lasts until anyone signs in there.
- Above those choices, while the line is open, a stand shows "In line now" and "Likely wait" as an account sees them before joining.
- If an admin disables someone who holds a ticket, the ticket stays.
- A new server's line is open. Closing it stops new tickets, including paper ones, and those in line are still served. They can still step out, but their screens warn that they may then be turned away.
- Ending the day turns away whoever is left, and starts the numbers again from 1. The line has to be closed and the desks free. Nothing ends or restarts by itself at midnight.
- The day may end while someone is out. The clerk's question says how many are out and not yet due, and the latest of their return times. Someone is due from their return time on. If someone has stepped out while the question was open, accepting asks it again.
- Estimates use the average visit of the last hour, or five minutes if there was none, shared among the clerks who are serving or have served in the last ten minutes. They ignore a visit of over two hours, as one that was left open by mistake.
- A wait is quoted as a range, whose high end also counts those ahead who are out. At /desk it leaves out anyone who is half an hour late or more. No other quote does, even on a clerk's own ticket, since the minute at which it fell would give away a return time.
- Each end of a range is rounded up to a minute, and is at least one. It reads "About 10–20 min", or "About 50 min–1 h 10 min" once the high end reaches an hour, or as one figure if the rounded ends are equal.
- "You're next" and who is likely to go ahead count only those who are here.
- For four hours after their ticket ends, a customer is told how it ended.
- Alerts have to be switched on after each reload, and need the ticket's screen to stay open. Without a connection, the countdown and the reminder to head back go on.
- Going back to a ticket's screen without a connection, by Back or by a link, shows the ticket as it was last seen there, with its countdown, and says that it may be out of date. A reload without a connection shows nothing. A stand never shows a ticket from memory.
- A search lists the rows that show each of its words, ignoring case and accents. It reads a ticket's number, name and reason, and in /log its clerk and outcome, but no time, nor /desk's status. At /people it reads the whole row. A comma also matches a point, so "1,5" finds "1.5".
- The Role filter at /people offers "Customer", "Stand", "Clerk" and "Admin", and the Role column sorts in that order. A stand is only under "Stand", and being invited or disabled doesn't move an account.
- The log keeps names and reasons for good. Its days are in the clerk's time zone, and its averages cover those who were served, with errands counted as waiting.
