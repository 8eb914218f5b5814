# Reviews

## 2027-01-08, at 572109a

### What I tried
- **The built server:** strangers and a stand on the clerks' exports, odd text and extreme times, and 470 requests for tickets from eight callers. With 440 out, four clerks made 1,600 calls at once and never shared a ticket. I then killed it, restarted it and ended the day, which took a second. No code or reason was in its log.
- **The page, in scenes and in Chromium:** double presses, questions that go stale while they're open, lost replies, outages, sessions that end, two tabs with different codes, full storage, a typed return time, printing, the longest names, /log on days when the clocks change, and the public screen with 3 to 20 calls at five sizes.

I found nothing wrong in how the server orders the line, or in whom it tells a reason. These three bugs are on the page.

### Bugs
**1. "I'm back" can say that you've kept your place, and leave you out.** It takes a rare fault on an earlier errand.
- **Input:** Tickets 1 to 4 are in line, and 1 steps out until 09:20. At 09:02, 1 presses "I'm back" while replies to writes are lost for 45 seconds and queries still work (`tab.set_network(:lost_reply(test_server.every_time))`). That's saved, and the screen shows them as here. At 09:05, on a good network and with no reload, they dismiss the notice and step out until 09:25. At 09:24 they press "I'm back", and a clerk calls the next person.
- **Right answer:** 1 is called. SPEC.md says that someone who returns on time is called before everyone who joined later.
- **What it did:** It said "Welcome back. You've kept your place." and "That was the same as your earlier try, so it's been saved only once." The ticket stayed out, with its countdown, and 2 was called. Pressing again at 09:36 cost two places, so the line was 3, 4, 1.
- **Also:** A ticket that's opened by its code does the same. After that fault on "Call next", the press for the following customer calls nobody. After it on "New code", once a colleague has replaced that code, pressing again shows a slip whose code doesn't work. Going offline, losing every reply or killing the server didn't bring it on.

**2. A stand tells later walk-ins "You've just been called to desk 3."**
- **Input:** Paper ticket 1 is opened at a stand. Its holder presses "Step out until 9:20 AM" just as a clerk calls it to desk 3 (`tab.set_network(:late_request(300ms))`, the press, and then the call). They press "Done", or walk away. Over an hour later, someone else takes a ticket there.
- **Right answer:** The message goes with the person whom it was for. README.md says that a stand's screen keeps nothing of the last person, and the newcomer hasn't been called.
- **What it did:** "You've just been called to desk 3." was still on the welcome screen, and stayed through the newcomer's form and beside their new ticket.
- **Also:** "Give it up" in the same race leaves it on the welcome screen after the 60 seconds. "The server can't be reached. Please try again." and "This may or may not have been saved. Please check." outlast their person too, and the second showed beside the next person's slip, which had been saved.

**3. Searching /desk or /log for some ticket numbers and names matches every row.**
- **Input:** On 8 January 2027, 30 paper tickets are in line. Ticket 28 is Jan Novak's, and the rest are Mr Ito's, all for "Bus pass". A clerk searches /desk for `27`, and then for `Jan`.
- **Right answer:** Ticket 27, and then ticket 28, since no other row shows that text. `28` does find just ticket 28.
- **What it did:** Both listed tickets 1 to 25, so the wanted row wasn't on the page. `7` and `8` did too. In a scene, which is on 1 March 2027, so did `1`, `2`, `7`, `20`, `27` and `Mar`, and `27` matched every row of /log.

### For the owner to decide
I saw each of these, and each could hurt someone, though the rules allow it.
1. **A stand whose session has ended shows one walk-in's reason to the next.** After 30 days, or once it's disabled, the tablet offers the visitors' "I have a ticket code". That remembers a code and never clears. Ten minutes and a reload later, it still showed "Eviction notice" and "Leave the line". Should a tablet that has been a stand refuse to do that?
2. **An outage is charged as lateness.** Ticket 1 was due at 09:10, and pressed "I'm back" at 09:08 with the server down. It came up at 09:21, and pressing again cost two places. No clerk can give them back. Should that time be forgiven?
3. **A slip's address leads nowhere for someone who is signed in.** It says "Enter the code at this address", but they get "Join the line", and nothing there links to /code. They may take a second ticket at the back. Should that screen have the link?
4. **The question in NOTES.md is still open.** Outside /desk, a quote counts someone who is out however late they are.

These are already settled in NOTES.md, and are here only so that their cost is known:
- One person at a stand can fill the line to 450, after which only clerks can issue tickets. Clerks can only clear those one at a time, or by ending the day.
- A clerk can in effect choose who is next, by calling people and at once marking them as no-shows, which can't be undone.
- "I'm back" works from anywhere, so someone can avoid being late by pressing it and stepping out again.
- Someone whom an admin disables while they're out can't come back, and is passed over.
- Ending the day turns away someone who is out and not yet due.
- A late return shows on the public screen as a move, which gives the return time to within five minutes.
