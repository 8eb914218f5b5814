# Reviews

Each review is as it was written. All of their bugs have been fixed.

The owner has answered all of their questions. A stand whose session has ended now opens no codes, and the other rules stay as they were.

## 2027-01-08, at 572109a

### What I tried
- **The built server:** strangers and a stand on the clerks' exports, odd text and extreme times, and 470 requests for tickets from eight callers. With 440 out, four clerks made 1,600 calls at once and never shared a ticket. I then killed it, restarted it and ended the day, which took a second. No code or reason was in its log.
- **The page, in scenes and in Chromium:** double presses, questions that go stale while they're open, lost replies, outages, sessions that end, two tabs with different codes, full storage, a typed return time, printing, the longest names, /log on days when the clocks change, and the public screen with 3 to 20 calls at five sizes.

I found nothing wrong in how the server orders the line, or in whom it tells a reason. These three bugs are on the page.

### Bugs
**1. "I'm back" can say that you've kept your place, and leave you out.** It takes a rare fault on an earlier errand.
- **Input:** Tickets 1 to 4 are in line, and 1 steps out until 09:20. At 09:02, 1 presses "I'm back" while replies to writes are lost for 45 seconds and queries still work (`tab.set_network(:lost_reply(test_server.every_time))`). That's saved, and the screen shows them as here. At 09:05, on a good network and with no reload, they dismiss the notice and step out until 09:25. At 09:24 they press "I'm back", and a clerk calls the next person.
- **Right answer:** 1 is called. SPEC.md says that someone who returns on time is called before everyone who joined later.
- **What it did:** It said "Welcome back. You've kept your place." and "That was the same as your earlier try, so it's been saved only once." The ticket stayed out, with its countdown, and 2 was called. Pressing again at 09:36 cost two places, so the line was 3, 4, 1.
- **Also:** A ticket that's opened by its code does the same. After that fault on "Call next", the press for the following customer calls nobody. After it on "New code", once a colleague has replaced that code, pressing again shows a slip whose code doesn't work. Going offline, losing every reply or killing the server didn't bring it on.

**2. A stand tells later walk-ins "You've just been called to desk 3."**
- **Input:** Paper ticket 1 is opened at a stand. Its holder presses "Step out until 9:20 AM" just as a clerk calls it to desk 3 (`tab.set_network(:late_request(300ms))`, the press, and then the call). They press "Done", or walk away. Over an hour later, someone else takes a ticket there.
- **Right answer:** The message goes with the person whom it was for. README.md says that a stand's screen keeps nothing of the last person, and the newcomer hasn't been called.
- **What it did:** "You've just been called to desk 3." was still on the welcome screen, and stayed through the newcomer's form and beside their new ticket.
- **Also:** "Give it up" in the same race leaves it on the welcome screen after the 60 seconds. "The server can't be reached. Please try again." and "This may or may not have been saved. Please check." outlast their person too, and the second showed beside the next person's slip, which had been saved.

**3. Searching /desk or /log for some ticket numbers and names matches every row.**
- **Input:** On 8 January 2027, 30 paper tickets are in line. Ticket 28 is Jan Novak's, and the rest are Mr Ito's, all for "Bus pass". A clerk searches /desk for `27`, and then for `Jan`.
- **Right answer:** Ticket 27, and then ticket 28, since no other row shows that text. `28` does find just ticket 28.
- **What it did:** Both listed tickets 1 to 25, so the wanted row wasn't on the page. `7` and `8` did too. In a scene, which is on 1 March 2027, so did `1`, `2`, `7`, `20`, `27` and `Mar`, and `27` matched every row of /log.

### For the owner to decide
I saw each of these, and each could hurt someone, though the rules allow it.
1. **A stand whose session has ended shows one walk-in's reason to the next.** After 30 days, or once it's disabled, the tablet offers the visitors' "I have a ticket code". That remembers a code and never clears. Ten minutes and a reload later, it still showed "Eviction notice" and "Leave the line". Should a tablet that has been a stand refuse to do that?
2. **An outage is charged as lateness.** Ticket 1 was due at 09:10, and pressed "I'm back" at 09:08 with the server down. It came up at 09:21, and pressing again cost two places. No clerk can give them back. Should that time be forgiven?
3. **A slip's address leads nowhere for someone who is signed in.** It says "Enter the code at this address", but they get "Join the line", and nothing there links to /code. They may take a second ticket at the back. Should that screen have the link?
4. **The question in NOTES.md is still open.** Outside /desk, a quote counts someone who is out however late they are.

These are already settled in NOTES.md, and are here only so that their cost is known:
- One person at a stand can fill the line to 450, after which only clerks can issue tickets. Clerks can only clear those one at a time, or by ending the day.
- A clerk can in effect choose who is next, by calling people and at once marking them as no-shows, which can't be undone.
- "I'm back" works from anywhere, so someone can avoid being late by pressing it and stepping out again.
- Someone whom an admin disables while they're out can't come back, and is passed over.
- Ending the day turns away someone who is out and not yet due.
- A late return shows on the public screen as a move, which gives the return time to within five minutes.

## 2027-01-08, a second look, at 4a19bfc

The code is the same as above, so those bugs are still there.

### What I tried
- **The released server:** 10,000 ended tickets, a line of 500 with half of them out, and 450 simulated phones following their codes from one address. None was refused, a call reached the public screen in 0.3 seconds, and that day's /log opened in under two.
- **The page, in scenes and in Chromium:** each role's links, moving between screens with no signal, an upgrade from c766d1e under five open screens, plain HTTP on a local name, a full disk, and a server's clock that's put back. Also the keyboard, dark mode, narrow phones, five languages and time zones, the chime's switch, paging as the line shrinks, Back after signing out, repeated invitations, and random presses.
- **Not tried:** Docker and backups, since `stet deploy` lacks a tool here.

I found nothing wrong on the server. These three bugs are on the page.

### Bugs
**1. A customer's "My ticket" link never works.**
- **Input:** Sign in as any customer, press "Account", and then press "My ticket". On a phone, that's the first of the three tabs along the bottom.
- **Right answer:** Their ticket, or "Join the line" if they have none. A clerk's "My ticket" does that.
- **What it did:** It stayed on /account and said nothing, however often I pressed. Someone who was out couldn't reach "I'm back" that way, though the logo still led there. In Chromium, each press threw an error. In a scene, `tab.click("My ticket")` panicked with "this link has data that doesn't fit in its address, such as an empty part of its path".

**2. After Back with no signal, the countdown can be five minutes slow, and tell someone who is late that they aren't.**
- **Input:** Tickets 1 to 3 are in line. 1 has an account, and steps out until 09:20. At 09:14:40 they press "Screen", and ten seconds later they lose their signal. At 09:19:20 they press the browser's Back.
- **Right answer:** "1 min left" then, and "You're 5 min late" at 09:25, give or take a minute. NOTES.md says that without a connection, the countdown and the reminder go on "up to a minute or so behind".
- **What it did:** It said "6 min left". At 09:25:10 it said "1 min left. We're holding your place.", and pressing "I'm back" as the signal returned cost a place. With alerts on, "Time to head back" came at 09:20:20, when they were already due. It showed the same notice about being out of date as it does when the countdown is right. The released build in Chromium was as slow.
- **Also:** If the signal goes first, and they then press "Screen" or "Account" and go Back, there's no countdown or return time at all until it returns. The screen says just "The server can't be reached. Please try again." A ticket at /code did that too, after its logo and Back.

**3. /people can't find a stand by its role, and counts it as a customer.** This one is small.
- **Input:** There's an admin, a customer and a stand. The admin searches /people for `stand`.
- **Right answer:** The stand, since its Role cell says "stand", and `clerk` finds the clerks that way.
- **What it did:** It said "No results". `customer` listed the stand, and the Role filter offered "Customer 2", "Clerk 0" and "Admin 1". `disabled` didn't find a row that said "customer, disabled" either.

### For the owner to decide
I saw each of these, and each could hurt someone, though the rules allow it.
1. **Alerts stop on the app's other screens.** A customer switched them on, stepped out, and pressed "Screen" to watch the line. They got neither the reminder nor their call, and the same went for "Account". The switch says "Keep this page open", which they may think they have. Should alerts follow them?
2. **One short visit sets every quote for up to an hour.** The day's first visit took ten seconds, and the stand then quoted "About 4 min" with 20 in line. It still did half an hour later, when the only clerk was still on the second visit and nobody had moved. Should a visit that's under way count, or a pace need several?
3. **"Make customer" leaves a stand's tablet signed in, as a customer.** It offered "Join the line" to the next walk-in, and ten minutes later still showed "Eviction notice" and "Leave the line" to anyone who passed. Should undoing a stand sign it out?
4. **A visit that's left open overnight spoils /log's averages.** With that one and a visit of five minutes, the next day showed "Average visit 12 h 2 min". Estimates ignore a visit of over two hours. Should /log too?
