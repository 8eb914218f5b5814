# Step Out of Line

A walk-in queue where you can leave for an errand and keep your place. [NOTES.md](NOTES.md) has its rules.

- **Customers** take a ticket on their phone, see who may go ahead if they step out, and press "I'm back" when they return.
- **Walk-ins** need no account. They get a paper ticket with a code, from a clerk or a stand, and enter that at /code to do the same.
- **A stand** is an unattended tablet at the door, signed in to an account of its own. It shows the likely wait, issues paper tickets and opens codes.
- **Clerks** call the next person at /desk, look after paper tickets and replace their codes, close the line, and read each day's /log.
- **The waiting room** watches /screen, which needs no account and shows only numbers.
- **Admins** are clerks who also give roles and make stands, at /people. Any admin can demote or disable another.

## Starting it

    ADMIN_EMAIL=you@example.com ADMIN_PASSWORD=a-long-password stet run --watch

Then open http://127.0.0.1:8081, and sign in as that admin. To be a customer too, create an account in a private window. Its code is printed in place of being mailed. This and `stet test` need Node 22.15 or later, and `stet test --scripts` also uses curl, Python and Chromium.

## What's proved, and what's only tested

The proofs cover the server, and the arithmetic of estimates. That a button sends the right request, and that a screen shows the right thing, are only tested. That includes what a press does after lost replies, the countdown without a signal, links, searches and filters. You're back when the server hears "I'm back", so an outage can make you late.

"Every change" is any that the server can make, including by code that's added later.

| The line | How we know |
|-|-|
| Whoever is called was the first in line who is here | Proved for every change |
| Unless you've been late on this ticket, everyone ahead of you joined before you | Proved for every change |
| Coming back late moves you back one place for each full five minutes, or to the end. Nothing else puts anyone ahead of you in the line, even if you've been late before | Proved for every change |
| Your return time can't change while you're out | Proved for every change |
| The return time that's saved is the one you gave, rounded up to a minute | Proved for both ways of stepping out |
| No ticket is called twice, so two clerks never get the same one | Proved for every change |
| Only a clerk calls a ticket, ends a visit, or opens or closes the line | Proved for every change |
| Only a ticket's holder steps out or comes back. A paper ticket is held by the clerks and by whoever gives its current code | Proved for every change |
| Only its holder can take a ticket out of the line, except that a clerk can call it, give up on it once it's half an hour late, or end the day for everyone | Proved for every change |
| A clerk who gives up waiting for you is refused if you've just come back or been called | Proved for that request |
| A ticket keeps its holder and its number, and is always in the line, at a desk or in the log, which is never rewritten | Proved for every change |
| A ticket is logged only as it ends, and as served only if it was at a desk | Proved for every change |
| While you hold a ticket, in line or at a desk, only an admin can disable you | Proved for the one request that disables an account, and the compiler checks that there's no other |
| Only a clerk's paper ticket can make the line longer than 450 | Proved for every change. It's also proved that an open line has room until 450, and until 500 for a clerk's paper ticket |
| Nobody holds two tickets, and a clerk or a desk has one customer | Proved of a new server, and that every change keeps it so |
| You can step out for up to two hours if you're here, and come back while you're still in line, unless an admin has disabled you. A free clerk at a free desk can call whenever someone is here | Proved that those requests aren't refused, by account or by code. That they don't crash is only tested, as is that you can always take a ticket or leave, and that a clerk can always remove a paper ticket |
| Your saved list of who went ahead has just those who were called from behind you, and lasts just as long as that errand | Proved for every change. Calls that an earlier release saved are guessed at, which is only tested |
| Everyone behind you is counted among those who may go ahead | Proved for the function that divides them into "likely" and "could" |
| A quoted wait's low end counts those ahead who are here. Its high end also counts those who are out, except that /desk leaves out anyone who is half an hour late or more. The high end is never below the low | Proved for the two functions that work out a range. The time per turn, and finding who is ahead of you, are only tested |
| An estimate never changes anyone's place, or who is called | Follows from the first three rules, which leave an estimate no say |

| Codes and stands | How we know |
|-|-|
| Every new paper ticket gets a code, no other ticket is given one, and only a clerk replaces one | Proved for every change. "New code" is also proved to change nothing else |
| A code works only while it's its ticket's current one, and until four hours after that has ended | Proved for the one function that looks a code up. How a code is drawn, and that only case, spaces and hyphens are ignored, are only tested |
| A stand can't change a ticket without its code, even one that it issued | Proved for every change |
| Only an admin makes or undoes a stand. An account that holds a ticket isn't made one, and a stand doesn't get one | Proved for every change |
| A stand is never a clerk or an admin | Checked as every change is saved, and proved of the three requests that give a role or make a stand |
| A code isn't on the server's disk or in its log | Only tested |
| A stand's screen keeps nothing of the last person | Only tested, for their name, reason, code and messages, and also once its session has ended |
| While you're at a stand, you're told if your press was refused or may not have been saved | Only tested |

| Privacy | How we know |
|-|-|
| Your reason is saved as yours, or as the clerks' if it's on paper, and never changes hands | Proved for every change |
| Your reason is saved nowhere else | Proved for all three ways of taking a ticket. The compiler checks that it's only read back for your own screen, a code's, /desk and /log, and that their code can't save it or send it elsewhere. That code could still print it to the server's log |
| Only clerks and you can read your reason. On paper, you are whoever has its current code | Proved for the only two functions that can read one |
| A visitor isn't told a name, a reason, or the return time of anyone in line | Proved for the public screen's numbers, and for the time per turn |
| A customer isn't told anyone else's name, reason or return time | Proved for their own screen, and for the replies and refusals when they join, step out, come back or leave |
| Nor is someone who has a code | Proved for that ticket's screen, and for the replies and refusals when it steps out, comes back or leaves |

The last three are about one reply at a time. Someone who keeps watching can see a late ticket move back, and so tell roughly when it was due. They also say nothing of a crash, or of how long a reply takes. These are only tested, by playing a scene with two different secrets and comparing every reply:
- Any other request, including a stand's "Take a ticket" and any that's added later.
- That a return time isn't copied somewhere public, and stays hidden once its ticket is in the log.
- That email addresses stay hidden.

Since return times are private, only /desk's quote can allow for who is late.

The proofs trust Stet's store and sign-in, including that no account gets the id "clerks", and take it that nobody can guess a code or find one from its SHA-256 hash. Requests that arrive together, lost replies, restarts, the warnings at closing time and the rest of the management of accounts are only tested. No test listens to the chime.

## Reading the code

Start with src/line.stet, which keeps the order, and then src/state.stet and src/rules.stet. src/access.stet says who may see and change a ticket, src/codes.stet makes and hashes codes, and src/privacy.stet proves what replies hide. The page starts in site/src/app.stet, and share/ is for both sides.

The page uses Stet's look, data tables, dialogs, menus, toasts and icons. It leaves out widgets/relative_time, since a countdown has to go by the server's clock and not a phone's, and widgets/shortcuts, since a stray key shouldn't call a customer.

## Putting it online
Stet's pages are experimental, and `stet doc KNOWN.pages` lists their known bugs.

For a hosting service, run `stet release --verify --target x86_64-linux-gnu` and then `stet deploy docker`, which adds a Dockerfile and out/backup. Ship everything in out/, and give it these settings. `stet doc DEPLOY BACKUPS` has the rest.
- HOST=0.0.0.0 serves other machines, and PORT is 8080 by default. HOSTS lists the names that people call it by, separated by commas, such as notes.example.com or a router's nas.lan or nas.fritz.box. The server refuses any other, apart from an address or a local name such as localhost.
- STET_BEHIND_PROXY=https says that a proxy in front of it handles TLS. With no proxy, as on a local network, set it to `none`. Passwords and cookies then travel unencrypted.
- DATA is the folder that it saves in, which has to be on a disk that lasts. After the first start, set DATA_THERE=1, so that it won't start empty if that disk is missing. Back it up with `out/backup --from FOLDER --to NEW_FOLDER`, and never with cp.
- ADMIN_EMAIL and ADMIN_PASSWORD add an admin. Use an address that's yours, since its mail can reset the password. If no admin can sign in, a new address adds another.
- SMTP is the mail relay's HOST:PORT, and SMTP_LOGIN is user:password@HOST if it needs a login. MAIL_FROM is the sender's address, and SITE_URL is where a mail's links lead. It's also the address on slips and the public screen, which otherwise show the one that they were opened at.

To set up a stand, invite an account for it at /people, choose "Make stand", and sign the tablet in. Lock its browser to the app, and don't let it save the password. Like any session, a stand's ends after 30 days, or when it's disabled. The tablet then says that it's signed out, and opens no codes until someone signs in on it.
- **The tablet remembers that it's a stand in its browser's storage.** If that's cleared, or isn't kept, as in a private window, a signed-out tablet acts like a visitor's phone, which remembers a code and goes on showing its reason. So sign it in again straight after clearing it. A tablet that has been open since before this release needs one reload to remember.
- **If you undo a stand, sign its tablet out.** "Make customer" leaves it signed in as a customer, where one walk-in's reason would stay on the screen for the next.
