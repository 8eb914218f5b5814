# Step Out of Line

A walk-in queue where you can leave for an errand and keep your place. [NOTES.md](NOTES.md) has its rules.

- **Customers** take a ticket on their phone, see who may go ahead if they step out, and press "I'm back" when they return.
- **Clerks** call the next person at /desk, look after paper tickets for people without a phone, close the line, and read each day's /log.
- **The waiting room** watches /screen, which needs no account and shows only numbers.
- **Admins** are clerks who also give roles, at /people. Any admin can demote or disable another.

## Starting it

    ADMIN_EMAIL=you@example.com ADMIN_PASSWORD=a-long-password stet run --watch

Then open http://127.0.0.1:8081, and sign in as that admin. To be a customer too, create an account in a private window. Its code is printed in place of being mailed. This and `stet test` need Node 22.15 or later, and `stet test --scripts` also uses curl, Python and Chromium.

## What's proved, and what's only tested

"Every change" is any that the server can make, including by a mutation that's added later. Those rules are also checked as each change is saved.

| The line | How we know |
|-|-|
| Whoever is called was the first in line who is here | Proved for every change |
| Unless you've been late on this ticket, everyone ahead of you joined before you | Proved for every change |
| Coming back late moves you back one place for each full five minutes, or to the end. Nothing else puts anyone ahead of you in the line, even if you've been late before | Proved for every change, of the order itself |
| Your return time can't change while you're out | Proved for every change |
| The return time that's saved is the one you gave, rounded up to a minute | Proved from the time that the server receives. That the page sends the time you picked is only tested |
| No ticket is called twice, so two clerks never get the same one | Proved for every change |
| Only a clerk calls a ticket, ends a visit, or opens or closes the line. Only its holder steps out or comes back, or a clerk if it's on paper | Proved for every change |
| Nobody else can take you out of the line, except to call you, once you're half an hour late, or by closing it and ending the day for everyone. A clerk can always remove a paper ticket | Proved for every change |
| If a clerk gives up on you while you're out, that's refused once you're back or have been called | Proved for that mutation. That the page sends the right one is only tested |
| A ticket keeps its holder and its number, and is always in the line, at a desk or in the log, which is never rewritten | Proved for every change |
| A ticket is logged only as it ends, and as served only if it was at a desk | Proved for every change |
| While you hold a ticket, in line or at a desk, only an admin can disable you | Proved for the one mutation that disables an account, and the compiler checks that there's no other |
| A ticket taken from an account never makes the line longer than 450 | Proved for every change. It's also proved that an open line isn't called full before then, or before 500 for paper. The order of the refusals is only tested |
| Nobody holds two tickets, and a clerk or a desk has one customer | Proved of a new server, and that every change keeps it so |
| You can always step out for up to two hours if you're here, and come back while you're still in line. A free clerk at a free desk can call whenever someone is here | Proved that those three mutations don't refuse. That they don't panic, and that other fair requests go through, are only tested |
| Your saved list of who went ahead has just those who were called from behind you, and lasts just as long as that errand | Proved for every change. That your screen shows that list is only tested, as is its guess about calls that an earlier release saved |
| Everyone behind you is counted among those who may go ahead | Proved for the function that divides them into "likely" and "could". That the screens show the right things is otherwise only tested, including every estimate |

| Privacy | How we know |
|-|-|
| Your reason is saved as yours, or as the clerks' if it's on paper, and never changes hands | Proved for every change |
| Your reason is saved nowhere else | Proved for both ways of taking a ticket. The compiler checks that only three queries can read it back: your own screen's, the desk's and the log's. It also checks that no other file's route or job calls them, and that nothing in their own three files saves a change, or uses a file or the network. It wouldn't stop one of those from printing a reason to the server's log |
| Only clerks and you can read your reason | Proved for the one function that those queries read it by |
| The public screen tells nothing of a name, a reason, or the return time of anyone in line | Proved for both of its queries |
| A customer is told nothing of anyone else's | Proved for their own screen's query, and for the replies and refusals when they join, step out, come back or leave |

The last two stop at the exports that are named in src/privacy.stet, and say nothing of panics or of how long a reply takes. These are only tested, by playing a scene with two different secrets and comparing every reply:
- The other exports, including any that's added later.
- That a return time isn't copied somewhere public, and stays hidden once its ticket is in the log.
- That email addresses stay hidden.

The proofs trust Stet's store and sign-in, including that no account gets the id "clerks". Races, lost replies, crashes, the warnings at closing time and the rest of the management of accounts are only tested. No test listens to the chime.

## Reading the code

Start with src/line.stet, which keeps the order, and then src/state.stet and src/rules.stet. src/access.stet says who may see and change a ticket, and src/privacy.stet proves what replies hide. The page starts in site/src/app.stet, and share/ is for both sides.

The page uses Stet's look, data tables, dialogs, menus, toasts and icons. It leaves out widgets/relative_time, since a countdown has to go by the server's clock and not a phone's, and widgets/shortcuts, since a stray key shouldn't call a customer.

## Putting it online
Stet's pages are experimental, and `stet doc KNOWN.pages` lists their known bugs.

For a hosting service, run `stet release --verify --target x86_64-linux-gnu` and then `stet deploy docker`, which adds a Dockerfile and out/backup. Ship everything in out/, and give it these settings. `stet doc DEPLOY BACKUPS` has the rest.
- HOST=0.0.0.0 serves other machines, and PORT is 8080 by default. HOSTS lists the names that people call it by, separated by commas, such as notes.example.com or a router's nas.lan or nas.fritz.box. The server refuses any other, apart from an address or a local name such as localhost.
- STET_BEHIND_PROXY=https says that a proxy in front of it handles TLS. With no proxy, as on a local network, set it to `none`. Passwords and cookies then travel unencrypted.
- DATA is the folder that it saves in, which has to be on a disk that lasts. After the first start, set DATA_THERE=1, so that it won't start empty if that disk is missing. Back it up with `out/backup --from FOLDER --to NEW_FOLDER`, and never with cp.
- ADMIN_EMAIL and ADMIN_PASSWORD add an admin. Use an address that's yours, since its mail can reset the password. If no admin can sign in, a new address adds another.
- SMTP is the mail relay's HOST:PORT, and SMTP_LOGIN is user:password@HOST if it needs a login. MAIL_FROM is the sender's address, and SITE_URL is where a mail's links lead.
