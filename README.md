# Step Out of Line

A walk-in queue where you can leave for an errand and keep your place. [NOTES.md](NOTES.md) has its rules.

- **Customers** take a ticket on their phone, see who may go ahead if they step out, and press "I'm back" when they return.
- **Clerks** call the next person at /desk, look after paper tickets for people without a phone, close the line, and read each day's /log.
- **The waiting room** watches /screen, which needs no account and shows only numbers.
- **Admins** are clerks who also give roles, at /people. Any admin can demote or disable another.

## Starting it

    ADMIN_EMAIL=you@example.com ADMIN_PASSWORD=a-long-password stet run --watch

Then open http://127.0.0.1:8081, and sign in as that admin. To be a customer too, create an account in a private window. Its code is printed in place of being mailed. This and `stet test` need Node 22.15 or later, and `stet test --scripts` also uses curl, Python and Chromium.

## What's proved, and what's only tested

| Rule | How we know |
|-|-|
| Whoever is called was the first in line who is here | Proved for every change that the server can make |
| Unless you've been late on this ticket, everyone ahead of you joined before you | Proved for every change |
| You never lose more than one place for each full five minutes late | Proved for every change. That you lose exactly that many, or as many as there are, is proved for the line's own code, and tested through the server |
| No ticket is called twice, so two clerks never get the same one | Proved for every change |
| Only a clerk calls a ticket or ends a visit. Only its holder steps out or comes back, or a clerk if it's on paper | Proved for every change |
| While the line is open, nobody else can take you out of it, except to call you or once you're half an hour late. A clerk can always remove a paper ticket | Proved for every change |
| A ticket is always in the line, at a desk or in the log, which is never rewritten | Proved for every change |
| Only clerks and you can read your reason | Proved that the one function that can read a saved reason answers only a clerk or its owner. Saving it under the right owner, and not passing it on, are only tested |
| Nobody holds two tickets, a clerk or a desk has one customer, and only clerks open or close the line | Checked on every change, and tested |
| The public screen gets no names, reasons or return times | Only tested |
| Everyone behind you is counted among those who may go ahead | Proved for the function that divides them into "likely" and "could". The rest of what screens show is only tested, including every estimate |

The proofs trust Stet's store and sign-in, and measure lateness from the saved return time. That this is the time you gave is only tested. Proofs rule out wrong changes, and it's the tests that show that the right ones go through, with races, lost replies and crashes too. No test listens to the chime.

## Reading the code

Start with src/line.stet, which keeps the order, and then src/state.stet and src/rules.stet. src/access.stet says who may see and change a ticket. The page starts in site/src/app.stet, and share/ is for both sides.

The page uses Stet's look, data tables, dialogs, menus, toasts and icons. It leaves out widgets/relative_time, since a countdown has to go by the server's clock and not a phone's, and widgets/shortcuts, since a stray key shouldn't call a customer.

## Putting it online
Stet's pages are experimental, and `stet doc KNOWN.pages` lists their known bugs.

For a hosting service, run `stet release --verify --target x86_64-linux-gnu` and then `stet deploy docker`, which adds a Dockerfile and out/backup. Ship everything in out/, and give it these settings. `stet doc DEPLOY BACKUPS` has the rest.
- HOST=0.0.0.0 serves other machines, and PORT is 8080 by default. HOSTS lists the names that people call it by, separated by commas, such as notes.example.com or a router's nas.lan or nas.fritz.box. The server refuses any other, apart from an address or a local name such as localhost.
- STET_BEHIND_PROXY=https says that a proxy in front of it handles TLS. With no proxy, as on a local network, set it to `none`. Passwords and cookies then travel unencrypted.
- DATA is the folder that it saves in, which has to be on a disk that lasts. After the first start, set DATA_THERE=1, so that it won't start empty if that disk is missing. Back it up with `out/backup --from FOLDER --to NEW_FOLDER`, and never with cp.
- ADMIN_EMAIL and ADMIN_PASSWORD add an admin. Use an address that's yours, since its mail can reset the password. If no admin can sign in, a new address adds another.
- SMTP is the mail relay's HOST:PORT, and SMTP_LOGIN is user:password@HOST if it needs a login. MAIL_FROM is the sender's address, and SITE_URL is where a mail's links lead.
