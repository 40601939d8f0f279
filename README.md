# Fix It Before Resending

A board for a Lagos delivery team. It sends each failed job to whoever can remove its cause, before another rider is asked to try.

- **Riders** get their jobs on a phone, with what has been fixed since the last trip. They mark each one delivered, or tick why it failed.
- **Dispatchers** book and send jobs, give each cause to someone in the office, and decide what to do when the same reason comes up twice in a row.
- **The office** clears its causes by recording a fix, and sees whether each fix worked. *Wasted trips* counts the failures by cause and by day.

[NOTES.md](NOTES.md) has the rules, who may see and do what, and the open questions.

## Running it
It's written in Stet, and needs Node 22.15 or later to develop.

    ADMIN_EMAIL=you@example.com ADMIN_PASSWORD=a-long-password stet run --watch

Open http://127.0.0.1:8081, sign in, and invite the team from *People*. `stet run` prints each invitation in place of mailing it. Nobody can join without one. Any admin can demote or disable another.

    stet prove          # proves the claims
    stet test           # runs the tests, and with --scripts opens the built app in Chromium
    stet accept         # records the saved types, after they change

## What's proved, and what's only tested
Proved of every mutation, and checked again as each change is saved (src/state.stet, src/job_rules.stet):
- No job is with a rider while any of its causes is open.
- After the same reason on two trips in a row, no job goes out until a dispatcher has decided.
- Only a cause's owner can clear it, and only in their own name.
- Only the rider who has a job can say how its trip went.
- Only a dispatcher or an admin books, sends, recalls or cancels a job, chooses an owner or decides.
- No job, failed trip, fix or decision is removed or rewritten, and a finished job never reopens.

Proved of the functions that decide. That the mutations and screens use them rightly is only tested:
- A job is called ready, and can be sent, exactly when it's at base with no open cause and no repeat to decide on.
- A failed trip opens a cause for each ticked reason, and for no other.
- A fix is judged to have failed exactly when its reason comes up on a later trip of that job.
- A customer's saved details are opened for a rider only while that rider has the job.

Who may correct a job's details is checked on every save, but isn't proved.

Only tested: that an owner can in fact clear their cause, that jobs go only to riders and causes only to the office, that no reply shows a rider someone else's job, every count and chart, the search, all of the page, and what happens in races, with lost replies and after a crash. The proofs trust Stet's store and accounts.

## Finding your way
- src/job.stet is a job, and trips.stet and causes.stet are the steps that it can take.
- src/access.stet says who may see what. The exports that the page calls are listed in src/routes.stet.
- site/ is the page, which starts in site/src/app.stet, and share/ has what both sides use.
- src/busy_week.tests sets up the data that most page tests read back. To look at it, run `stet eval src/main.stet` and enter `busy_week().dayo.client.open_tab("/").screenshot("board")`.

The page uses Stet's look, data tables, dialogs, menus, toasts, tooltips and icons. It leaves out extra/sortable, since a job's column follows from its causes and can't be changed by dragging. It leaves out widgets/combobox, since a small team fits in a menu and a rider ticks ten large boxes faster than they could type, and widgets/tabs, since the period is a filter on one screen.

A rider's Map button opens Google Maps, which then gets that address.

## Putting it online
Stet's pages are experimental, and `stet doc KNOWN.pages` lists their known bugs.

For a hosting service, run `stet release --verify --target x86_64-linux-gnu` and then `stet deploy docker`, which adds a Dockerfile and out/backup. Ship everything in out/, and give it these settings. `stet doc DEPLOY BACKUPS` has the rest.
- HOST=0.0.0.0 serves other machines, and PORT is 8080 by default. HOSTS lists the names that people call it by, separated by commas, such as board.example.com or a router's nas.lan or nas.fritz.box. The server refuses any other, apart from an address or a local name such as localhost.
- STET_BEHIND_PROXY=https says that a proxy in front of it handles TLS. With no proxy, as on a local network, set it to `none`. Passwords and cookies then travel unencrypted.
- DATA is the folder that it saves in, which has to be on a disk that lasts. After the first start, set DATA_THERE=1, so that it won't start empty if that disk is missing. Back it up with `out/backup --from FOLDER --to NEW_FOLDER`, and never with cp.
- ADMIN_EMAIL and ADMIN_PASSWORD add an admin. Use an address that's yours, since its mail can reset the password. If no admin can sign in, a new address adds another.
- Invitations and forgotten passwords go by mail, so nobody can be invited without it. SMTP is the mail relay's HOST:PORT, and SMTP_LOGIN is user:password@HOST if it needs a login. MAIL_FROM is the sender's address, and SITE_URL is where a mail's links lead.
