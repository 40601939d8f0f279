# Fix It Before Resending

A board for a Lagos delivery team. It sends each failed job to whoever can remove its cause, before another rider is asked to try.

- **Riders** get their jobs on a phone, with what has been fixed since the last trip. They mark each one delivered, or tick why it failed.
- **Dispatchers** book and send jobs, hand one that's on the road to another rider, give each cause to someone in the office, and decide what to do when the same reason comes up twice in a row.
- **The office** clears its causes by recording a fix, and sees whether each fix worked. *Wasted trips* counts the failures by cause and by day.

A job can have a time that was agreed with the customer. It's held until two hours before that starts, and can't be sent or handed over once it has ended. Each trip is then marked early, on time or late, and *Wasted trips* counts those too.

A job's page shows who did what to it: each trip, every owner of each cause, and each recall, handover, correction and change of the agreed time.

[NOTES.md](NOTES.md) has the rules, and who may see and do what.

## Running it
It's written in Stet, and needs Node 22.15 or later to develop.

    ADMIN_EMAIL=you@example.com ADMIN_PASSWORD=a-long-password stet run --watch

Open http://127.0.0.1:8081, sign in, and invite the team from *People*. `stet run` prints each invitation in place of mailing it. Nobody can join without one. Any admin can demote or disable another.

Disabling someone, or giving them a lower role, also withdraws the unaccepted invitations that they were the last to send. That has two limits, so look through *People* afterward:
- People who have already accepted stay.
- So do invitations from before the release that began to record their senders. Withdraw those by hand, or send them again.

    stet prove          # proves the claims
    stet test           # runs the tests, and with --scripts opens the built app in Chromium
    stet test --browser # runs the page's tests in Chromium, with the two that need it
    stet accept         # records the saved types, after they change

## What's proved, and what's only tested
The proofs are about the server. They trust Stet's store and accounts, and say nothing about a call that panics. All of the page is only tested, including that it shows the server's answers and sends back what was on the screen. Below, "a dispatcher" includes an admin, and "the office" is everyone but the riders.

**What may be saved.** These are proved of every change, including one that's added later, and are checked again as each is saved (src/state.stet, src/job_rules.stet).
- No job goes out while any of its causes is open.
- After the same reason on two trips in a row, a job doesn't go out, and its causes aren't given out or cleared, until a dispatcher has decided.
- No job is sent or handed over more than two hours before its agreed start, or at or after its agreed end, by the server's clock.
- Only a cause's owner can clear it, and only the rider who has a job can say how its trip went.
- Only a dispatcher books, sends, hands over, recalls or cancels a job, chooses an owner or decides.
- A job is given only to a rider, and a cause only to someone in the office. At that moment they've accepted their invitation, and aren't disabled.
- Only a dispatcher or the owner of one of its open causes corrects a job's details or changes its agreed time. Neither can be done once it's finished, and the time can't change while it's on the road.
- A new agreed time is in whole minutes, and ends after it starts. Its end, or its start if it has no end, is in the future and at most 30 days ahead.
- A trip is early, on time or late by the agreed time that its job had as it ended, if there was one. That never changes.
- A trip ends only once. One that fails has at least one reason, and none twice.
- Each fix, decision, cancellation and choice of an owner is saved with who made it and when. A booking, a sending and a trip's end are each saved with their time.
- A cause keeps every owner that it has had, in order. Choosing the owner that it already has changes nothing.
- Every recall and handover is recorded in the same save, with the rider who had the job, when they were sent, and any new rider.
- Every correction and every change of the agreed time is recorded in the same save, with the old and new values. That includes a time that's given with the booking.
- Each of those records says who did it, when, and after how many failed trips. There's none for something that didn't happen, or that changed nothing.
- No job, failed trip, fix, decision or record is removed or rewritten, and a finished job never reopens.

**What has to be accepted.** Those rules would hold if everything were refused, so these are proved too (src/step_specs.stet, and the claims on the mutations). They begin once the server has let the caller in. That it lets in a dispatcher, and not just an admin, is only tested.
- Sending, handing over, recalling, canceling, choosing an owner, clearing a cause, changing the agreed time, trying again and a rider's report each go through whenever the rules allow them, unless they came from a screen that's out of date. None changes another job, or anyone's name or details.
- A report, a recall or a handover is refused unless the job is still with the rider that the screen showed, sent at the same moment.
- After a handover the job is with the new rider and nobody else, sent at that moment. The trip keeps its number.
- A failed trip opens a cause for each ticked reason, and for no other. That the rider's note is saved with it is only tested.
- A job that isn't out or finished, and has no decision or cause in its way, is Waiting, Time missed or Ready to send just as NOTES.md says. Only a ready one is sent.
- A change of time, alone or with a fix, is refused if someone else has changed the time since the form was opened. A reload or Back can count as opening it again, even if what was typed comes back (see REVIEWS.md). Saving the time that the job already has is never refused for that, or for having passed.
- No job gets stuck. One that waits for a decision can be tried again. One that's held by its causes has one that can be given out, and then cleared by its new owner. One that's held by its time is ready once that's removed. That the board and *My fixes* list all such work is only tested.
- A booking with valid details and a valid time is accepted, and saves them as a new job. A valid phone number is saved as it was typed. Cleaning up a pasted one is only tested.
- A correction changes only that job's details, and adds its record. That it succeeds, and saves what was typed, is only tested.

That a new job or record doesn't take the number of an old one is checked on every call, and isn't proved.

**The figures** (src/waste.stet, src/waste_specs.stet). These hold for any saved jobs, on any date from 1970 to beyond the year 8000.
- *Wasted trips* counts exactly the trips that were delivered and wasted on each day, and how many of each were early, on time and late.
- For each cause, it counts exactly the trips that were wasted, the fixes that worked and the fixes that didn't.
- The board's two counts for today are exact too.
- A fix is judged to have failed exactly when its reason comes up on a later trip of that job.
- A period is whole days in Lagos, and ends with today. That it has as many days as its button says isn't proved.

The typical time to fix and the list of fixes that didn't work are only tested, against a plain diary of generated histories (src/waste_model.tests). The totals, the percentages, the charts and *My fixes* are tested on fixed examples.

**What a rider can read** (src/main.stet, src/access.stet).
- A rider can read a customer's details, and a job's fixes, decisions and riders' notes, only while they have the job.
- When their list loads, it has exactly the jobs that are with them, each with its own details and its present agreed time. That it does load, and has the right fixes and decision, is only tested.
- They can never read a job's recalls, handovers, corrections or changes of time, which hold its earlier details and agreed times.
- Of any other job they get just its number, and the time and outcome of their own trips. That today's list misses none is only tested.

This doesn't cover what people quote, such as an old address in a fix, or text that's copied onto another job. It rests on a list of the functions that may read a job, which the compiler enforces everywhere but in src/state.stet. All but one are proved to give a rider no more than the above. That one is for dispatchers, and relies on the server to refuse everyone else. A test also checks that a rider gets the same replies whatever is written on a job that they don't have.

**Roles** (src/people.stet, src/roles.stet).
- The roles rank rider, office, dispatcher, admin, from the lowest up.
- Only an admin gives or changes a role, which is checked on every save too. The first admin comes from the settings.
- Only an admin enables anyone but a rider. That an invitation, a mailed link or a restart doesn't let someone back in is only tested.
- Disabling someone, or giving them a lower role, also withdraws every unaccepted invitation whose recorded sender they are. That each invitation records its latest sender, that a withdrawn link stops working, and that no other invitation is withdrawn, are only tested (src/invitations.tests).

That only a dispatcher sets someone else's name, and that nobody records another as an invitation's sender, are checked on every save, but aren't proved. Who may disable whom is only tested, and so is who may rename an invitee or withdraw their invitation.

**Also only tested:**
- signing in;
- the search, on generated numbers and words, including that it still finds all that its plain words do (src/search_terms.tests);
- what the office's screens show of a job, the order of its history (against a diary, in src/history_model.tests), and the order of the board and its late mark;
- which people a menu offers, and which of them get an email address beside their name;
- what a phone link dials (site/src/dialing.tests);
- how an agreed time is read from a form and put in words;
- that a job saved before histories or agreed times were kept still opens, and that an invitation with no recorded sender stays;
- that a form which is left open with no signal never ends a later ride, or decides on a later trip (src/lost_signal.tests);
- what happens in races, with lost replies and after a crash.

The compiler also checks that the page uses neither of Stet's dialogs that close at a tap outside.

## Finding your way
- src/job.stet is a job, and trips.stet and causes.stet are the steps that it can take.
- share/agreed_time.stet is an agreed time, and src/retiming.stet changes a job's.
- src/intervention.stet is a recall, a handover, a correction or a change of time as it's saved, and history.stet places those among a job's trips.
- src/step_specs.stet and src/waste_specs.stet say what the steps and the figures have to be. Only claims use them.
- src/search_terms.stet says which jobs a search finds, and site/src/dialing.stet what a phone link dials.
- src/access.stet says who may see what. The exports that the page calls are listed in src/routes.stet.
- site/ is the page, which starts in site/src/app.stet, and share/ has what both sides use.
- src/busy_week.tests sets up the data that most page tests read back. To look at it, run `stet eval src/main.stet` and enter `busy_week().dayo.client.open_tab("/").screenshot("board")`.

The page uses Stet's look, data tables, dialogs, menus, toasts, tooltips and icons. It leaves out extra/sortable, since a job's column follows from its causes and can't be changed by dragging. It leaves out widgets/combobox, since a small team fits in a menu and a rider ticks ten large boxes faster than they could type, and widgets/tabs, since the period is a filter on one screen. It leaves out extra/diff_view, which compares files and documents, since a correction is a few short values that are each shown whole.

A phone link allows for the ways of writing Nigeria's code. A missing or wrong digit isn't noticed, either as a job is booked or as its number is dialed.

A rider's Map button opens Google Maps, which then gets that address.

## Putting it online
Stet's pages are experimental, and `stet doc KNOWN.pages` lists their known bugs.

For a hosting service, run `stet release --verify --target x86_64-linux-gnu` and then `stet deploy docker`, which adds a Dockerfile and out/backup. Ship everything in out/, and give it these settings. `stet doc DEPLOY BACKUPS` has the rest.
- HOST=0.0.0.0 serves other machines, and PORT is 8080 by default. HOSTS lists the names that people call it by, separated by commas, such as board.example.com or a router's nas.lan or nas.fritz.box. The server refuses any other, apart from an address or a local name such as localhost.
- STET_BEHIND_PROXY=https says that a proxy in front of it handles TLS. With no proxy, as on a local network, set it to `none`. Passwords and cookies then travel unencrypted.
- DATA is the folder that it saves in, which has to be on a disk that lasts. After the first start, set DATA_THERE=1, so that it won't start empty if that disk is missing. Back it up with `out/backup --from FOLDER --to NEW_FOLDER`, and never with cp.
- ADMIN_EMAIL and ADMIN_PASSWORD add an admin. Use an address that's yours, since its mail can reset the password. If no admin can sign in, a new address adds another.
- Invitations and forgotten passwords go by mail, so nobody can be invited without it. SMTP is the mail relay's HOST:PORT, and SMTP_LOGIN is user:password@HOST if it needs a login. MAIL_FROM is the sender's address, and SITE_URL is where a mail's links lead.

Once a job has been recalled or corrected, or a cause has changed hands, a release from before histories were kept won't start on that data. The same goes for a release from before agreed times, once a job has been given one; for one from before handovers, once a job has been handed to another rider; and for one from before invitations recorded their senders, once someone has been invited. So take a backup before you upgrade from one.
