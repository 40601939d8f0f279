# Fix It Before Resending

A board for a Lagos delivery team. It sends each failed job to whoever can remove its cause, before another rider is asked to try.

- **Riders** get their jobs on a phone, with what has been fixed since the last trip. They mark each one delivered, or tick why it failed.
- **Dispatchers** book and send jobs, hand one that's on the road to another rider, give each cause to someone in the office, and decide what to do when the same reason comes up twice in a row.
- **The office** clears its causes by recording a fix, and sees whether each fix worked. *Wasted trips* counts the failures by cause and by day.

A job can have a time that was agreed with the customer. It's held until two hours before that starts, and can't be sent or handed over once it has ended. Each trip is then marked early, on time or late, and *Wasted trips* counts those too.

A job's page shows who did what to it: each trip, every owner of each cause, and each recall, handover, correction and change of the agreed time.

[NOTES.md](NOTES.md) has the rules, and who may see and do what.

## Running it
It's written in Stet, and needs Node 22.15 or later to develop.

    ADMIN_EMAIL=you@example.com ADMIN_PASSWORD=a-long-password stet run --watch

Open http://127.0.0.1:8081, sign in, and invite the team from *People*. `stet run` prints each invitation in place of mailing it. Nobody can join without one. Any admin can demote or disable another.

    stet prove          # proves the claims
    stet test           # runs the tests, and with --scripts opens the built app in Chromium
    stet test --browser # runs the page's tests in Chromium, with the two that need it
    stet accept         # records the saved types, after they change

## What's proved, and what's only tested
The proofs trust Stet's store and accounts, and say nothing about a call that panics. None covers the page, though the compiler checks that it uses neither of Stet's dialogs that close at a tap outside.

**What may be saved.** These are proved of every mutation, including one that's added later, and are checked again as each change is saved (src/state.stet, src/job_rules.stet).
- No job goes out while any of its causes is open, or after the same reason on two trips in a row until a dispatcher has decided.
- No job is sent or handed over more than two hours before its agreed start, or at or after its agreed end, by the server's clock.
- No cause is given out or cleared while its job waits for that decision.
- Only a cause's owner can clear it, and only the rider who has a job can say how its trip went.
- Only a dispatcher or an admin books, sends, hands over, recalls or cancels a job, chooses an owner or decides.
- A job is given only to a rider, and a cause only to someone in the office. At that moment they've accepted their invitation, and aren't disabled.
- Only a dispatcher, an admin or the owner of one of its open causes corrects a job's details, and only until it's finished.
- Only those people change its agreed time, and never while it's on the road. A new time is in whole minutes and ends after it starts, and its end, or its start if it has no end, is in the future and at most 30 days ahead.
- A failed trip is saved as early, on time or late by the time that its job had then, or as none of them if it had none, and that never changes. A delivery is judged by its job's time, which can't change either.
- Each fix, decision, cancellation and choice of an owner has the name of whoever made it, and each of those, a booking, a sending, a handover and a trip's end has the time that it was saved.
- A cause that changes hands keeps every owner that it had, in order. Choosing the owner that it already has changes nothing.
- Every recall is recorded with its rider and when they were sent, every handover with those and the new rider, and every change to a job's details or its agreed time with what it was and what it became. That includes a time that's given with the booking. Each record has who made it, when, and its place among the failed trips. None is made of anything that didn't happen, or of a save that changed nothing.
- A job passes to another rider only in the same save as the record of that handover.
- A ride ends only once, and a failed trip has at least one reason, and none twice.
- No job, failed trip, fix, decision, recall, handover, correction or change of time is removed or rewritten, and a finished job never reopens.

**What has to be accepted.** Those rules would hold if everything were refused, so these are proved too (src/step_specs.stet, and the claims on the mutations).
- Exactly when sending, handing over, recalling, canceling, choosing an owner, clearing a cause, changing the agreed time and trying again succeed, and that each makes its one change to that job, and no other to any job, name or customer's details.
- After a handover the job is with the new rider and nobody else, sent at that moment. Its failed trips stay as they were, so the trip keeps its number.
- A job at base with no decision or cause in its way is Waiting, Time missed or Ready to send just as NOTES.md says, and only a ready one is sent.
- A change of time, alone or with a fix, is refused if the job's history has someone else's since the point that the form names. Saving the time that the job has is never refused for that, or for having passed. That the form names the point at which it was opened is only tested.
- Exactly when a rider's report is accepted. It changes only that job, and a failed trip opens a cause for each ticked reason, and for no other.
- No job gets stuck. One that waits for a decision can be tried again, which ends the wait. One that's held by its causes has one that can be given out, and its new owner can clear it. One that's held by its time is ready once that's removed.
- A report, a recall or a handover ends only the ride that it names. Rides are told apart by their rider and the time that they were sent. That the page names the ride that was on the screen is only tested.
- A dispatcher's booking with valid details is refused only if its agreed time isn't valid, and saves a new job with the details and the time that were sent. A phone number that's valid as it was typed is saved as it is. What's dropped from a pasted one, or replaced, is only tested. That the job's number is free is checked on every call, and so is the place of a new recall, handover, correction or change of time.
- A correction changes only that job's details, and adds its record. That it succeeds, and saves what was typed, is only tested.

**The figures** (src/waste.stet, src/waste_specs.stet).
- For any saved jobs, the report counts exactly the trips that were wasted and delivered on each day, the trips wasted for each cause, the delivered and the wasted trips that were early, on time and late, and the fixes for each that were found to work or fail. The board's two counts for today are proved in the same way.
- A period runs from its first midnight in Lagos up to the one that ends today, for any date from 1970 to beyond the year 8000.
- A fix is judged to have failed exactly when its reason comes up on a later trip of that job.
- The typical time to fix and the list of fixes that didn't work are only tested, against a plain diary of generated histories (src/waste_model.tests). The totals and percentages that the page works out, its charts and *My fixes* are tested on fixed examples.

**What a rider can read** (src/main.stet, src/access.stet).
- A customer's saved details, and a job's fixes, decisions and riders' notes, are opened for a rider only while that rider has the job. Their screen is sent exactly those jobs, each with its own saved details and its present agreed time. Which of their fixes and decisions it's sent is only tested.
- A job's recalls, handovers, corrections and changes of time, which hold its earlier details and agreed times, are never opened for a rider, even one who has the job. One function may read them, and it's proved to refuse riders. That doesn't cover an old address or time that someone quotes in a fix or a decision.
- Of any other job they get just the number, time and outcome of their own trips. That today's list misses none is only tested.
- This rests on a list of the functions that may read a saved job or its details, which the compiler enforces. All but one are proved to give a rider no more than that, and that one takes `Staff`, so the server refuses riders. The list doesn't bind src/state.stet itself, or cover text that someone copies onto another job. That a rider's replies are the same whatever is written on a job that they don't have is tested.

**Roles.** One function changes roles, and it's proved to do so only for an admin. That's checked on every save too. The roles are proved to rank rider, office, dispatcher, admin, from the lowest up. The first admin comes from the settings. One function enables accounts, and it's proved to enable only riders unless an admin asks. That an invitation, a mailed link or a restart doesn't let someone back in is only tested. That a dispatcher can't rename someone who is invited to the office or withdraw their invitation, and who may disable whom, are only tested. That only a dispatcher or an admin sets someone else's name is checked on every save, but isn't proved.

Also only tested: signing in, the search, what the office's screens show of a job, the order of its history (against a diary, in src/history_model.tests), the order of the board and its late mark, how an agreed time is read from a form and put in words, which riders "Hand to…" offers, which names get an address in a menu, that a job saved before histories or agreed times were kept still opens, all of the page, and what happens in races, with lost replies and after a crash.

## Finding your way
- src/job.stet is a job, and trips.stet and causes.stet are the steps that it can take.
- share/agreed_time.stet is an agreed time, and src/retiming.stet changes a job's.
- src/intervention.stet is a recall, a handover, a correction or a change of time as it's saved, and history.stet places those among a job's trips.
- src/step_specs.stet and src/waste_specs.stet say what the steps and the figures have to be. Only claims use them.
- src/access.stet says who may see what. The exports that the page calls are listed in src/routes.stet.
- site/ is the page, which starts in site/src/app.stet, and share/ has what both sides use.
- src/busy_week.tests sets up the data that most page tests read back. To look at it, run `stet eval src/main.stet` and enter `busy_week().dayo.client.open_tab("/").screenshot("board")`.

The page uses Stet's look, data tables, dialogs, menus, toasts, tooltips and icons. It leaves out extra/sortable, since a job's column follows from its causes and can't be changed by dragging. It leaves out widgets/combobox, since a small team fits in a menu and a rider ticks ten large boxes faster than they could type, and widgets/tabs, since the period is a filter on one screen. It leaves out extra/diff_view, which compares files and documents, since a correction is a few short values that are each shown whole.

A rider's Map button opens Google Maps, which then gets that address.

## Putting it online
Stet's pages are experimental, and `stet doc KNOWN.pages` lists their known bugs.

For a hosting service, run `stet release --verify --target x86_64-linux-gnu` and then `stet deploy docker`, which adds a Dockerfile and out/backup. Ship everything in out/, and give it these settings. `stet doc DEPLOY BACKUPS` has the rest.
- HOST=0.0.0.0 serves other machines, and PORT is 8080 by default. HOSTS lists the names that people call it by, separated by commas, such as board.example.com or a router's nas.lan or nas.fritz.box. The server refuses any other, apart from an address or a local name such as localhost.
- STET_BEHIND_PROXY=https says that a proxy in front of it handles TLS. With no proxy, as on a local network, set it to `none`. Passwords and cookies then travel unencrypted.
- DATA is the folder that it saves in, which has to be on a disk that lasts. After the first start, set DATA_THERE=1, so that it won't start empty if that disk is missing. Back it up with `out/backup --from FOLDER --to NEW_FOLDER`, and never with cp.
- ADMIN_EMAIL and ADMIN_PASSWORD add an admin. Use an address that's yours, since its mail can reset the password. If no admin can sign in, a new address adds another.
- Invitations and forgotten passwords go by mail, so nobody can be invited without it. SMTP is the mail relay's HOST:PORT, and SMTP_LOGIN is user:password@HOST if it needs a login. MAIL_FROM is the sender's address, and SITE_URL is where a mail's links lead.

Once a job has been recalled or corrected, or a cause has changed hands, a release from before histories were kept won't start on that data. The same goes for a release from before agreed times, once a job has been given one, and for one from before handovers, once a job has been handed to another rider. So take a backup before you upgrade from one.
