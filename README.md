# Fix It Before Resending

This is a board for a Lagos delivery team. When a delivery fails, it sends the job to whoever can remove the cause, before another rider is asked to try.

- **Riders** get their jobs on a phone. They mark each one delivered, or tick why it failed. Each reason that they tick becomes a *cause*.
- **Dispatchers** book and send jobs, and give each cause to an *owner* in the office. They decide what to do when the same reason comes up twice in a row. An admin can do all that a dispatcher does.
- **The office** clears its causes by recording a fix, and sees whether each fix worked. *Wasted trips* counts the failures by cause and by day.

A job can also have a time that was agreed with the customer, and its page shows who did what to it. [NOTES.md](NOTES.md) has the rules, and says who may see and do what.

## Taking a job through it
The app is written in Stet, and needs Node 22.15 or later to develop. Start it from this folder, and it saves its data in data/.

    ADMIN_EMAIL=you@example.com ADMIN_PASSWORD=a-long-password stet run

You'll play three people. To change to another, press your name at the top right, press "Sign out", and sign in as them.

1. **Sign in.** Open http://127.0.0.1:8080, and sign in with that address and password.
2. **Invite a rider and someone in the office.** In *People*, invite Musa at musa@example.com as a Rider, and Amaka at amaka@example.com with the role Office.
3. **Accept the invitations.** The terminal prints each mail in place of sending it. Open each one's link, set the password `a-long-password`, and press "Sign in with it". Then sign in as yourself again.
4. **Book a job.** On the *Board*, press "Book a job". Enter Ngozi, 0803 555 0142, 14 Herbert Macaulay Way, Yaba and Soap, and press "Book job".
5. **Send it.** Go back to the board, where job 1001 is under *Ready to send*. Press "Send with…", and choose Musa.
6. **Fail it.** As Musa, press "Couldn't deliver", tick "Shop closed", and press "Send to the office".
7. **Give out its cause.** As yourself, find the job under *Needs an owner*, where it can't be sent. Press "Give to…", and choose Amaka.
8. **Clear the cause.** As Amaka, type "It opens at 11." in *My fixes*, and press "Clear this cause".
9. **Deliver it.** As yourself, send the job with Musa again. As Musa, read Amaka's fix on the job's card, and press "Delivered" and then "Yes, delivered".

Sign in as yourself once more. *Wasted trips* now shows one delivery, one wasted trip for "Shop closed", and one fix that worked.

## What's proved, and what's only tested
The proofs are about the server. They trust Stet's store and accounts, and say nothing about a call that panics. All of the page is only tested, including that it shows the server's answers and sends back what was on the screen. Below, "a dispatcher" includes an admin.

### The main rules
These are proved of every change, including one that's added later, and are checked again as each is saved (src/state.stet).
- No job goes out while any of its causes is open.
- Only a cause's owner can clear it.
- After the same reason on two trips in a row, a job doesn't go out, and its causes aren't given out or cleared, until a dispatcher has decided.

So are these:
- Only a dispatcher books, sends, hands over, recalls or cancels a job, chooses an owner or decides. A job is given only to a rider, and a cause only to someone who isn't one. At that moment they've accepted their invitation, and aren't disabled.
- Only the rider who has a job can say how its trip went, and a trip ends only once.
- No job is sent or handed over more than two hours before its agreed start, or at or after its agreed end, by the server's clock. A trip is judged by the agreed time that its job had as it ended.
- Only a dispatcher or an open cause's owner corrects a job's details or changes its agreed time. A new time has to be a valid one, and can't be set while the job is on the road.
- Every fix, decision, cancellation, choice of an owner, recall, handover, correction and change of time is recorded with who made it and when. No record, job or failed trip is removed or rewritten, and a finished job never reopens.

### Work that's allowed goes through
Those rules would hold if everything were refused, so these are proved too (src/step_specs.stet, and the claims on the mutations). They begin once the server has let the caller in. That it lets in a dispatcher, and not just an admin, is only tested.
- A valid booking is accepted, and saved as a new job. That a new job or record doesn't take an old one's number is checked on every call, and isn't proved.
- Sending, handing over, recalling, canceling, choosing an owner, clearing a cause, changing the time, trying again and a rider's report each go through whenever the rules allow, unless they came from a screen that's out of date. None changes another job.
- A report, a recall or a handover is refused unless the job is still on the ride that the screen showed. A change of time is refused if someone else has changed it since the form was opened, but see the known limits.
- A failed trip opens a cause for each ticked reason, and for no other. That the rider's note is saved with it is only tested.
- No job gets stuck, whether it's held by a decision, a cause or its time. That the board and *My fixes* list all such work is only tested.
- A correction changes no other job's details. That it succeeds, and saves what was typed, is only tested.

### What a rider can read
- A rider can read a customer's details, and a job's fixes, decisions and notes, only while they have the job. They can never read its earlier details or agreed times.
- When their list loads, it has exactly the jobs that are with them. That it does load, with the right fixes and all of today's trips, is only tested.

This doesn't cover text that people copy into a fix, or onto another job. It rests on the list in src/main.stet of the functions that may read a job, which the compiler enforces everywhere but in src/state.stet. All but one are proved to give a rider no more than the above, and the number, time and outcome of their own trips. That one is for dispatchers, and relies on the server to refuse everyone else.

### The figures
- On any date from 1970 to beyond the year 8000, *Wasted trips* counts exactly each day's delivered and wasted trips, each cause's wasted trips and fixes that did and didn't work, and the trips that were early, on time and late. The board's two counts for today are exact too.
- A fix is judged to have failed exactly when its reason comes up on any later trip of that job, and to have worked exactly when the job is delivered without that happening.

The typical time to fix, the list of fixes that didn't work, the totals, the percentages, the charts and *My fixes* are only tested. So is whether a period has as many days as its button says.

### Roles
- Only an admin gives or changes a role, apart from the first admin's, which comes from the settings.
- Only an admin enables anyone but a rider. That an invitation, a mailed link or a restart doesn't let someone back in is only tested.
- Disabling or demoting someone withdraws every unaccepted invitation that's recorded as theirs. The recording, that the links stop working, and that no other invitation goes, are only tested.

That only a dispatcher sets someone else's name, and that nobody records another as an invitation's sender, are checked on every save, but aren't proved.

### Also only tested
These have tests, and no proof:
- signing in, who may disable whom, and who may rename an invitee or withdraw their invitation;
- the search, the cleaning of a pasted phone number, and what a phone link dials;
- what the screens and menus show, and in what order, and how a time is read from a form and put in words;
- that data from earlier releases still opens;
- what happens in races, with no signal or a lost reply, and after a crash.

## Known limits
- **After a reload or Back, a typed start can be saved beside someone else's new end.** Say that Amaka types a start, and Bisi then saves an end. Amaka would be refused, but reloading counts as opening the form again, and puts her start back beside that end. Both are on her screen, and are saved with no warning.
- **`+44 (0)20 7946 0958` is dialed with its 0,** and probably won't connect until it's corrected to have no "(0)". A link drops a 0 only between Nigeria's code and ten digits. A missing or wrong digit isn't noticed either.
- **An invitation stays, with its raised role, if the admin who raised that role didn't send it and is then disabled.** People who have already accepted stay too, and so do invitations from before senders were recorded. So look through *People* after you disable or demote someone. Any admin can do that to another.
- **A fix isn't updated by a correction.** If it names the old address, the next rider is shown that too.
- **A rider isn't told of a correction on the road.** Their card changes with no notice.
- **Riders with the same name can be told apart only in the menus,** and not on the board or in a job's history.
- **The board's card for a decision shows only the reasons that were repeated.** The job's page has the trip's others.
- **A button can change under the pointer.** On a small phone, a slow second tap on "Delivered" can land on "Yes, delivered". In an open menu in *People*, "Disable" turns into "Enable" if someone else gets there first.
- **A rider's Map button opens Google Maps,** which then gets that address.
- **Stet's pages are experimental,** and `stet doc KNOWN.pages` lists their known bugs.

## Putting it online
For a hosting service, run `stet release --verify --target x86_64-linux-gnu` and then `stet deploy docker`, which adds a Dockerfile and out/backup. Ship everything in out/, and give it these settings. `stet doc DEPLOY BACKUPS` has the rest.
- HOST=0.0.0.0 serves other machines, and PORT is 8080 by default. HOSTS lists the names that people call it by, separated by commas, such as board.example.com or a router's nas.lan or nas.fritz.box. The server refuses any other, apart from an address or a local name such as localhost.
- STET_BEHIND_PROXY=https says that a proxy in front of it handles TLS. With no proxy, as on a local network, set it to `none`. Passwords and cookies then travel unencrypted.
- DATA is the folder that it saves in, which has to be on a disk that lasts. After the first start, set DATA_THERE=1, so that it won't start empty if that disk is missing. Back it up with `out/backup --from FOLDER --to NEW_FOLDER`, and never with cp.
- ADMIN_EMAIL and ADMIN_PASSWORD add an admin. Use an address that's yours, since its mail can reset the password. If no admin can sign in, a new address adds another.
- Invitations and forgotten passwords go by mail, so nobody can be invited without it. SMTP is the mail relay's HOST:PORT, and SMTP_LOGIN is user:password@HOST if it needs a login. MAIL_FROM is the sender's address, and SITE_URL is where a mail's links lead.

### Upgrading
Take a backup before you upgrade, since an older release won't start on data that uses something newer than it:
- A release from before histories were kept won't start once a job has been recalled or corrected, or a cause has been given to a second owner.
- One from before agreed times won't start once a job has been given one.
- One from before handovers won't start once a job has been handed to another rider.
- One from before invitations recorded their senders won't start once someone has been invited. After you upgrade from it, withdraw the open invitations by hand or send them again, so that they have a sender.

## Working on it
    stet run --watch    # serves the page at http://127.0.0.1:8081, and takes each edit
    stet prove          # proves the claims
    stet test           # runs the tests, and with --scripts opens the built app in Chromium
    stet test --browser # runs the page's tests in Chromium, with the two that need it
    stet accept         # records the saved types, after they change

With `--watch`, change 8080 to 8081 in an invitation's link.

The server is in src/, the page is in site/, and share/ has what both use. Start with src/job.stet, which is a job, and trips.stet and causes.stet, which are the steps that it can take. src/routes.stet lists the exports that the page calls, and [AGENTS.md](AGENTS.md) says what to keep in mind as you change them.

To look at a few days' data, run `stet eval src/main.stet` and enter `busy_week().dayo.client.open_tab("/").screenshot("board")`.

The page uses Stet's look, data tables, dialogs, menus, toasts, tooltips and icons. It leaves out extra/sortable, since a job's column follows from its causes and can't be changed by dragging. It leaves out widgets/combobox, since a small team fits in a menu and a rider ticks ten large boxes faster than they could type, and widgets/tabs, since the period is a filter on one screen. It leaves out extra/diff_view, which compares files and documents, since a correction is a few short values that are each shown whole.
