# Reviews

Each review describes the commit that it names. All three bugs below have since been fixed, and so
have a disabled admin's invitations and the dialing of phone numbers. A late job still can't be
handed over, as the owner has decided. The other points stand.

## 2027-01-09, second review, at commit 9ecda6c
One new bug, in a rider's report. This review looked where the one below didn't. The code hasn't
changed since that one, so its two bugs are still open.

### Bugs
**1. One failed trip is saved twice, if the job returns to its rider while their phone has no
signal.** The second copy is taken for a trip that the rider hasn't made yet.

1. Job 1001 is with Musa. He presses "Couldn't deliver", ticks "Shop closed", types "Locked at 10."
   and presses "Send to the office". The report is saved, but his signal goes before the reply comes.
2. While he has none, Dayo gives the cause to Amaka, she clears it with "Use the back door.", and
   Dayo sends the job with Musa again, as he might since Musa still has the parcel.
3. The signal returns. Musa's form is still open, with his tick and his note, and covers the job's
   card. It names no trip, so it looks as if it was never sent.
4. He presses "Send to the office" again.

*The right answer:* one wasted trip, and the job on the road with Musa. The form should have closed
once its report was saved, as it does if the job goes to Emeka in step 2. Or else the press should
be stopped, as it is if the job was recalled and sent with him again meanwhile. NOTES.md's rule 14
says that a report "ends only the ride that was on the screen, even if the job has since gone out
again with the same rider".

*What it did:* the press was accepted at once, and ended trip 2 with the same tick and note. The job
left Musa's list and went to *Needs a decision*. *Wasted trips* showed 2 wasted trips, and Amaka's
fix as one that didn't work, though nobody had tried it. None of that can be undone.

It was seen in Chromium against the built server, with the link cut for 8 and for 45 seconds, and in
a scene, for 10 minutes and for 3 hours. After the shortest, the form had no message by the time of
step 4. After the others it said "The change that this page was checking on was saved after all",
but stayed open and took the press. In a scene, step 1 is `tab.set_network(:lost_reply(1))`, the
click, and then `:offline`. Wait two minutes after `:ok`, before step 4.

### For the owner to decide
Each of these was tried, and none breaks a written rule.
- **A disabled admin's invitations still work.** An admin invites a second address of their own as
  an admin, and is then disabled. The link still makes them an admin. *People* lists the invitation,
  but doesn't say who sent it.
- **A rider isn't told of a correction on the road.** Dayo changes 14 Herbert Macaulay Way to 41.
  Musa's card changes with no mark or notice, and Dayo isn't told to ring him, as he is at a recall.
- **A phone number that can't be dialed is booked with no warning.** `+234 0803 555 0142` keeps its
  extra 0 on the rider's button, and `234 803 555 0142` is dialed with no plus. With
  `0803 555 0142 +`, the button has no link. `0803 555 014`, a digit short, is booked too.
- **The board's card for a decision leaves out the trip's other reasons.** Trip 2 fails for a closed
  shop again, and for damaged packing. The card and "Try again" don't mention the packing, so the
  dispatcher may decide without knowing of it. The job's page has it.
- **"Disable" can turn into "Enable" under the pointer.** Dayo has Emeka's menu open in *People* as
  an admin disables Emeka. Dayo's click where "Disable" was enables Emeka again, and isn't stopped.
- **A slow second tap can mark a job delivered.** On a 360 by 640 screen, with one line of
  directions, "Yes, delivered" opens where "Delivered" was. A second tap after 0.3 seconds is
  ignored, but one after 0.6 delivers the job for good.

### What was tried
- **The built server in Chromium:** links that were cut during a report and a correction; two
  corrections of one phone number; reloads with text in the booking, decision, correction and fix
  forms; a booking pressed twice; one phone used by two riders; Back after signing out; the phone
  and map links; and searching on a slow link.
- **Size, on the page:** with 1,500 open jobs, the board and *My fixes* each loaded in under 2
  seconds, and a sending showed in under half a second.
- **Invitations and mail:** inviting again, withdrawing, a stranger's reset of an invitee, addresses
  in other capitals, and a relay that was down through a kill and then refused one address of four.
- **The data folder:** a second server on it, a link to it, and its log damaged, emptied or removed,
  each of which was refused or worked. A log that's cut short starts without its latest jobs, and
  the server's output says that it was cut.
- **Other input:** fixes of only unseen characters, curly apostrophes in a search, pages out of
  range, a change of time from a screen that had been offline, and screens left open past midnight.

## 2027-01-09, at commit 463f10a
Two bugs, both in the search. None in handovers, in the spec's rules or in who may see what.

### Bugs
These two jobs were booked, and the searches were typed into *All jobs* in Chromium. The built
server misses the same kinds of search.

| Customer | Phone | Address | Area |
|-|-|-|-|
| Ngozi | 0803 555 0142 | 14 Herbert Macaulay Way | Yaba |
| Femi | +234 803 555 0142 | 3 Allen Avenue | Ikeja |

**1. A phone number is missed if there's a name beside it, or if it isn't whole.** NOTES.md says
that the search "finds a phone number however its digits are grouped, and takes +234 for a leading
0". Someone who answers a customer's call is told that there's no such job, or gets only some of
the jobs, with no warning.

| Search | Right answer | What it found |
|-|-|-|
| `Femi 0803 555 0142` | Femi, whom `Femi` and `0803 555 0142` each find | Nothing |
| `Ngozi +2348035550142` | Ngozi, as `Ngozi 08035550142` does | Nothing |
| `Ngozi 0803-555-0142` | Ngozi, whom `0803-555-0142` finds | Nothing |
| `0803 555` | Both | Ngozi alone |
| `+234 803 555` | Both | Femi alone |

**2. A job isn't found by its address as the app shows it.** The job's page and the rider's screen
show `14 Herbert Macaulay Way, Yaba`. Searching for that should find Ngozi, since *All jobs* says
to find a job "by the customer's name, phone or address". It found nothing. Without the comma it
finds her. `Job 1001`, as the screens write a job's number, finds nothing either.

### For the owner to decide
Each of these was tried. They're either deliberate or a gap that the notes name.
- **A late job can't be handed over** (the open question in NOTES.md). A job for 11:00 to 13:00 is
  with Musa at 13:05. "Hand to…" offers Emeka, and choosing him is refused. A breakdown is a likely
  reason for being late, and it then takes the recall that the ticket wanted to avoid, as well as a
  change of the agreed time.
- **A reload gets past the check on someone else's change of time.** A job has no time. Amaka types
  a start of Tuesday 09:00 with her fix, and Bisi then saves an end of Wednesday 16:00 with hers. If
  Amaka saves now, she's refused and told why. If she reloads first, or leaves *My fixes* and comes
  Back, her start is put back beside Bisi's end. That's saved with no warning, as "Tuesday, Mar 2,
  09:00 to Wednesday, Mar 3, 16:00", which neither of them agreed. Both values are on her screen,
  and a field that Bisi changed isn't overwritten.
- **Riders with the same name can't be told apart outside the menus.** After a handover between two
  of them, the history reads "Handed from Musa to Musa by Dayo", and the board's card still says
  "Musa". So the dispatcher can't see which of them has the parcel.
- **A fix can send a rider to an old address.** The fix says "Go to 14 Herbert Macaulay Way before
  noon", and the address is then corrected to 3 Allen Avenue. The next rider is shown both, with
  nothing to say which is newer.
- **A dispatcher can clear anyone's cause in two steps,** by taking it over first. Both steps are
  recorded, and NOTES.md allows it.

### What was tried
- **The built server:** 300 rounds of six handovers at once (one was saved each time), a rider and a
  visitor calling the office's exports, starts as far back as the year -1, bad trip numbers, Yoruba
  and Hausa names, a kill and a restart, and ADMIN_EMAIL set to a rider's or an invitee's address.
- **Size:** 30,000 jobs, most of them handed over and a quarter with a failed trip. The board, the
  figures, the search and a rider's day each took under 70 ms, and the board's counts were right
  before and after a kill.
- **The page:** a handover from an old screen, offline, and as the job was delivered; a recall that
  was being confirmed as the job moved; a rider's open form as jobs came and went; a booking whose
  reply was lost; typed times after Back, a reload and a closed tab; being disabled or demoted with
  a screen open; odd addresses; and, in Chromium, 18 riders and long links on a small screen.
