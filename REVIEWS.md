# Reviews

## 2027-01-09, at commit 463f10a
Two bugs, both in the search. None in handovers, in the spec's rules or in who may see what.

### Bugs
These two jobs were booked, and the searches were typed into *All jobs* in Chromium. The built
server misses the same kinds of search.

| Customer | Phone | Address | Area |
|-|-|-|-|
| Ngozi | 0803 555 0142 | 14 Herbert Macaulay Way | Yaba |
| Femi | +234 803 555 0142 | 3 Allen Avenue | Ikeja |

**1. A phone number is missed if there's a name beside it, or if it isn't whole.** NOTES.md says
that the search "finds a phone number however its digits are grouped, and takes +234 for a leading
0". Someone who answers a customer's call is told that there's no such job, or gets only some of
the jobs, with no warning.

| Search | Right answer | What it found |
|-|-|-|
| `Femi 0803 555 0142` | Femi, whom `Femi` and `0803 555 0142` each find | Nothing |
| `Ngozi +2348035550142` | Ngozi, as `Ngozi 08035550142` does | Nothing |
| `Ngozi 0803-555-0142` | Ngozi, whom `0803-555-0142` finds | Nothing |
| `0803 555` | Both | Ngozi alone |
| `+234 803 555` | Both | Femi alone |

**2. A job isn't found by its address as the app shows it.** The job's page and the rider's screen
show `14 Herbert Macaulay Way, Yaba`. Searching for that should find Ngozi, since *All jobs* says
to find a job "by the customer's name, phone or address". It found nothing. Without the comma it
finds her. `Job 1001`, as the screens write a job's number, finds nothing either.

### For the owner to decide
Each of these was tried. They're either deliberate or a gap that the notes name.
- **A late job can't be handed over** (the open question in NOTES.md). A job for 11:00 to 13:00 is
  with Musa at 13:05. "Hand to…" offers Emeka, and choosing him is refused. A breakdown is a likely
  reason for being late, and it then takes the recall that the ticket wanted to avoid, as well as a
  change of the agreed time.
- **A reload gets past the check on someone else's change of time.** A job has no time. Amaka types
  a start of Tuesday 09:00 with her fix, and Bisi then saves an end of Wednesday 16:00 with hers. If
  Amaka saves now, she's refused and told why. If she reloads first, or leaves *My fixes* and comes
  Back, her start is put back beside Bisi's end. That's saved with no warning, as "Tuesday, Mar 2,
  09:00 to Wednesday, Mar 3, 16:00", which neither of them agreed. Both values are on her screen,
  and a field that Bisi changed isn't overwritten.
- **Riders with the same name can't be told apart outside the menus.** After a handover between two
  of them, the history reads "Handed from Musa to Musa by Dayo", and the board's card still says
  "Musa". So the dispatcher can't see which of them has the parcel.
- **A fix can send a rider to an old address.** The fix says "Go to 14 Herbert Macaulay Way before
  noon", and the address is then corrected to 3 Allen Avenue. The next rider is shown both, with
  nothing to say which is newer.
- **A dispatcher can clear anyone's cause in two steps,** by taking it over first. Both steps are
  recorded, and NOTES.md allows it.

### What was tried
- **The built server:** 300 rounds of six handovers at once (one was saved each time), a rider and a
  visitor calling the office's exports, starts as far back as the year -1, bad trip numbers, Yoruba
  and Hausa names, a kill and a restart, and ADMIN_EMAIL set to a rider's or an invitee's address.
- **Size:** 30,000 jobs, most of them handed over and a quarter with a failed trip. The board, the
  figures, the search and a rider's day each took under 70 ms, and the board's counts were right
  before and after a kill.
- **The page:** a handover from an old screen, offline, and as the job was delivered; a recall that
  was being confirmed as the job moved; a rider's open form as jobs came and went; a booking whose
  reply was lost; typed times after Back, a reload and a closed tab; being disabled or demoted with
  a screen open; odd addresses; and, in Chromium, 18 riders and long links on a small screen.
