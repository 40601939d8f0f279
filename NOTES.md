# Notes

## Open questions
- **Should a bracketed 0 be left out of any number that's dialed?** The rule for phone links drops a
  0 only between Nigeria's code and ten digits, and dials any other number by all its digits. So
  `+44 (0)20 7946 0958` and `+234 (0) 1 234 5678` are dialed with their 0, and probably won't
  connect. The links used to leave it out. Correcting such a number to have no "(0)" mends its link.

## Rules that always hold
1. A job is never with a rider while any of its causes is open.
2. Only a cause's owner can clear it, and only by recording a fix in their own name.
3. After the same reason on two trips in a row, a job doesn't go out again until a dispatcher has
   decided that it should.
4. Only a dispatcher books, sends, hands over, recalls or cancels a job, chooses a cause's owner, or
   decides on a repeat.
5. Only the rider who has a job can say how the trip went. A trip ends once, and one that fails
   has at least one cause, and no reason twice.
6. No job, failed trip, cause, fix or decision is ever removed or rewritten. Only an open cause can
   change hands.
7. A job that's delivered or canceled never changes again.
8. Only a dispatcher, or the owner of one of its open causes, can correct a job's details.
9. A rider sees a customer's name, phone and address only while they have that job. The same goes
   for its fixes, decisions and riders' notes, which can hold those too.
10. Only an admin gives someone a role or changes it, whether or not they've accepted their
    invitation.
11. A decision, a cancellation and the choice of an owner are recorded in the name of whoever made
    them. Whatever a job records has the time at which it was done.
12. A job goes only to a rider, and a cause only to someone who isn't one. Either has to have
    accepted their invitation, and not be disabled.
13. While a job waits for a decision, none of its causes can be given out or cleared.
14. A report, a recall or a handover ends only the ride that was on the screen, even if the job has
    since gone out again with the same rider, or been handed back to them. So one report ends one
    trip at most, however often it's sent and whatever happens to the signal.
15. Someone who isn't a rider, once disabled, gets back in only if an admin lets them, whoever
    disabled them.
16. Every change of owner, recall, handover and correction is recorded with who made it and when,
    and is never removed or rewritten.
17. A rider never gets a job's earlier details, or an earlier agreed time. They get the present one
    only while they have the job.
18. No job is sent more than two hours before its agreed start, or at or after its agreed end. A
    handover counts as a sending.
19. Only someone who may correct a job's details sets, changes or removes its agreed time, and never
    while it's on the road.
20. Every change to an agreed time is recorded with who made it and when, and never changes how an
    ended trip is judged.
21. A job is with one rider at most, and a handover is either saved whole or not at all.
22. Nobody joins by an invitation whose latest sender has since been disabled or given a lower role,
    apart from one that was sent before senders were recorded.
23. A search finds every job that has all of its words in its number, customer, phone, address, area
    or parcel. A change to the search never loses a job that it found before.

### Who may see and do what
| | Sees | Does |
|-|-|-|
| Rider | The jobs that they have now, with the fixes made for them, and how their own trips ended | Marks a job delivered, or ticks why it failed |
| Office | Every job and its history, the board and the figures | Clears the causes that they own, and corrects those jobs' details and agreed times |
| Dispatcher | The same, and everyone's email address | The same, and all of rule 4. Invites riders, disables riders and office staff, and enables riders |
| Admin | The same | The same, gives out roles, and enables anyone |

Nobody joins without an invitation, and a visitor sees nothing.

## Agreed times
- A job may have a start, an end or both, in Lagos and to the minute. The end is after the start.
  When the time is set, its end, or its start if it has no end, is in the future and at most 30
  times 24 hours ahead. A start that has an end may be any time before that.
- A time can be given with a booking or a fix, and then both are saved or neither is. Clearing both
  fields removes it.
- A change is refused if someone else has changed the time since the form was opened, even if
  they've changed it back. The form then has the present time in place of the typed one, and can be
  saved again. Someone's own change in another form doesn't stop them.
- Leaving the time alone, or saving the one that the job has, keeps it and records nothing, even if
  it has passed or someone else has just set it. A recall or a failed trip keeps it too.
- Decisions and open causes come first. A job that would otherwise be ready is *Waiting* until two
  hours before its start, and *Time missed* from its end. Either can be canceled, and a refusal to
  send one gives its time. A job with only a start is never missed.
- If the clock moves a job to another stage while a dispatcher has it on the screen, canceling it is
  stopped once, as it is after anyone's change.
- A job whose end passes on the road stays with its rider, and is marked late. A handover is then
  refused, since the customer has to agree to a new time before another rider is sent. The refusal
  gives its time.
- The board lists waiting jobs by earliest start, and missed and ready ones by earliest end, with
  those that have none last. Ties go by job number. A dispatcher can change a missed job's time, or
  cancel it, from its card. An open board, job page or *All jobs* follows the server's clock.
- A trip is early if it ended before the start that its job had then, late if it ended at or after
  the end, and otherwise on time. *Wasted trips* counts those by when the trip ended, for delivered
  and wasted trips separately. A trip with no agreed time is in none of them.
- An agreed time reads the same on every device and in a refusal, as in "Tuesday, Mar 2, 14:00 to
  16:00". It has years only if its start and its end are in different ones.

## Handovers
- "Hand to…" gives a job that's on the road to another rider, at once and without asking again. It
  has the choices of "Send with…" but for the job's rider, and says so if that leaves none. A rider
  whose namesake has the job keeps their email address there.
- The job stays on the road, and the new rider counts as sent at that moment. The first rider may
  have been disabled, or given another role. A job may be handed back to someone who had it before.
- A handover isn't a trip: it takes no trip number, counts in no figure, and doesn't separate two
  trips in a row. The trip's outcome is in the name of the rider who reports it.
- A handover is refused if the job has been reported, recalled or handed over since the screen
  showed it, which is as it stood when the menu was opened. A refusal says why.
- If someone else hands a job over while a dispatcher has it on the screen, recalling it is stopped
  once, as it is after anyone's change.
- A job's page shows each handover as one entry: the first rider, when they were sent, the new rider,
  who handed it over, and when.

## Other rules
- Inviting someone again, before they've accepted, sends a new link and replaces their name and
  role. A dispatcher can do that, or withdraw an invitation, only for a rider.
- Disabling someone, or giving them any role below the one that they have, withdraws in the same
  save every unaccepted invitation that they were the last to send. Those people leave *People*, and
  can be invited afresh. Enabling or promoting the sender brings none back.
- Only inviting makes someone an invitation's sender. Changing an invitee's role doesn't, and nor
  does the invitee's asking for another link.
- Who may enable someone goes by the role that they have now. So if an admin makes a disabled
  person a rider, a dispatcher can enable them.
- Under each cause, a job's page shows every owner that it has had, oldest first. Choosing the owner
  that it already has changes nothing.
- A dispatcher may own a cause, and may take one over.
- After a repeat, the dispatcher tries again, saying what will be different, or cancels the job.
  Trying again clears nothing: each cause still needs an owner and a fix.
- A rider who ticks "Something else" has to say what happened. Twice is the same reason, whatever
  the two notes say.
- A job that's on the road has to be recalled before it's canceled. A recalled ride isn't a trip: it
  takes no trip number, counts in no figure, and doesn't separate two trips in a row.
- A job's page shows each recall: the rider, when they were sent, who recalled the job, and when. It
  shows each correction: who made it and when, with the old and new value of each detail that
  changed. One that changes nothing adds nothing.
- Recalls, handovers, corrections and changes of the agreed time stand among the trips in the order
  that they happened, even if the clock has been set back. A trip stands at its end, or while it's
  under way, where its present rider was sent. A change of time shows the old one and the new.
- A job that was saved before its history was kept has its causes' latest owners as the first that
  are known, and none of its earlier recalls or corrections.
- The search finds only a job's current details.
- A fix has failed if its reason returns on any later trip of that job, even if another trip came
  between. It has worked once the job is delivered without its reason coming back.
- A wasted trip counts once in the total, and once under each reason that the rider ticked.
- The figures count a fix on the day that it was found to work or fail. The typical time to fix is
  the median, for the fixes that were made in the period.
- Days and times are Lagos's, wherever the reader is. A period runs from midnight to midnight, and
  leaves out anything that's dated after today, as it can be if the clock is set back.
- Disabling someone, or changing their role, doesn't move their jobs or causes. The dispatcher's
  board points those out, to be recalled or given to someone else.
- Where two choices in "Send with…", or in the menu of owners, have the same name, each has their
  email address beside it. Names are the same if they differ only in capitals or spaces, so
  "MusaBello" is "Musa Bello". Accents count.
- A rider's form closes once their phone learns that its report was saved, or that its ride is over
  for any other reason. The next ride's form starts empty. Until then, pressing again saves nothing
  more, and a report that never arrived keeps its ticks and note, and can be sent.
- The form for "Try again" closes in the same way, and is never taken for a later trip's decision.
- A rider's list of finished trips covers today only.
- The search finds a phone number, whole or just its start, with 0, 234, +234 or 00234 in front, and
  however it's grouped by spaces, dashes, dots or brackets. Any words beside it still have to match.
  The code alone isn't the start of a number, so "234 Allen Avenue" is just an address.
- In a search, a comma counts as a space. "Job", in any capitals, needn't match when the job's own
  number is the next word. Elsewhere it's an ordinary word.
- In a phone number that's booked, corrected or searched for, U+00A0 and U+202F count as a space,
  and U+2010 to U+2015 as "-". U+200B to U+200F, U+202A to U+202E and U+2066 to U+2069 are dropped.
  What's left has to be a valid number to be saved, and is what's shown.
- If a number's digits are 234 or 00234, an optional 0 and ten more, its link dials +234 and those
  ten. Any other is dialed by its digits, with a plus only if one comes before the first digit.
- A search of more than 2,000 bytes, with its filter and order, is refused.
- *My fixes* shows someone's latest 20 fixes, on jobs that were worked on in the last 30 days.
- A half-typed booking's phone number stays off the device. After a reload it's gone, and the rest
  is only quoted.
- A form stays open at a tap outside it. Escape, or the button that closes it, discards what was typed.
