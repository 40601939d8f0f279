# Notes

## Rules that always hold

### Causes and repeats
1. A job is never with a rider while any of its causes is open.
2. Only a cause's owner can clear it, and only by recording a fix in their own name.
3. After the same reason on two trips in a row, a job doesn't go out again, and none of its causes
   is given out or cleared, until a dispatcher has decided that it should go on.

### Sending and reporting
4. Only a dispatcher books, sends, hands over, recalls or cancels a job, chooses a cause's owner, or
   decides on a repeat.
5. A job goes only to a rider, and a cause only to someone who isn't one. Either has to have
   accepted their invitation, and not be disabled.
6. No job is sent more than two hours before its agreed start, or at or after its agreed end. A
   handover counts as a sending.
7. A job is with one rider at most, and a handover is either saved whole or not at all.
8. Only the rider who has a job can say how the trip went. One that fails has at least one cause,
   and no reason twice.
9. A trip ends once. A report, a recall or a handover ends only the ride that was on the screen,
   even if the job has since gone out again with the same rider, or been handed back to them. So one
   report ends one trip at most, however often it's sent and whatever happens to the signal.

### Changes and records
10. Only a dispatcher, or the owner of one of its open causes, corrects a job's details or sets,
    changes or removes its agreed time. The time never changes while the job is on the road, and a
    change to it never alters how an ended trip is judged.
11. Every decision, cancellation, choice of an owner, recall, handover, correction and change to an
    agreed time is recorded in the name of whoever made it. Whatever a job records has the time at
    which it was done.
12. None of those records, and no job, failed trip, cause or fix, is ever removed or rewritten. Only
    an open cause can get another owner, and a job that's delivered or canceled never changes again.

### Who gets in, and what they can find
13. A rider sees a customer's name, phone and address, and the job's agreed time, fixes, decisions
    and riders' notes, only while they have that job. They never get its earlier details, or an
    earlier agreed time.
14. Only an admin gives someone a role or changes it, whether or not they've accepted their
    invitation.
15. Someone who isn't a rider, once disabled, gets back in only if an admin lets them, whoever
    disabled them.
16. Nobody joins without an invitation, or by one whose latest sender has since been disabled or
    given a lower role, apart from one that was sent before senders were recorded.
17. A search finds every job that has all of its words in its number, customer, phone, address, area
    or parcel.

## Who may see and do what
| | Sees | Does |
|-|-|-|
| Rider | The jobs that they have now, with the fixes made for them, and how their own trips ended | Marks a job delivered, or ticks why it failed |
| Office | Every job and its history, the board and the figures | Clears the causes that they own, and corrects those jobs' details and agreed times |
| Dispatcher | The same, and everyone's email address | The same, and all of rule 4. Invites riders, disables riders and office staff, and enables riders |
| Admin | The same | The same, gives out roles, and enables anyone |

A visitor sees nothing.

- Inviting someone again, before they've accepted, sends a new link and replaces their name and
  role. A dispatcher can do that, or withdraw an invitation, only for a rider.
- Disabling someone, or giving them any role below the one that they have, withdraws their
  invitations (rule 16) in the same save. Those people leave *People*, and can be invited afresh.
  Enabling or promoting the sender brings none back.
- Only inviting makes someone an invitation's sender. Changing an invitee's role doesn't, and nor
  does the invitee's asking for another link.
- Who may enable someone goes by the role that they have now. So if an admin makes a disabled
  person a rider, a dispatcher can enable them.
- Disabling someone, or changing their role, doesn't move their jobs or causes. The dispatcher's
  board points those out, to be recalled or given to someone else.

## Trips, causes and decisions
- A rider who ticks "Something else" has to say what happened. Twice is the same reason, whatever
  the two notes say.
- A dispatcher may own a cause, and may take one over. Choosing the owner that it already has
  changes nothing.
- After a repeat, the dispatcher tries again, saying what will be different, or cancels the job.
  Trying again clears nothing: each cause still needs an owner and a fix.
- A rider's list of finished trips covers today only.
- *My fixes* shows someone's latest 20 fixes, on jobs that were worked on in the last 30 days.

## Recalls and handovers
- A ride that ends in a recall or a handover isn't a trip: it takes no trip number, counts in no
  figure, and doesn't separate two trips in a row. A trip's outcome is in the name of the rider who
  reports it.
- A job that's on the road has to be recalled before it's canceled.
- "Hand to…" gives a job that's on the road to another rider, at once and without asking again. It
  has the choices of "Send with…" but for the job's rider, and says so if that leaves none.
- The job stays on the road, and the new rider counts as sent at that moment. The first rider may
  have been disabled, or given another role. A job may be handed back to someone who had it before.
- For a handover, the ride on the screen (rule 9) is the one that the job had when the menu was
  opened. A refusal says why.

## Agreed times
- A job may have a start, an end or both, in Lagos and to the minute. The end is after the start.
  When the time is set, its end, or its start if it has no end, is in the future and at most 30
  times 24 hours ahead. A start that has an end may be any time before that.
- A time can be given with a booking or a fix, and then both are saved or neither is. Clearing both
  fields removes it.
- A change is refused if someone else has changed the time since the form was opened, even if
  they've changed it back. The form then has the present time in place of the typed one, and can be
  saved again. Someone's own change in another form doesn't stop them.
- Leaving the time alone, or saving the one that the job has, keeps it and records nothing, even if
  it has passed or someone else has just set it. A recall or a failed trip keeps it too.
- Decisions and open causes come first. A job that would otherwise be ready is *Waiting* until two
  hours before its start, and *Time missed* from its end. Either can be canceled, and a refusal to
  send one gives its time. A job with only a start is never missed.
- A job whose end passes on the road stays with its rider, and is marked late. A handover is then
  refused, since the customer has to agree to a new time before another rider is sent. The refusal
  gives its time.
- The board lists waiting jobs by earliest start, and missed and ready ones by earliest end, with
  those that have none last. Ties go by job number. A dispatcher can change a missed job's time, or
  cancel it, from its card. An open board, job page or *All jobs* follows the server's clock.
- A trip is early if it ended before the start that its job had then, late if it ended at or after
  the end, and otherwise on time. *Wasted trips* counts those by when the trip ended, for delivered
  and wasted trips separately. A trip with no agreed time is in none of them.
- An agreed time reads the same on every device and in a refusal, as in "Tuesday, Mar 2, 14:00 to
  16:00". It has years only if its start and its end are in different ones.

## A job's history
- Under each cause, a job's page shows every owner that it has had, oldest first.
- It shows each recall and each handover as one entry: the rider who had the job, when they were
  sent, any new rider, who did it, and when.
- It shows each correction and each change of the agreed time: who made it and when, with the old
  and new value of whatever changed. One that changes nothing adds nothing. A time that's given with
  the booking counts as a change.
- Those entries stand among the trips in the order that they happened, even if the clock has been
  set back. A trip stands at its end, or while it's under way, where its present rider was sent.
- A job that was saved before its history was kept has its causes' latest owners as the first that
  are known, and none of its earlier recalls or corrections.

## The figures
- A wasted trip counts once in the total, and once under each reason that the rider ticked.
- The figures count a fix on the day that it was found to work or fail. The typical time to fix is
  the median, for the fixes that were made in the period.
- Days and times are Lagos's, wherever the reader is. A period runs from midnight to midnight, and
  leaves out anything that's dated after today, as it can be if the clock is set back.

## The search and phone numbers
- The search finds only a job's current details.
- It finds a phone number, whole or just its start, with 0, 234, +234 or 00234 in front, and however
  it's grouped by spaces, dashes, dots or brackets. Any words beside it still have to match. The
  code alone isn't the start of a number, so "234 Allen Avenue" is just an address.
- In a search, a comma counts as a space. "Job", in any capitals, needn't match when the job's own
  number is the next word. Elsewhere it's an ordinary word.
- A search of more than 2,000 bytes, with its filter and order, is refused.
- In a phone number that's booked, corrected or searched for, U+00A0 and U+202F count as a space,
  and U+2010 to U+2015 as "-". U+200B to U+200F, U+202A to U+202E and U+2066 to U+2069 are dropped.
  What's left has to be a valid number to be saved, and is what's shown.
- If a number's digits are 234 or 00234, an optional 0 and ten more, its link dials +234 and those
  ten. Any other is dialed by its digits, with a plus only if one comes before the first digit.

## Forms and menus
- A form stays open at a tap outside it. Escape, or the button that closes it, discards what was
  typed.
- Recalling or canceling a job is stopped once if someone else has moved it on while the dispatcher
  had it on the screen, as by handing it over, or if the clock has moved it to another stage.
- A rider's form closes once their phone learns that its report was saved, or that its ride is over
  for any other reason. The next ride's form starts empty. Until then, pressing again saves nothing
  more, and a report that never arrived keeps its ticks and note, and can be sent. The form for "Try
  again" closes in the same way, and is never taken for a later trip's decision.
- A job's customer can have up to 80 characters, its address 200, its area 40, its parcel 120 and
  its directions 500. A booking that's refused takes no job number.
- A half-typed booking's phone number stays off the device. After a reload it's gone, and the rest
  is only quoted.
- Where two choices in "Send with…", "Hand to…" or the menu of owners have the same name, each has
  their email address beside it. So does a rider whose namesake has the job. Names are the same if
  they differ only in capitals or spaces, so "MusaBello" is "Musa Bello". Accents count.
