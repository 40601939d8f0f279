// All that has happened to a job, from its booking on.
import ../../share/agreed_time { AgreedTime }
import ../../share/detail { ChangedDetail }
import ../../share/timing { Timing }
import ../../src/account { Me }
import ../../src/history { ShownIntervention }
import ../../src/job_view { ShownCause, ShownFailure, ShownJob }
import ./fix_form { FixForm }
import ./handing_out { OwnerMenu }
import ./labels { Quote, ReasonLabel, TimingBadge, VerdictBadge, day_and_time }

pub view Timeline(job: ShownJob, interventions: List<ShownIntervention>, me: Me) {
  live trip = job.standing.trip
  live is_being_worked_on = job.standing.stage is :needs_owner | :being_fixed

  <ol class="timeline">
    <Event title="Booked" at={job.booked_at}/>
    <Interventions all={interventions} after_trip={0}/>
    for failure in job.failures {
      <FailedTrip job={job} failure={failure} me={me} is_being_worked_on={@is_being_worked_on}/>
      <Interventions all={interventions} after_trip={failure.trip}/>
    }
    match job.progress {
      :at_base => {}
      :riding(rider, sent_at) => <Event
        class="riding"
        title="Trip {@trip}: out with {rider}"
        at={sent_at}
      />
      :delivered(rider, at, remark, timing) => <Event
        class="delivered"
        title="Trip {@trip}: delivered by {rider}"
        at={at}
        timing={timing}
      >
        if not remark.is_blank() { <Quote caption="{rider} says" text={remark}/> }
      </Event>
      :canceled(why) => <Event title="Canceled" at={why.at}>
        <Quote caption="{why.author} says" text={why.text}/>
      </Event>
    }
    <Interventions all={interventions} after_trip={@trip}/>
  </ol>
}

view Event(title: Str, at: Moment, timing: Timing? = none, children: view(), ...li) {
  <li ...>
    <div class="event-heading">
      <h2>{title}</h2>
      <small class="muted">{day_and_time(at)}</small>
      if timing is some(it) { <TimingBadge timing={it}/> }
    </div>
    children()
  </li>
}

view Interventions(all: List<ShownIntervention>, after_trip: Int) {
  for it in all if it.trips_before == after_trip {
    match it.act {
      :recall(rider, sent_at) => <Event
        class="recalled"
        title="Recalled from {rider} by {it.author}"
        at={it.at}
      >
        <EndedRide rider={rider} sent_at={sent_at}/>
      </Event>
      :handover(rider, sent_at, new_rider) => <Event
        class="handed-over"
        title="Handed from {rider} to {new_rider} by {it.author}"
        at={it.at}
      >
        <EndedRide rider={rider} sent_at={sent_at}/>
      </Event>
      :correction(changes) => <Event class="corrected" title="Corrected by {it.author}" at={it.at}>
        <Changes changes={changes}/>
      </Event>
      :retiming(old_time, new_time) => <Event
        class="retimed"
        title="Agreed time {what_was_done(old_time, new_time)} by {it.author}"
        at={it.at}
      >
        <dl class="changes">
          <div><dt>"Was"</dt><dd><del>{old_time.in_words()}</del></dd></div>
          <div><dt>"Now"</dt><dd><ins>{new_time.in_words()}</ins></dd></div>
        </dl>
      </Event>
    }
  }
}

view EndedRide(rider: Str, sent_at: Moment) {
  <p class="ended-ride">"{rider} was sent with it on {day_and_time(sent_at)}."</p>
}

fn what_was_done(old_time: AgreedTime, new_time: AgreedTime) -> Str {
  if not old_time.is_set() { "set" } else if new_time.is_set() { "changed" } else { "removed" }
}

view Changes(changes: List<ChangedDetail>) {
  <dl class="changes">
    for change in changes {
      <div>
        <dt>{change.detail.label}</dt>
        <dd>
          "From "
          if change.was.is_empty() { "nothing" } else { <del>{change.was}</del> }
          " to "
          if change.now.is_empty() { "nothing" } else { <ins>{change.now}</ins> }
        </dd>
      </div>
    }
  </dl>
}

view FailedTrip(job: ShownJob, failure: ShownFailure, me: Me, is_being_worked_on: Bool) {
  <Event
    class="failed"
    title="Trip {failure.trip}: {failure.rider} couldn't deliver"
    at={failure.at}
    timing={failure.timing}
  >
    if not failure.remark.is_blank() {
      <Quote caption="{failure.rider} says" text={failure.remark}/>
    }
    if failure.decision is some(decision) {
      <Quote class="decided" caption="{decision.author} decided to try again" text={decision.text}/>
    }
    for cause in failure.causes key cause.standing.reason {
      <CauseCard
        job={job}
        cause={cause}
        me={me}
        is_open={is_being_worked_on and cause.fix is none}
      />
    }
  </Event>
}

// `is_open` says that the cause can be given out or cleared now.
view CauseCard(job: ShownJob, cause: ShownCause, me: Me, is_open: Bool) {
  <article class="card cause">
    <div class="row">
      <ReasonLabel reason={cause.standing.reason}/>
      if cause.is_repeat { <span class="badge danger">"Twice in a row"</span> }
      <div class="row end">
        if cause.fix is not none {
          <VerdictBadge verdict={cause.verdict}/>
        } else if is_open and me.may_dispatch {
          <OwnerMenu cause={cause}/>
        } else {
          <span class="badge warning">"Not cleared"</span>
        }
      </div>
    </div>
    if cause.fix is some(fix) {
      <Quote
        class={if cause.verdict is :failed { "failed" } else { "fixed" }}
        caption="{fix.author}'s fix · {day_and_time(fix.at)}"
        text={fix.text}
      />
    }
    if is_open and cause.standing.owner_id == me.id { <FixForm job={job} cause={cause.standing}/> }
    if cause.owner is some(owner) {
      <ol class="owners" aria-label="Owners">
        for i, given in cause.earlier_owners + [owner] key i {
          <li>
            <small class="muted">
              "Given to {given.name} by {given.chosen_by} · {day_and_time(given.at)}"
            </small>
          </li>
        }
      </ol>
    }
  </article>
}
