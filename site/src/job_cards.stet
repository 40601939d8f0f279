// A job as it's shown on the board.
import icons { Icon }
import ../../src/job_view { ShownCause, ShownJob }
import ./decisions { CancelButton, TryAgainButton }
import ./handing_out { FormerRiderWarning, HandOverMenu, OwnerMenu, RecallButton, SendMenu }
import ./labels { AgreedLine, Ago, FailedFixQuote, Quote, ReasonLabel }
import ./time_dialog { TimeButton }

pub view JobCard(job: ShownJob, may_dispatch: Bool) {
  <article class="card job-card">
    <CardHeading job={job}/>
    if job.progress is :riding(rider, sent_at) {
      <p class="carrier">
        <Icon name={icons.motorbike}/>
        <span>"{rider} " <small class="muted">"sent " <Ago at={sent_at}/></small></span>
      </p>
    } else if job.failures.last() is some(failure) {
      // What the rider saw helps in choosing who can put it right.
      if job.standing.stage is :needs_owner and not failure.remark.is_blank() {
        <Quote caption="{failure.rider} says" text={failure.remark}/>
      }
      <ul class="causes">
        for cause in failure.causes key cause.standing.reason {
          <CauseLine cause={cause} may_dispatch={may_dispatch}/>
        }
      </ul>
      <small class="muted">"Trip {failure.trip} failed " <Ago at={failure.at}/></small>
    } else {
      <small class="muted">"Booked " <Ago at={job.booked_at}/></small>
    }
    if may_dispatch and job.standing.stage is :ready {
      <SendMenu standing={job.standing} class="small"/>
    }
    if may_dispatch and job.standing.stage is :on_the_road {
      <FormerRiderWarning standing={job.standing}/>
      <div class="ride-buttons">
        <HandOverMenu standing={job.standing} class="small ghost"/>
        <RecallButton standing={job.standing} class="small ghost"/>
      </div>
    }
  </article>
}

view CardHeading(job: ShownJob) {
  <div class="card-heading">
    <hgroup>
      <h3><a class="title-link" href="/jobs/{job.number}">{job.delivery.customer}</a></h3>
      <p>"Job {job.number} · {job.delivery.area}"</p>
    </hgroup>
    <AgreedLine agreed={job.agreed} is_late={job.is_late}/>
  </div>
}

view CauseLine(cause: ShownCause, may_dispatch: Bool) {
  <li class.cleared={cause.fix is not none}>
    <ReasonLabel reason={cause.standing.reason}/>
    if cause.fix is some(fix) {
      <small class="success">"Cleared by {fix.author}"</small>
    } else if may_dispatch {
      <OwnerMenu cause={cause}/>
    } else if cause.owner is some(owner) {
      <small>"With {owner.name}"</small>
    } else {
      <small class="danger">"No owner"</small>
    }
  </li>
}

// Sets what was tried beside what the rider then found, which is what the decision turns on.
pub view DecisionCard(job: ShownJob, may_dispatch: Bool) {
  failure = job.failures.last() else return

  <article class="card decision-card">
    <CardHeading job={job}/>
    <div class="stack">
      for cause in failure.causes if cause.is_repeat key cause.standing.reason {
        <ReasonLabel reason={cause.standing.reason}/>
        if cause.failed_fix is some(fix) { <FailedFixQuote fix={fix}/> }
      }
    </div>
    <div class="stack">
      <small class="muted">"Trip {failure.trip} failed " <Ago at={failure.at}/></small>
      if not failure.remark.is_blank() {
        <Quote caption="{failure.rider} says" text={failure.remark}/>
      }
    </div>
    if may_dispatch {
      <div class="row">
        <TryAgainButton standing={job.standing}/>
        <CancelButton standing={job.standing}/>
      </div>
    }
  </article>
}

pub view MissedCard(job: ShownJob, may_dispatch: Bool) {
  <article class="card missed-card">
    <CardHeading job={job}/>
    if may_dispatch {
      <div class="row">
        <TimeButton job={job} class="primary"/>
        <CancelButton standing={job.standing}/>
      </div>
    }
  </article>
}
