// Every unfinished job, in a column for whoever has to act on it next.
import icons { Icon }
import ../../share/stage { Stage }
import ../../src/account
import ../../src/board
import ../../src/job_view { ShownJob }
import ./job_cards { DecisionCard, JobCard, MissedCard }
import ./shell { Shell }

// They're in the order that a failed job passes through them.
const column_stages: [Stage] = [:needs_owner, :being_fixed, :waiting, :ready, :on_the_road]

table empty_message(stage: Stage) -> Str {
  :needs_owner => "Every cause has an owner."
  :being_fixed => "Nothing is being fixed."
  :waiting     => "Nothing is held for a later time."
  :ready       => "Nothing is waiting for a rider."
  else         => "Nobody is out."
}

fn jobs_in(stage: Stage, jobs: [ShownJob]) -> List<ShownJob> {
  jobs.filter(job => job.standing.stage == stage).sorted_by(job => {
    due = match stage {
      :waiting => job.agreed.start
      :time_missed | :ready => job.agreed.end
      else => none
    }

    (due is none, due else Moment.epoch(), job.number)
  })
}

view BoardScreen() at "/board" in Shell {
  live me = await Server.account.me()
  live current = await Server.board.current()
  live undecided = jobs_in(:needs_decision, @current.jobs)
  live missed = jobs_in(:time_missed, @current.jobs)

  <title>"Board"</title>
  <main class="flow">
    <header>
      <hgroup>
        <h1>"Board"</h1>
        <p>
          "Today: {@current.delivered_today} delivered, {@current.wasted_today.with_noun("trip", "trips")} wasted"
        </p>
      </hgroup>
      if @me.may_dispatch {
        <a class="button primary" href="/book"><Icon name={icons.plus}/>"Book a job"</a>
      }
    </header>
    if not @undecided.is_empty() {
      <section class="decisions" aria-label={Stage.needs_decision.label}>
        <h2><Icon name={icons.repeat}/>"Failed twice for the same reason"</h2>
        for job in @undecided {
          <DecisionCard job={job} may_dispatch={@me.may_dispatch}/>
        }
      </section>
    }
    if not @missed.is_empty() {
      <section class="decisions" aria-label={Stage.time_missed.label}>
        <h2><Icon name={icons.clock_alert}/>{Stage.time_missed.label}</h2>
        for job in @missed { <MissedCard job={job} may_dispatch={@me.may_dispatch}/> }
      </section>
    }
    <div class="lanes">
      for stage in column_stages key stage {
        <Lane stage={stage} jobs={jobs_in(stage, @current.jobs)} may_dispatch={@me.may_dispatch}/>
      }
    </div>
  </main>
}

view Lane(stage: Stage, jobs: List<ShownJob>, may_dispatch: Bool) {
  <section class="lane stage-{stage.name}" aria-label={stage.label}>
    <h2>"{stage.label} " <span class="count">"{jobs.size}"</span></h2>
    if jobs.is_empty() { <p class="muted">{empty_message(stage)}</p> }
    for job in jobs { <JobCard job={job} may_dispatch={may_dispatch}/> }
  </section>
}
