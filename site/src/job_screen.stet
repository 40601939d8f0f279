// One job: where it stands, each trip that it has had, and the customer's details.
import ../../share/stage { Stage }
import ../../src/account { Me }
import ../../src/history
import ../../src/job_view { ShownJob }
import ../../src/jobs
import ./decisions { CancelButton, TryAgainButton }
import ./details_card { DetailsCard }
import ./handing_out { FormerRiderWarning, HandOverMenu, RecallButton, SendMenu }
import ./labels { StageBadge }
import ./shell { Shell }
import ./timeline { Timeline }

table next_step(stage: Stage) -> Str {
  :needs_decision => "The same reason came up twice in a row. A dispatcher has to decide."
  :needs_owner    => "A dispatcher has to give each cause to someone in the office."
  :being_fixed    => "It can go out again once every cause is cleared."
  :waiting        => "It can go out from two hours before its agreed start."
  :time_missed    => "Its agreed time has passed. A dispatcher has to give it a new one, or remove it."
  :ready          => "Nothing is in the way. It's waiting for a rider."
  :on_the_road    => "Its rider will say how the trip went."
  else            => "There's nothing more to do."
}

view JobScreen(number: Int) at "/jobs/{number}" in Shell {
  live me = await Server.account.me()
  live job = await Server.jobs.one(number)
  live interventions = await Server.history.of_job(number)

  <title>"Job {number}"</title>
  <main class="flow">
    <header>
      <hgroup>
        <h1>"Job {number} " <StageBadge stage={@job.standing.stage}/></h1>
        <p>{next_step(@job.standing.stage)}</p>
      </hgroup>
      if @me.may_dispatch { <DispatcherButtons job={@job}/> }
    </header>
    <div class="with-aside">
      <Timeline job={@job} interventions={@interventions} me={@me}/>
      <DetailsCard job={@job}/>
    </div>
  </main>
}

view DispatcherButtons(job: ShownJob) {
  live stage = job.standing.stage

  <div class="row">
    if @stage is :needs_decision | :needs_owner | :being_fixed | :waiting | :time_missed | :ready {
      <CancelButton standing={job.standing}/>
    }
    if @stage is :needs_decision { <TryAgainButton standing={job.standing}/> }
    if @stage is :ready { <SendMenu standing={job.standing} class="primary"/> }
    if @stage is :on_the_road {
      <FormerRiderWarning standing={job.standing}/>
      <HandOverMenu standing={job.standing}/>
      <RecallButton standing={job.standing}/>
    }
  </div>
}
