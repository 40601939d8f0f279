// The causes that are someone's to clear, with all that they need to do it, and their past fixes.
import icons { Icon }
import ../../src/fixes { OpenCause }
import ./details_card { Details }
import ./fix_form { FixForm }
import ./fix_list { FixList }
import ./labels { Ago, FailedFixQuote, Quote, ReasonLabel }
import ./shell { Shell }

view FixesScreen() at "/fixes" in Shell {
  live desk = await Server.fixes.my_desk()

  <title>"My fixes"</title>
  <main class="flow">
    <hgroup>
      <h1>"My fixes"</h1>
      <p>"Only you can clear these, and no rider goes until you have."</p>
    </hgroup>
    <div class="with-aside">
      <div class="stack">
        if @desk.open.is_empty() {
          <p class="empty"><Icon name={icons.circle_check}/>"Nothing is waiting on you."</p>
        }
        for open in @desk.open
            key (open.job.number, open.failure.trip, open.cause.standing.reason) {
          <OpenCauseCard open={open}/>
        }
      </div>
      <section>
        <h2>"How your latest fixes did"</h2>
        if @desk.recent.is_empty() {
          <p class="muted">"Once you've cleared a cause, this shows whether it worked."</p>
        }
        <FixList fixes={@desk.recent}/>
      </section>
    </div>
  </main>
}

view OpenCauseCard(open: OpenCause) {
  OpenCause { job, failure, cause } = open

  <article class="card open-cause">
    <div class="stack">
      <hgroup>
        <h2><ReasonLabel reason={cause.standing.reason}/></h2>
        <p>"Trip {failure.trip} with {failure.rider} failed " <Ago at={failure.at}/></p>
      </hgroup>
      if cause.failed_fix is some(fix) { <FailedFixQuote fix={fix}/> }
      if not failure.remark.is_blank() {
        <Quote caption="{failure.rider} says" text={failure.remark}/>
      }
      if failure.decision is some(decision) {
        <Quote
          class="decided"
          caption="{decision.author} decided to try again"
          text={decision.text}
        />
      }
      <FixForm job={job} cause={cause.standing}/>
    </div>
    <div class="customer">
      <h3>
        <a class="title-link" href="/jobs/{job.number}">
          "Job {job.number} · {job.delivery.customer}"
        </a>
      </h3>
      <Details job={job}/>
    </div>
  </article>
}
