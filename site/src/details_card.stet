// A job's details, and the form that corrects them.
import editing { Draft }
import icons { Icon }
import widgets/dialog
import ../../src/job_view { ShownJob }
import ../../src/jobs
import ./delivery_fields { DeliveryFields }
import ./labels { PhoneLink, TimingBadge }
import ./time_dialog { TimeButton }

pub view DetailsCard(job: ShownJob) {
  <article class="card details" aria-label="Details">
    <h2>{job.delivery.customer}</h2>
    <Details job={job}/>
    <TimeButton job={job} class="small correct"/>
  </article>
}

pub view Details(job: ShownJob) {
  live delivery = job.delivery
  var is_correcting = false

  <dl class="facts">
    <div><dt>"Phone"</dt><dd><PhoneLink phone={@delivery.phone}/></dd></div>
    <div><dt>"Address"</dt><dd>"{@delivery.address}, {@delivery.area}"</dd></div>
    if not @delivery.directions.is_blank() {
      <div><dt>"Directions"</dt><dd>{@delivery.directions}</dd></div>
    }
    <div><dt>"Parcel"</dt><dd>{@delivery.parcel}</dd></div>
    if job.agreed.is_set() {
      <div>
        <dt>"Agreed time"</dt>
        <dd class="agreed-time">
          {job.agreed.in_words()}
          if job.is_late { " " <TimingBadge timing={:late}/> }
        </dd>
      </div>
    }
  </dl>
  if job.may_correct {
    <button
      class="small correct"
      aria-label="Correct job {job.number}"
      on.click={@is_correcting = true}
    >
      <Icon name={icons.pencil}/>"Correct the details"
    </button>
  }
  if @is_correcting {
    <CorrectionDialog job={job} on.close={@is_correcting = false}/>
  }
}

view CorrectionDialog(job: ShownJob, on.close) {
  var draft = Draft.of(job.delivery.typed())

  <dialog.AlertDialog class="form-dialog" aria-label="Correct the details" on.close={on.close()}>
    <form
      edits={edit @draft}
      key={job.number}
      on.submit={
        await Server.jobs.correct(job.number, form)
        on.close()
      }
    >
      <h2>"Correct job {job.number}"</h2>
      <DeliveryFields draft={edit @draft}/>
      <footer>
        <button type="button" on.click={on.close()}>"Cancel"</button>
        <button class="primary">"Save"</button>
      </footer>
    </form>
  </dialog.AlertDialog>
}
