// The form that sets, changes or removes a job's agreed time.
import icons { Icon }
import widgets/dialog
import ../../src/job_view { ShownJob }
import ../../src/retiming
import ./time_fields { TimeChangeFields, TypedTime, change_to, is_overtaken }

pub view TimeButton(job: ShownJob, ...button) {
  live verb = if job.agreed.is_set() { "Change" } else { "Set" }
  var is_open = false

  if job.may_retime {
    <button aria-label="{@verb} the time of job {job.number}" on.click={@is_open = true} ...>
      <Icon name={icons.clock}/>"{@verb} the time"
    </button>
  }
  if @is_open { <TimeDialog job={job} on.close={@is_open = false}/> }
}

view TimeDialog(job: ShownJob, on.close) {
  var time_fields_key = 0  // A new one starts them over. `is_overtaken` says why.

  fn save(opened_after: Int, typed: TypedTime) {
    change = change_to(job, opened_after, typed) else return
    await Server.retiming.save(job.number, change) catch e {
      if is_overtaken(e) { @time_fields_key += 1 }
      fail e
    }
  }

  <dialog.AlertDialog class="form-dialog" aria-label="Agreed time" on.close={on.close()}>
    // allow(unchecked-edit): the server refuses a TimeChange that someone else's has overtaken.
    <form
      key={job.number}
      on.submit={
        await save(form)
        on.close()
      }
    >
      <h2>"When can job {job.number} be delivered?"</h2>
      <p class="muted">
        "Give a start, an end or both. It's held until two hours before the start."
      </p>
      <TimeChangeFields key={@time_fields_key} job={job}/>
      <footer>
        <button type="button" on.click={on.close()}>"Cancel"</button>
        <button class="primary">"Save"</button>
      </footer>
    </form>
  </dialog.AlertDialog>
}
