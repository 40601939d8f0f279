// A dispatcher's two decisions that need explaining: to try a job again, and to give it up.
import calls
import widgets/dialog
import widgets/toasts
import ../../src/dispatch
import ../../src/job_view { Standing }

// A screen with no signal may never see the job go out and fail again. The key then closes the last
// decision's form, which would otherwise make the next.
pub view TryAgainButton(standing: Standing) {
  <NextTripButton key={standing.trip} standing={standing}/>
}

view NextTripButton(standing: Standing) {
  live decision = calls.deciding_on(standing)
  var is_open = false

  <button class="primary" aria-label="Try job {standing.number} again" on.click={@is_open = true}>
    "Try again"
  </button>
  if @is_open {
    <dialog.AlertDialog class="form-dialog" aria-label="Try again" on.close={@is_open = false}>
      <form
        key={(standing.number, standing.trip)}
        on.submit={await Server.dispatch.try_again(@decision.seen, form)}
      >
        <h2>"Try job {standing.number} again"</h2>
        <p class="muted">"Each cause still needs an owner and a new fix before a rider goes."</p>
        <TextBox label="What should be different this time?"/>
        <footer>
          <button type="button" on.click={@is_open = false}>"Not now"</button>
          <button class="primary">"Save decision"</button>
        </footer>
      </form>
    </dialog.AlertDialog>
  }
}

pub view CancelButton(standing: Standing) {
  live decision = calls.deciding_on(standing)
  var is_open = false

  <button aria-label="Cancel job {standing.number}" on.click={@is_open = true}>"Cancel job"</button>
  if @is_open {
    <dialog.AlertDialog class="form-dialog" aria-label="Cancel a job" on.close={@is_open = false}>
      <form
        key={standing.number}
        on.submit={
          await Server.dispatch.cancel(@decision.seen, form)
          toasts.show("Job {standing.number} is canceled.")
        }
      >
        <h2>"Cancel job {standing.number}?"</h2>
        <p class="muted">"No rider will be sent again. This can't be undone."</p>
        <TextBox label="Why, and what happens to the parcel?"/>
        <footer>
          <button type="button" on.click={@is_open = false}>"Keep it"</button>
          <button class="danger">"Cancel it"</button>
        </footer>
      </form>
    </dialog.AlertDialog>
  }
}

view TextBox(label: Str) {
  <div><label>{label} <textarea name="text" required autofocus></textarea></label></div>
}
