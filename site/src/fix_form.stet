// The form in which an owner records a fix, and so clears a cause.
import icons { Icon }
import widgets/toasts
import ../../share/note { Explanation }
import ../../src/fixes
import ../../src/job_view { CauseStanding, ShownJob }
import ./time_fields { TimeChangeFields, TypedTime, change_to, is_overtaken }

pub view FixForm(job: ShownJob, cause: CauseStanding) {
  live name = "{cause.reason.label} on job {cause.number}"
  var time_fields_key = 0  // A new one starts them over. `is_overtaken` says why.

  fn save(text: Explanation, opened_after: Int, typed: TypedTime) {
    change = change_to(job, opened_after, typed)
    await Server.fixes.clear(cause.number, cause.trip, cause.reason, text, change: change) catch e {
      if is_overtaken(e) { @time_fields_key += 1 }
      fail e
    }
  }

  // allow(unchecked-edit): the server refuses a TimeChange that someone else's has overtaken.
  <form
    class="fix-form"
    key={(cause.number, cause.trip, cause.reason)}
    on.submit={
      await save(form)
      toasts.show("You've cleared {@name}.", kind: :success)
    }
  >
    <div>
      <label>
        "What did you do about it?"
        <textarea
          name="text"
          aria-label="Fix for {@name}"
          placeholder={cause.reason.remedy}
          required
        ></textarea>
      </label>
    </div>
    <TimeChangeFields key={@time_fields_key} job={job}/>
    <div class="row">
      <button class="primary" aria-label="Clear {@name}">
        <Icon name={icons.check}/>"Clear this cause"
      </button>
      <small class="muted">"The next rider will read this."</small>
    </div>
  </form>
}
