// The form in which an owner records a fix, and so clears a cause.
import icons { Icon }
import widgets/toasts
import ../../src/fixes
import ../../src/job_view { CauseStanding }

pub view FixForm(cause: CauseStanding) {
  live name = "{cause.reason.label} on job {cause.number}"

  <form
    class="fix-form"
    key={(cause.number, cause.trip, cause.reason)}
    on.submit={
      await Server.fixes.clear(cause.number, cause.trip, cause.reason, form)
      toasts.show("You've cleared {@name}.", kind: :success)
    }
  >
    <div>
      <label>
        "What did you do about it?"
        <textarea
          name="text"
          aria-label="Fix for {@name}"
          placeholder={cause.reason.remedy}
          required
        ></textarea>
      </label>
    </div>
    <div class="row">
      <button class="primary" aria-label="Clear {@name}">
        <Icon name={icons.check}/>"Clear this cause"
      </button>
      <small class="muted">"The next rider will read this."</small>
    </div>
  </form>
}
