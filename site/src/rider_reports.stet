// How a rider says that a job was delivered, or why it wasn't. Neither can be undone, so each opens
// a form first.
import calls { Seen }
import icons { Icon }
import widgets/dialog
import widgets/toasts
import ../../share/reason { Reason }
import ../../src/riding { TripId }
import ./labels { ReasonIcon }

type Report = delivered | failed

// A phone with no signal may never see the job leave its list and come back. The key then closes
// the last ride's form, which would otherwise end the next.
pub view ReportButtons(trip_id: TripId, customer: Str) {
  <RideButtons key={trip_id} trip_id={trip_id} customer={customer}/>
}

view RideButtons(trip_id: TripId, customer: Str) {
  live decision = calls.deciding_on(trip_id)
  var report: Report? = none

  <div class="report-buttons">
    <button aria-label="Couldn't deliver job {trip_id.number}" on.click={@report = :failed}>
      <Icon name={icons.x}/>"Couldn't deliver"
    </button>
    <button
      class="primary"
      aria-label="Delivered job {trip_id.number}"
      on.click={@report = :delivered}
    >
      <Icon name={icons.check}/>"Delivered"
    </button>
  </div>
  if @report is some(report) {
    <dialog.AlertDialog
      class="form-dialog"
      aria-label="Report on job {trip_id.number}"
      on.close={@report = none}
    >
      match report {
        :delivered => <DeliveredForm
          seen={@decision.seen}
          customer={customer}
          on.close={@report = none}
        />
        :failed => <FailedForm seen={@decision.seen} on.close={@report = none}/>
      }
    </dialog.AlertDialog>
  }
}

view DeliveredForm(seen: Seen<TripId>, customer: Str, on.close) {
  <form
    key={seen.value}
    on.submit={
      await Server.riding.deliver(seen, form)
      toasts.show("Job {seen.value.number} is delivered. Well done.", kind: :success)
      on.close()
    }
  >
    <h2>"Delivered to {customer}?"</h2>
    <div>
      <label>
        "Note (optional)" <input name="remark" placeholder="Who took it" autocomplete="off"/>
      </label>
    </div>
    <footer>
      <button type="button" on.click={on.close()}>"Not yet"</button>
      <button class="primary" autofocus>"Yes, delivered"</button>
    </footer>
  </form>
}

view FailedForm(seen: Seen<TripId>, on.close) {
  <form
    key={seen.value}
    on.submit={
      await Server.riding.report_failure(seen, form)
      toasts.show("Thanks. The office will fix it before anyone is sent again.")
      on.close()
    }
  >
    <h2>"What stopped you?"</h2>
    <fieldset name="reasons" class="reason-choices">
      <legend class="muted">"Tick all that apply."</legend>
      for reason in Reason.all key reason {
        <label>
          <ReasonIcon reason={reason}/>
          <span>{reason.label}</span>
          <input type="checkbox" name="reasons" value={reason.name}/>
        </label>
      }
    </fieldset>
    <div><label>"What did you see?" <textarea name="remark"></textarea></label></div>
    <footer>
      <button type="button" on.click={on.close()}>"Back"</button>
      <button class="primary">"Send to the office"</button>
    </footer>
  </form>
}
