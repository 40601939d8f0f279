// The fields of an agreed time. They're in Lagos's time, whatever zone the device is set to.
import calls { CallError }
import time
import ../../share/agreed_time { AgreedTime }
import ../../share/lagos
import ../../src/job_view { ShownJob }
import ../../src/retiming { TimeChange }
import ./layout { Field }

// What a datetime-local field holds. A plain Moment would be read in the device's zone.
pub data InLagos { at: Moment }

pub InLagos is Shown {
  fn text(self) -> Text { "{lagos.date(@at)}T{lagos.clock(@at)}" }
}

pub InLagos is FromText {
  misfit = "Enter a date and a time."

  fn read(text: Str) -> InLagos? {
    (date, clock) = text.cut('T')
    InLagos { at: lagos.moment_at(try time.Date.parse(date), try time.TimeOfDay.parse(try clock)) }
  }
}

pub data TypedTime { start: InLagos?, end: InLagos? }

pub fn TypedTime.agreed(self) -> AgreedTime { AgreedTime { start: @start?.at, end: @end?.at } }

pub view TimeFields(agreed: AgreedTime = AgreedTime {}) {
  <fieldset class="time-fields">
    <legend>"Agreed time in Lagos (optional)"</legend>
    <Field label="Start" type="datetime-local" name="start" value={field_text(agreed.start)}/>
    <Field label="End" type="datetime-local" name="end" value={field_text(agreed.end)}/>
  </fieldset>
}

fn field_text(at: Moment?) -> Text {
  if at is some(it) { "{InLagos { at: it }}" } else { "" }
}

// The fields of a form that may change a job's time. Each follows the present time until it's typed
// in. To have them start over, give this a new key.
pub view TimeChangeFields(job: ShownJob) {
  var opened_after = job.intervention_count
  var is_removed = false

  <div class="time-change">
    <input type="hidden" name="opened_after" value="{@opened_after}"/>
    <TimeFields key={@is_removed} agreed={if @is_removed { AgreedTime {} } else { job.agreed }}/>
    if job.agreed.is_set() {
      <button type="button" class="small" on.click={@is_removed = not @is_removed}>
        if @is_removed { "Put the time back" } else { "Remove the time" }
      </button>
    }
  </div>
}

// Whether a save was refused because someone else has changed the time. The form then has to start
// its TimeChangeFields over, so that they show that time and count as opened after it. Otherwise
// every later save would be refused too. What was typed in its other fields stays.
pub fn is_overtaken(error: CallError) -> Bool { error.code == "time_changed" }

// It's none if the time was left alone, which keeps even one that the screen hasn't yet shown.
pub fn change_to(job: ShownJob, opened_after: Int, typed: TypedTime) -> TimeChange? {
  if typed.agreed() == job.agreed { return none }
  TimeChange { opened_after, agreed: typed.agreed() }
}
