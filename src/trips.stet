// Sending a job out or handing it over, and the ways that a trip or a job can end. Each step says
// why if it's refused.
import calls
import ../share/note { Remark }
import ../share/reason { Reason }
import ./job { Cause, Entry, Failure, Job, Ride }
import ./job_rules

pub fn send(edit job: Job, ride: Ride) {
  // The saved data's rules would all hold if no job ever went out, so this says exactly when one
  // can.
  claim succeeds
    == (old job.progress is :at_base
      and not old job.needs_decision()
      and not old job.has_open_cause()
      and job_rules.may_go_at(old job.agreed, ride.sent_at))
  claim if succeeds { job == Job { ..old job, progress: :riding(ride) } }

  check_at_base(job)
  check_decided(job)
  if job.has_open_cause() {
    fail calls.invalid("This job can't go out until all of its causes are cleared.")
  }

  check_in_time(job, ride.sent_at)
  job.progress = :riding(ride)
}

// The new rider counts as sent, so the job's agreed time has to allow a sending. Returns the ride
// that it ends.
pub fn hand_over(edit job: Job, ride: Ride) -> Ride {
  claim succeeds
    == (old job.progress is :riding(first)
      and first.rider_id != ride.rider_id
      and job_rules.may_go_at(old job.agreed, ride.sent_at))
  claim if succeeds { job == Job { ..old job, progress: :riding(ride) } }
  claim if succeeds { old job.progress == :riding(result) }

  :riding(first) = copy job.progress else fail calls.invalid(
    "This job isn't on the road any more. It has been reported or recalled."
  )

  if first.rider_id == ride.rider_id { fail calls.invalid("That rider already has this job.") }
  if job.agreed.has_ended(ride.sent_at) {
    fail calls.invalid(
      "This job's agreed time was {job.agreed.in_words()}, so no other rider can be sent. Recall it, and give it a new time first."
    )
  }

  check_in_time(job, ride.sent_at)
  job.progress = :riding(ride)
  first
}

// Returns the ride that it ends.
pub fn recall(edit job: Job) -> Ride {
  claim succeeds == (old job.progress is :riding(_))
  claim if succeeds { job == Job { ..old job, progress: :at_base } }
  claim if succeeds { old job.progress == :riding(result) }

  :riding(ride) = copy job.progress else fail calls.invalid("This job isn't on the road any more.")
  job.progress = :at_base
  ride
}

pub fn deliver(edit job: Job, rider_id: Str, now: Moment, remark: Remark) {
  claim succeeds == (old job.progress is :riding(ride) and ride.rider_id == rider_id)
  claim if succeeds and old job.progress is :riding(ride) {
    job == Job { ..old job, progress: :delivered(ride, now, remark) }
  }

  ride = ride_of(job, rider_id)
  job.progress = :delivered(ride, now, remark)
}

// Opens one cause for each reason, however often it's listed.
pub fn report_failure(
  edit job: Job,
  rider_id: Str,
  now: Moment,
  reasons: [Reason],
  remark: Remark,
) {
  claim succeeds
    == (old job.progress is :riding(ride)
      and ride.rider_id == rider_id
      and not reasons.is_empty()
      and not (reasons.has(:something_else) and remark.is_blank()))

  // No ticked reason is lost or doubled, and none is made up.
  claim if succeeds {
    job.failures.size == old job.failures.size + 1
      and job.failures.last() is some(latest)
      and latest.causes.all_distinct(cause => cause.reason)
      and every reason: Reason {
        reasons.has(reason) == any cause in latest.causes { cause == Cause { reason } }
      }
  }

  ride = ride_of(job, rider_id)
  causes = Reason.all.filter(reason => reasons.has(reason)).map(reason => Cause { reason })
  if causes.is_empty() {
    fail calls.invalid("Tick at least one reason.", field: "reasons")
  }

  if reasons.has(:something_else) and remark.is_blank() {
    fail calls.invalid("Say what else went wrong.", field: "remark")
  }

  job.failures.push(Failure { ride, at: now, remark, causes, timing: job.agreed.timing(now) })
  job.progress = :at_base
}

pub fn cancel(edit job: Job, why: Entry) {
  claim succeeds == (old job.progress is :at_base)
  claim if succeeds { job == Job { ..old job, progress: :canceled(why) } }

  if job.progress is :riding(_) {
    fail calls.invalid("A rider has this job. Recall it before you cancel it.")
  }

  check_at_base(job)
  job.progress = :canceled(why)
}

pub fn check_at_base(job: Job) {
  match job.progress {
    :at_base => {}
    :riding(_) => fail calls.invalid("This job is already with a rider.")
    :delivered(_, _, _) => fail calls.invalid("This job has been delivered.")
    :canceled(_) => fail calls.invalid("This job has been canceled.")
  }
}

pub fn check_decided(job: Job) {
  if job.needs_decision() {
    fail calls.invalid(
      "This job failed twice for the same reason, so a dispatcher has to decide first."
    )
  }
}

fn check_in_time(job: Job, now: Moment) {
  if job.agreed.has_ended(now) {
    fail calls.invalid(
      "This job's agreed time was {job.agreed.in_words()}. Give it a new time, or remove that one, before you send it."
    )
  }

  if job.agreed.is_too_soon_to_send(now) {
    fail calls.invalid(
      "This job's agreed time is {job.agreed.in_words()}. It can't go out until two hours before that starts."
    )
  }
}

fn ride_of(job: Job, rider_id: Str) -> Ride {
  if job.progress is :riding(ride) and ride.rider_id == rider_id { return ride }
  fail calls.forbidden("This job isn't with you.")
}
