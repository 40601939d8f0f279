// Exactly when each step between two trips is allowed, and all that it changes. The saved rules
// would hold if every step were refused, so the steps and their mutations claim these too.
import ../share/agreed_time { AgreedTime }
import ../share/reason { Reason }
import ./job { Cause, Entry, Failure, Job, Owner }
import ./job_rules

// ## When a step is allowed

// A trip has each reason at most once, so this names one cause.
pub spec fn cause_named(job: Job, trip: Int, reason: Reason) -> Cause? {
  (try job.failures.get(trip - 1)).causes.first_where(cause => cause.reason == reason)
}

pub spec fn can_work_on(job: Job, trip: Int, reason: Reason) -> Bool {
  job.progress is :at_base
    and not job.needs_decision()
    and cause_named(job, trip, reason) is some(cause)
    and cause.fix is none
}

pub spec fn can_clear(job: Job, trip: Int, reason: Reason, user_id: Str) -> Bool {
  can_work_on(job, trip, reason) and cause_named(job, trip, reason)?.owner?.id == user_id
}

pub spec fn can_try_again(job: Job) -> Bool {
  job.progress is :at_base
    and job.failures is [.., earlier, latest]
    and latest.decision is none
    and any one in earlier.causes {
      any other in latest.causes { one.reason == other.reason }
    }
}

// ## What it changes

pub spec fn has_new_owner(
  before: Job,
  after: Job,
  trip: Int,
  reason: Reason,
  owner: Owner,
) -> Bool {
  cause = cause_named(before, trip, reason) else return false
  replaced = cause.owner else return replaces_cause(before, after, trip, Cause { ..cause, owner })
  if replaced.id == owner.id { return after == before }
  cause_named(after, trip, reason) is some(now)
    and now.earlier_owners == cause.earlier_owners + [replaced]
    and replaces_cause(before, after, trip, Cause {
      ..cause,
      owner,
      earlier_owners: now.earlier_owners,
    })
}

pub spec fn has_new_fix(before: Job, after: Job, trip: Int, reason: Reason, fix: Entry) -> Bool {
  cause_named(before, trip, reason) is some(cause)
    and replaces_cause(before, after, trip, Cause { ..cause, fix })
}

pub spec fn has_new_decision(before: Job, after: Job, decision: Entry) -> Bool {
  before.failures.last() is some(latest)
    and after == Job { ..before, failures: after.failures }
    and after.failures
      == before.failures.with_item_at(before.failures.size - 1, Failure { ..latest, decision })
}

// All that differs is that `cause` has replaced the one with its reason on that trip.
spec fn replaces_cause(before: Job, after: Job, trip: Int, cause: Cause) -> Bool {
  before.failures.get(trip - 1) is some(was)
    and after.failures.get(trip - 1) is some(now)
    and was.causes.find_where(it => it.reason == cause.reason) is some(position)
    and after == Job { ..before, failures: after.failures }
    and after.failures == before.failures.with_item_at(trip - 1, now)
    and now == Failure { ..was, causes: now.causes }
    and now.causes == was.causes.with_item_at(position, cause)
}

// ## No saved job gets stuck

// A job that's held for a decision can be tried again, which ends the wait.
pub proof fn every_repeat_can_be_decided(job: Job, after: Job, decision: Entry, now: Moment) {
  require job_rules.goes_out_only_when_decided(job)
  claim can_try_again(job) == (job.stage(now) is :needs_decision)
  claim if has_new_decision(job, after, decision) { not after.needs_decision() }
}

// A job that's held by its causes has one that can be given out, and so cleared.
pub proof fn every_open_cause_can_be_worked_on(job: Job, now: Moment) {
  require job_rules.has_each_reason_once(job)
  claim if job.stage(now) is :needs_owner | :being_fixed {
    any index, failure in job.failures {
      any cause in failure.causes { can_work_on(job, index + 1, cause.reason) }
    }
  }
}

pub proof fn its_new_owner_can_clear_it(
  job: Job,
  after: Job,
  trip: Int,
  reason: Reason,
  owner: Owner,
) {
  require can_work_on(job, trip, reason), has_new_owner(job, after, trip, reason, owner)
  claim can_clear(after, trip, reason, owner.id)
}

// A job that's held by its time can go once that's removed, and one that's waiting can go at its
// start. No valid time makes a job missed as it's set.
pub proof fn no_time_holds_a_job_for_good(job: Job, now: Moment) {
  claim if job.stage(now) is :waiting | :time_missed {
    Job { ..job, agreed: AgreedTime {} }.stage(now) is :ready
  }

  claim if job_rules.can_be_agreed(job.agreed, now) {
    job.stage(now) is not :time_missed
      and if job.stage(now) is :waiting {
        job.agreed.start is some(start) and job.stage(start) is :ready
      }
  }
}
