// What happens between a failed trip and the next: deciding on a repeat, giving each cause an
// owner, and clearing it. A cause is named by its trip, which counts from 1, and its reason.
import calls
import ../share/reason { Reason }
import ./job { Cause, Entry, Job, Owner }
import ./step_specs {
  can_clear, can_try_again, can_work_on, has_new_decision, has_new_fix, has_new_owner,
}
import ./trips

// Choosing the owner that it already has changes nothing.
pub fn choose_owner(edit job: Job, trip: Int, reason: Reason, owner: Owner) {
  claim succeeds == can_work_on(old job, trip, reason)
  claim if fails { job == old job } else { has_new_owner(old job, job, trip, reason, owner) }

  (index, position) = find_open(job, trip, reason)
  edit cause = job.failures[index].causes[position]
  if cause.owner?.id == owner.id { return }
  if replace(edit cause.owner, owner) is some(replaced) { cause.earlier_owners.push(replaced) }
}

pub fn clear(edit job: Job, trip: Int, reason: Reason, fix: Entry) {
  claim succeeds == can_clear(old job, trip, reason, fix.author_id)
  claim if fails { job == old job } else { has_new_fix(old job, job, trip, reason, fix) }

  (index, position) = find_open(job, trip, reason)
  if job.failures[index].causes[position].owner?.id != fix.author_id {
    fail calls.forbidden("This cause isn't yours, and only its owner can clear it.")
  }

  job.failures[index].causes[position].fix = fix
}

// Lets a job go on after a repeated reason. Its causes stay open.
pub fn try_again(edit job: Job, decision: Entry) {
  claim succeeds == can_try_again(old job)
  claim if fails { job == old job } else { has_new_decision(old job, job, decision) }

  trips.check_at_base(job)
  index = job.failures.size - 1
  if not job.is_repeat(index) or job.failures[index].decision is not none {
    fail calls.invalid("This job isn't waiting for a decision any more.")
  }

  job.failures[index].decision = decision
}

pub fn open_cause(job: Job, trip: Int, reason: Reason) -> Cause {
  (index, position) = find_open(job, trip, reason)
  job.failures[index].causes[position]
}

// Returns where the cause is among the job's failures and their causes, if it can be worked on.
fn find_open(job: Job, trip: Int, reason: Reason) -> (Size, Size) {
  if trip < 1 or trip > job.failures.size { fail no_such_cause() }
  causes = job.failures[trip - 1].causes
  position = causes.find_where(cause => cause.reason == reason) else fail no_such_cause()
  if causes[position].fix is not none { fail calls.invalid("This cause has already been cleared.") }
  trips.check_at_base(job)
  trips.check_decided(job)
  (trip - 1, position)
}

fn no_such_cause() -> calls.CallError { calls.not_found("This job has no such cause.") }
