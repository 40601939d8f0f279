// What each job adds to the figures, for the claims in waste.stet. These read just the saved
// fields, and use none of Job's methods.
import ../share/lagos { Days }
import ../share/reason { Reason }
import ../share/verdict { Verdict }
import ./job { Failure, Job }

spec fn is_ticked(failure: Failure, reason: Reason) -> Bool {
  any cause in failure.causes { cause.reason == reason }
}

// ## Trips

pub spec fn wasted_in(job: Job, days: Days) -> Int {
  job.failures.count(failure => days.has(failure.at))
}

pub spec fn delivered_in(job: Job, days: Days) -> Int {
  if job.progress is :delivered(_, at, _) and days.has(at) { 1 } else { 0 }
}

pub spec fn wasted_for(job: Job, reason: Reason, days: Days) -> Int {
  job.failures.count(failure => days.has(failure.at) and is_ticked(failure, reason))
}

// ## Fixes, which count when they're found to work or fail

// That a fix for this reason got this verdict in these days.
pub data Finding { reason: Reason, verdict: Verdict, days: Days }

// No failed trip between those two has this reason.
spec fn stays_away(job: Job, reason: Reason, after: Int, before: Int) -> Bool {
  every index, failure in job.failures {
    not (after < index < before and is_ticked(failure, reason))
  }
}

// A fix for the trip at `index` fails when its reason first comes back, and works when the job is
// delivered without that.
pub spec fn is_found(job: Job, index: Int, sought: Finding) -> Bool {
  Finding { reason, verdict, days } = sought
  match verdict {
    :failed => any later, failure in job.failures {
      later > index
        and is_ticked(failure, reason)
        and stays_away(job, reason, index, later)
        and days.has(failure.at)
    }
    :worked => stays_away(job, reason, index, job.failures.size) and delivered_in(job, days) == 1
    :untested => false
  }
}

pub spec fn fixes_found_at(job: Job, index: Int, sought: Finding) -> Int {
  failure = job.failures.get(index) else return 0
  failure.causes.count(
    cause => cause.reason == sought.reason
      and cause.fix is not none
      and is_found(job, index, sought)
  )
}

pub spec fn fixes_found(job: Job, sought: Finding) -> Int {
  range_list(0, job.failures.size).sum(index => fixes_found_at(job, index, sought))
}
