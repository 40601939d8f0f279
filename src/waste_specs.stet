// What each job adds to the figures, for the claims in waste.stet. These read just the saved
// fields, and use none of Job's methods.
import ../share/lagos { Days }
import ../share/reason { Reason }
import ../share/timing { Timing }
import ../share/verdict { Verdict }
import ./job { Failure, Job }
import ./job_rules
import ./state { State }

spec fn is_ticked(failure: Failure, reason: Reason) -> Bool {
  any cause in failure.causes { cause.reason == reason }
}

// ## Trips

spec fn wasted_in(job: Job, days: Days) -> Int {
  job.failures.count(failure => days.has(failure.at))
}

spec fn delivered_in(job: Job, days: Days) -> Int {
  if job.progress is :delivered(_, at, _) and days.has(at) { 1 } else { 0 }
}

spec fn wasted_for(job: Job, reason: Reason, days: Days) -> Int {
  job.failures.count(failure => days.has(failure.at) and is_ticked(failure, reason))
}

spec fn wasted_with(job: Job, timing: Timing, days: Days) -> Int {
  job.failures.count(failure => days.has(failure.at) and failure.timing == timing)
}

spec fn delivered_with(job: Job, timing: Timing, days: Days) -> Int {
  :delivered(_, at, _) = job.progress else return 0
  if days.has(at) and job_rules.timing_of(job.agreed, at) == timing { 1 } else { 0 }
}

// ## Fixes, which count when they're found to work or fail

// That a fix for this reason got this verdict in these days.
pub data Finding { reason: Reason, verdict: Verdict, days: Days }

// No failed trip between those two has this reason.
spec fn stays_away(job: Job, reason: Reason, after: Int, before: Int) -> Bool {
  every index, failure in job.failures {
    not (after < index < before and is_ticked(failure, reason))
  }
}

// A fix for the trip at `index` fails when its reason first comes back, and works when the job is
// delivered without that.
pub spec fn is_found(job: Job, index: Int, sought: Finding) -> Bool {
  Finding { reason, verdict, days } = sought
  match verdict {
    :failed => any later, failure in job.failures {
      later > index
        and is_ticked(failure, reason)
        and stays_away(job, reason, index, later)
        and days.has(failure.at)
    }
    :worked => stays_away(job, reason, index, job.failures.size) and delivered_in(job, days) == 1
    :untested => false
  }
}

pub spec fn fixes_found_at(job: Job, index: Int, sought: Finding) -> Int {
  failure = job.failures.get(index) else return 0
  failure.causes.count(
    cause => cause.reason == sought.reason
      and cause.fix is not none
      and is_found(job, index, sought)
  )
}

pub spec fn fixes_found(job: Job, sought: Finding) -> Int {
  range_list(0, job.failures.size).sum(index => fixes_found_at(job, index, sought))
}

// ## Totals

pub type Figure =
  | wasted
  | delivered
  | wasted_for(Reason)
  | wasted_with(Timing)
  | delivered_with(Timing)
  | fixes(Reason, Verdict)

spec fn added_by(job: Job, figure: Figure, days: Days) -> Int {
  match figure {
    :wasted => wasted_in(job, days)
    :delivered => delivered_in(job, days)
    :wasted_for(reason) => wasted_for(job, reason, days)
    :wasted_with(timing) => wasted_with(job, timing, days)
    :delivered_with(timing) => delivered_with(job, timing, days)
    :fixes(reason, verdict) => fixes_found(job, Finding { reason, verdict, days })
  }
}

pub spec fn total(jobs: [Job], figure: Figure, days: Days) -> Int {
  jobs.sum(job => added_by(job, figure, days))
}

// ## The jobs that a report needn't read

pub spec fn every_job(db: State) -> [Job] { jobs_in(db.saved_jobs().contents()) }

spec fn jobs_in(rows: SpecMap<Int, Job>) -> [Job] { rows.entry_list().map(row => row.value) }

// `found` is some of `all`, and has every job that has been worked on since then.
spec fn has_recent(found: SpecMap<Int, Job>, all: SpecMap<Int, Job>, since: Moment) -> Bool {
  every number: Int {
    found.get(number) == all.get(number)
      or (found.get(number) is none
        and all.get(number) is some(job)
        and not job.is_worked_on_since(since))
  }
}

pub proof fn found_jobs_are_enough(db: State, found: Map<Int, Job>, since: Moment) {
  require has_recent(SpecMap.of(found), db.saved_jobs().contents(), since)
  claim every figure: Figure {
    every days: Days {
      days.start < since
        or total(found.values(), figure, days) == total(every_job(db), figure, days)
    }
  } by {
    idle_jobs_add_nothing(SpecMap.of(found), db.saved_jobs().contents(), figure, days, since)
  }
}

proof fn idle_jobs_add_nothing(
  found: SpecMap<Int, Job>,
  all: SpecMap<Int, Job>,
  figure: Figure,
  days: Days,
  since: Moment,
) {
  require has_recent(found, all, since)
  claim days.start < since
    or total(jobs_in(found), figure, days) == total(jobs_in(all), figure, days)
  decreases all.size()

  if all.keys().last() is some(number) and all.get(number) is some(job) {
    idle_job_adds_nothing(job, figure, days, since)
    idle_jobs_add_nothing(found.without(number), all.without(number), figure, days, since)
  }
}

proof fn idle_job_adds_nothing(job: Job, figure: Figure, days: Days, since: Moment) {
  claim days.start < since or job.is_worked_on_since(since) or added_by(job, figure, days) == 0
}
