// The fixes that have been made, each with what later trips have shown about it.
import ../share/lagos { Days }
import ../share/reason { Reason }
import ../share/verdict { Verdict }
import ./job { Entry, Job }
import ./job_view { SignedEntry, signed }
import ./state { State }
import ./waste_specs { Finding, fixes_found, fixes_found_at, is_found }

// `opened_at` is when the trip failed, and `tested_at` is when a later one gave the verdict.
pub data PastFix {
  number: Int,
  trip: Int,
  reason: Reason,
  opened_at: Moment,
  fix: Entry,
  verdict: Verdict,
  tested_at: Moment?,
}

// Whether it was found to have this verdict in these days.
pub fn PastFix.is_judged(self, verdict: Verdict, days: Days) -> Bool {
  @verdict == verdict and @tested_at is some(at) and days.has(at)
}

spec fn judged_count(fixes: [PastFix], sought: Finding) -> Int {
  fixes.count(it => it.reason == sought.reason and it.is_judged(sought.verdict, sought.days))
}

pub spec fn are_those_of(fixes: [PastFix], jobs: [Job]) -> Bool {
  every sought: Finding {
    judged_count(fixes, sought) == jobs.sum(job => fixes_found(job, sought))
  }
}

pub fn of_jobs(jobs: Map<Int, Job>) -> List<PastFix> {
  claim are_those_of(result, jobs.values())

  var fixes = List<PastFix>()
  for number, job in jobs { fixes.append(of_job(number, job)) }
  fixes
}

fn of_job(number: Int, job: Job) -> List<PastFix> {
  claim every sought: Finding { judged_count(result, sought) == fixes_found(job, sought) }

  var fixes = List<PastFix>()
  for index in 0..job.failures.size { fixes.append(of_failure(number, job, index)) }
  fixes
}

fn of_failure(number: Int, job: Job, index: Size) -> List<PastFix> {
  require index < job.failures.size
  claim every sought: Finding {
    judged_count(result, sought) == fixes_found_at(job, index, sought)
  }

  var fixes = List<PastFix>()
  failure = job.failures[index]
  for cause in failure.causes {
    fix = cause.fix else continue
    reason = cause.reason
    fixes.push(PastFix {
      number,
      trip: index + 1,
      reason,
      opened_at: failure.at,
      fix,
      verdict: job.verdict(index, reason),
      tested_at: tested_at(job, index, reason),
    })
  }

  fixes
}

fn tested_at(job: Job, index: Size, reason: Reason) -> Moment? {
  require index < job.failures.size
  claim every sought: Finding {
    if sought.reason == reason {
      is_found(job, index, sought)
        == (job.verdict(index, reason) == sought.verdict
          and result is some(at)
          and sought.days.has(at))
    }
  }

  if job.recurrence(index, reason) is some(failure) { return failure.at }
  if job.progress is :delivered(_, at, _) { at } else { none }
}

pub data ShownFix { number: Int, trip: Int, reason: Reason, fix: SignedEntry, verdict: Verdict }

pub fn PastFix.shown(self, db: State) -> ShownFix {
  ShownFix {
    number: @number,
    trip: @trip,
    reason: @reason,
    fix: signed(db, @fix),
    verdict: @verdict,
  }
}
