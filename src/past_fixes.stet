// The fixes that have been made, each with what later trips have shown about it.
import ../share/reason { Reason }
import ../share/verdict { Verdict }
import ./job { Entry, Job }
import ./job_view { SignedEntry, signed }
import ./state { State }

// `opened_at` is when the trip failed, and `tested_at` is when a later one gave the verdict.
pub data PastFix {
  number: Int,
  trip: Int,
  reason: Reason,
  opened_at: Moment,
  fix: Entry,
  verdict: Verdict,
  tested_at: Moment?,
}

pub fn of_jobs(jobs: Map<Int, Job>) -> List<PastFix> {
  var fixes = List<PastFix>()
  for number, job in jobs { fixes.append(of_job(number, job)) }
  fixes
}

fn of_job(number: Int, job: Job) -> List<PastFix> {
  var fixes = List<PastFix>()
  for index, failure in job.failures {
    for cause in failure.causes {
      fix = cause.fix else continue
      reason = cause.reason
      fixes.push(PastFix {
        number,
        trip: index + 1,
        reason,
        opened_at: failure.at,
        fix,
        verdict: job.verdict(index, reason),
        tested_at: tested_at(job, index, reason),
      })
    }
  }

  fixes
}

fn tested_at(job: Job, index: Size, reason: Reason) -> Moment? {
  if job.recurrence(index, reason) is some(failure) { return failure.at }
  if job.progress is :delivered(_, at, _) { at } else { none }
}

pub data ShownFix { number: Int, trip: Int, reason: Reason, fix: SignedEntry, verdict: Verdict }

pub fn PastFix.shown(self, db: State) -> ShownFix {
  ShownFix {
    number: @number,
    trip: @trip,
    reason: @reason,
    fix: signed(db, @fix),
    verdict: @verdict,
  }
}
