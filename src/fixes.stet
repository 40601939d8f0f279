// What the owner of a cause sees and does.
import server/backend { Now, Tx, User }
import ../share/lagos
import ../share/note { Explanation }
import ../share/reason { Reason }
import ./access
import ./causes
import ./job { Entry, Job }
import ./job_view { ShownCause, ShownFailure, ShownJob }
import ./past_fixes { ShownFix }
import ./retiming { TimeChange }
import ./roles { Role }
import ./state { State, changed_job, intervened_job }
import ./step_specs { can_clear, has_new_fix }

const recent_days = 30
const recent_limit = 20

pub data OpenCause { job: ShownJob, failure: ShownFailure, cause: ShownCause }

// `open` has the longest wait first, and `recent` has the newest fix first.
pub data Desk { open: List<OpenCause>, recent: List<ShownFix> }

export query my_desk(user: User, db: State, now: Now) -> Desk {
  Desk { open: open_causes(db, user, now), recent: recent_fixes(db, user, now) }
}

export query my_open_count(user: User, db: State) -> Int {
  access.open_jobs(db, user).values().sum(job => job.open_causes_of(user.id))
}

fn open_causes(db: State, user: User, now: Moment) -> List<OpenCause> {
  var open = List<OpenCause>()
  for number, saved in access.open_jobs(db, user) {
    if saved.open_causes_of(user.id) == 0 { continue }
    job = job_view.shown(db, user, number, saved, now)
    for failure in job.failures {
      mine = failure.causes.filter(it => it.fix is none and it.standing.owner_id == user.id)
      open.append(mine.map(cause => OpenCause { job, failure, cause }))
    }
  }

  open.sorted_by(it => it.failure.at)
}

fn recent_fixes(db: State, user: User, now: Moment) -> List<ShownFix> {
  jobs = access.jobs_worked_on_since(db, user, lagos.last_days(recent_days, now).start)
  var mine = past_fixes.of_jobs(jobs).filter(it => it.fix.author_id == user.id)
  mine.sort_by(it => now - it.fix.at)
  mine.truncate(recent_limit)
  mine.map(it => it.shown(db))
}

// Records a fix, and any change of the agreed time with it. A cause belongs to one trip, so an old
// screen can't clear a later trip's.
export mutation clear(
  user: User,
  edit db: State,
  edit tx: Tx,
  number: Int,
  trip: Int,
  reason: Reason,
  text: Explanation,
  change: TimeChange? = none,
) {
  spec fix = Entry { author_id: (old tx).user_id, at: (old tx).now, text }
  claim succeeds
    == (user.role >= Role.office.rank()
      and old db.saved_jobs().row(number) is some(saved)
      and can_clear(saved, trip, reason, tx.user_id)
      and (change is not some(it) or retiming.is_acceptable(old db, tx, number, saved, it)))
  claim if succeeds and change is none {
    changed_job(old db, db, number) is some((before, after))
      and has_new_fix(before, after, trip, reason, fix)
  }

  claim if succeeds and change is some(it) {
    intervened_job(old db, db, number) is some((before, after))
      and has_new_fix(Job { ..before, agreed: it.agreed }, after, trip, reason, fix)
  }

  var job = access.job(db, user, number)
  causes.clear(edit job, trip, reason, Entry { author_id: tx.user_id, at: tx.now, text })
  if change is some(it) { retiming.apply(edit db, user, tx, number, edit job, it) }
  db.put_job(number, job)
}
