// Setting, changing and removing a job's agreed time, each of which is recorded.
import calls
import server/backend { Tx, User }
import ../share/agreed_time { AgreedTime }
import ./access
import ./intervention { Intervention }
import ./job { Job }
import ./job_rules
import ./roles { Role }
import ./state { State, intervened_job }

// `opened_after` is how many interventions the job had when the form was opened. Comparing the
// times themselves would miss one that has been changed and changed back.
pub data TimeChange { opened_after: Int, agreed: AgreedTime }

export mutation save(user: User, edit db: State, edit tx: Tx, number: Int, change: TimeChange) {
  claim succeeds
    == (user.role >= Role.office.rank()
      and old db.saved_jobs().row(number) is some(saved)
      and job_rules.may_set_time(saved, tx.user_id, tx.role >= Role.dispatcher.rank())
      and is_acceptable(old db, tx, number, saved, change))
  claim if succeeds {
    intervened_job(old db, db, number) is some((before, after))
      and after == Job { ..before, agreed: change.agreed }
  }

  var job = access.job_to_retime(db, user, tx, number)
  apply(edit db, user, tx, number, edit job, change)
  db.put_job(number, job)
}

// Saving the time that the job has is no change, so it's accepted however old the form or the time.
pub spec fn is_acceptable(db: State, tx: Tx, number: Int, job: Job, change: TimeChange) -> Bool {
  change.agreed == job.agreed
    or (job_rules.can_be_agreed(change.agreed, tx.now)
      and every position, it in db.saved_interventions(number) {
        position < change.opened_after
          or it.author_id == tx.user_id
          or it.act is not :retiming(_, _)
      })
}

// The caller has to save `job`.
pub fn apply(edit db: State, user: User, tx: Tx, number: Int, edit job: Job, change: TimeChange) {
  if change.agreed == job.agreed { return }
  if is_overtaken(change, access.interventions_on(db, user, number), tx.user_id) {
    fail calls.invalid(
      "Someone else has changed the agreed time since you opened this form, so nothing was saved. It's now {job.agreed.in_words()}."
    ).with_code("time_changed")
  }

  check(change.agreed, tx.now)
  db.add_intervention(number, Intervention(tx, job, :retiming(job.agreed, change.agreed)))
  job.agreed = change.agreed
}

fn is_overtaken(change: TimeChange, history: [Intervention], user_id: Str) -> Bool {
  last_by_another =
    history.find_last_where(it => { it.act is :retiming(_, _) and it.author_id != user_id })

  last_by_another is some(position) and position >= change.opened_after
}

pub fn check(agreed: AgreedTime, now: Moment) {
  claim succeeds == job_rules.can_be_agreed(agreed, now)

  if agreed.refusal(now) is some(why) { fail calls.invalid(why) }
}
