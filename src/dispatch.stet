// What a dispatcher does. Each export takes `Staff`, so the server refuses everyone else.
//
// A step is tried before `seen` is compared, since its own refusal says more than that something
// has changed. Nothing is saved unless both pass.
import calls { Seen }
import server/backend { Staff, Tx, User }
import server/private_rows { Private }
import ../share/agreed_time { AgreedTime }
import ../share/delivery { TypedDelivery }
import ../share/note { Explanation }
import ./access
import ./causes
import ./intervention { Intervention }
import ./job { Entry, Job, Owner, Ride }
import ./job_rules
import ./job_view { CauseStanding, Standing, cause_standing, standing_of }
import ./retiming
import ./state { State, changed_job, intervened_job }
import ./step_specs { can_try_again, can_work_on, cause_named, has_new_decision, has_new_owner }
import ./team
import ./trips

// Returns the new job's number.
// allow(mass-assignment): a dispatcher is meant to set all of a Delivery.
export mutation book(
  _: Staff,
  edit db: State,
  edit tx: Tx,
  delivery: TypedDelivery,
  agreed: AgreedTime = AgreedTime {},
) -> Int {
  claim succeeds == job_rules.can_be_agreed(agreed, tx.now)
  claim if succeeds {
    db.saved_jobs().row(result) == Job { booked_at: tx.now, agreed }
  }

  claim if succeeds { access.is_delivery_of(db, result, delivery.plain()) }
  claim if succeeds { (old db).saved_jobs().row(result) is none }
  claim if succeeds {
    db.saved_jobs().differs_only_at(old db.saved_jobs(), result)
      and db.deliveries.differs_only_at(old db.deliveries, result)
  }

  retiming.check(agreed, tx.now)
  job = Job { booked_at: tx.now, agreed }
  number = db.add_job(job)
  db.deliveries.insert(number, Private("{number}", delivery.plain()))
  if agreed.is_set() {
    db.add_intervention(number, Intervention(tx, job, :retiming(AgreedTime {}, agreed)))
  }

  number
}

export mutation send(
  staff: Staff,
  edit db: State,
  edit tx: Tx,
  seen: Seen<Standing>,
  rider_id: Text,
) {
  claim succeeds
    == (job_rules.is_rider(tx.members, rider_id)
      and job_as_seen(old db, seen.value, tx.now) is some(job)
      and job.stage(tx.now) is :ready)
  claim if succeeds {
    changed_job(old db, db, seen.value.number) is some((before, after))
      and after == Job { ..before, progress: :riding(Ride { rider_id, sent_at: tx.now }) }
  }

  team.check_can_ride(tx, rider_id)
  ride = Ride { rider_id, sent_at: tx.now }
  take_step(edit db, staff, seen, tx.now, job => trips.send(edit job, ride))
}

export mutation hand_over(
  staff: Staff,
  edit db: State,
  edit tx: Tx,
  seen: Seen<Standing>,
  rider_id: Text,
) {
  claim succeeds
    == (job_rules.is_rider(tx.members, rider_id)
      and job_as_seen(old db, seen.value, tx.now) is some(job)
      and job.progress is :riding(first)
      and first.rider_id != rider_id
      and job_rules.may_go_at(job.agreed, tx.now))
  claim if succeeds {
    intervened_job(old db, db, seen.value.number) is some((before, after))
      and after == Job { ..before, progress: :riding(Ride { rider_id, sent_at: tx.now }) }
  }

  // The parcel is never left on two riders' lists, or on nobody's.
  claim if succeeds {
    every user: User {
      (access.job_with(db, user, seen.value.number) is not none) == (user.id == rider_id)
    }
  }

  team.check_can_ride(tx, rider_id)
  ride = Ride { rider_id, sent_at: tx.now }
  record = take_step(
    edit db,
    staff,
    seen,
    tx.now,
    job => {
      ended = trips.hand_over(edit job, ride)
      Intervention(tx, job, :handover(ended, rider_id))
    },
    if_changed: "This job has been reported, recalled or handed over since your screen showed it.",
  )

  db.add_intervention(seen.value.number, record)
}

export mutation recall(staff: Staff, edit db: State, edit tx: Tx, seen: Seen<Standing>) {
  claim succeeds
    == (job_as_seen(old db, seen.value, tx.now) is some(job) and job.progress is :riding(_))
  claim if succeeds {
    intervened_job(old db, db, seen.value.number) is some((before, after))
      and after == Job { ..before, progress: :at_base }
  }

  record = take_step(edit db, staff, seen, tx.now, job => {
    ended = trips.recall(edit job)
    Intervention(tx, job, :recall(ended))
  })

  db.add_intervention(seen.value.number, record)
}

export mutation cancel(
  staff: Staff,
  edit db: State,
  edit tx: Tx,
  seen: Seen<Standing>,
  text: Explanation,
) {
  claim succeeds
    == (job_as_seen(old db, seen.value, tx.now) is some(job) and job.progress is :at_base)
  claim if succeeds {
    entry = Entry { author_id: tx.user_id, at: tx.now, text }
    changed_job(old db, db, seen.value.number) is some((before, after))
      and after == Job { ..before, progress: :canceled(entry) }
  }

  why = Entry { author_id: tx.user_id, at: tx.now, text }
  take_step(edit db, staff, seen, tx.now, job => trips.cancel(edit job, why))
}

// The decision to go on with a job that has failed twice in a row for the same reason.
export mutation try_again(
  staff: Staff,
  edit db: State,
  edit tx: Tx,
  seen: Seen<Standing>,
  text: Explanation,
) {
  claim succeeds == (job_as_seen(old db, seen.value, tx.now) is some(job) and can_try_again(job))
  claim if succeeds {
    changed_job(old db, db, seen.value.number) is some((before, after))
      and has_new_decision(before, after, Entry { author_id: tx.user_id, at: tx.now, text })
  }

  decision = Entry { author_id: tx.user_id, at: tx.now, text }
  take_step(edit db, staff, seen, tx.now, job => causes.try_again(edit job, decision))
}

export mutation choose_owner(
  staff: Staff,
  edit db: State,
  edit tx: Tx,
  seen: Seen<CauseStanding>,
  owner_id: Text,
) {
  spec asked = seen.value
  claim succeeds
    == (job_rules.is_in_office(tx.members, owner_id)
      and old db.saved_jobs().row(asked.number) is some(saved)
      and can_work_on(saved, asked.trip, asked.reason)
      and cause_named(saved, asked.trip, asked.reason)?.owner?.id == asked.owner_id)
  claim if succeeds {
    chosen = Owner { id: owner_id, chosen_by: tx.user_id, at: tx.now }
    changed_job(old db, db, asked.number) is some((before, after))
      and has_new_owner(before, after, asked.trip, asked.reason, chosen)
  }

  team.check_can_own(tx, owner_id)
  CauseStanding { number, trip, reason, .. } = seen.value
  var job = access.job_to_dispatch(db, staff, number)
  seen.check_unchanged(cause_standing(number, trip, causes.open_cause(job, trip, reason)))
  owner = Owner { id: owner_id, chosen_by: tx.user_id, at: tx.now }
  causes.choose_owner(edit job, trip, reason, owner)
  db.put_job(number, job)
}

// The saved job, if it still stands as the dispatcher's screen showed it.
spec fn job_as_seen(db: State, seen: Standing, now: Moment) -> Job? {
  job = try db.saved_jobs().row(seen.number)
  if (seen.trip, seen.stage, seen.rider_id, seen.sent_at)
      == (job.failures.size + 1, job.stage(now), job.rider_id(), job.sent_at()) {
    job
  } else {
    none
  }
}

// Returns what `step` returned.
fn take_step<T>(
  edit db: State,
  staff: Staff,
  seen: Seen<Standing>,
  now: Moment,
  step: fn(edit Job) -> T fails calls.CallError,
  if_changed: Str? = none,
) -> T {
  number = seen.value.number
  var job = access.job_to_dispatch(db, staff, number)
  standing = standing_of(number, job, now)
  outcome = step(edit job)
  seen.check_unchanged(standing, message: if_changed)
  db.put_job(number, job)
  outcome
}
