// What a rider sees and does.
import calls { Seen }
import server/backend { Now, Tx, User }
import ../share/agreed_time { AgreedTime }
import ../share/delivery { Delivery }
import ../share/lagos
import ../share/note { Remark }
import ../share/reason { Reason }
import ./access { OwnTrip, job_with }
import ./job { Job }
import ./job_view { SignedEntry, signed }
import ./state { State, changed_job }
import ./trips

// A report names its trip, so that one from an old screen isn't taken for the job's next trip.
pub data TripId { number: Int, trip: Int, sent_at: Moment? }

// What went wrong on an earlier trip, and the latest thing that was done about it.
pub data Briefing { reason: Reason, fix: SignedEntry }

// `instruction` is what a dispatcher wrote when they last chose to try the job again.
pub data CarriedJob {
  key number: Int,
  trip_id: TripId,
  delivery: Delivery,
  agreed: AgreedTime,
  briefings: List<Briefing>,
  instruction: SignedEntry?,
}

// `today` has the newest trip first.
pub data Day { jobs: List<CarriedJob>, today: List<OwnTrip> }

export query my_day(user: User, db: State, now: Now) -> Day {
  claim if succeeds {
    every number: Int {
      result.jobs.any(it => it.number == number) == (job_with(db, user, number) is not none)
    }
  }

  claim if succeeds {
    every it in result.jobs { access.is_delivery_of(db, it.number, it.delivery) }
  }

  claim if succeeds {
    every it in result.jobs { job_with(db, user, it.number)?.agreed == it.agreed }
  }

  finished = access.own_trips_in(db, user, lagos.last_days(1, now))
  Day {
    jobs: all_carried(db, user, access.carried_jobs(db, user)),
    today: finished.sorted_by(trip => trip.ended_at).reversed(),
  }
}

fn all_carried(db: State, user: User, jobs: Map<Int, Job>) -> List<CarriedJob> {
  claim if succeeds { result.map(it => it.number) == jobs.keys() }
  claim if succeeds {
    every it in result { access.is_delivery_of(db, it.number, it.delivery) }
  }

  claim if succeeds {
    every it in result { jobs.get(it.number)?.agreed == it.agreed }
  }

  jobs.map((number, job) => carried(db, user, number, job))
}

fn carried(db: State, user: User, number: Int, job: Job) -> CarriedJob {
  claim if succeeds {
    result.number == number
      and result.agreed == job.agreed
      and access.is_delivery_of(db, number, result.delivery)
  }

  CarriedJob {
    number,
    trip_id: trip_id(number, job),
    delivery: access.delivery_of(db, user, number),
    agreed: job.agreed,
    briefings: Reason.all.filter_map(reason => {
      job.last_fix_before(job.failures.size, reason)
        .map(fix => Briefing { reason, fix: signed(db, fix) })
    }),
    instruction: job.failures
      .filter_map(failure => failure.decision)
      .last()
      .map(it => signed(db, it)),
  }
}

export mutation deliver(
  user: User,
  edit db: State,
  edit tx: Tx,
  seen: Seen<TripId>,
  remark: Remark,
) {
  claim if user.id == tx.user_id { succeeds == is_on_trip(old db, user, seen.value) }
  claim if succeeds {
    changed_job(old db, db, seen.value.number) is some((_, after))
      and after.progress is :delivered(_, _, saved)
      and saved == remark
  }

  var job = job_on_trip(db, user, seen)
  trips.deliver(edit job, tx.user_id, tx.now, remark)
  db.put_job(seen.value.number, job)
}

export mutation report_failure(
  user: User,
  edit db: State,
  edit tx: Tx,
  seen: Seen<TripId>,
  reasons: List<Reason>,
  remark: Remark,
) {
  spec is_explained =
    not reasons.is_empty() and not (reasons.has(:something_else) and remark.is_blank())
  claim if user.id == tx.user_id {
    succeeds == (is_on_trip(old db, user, seen.value) and is_explained)
  }

  claim if succeeds {
    changed_job(old db, db, seen.value.number) is some((before, after))
      and after.failures.get(before.failures.size) is some(failure)
      and every reason: Reason { failure.has(reason) == reasons.has(reason) }
  }

  var job = job_on_trip(db, user, seen)
  trips.report_failure(edit job, tx.user_id, tx.now, reasons, remark)
  db.put_job(seen.value.number, job)
}

spec fn is_on_trip(db: State, user: User, id: TripId) -> Bool {
  job_with(db, user, id.number) is some(job)
    and id.trip == job.failures.size + 1
    and job.progress is :riding(ride)
    and id.sent_at == ride.sent_at
}

fn job_on_trip(db: State, user: User, seen: Seen<TripId>) -> Job {
  number = seen.value.number
  job = access.carried_job(db, user, number)
  seen.check_unchanged(
    trip_id(number, job),
    message: "That trip has already been reported, recalled or handed over.",
  )
  job
}

fn trip_id(number: Int, job: Job) -> TripId {
  TripId { number, trip: job.failures.size + 1, sent_at: job.sent_at() }
}

// A report can't end any ride but the one that its rider's screen showed.
pub proof fn a_trip_id_names_one_ride(number: Int, shown: Job, saved: Job) {
  claim if shown.progress is :riding(was)
      and saved.progress is :riding(now)
      and was.rider_id == now.rider_id {
    trip_id(number, shown) != trip_id(number, saved) or was == now
  }
}
