// What a rider sees and does.
import calls { Seen }
import server/backend { Tx, User }
import ../share/note { Remark }
import ../share/reason { Reason }
import ./access
import ./job { Job }
import ./state { State }
import ./trips

// A report names its trip, so that one from an old screen isn't taken for the job's next trip.
pub data TripId { number: Int, trip: Int }

export mutation deliver(
  user: User,
  edit db: State,
  edit tx: Tx,
  seen: Seen<TripId>,
  remark: Remark,
) {
  var job = job_on_trip(db, user, seen)
  trips.deliver(edit job, tx.user_id, tx.now, remark)
  db.jobs.put(seen.value.number, job)
}

export mutation report_failure(
  user: User,
  edit db: State,
  edit tx: Tx,
  seen: Seen<TripId>,
  reasons: List<Reason>,
  remark: Remark,
) {
  var job = job_on_trip(db, user, seen)
  trips.report_failure(edit job, tx.user_id, tx.now, reasons, remark)
  db.jobs.put(seen.value.number, job)
}

fn job_on_trip(db: State, user: User, seen: Seen<TripId>) -> Job {
  number = seen.value.number
  job = access.carried_job(db, user, number)
  seen.check_unchanged(trip_id(number, job), message: "That trip has already been reported.")
  job
}

fn trip_id(number: Int, job: Job) -> TripId { TripId { number, trip: job.failures.size + 1 } }
