// The recalls, handovers, corrections and changes of time that a job's screen shows among its
// trips.
import server/backend { User }
import ../share/agreed_time { AgreedTime }
import ../share/detail { ChangedDetail }
import ./access
import ./account { name_of }
import ./intervention { Intervention }
import ./job { Job }
import ./state { State }

pub type ShownAct =
  | recall(rider: Text, sent_at: Moment)
  | correction(List<ChangedDetail>)
  | retiming(was: AgreedTime, now: AgreedTime)
  | handover(rider: Text, sent_at: Moment, new_rider: Text)

// It stands after the job's first `trips_before` trips, of which the last may be under way.
pub data ShownIntervention {
  key position: Int,
  trips_before: Int,
  author: Text,
  at: Moment,
  act: ShownAct,
}

// The oldest is first.
export query of_job(user: User, db: State, number: Int) -> List<ShownIntervention> {
  saved = access.interventions_on(db, user, number)
  before_ride = count_before_ride(access.job(db, user, number), saved)
  List.filled_by(saved.size, position => {
    it = saved[position]
    ShownIntervention {
      position,
      trips_before: if position < before_ride {
        it.failures_before
      } else {
        it.failures_before + 1
      },
      author: name_of(db, it.author_id),
      at: it.at,
      act: match it.act {
        :recall(ride) => :recall(name_of(db, ride.rider_id), ride.sent_at)
        :correction(old_details, new_details, _) =>
          :correction(detail.changes(old_details, new_details))
        :retiming(old_time, new_time) => :retiming(old_time, new_time)
        :handover(ride, new_rider_id) =>
          :handover(name_of(db, ride.rider_id), ride.sent_at, name_of(db, new_rider_id))
      },
    }
  })
}

// A trip that has ended is shown at its end, but one that's under way is shown where its present
// rider was sent. This is how many of the interventions came before that, or all of them if the job
// isn't out.
fn count_before_ride(job: Job, saved: [Intervention]) -> Int {
  if job.progress is not :riding(_) { return saved.size }
  last_before = saved.find_last_where(it => {
    it.failures_before < job.failures.size or it.act is not :correction(_, _, true)
  })

  last_before.map(position => position + 1) else 0
}
