// The interventions that a job's screen shows among its trips.
import server/backend { User }
import ./access
import ./account { name_of }
import ./state { State }

pub type ShownAct = recall(rider: Text, sent_at: Moment)

// It stands after the job's first `trips_before` trips.
pub data ShownIntervention {
  key position: Int,
  trips_before: Int,
  author: Text,
  at: Moment,
  act: ShownAct,
}

// The oldest is first.
export query of_job(user: User, db: State, number: Int) -> List<ShownIntervention> {
  saved = access.interventions_on(db, user, number)
  List.filled_by(saved.size, position => {
    it = saved[position]
    ShownIntervention {
      position,
      trips_before: it.failures_before,
      author: name_of(db, it.author_id),
      at: it.at,
      act: match it.act {
        :recall(ride) => :recall(name_of(db, ride.rider_id), ride.sent_at)
      },
    }
  })
}
