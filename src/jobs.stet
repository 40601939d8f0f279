// What the office reads about jobs.
import server/backend { User }
import ./access
import ./job_view { ShownJob }
import ./state { State }

export query one(user: User, db: State, number: Int) -> ShownJob {
  job_view.shown(db, user, number, access.job(db, user, number))
}
