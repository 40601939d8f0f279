// The office's view of every job that isn't finished.
import server/backend { Now, User }
import ../share/lagos
import ./access
import ./job_view { ShownJob }
import ./state { State }

pub data Board { jobs: List<ShownJob>, delivered_today: Int, wasted_today: Int }

export query current(user: User, db: State, now: Now) -> Board {
  midnight = lagos.start_of_last(1, now)
  todays_jobs = access.jobs_worked_on_since(db, user, midnight).values()
  Board {
    jobs: access.open_jobs(db, user).map((number, job) => job_view.shown(db, user, number, job)),
    delivered_today: todays_jobs.count(job => job.stage() is :delivered),
    wasted_today: todays_jobs.sum(job => job.failures.count(failure => failure.at >= midnight)),
  }
}
