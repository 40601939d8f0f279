// The office's view of every job that isn't finished.
import server/backend { Now, User }
import ../share/lagos
import ./access
import ./job_view { ShownJob }
import ./state { State }

pub data Board { jobs: List<ShownJob>, delivered_today: Int, wasted_today: Int }

export query current(user: User, db: State, now: Now) -> Board {
  today = lagos.last_days(1, now)
  todays_jobs = access.jobs_worked_on_since(db, user, today.start).values()
  Board {
    jobs: access.open_jobs(db, user).map((number, job) => job_view.shown(db, user, number, job)),
    delivered_today: todays_jobs.count(
      job => job.progress is :delivered(_, at, _) and today.has(at)
    ),
    wasted_today: todays_jobs.sum(job => job.failures.count(failure => today.has(failure.at))),
  }
}
