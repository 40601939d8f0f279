// The office's view of every job that isn't finished.
import server/backend { Now, User }
import ../share/lagos
import ./access
import ./job_view { ShownJob }
import ./state { State }
import ./waste
import ./waste_specs { every_job, found_jobs_are_enough, total }

pub data Board { jobs: List<ShownJob>, delivered_today: Int, wasted_today: Int }

export query current(user: User, db: State, now: Now) -> Board {
  claim if succeeds {
    day = lagos.whole_day(lagos.date(now))
    result.delivered_today == total(every_job(db), :delivered, day)
      and result.wasted_today == total(every_job(db), :wasted, day)
  }

  date = lagos.date(now)
  midnight = lagos.whole_day(date).start
  todays_jobs = access.jobs_worked_on_since(db, user, midnight)
  proof found_jobs_are_enough(db, todays_jobs, midnight)
  today = waste.count_day(todays_jobs.values(), date)
  Board {
    jobs: access.open_jobs(db, user)
      .map((number, job) => job_view.shown(db, user, number, job, now)),
    delivered_today: today.delivered,
    wasted_today: today.wasted,
  }
}
