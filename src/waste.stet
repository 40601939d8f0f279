// Counts the wasted trips by cause, and the fixes that didn't work.
import fields
import time
import server/backend { Now, User }
import ../share/lagos
import ../share/period { Period }
import ../share/reason { Reason }
import ./access
import ./job { Job, Trip }
import ./past_fixes { PastFix, ShownFix }
import ./state { State }

const failed_fix_limit = 30

pub data CauseCount { reason: Reason, wasted: Int, fixes_worked: Int, fixes_failed: Int }

pub CauseCount is fields.Fields

pub data DayCount { key date: time.Date, delivered: Int, wasted: Int }

pub data Report {
  days: List<DayCount>,
  causes: List<CauseCount>,  // Those with nothing to count are left out.
  median_fix_time: time.Milliseconds?,
  failed_fixes: List<ShownFix>,  // The latest to fail comes first.
}

// A fix counts toward the period in which it was found to work or fail, which may not be the one in
// which it was made. Otherwise today's figures would hide yesterday's fix that failed today.
export query report(user: User, db: State, now: Now, period: Period) -> Report {
  since = lagos.last_days(period.day_count, now).start
  report_on(db, access.jobs_worked_on_since(db, user, since), now, period)
}

pub fn report_on(db: State, jobs: Map<Int, Job>, now: Moment, period: Period) -> Report {
  days = lagos.last_days(period.day_count, now)
  trips = jobs.values().flat_map(job => job.trips()).filter(trip => days.has(trip.ended_at))
  fixes = past_fixes.of_jobs(jobs)
  tested = fixes.filter(it => it.tested_at is some(at) and days.has(at))
  Report {
    days: lagos.date(days.start).through(lagos.date(now)).map(date => count_day(date, trips)),
    causes: Reason.all
      .map(reason => count_cause(reason, trips, tested))
      .filter(it => it.wasted + it.fixes_worked + it.fixes_failed > 0),
    median_fix_time: median(
      fixes.filter(it => days.has(it.fix.at)).map(it => it.fix.at - it.opened_at)
    ),
    failed_fixes: latest_to_fail(tested).map(it => it.shown(db)),
  }
}

fn count_day(date: time.Date, trips: [Trip]) -> DayCount {
  outcomes = trips.filter(trip => lagos.date(trip.ended_at) == date).map(trip => trip.outcome)
  delivered = outcomes.count(outcome => outcome is :delivered)
  DayCount { date, delivered, wasted: outcomes.size - delivered }
}

fn count_cause(reason: Reason, trips: [Trip], tested: [PastFix]) -> CauseCount {
  CauseCount {
    reason,
    wasted: trips.count(trip => trip.outcome is :failed(reasons) and reasons.has(reason)),
    fixes_worked: tested.count(it => it.reason == reason and it.verdict is :worked),
    fixes_failed: tested.count(it => it.reason == reason and it.verdict is :failed),
  }
}

fn latest_to_fail(tested: [PastFix]) -> List<PastFix> {
  var failed = tested.filter(it => it.verdict is :failed)
  failed.sort_by(it => it.tested_at else panic("a fix that has failed was tested"))
  failed.reverse()
  failed.truncate(failed_fix_limit)
  failed
}

fn median(durations: [Duration]) -> Duration? {
  if durations.is_empty() { return none }
  sorted = durations.sorted()
  (sorted[(sorted.size - 1) / 2] + sorted[sorted.size / 2]) / 2
}

expect median([9h, 1h, 2h]) == 2h and median([9h, 1h, 2h, 4h]) == 3h and median([]) is none
