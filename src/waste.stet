// Counts the wasted trips by cause, the fixes that didn't work, and the agreed times that were
// kept.
import fields
import time
import server/backend { Now, User }
import ../share/lagos { Days }
import ../share/period { Period }
import ../share/reason { Reason }
import ../share/timing { Timing }
import ./access
import ./job { Job }
import ./past_fixes { PastFix, ShownFix }
import ./roles { Role }
import ./state { State }
import ./waste_specs { every_job, found_jobs_are_enough, total }

const failed_fix_limit = 30

pub data CauseCount { reason: Reason, wasted: Int, fixes_worked: Int, fixes_failed: Int }

pub CauseCount is fields.Fields

pub data DayCount { key date: time.Date, delivered: Int, wasted: Int }

pub data TimingCount { timing: Timing, delivered: Int, wasted: Int }

pub TimingCount is fields.Fields

pub data Report {
  days: List<DayCount>,
  causes: List<CauseCount>,  // Those with nothing to count are left out.
  timings: List<TimingCount>,
  median_fix_time: time.Milliseconds?,
  failed_fixes: List<ShownFix>,  // The latest to fail comes first.
}

// A fix counts toward the period in which it was found to work or fail, which may not be the one in
// which it was made. Otherwise today's figures would hide yesterday's fix that failed today.
export query report(user: User, db: State, now: Now, period: Period) -> Report {
  claim succeeds == (user.role >= Role.office.rank())
  claim if succeeds and lagos.is_in_calendar(now) {
    has_counts_of(result, every_job(db), now, period)
  }

  since = lagos.last_days(period.day_count, now).start
  found = access.jobs_worked_on_since(db, user, since)
  proof found_jobs_are_enough(db, found, since)
  report_on(db, found, now, period)
}

pub fn report_on(db: State, found: Map<Int, Job>, now: Moment, period: Period) -> Report {
  claim if lagos.is_in_calendar(now) { has_counts_of(result, found.values(), now, period) }

  (days, jobs) = (lagos.last_days(period.day_count, now), found.values())
  fixes = past_fixes.of_jobs(found)
  Report {
    days: count_days(jobs, now, period),
    causes: count_causes(jobs, fixes, days),
    timings: count_timings(jobs, days),
    median_fix_time: median(
      fixes.filter(it => days.has(it.fix.at)).map(it => it.fix.at - it.opened_at)
    ),
    failed_fixes: latest_to_fail(fixes, days).map(it => it.shown(db)),
  }
}

// The report has each day of the period, each reason with something to count and each timing, once,
// with the counts that these jobs give.
spec fn has_counts_of(report: Report, jobs: [Job], now: Moment, period: Period) -> Bool {
  is_each_day_of(report.days, now, period)
    and every it in report.days { is_day_count(it, jobs) }
    and are_cause_counts(report.causes, jobs, lagos.last_days(period.day_count, now))
    and are_timing_counts(report.timings, jobs, lagos.last_days(period.day_count, now))
}

fn count_days(jobs: [Job], now: Moment, period: Period) -> List<DayCount> {
  claim every it in result { is_day_count(it, jobs) }
  claim if lagos.is_in_calendar(now) { is_each_day_of(result, now, period) }

  first = lagos.date(lagos.last_days(period.day_count, now).start)
  first.through(lagos.date(now)).map(date => count_day(jobs, date))
}

spec fn is_each_day_of(counts: [DayCount], now: Moment, period: Period) -> Bool {
  counts.size == period.day_count and every index, it in counts {
    it.date.day_number() == lagos.day_number(now) - (counts.size - 1 - index)
  }
}

spec fn is_day_count(count: DayCount, jobs: [Job]) -> Bool {
  day = lagos.whole_day(count.date)
  count.wasted == total(jobs, :wasted, day) and count.delivered == total(jobs, :delivered, day)
}

pub fn count_day(jobs: [Job], date: time.Date) -> DayCount {
  claim result.date == date and is_day_count(result, jobs)

  day = lagos.whole_day(date)
  DayCount {
    date,
    delivered: jobs.count(job => job.progress is :delivered(_, at, _) and day.has(at)),
    wasted: jobs.sum(job => job.failures.count(failure => day.has(failure.at))),
  }
}

spec fn are_cause_counts(counts: [CauseCount], jobs: [Job], days: Days) -> Bool {
  counts.all_distinct(it => it.reason)
    and every it in counts { is_cause_count(it, jobs, days) }
    and every reason: Reason {
      nothing = CauseCount { reason, wasted: 0, fixes_worked: 0, fixes_failed: 0 }
      counts.any(it => it.reason == reason) != is_cause_count(nothing, jobs, days)
    }
}

spec fn is_cause_count(count: CauseCount, jobs: [Job], days: Days) -> Bool {
  CauseCount { reason, wasted, fixes_worked, fixes_failed } = count
  wasted == total(jobs, :wasted_for(reason), days)
    and fixes_worked == total(jobs, :fixes(reason, :worked), days)
    and fixes_failed == total(jobs, :fixes(reason, :failed), days)
}

fn count_causes(jobs: [Job], fixes: [PastFix], days: Days) -> List<CauseCount> {
  claim if past_fixes.are_those_of(fixes, jobs) { are_cause_counts(result, jobs, days) }

  Reason.all
    .map(reason => count_cause(jobs, fixes, days, reason))
    .filter(it => it.wasted + it.fixes_worked + it.fixes_failed > 0)
}

fn count_cause(jobs: [Job], fixes: [PastFix], days: Days, reason: Reason) -> CauseCount {
  claim result.reason == reason
    and min(result.wasted, min(result.fixes_worked, result.fixes_failed)) >= 0
  claim if past_fixes.are_those_of(fixes, jobs) { is_cause_count(result, jobs, days) }

  CauseCount {
    reason,
    wasted: jobs.sum(job => job.failures.count(it => days.has(it.at) and it.has(reason))),
    fixes_worked: fixes.count(it => it.reason == reason and it.is_judged(:worked, days)),
    fixes_failed: fixes.count(it => it.reason == reason and it.is_judged(:failed, days)),
  }
}

spec fn are_timing_counts(counts: [TimingCount], jobs: [Job], days: Days) -> Bool {
  counts.map(it => it.timing) == Timing.all
    and every it in counts { is_timing_count(it, jobs, days) }
}

spec fn is_timing_count(count: TimingCount, jobs: [Job], days: Days) -> Bool {
  count.delivered == total(jobs, :delivered_with(count.timing), days)
    and count.wasted == total(jobs, :wasted_with(count.timing), days)
}

fn count_timings(jobs: [Job], days: Days) -> List<TimingCount> {
  claim are_timing_counts(result, jobs, days)

  Timing.all.map(timing => count_timing(jobs, days, timing))
}

fn count_timing(jobs: [Job], days: Days, timing: Timing) -> TimingCount {
  claim result.timing == timing and is_timing_count(result, jobs, days)

  TimingCount {
    timing,
    delivered: jobs.count(job => {
      job.progress is :delivered(_, at, _) and days.has(at) and job.delivery_timing() == timing
    }),
    wasted: jobs.sum(job => job.failures.count(it => days.has(it.at) and it.timing == timing)),
  }
}

fn latest_to_fail(fixes: [PastFix], days: Days) -> List<PastFix> {
  var failed = fixes.filter(it => it.is_judged(:failed, days))
  failed.sort_by(it => it.tested_at else panic("a fix that has failed was tested"))
  failed.reverse()
  failed.truncate(failed_fix_limit)
  failed
}

fn median(durations: [Duration]) -> Duration? {
  if durations.is_empty() { return none }
  sorted = durations.sorted()
  (sorted[(sorted.size - 1) / 2] + sorted[sorted.size / 2]) / 2
}

expect median([9h, 1h, 2h]) == 2h and median([9h, 1h, 2h, 4h]) == 3h and median([]) is none
