// Compares the figures with a slow, plain count of a diary, on generated histories. The diary is
// written as things happen, and takes Lagos's dates from the time zone database.
import time
import tzdata
import ../share/agreed_time { AgreedTime }
import ../share/period { Period }
import ../share/reason { Reason }
import ../share/timing { Timing }
import ./causes { owner_named }
import ./job { Entry, Job, Ride }
import ./job_view { SignedEntry }
import ./past_fixes { ShownFix }
import ./state { empty_state }
import ./trips
import ./waste { CauseCount, DayCount, Report, TimingCount }

// ## Histories

// The midnight that ends 1 March 2027 in Lagos.
const last_midnight = Moment.from_seconds(1_803_942_000)

// A midnight that begins or ends a period, or else one that's inside some and outside others.
table Midnight | days_ago: Int {
  tonight      | 0
  today        | 1
  yesterday    | 2
  week         | 7
  month        | 30
  quarter      | 90
}

// UTC's midnight is an hour after Lagos's.
table Offset  | length: Duration {
  exactly     | 0s
  just_before | -1ms
  just_after  | 1ms
  at_utcs     | 1h
  at_noon     | -12h
}

data When { midnight: Midnight, offset: Offset }

fn When.moment(self) -> Moment { last_midnight - 24h * @midnight.days_ago + @offset.length }

// The time that a job has as a trip ends. A start or an end is this far from that trip's end.
data Window { start: Offset?, end: Offset? }

fn Window.around(self, at: Moment) -> AgreedTime {
  AgreedTime { start: @start.map(it => at + it.length), end: @end.map(it => at + it.length) }
}

fn Window.timing(self) -> Timing? {
  if @start is some(:just_after | :at_utcs) { return :early }
  if @end is some(:exactly | :just_before | :at_noon) { return :late }
  if self == no_window { none } else { :on_time }
}

const no_window = Window { start: none, end: none }

// With only three reasons, they often come back.
data Tick { reason: Int where 0 <= it <= 2, fixed: When }

data Attempt {
  ended: When,
  tick: Tick,
  more_ticks: List<Tick>,
  window: Window,
  is_handed_over: Bool,
}

type Ending = unfixed | canceled | ready | recalled | riding | delivered(When, Window)

// Its times can be in any order, as they are after a clock has been set back.
data Story { attempts: List<Attempt>, ending: Ending }

// A delivery has no reasons.
data TripLine { number: Int, at: Moment, reasons: List<Reason>, timing: Timing? }
data FixLine { number: Int, trip: Int, reason: Reason, opened_at: Moment, at: Moment }
data Diary { trips: List<TripLine> = [], fixes: List<FixLine> = [] }

fn entry_at(at: Moment) -> Entry { Entry { author_id: "amaka", at, text: "Sorted." } }

fn act_out(story: Story, number: Int, edit diary: Diary) -> Job {
  var job = Job { booked_at: Moment.epoch() }
  ride = Ride { rider_id: "musa", sent_at: Moment.epoch() }
  for index, attempt in story.attempts {
    (at, trip, ticks) = (attempt.ended.moment(), index + 1, [attempt.tick] + attempt.more_ticks)
    reasons = ticks.map(tick => Reason.all[tick.reason])
    if attempt.is_handed_over {
      trips.send(edit job, Ride { ..ride, rider_id: "emeka" })
      _ = trips.hand_over(edit job, ride)
    } else {
      trips.send(edit job, ride)
    }

    job.agreed = attempt.window.around(at)
    trips.report_failure(edit job, "musa", at, reasons, "")
    job.agreed = AgreedTime {}
    diary.trips.push(TripLine { number, at, reasons, timing: attempt.window.timing() })
    if trip == story.attempts.size and story.ending is :unfixed { return job }

    if job.needs_decision() { causes.try_again(edit job, entry_at(at)) }
    for position, reason in Reason.all {
      fixed_at = ticks.first_where(tick => tick.reason == position)?.fixed.moment() else continue
      causes.choose_owner(edit job, trip, reason, owner_named("amaka"))
      causes.clear(edit job, trip, reason, entry_at(fixed_at))
      diary.fixes.push(FixLine { number, trip, reason, opened_at: at, at: fixed_at })
    }
  }

  if story.ending is :recalled | :riding | :delivered(_, _) { trips.send(edit job, ride) }
  match story.ending {
    :canceled => trips.cancel(edit job, entry_at(last_midnight - 1h))
    :recalled => _ = trips.recall(edit job)
    :delivered(when, window) => {
      job.agreed = window.around(when.moment())
      trips.deliver(edit job, "musa", when.moment(), "")
      diary.trips.push(TripLine { number, at: when.moment(), reasons: [], timing: window.timing() })
    }
    else => {}
  }

  job
}

// ## The plain count

fn date_in_lagos(at: Moment) -> time.Date {
  tzdata.load("Africa/Lagos")?.to_local(at).date else panic("the database has Lagos")
}

// The first trip after a fix that was delivered, or that failed for the same reason.
fn Diary.test_of(self, fix: FixLine) -> TripLine? {
  @trips
    .filter(it => it.number == fix.number)[fix.trip..]
    .first_where(it => it.reasons.is_empty() or it.reasons.has(fix.reason))
}

fn Diary.report(self, now: Moment, period: Period) -> Report {
  dates = List.filled_by(period.day_count, back => date_in_lagos(now - 24h * back)).reversed()
  ended = @trips.filter(it => dates.has(date_in_lagos(it.at)))
  var worked = List<FixLine>(), failed = List<(Moment, FixLine)>(), waits = List<Duration>()
  for fix in @fixes {
    if dates.has(date_in_lagos(fix.at)) { waits.push(fix.at - fix.opened_at) }
    trip = @test_of(fix) else continue
    if not dates.has(date_in_lagos(trip.at)) { continue }
    if trip.reasons.is_empty() { worked.push(fix) } else { failed.push((trip.at, fix)) }
  }

  Report {
    days: dates.map(date => {
      that_day = ended.filter(it => date_in_lagos(it.at) == date)
      DayCount {
        date,
        delivered: that_day.count(it => it.reasons.is_empty()),
        wasted: that_day.count(it => not it.reasons.is_empty()),
      }
    }),
    causes: Reason.all
      .map(reason => CauseCount {
        reason,
        wasted: ended.count(it => it.reasons.has(reason)),
        fixes_worked: worked.count(it => it.reason == reason),
        fixes_failed: failed.count(it => it.1.reason == reason),
      })
      .filter(it => (it.wasted, it.fixes_worked, it.fixes_failed) != (0, 0, 0)),
    timings: Timing.all.map(timing => TimingCount {
      timing,
      delivered: ended.count(it => it.timing == timing and it.reasons.is_empty()),
      wasted: ended.count(it => it.timing == timing and not it.reasons.is_empty()),
    }),
    median_fix_time: middle_of(waits),
    failed_fixes: failed
      .sorted_by(it => it.0)
      .reversed()[..min(30, failed.size)]
      .map(it => shown_as_failed(it.1)),
  }
}

fn middle_of(waits: [Duration]) -> Duration? {
  var left = waits.sorted()
  while left.size > 2 { left = left[1..left.size - 1] }
  ((try left.first()) + (try left.last())) / 2
}

fn shown_as_failed(line: FixLine) -> ShownFix {
  FixLine { number, trip, reason, at, .. } = line
  fix = SignedEntry { author: "Amaka", at, text: "Sorted." }
  ShownFix { number, trip, reason, fix, verdict: :failed }
}

// ## The tests

// Returns the report, once it has been compared with the diary's.
fn checked_report(stories: [Story], now: Moment, period: Period) -> Report {
  var diary = Diary {}, jobs = Map<Int, Job>(), db = empty_state()
  db.names.put("amaka", "Amaka")
  for number, story in stories { jobs[number] = act_out(story, number, edit diary) }
  report = waste.report_on(db, jobs, now, period)
  expect report == diary.report(now, period)

  // Whatever the diary says, the table of causes mustn't contradict the total above it.
  (total, by_cause) = (report.days.sum(day => day.wasted), report.causes.map(it => it.wasted))
  expect (by_cause.max() else 0) <= total <= by_cause.sum()
  report
}

test "the figures agree with a diary, on any history" (stories: List<Story>, now: Offset) {
  _ = checked_report(stories, last_midnight + now.length, each(Period.all))
}

fn shut_shop(midnight: Midnight, offset: Offset) -> Attempt {
  ended = When { midnight, offset }
  Attempt {
    ended,
    tick: Tick { reason: 1, fixed: ended },
    more_ticks: [],
    window: no_window,
    is_handed_over: false,
  }
}

test "a period has its first and last moments in Lagos, and none beyond them" {
  (period, first) =
    each((Period.today, Midnight.today), (:week, :week), (:month, :month), (:quarter, :quarter))
  attempts = [
    shut_shop(first, :just_before),
    shut_shop(first, :exactly),
    shut_shop(:tonight, :just_before),
    shut_shop(:tonight, :exactly),
  ]

  report =
    checked_report([Story { attempts, ending: :ready }], last_midnight - each(24h, 1ms), period)
  expect report.days.sum(day => day.wasted) == 2
  expect report.causes
    == [CauseCount { reason: :shop_closed, wasted: 2, fixes_worked: 0, fixes_failed: 2 }]
}

test "only the latest 30 fixes to fail are listed, and all of them are counted" {
  stories = List.filled_by(40, i => Story {
    attempts: [
      shut_shop(:month, :exactly),
      shut_shop(if i % 4 == 0 { :week } else { :today }, :exactly),
    ],
    ending: :unfixed,
  })

  report = checked_report(stories, last_midnight - 1h, :week)
  expect report.causes[0].fixes_failed == 40
  expect report.failed_fixes.size == 30 and report.failed_fixes.all(it => it.number % 4 != 0)
}
