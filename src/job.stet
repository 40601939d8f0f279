// A job and its trips. Nothing here knows about accounts or the store.
import ../share/agreed_time { AgreedTime }
import ../share/note { Explanation, Remark }
import ../share/reason { Reason }
import ../share/stage { Stage }
import ../share/timing { Timing }
import ../share/verdict { Verdict }
import ./job_rules

// Something that a person wrote, such as a fix or a decision.
pub data Entry { author_id: Text, at: Moment, text: Explanation }

// A rider's being sent out with the job.
pub data Ride { rider_id: Text, sent_at: Moment }

pub data Owner { id: Text, chosen_by: Text, at: Moment }

// One reason why one trip failed. It's open until it has a fix. `earlier_owners` has the oldest
// first.
pub data Cause {
  reason: Reason,
  owner: Owner? = none,
  earlier_owners: List<Owner> = [],
  fix: Entry? = none,
}

// A wasted trip. `decision` is a dispatcher's choice to try again after a repeated reason. `timing`
// is saved as the trip ends, since the job may then be given another time.
pub data Failure {
  ride: Ride,
  at: Moment,
  remark: Remark,
  causes: List<Cause>,
  decision: Entry? = none,
  timing: Timing? = none,
}

pub type Progress =
  | at_base
  | riding(Ride)
  | delivered(ride: Ride, at: Moment, remark: Remark)
  | canceled(Entry)

// `failures` has the oldest first.
pub data Job {
  booked_at: Moment,
  failures: List<Failure> = [],
  progress: Progress = :at_base,
  agreed: AgreedTime = AgreedTime {},
}

pub type Outcome = delivered | failed(List<Reason>)

// The bare facts of a trip that has ended. It's worked out from a Job, and isn't saved.
pub data Trip { rider_id: Text, ended_at: Moment, outcome: Outcome }

pub fn Failure.has(self, reason: Reason) -> Bool { @causes.any(cause => cause.reason == reason) }

pub fn Job.rider_id(self) -> Text? {
  if @progress is :riding(ride) { ride.rider_id } else { none }
}

// A ride that's recalled or handed over isn't a trip, so only this tells it from the same rider's
// next.
pub fn Job.sent_at(self) -> Moment? {
  if @progress is :riding(ride) { ride.sent_at } else { none }
}

pub fn Job.is_closed(self) -> Bool { @progress is :delivered(_, _, _) | :canceled(_) }

// A delivered job never changes, so it still has the time that its last trip is judged by.
pub fn Job.delivery_timing(self) -> Timing? {
  claim if @progress is :delivered(_, at, _) {
    result == job_rules.timing_of(@agreed, at)
  } else {
    result is none
  }

  if @progress is :delivered(_, at, _) { @agreed.timing(at) } else { none }
}

// The trips that have ended, with the oldest first.
pub fn Job.trips(self) -> List<Trip> {
  var trips = @failures.map(failure => Trip {
    rider_id: failure.ride.rider_id,
    ended_at: failure.at,
    outcome: :failed(failure.causes.map(cause => cause.reason)),
  })

  if @progress is :delivered(ride, at, _) {
    trips.push(Trip { rider_id: ride.rider_id, ended_at: at, outcome: :delivered })
  }

  trips
}

// When a trip last ended or a cause was last cleared.
pub fn Job.last_worked_at(self) -> Moment? {
  claim every since: Moment {
    (result is some(at) and at >= since) == @is_worked_on_since(since)
  }

  fixed_at = @failures.flat_map(failure => failure.causes.filter_map(cause => cause.fix?.at))
  (fixed_at + @trips().map(trip => trip.ended_at)).max()
}

pub spec fn Job.is_worked_on_since(self, since: Moment) -> Bool {
  (@progress is :delivered(_, at, _) and at >= since) or any failure in @failures {
    failure.at >= since
      or any cause in failure.causes { cause.fix is some(fix) and fix.at >= since }
  }
}

// Whether the failure at `index` shares a reason with the trip just before it.
pub fn Job.is_repeat(self, index: Int) -> Bool {
  0 < index < @failures.size
    and @failures[index].causes.any(cause => @failures[index - 1].has(cause.reason))
}

pub fn Job.needs_decision(self) -> Bool {
  claim result == any index in 1..@failures.size {
    @failures[index].decision is none and any reason: Reason {
      any cause in @failures[index - 1].causes { cause.reason == reason }
        and any cause in @failures[index].causes { cause.reason == reason }
    }
  }

  any index in 0..@failures.size { @is_repeat(index) and @failures[index].decision is none }
}

pub fn Job.has_open_cause(self) -> Bool {
  claim result != every failure in @failures {
    every cause in failure.causes { cause.fix is not none }
  }

  @failures.any(failure => failure.causes.any(cause => cause.fix is none))
}

pub fn Job.open_causes_of(self, owner_id: Str) -> Int {
  claim (result > 0) == any failure in @failures {
    any cause in failure.causes { cause.fix is none and cause.owner?.id == owner_id }
  }

  @failures.sum(failure => {
    failure.causes.count(cause => cause.fix is none and cause.owner?.id == owner_id)
  })
}

pub fn Job.stage(self, now: Moment) -> Stage {
  spec is_clear = @progress is :at_base and not @needs_decision() and not @has_open_cause()

  // The board calls a job ready exactly when it can be sent.
  claim (result == :ready) == (is_clear and job_rules.may_go_at(@agreed, now))
  claim (result == :time_missed) == (is_clear and @agreed.end is some(end) and now >= end)
  claim (result is :waiting | :time_missed | :ready) == is_clear
  claim (result == :needs_decision) == (@progress is :at_base and @needs_decision())

  match @progress {
    :riding(_) => :on_the_road
    :delivered(_, _, _) => :delivered
    :canceled(_) => :canceled
    :at_base if @needs_decision() => :needs_decision
    :at_base if @has_open_cause() => if @has_unowned_cause() { :needs_owner } else { :being_fixed }
    :at_base if @agreed.has_ended(now) => :time_missed
    :at_base if @agreed.is_too_soon_to_send(now) => :waiting
    :at_base => :ready
  }
}

fn Job.has_unowned_cause(self) -> Bool {
  @failures.any(failure => failure.causes.any(cause => cause.owner is none))
}

// The first failure after the one at `index` that has this reason too.
pub fn Job.recurrence(self, index: Size, reason: Reason) -> Failure? {
  require index < @failures.size

  @failures[index + 1..].first_where(later => later.has(reason))
}

// Judges the fix that was made for `reason` after the failure at `index`.
pub fn Job.verdict(self, index: Size, reason: Reason) -> Verdict {
  require index < @failures.size
  spec came_back = any later in index + 1..@failures.size {
    any cause in @failures[later].causes { cause.reason == reason }
  }

  claim (result == :failed) == came_back
  claim (result == :worked) == (not came_back and @progress is :delivered(_, _, _))

  if @recurrence(index, reason) is not none { return :failed }
  if @progress is :delivered(_, _, _) { :worked } else { :untested }
}

// The latest fix for `reason` from a failure that came before the one at `index`.
pub fn Job.last_fix_before(self, index: Size, reason: Reason) -> Entry? {
  require index <= @failures.size

  earlier = try @failures[..index].last_where(failure => failure.has(reason))
  earlier.causes.first_where(cause => cause.reason == reason)?.fix
}
