// What has to be true of a saved job, and of each change to one. state.stet applies these to every
// mutation. They use none of Job's or AgreedTime's methods, so that a slip in one of those can't
// hide here too.
import server/members { Members }
import ../share/agreed_time { AgreedTime }
import ../share/timing { Timing }
import ./job { Cause, Failure, Job }
import ./roles { Role }

// ## About one job

// How many of its failed trips the job has gone out again after, which is at least all but the
// last.
fn retried_count(job: Job) -> Int {
  has_gone_out = job.progress is :riding(_) | :delivered(_, _, _)
  if has_gone_out { job.failures.size } else { job.failures.size - 1 }
}

pub fn goes_out_only_when_cleared(job: Job) -> Bool {
  every index in 0..retried_count(job) {
    job.failures[index].causes.all(cause => cause.fix is not none)
  }
}

pub fn goes_out_only_when_decided(job: Job) -> Bool { is_decided(job, retried_count(job)) }

// Whether each repeat among the job's first `count` failed trips has a decision.
fn is_decided(job: Job, count: Int) -> Bool {
  require count <= job.failures.size

  every index in 1..count {
    job.failures[index].decision is not none
      or share_no_reason(job.failures[index - 1], job.failures[index])
  }
}

fn share_no_reason(earlier: Failure, later: Failure) -> Bool {
  earlier.causes.all(one => later.causes.all(other => one.reason != other.reason))
}

// A job's time can't change once it has gone out, so it's still the one that it was sent with.
pub fn goes_out_only_in_time(job: Job) -> Bool {
  match job.progress {
    :riding(ride) | :delivered(ride, _, _) => may_go_at(job.agreed, ride.sent_at)
    :at_base | :canceled(_) => true
  }
}

pub fn may_go_at(agreed: AgreedTime, at: Moment) -> Bool {
  (agreed.start is not some(start) or start.micros() - at.micros() <= 2 * 3_600_000_000)
    and (agreed.end is not some(end) or at < end)
}

pub fn has_each_reason_once(job: Job) -> Bool {
  claim result == every failure in job.failures { failure.causes.all_distinct(it => it.reason) }

  job.failures.all(failure => every later in 0..failure.causes.size {
    every earlier in 0..later {
      failure.causes[earlier].reason != failure.causes[later].reason
    }
  })
}

// ## About a change to a job

// Nothing is removed or rewritten. A failure may gain a decision, and an open cause may change.
pub fn keeps_history(before: Job, after: Job) -> Bool {
  after.booked_at == before.booked_at
    and after.failures.size >= before.failures.size
    and every index, failure in before.failures { keeps_failure(failure, after.failures[index]) }
}

fn keeps_failure(before: Failure, after: Failure) -> Bool {
  (after.ride, after.at, after.remark, after.timing)
      == (before.ride, before.at, before.remark, before.timing)
    and (before.decision is none or after.decision == before.decision)
    and after.causes.size == before.causes.size
    and every position, cause in before.causes { keeps_cause(cause, after.causes[position]) }
}

fn keeps_cause(before: Cause, after: Cause) -> Bool {
  after.reason == before.reason and (before.fix is none or after == before)
}

// A cause's owners change only when it goes to someone else, and the one that it had is then kept.
pub fn keeps_every_owner(before: Job, after: Job) -> Bool {
  every index, failure in after.failures {
    every position, cause in failure.causes {
      keeps_owners(cause_at(before, index, position), cause)
    }
  }
}

fn keeps_owners(earlier: Cause?, after: Cause) -> Bool {
  before = earlier else return after.earlier_owners.is_empty()
  if before.owner is some(replaced) and after.owner != before.owner {
    after.owner?.id != replaced.id and after.earlier_owners == before.earlier_owners + [replaced]
  } else {
    after.earlier_owners == before.earlier_owners
  }
}

pub fn stays_closed(before: Job, after: Job) -> Bool {
  before.progress is :at_base | :riding(_) or after == before
}

// Any new fix is by `user_id`, who owned that cause before the change.
pub fn only_owner_clears(before: Job, after: Job, user_id: Str) -> Bool {
  every index, failure in after.failures {
    every position, cause in failure.causes {
      earlier = cause_at(before, index, position)
      cause.fix == earlier?.fix
        or (earlier?.owner?.id == user_id and cause.fix?.author_id == user_id)
    }
  }
}

// A trip's outcome comes from the rider who had the job, and is recorded against that ride.
pub fn only_its_rider_reports(before: Job, after: Job, user_id: Str) -> Bool {
  if after.progress is :delivered(ride, _, _) and after.progress != before.progress {
    if before.progress != :riding(ride) or ride.rider_id != user_id { return false }
  }

  every index in before.failures.size..after.failures.size {
    failure = after.failures[index]
    before.progress == :riding(failure.ride)
      and failure.ride.rider_id == user_id
      and not failure.causes.is_empty()
  }
}

// A ride ends in one way: it's recalled, it's handed over, it fails once, or the parcel is
// delivered. Its rider isn't sent afresh, and a job isn't canceled from under it.
pub fn ends_each_ride_once(before: Job, after: Job) -> Bool {
  if after.failures.size > before.failures.size {
    return after.failures.size == before.failures.size + 1 and after.progress is :at_base
  }

  before.progress is not :riding(_)
    or after.progress == before.progress
    or after.progress is :at_base | :delivered(_, _, _)
    or is_handover(before, after)
}

pub fn judges_by_its_time(before: Job, after: Job) -> Bool {
  every index in before.failures.size..after.failures.size {
    after.failures[index].timing == timing_of(before.agreed, after.failures[index].at)
  }
}

pub fn timing_of(agreed: AgreedTime, ended_at: Moment) -> Timing? {
  match (agreed.start, agreed.end) {
    (none, none) => none
    (some(start), _) if ended_at < start => :early
    (_, some(end)) if ended_at >= end => :late
    else => :on_time
  }
}

pub fn is_recall(before: Job, after: Job) -> Bool {
  before.progress is :riding(_)
    and after.progress is :at_base
    and after.failures.size == before.failures.size
}

pub fn is_handover(before: Job, after: Job) -> Bool {
  before.progress is :riding(first)
    and after.progress is :riding(next)
    and next.rider_id != first.rider_id
}

// Any new decision, cancellation or choice of an owner has the name of `user_id`.
pub fn is_signed_by(before: Job, after: Job, user_id: Str) -> Bool {
  if after.progress is :canceled(why) and after.progress != before.progress {
    if why.author_id != user_id { return false }
  }

  every index, failure in after.failures {
    (failure.decision == before.failures.get(index)?.decision
        or failure.decision?.author_id == user_id)
      and every position, cause in failure.causes {
        cause.owner == cause_at(before, index, position)?.owner or cause.owner?.chosen_by == user_id
      }
  }
}

// Whatever is new has the time of the change. The figures go by these times.
pub fn is_dated(before: Job, after: Job, now: Moment) -> Bool {
  is_progress_dated = after.progress == before.progress or match after.progress {
    :at_base => true
    :riding(ride) => ride.sent_at == now
    :delivered(_, at, _) => at == now
    :canceled(why) => why.at == now
  }

  is_progress_dated and every index, failure in after.failures {
    (index < before.failures.size or failure.at == now)
      and (failure.decision == before.failures.get(index)?.decision or failure.decision?.at == now)
      and every position, cause in failure.causes {
        earlier = cause_at(before, index, position)
        (cause.owner == earlier?.owner or cause.owner?.at == now)
          and (cause.fix == earlier?.fix or cause.fix?.at == now)
      }
  }
}

// A job's causes are left alone unless it's at base, with no repeat waiting for a decision.
pub fn works_on_causes_in_turn(before: Job, after: Job) -> Bool {
  (before.progress is :at_base and is_decided(before, before.failures.size))
    or every index, failure in before.failures {
      after.failures.get(index)?.causes == failure.causes
    }
}

// All that anyone but a dispatcher may do is end a trip or clear a cause.
pub fn needs_no_dispatcher(before: Job, after: Job) -> Bool {
  has_failed = after.progress is :at_base and after.failures.size > before.failures.size
  (after.progress == before.progress or after.progress is :delivered(_, _, _) or has_failed)
    and every index, failure in after.failures {
      failure.decision == before.failures.get(index)?.decision
        and every position, cause in failure.causes {
          cause.owner == cause_at(before, index, position)?.owner
        }
    }
}

fn cause_at(job: Job, index: Int, position: Int) -> Cause? {
  (try job.failures.get(index)).causes.get(position)
}

// ## About who is given work

pub fn goes_only_to_a_rider(before: Job, after: Job, accounts: Members) -> Bool {
  :riding(ride) = after.progress else return true
  after.progress == before.progress or is_rider(accounts, ride.rider_id)
}

pub fn causes_go_only_to_the_office(before: Job, after: Job, accounts: Members) -> Bool {
  every index, failure in after.failures {
    every position, cause in failure.causes {
      cause.owner == cause_at(before, index, position)?.owner
        or (cause.owner is some(owner) and is_in_office(accounts, owner.id))
    }
  }
}

pub fn is_rider(accounts: Members, id: Str) -> Bool {
  working_rank(accounts, id) is some(rank) and rank < Role.office.rank()
}

pub fn is_in_office(accounts: Members, id: Str) -> Bool {
  working_rank(accounts, id) is some(rank) and rank >= Role.office.rank()
}

// It's none unless they've accepted their invitation and aren't disabled.
fn working_rank(accounts: Members, id: Str) -> Int? {
  member = try accounts.get(id)
  if member.invited or member.disabled { none } else { member.role }
}

// ## About a change to a job's details

pub fn may_set_details(job: Job, user_id: Str, is_dispatcher: Bool) -> Bool {
  owns_open_cause = job.failures.any(failure => {
    failure.causes.any(cause => cause.owner?.id == user_id and cause.fix is none)
  })

  job.progress is :at_base | :riding(_) and (is_dispatcher or owns_open_cause)
}

// ## About a change to a job's agreed time

pub fn may_set_time(job: Job, user_id: Str, is_dispatcher: Bool) -> Bool {
  job.progress is :at_base and may_set_details(job, user_id, is_dispatcher)
}

pub fn can_be_agreed(agreed: AgreedTime, now: Moment) -> Bool {
  match (agreed.start, agreed.end) {
    (none, none) => true
    (some(only), none) | (none, some(only)) => is_minute(only) and is_within_30_days(only, now)
    (some(start), some(end)) =>
      is_minute(start) and is_minute(end) and start < end and is_within_30_days(end, now)
  }
}

fn is_minute(at: Moment) -> Bool { at.micros().floor_mod(60_000_000) == 0 }

fn is_within_30_days(at: Moment, now: Moment) -> Bool {
  0 < at.micros() - now.micros() <= 30 * 86_400_000_000
}
