// A job as the office's screens show it.
import server/backend { User }
import ../share/agreed_time { AgreedTime }
import ../share/delivery { Delivery }
import ../share/reason { Reason }
import ../share/stage { Stage }
import ../share/timing { Timing }
import ../share/verdict { Verdict }
import ./access
import ./account { name_of }
import ./job { Cause, Entry, Job, Owner }
import ./state { State }

// All that a dispatcher goes by to send, hand over, recall, cancel or retry a job. The page sends
// this back, and the server refuses if it has changed. `trip` is the one that's under way, or else
// the next.
pub data Standing { number: Int, trip: Int, stage: Stage, rider_id: Text?, sent_at: Moment? }

// The same, for choosing a cause's owner.
pub data CauseStanding { number: Int, trip: Int, reason: Reason, owner_id: Text? }

pub data SignedEntry { author: Text, at: Moment, text: Text }

pub data ShownOwner { name: Text, chosen_by: Text, at: Moment }

pub data ShownCause {
  standing: CauseStanding,
  owner: ShownOwner?,
  earlier_owners: List<ShownOwner>,
  fix: SignedEntry?,
  verdict: Verdict,
  is_repeat: Bool,           // The trip before had this reason too.
  failed_fix: SignedEntry?,  // What was last tried for this reason on this job.
}

pub data ShownFailure {
  key trip: Int,
  rider: Text,
  at: Moment,
  remark: Text,
  causes: List<ShownCause>,
  decision: SignedEntry?,
  timing: Timing?,
}

pub type ShownProgress =
  | at_base
  | riding(rider: Text, sent_at: Moment)
  | delivered(rider: Text, at: Moment, remark: Text, timing: Timing?)
  | canceled(SignedEntry)

pub data ShownJob {
  key number: Int,
  standing: Standing,
  delivery: Delivery,
  booked_at: Moment,
  failures: List<ShownFailure>,
  progress: ShownProgress,
  agreed: AgreedTime,
  is_late: Bool,            // It's on the road, and its agreed end has come.
  intervention_count: Int,  // For a form that changes the agreed time.
  may_correct: Bool,
  may_retime: Bool,
}

pub fn shown(db: State, user: User, number: Int, job: Job, now: Moment) -> ShownJob {
  ShownJob {
    number,
    standing: standing_of(number, job, now),
    delivery: access.delivery_of(db, user, number),
    booked_at: job.booked_at,
    failures: List.filled_by(job.failures.size, index => shown_failure(db, number, job, index)),
    progress: shown_progress(db, job),
    agreed: job.agreed,
    is_late: job.progress is :riding(_) and job.agreed.has_ended(now),
    intervention_count: db.intervention_count(number),
    may_correct: access.correction_refusal(user.id, user.role, job) is none,
    may_retime: access.retiming_refusal(user.id, user.role, job) is none,
  }
}

pub fn standing_of(number: Int, job: Job, now: Moment) -> Standing {
  Standing {
    number,
    trip: job.failures.size + 1,
    stage: job.stage(now),
    rider_id: job.rider_id(),
    sent_at: job.sent_at(),
  }
}

// A recall or a handover can't end any ride but the one that the dispatcher's screen showed.
pub proof fn a_standing_names_one_ride(
  number: Int,
  seen: Job,
  seen_at: Moment,
  saved: Job,
  now: Moment,
) {
  claim if saved.progress is :riding(_)
      and standing_of(number, seen, seen_at) == standing_of(number, saved, now) {
    seen.progress == saved.progress
  }
}

pub fn cause_standing(number: Int, trip: Int, cause: Cause) -> CauseStanding {
  CauseStanding { number, trip, reason: cause.reason, owner_id: cause.owner?.id }
}

pub fn signed(db: State, entry: Entry) -> SignedEntry {
  SignedEntry { author: name_of(db, entry.author_id), at: entry.at, text: entry.text }
}

fn shown_failure(db: State, number: Int, job: Job, index: Size) -> ShownFailure {
  failure = job.failures[index]
  ShownFailure {
    trip: index + 1,
    rider: name_of(db, failure.ride.rider_id),
    at: failure.at,
    remark: failure.remark,
    causes: failure.causes.map(cause => shown_cause(db, number, job, index, cause)),
    decision: failure.decision.map(entry => signed(db, entry)),
    timing: failure.timing,
  }
}

fn shown_cause(db: State, number: Int, job: Job, index: Size, cause: Cause) -> ShownCause {
  ShownCause {
    standing: cause_standing(number, index + 1, cause),
    owner: cause.owner.map(owner => shown_owner(db, owner)),
    earlier_owners: cause.earlier_owners.map(owner => shown_owner(db, owner)),
    fix: cause.fix.map(entry => signed(db, entry)),
    verdict: job.verdict(index, cause.reason),
    is_repeat: index > 0 and job.failures[index - 1].has(cause.reason),
    failed_fix: job.last_fix_before(index, cause.reason).map(entry => signed(db, entry)),
  }
}

fn shown_owner(db: State, owner: Owner) -> ShownOwner {
  ShownOwner { name: name_of(db, owner.id), chosen_by: name_of(db, owner.chosen_by), at: owner.at }
}

fn shown_progress(db: State, job: Job) -> ShownProgress {
  match job.progress {
    :at_base => :at_base
    :riding(ride) => :riding(name_of(db, ride.rider_id), ride.sent_at)
    :delivered(ride, at, remark) =>
      :delivered(name_of(db, ride.rider_id), at, remark, job.delivery_timing())
    :canceled(why) => :canceled(signed(db, why))
  }
}
