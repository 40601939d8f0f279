// A job and its trips. Nothing here knows about accounts or the store.
import ../share/note { Explanation, Remark }
import ../share/reason { Reason }

// Something that a person wrote, such as a fix or a decision.
pub data Entry { author_id: Text, at: Moment, text: Explanation }

// A rider's being sent out with the job.
pub data Ride { rider_id: Text, sent_at: Moment }

pub data Owner { id: Text, chosen_by: Text, at: Moment }

// One reason why one trip failed. It's open until it has a fix.
pub data Cause { reason: Reason, owner: Owner? = none, fix: Entry? = none }

// A wasted trip. `decision` is a dispatcher's choice to try again after a repeated reason.
pub data Failure {
  ride: Ride,
  at: Moment,
  remark: Remark,
  causes: List<Cause>,
  decision: Entry? = none,
}

pub type Progress =
  | at_base
  | riding(Ride)
  | delivered(ride: Ride, at: Moment, remark: Remark)
  | canceled(Entry)

// `failures` has the oldest first.
pub data Job { booked_at: Moment, failures: List<Failure> = [], progress: Progress = :at_base }

pub fn Failure.has(self, reason: Reason) -> Bool { @causes.any(cause => cause.reason == reason) }

pub fn Job.rider_id(self) -> Text? {
  if @progress is :riding(ride) { ride.rider_id } else { none }
}

pub fn Job.is_closed(self) -> Bool { @progress is :delivered(_, _, _) | :canceled(_) }

// Whether the failure at `index` shares a reason with the trip just before it.
pub fn Job.is_repeat(self, index: Int) -> Bool {
  0 < index < @failures.size
    and @failures[index].causes.any(cause => @failures[index - 1].has(cause.reason))
}

pub fn Job.needs_decision(self) -> Bool {
  any index in 0..@failures.size { @is_repeat(index) and @failures[index].decision is none }
}

pub fn Job.has_open_cause(self) -> Bool {
  @failures.any(failure => failure.causes.any(cause => cause.fix is none))
}
