// The steps that replace something about a job, each kept with what it replaced. They're saved
// apart from the Job, so they count in no figure, and the code that serves riders never has them.
import server/backend { Tx }
import ../share/agreed_time { AgreedTime }
import ../share/delivery { Delivery }
import ./job { Job, Ride }

// `now` is the new value here, and not the clock. It's a saved name, so it stays.
pub type Act =
  | recall(Ride)
  | correction(was: Delivery, now: Delivery, is_during_ride: Bool)
  | retiming(was: AgreedTime, now: AgreedTime)
  | handover(was: Ride, new_rider_id: Text)

// `failures_before` is how many trips had failed by then. It places this among them, which its time
// can't do if two times are equal or the clock has been set back.
pub data Intervention { author_id: Text, at: Moment, failures_before: Int, act: Act }

// What the user of `tx` is doing to `job`. No act adds a failed trip, so that may be the job as it
// was before the act, or after.
pub fn Intervention.new(tx: Tx, job: Job, take act: Act) -> Intervention {
  Intervention { author_id: tx.user_id, at: tx.now, failures_before: job.failures.size, act }
}
