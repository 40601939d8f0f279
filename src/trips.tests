pub const noon = Moment.epoch() + 12h

pub fn entry_by(author_id: Str) -> Entry { Entry { author_id, at: noon, text: "Sorted it out." } }

pub fn musas_ride() -> Ride { Ride { rider_id: "musa", sent_at: noon } }

// Sends the job out with Musa, who comes back with it.
pub fn fail_with(edit job: Job, reasons: [Reason]) {
  send(edit job, musas_ride())
  report_failure(edit job, "musa", noon, reasons, "No luck.")
}

fn on_the_road() -> Job { Job { booked_at: noon, progress: :riding(musas_ride()) } }

test "a delivered job can't be sent, recalled or canceled" {
  var job = on_the_road()
  deliver(edit job, "musa", noon, "")
  expect send(edit job, musas_ride()) fails e and e.message == "This job has been delivered."
  expect recall(edit job) fails _
  expect cancel(edit job, entry_by("dayo")) fails _
}

test "only the rider who has a job can say how the trip went" {
  var job = on_the_road()
  expect deliver(edit job, "emeka", noon, "") fails e and e.kind is :forbidden
  expect report_failure(edit job, "emeka", noon, [:shop_closed], "") fails e
    and e.kind is :forbidden
  _ = recall(edit job)
  expect deliver(edit job, "musa", noon, "") fails e and e.kind is :forbidden
}

test "a failed trip opens one cause for each reason, and holds the job" {
  var job = Job { booked_at: noon }
  fail_with(edit job, [:damaged_packing, :shop_closed, :damaged_packing])
  expect job.failures[0].causes
    == [Cause { reason: :shop_closed }, Cause { reason: :damaged_packing }]
  expect send(edit job, musas_ride()) fails e and e.message.contains("causes are cleared")
}

test "a failed trip needs a reason, and something else needs a note" {
  var job = on_the_road()
  expect report_failure(edit job, "musa", noon, [], "Rain") fails e
    and e.message == "Tick at least one reason."
  expect report_failure(edit job, "musa", noon, [:something_else], " ") fails e
    and e.message == "Say what else went wrong."
}

test "a job on the road is recalled before it's canceled" {
  var job = on_the_road()
  expect cancel(edit job, entry_by("dayo")) fails e and e.message.contains("Recall it")
  _ = recall(edit job)
  cancel(edit job, entry_by("dayo"))
  expect job.is_closed() and job.failures.is_empty()
}
