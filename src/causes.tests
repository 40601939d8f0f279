import ./trips { entry_by, fail_with, musas_ride, noon }

pub fn owner_named(id: Str) -> Owner { Owner { id, chosen_by: "dayo", at: noon } }

// Takes the job through a failed trip, and has Amaka clear every cause.
pub fn fail_and_fix(edit job: Job, reasons: [Reason]) {
  fail_with(edit job, reasons)
  if job.needs_decision() { try_again(edit job, entry_by("dayo")) }
  trip = job.failures.size
  for reason in reasons {
    choose_owner(edit job, trip, reason, owner_named("amaka"))
    clear(edit job, trip, reason, entry_by("amaka"))
  }
}

test "a job is ready again only once the last of its causes is cleared" {
  var job = Job { booked_at: noon }
  fail_with(edit job, [:shop_closed, :damaged_packing])
  choose_owner(edit job, 1, :shop_closed, owner_named("amaka"))
  clear(edit job, 1, :shop_closed, entry_by("amaka"))
  expect job.stage(noon) == :needs_owner
  choose_owner(edit job, 1, :damaged_packing, owner_named("bisi"))
  expect job.stage(noon) == :being_fixed
  expect trips.send(edit job, musas_ride()) fails _
  clear(edit job, 1, :damaged_packing, entry_by("bisi"))
  expect job.stage(noon) == :ready
}

test "only a cause's present owner can clear it, and only once" {
  var job = Job { booked_at: noon }
  fail_with(edit job, [:shop_closed])
  expect clear(edit job, 1, :shop_closed, entry_by("amaka")) fails e and e.kind is :forbidden
  choose_owner(edit job, 1, :shop_closed, owner_named("amaka"))
  choose_owner(edit job, 1, :shop_closed, owner_named("bisi"))
  expect clear(edit job, 1, :shop_closed, entry_by("amaka")) fails e and e.kind is :forbidden
  clear(edit job, 1, :shop_closed, entry_by("bisi"))
  expect clear(edit job, 1, :shop_closed, entry_by("bisi")) fails e
    and e.message.contains("already")
  expect choose_owner(edit job, 1, :shop_closed, owner_named("amaka")) fails _
}

test "a cause that goes back to an earlier owner lists them again" {
  var job = Job { booked_at: noon }
  fail_with(edit job, [:shop_closed])
  for id in ["amaka", "bisi", "bisi", "amaka"] {
    choose_owner(edit job, 1, :shop_closed, owner_named(id))
  }

  cause = open_cause(job, 1, :shop_closed)
  expect cause.earlier_owners.map(it => it.id) == ["amaka", "bisi"] and cause.owner?.id == "amaka"
}

test "a cause that the job doesn't have isn't found" {
  var job = Job { booked_at: noon }
  fail_with(edit job, [:shop_closed])
  trip = each(Int.min_value(), 0, 2, Int.max_value())
  expect open_cause(job, trip, :shop_closed) fails e and e.kind is :not_found
  expect open_cause(job, 1, :wrong_item) fails e and e.kind is :not_found
}

test "the same reason on two trips in a row waits for a decision, every time" {
  var job = Job { booked_at: noon }
  fail_and_fix(edit job, [:shop_closed, :damaged_packing])
  for trip in 2..=3 {
    fail_with(edit job, [:shop_closed])
    expect job.stage(noon) == :needs_decision
    expect choose_owner(edit job, trip, :shop_closed, owner_named("amaka")) fails e
      and e.message.contains("has to decide")
    try_again(edit job, entry_by("dayo"))
    expect job.stage(noon) == :needs_owner
    expect try_again(edit job, entry_by("dayo")) fails _
    choose_owner(edit job, trip, :shop_closed, owner_named("amaka"))
    clear(edit job, trip, :shop_closed, entry_by("amaka"))
  }
}

test "something else twice is the same reason, whatever the notes say" {
  var job = Job { booked_at: noon }
  fail_and_fix(edit job, [:something_else])
  trips.send(edit job, musas_ride())
  trips.report_failure(edit job, "musa", noon, [:something_else], "A flat tire.")
  expect job.stage(noon) == :needs_decision
}

test "recalling a job doesn't hide a repeat" {
  var job = Job { booked_at: noon }
  fail_and_fix(edit job, [:shop_closed])
  trips.send(edit job, musas_ride())
  _ = trips.recall(edit job)
  fail_with(edit job, [:shop_closed])
  expect job.stage(noon) == :needs_decision
}

test "a reason that returns after another trip needs no decision, but its fix has failed" {
  var job = Job { booked_at: noon }
  fail_and_fix(edit job, [:shop_closed])
  fail_and_fix(edit job, [:damaged_packing])
  expect job.verdict(0, :shop_closed) == :untested
  fail_with(edit job, [:shop_closed])
  expect job.stage(noon) == :needs_owner
  expect job.verdict(0, :shop_closed) == :failed and job.verdict(1, :damaged_packing) == :untested
}

test "a delivery shows that the last fix worked, and not the one before it" {
  var job = Job { booked_at: noon }
  fail_and_fix(edit job, [:shop_closed])
  fail_and_fix(edit job, [:shop_closed])
  trips.send(edit job, musas_ride())
  trips.deliver(edit job, "musa", noon, "")
  expect job.verdict(0, :shop_closed) == :failed and job.verdict(1, :shop_closed) == :worked
}

test "a canceled job's causes can't be worked on" {
  var job = Job { booked_at: noon }
  fail_with(edit job, [:shop_closed])
  choose_owner(edit job, 1, :shop_closed, owner_named("amaka"))
  trips.cancel(edit job, entry_by("dayo"))
  expect clear(edit job, 1, :shop_closed, entry_by("amaka")) fails e
    and e.message == "This job has been canceled."
}
