// These tests break each rule in `State.rules` on purpose. The mutations never do, so nothing else
// would notice if a rule were weakened or removed.
import ../share/timing
import ./accounts_fixture { Account, with_account }
import ./causes { fail_and_fix, owner_named }
import ./crew { parcel_for }
import ./job { Cause, Entry, Failure, Owner, Ride }
import ./trips { entry_by, fail_with, musas_ride, noon }

// Returns the name of the rule that this edit breaks, or "" if it's allowed.
fn broken_by(user_id: Str, role: Role, before: State, make_edit: fn(edit State)) -> Text {
  var after = copy before, tx = saved_state.fake_tx(user_id, noon, role.rank())
  make_edit(edit after)
  broken_rule(before, after, edit tx)
}

fn broken_rule(before: State, after: State, edit tx: saved_state.Tx) -> Text {
  saved_state.run_rules(before, after, edit tx)
  if tx.broken_rule is some(rule) { "{rule.text()}" } else { "" }
}

pub fn empty_state() -> State { State {} }

fn state_with(job: Job) -> State {
  var db = State {}
  db.jobs.insert(1, job)
  db
}

// The same, for an edit to one job.
fn broken_on(job: Job, user_id: Str, role: Role, make_edit: fn(edit Job)) -> Text {
  broken_by(user_id, role, state_with(job), db => {
    _ = db.jobs.update(1, it => make_edit(edit it))
  })
}

// The same as `broken_on`, for an edit that's given the id of an account.
fn broken_with(
  account: Account,
  job: Job,
  user_id: Str,
  role: Role,
  make_edit: fn(edit Job, Str),
) -> Text {
  var tx = saved_state.fake_tx(user_id, noon, role.rank()), later = copy job
  (accounts, id) = with_account(account)
  tx.members = accounts
  make_edit(edit later, id)
  broken_rule(state_with(job), state_with(later), edit tx)
}

fn broken_by_sending(job: Job, user_id: Str, role: Role, to: Account = :working(:rider)) -> Text {
  broken_with(to, job, user_id, role, (it, rider_id) => {
    it.progress = :riding(Ride { rider_id, sent_at: noon })
  })
}

// Gives away the last trip's first cause. The choice is signed and dated like `entry`.
fn broken_by_giving(
  job: Job,
  user_id: Str,
  role: Role,
  entry: Entry,
  to: Account = :working(:office),
) -> Text {
  broken_with(to, job, user_id, role, (it, id) => {
    edit cause = it.failures[job.failures.size - 1].causes[0]
    if copy cause.owner is some(replaced) { cause.earlier_owners.push(replaced) }
    cause.owner = Owner { id, chosen_by: entry.author_id, at: entry.at }
  })
}

// Its one cause is open, and is Amaka's.
fn held_job() -> Job {
  var job = Job { booked_at: noon }
  fail_with(edit job, [:shop_closed])
  job.failures[0].causes[0].owner = owner_named("amaka")
  job
}

fn fixed_job() -> Job {
  var job = Job { booked_at: noon }
  fail_and_fix(edit job, [:shop_closed])
  job
}

fn riding_job() -> Job { Job { booked_at: noon, progress: :riding(musas_ride()) } }

fn failure_of(causes: List<Cause>) -> Failure {
  Failure { ride: musas_ride(), at: noon, remark: "", causes }
}

test "no job goes out while a cause is open" {
  expect broken_by_sending(fixed_job(), "dayo", :dispatcher) == ""
  expect broken_by_sending(held_job(), "dayo", :admin).contains("while a cause is open")
}

test "no job goes out after a repeat without a decision" {
  var repeated = fixed_job()
  fail_and_fix(edit repeated, [:shop_closed, :wrong_item])
  expect broken_by_sending(repeated, "dayo", :dispatcher) == ""
  repeated.failures[1].decision = none
  expect broken_by_sending(repeated, "dayo", :admin).contains("without a decision")
}

test "no job goes out over two hours before its agreed start, or once its agreed end has come" {
  (agreed, may_go) = each(
    (AgreedTime { start: noon + 2h }, true),
    (AgreedTime { start: noon + 2h + 1ms }, false),
    (AgreedTime { start: noon - 1h, end: noon + 1ms }, true),
    (AgreedTime { start: noon - 1h, end: noon }, false),
  )

  broken = broken_by_sending(Job { ..fixed_job(), agreed }, "dayo", :admin)
  expect if may_go { broken == "" } else { broken.contains("before its agreed start") }
}

test "a saved job's earlier trips were each cleared and decided before the next" {
  var job = fixed_job()
  fail_and_fix(edit job, [:shop_closed])
  fail_with(edit job, [:wrong_item])
  expect job_rules.goes_out_only_when_cleared(job) and job_rules.goes_out_only_when_decided(job)
  job.failures[1].decision = none
  job.failures[each(0, 1)].causes[0].fix = none
  expect not job_rules.goes_out_only_when_cleared(job)
  expect not job_rules.goes_out_only_when_decided(job)
}

fn broken_by_fix(user_id: Str, role: Role, author_id: Str) -> Text {
  broken_on(held_job(), user_id, role, job => {
    job.failures[0].causes[0].fix = entry_by(author_id)
  })
}

test "only a cause's owner can clear it, and only in their own name" {
  expect broken_by_fix("amaka", :office, "amaka") == ""
  expect broken_by_fix("amaka", :office, "bisi").contains("owner can clear")
  expect broken_by_fix("dayo", :admin, each("dayo", "amaka")).contains("owner can clear")
}

fn broken_by_report(user_id: Str, causes: List<Cause>) -> Text {
  broken_on(riding_job(), user_id, :rider, job => {
    job.failures.push(failure_of(copy causes))
    job.progress = :at_base
  })
}

test "only a job's rider can say how its trip went" {
  expect broken_by_report("musa", [Cause { reason: :shop_closed }]) == ""
  expect broken_by_report("emeka", [Cause { reason: :shop_closed }]).contains("job's rider")
  expect broken_by_report("musa", []).contains("job's rider")

  delivered = job.Progress.delivered(musas_ride(), noon, "")
  expect broken_on(riding_job(), "musa", :rider, it => { it.progress = delivered }) == ""
  expect broken_on(riding_job(), "dayo", :admin, it => { it.progress = delivered })
    .contains("job's rider")
  expect broken_on(fixed_job(), "musa", :rider, it => { it.progress = delivered })
    .contains("job's rider")
}

fn recall_by(author_id: Str) -> Intervention {
  Intervention { author_id, at: noon, failures_before: 0, act: :recall(musas_ride()) }
}

// Takes job 1 from Musa, and saves `record` under `key`.
fn broken_by_recall(
  user_id: Str,
  role: Role,
  record: Intervention,
  key: (Int, Int) = (1, 0),
) -> Text {
  broken_by(user_id, role, state_with(riding_job()), db => {
    _ = db.jobs.update(1, job => { job.progress = :at_base })
    db.interventions.put(key, record)
  })
}

fn handover_by(author_id: Str, new_rider_id: Str) -> Intervention {
  Intervention { ..recall_by(author_id), act: :handover(musas_ride(), new_rider_id) }
}

// Gives job 1 to an account, and saves the record that's made from that account's id, if any.
fn broken_by_handover(
  job: Job,
  user_id: Str,
  role: Role,
  record: fn(Str) -> Intervention?,
  to: Account = :working(:rider),
  sent_at: Moment = noon,
) -> Text {
  var tx = saved_state.fake_tx(user_id, noon, role.rank())
  (accounts, rider_id) = with_account(to)
  tx.members = accounts
  var after = state_with(Job { ..job, progress: :riding(Ride { rider_id, sent_at }) })
  if record(rider_id) is some(it) { after.add_intervention(1, it) }
  broken_rule(state_with(job), after, edit tx)
}

test "only a dispatcher can book, send, hand over, recall, cancel, choose an owner or decide" {
  role = each(Role.rider, Role.office, Role.dispatcher)
  outcomes = [
    broken_by("musa", role, State {}, db => db.jobs.put(1, Job { booked_at: noon })),
    broken_by_sending(fixed_job(), "musa", role),
    broken_by_handover(riding_job(), "musa", role, id => handover_by("musa", id)),
    broken_by_recall("musa", role, recall_by("musa")),
    broken_on(held_job(), "musa", role, job => { job.progress = :canceled(entry_by("musa")) }),
    broken_by_giving(held_job(), "musa", role, entry_by("musa")),
    broken_on(held_job(), "musa", role, job => { job.failures[0].decision = entry_by("musa") }),
  ]

  expect outcomes.all(it => if role is :dispatcher {
    it == ""
  } else {
    it.contains("only a dispatcher")
  })
}

test "a job's history is never rewritten, even by an admin" {
  canceled = Job { ..held_job(), progress: :canceled(entry_by("dayo")) }
  var decided = held_job()
  decided.failures[0].decision = entry_by("dayo")
  outcomes = [
    broken_by("dayo", :admin, state_with(held_job()), db => db.jobs.remove(1)),
    broken_by("dayo", :admin, State {}, db => db.jobs.put(1, fixed_job())),
    broken_on(held_job(), "dayo", :admin, job => job.failures.clear()),
    broken_on(held_job(), "dayo", :admin, job => job.failures[0].causes.clear()),
    broken_on(held_job(), "dayo", :admin, job => { job.failures[0].remark = "Nothing happened." }),
    broken_on(held_job(), "dayo", :admin, job => {
      job.failures[0].causes[0].reason = :wrong_item
    }),
    broken_on(fixed_job(), "dayo", :admin, job => {
      job.failures[0].causes[0].owner = owner_named("bisi")
    }),
    broken_on(decided, "dayo", :admin, job => { job.failures[0].decision = none }),
    broken_on(canceled, "dayo", :admin, job => { job.progress = :at_base }),
  ]

  expect outcomes.all(it => it.contains("never rewritten"))
}

test "a cause keeps every owner that it has had, and gains none that it hasn't" {
  (amaka, bisi) = (owner_named("amaka"), owner_named("bisi"))
  var job = held_job()
  job.failures[0].causes[0].earlier_owners = [bisi]
  earlier: List<List<Owner>> = [[], [bisi], [amaka], [bisi, amaka], [amaka, bisi], [bisi, bisi]]
  (kept, has_new_owner) = (each(earlier), each(false, true))
  broken = broken_with(:working(:office), job, "dayo", :admin, (it, id) => {
    if has_new_owner { it.failures[0].causes[0].owner = owner_named(id) }
    it.failures[0].causes[0].earlier_owners = kept
  })

  is_right = if has_new_owner { kept == [bisi, amaka] } else { kept == [bisi] }
  expect broken == if is_right { "" } else { "a cause keeps every owner that it has had" }
  expect broken_by_report("musa", [Cause { reason: :shop_closed, earlier_owners: [bisi] }])
    .contains("every owner")
}

test "choosing the owner that a cause already has can't change who chose them" {
  var job = held_job()
  edit cause = job.failures[0].causes[0]
  if each(false, true) { cause.earlier_owners.push(owner_named("amaka")) }
  cause.owner = Owner { id: "amaka", chosen_by: "admin", at: noon }
  expect not job_rules.keeps_every_owner(held_job(), job)
}

test "a ride ends once, and in one way" {
  failure = failure_of([Cause { reason: :shop_closed }])
  outcomes = [
    broken_on(riding_job(), "musa", :rider, job => {
      job.failures.extend([failure, failure_of([Cause { reason: :wrong_item }])])
      job.progress = :at_base
    }),
    broken_on(riding_job(), "musa", :rider, job => job.failures.push(failure)),
    broken_on(riding_job(), "musa", :rider, job => {
      job.failures.push(failure)
      job.progress = :delivered(musas_ride(), noon, "")
    }),
    broken_on(riding_job(), "dayo", :admin, job => {
      job.progress = :riding(Ride { rider_id: "musa", sent_at: noon + 1m })
    }),
    broken_on(riding_job(), "dayo", :admin, job => { job.progress = :canceled(entry_by("dayo")) }),
  ]

  expect outcomes.all(it => it.contains("ends once"))
}

test "a failed trip is judged by the time that its job had, once and for all" {
  out = Job { ..riding_job(), agreed: AgreedTime { start: noon + 1h } }
  timings: List<timing.Timing?> = [none, :early, :on_time, :late]
  judged = each(timings)
  broken = broken_on(out, "musa", :rider, job => {
    job.failures.push(Failure { ..failure_of([Cause { reason: :shop_closed }]), timing: judged })
    job.progress = :at_base
  })

  expect if judged == :early { broken == "" } else { broken.contains("is judged by") }
  expect broken_on(held_job(), "dayo", :admin, job => { job.failures[0].timing = :on_time })
    .contains("never rewritten")
}

test "no trip has the same reason twice" {
  (shut, wrong) = (Cause { reason: :shop_closed }, Cause { reason: :wrong_item })
  expect broken_by_report("musa", [shut, wrong]) == ""
  expect broken_by_report("musa", [shut, wrong, shut]).contains("same reason twice")
}

fn repeated_job() -> Job {
  var job = fixed_job()
  fail_with(edit job, [:shop_closed])
  job
}

// What's broken if Dayo cancels, decides and chooses an owner, each signed and dated like `entry`.
fn broken_by_dayos_steps(entry: Entry) -> List<Text> {
  [
    broken_on(held_job(), "dayo", :admin, job => { job.progress = :canceled(entry) }),
    broken_on(repeated_job(), "dayo", :admin, job => { job.failures[1].decision = entry }),
    broken_by_giving(held_job(), "dayo", :admin, entry),
  ]
}

test "a step is recorded in the name of whoever took it" {
  expect broken_by_dayos_steps(entry_by("dayo")) == ["", "", ""]
  expect broken_by_dayos_steps(entry_by("bisi")).all(it => it.contains("in the name of"))
  expect broken_on(held_job(), "dayo", :admin, job => { job.failures[0].causes[0].owner = none })
    .contains("in the name of")
}

test "a step is recorded at the time that it was taken" {
  at = noon + each(-1ms, 1ms)
  outcomes = broken_by_dayos_steps(Entry { ..entry_by("dayo"), at }) + [
    broken_by("dayo", :admin, State {}, db => db.jobs.put(1, Job { booked_at: at })),
    broken_on(fixed_job(), "dayo", :admin, job => {
      job.progress = :riding(Ride { rider_id: "musa", sent_at: at })
    }),
    broken_on(riding_job(), "musa", :rider, job => {
      job.progress = :delivered(musas_ride(), at, "")
    }),
    broken_on(riding_job(), "musa", :rider, job => {
      job.failures.push(Failure { ..failure_of([Cause { reason: :shop_closed }]), at })
      job.progress = :at_base
    }),
    broken_on(held_job(), "amaka", :office, job => {
      job.failures[0].causes[0].fix = Entry { ..entry_by("amaka"), at }
    }),
  ]

  expect outcomes.all(it => it.contains("at the time"))
}

test "no cause is worked on while its job awaits a decision, or once it's canceled" {
  var job = repeated_job()
  expect broken_by_giving(job, "dayo", :admin, entry_by("dayo")).contains("awaits a decision")
  job.failures[1].causes[0].owner = owner_named("amaka")
  expect broken_on(job, "amaka", :office, it => {
    it.failures[1].causes[0].fix = entry_by("amaka")
  }).contains("awaits a decision")

  job.failures[1].decision = entry_by("dayo")
  expect broken_by_giving(job, "dayo", :admin, entry_by("dayo")) == ""
  job.progress = :canceled(entry_by("dayo"))
  expect broken_by_giving(job, "dayo", :admin, entry_by("dayo")).contains("never rewritten")
}

test "a job goes only to a rider, and a cause only to the office, if they're working" {
  role = each(Role.rider, Role.office, Role.dispatcher, Role.admin)
  to = each(Account.working(role), :disabled(role), :invited(role), :missing)
  (may_ride, may_own) = (to is :working(:rider), to is :working(_) and role is not :rider)
  expect broken_by_sending(fixed_job(), "dayo", :admin, to: to)
    == if may_ride { "" } else { "a job goes only to a rider" }
  expect broken_by_giving(held_job(), "dayo", :admin, entry_by("dayo"), to: to)
    == if may_own { "" } else { "a cause goes only to the office" }
}

fn broken_by_details(job: Job, user_id: Str, role: Role) -> Text {
  row = Private("1", parcel_for("Ngozi"))
  broken_by(user_id, role, state_with(job), db => db.deliveries.put(1, row))
}

test "only a dispatcher or an open cause's owner can set an unfinished job's details" {
  expect broken_by_details(riding_job(), "dayo", :dispatcher) == ""
  expect broken_by_details(held_job(), "amaka", :office) == ""
  expect broken_by_details(held_job(), "bisi", :office).contains("details")
  expect broken_by_details(fixed_job(), "amaka", :office).contains("details")
  canceled = Job { ..held_job(), progress: :canceled(entry_by("dayo")) }
  expect broken_by_details(canceled, "amaka", :admin).contains("details")

  var booked = state_with(held_job())
  booked.deliveries.put(1, Private("1", parcel_for("Ngozi")))
  expect broken_by("dayo", :admin, booked, db => db.deliveries.remove(1)).contains("details")
}

test "every recall is recorded, just as it happened" {
  recall = recall_by("dayo")
  expect broken_by_recall("dayo", :admin, recall) == ""
  expect broken_on(riding_job(), "dayo", :admin, job => { job.progress = :at_base })
    == "every recall is recorded"
  expect broken_by_recall("dayo", :admin, recall, key: each((1, 1), (2, 0)))
    == "every recall is recorded"

  untrue = [
    recall_by("bisi"),
    Intervention { ..recall, at: noon + 1ms },
    Intervention { ..recall, failures_before: 1 },
    Intervention { ..recall, act: :recall(Ride { ..musas_ride(), rider_id: "emeka" }) },
    Intervention { ..recall, act: :recall(Ride { ..musas_ride(), sent_at: noon - 1ms }) },
  ]
  expect untrue.all(it => broken_by_recall("dayo", :admin, it).contains("who did what"))
  expect broken_by("dayo", :admin, state_with(riding_job()), db => {
    db.interventions.put((1, 0), recall)
  }).contains("who did what")
}

test "every handover is recorded, just as it happened" {
  job = riding_job()
  expect broken_by_handover(job, "dayo", :admin, id => handover_by("dayo", id)) == ""
  expect broken_by_handover(job, "dayo", :admin, _ => none) == "every handover is recorded"
  expect broken_by_handover(job, "dayo", :admin, _ => recall_by("dayo"))
    == "every handover is recorded"

  other_ride =
    each(Ride { ..musas_ride(), rider_id: "emeka" }, Ride { ..musas_ride(), sent_at: noon - 1ms })
  untrue = [
    broken_by_handover(job, "dayo", :admin, id => handover_by("bisi", id)),
    broken_by_handover(job, "dayo", :admin, _ => handover_by("dayo", "tunde")),
    broken_by_handover(job, "dayo", :admin, id => {
      Intervention { ..handover_by("dayo", id), at: noon + 1ms }
    }),
    broken_by_handover(job, "dayo", :admin, id => {
      Intervention { ..handover_by("dayo", id), act: :handover(other_ride, id) }
    }),
    broken_by_handover(Job { booked_at: noon }, "dayo", :admin, id => handover_by("dayo", id)),
    broken_by("dayo", :admin, state_with(job), db => {
      db.add_intervention(1, handover_by("dayo", "musa"))
    }),
  ]
  expect untrue.all(it => it.contains("who did what"))
}

test "a handover follows the rules for sending a job" {
  job = riding_job()
  to = each(Account.working(:office), :disabled(:rider), :invited(:rider), :missing)
  expect broken_by_handover(job, "dayo", :admin, id => handover_by("dayo", id), to: to)
    == "a job goes only to a rider"
  expect broken_by_handover(job, "dayo", :admin, id => handover_by("dayo", id), sent_at: noon - 1ms)
    .contains("at the time")

  ride = Ride { ..musas_ride(), sent_at: noon - 1h }
  late = Job { ..job, progress: :riding(ride), agreed: AgreedTime { end: noon } }
  expect broken_by_handover(late, "dayo", :admin, id => {
    Intervention { ..handover_by("dayo", id), act: :handover(ride, id) }
  }).contains("its agreed end has come")
}

// Changes job 1's customer from Ngozi to `customer`, and saves a record of `act`, if there is one.
fn broken_by_correction(job: Job, customer: delivery.Customer, act: intervention.Act?) -> Text {
  var booked = state_with(job)
  booked.deliveries.put(1, Private("1", parcel_for("Ngozi")))
  broken_by("dayo", :admin, booked, db => {
    db.deliveries.put(1, Private("1", parcel_for(customer)))
    if act is some(it) {
      db.add_intervention(1, Intervention { ..recall_by("dayo"), act: it })
    }
  })
}

test "every correction is recorded, just as it happened" {
  (job, is_out) = each((Job { booked_at: noon }, false), (riding_job(), true))
  (ngozi, tunde, femi) = (parcel_for("Ngozi"), parcel_for("Tunde"), parcel_for("Femi"))
  expect broken_by_correction(job, "Tunde", :correction(ngozi, tunde, is_out)) == ""
  expect broken_by_correction(job, "Ngozi", none) == ""
  expect broken_by_correction(job, "Tunde", none) == "every correction is recorded"

  untrue = [
    broken_by_correction(job, "Tunde", :correction(femi, tunde, is_out)),
    broken_by_correction(job, "Tunde", :correction(ngozi, femi, is_out)),
    broken_by_correction(job, "Tunde", :correction(ngozi, tunde, not is_out)),
    broken_by_correction(job, "Ngozi", :correction(ngozi, ngozi, is_out)),
  ]
  expect untrue.all(it => it.contains("who did what"))
}

// Gives job 1 this time, and saves a record of `act`, if there is one.
fn broken_by_retiming(job: Job, user_id: Str, role: Role, agreed: AgreedTime, act: Act?) -> Text {
  broken_by(user_id, role, state_with(job), db => {
    db.put_job(1, Job { ..job, agreed })
    if act is some(it) {
      failures_before = job.failures.size
      db.add_intervention(1, Intervention {
        author_id: user_id,
        at: noon,
        failures_before,
        act: it,
      })
    }
  })
}

fn broken_by_setting(job: Job, user_id: Str, role: Role, agreed: AgreedTime = by_two) -> Text {
  broken_by_retiming(job, user_id, role, agreed, :retiming(job.agreed, agreed))
}

const by_two = AgreedTime { end: noon + 2h }

test "only a dispatcher or an open cause's owner can change an agreed time, and only at base" {
  expect broken_by_setting(fixed_job(), "dayo", :dispatcher) == ""
  expect broken_by_setting(held_job(), "amaka", :office) == ""
  outcomes = [
    broken_by_setting(held_job(), "bisi", :office),
    broken_by_setting(fixed_job(), "amaka", :office),
    broken_by_setting(riding_job(), "dayo", :admin),
    broken_with(:working(:rider), fixed_job(), "dayo", :admin, (it, rider_id) => {
      (it.progress, it.agreed) = (:riding(Ride { rider_id, sent_at: noon }), by_two)
    }),
  ]

  expect outcomes.all(it => it.contains("can change an agreed time"))
}

test "a new agreed time is a valid one" {
  expect broken_by_setting(fixed_job(), "dayo", :admin, agreed: AgreedTime { end: noon + 720h })
    == ""
  agreed = each(
    AgreedTime { start: noon },
    AgreedTime { end: noon + 720h + 1m },
    AgreedTime { end: noon + 61s },
    AgreedTime { start: noon + 1s, end: noon + 1h },
    AgreedTime { start: noon + 1h, end: noon + 1h },
  )

  expect broken_by_setting(fixed_job(), "dayo", :admin, agreed: agreed).contains("a valid one")
  expect broken_by("dayo", :admin, State {}, db => db.put_job(1, Job { booked_at: noon, agreed }))
    .contains("a valid one")
}

test "every change of an agreed time is recorded, just as it happened" {
  (job, no_time, by_three) = (fixed_job(), AgreedTime {}, AgreedTime { end: noon + 3h })
  booking = Job { booked_at: noon, agreed: by_two }
  unrecorded = [
    broken_by_retiming(job, "dayo", :admin, by_two, none),
    broken_by_retiming(booking, "dayo", :admin, no_time, none),
    broken_by("dayo", :admin, State {}, db => db.put_job(1, booking)),
  ]
  expect unrecorded.all(it => it == "every change of an agreed time is recorded")

  untrue = [
    broken_by_retiming(job, "dayo", :admin, by_two, :retiming(by_three, by_two)),
    broken_by_retiming(job, "dayo", :admin, by_two, :retiming(no_time, by_three)),
    broken_by_retiming(booking, "dayo", :admin, by_two, :retiming(by_two, by_two)),
    broken_by("dayo", :admin, State {}, db => {
      db.put_job(1, booking)
      db.add_intervention(1, Intervention { ..recall_by("dayo"), act: :retiming(by_three, by_two) })
    }),
  ]
  expect untrue.all(it => it.contains("who did what"))
}

test "an intervention is never removed or rewritten, even by an admin" {
  var saved = state_with(Job { booked_at: noon })
  saved.interventions.put((1, 0), recall_by("bisi"))
  outcomes = [
    broken_by("dayo", :admin, saved, db => db.interventions.remove((1, 0))),
    broken_by("dayo", :admin, saved, db => db.interventions.put((1, 0), recall_by("dayo"))),
  ]

  expect outcomes.all(it => it.contains("never removed or rewritten"))
}

test "only a dispatcher can set someone else's name" {
  expect broken_by("musa", :rider, State {}, db => db.names.put("musa", "Musa")) == ""
  expect broken_by("dayo", :dispatcher, State {}, db => db.names.put("musa", "Musa")) == ""
  expect broken_by("bisi", :office, State {}, db => db.names.put("musa", "Musa")).contains("name")
}

test "an invitation is recorded in the name of whoever sent it" {
  expect broken_by("dayo", :dispatcher, State {}, db => db.inviters.put("ann", "dayo")) == ""
  expect broken_by("tola", :admin, State {}, db => db.inviters.put("ann", "dayo")).contains("sent")
}

test "only an admin can give someone a role" {
  role = each(Role.rider, Role.office, Role.dispatcher, Role.admin)
  var tx = saved_state.fake_tx("dayo", noon, role.rank())
  id = members.add_account(edit tx, "ann", members.no_password(), database).id
  members.set_role(edit tx, id, each(0, 1), members.allowed_by_app(), database)
  saved_state.run_rules(State {}, State {}, edit tx)
  expect (tx.broken_rule is none) == (role is :admin)
}
