// What the server saves, and the rules that it follows. Rows are held in memory, and each change is
// synced to a log on disk before the reply is sent.
import server/members
import server/private_rows { Private }
import server/saved_state { Tx }
import server/store
import ../share/agreed_time { AgreedTime }
import ../share/delivery { Delivery }
import ./intervention { Act, Intervention }
import ./job { Job }
import ./job_rules
import ./roles { Role }

// A form shows the message that follows each `where`.
pub type UserName = Text
  where not it.is_blank() and it.char_count() <= 100, "Enter a name of up to 100 characters."

// These keep the screens from reading every job that there has ever been.
pub data JobIndexes {
  is_closed: store.Index<Bool>,
  rider: store.Index<Text>,
  last_worked: store.Index<Moment>,
  past_rider: store.Index<(Text, Moment)>,  // with when the job was last worked on
}

pub JobIndexes is store.Indexes<Int, Job> {
  fn add_keys(edit self, _number: Int, job: Job) {
    @is_closed.add(job.is_closed())
    if job.rider_id() is some(id) { @rider.add(id) }
    worked_at = job.last_worked_at() else return
    @last_worked.add(worked_at)
    add_past_riders(edit @past_rider, job, worked_at)
  }
}

// This loop is apart from `add_keys`, so that a proof knows which rows the other indexes find.
fn add_past_riders(edit index: store.Index<(Text, Moment)>, job: Job, worked_at: Moment) {
  for id in Set.of(job.trips().map(trip => trip.rider_id)) { index.add((id, worked_at)) }
}

pub type Jobs = store.Table<Int, Job, store.InMemory, JobIndexes>

pub type State {
  // By user id. Show these to others, and not email addresses.
  pub names: store.Table<Text, UserName> = store.Table(),
  // Who last invited each member, both by user id. Older invitations have no row.
  pub inviters: store.Table<Text, Text> = store.Table(),
  // By number. It's private, since notes and fixes hold customers' phone numbers and addresses too.
  jobs: store.Table<Int, Job, store.InMemory, JobIndexes> = store.Table(),
  pub deliveries: store.Table<Int, Private<Delivery>> = store.Table(),  // by job number
  // By job number, and then by how many that job had before.
  interventions: store.Table<(Int, Int), Intervention> = store.Table(),
}

pub State is store.Tables

// This is the only way to read a saved job. main.stet lists the functions that may call it.
pub fn State.saved_jobs(self) -> read Jobs { @jobs }

// Numbers begin here so that they're all as long as each other on a parcel's label.
const first_number = 1001

// Returns its number.
pub fn State.add_job(edit self, take job: Job) -> Int {
  number = first_number + @jobs.size()
  @jobs.insert(number, job)
  number
}

pub fn State.put_job(edit self, number: Int, take job: Job) { @jobs.put(number, job) }

// This is the only way to read a job's interventions, and main.stet says who may call it. The
// oldest is first.
pub fn State.saved_interventions(self, number: Int) -> List<Intervention> {
  @interventions.all().under(number).values()
}

pub fn State.add_intervention(edit self, number: Int, take intervention: Intervention) {
  @interventions.insert(@next_intervention(number), intervention)
}

pub fn State.intervention_count(self, number: Int) -> Int { @interventions.count_under(number) }

fn State.next_intervention(self, number: Int) -> (Int, Int) {
  (number, @intervention_count(number))
}

// For claims. It returns the job as it was and as it is, or none if any other row has changed too.
pub spec fn changed_job(before: State, after: State, number: Int) -> (Job, Job)? {
  if not identical(after, State { ..before, jobs: after.jobs }) { return none }
  if not after.jobs.differs_only_at(before.jobs, number) { return none }
  (try before.jobs.row(number), try after.jobs.row(number))
}

// The same, for a step that also adds an intervention. The rules below say exactly what that holds.
pub spec fn intervened_job(before: State, after: State, number: Int) -> (Job, Job)? {
  changed_job(State { ..before, interventions: after.interventions }, after, number)
}

pub const database = saved_state.Database<State>.new()

// Users sign in with an email address that they've shown is theirs. Their session is in a cookie.
pub const store_options: saved_state.Options = saved_state.Options {
  members: members.Options {
    token_transport: :cookie,
    names: :confirmed_emails,
    // So that an admin who leaves can be removed by another. Any admin can then demote or disable
    // the rest.
    top_role: Role.admin.rank(),
  },
}

pub State is saved_state.Stored {
  keeps_members = true
  keeps_jobs = true
  staff_role = Role.dispatcher.rank()  // The lowest rank for an export that takes `Staff`.

  // This runs after every change, whichever mutation, job or sign-up made it. If a rule is broken,
  // nothing is saved, and the log names the first.
  fn rules(before: State, after: State, edit tx: Tx) {
    // A new table won't compile until it's listed here, so that it isn't left without rules.
    State { names: _, inviters: _, jobs: _, deliveries: _, interventions: _ } = after

    // A job begins with no history and is never removed, so the rules about edits see all of it
    // being made. This rule has to stay here: the prover only passes the `proved require` lines
    // below on to the mutations if this function has one of its own.
    is_history_kept = after.jobs.all_changes(before.jobs, (_, old_job, new_job) => {
      later = new_job else return false
      earlier = old_job else return later.failures.is_empty() and later.progress is :at_base
      job_rules.keeps_history(earlier, later) and job_rules.stays_closed(earlier, later)
    })

    kept_history = tx.keeps_rule("a job's history is never rewritten", is_history_kept)
    proved require kept_history

    guard_accounts(before, after, edit tx)
    guard_trips(before, after, edit tx)
    guard_names_and_dates(before, after, edit tx)
    guard_dispatching(before, after, edit tx)
    guard_causes(before, after, edit tx)
    guard_details(before, after, edit tx)
    guard_agreed_times(before, after, edit tx)
    guard_interventions(before, after, edit tx)
  }

  // These are true of every saved job, and a release tests them on the rows that it starts with.
  fn invariants(before: State, after: State, edit checks: saved_state.Checks) {
    all_cleared = after.jobs.all_new_values(
      before.jobs,
      job => job_rules.goes_out_only_when_cleared(job),
      holds => holds,
    )
    kept_all_cleared = checks.keeps_rule("no job goes out while a cause is open", all_cleared)
    proved require kept_all_cleared

    all_decided = after.jobs.all_new_values(
      before.jobs,
      job => job_rules.goes_out_only_when_decided(job),
      holds => holds,
    )
    kept_all_decided =
      checks.keeps_rule("no job goes out after a repeat without a decision", all_decided)
    proved require kept_all_decided

    all_in_time = after.jobs.all_new_values(
      before.jobs,
      job => job_rules.goes_out_only_in_time(job),
      holds => holds,
    )
    kept_all_in_time = checks.keeps_rule(
      "no job goes out over two hours before its agreed start, or once its agreed end has come",
      all_in_time,
    )
    proved require kept_all_in_time

    no_reason_twice = after.jobs.all_new_values(
      before.jobs,
      job => job_rules.has_each_reason_once(job),
      holds => holds,
    )
    kept_no_reason_twice = checks.keeps_rule("no trip has the same reason twice", no_reason_twice)
    proved require kept_no_reason_twice
  }
}

// ## The rules for a change, by subject
//
// `keeps_rule` tests a rule as each change is saved. The `proved require` after it has the prover
// show that no mutation ever breaks it.

fn guard_accounts(before: State, after: State, edit tx: Tx) {
  only_own_name = after.names.all_changes(before.names, (id, _, _) => id == tx.user_id)
  tx.guard_rule("only a dispatcher can set someone else's name", only_own_name or is_dispatcher(tx))

  only_as_self = after.inviters.all_changes(before.inviters, (_, _, sender_id) => {
    sender_id is none or sender_id == tx.user_id
  })

  tx.guard_rule("an invitation is recorded in the name of whoever sent it", only_as_self)

  only_admins = tx.members.new_roles().is_empty() or tx.role >= Role.admin.rank()
  tx.guard_rule("only an admin can give someone a role", only_admins)
}

fn guard_trips(before: State, after: State, edit tx: Tx) {
  only_riders = all_job_edits(before, after, (_, earlier, later) => {
    job_rules.only_its_rider_reports(earlier, later, tx.user_id)
  })

  kept_only_riders = tx.keeps_rule("only a job's rider can say how its trip went", only_riders)
  proved require kept_only_riders

  ends_once = all_job_edits(before, after, (_, earlier, later) => {
    job_rules.ends_each_ride_once(earlier, later)
  })

  kept_ends_once = tx.keeps_rule("a ride ends once, and in one way", ends_once)
  proved require kept_ends_once

  is_judged = all_job_edits(before, after, (_, earlier, later) => {
    job_rules.judges_by_its_time(earlier, later)
  })

  kept_judged = tx.keeps_rule("a failed trip is judged by the time that its job had", is_judged)
  proved require kept_judged
}

fn guard_names_and_dates(before: State, after: State, edit tx: Tx) {
  is_signed = all_job_edits(before, after, (_, earlier, later) => {
    job_rules.is_signed_by(earlier, later, tx.user_id)
  })

  kept_signed = tx.keeps_rule("a step is recorded in the name of whoever took it", is_signed)
  proved require kept_signed

  is_dated = after.jobs.all_changes(before.jobs, (_, old_job, new_job) => {
    later = new_job else return true
    earlier = old_job else return later.booked_at == tx.now
    job_rules.is_dated(earlier, later, tx.now)
  })

  kept_dated = tx.keeps_rule("a step is recorded at the time that it was taken", is_dated)
  proved require kept_dated
}

fn guard_dispatching(before: State, after: State, edit tx: Tx) {
  only_dispatchers = is_dispatcher(tx)
    or after.jobs.all_changes(before.jobs, (_, old_job, new_job) => {
      (some(earlier), some(later)) = (old_job, new_job) else return false
      job_rules.needs_no_dispatcher(earlier, later)
    })

  kept_only_dispatchers = tx.keeps_rule(
    "only a dispatcher can book, send, hand over, recall, cancel, choose an owner or decide",
    only_dispatchers,
  )
  proved require kept_only_dispatchers

  only_to_riders = all_job_edits(before, after, (_, earlier, later) => {
    job_rules.goes_only_to_a_rider(earlier, later, tx.members)
  })

  kept_only_to_riders = tx.keeps_rule("a job goes only to a rider", only_to_riders)
  proved require kept_only_to_riders
}

fn guard_causes(before: State, after: State, edit tx: Tx) {
  only_owners = all_job_edits(before, after, (_, earlier, later) => {
    job_rules.only_owner_clears(earlier, later, tx.user_id)
  })

  kept_only_owners = tx.keeps_rule("only a cause's owner can clear it", only_owners)
  proved require kept_only_owners

  in_turn = all_job_edits(before, after, (_, earlier, later) => {
    job_rules.works_on_causes_in_turn(earlier, later)
  })

  kept_in_turn = tx.keeps_rule("no cause is worked on while its job awaits a decision", in_turn)
  proved require kept_in_turn

  only_to_office = all_job_edits(before, after, (_, earlier, later) => {
    job_rules.causes_go_only_to_the_office(earlier, later, tx.members)
  })

  kept_only_to_office = tx.keeps_rule("a cause goes only to the office", only_to_office)
  proved require kept_only_to_office

  are_owners_kept = all_job_edits(before, after, (_, earlier, later) => {
    job_rules.keeps_every_owner(earlier, later)
  })

  kept_owners = tx.keeps_rule("a cause keeps every owner that it has had", are_owners_kept)
  proved require kept_owners
}

fn guard_details(before: State, after: State, edit tx: Tx) {
  may_set_details = after.deliveries.all_changes(before.deliveries, (number, _, details) => {
    job = after.jobs.get(number) else return false
    details is not none and job_rules.may_set_details(job, tx.user_id, is_dispatcher(tx))
  })

  kept_may_set_details = tx.keeps_rule(
    "only a dispatcher or an open cause's owner can set an unfinished job's details",
    may_set_details,
  )
  proved require kept_may_set_details
}

fn guard_agreed_times(before: State, after: State, edit tx: Tx) {
  may_set_time = all_job_edits(before, after, (_, earlier, later) => {
    later.agreed == earlier.agreed
      or (later.progress is :at_base
        and job_rules.may_set_time(earlier, tx.user_id, is_dispatcher(tx)))
  })

  kept_may_set_time = tx.keeps_rule(
    "only a dispatcher or an open cause's owner can change an agreed time, and only at base",
    may_set_time,
  )
  proved require kept_may_set_time

  are_times_valid = after.jobs.all_changes(before.jobs, (_, old_job, new_job) => {
    agreed = time_of(new_job)
    agreed == time_of(old_job) or job_rules.can_be_agreed(agreed, tx.now)
  })

  kept_times_valid = tx.keeps_rule("a new agreed time is a valid one", are_times_valid)
  proved require kept_times_valid
}

// Each of the four kinds is recorded when it happens, stays as it is, and is true.
fn guard_interventions(before: State, after: State, edit tx: Tx) {
  are_times_recorded = after.jobs.all_changes(before.jobs, (number, old_job, new_job) => {
    time_of(new_job) == time_of(old_job)
      or added_act(before, after, number) is some(:retiming(_, _))
  })

  kept_times = tx.keeps_rule("every change of an agreed time is recorded", are_times_recorded)
  proved require kept_times

  are_recalls_recorded = all_job_edits(before, after, (number, earlier, later) => {
    not job_rules.is_recall(earlier, later) or added_act(before, after, number) is some(:recall(_))
  })

  kept_recalls = tx.keeps_rule("every recall is recorded", are_recalls_recorded)
  proved require kept_recalls

  are_handovers_recorded = all_job_edits(before, after, (number, earlier, later) => {
    not job_rules.is_handover(earlier, later)
      or added_act(before, after, number) is some(:handover(_, _))
  })

  kept_handovers = tx.keeps_rule("every handover is recorded", are_handovers_recorded)
  proved require kept_handovers

  are_corrections_recorded = after.deliveries.all_changes(before.deliveries, (number, was, _) => {
    was is none or added_act(before, after, number) is some(:correction(_, _, _))
  })

  kept_corrections = tx.keeps_rule("every correction is recorded", are_corrections_recorded)
  proved require kept_corrections

  are_untouched = after.interventions.all_old_rows(before.interventions, _ => false)
  kept_untouched = tx.keeps_rule("an intervention is never removed or rewritten", are_untouched)
  proved require kept_untouched

  are_true = after.interventions.all_changes(before.interventions, (key, _, added) => {
    it = added else return true
    key == before.next_intervention(key.0)
      and it.author_id == tx.user_id
      and it.at == tx.now
      and has_happened(before, after, key.0, it)
  })

  kept_true = tx.keeps_rule("an intervention says who did what, and when", are_true)
  proved require kept_true
}

// ## What those rules share

fn is_dispatcher(tx: Tx) -> Bool { tx.role >= Role.dispatcher.rank() }

// Whether `rule` holds of each job that this change edited, given its number and the job as it was
// and is. It skips a job that's added or removed, which the first of `State.rules` covers.
fn all_job_edits(before: State, after: State, rule: fn(Int, Job, Job) -> Bool) -> Bool {
  after.jobs.all_changes(before.jobs, (number, old_job, new_job) => {
    (some(earlier), some(later)) = (old_job, new_job) else return true
    rule(number, earlier, later)
  })
}

// What this change recorded as having been done to that job.
fn added_act(before: State, after: State, number: Int) -> Act? {
  after.interventions.get(before.next_intervention(number))?.act
}

// Whether this change did to that job just what the intervention says.
fn has_happened(before: State, after: State, number: Int, it: Intervention) -> Bool {
  later = after.jobs.get(number) else return false
  earlier = before.jobs.get(number)
    else return it.failures_before == 0 and is_retiming(it.act, AgreedTime {}, later.agreed)

  it.failures_before == earlier.failures.size and match it.act {
    :recall(ride) => earlier.progress == :riding(ride) and job_rules.is_recall(earlier, later)
    :correction(old_details, new_details, is_during_ride) => old_details != new_details
      and before.has_delivery(number, old_details)
      and after.has_delivery(number, new_details)
      and is_during_ride == (earlier.progress is :riding(_))
    :retiming(_, _) => is_retiming(it.act, earlier.agreed, later.agreed)
    :handover(ride, new_rider_id) => earlier.progress == :riding(ride)
      and job_rules.is_handover(earlier, later)
      and later.progress is :riding(next)
      and next.rider_id == new_rider_id
  }
}

fn is_retiming(act: Act, old_time: AgreedTime, new_time: AgreedTime) -> Bool {
  old_time != new_time and act == :retiming(old_time, new_time)
}

// A job has no agreed time before it's booked.
fn time_of(job: read Job?) -> AgreedTime { job?.agreed else AgreedTime {} }

fn State.has_delivery(self, number: Int, delivery: Delivery) -> Bool {
  @deliveries.get(number) is some(stored) and stored == Private(stored.owner, delivery)
}
