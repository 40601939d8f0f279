// Who may see and do what. Queries and mutations get their rows from these functions, and don't
// test the user's role themselves. Whether a cause or a ride is theirs to end is part of that step,
// in causes.stet and trips.stet. The saved rules in state.stet make their own tests, on purpose.
import calls
import server/backend { Staff, Tx, User }
import server/members { Member }
import server/private_rows { Private }
import ../share/delivery { Delivery }
import ../share/lagos { Days }
import ./intervention { Intervention }
import ./job { Job, Outcome, Trip }
import ./job_rules
import ./roles { Role }
import ./state { Jobs, State }

pub fn is_in_office(user: User) -> Bool { user.role >= Role.office.rank() }

pub fn may_dispatch(user: User) -> Bool { user.role >= Role.dispatcher.rank() }

pub fn is_admin(rank: Int) -> Bool { rank >= Role.admin.rank() }

// ## Other people's accounts

// Staff who can't enable a disabled member can do nothing else to them either.
pub fn may_change(staff: Staff, member: Member) -> Bool {
  if member.disabled and not may_enable(staff.role, member) { return false }
  member.role < staff.role
    or (member.role == staff.role and is_admin(staff.role) and member.id != staff.id)
}

// Withdrawing an invitation takes away its role, and frees the address to be invited as a rider.
pub fn may_withdraw(staff: Staff, invitee: Member) -> Bool {
  is_admin(staff.role) or invitee.role == Role.rider.rank()
}

// Whoever is enabled has their old password, and anyone but a rider can then read every job.
pub fn may_enable(rank: Int, member: Member) -> Bool {
  is_admin(rank) or member.role == Role.rider.rank()
}

// ## The office, which sees every job

pub fn jobs_for_office(db: State, user: User) -> read Jobs? fails nothing {
  from db
  claim (result is not none) == (user.role >= Role.office.rank())

  if is_in_office(user) { db.saved_jobs() } else { none }
}

fn office_jobs(db: State, user: User) -> read Jobs {
  from db

  jobs_for_office(db, user) else fail calls.forbidden("Only the office can see or do that.")
}

pub fn job(db: State, user: User, number: Int) -> Job {
  office_jobs(db, user).get(number) else fail no_such_job(number)
}

pub fn all_jobs(db: State, user: User) -> Map<Int, Job> { office_jobs(db, user).all().to_map() }

// The jobs that are neither delivered nor canceled, by number, with the oldest first.
pub fn open_jobs(db: State, user: User) -> Map<Int, Job> {
  office_jobs(db, user).all_with_key(it => it.is_closed, false).to_map()
}

// The jobs that have had a trip end or a cause cleared since then.
pub fn jobs_worked_on_since(db: State, user: User, since: Moment) -> Map<Int, Job> {
  claim if succeeds {
    every number, found in result { db.saved_jobs().row(number) == found }
  }

  claim if succeeds {
    every number: Int {
      if db.saved_jobs().row(number) is some(found) and found.is_worked_on_since(since) {
        result.has(number)
      }
    }
  }

  office_jobs(db, user).all_by(it => it.last_worked).from(since).to_map()
}

pub fn interventions_on(db: State, user: User, number: Int) -> List<Intervention> {
  claim succeeds == (user.role >= Role.office.rank() and db.saved_jobs().row(number) is not none)

  _ = job(db, user, number)
  db.saved_interventions(number)
}

pub fn job_to_dispatch(db: State, _: Staff, number: Int) -> Job {
  db.saved_jobs().get(number) else fail no_such_job(number)
}

fn no_such_job(number: Int) -> calls.CallError { calls.not_found("There's no job {number}.") }

// ## Riders, who see only their own

// For claims. It's the saved job with this number, if it's out with this user now.
pub spec fn job_with(db: State, user: User, number: Int) -> Job? {
  found = try db.saved_jobs().row(number)
  if found.progress is :riding(ride) and ride.rider_id == user.id { found } else { none }
}

pub fn carried_jobs(db: State, user: User) -> Map<Int, Job> fails nothing {
  claim every number: Int { result.get(number) == job_with(db, user, number) }

  db.saved_jobs().all_with_key(it => it.rider, user.id).to_map()
}

pub fn find_carried(db: State, user: User, number: Int) -> Job? fails nothing {
  claim result == job_with(db, user, number)

  found = try db.saved_jobs().get(number)
  if found.rider_id() == user.id { found } else { none }
}

// The refusal is the same whether or not there's such a job, so it tells a rider nothing.
pub fn carried_job(db: State, user: User, number: Int) -> Job {
  find_carried(db, user, number) else fail calls.forbidden(
    "Job {number} isn't with you now. Ask dispatch if you still have the parcel."
  )
}

// All that a rider may still see of a trip once it's over. It has nothing that anyone wrote.
pub data OwnTrip { number: Int, trip: Int, ended_at: Moment, outcome: Outcome }

pub fn own_trips_in(db: State, user: User, days: Days) -> List<OwnTrip> fails nothing {
  claim every it in result { is_trip_of(db, user, it) and days.has(it.ended_at) }

  var own = List<OwnTrip>()
  for row in db.saved_jobs()
      .all_by(it => it.past_rider)
      .under(user.id)
      .from((user.id, days.start)) {
    for index, Trip { rider_id, ended_at, outcome } in row.value().trips() {
      if rider_id != user.id or not days.has(ended_at) { continue }
      own.push(OwnTrip { number: row.key(), trip: index + 1, ended_at, outcome })
    }
  }

  own
}

// This names every field and case, so that it won't compile if one is added that could hold a note.
spec fn is_trip_of(db: State, user: User, own: OwnTrip) -> Bool {
  OwnTrip { number, trip, ended_at, outcome } = own
  found = db.saved_jobs().row(number) else return false
  match outcome {
    :delivered => found.progress is :delivered(ride, at, _)
      and (ride.rider_id, at) == (user.id, ended_at)
      and trip == found.failures.size + 1
    :failed(reasons) => found.failures.get(trip - 1) is some(failure)
      and (failure.ride.rider_id, failure.at) == (user.id, ended_at)
      and reasons == failure.causes.map(cause => cause.reason)
  }
}

// ## Customers' details

// Returns why this user can't correct the job's details, or none if they can.
pub fn correction_refusal(user_id: Str, rank: Int, found: Job) -> Str? {
  claim (result is none)
    == job_rules.may_set_details(found, user_id, rank >= Role.dispatcher.rank())

  if found.is_closed() {
    return "This job is finished, so its details can't be changed."
  }

  if rank >= Role.dispatcher.rank() or found.open_causes_of(user_id) > 0 { return none }
  "Only a dispatcher, or the owner of an open cause, can correct a job's details."
}

// This goes by `tx`, as the saved rules do, since a proof doesn't know that it's the same user.
pub fn delivery_to_correct(db: State, user: User, tx: Tx, number: Int) -> Delivery {
  found = job(db, user, number)
  if correction_refusal(tx.user_id, tx.role, found) is some(why) { fail calls.forbidden(why) }
  delivery_of(db, user, number)
}

pub spec fn is_delivery_of(db: State, number: Int, delivery: Delivery) -> Bool {
  db.deliveries.row(number) is some(stored) and stored == Private(stored.owner, delivery)
}

// This is the only way to look inside a saved Delivery.
pub fn delivery_of(db: State, user: User, number: Int) -> Delivery {
  claim if succeeds and user.role < Role.office.rank() { job_with(db, user, number) is not none }
  claim if succeeds { is_delivery_of(db, number, result) }

  if not is_in_office(user) { _ = carried_job(db, user, number) }
  stored = db.deliveries.get(number) else fail no_such_job(number)
  stored.read(private_rows.read_as(stored.owner)) else panic("a row's owner can read it")
}

// ## Agreed times

// Returns why this user can't change the job's agreed time, or none if they can.
pub fn retiming_refusal(user_id: Str, rank: Int, found: Job) -> Str? {
  claim (result is none) == job_rules.may_set_time(found, user_id, rank >= Role.dispatcher.rank())

  if found.is_closed() {
    return "This job is finished, so its agreed time can't be changed."
  }

  if found.progress is :riding(_) {
    return "This job is on the road, so its agreed time can't be changed."
  }

  if correction_refusal(user_id, rank, found) is none { return none }
  "Only a dispatcher, or the owner of an open cause, can change a job's agreed time."
}

pub fn job_to_retime(db: State, user: User, tx: Tx, number: Int) -> Job {
  found = job(db, user, number)
  if retiming_refusal(tx.user_id, tx.role, found) is some(why) { fail calls.forbidden(why) }
  found
}
