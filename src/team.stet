// Who can be given work. Riders get jobs, and everyone else can get causes.
import calls
import unicode
import server/backend { Staff, Tx, User }
import server/members { Member }
import ./access
import ./account { name_of }
import ./roles
import ./state { database }

// `load` is how many jobs a rider is out with, or how many open causes someone in the office has.
// `email` is none unless another in the same list has their name.
pub data Colleague { key id: Text, name: Text, email: Text?, load: Int }

pub data Team { riders: List<Colleague> = [], office: List<Colleague> = [] }

// Accounts aren't in the State, so this reads both from the database.
export query current(staff: Staff) -> Team {
  db = database.state()
  jobs = access.open_jobs(db, User.of_staff(staff)).values()
  var team = Team {}
  for member in database.members().list().items.sorted_by(it => name_of(db, it.id)) {
    (id, name, email) = (copy member.id, name_of(db, member.id), copy member.name)
    if can_ride(member) {
      team.riders.push(Colleague { id, name, email, load: jobs.count(job => job.rider_id() == id) })
    } else if can_own(member) {
      team.office.push(Colleague { id, name, email, load: jobs.sum(job => job.open_causes_of(id)) })
    }
  }

  keep_emails_of_namesakes(edit team.riders)
  keep_emails_of_namesakes(edit team.office)
  team
}

fn keep_emails_of_namesakes(edit colleagues: List<Colleague>) {
  var counts = Map<Text, Int>()
  for colleague in colleagues { counts.get_or_insert(name_key(colleague.name), 0) += 1 }
  for edit colleague in colleagues {
    if counts.get(name_key(colleague.name)) == 1 { colleague.email = none }
  }
}

// Names are the same if they differ only in capitals or spaces.
fn name_key(name: Str) -> Text { unicode.name_key(unicode.words(name).join("")) }

fn is_working(member: Member) -> Bool { not member.disabled and not member.invited }

fn can_ride(member: Member) -> Bool {
  is_working(member) and roles.with_rank(member.role) is :rider
}

fn can_own(member: Member) -> Bool {
  is_working(member) and roles.with_rank(member.role) is not :rider
}

pub fn check_can_own(tx: Tx, id: Str) {
  if tx.members.get(id) is some(member) and can_own(member) { return }
  fail calls.invalid("That person isn't in the office now. Choose another.")
}

pub fn check_can_ride(tx: Tx, id: Str) {
  if tx.members.get(id) is some(member) and can_ride(member) { return }
  fail calls.invalid("That person isn't one of the riders now. Choose another.")
}
