// Who can be given work. Riders get jobs, and everyone else can get causes.
import calls
import server/backend { Tx }
import server/members { Member }
import ./roles

fn is_working(member: Member) -> Bool { not member.disabled and not member.invited }

fn can_ride(member: Member) -> Bool {
  is_working(member) and roles.with_rank(member.role) is :rider
}

fn can_own(member: Member) -> Bool {
  is_working(member) and roles.with_rank(member.role) is not :rider
}

pub fn check_can_own(tx: Tx, id: Str) {
  if tx.members.get(id) is some(member) and can_own(member) { return }
  fail calls.invalid("That person isn't in the office now. Choose another.")
}

pub fn check_can_ride(tx: Tx, id: Str) {
  if tx.members.get(id) is some(member) and can_ride(member) { return }
  fail calls.invalid("That person isn't one of the riders now. Choose another.")
}
