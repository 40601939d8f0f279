// What a dispatcher does. Each export takes `Staff`, so the server refuses everyone else.
import server/backend { Now, Staff }
import server/private_rows { Private }
import ../share/delivery { Delivery }
import ./job { Job }
import ./state { State }

// Numbers begin here so that they're all as long as each other on a parcel's label.
const first_number = 1001

// Returns the new job's number.
// allow(mass-assignment): a dispatcher is meant to set all of a Delivery.
export mutation book(_: Staff, edit db: State, now: Now, delivery: Delivery) -> Int {
  number = first_number + db.jobs.size()
  db.jobs.insert(number, Job { booked_at: now })
  db.deliveries.insert(number, Private("{number}", delivery))
  number
}
