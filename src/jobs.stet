// What the office reads about jobs, and corrections to their details.
import calls { Edit }
import server/backend { Tx, User }
import server/private_rows { Private }
import ../share/delivery { Delivery }
import ./access
import ./job_view { ShownJob }
import ./state { State }

export query one(user: User, db: State, number: Int) -> ShownJob {
  job_view.shown(db, user, number, access.job(db, user, number))
}

// allow(mass-assignment): whoever may correct a Delivery may set all of it.
export mutation correct(
  user: User,
  edit db: State,
  edit tx: Tx,
  number: Int,
  change: Edit<Delivery>,
) -> Delivery {
  claim identical(db.saved_jobs(), old db.saved_jobs()) and identical(db.names, old db.names)
  claim if succeeds { db.deliveries.differs_only_at(old db.deliveries, number) }
  claim if succeeds { access.is_delivery_of(db, number, result) }

  corrected = change.over(access.delivery_to_correct(db, user, tx, number))
  db.deliveries.put(number, Private("{number}", corrected))
  corrected
}
