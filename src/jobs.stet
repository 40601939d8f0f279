// What the office reads about jobs, and corrections to their details.
import calls { Edit }
import server/backend { Now, Tx, User }
import server/private_rows { Private }
import ../share/delivery { TypedDelivery }
import ./access
import ./intervention { Intervention }
import ./job_view { ShownJob }
import ./state { State }

export query one(user: User, db: State, now: Now, number: Int) -> ShownJob {
  job_view.shown(db, user, number, access.job(db, user, number), now)
}

// allow(mass-assignment): whoever may correct a Delivery may set all of it.
export mutation correct(
  user: User,
  edit db: State,
  edit tx: Tx,
  number: Int,
  change: Edit<TypedDelivery>,
) -> TypedDelivery {
  claim identical(db.saved_jobs(), old db.saved_jobs()) and identical(db.names, old db.names)
  claim if succeeds { db.deliveries.differs_only_at(old db.deliveries, number) }
  claim if succeeds { access.is_delivery_of(db, number, result.plain()) }

  was = access.delivery_to_correct(db, user, tx, number)
  corrected = change.over(was.typed()).plain()
  if corrected == was { return was.typed() }

  job = access.job(db, user, number)
  db.deliveries.put(number, Private("{number}", corrected))
  is_during_ride = job.progress is :riding(_)
  db.add_intervention(number, Intervention(tx, job, :correction(was, corrected, is_during_ride)))
  corrected.typed()
}
