// What the owner of a cause sees and does.
import server/backend { Tx, User }
import ../share/note { Explanation }
import ../share/reason { Reason }
import ./access
import ./causes
import ./job { Entry }
import ./state { State }

// Records a fix. A cause belongs to one trip, so an old screen can't clear a later trip's.
export mutation clear(
  user: User,
  edit db: State,
  edit tx: Tx,
  number: Int,
  trip: Int,
  reason: Reason,
  text: Explanation,
) {
  var job = access.job(db, user, number)
  causes.clear(edit job, trip, reason, Entry { author_id: tx.user_id, at: tx.now, text })
  db.jobs.put(number, job)
}
