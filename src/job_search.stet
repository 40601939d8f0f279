// Every job that there has been, a page at a time, for finding one when a customer rings.
import calls
import fields
import extra/data_table { Query, ServerPage }
import extra/text_order
import server/backend { Now, User }
import ../share/delivery { Delivery }
import ../share/stage { Stage }
import ./access
import ./search_terms { SearchTerms }
import ./state { State }

// In bytes. Reading a query's words or filters takes time that grows with the square of their
// number. This has room for all of a job's longest details, with every stage ticked.
const max_query_size = 2_000

pub data JobRow {
  number: Int,
  customer: Text,
  address: Text,
  area: Text,
  stage: Stage,
  wasted_trips: Int,
  booked_at: Moment,
}

pub JobRow is fields.Fields

export query find(user: User, db: State, now: Now, query: Query) -> ServerPage<JobRow> {
  if query.search.size + query.filter.size + query.sort.size > max_query_size {
    fail calls.invalid("That search is too long.")
  }

  terms = SearchTerms(query.search)
  stages = query.filter_values("stage")
  var rows = List<JobRow>()
  for number, job in access.all_jobs(db, user) {
    stage = job.stage(now)
    if not stages.is_empty() and not stages.has(stage.name) { continue }
    delivery = access.delivery_of(db, user, number)
    if not terms.finds(number, delivery) { continue }
    Delivery { customer, address, area, .. } = delivery
    wasted_trips = job.failures.size
    rows.push(JobRow {
      number,
      customer,
      address,
      area,
      stage,
      wasted_trips,
      booked_at: job.booked_at,
    })
  }

  sort(edit rows, query.order("-number"))
  query.page_of(rows)
}

// The rows begin in the order of their numbers, which is also the order that they were booked in.
fn sort(edit rows: List<JobRow>, order: data_table.Sort) {
  match order.field {
    "customer" => text_order.sort_by(edit rows, row => row.customer)
    "area" => text_order.sort_by(edit rows, row => row.area)
    "stage" => rows.sort_by(row => Int(row.stage))
    "wasted_trips" => rows.sort_by(row => row.wasted_trips)
    else => {}
  }

  if order.is_descending { rows.reverse() }
}
