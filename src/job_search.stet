// Every job that there has been, a page at a time, for finding one when a customer rings.
import fields
import text_search
import extra/data_table { Query, ServerPage }
import extra/text_order
import server/backend { User }
import ../share/delivery { Delivery, dialed }
import ../share/stage { Stage }
import ./access
import ./state { State }

pub data JobRow {
  number: Int,
  customer: Text,
  address: Text,
  area: Text,
  stage: Stage,
  wasted_trips: Int,
  booked_at: Moment,
}

pub JobRow is fields.Fields

export query find(user: User, db: State, query: Query) -> ServerPage<JobRow> {
  (words, stages) = (query.search_words(), query.filter_values("stage"))
  var rows = List<JobRow>()
  for number, job in access.all_jobs(db, user) {
    stage = job.stage()
    if not stages.is_empty() and not stages.has(stage.name) { continue }
    delivery = access.delivery_of(db, user, number)
    if not has_words(number, delivery, words) { continue }
    Delivery { customer, address, area, .. } = delivery
    wasted_trips = job.failures.size
    rows.push(JobRow {
      number,
      customer,
      address,
      area,
      stage,
      wasted_trips,
      booked_at: job.booked_at,
    })
  }

  sort(edit rows, query.order("-number"))
  query.page_of(rows)
}

// A phone number is found however its digits were grouped.
fn has_words(number: Int, delivery: Delivery, words: [Text]) -> Bool {
  if words.is_empty() { return true }
  Delivery { customer, phone, address, area, parcel, .. } = delivery
  text = text_search.fold("{number} {customer} {address} {area} {parcel} {phone} {dialed(phone)}")
  words.all(word => text.contains(word))
}

// The rows begin in the order of their numbers, which is also the order that they were booked in.
fn sort(edit rows: List<JobRow>, order: data_table.Sort) {
  match order.field {
    "customer" => text_order.sort_by(edit rows, row => row.customer)
    "area" => text_order.sort_by(edit rows, row => row.area)
    "stage" => rows.sort_by(row => Int(row.stage))
    "wasted_trips" => rows.sort_by(row => row.wasted_trips)
    else => {}
  }

  if order.is_descending { rows.reverse() }
}
