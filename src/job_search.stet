// Every job that there has been, a page at a time, for finding one when a customer rings.
import calls
import fields
import text_search
import extra/data_table { Query, ServerPage }
import extra/text_order
import server/backend { Now, User }
import ../share/delivery { Delivery, is_phone_number, plain_phone }
import ../share/stage { Stage }
import ./access
import ./state { State }

// In bytes. Reading a query's words or filters takes time that grows with the square of their
// number. This has room for all of a job's longest details, with every stage ticked.
const max_query_size = 2_000

pub data JobRow {
  number: Int,
  customer: Text,
  address: Text,
  area: Text,
  stage: Stage,
  wasted_trips: Int,
  booked_at: Moment,
}

pub JobRow is fields.Fields

export query find(user: User, db: State, now: Now, query: Query) -> ServerPage<JobRow> {
  if query.search.size + query.filter.size + query.sort.size > max_query_size {
    fail calls.invalid("That search is too long.")
  }

  words = query.search_words().map(word => Word { text: word, as_phone: plain_phone(word) })
  stages = query.filter_values("stage")
  is_by_phone = is_phone_number(plain_phone(query.search))
  var rows = List<JobRow>()
  for number, job in access.all_jobs(db, user) {
    stage = job.stage(now)
    if not stages.is_empty() and not stages.has(stage.name) { continue }
    delivery = access.delivery_of(db, user, number)
    has_phone = is_by_phone and matches_phone(delivery.phone, query.search)
    if not has_phone and not has_words(number, delivery, words) { continue }
    Delivery { customer, address, area, .. } = delivery
    wasted_trips = job.failures.size
    rows.push(JobRow {
      number,
      customer,
      address,
      area,
      stage,
      wasted_trips,
      booked_at: job.booked_at,
    })
  }

  sort(edit rows, query.order("-number"))
  query.page_of(rows)
}

// A word may be part of a pasted number. But it's sought as it is too, since a name or an address
// keeps the characters that a number loses.
data Word { text: Text, as_phone: Text }

fn has_words(number: Int, delivery: Delivery, words: [Word]) -> Bool {
  if words.is_empty() { return true }
  Delivery { customer, phone, address, area, parcel, .. } = delivery
  phones = "{phone} {digits(phone)}"
  text = text_search.fold("{number} {customer} {address} {area} {parcel} {phones}")
  words.all(word => text.contains(word.text) or phones.contains(word.as_phone))
}

// A number is found however its digits are grouped, and with or without Nigeria's code.
fn matches_phone(phone: Str, sought: Str) -> Bool {
  digits(phone).contains(digits(sought)) or national_digits(phone) == national_digits(sought)
}

fn digits(phone: Str) -> Text { phone.bytes.filter(byte => byte.is_digit()).utf8_lossy() }

fn national_digits(phone: Str) -> Text {
  all = digits(phone)
  national = all.strip_prefix("00234") else all.strip_prefix("234") else all[..]
  national.strip_prefix("0") else national
}

// The rows begin in the order of their numbers, which is also the order that they were booked in.
fn sort(edit rows: List<JobRow>, order: data_table.Sort) {
  match order.field {
    "customer" => text_order.sort_by(edit rows, row => row.customer)
    "area" => text_order.sort_by(edit rows, row => row.area)
    "stage" => rows.sort_by(row => Int(row.stage))
    "wasted_trips" => rows.sort_by(row => row.wasted_trips)
    else => {}
  }

  if order.is_descending { rows.reverse() }
}
