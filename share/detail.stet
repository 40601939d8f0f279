// The parts of a Delivery, as a job's history names them.
import ./delivery { Delivery }

pub table Detail | label: Str {
  customer       | "Customer"
  phone          | "Phone"
  address        | "Address"
  area           | "Area"
  parcel         | "Parcel"
  directions     | "Directions"
}

pub fn Detail.text_in(self, delivery: Delivery) -> Text {
  match self {
    :customer => delivery.customer
    :phone => delivery.phone
    :address => delivery.address
    :area => delivery.area
    :parcel => delivery.parcel
    :directions => delivery.directions
  }
}

pub data ChangedDetail { key detail: Detail, was: Text, now: Text }

pub fn changes(was: Delivery, now: Delivery) -> List<ChangedDetail> {
  // No correction looks as if it changed nothing, even once a Delivery has another field.
  claim result.is_empty() == (was == now)
  claim every it in result { it.was != it.now }

  Detail.all
    .map(detail => ChangedDetail { detail, was: detail.text_in(was), now: detail.text_in(now) })
    .filter(it => it.was != it.now)
}

test "each detail is shown under its own name" {
  was = Delivery { customer: "c", phone: "1111111", address: "ad", area: "ar", parcel: "p" }
  now = Delivery {
    customer: "C",
    phone: "2222222",
    address: "AD",
    area: "AR",
    parcel: "P",
    directions: "D",
  }

  expect changes(was, now).map(it => "{it.detail.label}: {it.was} > {it.now}") == [
    "Customer: c > C",
    "Phone: 1111111 > 2222222",
    "Address: ad > AD",
    "Area: ar > AR",
    "Parcel: p > P",
    "Directions:  > D",
  ]
}
