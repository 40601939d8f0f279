// A few days' work with a job at every stage, for the tests that read screens back and for
// pictures.
//
//   Job   Trips, from Monday to Wednesday                      Now
//   1001  Mon delivered                                        delivered
//   1002  Mon directions + phone, Tue directions,              delivered
//         Wed delivered
//   1003  Mon payment                                          canceled
//   1004  Tue shop closed, Wed shop closed + gate              needs a decision
//   1005  Tue directions                                       with Musa
//   1006  Wed packing (Bisi's) + wrong item (nobody's)         needs an owner
//   1007  Wed directions (Amaka's) + phone (cleared)           being fixed
//   1008  Tue packing (cleared)                                ready
//   1009                                                       ready
//   1010                                                       with Emeka
import server/scenarios { wait }
import ../share/delivery { TypedDelivery }
import ./crew { Crew, hire_crew }
import ./dispatch

table Booking | customer: delivery.Customer | address: delivery.Address | area: delivery.Area
    | parcel: delivery.Parcel {
  tunde  | "Tunde Bakare"      | "22 Bode Thomas Street"    | "Surulere"        | "Phone charger"
  ngozi  | "Ngozi Eze"         | "5 Olaiya Close"           | "Ikeja"           | "Lace, six yards"
  femi   | "Femi Adeyemi"      | "90 Awolowo Road"          | "Ikoyi"           | "Wristwatch"
  basira | "Iya Basira Stores" | "Shop 41, Tejuosho Market" | "Yaba"            | "Two cartons of soap"
  halima | "Halima Sani"       | "17 Admiralty Way"         | "Lekki Phase 1"   | "Baby formula"
  chidi  | "Chidi Okafor"      | "3 Diya Street"            | "Gbagada"         | "Glass blender"
  kemi   | "Kemi Balogun"      | "Block C, 4th Avenue"      | "Festac"          | "School books"
  grace  | "Grace Pharmacy"    | "60 Ogudu Road"            | "Ojota"           | "Cough syrup, one carton"
  seun   | "Seun Ajayi"        | "8 Adeola Odeku Street"    | "Victoria Island" | "Signed contract"
  zainab | "Zainab Bello"      | "12 Mobolaji Johnson Road" | "Maryland"        | "Shoes"
}

// It ends on Wednesday, a little after noon in Lagos.
pub fn busy_week() -> Crew {
  crew = hire_crew()
  for booking in Booking.all {
    _ = crew.dayo.client.send(Server.dispatch.book(TypedDelivery {
      customer: booking.customer,
      phone: "0803 555 01{(Int(booking) + 1).zero_pad(2)}",
      address: booking.address,
      area: booking.area,
      parcel: booking.parcel,
    }))
  }

  monday(crew)
  wait(22h)
  tuesday(crew)
  wait(22h)
  wednesday(crew)
  crew
}

fn monday(crew: Crew) {
  crew.deliver(1001)
  crew.waste_trip(1002, [:unclear_directions, :phone_unreachable], "There are two Olaiya Closes.")
  crew.waste_trip(1003, [:payment_not_ready])
  crew.dayo.client.send(Server.dispatch.cancel(crew.seen(1003), "He no longer wants it."))
  wait(2h)
  crew.fix(1002, :unclear_directions, crew.amaka, "It's the one off Allen Avenue.")
  crew.fix(1002, :phone_unreachable, crew.bisi, "Her phone is charged now.")
}

fn tuesday(crew: Crew) {
  crew.waste_trip(1002, [:unclear_directions], "No house numbers on the close.")
  crew.waste_trip(1004, [:shop_closed], "Locked at 10.")
  crew.waste_trip(1005, [:unclear_directions])
  crew.waste_trip(1008, [:damaged_packing], "The carton got wet.")
  wait(1h)
  crew.try_again(1002, "Have her send a map pin.")
  crew.fix(1002, :unclear_directions, crew.amaka, "Blue gate after the Mountain of Fire church.")
  crew.fix(1004, :shop_closed, crew.amaka, "She says she opens by 9 every day.")
  wait(3h)
  crew.fix(1005, :unclear_directions, crew.amaka, "Turn in at the Total station. Third gate.")
  crew.fix(1008, :damaged_packing, crew.bisi, "New carton, wrapped in nylon.")
}

fn wednesday(crew: Crew) {
  crew.deliver(1002)
  crew.waste_trip(1004, [:shop_closed, :stopped_at_gate], "The whole row is locked for sanitation.")
  crew.waste_trip(1006, [:damaged_packing, :wrong_item], "The jug is cracked, and she ordered red.")
  crew.waste_trip(1007, [:unclear_directions, :phone_unreachable], "Three blocks are marked C.")
  crew.give(1006, :damaged_packing, crew.bisi)
  crew.give(1007, :unclear_directions, crew.amaka)
  wait(30m)
  crew.fix(1007, :phone_unreachable, crew.bisi, "Ring her son on 0805 555 0177.")
  crew.send(1005, crew.musa)
  crew.send(1010, crew.emeka)
  wait(10m)
}
