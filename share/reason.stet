// The reasons that a rider can tick when a trip fails, and what the office might do about each.

pub table Reason     | label: Str              | remedy: Str {
  unclear_directions | "Unclear directions"    | "Get a landmark and the nearest bus stop."
  shop_closed        | "Shop closed"           | "Find out when it's open."
  damaged_packing    | "Damaged packing"       | "Check the goods, and pack them again."
  customer_away      | "Customer not there"    | "Agree on a time, or on who else can sign."
  phone_unreachable  | "Phone not answered"    | "Get a number that works."
  payment_not_ready  | "Payment not ready"     | "Confirm a transfer, or that the cash is there."
  stopped_at_gate    | "Stopped at the gate"   | "Get an access code, or have security told."
  wrong_item         | "Wrong or missing item" | "Check the order, and swap the goods."
  road_blocked       | "Road flooded or shut"  | "Find another way in, or a place to meet."
  something_else     | "Something else"        | "Read the rider's note."
}
