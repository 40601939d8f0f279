// These tests break each rule in `State.rules` on purpose. The mutations never do, so nothing else
// would notice if a rule were weakened or removed.
import ./dispatch { parcel_for }

fn is_allowed(user_id: Str, role: Role, make_edit: fn(edit State)) -> Bool {
  before = State {}
  var after = copy before, tx = saved_state.fake_tx(user_id, Moment.epoch(), role.rank())
  make_edit(edit after)
  saved_state.run_rules(before, after, edit tx)
  tx.broken_rule is none
}

test "only a dispatcher can set someone else's name" {
  expect is_allowed("ann", :rider, db => db.names.put("ann", "Ann"))
  expect not is_allowed("bo", :office, db => db.names.put("ann", "Ann"))
  expect is_allowed("bo", :dispatcher, db => db.names.put("ann", "Ann"))
}

test "only a dispatcher can book a job" {
  row = Private("1001", parcel_for("Ngozi"))
  expect is_allowed("bo", :dispatcher, db => db.deliveries.put(1001, row))
  expect not is_allowed("bo", each(:rider, :office), db => db.deliveries.put(1001, row))
}
