// These tests break each rule in `State.rules` on purpose. The routes never do, so nothing else
// would notice if a rule were weakened or removed.
import ./samples

// Returns whether the rules let a member with no role make this edit, starting from a State in
// which Ann has one house.
fn is_allowed(user_id: Str, make_edit: fn(edit State)) -> Bool {
  var before = State {}
  before.houses.put("h", Private("ann", farmhouse()))
  var after = copy before, tx = saved_state.fake_tx(user_id, Moment.epoch())
  make_edit(edit after)
  saved_state.run_rules(before, after, edit tx)
  tx.broken_rule is none
}

fn farmhouse() -> House { House("1 Kamiyama", 1000, Moment.epoch()) }

test "only a registrar adds, removes or hands over a house" {
  expect is_allowed("ann", state => state.houses.put("h", Private("ann", farmhouse())))
  expect not is_allowed("ann", state => state.houses.put("new", Private("ann", farmhouse())))
  expect not is_allowed("ann", state => state.houses.remove("h"))
  expect not is_allowed("bo", state => state.houses.put("h", Private("bo", farmhouse())))
}

test "only its owner changes a house's budget" {
  thrifty = Private("ann", House("1 Kamiyama", 0, Moment.epoch()))
  expect is_allowed("ann", state => state.houses.put("h", thrifty))
  expect not is_allowed("bo", state => state.houses.put("h", thrifty))
}

test "nothing is ordered beyond the day's budget" {
  var house = farmhouse()
  house.add_room("kitchen", samples.kitchen, samples.midnight)
  _ = samples.indoors(edit house, 0, 0, 50)  // This orders 6 Wh of heat.
  house.budget = 6
  expect is_allowed("ann", state => state.houses.put("h", Private("ann", house)))
  house.budget = 5
  expect not is_allowed("ann", state => state.houses.put("h", Private("ann", house)))
}

const inspection = Visit {
  caretaker_id: "ann",
  at: Moment.epoch(),
  note: "",
  inspected_rooms: ["kitchen"],
  cleaned_rooms: [],
}

test "only a caretaker records a visit" {
  expect not is_allowed("ann", state => state.visits.put(("h", "v"), Private("ann", inspection)))
}

test "only a visit clears a sign of a leak or of frozen pipes" {
  var house = samples.house_with([samples.kitchen]), before = State {}
  _ = samples.indoors(edit house, 0, -1, 50)
  before.houses.put("h", Private("ann", house))

  var after = copy before, tx = saved_state.fake_tx("ann", Moment.epoch())
  house.record_visit(inspection)
  after.houses.put("h", Private("ann", house))
  saved_state.run_rules(before, after, edit tx)
  expect tx.broken_rule is not none
}
