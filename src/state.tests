// These tests break each rule in `State.rules` on purpose. The routes never do, so nothing else
// would notice if a rule were weakened or removed.
import ./access { Role }
import ./energy { Budget }
import ./house { AiringMinutes }
import ./room { Setup }
import ./samples { plumbing_visit }

data Caller { id: Text, role: Role = :owner }

const ann = Caller { id: "ann" }
const stranger = Caller { id: "bo" }
const caretaker = Caller { id: "ken", role: :caretaker }
const registrar = Caller { id: "rei", role: :registrar }

// Returns whether the rules let this caller make this change, at time 0.
fn is_allowed(caller: Caller, before: State, after: State) -> Bool {
  var tx = saved_state.fake_tx(caller.id, samples.midnight, caller.role.rank)
  saved_state.run_rules(before, after, edit tx)
  tx.broken_rule is none
}

// This state, with `house` as the house "h", and with these visits. They're all Ann's.
fn State.with_house(self, house: House, visits: [((Text, Text), Visit)] = []) -> State {
  var state = copy self
  state.houses.put("h", Private("ann", house))
  for (key, visit) in visits { state.visits.put(key, Private("ann", visit)) }
  state
}

const inspection = Visit {
  caretaker_id: "ann",
  at: Moment.epoch(),
  note: "",
  inspected_rooms: ["kitchen"],
  cleaned_rooms: [],
}

// Returns whether the caller may replace Ann's house `was` with `house`, while saving these visits.
// The house "h" starts with the visit "old", which inspected its kitchen.
fn may_replace(
  was: House,
  house: House,
  visits: [((Text, Text), Visit)] = [],
  caller: Caller = caretaker,
) -> Bool {
  var before = State {}.with_house(was, [(("h", "old"), inspection)])
  before.houses.put("next door", Private("ann", was))
  is_allowed(caller, before, before.with_house(house, visits))
}

fn farmhouse(budget: Budget = 1000) -> House { samples.house_with([samples.kitchen], budget) }

test "only a registrar adds, removes or hands over a house" {
  before = State {}.with_house(farmhouse())
  var added = copy before, removed = copy before, handed_over = copy before
  added.houses.put("new", Private("ann", farmhouse()))
  removed.houses.remove("h")
  handed_over.houses.put("h", Private("bo", farmhouse()))
  expect is_allowed(ann, before, before.with_house(farmhouse()))
  expect not is_allowed(ann, before, added)
  expect not is_allowed(ann, before, removed)
  expect not is_allowed(stranger, before, handed_over)
}

test "only its owner changes a house's budget" {
  expect may_replace(farmhouse(), farmhouse(budget: 0), caller: ann)
  expect not may_replace(farmhouse(), farmhouse(budget: 0), caller: stranger)
}

test "nothing is ordered beyond the day's budget" {
  var house = farmhouse()
  _ = samples.indoors(edit house, 0, 0, 50)  // This orders 6 Wh of heat.
  house.budget = 6
  expect may_replace(farmhouse(), house, caller: ann)
  house.budget = 5
  expect not may_replace(farmhouse(), house, caller: ann)
}

test "only a caretaker records a visit" {
  before = State {}.with_house(farmhouse())
  expect not is_allowed(ann, before, before.with_house(farmhouse(), [(("h", "v"), inspection)]))
}

type Sign = freeze | failing_heater | leak

// A house whose two rooms both have these signs.
fn house_showing(signs: [Sign]) -> House {
  var house = samples.house_with([samples.kitchen, Setup { name: "bath" }])
  for at in 0..2 {
    _ = samples.indoors(edit house, at, if signs.has(:freeze) { -1 } else { 2 }, 50)
    if signs.has(:failing_heater) { _ = samples.indoors(edit house, at, 1, 50) }
    if signs.has(:leak) { samples.soak(edit house, at) }
  }

  house
}

test "only a room's inspection clears its signs" {
  was = house_showing([each(Sign.all)])
  var house = copy was
  house.record_visit(inspection)
  expect may_replace(was, house, [(("h", "new"), inspection)])

  expect not may_replace(was, house)
  expect not may_replace(was, house, [(("next door", "new"), inspection)])
  expect not may_replace(was, house, [(("h", "old"), Visit { ..inspection, note: "edited" })])
  only_cleaned = Visit { ..inspection, inspected_rooms: ["bath"], cleaned_rooms: ["kitchen"] }
  expect not may_replace(was, house, [(("h", "new"), only_cleaned)])
}

test "one sign can join another, but not take its place" {
  (first, second) = (each(Sign.all), each(Sign.all))
  expect may_replace(house_showing([first]), house_showing([second])) == (first == second)
  expect may_replace(house_showing([first]), house_showing([first, second]))
}

test "only a registrar adds, refits or removes a room" {
  was = house_showing([:freeze])
  var added = copy was, refitted = copy was, removed = copy was
  added.add_room("parlor", samples.parlor, samples.midnight)
  refitted.refit_room("kitchen", samples.parlor)
  removed.remove_room("kitchen")
  expect not may_replace(was, each(added, refitted, removed))
}

// A house whose heater was ordered at these times.
fn heated_at(times: [Duration]) -> House {
  var house = farmhouse()
  for time in times { _ = samples.indoors(edit house, 0, 2, 50, time) }
  house
}

test "the meter never falls within a day" {
  (once, twice, yesterday) = (heated_at([0h]), heated_at([0h, 1h]), heated_at([-2h, -1h]))
  expect may_replace(once, twice) and may_replace(yesterday, heated_at([-2h, -1h, 0h]))
  expect not may_replace(twice, once)
  expect not may_replace(once, each(farmhouse(), yesterday, heated_at([24h]), heated_at([0h, 24h])))
  expect not may_replace(heated_at([0h, 1h, 24h]), heated_at([24h, 0h]))
}

test "a new date doesn't erase the last one's count" {
  other = each(-24h, 24h)
  expect may_replace(heated_at([other]), heated_at([other, 0h]))
  expect not may_replace(heated_at([other]), heated_at([0h]))
}

test "a frost watch is never cut short" {
  (long, short) =
    (House("1 Kamiyama", 0, samples.midnight), House("1 Kamiyama", 0, samples.midnight - 24h))
  expect may_replace(short, long) and not may_replace(long, short)
}

// A house with no budget, whose heater was refused at these times.
fn refused_at(times: [Duration]) -> House {
  var house = farmhouse(budget: 0)
  for time in times { expect samples.indoors(edit house, 0, 2, 50, time) is none }
  house
}

test "a refused heater stays listed all the next day" {
  expect not may_replace(refused_at([each(0h, -24h)]), refused_at([]))
  expect may_replace(refused_at([-24h - 1s]), refused_at([]))

  (today, yesterday) = (refused_at([0h]), refused_at([-1h]))
  expect may_replace(yesterday, today) and not may_replace(today, yesterday)
}

test "only its owner changes the wish for a house's water" {
  var house = farmhouse()
  house.water_wanted = :drained
  expect may_replace(farmhouse(), house, caller: ann)
  expect not may_replace(farmhouse(), house)
}

const shutting_off = plumbing_visit(:off)
const draining = plumbing_visit(:off, ["kitchen"])
const refilling = plumbing_visit(:on)

fn visited_by(visits: [Visit]) -> House {
  var house = house_showing([])
  for visit in visits { house.record_visit(visit) }
  house
}

test "only a visit turns the water off or on" {
  (on, off) = (visited_by([]), visited_by([shutting_off]))
  expect may_replace(on, off, [(("h", "new"), shutting_off)])
  expect may_replace(off, on, [(("h", "new"), refilling)])
  expect not may_replace(on, off, [(("h", "new"), each(inspection, refilling))])
  expect not may_replace(off, on, [(("next door", "new"), refilling)])
}

test "only a visit that names a room drains it" {
  (was, house) = (
    visited_by([plumbing_visit(:off, ["bath"])]),
    visited_by([plumbing_visit(:off, ["bath"]), draining]),
  )
  expect may_replace(was, house, [(("h", "new"), draining)]) and may_replace(house, house)

  expect not may_replace(was, house)
  expect not may_replace(was, house, [(("h", "new"), plumbing_visit(:off, ["bath"]))])
  expect not may_replace(was, house, [(("next door", "new"), draining)])
  expect not may_replace(was, house, [(("h", "old"), draining)])
}

test "a house can't be registered with a drained room" {
  is_drained = each(true, false)
  house = if is_drained { visited_by([draining]) } else { farmhouse() }
  expect is_allowed(registrar, State {}, State {}.with_house(house)) == not is_drained
}

// No method makes such a house, so it's generated.
test "no room is drained while the water is on" (house: House) {
  var funded = copy house
  funded.budget = 1_000_000
  funded.set_airing(0, samples.midnight)  // A generated end would break another rule.
  visit = plumbing_visit(none, house.rooms.map(room => room.id))
  expect is_allowed(registrar, State {}, State {}.with_house(funded, [(("h", "v"), visit)]))
    == (house.water == :off or house.rooms.all(room => room.pipes != :drained))
}

test "a refilled room is unchecked until it's inspected" {
  (drained, refilled) = (visited_by([draining]), visited_by([draining, refilling]))
  expect may_replace(drained, refilled, [(("h", "new"), refilling)])
  expect may_replace(refilled, drained, [(("h", "new"), draining)])
  expect not may_replace(drained, visited_by([shutting_off]), [(("h", "new"), inspection)])

  (was, checked) = (each(drained, refilled), visited_by([draining, refilling, inspection]))
  for id in ["kitchen", "bath"] {
    visit = Visit { ..refilling, inspected_rooms: [id] }
    expect may_replace(was, checked, [(("h", "new"), visit)]) == (id == "kitchen")
  }
}

// A house whose airing was asked for at this time.
fn aired(minutes: AiringMinutes, time: Duration = 0s) -> House {
  var house = farmhouse()
  house.set_airing(minutes, samples.midnight + time)
  house
}

test "only its owner or the registry changes a house's airing" {
  (from, to) = each((0, 30), (30, 60), (30, 5), (30, 0), (240, 0))
  expect may_replace(aired(from), aired(to), caller: ann) and may_replace(aired(from), aired(to))
  expect not may_replace(aired(from), aired(to), caller: each(stranger, Caller { id: "" }))
}

test "any change may forget an airing that isn't under way" {
  expect may_replace(each(aired(30, -30m), aired(240, 1ms)), farmhouse(), caller: stranger)
  expect not may_replace(aired(30, 1ms - 30m), farmhouse(), caller: stranger)
}

test "an airing is set to end within four hours" {
  was = each(farmhouse(), aired(240, -1h))
  expect may_replace(was, aired(240)) and not may_replace(was, aired(240, 1ms))
  expect may_replace(aired(30, -1h), aired(30, -1h))
}
