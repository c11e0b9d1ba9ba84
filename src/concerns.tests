import error
import time as calendar
import ./air { Celsius, Percent }
import ./energy { Watts }
import ./room { Setup }
import ./samples { house_with, indoors, kitchen, midnight, outdoors, parlor, plumbing_visit }
import ./views
import ./visit { Visit }
import ./water { Water, Wish }

fn found(house: House, time: Duration) -> List<Concern> {
  Concern.all.filter(concern => concern.points(house, midnight + time) > 0)
}

// Every monitor reports the same air once an hour, so that no leak is suspected.
fn report_hourly(
  edit house: House,
  temperature: Celsius,
  humidity: Percent,
  first: Int,
  last: Int,
) {
  for hour in first..=last {
    outdoors(edit house, temperature, humidity, 1h * hour)
    for at in 0..house.rooms.size {
      _ = indoors(edit house, at, temperature, humidity, 1h * hour)
    }
  }
}

// A visit that inspects and cleans one room.
fn visit_to(id: Str) -> Visit {
  Visit { caretaker_id: "ken", at: midnight, note: "", inspected_rooms: [id], cleaned_rooms: [id] }
}

test "a house whose measures are working needs no visit" {
  var house = house_with([kitchen, parlor])
  report_hourly(edit house, 20, 85, 0, 40)
  report_hourly(edit house, 2, 60, 41, 41)
  report_hourly(edit house, 20, 85, 42, 80)
  expect priority(house, midnight + 80h) == 0
}

test "two days of damp, and then mold, bring a visit, however many rooms have them" {
  var house = house_with(List.filled(each(1, 5), kitchen))
  report_hourly(edit house, 25, 95, 0, 47)
  expect found(house, 47h) == []
  report_hourly(edit house, 25, 95, 48, 48)
  expect found(house, 48h) == [:still_damp]
  report_hourly(edit house, 25, 95, 49, 99)
  expect found(house, 99h) == [:still_damp]
  report_hourly(edit house, 25, 95, 100, 100)
  expect found(house, 100h) == [:mold, :still_damp] and priority(house, midnight + 100h) == 350
}

test "a freeze is remembered after the thaw, if the room has pipes" {
  var house = house_with([kitchen]), pipeless = house_with([parlor])
  report_hourly(edit house, 0.1, 50, 0, 0)
  expect found(house, 0h) == []
  report_hourly(edit house, 0, 50, 1, 1)
  report_hourly(edit house, 15, 50, 2, 9)
  expect found(house, 9h) == [:frozen_pipes, :failing_heater]

  report_hourly(edit pipeless, -10, 50, 0, 0)
  expect found(pipeless, 0h) == []
}

test "a freeze and a leak are both kept, whichever came first" {
  var house = house_with([kitchen])
  froze_first = each(true, false)
  if froze_first { report_hourly(edit house, -1, 50, 0, 0) }
  samples.soak(edit house, 0, 1h)
  if not froze_first { report_hourly(edit house, -1, 50, 14, 14) }
  report_hourly(edit house, 15, 50, 15, 40)
  expect found(house, 40h) == [:frozen_pipes, :suspected_leak]
  expect priority(house, midnight + 40h) == 4500
}

test "a heater that the budget refuses brings a visit" {
  var house = house_with([kitchen], budget: 0)
  report_hourly(edit house, 2, 50, 0, 0)
  expect found(house, 0h) == [:no_frost_protection] and priority(house, midnight) == 2000

  // Looking at it doesn't event it on.
  house.record_visit(visit_to("kitchen"))
  expect found(house, 0h) == [:no_frost_protection]
}

test "cold pipes with no heater stay listed through a visit and through silence" {
  var house = house_with([Setup { name: "bath" }])
  report_hourly(edit house, 3, 50, 0, 0)
  house.record_visit(visit_to("bath"))
  expect found(house, 0h) == [:no_frost_protection]
  expect found(house, 9000h) == [:no_frost_protection, :silent]
}

test "taking the heater out of a cold room leaves its pipes listed, until it has none" {
  var house = house_with([kitchen], budget: each(0, 1000))
  report_hourly(edit house, 2, 50, 0, 0)
  house.refit_room("kitchen", Setup { name: "kitchen" })
  expect found(house, 0h) == [:no_frost_protection]
  house.refit_room("kitchen", Setup { name: "kitchen", has_pipes: false })
  expect found(house, 0h) == []
}

test "silence is urgent if a heater's room was cold, or it's freezing outside" {
  var cold = house_with([kitchen]), mild = house_with([kitchen])
  report_hourly(edit cold, 2, 50, 0, 0)
  expect found(cold, 2h) == [:no_frost_protection, :silent]

  report_hourly(edit mild, 15, 50, 0, 0)
  expect found(mild, 2h) == [:silent]
  outdoors(edit mild, 0.1, 50, 3h)
  expect found(mild, 3h) == [:silent]
  outdoors(edit mild, 0, 50, 3h)
  expect found(mild, 3h) == [:no_frost_protection, :silent]
}

test "a lack of frost protection counts once, and names each room that has it" {
  bath = Setup { name: "bath", pipe_heater_watts: 60 }
  var house = house_with([kitchen, parlor, bath, Setup { name: "shed" }, Setup { name: "hall" }])
  outdoors(edit house, -4, 60)
  for at in 0..5 {
    _ = indoors(edit house, at, if at == 3 { 3 } else { 6 }, 60, 61m)
  }

  shown = views.concern_views(house, midnight + 61m)
  expect shown.map(one => (one.kind, one.points)) == [(:no_frost_protection, 2000), (:silent, 104)]
  expect shown[0].rooms.map(room => room.name) == ["kitchen", "bath", "shed"]
}

fn is_winter(moment: Moment) -> Bool { calendar.date(moment + 9h).month is not 5..=9 }

// The silence starts at each noon of two years, with a mild report or with the room being added.
test "whenever silence starts, it's urgent once it's over a day long and has met October to April" {
  has_reported = each(true, false)
  for start in 0..731 {
    heard = midnight + 24h * start + 12h
    var house = house_with([]), has_met_winter = false
    house.add_room("kitchen", kitchen, if has_reported { midnight } else { heard })
    if has_reported { _ = indoors(edit house, 0, 20, 50, heard - midnight) }
    for days in 0..400 {
      noon = heard + 24h * days
      if is_winter(noon) { has_met_winter = true }
      for now in [noon, noon + 1ms] {
        expect (priority(house, now) >= urgent) == (has_met_winter and now - heard > 24h)
      }
    }
  }
}

test "a silence that began in the last moment of April is urgent, and one from 1 May isn't" {
  var house = house_with([kitchen])
  (may, early) = (samples.japan_time("2028-05-01 00:00") - midnight, each(0ms, 1ms))
  _ = indoors(edit house, 0, 20, 50, may - early)
  expect found(house, may + 25h).has(:no_frost_protection) == (early > 0ms)
}

test "a winter's silence names only its own room, and any report ends it, but no visit does" {
  var house = house_with([kitchen, Setup { name: "bath" }])
  december = samples.japan_time("2027-12-01 00:00") - midnight
  _ = indoors(edit house, 0, 8, each(some(60), none), december)
  house.record_visit(visit_to("bath"))
  shown = views.concern_views(house, midnight + december)[0]
  expect shown.kind == :no_frost_protection and shown.rooms.map(room => room.name) == ["bath"]
}

test "a monitor that died while the clock was a year fast is still urgent in winter" {
  var house = house_with([kitchen])
  report_hourly(edit house, 20, 50, 9000, 9000)
  october = samples.japan_time("2027-10-01 00:00") - midnight
  expect found(house, october - 1ms) == [:silent]
  expect found(house, october) == [:no_frost_protection, :silent]
}

test "silence counts for more each hour, for a week" {
  var house = house_with([kitchen])
  report_hourly(edit house, 20, 50, 0, 0)
  points = [1h, 61m, 2h, 24h, 168h, 2000h, 9000h].map(time => priority(house, midnight + time))
  expect points == [0, 204, 208, 296, 872, 872, 2000 + 872]  // The last is after a winter.
}

test "a missing humidity counts for 100 until silence is worth more, and isn't itself silence" {
  var house = house_with([kitchen])
  outdoors(edit house, -10, none)
  expect indoors(edit house, 0, 2, none) == :pipe_heater
  expect [0h, 1h, 61m].map(time => priority(house, midnight + time)) == [100, 100, 2204]
}

test "a monitor that has never reported is silent, outdoors too" {
  var house = house_with([kitchen])
  _ = indoors(edit house, 0, 20, 50)
  expect found(house, 0h) == [:silent]
}

test "an inspection clears a leak and damp, and a cleaning clears mold, in just those rooms" {
  var house = house_with([kitchen, parlor])
  for hour in 0..=100 {
    outdoors(edit house, 20, 60, 1h * hour)
    for at in 0..2 { _ = indoors(edit house, at, 25, 95, 1h * hour) }
  }

  house.record_visit(Visit {
    caretaker_id: "ken",
    at: midnight + 100h,
    note: "",
    inspected_rooms: ["kitchen"],
    cleaned_rooms: ["parlor"],
  })

  left = house.rooms.map(room => {
    Concern.all.filter(concern => concern.points_in(room, house, midnight + 100h) > 0)
  })

  expect left == [[:mold], [:suspected_leak, :still_damp]]
}

test "a house with one long-dead monitor still rises when the rest go silent" {
  var house = house_with([kitchen])
  _ = indoors(edit house, 0, 20, 50, 1000h)
  expect priority(house, midnight + 1000h) == 772 and priority(house, midnight + 1002h) == 872
}

test "silence in a cold room isn't urgent if it has no heater to stop" {
  var house = house_with([parlor])
  report_hourly(edit house, -5, 50, 0, 0)
  expect found(house, 2h) == [:silent]
}

test "a new room's silence counts from when it was added" {
  var house = house_with([kitchen])
  house.add_room("parlor", parlor, midnight + 98h)
  outdoors(edit house, 20, 50, 100h)
  _ = indoors(edit house, 0, 20, 50, 100h)
  expect priority(house, midnight + 100h) == 108
}

test "refitting a room clears none of its concerns" {
  var house = house_with([kitchen])
  report_hourly(edit house, -1, 50, 0, 0)
  samples.soak(edit house, 0)
  report_hourly(edit house, 25, 95, 13, 120)
  house.refit_room("kitchen", parlor)
  expect found(house, 120h) == [:frozen_pipes, :suspected_leak, :mold, :still_damp]
}

test "a drained room is still watched for leaks, mold, damp and silence" {
  var house = house_with([kitchen])
  house.record_visit(plumbing_visit(:off, ["kitchen"]))
  samples.soak(edit house, 0)
  report_hourly(edit house, 25, 95, 13, 120)
  expect found(house, 122h) == [:suspected_leak, :silent, :mold, :still_damp]
  house.record_visit(plumbing_visit(:on))
  expect found(house, 122h) == [:suspected_leak, :unchecked_pipes, :silent, :mold, :still_damp]
}

test "a wish is listed even if there's no room to name" {
  var house = house_with(List.filled(each(0, 1), parlor))
  report_hourly(edit house, 12, 60, 0, 0)
  house.water_wanted = :drained
  expect found(house, 0h) == [:to_drain] and views.concern_views(house, midnight)[0].rooms == []
  house.record_visit(plumbing_visit(:off))
  expect found(house, 0h) == []

  house.water_wanted = :on
  expect found(house, 0h) == [:to_turn_on] and views.concern_views(house, midnight)[0].rooms == []
  house.record_visit(plumbing_visit(:on))
  expect found(house, 0h) == []
}

test "a room with only pipes, or only a heater, is still to drain once the water is off" {
  setup =
    each(Setup { name: "bath" }, Setup { name: "hall", has_pipes: false, pipe_heater_watts: 60 })
  var house = house_with([kitchen, setup])
  report_hourly(edit house, 12, 60, 0, 0)
  house.water_wanted = :drained
  house.record_visit(plumbing_visit(:off, ["kitchen"]))
  expect found(house, 0h) == [:to_drain]
  expect views.concern_views(house, midnight)[0].rooms.map(room => room.name) == [setup.name]
}

test "a wish doesn't lift the worst of the lesser concerns to an urgent one's points" {
  var house = house_with([kitchen])
  report_hourly(edit house, 25, 95, 0, 200)
  house.record_visit(plumbing_visit(:off))
  house.water_wanted = each(:drained, :on)
  expect priority(house, midnight + 2000h) == 872 + 400 + 150 + 60 < urgent
}

type TestRoom = Int where 0 <= it <= 1
type Hours = Int where 0 <= it <= 25
type TinyBudget = Int where 0 <= it <= 13  // An order for a 60 W heater costs 6 Wh.
type Heater = removed | weak | strong

// The model of how long a refused heater is listed. A report may be cold.
type RefusalEvent = report(Bool) | set_budget(TinyBudget) | visit | refit(Heater) | drain | turn_on
data RefusalStep { after_hours: Hours, room: TestRoom, event: RefusalEvent }

// What an onlooker knows of a room. `refused` has the day and the budget of an unsettled refusal.
data RefusalModel {
  has_heater: Bool = true,
  heard_at_hour: Int = 0,
  cold_at_hour: Int? = none,
  refused: (Int, Int)? = none,
  is_drained: Bool = false,
}

// The rooms have no pipes, so that one without a heater has no concern.
test "whatever happens, a refused heater is listed for just as long as it should be" (
  steps: List<RefusalStep>,
) {
  setups = ["hall", "porch"].map(name => Setup { name, has_pipes: false, pipe_heater_watts: 60 })
  var house = house_with(setups, budget: 5), budget = 5, hour = 0, rooms = [RefusalModel {}; 2]
  for step in steps {
    hour += step.after_hours
    id = setups[step.room].name
    edit seen = rooms[step.room]
    match step.event {
      :report(is_cold) => {
        given = indoors(edit house, step.room, if is_cold { 2 } else { 8 }, 60, 1h * hour)
        seen.heard_at_hour = hour
        seen.cold_at_hour = if is_cold { hour } else { none }
        if is_cold and seen.has_heater and not seen.is_drained and given is none {
          seen.refused = (hour / 24, budget)
        } else if seen.refused is some((day, then)) and (hour / 24 >= day + 2 or budget > then) {
          seen.refused = none
        }
      }
      :set_budget(new) => {
        house.budget = new
        budget = new
      }
      :visit => house.record_visit(visit_to(id))
      :drain => {
        house.record_visit(plumbing_visit(:off, [id]))
        seen.is_drained = true
      }
      :turn_on => {
        house.record_visit(plumbing_visit(:on))
        for edit room in rooms { room.is_drained = false }
      }
      :refit(heater) => {
        watts: Watts? = match heater {
          :removed => none
          :weak => 30
          :strong => 60
        }

        house.refit_room(id, Setup { ..setups[step.room], pipe_heater_watts: watts })
        seen.has_heater = heater is not :removed
        if heater is :removed { seen.refused = none }
      }
    }

    for at, room in rooms {
      has_stopped = room.has_heater and room.cold_at_hour is some(last) and hour > last + 1
      is_lost = room.has_heater
        and hour > room.heard_at_hour + 24
        and any past in room.heard_at_hour..=hour { is_winter(midnight + 1h * past) }
      points = Concern.no_frost_protection.points_in(house.rooms[at], house, midnight + 1h * hour)
      is_listed = (room.refused is not none or has_stopped or is_lost) and not room.is_drained
      expect points == if is_listed { 2000 } else { 0 }
    }
  }
}

// The model of draining and refilling. A call is a caretaker's visit.
data Call { water: Water?, drains: TestRoom?, inspects: TestRoom? }
type DrainingEvent = call(Call) | freeze(TestRoom) | thaw(TestRoom) | wish(Wish)

// These work a room's state out from the house's history, looking back from its end.
fn is_drained_after(history: [DrainingEvent], at: TestRoom) -> Bool {
  for event in reverse history {
    :call(call) = event else continue
    if call.water == :on { return false }
    if call.drains == at { return true }
  }

  false
}

fn is_unchecked_after(history: [DrainingEvent], at: TestRoom) -> Bool {
  for i, event in reverse history {
    :call(call) = event else continue
    if call.inspects == at or call.drains == at { return false }
    if call.water == :on and is_drained_after(history[..i], at) { return true }
  }

  false
}

fn is_frozen_after(history: [DrainingEvent], at: TestRoom) -> Bool {
  for i, event in reverse history {
    if event is :call(call) and call.inspects == at { return false }
    if event == :freeze(at) and not is_drained_after(history[..i], at) { return true }
  }

  false
}

fn is_kitchen_heated_after(history: [DrainingEvent]) -> Bool {
  last = history.find_last_where(event => event is :freeze(0) | :thaw(0)) else return false
  history[last] == :freeze(0) and not is_drained_after(history[..last], 0)
}

fn is_heater_failing_after(history: [DrainingEvent]) -> Bool {
  for i, event in reverse history {
    if event is :call(call) and call.inspects == 0 { return false }
    is_cold = event == :freeze(0) and not is_drained_after(history[..i], 0)
    if is_cold and is_kitchen_heated_after(history[..i]) { return true }
  }

  false
}

// The kitchen has a heater, and the toilet doesn't.
test "a house's heat and priority follow from its history of draining" (
  events: List<DrainingEvent>,
) {
  setups = [kitchen, Setup { name: "toilet" }]
  var house = house_with(setups), history = List<DrainingEvent>()
  var water = Water.on, wish = Wish.either, is_toilet_cold = false
  report_hourly(edit house, 12, 60, 0, 0)
  for event in events {
    match event {
      :call(call) => {
        var visit = plumbing_visit(call.water)
        if call.drains is some(at) { visit.drained_rooms.push(setups[at].name) }
        if call.inspects is some(at) { visit.inspected_rooms.push(setups[at].name) }
        if call.drains is not none and (call.water else water) == :on {
          expect house.record_visit(visit) fails error.Error { status: 409, .. }
          continue
        }

        house.record_visit(visit)
        water = call.water else water
      }
      :freeze(at) => {
        is_heated = indoors(edit house, at, -2, 60) == :pipe_heater
        expect is_heated == (at == 0 and not is_drained_after(history, at))
        if at == 1 { is_toilet_cold = true }
      }
      :thaw(at) => {
        expect indoors(edit house, at, 12, 60) is none
        if at == 1 { is_toilet_cold = false }
      }
      :wish(new) => {
        house.water_wanted = new
        wish = new
      }
    }

    history.push(event)
    var expected = 0
    if [0, 1].any(at => is_frozen_after(history, at)) { expected += 3000 }
    if is_toilet_cold and not is_drained_after(history, 1) { expected += 2000 }
    if is_heater_failing_after(history) { expected += 2000 }
    if [0, 1].any(at => is_unchecked_after(history, at)) { expected += 1500 }
    if wish == :drained and not [0, 1].all(at => is_drained_after(history, at)) { expected += 60 }
    if wish == :on and water == :off { expected += 60 }
    expect priority(house, midnight) == expected
  }
}

// The model of a failing heater.
table Warmth | celsius: Celsius {
  freezing   | -2
  at_limit   | 1
  just_above | 1.1
  mild       | 8
}

type FailingHeaterEvent =
  | report(Warmth)
  | hard_frost
  | set_budget(TinyBudget)
  | refit(Setup)
  | inspect
  | drain
  | turn_on

// This goes only by what the monitors sent and were told, and by what the caretakers did.
test "a room that's 1 °C or less after an order for heat is named until it's inspected" (
  events: List<(TestRoom, Hours, FailingHeaterEvent)>,
) {
  ids = ["kitchen", "bath"]
  var house = house_with(ids.map(name => Setup { ..kitchen, name })), time = 0s
  var was_heated = [0, 1].map(at => indoors(edit house, at, 3, 60) == :pipe_heater)
  var is_drained = [false; 2], is_failing = [false; 2]
  for (at, hours, event) in events {
    time += 1h * hours
    match event {
      :report(warmth) => {
        if was_heated[at] and warmth.celsius <= 1 and not is_drained[at] { is_failing[at] = true }
        was_heated[at] = indoors(edit house, at, warmth.celsius, 60, time) == :pipe_heater
      }
      :hard_frost => outdoors(edit house, -12, 60, time)
      :set_budget(budget) => house.budget = budget
      :refit(setup) => house.refit_room(ids[at], setup)
      :inspect => {
        house.record_visit(visit_to(ids[at]))
        is_failing[at] = false
      }
      :drain => {
        house.record_visit(plumbing_visit(:off, [ids[at]]))
        is_drained[at] = true
      }
      :turn_on => {
        house.record_visit(plumbing_visit(:on))
        is_drained = [false; 2]
      }
    }

    named = views.concern_views(house, midnight + time)
      .filter(shown => shown.kind is :failing_heater and shown.points == 2000)
      .flat_map(shown => shown.rooms.map(room => room.id))
    expect ids.map(id => named.has(id)) == is_failing
  }
}
