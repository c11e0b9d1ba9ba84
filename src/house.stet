// An empty house that the registry looks after.
import error
import server/store
import ./air { Air }
import ./energy { Budget, DayTime, Meter, in_japan, joules_per_wh }
import ./frost_watch { FrostWatch }
import ./monitor { Monitor, Reading }
import ./orders { Measure, Orders }
import ./room { Condition, Name, Outcome, Refusal, Room, Setup }
import ./visit { Visit }
import ./water { Water, Wish }

const max_rooms = 100
const max_airing_minutes = 240

pub type AiringMinutes = Int where 0 <= it <= max_airing_minutes

pub type House {
  pub readonly address: Name,
  pub budget: Budget,
  pub readonly meter: Meter = Meter {},
  pub readonly frost_watch: FrostWatch,
  pub readonly outdoors: Monitor,
  pub readonly rooms: List<Room> = [],
  pub readonly water: Water = :on,
  pub water_wanted: Wish = :either,
  pub readonly airing_end: Moment? = none,  // This may have passed, so ask `airing_until`.
}

pub House is store.Row {
  version = 2

  fn upgrade(take old: HouseV1) -> House {
    HouseV1 { address, budget, meter, frost_watch, outdoors, rooms } = take old
    var house = House { address, budget, meter, frost_watch, outdoors, rooms }
    for edit room in house.rooms {
      if room.setup.pipe_heater_watts is none { continue }
      room.record_outcome(room.outcome, in_japan(room.monitor.last_heard()).day, budget)
    }

    house
  }
}

// In version 1, a refused heater was saved only as its room's latest outcome.
data HouseV1 {
  address: Name,
  budget: Budget,
  meter: Meter = Meter {},
  frost_watch: FrostWatch,
  outdoors: Monitor,
  rooms: List<Room> = [],
}

pub HouseV1 is store.Row

pub fn House.new(address: Name, budget: Budget, now: Moment) -> House {
  House { address, budget, frost_watch: FrostWatch(in_japan(now).day), outdoors: Monitor(now) }
}

// Returns the room's position in `rooms`, or fails with 404.
pub fn House.find_room(self, id: Str) -> Size {
  error.found(@rooms.find_where(room => room.id == id))
}

pub fn House.add_room(edit self, id: Str, setup: Setup, now: Moment) {
  if @rooms.size >= max_rooms {
    fail error.conflict("A house has at most {max_rooms} rooms.", code: "too_many_rooms")
  }

  @rooms.push(Room(id, setup, now))
}

pub fn House.refit_room(edit self, id: Str, setup: Setup) {
  // Unless it changes a heater, a refit takes nothing from what's been kept for the heaters.
  claim if every room in old @rooms {
    room.id != id or room.setup.pipe_heater_watts == setup.pipe_heater_watts
  } {
    every now: DayTime {
      (@keeps_heat_for_undrained(now) or not (old self).keeps_heat_for_undrained(now))
        and (@keeps_heat_for_all(now) or not (old self).keeps_heat_for_all(now))
    }
  }

  // It only clears a refusal by taking the heater out.
  claim @rooms.size == old @rooms.size and every i, was in old @rooms {
    room = @rooms[i]
    room.id == was.id
      and (room.heat_refusal == was.heat_refusal or room.setup.pipe_heater_watts is none)
  }

  @rooms[@find_room(id)].refit(setup)
}

pub fn House.remove_room(edit self, id: Str) {
  _ = @find_room(id)
  @rooms.retain(room => room.id != id)
}

// Fails with 400 if the visit names a room that isn't in this house, or else with 409 if it drains
// one and leaves the water on.
pub fn House.record_visit(edit self, visit: Visit) {
  // A visit clears the signs of just the rooms that it inspected, and it ends no silence or
  // refusal.
  claim @rooms.size == old @rooms.size
    and self == House { ..old self, rooms: @rooms, water: @water }
  claim if succeeds {
    every i, was in old @rooms { is_after_visit(@rooms[i], was, visit) }
  }

  // It's only refused for those two reasons, and then changes nothing.
  spec is_known = every id in visit.inspected_rooms + visit.cleaned_rooms + visit.drained_rooms {
    any room in old @rooms { room.id == id }
  }

  spec is_off = visit.water == :off or (visit.water is none and old @water == :off)
  claim succeeds == (is_known and (is_off or visit.drained_rooms.size == 0))
  claim if succeeds { @water == (visit.water else old @water) } else { self == old self }

  // It can only leave the heaters short by refilling a room that had nothing kept for it.
  spec refills = visit.water == :on and any room in old @rooms { room.pipes == :drained }
  claim every now: DayTime {
    if (old self).keeps_heat_for_undrained(now) and not refills { @keeps_heat_for_undrained(now) }
  }

  claim every now: DayTime {
    if (old self).keeps_heat_for_all(now) {
      @keeps_heat_for_all(now) and @keeps_heat_for_undrained(now)
    }
  }

  named = visit.inspected_rooms + visit.cleaned_rooms + visit.drained_rooms
  is_here = named.all(id => @rooms.any(room => room.id == id))
  error.check(is_here, "A room isn't in this house.", code: "unknown_room")
  water = visit.water else @water
  if water is :on and not visit.drained_rooms.is_empty() {
    fail error.conflict("A room can't be drained while the water is on.", code: "water_on")
  }

  @water = water
  for edit room in @rooms {
    // The refill comes first, so that this visit's inspection is of full pipes.
    if visit.water == :on { room.refill() }
    if visit.drained_rooms.has(room.id) { room.drain() }
    if visit.inspected_rooms.has(room.id) { room.inspect() }
    if visit.cleaned_rooms.has(room.id) { room.clean() }
  }
}

spec fn is_after_visit(room: Room, was: Room, visit: Visit) -> Bool {
  is_left = not visit.inspected_rooms.has(was.id)
  room.id == was.id
    and room.monitor == was.monitor
    and room.heat_refusal == was.heat_refusal
    and room.has_frozen == (was.has_frozen and is_left)
    and room.has_failing_heater == (was.has_failing_heater and is_left)
    and room.leak.is_suspected == (was.leak.is_suspected and is_left)
    and room.is_drained()
      == (visit.drained_rooms.has(was.id) or (was.is_drained() and visit.water != :on))
    and (room.pipes == :unchecked) == (was.pipes != :full and not room.is_drained() and is_left)
}

pub spec fn House.is_airing(self, now: Moment) -> Bool {
  @airing_end is some(end) and now < end and end - now <= 4h
}

// Replaces any earlier airing, so 0 minutes ends it.
pub fn House.set_airing(edit self, minutes: AiringMinutes, now: Moment) {
  // It starts at once and lasts just that long, unless Moment's range ends first, in the year
  // 20237.
  claim every later: Moment {
    if later >= now and (now + 4h) - now == 4h { @is_airing(later) == (later - now < 1m * minutes) }
  }

  claim every later: Moment {
    if later - now >= 4h { not @is_airing(later) }
  }

  claim self == House { ..old self, airing_end: @airing_end }

  @airing_end = if minutes == 0 { none } else { now + 1m * minutes }
}

// When the airing ends, if one is under way. An end that's further off than the longest airing was
// set by a fast clock, and mustn't keep the fans running once that's put right.
pub fn House.airing_until(self, now: Moment) -> Moment? {
  claim result == if @is_airing(now) { @airing_end } else { none }

  end = try @airing_end
  if 0s < end - now <= 1m * max_airing_minutes { end } else { none }
}

pub spec fn House.has_heard_every_monitor(self, now: Moment) -> Bool {
  @outdoors.reported_within(1h, now)
    and every room in @rooms { room.monitor.reported_within(1h, now) }
}

pub spec fn House.has_every_humidity(self) -> Bool {
  @outdoors.has_humidity() and every room in @rooms { room.monitor.has_humidity() }
}

pub fn House.has_silent_monitor(self, now: Moment) -> Bool {
  claim result == not @has_heard_every_monitor(now)

  @outdoors.is_silent(now) or @rooms.any(room => room.monitor.is_silent(now))
}

pub fn House.is_wholly_silent(self, now: Moment) -> Bool {
  claim result
    == not (@outdoors.reported_within(1h, now)
      or any room in @rooms { room.monitor.reported_within(1h, now) })

  @outdoors.is_silent(now) and @rooms.all(room => room.monitor.is_silent(now))
}

pub fn House.condition(self, now: Moment) -> Condition {
  if @rooms.is_empty() or @has_silent_monitor(now) { return :unknown }
  if @outdoors.lacks_humidity() or @rooms.any(room => room.monitor.lacks_humidity()) {
    return :unknown
  }

  if @rooms.all(room => room.condition(now) is :dry) { :dry } else { :damp }
}

// The joules that it would take to run every pipe heater from `now` until midnight. A drained
// room's only counts if the owner wants the water on, since it may then come back today.
fn House.heat_until_midnight(self, now: DayTime) -> Int {
  @rooms.sum(room => {
    if room.is_drained() and @water_wanted is not :on { return 0 }
    room.cost(:pipe_heater, now, energy.day_seconds)
  })
}

spec fn House.heat_for_all(self, now: DayTime) -> Int {
  @rooms.sum(room => room.cost(:pipe_heater, now, 86_400))
}

spec fn House.heat_for_undrained(self, now: DayTime) -> Int {
  claim result <= @heat_for_all(now)

  @rooms.sum(room => if room.pipes == :drained { 0 } else { room.cost(:pipe_heater, now, 86_400) })
}

// The frost watch is on, and what's left of the budget can run the heater of every room that isn't
// drained for the rest of the day. The owner's wish has no part in this, so changing it can't end
// it.
spec fn House.keeps_heat_for_undrained(self, now: DayTime) -> Bool {
  @frost_watch.is_on(now.day)
    and @meter.used_on(now.day) + @heat_for_undrained(now) <= @budget * 3600
}

// The same, with enough for the drained rooms' heaters too.
spec fn House.keeps_heat_for_all(self, now: DayTime) -> Bool {
  @frost_watch.is_on(now.day) and @meter.used_on(now.day) + @heat_for_all(now) <= @budget * 3600
}

pub proof fn heat_is_kept_as_the_day_goes_on(house: House, now: DayTime, later: DayTime) {
  require later.day == now.day and later.second >= now.second

  claim if house.keeps_heat_for_undrained(now) { house.keeps_heat_for_undrained(later) }
  claim if house.keeps_heat_for_all(now) { house.keeps_heat_for_all(later) }
}

pub fn House.report_outdoors(edit self, air: Air, now: Moment) -> Orders {
  claim @outdoors.latest == Reading { air, at: now }
  claim @rooms == old @rooms and @budget == old @budget and @meter == old @meter
  claim not (result.fan or result.dehumidifier or result.pipe_heater)
  claim @frost_watch.follows(old @frost_watch, air, in_japan(now).day)
  claim if (old self).keeps_heat_for_undrained(in_japan(now)) {
    @keeps_heat_for_undrained(in_japan(now))
  }

  claim if (old self).keeps_heat_for_all(in_japan(now)) { @keeps_heat_for_all(in_japan(now)) }

  time = in_japan(now)
  @frost_watch.observe(air, time.day)
  @outdoors.record(air, now)
  Orders(none, time)
}

// From a reading of 3 °C or less, until one of 5 °C or more.
spec fn is_near_frost_after(room: Room, air: Air) -> Bool {
  air.temperature <= 3 or (room.is_near_frost and air.temperature < 5)
}

// Whether a room that now reports `air` has a heater, and a reason to run it.
spec fn pipes_need_heat(room: Room, air: Air, outdoors: Monitor, now: Moment) -> Bool {
  is_hard_frost = outdoors.latest is some(outside)
    and 0s <= now - outside.at <= 15m
    and outside.air.temperature <= -4
  room.setup.pipe_heater_watts is not none
    and room.pipes != :drained
    and (is_near_frost_after(room, air) or is_hard_frost)
}

// Whether a room has a fan, and the outdoor air is mild and clearly drier than its own `air`.
spec fn fan_can_dry(room: Room, air: Air, outdoors: Monitor, now: Moment) -> Bool {
  room.setup.fan_watts is not none
    and outdoors.current_air(now) is some(outside)
    and outside.temperature >= 5
    and outside.is_clearly_drier_than(air)
}

// The same for an airing, whose outdoor air only has to be no moister.
spec fn fan_can_air(room: Room, air: Air, outdoors: Monitor, now: Moment) -> Bool {
  room.setup.fan_watts is not none
    and outdoors.current_air(now) is some(outside)
    and outside.temperature >= 5
    and not outside.may_be_moister_than(air)
}

// Records a reading from the room at position `at`, and decides what should run there. Its claims
// are in six groups, and `stet doc src/house.stet --code` shows the code without them.
pub fn House.report_room(edit self, at: Size, air: Air, now: Moment) -> Orders {
  require at < @rooms.size
  spec was = old @rooms[at]
  spec start = in_japan(now)
  spec is_airing = (old self).is_airing(now)
  spec needs_heat = pipes_need_heat(was, air, old @outdoors, now)

  // 1. What's recorded, and what's left alone.

  claim @rooms[at].monitor.latest == Reading { air, at: now } and @outdoors == old @outdoors
  claim @frost_watch.follows(old @frost_watch, air, start.day)
  claim @rooms[at].is_near_frost == is_near_frost_after(was, air)

  // A report neither starts an airing nor moves its end, and one that's over stays over.
  claim @airing_end == if is_airing { old @airing_end } else { none }

  // A report changes no other room, and nothing that a person has set.
  claim @rooms == (old @rooms).with_item_at(at, @rooms[at])
  claim @rooms[at].id == was.id and @rooms[at].setup == was.setup and @budget == old @budget
  claim @rooms[at].pipes == was.pipes
    and @water == old @water
    and @water_wanted == old @water_wanted

  // 2. Fans and dehumidifiers.

  // A fan only draws in air that was measured lately, and that's no moister than the room's.
  claim if result.fan {
    @outdoors.latest is some(outside)
      and 0s <= now - outside.at <= 15m
      and outside.air.humidity is not none
      and air.humidity is not none
      and not outside.air.may_be_moister_than(air)
  }

  // A fan never chills the pipes, and a room that needs heat isn't dried or aired instead.
  claim if result.fan {
    air.temperature >= 5 and @outdoors.latest is some(outside) and outside.air.temperature >= 5
  }

  claim if needs_heat { not result.fan and not result.dehumidifier }

  // Outside an airing, a fan only runs to dry a damp room. A dehumidifier never runs for anything
  // else.
  spec may_be_damp = air.humidity is some(humidity) and humidity >= 65
  claim if result.fan and not is_airing {
    fan_can_dry(was, air, old @outdoors, now) and may_be_damp
  }

  claim if result.dehumidifier { may_be_damp }

  // A damp room is never just left, if it has an appliance that could dry it.
  spec can_dry =
    fan_can_dry(was, air, old @outdoors, now) or was.setup.dehumidifier_watts is not none
  spec is_damp = air.humidity is some(humidity) and humidity >= 70
  claim if is_damp and air.temperature >= 5 and can_dry and not needs_heat {
    result.fan or result.dehumidifier or @rooms[at].outcome is :over_budget(_)
  }

  // During an airing, only the budget holds back a fan that the weather allows.
  claim if is_airing and air.temperature >= 5 and fan_can_air(was, air, old @outdoors, now) {
    result.fan or @rooms[at].outcome == :over_budget(:fan)
  }

  // 3. Orders and the meter.

  // Nothing runs unless the day's meter, with this order on it, is within the budget.
  claim if result.fan or result.dehumidifier or result.pipe_heater {
    @meter.day == start.day and @meter.joules <= @budget * 3600
  }

  // Orders are for appliances that the room has, and last six minutes or until midnight.
  claim result.run_for_seconds == min(360, 86_400 - start.second)
  claim every measure: Measure {
    if result.runs(measure) { was.setup.watts(measure) is not none }
  }

  // The meter rises by the watts and seconds that the monitor is told to run, less any of those
  // seconds that an earlier order paid for.
  claim @meter.used_on(start.day)
    == old @meter.used_on(start.day) + Measure.all.sum(measure => {
      if result.runs(measure) { was.joules_for(measure, start, result.run_for_seconds) } else { 0 }
    })

  // Whatever the clock has done, an appliance that's told to run has no credit beyond that order.
  claim every measure: Measure {
    @rooms[at].prepaid_seconds(measure, start)
      == if result.runs(measure) {
        result.run_for_seconds
      } else {
        was.prepaid_seconds(measure, start)
      }
  }

  // 4. The heater.

  // The heater runs just when the pipes need it and its order fits in the budget. The order or
  // its refusal is recorded.
  spec heat_joules = was.joules_for(:pipe_heater, start, min(360, 86_400 - start.second))
  claim result.pipe_heater
    == (needs_heat and old @meter.used_on(start.day) + heat_joules <= @budget * 3600)
  claim (@rooms[at].outcome == :ordered(:pipe_heater)) == result.pipe_heater
  claim (@rooms[at].outcome == :over_budget(:pipe_heater))
    == (needs_heat and not result.pipe_heater)

  // A report whose heater isn't refused clears the last refusal just when the day after it has
  // ended, or the budget is higher than it was.
  claim @rooms[at].heat_refusal
    == if needs_heat and not result.pipe_heater {
      some(Refusal { day: start.day, budget: @budget })
    } else if was.heat_refusal is some(last)
        and start.day - last.day < 2
        and @budget <= last.budget {
          was.heat_refusal
        } else {
          none
        }

  // 5. Heat comes before drying and airing in the budget.

  // From October through April, and under any other frost watch, drying is only ordered if it
  // leaves enough for the heaters. No later report takes that away, and while it's there, no heater
  // is refused.
  claim if result.fan or result.dehumidifier {
    if frost_watch.is_october_to_april(now) or @frost_watch.is_on(start.day) {
      @keeps_heat_for_undrained(start) and (@water_wanted != :on or @keeps_heat_for_all(start))
    }
  }

  claim if (old self).keeps_heat_for_undrained(start) {
    @keeps_heat_for_undrained(start) and @rooms[at].outcome != :over_budget(:pipe_heater)
  }

  claim if @water_wanted == :on and (old self).keeps_heat_for_all(start) {
    @keeps_heat_for_all(start)
  }

  // Drying is only refused if it doesn't fit in the budget, less what's kept for the heaters.
  claim if @rooms[at].outcome is :over_budget(measure) and measure is not :pipe_heater {
    heat = if @water_wanted == :on { @heat_for_all(start) } else { @heat_for_undrained(start) }
    kept = if @frost_watch.is_on(start.day) { heat } else { 0 }
    @meter.used_on(start.day) + was.joules_for(measure, start, result.run_for_seconds) + kept
      > @budget * 3600
  }

  // 6. Signs that a caretaker has to inspect.

  // No reading clears a sign of frozen pipes or of a leak, even while the room has the other one.
  spec holds_water = was.setup.has_pipes and was.pipes != :drained
  claim @rooms[at].has_frozen == (was.has_frozen or (holds_water and air.temperature <= 0))
  claim if was.leak.is_suspected { @rooms[at].leak.is_suspected }

  // A heater is failing once its room is 1 °C or less at the report after an order for heat.
  spec is_cold_despite_heat = was.outcome == :ordered(:pipe_heater) and air.temperature <= 1
  claim @rooms[at].has_failing_heater
    == (was.has_failing_heater or (is_cold_despite_heat and was.pipes != :drained))

  time = in_japan(now)
  @frost_watch.observe(air, time.day)
  outdoors = @outdoors.current_air(now)
  @rooms[at].observe(air, outdoors, now)  // This reads the last outcome, so it comes first.

  // An airing that's over is forgotten, so that a change of the clock can't bring it back.
  @airing_end = @airing_until(now)
  outcome: Outcome = match @rooms[at].wanted_measure(air, outdoors, @airing_end is not none) {
    some(measure) => @order(at, measure, time)
    none => :idle
  }

  @rooms[at].record_outcome(outcome, time.day, @budget)
  Orders(outcome.ordered_measure(), time)
}

// Puts a measure on the meter, if the budget allows it.
fn House.order(edit self, at: Size, measure: Measure, now: DayTime) -> Outcome {
  proved require measure != :pipe_heater or not @rooms[at].is_drained()
  claim if (old self).keeps_heat_for_undrained(now) {
    @keeps_heat_for_undrained(now) and result != :over_budget(:pipe_heater)
  }

  claim if @water_wanted == :on and (old self).keeps_heat_for_all(now) { @keeps_heat_for_all(now) }

  joules = @meter.used_on(now.day) + @rooms[at].cost(measure, now, orders.end_of_orders(now))
  must_leave_heat = measure is not :pipe_heater and @frost_watch.is_on(now.day)
  reserve = if must_leave_heat { @heat_until_midnight(now) } else { 0 }
  if joules + reserve > @budget * joules_per_wh { return :over_budget(measure) }

  @meter.set(now.day, joules)
  @rooms[at].mark_paid(measure, now)
  :ordered(measure)
}
