// Where the automatic measures aren't working, and how urgently a house needs a visit.
import ./energy { in_japan }
import ./frost_watch
import ./house { House }
import ./monitor { Monitor }
import ./room { Room }

// The most urgent come first.
pub type Concern =
  | frozen_pipes
  | no_frost_protection
  | failing_heater
  | suspected_leak
  | unchecked_pipes
  | silent
  | mold
  | still_damp
  | to_drain
  | to_turn_on

// The first five concerns are worth at least this, which is more than the rest put together.
pub const urgent = 1500

const wish_points = 60

// The parts of the concern `silent`.
const no_humidity_points = 100
const silent_monitor_points = 100
const points_per_silent_hour = 4
const wholly_silent_points = 100

// The points for what a monitor leaves unknown, by being silent or by reporting no humidity.
fn missing_data_points(monitor: Monitor, now: Moment) -> Int {
  if monitor.is_silent(now) {
    hours = min(monitor.silence(now).seconds() / 3600, 7 * 24)
    return silent_monitor_points + points_per_silent_hour * hours
  }

  if monitor.lacks_humidity() { no_humidity_points } else { 0 }
}

// A room with a heater is taken to have pipes, whatever its setup says.
fn may_hold_water(room: Room) -> Bool {
  (room.setup.has_pipes or room.setup.pipe_heater_watts is not none) and not room.is_drained()
}

// Whether a monitor has been silent for over a day, some of it from October through April. A last
// reading that's dated in the future says nothing of when that began, so only today then counts.
fn is_lost_in_winter(monitor: Monitor, now: Moment) -> Bool {
  since = in_japan(min(monitor.last_heard(), now))
  monitor.silence(now) > 24h and frost_watch.first_in_season_from(since.day) <= in_japan(now).day
}

// Whether a room's monitor is silent, after it was near frost or it was freezing outside.
fn is_silent_in_cold(room: Room, outdoors: Monitor, now: Moment) -> Bool {
  is_freezing = outdoors.latest is some(outside) and outside.air.temperature <= 0
  (room.is_near_frost or is_freezing) and room.monitor.is_silent(now)
}

fn is_silent_in_hard_frost(outdoors: Monitor, now: Moment) -> Bool {
  outdoors.latest is some(outside) and outside.air.is_hard_frost() and outdoors.is_silent(now)
}

// Whether a room's pipes may need heat that they aren't getting. This goes by the last readings
// however old they are, so that a house can't fall down the list while nobody hears from it.
fn lacks_heat(room: Room, outdoors: Monitor, now: Moment) -> Bool {
  if not may_hold_water(room) { return false }

  // After a day, even a mild reading says nothing of how cold the room is.
  if is_lost_in_winter(room.monitor, now) { return true }

  // With no heater, only a caretaker can protect cold pipes.
  if room.setup.pipe_heater_watts is none { return room.is_near_frost }

  // A budget that refused the heater is likely to do so again.
  if room.heat_refusal is not none { return true }

  // A silent monitor gets no orders, so its heater is off.
  if is_silent_in_cold(room, outdoors, now) { return true }

  // A hard frost only starts a heater while the outdoor monitor goes on reporting it.
  is_silent_in_hard_frost(outdoors, now)
}

fn needs_turning_on(house: House) -> Bool { house.water_wanted is :on and house.water is :off }

// Returns 0 if the concern doesn't apply to this room. A concern names the rooms that have points.
pub fn Concern.points_in(self, room: Room, house: House, now: Moment) -> Int {
  match self {
    :frozen_pipes => if room.has_frozen { 3000 } else { 0 }
    :no_frost_protection => if lacks_heat(room, house.outdoors, now) { 2000 } else { 0 }
    :failing_heater => if room.has_failing_heater { 2000 } else { 0 }
    :suspected_leak => if room.leak.is_suspected { urgent } else { 0 }
    :unchecked_pipes => if room.pipes is :unchecked { urgent } else { 0 }
    :silent => missing_data_points(room.monitor, now)
    :mold => if room.mold.score() >= 50 { 4 * room.mold.score() } else { 0 }
    :still_damp => if room.damp_for >= 48h { 150 } else { 0 }
    :to_drain => if house.water_wanted is :drained and may_hold_water(room) {
      wish_points
    } else {
      0
    }
    :to_turn_on => if needs_turning_on(house) and room.is_drained() { wish_points } else { 0 }
  }
}

// The points for the outdoor monitor and the water main, which are in no room.
fn Concern.points_outside(self, house: House, now: Moment) -> Int {
  match self {
    :silent => missing_data_points(house.outdoors, now)
    :to_drain if house.water_wanted is :drained and house.water is :on => wish_points
    :to_turn_on if needs_turning_on(house) => wish_points
    else => 0
  }
}

// A concern counts once, for its worst place, so that a large house doesn't outrank a worse one.
pub fn Concern.points(self, house: House, now: Moment) -> Int {
  outside = @points_outside(house, now)
  worst = max(outside, house.rooms.map(room => @points_in(room, house, now)).max() else 0)

  // One monitor that died long ago mustn't hide the day that the rest do.
  if self is :silent and house.is_wholly_silent(now) { worst + wholly_silent_points } else { worst }
}

// A house is on the visit list if this is above 0.
pub fn priority(house: House, now: Moment) -> Int {
  claim if house.has_silent_monitor(now) { result > 0 }
  claim house.has_every_humidity() or result > 0
  claim (result >= urgent) == house.rooms.any(room => {
    room.has_frozen
      or room.has_failing_heater
      or room.leak.is_suspected
      or room.pipes == :unchecked
      or lacks_heat(room, house.outdoors, now)
  })

  // Pipes that need heat and aren't getting it make a house urgent. This doesn't call `lacks_heat`,
  // so that it would notice a mistake there.
  claim every room in house.rooms {
    has_stopped = room.is_near_frost and not room.monitor.reported_within(1h, now)
    is_frost_unheard = house.outdoors.latest is some(last)
      and last.air.temperature <= -4
      and not house.outdoors.reported_within(1h, now)
    is_unheated = has_stopped or is_frost_unheard or room.heat_refusal is not none
    if is_unheated and room.setup.pipe_heater_watts is not none and room.pipes != :drained {
      result >= urgent
    }
  }

  // Pipes that are near frost are never left with neither a heater nor a caretaker.
  claim every room in house.rooms {
    if room.setup.has_pipes and room.pipes != :drained and room.is_near_frost {
      room.setup.pipe_heater_watts is not none or result >= urgent
    }
  }

  // An owner's wish keeps the house on the list for as long as it isn't met.
  spec is_drained = house.water == :off and every room in house.rooms {
    room.pipes == :drained or (not room.setup.has_pipes and room.setup.pipe_heater_watts is none)
  }

  claim if house.water_wanted == :drained and not is_drained { result > 0 }
  claim if house.water_wanted == :on and house.water != :on { result > 0 }

  Concern.all.sum(concern => concern.points(house, now))
}

// While nothing is heard from a house, its priority never falls, and it rises when the first
// monitor goes silent and when the last does.
pub proof fn silence_raises_priority(house: House, earlier: Moment, later: Moment) {
  require house.outdoors.last_heard() <= earlier <= later
  require every room in house.rooms { room.monitor.last_heard() <= earlier }

  claim priority(house, later) >= priority(house, earlier)
  claim if house.has_silent_monitor(later) and not house.has_silent_monitor(earlier) {
    priority(house, later) > priority(house, earlier)
  }

  claim if house.is_wholly_silent(later) and not house.is_wholly_silent(earlier) {
    priority(house, later) > priority(house, earlier)
  }

  priority_gains_what_silence_does(house, earlier, later)
  prove if house.is_wholly_silent(later) and not house.is_wholly_silent(earlier) {
    Concern.silent.points(house, later) > Concern.silent.points(house, earlier)
  }

  prove house.has_silent_monitor(earlier)
    or Concern.silent.points(house, earlier) <= no_humidity_points

  // So the first monitor to go silent adds points, even to those for a missing humidity.
  prove if house.has_silent_monitor(later) and not house.has_silent_monitor(earlier) {
    Concern.silent.points(house, later) > no_humidity_points
  }
}

proof fn priority_gains_what_silence_does(house: House, earlier: Moment, later: Moment) {
  require every concern: Concern {
    concern.points(house, later) >= concern.points(house, earlier)
  }

  claim priority(house, later) - priority(house, earlier)
    >= Concern.silent.points(house, later) - Concern.silent.points(house, earlier)
}
