// A room, and the appliances that its monitor switches.
import json { Json }
import unicode
import server/store
import ./air { Air }
import ./monitor { Monitor }
import ./orders { Measure }

pub type Name = Text
  where it.char_count() <= 200 and not unicode.trim(it).is_empty(), "must have 1 to 200 characters"

pub type Watts = Int where 1 <= it <= 10_000

// What a registrar says about a room. An appliance with no wattage isn't there.
pub data Setup {
  name: Name,
  has_pipes: Bool = true,
  fan_watts: Watts? = none,
  dehumidifier_watts: Watts? = none,
  pipe_heater_watts: Watts? = none,
}

pub Setup is Json { writes_null = true }

pub fn Setup.watts(self, measure: Measure) -> Watts? {
  match measure {
    :fan => @fan_watts
    :dehumidifier => @dehumidifier_watts
    :pipe_heater => @pipe_heater_watts
  }
}

pub type Room {
  pub readonly id: Text,
  pub readonly setup: Setup,
  pub readonly monitor: Monitor,
  pub readonly is_damp: Bool = false,
  pub readonly is_near_frost: Bool = false,
}

pub Room is store.Row

pub fn Room.new(id: Str, take setup: Setup, now: Moment) -> Room {
  Room { id, setup, monitor: Monitor(now) }
}

pub fn Room.refit(edit self, take setup: Setup) { @setup = setup }

pub fn Room.observe(edit self, air: Air, now: Moment) {
  @monitor.record(air, now)

  // Each ends further off than it starts, so that appliances don't flick on and off.
  @is_damp = air.humidity >= if @is_damp { 65 } else { 70 }
  @is_near_frost = if @is_near_frost { air.temperature < 5 } else { air.temperature <= 3 }
}

// The measure that suits the latest reading, `air`, whatever it would cost.
pub fn Room.wanted_measure(self, air: Air, outdoors: Air?) -> Measure? {
  // Pipes run in outer walls and under floors, so a hard frost outside reaches them first.
  is_hard_frost = outdoors is some(outside) and outside.temperature <= -4
  if (@is_near_frost or is_hard_frost) and @setup.pipe_heater_watts is not none {
    return :pipe_heater
  }

  // In a colder room, a dehumidifier ices up and mold doesn't grow.
  if not @is_damp or air.temperature < 5 { return none }

  // A fan is the cheaper, but mustn't chill the pipes.
  can_air =
    outdoors is some(outside) and outside.temperature >= 5 and outside.is_clearly_drier_than(air)
  if can_air and @setup.fan_watts is not none { return :fan }
  if @setup.dehumidifier_watts is not none { :dehumidifier } else { none }
}
