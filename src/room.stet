// A room, and the appliances that its monitor switches.
import json { Json }
import unicode
import server/store
import ./air { Air }
import ./monitor { Monitor }

pub type Name = Text
  where it.char_count() <= 200 and not unicode.trim(it).is_empty(), "must have 1 to 200 characters"

pub type Watts = Int where 1 <= it <= 10_000

// What a registrar says about a room. An appliance with no wattage isn't there.
pub data Setup {
  name: Name,
  has_pipes: Bool = true,
  fan_watts: Watts? = none,
  dehumidifier_watts: Watts? = none,
  pipe_heater_watts: Watts? = none,
}

pub Setup is Json { writes_null = true }

pub type Room { pub readonly id: Text, pub readonly setup: Setup, pub readonly monitor: Monitor }
pub Room is store.Row

pub fn Room.new(id: Str, take setup: Setup, now: Moment) -> Room {
  Room { id, setup, monitor: Monitor(now) }
}

pub fn Room.refit(edit self, take setup: Setup) { @setup = setup }

pub fn Room.observe(edit self, air: Air, now: Moment) { @monitor.record(air, now) }
