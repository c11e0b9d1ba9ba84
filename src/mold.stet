// A room's mold risk, as a score from 0 to 100 that builds up with time in damp air.
import server/store
import ./air { Air }

// The score is kept in these parts of a point, so that it doesn't matter how often a monitor
// reports.
const ms_per_day = 86_400_000
type Exposure = Int where 0 <= it <= 100 * ms_per_day

pub type Score = Int where 0 <= it <= 100

pub type Mold { exposure: Exposure = 0 }
pub Mold is store.Row

pub fn Mold.new() -> Mold { Mold {} }

pub fn Mold.score(self) -> Score { @exposure / ms_per_day }

// Mold grows from 70% and 5 °C, and fastest in warm air. It recedes slowly in dry air.
fn points_per_day(air: Air) -> Int {
  humidity = air.humidity else return 0
  if humidity < 65 { return -1 }
  if humidity < 70 or air.temperature < 5 { return 0 }
  points = if humidity < 80 { 1 } else if humidity < 90 { 3 } else { 6 }
  if 20 <= air.temperature <= 35 { 2 * points } else { points }
}

pub fn Mold.expose(edit self, air: Air, time: Duration) {
  require 0s <= time <= 24h
  claim match air.humidity {
    some(humidity) if humidity >= 70 => @score() >= old @score()
    some(_) => @score() <= old @score()
    none => self == old self
  }

  // The scale has two ends, and time beyond either isn't remembered.
  @exposure = (@exposure + points_per_day(air) * time.ms()).clamp(0, 100 * ms_per_day)
}
