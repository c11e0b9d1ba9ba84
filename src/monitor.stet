// What's been heard from one monitor, indoors or out.
import server/store
import ./air { Air }

pub data Reading { air: Air, at: Moment }

pub type Monitor { pub readonly added_at: Moment, pub readonly latest: Reading? = none }
pub Monitor is store.Row

pub fn Monitor.new(now: Moment) -> Monitor { Monitor { added_at: now } }

pub fn Monitor.record(edit self, air: Air, now: Moment) { @latest = Reading { air, at: now } }

// The air now, if the latest reading is recent enough to act on.
pub fn Monitor.current_air(self, now: Moment) -> Air? {
  reading = try @latest
  if 0s <= now - reading.at <= 15m { reading.air } else { none }
}

// After this long, nobody knows what the air is like.
const silent_after = 1h

// How long the latest reading has stood for the air. Time that the monitor spent silent is left
// out.
pub fn Monitor.time_covered(self, now: Moment) -> Duration {
  claim 0s <= result <= silent_after

  reading = @latest else return 0s
  (now - reading.at).clamp(0s, silent_after)
}
