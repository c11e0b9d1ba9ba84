// What's been heard from one monitor, indoors or out.
import server/store
import ./air { Air }

pub data Reading { air: Air, at: Moment }

pub type Monitor { pub readonly added_at: Moment, pub readonly latest: Reading? = none }
pub Monitor is store.Row

pub fn Monitor.new(now: Moment) -> Monitor { Monitor { added_at: now } }

pub fn Monitor.record(edit self, air: Air, now: Moment) { @latest = Reading { air, at: now } }

// The air now, if the latest reading is recent enough to act on.
pub fn Monitor.current_air(self, now: Moment) -> Air? {
  reading = try @latest
  if 0s <= now - reading.at <= 15m { reading.air } else { none }
}

// After this long, nobody knows what the air is like.
const silent_after = 1h

// How long the latest reading has stood for the air. Time that the monitor spent silent is left
// out.
pub fn Monitor.time_covered(self, now: Moment) -> Duration {
  claim 0s <= result <= silent_after

  reading = @latest else return 0s
  (now - reading.at).clamp(0s, silent_after)
}

pub fn Monitor.last_heard(self) -> Moment {
  claim if @latest is some(reading) { result == reading.at } else { result == @added_at }

  @latest?.at else @added_at
}

// If the clock is set back, a reading can be dated in the future, and is no better for that.
pub fn Monitor.silence(self, now: Moment) -> Duration { (now - @last_heard()).abs() }

pub fn Monitor.is_silent(self, now: Moment) -> Bool {
  claim result == not @reported_within(1h, now)

  @latest is none or @silence(now) > silent_after
}

pub spec fn Monitor.reported_within(self, span: Duration, now: Moment) -> Bool {
  @latest is some(reading) and now - reading.at <= span and reading.at - now <= span
}

// Whether there's a latest reading, and it came with no humidity.
pub fn Monitor.lacks_humidity(self) -> Bool {
  @latest is some(reading) and reading.air.humidity is none
}

pub spec fn Monitor.has_humidity(self) -> Bool {
  @latest is some(reading) and reading.air.humidity is not none
}
