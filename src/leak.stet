// Noticing dampness that suggests a leak. Nobody cooks or bathes in an empty house, so a wet room
// that stays moister than the outdoors is getting water from somewhere.
import server/store
import ./air { Air }

// This is long enough to outlast the lag of a closed house behind a change in the weather.
const enough_evidence = 12h

pub type LeakWatch { evidence: Duration = 0s, pub readonly is_suspected: Bool = false }
pub LeakWatch is store.Row

pub fn LeakWatch.new() -> LeakWatch { LeakWatch {} }

// Returns none if it takes a humidity to tell, indoors or out, and there isn't one.
fn suggests_leak(room: Air, outdoors: Air?) -> Bool? {
  if (try room.humidity) < 80 { return false }
  (try room.vapor_pressure()) * 100 >= (try outdoors?.vapor_pressure()) * 120
}

// `elapsed` is the time since the last reading. Time without the sign counts against a leak, but
// doesn't start the count again, so that a passing shower can't hide one.
pub fn LeakWatch.observe(edit self, room: Air, outdoors: Air?, elapsed: Duration) {
  is_sign = suggests_leak(room, outdoors) else return
  @evidence =
    (if is_sign { @evidence + elapsed } else { @evidence - elapsed }).clamp(0s, enough_evidence)
  if @evidence == enough_evidence { @is_suspected = true }
}
