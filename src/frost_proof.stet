// Proves that losing the outdoor monitor can't stop a heater unnoticed. The server doesn't call
// this code.
import ./air { Air }
import ./concerns
import ./house { House }

// A room reports the same air twice, with no word from outdoors in between. If its heater stops
// while the outdoor monitor is silent, the house is urgent.
pub fn stopped_heater_is_urgent(
  edit house: House,
  at: Size,
  air: Air,
  earlier: Moment,
  later: Moment,
) -> ProofOnly<Bool> {
  require at < house.rooms.size
  claim result

  was_heated = house.report_room(at, air, earlier).pipe_heater
  is_heated = house.report_room(at, air, later).pipe_heater
  has_stopped = was_heated and not is_heated and house.outdoors.is_silent(later)
  priority = concerns.priority(house, later)
  proof_only(not has_stopped or priority >= concerns.urgent)
}
