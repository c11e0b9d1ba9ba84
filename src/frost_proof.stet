// Proves that a heater can't stop or fail unnoticed. The server doesn't call this code.
import ./air { Air }
import ./concerns
import ./frost_watch
import ./house { House }
import ./monitor { Reading }

// A room reports the same air twice, with no word from outdoors in between. If its heater stops
// while the outdoor monitor is silent, the house is urgent.
pub fn stopped_heater_is_urgent(
  edit house: House,
  at: Size,
  air: Air,
  earlier: Moment,
  later: Moment,
) -> ProofOnly<Bool> {
  require at < house.rooms.size
  claim result

  was_heated = house.report_room(at, air, earlier).pipe_heater
  is_heated = house.report_room(at, air, later).pipe_heater
  has_stopped = was_heated and not is_heated and house.outdoors.is_silent(later)
  priority = concerns.priority(house, later)
  proof_only(not has_stopped or priority >= concerns.urgent)
}

// A room is told to heat, and next reports 1 °C or less. Its house is urgent whenever anyone looks.
pub fn cold_despite_heat_is_urgent(
  edit house: House,
  at: Size,
  first: Reading,
  second: Reading,
  looked_at: Moment,
) -> ProofOnly<Bool> {
  require at < house.rooms.size
  claim result

  was_heated = house.report_room(at, first.air, first.at).pipe_heater
  _ = house.report_room(at, second.air, second.at)
  priority = concerns.priority(house, looked_at)
  proof_only(not was_heated or second.air.temperature > 1 or priority >= concerns.urgent)
}

// A room with pipes or a heater hasn't been heard from for over a day, and `winter` is any moment
// of that time from October through April. Whatever was last reported, its house is urgent.
pub proof fn winter_silence_is_urgent(house: House, at: Size, winter: Moment, now: Moment) {
  require at < house.rooms.size

  spec room = house.rooms[at]

  require room.pipes != :drained
  require room.setup.has_pipes or room.setup.pipe_heater_watts is not none
  require now - room.monitor.last_heard() > 24h
  require room.monitor.last_heard() <= winter <= now and frost_watch.is_october_to_april(winter)

  claim concerns.priority(house, now) >= concerns.urgent
}
