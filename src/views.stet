// What people are shown of a house. These have their own types, so that a field that's added to a
// stored row isn't sent by accident.
import json { Json }
import ./air { Tenths }
import ./concerns { Concern }
import ./energy
import ./orders { Measure }
import ./house { House }
import ./monitor { Monitor }
import ./room { Condition, Room, Setup }
import ./water { Water, Wish }

pub data HouseView {
  id: Text,
  owner_id: Text,
  address: Text,
  condition: Condition,
  concerns: List<ConcernView>,
  daily_budget_wh: Int,
  used_today_wh: Int,
  frost_watch: Bool,
  water: Water,
  water_wanted: Wish,
  airing_until: Moment?,
  outdoors: MonitorView,
  rooms: List<RoomView>,
}

pub HouseView is Json { writes_null = true }

pub fn house_view(id: Str, owner_id: Str, house: House, now: Moment) -> HouseView {
  // A house is only shown as dry if it has rooms, and every monitor has reported in the last hour,
  // most recently with a humidity.
  claim if result.condition is :dry {
    house.rooms.size > 0
      and house.outdoors.reported_within(1h, now)
      and every room in house.rooms { room.monitor.reported_within(1h, now) }
      and house.has_every_humidity()
  }

  claim result.rooms == house.rooms.map(room => room_view(room, now))
  claim names_rooms_to_inspect(result.concerns, house)
  claim result.airing_until == if house.is_airing(now) { house.airing_end } else { none }

  today = energy.in_japan(now).day
  HouseView {
    id,
    owner_id,
    address: house.address,
    condition: house.condition(now),
    concerns: concern_views(house, now),
    daily_budget_wh: house.budget,
    used_today_wh: house.meter.used_on(today).ceil_div(energy.joules_per_wh),
    frost_watch: house.frost_watch.is_on(today),
    water: house.water,
    water_wanted: house.water_wanted,
    airing_until: house.airing_until(now),
    outdoors: monitor_view(house.outdoors, now),
    rooms: house.rooms.map(room => room_view(room, now)),
  }
}

// `ordered` and `refused_by_budget` are what came of the monitor's latest report.
pub data RoomView {
  id: Text,
  setup: Setup,
  drained: Bool,
  condition: Condition,
  monitor: MonitorView,
  mold_risk: Int,
  ordered: Measure?,
  refused_by_budget: Measure?,
}

pub RoomView is Json { writes_null = true }

fn room_view(room: Room, now: Moment) -> RoomView {
  claim if result.condition is :dry {
    room.monitor.reported_within(1h, now) and room.monitor.has_humidity()
  }

  RoomView {
    id: room.id,
    setup: room.setup,
    drained: room.is_drained(),
    condition: room.condition(now),
    monitor: monitor_view(room.monitor, now),
    mold_risk: room.mold.score(),
    ordered: room.outcome.ordered_measure(),
    refused_by_budget: if room.outcome is :over_budget(measure) { measure } else { none },
  }
}

pub data ReadingView {
  at: Moment,
  temperature_c: Tenths,
  humidity_percent: Tenths?,
  moisture_g_per_m3: Tenths?,
}

pub ReadingView is Json { writes_null = true }

pub data MonitorView { silent: Bool, latest: ReadingView? }
pub MonitorView is Json { writes_null = true }

fn monitor_view(monitor: Monitor, now: Moment) -> MonitorView {
  latest = monitor.latest.map(reading => ReadingView {
    at: reading.at,
    temperature_c: reading.air.temperature,
    humidity_percent: reading.air.humidity,
    moisture_g_per_m3: reading.air.grams_per_m3(),
  })

  MonitorView { silent: monitor.is_silent(now), latest }
}

pub data RoomName { id: Text, name: Text }
pub data ConcernView { kind: Concern, points: Int, rooms: List<RoomName> }

// Whether each room's freeze, failing heater, suspected leak and unchecked pipes are among these
// concerns.
pub spec fn names_rooms_to_inspect(concerns: [ConcernView], house: House) -> Bool {
  every room in house.rooms {
    (not room.has_frozen or names_room(concerns, :frozen_pipes, room))
      and (not room.has_failing_heater or names_room(concerns, :failing_heater, room))
      and (not room.leak.is_suspected or names_room(concerns, :suspected_leak, room))
      and (room.pipes != :unchecked or names_room(concerns, :unchecked_pipes, room))
  }
}

spec fn names_room(concerns: [ConcernView], kind: Concern, room: Room) -> Bool {
  concerns.any(concern => concern.kind == kind and concern.rooms.any(named => named.id == room.id))
}

pub fn concern_views(house: House, now: Moment) -> List<ConcernView> {
  claim names_rooms_to_inspect(result, house)

  Concern.all.filter_map(kind => concern_view(kind, house, now))
}

fn concern_view(kind: Concern, house: House, now: Moment) -> ConcernView? {
  claim every room in house.rooms {
    if needs_inspecting_for(room, kind) {
      result is some(shown) and shown.kind == kind and shown.rooms.any(named => named.id == room.id)
    }
  }

  points = kind.points(house, now)
  if points == 0 { return none }
  rooms = house.rooms.filter(room => kind.points_in(room, house, now) > 0)
  ConcernView {
    kind,
    points,
    rooms: rooms.map(room => RoomName { id: room.id, name: room.setup.name }),
  }
}

spec fn needs_inspecting_for(room: Room, kind: Concern) -> Bool {
  (kind == :frozen_pipes and room.has_frozen)
    or (kind == :failing_heater and room.has_failing_heater)
    or (kind == :suspected_leak and room.leak.is_suspected)
    or (kind == :unchecked_pipes and room.pipes == :unchecked)
}
