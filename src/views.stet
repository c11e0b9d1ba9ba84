// What people are shown of a house. These have their own types, so that a field that's added to a
// stored row isn't sent by accident.
import json { Json }
import ./air { Tenths }
import ./house { House }
import ./monitor { Monitor }
import ./room { Room, Setup }

pub data HouseView {
  id: Text,
  owner_id: Text,
  address: Text,
  daily_budget_wh: Int,
  outdoors: MonitorView,
  rooms: List<RoomView>,
}

pub HouseView is Json { writes_null = true }

pub fn house_view(id: Str, owner_id: Str, house: House) -> HouseView {
  HouseView {
    id,
    owner_id,
    address: house.address,
    daily_budget_wh: house.budget,
    outdoors: monitor_view(house.outdoors),
    rooms: house.rooms.map(room => room_view(room)),
  }
}

pub data RoomView { id: Text, setup: Setup, monitor: MonitorView }
pub RoomView is Json { writes_null = true }

fn room_view(room: Room) -> RoomView {
  RoomView { id: room.id, setup: room.setup, monitor: monitor_view(room.monitor) }
}

pub data ReadingView {
  at: Moment,
  temperature_c: Tenths,
  humidity_percent: Tenths,
  moisture_g_per_m3: Tenths,
}

pub data MonitorView { latest: ReadingView? }
pub MonitorView is Json { writes_null = true }

fn monitor_view(monitor: Monitor) -> MonitorView {
  latest = monitor.latest.map(reading => ReadingView {
    at: reading.at,
    temperature_c: reading.air.temperature,
    humidity_percent: reading.air.humidity,
    moisture_g_per_m3: reading.air.grams_per_m3(),
  })

  MonitorView { latest }
}
