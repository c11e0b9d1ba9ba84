// What people are shown of a house. These have their own types, so that a field that's added to a
// stored row isn't sent by accident.
import json { Json }
import ./house { House }
import ./room { Room, Setup }

pub data HouseView {
  id: Text,
  owner_id: Text,
  address: Text,
  daily_budget_wh: Int,
  rooms: List<RoomView>,
}

pub HouseView is Json { writes_null = true }

pub fn house_view(id: Str, owner_id: Str, house: House) -> HouseView {
  HouseView {
    id,
    owner_id,
    address: house.address,
    daily_budget_wh: house.budget,
    rooms: house.rooms.map(room => room_view(room)),
  }
}

pub data RoomView { id: Text, setup: Setup }
pub RoomView is Json { writes_null = true }

fn room_view(room: Room) -> RoomView { RoomView { id: room.id, setup: room.setup } }
