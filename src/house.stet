// An empty house that the registry looks after.
import error
import server/store
import ./room { Name, Room, Setup }

// Electricity for one day, in watt-hours.
pub type Budget = Int where 0 <= it <= 1_000_000

const max_rooms = 100

pub type House {
  pub readonly address: Name,
  pub budget: Budget,
  pub readonly rooms: List<Room> = [],
}

pub House is store.Row

pub fn House.new(address: Name, budget: Budget) -> House { House { address, budget } }

// Returns the room's position in `rooms`, or fails with 404.
pub fn House.find_room(self, id: Str) -> Size {
  error.found(@rooms.find_where(room => room.id == id))
}

pub fn House.add_room(edit self, id: Str, setup: Setup) {
  if @rooms.size >= max_rooms {
    fail error.conflict("A house has at most {max_rooms} rooms.", code: "too_many_rooms")
  }

  @rooms.push(Room(id, setup))
}

pub fn House.refit_room(edit self, id: Str, setup: Setup) { @rooms[@find_room(id)].refit(setup) }

pub fn House.remove_room(edit self, id: Str) { _ = @rooms.remove(@find_room(id)) }
