// An empty house that the registry looks after.
import error
import server/store
import ./air { Air }
import ./monitor { Monitor }
import ./orders { Orders }
import ./room { Name, Room, Setup }

// Electricity for one day, in watt-hours.
pub type Budget = Int where 0 <= it <= 1_000_000

const max_rooms = 100

pub type House {
  pub readonly address: Name,
  pub budget: Budget,
  pub readonly outdoors: Monitor,
  pub readonly rooms: List<Room> = [],
}

pub House is store.Row

pub fn House.new(address: Name, budget: Budget, now: Moment) -> House {
  House { address, budget, outdoors: Monitor(now) }
}

// Returns the room's position in `rooms`, or fails with 404.
pub fn House.find_room(self, id: Str) -> Size {
  error.found(@rooms.find_where(room => room.id == id))
}

pub fn House.add_room(edit self, id: Str, setup: Setup, now: Moment) {
  if @rooms.size >= max_rooms {
    fail error.conflict("A house has at most {max_rooms} rooms.", code: "too_many_rooms")
  }

  @rooms.push(Room(id, setup, now))
}

pub fn House.refit_room(edit self, id: Str, setup: Setup) { @rooms[@find_room(id)].refit(setup) }

pub fn House.remove_room(edit self, id: Str) { _ = @rooms.remove(@find_room(id)) }

pub fn House.report_outdoors(edit self, air: Air, now: Moment) -> Orders {
  @outdoors.record(air, now)
  Orders(none)
}

// Records a reading from the room at position `at`, and decides what should run there.
pub fn House.report_room(edit self, at: Size, air: Air, now: Moment) -> Orders {
  require at < @rooms.size

  // A fan only draws in air that was measured lately, and that's no moister than the room's.
  claim if result.fan {
    @outdoors.latest is some(outside)
      and 0s <= now - outside.at <= 15m
      and not outside.air.is_moister_than(air)
  }

  @rooms[at].observe(air, now)
  Orders(@rooms[at].wanted_measure(air, @outdoors.current_air(now)))
}
