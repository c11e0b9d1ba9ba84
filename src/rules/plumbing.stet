// The store's rules about shutting the water off, and draining and refilling rooms.
import ../house { House }
import ../room { Room }
import ../state { State }
import ./changes { adds_inspection, adds_visit, all_edited_houses, all_saved_houses }

pub fn water_follows_visits(before: State, after: State) -> Bool {
  all_edited_houses(before, after, (id, was, house) => {
    house.water == was.water or adds_visit(before, after, id, visit => visit.water == house.water)
  })
}

pub fn draining_follows_visits(before: State, after: State) -> Bool {
  all_saved_houses(before, after, (id, was, house) => {
    house.rooms.all(room => {
      not room.is_drained()
        or (was is some(earlier) and has_drained_room(earlier, room.id))
        or adds_visit(before, after, id, visit => visit.drained_rooms.has(room.id))
    })
  })
}

fn has_drained_room(house: House, id: Str) -> Bool {
  house.rooms.any(room => room.id == id and room.is_drained())
}

// A proof starts from any rows at all, so this leaves out a house that broke it already. No release
// can have saved one.
pub fn is_off_while_drained(before: State, after: State) -> Bool {
  all_saved_houses(before, after, (_, was, house) => {
    not is_drained_with_water_on(house)
      or (was is some(earlier) and is_drained_with_water_on(earlier))
  })
}

fn is_drained_with_water_on(house: House) -> Bool {
  house.water is :on and house.rooms.any(room => room.is_drained())
}

// An inspection only counts once the pipes have been refilled.
pub fn keeps_every_pipe_check(before: State, after: State) -> Bool {
  all_edited_houses(before, after, (id, was, house) => {
    was.rooms.all(room => {
      has_had_water = house.water is :on or not room.is_drained()
      keeps_pipe_check(room, house)
        or (has_had_water and adds_inspection(before, after, id, room.id))
    })
  })
}

// Whether a room that was drained or unchecked is still one of those in `house`, or has been
// removed.
fn keeps_pipe_check(was: Room, house: House) -> Bool {
  was.pipes is :full
    or house.rooms.any(room => room.id == was.id and room.pipes is not :full)
    or house.rooms.all(room => room.id != was.id)
}
