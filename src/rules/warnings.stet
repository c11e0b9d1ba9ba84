// The store's rules that no warning of frost or of a leak is dropped early.
import ../energy { Day }
import ../frost_watch { FrostWatch }
import ../house { House }
import ../room { Refusal, Room }
import ../state { State }
import ./changes { adds_inspection, all_edited_houses }

pub fn keeps_every_watch(before: State, after: State, today: Day) -> Bool {
  all_edited_houses(before, after, (_, was, house) => {
    keeps_watch(was.frost_watch, house.frost_watch, today)
  })
}

fn keeps_watch(was: FrostWatch, watch: FrostWatch, today: Day) -> Bool {
  [0, 1, 2, 3].all(ahead => watch.is_on(today + ahead) or not was.is_on(today + ahead))
}

pub fn keeps_every_refusal(before: State, after: State, today: Day) -> Bool {
  all_edited_houses(before, after, (_, was, house) => {
    was.rooms.all(room => keeps_refusal(room, house, today))
  })
}

// Whether a room's refused heater is still on record in `house`, if it has to be.
fn keeps_refusal(was: Room, house: House, today: Day) -> Bool {
  last = was.heat_refusal else return true
  if today >= last.day + 2 or house.budget > last.budget { return true }
  house.rooms.all(room => room.id != was.id) or house.rooms.any(room => {
    is_kept = room.heat_refusal == last
      or room.heat_refusal == Refusal { day: today, budget: house.budget }
    room.id == was.id and (is_kept or room.setup.pipe_heater_watts is none)
  })
}

// A sign is trouble that a room's readings showed: a freeze, a failing heater or a suspected leak.
// It's kept unless this change inspects the room.
pub fn keeps_every_sign(before: State, after: State) -> Bool {
  all_edited_houses(before, after, (id, was, house) => {
    was.rooms.all(room => keeps_signs(room, house) or adds_inspection(before, after, id, room.id))
  })
}

// Whether a room still has its signs in `house`, or has been removed. Each sign is kept by itself,
// so that one can't take the other's place.
fn keeps_signs(was: Room, house: House) -> Bool {
  if not (was.has_frozen or was.has_failing_heater or was.leak.is_suspected) { return true }
  house.rooms.all(room => room.id != was.id) or house.rooms.any(room => {
    room.id == was.id
      and (room.has_frozen or not was.has_frozen)
      and (room.has_failing_heater or not was.has_failing_heater)
      and (room.leak.is_suspected or not was.leak.is_suspected)
  })
}
