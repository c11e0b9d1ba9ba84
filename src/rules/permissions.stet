// The store's rules about who may change what. Each holds if the caller may make that kind of
// change, or has made none.
import server/saved_state { Tx }
import ../access { Role }
import ../house { House }
import ../state { State }
import ./airing { is_in_next_four_hours }
import ./changes { all_edited_houses, all_edits_by_non_owner }

pub fn may_change_houses(before: State, after: State, tx: Tx) -> Bool {
  tx.role >= Role.registrar.rank
    or after.houses.all_changes(before.houses, (_, old_row, row) => old_row?.owner == row?.owner)
}

// Removing a room is the one way to lose its warnings without an inspection.
pub fn may_change_rooms(before: State, after: State, tx: Tx) -> Bool {
  tx.role >= Role.registrar.rank
    or all_edited_houses(before, after, (_, was, house) => has_same_rooms(was, house))
}

fn has_same_rooms(was: House, house: House) -> Bool {
  was.rooms.size == house.rooms.size and every i, room in was.rooms {
    house.rooms[i].id == room.id and house.rooms[i].setup == room.setup
  }
}

pub fn may_change_visits(before: State, after: State, tx: Tx) -> Bool {
  tx.role >= Role.caretaker.rank or after.visits.all_changes(before.visits, (_, _, _) => false)
}

pub fn may_change_budgets(before: State, after: State, tx: Tx) -> Bool {
  all_edits_by_non_owner(before, after, tx, (was, house) => house.budget == was.budget)
}

pub fn may_change_wishes(before: State, after: State, tx: Tx) -> Bool {
  all_edits_by_non_owner(before, after, tx, (was, house) => house.water_wanted == was.water_wanted)
}

// A monitor's report may forget an airing that isn't under way.
pub fn may_change_airings(before: State, after: State, tx: Tx) -> Bool {
  tx.role >= Role.caretaker.rank or all_edits_by_non_owner(before, after, tx, (was, house) => {
    house.airing_end == was.airing_end
      or (house.airing_end is none and not is_in_next_four_hours(was.airing_end, tx.now))
  })
}
