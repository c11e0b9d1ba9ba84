// How the store's rules look at what a change did, without each unpacking its rows.
import server/private_rows
import server/saved_state { Tx }
import ../house { House }
import ../state { State }
import ../visit { Visit }

// Whether `rule` holds of each house that this change edits, given its id and how it was and is.
pub inline fn all_edited_houses(
  before: State,
  after: State,
  rule: fn(Text, House, House) -> Bool,
) -> Bool {
  after.houses.all_changes(before.houses, (id, old_row, row) => {
    (some(old_stored), some(stored)) = (old_row, row) else return true
    was = old_stored.read(private_rows.read_as(old_stored.owner)) else return false
    house = stored.read(private_rows.read_as(stored.owner)) else return false
    rule(id, was, house)
  })
}

// The same, for each house that it edits or adds. If its owner didn't have it before, how it was is
// none.
pub inline fn all_saved_houses(
  before: State,
  after: State,
  rule: fn(Text, read House?, House) -> Bool,
) -> Bool {
  after.houses.all_changes(before.houses, (id, old_row, row) => {
    stored = row else return true
    reader = private_rows.read_as(stored.owner)
    house = stored.read(reader) else return false
    rule(id, old_row?.read(reader), house)
  })
}

// Whether each house that the caller edits, and doesn't own, keeps its owner and passes `rule`.
pub inline fn all_edits_by_non_owner(
  before: State,
  after: State,
  tx: Tx,
  rule: fn(House, House) -> Bool,
) -> Bool {
  after.houses.all_changes(before.houses, (_, old_row, row) => {
    (some(old_stored), some(stored)) = (old_row, row) else return true
    if old_stored.owner == tx.user_id { return true }
    reader = private_rows.read_as(old_stored.owner)
    was = old_stored.read(reader) else return false
    house = stored.read(reader) else return false
    rule(was, house)
  })
}

pub fn adds_inspection(before: State, after: State, house_id: Str, room_id: Text) -> Bool {
  adds_visit(before, after, house_id, visit => visit.inspected_rooms.has(room_id))
}

// Whether this change adds a visit to the house that `matches`.
pub inline fn adds_visit(
  before: State,
  after: State,
  house_id: Str,
  matches: fn(Visit) -> Bool,
) -> Bool {
  not after.visits.all_changes(before.visits, ((visited_id, _), old_row, row) => {
    (none, some(added)) = (old_row, row) else return true
    visit = added.read(private_rows.read_as(added.owner)) else return true
    not (visited_id == house_id and matches(visit))
  })
}
