// The stored data, and the rules that every change to it has to pass.
import server/private_rows { Private }
import server/saved_state { Tx }
import server/store
import ./access { Role }
import ./house { House }
import ./visit { Visit }

pub data HouseIndexes { owner: store.Index<Text> }

pub HouseIndexes is store.Indexes<Text, Private<House>> {
  fn add_keys(edit self, _id: Text, stored: Private<House>) { @owner.add(stored.owner) }
}

pub type State {
  // By id. A row's owner is the member who owns the house.
  pub houses: store.Table<Text, Private<House>, store.InMemory, HouseIndexes> = store.Table(),

  // By house and id, with the house's owner.
  pub visits: store.Table<(Text, Text), Private<Visit>> = store.Table(),
}

pub State is store.Tables

pub const database = saved_state.Database<State>.new()

pub State is saved_state.Stored {
  keeps_members = true

  fn rules(before: State, after: State, edit tx: Tx) {
    State { houses, visits } = after  // A new table won't compile until it's listed here.

    registered = tx.role >= Role.registrar.rank
      or houses.all_changes(before.houses, (_, was, now) => was?.owner == now?.owner)
    tx.guard_rule("only a registrar adds, removes or hands over a house", registered)

    by_owner = houses.all_changes(before.houses, (_, was, now) => {
      (some(old_row), some(new_row)) = (was, now) else return true
      reader = private_rows.read_as(old_row.owner)
      old_row.owner == tx.user_id or new_row.read(reader)?.budget == old_row.read(reader)?.budget
    })

    kept_by_owner = tx.keeps_rule("only its owner changes a house's budget", by_owner)
    proved require kept_by_owner

    // A budget may be lowered below what's been used, and the meter then stands still.
    within_budget = houses.all_changes(before.houses, (_, was, now) => {
      new_row = now else return true
      reader = private_rows.read_as(new_row.owner)
      house = new_row.read(reader) else return false
      house.meter.joules <= house.budget * 3600 or was?.read(reader)?.meter == house.meter
    })

    kept_within_budget = tx.keeps_rule("nothing is ordered beyond the day's budget", within_budget)
    proved require kept_within_budget

    by_caretaker =
      tx.role >= Role.caretaker.rank or visits.all_changes(before.visits, (_, _, _) => false)
    tx.guard_rule("only a caretaker records a visit", by_caretaker)

    stays_listed = houses.all_changes(before.houses, (id, was, now) => {
      (some(old_row), some(new_row)) = (was, now) else return true
      reader = private_rows.read_as(old_row.owner)
      (some(old_house), some(house)) =
        (old_row.read(reader), new_row.read(reader)) else return false
      visits.count_under(id) > before.visits.count_under(id) or keeps_signs(old_house, house)
    })

    tx.guard_rule("only a visit clears a sign of a leak or of frozen pipes", stays_listed)
  }
}

// Each sign is kept by itself, so that one can't take the other's place.
fn keeps_signs(before: House, after: House) -> Bool {
  before.rooms.all(was => {
    if not was.has_frozen and not was.leak.is_suspected { return true }
    after.rooms.all(room => {
      room.id != was.id
        or (room.has_frozen >= was.has_frozen and room.leak.is_suspected >= was.leak.is_suspected)
    })
  })
}
