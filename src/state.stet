// The stored data, and the rules that every change to it has to pass.
import server/private_rows { Private }
import server/saved_state { Tx }
import server/store
import ./access { Role }
import ./energy { Day }
import ./frost_watch { FrostWatch }
import ./house { House }
import ./room { Refusal, Room }
import ./visit { Visit }

pub data HouseIndexes { owner: store.Index<Text> }

pub HouseIndexes is store.Indexes<Text, Private<House>> {
  fn add_keys(edit self, _id: Text, stored: Private<House>) { @owner.add(stored.owner) }
}

pub type State {
  // By id. A row's owner is the member who owns the house.
  pub houses: store.Table<Text, Private<House>, store.InMemory, HouseIndexes> = store.Table(),

  // By house and id, with the house's owner.
  pub visits: store.Table<(Text, Text), Private<Visit>> = store.Table(),
}

pub State is store.Tables

pub const database = saved_state.Database<State>.new()

pub State is saved_state.Stored {
  keeps_members = true

  fn rules(before: State, after: State, edit tx: Tx) {
    State { houses, visits } = after  // A new table won't compile until it's listed here.

    registered = tx.role >= Role.registrar.rank
      or houses.all_changes(before.houses, (_, was, now) => was?.owner == now?.owner)
    kept_registered =
      tx.keeps_rule("only a registrar adds, removes or hands over a house", registered)
    proved require kept_registered

    // Removing a room is the one way to lose its warnings without an inspection.
    equipped = tx.role >= Role.registrar.rank
      or all_edited_houses(before, after, (_, was, now) => has_same_rooms(was, now))

    kept_equipped = tx.keeps_rule("only a registrar adds, refits or removes a room", equipped)
    proved require kept_equipped

    by_owner = houses.all_changes(before.houses, (_, was, now) => {
      (some(old_row), some(new_row)) = (was, now) else return true
      reader = private_rows.read_as(old_row.owner)
      old_row.owner == tx.user_id or new_row.read(reader)?.budget == old_row.read(reader)?.budget
    })

    kept_by_owner = tx.keeps_rule("only its owner changes a house's budget", by_owner)
    proved require kept_by_owner

    // A budget may be lowered below what's been used, and the meter then stands still.
    within_budget = houses.all_changes(before.houses, (_, was, now) => {
      new_row = now else return true
      reader = private_rows.read_as(new_row.owner)
      house = new_row.read(reader) else return false
      house.meter.joules <= house.budget * 3600 or was?.read(reader)?.meter == house.meter
    })

    kept_within_budget = tx.keeps_rule("nothing is ordered beyond the day's budget", within_budget)
    proved require kept_within_budget

    // Otherwise, a route that reset the meter would let one budget be spent twice.
    today = energy.in_japan(tx.now).day
    only_rises = all_edited_houses(before, after, (_, was, now) => {
      now.meter == was.meter
        or (now.meter.day == today and now.meter.joules >= was.meter.used_on(today))
    })

    kept_rising = tx.keeps_rule("the meter never falls within a day", only_rises)
    proved require kept_rising

    // The clock may be wrong, and come back to that date.
    remembers = all_edited_houses(before, after, (_, was, now) => {
      now.meter.used_on(was.meter.day) >= was.meter.joules
    })

    kept_remembering = tx.keeps_rule("a new date doesn't erase the last one's count", remembers)
    proved require kept_remembering

    stays_watched = all_edited_houses(
      before,
      after,
      (_, was, now) => keeps_watch(was.frost_watch, now.frost_watch, today),
    )
    kept_watched = tx.keeps_rule("a frost watch is never cut short", stays_watched)
    proved require kept_watched

    by_caretaker =
      tx.role >= Role.caretaker.rank or visits.all_changes(before.visits, (_, _, _) => false)
    kept_by_caretaker = tx.keeps_rule("only a caretaker records a visit", by_caretaker)
    proved require kept_by_caretaker

    stays_listed = all_edited_houses(before, after, (id, was, now) => {
      was.rooms.all(room => keeps_signs(room, now) or adds_inspection(before, after, id, room.id))
    })

    kept_listed = tx.keeps_rule("only a room's inspection clears its signs", stays_listed)
    proved require kept_listed

    stays_refused = all_edited_houses(before, after, (_, was, now) => {
      was.rooms.all(room => keeps_refusal(room, now, today))
    })

    kept_refused = tx.keeps_rule("a refused heater stays listed all the next day", stays_refused)
    proved require kept_refused

    owners_wish = houses.all_changes(before.houses, (_, was, now) => {
      (some(old_row), some(new_row)) = (was, now) else return true
      reader = private_rows.read_as(old_row.owner)
      old_row.owner == tx.user_id
        or new_row.read(reader)?.water_wanted == old_row.read(reader)?.water_wanted
    })

    kept_owners_wish =
      tx.keeps_rule("only its owner changes the wish for a house's water", owners_wish)
    proved require kept_owners_wish

    water_recorded = all_edited_houses(before, after, (id, was, now) => {
      now.water == was.water or adds_visit(before, after, id, visit => visit.water == now.water)
    })

    kept_water_recorded = tx.keeps_rule("only a visit turns the water off or on", water_recorded)
    proved require kept_water_recorded

    // This and the next cover a new house too.
    drain_recorded = houses.all_changes(before.houses, (id, was, now) => {
      new_row = now else return true
      reader = private_rows.read_as(new_row.owner)
      house = new_row.read(reader) else return false
      old_house = was?.read(reader)
      house.rooms.all(room => {
        not room.is_drained()
          or (old_house is some(earlier) and has_drained_room(earlier, room.id))
          or adds_visit(before, after, id, visit => visit.drained_rooms.has(room.id))
      })
    })

    kept_drain_recorded = tx.keeps_rule("only a visit that names a room drains it", drain_recorded)
    proved require kept_drain_recorded

    // A proof starts from any rows at all, so this leaves out a house that broke it already. No
    // release can have saved one.
    stays_off = houses.all_changes(before.houses, (_, was, now) => {
      new_row = now else return true
      reader = private_rows.read_as(new_row.owner)
      not is_drained_with_water_on(new_row.read(reader))
        or is_drained_with_water_on(was?.read(reader))
    })

    kept_off = tx.keeps_rule("no room is drained while the water is on", stays_off)
    proved require kept_off

    gets_checked = all_edited_houses(before, after, (id, was, now) => {
      was.rooms.all(room => {
        has_had_water = now.water is :on or not room.is_drained()
        keeps_pipe_check(room, now)
          or (has_had_water and adds_inspection(before, after, id, room.id))
      })
    })

    kept_checked = tx.keeps_rule("a refilled room is unchecked until it's inspected", gets_checked)
    proved require kept_checked

    // A monitor's report may forget an airing that isn't under way.
    may_air = tx.role >= Role.caretaker.rank or houses.all_changes(before.houses, (_, was, now) => {
      (some(old_row), some(new_row)) = (was, now) else return true
      reader = private_rows.read_as(old_row.owner)
      (old_end, new_end) = (old_row.read(reader)?.airing_end, new_row.read(reader)?.airing_end)
      old_row.owner == tx.user_id
        or new_end == old_end
        or (new_end is none and not is_in_next_four_hours(old_end, tx.now))
    })

    kept_may_air = tx.keeps_rule("only its owner or the registry changes a house's airing", may_air)
    proved require kept_may_air

    ends_soon = houses.all_changes(before.houses, (_, was, now) => {
      new_row = now else return true
      reader = private_rows.read_as(new_row.owner)
      end = new_row.read(reader)?.airing_end
      end is none or is_in_next_four_hours(end, tx.now) or end == was?.read(reader)?.airing_end
    })

    kept_ending = tx.keeps_rule("an airing is set to end within four hours", ends_soon)
    proved require kept_ending
  }
}

// Whether `rule` holds of each house that this change edits, given its id and how it was and is.
inline fn all_edited_houses(
  before: State,
  after: State,
  rule: fn(Text, House, House) -> Bool,
) -> Bool {
  after.houses.all_changes(before.houses, (id, was, now) => {
    (some(old_row), some(new_row)) = (was, now) else return true
    old_house = old_row.read(private_rows.read_as(old_row.owner)) else return false
    house = new_row.read(private_rows.read_as(new_row.owner)) else return false
    rule(id, old_house, house)
  })
}

fn has_same_rooms(was: House, now: House) -> Bool {
  was.rooms.size == now.rooms.size and every i, room in was.rooms {
    now.rooms[i].id == room.id and now.rooms[i].setup == room.setup
  }
}

fn keeps_watch(was: FrostWatch, now: FrostWatch, today: Day) -> Bool {
  [0, 1, 2, 3].all(ahead => now.is_on(today + ahead) or not was.is_on(today + ahead))
}

// Whether a room still has its signs in `house`, or has been removed. Each sign is kept by itself,
// so that one can't take the other's place.
fn keeps_signs(was: Room, house: House) -> Bool {
  if not (was.has_frozen or was.has_failing_heater or was.leak.is_suspected) { return true }
  house.rooms.all(room => room.id != was.id) or house.rooms.any(room => {
    room.id == was.id
      and (room.has_frozen or not was.has_frozen)
      and (room.has_failing_heater or not was.has_failing_heater)
      and (room.leak.is_suspected or not was.leak.is_suspected)
  })
}

// Whether a room's refused heater is still on record in `house`, if it has to be.
fn keeps_refusal(was: Room, house: House, today: Day) -> Bool {
  last = was.heat_refusal else return true
  if today >= last.day + 2 or house.budget > last.budget { return true }
  house.rooms.all(room => room.id != was.id) or house.rooms.any(room => {
    is_kept = room.heat_refusal == last
      or room.heat_refusal == Refusal { day: today, budget: house.budget }
    room.id == was.id and (is_kept or room.setup.pipe_heater_watts is none)
  })
}

fn has_drained_room(house: House, id: Str) -> Bool {
  house.rooms.any(room => room.id == id and room.is_drained())
}

fn is_drained_with_water_on(stored: House?) -> Bool {
  stored is some(house) and house.water is :on and house.rooms.any(room => room.is_drained())
}

// Whether a room that was drained or unchecked is still one of those in `house`, or has been
// removed.
fn keeps_pipe_check(was: Room, house: House) -> Bool {
  was.pipes is :full
    or house.rooms.any(room => room.id == was.id and room.pipes is not :full)
    or house.rooms.all(room => room.id != was.id)
}

fn is_in_next_four_hours(end: Moment?, now: Moment) -> Bool {
  end is some(moment) and now < moment and moment - now <= 4h
}

fn adds_inspection(before: State, after: State, house_id: Str, room_id: Text) -> Bool {
  adds_visit(before, after, house_id, visit => visit.inspected_rooms.has(room_id))
}

// Whether this change adds a visit to the house that `matches`.
inline fn adds_visit(
  before: State,
  after: State,
  house_id: Str,
  matches: fn(Visit) -> Bool,
) -> Bool {
  not after.visits.all_changes(before.visits, ((visited_id, _), was, now) => {
    (none, some(added)) = (was, now) else return true
    visit = added.read(private_rows.read_as(added.owner)) else return true
    not (visited_id == house_id and matches(visit))
  })
}
