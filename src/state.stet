// The stored data, and the rules that every change to it has to pass.
import server/private_rows { Private }
import server/saved_state { Tx }
import server/store
import ./energy
import ./house { House }
import ./rules/airing
import ./rules/electricity
import ./rules/permissions
import ./rules/plumbing
import ./rules/warnings
import ./visit { Visit }

pub data HouseIndexes { owner: store.Index<Text> }

pub HouseIndexes is store.Indexes<Text, Private<House>> {
  fn add_keys(edit self, _id: Text, stored: Private<House>) { @owner.add(stored.owner) }
}

pub type State {
  // By id. A row's owner is the member who owns the house.
  pub houses: store.Table<Text, Private<House>, store.InMemory, HouseIndexes> = store.Table(),

  // By house and id, with the house's owner.
  pub visits: store.Table<(Text, Text), Private<Visit>> = store.Table(),
}

pub State is store.Tables

pub const database = saved_state.Database<State>.new()

pub State is saved_state.Stored {
  keeps_members = true

  // Each rule is a function in rules/. Its `proved require` has to stand here, and not in a helper,
  // to be proved of every route.
  fn rules(before: State, after: State, edit tx: Tx) {
    // A new table won't compile until it's listed here, as a reminder to give it rules.
    State { houses: _, visits: _ } = after
    today = energy.in_japan(tx.now).day

    // Who may change what.
    kept_registered = tx.keeps_rule(
      "only a registrar adds, removes or hands over a house",
      permissions.may_change_houses(before, after, tx),
    )
    proved require kept_registered

    kept_equipped = tx.keeps_rule(
      "only a registrar adds, refits or removes a room",
      permissions.may_change_rooms(before, after, tx),
    )
    proved require kept_equipped

    kept_by_caretaker = tx.keeps_rule(
      "only a caretaker records a visit",
      permissions.may_change_visits(before, after, tx),
    )
    proved require kept_by_caretaker

    kept_by_owner = tx.keeps_rule(
      "only its owner changes a house's budget",
      permissions.may_change_budgets(before, after, tx),
    )
    proved require kept_by_owner

    kept_owners_wish = tx.keeps_rule(
      "only its owner changes the wish for a house's water",
      permissions.may_change_wishes(before, after, tx),
    )
    proved require kept_owners_wish

    kept_may_air = tx.keeps_rule(
      "only its owner or the registry changes a house's airing",
      permissions.may_change_airings(before, after, tx),
    )
    proved require kept_may_air

    // Electricity.
    kept_within_budget = tx.keeps_rule(
      "nothing is ordered beyond the day's budget",
      electricity.is_within_budget(before, after),
    )
    proved require kept_within_budget

    kept_rising = tx.keeps_rule(
      "the meter never falls within a day",
      electricity.meter_only_rises(before, after, today),
    )
    proved require kept_rising

    kept_remembering = tx.keeps_rule(
      "a new date doesn't erase the last one's count",
      electricity.keeps_last_count(before, after),
    )
    proved require kept_remembering

    // Frost and leaks.
    kept_watched = tx.keeps_rule(
      "a frost watch is never cut short",
      warnings.keeps_every_watch(before, after, today),
    )
    proved require kept_watched

    kept_refused = tx.keeps_rule(
      "a refused heater stays listed all the next day",
      warnings.keeps_every_refusal(before, after, today),
    )
    proved require kept_refused

    kept_listed = tx.keeps_rule(
      "only a room's inspection clears its signs",
      warnings.keeps_every_sign(before, after),
    )
    proved require kept_listed

    // Water.
    kept_water_recorded = tx.keeps_rule(
      "only a visit turns the water off or on",
      plumbing.water_follows_visits(before, after),
    )
    proved require kept_water_recorded

    kept_drain_recorded = tx.keeps_rule(
      "only a visit that names a room drains it",
      plumbing.draining_follows_visits(before, after),
    )
    proved require kept_drain_recorded

    kept_off = tx.keeps_rule(
      "no room is drained while the water is on",
      plumbing.is_off_while_drained(before, after),
    )
    proved require kept_off

    kept_checked = tx.keeps_rule(
      "a refilled room is unchecked until it's inspected",
      plumbing.keeps_every_pipe_check(before, after),
    )
    proved require kept_checked

    // Airing.
    kept_ending = tx.keeps_rule(
      "an airing is set to end within four hours",
      airing.ends_soon(before, after, tx.now),
    )
    proved require kept_ending
  }
}
