// The caretakers' ranked list of houses to visit.
import json { Json }
import ./access { Viewer }
import ./concerns
import ./house { House }
import ./room { Condition }
import ./state { State }
import ./views { ConcernView }

// The fields are private, so that a route can only send what this module has made.
pub type VisitList { houses: List<Entry>, total: Int }
pub VisitList is Json

data Entry {
  house_id: Text,
  address: Text,
  priority: Int,
  condition: Condition,
  concerns: List<ConcernView>,
}

// The list is worked out at each request, since a silent house sends nothing that could update it.
pub fn page(state: State, viewer: Viewer, skip: Size, limit: Size, now: Moment) -> VisitList {
  // A page is the part of the ranking that was asked for.
  spec ranked = rank_houses(state, viewer, now)
  claim result.total == ranked.size and result.houses.size == min(limit, max(ranked.size - skip, 0))
  claim every i, entry in result.houses {
    entry.house_id == ranked[skip + i].id and entry.priority == ranked[skip + i].priority
  }

  // A house with a silent monitor or a missing humidity is shown as unknown, and no room's freeze,
  // failing heater, leak or unchecked pipes are left out.
  claim every entry in result.houses {
    access.visible_house(state, viewer, entry.house_id) is some(house)
      and (entry.condition is :unknown
        or (house.has_heard_every_monitor(now) and house.has_every_humidity()))
      and views.names_rooms_to_inspect(entry.concerns, house)
  }

  all = rank_houses(state, viewer, now)
  houses = all[min(skip, all.size)..].first_items(limit).map(rank => {
    found = access.find_house(state, viewer, rank.id) catch _ { panic("a ranked house is there") }
    entry_for(rank, found.house, now)
  })

  VisitList { houses, total: all.size }
}

fn entry_for(rank: Rank, house: House, now: Moment) -> Entry {
  claim result.house_id == rank.id and result.priority == rank.priority
  claim result.condition is :unknown
    or (house.has_heard_every_monitor(now) and house.has_every_humidity())
  claim views.names_rooms_to_inspect(result.concerns, house)

  Entry {
    house_id: rank.id,
    address: house.address,
    priority: rank.priority,
    condition: house.condition(now),
    concerns: views.concern_views(house, now),
  }
}

data Rank { id: Text, priority: Int }

fn rank_houses(state: State, viewer: Viewer, now: Moment) -> List<Rank> {
  // It has every house whose priority is above 0, and no other.
  claim every id: Text {
    if access.visible_house(state, viewer, id) is some(house)
        and concerns.priority(house, now) > 0 {
      result.any(rank => rank.id == id)
    }
  }

  claim every rank in result {
    access.visible_house(state, viewer, rank.id) is some(house)
      and rank.priority == concerns.priority(house, now)
      and rank.priority > 0
  }

  // The most urgent come first, and no house comes twice.
  claim every i in 1..result.size { result[i - 1].priority >= result[i].priority }
  claim every j in 0..result.size {
    every i in 0..j { result[i].id != result[j].id }
  }

  var ranked = List<Rank>()
  for row in state.houses.all() {
    invariant every id: Text {
      if access.visible_house(state, viewer, id) is some(house)
          and concerns.priority(house, now) > 0 {
        _rest.rows_left().has(id) or ranked.any(rank => rank.id == id)
      }
    }

    house = access.read_row(viewer, row.value()) else continue
    priority = concerns.priority(house, now)
    if priority > 0 { ranked.push(Rank { id: row.key(), priority }) }
  }

  ranked.sort_by(rank => -rank.priority)  // Ties stay in the order they were registered.
  ranked
}
