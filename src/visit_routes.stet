// The routes for caretakers' visits.
import json { Json }
import server/http { Request }
import server/verbs { Verbs }
import ./access { Caretaker }
import ./concerns
import ./house_routes { PageSize }
import ./room { Condition }
import ./state { database }
import ./views { ConcernView }

pub fn add_routes(edit router: http.Router<Text>) { router.read("GET /visit-list", visit_list) }

data WantedRanks is http.Query { skip: Size = 0, limit: PageSize = 50 }

data Entry {
  house_id: Text,
  address: Text,
  priority: Int,
  condition: Condition,
  concerns: List<ConcernView>,
}

data VisitList is Json { houses: List<Entry>, total: Int }

// The list is worked out at each request, since a silent house sends nothing that could update it.
fn visit_list(caretaker: Caretaker, request: Request, wanted: WantedRanks) -> VisitList {
  now = Clock.now()
  database.read(request, state => {
    viewer = access.viewer_for(caretaker.caller)
    var ranked = List<(Int, Text)>()
    for row in state.houses.all() {
      house = access.read_house(viewer, row.value()) else continue
      priority = concerns.priority(house, now)
      if priority > 0 { ranked.push((priority, row.key())) }
    }

    ranked.sort_by(((priority, _)) => -priority)  // Ties stay in the order they were registered.
    houses = ranked[min(wanted.skip, ranked.size)..].first_items(wanted.limit)
      .map(((priority, id)) => {
        house = access.find_house(state, viewer, id).house
        Entry {
          house_id: id,
          address: house.address,
          priority,
          condition: house.condition(now),
          concerns: views.concern_views(house, now),
        }
      })

    VisitList { houses, total: ranked.size }
  })
}
