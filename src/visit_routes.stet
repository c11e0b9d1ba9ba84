// The routes for caretakers' visits.
import json { Json }
import server/http { Created, Reply, Request, Response, SignedIn }
import server/private_rows { Private }
import server/verbs { Verbs }
import ./access { Caretaker, Viewer }
import ./paging { PageSize, WantedPage }
import ./state { State, database }
import ./visit { Note, Visit }
import ./visit_list { VisitList }
import ./water { Water }

pub fn add_routes(edit router: http.Router<Text>) {
  router.read("GET /visit-list", show_list)
  router.write("POST /houses/:id/visits", record_visit)
  router.read("GET /houses/:id/visits", list_visits)
}

data WantedRanks is http.Query { skip: Size = 0, limit: PageSize = 50 }

fn show_list(caretaker: Caretaker, request: Request, wanted: WantedRanks) -> VisitList {
  now = Clock.now()
  database.read(request, state => {
    visit_list.page(state, access.viewer_for(caretaker.caller), wanted.skip, wanted.limit, now)
  })
}

data NewVisit is Json {
  note: Note = "",
  inspected_rooms: List<Text> = [],
  cleaned_rooms: List<Text> = [],
  water: Water? = none,
  drained_rooms: List<Text> = [],
}

pub data VisitView {
  id: Text,
  caretaker_id: Text,
  at: Moment,
  note: Text,
  inspected_rooms: List<Text>,
  cleaned_rooms: List<Text>,
  water: Water?,
  drained_rooms: List<Text>,
}

pub VisitView is Json { writes_null = true }

fn visit_view(id: Str, visit: Visit) -> VisitView {
  Visit { caretaker_id, at, note, inspected_rooms, cleaned_rooms, water, drained_rooms } = visit
  VisitView { id, caretaker_id, at, note, inspected_rooms, cleaned_rooms, water, drained_rooms }
}

fn record_visit(caretaker: Caretaker, request: Request, id: Str, new: NewVisit) -> Response {
  database.write(request, caretaker.caller, (state, tx) => {
    NewVisit { note, inspected_rooms, cleaned_rooms, water, drained_rooms } = new
    visit = Visit {
      caretaker_id: tx.user_id,
      at: tx.now,
      note,
      inspected_rooms,
      cleaned_rooms,
      water,
      drained_rooms,
    }

    viewer = access.writer_for(tx)
    access.change_house(edit state, viewer, id, :record_visit, house => house.record_visit(visit))

    visit_id = tx.new_id()
    state.visits.insert(
      (id, visit_id),
      Private(access.find_house(state, viewer, id).owner_id, visit),
    )
    Created(visit_view(visit_id, visit)).respond()
  })
}

pub data Visits { visits: List<VisitView>, next: Text? }
Visits is Json { writes_null = true }

fn list_visits(caller: SignedIn<Text>, request: Request, id: Str, wanted: WantedPage) -> Visits {
  database.read(request, state => visits_reply(state, access.viewer_for(caller), id, wanted))
}

// The newest come first.
pub fn visits_reply(state: State, viewer: Viewer, id: Str, wanted: WantedPage) -> Visits {
  _ = access.find_house(state, viewer, id)
  rows = state.visits.all().under(id).reversed()
  page = rows.page(wanted.from, wanted.limit, ((_, visit_id), stored) => {
    visit_view(visit_id, try access.read_row(viewer, stored))
  })

  Visits { visits: page.items, next: page.next }
}
