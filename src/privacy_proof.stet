// Proves that asking for someone else's house gives nothing away, even by how it's refused. The
// server doesn't call this code.
import error
import ./access { Viewer }
import ./house_routes
import ./paging { WantedPage }
import ./state { State }
import ./visit_routes

// The GET routes that an owner may call with a house's id. Add a case for each new one.
pub type Get = house | visits(WantedPage)

fn refusal(state: State, viewer: Viewer, get: Get, id: Text, now: Moment) -> error.Error? {
  {
    match get {
      :house => _ = house_routes.house_reply(state, viewer, id, now)
      :visits(wanted) => _ = visit_routes.visits_reply(state, viewer, id, wanted)
    }
  } catch failure {
    return failure
  }

  none
}

// A stranger is refused, and in just the way that they would be if there were no such house.
pub fn hidden_house_looks_missing(
  edit state: State,
  viewer: Viewer,
  get: Get,
  id: Text,
  now: Moment,
) -> ProofOnly<Bool> fails nothing {
  claim result

  stored = state.houses.get(id) else return proof_only(true)
  if_hidden = refusal(state, viewer, get, id, now)
  state.houses.remove(id)
  if_missing = refusal(state, viewer, get, id, now)
  proof_only(
    not viewer.is_stranger_to(stored.owner)
      or (if_hidden is not none and identical(if_hidden, if_missing))
  )
}
