// Who may do what. Handlers look inside stored rows only through these functions.
import error
import server/api_keys
import server/http
import server/private_rows { Private }
import server/saved_state { Tx }
import server/verbs
import ./house { House }
import ./state { State }

// Members start as owners. Each role includes the ones before it.
pub table Role | rank: Int {
  owner        | 0
  caretaker    | caretaker_rank
  registrar    | 2
}

const caretaker_rank = 1

// A chief registrar isn't a Role, so that no request can name one.
pub const chief_rank = 3

// The caller of a route that's for caretakers and registrars.
pub type Caretaker = verbs.HasRole<Text, caretaker_rank>

// The member who is asking. Only this module can make one, so a handler can't make one up.
pub check Viewer { pub readonly id: Text, rank: Int }

pub fn viewer_for(caller: http.SignedIn<Text>) -> Viewer {
  claim result.id == caller.id and result.rank == caller.role

  Viewer { id: caller.id, rank: caller.role }
}

// Use this inside a change, so that a proof of the rules knows who the change is for.
pub fn writer_for(tx: Tx) -> Viewer {
  claim result.id == tx.user_id and result.rank == tx.role

  Viewer { id: tx.user_id, rank: tx.role }
}

pub fn Viewer.sees_every_house(self) -> Bool { @rank >= Role.caretaker.rank }

// Neither this owner, nor one of the registry's people.
pub spec fn Viewer.is_stranger_to(self, owner_id: Str) -> Bool {
  @id != owner_id and @rank <= Role.owner.rank
}

// Returns a house or a visit, or none if the viewer may not see it.
pub fn read_row<T: Copy + Owned>(viewer: Viewer, stored: Private<T>) -> T? {
  claim (result is not none) == (stored.owner == viewer.id or viewer.rank >= Role.caretaker.rank)

  owner = if viewer.sees_every_house() { stored.owner } else { viewer.id }
  stored.read(private_rows.read_as(owner))
}

// The house with this id, unless there's none or the viewer may not see it.
pub spec fn visible_house(state: State, viewer: Viewer, id: Text) -> House? {
  read_row(viewer, try state.houses.row(id))
}

pub data Found { owner_id: Text, house: House }

// Someone else's house gets 404, as if it didn't exist.
pub fn find_house(state: State, viewer: Viewer, id: Str) -> Found {
  stored = error.found(state.houses.get(id))
  Found { owner_id: stored.owner, house: error.found(read_row(viewer, stored)) }
}

// A route's caller is checked too, but a proof of the store's rules can't see that.
pub fn Viewer.check_is_registrar(self) {
  if @rank < Role.registrar.rank { fail error.forbidden(code: "not_allowed") }
}

pub type Action = set_budget | set_wish | set_airing | equip | record_visit

fn Viewer.may(self, action: Action, owner_id: Str) -> Bool {
  match action {
    :set_budget | :set_wish => @id == owner_id
    :set_airing => @id == owner_id or @rank >= Role.caretaker.rank
    :equip => @rank >= Role.registrar.rank
    :record_visit => @rank >= Role.caretaker.rank
  }
}

// Changes a house, if the viewer may take this action on it.
pub fn change_house(
  edit state: State,
  viewer: Viewer,
  id: Str,
  action: Action,
  change: fn(edit House) fails error.Error,
) {
  found = find_house(state, viewer, id)
  if not viewer.may(action, found.owner_id) { fail error.forbidden(code: "not_allowed") }
  var house = found.house
  change(edit house)
  state.houses.put(id, Private(found.owner_id, house))
}

// Where a monitor is. The outdoor one has no room.
pub data Place { house_id: Text, room_id: Text? }

// The "team" that owns this monitor's key in server/api_keys. Ids are generated, and have no slash.
pub fn Place.key_owner(self) -> Text {
  if @room_id is some(room_id) { "{@house_id}/{room_id}" } else { @house_id }
}

// Changes the house that the calling monitor is in. `change` is also given the monitor's room.
pub fn change_monitored_house<T: Owned>(
  edit state: State,
  tx: Tx,
  caller: http.SignedIn<Text>,
  change: fn(edit House, Str?) -> T fails error.Error,
) -> T {
  key_owner = api_keys.team_of(tx.members, caller) else fail error.new(401, code: "key_revoked")
  (house_id, room_id) = key_owner.cut('/')
  stored = error.found(state.houses.get(house_id))
  var house: House =
    stored.read(private_rows.read_as(stored.owner)) else panic("its owner can read a row")
  answer = change(edit house, room_id)
  state.houses.put(house_id, Private(stored.owner, house))
  answer
}
