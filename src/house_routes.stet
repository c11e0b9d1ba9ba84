// The routes that register houses and their rooms, and show them.
import error
import json { Json }
import server/api_keys
import server/http { Created, Reply, Request, Response, SignedIn, Staff }
import server/private_rows { Private }
import server/saved_state { Tx }
import server/verbs { Verbs }
import ./access { Action, Place, Viewer }
import ./views { HouseView }
import ./energy { Budget, Watts }
import ./house { AiringMinutes, House }
import ./paging { WantedPage }
import ./room { Name, Setup }
import ./state { State, database }
import ./water { Wish }

pub fn add_routes(edit router: http.Router<Text>) {
  router.write("POST /houses", register)
  router.read("GET /houses", list)
  router.read("GET /houses/:id", show)
  router.write("DELETE /houses/:id", remove)
  router.write("PUT /houses/:id/budget", set_budget)
  router.write("PUT /houses/:id/water", set_wish)
  router.write("PUT /houses/:id/airing", set_airing)
  router.write("POST /houses/:id/rooms", add_room)
  router.write("PUT /houses/:id/rooms/:room_id", refit_room)
  router.write("DELETE /houses/:id/rooms/:room_id", remove_room)
}

data NewHouse is Json { owner_id: Text, address: Name, daily_budget_wh: Budget }
data Added is Json { id: Text }

fn register(registrar: Staff<Text>, request: Request, new: NewHouse) -> Response {
  database.write(request, registrar, (state, tx) => {
    access.writer_for(tx).check_is_registrar()
    owner = error.check_field("owner_id", tx.members.get(new.owner_id), "isn't a member's id")
    id = tx.new_id()
    state.houses.insert(id, Private(owner.id, House(new.address, new.daily_budget_wh, tx.now)))
    Created(Added { id }).respond()
  })
}

data Houses { houses: List<HouseView>, next: Text? }
Houses is Json { writes_null = true }

fn list(caller: SignedIn<Text>, request: Request, wanted: WantedPage) -> Houses {
  now = Clock.now()
  database.read(request, state => houses_reply(state, access.viewer_for(caller), wanted, now))
}

fn houses_reply(state: State, viewer: Viewer, wanted: WantedPage, now: Moment) -> Houses {
  claim every shown in result.houses {
    state.houses.row(shown.id) is some(stored)
      and not viewer.is_stranger_to(stored.owner)
      and access.read_row(viewer, stored) is some(house)
      and shown == views.house_view(shown.id, stored.owner, house, now)
  }

  rows = if viewer.sees_every_house() {
    state.houses.all_by(it => it.owner)
  } else {
    state.houses.all_by(it => it.owner).from(viewer.id).through(viewer.id)
  }

  page = rows.page(wanted.from, wanted.limit, (id, stored) => {
    views.house_view(id, stored.owner, try access.read_row(viewer, stored), now)
  })

  Houses { houses: page.items, next: page.next }
}

fn show(caller: SignedIn<Text>, request: Request, id: Str) -> HouseView {
  now = Clock.now()
  database.read(request, state => house_reply(state, access.viewer_for(caller), id, now))
}

pub fn house_reply(state: State, viewer: Viewer, id: Text, now: Moment) -> HouseView {
  claim if access.visible_house(state, viewer, id) is some(house) {
    succeeds and result == views.house_view(id, result.owner_id, house, now)
  } else {
    fails
  }

  found = access.find_house(state, viewer, id)
  views.house_view(id, found.owner_id, found.house, now)
}

// Once a house has residents, its readings would show when they're home, so everything goes.
fn remove(registrar: Staff<Text>, request: Request, id: Str) -> Response {
  database.write(request, registrar, (state, tx) => {
    viewer = access.writer_for(tx)
    viewer.check_is_registrar()
    house = access.find_house(state, viewer, id).house
    revoke_key(edit tx, Place { house_id: id, room_id: none })
    for room in house.rooms {
      revoke_key(edit tx, Place { house_id: id, room_id: room.id })
    }

    _ = state.visits.remove_range(:under(id))
    state.houses.remove(id)
    http.empty(204)
  })
}

fn revoke_key(edit tx: Tx, place: Place) { api_keys.revoke_team_keys(edit tx, place.key_owner()) }

// A new value for one of a house's settings. Its case decides both who may set it and what changes.
type Setting = budget(Budget) | wish(Wish) | airing(AiringMinutes)

fn change_setting(caller: SignedIn<Text>, request: Request, id: Str, setting: Setting) -> Response {
  database.write(request, caller, (state, tx) => {
    action: Action = match setting {
      :budget(_) => :set_budget
      :wish(_) => :set_wish
      :airing(_) => :set_airing
    }

    access.change_house(edit state, access.writer_for(tx), id, action, house => match setting {
      :budget(budget) => house.budget = budget
      :wish(wish) => house.water_wanted = wish
      :airing(minutes) => house.set_airing(minutes, tx.now)
    })

    http.empty(204)
  })
}

data NewBudget is Json { daily_budget_wh: Budget }

fn set_budget(caller: SignedIn<Text>, request: Request, id: Str, new: NewBudget) -> Response {
  change_setting(caller, request, id, :budget(new.daily_budget_wh))
}

data NewWish is Json { wanted: Wish }

fn set_wish(caller: SignedIn<Text>, request: Request, id: Str, new: NewWish) -> Response {
  change_setting(caller, request, id, :wish(new.wanted))
}

data NewAiring is Json { minutes: AiringMinutes }

fn set_airing(caller: SignedIn<Text>, request: Request, id: Str, new: NewAiring) -> Response {
  change_setting(caller, request, id, :airing(new.minutes))
}

fn add_room(registrar: Staff<Text>, request: Request, id: Str, setup: Setup) -> Response {
  database.write(request, registrar, (state, tx) => {
    room_id = tx.new_id()
    viewer = access.writer_for(tx)
    access.change_house(
      edit state,
      viewer,
      id,
      :equip,
      house => house.add_room(room_id, setup, tx.now),
    )
    Created(Added { id: room_id }).respond()
  })
}

// A field is none if it was left out. A null wattage is `some(none)`, and nothing else may be null.
data SetupChanges {
  name: Name?,
  has_pipes: Bool?,
  fan_watts: Watts??,
  dehumidifier_watts: Watts??,
  pipe_heater_watts: Watts??,
}

SetupChanges is Json { null_is_none = false }

fn SetupChanges.applied_to(self, setup: Setup) -> Setup {
  // A new field won't compile until it's listed here, so it can't be reset to its default.
  Setup { name, has_pipes, fan_watts, dehumidifier_watts, pipe_heater_watts } = setup
  Setup {
    name: @name else name,
    has_pipes: @has_pipes else has_pipes,
    fan_watts: @fan_watts else fan_watts,
    dehumidifier_watts: @dehumidifier_watts else dehumidifier_watts,
    pipe_heater_watts: @pipe_heater_watts else pipe_heater_watts,
  }
}

fn refit_room(
  registrar: Staff<Text>,
  request: Request,
  id: Str,
  room_id: Str,
  changes: SetupChanges,
) -> Response {
  database.write(request, registrar, (state, tx) => {
    viewer = access.writer_for(tx)
    access.change_house(edit state, viewer, id, :equip, house => {
      setup = changes.applied_to(house.rooms[house.find_room(room_id)].setup)
      house.refit_room(room_id, setup)
    })

    http.empty(204)
  })
}

fn remove_room(registrar: Staff<Text>, request: Request, id: Str, room_id: Str) -> Response {
  database.write(request, registrar, (state, tx) => {
    viewer = access.writer_for(tx)
    access.change_house(edit state, viewer, id, :equip, house => house.remove_room(room_id))
    revoke_key(edit tx, Place { house_id: id, room_id })
    http.empty(204)
  })
}
