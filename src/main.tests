// Tests that find every route by themselves, including any that's added later.
import json
import server/access_test { Customer }
import server/request_search
import server/scenarios { anonymous }
import server/two_worlds
import ./scenes {
  add_house, add_monitor, add_room, send, appoint_caretaker, change_password, log_in, new_house,
  sign_up, with_server,
}

with scenarios

fn set_up_customer(name: Str) -> Customer {
  _ = change_password(sign_up(name).client, "{name} password", "{name} password")
  (owner, spare, registrar) = (scenes.enter("/login", name), log_in(name), log_in("registrar"))
  caretaker = appoint_caretaker(registrar, "{name}-caretaker")
  house = add_house(registrar, owner)
  indoors = add_monitor(registrar, add_room(registrar, house))
  outdoors = add_monitor(registrar, "{house}/outdoors")
  _ = caretaker.client.post(
    "{house}/visits",
    json.object().put("note", "{name}'s key is in the shed").finish(),
  )
  _ = send(outdoors, 15.0, 60.0)
  _ = send(indoors, -1.0, 60.0)
  _ = send(indoors, 20.0, 85.0)
  ids = List.filled_by(2, _ => add_room(registrar, house).replace("{house}/rooms/", ""))
  draining = json.object().put("water", "off").put("drained_rooms", ids)
  expect caretaker.client.post("{house}/visits", draining.finish()).status() == 201
  Customer {
    people: [owner.client, indoors, outdoors],
    staff: [registrar, caretaker.client],
    staff_only: [
      "POST /houses",
      "DELETE /houses/:id",
      "/members/*",
      "/visit-list",
      "POST /houses/:id/visits",
      "/houses/:id/rooms/*",
      "/houses/:id/outdoors/*",
    ],
    refused: [
      (
        caretaker.client,
        "POST PUT DELETE /* except /join /login /logout /password /houses/:id/visits /houses/:id/airing",
      ),
    ],
    leavers: [(spare, spare.new_request("POST", "/logout", ""))],
  }
}

test "each route keeps owners apart" {
  set_time_limit(5m)
  access_test.run(with_server, set_up_customer)
}

// This fails if a generated request breaks a rule in state.stet, causes a panic or gets a 500.
test "no sequence of requests breaks a rule" (seed: request_search.Seed) {
  request_search.run(with_server, seed, set_up_customer)
}

test "no other owner can tell that Ann has a house" {
  two_worlds.run(with_server, worlds => {
    (registrar, ann, bo) = (log_in("registrar"), sign_up("ann"), sign_up("bo"))
    _ = add_house(registrar, bo)
    _ = change_password(bo.client, "ann password", "plums in spring")
    _ = worlds.secretly(
      owner: ann.client,
      outsiders: [bo.client, anonymous()],
      () => registrar.post("/houses", new_house(ann.id, "1 Kamiyama", 3000)),
    )
  })
}

type Secret = reading | budget | wish | airing | visit | room

test "no other owner can tell what happens in Ann's house" {
  set_time_limit(5m)
  secret = each(Secret.all)
  two_worlds.run(with_server, worlds => {
    (ann, bo) = (scenes.set_up_site("ann"), scenes.set_up_site("bo"))
    outsiders = [bo.owner, bo.indoors()]
    for outsider in outsiders {
      _ = change_password(outsider, "ann password", "plums in spring")
    }

    _ = worlds.secretly(owner: ann.owner, outsiders: outsiders, () => match secret {
      :reading => send(ann.indoors(), -1.0, 60.0)
      :budget => ann.owner.put("{ann.house}/budget", `{"daily_budget_wh":0}`)
      :wish => ann.owner.put("{ann.house}/water", `{"wanted":"drained"}`)
      :airing => ann.owner.put("{ann.house}/airing", `{"minutes":30}`)
      :visit => ann.registrar.post("{ann.house}/visits", `{"note":"the key is in the shed"}`)
      :room => ann.registrar.delete(ann.room())
    })
  })
}
