import json
import tasks
import server/scenarios { anonymous, kill, start, stored_rows }
import ./scenes { add_house, log_in, new_house, sign_up, with_server }

with scenarios

test "a house is registered once for each idempotency key, and survives a crash" {
  with_server(() => {
    registrar = log_in("registrar").with_header("idempotency-key", "k")
    body = new_house(sign_up("ann").id, "徳島県神山町1-2", 3000)
    for _ in 0..2 { expect registrar.post("/houses", body).status() == 201 }

    kill()
    start([])
    expect stored_rows("houses").size == 1
  })
}

test "a house needs a registrar, a real owner, an address and a budget in range" {
  with_server(() => {
    (registrar, ann) = (log_in("registrar"), sign_up("ann"))
    expect ann.client.post("/houses", new_house(ann.id, "1 Kamiyama", 3000)).status() == 403
    for (body, field) in [
      (new_house("nobody", "1 Kamiyama", 3000), "owner_id"),
      (new_house(ann.id, "\u{3000}", 3000), "address"),
      (new_house(ann.id, "1 Kamiyama", -1), "daily_budget_wh"),
    ] {
      reply = registrar.post("/houses", body)
      expect reply.status() == 400 and reply.text_at("field") == field
    }
  })
}

test "an owner sees their own houses, a page at a time, and a registrar sees them all" {
  with_server(() => {
    (registrar, ann, bo) = (log_in("registrar"), sign_up("ann"), sign_up("bo"))
    (first, other, second) =
      (add_house(registrar, ann), add_house(registrar, bo), add_house(registrar, ann))
    expect ann.client.get(first).text_at("address") == "ann's house"
    expect ann.client.get(other).status() == 404
    expect anonymous().get(first).status() == 401

    page = ann.client.get("/houses?limit=1")
    rest = ann.client.get("/houses?from={page.text_at("next")}")
    expect page.int_at("houses.size") == 1 and rest.int_at("houses.size") == 1
    expect "/houses/{page.text_at("houses.0.id")}" == first
    expect "/houses/{rest.text_at("houses.0.id")}" == second

    expect registrar.get("/houses").int_at("houses.size") == 3
    expect registrar.get(other).text_at("owner_id") == bo.id
  })
}

test "an owner sets the budget, and not even a registrar may" {
  with_server(() => {
    (registrar, ann) = (log_in("registrar"), sign_up("ann"))
    house = add_house(registrar, ann)
    expect ann.client.put("{house}/budget", `{"daily_budget_wh":500}`).status() == 204
    expect ann.client.put("{house}/budget", `{"daily_budget_wh":-1}`).status() == 400
    expect registrar.put("{house}/budget", `{"daily_budget_wh":1}`).status() == 403
    expect sign_up("bo").client.put("{house}/budget", `{"daily_budget_wh":1}`).status() == 404
    expect ann.client.get(house).int_at("daily_budget_wh") == 500
  })
}

test "a registrar adds, refits and removes a room" {
  with_server(() => {
    (registrar, ann) = (log_in("registrar"), sign_up("ann"))
    house = add_house(registrar, ann)
    kitchen = scenes.add_room(registrar, house)
    _ = scenes.add_room(registrar, house, `{"name":"hall"}`)
    expect ann.client.get(house).int_at("rooms.0.setup.fan_watts") == 30

    expect registrar.put(kitchen, `{"name":"台所","fan_watts":0}`).status() == 400
    expect registrar.put(kitchen, `{"name":"台所","fan_watts":45}`).status() == 204
    expect ann.client.get(house).int_at("rooms.0.setup.fan_watts") == 45

    expect registrar.delete(kitchen).status() == 204
    expect registrar.delete(kitchen).status() == 404
    expect ann.client.get(house).text_at("rooms.0.setup.name") == "hall"
  })
}

test "a name, a wattage, a note and a budget are taken at their limits, and refused beyond them" {
  excess = each(0, 1)
  scenes.in_january(site => {
    name = json.object().put("name", "間".repeat(200 + excess)).finish()
    fan = json.object().put("name", "hall").put("fan_watts", 10_000 + excess).finish()
    note = json.object().put("note", "雪".repeat(4000 + excess)).finish()
    budget = json.object().put("daily_budget_wh", 1_000_000 + excess).finish()
    statuses = [
      site.registrar.post("{site.house}/rooms", name).status(),
      site.registrar.post("{site.house}/rooms", fan).status(),
      site.caretaker.post("{site.house}/visits", note).status(),
      site.owner.put("{site.house}/budget", budget).status(),
    ]

    expect statuses == if excess == 0 { [201, 201, 201, 204] } else { [400; 4] }
  })
}

// Each of a room's fields, with two values that it may have.
const room_fields: List<(Text, Text, Text)> = [
  ("name", `"bath"`, `"hall"`),
  ("has_pipes", "true", "false"),
  ("fan_watts", "30", "1"),
  ("dehumidifier_watts", "300", "10000"),
  ("pipe_heater_watts", "60", "null"),
]

// The JSON of a room whose fields have these values. One that's empty is left out.
fn room_body(values: [Text]) -> Text {
  var members = List<Text>()
  for i, value in values {
    if value != "" { members.push("\"{room_fields[i].0}\":{value}") }
  }

  "\{{members.join(",")}}"
}

// In `choice`, each field has a digit in base 3, which says if it's left out, null or changed.
test "changing a room changes only what was sent, whichever fields that is" {
  with_server(() => {
    site = scenes.set_up_site()
    (first, second) = (room_fields.map(field => field.1), room_fields.map(field => field.2))
    (was, new) = each((first, second), (second, first))
    for choice in 0..243 {
      expect site.registrar.put(site.room(), room_body(was)).status() == 204
      sent: List<Text> = List.filled_by(5, i => ["", "null", new[i]][choice / 3.pow(i) % 3])
      is_refused = sent[..2].has("null")
      status = site.registrar.put(site.room(), room_body(sent)).status()
      expect status == if is_refused { 400 } else { 204 }
      kept = List.filled_by(5, i => if is_refused or sent[i] == "" { was[i] } else { sent[i] })
      expect site.view().json_at("rooms.0.setup") == room_body(kept)
    }
  })
}

test "changes to a room's different fields that arrive together are all kept" {
  with_server(() => {
    site = scenes.set_up_site()
    bodies = [`{"name":"hall"}`, `{"fan_watts":null}`, `{"pipe_heater_watts":90}`]
    replies =
      simulate(only: [], () => tasks.map_index(3, i => site.registrar.put(site.room(), bodies[i])))
    expect replies.all(reply => reply.status() == 204)
    expect site.view().json_at("rooms.0.setup")
      == room_body([`"hall"`, "true", "null", "300", "90"])
  })
}

test "removing a house ends its monitors' keys and its visits, and no other's" {
  with_server(() => {
    (site, other) = (scenes.set_up_site("ann"), scenes.set_up_site("bo"))
    for house in [site.house, other.house] { _ = site.registrar.post("{house}/visits", "\{}") }
    expect site.owner.delete(site.house).status() == 403
    expect site.registrar.delete(site.house).status() == 204

    expect site.view().status() == 404 and stored_rows("visits").size == 1
    for monitor in [site.indoors(), site.outdoors] {
      expect scenes.send(monitor, 20.0, 50.0).status() == 401
    }

    expect scenes.send(other.indoors(), 20.0, 50.0).status() == 200
    expect site.registrar.get("/visit-list").int_at("total") == 1
  })
}
