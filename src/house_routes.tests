import server/scenarios { anonymous, kill, start, stored_rows }
import ./scenes { add_house, log_in, new_house, sign_up, with_server }

with scenarios

test "a house is registered once for each idempotency key, and survives a crash" {
  with_server(() => {
    registrar = log_in("registrar").with_header("idempotency-key", "k")
    body = new_house(sign_up("ann").id, "徳島県神山町1-2", 3000)
    for _ in 0..2 { expect registrar.post("/houses", body).status() == 201 }

    kill()
    start([])
    expect stored_rows("houses").size == 1
  })
}

test "a house needs a registrar, a real owner, an address and a budget in range" {
  with_server(() => {
    (registrar, ann) = (log_in("registrar"), sign_up("ann"))
    expect ann.client.post("/houses", new_house(ann.id, "1 Kamiyama", 3000)).status() == 403
    for (body, field) in [
      (new_house("nobody", "1 Kamiyama", 3000), "owner_id"),
      (new_house(ann.id, "\u{3000}", 3000), "address"),
      (new_house(ann.id, "1 Kamiyama", -1), "daily_budget_wh"),
    ] {
      reply = registrar.post("/houses", body)
      expect reply.status() == 400 and reply.text_at("field") == field
    }
  })
}

test "an owner sees their own houses, a page at a time, and a registrar sees them all" {
  with_server(() => {
    (registrar, ann, bo) = (log_in("registrar"), sign_up("ann"), sign_up("bo"))
    (first, other, second) =
      (add_house(registrar, ann), add_house(registrar, bo), add_house(registrar, ann))
    expect ann.client.get(first).text_at("address") == "ann's house"
    expect ann.client.get(other).status() == 404
    expect anonymous().get(first).status() == 401

    page = ann.client.get("/houses?limit=1")
    rest = ann.client.get("/houses?from={page.text_at("next")}")
    expect page.int_at("houses.size") == 1 and rest.int_at("houses.size") == 1
    expect "/houses/{page.text_at("houses.0.id")}" == first
    expect "/houses/{rest.text_at("houses.0.id")}" == second

    expect registrar.get("/houses").int_at("houses.size") == 3
    expect registrar.get(other).text_at("owner_id") == bo.id
  })
}

test "an owner sets the budget, and not even a registrar may" {
  with_server(() => {
    (registrar, ann) = (log_in("registrar"), sign_up("ann"))
    house = add_house(registrar, ann)
    expect ann.client.put("{house}/budget", `{"daily_budget_wh":500}`).status() == 204
    expect ann.client.put("{house}/budget", `{"daily_budget_wh":-1}`).status() == 400
    expect registrar.put("{house}/budget", `{"daily_budget_wh":1}`).status() == 403
    expect sign_up("bo").client.put("{house}/budget", `{"daily_budget_wh":1}`).status() == 404
    expect ann.client.get(house).int_at("daily_budget_wh") == 500
  })
}

test "a registrar adds, refits and removes a room" {
  with_server(() => {
    (registrar, ann) = (log_in("registrar"), sign_up("ann"))
    house = add_house(registrar, ann)
    kitchen = scenes.add_room(registrar, house)
    _ = scenes.add_room(registrar, house, `{"name":"hall"}`)
    expect ann.client.get(house).int_at("rooms.0.setup.fan_watts") == 30

    expect registrar.put(kitchen, `{"name":"台所","fan_watts":0}`).status() == 400
    expect registrar.put(kitchen, `{"name":"台所","fan_watts":45}`).status() == 204
    expect ann.client.get(house).int_at("rooms.0.setup.fan_watts") == 45

    expect registrar.delete(kitchen).status() == 204
    expect registrar.delete(kitchen).status() == 404
    expect ann.client.get(house).text_at("rooms.0.setup.name") == "hall"
  })
}

test "removing a house ends its monitors' keys and its visits, and no other's" {
  with_server(() => {
    (site, other) = (scenes.set_up_site("ann"), scenes.set_up_site("bo"))
    for house in [site.house, other.house] { _ = site.registrar.post("{house}/visits", "\{}") }
    expect site.owner.delete(site.house).status() == 403
    expect site.registrar.delete(site.house).status() == 204

    expect site.view().status() == 404 and stored_rows("visits").size == 1
    for monitor in [site.indoors, site.outdoors] {
      expect scenes.send(monitor, 20.0, 50.0).status() == 401
    }

    expect scenes.send(other.indoors, 20.0, 50.0).status() == 200
    expect site.registrar.get("/visit-list").int_at("total") == 1
  })
}
