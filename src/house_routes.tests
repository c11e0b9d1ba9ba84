import server/scenarios { kill, start, stored_rows }
import ./scenes { log_in, new_house, sign_up, with_server }

with scenarios

test "a house is registered once for each idempotency key, and survives a crash" {
  with_server(() => {
    registrar = log_in("registrar").with_header("idempotency-key", "k")
    body = new_house(sign_up("ann").id, "徳島県神山町1-2", 3000)
    for _ in 0..2 { expect registrar.post("/houses", body).status() == 201 }

    kill()
    start([])
    expect stored_rows("houses").size == 1
  })
}

test "a house needs a registrar, a real owner, an address and a budget in range" {
  with_server(() => {
    (registrar, ann) = (log_in("registrar"), sign_up("ann"))
    expect ann.client.post("/houses", new_house(ann.id, "1 Kamiyama", 3000)).status() == 403
    for (body, field) in [
      (new_house("nobody", "1 Kamiyama", 3000), "owner_id"),
      (new_house(ann.id, "\u{3000}", 3000), "address"),
      (new_house(ann.id, "1 Kamiyama", -1), "daily_budget_wh"),
    ] {
      reply = registrar.post("/houses", body)
      expect reply.status() == 400 and reply.text_at("field") == field
    }
  })
}
