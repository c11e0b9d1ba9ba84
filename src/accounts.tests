import server/scenarios
import ./scenes { add_house, appoint, appoint_caretaker, enter, give_role, sign_up, with_server }

with scenarios

test "a caretaker sees every house, until they're dismissed" {
  with_server(() => {
    registrar = scenes.log_in("registrar")
    house = add_house(registrar, sign_up("ann"))
    ken = appoint_caretaker(registrar, "ken")
    expect ken.client.get(house).status() == 200

    expect registrar.put("/members/{ken.id}/role", `{"role":"owner"}`).status() == 204
    expect ken.client.get(house).status() == 404
    expect ken.client.get("/houses").int_at("houses.size") == 0
  })
}

test "only a registrar gives roles" {
  with_server(() => {
    registrar = scenes.log_in("registrar")
    (ann, ken) = (sign_up("ann"), appoint_caretaker(registrar, "ken"))
    for client in [ann.client, ken.client] {
      expect client.put("/members/{ann.id}/role", `{"role":"caretaker"}`).status() == 403
    }

    expect registrar.put("/members/nobody/role", `{"role":"caretaker"}`).status() == 404
  })
}

test "the chief dismisses a registrar, whose monitors go on reporting" {
  with_server(() => {
    chief = enter("/login", "chief")
    (sue, tom) =
      (appoint(chief.client, "sue", "registrar"), appoint(chief.client, "tom", "registrar"))
    house = add_house(chief.client, sign_up("ann"))
    monitor = scenes.add_monitor(sue.client, scenes.add_room(chief.client, house))
    for (caller, member) in [(sue, tom), (sue, chief), (chief, chief)] {
      expect give_role(caller.client, member, "owner") == 403
    }

    expect give_role(chief.client, sue, "owner") == 204
    for _ in 0..2 {
      expect sue.client.get("/visit-list").status() == 403
      expect sue.client.get(house).status() == 404 and sue.client.delete(house).status() == 403
      expect scenes.send(monitor, 20.0, 60.0).status() == 200
      scenarios.start([])
    }
  })
}
