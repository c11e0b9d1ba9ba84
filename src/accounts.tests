import server/scenarios
import ./scenes { add_house, appoint_caretaker, sign_up, with_server }

with scenarios

test "a caretaker sees every house, until they're dismissed" {
  with_server(() => {
    registrar = scenes.log_in("registrar")
    house = add_house(registrar, sign_up("ann"))
    ken = appoint_caretaker(registrar, "ken")
    expect ken.client.get(house).status() == 200

    expect registrar.put("/members/{ken.id}/role", `{"role":"owner"}`).status() == 204
    expect ken.client.get(house).status() == 404
    expect ken.client.get("/houses").int_at("houses.size") == 0
  })
}

test "only a registrar gives roles" {
  with_server(() => {
    registrar = scenes.log_in("registrar")
    (ann, ken) = (sign_up("ann"), appoint_caretaker(registrar, "ken"))
    for client in [ann.client, ken.client] {
      expect client.put("/members/{ann.id}/role", `{"role":"caretaker"}`).status() == 403
    }

    expect registrar.put("/members/nobody/role", `{"role":"caretaker"}`).status() == 404
  })
}
