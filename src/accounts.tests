import server/scenarios { Reply, TestClient, anonymous, as_user }
import ./scenes { add_house, appoint, appoint_caretaker, enter, give_role, sign_up, with_server }

with scenarios

test "a caretaker sees every house, until they're dismissed" {
  with_server(() => {
    registrar = scenes.log_in("registrar")
    house = add_house(registrar, sign_up("ann"))
    ken = appoint_caretaker(registrar, "ken")
    expect ken.client.get(house).status() == 200

    expect registrar.put("/members/{ken.id}/role", `{"role":"owner"}`).status() == 204
    expect ken.client.get(house).status() == 404
    expect ken.client.get("/houses").int_at("houses.size") == 0
  })
}

test "only a registrar gives roles" {
  with_server(() => {
    registrar = scenes.log_in("registrar")
    (ann, ken) = (sign_up("ann"), appoint_caretaker(registrar, "ken"))
    for client in [ann.client, ken.client] {
      expect client.put("/members/{ann.id}/role", `{"role":"caretaker"}`).status() == 403
    }

    expect registrar.put("/members/nobody/role", `{"role":"caretaker"}`).status() == 404
  })
}

test "the chief dismisses a registrar, whose monitors go on reporting" {
  with_server(() => {
    chief = enter("/login", "chief")
    (sue, tom) =
      (appoint(chief.client, "sue", "registrar"), appoint(chief.client, "tom", "registrar"))
    house = add_house(chief.client, sign_up("ann"))
    monitor = scenes.add_monitor(sue.client, scenes.add_room(chief.client, house))
    for (caller, member) in [(sue, tom), (sue, chief), (chief, chief)] {
      expect give_role(caller.client, member, "owner") == 403
    }

    expect give_role(chief.client, sue, "owner") == 204
    for _ in 0..2 {
      expect sue.client.get("/visit-list").status() == 403
      expect sue.client.get(house).status() == 404 and sue.client.delete(house).status() == 403
      expect scenes.send(monitor, 20.0, 60.0).status() == 200
      scenarios.start([])
    }
  })
}

const ranks: List<Text> = ["owner", "caretaker", "registrar", "chief"]

// A chief is added by starting the server, on the data that it has, with a new name.
fn add_member(name: Str, rank: Int) -> scenes.Person {
  if rank < 3 { return appoint(scenes.log_in("chief"), name, ranks[rank]) }
  scenarios.start(["REGISTRAR_NAME={name}", "REGISTRAR_PASSWORD={name} password"])
  enter("/login", name)
}

fn rank_of(name: Str) -> Int { send_login("/login", name, "{name} password").int_at("role") }

test "a registrar or a chief changes the role of anyone below them, and nobody makes a chief" {
  (caller_rank, member_rank, new_rank) = (each(0..4), each(0..4), each(0..4))
  with_server(() => {
    (caller, member) = (add_member("ann", caller_rank), add_member("bo", member_rank))
    refusal = if caller_rank >= 2 and new_rank == 3 { 400 } else { 403 }
    is_allowed = caller_rank >= 2 and caller_rank > member_rank and new_rank < 3
    expect give_role(caller.client, member, ranks[new_rank])
      == if is_allowed { 204 } else { refusal }
    expect give_role(caller.client, caller, ranks[new_rank]) == refusal
    expect rank_of("bo") == if is_allowed { new_rank } else { member_rank }
    expect rank_of("ann") == caller_rank
  })
}

test "starting with a name that's taken makes no chief" {
  with_server(() => {
    scenarios.start(["REGISTRAR_NAME=registrar", "REGISTRAR_PASSWORD=registrar password"])
    expect rank_of("registrar") == 2
  })
}

fn change_password(caller: TestClient, from: Str, to: Str) -> Reply {
  caller.put("/password", json.object().put("old_password", from).put("new_password", to).finish())
}

fn send_login(path: Str, name: Str, password: Str) -> Reply {
  anonymous().post(path, json.object().put("name", name).put("password", password).finish())
}

test "a new password ends the old one and every session, even after a power cut" {
  with_server(() => {
    (first, second, bo) = (sign_up("ann").client, scenes.log_in("ann"), sign_up("bo").client)
    renewed = as_user("ann").with_login(change_password(first, "ann password", "plums in spring"))
    for _ in 0..2 {
      statuses = [first, second, renewed, bo].map(client => client.get("/houses").status())
      expect statuses == [401, 401, 200, 200]
      expect send_login("/login", "ann", "ann password").status() == 401
      expect send_login("/login", "ann", "plums in spring").status() == 200
      scenarios.power_loss()
      scenarios.start([])
    }
  })
}

test "a wrong old password, or a new one that joining would refuse, changes nothing" {
  with_server(() => {
    (first, second) = (sign_up("ann").client, scenes.log_in("ann"))
    expect change_password(first, "a thief's guess", "plums in spring").status() == 403
    expect first.put("/password", `{"new_password":"plums in spring"}`).status() == 400
    for weak in ["", "short", "password", "x".repeat(5000)] {
      expect send_login("/join", "bo", weak).status() == 400
      expect change_password(first, "ann password", weak).status() == 400
    }

    for client in [first, second] { expect client.get("/houses").status() == 200 }
    expect send_login("/login", "ann", "ann password").status() == 200
    expect send_login("/login", "ann", "plums in spring").status() == 401
  })
}
