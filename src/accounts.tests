import tasks
import server/scenarios { Reply, TestClient, anonymous, as_user }
import ./scenes {
  add_house, appoint, appoint_caretaker, change_password, enter, give_role, sign_up, with_server,
}

with scenarios

test "a caretaker sees every house, until they're dismissed" {
  with_server(() => {
    registrar = scenes.log_in("registrar")
    house = add_house(registrar, sign_up("ann"))
    ken = appoint_caretaker(registrar, "ken")
    expect ken.client.get(house).status() == 200

    expect registrar.put("/members/{ken.id}/role", `{"role":"owner"}`).status() == 204
    expect ken.client.get(house).status() == 404
    expect ken.client.get("/houses").int_at("houses.size") == 0
  })
}

test "only a registrar gives roles" {
  with_server(() => {
    registrar = scenes.log_in("registrar")
    (ann, ken) = (sign_up("ann"), appoint_caretaker(registrar, "ken"))
    for client in [ann.client, ken.client] {
      expect client.put("/members/{ann.id}/role", `{"role":"caretaker"}`).status() == 403
    }

    expect registrar.put("/members/nobody/role", `{"role":"caretaker"}`).status() == 404
  })
}

test "the chief dismisses a registrar, whose monitors go on reporting" {
  with_server(() => {
    chief = enter("/login", "chief")
    (sue, tom) =
      (appoint(chief.client, "sue", "registrar"), appoint(chief.client, "tom", "registrar"))
    house = add_house(chief.client, sign_up("ann"))
    monitor = scenes.add_monitor(sue.client, scenes.add_room(chief.client, house))
    for (caller, member) in [(sue, tom), (sue, chief), (chief, chief)] {
      expect give_role(caller.client, member, "owner") == 403
    }

    expect give_role(chief.client, sue, "owner") == 204
    for _ in 0..2 {
      expect sue.client.get("/visit-list").status() == 403
      expect sue.client.get(house).status() == 404 and sue.client.delete(house).status() == 403
      expect scenes.send(monitor, 20.0, 60.0).status() == 200
      scenarios.start([])
    }
  })
}

const ranks: List<Text> = ["owner", "caretaker", "registrar", "chief"]

// A chief is added by starting the server, on the data that it has, with a new name.
fn add_member(name: Str, rank: Int) -> scenes.Person {
  if rank < 3 { return appoint(scenes.log_in("chief"), name, ranks[rank]) }
  scenarios.start(["REGISTRAR_NAME={name}", "REGISTRAR_PASSWORD={name} password"])
  enter("/login", name)
}

fn rank_of(name: Str) -> Int { send_login("/login", name, "{name} password").int_at("role") }

test "a registrar or a chief changes the role of anyone below them, and nobody makes a chief" {
  (caller_rank, member_rank, new_rank) = (each(0..4), each(0..4), each(0..4))
  with_server(() => {
    (caller, member) = (add_member("ann", caller_rank), add_member("bo", member_rank))
    refusal = if caller_rank >= 2 and new_rank == 3 { 400 } else { 403 }
    is_allowed = caller_rank >= 2 and caller_rank > member_rank and new_rank < 3
    expect give_role(caller.client, member, ranks[new_rank])
      == if is_allowed { 204 } else { refusal }
    expect give_role(caller.client, caller, ranks[new_rank]) == refusal
    expect rank_of("bo") == if is_allowed { new_rank } else { member_rank }
    expect rank_of("ann") == caller_rank
  })
}

test "starting with a name that's taken makes no chief" {
  with_server(() => {
    scenarios.start(["REGISTRAR_NAME=registrar", "REGISTRAR_PASSWORD=registrar password"])
    expect rank_of("registrar") == 2
  })
}

fn send_login(path: Str, name: Str, password: Str) -> Reply {
  anonymous().post(path, json.object().put("name", name).put("password", password).finish())
}

test "a new password ends the old one and every session, even after a power cut" {
  with_server(() => {
    (first, second, bo) = (sign_up("ann").client, scenes.log_in("ann"), sign_up("bo").client)
    renewed = as_user("ann").with_login(change_password(first, "ann password", "plums in spring"))
    for _ in 0..2 {
      statuses = [first, second, renewed, bo].map(client => client.get("/houses").status())
      expect statuses == [401, 401, 200, 200]
      expect send_login("/login", "ann", "ann password").status() == 401
      expect send_login("/login", "ann", "plums in spring").status() == 200
      scenes.restart()
    }
  })
}

test "a wrong old password, or a new one that joining would refuse, changes nothing" {
  with_server(() => {
    (first, second) = (sign_up("ann").client, scenes.log_in("ann"))
    expect change_password(first, "a thief's guess", "plums in spring").status() == 403
    expect first.put("/password", `{"new_password":"plums in spring"}`).status() == 400
    for weak in ["", "short", "password", "x".repeat(5000)] {
      expect send_login("/join", "bo", weak).status() == 400
      expect change_password(first, "ann password", weak).status() == 400
    }

    for client in [first, second] { expect client.get("/houses").status() == 200 }
    expect send_login("/login", "ann", "ann password").status() == 200
    expect send_login("/login", "ann", "plums in spring").status() == 401
  })
}

test "a new password that's like the member's name is refused just when joining refuses it" {
  (name, password) = each(
    ("Hanakoyama", "Hanakoyama"),
    ("Hanakoyama", " hANAKOYAMA\t"),
    ("Hanakoyama", "Hanakoyama\u{3000}"),
    ("Hanakoyama", "Hanakoyama1"),
    ("Hanakoyama", "Hanakoyama\u{0}"),
    ("Hanakoyama", "Ｈａｎａｋｏｙａｍａ"),
    ("Émilie-Ärger", "émilie-ärger"),
    ("Émilie-Ärger", "E\u{301}milie-Ärger"),
    ("Große-Straße", "GROSSE-STRASSE"),
    ("やまもとはなこです", "やまもとはなこです"),
    ("hanako@example.com", "Hanako@example.com"),
  )
  with_server(() => {
    // A password that's good enough finds the name taken.
    member = as_user("hanako").with_login(send_login("/join", name, "plums in spring"))
    joined = send_login("/join", name, password).status()
    changed = change_password(member, "plums in spring", password).status()
    expect (joined, changed) is (400, 400) | (409, 200)
  })
}

test "if two sessions change a password at once, only one of them keeps the account" {
  with_server(() => {
    clients = [sign_up("ann").client, scenes.log_in("ann")]
    passwords = ["plums in spring", "cicadas in summer"]
    replies = simulate(
      only: [],
      () => tasks.map_index(2, i => change_password(clients[i], "ann password", passwords[i])),
    )

    expect replies.count(reply => reply.status() == 200) == 1
    for i, reply in replies {
      expect (send_login("/login", "ann", passwords[i]).status() == 200) == (reply.status() == 200)
    }
  })
}

test "a thief who logs in while the password is being changed keeps no session" {
  with_server(() => {
    ann = sign_up("ann").client
    (changed, stolen) = simulate(
      only: [],
      () => tasks.all(
        () => change_password(ann, "ann password", "plums in spring"),
        () => send_login("/login", "ann", "ann password"),
      ),
    )

    expect changed.status() == 200
    if stolen.status() == 200 {
      expect as_user("thief").with_login(stolen).get("/houses").status() == 401
    }
  })
}

test "a registrar's new password leaves their role and their monitors' keys" {
  with_server(() => {
    site = scenes.set_up_site()
    expect change_password(site.indoors(), "registrar password", "plums in spring").status() == 401
    reply = change_password(site.registrar, "registrar password", "plums in spring")
    expect as_user("registrar").with_login(reply).get("/visit-list").status() == 200
    expect scenes.send(site.indoors(), 20.0, 60.0).status() == 200
  })
}

test "a restart doesn't bring back the chief's password from the settings" {
  with_server(() => {
    expect change_password(scenes.log_in("chief"), "chief password", "plums in spring").status()
      == 200
    scenarios.start([])
    expect send_login("/login", "chief", "chief password").status() == 401
    expect send_login("/login", "chief", "plums in spring").int_at("role") == 3
  })
}
