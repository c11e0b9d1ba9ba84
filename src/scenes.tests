// Steps that the scenes share. A scene runs the real server on a simulated network, disk and clock,
// which starts at 18:00 in Japan.
import json
import server/scenarios { Reply, TestClient, anonymous, as_user }
import ./main
import ./orders { Measure, Orders }
import ./samples

// The server starts with the member "chief", who appoints the ordinary "registrar".
pub fn with_server(scene: fn()) {
  settings = ["REGISTRAR_NAME=chief", "REGISTRAR_PASSWORD=chief password"]
  scenarios.run(main.main, settings: settings, () => {
    _ = appoint(log_in("chief"), "registrar", "registrar")
    scene()
  })
}

pub fn server_time() -> Moment { Moment.from_ms(scenarios.checkpoint().at) }

// Sets the server's clock to a time in Japan. Sessions expire, so make a long move before logging
// in.
pub fn set_clock(time: Str) {
  scenarios.move_clock(samples.japan_time(time) - server_time())
}

pub data Person { id: Text, client: TestClient }

pub fn enter(path: Str, name: Str) -> Person {
  reply = anonymous().post(path, "name={name}&password={name}+password", :form)
  Person { id: reply.text_at("id"), client: as_user(name).with_login(reply) }
}

pub fn sign_up(name: Str) -> Person { enter("/join", name) }
pub fn log_in(name: Str) -> TestClient { enter("/login", name).client }

pub fn change_password(caller: TestClient, from: Str, to: Str) -> Reply {
  caller.put("/password", json.object().put("old_password", from).put("new_password", to).finish())
}

pub fn new_house(owner_id: Str, address: Str, budget: Int) -> Text {
  json.object()
    .put("owner_id", owner_id)
    .put("address", address)
    .put("daily_budget_wh", budget)
    .finish()
}

// Returns the path of a new house.
pub fn add_house(registrar: TestClient, owner: Person, budget: Int = 10_000) -> Text {
  reply = registrar.post("/houses", new_house(owner.id, "{owner.client.name}'s house", budget))
  "/houses/{reply.text_at("id")}"
}

// Returns the status.
pub fn give_role(caller: TestClient, member: Person, role: Str) -> Int {
  caller.put("/members/{member.id}/role", json.object().put("role", role).finish()).status()
}

pub fn appoint(registrar: TestClient, name: Str, role: Str) -> Person {
  person = sign_up(name)
  expect give_role(registrar, person, role) == 204
  person
}

pub fn appoint_caretaker(registrar: TestClient, name: Str) -> Person {
  appoint(registrar, name, "caretaker")
}

// The rooms that scenes use, as a registrar sends them. All but the bedroom have pipes.
pub const kitchen = `{"name":"台所","fan_watts":30,"dehumidifier_watts":300,"pipe_heater_watts":60}`
pub const bath = `{"name":"bath","pipe_heater_watts":60}`
pub const laundry = `{"name":"laundry","pipe_heater_watts":60}`
pub const study = `{"name":"study","fan_watts":30}`
pub const pantry = `{"name":"pantry","fan_watts":30,"dehumidifier_watts":300}`
pub const cellar = `{"name":"cellar","dehumidifier_watts":300}`
pub const toilet = `{"name":"toilet"}`
pub const bedroom = `{"name":"bedroom","has_pipes":false}`

// Returns the path of a new room.
pub fn add_room(registrar: TestClient, house: Str, setup: Str = kitchen) -> Text {
  "{house}/rooms/{registrar.post("{house}/rooms", setup).text_at("id")}"
}

pub fn monitor_with(key: Str) -> TestClient {
  as_user("monitor").with_header("authorization", "Bearer {key}")
}

// Returns the monitor for a room's path, or for a house's followed by /outdoors.
pub fn add_monitor(registrar: TestClient, place: Str) -> TestClient {
  monitor_with(registrar.post("{place}/key", "\{}").text_at("key"))
}

pub fn send(monitor: TestClient, temperature: F64, humidity: F64) -> Reply {
  monitor.post(
    "/readings",
    json.object().put("temperature_c", temperature).put("humidity_percent", humidity).finish(),
  )
}

// Sends a report with no humidity.
pub fn send_temperature(monitor: TestClient, temperature: F64) -> Reply {
  monitor.post("/readings", json.object().put("temperature_c", temperature).finish())
}

// What a report was told to run. It has to have been accepted.
pub fn ordered(reply: Reply) -> Measure? {
  expect reply.status() == 200
  samples.running(json.decode<Orders>(reply.body))
}

// A house with a monitor in each room and one outdoors, and the people who look after it.
pub data Site {
  registrar: TestClient,
  caretaker: TestClient,
  owner: TestClient,
  house: Text,
  room_ids: List<Text>,
  monitors: List<TestClient>,
  outdoors: TestClient,
}

pub fn set_up_site(name: Str = "ann", budget: Int = 10_000, setups: [Str] = [kitchen]) -> Site {
  (registrar, owner) = (log_in("registrar"), sign_up(name))
  house = add_house(registrar, owner, budget)
  rooms = setups.map(setup => add_room(registrar, house, setup))
  Site {
    registrar,
    caretaker: appoint_caretaker(registrar, "{name}-caretaker").client,
    owner: owner.client,
    house,
    room_ids: rooms.map(room => copy room.trim_prefix("{house}/rooms/")),
    monitors: rooms.map(room => add_monitor(registrar, room)),
    outdoors: add_monitor(registrar, "{house}/outdoors"),
  }
}

// Runs a scene from a time in Japan, with one house whose rooms have these setups.
pub fn with_site(time: Str, setups: [Str], scene: fn(Site)) {
  with_server(() => {
    set_clock(time)
    scene(set_up_site(setups: setups))
  })
}

// Runs a scene with one house, which has just a kitchen. It's 1 °C outside.
pub fn in_january(scene: fn(Site)) {
  with_site("2028-01-10 09:00", [kitchen], site => {
    _ = send(site.outdoors, 1.0, 60.0)
    scene(site)
  })
}

// The path and the monitor of the room at a position, which is the first unless it's given.
pub fn Site.room(self, at: Size = 0) -> Text { "{@house}/rooms/{@room_ids[at]}" }
pub fn Site.indoors(self, at: Size = 0) -> TestClient { @monitors[at] }

// The house, as its owner sees it.
pub fn Site.view(self) -> Reply { @owner.get(@house) }

// The outdoor monitor reports, and then each room's. Returns what each room was told to run.
pub fn Site.report(
  self,
  inside: F64,
  humidity: F64 = 60.0,
  outside: F64 = 1.0,
  outside_humidity: F64 = 60.0,
) -> List<Measure?> {
  expect ordered(send(@outdoors, outside, outside_humidity)) is none
  @monitors.map(monitor => ordered(send(monitor, inside, humidity)))
}

// Only the first room reports.
pub fn Site.is_heated_at(self, temperature: F64) -> Bool {
  ordered(send(@indoors(), temperature, 60.0)) == :pipe_heater
}

pub fn Site.set_budget(self, budget: Int) {
  body = json.object().put("daily_budget_wh", budget).finish()
  expect @owner.put("{@house}/budget", body).status() == 204
}

// Changes the first room.
pub fn Site.refit(self, body: Str) { expect @registrar.put(@room(), body).status() == 204 }

// The caretaker records a visit. The rooms are given by position.
pub fn Site.try_visit(
  self,
  water: Str? = none,
  drain: [Size] = [],
  inspect: [Size] = [],
  clean: [Size] = [],
) -> Reply {
  var body = json.object()
    .put("drained_rooms", drain.map(at => @room_ids[at]))
    .put("inspected_rooms", inspect.map(at => @room_ids[at]))
    .put("cleaned_rooms", clean.map(at => @room_ids[at]))
  if water is some(sent) { body = body.put("water", sent) }
  @caretaker.post("{@house}/visits", body.finish())
}

pub fn Site.visit(
  self,
  water: Str? = none,
  drain: [Size] = [],
  inspect: [Size] = [],
  clean: [Size] = [],
) {
  expect @try_visit(water, drain, inspect, clean).status() == 201
}

// The first house's priority on the visit list, followed by each concern and the rooms that it
// names.
pub fn listing(caretaker: TestClient) -> Text {
  list = caretaker.get("/visit-list")
  if list.int_at("total") == 0 { return "unlisted" }
  concerns = List.filled_by(list.int_at("houses.0.concerns.size"), i => {
    path = "houses.0.concerns.{i}"
    names =
      List.filled_by(list.int_at("{path}.rooms.size"), j => list.text_at("{path}.rooms.{j}.name"))
    "{list.text_at("{path}.kind")}({names.join(", ")})"
  })

  "{list.int_at("houses.0.priority")} {concerns.join(" ")}"
}

pub fn Site.listing(self) -> Text { listing(@caretaker) }

// Cuts the power, and starts the server again.
pub fn restart() {
  scenarios.power_loss()
  scenarios.start([])
}

// The status of /healthz, which may lag by a second.
pub fn health_a_second_later() -> Int {
  scenarios.wait(1s)
  anonymous().get("/healthz").status()
}
