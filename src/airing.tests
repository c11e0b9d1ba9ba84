// Scenes of houses that are aired before a viewing. They begin at 09:00 on Monday 7 June.
import json
import time
import server/scenarios { Reply, TestClient }
import ./scenes

with scenarios

data Summer {
  registrar: TestClient,
  caretaker: TestClient,
  owner: TestClient,
  house: Text,
  monitors: List<TestClient>,
  outdoors: TestClient,
}

const parlor = `{"name":"parlor","fan_watts":30}`
const bath = `{"name":"bath","dehumidifier_watts":300}`

fn set_time(time_of_day: Str) { scenes.set_clock("2027-06-07 {time_of_day}") }

// Runs a scene with one house, whose rooms have these setups.
fn with_house(setups: [Str], scene: fn(Summer)) {
  scenes.with_server(() => {
    set_time("09:00")
    (registrar, owner) = (scenes.log_in("registrar"), scenes.sign_up("ann"))
    house = scenes.add_house(registrar, owner)
    rooms = setups.map(setup => scenes.add_room(registrar, house, setup))
    scene(Summer {
      registrar,
      caretaker: scenes.appoint_caretaker(registrar, "ken").client,
      owner: owner.client,
      house,
      monitors: rooms.map(room => scenes.add_monitor(registrar, room)),
      outdoors: scenes.add_monitor(registrar, "{house}/outdoors"),
    })
  })
}

fn Summer.view(self) -> Reply { @owner.get(@house) }

fn Summer.airing_until(self) -> Moment? {
  view = @view()
  if view.json_at("airing_until") == "null" { return none }
  time.parse(view.text_at("airing_until")) else panic("it isn't a time")
}

fn Summer.try_ask(self, caller: TestClient, minutes: Int) -> Reply {
  caller.put("{@house}/airing", json.object().put("minutes", minutes).finish())
}

// Also checks the end that the house shows. A request takes a few milliseconds, and the airing
// starts in one of them.
fn Summer.ask(self, caller: TestClient, minutes: Int) {
  sent = scenes.server_time()
  expect @try_ask(caller, minutes).status() == 204
  answered = scenes.server_time()
  if minutes == 0 {
    expect @airing_until() is none
  } else {
    expect @airing_until() is some(end) and sent <= end - 1m * minutes <= answered
  }
}

fn Summer.skip_to_end(self) {
  end = @airing_until() else panic("no airing is under way")
  scenarios.move_clock(end - scenes.server_time())
}

test "a house with no fans, or no rooms, shows its airing until the moment that it ends" {
  with_house([bath][..each(0, 1)], site => {
    expect site.airing_until() is none
    set_time("10:00")
    site.ask(each(site.owner, site.caretaker, site.registrar), 240)
    expect site.owner.get("/houses")
      .text_at("houses.0.airing_until")
      .starts_with("2027-06-07T05:00:00")
    set_time("13:59")
    site.skip_to_end()
    expect site.airing_until() is none
  })
}

test "a bad request, a stranger or a monitor can't start, change or end an airing" {
  with_house([parlor], site => {
    site.ask(site.owner, each(0, 60))
    until = site.airing_until()
    for minutes in ["-1", "241", "1.5", `"30"`, "null", "99999999999999999999"] {
      expect site.owner.put("{site.house}/airing", "\{\"minutes\":{minutes}}").status() == 400
    }

    expect site.owner.put("{site.house}/airing", `{}`).status() == 400
    stranger = scenes.sign_up("bo").client
    for minutes in [30, 0] {
      expect site.try_ask(stranger, minutes).status() == 404
      for caller in [site.monitors[0], site.outdoors, scenarios.anonymous()] {
        expect site.try_ask(caller, minutes).status() == 401
      }

      expect site.airing_until() == until
    }
  })
}
