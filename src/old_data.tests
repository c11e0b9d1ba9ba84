// Scenes that open the data of earlier releases, oldest first.
import server/scenarios { TestClient }
import ./main
import ./scenes { log_in, monitor_with, ordered, send, send_temperature }

with scenarios

// The server starts on an earlier release's files. A scene can't check a real password's hash, so
// it's given a new chief to do the looking.
fn with_old_data(old_files: [(Str, [u8])], scene: fn(TestClient)) {
  files = old_files.map(((name, contents)) => ("data/{name}", contents))
  scenarios.run(
    main.main,
    settings: ["REGISTRAR_NAME=chief", "REGISTRAR_PASSWORD=chief password"],
    files: files.map(file => (file.0[..], file.1[..])),
    () => scene(log_in("chief")),
  )
}

// The last release without draining wrote these, and their padding has been cut. Ann's house had
// one visit, and then its laundry froze with a budget of 0.
const before_draining = embed "before-draining/"

test "data from before draining opens with the water on, and with its warnings, visits and keys" {
  house = "/houses/06648615b120c84f8c1feff12ef2a3e5"
  key = "key_4ee46b3c0044ad0c191ed24065aca47d"
  with_old_data(before_draining, chief => {
    view = chief.get(house)
    expect view.text_at("water") == "on" and view.text_at("water_wanted") == "either"
    expect view.json_at("rooms.0.drained") == "false"
    kinds = List.filled_by(view.int_at("concerns.size"), i => view.text_at("concerns.{i}.kind"))
    expect kinds == ["frozen_pipes", "no_frost_protection", "silent"]

    visits = chief.get("{house}/visits")
    expect visits.text_at("visits.0.note") == "all well"
    expect visits.json_at("visits.0.water") == "null"
      and visits.json_at("visits.0.drained_rooms") == "[]"

    expect send(monitor_with(key), 4.0, 60.0).status() == 200
    expect chief.get(house).json_at("rooms.0.monitor.latest.temperature_c") == "4.0"
  })
}

// The last release without airing wrote these, and their padding has been cut. The first of Ann's
// two rooms froze, and was then drained.
const before_airing = embed "before-airing/"

test "data from before airing opens with none, and with its drained rooms, warnings, visits and keys" {
  house = "/houses/066486b96d385036a7b23181b70ebe5f"
  room_key = "key_300ffa5d6ae311e5e198ea81e1a0b341"
  outdoor_key = "key_27e8d75e58b4b340c8c251c2e9f0fa19"
  with_old_data(before_airing, chief => {
    view = chief.get(house)
    expect view.json_at("airing_until") == "null" and view.text_at("water") == "off"
    expect view.json_at("rooms.0.drained") == "true" and view.json_at("rooms.1.drained") == "false"
    kinds = List.filled_by(view.int_at("concerns.size"), i => view.text_at("concerns.{i}.kind"))
    expect kinds == ["frozen_pipes", "no_frost_protection", "silent"]
    expect view.int_at("concerns.1.rooms.size") == 1  // The second has been silent since January.
    expect chief.get("{house}/visits").text_at("visits.0.note") == "drained"

    expect send(monitor_with(outdoor_key), 15.0, 60.0).status() == 200
    expect send(monitor_with(room_key), 20.0, 60.0).json_at("fan") == "false"
    expect chief.put("{house}/airing", `{"minutes":30}`).status() == 204
    expect send(monitor_with(room_key), 20.0, 60.0).json_at("fan") == "true"
  })
}

// The last release without `failing_heater` wrote these, and their padding has been cut. Both of
// Ann's rooms fell below 1 °C with their heaters ordered. The bath froze and was drained, and an
// airing began.
const before_failing_heater = embed "before-failing-heater/"

test "older data opens with all that it had, and with no failing heater until a new report" {
  house = "/houses/066489067d641009cc2470c72de48951"
  kitchen_key = "key_3db93817d384b1803d3dae22c1b85dcd"
  with_old_data(before_failing_heater, _ => {
    scenes.set_clock("2027-01-08 15:30")  // This is just after they were written.
    chief = log_in("chief")
    expect scenes.listing(chief) == "3000 frozen_pipes(bath)"
    expect chief.get("{house}/visits").text_at("visits.0.note") == "drained the bath"

    view = chief.get(house)
    expect view.text_at("airing_until") == "2027-01-08T10:25:42.467Z"
    expect view.text_at("condition") == "dry" and view.json_at("rooms.1.drained") == "true"
    for (monitor, temperature, humidity) in [
      ("outdoors", "-12.0", "71.5"),
      ("rooms.0.monitor", "0.5", "62.5"),
      ("rooms.1.monitor", "-2.0", "0.0"),
    ] {
      expect view.json_at("{monitor}.latest.temperature_c") == temperature
      expect view.json_at("{monitor}.latest.humidity_percent") == humidity
    }

    expect ordered(send_temperature(monitor_with(kitchen_key), 0.5)) == :pipe_heater
    scenes.restart()
    expect scenes.listing(chief)
      == "5100 frozen_pipes(bath) failing_heater(kitchen) silent(kitchen)"
  })
}
