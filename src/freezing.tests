// Scenes of pipes that could freeze because something has broken. Each has one house, whose kitchen
// has pipes and all three appliances.
import json
import server/scenarios { Reply, TestClient, move_clock, set_disk_fault, wait }
import ./orders { Measure, Orders }
import ./samples
import ./scenes { Site, health_a_second_later, send }

with scenarios

const january = "2028-01-10 09:00"

fn with_site(time: Str, scene: fn(Site)) {
  scenes.with_server(() => {
    scenes.set_clock(time)
    site = scenes.set_up_site()
    _ = send(site.outdoors, 1.0, 60.0)
    scene(site)
  })
}

fn listing(site: Site) -> Text { scenes.listing(site.registrar) }

// The kitchen reports this temperature.
fn is_heated_at(site: Site, temperature: F64) -> Bool {
  send(site.indoors(), temperature, 60.0).json_at("pipe_heater") == "true"
}

type Work = look_around | inspect | drain

fn visit(site: Site, work: Work) {
  ids = [site.view().text_at("rooms.0.id")]
  body = match work {
    :look_around => json.object().put("cleaned_rooms", ids)
    :inspect => json.object().put("inspected_rooms", ids)
    :drain => json.object().put("water", "off").put("drained_rooms", ids)
  }

  expect site.registrar.post("{site.house}/visits", body.finish()).status() == 201
}

test "a room that falls to 1 °C with its heater ordered is urgent until it's inspected" {
  with_site(january, site => {
    _ = send(site.outdoors, -12.0, 60.0)
    expect is_heated_at(site, 3.0) and is_heated_at(site, 1.1) and listing(site) == "unlisted"
    expect is_heated_at(site, 1.0)
    expect listing(site) == "2000 failing_heater(台所)"
    expect site.view().text_at("condition") == "dry"

    _ = is_heated_at(site, 8.0)
    scenes.restart()
    visit(site, :look_around)
    expect listing(site) == "2000 failing_heater(台所)"
    visit(site, :inspect)
    expect listing(site) == "unlisted"
  })
}

test "a room that stays at 1 °C is listed from its second report, and again after an inspection" {
  with_site(january, site => {
    expect is_heated_at(site, 1.0) and listing(site) == "unlisted"
    move_clock(each(5m, 50m))
    for _ in 0..2 {
      expect is_heated_at(site, 1.0)
      expect listing(site) == "2000 failing_heater(台所)"
      visit(site, :inspect)
      expect listing(site) == "unlisted"
    }
  })
}

test "a freeze and a failing heater add up, and both stay when the room is drained" {
  with_site(january, site => {
    expect not is_heated_at(site, 6.0) and is_heated_at(site, 0.5) and listing(site) == "unlisted"
    expect is_heated_at(site, 0.0)
    expect listing(site) == "5000 frozen_pipes(台所) failing_heater(台所)"
    visit(site, :drain)
    expect listing(site) == "5000 frozen_pipes(台所) failing_heater(台所)"
  })
}

test "a heater that the budget refused isn't failing" {
  with_site(january, site => {
    expect site.owner.put("{site.house}/budget", `{"daily_budget_wh":0}`).status() == 204
    for _ in 0..3 { expect not is_heated_at(site, 0.5) }
    expect listing(site) == "2000 no_frost_protection(台所)"
  })
}

test "a failing heater is shown after a refused one" {
  with_site(january, site => {
    expect site.owner.put("{site.house}/budget", `{"daily_budget_wh":6}`).status() == 204
    expect is_heated_at(site, 2.0)
    move_clock(5m)
    expect not is_heated_at(site, 1.0)
    expect listing(site) == "4000 no_frost_protection(台所) failing_heater(台所)"
  })
}

test "a heater isn't failing if its room was drained after the order" {
  with_site(january, site => {
    expect is_heated_at(site, 3.0)
    visit(site, :drain)
    expect not is_heated_at(site, -2.0) and listing(site) == "unlisted"
  })
}

fn send_temperature(monitor: TestClient, temperature: F64) -> Reply {
  monitor.post("/readings", json.object().put("temperature_c", temperature).finish())
}

fn ordered(reply: Reply) -> Measure? {
  expect reply.status() == 200
  samples.running(json.decode<Orders>(reply.body))
}

test "a room whose humidity sensor is broken gets its heat, and its freeze is noticed" {
  body = each(
    `{"temperature_c":-2,"humidity_percent":null}`,
    `{"temperature_c":-2}`,
    `{"temperature_c":-2,"humidity_percent":-0.1}`,
    `{"temperature_c":-2,"humidity_percent":110.1}`,
  )

  with_site(january, site => {
    expect not is_heated_at(site, 6.0)
    expect ordered(site.indoors().post("/readings", body)) == :pipe_heater
    expect listing(site) == "3100 frozen_pipes(台所) silent(台所)"

    view = site.view()
    expect view.text_at("condition") == "unknown" and view.text_at("rooms.0.condition") == "unknown"
    fields = [
      "silent", "latest.temperature_c", "latest.humidity_percent", "latest.moisture_g_per_m3",
    ]
    expect fields.map(field => view.json_at("rooms.0.monitor.{field}"))
      == ["false", "-2.0", "null", "null"]

    expect not is_heated_at(site, 6.0)
    expect site.view().text_at("condition") == "dry" and listing(site) == "3000 frozen_pipes(台所)"
  })
}

test "a damp room isn't dried or aired while it reports no humidity, and is still damp afterward" {
  with_site("2027-06-07 09:00", site => {
    _ = send(site.outdoors, 15.0, 60.0)
    expect ordered(send(site.indoors(), 20.0, 85.0)) == :fan
    for airing in [`{"minutes":30}`, `{"minutes":0}`] {
      expect site.owner.put("{site.house}/airing", airing).status() == 204
      expect ordered(send_temperature(site.indoors(), 20.0)) is none
      expect site.view().text_at("condition") == "unknown" and listing(site) == "100 silent(台所)"
    }

    expect ordered(send(site.indoors(), 20.0, 67.0)) == :fan
    expect site.view().text_at("condition") == "damp" and listing(site) == "unlisted"
  })
}

test "no fan runs while the outdoor monitor reports no humidity" {
  with_site("2027-06-07 09:00", site => {
    expect site.owner.put("{site.house}/airing", each(`{"minutes":0}`, `{"minutes":30}`)).status()
      == 204
    _ = send(site.outdoors, 15.0, 60.0)
    expect ordered(send_temperature(site.outdoors, 15.0)) is none
    move_clock(1m)
    expect ordered(send(site.indoors(), 20.0, 85.0)) == :dehumidifier
    expect listing(site) == "100 silent()"

    view = site.view()
    expect view.text_at("condition") == "unknown" and view.text_at("rooms.0.condition") == "damp"
  })
}

test "a hard frost outside starts a heater, even if it's reported with no humidity" {
  with_site(january, site => {
    expect ordered(send_temperature(site.outdoors, -10.0)) is none
    expect is_heated_at(site, 6.0) and listing(site) == "100 silent()"
  })
}

// A session doesn't last for months, so this logs in again.
fn listing_at(time: Str) -> Text {
  scenes.set_clock(time)
  scenes.listing(scenes.log_in("registrar"))
}

fn report_both(site: Site, inside: F64, outside: F64) {
  expect send(site.outdoors, outside, 60.0).status() == 200
  expect send(site.indoors(), inside, 60.0).status() == 200
}

fn refit(site: Site, body: Str) { expect site.registrar.put(site.room(), body).status() == 204 }

test "pipes or a heater that go silent on a mild November day are urgent from the next" {
  with_site("2027-11-12 12:00", site => {
    refit(
      site,
      each(
        `{"name":"台所","pipe_heater_watts":60}`,
        `{"name":"台所","pipe_heater_watts":null}`,
        `{"name":"台所","pipe_heater_watts":60,"has_pipes":false}`,
      ),
    )

    report_both(site, 8.0, 4.0)
    expect listing_at("2027-11-13 11:59") == "292 silent(台所)"
    expect listing_at("2027-11-13 12:01") == "2296 no_frost_protection(台所) silent(台所)"
    for time in ["2027-12-30 12:00", "2028-06-01 12:00"] {
      expect listing_at(time) == "2872 no_frost_protection(台所) silent(台所)"
    }

    report_both(site, 8.0, 8.0)
    expect listing_at("2028-06-01 12:01") == "unlisted"
  })
}

test "a winter's silence isn't urgent in a drained room, or one with neither pipes nor a heater" {
  with_site("2027-11-12 12:00", site => {
    if each(true, false) {
      visit(site, :drain)
    } else {
      refit(site, `{"name":"台所","pipe_heater_watts":null,"has_pipes":false}`)
    }

    report_both(site, 8.0, 4.0)
    for time in ["2027-12-30 12:00", "2028-06-01 12:00"] {
      expect listing_at(time) == "872 silent(台所)"
    }

    report_both(site, 8.0, 8.0)
    expect listing_at("2028-06-01 12:01") == "unlisted"
  })
}

test "a house that has been silent all September is urgent from 1 October in Japan" {
  with_site("2027-09-01 12:00", site => {
    report_both(site, 20.0, 20.0)
    expect listing_at("2027-09-30 23:59") == "872 silent(台所)"
    expect listing_at("2027-10-01 00:00") == "2872 no_frost_protection(台所) silent(台所)"
    report_both(site, 8.0, 8.0)
    expect listing_at("2027-10-01 00:01") == "unlisted"
  })
}

// The kitchen's name, whether it has pipes, and its three wattages.
fn setup(site: Site) -> Text {
  view = site.view()
  ["name", "has_pipes", "fan_watts", "dehumidifier_watts", "pipe_heater_watts"]
    .map(field => view.json_at("rooms.0.setup.{field}"))
    .join(" ")
}

test "a renamed room keeps its heater, and only a null takes that out" {
  with_site(january, site => {
    report_both(site, 6.0, -10.0)
    refit(site, `{"name":"new"}`)
    expect setup(site) == `"new" true 30 300 60`
    expect is_heated_at(site, 6.0)

    for body in [`{"has_pipes":false}`, `{"fan_watts":40}`, `{}`] { refit(site, body) }
    expect site.registrar.put(site.room(), `{"name":null,"fan_watts":50}`).status() == 400
    expect setup(site) == `"new" false 40 300 60`
    refit(site, `{"pipe_heater_watts":null}`)
    expect setup(site) == `"new" false 40 300 null`
  })
}

test "renaming a room doesn't clear its refused heater" {
  with_site(january, site => {
    expect site.owner.put("{site.house}/budget", `{"daily_budget_wh":0}`).status() == 204
    expect not is_heated_at(site, 2.0) and not is_heated_at(site, 8.0)
    refit(site, `{"name":"new"}`)
    expect listing(site) == "2000 no_frost_protection(new)"
  })
}

test "/healthz fails while a full or failing disk is stopping the heaters" {
  with_site(january, site => {
    expect send(site.indoors(), 70.1, 60.0).status() == 400
    expect send(scenes.monitor_with("key_unknown"), -2.0, 60.0).status() == 401
    expect health_a_second_later() == 200

    (fault, status) = each((scenarios.DiskFault.full, 507), (scenarios.DiskFault.error, 503))
    set_disk_fault(fault)
    for _ in 0..=6 {
      reply = send(site.indoors(), -2.0, 60.0)
      expect reply.status() == status and not reply.contains("pipe_heater")
      expect health_a_second_later() == 503
      wait(5m)
      expect health_a_second_later() == 503
    }

    set_disk_fault(:ok)
    expect ordered(send(site.indoors(), -2.0, 60.0)) == :pipe_heater
    expect health_a_second_later() == 200
  })
}

// The last release without `failing_heater` wrote these, and their padding has been cut. Both of
// Ann's rooms fell below 1 °C with their heaters ordered. The bath froze and was drained, and an
// airing began.
const old_files = embed "before-failing-heater/"
const old_house = "/houses/066489067d641009cc2470c72de48951"
const old_kitchen_key = "key_3db93817d384b1803d3dae22c1b85dcd"

test "older data opens with all that it had, and with no failing heater until a new report" {
  scenes.with_old_data(old_files, _ => {
    scenes.set_clock("2027-01-08 15:30")  // This is just after they were written.
    chief = scenes.log_in("chief")
    expect scenes.listing(chief) == "3000 frozen_pipes(bath)"
    expect chief.get("{old_house}/visits").text_at("visits.0.note") == "drained the bath"

    view = chief.get(old_house)
    expect view.text_at("airing_until") == "2027-01-08T10:25:42.467Z"
    expect view.text_at("condition") == "dry" and view.json_at("rooms.1.drained") == "true"
    for (monitor, temperature, humidity) in [
      ("outdoors", "-12.0", "71.5"),
      ("rooms.0.monitor", "0.5", "62.5"),
      ("rooms.1.monitor", "-2.0", "0.0"),
    ] {
      expect view.json_at("{monitor}.latest.temperature_c") == temperature
      expect view.json_at("{monitor}.latest.humidity_percent") == humidity
    }

    expect ordered(send_temperature(scenes.monitor_with(old_kitchen_key), 0.5)) == :pipe_heater
    scenes.restart()
    expect scenes.listing(chief)
      == "5100 frozen_pipes(bath) failing_heater(kitchen) silent(kitchen)"
  })
}
