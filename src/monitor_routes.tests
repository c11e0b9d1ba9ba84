import tasks
import server/scenarios { anonymous, set_disk_fault, wait }
import ./scenes { add_monitor, add_room, health_a_second_later, send, set_up_site, with_server }

with scenarios

test "each monitor reports for its own place, to a tenth" {
  with_server(() => {
    (site, other) = (set_up_site(), set_up_site("bo"))
    expect send(site.indoors(), 20.04, 49.96).status() == 200
    expect send(site.outdoors, -3.5, 80.0).status() == 200

    view = site.view()
    expect view.json_at("rooms.0.monitor.latest.temperature_c") == "20.0"
    expect view.json_at("rooms.0.monitor.latest.humidity_percent") == "50.0"
    expect view.json_at("rooms.0.monitor.latest.moisture_g_per_m3") == "8.6"
    expect view.json_at("outdoors.latest.temperature_c") == "-3.5"
    expect not other.view().contains("temperature_c")
  })
}

test "a reading is rounded before it's compared with a threshold" {
  scenes.in_january(site => {
    heated = [3.06, 3.04, 4.94, 4.96].map(temperature => site.is_heated_at(temperature))
    expect heated == [false, true, true, false]
    expect site.report(8.0, humidity: 69.94) == [none]
    expect site.report(8.0, humidity: 69.96) == [:dehumidifier]
  })
}

test "a wet sensor's room still gets its heater" {
  with_server(() => {
    site = set_up_site()
    for humidity in [100.04, 110.0] {
      orders = send(site.indoors(), 2.0, humidity)
      expect orders.status() == 200 and orders.json_at("pipe_heater") == "true"
      expect site.view().json_at("rooms.0.monitor.latest.humidity_percent") == "100.0"
    }
  })
}

test "indoors and out, a humidity from 100 to 110 is taken as 100" {
  is_indoors = each(true, false)
  with_server(() => {
    site = set_up_site()
    monitor = if is_indoors { site.indoors() } else { site.outdoors }
    shown = "{if is_indoors { "rooms.0.monitor" } else { "outdoors" }}.latest.humidity_percent"
    for hundredths in 10_000..=11_000 by 8 {
      _ = send(monitor, 2.0, 99.9)
      expect site.view().json_at(shown) == "99.9"
      expect send(monitor, 2.0, F64(hundredths) / 100.0).status() == 200
      expect site.view().json_at(shown) == "100.0"
    }
  })
}

// The JSON of a report. A value that's empty is left out.
fn report_body(temperature: Str, humidity: Str) -> Text {
  fields = [("temperature_c", temperature), ("humidity_percent", humidity)]
    .filter(((_, value)) => value != "")
    .map(((name, value)) => "\"{name}\":{value}")
  "\{{fields.join(",")}}"
}

const faulty_humidities: List<Text> = [
  "", "null", "-0.1", "-0.000001", "110.000001", "110.04", "110.1", "255", "-999", "1e300", "1e999",
  "-1e999", "99999999999999999999",
]

test "indoors and out, a good temperature is kept beside any faulty humidity" {
  with_server(() => {
    site = set_up_site()
    (monitor, shown) =
      each((site.indoors(), "rooms.0.monitor.latest"), (site.outdoors, "outdoors.latest"))
    for humidity in faulty_humidities {
      expect send(monitor, 20.0, 0.0).status() == 200
      expect site.view().json_at("{shown}.humidity_percent") == "0.0"
      for temperature in ["-50.0", "2.5", "70.0"] {
        expect monitor.post("/readings", report_body(temperature, humidity)).status() == 200
        view = site.view()
        expect view.json_at("{shown}.temperature_c") == temperature
        expect view.json_at("{shown}.humidity_percent") == "null"
        expect view.json_at("{shown}.moisture_g_per_m3") == "null"
      }
    }
  })
}

test "a report with a bad temperature, or a humidity that isn't a number, records nothing" {
  with_server(() => {
    site = set_up_site()
    monitor = each(site.indoors(), site.outdoors)
    for temperature in ["", "null", "-50.1", "70.1", `"2"`] {
      for humidity in ["60", "", "null", "110.1"] {
        expect monitor.post("/readings", report_body(temperature, humidity)).status() == 400
      }
    }

    for humidity in [`"60"`, `""`, `"NaN"`, "true", "[60]", `{}`] {
      reply = monitor.post("/readings", report_body("2", humidity))
      expect reply.status() == 400 and reply.text_at("field") == "humidity_percent"
    }

    for body in [`{"temperature_c":2,"humidity":60}`, report_body("2", "NaN")] {
      expect monitor.post("/readings", body).status() == 400
    }

    expect not site.view().contains("temperature_c")
  })
}

test "people can't report, and monitors can't do anything else" {
  with_server(() => {
    site = set_up_site()
    expect send(anonymous(), 20.0, 50.0).status() == 401
    for person in [site.owner, site.registrar] { expect send(person, 20.0, 50.0).status() == 401 }
    expect site.indoors().get(site.house).status() == 401
  })
}

test "a key ends when it's replaced, or its room is removed" {
  with_server(() => {
    site = set_up_site()
    replacement = add_monitor(site.registrar, site.room())
    expect send(site.indoors(), 20.0, 50.0).status() == 401
    expect send(replacement, 20.0, 50.0).status() == 200

    _ = site.registrar.delete(site.room())
    expect send(replacement, 20.0, 50.0).status() == 401
    expect site.registrar.post("{site.room()}/key", "\{}").status() == 404
    expect send(site.outdoors, 20.0, 50.0).status() == 200
  })
}

test "an old session needs the password to issue a key" {
  with_server(() => {
    site = set_up_site()
    wait(11m)
    expect site.registrar.post("{site.room()}/key", "\{}").status() == 403
    expect site.registrar.post("{site.room()}/key", `{"password":"registrar password"}`).status()
      == 201
  })
}

test "a damp room is aired while the outdoor reading is fresh, and then dehumidified" {
  with_server(() => {
    site = set_up_site()
    _ = send(site.outdoors, 15.0, 60.0)
    expect send(site.indoors(), 20.0, 85.0).body
      == `{"fan":true,"dehumidifier":false,"pipe_heater":false,"run_for_seconds":360,"report_in_seconds":300}`

    wait(16m)
    orders = send(site.indoors(), 20.0, 85.0)
    expect orders.json_at("fan") == "false" and orders.json_at("dehumidifier") == "true"
  })
}

test "a repeated idempotency key doesn't bring back old orders" {
  with_server(() => {
    site = set_up_site()
    indoors = site.indoors().with_header("idempotency-key", "k")
    _ = send(site.outdoors, 15.0, 60.0)
    expect send(indoors, 20.0, 85.0).json_at("fan") == "true"
    _ = send(site.outdoors, 28.0, 90.0)
    expect send(indoors, 20.0, 85.0).json_at("fan") == "false"
  })
}

// Each room has a heater whose orders cost 6 Wh.
fn three_room_site(budget: Int = 10_000) -> scenes.Site {
  set_up_site(budget: budget, setups: [scenes.kitchen; 3])
}

test "rooms that report at once can't spend the same electricity" {
  with_server(() => {
    site = three_room_site(budget: 15)
    replies = simulate(only: [], () => tasks.map_index(3, i => send(site.indoors(i), 0.0, 50.0)))
    expect replies.count(reply => reply.json_at("pipe_heater") == "true") == 2
    expect site.view().int_at("used_today_wh") == 12
  })
}

test "whatever fails, an order that was sent is on the meter" {
  with_server(() => {
    site = three_room_site(budget: 15)
    replies = simulate(() => tasks.map_index(3, i => send(site.indoors(i), 0.0, 50.0)))
    sent =
      replies.count(reply => reply.end is :status(200) and reply.json_at("pipe_heater") == "true")
    expect 6 * sent <= site.view().int_at("used_today_wh") <= 15
  })
}

test "an owner sees what the budget refused, and raising it takes effect at the next report" {
  with_server(() => {
    site = set_up_site(budget: 0)
    expect send(site.indoors(), 0.0, 50.0).json_at("pipe_heater") == "false"
    expect site.view().text_at("rooms.0.refused_by_budget") == "pipe_heater"
    expect site.view().text_at("concerns.1.kind") == "no_frost_protection"
    expect site.view().text_at("concerns.1.rooms.0.name") == "台所"

    _ = site.owner.put("{site.house}/budget", `{"daily_budget_wh":6}`)
    expect send(site.indoors(), 0.0, 50.0).json_at("pipe_heater") == "true"
    expect site.view().text_at("rooms.0.ordered") == "pipe_heater"

    expect site.owner.put("{site.house}/budget", `{"daily_budget_wh":5}`).status() == 204
    expect send(site.indoors(), 0.0, 50.0).json_at("pipe_heater") == "false"
  })
}

test "a house stops being shown as dry when a monitor goes silent" {
  with_server(() => {
    site = set_up_site()
    for monitor in [site.indoors(), site.outdoors] { _ = send(monitor, 20.0, 50.0) }
    expect site.view().text_at("condition") == "dry"

    scenarios.move_clock(61m)
    _ = send(site.outdoors, 20.0, 50.0)
    view = site.view()
    expect view.text_at("condition") == "unknown" and view.text_at("rooms.0.condition") == "unknown"
    expect view.json_at("rooms.0.monitor.silent") == "true"
      and view.json_at("outdoors.silent") == "false"
    expect site.owner.get("/houses").text_at("houses.0.condition") == "unknown"

    _ = send(site.indoors(), 20.0, 50.0)
    expect site.view().text_at("condition") == "dry"
  })
}

test "a silent room still shows its last order, days after that has lapsed" {
  scenes.in_january(site => {
    expect site.is_heated_at(2.0)
    scenarios.move_clock(72h + 5m)
    view = site.view()
    expect view.text_at("condition") == "unknown"
    expect site.listing() == "2488 no_frost_protection(台所) silent(台所)"
    expect view.text_at("rooms.0.ordered") == "pipe_heater" and view.int_at("used_today_wh") == 0
  })
}

test "an owner sees today's electricity rounded up, and whether the frost watch is on" {
  with_server(() => {
    scenes.set_clock("2027-06-07 18:00")
    site = set_up_site()
    _ = site.registrar.put(site.room(), `{"name":"台所","pipe_heater_watts":11}`)
    _ = send(site.indoors(), 2.0, 50.0)  // This orders 1.1 Wh.
    expect site.view().int_at("used_today_wh") == 2

    scenarios.move_clock(72h)
    expect site.view().int_at("used_today_wh") == 0 and site.view().json_at("frost_watch") == "true"
    scenarios.move_clock(24h)
    expect site.view().json_at("frost_watch") == "false"
  })
}

// Returns a house that has reported 15 °C everywhere for the ten days up to `time`.
fn site_mild_until(time: Str) -> scenes.Site {
  scenes.set_clock(time)
  scenarios.move_clock(-240h)
  site = set_up_site()
  for _ in 0..20 {
    scenarios.move_clock(12h)
    for monitor in [site.outdoors, site.indoors()] {
      expect send(monitor, 15.0, 60.0).status() == 200
    }
  }

  site
}

fn is_watched_at(site: scenes.Site, time: Str) -> Bool {
  scenes.set_clock(time)
  site.view().json_at("frost_watch") == "true"
}

test "a mild house's frost watch starts on 1 October in Japan" {
  with_server(() => {
    site = site_mild_until("2027-09-30 23:55")
    expect not is_watched_at(site, "2027-09-30 23:59")
    expect is_watched_at(site, "2027-10-01 00:00")
  })
}

test "a mild house's frost watch ends with April in Japan" {
  with_server(() => {
    site = site_mild_until("2027-04-30 23:55")
    expect is_watched_at(site, "2027-04-30 23:59")
    expect not is_watched_at(site, "2027-05-01 00:00")
  })
}

test "a chilly 30 April keeps the frost watch on for three days of May" {
  with_server(() => {
    site = site_mild_until("2027-04-30 23:55")
    _ = send(site.outdoors, 9.0, 60.0)
    for day in 1..=3 {
      expect is_watched_at(site, "2027-05-0{day} 23:59")
      _ = send(site.outdoors, 15.0, 60.0)
    }

    expect not is_watched_at(site, "2027-05-04 00:00")
  })
}

test "a spent budget stays spent when the clock jumps to another date and back" {
  jump = each(-48h, 24h)
  with_server(() => {
    site = set_up_site(budget: 6)
    expect send(site.indoors(), 2.0, 50.0).json_at("pipe_heater") == "true"

    scenarios.move_clock(jump)
    expect send(site.indoors(), 2.0, 50.0).json_at("pipe_heater") == "true"
    scenes.restart()
    scenarios.move_clock(10m - jump)

    expect site.view().int_at("used_today_wh") == 6
    expect send(site.indoors(), 2.0, 50.0).json_at("pipe_heater") == "false"
  })
}

type Drive = sound | full | failing
type Minutes = Int where 0 <= it <= 11
type Incident = room(Drive) | outdoors(Drive) | bad_body | bad_key | new_budget | quiet(Minutes)

// Returns whether the report was saved.
fn report_on(drive: Drive, monitor: scenarios.TestClient) -> Bool {
  set_disk_fault(match drive {
    :sound => :ok
    :full => :full
    :failing => :error
  })

  is_saved = send(monitor, -2.0, 60.0).status() == 200
  set_disk_fault(:ok)
  is_saved
}

test "/healthz fails just when the last good report wasn't saved, and came in the last ten minutes" (
  incidents: [Incident; 8],
) {
  with_server(() => {
    site = set_up_site()
    var minutes_unwell = 0
    for incident in incidents {
      match incident {
        :room(drive) => minutes_unwell = if report_on(drive, site.indoors()) { 0 } else { 10 }
        :outdoors(drive) => minutes_unwell = if report_on(drive, site.outdoors) { 0 } else { 10 }
        :bad_body => expect send(site.indoors(), 99.0, 60.0).status() == 400
        :bad_key => expect send(site.owner, 2.0, 60.0).status() == 401
        :new_budget =>
          expect site.owner.put("{site.house}/budget", `{"daily_budget_wh":9}`).status() == 204
        :quiet(minutes) => {
          wait(1m * minutes)
          minutes_unwell -= minutes
        }
      }

      expect health_a_second_later() == if minutes_unwell > 0 { 503 } else { 200 }
    }
  })
}

test "/healthz recovers ten minutes after a report that wasn't saved, whatever the clock is set to" {
  with_server(() => {
    expect not report_on(:full, set_up_site().indoors())
    scenarios.move_clock(each(-24h, 0h, 24h))
    wait(10m - 2s)
    expect health_a_second_later() == 503
    wait(1s)
    expect health_a_second_later() == 200
  })
}

test "a report whose key ends while it's being handled doesn't fail /healthz" {
  with_server(() => {
    site = set_up_site()
    (report, removal) = simulate(
      only: [],
      () => tasks.all(
        () => send(site.indoors(), 2.0, 60.0),
        () => site.registrar.delete(site.room()),
      ),
    )

    expect report.status() is 200 | 401 and removal.status() == 204
    expect health_a_second_later() == 200
  })
}

test "reports that arrive together fail /healthz on a full disk, and mend it once there's room" {
  with_server(() => {
    site = three_room_site()
    for is_full in [true, false] {
      set_disk_fault(if is_full { :full } else { :ok })
      replies = tasks.map_index(3, i => send(site.indoors(i), 2.0, 60.0))
      expect replies.all(reply => reply.status() == if is_full { 507 } else { 200 })
      expect health_a_second_later() == if is_full { 503 } else { 200 }
    }
  })
}
