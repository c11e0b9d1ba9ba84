// Scenes of pipes that could freeze because something has broken. Each has one house, whose kitchen
// has pipes and all three appliances.
import server/scenarios { move_clock, set_disk_fault, wait }
import ./scenes {
  Site, health_a_second_later, in_january, kitchen, ordered, send, send_temperature, with_site,
}

with scenarios

test "a room that falls to 1 °C with its heater ordered is urgent until it's inspected" {
  in_january(site => {
    _ = send(site.outdoors, -12.0, 60.0)
    expect site.is_heated_at(3.0) and site.is_heated_at(1.1) and site.listing() == "unlisted"
    expect site.is_heated_at(1.0)
    expect site.listing() == "2000 failing_heater(台所)"
    expect site.view().text_at("condition") == "dry"

    _ = site.is_heated_at(8.0)
    scenes.restart()
    site.visit(clean: [0])
    expect site.listing() == "2000 failing_heater(台所)"
    site.visit(inspect: [0])
    expect site.listing() == "unlisted"
  })
}

test "a room that stays at 1 °C is listed from its second report, and again after an inspection" {
  in_january(site => {
    expect site.is_heated_at(1.0) and site.listing() == "unlisted"
    move_clock(each(5m, 50m))
    for _ in 0..2 {
      expect site.is_heated_at(1.0)
      expect site.listing() == "2000 failing_heater(台所)"
      site.visit(inspect: [0])
      expect site.listing() == "unlisted"
    }
  })
}

test "a freeze and a failing heater add up, and both stay when the room is drained" {
  in_january(site => {
    expect not site.is_heated_at(6.0) and site.is_heated_at(0.5) and site.listing() == "unlisted"
    expect site.is_heated_at(0.0)
    expect site.listing() == "5000 frozen_pipes(台所) failing_heater(台所)"
    site.visit("off", drain: [0])
    expect site.listing() == "5000 frozen_pipes(台所) failing_heater(台所)"
  })
}

test "a heater that the budget refused isn't failing" {
  in_january(site => {
    site.set_budget(0)
    for _ in 0..3 { expect not site.is_heated_at(0.5) }
    expect site.listing() == "2000 no_frost_protection(台所)"
  })
}

test "a failing heater is shown after a refused one" {
  in_january(site => {
    site.set_budget(6)
    expect site.is_heated_at(2.0)
    move_clock(5m)
    expect not site.is_heated_at(1.0)
    expect site.listing() == "4000 no_frost_protection(台所) failing_heater(台所)"
  })
}

test "a heater isn't failing if its room was drained after the order" {
  in_january(site => {
    expect site.is_heated_at(3.0)
    site.visit("off", drain: [0])
    expect not site.is_heated_at(-2.0) and site.listing() == "unlisted"
  })
}

test "a room whose humidity sensor is broken gets its heat, and its freeze is noticed" {
  body = each(
    `{"temperature_c":-2,"humidity_percent":null}`,
    `{"temperature_c":-2}`,
    `{"temperature_c":-2,"humidity_percent":-0.1}`,
    `{"temperature_c":-2,"humidity_percent":110.1}`,
  )

  in_january(site => {
    expect not site.is_heated_at(6.0)
    expect ordered(site.indoors().post("/readings", body)) == :pipe_heater
    expect site.listing() == "3100 frozen_pipes(台所) silent(台所)"

    view = site.view()
    expect view.text_at("condition") == "unknown" and view.text_at("rooms.0.condition") == "unknown"
    fields = [
      "silent", "latest.temperature_c", "latest.humidity_percent", "latest.moisture_g_per_m3",
    ]
    expect fields.map(field => view.json_at("rooms.0.monitor.{field}"))
      == ["false", "-2.0", "null", "null"]

    expect not site.is_heated_at(6.0)
    expect site.view().text_at("condition") == "dry" and site.listing() == "3000 frozen_pipes(台所)"
  })
}

test "a damp room isn't dried or aired while it reports no humidity, and is still damp afterward" {
  with_site("2027-06-07 09:00", [kitchen], site => {
    _ = send(site.outdoors, 15.0, 60.0)
    expect ordered(send(site.indoors(), 20.0, 85.0)) == :fan
    for airing in [`{"minutes":30}`, `{"minutes":0}`] {
      expect site.owner.put("{site.house}/airing", airing).status() == 204
      expect ordered(send_temperature(site.indoors(), 20.0)) is none
      expect site.view().text_at("condition") == "unknown" and site.listing() == "100 silent(台所)"
    }

    expect ordered(send(site.indoors(), 20.0, 67.0)) == :fan
    expect site.view().text_at("condition") == "damp" and site.listing() == "unlisted"
  })
}

test "no fan runs while the outdoor monitor reports no humidity" {
  with_site("2027-06-07 09:00", [kitchen], site => {
    expect site.owner.put("{site.house}/airing", each(`{"minutes":0}`, `{"minutes":30}`)).status()
      == 204
    _ = send(site.outdoors, 15.0, 60.0)
    expect ordered(send_temperature(site.outdoors, 15.0)) is none
    move_clock(1m)
    expect ordered(send(site.indoors(), 20.0, 85.0)) == :dehumidifier
    expect site.listing() == "100 silent()"

    view = site.view()
    expect view.text_at("condition") == "unknown" and view.text_at("rooms.0.condition") == "damp"
  })
}

test "a hard frost outside starts a heater, even if it's reported with no humidity" {
  in_january(site => {
    expect ordered(send_temperature(site.outdoors, -10.0)) is none
    expect site.is_heated_at(6.0) and site.listing() == "100 silent()"
  })
}

// A session doesn't last for months, so this logs in again.
fn listing_at(time: Str) -> Text {
  scenes.set_clock(time)
  scenes.listing(scenes.log_in("registrar"))
}

test "pipes or a heater that go silent on a mild November day are urgent from the next" {
  with_site("2027-11-12 12:00", [kitchen], site => {
    site.refit(
      each(
        `{"name":"台所","pipe_heater_watts":60}`,
        `{"name":"台所","pipe_heater_watts":null}`,
        `{"name":"台所","pipe_heater_watts":60,"has_pipes":false}`,
      )
    )

    _ = site.report(8.0, outside: 4.0)
    expect listing_at("2027-11-13 11:59") == "292 silent(台所)"
    expect listing_at("2027-11-13 12:01") == "2296 no_frost_protection(台所) silent(台所)"
    for time in ["2027-12-30 12:00", "2028-06-01 12:00"] {
      expect listing_at(time) == "2872 no_frost_protection(台所) silent(台所)"
    }

    _ = site.report(8.0, outside: 8.0)
    expect listing_at("2028-06-01 12:01") == "unlisted"
  })
}

test "a winter's silence isn't urgent in a drained room, or one with neither pipes nor a heater" {
  with_site("2027-11-12 12:00", [kitchen], site => {
    if each(true, false) {
      site.visit("off", drain: [0])
    } else {
      site.refit(`{"name":"台所","pipe_heater_watts":null,"has_pipes":false}`)
    }

    _ = site.report(8.0, outside: 4.0)
    for time in ["2027-12-30 12:00", "2028-06-01 12:00"] {
      expect listing_at(time) == "872 silent(台所)"
    }

    _ = site.report(8.0, outside: 8.0)
    expect listing_at("2028-06-01 12:01") == "unlisted"
  })
}

test "a house that has been silent all September is urgent from 1 October in Japan" {
  with_site("2027-09-01 12:00", [kitchen], site => {
    _ = site.report(20.0, outside: 20.0)
    expect listing_at("2027-09-30 23:59") == "872 silent(台所)"
    expect listing_at("2027-10-01 00:00") == "2872 no_frost_protection(台所) silent(台所)"
    _ = site.report(8.0, outside: 8.0)
    expect listing_at("2027-10-01 00:01") == "unlisted"
  })
}

// The kitchen's name, whether it has pipes, and its three wattages.
fn Site.setup(self) -> Text {
  view = @view()
  ["name", "has_pipes", "fan_watts", "dehumidifier_watts", "pipe_heater_watts"]
    .map(field => view.json_at("rooms.0.setup.{field}"))
    .join(" ")
}

test "a renamed room keeps its heater, and only a null takes that out" {
  in_january(site => {
    _ = site.report(6.0, outside: -10.0)
    site.refit(`{"name":"new"}`)
    expect site.setup() == `"new" true 30 300 60`
    expect site.is_heated_at(6.0)

    for body in [`{"has_pipes":false}`, `{"fan_watts":40}`, `{}`] { site.refit(body) }
    expect site.registrar.put(site.room(), `{"name":null,"fan_watts":50}`).status() == 400
    expect site.setup() == `"new" false 40 300 60`
    site.refit(`{"pipe_heater_watts":null}`)
    expect site.setup() == `"new" false 40 300 null`
  })
}

test "renaming a room doesn't clear its refused heater" {
  in_january(site => {
    site.set_budget(0)
    expect not site.is_heated_at(2.0) and not site.is_heated_at(8.0)
    site.refit(`{"name":"new"}`)
    expect site.listing() == "2000 no_frost_protection(new)"
  })
}

test "/healthz fails while a full or failing disk is stopping the heaters" {
  in_january(site => {
    expect send(site.indoors(), 70.1, 60.0).status() == 400
    expect send(scenes.monitor_with("key_unknown"), -2.0, 60.0).status() == 401
    expect health_a_second_later() == 200

    (fault, status) = each((scenarios.DiskFault.full, 507), (scenarios.DiskFault.error, 503))
    set_disk_fault(fault)
    for _ in 0..=6 {
      reply = send(site.indoors(), -2.0, 60.0)
      expect reply.status() == status and not reply.contains("pipe_heater")
      expect health_a_second_later() == 503
      wait(5m)
      expect health_a_second_later() == 503
    }

    set_disk_fault(:ok)
    expect ordered(send(site.indoors(), -2.0, 60.0)) == :pipe_heater
    expect health_a_second_later() == 200
  })
}

test "a restart mends /healthz, and the freeze that wasn't saved stays unknown" {
  in_january(site => {
    set_disk_fault(:full)
    expect send(site.indoors(), -2.0, 60.0).status() == 507
    expect health_a_second_later() == 503

    set_disk_fault(:ok)
    scenes.restart()
    expect health_a_second_later() == 200
    view = site.view()
    expect view.status() == 200 and not view.contains("frozen_pipes")
  })
}
