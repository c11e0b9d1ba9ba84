// Scenes of houses that are drained for the winter. They begin at midnight on Monday 6 December.
import json
import tasks
import server/scenarios { Reply, TestClient, move_clock }
import ./scenes { Site, bath, bedroom, laundry, restart, send, toilet }

with scenarios

// Every room has just reported 12 °C.
fn in_december(setups: [Str], scene: fn(Site)) {
  scenes.with_site("2027-12-06 00:00", setups, site => {
    _ = site.report(12.0)
    scene(site)
  })
}

// The house's water, and whether each room is drained.
fn Site.plumbing(self) -> (Text, List<Bool>) {
  view = @view()
  drained =
    List.filled_by(view.int_at("rooms.size"), i => view.json_at("rooms.{i}.drained") == "true")
  (view.text_at("water"), drained)
}

test "rooms stay drained through visits, a refit and a power cut, until the water is turned on" {
  in_december([laundry, bath], site => {
    expect site.plumbing() == ("on", [false, false])
    site.visit("off")
    expect site.plumbing() == ("off", [false, false])
    site.visit(drain: [1])
    expect site.plumbing() == ("off", [false, true])
    site.visit("off", drain: [0, 0])
    site.visit(drain: [1], inspect: [0, 1])
    expect site.registrar.put(site.room(0), `{"name":"hall","has_pipes":false}`).status() == 204
    _ = scenes.add_room(site.registrar, site.house)
    restart()
    expect site.plumbing() == ("off", [true, true, false])

    site.visit("on")
    expect site.plumbing() == ("on", [false, false, false])
    site.visit("off")
    expect site.plumbing() == ("off", [false, false, false])
  })
}

test "a registrar can drain a room, as a caretaker can" {
  in_december([laundry], site => {
    Site { ..site, caretaker: site.registrar }.visit("off", drain: [0])
    expect site.plumbing() == ("off", [true])
  })
}

test "a visit shows its water, or null, and the rooms that it drained" {
  in_december([laundry], site => {
    drained = site.try_visit("off", drain: [0])
    expect drained.text_at("water") == "off"
      and drained.json_at("drained_rooms") == json.encode(site.room_ids)
    plain = site.caretaker.post("{site.house}/visits", "\{}")
    expect plain.json_at("water") == "null" and plain.json_at("drained_rooms") == "[]"
    expect site.owner.get("{site.house}/visits").json_at("visits")
      == "[{plain.body},{drained.body}]"

    expect site.caretaker.post("{site.house}/visits", `{"water":null}`).status() == 201
    expect site.plumbing() == ("off", [true])
  })
}

test "draining needs the water off, and a refused visit changes nothing" {
  in_december([laundry], site => {
    _ = site.report(-2.0)
    for water in [none, some("on")] {
      reply = site.try_visit(water, drain: [0], inspect: [0])
      expect reply.status() == 409 and reply.text_at("error") == "water_on"
    }

    visits = "{site.house}/visits"
    for body in [`{"water":"off","drained_rooms":["attic"]}`, `{"drained_rooms":["attic"]}`] {
      expect site.caretaker.post(visits, body).status() == 400
    }

    expect site.try_visit("shut", drain: [0], inspect: [0]).status() == 400
    expect site.plumbing() == ("on", [false]) and site.listing() == "3000 frozen_pipes(laundry)"
    expect site.owner.get(visits).int_at("visits.size") == 0
  })
}

test "one visit can't both turn the water on and drain a room" {
  in_december([laundry, bath], site => {
    site.visit("off", drain: [0])
    expect site.try_visit("on", drain: [1]).status() == 409
    expect site.plumbing() == ("off", [true, false])
  })
}

test "a drained room gets no heat and can't freeze, but an earlier freeze stays until it's inspected" {
  in_december([laundry, bath], site => {
    site.visit("off", drain: [0])
    expect site.report(-2.0) == [none, :pipe_heater] and site.listing() == "3000 frozen_pipes(bath)"
    site.visit(drain: [1])
    expect site.report(-2.0) == [none, none] and site.listing() == "3000 frozen_pipes(bath)"
    site.visit(inspect: [1])
    expect site.report(-10.0, outside: -10.0) == [none, none] and site.listing() == "unlisted"
  })
}

// Moves to a later time, when every room reports 8 °C.
fn Site.report_mild_at(self, time: Str) {
  scenes.set_clock(time)
  _ = @report(8.0)
}

fn Site.refuse_on_monday_and_drain_on_tuesday(self) {
  @set_budget(0)
  expect @report(2.0) == [none]
  @report_mild_at("2027-12-07 09:00")
  expect @listing() == "2000 no_frost_protection(laundry)"
  @visit("off", drain: [0])
  expect @listing() == "unlisted"
}

test "a refused heater counts again if the water is back before it has lapsed" {
  in_december([laundry], site => {
    site.refuse_on_monday_and_drain_on_tuesday()
    site.report_mild_at("2027-12-07 15:00")
    site.visit("on", inspect: [0])
    expect site.listing() == "2000 no_frost_protection(laundry)"
    site.report_mild_at("2027-12-07 23:55")
    scenes.set_clock("2027-12-08 00:00")
    expect site.listing() == "2000 no_frost_protection(laundry)"
    _ = site.report(8.0)
    expect site.listing() == "unlisted"
  })
}

test "a refused heater lapses while its room is drained" {
  in_december([laundry], site => {
    site.refuse_on_monday_and_drain_on_tuesday()
    site.report_mild_at("2027-12-08 15:00")
    site.visit("on", inspect: [0])
    expect site.listing() == "unlisted"
  })
}

test "a cold room's silence isn't urgent until its water is back" {
  in_december([laundry], site => {
    site.visit("off", drain: [0])
    _ = site.report(-3.0)
    move_clock(61m)
    _ = send(site.outdoors, 1.0, 60.0)
    expect site.view().text_at("condition") == "unknown" and site.listing() == "104 silent(laundry)"
    site.visit("on", inspect: [0])
    expect site.listing() == "2104 no_frost_protection(laundry) silent(laundry)"
  })
}

fn Site.drain_toilet_through_frost(self) {
  _ = @report(2.0)
  expect @listing() == "2000 no_frost_protection(toilet)"
  @visit("off", drain: [0])
  expect @listing() == "unlisted"
  for temperature in [-5.0, 4.0] { _ = @report(temperature) }
  @visit(inspect: [0])
}

test "a refilled room is urgent until it's inspected, despite a refit or a power cut" {
  in_december([toilet], site => {
    site.drain_toilet_through_frost()
    site.visit("on")
    expect site.listing() == "3500 no_frost_protection(toilet) unchecked_pipes(toilet)"
    _ = site.report(5.0)
    expect site.listing() == "1500 unchecked_pipes(toilet)"
    expect site.view().text_at("condition") == "dry"

    expect site.registrar.put(site.room(0), bedroom).status() == 204
    restart()
    expect site.listing() == "1500 unchecked_pipes(bedroom)"
    site.visit(inspect: [0])
    expect site.listing() == "unlisted"
  })
}

test "the visit that turns the water on can inspect the pipes" {
  in_december([toilet], site => {
    site.drain_toilet_through_frost()
    site.visit("on", inspect: [0])
    expect site.listing() == "2000 no_frost_protection(toilet)"
  })
}

test "unchecked pipes count once, until each room is inspected, drained again or removed" {
  in_december([laundry, bath, bedroom, toilet], site => {
    site.visit("off", drain: [0, 1, 2])
    for water in ["on", "on", "off"] {
      site.visit(water)
      expect site.listing() == "1500 unchecked_pipes(laundry, bath, bedroom)"
    }

    site.visit(drain: [0], inspect: [1])
    expect site.listing() == "1500 unchecked_pipes(bedroom)"
    expect site.registrar.delete(site.room(2)).status() == 204
    expect site.listing() == "unlisted"
  })
}

fn Site.try_wish(self, caller: TestClient, wanted: Str) -> Reply {
  caller.put("{@house}/water", json.object().put("wanted", wanted).finish())
}

fn Site.wish(self, wanted: Str) { expect @try_wish(@owner, wanted).status() == 204 }

test "a wish to be drained outlasts water that's turned on for a viewing" {
  in_december([laundry, bath, bedroom], site => {
    site.wish("drained")
    expect site.listing() == "60 to_drain(laundry, bath)"
    site.visit("off", drain: [0, 1])
    expect site.listing() == "unlisted"
    restart()
    site.visit("on", inspect: [0, 1])
    expect site.listing() == "60 to_drain(laundry, bath)"
    expect site.view().text_at("water_wanted") == "drained"
    site.wish("either")
    expect site.listing() == "unlisted"
  })
}

test "only the owner sets the wish, and to one of its three values" {
  in_december([laundry], site => {
    for staff in [site.caretaker, site.registrar, scenes.log_in("chief")] {
      expect site.try_wish(staff, "drained").status() == 403
    }

    expect site.try_wish(scenes.sign_up("bo").client, "drained").status() == 404
    for body in [`{"wanted":"off"}`, `{"wanted":null}`, `{}`] {
      expect site.owner.put("{site.house}/water", body).status() == 400
    }

    expect site.view().text_at("water_wanted") == "either"
  })
}

// The first room reports damp air. Returns whether its dehumidifier was ordered.
fn Site.is_dried_at(self, time: Str) -> Bool {
  scenes.set_clock(time)
  send(@indoors(), 12.0, 85.0).json_at("dehumidifier") == "true"
}

test "no electricity is kept for a drained room's heater, unless the owner wants the water on" {
  hall = `{"name":"hall","dehumidifier_watts":300,"pipe_heater_watts":60}`
  in_december([hall, laundry, bath], site => {
    site.set_budget(3000)
    site.visit("off")
    expect not site.is_dried_at("2027-12-06 00:00")
    scenes.set_clock("2027-12-06 00:02")
    site.visit(drain: [1, 2])
    expect site.is_dried_at("2027-12-06 00:05")
    scenes.set_clock("2027-12-06 00:07")
    site.wish("on")
    expect not site.is_dried_at("2027-12-06 00:10")
    expect site.view().text_at("rooms.0.refused_by_budget") == "dehumidifier"
    expect site.listing() == "60 to_turn_on(laundry, bath)"
  })
}

test "a room is never left drained by a visit that races the water coming on" {
  in_december([laundry, bath], site => {
    site.visit("off", drain: [0])
    (draining, refilling, report, wish) = simulate(
      only: [],
      () => tasks.all(
        () => site.try_visit(drain: [1]),
        () => site.try_visit("on"),
        () => send(site.indoors(1), 2.0, 60.0),
        () => site.try_wish(site.owner, "on"),
      ),
    )

    expect (refilling.status(), report.status(), wish.status()) == (201, 200, 204)
    expect site.plumbing() == ("on", [false, false]) and site.view().text_at("water_wanted") == "on"
    if draining.status() == 201 {
      expect site.listing() == "1500 unchecked_pipes(laundry, bath)"
    } else {
      expect draining.status() == 409 and site.listing() == "1500 unchecked_pipes(laundry)"
    }

    expect site.report(4.0) == [none, :pipe_heater]  // The bath's 2 °C was kept.
  })
}
