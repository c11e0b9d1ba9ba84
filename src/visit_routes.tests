import tasks
import server/scenarios { TestClient, move_clock }
import ./samples
import ./scenes { Site, appoint_caretaker, in_january, kitchen, send, set_up_site, with_server }

with scenarios

fn addresses(caretaker: TestClient, query: Str = "") -> List<Text> {
  list = caretaker.get("/visit-list{query}")
  List.filled_by(list.int_at("houses.size"), i => list.text_at("houses.{i}.address"))
}

test "the list ranks houses by urgency, and leaves out those that are well" {
  with_server(() => {
    (well, quiet, frozen) = (set_up_site("ann"), set_up_site("bo"), set_up_site("cy"))
    caretaker = well.caretaker
    for site in [well, quiet, frozen] { _ = site.report(15.0, outside: 15.0) }
    expect addresses(caretaker) == []

    move_clock(2h)
    _ = well.report(15.0, outside: 15.0)
    _ = frozen.report(-2.0, outside: -2.0)
    expect addresses(caretaker) == ["cy's house", "bo's house"]
    expect addresses(caretaker, "?limit=1") == ["cy's house"]
    expect addresses(caretaker, "?skip=1") == ["bo's house"]
    expect addresses(caretaker, "?skip=9") == []

    list = caretaker.get("/visit-list?skip=1")
    expect list.int_at("total") == 2 and list.text_at("houses.0.condition") == "unknown"
    expect list.text_at("houses.0.concerns.0.kind") == "silent"
    expect well.owner.get("/visit-list").status() == 403
  })
}

test "the longer a house is silent, the higher it is" {
  with_server(() => {
    (ann, bo) = (set_up_site("ann"), set_up_site("bo"))
    _ = bo.report(15.0, outside: 15.0)
    move_clock(5h)
    _ = ann.report(15.0, outside: 15.0)
    move_clock(2h)
    expect addresses(ann.registrar) == ["bo's house", "ann's house"]
  })
}

test "an entry is dry only while every monitor is reporting" {
  with_server(() => {
    site = set_up_site()
    _ = site.report(-2.0, outside: -2.0)  // The freeze keeps it on the list.
    _ = site.report(15.0, outside: 15.0)
    expect site.registrar.get("/visit-list").text_at("houses.0.condition") == "dry"

    for still_reporting in [site.indoors(), site.outdoors] {
      move_clock(61m)
      _ = send(still_reporting, 15.0, 50.0)
      list = site.registrar.get("/visit-list")
      expect list.text_at("houses.0.condition") == "unknown"
      expect list.text_at("houses.0.concerns.1.kind") == "silent"
      expect list.int_at("houses.0.priority") == 3104
    }

    _ = send(site.indoors(), 15.0, 75.0)
    expect site.registrar.get("/visit-list").text_at("houses.0.condition") == "damp"
  })
}

test "houses that tie are listed in the order that they were registered" {
  with_server(() => {
    registrar = scenes.log_in("registrar")
    for name in ["cy", "ann", "bo"] { _ = scenes.add_house(registrar, scenes.sign_up(name)) }
    expect addresses(registrar) == ["cy's house", "ann's house", "bo's house"]
  })
}

fn inspection(site: Site) -> Text {
  json.object()
    .put("note", "pipes are sound")
    .put("inspected_rooms", [site.view().text_at("rooms.0.id")])
    .finish()
}

test "a freeze stays on the list until its room is inspected, and the owner sees the visits" {
  with_server(() => {
    site = set_up_site()
    ken = appoint_caretaker(site.registrar, "ken")
    _ = site.report(-2.0, outside: -2.0)
    _ = site.report(15.0, outside: 15.0)
    visits = "{site.house}/visits"
    expect site.owner.post(visits, inspection(site)).status() == 403
    expect ken.client.post(visits, `{"inspected_rooms":["attic"]}`).status() == 400
    expect ken.client.post(visits, `{"note":"snowed in"}`).status() == 201
    expect addresses(ken.client) == ["ann's house"]

    expect ken.client.post(visits, inspection(site)).status() == 201
    expect addresses(ken.client) == []

    history = site.owner.get(visits)
    expect history.int_at("visits.size") == 2 and history.text_at("visits.0.caretaker_id") == ken.id
    expect history.text_at("visits.0.note") == "pipes are sound"
    expect scenes.sign_up("bo").client.get(visits).status() == 404
  })
}

test "a visit doesn't take a silent house off the list" {
  with_server(() => {
    site = set_up_site()
    expect site.registrar.post("{site.house}/visits", inspection(site)).status() == 201
    expect addresses(site.registrar) == ["ann's house"]
  })
}

test "a visit, a report and a new budget that arrive together are all kept" {
  with_server(() => {
    site = set_up_site()
    _ = site.report(-2.0, outside: -2.0)
    body = inspection(site)
    _ = simulate(
      only: [],
      () => tasks.all(
        () => site.registrar.post("{site.house}/visits", body),
        () => send(site.indoors(), 15.0, 50.0),
        () => site.owner.put("{site.house}/budget", `{"daily_budget_wh":77}`),
      ),
    )

    view = site.view()
    expect view.int_at("concerns.size") == 0 and view.int_at("daily_budget_wh") == 77
    expect view.json_at("rooms.0.monitor.latest.temperature_c") == "15.0"
  })
}

test "a cleaning clears the mold score but not a freeze or a leak, and nor does a power cut" {
  with_server(() => {
    site = set_up_site()
    _ = site.report(-2.0, outside: -2.0)
    for _ in 0..=12 {
      move_clock(1h)
      _ = send(site.outdoors, 15.0, 60.0)
      _ = send(site.indoors(), 25.0, 95.0)
    }

    expect site.view().int_at("rooms.0.mold_risk") == 6
    visits = "{site.house}/visits"
    expect site.registrar.post(visits, `{"cleaned_rooms":["attic"]}`).status() == 400
    cleaning = json.object().put("cleaned_rooms", [site.view().text_at("rooms.0.id")]).finish()
    expect site.registrar.post(visits, cleaning).status() == 201

    scenes.restart()
    expect site.view().int_at("rooms.0.mold_risk") == 0
    list = site.registrar.get("/visit-list")
    expect list.text_at("houses.0.concerns.0.kind") == "frozen_pipes"
    expect list.text_at("houses.0.concerns.1.kind") == "suspected_leak"
  })
}

test "a house's history has only its own visits" {
  with_server(() => {
    (registrar, ann) = (scenes.log_in("registrar"), scenes.sign_up("ann"))
    houses = List.filled_by(2, _ => scenes.add_house(registrar, ann))
    for house in houses {
      _ = registrar.post("{house}/visits", json.object().put("note", house).finish())
    }

    for house in houses {
      history = ann.client.get("{house}/visits")
      expect history.int_at("visits.size") == 1 and history.text_at("visits.0.note") == house
    }
  })
}

test "a house's visits come a page at a time, newest first" {
  in_january(site => {
    visits = "{site.house}/visits"
    for note in ["a", "b", "c"] {
      expect site.caretaker.post(visits, json.object().put("note", note).finish()).status() == 201
    }

    page = site.owner.get("{visits}?limit=2")
    expect page.int_at("visits.size") == 2
    expect page.text_at("visits.0.note") == "c" and page.text_at("visits.1.note") == "b"
    rest = site.owner.get("{visits}?limit=2&from={page.text_at("next")}")
    expect rest.int_at("visits.size") == 1
    expect rest.text_at("visits.0.note") == "a" and rest.json_at("next") == "null"
  })
}

test "every list takes a limit from 1 to 200" {
  in_january(site => {
    lists: List<Text> = ["/houses", "{site.house}/visits", "/visit-list"]
    for list in lists {
      statuses = [0, 1, 200, 201].map(limit => site.caretaker.get("{list}?limit={limit}").status())
      expect statuses == [400, 200, 200, 400]
    }
  })
}

test "a visit that's sent again counts twice, unless it has an idempotency key" {
  has_key = each(true, false)
  in_january(site => {
    keyed = Site { ..site, caretaker: site.caretaker.with_header("Idempotency-Key", "k") }
    sender = if has_key { keyed } else { site }
    first = sender.try_visit("off", drain: [0], inspect: [0])
    site.visit("on")
    expect site.is_heated_at(-1.0)
    warnings = "4500 frozen_pipes(台所) unchecked_pipes(台所)"
    expect site.listing() == warnings

    again = sender.try_visit("off", drain: [0], inspect: [0])
    expect again.status() == 201 and (again.text_at("id") == first.text_at("id")) == has_key
    expect site.owner.get("{site.house}/visits").int_at("visits.size")
      == if has_key { 2 } else { 3 }
    expect site.listing() == if has_key { warnings } else { "unlisted" }
  })
}

// Both monitors report 15 °C and 75%, after each of this many half hours.
fn stay_damp(site: Site, half_hours: Int) {
  for _ in 0..half_hours {
    move_clock(30m)
    _ = site.report(15.0, humidity: 75.0, outside: 15.0, outside_humidity: 75.0)
  }
}

test "one dry reading starts the two days of still_damp again" {
  scenes.with_site("2027-06-07 09:00", [kitchen], site => {
    stay_damp(site, half_hours: 94)
    move_clock(30m)  // It's now 47 hours since the first report.
    _ = site.report(15.0, humidity: 64.0, outside: 15.0, outside_humidity: 75.0)
    stay_damp(site, half_hours: 1)  // The count starts again here.

    stay_damp(site, half_hours: 95)
    expect site.listing() == "unlisted"
    stay_damp(site, half_hours: 2)
    expect site.listing() == "150 still_damp(台所)"
  })
}

// The priority of the only house, or 0 if it isn't listed.
fn listed_priority(site: Site) -> Int {
  list = site.registrar.get("/visit-list")
  if list.int_at("total") == 0 { 0 } else { list.int_at("houses.0.priority") }
}

// Both monitors report every five minutes from `first` through `last`, with 1 °C outside. Returns
// how often the heater was ordered.
fn report_between(site: Site, temperature: F64, first: Str, last: Str) -> Int {
  var time = samples.japan_time(first), heated = 0
  while time <= samples.japan_time(last) {
    move_clock(time - scenes.server_time())
    if site.report(temperature) == [:pipe_heater] { heated += 1 }
    time += 5m
  }

  heated
}

// Returns a house at 09:00 on a Tuesday, whose heater was refused from 19:55 until midnight.
fn site_refused_on_monday() -> Site {
  site = set_up_site(budget: 1200)
  expect report_between(site, 2.0, "2027-03-08 00:00", "2027-03-08 19:50") == 239
  expect report_between(site, 2.0, "2027-03-08 19:55", "2027-03-08 23:55") == 0
  expect report_between(site, 2.0, "2027-03-09 00:00", "2027-03-09 09:00") == 109
  site
}

test "a heater that was refused on Monday is listed all Tuesday, despite a visit or a power cut" {
  with_server(() => {
    site = site_refused_on_monday()
    expect listed_priority(site) == 2000
    expect site.view().text_at("concerns.0.kind") == "no_frost_protection"

    expect site.registrar.post("{site.house}/visits", inspection(site)).status() == 201
    scenes.restart()
    expect listed_priority(site) == 2000

    _ = report_between(site, 8.0, "2027-03-09 09:05", "2027-03-09 23:55")
    for time in ["2027-03-09 23:59", "2027-03-10 00:00"] {
      scenes.set_clock(time)
      _ = send(site.outdoors, 1.0, 60.0)
      expect listed_priority(site) == 2000
    }

    _ = send(site.indoors(), 8.0, 60.0)
    expect listed_priority(site) == 0
  })
}

test "only a higher budget lets the next report take a refused heater off the list" {
  with_server(() => {
    site = site_refused_on_monday()
    for budget in [1200, 1100, 1200, 1500] {
      move_clock(2m)
      site.set_budget(budget)
      expect listed_priority(site) == 2000

      move_clock(3m)
      expect site.is_heated_at(2.0)
      expect listed_priority(site) == if budget == 1500 { 0 } else { 2000 }
    }
  })
}

test "putting a budget back clears a refused heater, if the lower one refused it too" {
  in_january(site => {
    for budget in [5, 4] {
      site.set_budget(budget)
      expect not site.is_heated_at(2.0)
    }

    site.set_budget(5)
    expect listed_priority(site) == 2000
    expect not site.is_heated_at(8.0) and listed_priority(site) == 0
  })
}

test "a budget that's raised and put back between two reports clears no refused heater" {
  in_january(site => {
    site.set_budget(5)
    expect not site.is_heated_at(2.0)
    for budget in [1500, 5] { site.set_budget(budget) }
    expect not site.is_heated_at(8.0) and listed_priority(site) == 2000
  })
}

test "pipes with no heater are listed from 3 °C until 5 °C, and a room with no pipes never is" {
  has_pipes = each(true, false)
  with_server(() => {
    site = set_up_site()
    site.refit("\{\"pipe_heater_watts\":null,\"has_pipes\":{has_pipes}}")
    _ = send(site.outdoors, -12.0, 60.0)
    priorities = [3.1, 3.0, 4.9, 5.0, 0.0].map(temperature => {
      _ = send(site.indoors(), temperature, 60.0)
      listed_priority(site)
    })

    expect priorities == if has_pipes { [0, 2000, 2000, 0, 5000] } else { [0; 5] }
  })
}

test "an outdoor monitor that dies in a hard frost makes the house urgent, until it reports" {
  (outside, expected) = each((-4.0, 2104), (-3.9, 104))
  with_server(() => {
    site = set_up_site()
    _ = send(site.outdoors, outside, 60.0)
    for _ in 0..12 {
      _ = send(site.indoors(), 6.0, 60.0)
      expect listed_priority(site) == 0
      move_clock(5m)
    }

    move_clock(1m)
    expect not site.is_heated_at(6.0)
    expect listed_priority(site) == expected

    _ = send(site.outdoors, outside, 60.0)
    expect listed_priority(site) == 0
  })
}
