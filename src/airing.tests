// Scenes of houses that are aired before a viewing. They begin at 09:00 on Monday 7 June.
import json
import tasks
import time
import server/scenarios { Reply, TestClient }
import ./orders { Measure, Orders }
import ./scenes { Site, cellar, pantry, send, study, with_site }

with scenarios

const june = "2027-06-07 09:00"

fn set_time(time_of_day: Str) { scenes.set_clock("2027-06-07 {time_of_day}") }

fn Site.airing_until(self) -> Moment? {
  view = @view()
  if view.json_at("airing_until") == "null" { return none }
  time.parse(view.text_at("airing_until")) else panic("it isn't a time")
}

fn Site.try_ask(self, caller: TestClient, minutes: Int) -> Reply {
  caller.put("{@house}/airing", json.object().put("minutes", minutes).finish())
}

// Also checks the end that the house shows. A request takes a few milliseconds, and the airing
// starts in one of them.
fn Site.ask(self, caller: TestClient, minutes: Int) {
  sent = scenes.server_time()
  expect @try_ask(caller, minutes).status() == 204
  answered = scenes.server_time()
  if minutes == 0 {
    expect @airing_until() is none
  } else {
    expect @airing_until() is some(end) and sent <= end - 1m * minutes <= answered
  }
}

fn Site.skip_to_end(self) {
  end = @airing_until() else panic("no airing is under way")
  scenarios.move_clock(end - scenes.server_time())
}

test "a house with no fans, or no rooms, shows its airing until the moment that it ends" {
  with_site(june, [cellar][..each(0, 1)], site => {
    expect site.airing_until() is none
    set_time("10:00")
    site.ask(each(site.owner, site.caretaker, site.registrar), 240)
    expect site.owner.get("/houses")
      .text_at("houses.0.airing_until")
      .starts_with("2027-06-07T05:00:00")
    set_time("13:59")
    site.skip_to_end()
    expect site.airing_until() is none
  })
}

test "a bad request, a stranger or a monitor can't start, change or end an airing" {
  with_site(june, [study], site => {
    site.ask(site.owner, each(0, 60))
    until = site.airing_until()
    for minutes in ["-1", "241", "1.5", `"30"`, "null", "99999999999999999999"] {
      expect site.owner.put("{site.house}/airing", "\{\"minutes\":{minutes}}").status() == 400
    }

    expect site.owner.put("{site.house}/airing", `{}`).status() == 400
    stranger = scenes.sign_up("bo").client
    for minutes in [30, 0] {
      expect site.try_ask(stranger, minutes).status() == 404
      for caller in [site.indoors(), site.outdoors, scenarios.anonymous()] {
        expect site.try_ask(caller, minutes).status() == 401
      }

      expect site.airing_until() == until
    }
  })
}

// The first room reports on a fair day. Returns how long its fan is told to run.
fn Site.fan_seconds(self) -> Int {
  expect scenes.ordered(send(@outdoors, 15.0, 60.0)) is none
  given = json.decode<Orders>(send(@indoors(), 20.0, 60.0).body)
  if given.fan { given.run_for_seconds } else { 0 }
}

fn Site.fan_seconds_at(self, time_of_day: Str) -> Int {
  set_time(time_of_day)
  @fan_seconds()
}

fn Site.is_dry_and_unvisited(self) -> Bool {
  @view().text_at("condition") == "dry"
    and @caretaker.get("/visit-list").int_at("total") == 0
    and @owner.get("{@house}/visits").int_at("visits.size") == 0
}

test "an airing runs a dry room's fan, and is neither a visit nor a concern" {
  with_site(june, [study], site => {
    expect site.fan_seconds_at("09:59") == 0 and site.airing_until() is none
    expect site.is_dry_and_unvisited()
    set_time("10:00")
    site.ask(site.caretaker, 30)
    expect site.view().text_at("airing_until").starts_with("2027-06-07T01:30:00")
    expect site.fan_seconds_at("10:04") == 360 and site.view().int_at("used_today_wh") == 3
    expect site.fan_seconds_at("10:29") == 360 and site.is_dry_and_unvisited()
    site.skip_to_end()
    expect site.airing_until() is none and site.fan_seconds() == 0 and site.is_dry_and_unvisited()
  })
}

// The outdoor air is drier, but not by the tenth that drying needs.
fn Site.report_damp_day(self) -> List<Measure?> {
  @report(20.0, humidity: 80.0, outside: 20.0, outside_humidity: 76.0)
}

test "during an airing, a fan needs no margin to take a dehumidifier's place" {
  with_site(june, [pantry, cellar], site => {
    expect site.report_damp_day() == [:dehumidifier, :dehumidifier]
    site.ask(site.owner, 30)
    expect site.report_damp_day() == [:fan, :dehumidifier]
    site.skip_to_end()
    expect site.report_damp_day() == [:dehumidifier, :dehumidifier]
  })
}

test "each request replaces the last, and 0 ends the airing" {
  with_site(june, [study], site => {
    set_time("10:00")
    site.ask(site.owner, 240)
    set_time("10:10")
    site.ask(site.registrar, 5)
    expect site.fan_seconds_at("10:14") == 360 and site.fan_seconds_at("10:16") == 0

    set_time("11:00")
    site.ask(site.caretaker, 60)
    set_time("11:02")
    site.ask(site.owner, 0)
    expect site.fan_seconds() == 0
    site.ask(site.owner, 0)
  })
}

test "an airing keeps both limits of 5 °C, comes after a heater, and covers a drained room" {
  hall = `{"name":"hall","fan_watts":30,"pipe_heater_watts":60}`
  with_site(june, [study, hall, cellar], site => {
    if each(false, true) { site.visit("off", drain: [0]) }
    site.ask(site.owner, 30)
    expect site.report(20.0, outside: 4.9) == [none, none, none]
    expect site.report(20.0, outside: 5.0) == [:fan, :fan, none]
    expect site.report(5.0, outside: 5.0, outside_humidity: 20.0) == [:fan, :fan, none]
    expect site.report(4.9, outside: 5.0, outside_humidity: 20.0) == [none, none, none]
    expect site.report(2.0, outside: 5.0, outside_humidity: 20.0) == [none, :pipe_heater, none]
  })
}

test "an airing lasts past midnight and through a power cut" {
  with_site(june, [study], site => {
    set_time("23:50")
    site.ask(site.owner, 30)
    expect site.fan_seconds_at("23:58") == 120
    scenes.set_clock("2027-06-08 00:00")
    expect site.fan_seconds() == 360

    scenes.set_clock("2027-06-08 00:05")
    scenes.restart()
    scenes.set_clock("2027-06-08 00:15")
    expect site.fan_seconds() == 360
    scenes.set_clock("2027-06-08 00:21")
    expect site.fan_seconds() == 0
  })
}

test "an airing that was asked for under a fast clock ends when that's put right" {
  with_site(june, [study], site => {
    set_time("19:00")
    site.ask(site.owner, 30)
    expect site.fan_seconds_at("10:05") == 0 and site.airing_until() is none
    expect site.fan_seconds_at("19:10") == 0 and site.airing_until() is none
  })
}

test "setting the clock back doesn't bring back an airing that's over" {
  with_site(june, [study], site => {
    site.ask(site.owner, 30)
    expect site.fan_seconds_at("09:35") == 0
    expect site.fan_seconds_at("09:20") == 0 and site.airing_until() is none
  })
}

test "of two requests that race each other and a report, one stands" {
  with_site(june, [study], site => {
    expect site.fan_seconds_at("10:00") == 0
    (short, long, report) = simulate(
      only: [],
      () => tasks.all(
        () => site.try_ask(site.owner, 30),
        () => site.try_ask(site.caretaker, 60),
        () => send(site.indoors(), 21.0, 60.0),
      ),
    )

    expect (short.status(), long.status(), report.status()) == (204, 204, 200)
    expect site.view().json_at("rooms.0.monitor.latest.temperature_c") == "21.0"
    until = site.view().text_at("airing_until")
    is_long = until.starts_with("2027-06-07T02:00")
    expect is_long or until.starts_with("2027-06-07T01:30")
    expect site.fan_seconds_at("10:25") == 360 and (site.fan_seconds_at("10:45") == 360) == is_long
    expect site.fan_seconds_at("11:05") == 0
  })
}
