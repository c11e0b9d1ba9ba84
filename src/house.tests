import time
import ./samples { house_with, indoors, kitchen, outdoors, parlor, plumbing_visit }
import ./views

test "a damp room is aired if the outdoor air is drier, and otherwise dehumidified" {
  var house = house_with([kitchen])
  expect indoors(edit house, 0, 22, 85) == :dehumidifier
  outdoors(edit house, 18, 70)
  expect indoors(edit house, 0, 22, 85) == :fan
  outdoors(edit house, 32, 55)  // A summer afternoon, which only looks dry.
  expect indoors(edit house, 0, 22, 85) == :dehumidifier
}

test "a fan needs an outdoor reading from the last 15 minutes" {
  var house = house_with([kitchen])
  outdoors(edit house, 18, 70, 1h)
  expect indoors(edit house, 0, 22, 85, 75m) == :fan
  expect indoors(edit house, 0, 22, 85, 75m + 1s) == :dehumidifier
  expect indoors(edit house, 0, 22, 85, 0s) == :dehumidifier  // The clock was set back.
}

test "a fan doesn't draw in air below 5 °C, and a room below that isn't dried" {
  var house = house_with([kitchen])
  outdoors(edit house, 5, 50)
  expect indoors(edit house, 0, 10, 85) == :fan
  outdoors(edit house, 4.9, 50)
  expect indoors(edit house, 0, 5, 85) == :dehumidifier
  expect indoors(edit house, 0, 4.9, 85) is none
}

test "drying starts at 70% and stops below 65%" {
  var house = house_with([kitchen])
  expect indoors(edit house, 0, 20, 69.9) is none
  expect indoors(edit house, 0, 20, 70) == :dehumidifier
  expect indoors(edit house, 0, 20, 65) == :dehumidifier
  expect indoors(edit house, 0, 20, 64.9) is none
  expect indoors(edit house, 0, 20, 69.9) is none
}

test "a pipe heater starts at 3 °C and stops at 5 °C" {
  var house = house_with([kitchen])
  expect indoors(edit house, 0, 3.1, 50) is none
  expect indoors(edit house, 0, 3, 50) == :pipe_heater
  expect indoors(edit house, 0, 4.9, 90) == :pipe_heater
  expect indoors(edit house, 0, 5, 50) is none
}

test "a hard frost outside starts the heater of a mild, damp room" {
  var house = house_with([kitchen])
  outdoors(edit house, -3.9, 50)
  expect indoors(edit house, 0, 8, 90) == :dehumidifier
  outdoors(edit house, -4, 50)
  expect indoors(edit house, 0, 8, 90) == :pipe_heater
}

test "a hard frost outside doesn't stop a drained room from being dried" {
  var house = house_with([kitchen])
  outdoors(edit house, -4, 50)
  house.record_visit(plumbing_visit(:off))
  expect indoors(edit house, 0, 8, 90) == :pipe_heater
  house.record_visit(plumbing_visit(none, ["kitchen"]))
  expect indoors(edit house, 0, 8, 90) == :dehumidifier
  expect indoors(edit house, 0, 4.9, 90) is none
}

test "a room isn't told to run what it doesn't have" {
  var house = house_with([parlor, Setup { name: "closet" }])
  outdoors(edit house, 18, 70)
  expect indoors(edit house, 0, 22, 85) == :dehumidifier
  expect indoors(edit house, 1, 22, 85) is none
  expect indoors(edit house, 1, -5, 50) is none
}

test "an airing draws in air that's as moist as the room's, but none that's moister" {
  var house = house_with([kitchen])
  house.set_airing(30, samples.midnight)
  outdoors(edit house, 20, 60)
  expect indoors(edit house, 0, 20, 60) == :fan
  expect indoors(edit house, 0, 20, 59.9) is none

  // These are moister only by vapor pressure, and only by the water in a cubic meter.
  outdoors(edit house, 30, 33.5)
  expect indoors(edit house, 0, 20, 60) is none
  outdoors(edit house, 15, 82)
  expect indoors(edit house, 0, 20, 60) is none

  outdoors(edit house, 20, 80.1)
  expect indoors(edit house, 0, 20, 80) == :dehumidifier
}

test "an airing needs an outdoor reading from the last 15 minutes" {
  var house = house_with([kitchen])
  house.set_airing(30, samples.midnight)
  expect indoors(edit house, 0, 20, 60) is none
  outdoors(edit house, 15, 60)
  expect indoors(edit house, 0, 20, 60, 15m) == :fan
  expect indoors(edit house, 0, 20, 60, 15m + 1s) is none
}

test "an airing lasts from the moment that it's asked for until just before its end" {
  var house = house_with([kitchen])
  minutes = each(1, 240)
  house.set_airing(minutes, samples.midnight)
  for time in [0s, 1m * minutes - 1ms, 1m * minutes] {
    outdoors(edit house, 15, 60, time)
    expect (indoors(edit house, 0, 20, 60, time) == :fan) == (time < 1m * minutes)
  }
}

test "an airing leaves what's kept for the heaters" {
  budget = each(0, 1442, 1443)  // The heater could need 1,440 Wh, and the fan's order takes 3.
  var house = house_with([kitchen], budget)
  house.set_airing(30, samples.midnight)
  outdoors(edit house, 9, 60)
  _ = indoors(edit house, 0, 20, 60)
  expect house.rooms[0].outcome == if budget == 1443 { :ordered(:fan) } else { :over_budget(:fan) }
}

test "overlapping orders pay for each second once" {
  var house = house_with([kitchen])
  for time in [0m, 0m, 5m, 10m] { _ = indoors(edit house, 0, 0, 50, time) }
  expect house.meter.joules == 60 * 16 * 60
}

test "a spent budget stops even the heater, until midnight in Japan" {
  var house = house_with([kitchen], budget: 12)
  expect indoors(edit house, 0, 0, 50, 0m) == :pipe_heater
  expect indoors(edit house, 0, 0, 50, 10m) == :pipe_heater
  expect indoors(edit house, 0, 0, 50, 20m) is none
  expect house.rooms[0].outcome == :over_budget(:pipe_heater)
  expect indoors(edit house, 0, 0, 50, 24h - 1s) is none
  expect indoors(edit house, 0, 0, 50, 24h) == :pipe_heater
}

test "orders lapse at midnight, and the monitor is asked to report then" {
  var house = house_with([kitchen])
  given = house.report_room(0, Air { temperature: 0, humidity: 50 }, samples.midnight - 90s)
  expect given.pipe_heater and given.run_for_seconds == 90 and given.report_in_seconds == 90
  expect house.meter.joules == 60 * 90
}

test "putting a fast clock right doesn't make the hours that it skipped free" {
  var house = house_with([parlor], budget: 60)  // This pays for two orders.
  expect indoors(edit house, 0, 25, 90, 10h) == :dehumidifier
  expect indoors(edit house, 0, 25, 90, 1h) == :dehumidifier
  expect indoors(edit house, 0, 25, 90, 1h + 5m) is none
}

test "a stronger appliance doesn't run on what was paid for the last" {
  var house = house_with([kitchen], budget: 30)
  expect indoors(edit house, 0, 0, 50) == :pipe_heater
  house.refit_room("kitchen", Setup { name: "kitchen", pipe_heater_watts: 600 })
  expect indoors(edit house, 0, 0, 50) is none
}

test "renaming a room doesn't cost it the heat that the budget covers" {
  var house = house_with([kitchen], budget: 1440)  // This runs the heater for just 24 hours.
  name = each("kitchen", "台所")
  for minute in 0..1440 by 5 {
    if minute == 600 { house.refit_room("kitchen", Setup { ..kitchen, name }) }
    expect indoors(edit house, 0, 1, 60, 1m * minute) == :pipe_heater
  }
}

test "in winter, a day of drying leaves enough for the night's frost" {
  var house = house_with([kitchen, parlor], budget: 1000)
  for minute in 0..1080 by 5 { _ = indoors(edit house, 1, 8, 90, 1m * minute) }

  // By 18:00, drying has had nearly all but the 360 Wh that the heater could still need.
  expect 610 * 3600 < house.meter.joules <= 640 * 3600
  for minute in 1080..1440 by 5 {
    _ = indoors(edit house, 1, 8, 90, 1m * minute)
    expect indoors(edit house, 0, 1, 60, 1m * minute) == :pipe_heater
  }
}

test "water that comes back after a day of drying finds heat only if the owner wanted it on" {
  var house = house_with([kitchen, parlor], budget: 1000)
  house.water_wanted = each(Wish.all)
  house.record_visit(plumbing_visit(:off, ["kitchen"]))
  for minute in 0..1080 by 5 { _ = indoors(edit house, 1, 8, 90, 1m * minute) }

  house.record_visit(plumbing_visit(:on))
  for minute in 1080..1440 by 5 { _ = indoors(edit house, 0, 1, 60, 1m * minute) }
  expect (house.rooms[0].heat_refusal is none) == (house.water_wanted == :on)
}

test "a refilled room's heater can use what was kept for a room that was never drained" {
  var house = house_with([kitchen, Setup { ..kitchen, name: "bath" }, parlor], budget: 1000)
  house.record_visit(plumbing_visit(:off, ["kitchen"]))
  for minute in 0..1080 by 5 { _ = indoors(edit house, 2, 8, 90, 1m * minute) }

  house.record_visit(plumbing_visit(each(Water.all)))
  for minute in 1080..1440 by 5 {
    for at in 0..2 { _ = indoors(edit house, at, 1, 60, 1m * minute) }
  }

  expect house.rooms[..2].all(room => (room.heat_refusal is none) == (house.water == :off))
}

test "in November, drying leaves enough for a frost that follows five mild days" {
  setup = Setup { name: "kitchen", dehumidifier_watts: 300, pipe_heater_watts: 60 }
  var house = house_with([setup], budget: 3000)
  november = samples.japan_time("2027-11-01 00:00") - samples.midnight
  for minute in 0..6 * 1440 by 5 {
    time = november + 1m * minute
    expect views.house_view("h", "ann", house, samples.midnight + time).frost_watch
    if minute < 5 * 1440 + 18 * 60 {
      outdoors(edit house, 12, 95, time)
      given = indoors(edit house, 0, 12, 85, time)
      if minute % 1440 == 0 { expect given == :dehumidifier }
    } else {
      outdoors(edit house, -5, 60, time)
      expect indoors(edit house, 0, 2, 60, time) == :pipe_heater
    }
  }
}

test "however mild it's been, heat is kept back on each day from October through April" {
  var house = house_with([kitchen], budget: 30)
  for day in 0..4 * 366 {
    is_dried = indoors(edit house, 0, 25, 90, 24h * day) is not none
    month = time.date(samples.midnight + 24h * day + 9h).month
    if day > 3 { expect is_dried == (5 <= month <= 9) }
  }
}

test "one chilly reading, indoors or out, holds drying back until three more days have ended" {
  var house = house_with([kitchen], budget: 30)
  for day in 0..10 { outdoors(edit house, 25, 100, 24h * day) }
  if each(true, false) {
    outdoors(edit house, 9.9, 100, 240h)
  } else {
    _ = indoors(edit house, 0, 9.9, 50, 240h)
  }

  for day in 11..=13 { expect indoors(edit house, 0, 25, 90, 24h * day) is none }
  expect indoors(edit house, 0, 25, 90, 24h * 14 - 6m) is none
  expect indoors(edit house, 0, 25, 90, 24h * 14) == :dehumidifier
}

test "in summer, drying may use the whole budget" {
  var house = house_with([kitchen], budget: 30)
  for day in 0..4 { expect indoors(edit house, 0, 25, 90, 24h * day) is none }
  expect indoors(edit house, 0, 25, 90, 24h * 4) == :dehumidifier
}

type Gap = Int where 0 <= it <= 900
type TestRoom = Int where 0 <= it <= 2
type SmallBudget = Int where 0 <= it <= 600
type Weather = frosty | damp | stale | dry
type Change = drain | turn_on | wish(Wish) | airing(AiringMinutes)

data Step {
  gap_seconds: Gap,
  room: TestRoom,
  weather: Weather,
  is_answer_lost: Bool,
  change: Change? = none,
}

// This plays the appliances second by second, and doesn't look at the house's meter. It starts an
// hour before midnight, under a frost watch.
test "appliances never use more than the budget, and no heater is refused after drying" (
  budget: SmallBudget,
  steps: List<Step>,
) {
  setups = [kitchen, parlor, Setup { name: "bath", fan_watts: 25, pipe_heater_watts: 100 }]
  var house = house_with(setups, budget), second = 23 * 3600
  var watts = [0; 3], runs_until = [0; 3], joules_by_day = Map<Int, Int>(), dried_days = Set<Int>()
  var drained = [false; 3], unreserved_days = Set<Int>()
  for step in steps + [Step { gap_seconds: 900, room: 0, weather: :dry, is_answer_lost: true }] {
    for _ in 0..step.gap_seconds {
      for at in 0..3 {
        if second < runs_until[at] { joules_by_day.get_or_insert(second / 86_400, 0) += watts[at] }
      }

      second += 1
    }

    match step.change {
      some(:drain) => {
        house.record_visit(plumbing_visit(:off, [setups[step.room].name]))
        drained[step.room] = true
      }
      some(:turn_on) => {
        house.record_visit(plumbing_visit(:on))
        drained = [false; 3]

        // Earlier drying promises nothing now, if there's been a report with nothing kept for a
        // heater.
        if unreserved_days.has(second / 86_400) { dried_days.clear() }
        unreserved_days.clear()
      }
      some(:wish(wish)) => house.water_wanted = wish
      some(:airing(minutes)) => house.set_airing(minutes, samples.midnight + 1s * second)
      none => {}
    }

    if (drained[0] or drained[2]) and house.water_wanted != :on {
      unreserved_days.add(second / 86_400)
    }

    reading = match step.weather {
      :frosty => Air { temperature: 0, humidity: 90 }
      :damp => Air { temperature: 9, humidity: 90 }
      :stale => Air { temperature: 9, humidity: 60 }  // Only an airing runs a fan in this.
      :dry => Air { temperature: 9, humidity: 40 }
    }

    if step.room == 2 { outdoors(edit house, 6, 50, 1s * second) }
    given = house.report_room(step.room, reading, samples.midnight + 1s * second)
    if given.fan or given.dehumidifier { dried_days.add(second / 86_400) }
    if step.weather is :frosty and step.room != 1 and dried_days.has(second / 86_400) {
      expect given.pipe_heater == not drained[step.room]
    }

    if step.is_answer_lost { continue }
    watts[step.room] = match samples.running(given) {
      some(measure) => setups[step.room].watts(measure) else panic("it ordered what isn't there")
      none => 0
    }

    runs_until[step.room] = second + given.run_for_seconds
  }

  expect joules_by_day.all((_, joules) => joules <= budget * 3600)
}

type StartHour = Int where 0 <= it <= 20
type ReportCount = Int where 1 <= it <= 10
data Spell { start_hour: StartHour, reports: ReportCount, gap_seconds: Gap }

// The clock is set to another hour of the same day for each spell. A step back that's as long as
// the gap between two reports can't be told from a report that's sent twice.
test "setting the clock back keeps at most one order off the meter" (spells: List<Spell>) {
  var house = house_with([parlor], budget: 1_000_000), clock = 0, steps_back = 0, seconds_run = 0
  for spell in spells {
    if spell.start_hour * 3600 < clock { steps_back += 1 }
    clock = spell.start_hour * 3600
    for _ in 0..spell.reports {
      if indoors(edit house, 0, 25, 90, 1s * clock) is not none {
        seconds_run += min(spell.gap_seconds, 360)
      }

      clock += spell.gap_seconds
    }

    expect house.meter.joules >= 300 * (seconds_run - 360 * steps_back)
  }
}

type TestDay = Int where -2 <= it <= 1

test "each date's budget is spent once, however the clock moves among four of them" (
  days: List<TestDay>,
) {
  var house = house_with([parlor], budget: 60), reports_on = Map<Int, Int>()
  for day in days {
    earlier = reports_on.get(day) else 0
    given = indoors(edit house, 0, 25, 90, 24h * day + 10m * min(earlier, 100))
    expect (given == :dehumidifier) == (earlier < 2)  // An order costs 30 Wh.
    reports_on.increment(day)
  }
}

test "each room has its own mold score, and a month's silence doesn't wear it off" {
  var house = house_with([kitchen, parlor])
  for hour in 0..=48 {
    _ = indoors(edit house, 0, 25, if hour < 48 { 95 } else { 50 }, 1h * hour)
    _ = indoors(edit house, 1, 25, 50, 1h * hour)
  }

  expect house.rooms.map(room => room.mold.score()) == [24, 0]
  _ = indoors(edit house, 0, 25, 50, 24h * 32)
  expect house.rooms[0].mold.score() == 23
}

test "mold, damp and a leak's count wait while a room reports no humidity" {
  var house = house_with([kitchen])
  for hour in 0..=11 {
    outdoors(edit house, 15, 60, 1h * hour)
    _ = indoors(edit house, 0, 25, 95, 1h * hour)
  }

  was = house.rooms[0]
  for hour in 12..=100 {
    outdoors(edit house, 15, 60, 1h * hour)
    expect indoors(edit house, 0, 25, none, 1h * hour) is none
    room = house.rooms[0]
    expect (room.mold, room.leak, room.is_damp, room.damp_for) == (was.mold, was.leak, true, 11h)
  }

  for minutes in [30, 60] {
    outdoors(edit house, 15, 60, 100h + 1m * minutes)
    _ = indoors(edit house, 0, 25, 95, 100h + 1m * minutes)
    room = house.rooms[0]
    expect room.damp_for == 11h + 1m * minutes and room.leak.is_suspected == (minutes == 60)
    expect (room.mold == was.mold) == (minutes == 30)
  }
}

test "a leak is suspected in the room that stays wet in fair weather" {
  var house = house_with([kitchen, parlor])
  for hour in 0..=12 {
    outdoors(edit house, 15, 60, 1h * hour)
    _ = indoors(edit house, 0, 18, 92, 1h * hour)
    _ = indoors(edit house, 1, 18, 60, 1h * hour)
  }

  expect house.rooms.map(room => room.leak.is_suspected) == [true, false]
}

test "a house is dry only while every monitor is reporting and no room is damp" {
  var house = house_with([kitchen, parlor])
  outdoors(edit house, 20, 50)
  _ = indoors(edit house, 0, 20, 50)
  expect house.condition(samples.midnight) == :unknown  // The parlor has never reported.

  _ = indoors(edit house, 1, 20, 70)
  expect house.condition(samples.midnight) == :damp

  _ = indoors(edit house, 1, 20, 50)
  expect house.condition(samples.midnight + 1h) == :dry
  expect house.condition(samples.midnight + 1h + 1s) == :unknown
  expect house.condition(samples.midnight - 2h) == :unknown  // The clock was set back.
}

test "a house with no rooms isn't dry" {
  var house = house_with([])
  outdoors(edit house, 20, 50)
  expect house.condition(samples.midnight) == :unknown
}

test "a room with a suspected leak isn't dry, even when its air is" {
  var house = house_with([kitchen])
  samples.soak(edit house, 0)
  _ = indoors(edit house, 0, 18, 40, 12h)
  expect house.condition(samples.midnight + 12h) == :damp
}

test "a house that version 1 saved keeps everything, and remembers a refused heater" (
  saved: HouseV1,
) {
  house = House.upgrade(saved)
  House {
    address,
    budget,
    meter,
    frost_watch,
    outdoors: outside,
    rooms,
    water,
    water_wanted,
    airing_end,
  } = house

  expect water == :on and water_wanted == :either and airing_end is none
  expect saved
    == HouseV1 { address, budget, meter, frost_watch, outdoors: outside, rooms: saved.rooms }
  expect rooms.size == saved.rooms.size
  for at, was in saved.rooms {
    // Version 1 had no such field, so none of its rooms is read with one.
    if was.heat_refusal is not none { continue }
    if was.outcome == :over_budget(:pipe_heater) and was.setup.pipe_heater_watts is not none {
      day = in_japan(was.monitor.last_heard()).day
      expect rooms[at].heat_refusal == Refusal { day, budget }
    } else {
      expect rooms[at] == was
    }
  }
}

type Chill = Int where -6 <= it <= 12
type Dampness = Int where 55 <= it <= 95

data Sample {
  gap_seconds: Gap,
  is_outdoors: Bool,
  temperature: Chill,
  humidity: Dampness,
  is_faulty: Bool,
}

// Two houses have the same weather, but the sensors in one of them sometimes give no humidity.
test "a faulty humidity sensor changes nothing about frost, and nothing is dried or dry by it" (
  minutes: AiringMinutes,
  reports: List<Sample>,
) {
  var sound = house_with([kitchen]), now = samples.midnight
  sound.set_airing(minutes, now)
  var faulty = copy sound, is_room_faulty = false, is_outdoors_faulty = false
  for report in reports {
    now += 1s * report.gap_seconds
    real = Air {
      temperature: air.Tenths(report.temperature),
      humidity: air.Tenths(report.humidity),
    }

    sent = if report.is_faulty { Air { ..real, humidity: none } } else { real }
    if report.is_outdoors {
      is_outdoors_faulty = report.is_faulty
      expect faulty.report_outdoors(sent, now) == sound.report_outdoors(real, now)
    } else {
      is_room_faulty = report.is_faulty
      given = faulty.report_room(0, sent, now)
      expect given.pipe_heater == sound.report_room(0, real, now).pipe_heater
      if given.fan or given.dehumidifier { expect not is_room_faulty }
      if given.fan { expect not is_outdoors_faulty }
    }

    expect frost_concerns(faulty, now) == frost_concerns(sound, now)
    expect faulty.frost_watch == sound.frost_watch
    if is_room_faulty or is_outdoors_faulty { expect faulty.condition(now) == :unknown }
  }
}

fn frost_concerns(house: House, now: Moment) -> List<views.ConcernView> {
  views.concern_views(house, now)
    .filter(shown => shown.kind is :frozen_pipes | :no_frost_protection | :failing_heater)
}
