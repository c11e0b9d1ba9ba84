import ./samples { house_with, indoors, kitchen, outdoors, parlor }

test "a damp room is aired if the outdoor air is drier, and otherwise dehumidified" {
  var house = house_with([kitchen])
  expect indoors(edit house, 0, 22, 85) == :dehumidifier
  outdoors(edit house, 18, 70)
  expect indoors(edit house, 0, 22, 85) == :fan
  outdoors(edit house, 32, 55)  // A summer afternoon, which only looks dry.
  expect indoors(edit house, 0, 22, 85) == :dehumidifier
}

test "a fan needs an outdoor reading from the last 15 minutes" {
  var house = house_with([kitchen])
  outdoors(edit house, 18, 70, 1h)
  expect indoors(edit house, 0, 22, 85, 75m) == :fan
  expect indoors(edit house, 0, 22, 85, 75m + 1s) == :dehumidifier
  expect indoors(edit house, 0, 22, 85, 0s) == :dehumidifier  // The clock was set back.
}

test "a fan doesn't draw in air below 5 °C, and a room below that isn't dried" {
  var house = house_with([kitchen])
  outdoors(edit house, 5, 50)
  expect indoors(edit house, 0, 10, 85) == :fan
  outdoors(edit house, 4.9, 50)
  expect indoors(edit house, 0, 5, 85) == :dehumidifier
  expect indoors(edit house, 0, 4.9, 85) is none
}

test "drying starts at 70% and stops below 65%" {
  var house = house_with([kitchen])
  expect indoors(edit house, 0, 20, 69.9) is none
  expect indoors(edit house, 0, 20, 70) == :dehumidifier
  expect indoors(edit house, 0, 20, 65) == :dehumidifier
  expect indoors(edit house, 0, 20, 64.9) is none
  expect indoors(edit house, 0, 20, 69.9) is none
}

test "a pipe heater starts at 3 °C and stops at 5 °C" {
  var house = house_with([kitchen])
  expect indoors(edit house, 0, 3.1, 50) is none
  expect indoors(edit house, 0, 3, 50) == :pipe_heater
  expect indoors(edit house, 0, 4.9, 90) == :pipe_heater
  expect indoors(edit house, 0, 5, 50) is none
}

test "a hard frost outside starts the heater of a mild, damp room" {
  var house = house_with([kitchen])
  outdoors(edit house, -3.9, 50)
  expect indoors(edit house, 0, 8, 90) == :dehumidifier
  outdoors(edit house, -4, 50)
  expect indoors(edit house, 0, 8, 90) == :pipe_heater
}

test "a room isn't told to run what it doesn't have" {
  var house = house_with([parlor, Setup { name: "closet" }])
  outdoors(edit house, 18, 70)
  expect indoors(edit house, 0, 22, 85) == :dehumidifier
  expect indoors(edit house, 1, 22, 85) is none
  expect indoors(edit house, 1, -5, 50) is none
}

test "overlapping orders pay for each second once" {
  var house = house_with([kitchen])
  for time in [0m, 0m, 5m, 10m] { _ = indoors(edit house, 0, 0, 50, time) }
  expect house.meter.joules == 60 * 20 * 60
}

test "a spent budget stops even the heater, until midnight in Japan" {
  var house = house_with([kitchen], budget: 20)
  expect indoors(edit house, 0, 0, 50, 0m) == :pipe_heater
  expect indoors(edit house, 0, 0, 50, 10m) == :pipe_heater
  expect indoors(edit house, 0, 0, 50, 20m) is none
  expect house.rooms[0].outcome == :over_budget(:pipe_heater)
  expect indoors(edit house, 0, 0, 50, 24h - 1s) is none
  expect indoors(edit house, 0, 0, 50, 24h) == :pipe_heater
}

test "orders lapse at midnight, and the monitor is asked to report then" {
  var house = house_with([kitchen])
  given = house.report_room(0, Air { temperature: 0, humidity: 50 }, samples.midnight - 90s)
  expect given.pipe_heater and given.run_for_seconds == 90 and given.report_in_seconds == 90
  expect house.meter.joules == 60 * 90
}

test "a stronger appliance doesn't run on what was paid for the last" {
  var house = house_with([kitchen], budget: 50)
  expect indoors(edit house, 0, 0, 50) == :pipe_heater
  house.refit_room("kitchen", Setup { name: "kitchen", pipe_heater_watts: 600 })
  expect indoors(edit house, 0, 0, 50) is none
}
