// Houses for the tests that need no server.
import time
import ./air { Air, Celsius, Percent }
import ./energy { Budget }
import ./house { House }
import ./orders { Measure, Orders }
import ./room { Setup }
import ./visit { Visit }
import ./water { Water }

// Reads a time in Japan, such as "2027-06-07 18:00".
pub fn japan_time(text: Str) -> Moment {
  time.parse("{text}:00+09:00") else panic("a test's time is well formed")
}

// The start of a Monday in summer.
pub const midnight = japan_time("2027-06-07 00:00")

pub const kitchen = Setup {
  name: "kitchen",
  fan_watts: 30,
  dehumidifier_watts: 300,
  pipe_heater_watts: 60,
}

pub const parlor = Setup { name: "parlor", has_pipes: false, dehumidifier_watts: 300 }

// A room's id is its name.
pub fn house_with(setups: [Setup], budget: Budget = 100_000) -> House {
  var house = House("1 Kamiyama", budget, midnight)
  for setup in setups {
    house.add_room(setup.name, setup, midnight) catch _ { panic("a sample has few rooms") }
  }

  house
}

pub fn running(orders: Orders) -> Measure? {
  match (orders.fan, orders.dehumidifier, orders.pipe_heater) {
    (false, false, false) => none
    (true, false, false) => :fan
    (false, true, false) => :dehumidifier
    (false, false, true) => :pipe_heater
    else => panic("a room takes one measure at a time")
  }
}

// These two report a reading, some time after `midnight`.
pub fn indoors(
  edit house: House,
  at: Size,
  temperature: Celsius,
  humidity: Percent?,
  time: Duration = 0s,
) -> Measure? {
  running(house.report_room(at, Air { temperature, humidity }, midnight + time))
}

pub fn outdoors(edit house: House, temperature: Celsius, humidity: Percent?, time: Duration = 0s) {
  expect running(house.report_outdoors(Air { temperature, humidity }, midnight + time)) is none
}

// Keeps a room wet in fair weather for 12 hours from `start`, so that a leak is suspected.
pub fn soak(edit house: House, at: Size, start: Duration = 0s) {
  for hour in 0..=12 {
    outdoors(edit house, 15, 60, start + 1h * hour)
    _ = indoors(edit house, at, 18, 92, start + 1h * hour)
  }
}

// A visit that inspects and cleans nothing.
pub fn plumbing_visit(water: Water?, drained_rooms: List<Text> = []) -> Visit {
  Visit {
    caretaker_id: "ken",
    at: midnight,
    note: "",
    inspected_rooms: [],
    cleaned_rooms: [],
    water,
    drained_rooms,
  }
}
