// Proves the budget from the owner's side: by what the appliances run over a whole day, and not by
// what the meter says. The server doesn't call this code.
import ./air { Air }
import ./energy { Day, DayTime, in_japan }
import ./house { House }
import ./orders { Measure, Orders }
import ./room { Room, Setup }

// `room` is a position in the house's rooms. Any other number stands for the outdoor monitor.
pub data Report { at: Moment, room: Size, air: Air, is_answer_lost: Bool }

// An appliance stops at the second `until`, and will by then have run for `seconds` that day.
data Timer { until: Int = 0, seconds: Int = 0 }

fn Timer.set(self, now: DayTime, is_on: Bool, seconds: Int) -> Timer {
  run_for = if is_on { seconds } else { 0 }
  Timer { until: now.second + run_for, seconds: @seconds - max(@until - now.second, 0) + run_for }
}

data Appliances {
  fan: Timer = Timer {},
  dehumidifier: Timer = Timer {},
  pipe_heater: Timer = Timer {},
}

fn Appliances.obey(self, orders: Orders, now: DayTime) -> Appliances {
  Appliances {
    fan: @fan.set(now, orders.fan, orders.run_for_seconds),
    dehumidifier: @dehumidifier.set(now, orders.dehumidifier, orders.run_for_seconds),
    pipe_heater: @pipe_heater.set(now, orders.pipe_heater, orders.run_for_seconds),
  }
}

spec fn Appliances.joules(self, setup: Setup) -> Int {
  (setup.fan_watts else 0) * @fan.seconds
    + (setup.dehumidifier_watts else 0) * @dehumidifier.seconds
    + (setup.pipe_heater_watts else 0) * @pipe_heater.seconds
}

// Whatever is reported, and whichever answers are lost, a day's electricity is within the budget.
// A report is left out if it's for another day, or if the clock would have to go back for it.
pub fn day_is_within_budget(edit house: House, day: Day, reports: [Report]) -> ProofOnly<Bool> {
  claim if is_unused(old house, day) { result }

  var now = DayTime { day, second: 0 }, running = List.filled(house.rooms.size, Appliances {})
  for report in reports {
    invariant if is_unused(old house, day) {
      total_owed(house.rooms, running, now) <= house.meter.used_on(day) <= house.budget * 3600
    }

    time = in_japan(report.at)
    if time.day != day or time.second < now.second { continue }
    proof waiting_adds_nothing(house.rooms, running, now, time)
    now = time
    play(edit house, edit running, report)
  }

  proof_only(
    range_list(0, running.size).sum(i => running[i].joules(house.rooms[i].setup))
      <= house.budget * 3600
  )
}

// Nothing has been ordered for this day yet.
spec fn is_unused(house: House, day: Day) -> Bool {
  house.meter.used_on(day) == 0 and every room in house.rooms {
    every measure: Measure {
      room.prepaid_seconds(measure, DayTime { day, second: 0 }) == 0
    }
  }
}

fn play(edit house: House, edit running: List<Appliances>, report: Report) {
  require running.size == house.rooms.size
  spec now = in_japan(report.at)
  claim running.size == house.rooms.size and house.budget == old house.budget
  claim house.meter.used_on(now.day) <= max(house.budget * 3600, old house.meter.used_on(now.day))
  claim total_owed(house.rooms, running, now) - total_owed(old house.rooms, old running, now)
    <= house.meter.used_on(now.day) - old house.meter.used_on(now.day)

  // A report orders nothing for a later day, so each day starts unused.
  claim every later: Day {
    if later > now.day and is_unused(old house, later) { is_unused(house, later) }
  }

  if report.room >= running.size {
    _ = house.report_outdoors(report.air, report.at)
    return
  }

  at = report.room
  orders = house.report_room(at, report.air, report.at)
  if not report.is_answer_lost { running[at] = running[at].obey(orders, in_japan(report.at)) }

  spec was = (old house).rooms[at]
  spec timers = (old running)[at]
  proof order_adds_its_cost(was, house.rooms[at], timers.fan, :fan, orders, now)
  proof order_adds_its_cost(was, house.rooms[at], timers.dehumidifier, :dehumidifier, orders, now)
  proof order_adds_its_cost(was, house.rooms[at], timers.pipe_heater, :pipe_heater, orders, now)
  proof one_room_changes(old house.rooms, old running, house.rooms, running, at, now)
}

// The most joules that an appliance can have used by midnight, unless more goes on the meter.
spec fn Timer.owed(self, room: Room, measure: Measure, now: DayTime) -> Int {
  unused = max(room.prepaid_seconds(measure, now) - max(@until - now.second, 0), 0)
  (room.setup.watts(measure) else 0) * (@seconds + unused)
}

spec fn owed(room: Room, running: Appliances, now: DayTime) -> Int {
  opaque
  running.fan.owed(room, :fan, now)
    + running.dehumidifier.owed(room, :dehumidifier, now)
    + running.pipe_heater.owed(room, :pipe_heater, now)
}

spec fn total_owed(rooms: [Room], running: [Appliances], now: DayTime) -> Int {
  range_list(0, min(rooms.size, running.size)).sum(i => owed(rooms[i], running[i], now))
}

proof fn waiting_adds_nothing(rooms: [Room], running: [Appliances], now: DayTime, later: DayTime) {
  require later.day == now.day and later.second >= now.second

  claim total_owed(rooms, running, later) <= total_owed(rooms, running, now)
}

proof fn order_adds_its_cost(
  was: Room,
  room: Room,
  timer: Timer,
  measure: Measure,
  orders: Orders,
  now: DayTime,
) {
  spec seconds = if orders.runs(measure) { orders.run_for_seconds } else { 0 }

  require room.setup == was.setup and 0 <= seconds <= 360
  require room.prepaid_seconds(measure, now)
    == if orders.runs(measure) { seconds } else { was.prepaid_seconds(measure, now) }

  spec most = timer.owed(was, measure, now) + was.joules_for(measure, now, seconds)
  claim timer.owed(room, measure, now) <= most
  claim if timer.set(now, orders.runs(measure), orders.run_for_seconds) returns obeyed {
    obeyed.owed(room, measure, now) <= most
  }
}

proof fn one_room_changes(
  rooms: [Room],
  running: [Appliances],
  new_rooms: [Room],
  new_running: [Appliances],
  at: Size,
  now: DayTime,
) {
  require at < rooms.size
    and running.size == rooms.size
    and new_rooms.size == rooms.size
    and new_running.size == rooms.size
  require every i in 0..rooms.size {
    i == at or (new_rooms[i] == rooms[i] and new_running[i] == running[i])
  }

  claim total_owed(new_rooms, new_running, now) - total_owed(rooms, running, now)
    == owed(new_rooms[at], new_running[at], now) - owed(rooms[at], running[at], now)
}
