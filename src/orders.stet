// What a monitor is told to run.
import json { Json }
import ./energy { DayTime, Second, day_seconds }

// A room takes one measure at a time.
pub type Measure = fan | dehumidifier | pipe_heater

// Orders lapse, so that an appliance whose monitor has lost the network doesn't run on in weather
// that has changed. They leave a minute to retry a report. Any more would waste the budget, since
// an order that's cut short has still been paid for.
const report_seconds = 300
const order_seconds = 360

// Orders also lapse at midnight, so that each day pays for its own electricity.
pub fn end_of_orders(now: DayTime) -> Second { min(now.second + order_seconds, day_seconds) }

// The seconds from `now` until `end` on the same day, apart from those that have been paid for. A
// payment that ends more than one order ahead was made before the clock was set back, and covers
// none of them.
pub fn unpaid_seconds(paid_until: DayTime, now: DayTime, end: Second) -> Second {
  is_running = paid_until.day == now.day and now.second < paid_until.second <= end_of_orders(now)
  start = if is_running { paid_until.second } else { now.second }
  max(end - start, 0)
}

// The answer to a report. It replaces the monitor's earlier orders.
pub data Orders is Json {
  fan: Bool,
  dehumidifier: Bool,
  pipe_heater: Bool,
  run_for_seconds: Int,
  report_in_seconds: Int,
}

pub fn Orders.new(measure: Measure?, now: DayTime) -> Orders {
  run_for_seconds = end_of_orders(now) - now.second
  Orders {
    fan: measure == :fan,
    dehumidifier: measure == :dehumidifier,
    pipe_heater: measure == :pipe_heater,
    run_for_seconds,
    report_in_seconds: min(report_seconds, run_for_seconds),
  }
}

pub spec fn Orders.runs(self, measure: Measure) -> Bool {
  match measure {
    :fan => @fan
    :dehumidifier => @dehumidifier
    :pipe_heater => @pipe_heater
  }
}
