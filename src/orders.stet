// What a monitor is told to run.
import json { Json }

// A room takes one measure at a time.
pub type Measure = fan | dehumidifier | pipe_heater

// Orders lapse, so that an appliance whose monitor has lost the network doesn't run on in weather
// that has changed. They last two reports, so one lost report does no harm.
pub const report_seconds = 300
pub const order_seconds = 600

// The answer to a report. It replaces the monitor's earlier orders.
pub data Orders is Json {
  fan: Bool,
  dehumidifier: Bool,
  pipe_heater: Bool,
  run_for_seconds: Int,
  report_in_seconds: Int,
}

pub fn Orders.new(measure: Measure?) -> Orders {
  Orders {
    fan: measure == :fan,
    dehumidifier: measure == :dehumidifier,
    pipe_heater: measure == :pipe_heater,
    run_for_seconds: order_seconds,
    report_in_seconds: report_seconds,
  }
}
