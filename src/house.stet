// An empty house that the registry looks after.
import error
import server/store
import ./air { Air }
import ./energy { Budget, DayTime, Meter, in_japan, joules_per_wh }
import ./monitor { Monitor }
import ./orders { Measure, Orders }
import ./room { Name, Outcome, Room, Setup }

const max_rooms = 100

pub type House {
  pub readonly address: Name,
  pub budget: Budget,
  pub readonly meter: Meter = Meter {},
  pub readonly outdoors: Monitor,
  pub readonly rooms: List<Room> = [],
}

pub House is store.Row

pub fn House.new(address: Name, budget: Budget, now: Moment) -> House {
  House { address, budget, outdoors: Monitor(now) }
}

// Returns the room's position in `rooms`, or fails with 404.
pub fn House.find_room(self, id: Str) -> Size {
  error.found(@rooms.find_where(room => room.id == id))
}

pub fn House.add_room(edit self, id: Str, setup: Setup, now: Moment) {
  if @rooms.size >= max_rooms {
    fail error.conflict("A house has at most {max_rooms} rooms.", code: "too_many_rooms")
  }

  @rooms.push(Room(id, setup, now))
}

pub fn House.refit_room(edit self, id: Str, setup: Setup) { @rooms[@find_room(id)].refit(setup) }

pub fn House.remove_room(edit self, id: Str) { _ = @rooms.remove(@find_room(id)) }

pub fn House.report_outdoors(edit self, air: Air, now: Moment) -> Orders {
  @outdoors.record(air, now)
  Orders(none, in_japan(now))
}

// Records a reading from the room at position `at`, and decides what should run there.
pub fn House.report_room(edit self, at: Size, air: Air, now: Moment) -> Orders {
  require at < @rooms.size

  // A fan only draws in air that was measured lately, and that's no moister than the room's.
  claim if result.fan {
    @outdoors.latest is some(outside)
      and 0s <= now - outside.at <= 15m
      and not outside.air.is_moister_than(air)
  }

  // Nothing runs unless the day's meter, with this order on it, is within the budget.
  claim if result.fan or result.dehumidifier or result.pipe_heater {
    @meter.day == in_japan(now).day and @meter.joules <= @budget * 3600
  }

  // Pipes at 3 °C or less are heated whenever ten minutes of that fit in the budget.
  claim if air.temperature <= 3 and @rooms[at].setup.pipe_heater_watts is some(watts) {
    result.pipe_heater or @meter.used_on(in_japan(now).day) + watts * 600 > @budget * 3600
  }

  time = in_japan(now)
  @rooms[at].observe(air, now)
  outcome: Outcome = match @rooms[at].wanted_measure(air, @outdoors.current_air(now)) {
    none => :idle
    some(measure) => if @pay_for(at, measure, time) {
      :ordered(measure)
    } else {
      :over_budget(measure)
    }
  }

  @rooms[at].settle(outcome, time)
  Orders(outcome.ordered_measure(), time)
}

// Puts an order on the meter, or returns false if the budget doesn't allow it.
fn House.pay_for(edit self, at: Size, measure: Measure, now: DayTime) -> Bool {
  joules = @meter.used_on(now.day) + @rooms[at].cost(measure, now, orders.end_of_orders(now))
  if joules > @budget * joules_per_wh { return false }
  @meter = Meter { day: now.day, joules }
  true
}
