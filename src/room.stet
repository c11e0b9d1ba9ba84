// A room, and the appliances that its monitor switches.
import json { Json }
import unicode
import server/store
import ./air { Air }
import ./energy { Budget, Day, DayTime, Second, Watts }
import ./leak { LeakWatch }
import ./mold { Mold }
import ./monitor { Monitor }
import ./orders { Measure }

pub type Name = Text
  where it.char_count() <= 200 and not unicode.trim(it).is_empty(), "must have 1 to 200 characters"

// What a registrar says about a room. An appliance with no wattage isn't there.
pub data Setup {
  name: Name,
  has_pipes: Bool = true,
  fan_watts: Watts? = none,
  dehumidifier_watts: Watts? = none,
  pipe_heater_watts: Watts? = none,
}

pub Setup is Json { writes_null = true }

pub fn Setup.watts(self, measure: Measure) -> Watts? {
  match measure {
    :fan => @fan_watts
    :dehumidifier => @dehumidifier_watts
    :pipe_heater => @pipe_heater_watts
  }
}

// How far ahead each appliance's electricity has been paid for.
data PaidUntil {
  fan: DayTime = DayTime {},
  dehumidifier: DayTime = DayTime {},
  pipe_heater: DayTime = DayTime {},
}

fn PaidUntil.of(self, measure: Measure) -> edit DayTime {
  match measure {
    :fan => @fan
    :dehumidifier => @dehumidifier
    :pipe_heater => @pipe_heater
  }
}

// What came of the room's latest report.
pub type Outcome = idle | ordered(Measure) | over_budget(Measure)

pub fn Outcome.ordered_measure(self) -> Measure? {
  if self is :ordered(measure) { measure } else { none }
}

// When a room's heater was last refused, and the budget that refused it.
pub data Refusal { day: Day, budget: Budget }

// Any room can be drained, whether or not its setup has pipes. A crack only shows once a pipe is
// full, so a refilled room is `unchecked` until it's inspected.
pub type Pipes = full | drained | unchecked

pub type Room {
  pub readonly id: Text,
  pub readonly setup: Setup,
  pub readonly monitor: Monitor,
  pub readonly is_damp: Bool = false,
  pub readonly damp_for: Duration = 0s,
  pub readonly is_near_frost: Bool = false,
  pub readonly has_frozen: Bool = false,
  pub readonly has_failing_heater: Bool = false,
  pub readonly mold: Mold = Mold(),
  pub readonly leak: LeakWatch = LeakWatch(),
  pub readonly outcome: Outcome = :idle,
  pub readonly heat_refusal: Refusal? = none,
  pub readonly pipes: Pipes = :full,
  paid_until: PaidUntil = PaidUntil {},
}
  // Only a reading changes what's known of the air, so a visit or a refit can't stop a heater early
  // or make a silent room look heard from.
  claim every method except [observe] {
    @monitor == old @monitor and @is_near_frost == old @is_near_frost and @is_damp == old @is_damp
  }

  // Nor can a reading or a visit change what's been paid for.
  claim every method except [mark_paid, refit] { @paid_until == old @paid_until }

  // No visit or refit forgets what the last report was told.
  claim every method except [record_outcome] { @outcome == old @outcome }

  // A visit can't clear a refused heater.
  claim every method except [record_outcome, refit] { @heat_refusal == old @heat_refusal }

  // No reading or refit drains a room, refills it or counts as checking its pipes.
  claim every method except [drain, refill, inspect] { @pipes == old @pipes }

pub Room is store.Row

pub fn Room.new(id: Str, take setup: Setup, now: Moment) -> Room {
  Room { id, setup, monitor: Monitor(now) }
}

pub fn Room.refit(edit self, take setup: Setup) {
  // The owner doesn't pay twice for one appliance, and no other runs on what was paid for it.
  claim every measure: Measure {
    is_same = setup.watts(measure) == old @setup.watts(measure)
    every now: DayTime {
      @prepaid_seconds(measure, now)
        == if is_same { (old self).prepaid_seconds(measure, now) } else { 0 }
    }
  }

  claim @heat_refusal == if setup.pipe_heater_watts is none { none } else { old @heat_refusal }

  for measure in Measure.all {
    if setup.watts(measure) != @setup.watts(measure) { @paid_until.of(measure) = DayTime {} }
  }

  if setup.pipe_heater_watts is none { @heat_refusal = none }
  @setup = setup
}

// Records a reading, and all that follows from it: a freeze, a failing heater, whether the room is
// near frost or damp, its mold score and the evidence of a leak.
//
// Call this before `record_outcome`, since `was_heated` needs the outcome of the previous report.
pub fn Room.observe(edit self, air: Air, outdoors: Air?, now: Moment) {
  (previous, elapsed) = (@monitor.latest, @monitor.time_covered(now))
  @monitor.record(air, now)
  if @setup.has_pipes and not @is_drained() and air.temperature <= 0 { @has_frozen = true }
  was_heated = @outcome == :ordered(:pipe_heater)
  if was_heated and not @is_drained() and air.temperature <= 1 { @has_failing_heater = true }

  // Frost and damp each end further off than they start, so that appliances don't flick on and off.
  @is_near_frost = if @is_near_frost { air.temperature < 5 } else { air.temperature <= 3 }

  // Mold, leaks and damp wait for a reading with a humidity.
  humidity = air.humidity else return
  if previous is some(last) { @mold.expose(last.air, elapsed) }
  @leak.observe(air, outdoors, elapsed)
  if @is_damp { @damp_for += elapsed }
  @is_damp = humidity >= if @is_damp { 65 } else { 70 }
  if not @is_damp { @damp_for = 0s }
}

// The measure that suits the latest reading, `air`, whatever it would cost.
pub fn Room.wanted_measure(self, air: Air, outdoors: Air?, is_airing: Bool) -> Measure? {
  is_hard_frost = outdoors is some(outside) and outside.is_hard_frost()
  could_freeze = (@is_near_frost or is_hard_frost) and not @is_drained()
  if could_freeze and @setup.pipe_heater_watts is not none { return :pipe_heater }
  if air.humidity is none { return none }

  // In a colder room, a dehumidifier ices up and mold doesn't grow.
  if air.temperature < 5 { return none }

  // A fan is the cheaper, but mustn't chill the pipes.
  if @setup.fan_watts is not none and outdoors is some(outside) and outside.temperature >= 5 {
    if @is_damp and outside.is_clearly_drier_than(air) { return :fan }

    // An airing needn't dry the room, but mustn't make it damper.
    if is_airing and outside.is_as_dry_as(air) { return :fan }
  }

  if @is_damp and @setup.dehumidifier_watts is not none { :dehumidifier } else { none }
}

// Each midnight brings a new budget, so a heater that's refused every evening runs every morning.
// Its refusal is kept through the next day, when a caretaker can see it.
pub fn Room.record_outcome(edit self, outcome: Outcome, day: Day, budget: Budget) {
  @outcome = outcome
  if outcome == :over_budget(:pipe_heater) {
    @heat_refusal = Refusal { day, budget }
  } else if @heat_refusal is some(last) and (day > last.day + 1 or budget > last.budget) {
    @heat_refusal = none
  }
}

// The seconds from `now` until the end of the last order that was paid for this appliance.
pub spec fn Room.prepaid_seconds(self, measure: Measure, now: DayTime) -> Int {
  until = @paid_until.of(measure)
  if until.day == now.day { max(until.second - now.second, 0) } else { 0 }
}

// What claims mean by the cost of running an appliance for some seconds from `now`: its watts, for
// each second that hasn't been paid for. An order only paid for its own six minutes.
pub spec fn Room.joules_for(self, measure: Measure, now: DayTime, seconds: Int) -> Int {
  watts = match measure {
    :fan => @setup.fan_watts
    :dehumidifier => @setup.dehumidifier_watts
    :pipe_heater => @setup.pipe_heater_watts
  }

  prepaid = @prepaid_seconds(measure, now)
  covered = if prepaid <= 360 { prepaid } else { 0 }
  (watts else 0) * max(seconds - covered, 0)
}

// The joules that it would add to the meter to run an appliance until `end`, if the room has one.
pub fn Room.cost(self, measure: Measure, now: DayTime, end: Second) -> Int {
  claim 0 <= result <= 10_000 * energy.day_seconds
  claim result == @joules_for(measure, now, end - now.second)

  watts = @setup.watts(measure) else return 0
  watts * orders.unpaid_seconds(@paid_until.of(measure), now, end)
}

// Records that an order which starts `now` has been paid for.
pub fn Room.mark_paid(edit self, measure: Measure, now: DayTime) {
  // What the heater could still need today falls by just what its own order cost.
  spec paid = if measure is :pipe_heater {
    old @cost(measure, now, orders.end_of_orders(now))
  } else {
    0
  }

  claim @cost(:pipe_heater, now, 86_400) == old @cost(:pipe_heater, now, 86_400) - paid

  @paid_until.of(measure) = DayTime { day: now.day, second: orders.end_of_orders(now) }
}

// If the trouble goes on, new readings will show it again.
pub fn Room.inspect(edit self) {
  @has_frozen = false
  @has_failing_heater = false
  @leak = LeakWatch()
  @damp_for = 0s
  if @pipes is :unchecked { @pipes = :full }
}

pub fn Room.clean(edit self) { @mold = Mold() }

pub fn Room.is_drained(self) -> Bool { @pipes is :drained }

pub fn Room.drain(edit self) { @pipes = :drained }

pub fn Room.refill(edit self) {
  if @is_drained() { @pipes = :unchecked }
}

pub type Condition = dry | damp | unknown

pub fn Room.condition(self, now: Moment) -> Condition {
  if @monitor.is_silent(now) or @monitor.lacks_humidity() { return :unknown }
  if @is_damp or @leak.is_suspected { :damp } else { :dry }
}
