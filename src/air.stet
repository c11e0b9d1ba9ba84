// How much moisture air holds. Relative humidity alone doesn't say, since warm air at 60% holds
// more than cold air at 90%.

pub type Tenths = Decimal(1)
pub type Celsius = Tenths where -50 <= it <= 70
pub type Percent = Tenths where 0 <= it <= 100

// A faulty sensor gives no humidity, and nothing is then known of the air's moisture.
pub data Air { temperature: Celsius, humidity: Percent? }

// Pipes run in outer walls and under floors, so outdoor air this cold reaches them before the room.
pub fn Air.is_hard_frost(self) -> Bool { @temperature <= -4 }

// In thousandths of a pascal.
type Saturation = Int where 1 <= it <= 40_000_000

// The vapor pressure of saturated air at each tenth of a degree from -50 °C. It's a table of whole
// numbers so that comparisons are exact.
const saturations: List<Saturation> = List.filled_by(1201, i => magnus(F64(i - 500) / 10.0))

// The Magnus formula, with the WMO's coefficients. It's for air over water even below freezing,
// which is how humidity sensors are calibrated.
fn magnus(celsius: F64) -> Saturation {
  pascals = 611.2 * (17.62 * celsius / (243.12 + celsius)).exp()
  (pascals * 1000.0).round().to_int() else panic("the formula is finite in this range")
}

// In millionths of a pascal. It ranks air as its dew point does, and it stays the same as the air
// warms or cools on its way indoors.
pub fn Air.vapor_pressure(self) -> Int? {
  claim if result is some(pressure) { 0 <= pressure <= 40_000_000_000 }

  saturations[@temperature.units + 500] * (try @humidity).units
}

fn Air.centikelvins(self) -> Int { @temperature.units * 10 + 27_315 }

// The water in a cubic meter, by the ideal gas law.
pub fn Air.grams_per_m3(self) -> Tenths? {
  Tenths.units((try @vapor_pressure()) * 2167 / (@centikelvins() * 1_000_000))
}

// Moisture is measured by vapor pressure, or by the water in a cubic meter, which is proportional
// to that pressure over the temperature. They can disagree, so either one counts.
pub spec fn Air.may_be_moister_than(self, other: Air) -> Bool {
  (some(mine), some(theirs)) = (@vapor_pressure(), other.vapor_pressure()) else return true
  mine > theirs or mine * other.centikelvins() > theirs * @centikelvins()
}

// Whether this air is known to have no more moisture by either measure.
pub fn Air.is_as_dry_as(self, other: Air) -> Bool {
  claim result == not @may_be_moister_than(other)

  (some(mine), some(theirs)) = (@vapor_pressure(), other.vapor_pressure()) else return false
  mine <= theirs and mine * other.centikelvins() <= theirs * @centikelvins()
}

// Whether this air is known to have at least a tenth less moisture by both measures. The margin
// allows for a sensor's error, and for the weather changing between reports.
pub fn Air.is_clearly_drier_than(self, other: Air) -> Bool {
  claim if result { not @may_be_moister_than(other) }

  mine = (@vapor_pressure() else return false) * 10
  theirs = (other.vapor_pressure() else return false) * 9
  mine <= theirs and mine * other.centikelvins() <= theirs * @centikelvins()
}
