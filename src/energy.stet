// Counting electricity against a day's budget. An order is paid for as it's given, and nothing is
// refunded, since a monitor that missed the next answer would run it to its end.

pub type Watts = Int where 1 <= it <= 10_000

// Electricity for one day, in watt-hours.
pub type Budget = Int where 0 <= it <= 1_000_000

pub const joules_per_wh = 3600
pub const day_seconds = 86_400

// Days since the start of 1970, in Japan. The range holds any Moment's.
pub type Day = Int where -10_000_000 <= it <= 10_000_000
pub type Second = Int where 0 <= it <= day_seconds

// A time in Japan, where the clocks never change. The end of a day is its second 86,400.
pub data DayTime { day: Day = 0, second: Second = 0 }

pub fn in_japan(now: Moment) -> DayTime {
  claim result.second < 86_400 and result.day * 86_400 + result.second == now.seconds() + 9 * 3600

  seconds = now.seconds() + 9 * 3600
  DayTime { day: seconds.floor_div(day_seconds), second: seconds.floor_mod(day_seconds) }
}

pub type Joules = Int where 0 <= it <= 1_000_000 * joules_per_wh

// What was ordered on the last day that anything was.
pub data Meter { day: Day = 0, joules: Joules = 0 }

pub fn Meter.used_on(self, day: Day) -> Joules {
  if day == @day { @joules } else { 0 }
}
