// Counting electricity against a day's budget. An order is paid for as it's given, and nothing is
// refunded, since a monitor that missed the next answer would run it to its end.

pub type Watts = Int where 1 <= it <= 10_000

// Electricity for one day, in watt-hours.
pub type Budget = Int where 0 <= it <= 1_000_000

pub const joules_per_wh = 3600
pub const day_seconds = 86_400

// Days since the start of 1970, in Japan. The range holds any Moment's.
pub type Day = Int where -10_000_000 <= it <= 10_000_000
pub type Second = Int where 0 <= it <= day_seconds

// A time in Japan, where the clocks never change. The end of a day is its second 86,400.
pub data DayTime { day: Day = 0, second: Second = 0 }

pub fn in_japan(now: Moment) -> DayTime {
  claim result.second < 86_400 and result.day * 86_400 + result.second == now.seconds() + 9 * 3600

  seconds = now.seconds() + 9 * 3600
  DayTime { day: seconds.floor_div(day_seconds), second: seconds.floor_mod(day_seconds) }
}

pub type Joules = Int where 0 <= it <= 1_000_000 * joules_per_wh

pub data Count { day: Day, joules: Joules }

// What was ordered on the last day that anything was. `earlier` has the counts that the meter left
// most recently, latest first, since a clock that jumps to a wrong date comes back to one of them.
pub data Meter { day: Day = 0, joules: Joules = 0, earlier: List<Count> = [] }

const earlier_counts = 3

pub fn Meter.used_on(self, day: Day) -> Joules {
  if day == @day { return @joules }
  @earlier.first_where(count => count.day == day)?.joules else 0
}

pub fn Meter.set(edit self, day: Day, joules: Joules) {
  claim @day == day and @joules == joules
  claim if day != old @day { @used_on(old @day) == old @joules }

  // Another date's count may be forgotten, but is never changed.
  claim every other: Day {
    other == day or @used_on(other) == 0 or @used_on(other) == (old self).used_on(other)
  }

  if day != @day {
    @earlier.retain(count => count.day != day)
    @earlier.insert(0, Count { day: @day, joules: @joules })
    @earlier.truncate(earlier_counts)
  }

  @day = day
  @joules = joules
}
