// Whether a house could see frost today. There's no forecast, so this goes by the season and by
// recent readings, and errs toward yes.
import time
import server/store
import ./air { Air }
import ./energy { Day }

// `last_risk` is the last day with a chilly reading, or on which the recent weather wasn't known.
pub type FrostWatch { last_risk: Day, last_report: Day }
pub FrostWatch is store.Row

pub fn FrostWatch.new(today: Day) -> FrostWatch {
  FrostWatch { last_risk: today, last_report: today }
}

// From 1 October through 30 April, by the date in Japan.
pub spec fn is_october_to_april(now: Moment) -> Bool {
  month = time.date(now + 9h).month
  month >= 10 or month <= 4
}

fn is_frost_season(day: Day) -> Bool {
  claim every now: Moment {
    if energy.in_japan(now).day == day { result == is_october_to_april(now) }
  }

  number = time.DayNumber.of(day) else return true  // The calendar has only the years 0 to 9999.
  time.Date.from_day_number(number).month is not 5..=9
}

// The first day from October through April that isn't before `day`.
pub fn first_in_season_from(day: Day) -> Day {
  claim result >= day and is_frost_season(result)
  claim every between: Day {
    if day <= between < result { not is_frost_season(between) }
  }

  if is_frost_season(day) { return day }
  time.Date { year: time.Date.from_day_number(day).year, month: 10, day: 1 }.day_number()
}

// It goes by whole days, so that it never ends partway through one budget.
pub fn FrostWatch.is_on(self, today: Day) -> Bool {
  today <= @last_risk + 3 or is_frost_season(today)
}

// A chilly reading turns the watch on for that day and the next three, and no reading turns it off
// for any of them.
pub spec fn FrostWatch.follows(self, was: FrostWatch, air: Air, today: Day) -> Bool {
  every day: Day {
    if today <= day <= today + 3 and (air.temperature < 10 or was.is_on(day)) { @is_on(day) }
  }
}

pub fn FrostWatch.observe(edit self, air: Air, today: Day) {
  claim @follows(old self, air, today)

  // A whole day without a reading starts the watch too, and a mild reading otherwise adds no day.
  claim every day: Day {
    if today - old @last_report >= 2 {
      day > today + 3 or @is_on(day)
    } else if air.temperature >= 10 {
      (old self).is_on(day) or not @is_on(day)
    }
  }

  claim @last_report == today

  // The clock may be a day or two slow, so those days aren't taken off the watch either. But
  // whatever date it gave before, only the season keeps it on for more than five more days.
  claim every day: Day {
    if day <= today + 5 {
      @is_on(day) or not (old self).is_on(day)
    } else {
      @is_on(day) == is_frost_season(day)
    }
  }

  if air.temperature < 10 or today > @last_report + 1 { @last_risk = max(@last_risk, today) }

  // A risk that's dated further ahead than this came from a fast clock. Or else the clock is now so
  // slow that putting it right will skip a day, which starts the watch again.
  @last_risk = min(@last_risk, today + 2)
  @last_report = today
}
