import ./energy { in_japan }
import ./samples

// These tests count days from one in June.
const day_0 = in_japan(samples.midnight).day

const mild = Air { temperature: 10, humidity: 50 }
const chilly = Air { temperature: 9.9, humidity: 50 }

// Returns whether the watch is on after each day's reading, for a house that was added on day 0.
fn watch_by_day(readings: [(Day, Air)]) -> List<Bool> {
  var watch = FrostWatch(day_0), answers = List<Bool>()
  for (day, reading) in readings {
    watch.observe(reading, day_0 + day)
    answers.push(watch.is_on(day_0 + day))
  }

  answers
}

const mild_days: List<(Day, Air)> = [(1, mild), (2, mild), (3, mild), (4, mild)]

test "a new house is watched until it has had three mild days" {
  expect watch_by_day(mild_days) == [true, true, true, false]
}

test "a chilly reading starts the watch, for that day and three more" {
  later: List<(Day, Air)> = [(5, chilly), (6, mild), (7, mild), (8, mild), (9, mild)]
  expect watch_by_day(mild_days + later)[4..] == [true, true, true, true, false]
}

test "a whole day without a reading starts the watch" {
  expect watch_by_day(mild_days + [(6, mild)])[4]
}

test "a chilly reading that's dated a day early doesn't shorten the watch" {
  later: List<(Day, Air)> = [
    (5, chilly),
    (4, chilly),
    (5, mild),
    (6, mild),
    (7, mild),
    (8, mild),
    (9, mild),
  ]
  expect watch_by_day(mild_days + later).last_items(2) == [true, false]
}

test "a reading that's dated a year ahead doesn't keep the watch on all summer" {
  jump: List<(Day, Air)> = [(365, mild)]
  week: List<(Day, Air)> = mild_days + [(5, mild), (6, mild), (7, mild)]
  expect watch_by_day(jump + week).last() == false
}

// The last chilly reading is on day 10, and the clock is wrong for some hours from just after it.
test "once a wrong clock is put right, the watch lasts its time and then ends" {
  (chilly_at, wrong_for) = (each(240, 252, 263), each(1, 13, 30, 60))
  for error_hours in List.filled_by(241, i => i - 120) + [-9000, 9000] {
    var watch = FrostWatch(day_0)
    mended_at = chilly_at + 1 + wrong_for
    for hour in 0..500 {
      clock = if chilly_at < hour < mended_at { hour + error_hours } else { hour }
      today = day_0 + clock.floor_div(24)
      watch.observe(if hour == chilly_at { chilly } else { mild }, today)
      if hour >= mended_at and today <= day_0 + 13 { expect watch.is_on(today) }
      if hour >= mended_at + 6 * 24 { expect not watch.is_on(today) }
    }
  }
}
