const wet = Air { temperature: 18, humidity: 92 }
const dried = Air { temperature: 18, humidity: 79.9 }
const fair = Air { temperature: 15, humidity: 60 }
const rainy = Air { temperature: 18, humidity: 98 }

// Each spell is the room's air, the outdoor air and a number of hours.
fn suspects_after(spells: [(Air, Air?, Int)]) -> Bool {
  var watch = LeakWatch()
  for (room, outdoors, hours) in spells {
    for _ in 0..hours { watch.observe(room, outdoors, 1h) }
  }

  watch.is_suspected
}

test "twelve hours of damp that the weather doesn't explain suggest a leak" {
  expect not suspects_after([(wet, fair, 11)])
  expect suspects_after([(wet, fair, 12)])
  expect suspects_after([(dried, fair, 100), (wet, fair, 12)])
}

test "the rainy season isn't a leak, and nor is a room that's merely warmer than the night" {
  expect not suspects_after([(wet, rainy, 1000)])
  expect not suspects_after([(dried, fair, 1000)])
  expect not suspects_after([(wet, fair, 8), (wet, rainy, 16), (wet, fair, 8)])
}

test "a shower, or a gap in the outdoor readings, only delays it" {
  expect suspects_after([(wet, fair, 8), (wet, rainy, 1), (wet, fair, 5)])
  expect not suspects_after([(wet, none, 100)])
  expect suspects_after([(wet, fair, 8), (wet, none, 100), (wet, fair, 4)])
}

test "a suspected leak isn't forgotten when the room dries" {
  expect suspects_after([(wet, fair, 12), (dried, fair, 1000)])
}

test "the sign is 80% or more, with a fifth more moisture than outdoors" {
  expect suspects_after([(Air { temperature: 18, humidity: 80 }, fair, 12)])

  room = Air { temperature: 18, humidity: 90 }
  expect suspects_after([(room, Air { temperature: 18, humidity: 75 }, 12)])
  expect not suspects_after([(room, Air { temperature: 18, humidity: 75.1 }, 12)])
}

test "an outdoor reading with no humidity is as good as none" (start: LeakWatch, room: Air) {
  var watch = copy start, other = copy start
  watch.observe(room, Air { ..fair, humidity: none }, 1h)
  other.observe(room, none, 1h)
  expect watch == other
}
