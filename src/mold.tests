import ./air { Celsius, Percent }

// Each spell is a temperature, a humidity and a number of days.
fn score_after(spells: [(Celsius, Percent, Int)]) -> Int {
  var mold = Mold()
  for (temperature, humidity, days) in spells {
    for _ in 0..days { mold.expose(Air { temperature, humidity }, 24h) }
  }

  mold.score()
}

test "damper and warmer air adds more" {
  expect score_after([(15, 69.9, 5)]) == 0
  expect score_after([(15, 70, 5)]) == 5
  expect score_after([(15, 80, 5)]) == 15
  expect score_after([(5, 90, 5)]) == 30
  expect score_after([(20, 90, 5)]) == 60
  expect score_after([(35.1, 90, 5)]) == 30
  expect score_after([(4.9, 100, 5)]) == 0
}

test "the score falls only in dry air, and stays on its scale" {
  expect score_after([(25, 95, 30), (25, 64.9, 10)]) == 90
  expect score_after([(25, 95, 30), (25, 65, 10), (0, 90, 10)]) == 100
  expect score_after([(25, 40, 30), (25, 95, 1)]) == 12
}

test "many short spells add up to one long one" {
  var mold = Mold()
  for _ in 0..172_800 { mold.expose(Air { temperature: 15, humidity: 75 }, 500ms) }
  expect mold.score() == 1
}
