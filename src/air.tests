fn air(temperature: Celsius, humidity: Percent) -> Air { Air { temperature, humidity } }

// Buck's formula, in pascals, which shares nothing with the table that it checks.
fn buck_pressure(sample: Air) -> F64 {
  celsius = F64(sample.temperature.units) / 10.0
  saturated = 611.21 * ((18.678 - celsius / 234.5) * (celsius / (257.14 + celsius))).exp()
  saturated * F64(sample.humidity?.units else panic("this air has no humidity")) / 1000.0
}

fn buck_grams(sample: Air) -> F64 {
  1000.0 * buck_pressure(sample) / (461.5 * (F64(sample.temperature.units) / 10.0 + 273.15))
}

test "saturated air holds what the published tables say" {
  expect air(-10, 100).grams_per_m3() == 2.3
  expect air(0, 100).grams_per_m3() == 4.8
  expect air(20, 100).grams_per_m3() == 17.2
  expect air(30, 50).grams_per_m3() == 15.1
}

test "at every temperature, the vapor pressure is within 1.5% of Buck's" {
  for tenths in -500..=700 {
    sample = air(Tenths.units(tenths), 100)
    expect sample.vapor_pressure() is some(pressure)
      and (F64(pressure) / 1e6 / buck_pressure(sample) - 1.0).abs() < 0.015
  }
}

test "a lower relative humidity doesn't make air drier" {
  expect not air(32, 55).is_clearly_drier_than(air(22, 85))
  expect air(8, 95).is_clearly_drier_than(air(18, 75))
}

test "air needs a margin of a tenth" {
  expect air(20, 72).is_clearly_drier_than(air(20, 80))
  expect not air(20, 72.1).is_clearly_drier_than(air(20, 80))
}

test "clearly drier air is no moister by Buck's formula" (outdoors: Air, room: Air) {
  if outdoors.is_clearly_drier_than(room) {
    expect buck_pressure(outdoors) <= buck_pressure(room)
      and buck_grams(outdoors) <= buck_grams(room)
  }
}
