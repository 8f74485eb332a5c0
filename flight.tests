import ./profile { Level }
import ./tests/plain
import ./tests/soundings

// Flies a row from the ground, and compares some of its lanes with the plain version at each level.
fn expect_plain_buoyancy(levels: [Level]) {
  column = Column.new(levels)
  last = levels.size - 1
  flight = fly(column, Parcels.from_levels(column, 0, last), 0, last)
  for lane in 0..min(levels.size, lanes) by 5 {
    for point in plain.path(levels, plain.parcel_at(levels[lane])) {
      at = levels.find_where(level => level.pressure == point.pressure) else continue
      if flight.buoyancy.get(at) is some(row) {
        expect F64(row[lane]).is_near(point.buoyancy, 0.002)
      } else {
        expect point.buoyancy <= 0.0
      }
    }
  }
}

test "buoyancy matches the plain version at each level, however far apart" (seed: u32, count: u8) {
  expect_plain_buoyancy(soundings.weather(seed, 2 + count % 40))
}

test "buoyancy matches the plain version in absurd profiles" (seed: u32) {
  expect_plain_buoyancy(soundings.nonsense(seed))
}

test "a flight ends once no parcel can be buoyant again" {
  levels = [1000.0, 700.0, 400.0, 100.0].map(pressure => Level {
    pressure,
    temperature: 0.0,
    humidity: 0.0,
  })

  column = Column.new(levels)
  expect fly(column, Parcels.from_levels(column, 0, 0), 0, 3).buoyancy.size == 2
}

expect positive_mean(1.0, 3.0) == 2.0
expect positive_mean(2.0, -2.0) == 0.5 and positive_mean(-3.0, 1.0) == 0.125
expect positive_mean(-1.0, -3.0) == 0.0 and positive_mean(0.0, 0.0) == 0.0
