import ./parcel { Parcels }
import ./profile { Level }
import ./tests/plain
import ./tests/soundings

// Compares some parcels with the plain version at each level.
fn expect_plain_buoyancy(levels: [Level]) {
  column = Column.new(levels)
  var solver = Solver(column)
  for start in 0..min(levels.size, 32) by 5 {
    block = column.blocks[start / lanes]
    path = ParcelPath(column, Parcels(block).at(block, start), levels[start].pressure)
    middle = solver.middle_for(path.parcel.entropy)
    edit band = solver.band_around(middle)
    band.cover(column, middle, 0, column.blocks.size - 1)

    for point in plain.path(levels, plain.parcel_at(levels[start])) {
      at = levels.find_where(level => level.pressure == point.pressure) else continue
      points = if at <= path.under_base {
        path.dry_points(column, at / lanes)
      } else {
        path.cloudy_points(band, at / lanes)
      }

      expect F64(points.buoyancy[at % lanes]).is_near(point.buoyancy, 0.002)
      if at > max(path.under_base, column.reach(path.parcel.entropy)) {
        expect point.buoyancy <= 0.0
      }
    }
  }
}

test "buoyancy matches the plain version at each level, however far apart" (seed: u32, count: u8) {
  expect_plain_buoyancy(soundings.weather(seed, 2 + count % 40))
}

test "buoyancy matches the plain version in absurd profiles" (seed: u32) {
  expect_plain_buoyancy(soundings.nonsense(seed))
}

test "a cloud's reach ends once it can't be buoyant again" {
  levels = [1000.0, 900.0, 800.0, 700.0, 600.0].map(pressure => Level {
    pressure,
    temperature: 0.0,
    humidity: 100.0,
  })

  column = Column.new(levels)
  expect column.reach(Parcels(column.blocks[0]).entropy[0]) == 1
}

expect positive_mean(1.0, 3.0) == 2.0
expect positive_mean(2.0, -2.0) == 0.5 and positive_mean(-3.0, 1.0) == 0.125
expect positive_mean(-1.0, -3.0) == 0.0 and positive_mean(0.0, 0.0) == 0.0
