import ./parcel { Parcels }
import ./profile { Level }
import ./tests/plain
import ./tests/soundings

fn path_from(levels: [Level], level: Size) -> List<Point> {
  column = Column.new(levels)
  var solver = Solver(column.blocks[0], Parcels(column.blocks[0]).entropy)
  block = column.blocks[level / lanes]
  path_of(column, edit solver, Parcels(block).at(block, level))
}

// Compares some parcels with the plain version at each level.
fn expect_plain_buoyancy(levels: [Level]) {
  for start in 0..min(levels.size, 32) by 5 {
    path = path_from(levels, start)
    parcel = plain.parcel_at(levels[start])
    base = parcel.cloud_base(levels[levels.size - 1].pressure) else 0.0
    for point in plain.path(levels, parcel) {
      at = levels.find_where(level => level.pressure == point.pressure) else continue
      if path.first_where(step => step.level == at) is some(found) {
        expect F64(found.buoyancy).is_near(point.buoyancy, 0.002)
      } else {
        expect point.buoyancy <= 0.0 or point.pressure > base
      }
    }
  }
}

test "buoyancy matches the plain version at each level, however far apart" (seed: u32, count: u8) {
  expect_plain_buoyancy(soundings.weather(seed, 2 + count % 40))
}

test "buoyancy matches the plain version in absurd profiles" (seed: u32) {
  expect_plain_buoyancy(soundings.nonsense(seed))
}

test "a path ends once its cloud can't be buoyant again" {
  levels = [1000.0, 900.0, 800.0, 700.0, 600.0].map(pressure => Level {
    pressure,
    temperature: 0.0,
    humidity: 100.0,
  })

  expect path_from(levels, 0).last()?.level == 1
}

expect positive_mean(1.0, 3.0) == 2.0
expect positive_mean(2.0, -2.0) == 0.5 and positive_mean(-3.0, 1.0) == 0.125
expect positive_mean(-1.0, -3.0) == 0.0 and positive_mean(0.0, 0.0) == 0.0
