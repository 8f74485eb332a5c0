import ./profile { Level }
import ./tests/plain

// Dry air at 0 °C, over the whole range of pressures.
fn even_levels() -> List<Level> {
  List.filled_by(40, at => Level {
    pressure: 1200.0 * (-0.3589 * F64(at)).exp(),
    temperature: 0.0,
    humidity: 0.0,
  })
}

test "a root matches the plain version's, for any cloud anywhere in its band" (
  start: u8,
  warmth: u16,
  place: u8,
) {
  levels = even_levels()
  first = start % levels.size
  var cloud = plain.saturated(levels[first].pressure, 123.15 + F64(warmth % 2000) / 10.0)
  while cloud.vapor_pressure > 0.1 * cloud.pressure {
    cloud = plain.saturated(cloud.pressure, cloud.temperature - 1.0)
  }

  entropy = F32((cloud.equivalent_temperature() / 273.15).ln())
  middle = entropy + band_width * (F32(place % 11) / 10.0 - 0.5)
  column = Column.new(levels)
  var band = Band {}
  band.cover(column, middle, 0, 2)
  for at in first..levels.size {
    expected = cloud.lifted_moist(levels[at].pressure).virtual_temperature() - 273.15
    found = band.blocks[at / 16].buoyancy(at % 16, entropy - middle)
    expect F64(found).is_near(expected, 0.001)
  }
}

// Bands are also solved at levels far below their clouds' bases, where nothing reads the roots.
test "every band that a parcel can be in has finite roots at every level" {
  levels = even_levels()
  column = Column.new(levels)
  var band = Band {}
  for hundredths in -100..=600 {
    band.cover(column, F32(hundredths) / 100.0, 0, 2)
    for roots in band.blocks {
      expect roots.terms.all(row => row.all(term => term.is_finite()))
    }
  }
}

// A trial only depends on its band and its pressure, so this covers all that a profile can ask for.
test "Newton's method and bisection each put every trial on its target" {
  column = Column.new(even_levels())
  for hundredths in -100..=600 {
    middle = F32(hundredths) / 100.0
    for block in column.blocks {
      for trials in [try_clouds(block, middle), evaluate(block, middle, bisect(block, middle))] {
        expect are_on_target(block, trials)
        expect trials.all(trial => trial.offset.all(offset => offset.is_finite()))
      }
    }
  }
}

test "a block has the same roots, whatever was solved before it" {
  levels = even_levels()
  column = Column.new(levels)
  var whole = Band {}, pieces = Band {}
  whole.cover(column, 0.2, 0, 2)
  pieces.cover(column, each(F32(0.2), 0.3), each(0, 1, 2), 2)
  pieces.cover(column, 0.2, 1, 1)
  pieces.cover(column, 0.2, 1, 2)
  for at in 1..=2 { expect pieces.blocks[at - pieces.first] == whole.blocks[at] }
}
