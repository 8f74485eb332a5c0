import ./column { Column }
import ./profile { Level }
import ./tests/plain

test "the cloud base matches the plain version's, down to the least humidity" {
  humidity = each(100.0, 99.9, 60.0, 10.0, 1.0, 1e-3, 1e-12, 2e-36)
  start = Level { pressure: 1200.0, temperature: each(-150.0, -40.0, 10.0, 48.0), humidity }
  levels = [start, Level { pressure: 0.001, temperature: 0.0, humidity: 0.0 }]
  expected = plain.parcel_at(start).cloud_base(0.001) else panic("no cloud")

  column = Column.new(levels)
  parcels = Parcels(column.blocks[0])
  expect F64(parcels.base[0]).is_near((1000.0 / expected).ln(), 5e-6)
  expect parcels.base[1] == no_base
}

// Once the cloud has dried out at about 200 K, this is a thousandth of a kelvin.
test "the entropy matches the plain version's, up to the most vapor" {
  (pressure, temperature) = each((1200.0, 55.0), (1000.0, 46.0), (300.0, 30.0), (10.0, -15.0))
  saturating = 100.0 * pressure / plain.saturation_pressure(temperature + 273.15)
  share = each(0.001, 0.01, 0.02, 0.035, 0.06, 0.08, 0.0999)
  start = Level { pressure, temperature, humidity: share * saturating }
  levels = [start, Level { pressure: 0.001, temperature: 0.0, humidity: 0.0 }]

  parcel = plain.parcel_at(start)
  cloud = parcel.lifted_dry(parcel.cloud_base(0.001) else panic("no cloud"))
  expected = (cloud.equivalent_temperature() / 273.15).ln()
  expect F64(Parcels(Column.new(levels).blocks[0]).entropy[0]).is_near(expected, 5e-6)
}
