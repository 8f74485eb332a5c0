import ./column { Column }
import ./profile { Level }
import ./tests/plain

test "the cloud base matches the plain version's, down to the least humidity" {
  humidity = each(100.0, 99.9, 60.0, 10.0, 1.0, 1e-3, 1e-12, 2e-36)
  start = Level { pressure: 1200.0, temperature: each(-150.0, -40.0, 10.0, 48.0), humidity }
  levels = [start, Level { pressure: 0.001, temperature: 0.0, humidity: 0.0 }]
  expected = plain.parcel_at(start).cloud_base(0.001) else panic("no cloud")

  column = Column.new(levels)
  parcels = Parcels(column.blocks[0])
  expect F64(parcels.base[0]).is_near((1000.0 / expected).ln(), 5e-6)
  expect parcels.base[1] == no_base
}
