import parcels

test "by day the most unstable air moves to the ground, and the cap gives way" {
  expect parcels.analyze(sounding(21.0)).most_unstable.level == 1

  noon = parcels.analyze(sounding(31.0)).most_unstable
  expect noon.level == 0 and not noon.blocking.is_empty()
  expect noon.warming is :degrees(needed) and 31.0 + needed < 36.0
  expect parcels.analyze(sounding(36.0)).most_unstable.blocking.is_empty()
}
