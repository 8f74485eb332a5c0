import parcels

test "by day the most unstable air moves to the ground, and the cap gives way" {
  expect parcels.analyze(sounding(21.0)).most_unstable.level == 1

  noon = parcels.analyze(sounding(31.0)).most_unstable
  expect noon.level == 0 and not noon.blocking.is_empty()
  expect noon.warming is :degrees(needed) and 31.0 + needed < 36.0
  expect parcels.analyze(sounding(36.0)).most_unstable.blocking.is_empty()
}

test "the damp reading adds a lot to the surface's energy, and little to the mixed layer's" {
  (usual, damp) = (sounding(31.0), damp_sounding())
  expect parcels.lift(damp, 0).energy > 1.5 * parcels.lift(usual, 0).energy
  expect parcels.lift_mixed(usual) is :lifted(_, before)
    and parcels.lift_mixed(damp) is :lifted(_, after)
    and after.energy.is_near(before.energy, 0.05 * before.energy)
}

test "the early burst and the lost signal each hide much of the storm, and each is warned of" {
  whole = parcels.analyze(sounding(31.0)).most_unstable
  expect whole.energy > 2000.0 and not whole.warnings.ends_low and not whole.warnings.wide_gap

  burst = parcels.analyze(sounding(31.0)[..8]).most_unstable
  expect burst.energy < 0.5 * whole.energy and burst.warnings.ends_low

  patchy = parcels.analyze(patchy_sounding()).most_unstable
  expect patchy.energy < 100.0 and patchy.warnings.wide_gap
}
