# Notes

## Open questions about the spec
- **What is "the warming needed"?** Taken as the least warming of the starting air, with its
  moisture and its surroundings unchanged, at which it's nowhere heavier than the air around it,
  up to the top of its highest blocking layer. Air with no energy has nothing to release, even if
  enough warming would give it some.
- **Which top counts when a parcel is buoyant in several layers?** The highest. So a cap above a
  shallow buoyant layer is still listed as blocking, and the inhibition can be larger than in tools
  that stop counting at the first buoyant level.
- **Are two equal pressures out of order?** Yes, since they give two temperatures for one height.
- **Which starting heights are tried?** Every level in the lowest 300 hPa, as is usual among
  forecasters. The caller can choose another depth.
- **How is condensation to be solved at each level?** Taken to leave the way of finding the root
  open, as long as it's found as the package runs, with one parcel in each lane. The parcels share
  three trial solutions at each level, and each finds its own root from those. There's no stored
  table of adiabats. Layers where no parcel could be buoyant are skipped.
- **What tolerance?** Energies match the plain version's within 1 J/kg plus 0.05%. Tops, blocking
  layers and warming needn't match if a parcel is within 0.003 K of neutral at some level.
- **Should a layer that's barely buoyant count for the top?** Any from 0.001 K does. So there,
  rounding can move a top by kilometers, and the inhibition and the warming with it, while the energy
  stays the same. A least energy for a layer would make such jumps rarer, but would change answers.

## Rules that must always hold
1. A profile whose pressures are out of order is refused, and I'm told the exact level. A sound
   profile, which is one within all of README.md's limits, is never refused.
2. If a parcel is still buoyant at the last level, I'm told that its top is unknown, and am never
   given a made-up one.
3. No starting height that was tried has more energy than the one that was chosen.
4. The fast answers match the plain version's within tolerance.
5. The warming that I'm told is enough to clear every blocking layer, and noticeably less isn't.
6. I never get a NaN, an infinity or a negative energy, whatever the profile.
7. A parcel's answer doesn't depend on which other parcels or profiles were lifted with it.

## Other rules
- A parcel within 0.001 K of its surroundings is neither buoyant nor blocked, so one such level
  parts two blocking layers.
- Buoyancy below the cloud base adds no energy, and doesn't offset a blocking layer. It does make
  the top unknown if the profile ends there.
- A level that's exactly `depth` above the first is tried. To allow for the rounding of decimals, so
  is one that's up to a billionth of a hPa beyond that.
- If no parcel has any energy, the most unstable one is the surface's.
- Humidity is over liquid water, even below freezing. Supersaturated air is refused, and so is a dew
  point above the temperature.
- A humidity too small for an F32 (about 1e-36%) counts as perfectly dry, and makes no cloud.
- Too much vapor is only reported for a profile that has no other fault, and then at the lowest
  level that has it. Air within 0.01% of the limit may fall on either side.
