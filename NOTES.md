# Notes

## Open questions about the spec
None.

## Rules that must always hold
1. A profile whose pressures are out of order is refused, and I'm told the exact level. A sound
   profile, which is one within all of README.md's limits, is never refused.
2. If a parcel is still buoyant at the last level, I'm told that its top is unknown, and am never
   given a made-up one.
3. No starting height that was tried has more energy than the one that was chosen.
4. The fast answers match the plain version's within tolerance.
5. The warming that I'm told is enough to clear every blocking layer, and noticeably less isn't.
6. I never get a NaN, an infinity or a negative energy, whatever the profile.
7. A parcel's answer doesn't depend on which other parcels or profiles were lifted with it.
8. The same air gets exactly the same ascent, whether it's a level's, the mixed layer's or my own.
   Only the mixed air's blocking layers, inhibition and warming may differ, and only if the level in
   rule 13 isn't the first.
9. The mixed air comes from its layer alone. Changing a level above the first one at or over the
   layer's top never changes it.
10. A sounding with no gap gets exactly the same answer, whether I allow gaps or not.
11. A level that's left out is never the most unstable start.
12. I'm always warned of a profile that ends low or has a wide gap, and of no other.
13. The mixed air is never blocked under the highest level at or under its layer's top, and its
    warming clears every layer that's listed.

Rules 1, 2, 4 to 7 and 12 hold for the mixed layer and for air of my own too. Rules 1 to 7 and 12
hold when I allow gaps, and the last level is then the last that remains.

## Other rules
- The warming is the least warming of the starting air, with its moisture and its surroundings
  unchanged, at which it's nowhere heavier than the air around it, up to the top of its highest
  blocking layer. For the mixed air, that only counts from the level in rule 13. Air with no energy
  has nothing to release, even if enough warming would give it some.
- If a parcel is buoyant in several layers, the highest top counts. So a cap above a shallow buoyant
  layer is still listed as blocking, and the inhibition can be larger than in tools that stop
  counting at the first buoyant level.
- A layer that's barely buoyant, by 0.001 K or more, still counts for the top. A least energy for a
  layer would only move the jump that README.md warns of.
- Two equal pressures are out of order, since they give two temperatures for one height.
- Every level in the lowest 300 hPa is tried, unless the caller chooses another depth. Neither the
  mixed layer nor air of my own competes for the most unstable start.
- Condensation is solved as the package runs, with one parcel in each lane. The parcels share three
  trial solutions at each level, and each finds its own root from those. There's no stored table of
  adiabats. Layers where no parcel could be buoyant are skipped.
- Energies match the plain version's within 1 J/kg plus 0.05%. Tops, blocking layers and warming
  needn't match if a parcel is within 0.003 K of neutral at some level.
- A parcel within 0.001 K of its surroundings is neither buoyant nor blocked, so one such level
  parts two blocking layers.
- Buoyancy below the cloud base adds no energy, and doesn't offset a blocking layer. It does make
  the top unknown if the profile ends there.
- A level that's exactly `depth` above the first is tried. To allow for the rounding of decimals, so
  is one that's up to a billionth of a hPa beyond that.
- If no parcel has any energy, the most unstable one is the surface's.
- Humidity is over liquid water, even below freezing. Supersaturated air is refused, and so is a dew
  point above the temperature.
- A humidity too small for an F32 (about 1e-36%) counts as perfectly dry, and makes no cloud.
- Too much vapor is only reported for a profile that has no other fault, and then at the lowest
  level that has it. Air within 0.01% of the limit may fall on either side.

### Air of my own
- An air starts at its own pressure, anywhere from the first level's to the last level's, in the
  surroundings as they were measured. Its level is the highest one at or under the start.
- Air that starts heavier than its surroundings is blocked from the start, unless it's never free.
  Its warming is counted from the temperature that I gave.
- A bad profile refuses the whole call, even with no airs. A bad air spoils only its own answer. I'm
  told the first limit that it breaks, of pressure, temperature, humidity and vapor, and only if it
  breaks none, that it's outside the profile.
- One call for many airs is faster than a call for each.

### The mixed layer
- The mixed air has the layer's mean potential temperature and mean mixing ratio. Both are averaged
  over pressure, and are linear in pressure between levels. It starts at the first level's pressure,
  and if it would be supersaturated there, it keeps its temperature and has a humidity of 100%.
- A level within a billionth of a hPa under the layer's top counts as at the top, and the layer ends
  there. So a depth that small gives the first level's air, as 0 does.
- If several levels are within a billionth of a hPa of the top, on either side, blocking is counted
  from the highest of them, even at a depth of 0.
- A profile that ends under the top is too shallow, and mixed air over 100 °C is too hot. Neither is
  a refusal, and a bad profile is refused before either is looked at.
- The mixed air's vapor is kept 0.01% under the limit, so that it's never refused as air of my own.

### Gaps
- Gaps are only allowed when I ask, in one profile's analysis, at any depth. Only a NaN temperature
  or humidity is a gap. A NaN dew point gives such a humidity, and an impossible one, such as -999,
  gives an infinite humidity, which is refused.
- A level with no temperature is left out, whatever its humidity, and the analysis is exactly that
  of the levels that remain. Its pressure still has to be in range and in order.
- A level with a temperature but no humidity is perfectly dry at 400 hPa or less. Lower down it's
  refused, since a guess there could hide a cap.
- The first level can have no gap, even at 400 hPa or less. If no other level remains, level 1 is
  missing. Any other fault is named before that, except too much vapor.
- An ascent's level, a refusal's level and the energies go by my own list. A level that's left out,
  and is within the depth, is listed with an energy of 0.
