# Notes

## Open questions about the spec
None.

## Rules that must always hold
They hold for every call and every kind of air. If I allow gaps, they go by the levels that remain,
though every pressure still has to be in order.

1. A profile whose pressures are out of order is refused, and I'm told the exact level. A sound
   profile, which is one within all of README.md's limits, is never refused.
2. If a parcel is still buoyant at the last level, I'm told that its top is unknown, and am never
   given a made-up one.
3. No starting height that was tried has more energy than the one that was chosen, and a level
   that's left out is never chosen.
4. The fast answers match the plain version's, within the tolerances that README.md gives.
5. The warming that I'm told is enough to clear every blocking layer that's listed, and noticeably
   less isn't.
6. I never get a NaN, an infinity or a negative energy, whatever the profile.
7. The same air in the same profile gets exactly the same answer, however I ask. It doesn't matter
   which other parcels or profiles are lifted with it, whether it's a level's, the mixed layer's or
   my own, or whether I allow gaps in a sounding that has none. Rule 8 is the only exception.
8. The mixed air is never blocked under the highest level at or under its layer's top. If that level
   isn't the first, its blocking layers, inhibition and warming may differ from those of my own air.
9. The mixed air comes from its layer alone. Changing a level above the first one at or over the
   layer's top never changes it.
10. I'm always warned of a profile that ends low or has a wide gap, and of no other.

## Other rules
- Only air that's never free has nothing to release, and it has nothing even if enough warming would
  give it energy. Air with no energy and an unknown top has blocking layers and a warming.
- A cap above a shallow buoyant layer is still listed as blocking, so the inhibition can be larger
  than in tools that stop counting at the first buoyant level.
- A parcel within 0.001 K of its surroundings is neither buoyant nor blocked, so one such level
  parts two blocking layers.
- Buoyancy below the cloud base adds no energy, and doesn't offset a blocking layer. It does make
  the top unknown if the profile ends there.
- Humidity is over liquid water, even below freezing, and a dew point above the temperature is
  refused.
- A humidity too small for an F32 (about 1e-36%) counts as perfectly dry, and makes no cloud.
- A level within a billionth of a hPa under the mixed layer's top counts as at the top, and the layer
  ends there. So a depth that small gives the first level's air, as 0 does. If several levels are
  that close to the top, on either side, blocking counts from the highest, even at a depth of 0.
- Mixed air that would be supersaturated keeps its temperature. Its vapor is kept 0.01% under the
  limit, so that it's never refused as air of my own.
- A bad profile is refused even if I give no airs, and even if its mixed layer would be too shallow
  or too hot.
- If I allow gaps, the first level can't lack its humidity even at 400 hPa or less. If no other
  level remains, any other fault is named before the missing level, except too much vapor.
