# Reviews

## 2027-01-09, of ba98876

**No bug was found.** Triples are pressure in hPa, temperature in °C and dew point in °C, and "the
day" is the one in tests/soundings.stet.

### What was tried
All of it went through built programs, which aren't committed.
- 400,000 new profiles, against the plain version: rounded readings, standard levels only, exact
  adiabats, isothermal and saturated layers, absurd ones, and ones built to stay within 0.004 to 2 K
  of a known parcel. Each went through `analyze`, `lift`, `lift_airs`, `lift_mixed` and
  `analyze_with_gaps`, and each warming was applied and lifted again, even for a neutral parcel.
- 3,000 longer ones of up to 6,000 levels, some rounded as a balloon reports them, and 81,000 whose
  pressures nearly tie.
- Gaps at each edge, markers, wrong units, empty lists, and timings at other sizes and depths.
- README.md's examples, in a new program that adds the package. It builds, runs and proves.

The package only differed from the plain version where rounding decides: for air within rounding of
both saturation and the last level, and at a jump in temperature between levels that are about
0.001 hPa apart or less. Such a jump changed the top, the blocking layers or the warming in about a
tenth of 1,000 profiles from `soundings.flawed`, whose pressures can be a last digit apart. With
pressures at least a part in 10^11 apart, it did so in 13 of 80,000, each time for a saturated air
of the caller's own. No instrument gives such levels.

### For the owner to decide
Each of these follows a written rule or could fairly be wanted, but could hurt a user. Worst first.

1. **Missing temperatures can hide a whole storm, with a top that looks sure.** The day has 2,363
   J/kg and a top at 12,543 m. With NaN temperatures at 500, 300 and 200 hPa, `analyze_with_gaps`
   gives 38 J/kg and a top at 3,825 m. With NaNs from 700 hPa up, it gives 5 J/kg, a top at 1,641 m
   and a warming of 0. That's what the ticket asks, but nothing in the answer shows it, and
   README.md only warns of a lost cap or an unknown top. Should a wide gap be refused or reported?
2. **Air that's given its warming can still be capped.** Take (1000, 30, 18.5), (900, 22, 14),
   (800, 13, 8), (700, 12, -6), (500, -4.5, -25), (300, -30, -50), (200, -50, -67). The surface
   parcel's warming is 0.84. Given to `lift_airs`, (1000, 30.84, 18.5) has 104 J/kg of inhibition,
   up from 23, and needs 5.08 more. The warming only clears the layers under the old top, as NOTES.md
   says, but it could be read as the warming that starts a storm. This happened to 4 of 8,927
   blocked parcels in model profiles.
3. **Markers such as -99.9 pass as readings,** since they're within the limits. With
   (300, -99.9, NaN) as its level 6, the day has 10,506 J/kg. With a dew point of -99.9 at the
   ground, its surface parcel is never free. Humidities given from 0 to 1 pass too, and give no
   energy. README.md only says that "a marker such as -999 is refused".
4. **A line with no temperature can still refuse the sounding.** Add (850, NaN, NaN) after the day's
   level at 850 hPa, as a line with only wind might be, and it's out of order at level 3. The ticket
   says "as if that line weren't there". This is the open question in NOTES.md.
5. **Air with no energy can have a warming.** (1000, 30, -5), (950, 27, -5), (850, 14, -10) gives no
   energy, an unknown top and a warming of 1.46. NOTES.md says that air with no energy has nothing to
   release, but the package only says so of air that's never free. The answer seems the better one,
   since there may be energy above the last level, so it may be the note that should change.
6. **Stable air isn't cheap in a huge profile,** though README.md says that it costs little more than
   reading it. A million levels at -20 °C take 0.03 s at a depth of 0, 2.5 s at the usual depth and
   14 s with all of them tried. At 6,000 levels, each takes 0.1 ms.
