# Reviews

## 2027-01-09, of ba98876

**No bug was found.** Triples are pressure in hPa, temperature in °C and dew point in °C, and "the
day" is the one in tests/soundings.stet.

### What was tried
All of it went through built programs, which aren't committed.
- 400,000 new profiles, against the plain version: rounded readings, standard levels only, exact
  adiabats, isothermal and saturated layers, absurd ones, and ones built to stay within 0.004 to 2 K
  of a known parcel. Each went through `analyze`, `lift`, `lift_airs`, `lift_mixed` and
  `analyze_with_gaps`, and each warming was applied and lifted again, even for a neutral parcel.
- 3,000 longer ones of up to 6,000 levels, some rounded as a balloon reports them, and 81,000 whose
  pressures nearly tie.
- Gaps at each edge, markers, wrong units, empty lists, and timings at other sizes and depths.
- README.md's examples, in a new program that adds the package. It builds, runs and proves.

The package only differed from the plain version where rounding decides: for air within rounding of
both saturation and the last level, and at a jump in temperature between levels that are about
0.001 hPa apart or less. Such a jump changed the top, the blocking layers or the warming in about a
tenth of 1,000 profiles from `soundings.flawed`, whose pressures can be a last digit apart. With
pressures at least a part in 10^11 apart, it did so in 13 of 80,000, each time for a saturated air
of the caller's own. No instrument gives such levels.

### For the owner to decide
Each of these follows a written rule or could fairly be wanted, but could hurt a user. Worst first.

1. **Missing temperatures can hide a whole storm, with a top that looks sure.** The day has 2,363
   J/kg and a top at 12,543 m. With NaN temperatures at 500, 300 and 200 hPa, `analyze_with_gaps`
   gives 38 J/kg and a top at 3,825 m. With NaNs from 700 hPa up, it gives 5 J/kg, a top at 1,641 m
   and a warming of 0. That's what the ticket asks, but nothing in the answer shows it, and
   README.md only warns of a lost cap or an unknown top. Should a wide gap be refused or reported?
2. **Air that's given its warming can still be capped.** Take (1000, 30, 18.5), (900, 22, 14),
   (800, 13, 8), (700, 12, -6), (500, -4.5, -25), (300, -30, -50), (200, -50, -67). The surface
   parcel's warming is 0.84. Given to `lift_airs`, (1000, 30.84, 18.5) has 104 J/kg of inhibition,
   up from 23, and needs 5.08 more. The warming only clears the layers under the old top, as NOTES.md
   says, but it could be read as the warming that starts a storm. This happened to 4 of 8,927
   blocked parcels in model profiles.
3. **Markers such as -99.9 pass as readings,** since they're within the limits. With
   (300, -99.9, NaN) as its level 6, the day has 10,506 J/kg. With a dew point of -99.9 at the
   ground, its surface parcel is never free. Humidities given from 0 to 1 pass too, and give no
   energy. README.md only says that "a marker such as -999 is refused".
4. **A line with no temperature can still refuse the sounding.** Add (850, NaN, NaN) after the day's
   level at 850 hPa, as a line with only wind might be, and it's out of order at level 3. The ticket
   says "as if that line weren't there". This is the open question in NOTES.md.
5. **Air with no energy can have a warming.** (1000, 30, -5), (950, 27, -5), (850, 14, -10) gives no
   energy, an unknown top and a warming of 1.46. NOTES.md says that air with no energy has nothing to
   release, but the package only says so of air that's never free. The answer seems the better one,
   since there may be energy above the last level, so it may be the note that should change.
6. **Stable air isn't cheap in a huge profile,** though README.md says that it costs little more than
   reading it. A million levels at -20 °C take 0.03 s at a depth of 0, 2.5 s at the usual depth and
   14 s with all of them tried. At 6,000 levels, each takes 0.1 ms.

## 2027-01-09, of 4f5576b

**No bug was found.** The code is the same as in the review above, so this one looked elsewhere.
Triples and "the day" are as they are there.

### What was tried
All of it went through built programs, which aren't committed.
- **A second reference,** written in Python, in case the plain version shares a mistake in its code.
  It judged 444,000 ascents of levels, mixed layers and the caller's own air, in deserts, at the
  poles, on mountains and in absurd profiles, up to 0.001 hPa. Each warming was also checked at the
  very top of the highest blocking layer, and against smaller ones. The only differences were four
  cloud bases, for humidities under 1e-36%, which NOTES.md counts as dry. 19,000 mixed airs match too.
- **Other physics.** With an integrated lapse rate in place of Bolton's formula, 3,676 surface
  parcels' energies are within 0.9% if they're over 1,000 J/kg, and otherwise within 15 J/kg.
- **Other builds.** 72,000 answers are the same to the last digit with AVX-512, with only AVX2, on
  one core, in a development build and in JavaScript. So are the 1,600 that were tried in Wasm.
  This machine's toolchain can't build for arm64, so that wasn't tried.
- **Batches,** with bad, empty and one-level profiles among good ones, with very uneven sizes, and
  called from several threads at once.
- **Input that's meant to be slow,** such as airs that share no band, or subnormal vapor. One call
  for many airs was always the faster. The worst was 60,000 levels of random temperatures, at 9 s.
- A sounding that's cut off at each level, reversed or given twice, and `stet release` of the
  package and of a program that adds it.

### For the owner to decide
Each of these follows a written rule, but could hurt a user. Worst first. The six above still stand.

1. **A sounding that ends early can say that there's nothing to release.** With (1000, 27, 20) as its
   first level, the day's surface parcel has 1,491 J/kg, and needs a warming of 8.33. If the balloon
   bursts at 700 hPa, every energy is 0, and the answer is `:never_free` and `:nothing_to_release`,
   just as for stable air. README.md's example prints "It never rises by itself." The top is only
   unknown if the parcel is buoyant at the last level, so a profile that ends inside a cap gets no
   warning. Should a profile that ends that low have an answer of its own?
2. **One hot reading at the ground sets the mixed layer's warming.** Take (1000, 31, 20),
   (999, 30.9, 20), (900, 22, 18), (850, 17.5, 14), (700, 7, -6) and the day's last four levels.
   The mixed air needs a warming of 0.03. With 35 °C at the ground it needs 4.01, and with 38 °C it
   needs 7, for a blocking layer that's 9 m thick and takes 1 J/kg. So the hotter the ground, the
   more capped the day looks. The mixed air starts in the surroundings as they were measured, as
   README.md says. Should it rise through the mixed layer instead?
3. **One thick layer can hide a storm, with no gap at all.** (1000, 30, 22), (900, 21, 19),
   (130, -75, -85), (100, -75, -85) has no energy, and is never free. Add (342, -27, -33), which is
   on the straight line between its neighbors, and it has 2,039 J/kg. With each layer cut into 50,
   it has 2,548, and the day has 2,469 in place of 2,363. README.md only says that few levels give
   "a rough answer". The last review's first item is the same loss, so one rule could cover both.
4. **A little humidity in the stratosphere refuses the whole sounding.** Add a last level at 1 hPa
   and -3 °C to the day. With a humidity of 2% it's answered, and with 3% it's refused for too much
   vapor, though that level is far above any top.
5. **A batch may use only one core, if its long profiles are together.** 40 profiles of 30,000 levels
   at the start of 200,000 that have 10 levels take 1.4 s, against 1.6 s for a call for each.
