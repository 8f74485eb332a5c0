# parcels: which air will rise

This Stet package tells you whether the air over a place could make a thunderstorm, and what's
holding it back.

Forecasters judge that by imagining a *parcel*, which is a small body of air, and lifting it through
the measured atmosphere. The parcel cools quickly until cloud forms in it, and then more slowly.
Wherever it's warmer than its surroundings, it's *buoyant* and rises by itself, and that is what
drives a storm. A layer of warm air aloft, called a *cap*, can block it until the day is hot enough.

You give the package a *profile*, which is a list of levels from the ground up, each with a
pressure, a temperature and a humidity. A profile that a balloon measured is also called a
*sounding*. The package lifts the air of each level near the ground, and finds the most unstable,
which is the one with the most energy for a storm. It tells you where that air's cloud begins and
ends, which layers block it, and how much warming would get it past them. It can also lift the mixed
air near the ground, or air of your own, and it's fast enough for a forecast model's whole grid.

## A first storm

Make a program, and add this package to it:

```sh
stet new forecast tool empty
cd forecast
stet add PATH/TO/THIS/FOLDER weather/parcels
```

Put this in src/main.stet. It analyzes a summer day.

```stet
import weather/parcels { Level }

fn main() {
  // From the ground up: the pressure in hPa, then the temperature and the dew point in °C.
  levels = [
    Level.from_dewpoint(1000.0, 31.0, 20.0),
    Level.from_dewpoint(925.0, 22.0, 17.0),
    Level.from_dewpoint(850.0, 17.0, 12.0),
    Level.from_dewpoint(800.0, 18.0, 2.0),  // This warm air is the cap.
    Level.from_dewpoint(700.0, 10.0, -6.0),
    Level.from_dewpoint(500.0, -10.0, -25.0),
    Level.from_dewpoint(300.0, -38.0, -50.0),
    Level.from_dewpoint(200.0, -56.0, -67.0),
    Level.from_dewpoint(100.0, -63.0, -80.0),
  ]

  parcel = parcels.analyze(levels).most_unstable
  Console.print("The air at {parcel.start.pressure} hPa has {parcel.energy.to_fixed(0)} J/kg.")
  if parcel.cloud_base is some(base) {
    Console.print("Its cloud begins at {base.height.to_fixed(0)} m.")
  }

  match parcel.top {
    :at(top) => Console.print("The cloud reaches {top.height.to_fixed(0)} m.")
    :unknown => Console.print("It's still rising at the last level.")
    :never_free => Console.print("It never rises by itself.")
  }

  for cap in parcel.blocking {
    span = "{cap.bottom.height.to_fixed(0)} to {cap.top.height.to_fixed(0)} m"
    Console.print("A cap from {span} takes {cap.energy.to_fixed(0)} J/kg to cross.")
  }

  if parcel.warming is :degrees(degrees) {
    Console.print("It would get through if it were {degrees.to_fixed(2)} °C warmer.")
  }

  if parcel.warnings.ends_low { Console.print("The profile ends low, so it may hide a storm.") }
  if parcel.warnings.wide_gap { Console.print("It has a wide gap, which may hide a storm.") }
}
```

`stet run` then prints:

```text
The air at 1000 hPa has 2363 J/kg.
Its cloud begins at 1395 m.
The cloud reaches 12543 m.
A cap from 1641 to 2506 m takes 21 J/kg to cross.
It would get through if it were 4.33 °C warmer.
```

So the air at the ground has the energy for a storm over 12 km tall, and the cap holds it down until
it warms from 31 °C to a little over 35 °C.

demo/main.stet follows one place through a summer day, lifts a mixed layer and some forecasts, and
prints every part of each answer, including both warnings. In this package's folder, build it with
`stet build demo/main.stet -o tmp/demo`, and run `tmp/demo`.

## Calls

| Call | What it returns |
|-|-|
| `analyze(levels, depth = 300.0)` | Lifts the air of each level within `depth` hPa of the first. Returns the `surface` and `most_unstable` ascents, and the `energies` of all that were tried. |
| `analyze_all(profiles, depth = 300.0)` | The same for many profiles, on all cores. Each one is `:analyzed(analysis)` or `:refused(refusal)`. |
| `analyze_with_gaps(levels, depth = 300.0)` | The same as `analyze`, for one sounding in which a NaN marks a missing temperature or humidity. |
| `lift(levels, level)` | The ascent of one level's air. |
| `lift_airs(levels, airs)` | Lifts air of your own, each given as a `Level`. Each one, in order, is `:lifted(ascent)` or `:bad_air(fault)`. |
| `lift_mixed(levels, depth = 100.0)` | Mixes the lowest `depth` hPa, and lifts that. It's `:lifted(air, ascent)`, `:too_shallow` or `:too_hot`. |
| `lift_mixed_all(profiles, depth = 100.0)` | The same for many profiles, on all cores. Each one is `:answered(mixed_layer)` or `:refused(refusal)`. |
| `Level.from_dewpoint(pressure, temperature, dewpoint)` | A level, from a dew point in °C. |

If you have a relative humidity in percent, write `Level { pressure, temperature, humidity }`. A
depth includes its own end, to a billionth of a hPa. If several levels tie for the most energy, the
lowest is the most unstable, so if none has any, it's the surface.

An `Ascent` has these parts. Each place has a `pressure` in hPa, and a `height` in meters above the
first level.

| Part | Meaning |
|-|-|
| `level`, `start` | The index of the highest level at or under the parcel's start, and where it starts. |
| `cloud_base` | Where cloud forms (LCL), or none if it hasn't by the last level. |
| `top` | `:at(place)`, the highest place where the cloud stops being buoyant (EL). It's `:unknown` if the parcel is still buoyant at the last level, and otherwise `:never_free` if the cloud is buoyant nowhere in the profile. |
| `energy` | The work that buoyancy does above the cloud base (CAPE), in J/kg. If the top is unknown, it's only counted up to the last level. |
| `blocking`, `inhibition()` | Each layer below the top where the parcel is heavier than its surroundings, with the energy that it takes to cross, and their total (CIN). A parcel that's never free has none, and mixed air has none under its layer's highest level. |
| `warming` | `:degrees(d)`, the least warming of the starting air that leaves it nowhere heavier than its surroundings, up to the top of those layers. Its moisture and surroundings stay the same. The figure has 0.004 °C added for error, and is rounded up to 0.01 °C. It's `:nothing_to_release` if the parcel is never free, and `:out_of_reach` if the air would pass 100 °C. |
| `warnings` | `ends_low` if the profile's last pressure is over 300 hPa, and `wide_gap` if two neighboring levels are more than 200 hPa apart, to a billionth of a hPa. A profile can have both. |

**A storm may be hidden when either warning is given,** even if the parcel is never free or its top
looks sure. A balloon that bursts inside a cap reads as stable air, and one straight line between
two distant levels can miss all the buoyancy there. The warnings go by the whole profile, wherever
the parcel starts, and they refuse nothing and change no number. Their absence is no guarantee,
since a storm can also be hidden between closer levels, or above 300 hPa.

**The top can jump.** It's the top of the highest layer where the cloud is buoyant at all, even by
0.001 K. If that layer is barely buoyant, a tiny change in the input, or just rounding, can move the
top by kilometers. The blocking layers, the inhibition and the warming jump with it, while the
energy hardly changes.

**The warming only clears the listed layers.** Warmed air may be buoyant higher up than before, and
so be blocked by a further cap. To check, give the warmed air to `lift_airs` with the same moisture,
and repeat until its warming is 0:

```stet
// The same dew point at a higher temperature is a lower humidity.
temperature = air.temperature + degrees
drying = Level.from_dewpoint(air.pressure, temperature, air.temperature).humidity / 100.0
again = parcels.lift_airs(levels, [Level { ..air, temperature, humidity: air.humidity * drying }])
```

`lift_airs` counts blocking from the start. So for mixed air, go by the layers that it lists above
the mixed layer's highest level, and not by its warming.

### The limits on a profile

A bad profile fails with a `Refusal { level, fault }`, whose level counts from 0. A profile needs at
least two levels, with strictly falling pressures from 1200 to 0.001 hPa, temperatures from -150 to
100 °C, humidities from 0 to 100%, and vapor that's at most a tenth of each level's pressure. Too
much vapor is only named if the profile has no other fault.

**A little humidity in the high stratosphere is too much vapor,** since the air there is so thin. A
level at 1 hPa and -3 °C is accepted with a humidity of 2%. With 3% the whole profile is refused,
even if that level is far above any cloud.

**Any value within those limits is believed,** even humidities that were given from 0 to 1, which
read as very dry air. A marker for a missing reading, such as -99.9, could be a true one, and can
make up a storm or hide one. So such markers must first become NaNs, which `analyze_with_gaps` can
take.

### A sounding with gaps

A gap is a missing reading, which you mark with a NaN.

```stet
nan = F64.nan()
sounding = [
  Level.from_dewpoint(1000.0, 18.0, 15.0),
  Level.from_dewpoint(975.0, nan, nan),  // This level is left out.
  Level.from_dewpoint(925.0, 22.0, 19.0),
  Level.from_dewpoint(700.0, 10.0, -6.0),
  Level.from_dewpoint(300.0, -38.0, nan),  // This one is perfectly dry.
]

analysis = parcels.analyze_with_gaps(sounding)
Console.print("Level {analysis.most_unstable.level} is the most unstable.")  // It's level 2.
```

- A level with no temperature is left out, whatever its humidity, and the analysis is exactly that
  of the levels that remain. So a cap that only that level showed is lost, and if the last
  temperatures are missing, the profile ends sooner and the top may be unknown. The
  `warnings` go by the levels that remain.
- A level with a temperature but no humidity is perfectly dry at 400 hPa or less. Lower down it's
  refused, since a guess there could hide a cap.
- The first level can have no gap. If no other level remains, level 1 is `:missing`.
- An ascent's `level`, a refusal's `level` and the `energies` go by your own list. A level that's
  left out, and is within the depth, is listed with an energy of 0, and is never the most unstable.
- Only a NaN temperature or humidity is a gap, and a NaN dew point gives such a humidity. A marker
  that's outside the limits, such as -999, is refused, also as a dew point, but -99.9 is believed.
  Every pressure has to be in range and in order, even that of a level that's left out, so a NaN
  there is refused.

A sounding with no gap gets exactly the answer that `analyze` gives. No other call allows gaps.

### Air of your own

```stet
// What would this afternoon's air do in this morning's sounding?
forecasts = [Level.from_dewpoint(1000.0, 34.0, 20.0), Level.from_dewpoint(900.0, 22.0, 18.0)]
for outcome in parcels.lift_airs(levels, forecasts) {
  match outcome {
    :lifted(ascent) => Console.print("{ascent.energy.to_fixed(0)} J/kg")
    :bad_air(fault) => Console.print("{fault}")
  }
}
```

An air starts at its own pressure, anywhere from the first level's to the last level's. The
surroundings stay as measured, and heights still count from the first level. Air that starts heavier
than its surroundings is blocked from the start, unless it's never free, and its warming counts from
the temperature that you gave.

A bad profile fails the whole call. A bad air only gets an `AirFault` of its own, which is the first
that it has of `:bad_pressure`, `:bad_temperature`, `:bad_humidity`, `:too_much_vapor` and
`:outside_profile`.

### The mixed layer

```stet
// One damp reading at the ground hardly changes this.
match parcels.lift_mixed(levels) {
  :lifted(air, ascent) =>
    Console.print("{air.temperature.to_fixed(1)} °C, {ascent.energy.to_fixed(0)} J/kg")
  :too_shallow => Console.print("The profile ends under the layer's top.")
  :too_hot => Console.print("The mixed air would be over 100 °C.")
}
```

The mixed air has the layer's mean potential temperature and mean mixing ratio, averaged over
pressure, so crowded levels don't count for more. Both are taken to be linear in pressure between
levels. The air starts at the first level's pressure, with a humidity of at most 100%, and rises
through the profile as it was measured. A depth of 0 gives the first level's air.

Its blocking only counts from the highest level at or under the layer's top, to a billionth of a
hPa, since the air under that is part of what was mixed. A blocking layer that's wholly under that
level isn't listed, and one that crosses it begins there, with only the energy above. The warming is
the least at which the air is nowhere heavier than its surroundings, from that level to the top of
its highest blocking layer, and is 0 if none is left. All else is exactly what the same air gets as
your own. If that level is the first, all of it is, so hot ground can still cap the mixed air of a
profile that has no other level in the layer.

Neither of these kinds of parcel competes for `most_unstable`.

## The physics

A parcel cools along a dry adiabat until it's saturated. At each level after that, the package
solves for the temperature at which it keeps its equivalent potential temperature (Bolton 1980). Its
rain falls out at once, it never freezes, and it doesn't mix with its surroundings. Buoyancy
compares virtual temperatures, and is taken to be linear in log pressure between the start, the
levels and the cloud base, so a profile with few levels gives a rough answer.

## Speed

Parcels are stepped 16 at a time, one in each SIMD lane, and only through the layers where one of
them could be buoyant. There's no stored table of adiabats. The parcels share three trial solutions
at each level, and each finds its own root from those, as condensation.stet explains.

`analyze` takes time in proportion to the levels tried times the levels in all. In stormy air,
that's about 0.7 s for a profile of 200,000 levels. Stable air is much cheaper, but its time grows
in the same way. A stable sounding of 6,000 levels takes about 0.2 ms, and a million stable levels
take several seconds at the usual depth.

bench/office.stet is a forecast office's run. These are its times on four cores of a shared Intel
Xeon with AVX-512, including the time to read and drop the answers. With only AVX2 they're about 1.1
times as long.

| Work | Time |
|-|-:|
| 12 batches of 200,000 profiles of 50 levels | 0.55 to 0.85 s |
| 12 batches of 50,000 profiles of 137 levels | 0.25 to 0.35 s |
| 200 soundings of 3,000 to 6,000 levels, one call at a time | 20 to 30 ms |

Its peak is 346 MB, nearly all of which is its own profiles and the answers. An `Outcome` takes 232
bytes, with 8 more for each level tried and 40 for each blocking layer. bench/main.stet times other
sizes, and compares their energies with the plain version's.

`analyze_with_gaps` first copies the levels that remain, so it takes a little longer than `analyze`.

bench/forecasts.stet times the other calls on the same machine. `lift_airs` uses one core. It reads
the profile once, and its airs share their rows and their solver, so one call for many airs is
faster than a call for each.

| Work | One call | A call for each |
|-|-:|-:|
| `lift_airs`, 10,000 airs in 9 levels | 4 ms | 9 ms |
| `lift_airs`, 10,000 airs in 137 levels | 6 ms | 18 ms |
| `lift_airs`, 10,000 airs in 6,000 levels | 125 ms | 420 ms |
| `lift_mixed_all`, 200,000 profiles of 50 levels | 70 ms | |
| `lift_mixed_all`, 50,000 profiles of 137 levels | 30 ms | |

## What's proved

These rules hold for every input. They go by the package's own figures for vapor and buoyancy, and
none says that a parcel's numbers are right.

- A profile is refused just when it's outside the limits, at its lowest faulty level and for a fault
  that it really has. `lift` also refuses a level that isn't there.
- The levels that are tried are just those within the depth. Each one's energy comes from lifting
  its own air, or is 0 if it was skipped as stable. The most unstable is the lowest with the
  greatest energy, and its ascent and the surface's have the energies that are listed.
- No ascent's `energy` is a NaN, an infinity or negative.
- A level's top is unknown just when its air is buoyant at the last level, unless the last layer was
  skipped as stable.
- Every ascent has each warning just when it applies.
- Each air of your own gets one outcome, in order, which is its first fault or an ascent from its
  own pressure and level. A level's air gets exactly the ascent that `lift` gives that level.
- A mixed layer is too shallow just when the profile ends under its top. Its air starts at the first
  level's pressure, and depends on no level above the first one at or over the top. If the layer
  holds more than one level, no blocking layer begins under the highest.
- A mixed layer of depth 0 is exactly the first level's air. It has that level's ascent too, unless
  the next level is within a billionth of a hPa.
- A batch gives each profile, in order, exactly the answer or the refusal that it gets alone.
- `analyze_with_gaps` allows just the gaps that are described above, and gives exactly what
  `analyze` gives the levels that remain, numbered by your own list. A level that's left out is
  never chosen, and has an energy of 0. With no gap, the answer or the refusal is exactly
  `analyze`'s.
- Every call that takes a profile ends, and none panics, short of running out of memory. The types
  rule out a negative level and a negative or NaN depth, so a caller that can't be proved to keep to
  them gets a guard of its own, which panics.

A program that uses the package proves some of this again, which adds 15 to 25 seconds to its first
`stet prove` or release.

## What's only tested

Every number in an answer is only tested. tests/plain.stet is the plain version, which lifts one
parcel at a time in F64 and solves by bisection. It's checked against steam tables, the standard
atmosphere and an integrated lapse rate, but not against another program or real soundings. The
package is compared with it for every kind of air, on generated profiles that are ordinary, absurd,
full of gaps or up to 6,000 levels long.

| What | How closely it matches the plain version |
|-|-|
| Energies, including the most unstable and those of blocking layers | 1 J/kg plus 0.05% |
| Buoyancy | 0.002 K |
| Cloud bases | 0.25 m |
| Tops, whether they're unknown, and the edges of blocking layers | As closely as that buoyancy allows |
| Warming | 0.02 °C |
| Mixed air, and whether it's too hot | 0.01 °C, and 0.05 points of humidity |
| The limit on vapor | 0.01%, so air that close to it may fall on either side |

Rounding can make or unmake a whole layer, so tops, blocking layers and warming needn't match in two
cases. One is a parcel that's within 0.003 K of neutral at a level, at its cloud base or, unless
it's a level's air, at its start. The other is a jump in temperature between levels that are about
0.001 hPa apart or less, which can give other layers than the plain version's.

These rules are also only tested:

- The warming clears the listed layers when the air is lifted again, and 0.02 °C less doesn't clear
  the plain version's.
- A parcel's answer doesn't depend on the other parcels or airs that are lifted with it.
- The shortcut for stable air never skips a buoyant cloud, and the solver always reaches its
  targets.
- The top of mixed air or your own is unknown just when it's buoyant at the last level.
- Mixed air is accepted as air of your own, and then has the same ascent, but for the blocking under
  its layer's highest level and a warming that's no less.
- Every place is inside the profile and in order. No height, pressure, warming, inhibition or
  blocking layer's energy is a NaN, an infinity or negative.
- No buoyancy is a NaN or over 1000 K. The sum of an energy would count those as none and as 1000 K.
- Energies and inhibitions stay within 0.25 J/kg of known areas, on up to a million levels.
- A level that's exactly at the depth counts as within it, for pressures of up to six decimals.
- A NaN dew point gives a gap, and at a temperature within the limits, no other dew point does.

## Working on the package

parcels.stet has the calls and their claims. They hand the work to survey.stet for a profile's own
levels, airs.stet for other air, mixing.stet for the mixed layer and gaps.stet for missing readings.
flight.stet then finds the parcels' energies, and path.stet and warming.stet find the rest of an
ascent. NOTES.md has the rules that must always hold.

To check a change, run `stet prove --thorough`, and then `stet test --thorough --scripts`.
