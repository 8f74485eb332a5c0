# parcels: which air will rise

A Stet package that lifts imaginary parcels of air through profiles of pressure, temperature and
humidity, one parcel in each SIMD lane. It finds their cloud bases and tops, their storm energy, the
layers that block them, the warming needed to get past those, and the most unstable starting height.
It also lifts the mixed layer, and air of your own, such as a forecast, and can analyze a sounding
that has gaps.

Add it to your program with `stet add PATH/TO/THIS/FOLDER weather/parcels`, and then:

```stet
import weather/parcels { Level }

fn main() {
  // From the ground up: pressure in hPa, temperature in °C and relative humidity in percent.
  levels = [
    Level { pressure: 1000.0, temperature: 30.0, humidity: 65.0 },
    Level { pressure: 850.0, temperature: 18.0, humidity: 75.0 },
    Level { pressure: 800.0, temperature: 20.0, humidity: 25.0 },
    Level { pressure: 700.0, temperature: 10.0, humidity: 25.0 },
    Level { pressure: 500.0, temperature: -10.0, humidity: 30.0 },
    Level { pressure: 300.0, temperature: -38.0, humidity: 30.0 },
  ]

  parcel = parcels.analyze(levels).most_unstable
  Console.print("{parcel.energy.to_fixed(0)} J/kg, from {parcel.start.pressure} hPa")
  match parcel.top {
    :at(top) => Console.print("The cloud reaches {top.height.to_fixed(0)} m.")
    :unknown => Console.print("It's still rising at the last level.")
    :never_free => Console.print("It never rises by itself.")
  }

  if parcel.warnings.ends_low { Console.print("The profile ends low, so it may hide a storm.") }
  if parcel.warnings.wide_gap { Console.print("It has a wide gap, which may hide a storm.") }
}
```

demo/main.stet follows one place through a summer day, lifts a mixed layer and some forecasts, and
prints every part of each answer, including both warnings. Build it with
`stet build demo/main.stet -o tmp/demo`, and run `tmp/demo`.

## Calls

| Call | What it returns |
|-|-|
| `analyze(levels, depth = 300.0)` | Lifts the air of each level within `depth` hPa of the first. Returns the `surface` and `most_unstable` ascents, and the `energies` of all that were tried. |
| `analyze_all(profiles, depth = 300.0)` | The same for many profiles, on all cores. Each one is `:analyzed(analysis)` or `:refused(refusal)`. |
| `analyze_with_gaps(levels, depth = 300.0)` | The same as `analyze`, for one sounding in which a NaN marks a missing temperature or humidity. |
| `lift(levels, level)` | The ascent of one level's air. |
| `lift_airs(levels, airs)` | Lifts air of your own, each given as a `Level`. Each one, in order, is `:lifted(ascent)` or `:bad_air(fault)`. |
| `lift_mixed(levels, depth = 100.0)` | Mixes the lowest `depth` hPa, and lifts that. It's `:lifted(air, ascent)`, `:too_shallow` or `:too_hot`. |
| `lift_mixed_all(profiles, depth = 100.0)` | The same for many profiles, on all cores. Each one is `:answered(mixed_layer)` or `:refused(refusal)`. |
| `Level.from_dewpoint(pressure, temperature, dewpoint)` | A level, from a dew point in °C. |

An `Ascent` has these parts. Each place has a `pressure` in hPa, and a `height` in meters above the
first level.

| Part | Meaning |
|-|-|
| `level`, `start` | The index of the highest level at or under the parcel's start, and where it starts. |
| `cloud_base` | Where cloud forms (LCL), or none if it hasn't by the last level. |
| `top` | `:at(place)`, the highest place where the cloud stops being buoyant (EL). It's `:unknown` if the parcel is still buoyant at the last level, and otherwise `:never_free` if the cloud is buoyant nowhere in the profile. |
| `energy` | The work that buoyancy does above the cloud base (CAPE), in J/kg. If the top is unknown, it's only counted up to the last level. |
| `blocking`, `inhibition()` | Each layer below the top where the parcel is heavier than its surroundings, with the energy that it takes to cross, and their total (CIN). A parcel that's never free has none, and mixed air has none under its layer's highest level. |
| `warming` | `:degrees(d)`, the least warming of the starting air that clears those layers, plus 0.004 °C for error, rounded up to 0.01 °C. Otherwise it's `:nothing_to_release`, or `:out_of_reach` if that would pass 100 °C. |
| `warnings` | `ends_low` if the profile's last pressure is over 300 hPa, and `wide_gap` if two neighboring levels are more than 200 hPa apart, to a billionth of a hPa. A profile can have both. |

**A storm may be hidden when either warning is given,** even if the parcel is never free or its top
looks sure. A balloon that bursts inside a cap reads as stable air, and one straight line across a
gap can miss all the buoyancy in it. The warnings go by the whole profile, wherever the parcel starts,
and they refuse nothing and change no number. Their absence is no guarantee, since a storm can also
be hidden in a narrower gap, or above 300 hPa.

**The top can jump.** It's the top of the highest layer where the cloud is buoyant at all, even by
0.001 K. If that layer is barely buoyant, a tiny change in the input, or just rounding, can move the
top by kilometers. The blocking layers, the inhibition and the warming jump with it, while the energy
hardly changes.

**The warming only clears the listed layers.** Warmed air may be buoyant higher up than before, and
so be blocked by a further cap. To check, give the warmed air to `lift_airs` with the same moisture,
and repeat until its warming is 0:

```stet
// The same dew point at a higher temperature is a lower humidity.
temperature = air.temperature + degrees
drying = Level.from_dewpoint(air.pressure, temperature, air.temperature).humidity / 100.0
again = parcels.lift_airs(levels, [Level { ..air, temperature, humidity: air.humidity * drying }])
```

`lift_airs` counts blocking from the start. So for mixed air, go by the layers that it lists above
the mixed layer's highest level, and not by its warming.

A bad profile fails with a `Refusal { level, fault }`, whose level counts from 0. A profile needs at
least two levels, with strictly falling pressures from 1200 to 0.001 hPa, temperatures from -150 to
100 °C, humidities from 0 to 100%, and vapor that's at most a tenth of each level's pressure.

**Any value within those limits is believed,** even humidities that were given from 0 to 1, which
read as very dry air. A marker for a missing reading, such as -99.9, could be a true one, and can make
up a storm or hide one. So such markers must first become NaNs, which `analyze_with_gaps` can take.

### A sounding with gaps

```stet
nan = F64.nan()
sounding = [
  Level.from_dewpoint(1000.0, 18.0, 15.0),
  Level.from_dewpoint(975.0, nan, nan),  // This level is left out.
  Level.from_dewpoint(925.0, 22.0, 19.0),
  Level.from_dewpoint(700.0, 10.0, -6.0),
  Level.from_dewpoint(300.0, -38.0, nan),  // This one is perfectly dry.
]

analysis = parcels.analyze_with_gaps(sounding)
Console.print("Level {analysis.most_unstable.level} is the most unstable.")  // It's level 2.
```

- A level with no temperature is left out, whatever its humidity, and the analysis is exactly that
  of the levels that remain. So a cap that only that level showed is lost, and if the last
  temperatures are missing, the profile ends sooner and the top may be unknown. The
  `warnings` go by the levels that remain.
- A level with a temperature but no humidity is perfectly dry at 400 hPa or less. Lower down it's
  refused, since a guess there could hide a cap.
- The first level can have no gap. If no other level remains, level 1 is `:missing`.
- An ascent's `level`, a refusal's `level` and the `energies` go by your own list. A level that's
  left out, and is within the depth, is listed with an energy of 0, and is never the most unstable.
- Only a NaN temperature or humidity is a gap, and a NaN dew point gives such a humidity. A marker
  that's outside the limits, such as -999, is refused, also as a dew point, but -99.9 is believed.
  Every pressure has to be in range and in order, even that of a level that's left out, so a NaN there
  is refused.

A sounding with no gap gets exactly the answer that `analyze` gives. No other call allows gaps.

### Air of your own

```stet
// What would this afternoon's air do in this morning's sounding?
forecasts = [Level.from_dewpoint(1000.0, 34.0, 20.0), Level.from_dewpoint(900.0, 22.0, 18.0)]
for outcome in parcels.lift_airs(levels, forecasts) {
  match outcome {
    :lifted(ascent) => Console.print("{ascent.energy.to_fixed(0)} J/kg")
    :bad_air(fault) => Console.print("{fault}")
  }
}
```

An air starts at its own pressure, anywhere from the first level's to the last level's. The
surroundings stay as measured, and heights still count from the first level. Air that starts heavier
than its surroundings is blocked from the start, unless it's never free, and its warming counts from
the temperature that you gave.

A bad profile fails the whole call. A bad air only gets an `AirFault` of its own, which is the first
that it has of `:bad_pressure`, `:bad_temperature`, `:bad_humidity`, `:too_much_vapor` and
`:outside_profile`.

### The mixed layer

```stet
// One damp reading at the ground hardly changes this.
match parcels.lift_mixed(levels) {
  :lifted(air, ascent) =>
    Console.print("{air.temperature.to_fixed(1)} °C, {ascent.energy.to_fixed(0)} J/kg")
  :too_shallow => Console.print("The profile ends under the layer's top.")
  :too_hot => Console.print("The mixed air would be over 100 °C.")
}
```

The mixed air has the layer's mean potential temperature and mean mixing ratio, averaged over
pressure, so crowded levels don't count for more. It starts at the first level's pressure, with a
humidity of at most 100%, and rises through the air as it was measured. A depth of 0 gives the first
level's air.

Its blocking only counts from the highest level at or under the layer's top, to a billionth of a hPa,
since the air under that is part of what was mixed. A blocking layer that's wholly under that level
isn't listed, and one that crosses it begins there, with only the energy above. The warming is the
least at which the air is nowhere heavier than its surroundings, from that level to the top of its
highest blocking layer, and is 0 if none is left. All else is exactly what the same air gets as your
own. If that level is the first, all of it is, so hot ground can still cap the mixed air of a
profile that has no other level in the layer.

Neither of these kinds of parcel competes for `most_unstable`.

## The physics

A parcel cools along a dry adiabat until it's saturated. At each level after that, the package
solves for the temperature at which it keeps its equivalent potential temperature (Bolton 1980). Its
rain falls out at once, it never freezes, and it doesn't mix with its surroundings. Buoyancy
compares virtual temperatures, and is taken to be linear in log pressure between the start, the levels
and the cloud base, so a profile with few levels gives a rough answer.

## Speed

Parcels are stepped 16 at a time, and only through the layers where one of them could be buoyant, so
stable air costs little more than reading it. They share the costly part of each level's equation,
as condensation.stet explains. In stormy air, `analyze` takes time in proportion to the levels tried
times the levels in all, which is about 0.7 s for a profile of 200,000 levels.

bench/office.stet is a forecast office's run. These are its times on four cores of a shared Intel
Xeon with AVX-512, including the time to read and drop the answers. With only AVX2 they're about 1.1
times as long.

| Work | Time |
|-|-:|
| 12 batches of 200,000 profiles of 50 levels | 0.55 to 0.85 s |
| 12 batches of 50,000 profiles of 137 levels | 0.25 to 0.35 s |
| 200 soundings of 3,000 to 6,000 levels, one call at a time | 20 to 30 ms |

Its peak is 346 MB, nearly all of which is its own profiles and the answers. An `Outcome` takes 232
bytes, with 8 more for each level tried and 40 for each blocking layer. bench/main.stet times other
sizes, and compares their energies with the plain version's.

`analyze_with_gaps` first copies the sounding, so on those 200 it takes about 1.2 times as long.

bench/forecasts.stet times the other calls on the same machine. `lift_airs` uses one core. It reads
the profile once, and its airs share their rows and their solver.

| Work | One call | A call for each |
|-|-:|-:|
| `lift_airs`, 10,000 airs in 9 levels | 4 ms | 9 ms |
| `lift_airs`, 10,000 airs in 137 levels | 6 ms | 18 ms |
| `lift_airs`, 10,000 airs in 6,000 levels | 125 ms | 420 ms |
| `lift_mixed_all`, 200,000 profiles of 50 levels | 70 ms | |
| `lift_mixed_all`, 50,000 profiles of 137 levels | 30 ms | |

## What's proved

The rules below hold for every input, but none of them says that a parcel's numbers are right. The
amount of its energy, where its cloud base and top are, its blocking layers and its warming are only
tested. So is the accuracy of the vapor and the buoyancy that these rules go by, and of the shortcut
that skips stable air.

- **Refusals.** `analyze`, `lift`, `lift_airs` and `lift_mixed` refuse every profile that's outside
  the limits above, and no other. They name the lowest faulty level, and a fault that it really has.
  Too much vapor is only named if the profile has no other fault. `lift` also refuses a level that
  isn't in the profile.
- **The levels that are tried** are just those within the depth, to a billionth of a hPa. Each one's
  listed energy comes from lifting its own air, or is 0 if it was skipped as stable.
- **The chosen start** has the greatest of the `energies`, and is the lowest of any that tie. It has
  the energy that's listed for it, and so does the surface parcel.
- **No parcel's `energy` is a NaN, an infinity or negative.** The sum would count a NaN buoyancy as
  none and a huge one as 1000 K, and that neither ever arises is only tested. So is this rule for a
  blocking layer's energy and for `inhibition()`.
- **The top is unknown** just when the parcel is buoyant at the last level, unless the last layer
  was skipped as stable. For air of your own and the mixed layer, this is only tested.
- **The warnings.** Every ascent, from every call, is warned that the profile ends low or has a wide
  gap just when it does. If gaps are allowed, that goes by the levels that remain.
- **Air of your own** gets one outcome each, in order. A bad air is told its first fault. Any other
  starts at its own pressure, and its `level` is the highest at or under that. If it's a level's air,
  it gets exactly the ascent that `lift` gives that level. That the other airs in the call never
  change an ascent is only tested.
- **The mixed layer** is too shallow just when the profile ends under its top, to a billionth of a
  hPa. Its air starts at the first level's pressure, and doesn't depend on any level above the first
  one at or over the top. A depth of 0 gives exactly the first level's air, and also its ascent,
  unless the next level is within a billionth of a hPa. That the means are right, and when they're
  too hot, are only tested.
- **The mixed air is never blocked under its layer's highest level,** if that's above the first: no
  blocking layer begins at a greater pressure. That the layers above it are all listed, and that the
  warming clears them, are only tested.
- **A batch** gives each profile, in order, exactly the answer or the refusal that it gets alone. So
  the rules above hold for `analyze_all` and `lift_mixed_all` too.
- **`analyze_with_gaps`** allows two gaps and no others, both only above the first level: a missing
  temperature, and a missing humidity at 400 hPa or less. Any other fault is refused as above, even
  in the pressure of a level that's left out. So is a sounding in which only the first level remains.
  Which dew points give a gap is only tested.
- **The answer with gaps** is exactly what `analyze` gives the levels that remain, with a missing
  humidity taken as 0. Its levels, and a refusal's, go by your own list. A level that's left out is
  never chosen, and is listed with 0 if it's within the depth. With no gap, the answer or the refusal
  is exactly `analyze`'s.
- **No call panics,** short of running out of memory or being given a depth or a level that the next
  section rules out. Every call that takes a profile ends.

A program that uses the package proves again the conditions that its parts ask of each other, which
adds about 15 seconds to its first `stet prove` or release.

## What's checked at run time

A `depth` can't be negative or a NaN, and `lift`'s level can't be negative. Those are their types,
so a caller that can't be proved to keep to them gets a guard of its own, which panics.

## What's only tested

tests/plain.stet is the plain version, which lifts one parcel at a time in F64 and solves by
bisection. It's checked against steam tables, the standard atmosphere and an integrated lapse rate,
but not against another program or real soundings. On generated profiles, both ordinary and absurd:

- Energies match the plain version's within 1 J/kg plus 0.05%, and so does the chosen start's with
  the plain version's greatest. On bench/main.stet's sample, they differ by under 0.1 J/kg.
- Buoyancy matches within 0.002 K, and cloud bases within 0.25 m.
- Tops and the edges of blocking layers match as closely as that buoyancy allows, and warming within
  0.02 °C. The warming clears the plain version's layers, and 0.02 °C less doesn't. These aren't
  compared for a parcel that's within 0.003 K of neutral at some level or at its cloud base, where
  rounding can make or unmake a whole layer.
- A parcel that's given its warming and lifted again meets none of its old layers, even if it's that
  close to neutral, or its need is barely over a hundredth.
- Tops, blocking layers and warming match as closely on whole soundings of up to 6,000 levels. Any
  levels that are that close to neutral are first warmed a little, so that no sounding is skipped.
- The top is unknown just when the plain version's parcel is buoyant at the last level, unless it's
  within 0.002 K of neutral there, and the screen for stable air never rules out a buoyant cloud.
- The limit on vapor is within 0.01% of a tenth, over the whole range of pressures and temperatures.
- Energies and inhibitions match known areas within 0.25 J/kg, from a thousand levels to a million.
- A level that's exactly at the depth is tried, with pressures of up to six decimals.
- Every place is inside the profile, and they're in order by both height and pressure.
- The solver's trials reach their targets, over the whole range of entropies and pressures.
- No height, pressure, warming or blocking layer's energy is a NaN, an infinity or negative.
- A parcel gets exactly the same answer alone as in a row of others, and an air as in a list of
  others, good or bad.
- The ascents of mixed air and of your own match as closely as a level's, and their start counts as
  one more place where they may be too close to neutral.
- The mixed air matches the plain version's within 0.01 °C and 0.05 points of humidity. Given to
  `lift_airs`, it's accepted, and gets exactly the same ascent, but for the blocking under the
  layer's highest level and a warming that's no less.
- A sounding with gaps matches the plain version of the same one cleaned by hand, as closely as any.
- A NaN dew point gives a NaN humidity, and at a temperature within the limits, no other does.
