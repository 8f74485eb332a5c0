# parcels: which air will rise

A Stet package that lifts imaginary parcels of air through profiles of pressure, temperature and
humidity, one parcel in each SIMD lane. It finds their cloud bases and tops, their storm energy, the
layers that block them, the warming needed to get past those, and the most unstable starting height.

Add it to your program with `stet add PATH/TO/THIS/FOLDER weather/parcels`, and then:

```stet
import weather/parcels { Level }

fn main() {
  // From the ground up: pressure in hPa, temperature in °C and relative humidity in percent.
  levels = [
    Level { pressure: 1000.0, temperature: 30.0, humidity: 65.0 },
    Level { pressure: 850.0, temperature: 18.0, humidity: 75.0 },
    Level { pressure: 800.0, temperature: 20.0, humidity: 25.0 },
    Level { pressure: 700.0, temperature: 10.0, humidity: 25.0 },
    Level { pressure: 500.0, temperature: -10.0, humidity: 30.0 },
    Level { pressure: 300.0, temperature: -38.0, humidity: 30.0 },
  ]

  parcel = parcels.analyze(levels).most_unstable
  Console.print("{parcel.energy.to_fixed(0)} J/kg, from {parcel.start.pressure} hPa")
  match parcel.top {
    :at(top) => Console.print("The cloud reaches {top.height.to_fixed(0)} m.")
    :unknown => Console.print("It's still rising at the last level.")
    :never_free => Console.print("It never rises by itself.")
  }
}
```

demo/main.stet follows one place through a summer day, and prints every part of the answer. Build it
with `stet build demo/main.stet -o tmp/demo`, and run `tmp/demo`.

## Calls

| Call | What it returns |
|-|-|
| `analyze(levels, depth = 300.0)` | Lifts the air of each level within `depth` hPa of the first. Returns the `surface` and `most_unstable` ascents, and the `energies` of all that were tried. |
| `analyze_all(profiles, depth = 300.0)` | The same for many profiles, on all cores. Each one is `:analyzed(analysis)` or `:refused(refusal)`. |
| `lift(levels, level)` | The ascent of one level's air. |
| `Level.from_dewpoint(pressure, temperature, dewpoint)` | A level, from a dew point in °C. |

An `Ascent` has these parts. Each place has a `pressure` in hPa, and a `height` in meters above the
first level.

| Part | Meaning |
|-|-|
| `level`, `start` | The index of the level that the parcel starts from, and that place. |
| `cloud_base` | Where cloud forms (LCL), or none if it hasn't by the last level. |
| `top` | `:at(place)`, the highest place where the cloud stops being buoyant (EL). It's `:unknown` if the parcel is still buoyant at the last level, and otherwise `:never_free` if the cloud is buoyant nowhere in the profile. |
| `energy` | The work that buoyancy does above the cloud base (CAPE), in J/kg. If the top is unknown, it's only counted up to the last level. |
| `blocking`, `inhibition()` | Each layer below the top where the parcel is heavier than its surroundings, with the energy that it takes to cross, and their total (CIN). A parcel that's never free has none. |
| `warming` | `:degrees(d)`, the least warming of the starting air that clears those layers, plus 0.004 °C for error, rounded up to 0.01 °C. Otherwise it's `:nothing_to_release`, or `:out_of_reach` if that would pass 100 °C. |

**The top can jump.** It's the top of the highest layer where the cloud is buoyant at all, even by
0.001 K. If that layer is barely buoyant, a tiny change in the input, or just rounding, can move the
top by kilometers. The blocking layers, the inhibition and the warming jump with it, while the energy
hardly changes.

A bad profile fails with a `Refusal { level, fault }`, whose level counts from 0. A profile needs at
least two levels, with strictly falling pressures from 1200 to 0.001 hPa, temperatures from -150 to
100 °C, humidities from 0 to 100%, and vapor that's at most a tenth of each level's pressure.

## The physics

A parcel cools along a dry adiabat until it's saturated. At each level after that, the package
solves for the temperature at which it keeps its equivalent potential temperature (Bolton 1980). Its
rain falls out at once, it never freezes, and it doesn't mix with its surroundings. Buoyancy
compares virtual temperatures, and is taken to be linear in log pressure between the levels and the
cloud base, so a profile with few levels gives a rough answer.

## Speed

Parcels are stepped 16 at a time, and only through the layers where one of them could be buoyant, so
stable air costs little more than reading it. They share the costly part of each level's equation,
as condensation.stet explains. In stormy air, `analyze` takes time in proportion to the levels tried
times the levels in all, which is about 0.7 s for a profile of 200,000 levels.

bench/office.stet is a forecast office's run. These are its times on four cores of a shared Intel
Xeon with AVX-512, including the time to read and drop the answers. With only AVX2 they're about 1.1
times as long.

| Work | Time |
|-|-:|
| 12 batches of 200,000 profiles of 50 levels | 0.55 to 0.85 s |
| 12 batches of 50,000 profiles of 137 levels | 0.25 to 0.35 s |
| 200 soundings of 3,000 to 6,000 levels, one call at a time | 20 to 30 ms |

Its peak is 346 MB, nearly all of which is its own profiles and the answers. An `Outcome` takes 232
bytes, with 8 more for each level tried and 40 for each blocking layer. bench/main.stet times other
sizes, and compares their energies with the plain version's.

## What's proved

These hold for every input. The proofs are about the package's own F32 arithmetic, and that it
matches the physics is only tested.

- **Refusals.** `analyze` and `lift` answer just when the profile is within the limits above, and
  `lift`'s level is in it. Otherwise they name the lowest faulty level, and a fault that it really
  has. Too much vapor is only named if there's no other fault, at the lowest level that has it, and
  never for a level with no humidity. A level's vapor is worked out by the package's own
  approximations, whose accuracy is only tested.
- **The levels that are tried** are just those within the depth, to a billionth of a hPa. Each one's
  listed energy comes from lifting its own air, or is 0 if a screen for stable air ruled it out.
  That the amount is right, and that the screen is, are only tested.
- **The chosen start** is the lowest with the greatest of the `energies`. It has the energy that's
  listed for it, and so does the surface parcel.
- **No parcel's `energy` is a NaN, an infinity or negative.** This rests on the sum counting a
  buoyancy as at most 1000 K, and a NaN as none. That neither ever arises is only tested, by the
  comparisons below. It doesn't cover a blocking layer's energy.
- **The unknown top.** A top is only unknown if the parcel is buoyant at the last level, as the
  package works that out. If it is buoyant there, the top is unknown, unless the same screen had
  ruled out its cloud in the last layer.
- **A batch** gives each profile, in order, exactly the answer or the refusal that `analyze` gives
  it, so all of this holds for `analyze_all` too.
- **No call panics,** short of running out of memory, and `analyze`, `analyze_all` and `lift` always
  end.

A program that uses the package proves again the conditions that its parts ask of each other, which
adds about 15 seconds to its first `stet prove` or release.

## What's checked at run time

A `depth` can't be negative or a NaN, and `lift`'s level can't be negative. Those are their types,
so a caller that can't be proved to keep to them gets a guard of its own, which panics.

## What's only tested

tests/plain.stet is the plain version, which lifts one parcel at a time in F64 and solves by
bisection. It's checked against steam tables, the standard atmosphere and an integrated lapse rate,
but not against another program or real soundings. On generated profiles, both ordinary and absurd:

- Energies match the plain version's within 1 J/kg plus 0.05%, and so does the chosen start's with
  the plain version's greatest. On bench/main.stet's sample, they differ by under 0.1 J/kg.
- Buoyancy matches within 0.002 K, and cloud bases within 0.25 m.
- Tops and the edges of blocking layers match as closely as that buoyancy allows, and warming within
  0.02 °C. The warming clears the plain version's layers, and 0.02 °C less doesn't. These aren't
  compared for a parcel that's within 0.003 K of neutral at some level or at its cloud base, where
  rounding can make or unmake a whole layer.
- A parcel that's given its warming and lifted again meets none of its old layers, even if it's that
  close to neutral, or its need is barely over a hundredth.
- Tops, blocking layers and warming match as closely on whole soundings of up to 6,000 levels. Any
  levels that are that close to neutral are first warmed a little, so that no sounding is skipped.
- The top is unknown just when the plain version's parcel is buoyant at the last level, unless it's
  within 0.002 K of neutral there, and the screen for stable air never rules out a buoyant cloud.
- The limit on vapor is within 0.01% of a tenth, over the whole range of pressures and temperatures.
- Energies and inhibitions match known areas within 0.25 J/kg, from a thousand levels to a million.
- A level that's exactly at the depth is tried, with pressures of up to six decimals.
- Every place is inside the profile, and they're in order by both height and pressure.
- The solver's trials reach their targets, over the whole range of entropies and pressures.
- No height, pressure, warming or blocking layer's energy is a NaN, an infinity or negative.
- A parcel gets exactly the same answer alone as in a row of others.
