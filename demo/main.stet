// Follows one place through a summer day. The air aloft stays the same while the ground warms up.
// Then it lifts the mixed layer of a sounding with one damp reading, and some forecasts at dawn.

import parcels { Altitude, Ascent, Level }

// Pressure in hPa, and temperature and dew point in °C. The warm air at 800 hPa is a cap.
const aloft: List<(F64, F64, F64)> = [
  (925.0, 22.0, 19.0),
  (850.0, 17.0, 14.0),
  (800.0, 18.0, 2.0),
  (700.0, 10.0, -6.0),
  (600.0, 0.0, -14.0),
  (500.0, -10.0, -25.0),
  (400.0, -22.0, -36.0),
  (300.0, -38.0, -50.0),
  (250.0, -47.0, -58.0),
  (200.0, -56.0, -67.0),
  (150.0, -60.0, -75.0),
  (100.0, -63.0, -80.0),
]

fn sounding(ground_temperature: F64) -> List<Level> {
  var levels: List<Level> = [Level.from_dewpoint(1000.0, ground_temperature, 20.0)]
  for (pressure, temperature, dewpoint) in aloft {
    levels.push(Level.from_dewpoint(pressure, temperature, dewpoint))
  }

  levels
}

// Noon, with no levels between 700 and 100 hPa.
fn patchy_sounding() -> List<Level> {
  sounding(31.0).filter(level => not (100.0 < level.pressure < 700.0))
}

fn main() {
  show_the_day()
  show_mixed_layer()
  show_forecasts()
}

fn show_the_day() {
  var scrambled = sounding(31.0)
  scrambled.swap(4, 5)
  cases: List<(Text, List<Level>)> = [
    ("Dawn, 21 °C", sounding(21.0)),
    ("Noon, 31 °C", sounding(31.0)),
    ("Afternoon, 36 °C", sounding(36.0)),
    ("The balloon burst at 400 hPa", copy sounding(31.0)[..8]),
    ("The signal was lost from 700 to 100 hPa", patchy_sounding()),
    ("Two lines were swapped", scrambled),
  ]

  for at, outcome in parcels.analyze_all(cases.map(((_, levels)) => levels)) {
    Console.print(cases[at].0)
    match outcome {
      :analyzed(analysis) => print_ascent(analysis.most_unstable, "most unstable air")
      :refused(refusal) => Console.print("  {refusal}")
    }
  }
}

// Noon, with a dew point at the ground that's 3 °C too high.
fn damp_sounding() -> List<Level> {
  var levels = sounding(31.0)
  levels[0] = Level.from_dewpoint(1000.0, 31.0, 23.0)
  levels.insert(1, Level.from_dewpoint(998.0, 30.8, 20.0))
  levels
}

fn show_mixed_layer() {
  Console.print("Noon with one damp reading, the surface's air")
  print_ascent(parcels.lift(damp_sounding(), 0))

  Console.print("The same, with the lowest 100 hPa mixed")
  match parcels.lift_mixed(damp_sounding()) {
    :lifted(air, ascent) => {
      Console.print(
        "  mixed air          {air.temperature.to_fixed(1)} °C, {air.humidity.to_fixed(0)}%"
      )
      print_ascent(ascent)
    }
    :too_shallow => Console.print("  the profile ends inside the layer")
    :too_hot => Console.print("  the mixed air is too hot")
  }
}

// Pressure in hPa, and temperature and dew point in °C. The last is under the ground.
const forecasts: List<(F64, F64, F64)> = [
  (1000.0, 28.0, 20.0),
  (990.0, 35.0, 20.0),
  (1010.0, 35.0, 20.0),
]

fn show_forecasts() {
  airs = forecasts.map(
    ((pressure, temperature, dewpoint)) => Level.from_dewpoint(pressure, temperature, dewpoint)
  )
  for at, outcome in parcels.lift_airs(sounding(21.0), airs) {
    Console.print(
      "A forecast of {airs[at].temperature} °C at {airs[at].pressure} hPa, in the dawn sounding"
    )
    match outcome {
      :lifted(ascent) => print_ascent(ascent)
      :bad_air(fault) => Console.print("  {fault}")
    }
  }
}

fn print_ascent(ascent: Ascent, start: Str = "start") {
  Console.print("  {start.pad_end(19)}{place(ascent.start)}")
  Console.print("  cloud base         {ascent.cloud_base.map(base => place(base)) else "none"}")
  top = match ascent.top {
    :at(altitude) => place(altitude)
    :unknown => "unknown"
    :never_free => "none"
  }

  Console.print("  cloud top          {top}")
  Console.print("  energy             {ascent.energy.to_fixed(0)} J/kg")
  for layer in ascent.blocking {
    span = "{place(layer.bottom)} to {place(layer.top)}"
    Console.print("  blocked            {span}, {layer.energy.to_fixed(0)} J/kg")
  }

  warming = match ascent.warming {
    :degrees(degrees) => "{degrees.to_fixed(2)} °C"
    :nothing_to_release => "nothing to release"
    :out_of_reach => "out of reach"
  }

  Console.print("  warming needed     {warming}")
  if ascent.warnings.ends_low { Console.print("  may hide a storm   the profile ends low") }
  if ascent.warnings.wide_gap {
    Console.print("  may hide a storm   the profile has a wide gap")
  }
}

fn place(altitude: Altitude) -> Text {
  "{altitude.height.to_fixed(0)} m ({altitude.pressure.to_fixed(0)} hPa)"
}
