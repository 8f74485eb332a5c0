// Follows one place through a summer day. The air aloft stays the same while the ground warms up.

import parcels { Altitude, Ascent, Level }

// Pressure in hPa, and temperature and dew point in °C. The warm air at 800 hPa is a cap.
const aloft: List<(F64, F64, F64)> = [
  (925.0, 22.0, 19.0),
  (850.0, 17.0, 14.0),
  (800.0, 18.0, 2.0),
  (700.0, 10.0, -6.0),
  (600.0, 0.0, -14.0),
  (500.0, -10.0, -25.0),
  (400.0, -22.0, -36.0),
  (300.0, -38.0, -50.0),
  (250.0, -47.0, -58.0),
  (200.0, -56.0, -67.0),
  (150.0, -60.0, -75.0),
  (100.0, -63.0, -80.0),
]

fn sounding(ground_temperature: F64) -> List<Level> {
  var levels: List<Level> = [Level.from_dewpoint(1000.0, ground_temperature, 20.0)]
  for (pressure, temperature, dewpoint) in aloft {
    levels.push(Level.from_dewpoint(pressure, temperature, dewpoint))
  }

  levels
}

fn main() {
  var scrambled = sounding(31.0)
  scrambled.swap(4, 5)
  cases: List<(Text, List<Level>)> = [
    ("Dawn, 21 °C", sounding(21.0)),
    ("Noon, 31 °C", sounding(31.0)),
    ("Afternoon, 36 °C", sounding(36.0)),
    ("The balloon burst at 400 hPa", copy sounding(31.0)[..8]),
    ("Two lines were swapped", scrambled),
  ]

  for at, outcome in parcels.analyze_all(cases.map(((_, levels)) => levels)) {
    Console.print(cases[at].0)
    match outcome {
      :analyzed(analysis) => print_ascent(analysis.most_unstable)
      :refused(refusal) => Console.print("  {refusal}")
    }
  }
}

fn print_ascent(ascent: Ascent) {
  Console.print("  most unstable air  {place(ascent.start)}")
  Console.print("  cloud base         {ascent.cloud_base.map(base => place(base)) else "none"}")
  top = match ascent.top {
    :at(altitude) => place(altitude)
    :unknown => "unknown"
    :never_free => "none"
  }

  Console.print("  cloud top          {top}")
  Console.print("  energy             {ascent.energy.to_fixed(0)} J/kg")
  for layer in ascent.blocking {
    span = "{place(layer.bottom)} to {place(layer.top)}"
    Console.print("  blocked            {span}, {layer.energy.to_fixed(0)} J/kg")
  }

  warming = match ascent.warming {
    :degrees(degrees) => "{degrees.to_fixed(2)} °C"
    :nothing_to_release => "nothing to release"
    :out_of_reach => "out of reach"
  }

  Console.print("  warming needed     {warming}")
}

fn place(altitude: Altitude) -> Text {
  "{altitude.height.to_fixed(0)} m ({altitude.pressure.to_fixed(0)} hPa)"
}
