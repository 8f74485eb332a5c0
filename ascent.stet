// What happens to one parcel on its way up, and which of a profile's parcels is the most unstable.

pub data Altitude {
  // In hPa.
  pressure: F64,
  // In meters above the profile's first level.
  height: F64,
}

pub type Top =
  // The highest place where the cloud stops being buoyant.
  | at(Altitude)
  // The parcel is still buoyant at the last level.
  | unknown
  // The parcel is never buoyant inside a cloud.
  | never_free

// A layer in which the parcel is heavier than its surroundings. `energy` is the work that it takes
// to push the parcel through, in J/kg.
pub data Layer { bottom: Altitude, top: Altitude, energy: F64 }

// How much warmer the parcel would have to start, with the same moisture and surroundings, to rise
// through all its blocking layers without a push.
pub type Warming =
  // In °C, rounded up to a hundredth, with 0.004 to spare. It's 0 if nothing blocks the parcel.
  | degrees(F64)
  // The parcel is never free, so it has no energy to release.
  | nothing_to_release
  // The parcel would have to start hotter than a level may be, which is 100 °C.
  | out_of_reach

// The ways in which a profile may hide a storm. They go by the whole profile, wherever the parcel
// starts, and their absence is no guarantee.
pub data Warnings {
  // The last pressure is over 300 hPa.
  ends_low: Bool,
  // Two neighboring levels are more than 200 hPa apart.
  wide_gap: Bool,
}

pub data Ascent {
  // The index of the highest level at or under the parcel's start, and where it starts.
  level: Size,
  start: Altitude,
  // This is none if no cloud has formed by the last level.
  cloud_base: Altitude?,
  top: Top,
  // The work that buoyancy does on the parcel above its cloud base (CAPE), in J/kg.
  energy: F64,
  // The layers between the start and the top, lowest first. A parcel that's never free has none,
  // and mixed air has none under its layer's highest level.
  blocking: List<Layer>,
  warming: Warming,
  warnings: Warnings,
}

// The work that it takes to push the parcel through all its blocking layers (CIN), in J/kg.
pub fn Ascent.inhibition(self) -> F64 {
  var total = 0.0
  for layer in @blocking { total += layer.energy }
  total
}

pub data Analysis {
  // The parcel from the first level.
  surface: Ascent,
  // The parcel with the most energy. Of several that tie, it's the lowest.
  most_unstable: Ascent,
  // The energy of each parcel that was tried, in J/kg, by the level that it starts from.
  energies: List<F64>,
}
