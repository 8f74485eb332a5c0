// The physics of moist air, written to be inlined into loops over SIMD lanes.
//
// Temperatures are in kelvins, and the logarithms are chosen to stay small, since these are F32s:
// - `log_height` is ln(1000 hPa / pressure), so it grows on the way up.
// - `log_temperature` is ln(temperature / freezing).
// - `coldness` is freezing / temperature.
// - `log_vapor` is ln(vapor pressure / 1000 hPa).
// - `share` is the vapor's part of the whole pressure, which is exp(log_vapor + log_height).

import ./lane_math { exp, ln, polynomial, rough_exp }
import ./rows { Row, lanes, zeros }

pub const freezing = 273.15
pub const gravity = 9.80665

// Of dry air, in J/kg/K.
pub const gas_constant = 287.04

// Without cloud, a parcel's log_temperature falls by this much for each unit of log_height.
pub const dry_lapse: F32 = 0.2854

// The weight of a molecule of water over that of one of dry air.
const weight_ratio: F32 = 0.622

// A share of vapor makes air lighter by this many times that share.
pub const vapor_lightness = 1.0 - weight_ratio

// A smaller buoyancy counts as none, so that rounding doesn't make layers in well-mixed air.
pub const neutral_buoyancy: F32 = 0.001

// Over liquid water, ln(saturation pressure / hPa) = a - b / T - c ln T (Emanuel 1994, 4.4.13).
const saturation_a = 53.67957
const saturation_b = 6743.769
pub const saturation_c = 4.8451
pub const saturation_b_over_freezing = F32(saturation_b / freezing)

// The saturation pressure at `dewpoint` over that at `temperature`. It's written in terms of their
// difference, so that rounding can't take it over 1.
pub fn saturation_ratio(temperature: F64, dewpoint: F64) -> F64 {
  gap = (dewpoint - temperature) / temperature
  (saturation_b * gap / dewpoint - saturation_c * gap.log1p()).exp()
}

pub inline fn log_temperature(temperature: F32) -> F32 { ln(temperature / F32(freezing)) }

// The log_vapor of saturated air.
pub inline fn log_saturation(temperature: F32) -> F32 {
  log_saturation_from(1.0 / temperature, log_temperature(temperature))
}

const saturation_offset = F32(saturation_a - saturation_c * freezing.ln() - 1000.0.ln())

inline fn log_saturation_from(reciprocal: F32, log_temperature: F32) -> F32 {
  rest = log_temperature.mul_add(-F32(saturation_c), saturation_offset)
  reciprocal.mul_add(-F32(saturation_b), rest)
}

// The log_temperature of a level, which is from -150 to 100 °C.
pub inline fn log_temperature_at(coldness: F32) -> F32 {
  x = coldness - 1.0
  square = x * x
  low = polynomial(x, [-1.0000016, 0.499956, -0.33319656, 0.25121375])
  high = polynomial(x, [-0.20465255, 0.16431685, -0.10641265, 0.043599094, -0.007970045])
  x * high.mul_add(square * square, low)
}

// The share of saturated air. It's far over 1 for air that would boil.
pub inline fn saturated_share(coldness: F32, log_temperature: F32, log_height: F32) -> F32 {
  rest = log_temperature.mul_add(-F32(saturation_c), log_height + saturation_offset)
  rough_exp(coldness.mul_add(-saturation_b_over_freezing, rest))
}

// A temperature times this is a virtual temperature, and of two bodies of air at one pressure, that
// with the higher one is the lighter. It's 1 / (1 - 0.378 share), for a share up to 0.1.
pub inline fn lightness(share: F32) -> F32 {
  polynomial(share, [1.0, 0.37800408, 0.14263943, 0.05814962])
}

// The density of moist air over that of dry air at the same temperature and pressure. A temperature
// that's divided by this is a virtual temperature, and the air with the higher one is the lighter.
pub inline fn relative_density(share: F32) -> F32 { share.mul_add(weight_ratio - 1.0, 1.0) }

// Returns how many times colder each parcel has to get, by being lifted, before cloud forms in it.
pub inline fn cooling_to_saturate(temperature: Row, log_vapor: Row) -> Row {
  // The answer x solves a (x - 1) - c ln x = dryness. That's convex and nearly straight, so three
  // steps of Newton's method are enough for any humidity.
  c = F32(saturation_c) + 1.0 / dry_lapse
  var a = zeros, dryness = zeros, cooling = zeros
  for lane in 0..lanes {
    a[lane] = F32(saturation_b) / temperature[lane]
    dryness[lane] = log_saturation(temperature[lane]) - log_vapor[lane]
    cooling[lane] = 1.0 + dryness[lane] / (a[lane] - c)
  }

  for _ in 0..3 {
    for lane in 0..lanes {
      x = cooling[lane]
      error = a[lane] * (x - 1.0) - c * ln(x) - dryness[lane]
      cooling[lane] = x - error * x / (a[lane] * x - c)
    }
  }

  cooling
}

// The derivative of ln(saturated share) by log_temperature.
pub inline fn share_growth(coldness: F32) -> F32 {
  coldness.mul_add(saturation_b_over_freezing, -F32(saturation_c))
}

// A cloud's `entropy` is ln(equivalent potential temperature / freezing), which stays the same as
// it rises and its rain falls out. By Bolton (1980), equation 39, that's
//
//   log_temperature + dry_lapse (log_height - ln(1 - share)) + (3036 / T - 1.78) m (1 + 0.448 m),
//
// where m is the mixing ratio, 0.622 share / (1 - share). This returns the terms that depend on the
// share, by polynomials for a share up to 0.11.
pub inline fn latent_entropy(coldness: F32, share: F32) -> F32 {
  rest = share * polynomial(share, [-0.8220433, -1.2500541, -2.0551117])
  coldness.mul_add(latent_heat(share), rest)
}

// The part of latent_entropy that's multiplied by the coldness.
pub inline fn latent_heat(share: F32) -> F32 {
  share * polynomial(share, [6.913307, 8.850373, 10.40962, 16.950241])
}

// Saturated air at one temperature and pressure. A growth is a derivative by log_temperature.
pub data Cloudy { share: F32, share_growth: F32, entropy: F32, entropy_growth: F32 }

pub inline fn Cloudy.new(coldness: F32, log_temperature: F32, log_height: F32) -> Cloudy {
  share = saturated_share(coldness, log_temperature, log_height)
  growth = share_growth(coldness)
  heat_by_share = polynomial(share, [6.9158784, 17.315068, 41.621475])
  by_share =
    coldness.mul_add(heat_by_share, polynomial(share, [-0.82214603, -2.4894483, -6.330867]))
  Cloudy {
    share,
    share_growth: growth,
    entropy: dry_lapse.mul_add(log_height, log_temperature) + latent_entropy(coldness, share),
    entropy_growth: (share * growth).mul_add(
      by_share,
      (-coldness).mul_add(latent_heat(share), 1.0),
    ),
  }
}

// Saturated air at one temperature and pressure.
pub data Cloud {
  reciprocal_temperature: F32,
  share: F32,
  // The derivative of ln(share) by log_temperature.
  share_growth: F32,
  // ln(equivalent potential temperature / freezing), which stays the same as a cloudy parcel rises
  // and its rain falls out (Bolton 1980, equation 39).
  entropy: F32,
  // How far log_temperature has to rise to add 1 to the entropy, at this pressure.
  sensitivity: F32,
  // How fast log_temperature falls with log_height, at this entropy.
  lapse: F32,
}

pub inline fn Cloud.new(log_temperature: F32, log_height: F32) -> Cloud {
  reciprocal = exp(-log_temperature) * F32(1.0 / freezing)
  share = rough_exp(log_saturation_from(reciprocal, log_temperature) + log_height)
  growth = reciprocal.mul_add(F32(saturation_b), -F32(saturation_c))

  // The share is at most about 0.1, so short series give 1 / (1 - share) and -ln(1 - share).
  square = share * share
  over_dry = (1.0 + share) * square.mul_add(square, 1.0 + square)
  log_over_dry = square.mul_add(square.mul_add(0.25, share.mul_add(1.0 / 3.0, 0.5)), share)

  mixing_ratio = weight_ratio * share * over_dry
  latent_heat = reciprocal.mul_add(3036.0, -1.78)
  vapor = mixing_ratio * mixing_ratio.mul_add(0.448, 1.0)
  dry_entropy = dry_lapse.mul_add(log_height + log_over_dry, log_temperature)

  // The entropy's derivatives by ln(share), and then by log_temperature.
  vapor_growth = mixing_ratio * mixing_ratio.mul_add(2.0 * 0.448, 1.0)
  by_share = latent_heat.mul_add(vapor_growth, dry_lapse * share) * over_dry
  sensitivity = 1.0 / by_share.mul_add(growth, vapor.mul_add(-3036.0 * reciprocal, 1.0))

  Cloud {
    reciprocal_temperature: reciprocal,
    share,
    share_growth: growth,
    entropy: latent_heat.mul_add(vapor, dry_entropy),
    sensitivity,
    lapse: (dry_lapse + by_share) * sensitivity,
  }
}

// The virtual temperature after a very small change to log_temperature, and the condensation or
// evaporation that keeps the air saturated.
pub inline fn Cloud.virtual_temperature_after(self, change: F32) -> F32 {
  share = @share * @share_growth.mul_add(change, 1.0)
  (1.0 + change) / (@reciprocal_temperature * relative_density(share))
}
