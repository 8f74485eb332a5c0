// The physics of moist air, written to be inlined into loops over SIMD lanes.
//
// Temperatures are in kelvins, and the logarithms are chosen to stay small, since these are F32s:
// - `log_height` is ln(1000 hPa / pressure), so it grows on the way up.
// - `log_temperature` is ln(temperature / freezing).
// - `coldness` is freezing / temperature.
// - `share` is the vapor's part of the whole pressure.

import ./lane_math { exp, polynomial }
import ./rows { smaller }

pub const freezing = 273.15
pub const gravity = 9.80665

// Of dry air, in J/kg/K.
pub const gas_constant = 287.04

// Without cloud, a parcel's log_temperature falls by this much for each unit of log_height.
pub const dry_lapse: F32 = 0.2854

// The weight of a molecule of water over that of one of dry air.
const weight_ratio: F32 = 0.622

// A share of vapor makes air lighter by this many times that share.
pub const vapor_lightness = 1.0 - weight_ratio

// The formulas for a cloud assume that vapor is a small part of the air. The most humid weather on
// record had a share under 0.06.
pub const max_share: F32 = 0.1

// A smaller buoyancy counts as none, so that rounding doesn't make layers in well-mixed air.
pub const neutral_buoyancy: F32 = 0.001

// Over liquid water, ln(saturation pressure / hPa) = a - b / T - c ln T (Emanuel 1994, 4.4.13).
const saturation_a = 53.67957
const saturation_b = 6743.769
pub const saturation_c = 4.8451
pub const saturation_b_over_freezing = F32(saturation_b / freezing)

// In hPa.
pub fn saturation_pressure(temperature: F64) -> F64 {
  (saturation_a - saturation_b / temperature - saturation_c * temperature.ln()).exp()
}

// The saturation pressure at `dewpoint` over that at `temperature`. It's written in terms of their
// difference, so that rounding can't take it over 1.
pub fn saturation_ratio(temperature: F64, dewpoint: F64) -> F64 {
  change = (dewpoint - temperature) / temperature
  (saturation_b * change / dewpoint - saturation_c * change.log1p()).exp()
}

const saturation_offset = F32(saturation_a - saturation_c * freezing.ln() - 1000.0.ln())

// The log_temperature of a level, which is from -150 to 100 °C.
pub inline fn log_temperature_at(coldness: F32) -> F32 {
  x = coldness - 1.0
  square = x * x
  low = polynomial(x, [-1.0000016, 0.499956, -0.33319656, 0.25121375])
  high = polynomial(x, [-0.20465255, 0.16431685, -0.10641265, 0.043599094, -0.007970045])
  x * high.mul_add(square * square, low)
}

// The share of saturated air. It's far over 1 for air that would boil.
pub inline fn saturated_share(coldness: F32, log_temperature: F32, log_height: F32) -> F32 {
  rest = log_temperature.mul_add(-F32(saturation_c), log_height + saturation_offset)
  exp(coldness.mul_add(-saturation_b_over_freezing, rest))
}

// A temperature times this is a virtual temperature, and of two bodies of air at one pressure, that
// with the higher one is the lighter. It's 1 / (1 - 0.378 share), for a share up to 0.1.
pub inline fn lightness(share: F32) -> F32 {
  polynomial(share, [1.0, 0.37800408, 0.14263943, 0.05814962])
}

// The density of moist air over that of dry air at the same temperature and pressure.
pub inline fn relative_density(share: F32) -> F32 { share.mul_add(weight_ratio - 1.0, 1.0) }

// The derivative of ln(saturated share) by log_temperature.
pub inline fn share_growth(coldness: F32) -> F32 {
  coldness.mul_add(saturation_b_over_freezing, -F32(saturation_c))
}

// A cloud's `entropy` is ln(equivalent potential temperature / freezing), which stays the same as
// it rises and its rain falls out. By Bolton (1980), equation 39, that's
//
//   log_temperature + dry_lapse (log_height - ln(1 - share)) + (3036 / T - 1.78) m (1 + 0.448 m),
//
// where m is the mixing ratio, 0.622 share / (1 - share). This returns the terms that depend on the
// share, by polynomials for a share up to 0.105.
pub inline fn latent_entropy(coldness: F32, share: F32) -> F32 {
  rest = share * polynomial(share, [-0.8217326, -1.2754423, -1.5607973, -2.68308])
  coldness.mul_add(latent_heat(share), rest)
}

// The part of latent_entropy that's multiplied by the coldness.
pub inline fn latent_heat(share: F32) -> F32 {
  share * polynomial(share, [6.9132134, 8.855593, 10.33019, 17.305572])
}

// Saturated air at one temperature and pressure. A growth is a derivative by log_temperature.
pub data Cloudy { share: F32, share_growth: F32, entropy: F32, entropy_growth: F32 }

pub inline fn Cloudy.new(coldness: F32, log_temperature: F32, log_height: F32) -> Cloudy {
  share = saturated_share(coldness, log_temperature, log_height)
  growth = share_growth(coldness)
  heat_by_share = polynomial(share, [6.9158784, 17.315068, 41.621475])
  by_share =
    coldness.mul_add(heat_by_share, polynomial(share, [-0.82214603, -2.4894483, -6.330867]))
  Cloudy {
    share,
    share_growth: growth,
    entropy: dry_lapse.mul_add(log_height, log_temperature) + latent_entropy(coldness, share),
    entropy_growth: (share * growth).mul_add(
      by_share,
      (-coldness).mul_add(latent_heat(share), 1.0),
    ),
  }
}

// A little less than the entropy of a cloud that's just as light as the air at a level, which has
// the share `share` and would have `saturated` if it were a cloud itself.
pub inline fn under_neutral_entropy(
  dry_entropy: F32,
  coldness: F32,
  saturated: F32,
  share: F32,
) -> F32 {
  // The cloud makes up for its extra vapor by being colder, which leaves it less vapor. Each of
  // these lines errs on the low side, and so does a cap at the most vapor that any parcel has.
  capped = smaller(saturated, max_share)
  extra = capped - share
  left = capped * (coldness * extra).mul_add(-vapor_lightness * saturation_b_over_freezing, 1.0)
  latent = coldness.mul_add(polynomial(left, [6.91, 6.7]), -0.83)
  left.mul_add(latent, extra.mul_add(-vapor_lightness, dry_entropy - rounding_margin))
}

// A hundredth of a kelvin or less, but many times the error in an entropy.
const rounding_margin: F32 = 2e-5
