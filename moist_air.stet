// The physics of moist air, for one SIMD lane.
//
// Temperatures are in kelvins, and the logarithms are chosen to stay small, since these are F32s:
// - `log_height` is ln(1000 hPa / pressure), so it grows on the way up.
// - `log_temperature` is ln(temperature / freezing).
// - `log_vapor` is ln(vapor pressure / 1000 hPa).
// - `share` is the vapor's part of the whole pressure, which is exp(log_vapor + log_height).

import ./lane_math { ln }

pub const freezing = 273.15
pub const gravity = 9.80665

// Of dry air, in J/kg/K.
pub const gas_constant = 287.04

// Without cloud, a parcel's log_temperature falls by this much for each unit of log_height.
pub const dry_lapse: F32 = 0.2854

// The weight of a molecule of water over that of one of dry air.
const weight_ratio: F32 = 0.622

// Over liquid water, ln(saturation pressure / hPa) = a - b / T - c ln T (Emanuel 1994, 4.4.13).
const saturation_a = 53.67957
const saturation_b = 6743.769
const saturation_c = 4.8451

pub inline fn log_temperature(temperature: F32) -> F32 { ln(temperature / F32(freezing)) }

// The log_vapor of saturated air.
pub inline fn log_saturation(temperature: F32) -> F32 {
  log_saturation_from(1.0 / temperature, log_temperature(temperature))
}

const saturation_offset = F32(saturation_a - saturation_c * freezing.ln() - 1000.0.ln())

inline fn log_saturation_from(reciprocal: F32, log_temperature: F32) -> F32 {
  rest = log_temperature.mul_add(-F32(saturation_c), saturation_offset)
  reciprocal.mul_add(-F32(saturation_b), rest)
}

// The density of moist air over that of dry air at the same temperature and pressure. A temperature
// that's divided by this is a virtual temperature, and the air with the higher one is the lighter.
pub inline fn relative_density(share: F32) -> F32 { share.mul_add(weight_ratio - 1.0, 1.0) }
