// Lifts imaginary air parcels through profiles of the atmosphere, to find which air will rise.

pub module

import ./profile

pub type Level = profile.Level
pub type Refusal = profile.Refusal
pub type Fault = profile.Fault
