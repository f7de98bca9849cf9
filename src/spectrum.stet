// The arithmetic that the three finders share. A spectrum is a list of powers, with one for each
// bin from 0 Hz up to just below half the sample rate.

import ./units { Hertz, SampleRate }

pub const silence_db = -200.0

const highest_audible_hz = 20_000

// Pitches keep this far from both ends of the spectrum, so that a cut near one can be tuned.
const margin_hz = 20

pub spec fn is_in_range(hz: Int, rate: Int) -> Bool { margin_hz <= hz <= rate / 2 - margin_hz }

pub fn bin_width_hz(powers: [F64], rate: SampleRate) -> F64 { F64(rate) / F64(2 * powers.size) }

// Returns the nearest whole pitch, unless howls aren't looked for there.
pub fn to_pitch(hz: F64, rate: SampleRate) -> Hertz? {
  claim if result is some(pitch) { is_in_range(pitch, rate) }

  try hz.round().to_int(margin_hz, min(highest_audible_hz, rate / 2 - margin_hz))
}

// An empty bin is given a very low level, since no parabola can be fitted to an infinite one.
pub fn decibels(power: F64) -> F64 { 10.0 * (power + 1e-20).log10() }

pub fn greatest(powers: [F64]) -> F64 {
  var most = 0.0
  for power in powers {
    if power > most { most = power }
  }

  most
}
