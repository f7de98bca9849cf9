// Sounds for the tests to listen to.

import math { tau }
import random

pub fn amplitude(level_db: F64) -> F64 { 10.0.pow(level_db / 20.0) }

// A sine wave whose pitch and level are functions of the time in seconds.
pub fn partial(rate: Int, ms: Int, hz: fn(F64) -> F64, level_db: fn(F64) -> F64) -> List<F32> {
  var samples = List<F32>(), phase = 0.0
  for at in 0..rate * ms / 1000 {
    time = F64(at) / F64(rate)
    phase += tau * hz(time) / F64(rate)
    samples.push(F32(amplitude(level_db(time)) * phase.sin()))
  }

  samples
}

pub fn tone(rate: Int, ms: Int, hz: Int, level_db: F64) -> List<F32> {
  partial(rate, ms, _ => F64(hz), _ => level_db)
}

pub fn hiss(rate: Int, ms: Int, level_db: F64, seed: Int = 1) -> List<F32> {
  var rng = random.new(seed)
  gain = amplitude(level_db)
  List.filled_by(rate * ms / 1000, _ => F32(gain * rng.normal()))
}

pub fn mix(a: [F32], b: [F32]) -> List<F32> {
  require a.size == b.size

  List.filled_by(a.size, at => a[at] + b[at])
}

// Returns the level of a sine wave that has the same power as the samples.
pub fn level_of(samples: [F32]) -> F64 {
  var energy = 0.0
  for sample in samples { energy += F64(sample) * F64(sample) }
  10.0 * (2.0 * energy / F64(samples.size)).log10()
}
