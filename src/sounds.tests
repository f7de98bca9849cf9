// Sounds for the tests to listen to.

import math { tau }
import random

pub fn amplitude(level_db: F64) -> F64 { 10.0.pow(level_db / 20.0) }

pub fn silence(rate: Int, ms: Int) -> List<F32> { List.filled(rate * ms / 1000, F32(0)) }

// A sine wave whose pitch and level are functions of the time in seconds.
pub fn partial(rate: Int, ms: Int, hz: fn(F64) -> F64, level_db: fn(F64) -> F64) -> List<F32> {
  var samples = List<F32>(), phase = 0.0
  for at in 0..rate * ms / 1000 {
    time = F64(at) / F64(rate)
    phase += tau * hz(time) / F64(rate)
    samples.push(F32(amplitude(level_db(time)) * phase.sin()))
  }

  samples
}

pub fn tone(rate: Int, ms: Int, hz: Int, level_db: F64) -> List<F32> {
  partial(rate, ms, _ => F64(hz), _ => level_db)
}

// A howl starts at -45 dB, and grows by 80 dB a second until it's at its top level.
fn growth_db(time: F64) -> F64 { 80.0 * time - 45.0 }

const usual_top_db = -6.0

pub fn howl_level_db(time: F64) -> F64 { min(growth_db(time), usual_top_db) }

pub fn howling(rate: Int, ms: Int, hz: Int, top_db: F64 = usual_top_db) -> List<F32> {
  partial(rate, ms, _ => F64(hz), time => min(growth_db(time), top_db))
}

// Several howls that start together, each with its pitch and its top level.
pub fn howls(rate: Int, ms: Int, tops: [(Int, F64)]) -> List<F32> {
  var sound = silence(rate, ms)
  for (hz, top_db) in tops { sound = mix(sound, howling(rate, ms, hz, top_db)) }
  sound
}

// A note with a harmonic for each divisor. Each has the amplitude of `level_db`, divided by that.
pub fn note(rate: Int, ms: Int, hz: Int, divisors: [Int], level_db: fn(F64) -> F64) -> List<F32> {
  var sound = silence(rate, ms)
  for index, divisor in divisors {
    harmonic = partial(rate, ms, _ => F64((index + 1) * hz), level_db)
    sound = mix(sound, harmonic.map(sample => sample / F32(divisor)))
  }

  sound
}

pub fn hiss(rate: Int, ms: Int, level_db: F64, seed: Int = 1) -> List<F32> {
  var rng = random.new(seed)
  gain = amplitude(level_db)
  List.filled_by(rate * ms / 1000, _ => F32(gain * rng.normal()))
}

pub fn mix(a: [F32], b: [F32]) -> List<F32> {
  require a.size == b.size

  List.filled_by(a.size, at => a[at] + b[at])
}

// Returns the level of a sine wave that has the same power as the samples.
pub fn level_of(samples: [F32]) -> F64 {
  var energy = 0.0
  for sample in samples { energy += F64(sample) * F64(sample) }
  10.0 * (2.0 * energy / F64(samples.size)).log10()
}
