// Sounds for the tests to listen to.

import math { tau }
import random

pub fn amplitude(level_db: F64) -> F64 { 10.0.pow(level_db / 20.0) }

pub fn silence(rate: Int, ms: Int) -> List<F32> { List.filled(rate * ms / 1000, F32(0)) }

// A sine wave whose pitch and level are functions of the time in seconds.
pub fn partial(rate: Int, ms: Int, hz: fn(F64) -> F64, level_db: fn(F64) -> F64) -> List<F32> {
  var samples = List<F32>(), phase = 0.0
  for at in 0..rate * ms / 1000 {
    time = F64(at) / F64(rate)
    phase += tau * hz(time) / F64(rate)
    samples.push(F32(amplitude(level_db(time)) * phase.sin()))
  }

  samples
}

pub fn tone(rate: Int, ms: Int, hz: Int, level_db: F64) -> List<F32> {
  partial(rate, ms, _ => F64(hz), _ => level_db)
}

// A howl starts at -45 dB, and grows by 80 dB a second until it's at its top level.
fn growth_db(time: F64) -> F64 { 80.0 * time - 45.0 }

const usual_top_db = -6.0

pub fn howl_level_db(time: F64) -> F64 { min(growth_db(time), usual_top_db) }

pub fn howling(rate: Int, ms: Int, hz: Int, top_db: F64 = usual_top_db) -> List<F32> {
  partial(rate, ms, _ => F64(hz), time => min(growth_db(time), top_db))
}

// Several howls that start together, each with its pitch and its top level.
pub fn howls(rate: Int, ms: Int, tops: [(Int, F64)]) -> List<F32> {
  var sound = silence(rate, ms)
  for (hz, top_db) in tops { sound = mix(sound, howling(rate, ms, hz, top_db)) }
  sound
}

// A note with a harmonic for each divisor. Each has the amplitude of `level_db`, divided by that.
pub fn note(rate: Int, ms: Int, hz: Int, divisors: [Int], level_db: fn(F64) -> F64) -> List<F32> {
  var sound = silence(rate, ms)
  for index, divisor in divisors {
    harmonic = partial(rate, ms, _ => F64((index + 1) * hz), level_db)
    sound = mix(sound, harmonic.map(sample => sample / F32(divisor)))
  }

  sound
}

// A drum that's struck every `period_ms`. Each stroke takes `decay_ms` to lose 8.7 dB.
pub fn drum(
  rate: Int,
  ms: Int,
  hz: Int,
  level_db: F64,
  period_ms: Int,
  decay_ms: Int,
) -> List<F32> {
  stroke =
    partial(rate, 8 * decay_ms, _ => F64(hz), time => level_db - 8686.0 * time / F64(decay_ms))
  var sound = silence(rate, ms)
  for start in 0..sound.size by rate * period_ms / 1000 {
    for at, sample in stroke.first_items(sound.size - start) { sound[start + at] += sample }
  }

  sound
}

// A tone at -10 dB that takes a while to come, and 40 ms to go, as a whistle does.
pub fn blast(rate: Int, ms: Int, hz: Int, attack_ms: Int = 40) -> List<F32> {
  (attack, end) = (F64(attack_ms) / 1000.0, F64(ms) / 1000.0)
  partial(
    rate,
    ms,
    _ => F64(hz),
    time => 20.0 * min(min(time / attack, (end - time) / 0.04), 1.0).log10() - 10.0,
  )
}

// Repeats a sound every `period_ms`, until `ms` have passed.
pub fn repeated(rate: Int, sound: [F32], period_ms: Int, ms: Int) -> List<F32> {
  bar = (sound + silence(rate, period_ms))[..rate * period_ms / 1000]
  List.filled_by(rate * ms / 1000, at => bar[at % bar.size])
}

// Adds an echo that comes back every 20 ms, and dies away by 60 dB in 1.3 s.
pub fn in_a_hall(rate: Int, sound: [F32]) -> List<F32> {
  var echo = silence(rate, 20)
  for at, sample in sound { echo.push(0.03 * sample + 0.9 * echo[at]) }
  mix(sound, echo[..sound.size])
}

pub fn hiss(rate: Int, ms: Int, level_db: F64, seed: Int = 1) -> List<F32> {
  var rng = random.new(seed)
  gain = amplitude(level_db)
  List.filled_by(rate * ms / 1000, _ => F32(gain * rng.normal()))
}

pub fn mix(a: [F32], b: [F32]) -> List<F32> {
  require a.size == b.size

  List.filled_by(a.size, at => a[at] + b[at])
}

// Returns the level of a sine wave that has the same power as the samples.
pub fn level_of(samples: [F32]) -> F64 {
  var energy = 0.0
  for sample in samples { energy += F64(sample) * F64(sample) }
  10.0 * (2.0 * energy / F64(samples.size)).log10()
}
