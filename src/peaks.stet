// Finds the narrow peaks in the short spectrum.

import math { pi }
import ./spectrum { bin_width_hz, decibels, is_in_range, silence_db, to_pitch }
import ./units { Hertz, SampleRate, hop_ms, hops_per_short_window }

// A pure tone's skirt has died away at this distance, while the spectrum of a drum or a hiss goes
// on. A peak is narrow if it has a deep valley there, on both sides.
const valley_hz = 30
const valley_power_ratio = 16.0  // 12 dB

const faintest_power = 1e-12  // -120 dB

// A sine wave at full scale has a level of 0 dB.
pub data Peak {
  hz: Hertz,
  level_db: F64,
  // The level at twice the pitch, whether or not there's a peak there.
  octave_db: F64 = silence_db,
}

// This fills the part of a list that isn't in use.
pub const unused_peak = Peak { hz: 0, level_db: 0.0 }

// The short window gives each tone faint ripples on both sides, which persist and grow with it.
// Returns true if this peak is no more than twice as high as the ripples of `source` are here.
pub fn Peak.may_be_side_lobe_of(self, source: Peak) -> Bool {
  cycles_apart = F64((@hz - source.hz).abs() * hops_per_short_window * hop_ms) / 1000.0
  ripple = 1.0 / (pi * cycles_apart * (cycles_apart * cycles_apart - 1.0))
  cycles_apart >= 2.0 and @level_db <= source.level_db + decibels(4.0 * ripple * ripple)
}

// Writes the short spectrum's narrow peaks from low to high, and returns how many there are.
pub fn find_peaks(powers: [F64], rate: SampleRate, edit found: [Peak]) -> Size {
  require found.size >= powers.size

  claim result <= found.size and every i in 0..result { is_in_range(found[i].hz, rate) }

  to_valley = (valley_hz * 2 * powers.size).ceil_div(rate)

  var count = 0
  for bin in to_valley + 1..powers.size - to_valley - 1 {
    if not is_narrow_peak(powers, bin, to_valley) { continue }

    // A peak can only be too high, since it has a valley below it. `continue` here is much slower.
    found[count] = peak_at(powers, bin, rate) else break
    count += 1
  }

  count
}

// Returns the peak whose strongest bin is this one, unless howls aren't looked for there.
pub fn peak_at(powers: [F64], bin: Size, rate: SampleRate) -> Peak? {
  require 1 <= bin < powers.size - 1

  (offset, level_db) = summit(powers[bin - 1], powers[bin], powers[bin + 1])
  hz = try to_pitch((F64(bin) + offset) * bin_width_hz(powers, rate), rate)
  octave = 2 * bin + Int(offset > 0.25) - Int(offset < -0.25)
  octave_db = if octave < powers.size { decibels(powers[octave]) } else { silence_db }
  Peak { hz, level_db, octave_db }
}

fn is_narrow_peak(powers: [F64], bin: Size, to_valley: Size) -> Bool {
  require to_valley < bin, bin + to_valley + 1 < powers.size

  power = powers[bin]
  valley = power / valley_power_ratio

  // The valleys come first for speed, since they rule out most bins of a noise.
  power >= faintest_power
    and min(powers[bin - to_valley], powers[bin - to_valley - 1]) <= valley
    and min(powers[bin + to_valley], powers[bin + to_valley + 1]) <= valley
    and power > powers[bin - 1]
    and power >= powers[bin + 1]
}

// Fits a parabola to the levels of three bins. Returns how many bins its top is past the middle
// one, and its level there.
fn summit(below: F64, middle: F64, above: F64) -> (F64, F64) {
  (left, center, right) = (decibels(below), decibels(middle), decibels(above))
  bend = 2.0 * center - left - right
  offset = if bend > 0.0 { (right - left) / (2.0 * bend) } else { 0.0 }
  (offset, center + (right - left) * offset / 4.0)
}
