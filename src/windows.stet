// The windows of the two spectra. In each, a sine wave at full scale has a power of 1.

import math { pi, tau }
import ./units { SampleRate, hop_ms, hop_size, hops_per_long_window, hops_per_short_window }

// The short window gives even a lone tone this width, and this variance.
const window_hz = 1000.0 / F64(hops_per_short_window * hop_ms)
pub const tone_width_hz = 1.5 * window_hz
pub const tone_variance = window_hz * window_hz / 3.0

// Returns a Hann window.
pub fn short_window(rate: SampleRate) -> List<F64> {
  claim result.size == hops_per_short_window * hop_size(rate)

  size = hops_per_short_window * hop_size(rate)
  List.filled_by(size, at => (pi * F64(at) / F64(size)).sin().powi(2) * 4.0 / F64(size))
}

// Returns a Blackman window, in which a tone's skirt has died away 18 Hz from it.
pub fn long_window(rate: SampleRate) -> List<F64> {
  size = hops_per_long_window * hop_size(rate)
  List.filled_by(size, at => {
    angle = tau * F64(at) / F64(size)
    (0.42 - 0.5 * angle.cos() + 0.08 * (2.0 * angle).cos()) * 2.0 / (0.42 * F64(size))
  })
}
