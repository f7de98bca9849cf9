// Measures the spectrum of the latest stretch of a stream.

import ./fft { BinCount, Fft }
import ./wild { is_audio }

pub type Meter {
  fft: Fft,
  // The latest samples, in a ring whose oldest one is at `oldest`.
  recent: List<F64>,
  oldest: Size,
  window: List<F64>,
  // The windowed samples, followed by zeros.
  windowed: List<F64>,
  // What the last call of `measure` found, from 0 Hz up to just below half the sample rate.
  pub readonly powers: List<F64>,
}
  where oldest < recent.size
    and window.size == recent.size
    and recent.size <= windowed.size
    and windowed.size == 2 * fft.bins
    and powers.size == fft.bins

// The window has a weight for each sample of the stretch.
pub fn Meter.new(take window: List<F64>) -> Meter {
  require 1 <= window.size <= 1 << 17

  var bins: BinCount = 2
  while 2 * bins < window.size { bins *= 2 }

  Meter {
    fft: Fft.new(bins),
    recent: List.filled(window.size, 0.0),
    oldest: 0,
    window,
    windowed: List.filled(2 * bins, 0.0),
    powers: List.filled(bins, 0.0),
  }
}

pub fn Meter.hear(edit self, samples: [F32]) {
  proved require every sample in samples { is_audio(sample) }

  for sample in samples {
    @recent[@oldest] = F64(sample)
    @oldest = if @oldest + 1 < @recent.size { @oldest + 1 } else { 0 }
  }
}

pub fn Meter.measure(edit self) {
  claim @powers.size == old @powers.size

  wrap = @recent.size - @oldest
  multiply(@recent[@oldest..], @window[..wrap], edit @windowed[..wrap])
  multiply(@recent[..@oldest], @window[wrap..], edit @windowed[wrap..@window.size])
  @fft.measure(@windowed, edit @powers)
}

simd fn multiply(samples: [F64], weights: [F64], edit products: [F64]) {
  require weights.size == samples.size, products.size == samples.size

  for at, sample in samples { products[at] = sample * weights[at] }
}
