// A fast Fourier transform of real samples, which needs no more memory once it's made.

import math { pi }

pub type BinCount = Int where 2 <= it <= 1 << 16

// The samples are packed in pairs into a complex transform of half their length. Real and imaginary
// parts are kept in separate lists, so that the loops over them can be vectorized.
pub type Fft {
  pub readonly bins: BinCount,
  re: List<F64>,
  im: List<F64>,
  // Where each pair of samples goes, so that the passes leave the bins in order.
  places: List<Size>,
  // The pass that joins two runs of n bins uses the n turns from index n on.
  turn_re: List<F64>,
  turn_im: List<F64>,
}
  where re.size == bins
    and im.size == bins
    and turn_re.size == 2 * bins
    and turn_im.size == 2 * bins
    and places.size == bins
    and places.all(place => place < bins)

// Prepares to transform twice as many samples as there are bins, which has to be a power of two.
pub fn Fft.new(bins: BinCount) -> Fft {
  require bins.is_power_of_two()

  claim result.bins == bins

  Fft {
    bins,
    re: List.filled(bins, 0.0),
    im: List.filled(bins, 0.0),
    places: List.filled_by(bins, pair => reverse_bits(pair, bins)),
    turn_re: List.filled_by(2 * bins, index => turn_angle(index).cos()),
    turn_im: List.filled_by(2 * bins, index => turn_angle(index).sin()),
  }
}

fn reverse_bits(index: Size, bins: BinCount) -> Size {
  claim result < bins

  var reversed = 0, rest = index, weight: Int = bins
  while weight > 1 {
    weight /= 2
    if rest % 2 == 1 { reversed += weight }
    rest /= 2
  }

  reversed
}

fn turn_angle(index: Size) -> F64 {
  var run = 1
  while run <= index / 2 { run *= 2 }
  -pi * (F64(index) / F64(run) - 1.0)
}

// Writes the squared magnitude of each bin, from 0 Hz up to just below half the sample rate.
pub fn Fft.measure(edit self, samples: [F64], edit powers: [F64]) {
  require samples.size == 2 * @bins, powers.size == @bins

  for pair, place in @places {
    @re[place] = samples[2 * pair]
    @im[place] = samples[2 * pair + 1]
  }

  var run = 1
  while run < @bins {
    join_runs(edit @re, edit @im, @turn_re[run..2 * run], @turn_im[run..2 * run])
    run *= 2
  }

  @unpack(edit powers)
}

// Joins each two neighboring transforms into one of twice their length.
simd fn join_runs(edit re: [F64], edit im: [F64], turn_re: [F64], turn_im: [F64]) {
  require im.size == re.size, turn_im.size == turn_re.size, turn_re.size > 0

  run = turn_re.size
  var start = 0
  while start + 2 * run <= re.size {
    (middle, end) = (start + run, start + 2 * run)
    butterflies(
      edit re[start..middle],
      edit im[start..middle],
      edit re[middle..end],
      edit im[middle..end],
      turn_re,
      turn_im,
    )
    start = end
  }
}

inline fn butterflies(
  edit low_re: [F64],
  edit low_im: [F64],
  edit high_re: [F64],
  edit high_im: [F64],
  turn_re: [F64],
  turn_im: [F64],
) {
  for k in 0..turn_re.size {
    re = high_re[k] * turn_re[k] - high_im[k] * turn_im[k]
    im = high_re[k] * turn_im[k] + high_im[k] * turn_re[k]
    (low_re[k], high_re[k]) = (low_re[k] + re, low_re[k] - re)
    (low_im[k], high_im[k]) = (low_im[k] + im, low_im[k] - im)
  }
}

// Separates the transforms of the even and the odd samples, and joins them into that of the whole.
fn Fft.unpack(self, edit powers: [F64]) {
  require powers.size == @bins

  for bin in 0..@bins {
    mirror = if bin == 0 { 0 } else { @bins - bin }
    (even_re, even_im) = (@re[bin] + @re[mirror], @im[bin] - @im[mirror])
    (odd_re, odd_im) = (@im[bin] + @im[mirror], @re[mirror] - @re[bin])
    (cos, sin) = (@turn_re[@bins + bin], @turn_im[@bins + bin])
    re = even_re + odd_re * cos - odd_im * sin
    im = even_im + odd_re * sin + odd_im * cos
    powers[bin] = (re * re + im * im) / 4.0
  }
}
