import random

// The Fourier transform, straight from its definition.
fn plain_power(samples: [F64], bin: Int) -> F64 {
  var re = 0.0, im = 0.0
  for at, sample in samples {
    angle = 2.0 * pi * F64(bin * at) / F64(samples.size)
    re += sample * angle.cos()
    im -= sample * angle.sin()
  }

  re * re + im * im
}

test "the fast transform agrees with the plain one, each time that it's used" (seed: u8) {
  bins = each(2, 4, 8, 128)
  var rng = random.new(seed), fft = Fft.new(bins), powers = List.filled(bins, 0.0)
  for _ in 0..2 {
    samples = List.filled_by(2 * bins, _ => rng.normal())
    fft.measure(samples, edit powers)
    for bin, power in powers { expect (power - plain_power(samples, bin)).abs() < 1e-8 }
  }
}
