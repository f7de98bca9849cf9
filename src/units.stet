// The units that the other modules share.

pub const min_sample_rate = 8000
pub const max_sample_rate = 768_000

// No sample rate can carry a higher pitch.
pub const max_hz = max_sample_rate / 2

pub type SampleRate = Int where min_sample_rate <= it <= max_sample_rate
pub type Hertz = Int where 0 <= it <= max_hz

// Time passes in hops. At the end of each, the spectra are examined, and the cuts may change.
pub const hop_ms = 10

// The short spectrum covers this many hops, so it overlaps those before it. With fewer, a bass
// voice's harmonics would run together.
pub const hops_per_short_window = 6

// The long spectrum covers this many, to tell apart tones that are close in pitch. It costs more,
// so it's only measured once in a few hops.
pub const hops_per_long_window = 17
pub const hops_per_long_spectrum = 3

// Sound that's more than three octaves below a howl says nothing about it. That high up, every
// pitch is near one of its harmonics.
pub const far_below_ratio = 8

pub fn is_far_below(hz: Hertz, howl_hz: Hertz) -> Bool { far_below_ratio * hz < howl_hz }

// Returns how many samples a hop has. It's rounded up, so that no waiting time is ever cut short.
pub fn hop_size(rate: SampleRate) -> Int {
  claim result * 1000 >= rate * hop_ms

  (rate * hop_ms + 999) / 1000
}

test hop_size {
  48_000 => 480
  22_050 => 221
}
