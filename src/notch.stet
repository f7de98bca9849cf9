// The filter that carries out one cut.

import math { pi }
import ./units { Hertz, SampleRate, hop_size }

// Returns how wide a cut is, which is about a twentieth of an octave. Outside that width, it takes
// away about 3 dB at most, however deep it is. Low cuts are wider, so as not to miss their howl.
pub fn width_hz(hz: Hertz) -> Int { max(hz / 30, 20) }

// Far below what an F32 can hold, and far above the subnormal F64s, which are slow to work with.
const inaudible = 1e-60

// A notch subtracts a share of a band-pass filter's output from its input. Only that share depends
// on the depth, so the depth can glide without upsetting the filter. A new notch subtracts nothing.
pub type Notch {
  // The coefficients and the two integrators of a trapezoidal state-variable filter.
  tuning: F64 = 0.0,
  damping: F64 = 0.0,
  band: F64 = 0.0,
  low: F64 = 0.0,
  share: F64 = 0.0,
  share_per_sample: F64 = 0.0,
  // The pitch and the depth that it was last given, each with its rate. They aren't really stored.
  pub readonly tuned_to: ProofOnly<(Int, Int)?> = proof_only(none),
  pub readonly gliding_to: ProofOnly<(Int, Int)?> = proof_only(none),
}

pub fn Notch.new() -> Notch { Notch {} }

// At any other pitch, the filter would blow up, and fill the output with noise or NaNs.
pub spec fn can_tune_to(hz: Int, rate: Int) -> Bool { 0 < 2 * hz < rate }

fn Notch.tune(edit self, hz: Hertz, rate: SampleRate) {
  proved require can_tune_to(hz, rate)

  @tuned_to = proof_only((hz, rate))
  @tuning = (pi * F64(hz) / F64(rate)).tan()
  @damping = (pi * F64(width_hz(hz)) / F64(rate)).tan() * (@tuning + 1.0 / @tuning)
}

// Jumps to another pitch from the next sample on. It leaves a glide alone, so it can be called in
// the middle of a hop.
pub fn Notch.retune(edit self, hz: Hertz, rate: SampleRate) {
  proved require can_tune_to(hz, rate)

  old_tuning = @tuning
  @tune(hz, rate)

  // Treble is held in `band` in proportion to the tuning, which soars near half the rate. After a
  // jump down from there, it would come out as a burst.
  if @tuning < old_tuning { @band *= @tuning / old_tuning }
}

// Sets the pitch, and the depth to glide to during the next hop. Call it before every hop, since
// the glide doesn't stop by itself.
pub fn Notch.aim(edit self, hz: Hertz, depth_db: Int, rate: SampleRate) {
  proved require can_tune_to(hz, rate)

  @tune(hz, rate)

  @gliding_to = proof_only((depth_db, rate))
  target = 1.0 - 10.0.pow(-F64(depth_db) / 20.0)
  @share_per_sample = (target - @share) / F64(hop_size(rate))

  if @band.abs() < inaudible { @band = 0.0 }
  if @low.abs() < inaudible { @low = 0.0 }
}

pub fn Notch.apply(edit self, edit samples: [F32]) {
  scale = 1.0 / (1.0 + @tuning * (@tuning + @damping))
  for edit sample in samples {
    input = F64(sample)
    passed = (@band + @tuning * (input - @low)) * scale
    @band = 2.0 * passed - @band
    @low += 2.0 * @tuning * passed
    @share += @share_per_sample
    sample = F32(input - @share * @damping * passed)
  }
}

// Returns what `apply` would make of the samples, for claims to use.
pub fn Notch.output_for(self, input: [F32]) -> List<F32> {
  var notch = copy self, samples = copy input
  notch.apply(edit samples)
  samples
}
