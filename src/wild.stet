// Keeps wild samples out of the spectra, where one would spoil every bin, and out of the filters,
// which it would set ringing.

// Returns false for a wild sample, which is a NaN, or far beyond full scale.
pub fn is_audio(sample: F32) -> Bool {
  claim result == (-16.0 <= sample <= 16.0)

  sample.abs() <= 16.0
}

pub spec fn silenced(samples: [F32]) -> [F32] {
  samples.map(sample => if is_audio(sample) { sample } else { 0.0 })
}

// Copies the samples, with silence in place of each wild one.
pub fn copy_audio(samples: [F32], edit audio: [F32]) {
  require audio.size == samples.size

  claim identical(audio, silenced(samples))

  for at, sample in samples {
    audio[at] = if is_audio(sample) { sample } else { 0.0 }
  }
}

// Writes the audio over the samples, apart from the wild ones.
pub fn replace_audio(edit samples: [F32], audio: [F32]) {
  require audio.size == samples.size

  claim every at, sample in old samples {
    identical(samples[at], if is_audio(sample) { audio[at] } else { sample })
  }

  for at in 0..samples.size {
    if is_audio(samples[at]) { samples[at] = audio[at] }
  }
}
