// Tells a lone peak from one that belongs to a voice's series of harmonics.

import ./spectrum { Peak }

const lowest_voice_hz = 80

// A harmonic that's this much weaker than a peak says nothing about it. A howl that's overdriving
// a loudspeaker has such harmonics too.
const faintest_harmonic_db = 25.0

// Returns true if `peak` seems to be a harmonic of a note. The peaks have to be in order of pitch.
pub fn is_harmonic(peak: Peak, peaks: [Peak]) -> Bool {
  floor_db = peak.level_db - faintest_harmonic_db

  // A soft, high voice may have little but an octave. Drums or other singers can hide that, so any
  // sound there counts. Odd harmonics alone don't make a voice, since clipping gives those to a
  // howl.
  if peak.octave_db >= floor_db or has_peak(peaks, peak.hz / 2, floor_db) { return true }

  for number in 2..=peak.hz / lowest_voice_hz {
    // The overtones of a stronger peak go away with it, even if it's a howl.
    if has_peak(peaks, peak.hz / number, peak.level_db) { return true }

    for step in [-1, 1] {
      if has_peak(peaks, peak.hz * (number + step) / number, floor_db)
          and has_peak(peaks, peak.hz * (number + 2 * step) / number, floor_db) {
        return true
      }
    }
  }

  false
}

fn has_peak(peaks: [Peak], hz: Int, floor_db: F64) -> Bool {
  require 0 <= hz <= 1_000_000

  tolerance = 4 + hz / 400
  peak = peaks.get(peaks.partition_point(other => other.hz < hz - tolerance)) else return false
  peak.hz <= hz + tolerance and peak.level_db >= floor_db
}
