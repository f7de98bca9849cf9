// Tells a lone peak from one that belongs to a voice's series of harmonics.

import ./spectrum { Peak }

const lowest_voice_hz = 80

// Returns true if `peak` seems to be a harmonic of a note. The peaks have to be in order of pitch.
// Sound that's more than `range_db` weaker than it doesn't count.
pub fn is_harmonic(peak: Peak, peaks: [Peak], range_db: F64) -> Bool {
  floor_db = peak.level_db - range_db

  // A soft, high voice may have little but an octave. Drums or other singers can hide that, so any
  // sound there counts. Odd harmonics alone don't make a voice, since clipping gives those to a
  // howl.
  if peak.octave_db >= floor_db or has_peak(peaks, peak.hz / 2, floor_db) { return true }

  for number in 2..=peak.hz / lowest_voice_hz {
    // The overtones of a stronger peak go away with it, even if it's a howl.
    if has_peak(peaks, peak.hz / number, peak.level_db) { return true }

    for step in [-1, 1] {
      if has_peak(peaks, peak.hz * (number + step) / number, floor_db)
          and has_peak(peaks, peak.hz * (number + 2 * step) / number, floor_db) {
        return true
      }
    }
  }

  false
}

fn has_peak(peaks: [Peak], hz: Int, floor_db: F64) -> Bool {
  require 0 <= hz <= 1_000_000

  tolerance = 4 + hz / 400
  peak = peaks.get(peaks.partition_point(other => other.hz < hz - tolerance)) else return false
  peak.hz <= hz + tolerance and peak.level_db >= floor_db
}
