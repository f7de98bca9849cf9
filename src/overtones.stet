// Tells a lone peak from one that belongs to a voice's series of harmonics.

import ./peaks { Peak }
import ./timing { Age, has_lasted }
import ./units { is_far_below }

// A howl lines up with a singer's harmonics now and then, so each spectrum has only this much say.
pub const harmonic_weight = 0.1
pub const harmonic_share_of_a_voice = 0.4

// A voice has overtones within this range of its strongest harmonic.
pub const overtone_range_db = 25.0

// An overdriven loudspeaker can give a howl overtones in that range too. So once a peak has held
// its pitch for longer than singers tend to, only stronger ones spare it.
const long_note_ms = 3000
const long_note_overtone_range_db = 12.0

const lowest_voice_hz = 80

// A high overtone has a neighbor in its series that's within this range of it.
const neighbor_range_db = 12.0

// Returns true if a peak that has been in `age` spectra seems part of a voice in the latest one.
pub fn seems_sung(peak: Peak, age: Age, peaks: [Peak]) -> Bool {
  is_long = has_lasted(age, long_note_ms)
  is_harmonic(peak, peaks, if is_long { long_note_overtone_range_db } else { overtone_range_db })
}

// Returns true if `peak` seems to be a harmonic of a note. The peaks have to be in order of pitch.
// Sound that's more than `range_db` weaker than it doesn't count.
pub fn is_harmonic(peak: Peak, peaks: [Peak], range_db: F64) -> Bool {
  floor_db = peak.level_db - range_db

  // A soft, high voice may have little but an octave. Drums or other singers can hide that, so any
  // sound there counts. Odd harmonics alone don't make a voice, since clipping gives those to a
  // howl.
  if peak.octave_db >= floor_db or has_peak(peaks, peak.hz / 2, floor_db) { return true }

  for number in 2..=peak.hz / lowest_voice_hz {
    // The overtones of a stronger peak go away with it, even if it's a howl.
    if peak_near(peaks, peak.hz / number, peak.level_db) is some(source)
        and (not is_far_below(source.hz, peak.hz) or has_neighbor(peak, number, peaks)) {
      return true
    }

    for step in [-1, 1] {
      if has_peak(peaks, peak.hz * (number + step) / number, floor_db)
          and has_peak(peaks, peak.hz * (number + 2 * step) / number, floor_db) {
        return true
      }
    }
  }

  false
}

// Returns true if there's a harmonic near this one, which is the `number`th. Clipping only makes
// every other one.
fn has_neighbor(peak: Peak, number: Int, peaks: [Peak]) -> Bool {
  require 2 <= number <= 1_000_000

  floor_db = peak.level_db - neighbor_range_db
  [-2, -1, 1, 2].any(step => has_peak(peaks, peak.hz * (number + step) / number, floor_db))
}

fn has_peak(peaks: [Peak], hz: Int, floor_db: F64) -> Bool {
  require 0 <= hz <= 1_000_000

  peak_near(peaks, hz, floor_db) is not none
}

fn peak_near(peaks: [Peak], hz: Int, floor_db: F64) -> Peak? {
  require 0 <= hz <= 1_000_000

  tolerance = 4 + hz / 400
  peak = try peaks.get(peaks.partition_point(other => other.hz < hz - tolerance))
  if peak.hz <= hz + tolerance and peak.level_db >= floor_db { peak } else { none }
}
