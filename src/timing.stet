// How long a sound has to last, for all three trackers.

import ./settings { Settings }
import ./units { hop_ms, hops_per_short_window }

// A peak that has held its pitch and been loud for this long is a howl, whatever it sounds like.
const longest_note_ms = 6000

// A cluster or a drone stays loud through a dip of up to this long.
pub const hops_of_a_loud_dip = 50

// How many spectra in a row something has been in.
pub type Age = Int where it >= 1

// Even an instant of sound is in several overlapping windows. So only the time from the end of the
// peak's first window to the start of its latest one counts.
pub fn has_lasted(age: Age, ms: Int) -> Bool {
  age - 1 - hops_per_short_window >= ms.ceil_div(hop_ms)
}

// Returns true if something has been loud for too long to be spared as a note or a whistle.
pub fn outlasts_music(hops_loud: Int, settings: Settings) -> Bool {
  hops_loud > 0 and has_lasted(hops_loud, max(longest_note_ms, settings.longest_whistle_ms))
}
