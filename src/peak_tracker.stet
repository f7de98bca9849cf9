// Follows narrow peaks from one short spectrum to the next, and decides which of them are howls.

import ./average { update_average }
import ./growth { Growth, climb_db }
import ./overtones { harmonic_share_of_a_voice, harmonic_weight, seems_sung }
import ./peaks { Peak, unused_peak }
import ./settings { Settings }
import ./timing { Age, has_lasted, outlasts_music }
import ./units { Hertz, hop_ms, hops_per_short_window }

// The room fixes a howl's pitch, while breath makes a voice or a whistle wander further than this.
const max_drift_hz = 6

// A peak that has fallen this far is dying away, unless it then holds its level for a while.
const fall_db = 3.0
const hops_to_recover = 25

// A peak that has been in every spectrum since it appeared.
type Track {
  first_hz: Hertz,
  peak: Peak,
  age: Age = 1,
  // The level that it last climbed or fell to.
  mark_db: F64,
  growth: Growth = Growth.new(),
  hops_since_fall: Int = Int.max_value(),
  // How many spectra in a row it has been loud in.
  hops_loud: Int = 0,
  // From 0 to 1, how much of the time it has lately seemed to be part of a voice.
  harmonic_share: F64 = 0.0,
}

fn Track.new(peak: Peak) -> Track { Track { first_hz: peak.hz, peak, mark_db: peak.level_db } }

fn Track.extend(edit self, peak: Peak, settings: Settings) {
  @peak = peak
  @age = @age.saturating_add(1)
  @hops_since_fall = @hops_since_fall.saturating_add(1)
  @growth.pass_hop()

  if peak.level_db >= @mark_db + climb_db {
    @mark_db = peak.level_db
    @growth.climb()
  } else if peak.level_db <= @mark_db - fall_db {
    (@mark_db, @hops_since_fall) = (peak.level_db, 0)
    @growth.undo_climbs()
  }

  @growth.confirm(settings.persistence_ms)
}

fn Track.weigh_harmonics(edit self, peaks: [Peak]) {
  vote = if seems_sung(@peak, @age, peaks) { 1.0 } else { 0.0 }
  update_average(edit @harmonic_share, vote, @age, harmonic_weight)
}

fn Track.is_howl(self, settings: Settings) -> Bool {
  is_at_ceiling = @hops_loud > 0
    and has_lasted(@hops_loud, settings.longest_whistle_ms)
    and @hops_since_fall >= settings.longest_whistle_ms / hop_ms

  sounds_like_howl = (@growth.has_grown or is_at_ceiling)
    and @hops_since_fall >= hops_to_recover
    and @harmonic_share < harmonic_share_of_a_voice

  has_lasted(@age, settings.persistence_ms)
    and (sounds_like_howl or outlasts_music(@hops_loud, settings))
    and @peak.level_db >= F64(settings.threshold_db)
}

// The lists are made at their full size, so that following a spectrum needs no memory.
pub type PeakTracker {
  pub readonly capacity: Size,
  tracks: List<Track>,
  count: Size = 0,
  // The next tracks are built here, and then the two lists trade places.
  spare: List<Track>,
  // The peaks of every spectrum so far. It isn't really stored.
  pub readonly spectra: ProofOnly<List<List<Peak>>> = proof_only([]),
} where tracks.size == capacity and spare.size == capacity and count <= capacity
  claim every i in 0..@count { is_true_to(@tracks[i], @spectra) }

spec fn is_true_to(track: Track, spectra: [[Peak]]) -> Bool {
  (track.peak.hz - track.first_hz).abs() <= max_drift_hz
    and is_in_latest(spectra, track.age, track.first_hz, max_drift_hz)
}

// Says that each of the last `count` spectra has a peak that's within `tolerance` of `hz`.
spec fn is_in_latest(spectra: [[Peak]], count: Int, hz: Int, tolerance: Int) -> Bool {
  count <= spectra.size and every k in spectra.size - count..spectra.size {
    any peak in spectra[k] { (peak.hz - hz).abs() <= tolerance }
  }
}

// Says that there has been a peak within 12 Hz of `hz` in every spectrum, from one whose window
// ended at least `ms` before the latest one's began.
pub spec fn has_persisted_as_peak(spectra: [[Peak]], hz: Int, ms: Int) -> Bool {
  is_in_latest(spectra, ms.ceil_div(hop_ms) + hops_per_short_window + 1, hz, 12)
}

// `capacity` is the most peaks that a spectrum can have.
pub fn PeakTracker.new(capacity: Size) -> PeakTracker {
  claim result.capacity == capacity and result.spectra.is_empty()

  unused = List.filled(capacity, Track.new(unused_peak))
  PeakTracker { capacity, tracks: unused, spare: unused }
}

// Takes the peaks of the next spectrum, in order of pitch. A track ends if it isn't among them.
pub fn PeakTracker.follow(edit self, peaks: [Peak], settings: Settings) {
  require peaks.size <= @capacity

  claim identical(@spectra, old @spectra + [peaks])

  for index, peak in peaks {
    @spare[index] = next_track(@tracks[..@count], peak, peaks, settings)
  }

  swap(edit @tracks, edit @spare)
  @count = peaks.size
  @spectra = proof_only(@spectra + [peaks])
}

fn next_track(tracks: [Track], peak: Peak, peaks: [Peak], settings: Settings) -> Track {
  var track = Track.new(peak)
  if tracks.first_where(other => (other.first_hz - peak.hz).abs() <= max_drift_hz)
      is some(earlier) {
    track = earlier
    track.extend(peak, settings)
  }

  is_loud = peak.level_db >= F64(settings.loud_db)
  track.hops_loud = if is_loud { track.hops_loud.saturating_add(1) } else { 0 }
  track.weigh_harmonics(peaks)
  track
}

// Returns how many peaks the latest spectrum had.
pub fn PeakTracker.peak_count(self) -> Size { @count }

// Returns one of the latest peaks, if it's howling.
pub fn PeakTracker.howl(self, index: Size, settings: Settings) -> Peak? {
  require index < @peak_count()

  claim if result is some(peak) {
    has_persisted_as_peak(@spectra, peak.hz, settings.persistence_ms)
  }

  track = @tracks[index]
  if not track.is_howl(settings) { return none }
  if @tracks[..@count].any(other => track.peak.may_be_side_lobe_of(other.peak)) { return none }
  track.peak
}
