// Follows clusters from one short spectrum to the next, and decides which of them are howls that
// beat. The peak tracker loses those, since each beat looks to it like a fall or a change of pitch.

import ./average { update_average }
import ./clusters { Cluster, unused_cluster }
import ./growth { Growth, climb_db, has_sunk }
import ./overtones { harmonic_share_of_a_voice, harmonic_weight, seems_sung }
import ./peaks { Peak }
import ./settings { Settings }
import ./timing { Age, has_lasted, hops_of_a_loud_dip, outlasts_music }
import ./units { Hertz, hop_ms, hops_per_short_window, is_far_below }

// A cluster's pitch has to keep within this span, apart from dips.
const span_hz = 11
const dip_db = 3.0

// In a dip it swings more widely, but never further than this from the pitch that's cut.
const max_miss_hz = 12

// Beats come back to the same crest, while a gong that beats as it dies away falls short of it.
const near_crest_db = 1.0
const crest_leak_db_per_hop = 0.02

// Two tones are in a beat's trough for less time than they took to sink into it. A whistle drops
// quickly, and then rests at the level of its echo. The slack allows for counting in whole hops.
const trough_db = 10.0
const trough_slack_hops = 2

// Beats rise for as long as they sink. A bell that's struck again and again is mostly sinking.
const sinking_weight = 0.02
const sinking_share_of_a_bell = 0.58

// The overtones of voices in unison, or of clipped howls, beat too, and are too blurred to be
// matched with their note. So a cluster that's this much weaker than another is spared, unless
// that one is far below it.
const outshone_db = 8.0

// Tones that are this far apart, through a whole beat, get a cut each. Closer ones share one.
const apart_hz = 14
const hops_to_be_apart = 10

// Three tones or more look like a pair that never settles, so in the end their middle is cut.
const steady_tone_ms = 250
const wait_for_steady_tone_ms = 1000

// The pitches that something has had in each of the last `age` spectra.
type Course { lowest_hz: Hertz, highest_hz: Hertz, age: Age = 1 }

fn Course.new(hz: Hertz) -> Course { Course { lowest_hz: hz, highest_hz: hz } }

fn Course.span_with(self, hz: Hertz) -> Int { max(@highest_hz, hz) - min(@lowest_hz, hz) }

fn Course.extended(self, hz: Hertz) -> Course {
  Course {
    lowest_hz: min(@lowest_hz, hz),
    highest_hz: max(@highest_hz, hz),
    age: @age.saturating_add(1),
  }
}

fn Course.extended_or_new(self, hz: Hertz) -> Course {
  if @span_with(hz) <= span_hz { @extended(hz) } else { Course.new(hz) }
}

// Returns the pitch that's nearest to `hz`, of those that are within `reach_hz` of the whole
// course.
fn Course.nearest_within(self, reach_hz: Hertz, hz: Hertz) -> Hertz {
  min(max(hz, @highest_hz - reach_hz), @lowest_hz + reach_hz)
}

// Returns the tone that has taken this course, at the pitch to cut, if it's loud enough and has
// lasted.
fn Course.tone_to_cut(self, tone: Peak, settings: Settings) -> Peak? {
  if not has_lasted(@age, settings.persistence_ms) { return none }
  if tone.level_db < F64(settings.threshold_db) { return none }
  Peak { ..tone, hz: @nearest_within(max_miss_hz, tone.hz) }
}

// A stretch of spectra in which a cluster has been loud, with no dips but those of a beat. If it
// were a note, it would have been sung in one breath.
type Breath { hops: Int = 0, hops_at_crest: Int = 0, hops_on_slope: Int = 0 }

// A loud beat spends much of its loud time on the way to a crest or from one. A note that pauses
// was level until then, and a faint beat is only loud at its crests.
fn Breath.is_beating(self) -> Bool { @hops_on_slope > @hops_at_crest / 2 }

// A cluster that has been in every spectrum since it appeared.
type Track {
  cluster: Cluster,
  middle: Course,
  middle_outside_dips: Course,
  low: Course,
  high: Course,
  hops_apart: Int = 0,
  // The level that it last climbed to. Dips make no difference.
  record_db: F64,
  growth: Growth = Growth.new(),
  // Its highest level, which is slowly forgotten.
  crest_db: F64,
  // How many spectra it took to get from its last crest or trough to this trough, and how many it
  // has been here for.
  hops_to_trough: Int = 0,
  hops_in_trough: Int = 0,
  // For how many spectra it has been loud, including its dips, and how long the latest dip is.
  hops_loud: Int = 0,
  hops_quiet: Int = 0,
  breath: Breath = Breath {},
  // From 0 to 1, how much of the time it has lately been sinking, and seemed part of a voice.
  sinking_share: F64 = 0.0,
  harmonic_share: F64 = 0.0,
}

fn Track.new(cluster: Cluster) -> Track {
  Track {
    cluster,
    middle: Course.new(cluster.middle.hz),
    middle_outside_dips: Course.new(cluster.middle.hz),
    low: Course.new(cluster.low.hz),
    high: Course.new(cluster.high.hz),
    record_db: cluster.middle.level_db,
    crest_db: cluster.middle.level_db,
  }
}

fn Track.is_dip(self, middle: Peak) -> Bool { middle.level_db < @crest_db - dip_db }

fn Track.is_at_crest(self) -> Bool { @cluster.middle.level_db >= @crest_db - near_crest_db }

// Returns true if the sound has stopped, and what's left is its echo, or a fainter tone.
fn Track.has_stopped(self) -> Bool {
  @hops_in_trough > @hops_to_trough.saturating_add(trough_slack_hops)
}

fn Track.leads_to(self, middle: Peak) -> Bool {
  not @has_stopped()
    and @middle.span_with(middle.hz) <= 2 * max_miss_hz
    and (@is_dip(middle) or @middle_outside_dips.span_with(middle.hz) <= span_hz)
}

fn Track.extend(edit self, cluster: Cluster, settings: Settings) {
  Cluster { middle, low, high } = cluster
  @middle = @middle.extended(middle.hz)
  if not @is_dip(middle) {
    @middle_outside_dips = @middle_outside_dips.extended(middle.hz)
  }

  @low = @low.extended_or_new(low.hz)
  @high = @high.extended_or_new(high.hz)
  @hops_apart = if high.hz - low.hz >= apart_hz { @hops_apart.saturating_add(1) } else { 0 }

  @crest_db = max(@crest_db - crest_leak_db_per_hop, middle.level_db)
  @time_trough(middle.level_db)
  @follow_growth(middle.level_db, settings)

  vote = if has_sunk(middle.level_db, @cluster.middle.level_db) { 1.0 } else { 0.0 }
  update_average(edit @sinking_share, vote, @middle.age, sinking_weight)
  @cluster = cluster
}

fn Track.time_trough(edit self, level_db: F64) {
  if level_db < @crest_db - trough_db {
    @hops_in_trough = @hops_in_trough.saturating_add(1)
  } else if level_db >= @crest_db - near_crest_db or @hops_in_trough > 0 {
    (@hops_to_trough, @hops_in_trough) = (0, 0)
  } else {
    @hops_to_trough = @hops_to_trough.saturating_add(1)
  }
}

fn Track.follow_growth(edit self, level_db: F64, settings: Settings) {
  @growth.pass_hop()
  if level_db >= @record_db + climb_db {
    @record_db = level_db

    // Any sound climbs while it fills its first window.
    if @middle.age > hops_per_short_window { @growth.climb() }
  }

  if level_db >= @record_db - dip_db { @growth.confirm(settings.persistence_ms) }
}

fn Track.time_loudness(edit self, settings: Settings) {
  is_loud = @cluster.middle.level_db >= F64(settings.loud_db)
  @hops_quiet = if is_loud { 0 } else { @hops_quiet.saturating_add(1) }
  stays_loud = is_loud or @hops_loud > 0 and @hops_quiet <= hops_of_a_loud_dip
  @hops_loud = if stays_loud { @hops_loud.saturating_add(1) } else { 0 }
  if stays_loud { @time_breath(is_loud) } else { @breath = Breath {} }
}

fn Track.time_breath(edit self, is_loud: Bool) {
  @breath.hops = @breath.hops.saturating_add(1)
  if is_loud and @is_at_crest() {
    @breath.hops_at_crest = @breath.hops_at_crest.saturating_add(1)
  } else if is_loud {
    @breath.hops_on_slope = @breath.hops_on_slope.saturating_add(1)
  } else if not @breath.is_beating() {
    @breath = Breath {}
  }
}

// Only a crest has a say. In a dip, any other sound would seem strong enough to be an overtone.
fn Track.weigh_harmonics(edit self, peaks: [Peak], clusters: [Cluster]) {
  middle = @cluster.middle
  if not @is_at_crest() { return }

  is_outshone = clusters.any(other => {
    middle.level_db < other.middle.level_db - outshone_db
      and not is_far_below(other.middle.hz, middle.hz)
  })

  vote = if is_outshone or seems_sung(middle, @middle.age, peaks) { 1.0 } else { 0.0 }
  update_average(edit @harmonic_share, vote, @middle_outside_dips.age, harmonic_weight)
}

fn Track.is_howl(self, settings: Settings) -> Bool {
  is_at_ceiling =
    @hops_quiet == 0 and @hops_loud > 0 and has_lasted(@hops_loud, settings.longest_whistle_ms)

  (@growth.has_grown or is_at_ceiling)
    and @is_at_crest()
    and @sinking_share < sinking_share_of_a_bell
    and (@harmonic_share < harmonic_share_of_a_voice or outlasts_music(@breath.hops, settings))
}

fn Track.is_pair(self) -> Bool {
  has_steady_tone = has_lasted(max(@low.age, @high.age), steady_tone_ms)
  @hops_apart >= hops_to_be_apart
    and (has_steady_tone or not has_lasted(@middle.age, wait_for_steady_tone_ms))
}

// The lists are made at their full size, so that following a spectrum needs no memory.
pub type BeatTracker {
  pub readonly capacity: Size,
  tracks: List<Track>,
  count: Size = 0,
  // The next tracks are built here, and then the two lists trade places.
  spare: List<Track>,
  // The clusters of every spectrum so far. It isn't really stored.
  pub readonly spectra: ProofOnly<List<List<Cluster>>> = proof_only([]),
} where tracks.size == capacity and spare.size == capacity and count <= capacity
  claim every i in 0..@count { @tracks[i].is_true_to(@spectra) }

spec fn Track.is_true_to(self, spectra: [[Cluster]]) -> Bool {
  @middle.is_true_to(spectra) and @low.is_true_to(spectra) and @high.is_true_to(spectra)
}

spec fn Course.is_true_to(self, spectra: [[Cluster]]) -> Bool {
  @highest_hz - @lowest_hz <= 2 * max_miss_hz
    and is_in_latest(spectra, @age, @lowest_hz, @highest_hz)
}

// Says that each of the last `count` spectra has a cluster whose middle, or one of whose two tones,
// is in this range.
spec fn is_in_latest(spectra: [[Cluster]], count: Int, low_hz: Int, high_hz: Int) -> Bool {
  count <= spectra.size and every k in spectra.size - count..spectra.size {
    any cluster in spectra[k] {
      low_hz <= cluster.middle.hz <= high_hz
        or low_hz <= cluster.low.hz <= high_hz
        or low_hz <= cluster.high.hz <= high_hz
    }
  }
}

// Says of clusters what `has_persisted_as_peak` says of peaks.
pub spec fn has_persisted_in_cluster(spectra: [[Cluster]], hz: Int, ms: Int) -> Bool {
  is_in_latest(spectra, ms.ceil_div(hop_ms) + hops_per_short_window + 1, hz - 12, hz + 12)
}

// `capacity` is the most clusters that a spectrum can have.
pub fn BeatTracker.new(capacity: Size) -> BeatTracker {
  claim result.capacity == capacity and result.spectra.is_empty()

  unused = List.filled(capacity, Track.new(unused_cluster))
  BeatTracker { capacity, tracks: unused, spare: unused }
}

// Takes the clusters of the next spectrum, and its peaks. A track ends if it isn't among them.
pub fn BeatTracker.follow(edit self, clusters: [Cluster], peaks: [Peak], settings: Settings) {
  require clusters.size <= @capacity

  claim identical(@spectra, old @spectra + [clusters])

  for index, cluster in clusters {
    @spare[index] = next_track(@tracks[..@count], cluster, settings)
    @spare[index].time_loudness(settings)
    @spare[index].weigh_harmonics(peaks, clusters)
  }

  swap(edit @tracks, edit @spare)
  @count = clusters.size
  @spectra = proof_only(@spectra + [clusters])
}

fn next_track(tracks: [Track], cluster: Cluster, settings: Settings) -> Track {
  var track =
    tracks.first_where(other => other.leads_to(cluster.middle)) else return Track.new(cluster)
  track.extend(cluster, settings)
  track
}

// Returns how many clusters the latest spectrum had.
pub fn BeatTracker.cluster_count(self) -> Size { @count }

// Returns the tones to cut in one of the latest clusters, which are none unless it's howling.
pub fn BeatTracker.howls(self, index: Size, settings: Settings) -> [Peak?; 2] {
  require index < @cluster_count()

  claim every howl in result {
    if howl is some(tone) {
      has_persisted_in_cluster(@spectra, tone.hz, settings.persistence_ms)
    }
  }

  track = @tracks[index]
  Cluster { middle, low, high } = track.cluster
  if not track.is_howl(settings) { return [none, none] }
  if track.is_pair() {
    return [track.low.tone_to_cut(low, settings), track.high.tone_to_cut(high, settings)]
  }

  // A short tone beside a howl draws the middle toward it, and mustn't get a cut that way.
  hz = track.middle_outside_dips.nearest_within(span_hz.ceil_div(2), middle.hz)
  [track.middle.tone_to_cut(Peak { ..middle, hz }, settings), none]
}
