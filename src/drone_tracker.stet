// Follows drones, which are tones that hold their pitch and stay loud. One that outlasts any music
// is a howl. The other trackers say so too, but they lose a howl that has other sound beside it.

import ./average { update_average }
import ./growth { has_sunk }
import ./overtones { is_harmonic, overtone_range_db }
import ./peaks { Peak }
import ./settings { Settings }
import ./timing { Age, has_lasted, hops_of_a_loud_dip, outlasts_music }
import ./tones { Tone, unused_tone }
import ./units {
  Hertz, hop_ms, hops_per_long_spectrum, hops_per_long_window, hops_per_short_window,
}

// A drone's pitch has to keep this near to its average, and within this span.
const max_stray_hz = 4.0
const span_hz = 12

// This is how much a beat can take off the short window's level. More than that is a dip.
const beat_db = 1.5

// A level is only measured this well among other sound.
const loud_slack_db = 0.25

// A stroke that's 6 dB weaker than a howl can cancel half of it for a moment, and earlier strokes
// may have raised its average.
const deepest_dip_db = 9.0

// Strokes right on a howl's pitch can keep it a little below its own level the whole time.
const highest_surdo_hz = 200
const surdo_slack_db = 2.0
const hops_of_a_surdo_dip = 100

// A howl is at rest whenever other sound leaves it alone. Drums and vibrato keep moving.
const rest_db = 1.0
const rest_hz = 1
const hops_to_rest = 10
const resting_share_of_a_howl = 0.25

// A drum is mostly sinking, even in a roll that the long window hears as level. Howls that are 25
// Hz apart beat too quickly to sink for a whole slope.
const hops_of_a_slope = 3
const sinking_share_of_a_drum = 0.58

// A note has its overtones all the time, while drums that line up with a howl come and go.
const harmonic_share_of_a_note = 0.85

// Averages are of about the last 2 s.
const average_weight = 0.005

// The long window ends up to two hops ago, and reaches this much further back than the short one.
const extra_hops = hops_per_long_window + hops_per_long_spectrum - 1 - hops_per_short_window

// Returns the tone's level, or that of a dip which is too short for the long window to show.
fn level_of(tone: Tone) -> F64 {
  if tone.nearby_db < tone.peak.level_db - beat_db { tone.nearby_db } else { tone.peak.level_db }
}

type Drone {
  tone: Tone,
  age: Age = 1,
  lowest_hz: Hertz,
  highest_hz: Hertz,
  // How it was when it last moved, and how long ago that was.
  mark: Peak,
  hops_unmoved: Int = 0,
  // For how long it has been sinking, and below `loud_db`.
  hops_sinking: Int = 0,
  hops_quiet: Int = 0,
  average_hz: F64,
  average_db: F64,
  // From 0 to 1, how much of the time it has rested, been sinking, and seemed part of a voice.
  resting_share: F64 = 0.0,
  sinking_share: F64 = 0.0,
  harmonic_share: F64 = 0.0,
}

fn Drone.new(tone: Tone) -> Drone {
  Drone {
    tone,
    lowest_hz: tone.peak.hz,
    highest_hz: tone.peak.hz,
    mark: tone.peak,
    average_hz: F64(tone.peak.hz),
    average_db: tone.peak.level_db,
  }
}

fn Drone.leads_to(self, hz: Hertz) -> Bool {
  (F64(hz) - @average_hz).abs() <= max_stray_hz
    and max(@highest_hz, hz) - min(@lowest_hz, hz) <= span_hz
}

fn Drone.extend(edit self, tone: Tone, peaks: [Peak], settings: Settings) {
  is_sinking = has_sunk(tone.nearby_db, @tone.nearby_db)
  @tone = tone
  @age = @age.saturating_add(1)

  @follow_pitch_and_level(tone.peak)
  @time_rest(tone.peak)
  @time_sinking(is_sinking)
  @weigh_harmonics(peaks)

  // This comes last, since what counts as loud depends on the drone's rest and its harmonics.
  @time_quiet(settings)
}

fn Drone.follow_pitch_and_level(edit self, peak: Peak) {
  (@lowest_hz, @highest_hz) = (min(@lowest_hz, peak.hz), max(@highest_hz, peak.hz))
  update_average(edit @average_hz, F64(peak.hz), @age, average_weight)
  update_average(edit @average_db, peak.level_db, @age, average_weight)
}

fn Drone.time_rest(edit self, peak: Peak) {
  if (peak.level_db - @mark.level_db).abs() <= rest_db and (peak.hz - @mark.hz).abs() <= rest_hz {
    @hops_unmoved = @hops_unmoved.saturating_add(1)
  } else {
    (@mark, @hops_unmoved) = (peak, 0)
  }

  update_average(edit @resting_share, F64(Int(@is_at_rest())), @age, average_weight)
}

fn Drone.time_sinking(edit self, is_sinking: Bool) {
  @hops_sinking = if is_sinking { @hops_sinking.saturating_add(1) } else { 0 }

  // A slope counts in full once it's known to be one.
  hops_sunk = if @hops_sinking == hops_of_a_slope {
    hops_of_a_slope
  } else {
    Int(@hops_sinking > hops_of_a_slope)
  }

  update_average(edit @sinking_share, F64(hops_sunk), @age, average_weight)
}

fn Drone.weigh_harmonics(edit self, peaks: [Peak]) {
  is_sung = is_harmonic(@tone.peak, peaks, overtone_range_db)
  update_average(edit @harmonic_share, F64(Int(is_sung)), @age, average_weight)
}

fn Drone.time_quiet(edit self, settings: Settings) {
  @hops_quiet = if @is_loud(settings) { 0 } else { @hops_quiet.saturating_add(1) }
}

fn Drone.is_at_rest(self) -> Bool { @hops_unmoved >= hops_to_rest }

fn Drone.seems_sung(self) -> Bool { @harmonic_share >= harmonic_share_of_a_note }

fn Drone.may_be_under_surdo(self) -> Bool {
  @tone.peak.hz <= highest_surdo_hz and not @seems_sung()
}

fn Drone.is_loud(self, settings: Settings) -> Bool {
  is_struck = @may_be_under_surdo() and not @is_at_rest()
  level_of(@tone) >= F64(settings.loud_db) - if is_struck { surdo_slack_db } else { loud_slack_db }
}

// A note ends as soon as it eases off. Any other dip may be the work of the sound beside it.
fn Drone.has_ended(self) -> Bool {
  longest_dip = if @may_be_under_surdo() { hops_of_a_surdo_dip } else { hops_of_a_loud_dip }
  @hops_quiet > 0
    and (@seems_sung()
      or @hops_quiet > longest_dip
      or level_of(@tone) < @average_db - deepest_dip_db)
}

fn Drone.is_howl(self, settings: Settings) -> Bool {
  age = Age.of(@age - extra_hops) else return false

  // Quick strokes of a surdo may give a howl no rest.
  is_steady = (@resting_share >= resting_share_of_a_howl or @may_be_under_surdo())
    and @sinking_share < sinking_share_of_a_drum

  has_lasted(age, settings.persistence_ms)
    and outlasts_music(age, settings)
    and is_steady
    and @tone.peak.level_db >= F64(settings.threshold_db)
}

// The lists are made at their full size, so that following a spectrum needs no memory.
pub type DroneTracker {
  pub readonly capacity: Size,
  drones: List<Drone>,
  count: Size = 0,
  // The next drones are built here, and then the two lists trade places.
  spare: List<Drone>,
  // The tones of every hop so far. It isn't really stored.
  pub readonly spectra: ProofOnly<List<List<Tone>>> = proof_only([]),
} where drones.size == capacity and spare.size == capacity and count <= capacity
  claim every i in 0..@count { @drones[i].is_true_to(@spectra) }

spec fn Drone.is_true_to(self, spectra: [[Tone]]) -> Bool {
  @lowest_hz <= @tone.peak.hz <= @highest_hz
    and @highest_hz - @lowest_hz <= span_hz
    and is_in_latest(spectra, @age, @lowest_hz, @highest_hz)
}

// Says that each of the last `count` hops has a tone in this range.
spec fn is_in_latest(spectra: [[Tone]], count: Int, low_hz: Int, high_hz: Int) -> Bool {
  count <= spectra.size and every k in spectra.size - count..spectra.size {
    any tone in spectra[k] { low_hz <= tone.peak.hz <= high_hz }
  }
}

// Says of tones what `has_persisted_as_peak` says of peaks.
pub spec fn has_persisted_as_tone(spectra: [[Tone]], hz: Int, ms: Int) -> Bool {
  hops = ms.ceil_div(hop_ms) + hops_per_long_window + hops_per_long_spectrum
  is_in_latest(spectra, hops, hz - 12, hz + 12)
}

// `capacity` is the most tones that a spectrum can have.
pub fn DroneTracker.new(capacity: Size) -> DroneTracker {
  claim result.capacity == capacity and result.spectra.is_empty()

  unused = List.filled(capacity, Drone.new(unused_tone))
  DroneTracker { capacity, drones: unused, spare: unused }
}

// Takes the tones of the next hop, and its peaks. A drone ends if it isn't among them.
pub fn DroneTracker.follow(edit self, tones: [Tone], peaks: [Peak], settings: Settings) {
  require tones.size <= @capacity

  claim identical(@spectra, old @spectra + [tones])

  var count = 0
  for tone in tones {
    if next_drone(@drones[..@count], tone, peaks, settings) is some(drone) {
      @spare[count] = drone
      count += 1
    }
  }

  swap(edit @drones, edit @spare)
  @count = count
  @spectra = proof_only(@spectra + [tones])
}

fn next_drone(drones: [Drone], tone: Tone, peaks: [Peak], settings: Settings) -> Drone? {
  if drones.first_where(other => other.leads_to(tone.peak.hz)) is some(earlier) {
    var drone = copy earlier
    drone.extend(tone, peaks, settings)
    return if drone.has_ended() { none } else { drone }
  }

  drone = Drone.new(tone)
  if drone.is_loud(settings) { drone } else { none }
}

pub fn DroneTracker.drone_count(self) -> Size { @count }

// Returns one of the latest drones, if it's howling.
pub fn DroneTracker.howl(self, index: Size, settings: Settings) -> Peak? {
  require index < @drone_count()

  claim if result is some(peak) {
    has_persisted_as_tone(@spectra, peak.hz, settings.persistence_ms)
  }

  drone = @drones[index]
  if drone.is_howl(settings) { drone.tone.peak } else { none }
}
