// Finds the narrow peaks, the clusters and the loud tones in the latest stretch of a stream.

import math { pi }
import ./clusters { Cluster, find_clusters }
import ./meter { Meter }
import ./tones { Tone, find_tones, long_window }
import ./units { Hertz, SampleRate, hop_ms, hop_size, hops_per_long_spectrum, hops_per_window }
import ./wild { is_audio }

// A sine wave at full scale has a level of 0 dB.
pub data Peak {
  hz: Hertz,
  level_db: F64,
  // The level at twice the pitch, whether or not there's a peak there.
  octave_db: F64 = silence_db,
}

pub const silence_db = -200.0

// A pure tone's skirt has died away at this distance, while the spectrum of a drum or a hiss goes
// on. A peak is narrow if it has a deep valley there, on both sides.
const valley_hz = 30
const valley_power_ratio = 16.0  // 12 dB

const highest_audible_hz = 20_000

// Pitches keep this far from both ends of the spectrum, so that a cut near one can be tuned.
const margin_hz = 20

const faintest_power = 1e-12  // -120 dB

pub type Analyzer {
  pub readonly rate: SampleRate,
  threshold_db: Int,
  loud_db: Int,
  meter: Meter,
  long_meter: Meter,
  hops_to_long_spectrum: Size,
  found_peaks: List<Peak>,
  peak_count: Size,
  found_clusters: List<Cluster>,
  cluster_count: Size,
  found_tones: List<Tone>,
  tone_count: Size,
}
  where found_peaks.size == meter.powers.size
    and peak_count <= found_peaks.size
    and found_clusters.size == found_peaks.size
    and cluster_count <= found_clusters.size
    and found_tones.size == long_meter.powers.size
    and tone_count <= found_tones.size
  claim every i in 0..@peak_count { is_in_range(@found_peaks[i].hz, @rate) }
  claim every i in 0..@cluster_count { @found_clusters[i].is_in_range(@rate) }
  claim every i in 0..@tone_count { is_in_range(@found_tones[i].peak.hz, @rate) }

pub spec fn is_in_range(hz: Int, rate: Int) -> Bool { margin_hz <= hz <= rate / 2 - margin_hz }

// Returns the nearest whole pitch, unless howls aren't looked for there.
pub fn to_pitch(hz: F64, rate: SampleRate) -> Hertz? {
  claim if result is some(pitch) { is_in_range(pitch, rate) }

  try hz.round().to_int(margin_hz, min(highest_audible_hz, rate / 2 - margin_hz))
}

pub fn Analyzer.new(rate: SampleRate, threshold_db: Int, loud_db: Int) -> Analyzer {
  long_meter = Meter.new(long_window(rate))
  long_bins = long_meter.powers.size
  meter = Meter.new(hann_window(hops_per_window * hop_size(rate)))
  bins = meter.powers.size
  Analyzer {
    rate,
    threshold_db,
    loud_db,
    meter,
    long_meter,
    hops_to_long_spectrum: 0,
    found_peaks: List.filled(bins, Peak { hz: 0, level_db: 0.0 }),
    peak_count: 0,
    found_clusters: List.filled(bins, Cluster.lone(Peak { hz: 0, level_db: 0.0 })),
    cluster_count: 0,
    found_tones: List.filled(long_bins, Tone {
      peak: Peak { hz: 0, level_db: 0.0 },
      nearby_db: 0.0,
    }),
    tone_count: 0,
  }
}

// The window is scaled so that a sine wave at full scale has a power of 1.
fn hann_window(size: Size) -> List<F64> {
  claim result.size == size

  List.filled_by(size, at => (pi * F64(at) / F64(size)).sin().powi(2) * 4.0 / F64(size))
}

// The window gives each tone faint ripples on both sides, which persist and grow along with it.
// Returns true if this peak is no more than twice as high as the ripples of `source` are here.
pub fn Peak.may_be_side_lobe_of(self, source: Peak) -> Bool {
  cycles_apart = F64((@hz - source.hz).abs() * hops_per_window * hop_ms) / 1000.0
  ripple = 1.0 / (pi * cycles_apart * (cycles_apart * cycles_apart - 1.0))
  cycles_apart >= 2.0 and @level_db <= source.level_db + decibels(4.0 * ripple * ripple)
}

pub fn Analyzer.hear(edit self, samples: [F32]) {
  proved require every sample in samples { is_audio(sample) }

  @meter.hear(samples)
  @long_meter.hear(samples)
}

pub fn Analyzer.max_peaks(self) -> Size { @found_peaks.size }
pub fn Analyzer.max_tones(self) -> Size { @found_tones.size }

// These return what the last call of `analyze` found, from low to high.
pub fn Analyzer.peaks(self) -> [Peak] { @found_peaks[..@peak_count] }
pub fn Analyzer.clusters(self) -> [Cluster] { @found_clusters[..@cluster_count] }
pub fn Analyzer.tones(self) -> [Tone] { @found_tones[..@tone_count] }

// Finds the peaks, the clusters and the tones in the latest samples. Call it once a hop.
pub fn Analyzer.analyze(edit self) {
  @meter.measure()
  powers = @meter.powers
  @peak_count = find_peaks(powers, @rate, edit @found_peaks)
  @cluster_count = find_clusters(powers, @rate, @threshold_db, edit @found_clusters)

  if @hops_to_long_spectrum == 0 {
    @long_meter.measure()
    @hops_to_long_spectrum = hops_per_long_spectrum
  }

  @hops_to_long_spectrum -= 1
  @tone_count = find_tones(@long_meter.powers, powers, @rate, @loud_db, edit @found_tones)
}

// Writes the short spectrum's narrow peaks from low to high, and returns how many there are.
pub fn find_peaks(powers: [F64], rate: SampleRate, edit found: [Peak]) -> Size {
  require found.size >= powers.size

  claim result <= found.size and every i in 0..result { is_in_range(found[i].hz, rate) }

  to_valley = (valley_hz * 2 * powers.size).ceil_div(rate)

  var count = 0
  for bin in to_valley + 1..powers.size - to_valley - 1 {
    if not is_narrow_peak(powers, bin, to_valley) { continue }

    // A peak can only be too high, since it has a valley below it. `continue` here is much slower.
    found[count] = peak_at(powers, bin, rate) else break
    count += 1
  }

  count
}

// Returns the peak whose strongest bin is this one, unless howls aren't looked for there.
pub fn peak_at(powers: [F64], bin: Size, rate: SampleRate) -> Peak? {
  require 1 <= bin < powers.size - 1

  (offset, level_db) = summit(powers[bin - 1], powers[bin], powers[bin + 1])
  bin_hz = F64(rate) / F64(2 * powers.size)
  hz = try to_pitch((F64(bin) + offset) * bin_hz, rate)
  octave = 2 * bin + Int(offset > 0.25) - Int(offset < -0.25)
  octave_db = if octave < powers.size { decibels(powers[octave]) } else { silence_db }
  Peak { hz, level_db, octave_db }
}

fn is_narrow_peak(powers: [F64], bin: Size, to_valley: Size) -> Bool {
  require to_valley < bin, bin + to_valley + 1 < powers.size

  power = powers[bin]
  valley = power / valley_power_ratio

  // The valleys come first for speed, since they rule out most bins of a noise.
  power >= faintest_power
    and min(powers[bin - to_valley], powers[bin - to_valley - 1]) <= valley
    and min(powers[bin + to_valley], powers[bin + to_valley + 1]) <= valley
    and power > powers[bin - 1]
    and power >= powers[bin + 1]
}

// Fits a parabola to the levels of three bins. Returns how many bins its top is past the middle
// one, and its level there.
fn summit(below: F64, middle: F64, above: F64) -> (F64, F64) {
  (left, center, right) = (decibels(below), decibels(middle), decibels(above))
  bend = 2.0 * center - left - right
  offset = if bend > 0.0 { (right - left) / (2.0 * bend) } else { 0.0 }
  (offset, center + (right - left) * offset / 4.0)
}

// An empty bin is given a very low level, since the parabola can't pass through an infinite one.
pub fn decibels(power: F64) -> F64 { 10.0 * (power + 1e-20).log10() }
