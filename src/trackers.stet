// Puts the three trackers together. A howl is whatever any one of them says is howling.

import ./analyzer { Analyzer }
import ./beat_tracker { BeatTracker, has_persisted_in_cluster }
import ./drone_tracker { DroneTracker, has_persisted_as_tone }
import ./peak_tracker { PeakTracker, has_persisted_as_peak }
import ./peaks { Peak }
import ./settings { Settings }
import ./spectrum { is_in_range }
import ./units { Hertz }

pub type Trackers { peaks: PeakTracker, beats: BeatTracker, drones: DroneTracker }
  claim @beats.spectra.size == @peaks.spectra.size and @drones.spectra.size == @peaks.spectra.size

pub fn Trackers.new(analyzer: Analyzer) -> Trackers {
  Trackers {
    peaks: PeakTracker.new(analyzer.max_peaks()),
    beats: BeatTracker.new(analyzer.max_peaks()),
    drones: DroneTracker.new(analyzer.max_tones()),
  }
}

// Takes what the analyzer has just found. Call it once a hop.
pub fn Trackers.follow(edit self, analyzer: Analyzer, settings: Settings) {
  proved require @are_sized_for(analyzer)

  claim @are_a_hop_on_from(old self, analyzer)

  @peaks.follow(analyzer.peaks(), settings)
  @beats.follow(analyzer.clusters(), analyzer.peaks(), settings)
  @drones.follow(analyzer.tones(), analyzer.peaks(), settings)
}

// A cluster may be two howls.
pub fn Trackers.most_howls(self) -> Int { @peaks.capacity + 2 * @beats.capacity + @drones.capacity }

// Writes the howls of the latest hop, and returns how many there are.
pub fn Trackers.list_howls(self, settings: Settings, edit found: [Peak]) -> Size {
  require found.size == @most_howls()

  claim result <= found.size
  claim every i in 0..result {
    @had_persisted(found[i].hz, settings.persistence_ms, @hops())
  }

  // None is left out.
  claim every index in 0..@peaks.peak_count() {
    if @peaks.howl(index, settings) is some(peak) {
      any i in 0..result { found[i].hz == peak.hz }
    }
  }

  claim every index in 0..@beats.cluster_count() {
    every howl in @beats.howls(index, settings) {
      if howl is some(peak) {
        any i in 0..result { found[i].hz == peak.hz }
      }
    }
  }

  claim every index in 0..@drones.drone_count() {
    if @drones.howl(index, settings) is some(peak) {
      any i in 0..result { found[i].hz == peak.hz }
    }
  }

  var count = 0
  for index in 0..@peaks.peak_count() {
    if @peaks.howl(index, settings) is some(peak) {
      found[count] = peak
      count += 1
    }
  }

  for index in 0..@beats.cluster_count() {
    for howl in @beats.howls(index, settings) {
      if howl is some(peak) {
        found[count] = peak
        count += 1
      }
    }
  }

  for index in 0..@drones.drone_count() {
    if @drones.howl(index, settings) is some(peak) {
      found[count] = peak
      count += 1
    }
  }

  count
}

// Returns how many hops they've followed.
pub spec fn Trackers.hops(self) -> Int { @peaks.spectra.size }

pub spec fn Trackers.are_sized_for(self, analyzer: Analyzer) -> Bool {
  @peaks.capacity == analyzer.max_peaks()
    and @beats.capacity == analyzer.max_peaks()
    and @drones.capacity == analyzer.max_tones()
}

// Says that they've followed all that the `earlier` ones had, and then what the analyzer has found.
pub spec fn Trackers.are_a_hop_on_from(self, earlier: Trackers, analyzer: Analyzer) -> Bool {
  identical(@peaks.spectra, earlier.peaks.spectra + [analyzer.peaks()])
    and identical(@beats.spectra, earlier.beats.spectra + [analyzer.clusters()])
    and identical(@drones.spectra, earlier.drones.spectra + [analyzer.tones()])
}

// Says that all that they followed in the latest hop was at a pitch where howls are looked for.
pub spec fn Trackers.are_in_range(self, rate: Int) -> Bool {
  @peaks.spectra.last() is some(peaks)
    and @beats.spectra.last() is some(clusters)
    and @drones.spectra.last() is some(tones)
    and every peak in peaks { is_in_range(peak.hz, rate) }
    and every cluster in clusters { cluster.is_in_range(rate) }
    and every tone in tones { is_in_range(tone.peak.hz, rate) }
}

// Says that one of them has a howl at exactly this pitch, in the latest hop.
pub spec fn Trackers.hear_howl_at(self, hz: Hertz, settings: Settings) -> Bool {
  any index in 0..@peaks.peak_count() { @peaks.howl(index, settings)?.hz == hz }
    or any index in 0..@beats.cluster_count() {
      any howl in @beats.howls(index, settings) { howl?.hz == hz }
    }
    or any index in 0..@drones.drone_count() { @drones.howl(index, settings)?.hz == hz }
}

// Says that after the first `hops` hops, a peak at this pitch had lasted for `ms`, by itself, in a
// cluster or as a tone.
pub spec fn Trackers.had_persisted(self, hz: Hertz, ms: Int, hops: Int) -> Bool {
  require 0 <= hops <= @hops()

  has_persisted_as_peak(@peaks.spectra[..hops], hz, ms)
    or has_persisted_in_cluster(@beats.spectra[..hops], hz, ms)
    or has_persisted_as_tone(@drones.spectra[..hops], hz, ms)
}
