// Measures the short and the long spectrum of a stream, and keeps what's found in them each hop.

import ./clusters { Cluster, find_clusters, unused_cluster }
import ./meter { Meter }
import ./peaks { Peak, find_peaks, unused_peak }
import ./spectrum { is_in_range }
import ./tones { Tone, find_tones, unused_tone }
import ./units { SampleRate, hops_per_long_spectrum }
import ./wild { is_audio }
import ./windows { long_window, short_window }

pub type Analyzer {
  pub readonly rate: SampleRate,
  threshold_db: Int,
  loud_db: Int,
  short_meter: Meter,
  long_meter: Meter,
  hops_to_long_spectrum: Size,
  found_peaks: List<Peak>,
  peak_count: Size,
  found_clusters: List<Cluster>,
  cluster_count: Size,
  found_tones: List<Tone>,
  tone_count: Size,
}
  where found_peaks.size == short_meter.powers.size
    and peak_count <= found_peaks.size
    and found_clusters.size == found_peaks.size
    and cluster_count <= found_clusters.size
    and found_tones.size == long_meter.powers.size
    and tone_count <= found_tones.size
  claim every i in 0..@peak_count { is_in_range(@found_peaks[i].hz, @rate) }
  claim every i in 0..@cluster_count { @found_clusters[i].is_in_range(@rate) }
  claim every i in 0..@tone_count { is_in_range(@found_tones[i].peak.hz, @rate) }

pub fn Analyzer.new(rate: SampleRate, threshold_db: Int, loud_db: Int) -> Analyzer {
  long_meter = Meter.new(long_window(rate))
  long_bins = long_meter.powers.size
  short_meter = Meter.new(short_window(rate))
  bins = short_meter.powers.size
  Analyzer {
    rate,
    threshold_db,
    loud_db,
    short_meter,
    long_meter,
    hops_to_long_spectrum: 0,
    found_peaks: List.filled(bins, unused_peak),
    peak_count: 0,
    found_clusters: List.filled(bins, unused_cluster),
    cluster_count: 0,
    found_tones: List.filled(long_bins, unused_tone),
    tone_count: 0,
  }
}

pub fn Analyzer.hear(edit self, samples: [F32]) {
  proved require every sample in samples { is_audio(sample) }

  @short_meter.hear(samples)
  @long_meter.hear(samples)
}

pub fn Analyzer.max_peaks(self) -> Size { @found_peaks.size }
pub fn Analyzer.max_tones(self) -> Size { @found_tones.size }

// These return what the last call of `analyze` found, from low to high.
pub fn Analyzer.peaks(self) -> [Peak] { @found_peaks[..@peak_count] }
pub fn Analyzer.clusters(self) -> [Cluster] { @found_clusters[..@cluster_count] }
pub fn Analyzer.tones(self) -> [Tone] { @found_tones[..@tone_count] }

// Finds the peaks, the clusters and the tones in the latest samples. Call it once a hop.
pub fn Analyzer.analyze(edit self) {
  @short_meter.measure()
  powers = @short_meter.powers
  @peak_count = find_peaks(powers, @rate, edit @found_peaks)
  @cluster_count = find_clusters(powers, @rate, @threshold_db, edit @found_clusters)

  if @hops_to_long_spectrum == 0 {
    @long_meter.measure()
    @hops_to_long_spectrum = hops_per_long_spectrum
  }

  @hops_to_long_spectrum -= 1
  @tone_count = find_tones(@long_meter.powers, powers, @rate, @loud_db, edit @found_tones)
}
