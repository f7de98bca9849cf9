import ./analyzer { Analyzer }
import ./sounds { hiss, mix, partial, silence, tone }
import ./units { SampleRate }

fn clusters_of(rate: SampleRate, samples: [F32]) -> List<Cluster> {
  var analyzer = Analyzer.new(rate, -50, -20)
  analyzer.hear(samples)
  analyzer.analyze()
  analyzer.clusters()
}

fn is_near(peak: Peak, hz: Int, within_hz: Int, level_db: F64, within_db: F64) -> Bool {
  (peak.hz - hz).abs() <= within_hz and (peak.level_db - level_db).abs() <= within_db
}

test "a lone tone is one cluster, with its pitch and its level, at any sample rate" {
  rate = each(8000, 34_100, 34_101, 48_000)
  hz = each(100, 1013, 3900)
  expect clusters_of(rate, tone(rate, 73, hz, -20.0)) is [cluster]
    and cluster == Cluster.lone(cluster.middle)
    and is_near(cluster.middle, hz, 1, -20.0, 0.1)
}

test "both tones of a pair are found, at any point in their beat" {
  (apart, ms) = (each(35, 45, -40), each(60..90))
  pair = mix(tone(8000, ms, 1500, -10.0), tone(8000, ms, 1500 + apart, -16.0))
  [cluster] = clusters_of(8000, pair) else panic("there should be one cluster")
  (strong, weak) = if apart > 0 { (cluster.low, cluster.high) } else { (cluster.high, cluster.low) }
  expect is_near(strong, 1500, 2, -10.0, 1.0)

  // The beat sways the weaker one more.
  expect is_near(weak, 1500 + apart, 4, -16.0, 1.5)
}

test "a second tone counts if it's 12 dB weaker, but not if it's 18 dB weaker" {
  (level_db, is_pair) = each((-22.0, true), (-28.0, false))
  cluster = clusters_of(8000, mix(tone(8000, 60, 1500, -10.0), tone(8000, 60, 1542, level_db)))[0]
  expect (cluster.low != cluster.high) == is_pair
}

test "the middle of a pair hardly moves during a beat" {
  (apart, weaker_db) = (each(3, 7, 15, 30), each(-10.0, -12.0, -16.0))
  pair = mix(tone(8000, 400, 1500, -10.0), tone(8000, 400, 1500 + apart, weaker_db))
  middles = List.filled_by(34, hop => clusters_of(8000, pair[80 * hop..][..480])[0].middle.hz)
  expect middles.all(hz => (hz - middles[0]).abs() <= 10)
}

test "a cluster knows the loudest sound an octave above any part of it" {
  sound = mix(tone(8000, 60, 500, -10.0), tone(8000, 60, each(970, 1000, 1030), -30.0))
  expect (clusters_of(8000, sound)[0].middle.octave_db + 30.0).abs() < 1.5
}

test "silence, hiss and a fast sweep have no cluster" {
  expect clusters_of(8000, silence(8000, 60)) == []
  expect clusters_of(8000, hiss(8000, 60, -10.0)) == []
  expect clusters_of(8000, partial(8000, 60, time => 500.0 + 8000.0 * time, _ => -6.0)) == []
}

test "a cluster is found down to 20 dB below the threshold, and 40 dB below the loudest" {
  expect clusters_of(8000, tone(8000, 60, 1000, -68.0)).size == 1
  expect clusters_of(8000, tone(8000, 60, 1000, -71.0)).size == 0

  loud = tone(8000, 60, 3000, 0.0)
  expect clusters_of(8000, mix(loud, tone(8000, 60, 1000, -38.0))).size == 2
  expect clusters_of(8000, mix(loud, tone(8000, 60, 1000, -41.0))).size == 1
}
