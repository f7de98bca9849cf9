const usual = Settings { sample_rate: 48_000 }

// Follows a spectrum for each hop, and returns each pitch to cut, with the first hop that it was.
fn first_howls(
  hops: Int,
  spectrum_at: fn(Int) -> List<Cluster>,
  settings: Settings = usual,
) -> List<(Int, Int)> {
  var beats = BeatTracker.new(2), found = Map<Int, Int>()
  for hop in 0..hops {
    beats.follow(spectrum_at(hop), [], settings)
    for index in 0..beats.cluster_count() {
      for howl in beats.howls(index, settings) {
        if howl?.hz is some(hz) and not found.has(hz) { found[hz] = hop }
      }
    }
  }

  found.map((hz, hop) => (hz, hop))
}

fn lone(hz: Hertz, level_db: F64) -> Cluster { Cluster.lone(Peak { hz, level_db }) }

fn pair(low_hz: Hertz, high_hz: Hertz, level_db: F64) -> Cluster {
  Cluster {
    middle: Peak { hz: 1000, level_db },
    low: Peak { hz: low_hz, level_db: level_db - 3.0 },
    high: Peak { hz: high_hz, level_db: level_db - 3.0 },
  }
}

fn growth_db(hop: Int) -> F64 { min(F64(hop) - 45.0, -3.0) }

// A beat has a crest at every tenth hop, and is 10 dB lower halfway between.
fn beat_db(hop: Int) -> F64 { F64(2 * (hop % 10 - 5).abs() - 10) }

test "a growing cluster howls once its windows are the persistence time apart" {
  (persistence_ms, first_hop) = each((200, 26), (201, 27), (1000, 106))
  settings = Settings { ..usual, persistence_ms }
  expect first_howls(110, hop => [lone(1000, growth_db(hop))], settings) == [(1000, first_hop)]
}

test "a cluster that's missing from one spectrum starts again" {
  expect first_howls(50, hop => if hop == 20 { [] } else { [lone(1000, growth_db(hop))] })
    == [(1000, 47)]
}

test "beats that never grew howl only if they're loud, and outlast a whistle" {
  expect first_howls(400, hop => [lone(1000, beat_db(hop) - 21.0)]) == []
  expect first_howls(400, hop => [lone(1000, beat_db(hop) - 20.0)]) == [(1000, 160)]
}

test "a cluster's time as a loud one starts again after it has been quiet for half a second" {
  (hops_quiet, first_hop) = each((50, 156), (51, 217))
  howls =
    first_howls(400, hop => [lone(1000, if 10 <= hop < 10 + hops_quiet { -20.04 } else { -20.0 })])
  expect howls == [(1000, first_hop)]
}

test "a cluster has grown after 12 climbs, apart from those in its first window" {
  expect first_howls(99, hop => [lone(1000, F64(min(hop, 16)) / 2.0 - 40.0)]) == []
  expect first_howls(99, hop => [lone(1000, F64(min(hop, 17)) / 2.0 - 40.0)]) == [(1000, 26)]
}

test "a pitch may swing further in a dip than outside one" {
  (hop_in_beat, stray_hz, cut_hz) =
    each((1, 11, 1005), (1, 12, 0), (2, 24, 1012), (5, 24, 1012), (5, 25, 0))
  howls = first_howls(400, hop => [
    lone(if hop % 10 == hop_in_beat { 1000 + stray_hz } else { 1000 }, beat_db(hop) - 10.0),
  ])
  expect howls == if cut_hz > 0 { [(cut_hz, 160)] } else { [] }
}

test "tones that are apart get a cut each, and closer ones share one" {
  expect first_howls(50, hop => [pair(993, 1007, growth_db(hop))]) == [(993, 26), (1007, 26)]
  expect first_howls(50, hop => [pair(993, 1006, growth_db(hop))]) == [(1000, 26)]
}

test "each tone of a pair has to last the persistence time itself" {
  howls = first_howls(60, hop => [pair(990, if hop < 20 { 1020 } else { 1032 }, growth_db(hop))])
  expect howls == [(990, 26), (1032, 46)]
}

test "each tone of a pair has to reach the threshold itself" {
  howls = first_howls(80, hop => [pair(990, 1010, F64(hop) - 110.0)])
  expect howls == [(990, 63), (1010, 63)]
}

test "the middle is cut in the end if neither tone is steady" {
  howls = first_howls(200, hop => [pair(990 - hop % 20, 1010 + hop % 20, growth_db(hop))])
  expect howls == [(1000, 106)]
}

test "a bell that's struck again and again isn't a howl, nor are beats that die away" {
  hops_apart = each(20, 40, 90)
  expect first_howls(600, hop => [lone(1000, -3.0 - F64(hop % hops_apart) / 8.0)]) == []
  expect first_howls(600, hop => [lone(1000, beat_db(hop) - F64(hop) / 30.0)]) == []
}

test "beats may sink for half of the time, but not for two thirds of it" {
  (hops_rising, is_howl) = each((6, true), (4, false))
  howls = first_howls(300, hop => {
    (since_crest, to_crest) = (F64(hop % 12), F64(12 - hop % 12))
    depth = min(since_crest / F64(12 - hops_rising), to_crest / F64(hops_rising))
    [lone(1000, -10.0 - 6.0 * depth)]
  })

  expect howls.is_empty() != is_howl
}

test "a cluster that sinks very slowly isn't taken for a bell" {
  expect first_howls(200, hop => [lone(1000, -10.0 - F64(hop) / 100.0)]) == [(1000, 156)]
}

test "a dip isn't taken for a voice, just because other sound is then as loud" {
  howls = first_howls(200, hop => [
    Cluster.lone(Peak { hz: 1000, level_db: beat_db(hop) - 10.0, octave_db: -36.0 }),
  ])
  expect howls == [(1000, 160)]
}

test "beats that fall and then hold their level howl again" {
  howls = first_howls(500, hop => [lone(1000, beat_db(hop) - if hop < 100 { 5.0 } else { 9.9 })])
  expect howls == [(1000, 290)]
}

test "a cluster is spared if it has an octave, or is far from the loudest" {
  expect first_howls(200, hop => [
    Cluster.lone(Peak { hz: 1000, level_db: growth_db(hop), octave_db: growth_db(hop) - 24.0 }),
  ]) == []

  (weaker_db, expected) = each((8.0, 2), (8.5, 1))
  both = first_howls(50, hop => [lone(700, growth_db(hop) - weaker_db), lone(1000, growth_db(hop))])
  expect both.size == expected and both.has((1000, 26))
}

fn with_octave(level_db: F64) -> Cluster {
  Cluster.lone(Peak { hz: 1000, level_db, octave_db: 0.0 })
}

test "no octave spares beats that have been loud for 6 s, or for the longest whistle's time" {
  (longest_whistle_ms, first_hop) = each((0, 610), (8000, 810))
  settings = Settings { ..usual, longest_whistle_ms }
  expect first_howls(900, hop => [with_octave(beat_db(hop) - 14.0)], settings)
    == [(1000, first_hop)]
}

test "an octave goes on sparing beats that are only loud at their crests" {
  expect first_howls(900, hop => [with_octave(beat_db(hop) - 19.0)]) == []
}

test "a cluster's 6 s start again at a dip, unless it's beating and the dip is short" {
  level = first_howls(1000, hop => [with_octave(if hop == 300 { -20.1 } else { -14.0 })])
  expect level == [(1000, 907)]

  (hops_quiet, first_hop) = each((50, 610), (51, 960))
  beating = first_howls(1000, hop => [
    with_octave(if 300 <= hop < 300 + hops_quiet { -20.1 } else { beat_db(hop) - 14.0 }),
  ])
  expect beating == [(1000, first_hop)]
}

test "a louder cluster doesn't spare one that has been loud for 6 s" {
  expect first_howls(700, _ => [lone(700, -15.0), lone(1000, -3.0)]) == [(1000, 156), (700, 606)]
}
