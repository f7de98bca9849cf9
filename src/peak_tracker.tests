const usual = Settings { sample_rate: 48_000 }

// Follows a spectrum for each hop, and returns the hops at which there was a howl.
fn howling_hops(
  hops: Int,
  spectrum_at: fn(Int) -> List<Peak>,
  settings: Settings = usual,
) -> List<Int> {
  var tracker = PeakTracker.new(4), found = List<Int>()
  for hop in 0..hops {
    tracker.follow(spectrum_at(hop), settings)
    for index in 0..tracker.peak_count() {
      if tracker.howl(index, settings) is not none { found.push_unique(hop) }
    }
  }

  found
}

fn growing(hz: Hertz, hop: Int) -> Peak { Peak { hz, level_db: min(F64(hop) - 45.0, -3.0) } }

test "a growing peak howls once its windows are the persistence time apart" {
  (persistence_ms, first_hop) = each((200, 26), (201, 27), (1000, 106))
  hops = howling_hops(110, hop => [growing(1000, hop)], Settings { ..usual, persistence_ms })
  expect hops.first() == first_hop and hops.size == 110 - first_hop
}

test "a peak that's missing from one spectrum starts again" {
  expect howling_hops(50, hop => if hop == 20 { [] } else { [growing(1000, hop)] }).first() == 47
}

test "a peak may stray 6 Hz from where it began, and starts again if it strays further" {
  (stray_hz, first_hop) = each((6, 26), (-6, 26), (7, 36), (-7, 36))
  hops = howling_hops(50, hop => [growing(if hop < 10 { 1000 } else { 1000 + stray_hz }, hop)])
  expect hops.first() == first_hop
}

test "a peak that creeps up is a howl too" {
  hops = howling_hops(420, hop => [Peak { hz: 1000, level_db: F64(hop) / 64.0 - 40.0 }])

  // Its twelfth climb is at hop 384, and has to last the persistence time.
  expect hops.first() == 410
}

test "a growing peak is left alone until it reaches the threshold" {
  expect howling_hops(80, hop => [Peak { hz: 1000, level_db: F64(hop) - 110.0 }]).first() == 60
}

test "a growing peak isn't a howl if it has overtones, or wanders" {
  expect howling_hops(300, hop => [
    Peak { ..growing(300, hop), octave_db: growing(600, hop).level_db },
    growing(600, hop),
  ]) == []
  expect howling_hops(300, hop => [growing(1000 + hop / 2, hop)]) == []
}

test "a peak that never grew is a howl only if it's loud, and outlasts a whistle" {
  expect howling_hops(300, _ => [Peak { hz: 1000, level_db: -21.0 }]) == []
  expect howling_hops(300, _ => [Peak { hz: 1000, level_db: -20.0 }]).first() == 156
}

test "only the time for which a steady peak has been loud counts" {
  hops =
    howling_hops(400, hop => [Peak { hz: 1000, level_db: if hop == 200 { -21.0 } else { -20.0 } }])
  expect hops.has(199) and not hops.has(200) and not hops.has(356) and hops.has(357)
}

test "a bell that's struck again and again isn't a howl" {
  expect howling_hops(600, hop => [Peak { hz: 1000, level_db: -3.0 - F64(hop % 40) / 4.0 }]) == []
}

test "a howl ends when it fades, and is back if it stops fading" {
  hops = howling_hops(100, hop => [
    Peak { hz: 1000, level_db: F64(if hop < 40 { hop - 60 } else { -30 }) },
  ])
  expect hops.has(39) and not hops.has(40) and not hops.has(64) and hops.has(65)
}

test "a fall of 3 dB undoes a peak's climbs, and a smaller one doesn't" {
  (drop_db, is_howl) = each((2.9, true), (3.0, false))
  hops = howling_hops(80, hop => [
    Peak { hz: 1000, level_db: F64(min(hop, 19)) - if hop > 8 { 41.0 + drop_db } else { 40.0 } },
  ])
  expect hops.is_empty() != is_howl
}

test "a loud peak that falls has to outlast a whistle again" {
  hops =
    howling_hops(300, hop => [Peak { hz: 1000, level_db: if hop < 100 { -6.0 } else { -9.0 } }])
  expect hops.first() == 250
}

test "an octave spares a peak if it's within 25 dB, or after 3 s, within 12 dB" {
  (below_db, first_hop) = each((25.5, 26), (25.0, 314), (12.5, 314), (12.0, 400))
  hops = howling_hops(400, hop => [
    Peak { ..growing(1000, hop), octave_db: growing(1000, hop).level_db - below_db },
  ])
  expect hops == List.filled_by(400 - first_hop, later => first_hop + later)
}

fn with_octave(level_db: F64) -> Peak { Peak { hz: 1000, level_db, octave_db: 0.0 } }

test "no octave spares a peak that has been loud for 6 s, or for the longest whistle's time" {
  (longest_whistle_ms, first_hop) = each((0, 606), (6000, 606), (6001, 607), (8000, 806))
  hops = howling_hops(900, _ => [with_octave(-20.0)], Settings { ..usual, longest_whistle_ms })
  expect hops.first() == first_hop and hops.size == 900 - first_hop
}

test "those 6 s start again if the peak stops being loud, but not if it only falls" {
  (dip_db, first_hop) = each((-20.0, 606), (-20.1, 1207))
  hops = howling_hops(1300, hop => [with_octave(if hop == 600 { dip_db } else { -10.0 })])
  expect hops.first() == first_hop
}

test "a peak below the threshold is left alone, however long it counts as loud" {
  expect howling_hops(700, _ => [with_octave(-51.0)], Settings { ..usual, loud_db: -60 }) == []
}

test "a voice whose octave drops out for a moment is still spared, but a howl under a drum isn't" {
  (hops_with_octave, howl_count) = each((14, 0), (3, 74))
  hops = howling_hops(100, hop => [
    Peak { ..growing(1000, hop), octave_db: if hop % 18 < hops_with_octave { 0.0 } else { -99.0 } },
  ])
  expect hops.size == howl_count
}

test "a faint peak beside a howl is taken for its side lobe, but a strong one isn't" {
  (below_db, expected) = each((43.0, none), (42.0, some(1075)))
  var tracker = PeakTracker.new(2)
  for hop in 0..50 {
    source = growing(1000, hop)
    tracker.follow([source, Peak { hz: 1075, level_db: source.level_db - below_db }], usual)
  }

  settings = Settings { ..usual, threshold_db: -100 }
  expect tracker.howl(0, settings)?.hz == 1000 and tracker.howl(1, settings)?.hz == expected
}
