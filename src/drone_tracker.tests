const usual = Settings { sample_rate: 48_000 }

// Follows a tone for each hop, and returns the first hop at which it's a howl.
fn first_howl(tone_at: fn(Int) -> Tone?, settings: Settings = usual) -> Int? {
  var drones = DroneTracker.new(1)
  for hop in 0..1400 {
    tones: List<Tone> = if tone_at(hop) is some(tone) { [tone] } else { [] }
    drones.follow(tones, [], settings)
    if drones.drone_count() == 1 and drones.howl(0, settings) is not none { return hop }
  }

  none
}

fn lone(hz: Hertz, level_db: F64) -> Tone {
  Tone { peak: Peak { hz, level_db }, nearby_db: level_db }
}

fn sung(hz: Hertz, level_db: F64) -> Tone {
  Tone { peak: Peak { hz, level_db, octave_db: level_db - 24.0 }, nearby_db: level_db }
}

test "a drone howls once its windows are 6 s apart, or the longest whistle or the persistence" {
  (settings, first_hop) = each(
    (usual, 619),
    (Settings { ..usual, longest_whistle_ms: 8000 }, 819),
    (Settings { ..usual, persistence_ms: 8001 }, 820),
  )
  expect first_howl(_ => sung(1000, -6.0), settings) == first_hop
}

test "a drone has to be loud, and to reach the threshold" {
  hz = each(100, 1000)
  expect first_howl(_ => lone(hz, -20.2)) == 619
  expect first_howl(_ => lone(hz, -20.3)) is none
  expect first_howl(_ => lone(hz, -51.0), Settings { ..usual, loud_db: -60 }) is none
}

test "a drone starts again if it's missing, or strays over 4 Hz from its average" {
  expect first_howl(hop => if hop == 300 { none } else { lone(1000, -6.0) }) == 920

  (stray_hz, first_hop) = each((4, 619), (-4, 619), (5, 919), (-5, 919))
  expect first_howl(hop => lone(if hop < 300 { 1000 } else { 1000 + stray_hz }, -6.0)) == first_hop
}

test "a note starts again at any dip, even one that only the short window shows" {
  (level_db, nearby_db, first_hop) =
    each((-21.0, -21.0, 920), (-19.0, -21.0, 920), (-19.5, -21.0, 619))
  dip = Tone { ..sung(1000, level_db), nearby_db }
  expect first_howl(hop => if hop == 300 { dip } else { sung(1000, -19.0) }) == first_hop
}

test "any other drone stays loud through a dip, unless that's long or deep" {
  (hz, hops, dip_db, first_hop) = each(
    (1000, 50, -23.0, 619),
    (1000, 51, -23.0, 970),
    (200, 100, -23.0, 619),
    (200, 101, -23.0, 1020),
    (1000, 1, -23.9, 619),
    (1000, 1, -24.1, 920),
  )
  expect first_howl(hop => lone(hz, if 300 <= hop < 300 + hops { dip_db } else { -15.0 }))
    == first_hop
}

test "a drone that stays loud may change its level as it likes" {
  expect first_howl(hop => sung(1000, if hop / 100 % 2 == 0 { -3.0 } else { -19.0 })) == 619
}

// This goes from 0 to 4 dB and back, in 16 hops.
fn swing_db(hop: Int) -> F64 { F64((hop % 16 - 8).abs()) / 2.0 }

test "a drone that never rests is spared, unless it may be under a surdo" {
  expect first_howl(hop => lone(201, swing_db(hop) - 15.0)) is none
  expect first_howl(hop => sung(200, swing_db(hop) - 15.0)) is none
  expect first_howl(hop => lone(200, swing_db(hop) - 15.0)) == 619
  expect first_howl(hop => lone(1000 + (hop % 16 - 8).abs() * 3 / 4, -6.0)) is none
}

test "a howl that strokes keep a little below its level still counts as loud" {
  expect first_howl(hop => lone(70, -21.0 - swing_db(hop))) is not none
  expect first_howl(hop => lone(70, -22.1 - swing_db(hop))) is none
}

test "a roll that's mostly sinking is spared, but a quick beat isn't" {
  (hz, (hops_apart, first_hop)) = (each(70, 1000), each((10, none), (3, some(619))))
  expect first_howl(hop => Tone {
    ..lone(hz, -10.0),
    nearby_db: -8.0 - F64(hop % hops_apart) / 4.0,
  }) == first_hop
}
