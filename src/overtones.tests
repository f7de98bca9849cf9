// Takes each peak's pitch and level, and returns the pitches of those that stand alone.
fn lone_pitches(spectrum: [(Int, Int)]) -> List<Int> {
  peaks = spectrum.map(((hz, level_db)) => {
    (_, octave_db) =
      spectrum.first_where(((other, _)) => (other - 2 * hz).abs() <= 5) else (0, -200)
    Peak { hz, level_db: F64(level_db), octave_db: F64(octave_db) }
  })

  peaks.filter(peak => not is_harmonic(peak, peaks, 25.0)).map(peak => Int(peak.hz))
}

test "unrelated tones stand alone" {
  expect lone_pitches([(1000, -20)]) == [1000]
  expect lone_pitches([(630, -20), (1000, -20), (2710, -20)]) == [630, 1000, 2710]
}

test "no harmonic of a voice stands alone" {
  expect lone_pitches([(220, -20), (441, -23), (660, -18), (879, -30), (1101, -35)]) == []
}

test "a voice needn't have its fundamental, or more than an octave" {
  expect lone_pitches([(600, -30), (800, -20), (1000, -26), (1200, -33)]) == []
  expect lone_pitches([(700, -10), (1400, -32)]) == []
}

test "a high harmonic needn't be exactly in tune" {
  expect not lone_pitches([(2000, -20), (3009, -20), (4012, -20)]).has(2000)
  expect lone_pitches([(2000, -20), (3020, -20), (4030, -20)]).has(2000)
}

test "a peak is a harmonic if there's a weaker one an octave below" {
  expect not lone_pitches([(500, -40), (1000, -20)]).has(1000)
  expect lone_pitches([(500, -46), (1000, -20)]).has(1000)
}

test "evenly spaced tones aren't a voice if they're closer than a bass's harmonics" {
  expect lone_pitches([(1500, -20), (1560, -20), (1620, -20)]) == [1500, 1560, 1620]
}

test "a howl stands alone between a voice's harmonics, even halfway" {
  hz = each(517, 550)
  expect lone_pitches([(220, -20), (440, -20), (hz, -20), (660, -20), (880, -20)]) == [hz]
}

test "a peak doesn't stand alone while its octave could be hidden under other sound" {
  expect is_harmonic(Peak { hz: 500, level_db: -20.0, octave_db: -45.0 }, [], 25.0)
  expect not is_harmonic(Peak { hz: 500, level_db: -20.0, octave_db: -46.0 }, [], 25.0)
}

test "a high overtone of a stronger peak needs a neighbor if it's over three octaves up" {
  expect lone_pitches([(100, -10), (800, -30)]) == [100]
  expect lone_pitches([(100, -10), (1100, -30), (1300, -42)]) == [100]
  expect lone_pitches([(100, -10), (1100, -30), (1300, -43)]) == [100, 1100]
}

type BassPitch = Int where 20 <= it <= 400
type Level = Int where -60 <= it <= 0

test "a peak stands alone, whatever sounds more than three octaves below it" (
  bass: List<(BassPitch, Level)>,
  height: u8,
  level_db: Level,
) {
  hz = 8 * (bass.map(((bass_hz, _)) => Int(bass_hz)).max() else 20)
    + 1
    + Int(height) * Int(height) / 4
  below = bass.sorted().map(((bass_hz, bass_db)) => (Int(bass_hz), Int(bass_db)))
  expect lone_pitches(below + [(hz, level_db)]).has(hz)
}

test "a distorted howl stands alone, but its overtones don't" {
  expect lone_pitches([(900, -3), (1800, -35), (2700, -13), (4500, -17)]) == [900]
}
