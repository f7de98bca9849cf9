// The 6 s rule: a loud, steady howl is cut in the end, whatever sounds with it.

import ../howl { Catcher }
import ../src/cuts { Cut }
import ../src/settings { Band, Settings }
import ../src/sounds { drum, howls, mix, partial, silence, tone }
import ./helpers { at_48k, cuts_after, is_on, play, rate, usual }

// Returns the cuts that there are after 0, 1, 2 and more whole seconds, from low to high.
fn cuts_by_second(samples: [F32], settings: Settings, bands: [Band] = []) -> List<List<Cut>> {
  var catcher = Catcher.new(settings, bands), lists: List<List<Cut>> = [[]]
  for second in samples.chunks(settings.sample_rate) {
    _ = play(edit catcher, second)
    lists.push(catcher.cuts().sorted_by(cut => cut.hz))
  }

  lists
}

fn octave_howls(ms: Int) -> List<F32> { howls(48_000, ms, [(1000, -10.0), (2005, -10.0)]) }

// Expects that from 7 s to the end, each howl has a cut on it or shares one, which is never idle.
fn expect_each_to_stay_cut(sound: [F32], pitches: [Int], settings: Settings = usual) {
  var catcher = Catcher.new(settings, [])
  _ = play(edit catcher, sound[..7 * rate])
  for tenth in sound[7 * rate..].chunks(rate / 10) {
    _ = play(edit catcher, tenth)
    for hz in pitches {
      expect catcher.cuts().any(cut => (cut.hz - hz).abs() <= max(hz / 90, 6) and cut.idle_ms == 0)
    }
  }
}

type OtherHowls = List<(u8, u8)> where 1 <= it.size <= 6

test "a distorted howl is cut in the end, but a long note with a full voice isn't" {
  fundamental = tone(rate, 3300, 700, -6.0)
  expect cuts_after(mix(fundamental, tone(rate, 3300, 1400, -22.0))) == [700]
  expect cuts_after(mix(fundamental, tone(rate, 3300, 1400, -15.0))) == []
}

test "a loud tone with a strong octave is spared for 6 s, and then cut" {
  sound = mix(tone(48_000, 7000, 700, -6.0), tone(48_000, 7000, 1400, -15.0))
  cuts = cuts_by_second(sound, at_48k)
  expect cuts[..=6].all(list => list.is_empty())
  expect cuts[7].any(cut => is_on(cut, 700))
}

test "a loud howl that's clipped hard on one side is cut" {
  // It's at its ceiling at once. One that grew slowly would be cut before it was clipped.
  clipped = tone(48_000, 7000, 1000, -1.0).map(sample => min(sample, 0.1))
  expect cuts_by_second(clipped, at_48k)[7].any(cut => is_on(cut, 1000))
}

test "two loud howls an octave apart are both cut" {
  cuts = cuts_by_second(octave_howls(8000), at_48k)
  for second in [7, 8] {
    expect cuts[second] is [low, high] and is_on(low, 1000) and is_on(high, 2005)
  }

  expect cuts[8].all(cut => cut.depth_db == 18)
}

test "of two loud howls an octave apart, one that's protected is left alone" {
  cuts = cuts_by_second(octave_howls(8000), at_48k, [Band { low_hz: 1900, high_hz: 2100 }])
  expect cuts[8] is [cut] and is_on(cut, 1000) and cut.depth_db == 18
}

test "two loud howls an octave apart wait for a longer persistence time, or a longer whistle" {
  settings = each(
    Settings { ..at_48k, persistence_ms: 8000 },
    Settings { ..at_48k, longest_whistle_ms: 8000 },
  )

  cuts = cuts_by_second(octave_howls(9000), settings)
  expect cuts[..=8].all(list => list.is_empty())
  expect cuts[9] is [low, high] and is_on(low, 1000) and is_on(high, 2005)
}

test "each loud harmonic of a steady sound is cut in the end, whatever the others' levels" (
  pitch: u8,
  faintness: [u8; 5],
  whistle: u8,
) {
  settings = Settings { ..usual, longest_whistle_ms: 32 * Int(whistle) }
  (hz, ms) = (90 + 2 * Int(pitch), max(6000, settings.longest_whistle_ms) + 150)
  levels_db = faintness.map(step => -7.0 - 2.0 * F64(step % 16))

  var sound = silence(rate, ms)
  for index, level_db in levels_db {
    sound = mix(sound, tone(rate, ms, (index + 1) * hz, level_db))
  }

  cuts = cuts_after(sound, settings)
  for index, level_db in levels_db {
    if level_db > -20.0 {
      expect cuts.any(cut_hz => (cut_hz - (index + 1) * hz).abs() <= 6)
    }
  }
}

test "loud howls that beat are cut in the end, whatever sounds an octave from them" (
  spacing: u8,
  faintness: u8,
  imbalance: u8,
  is_octave_above: Bool,
) {
  // They're from 1 to 49 Hz apart, and the stronger is from -10 to -18 dB.
  (apart, level_db) = (1.0 + F64(spacing) * 3.0 / 16.0, -10.0 - F64(faintness) / 32.0)
  other = partial(rate, 8000, _ => 1500.0 + apart, _ => level_db - F64(imbalance) / 32.0)
  octave = tone(rate, 8000, if is_octave_above { 3000 } else { 750 }, -6.0)
  cuts = cuts_after(mix(mix(tone(rate, 8000, 1500, level_db), other), octave))
  expect cuts.any(hz => 1494.0 <= F64(hz) <= 1506.0 + apart)
}

test "loud howls all stay cut, if two are 25 Hz apart or more, or more are 35 Hz apart or more" (
  pitch: u8,
  loudness: u8,
  others: OtherHowls,
) {
  set_time_limit(120s)
  least_apart = if others.size == 1 { 25 } else { 35 }
  var hz = 60 + 6 * Int(pitch), pitches: List<Int> = [hz]
  var sound = tone(rate, 8000, hz, F64(loudness % 21) - 20.0)
  for (spacing, other_loudness) in others {
    hz += least_apart + Int(spacing) / 4
    pitches.push(hz)
    sound = mix(sound, tone(rate, 8000, hz, F64(other_loudness % 21) - 20.0))
  }

  expect_each_to_stay_cut(sound, pitches)
}

test "a loud howl that's 6 dB louder than a surdo's stroke stays cut, at any pitch" (
  pitch: u8,
  loudness: u8,
  tuning: u8,
  tempo: u8,
) {
  set_time_limit(120s)
  (hz, level_db) = (60 + Int(pitch) / 2, F64(loudness % 17) - 20.0)
  surdo = drum(rate, 9000, 55 + Int(tuning) / 4, level_db - 6.0, 700 + 2 * Int(tempo), 250)
  expect_each_to_stay_cut(mix(tone(rate, 9000, hz, level_db), surdo), [hz])
}
