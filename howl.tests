import math { tau }
import ./src/sounds {
  blast, drum, hiss, howl_level_db, howling, howls, in_a_hall, level_of, mix, note, partial,
  repeated, silence, tone,
}
import ./test/helpers {
  at_48k, bits, cuts_after, is_on, loss_db, outcomes, play, play_howl_at_48k, rate, rest_at_48k,
  summary, usual,
}

test "a howl that won't stop is cut as deeply as the crew allows" {
  var catcher = Catcher.new(usual, [])
  output = play(edit catcher, howling(rate, 1500, 1234))
  expect catcher.cuts() is [Cut { hz: 1234, depth_db: 18, .. }]
  expect (level_of(output.last_items(1000)) + 24.0).abs() < 0.1
}

test "a howl is cut anywhere from 60 Hz to 20 kHz, or to just below half the rate" {
  (sample_rate, hz) = each(
    (8000, 60),
    (8000, 3930),
    (22_050, 10_950),
    (44_100, 60),
    (44_100, 20_000),
    (48_000, 60),
    (48_000, 8500),
    (48_000, 14_000),
    (96_000, 20_000),
    (768_000, 60),
    (768_000, 20_000),
  )

  var catcher = Catcher.new(Settings { sample_rate, max_depth_db: 6 }, [])
  output = play(edit catcher, howling(sample_rate, 650, hz))
  expect catcher.cuts() is [cut] and (cut.hz - hz).abs() <= 1
  expect (level_of(output.last_items(sample_rate / 10)) + 12.0).abs() < 0.1
}

test "a howl that wavers as the singer moves is cut as soon as a steady one" {
  wavers_per_second = each(1.5, 4.0)
  sound =
    partial(rate, 350, time => 1000.0 + 4.0 * (tau * wavers_per_second * time).sin(), howl_level_db)
  expect cuts_after(sound) is [hz] and (hz - 1000).abs() <= 4
}

test "two howls at once get a cut each, unless one is protected" {
  both = howls(rate, 500, [(630, -6.0), (1700, -6.0)])
  expect cuts_after(both) == [630, 1700]
  expect cuts_after(both, usual, [Band { low_hz: 600, high_hz: 660 }]) == [1700]
}

test "a howl that comes back between two cuts deepens the nearer one" {
  var catcher = Catcher.new(usual, [])
  input = howling(rate, 400, 3000)
    + silence(rate, 100)
    + howling(rate, 400, 3036)
    + silence(rate, 100)
    + howling(rate, 1500, 3033)
  output = play(edit catcher, input)
  expect loss_db(input, output, input.size - 1000, 1000) > 17.0
  expect catcher.cuts() is [Cut { hz: 3000, depth_db: 6, .. }, Cut { hz: 3036, depth_db: 18, .. }]
}

// Returns the cuts that two high howls get. The stronger is at -6 dB.
fn cuts_for_high_pair(strong_hz: Int, weak_hz: Int, weaker_db: F64) -> List<Int> {
  strong = howling(24_000, 1200, strong_hz)
  weak = partial(24_000, 1200, _ => F64(weak_hz), time => howl_level_db(time) - weaker_db)
  cuts_after(mix(strong, weak), Settings { sample_rate: 24_000 })
}

test "a faint howl doesn't draw a cut away from a loud one" {
  expect cuts_for_high_pair(9100, 9000, 27.0) == [9100]
}

test "the louder of two howls has a cut right on it, whichever side the other is on" (
  pitch: u8,
  spacing: u8,
  faintness: u8,
) {
  (hz, apart) = (11_000 - 30 * Int(pitch), 25 + Int(spacing) / 2)
  for weak_hz in [hz - apart, hz + apart] {
    cuts = cuts_for_high_pair(hz, weak_hz, 6.0 + F64(faintness) / 8.0)

    // That's a twentieth of a cut's width.
    expect cuts.any(cut_hz => (cut_hz - hz).abs() <= hz / 600)
  }
}

test "two howls that beat are cut as promptly as one" {
  close = howls(48_000, 350, [(1500, -10.0), (1507, -12.0)])
  expect cuts_after(close, at_48k) is [hz] and 1500 <= hz <= 1507

  apart = howls(48_000, 350, [(1500, -10.0), (1530, -12.0)])
  expect cuts_after(apart, at_48k) is [low, high]
    and (low - 1500).abs() <= 3
    and (high - 1530).abs() <= 3
}

test "two howls are both made quieter, however close they are" {
  apart = each(1, 2, 3, 5, 7, 10, 14, 18, 22, 26, 30, 40, 50, 60, -7, -30, -45)
  var catcher = Catcher.new(usual, [])
  input = howls(rate, 2500, [(1500, -10.0), (1500 + apart, -12.0)])
  output = play(edit catcher, input)
  expect catcher.cuts().size == if apart.abs() < 20 { 1 } else { 2 }
  expect loss_db(input, output, input.size - rate, rate) > 9.0
}

test "two pairs of howls at once are both cut" {
  pairs = howls(rate, 500, [(700, -10.0), (707, -12.0), (1900, -10.0), (1907, -12.0)])
  expect cuts_after(pairs) is [low, high] and 700 <= low <= 707 and 1900 <= high <= 1907
}

test "faint howls that beat are cut if the crew lowers the threshold" {
  pair = howls(rate, 500, [(1500, -10.0), (1507, -12.0)]).map(sample => sample / 10_000.0)
  expect cuts_after(pair) == []
  expect cuts_after(pair, Settings { ..usual, threshold_db: -110 }).size == 1
}

test "a high howl is cut among hiss, even while a louder one is protected" {
  quieter = howling(rate, 700, 3500).map(sample => sample / 10.0)
  sound = mix(mix(howling(rate, 700, 630), quieter), hiss(rate, 700, -70.0))
  expect cuts_after(sound, usual, [Band { low_hz: 600, high_hz: 660 }]) == [3500]
}

// Returns how many hops go by before there's a cut at this pitch.
fn hops_until_cut(samples: [F32], hz: Int) -> Int? {
  var catcher = Catcher.new(usual, [])
  for hop in 0..samples.size / 80 {
    _ = play(edit catcher, samples[80 * hop..][..80])
    if catcher.cuts().any(cut => is_on(cut, hz)) { return hop }
  }

  none
}

test "sound that's over three octaves below a lone howl doesn't delay its cut" (
  bass_pitch: u8,
  bass_faintness: u8,
  height: u8,
  faintness: u8,
  is_unsteady: Bool,
) {
  bass_hz = 60 + Int(bass_pitch)
  hz = 8 * (bass_hz + 1) + Int(height) * Int(height) / 50

  // An unsteady howl is only recognized as a cluster, and a steady one as a peak too.
  wobble_db = if is_unsteady { 2.0 } else { 0.0 }
  lone = partial(
    rate,
    1200,
    _ => F64(hz),
    time => {
      min(60.0 * time - 75.0, -24.0 - F64(faintness) / 12.0) + wobble_db * (tau * 6.0 * time).sin()
    },
  )

  bass = tone(rate, 1500, bass_hz, -2.0 - F64(bass_faintness) / 8.0)

  // If the howl is right at the threshold in one hop, even hiss at -100 dB can tip it into the
  // next.
  expect hops_until_cut(silence(rate, 300) + lone, hz) is some(alone)
    and hops_until_cut(mix(silence(rate, 300) + lone, bass), hz) is some(over_bass)
    and over_bass <= alone + 1
}

test "a clipped howl's overtones get no cuts, even those that are over three octaves up" {
  hz = each(150, 230, 310)
  sound = partial(48_000, 2500, _ => F64(hz), time => 30.0 * time - 45.0)
  expect cuts_after(sound.map(sample => sample.clamp(-1.0, 1.0)), at_48k) == [hz]
}

test "two howls that are loud from the start are cut once they outlast a whistle" {
  pair = mix(tone(rate, 1800, 1500, -10.0), tone(rate, 1800, each(1507, 1530), -12.0))
  expect cuts_after(pair[..rate * 3 / 2]) == []
  expect cuts_after(pair) != []
}

test "no beats are taken for a rhythm, however slow, fast or deep they are" (
  spacing: u8,
  imbalance: u8,
) {
  // They're from 0.5 to 42 Hz apart.
  apart = 0.5 * 2.0.pow(F64(spacing) / 40.0)

  // The cut comes at the first crest after the longest whistle's time.
  ms = 1700 + ((1000.0 / apart).to_int() else panic("a beat takes 2 s at most"))
  other = partial(rate, ms, _ => 1500.0 + apart, _ => -12.0 - F64(imbalance) / 32.0)
  expect cuts_after(mix(tone(rate, ms, 1500, -12.0), other)) != []
}

test "a howl's side lobes get no cuts, however low the threshold is" {
  hz = each(500, 1000, 1125, 2003, 3210)
  expect cuts_after(howling(rate, 600, hz), Settings { ..usual, threshold_db: -200 }) == [hz]
}
