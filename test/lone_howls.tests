// A howl that grows, with no other near its pitch, is cut promptly, and nothing else is.

import math { tau }
import ../howl { Catcher }
import ../src/cuts { Cut }
import ../src/settings { Band, Settings }
import ../src/sounds { hiss, howl_level_db, howling, howls, level_of, mix, partial, silence, tone }
import ./helpers { at_48k, cuts_after, is_on, play, rate, usual }

// Returns how many hops go by before there's a cut at this pitch.
fn hops_until_cut(samples: [F32], hz: Int) -> Int? {
  var catcher = Catcher.new(usual, [])
  for hop in 0..samples.size / 80 {
    _ = play(edit catcher, samples[80 * hop..][..80])
    if catcher.cuts().any(cut => is_on(cut, hz)) { return hop }
  }

  none
}

test "a howl that won't stop is cut as deeply as the crew allows" {
  var catcher = Catcher.new(usual, [])
  output = play(edit catcher, howling(rate, 1500, 1234))
  expect catcher.cuts() is [Cut { hz: 1234, depth_db: 18, .. }]
  expect (level_of(output.last_items(1000)) + 24.0).abs() < 0.1
}

test "a howl is cut anywhere from 60 Hz to 20 kHz, or to just below half the rate" {
  (sample_rate, hz) = each(
    (8000, 60),
    (8000, 3930),
    (22_050, 10_950),
    (44_100, 60),
    (44_100, 20_000),
    (48_000, 60),
    (48_000, 8500),
    (48_000, 14_000),
    (96_000, 20_000),
    (768_000, 60),
    (768_000, 20_000),
  )

  var catcher = Catcher.new(Settings { sample_rate, max_depth_db: 6 }, [])
  output = play(edit catcher, howling(sample_rate, 650, hz))
  expect catcher.cuts() is [cut] and (cut.hz - hz).abs() <= 1
  expect (level_of(output.last_items(sample_rate / 10)) + 12.0).abs() < 0.1
}

test "a howl that wavers as the singer moves is cut as soon as a steady one" {
  wavers_per_second = each(1.5, 4.0)
  sound =
    partial(rate, 350, time => 1000.0 + 4.0 * (tau * wavers_per_second * time).sin(), howl_level_db)
  expect cuts_after(sound) is [hz] and (hz - 1000).abs() <= 4
}

test "two howls at once get a cut each, unless one is protected" {
  both = howls(rate, 500, [(630, -6.0), (1700, -6.0)])
  expect cuts_after(both) == [630, 1700]
  expect cuts_after(both, usual, [Band { low_hz: 600, high_hz: 660 }]) == [1700]
}

test "a high howl is cut among hiss, even while a louder one is protected" {
  quieter = howling(rate, 700, 3500).map(sample => sample / 10.0)
  sound = mix(mix(howling(rate, 700, 630), quieter), hiss(rate, 700, -70.0))
  expect cuts_after(sound, usual, [Band { low_hz: 600, high_hz: 660 }]) == [3500]
}

test "sound that's over three octaves below a lone howl doesn't delay its cut" (
  bass_pitch: u8,
  bass_faintness: u8,
  height: u8,
  faintness: u8,
  is_unsteady: Bool,
) {
  bass_hz = 60 + Int(bass_pitch)
  hz = 8 * (bass_hz + 1) + Int(height) * Int(height) / 50

  // An unsteady howl is only recognized as a cluster, and a steady one as a peak too.
  wobble_db = if is_unsteady { 2.0 } else { 0.0 }
  lone = partial(
    rate,
    1200,
    _ => F64(hz),
    time => {
      min(60.0 * time - 75.0, -24.0 - F64(faintness) / 12.0) + wobble_db * (tau * 6.0 * time).sin()
    },
  )

  bass = tone(rate, 1500, bass_hz, -2.0 - F64(bass_faintness) / 8.0)

  // If the howl is right at the threshold in one hop, even hiss at -100 dB can tip it into the
  // next.
  expect hops_until_cut(silence(rate, 300) + lone, hz) is some(alone)
    and hops_until_cut(mix(silence(rate, 300) + lone, bass), hz) is some(over_bass)
    and over_bass <= alone + 1
}

test "a clipped howl's overtones get no cuts, even those that are over three octaves up" {
  hz = each(150, 230, 310)
  sound = partial(48_000, 2500, _ => F64(hz), time => 30.0 * time - 45.0)
  expect cuts_after(sound.map(sample => sample.clamp(-1.0, 1.0)), at_48k) == [hz]
}

test "a howl's side lobes get no cuts, however low the threshold is" {
  hz = each(500, 1000, 1125, 2003, 3210)
  expect cuts_after(howling(rate, 600, hz), Settings { ..usual, threshold_db: -200 }) == [hz]
}
