// Howls that are so close in pitch that they beat, or share a cut.

import ../howl { Catcher }
import ../src/cuts { Cut }
import ../src/settings { Settings }
import ../src/sounds { howl_level_db, howling, howls, mix, partial, silence, tone }
import ./helpers { at_48k, cuts_after, loss_db, play, rate, usual }

// Returns the cuts that two high howls get. The stronger is at -6 dB.
fn cuts_for_high_pair(strong_hz: Int, weak_hz: Int, weaker_db: F64) -> List<Int> {
  strong = howling(24_000, 1200, strong_hz)
  weak = partial(24_000, 1200, _ => F64(weak_hz), time => howl_level_db(time) - weaker_db)
  cuts_after(mix(strong, weak), Settings { sample_rate: 24_000 })
}

test "two howls that beat are cut as promptly as one" {
  close = howls(48_000, 350, [(1500, -10.0), (1507, -12.0)])
  expect cuts_after(close, at_48k) is [hz] and 1500 <= hz <= 1507

  apart = howls(48_000, 350, [(1500, -10.0), (1530, -12.0)])
  expect cuts_after(apart, at_48k) is [low, high]
    and (low - 1500).abs() <= 3
    and (high - 1530).abs() <= 3
}

test "two howls are both made quieter, however close they are" {
  apart = each(1, 2, 3, 5, 7, 10, 14, 18, 22, 26, 30, 40, 50, 60, -7, -30, -45)
  var catcher = Catcher.new(usual, [])
  input = howls(rate, 2500, [(1500, -10.0), (1500 + apart, -12.0)])
  output = play(edit catcher, input)
  expect catcher.cuts().size == if apart.abs() < 20 { 1 } else { 2 }
  expect loss_db(input, output, input.size - rate, rate) > 9.0
}

test "two pairs of howls at once are both cut" {
  pairs = howls(rate, 500, [(700, -10.0), (707, -12.0), (1900, -10.0), (1907, -12.0)])
  expect cuts_after(pairs) is [low, high] and 700 <= low <= 707 and 1900 <= high <= 1907
}

test "faint howls that beat are cut if the crew lowers the threshold" {
  pair = howls(rate, 500, [(1500, -10.0), (1507, -12.0)]).map(sample => sample / 10_000.0)
  expect cuts_after(pair) == []
  expect cuts_after(pair, Settings { ..usual, threshold_db: -110 }).size == 1
}

test "two howls that are loud from the start are cut once they outlast a whistle" {
  pair = mix(tone(rate, 1800, 1500, -10.0), tone(rate, 1800, each(1507, 1530), -12.0))
  expect cuts_after(pair[..rate * 3 / 2]) == []
  expect cuts_after(pair) != []
}

test "no beats are taken for a rhythm, however slow, fast or deep they are" (
  spacing: u8,
  imbalance: u8,
) {
  // They're from 0.5 to 42 Hz apart.
  apart = 0.5 * 2.0.pow(F64(spacing) / 40.0)

  // The cut comes at the first crest after the longest whistle's time.
  ms = 1700 + ((1000.0 / apart).to_int() else panic("a beat takes 2 s at most"))
  other = partial(rate, ms, _ => 1500.0 + apart, _ => -12.0 - F64(imbalance) / 32.0)
  expect cuts_after(mix(tone(rate, ms, 1500, -12.0), other)) != []
}

test "a howl that comes back between two cuts deepens the nearer one" {
  var catcher = Catcher.new(usual, [])
  input = howling(rate, 400, 3000)
    + silence(rate, 100)
    + howling(rate, 400, 3036)
    + silence(rate, 100)
    + howling(rate, 1500, 3033)
  output = play(edit catcher, input)
  expect loss_db(input, output, input.size - 1000, 1000) > 17.0
  expect catcher.cuts() is [Cut { hz: 3000, depth_db: 6, .. }, Cut { hz: 3036, depth_db: 18, .. }]
}

test "a faint howl doesn't draw a cut away from a loud one" {
  expect cuts_for_high_pair(9100, 9000, 27.0) == [9100]
}

test "the louder of two howls has a cut right on it, whichever side the other is on" (
  pitch: u8,
  spacing: u8,
  faintness: u8,
) {
  (hz, apart) = (11_000 - 30 * Int(pitch), 25 + Int(spacing) / 2)
  for weak_hz in [hz - apart, hz + apart] {
    cuts = cuts_for_high_pair(hz, weak_hz, 6.0 + F64(faintness) / 8.0)

    // That's a twentieth of a cut's width.
    expect cuts.any(cut_hz => (cut_hz - hz).abs() <= hz / 600)
  }
}
