// Singing, whistles and drums are spared.

import math { tau }
import ../src/sounds {
  blast, drum, howl_level_db, howling, in_a_hall, mix, note, partial, repeated,
}
import ./helpers { at_48k, cuts_after, rate }

const six_harmonics = [1, 2, 3, 4, 5, 6]

test "a swelling note is spared, even a bass's" {
  hz = each(82, 87, 110, 262, 880)
  expect cuts_after(note(rate, 700, hz, [1, 4, 9, 16], howl_level_db)) == []
}

test "a swelling note is spared even if its highest harmonic is its loudest" {
  expect cuts_after(note(rate, 700, 1000, [3, 3, 1], howl_level_db)) == []
}

test "a swelling note is spared, even its harmonics that are over three octaves up" {
  hz = each(100, 150, 220)
  swelling =
    note(48_000, 2000, hz, List.filled_by(12, index => index + 1), time => 10.0 * time - 36.0)
  expect cuts_after(swelling, at_48k) == []
}

test "two voices that swell in unison are spared, and so is a long whistle that wanders" {
  first = note(rate, 700, 440, [1, 4, 9, 16], time => min(howl_level_db(time), -10.0))
  second = note(rate, 700, 447, [1, 4, 9, 16], time => min(howl_level_db(time), -12.0))
  expect cuts_after(mix(first, second)) == []

  wander_hz = each(7.0, 12.0, 25.0)
  whistle =
    partial(rate, 2000, time => 2000.0 + wander_hz * (tau * 3.0 * time).sin(), howl_level_db)
  expect cuts_after(whistle) == []
}

test "a steady note is spared if it's loud for only 5 s, or long but not loud" {
  (level_db, ms) = each((-12.0, 5000), (-26.0, 10_000))
  expect cuts_after(note(48_000, ms, 220, six_harmonics, _ => level_db), at_48k) == []
}

test "a long note is spared if it eases off for a moment" {
  pause = each(0.1, 0.4)
  eased = note(48_000, 8000, 220, six_harmonics, time => {
    if 4.0 <= time < 4.0 + pause { -22.0 } else { -15.0 }
  })

  expect cuts_after(eased, at_48k) == []
}

test "a long note that trembles is spared if only its crests are loud" {
  trembling = note(48_000, 8000, 220, six_harmonics, time => 3.0 * (tau * 5.0 * time).sin() - 21.0)
  expect cuts_after(trembling, at_48k) == []
}

test "a long whistle that wavers quickly isn't taken for a steady tone" {
  (wander_hz, per_second) = (each(8.0, 12.0, 25.0), each(3.0, 5.5, 7.0))
  whistle =
    partial(rate, 8000, time => 2000.0 + wander_hz * (tau * per_second * time).sin(), _ => -10.0)
  expect cuts_after(whistle) == []
}

test "a whistle that marks the beat in a hall isn't cut" {
  expect cuts_after(in_a_hall(rate, repeated(rate, blast(rate, 180, 2000), 300, 3000))) == []
}

test "a long rhythm of short blasts isn't taken for a steady tone, by itself or beside a howl" {
  (ms, gap_ms) = (each(90, 180), each(80, 150))
  blasts = repeated(rate, blast(rate, ms, 1000), ms + gap_ms, 8000)
  expect cuts_after(in_a_hall(rate, blasts)) == []
  expect cuts_after(mix(blasts, howling(rate, 8000, 960))) is [hz] and (hz - 960).abs() <= 6
}

test "a loud drum isn't taken for a steady tone, however long it keeps the beat" {
  (hz, period_ms) = (each(70, 91, 105, 385, 740), each(222, 321, 392, 429))
  expect cuts_after(drum(rate, 8000, hz, -8.0, period_ms, 250)) == []
}
