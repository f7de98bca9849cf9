// A sound that's shorter than the persistence time never earns a cut.

import ../src/settings { Band, Settings }
import ../src/sounds { blast, hiss, howling, howls, in_a_hall, mix, repeated, silence, tone }
import ./helpers { cuts_after, rate, usual }

test "a howl that's just shorter than the persistence time is never cut, wherever it starts" {
  persistence_ms = each(150, 200, 333)
  settings = Settings { ..usual, persistence_ms, longest_whistle_ms: 0, loud_db: -120 }
  start = silence(rate, each(0..10))
  expect cuts_after(start + howling(rate, persistence_ms - 1, 1000) + silence(rate, 100), settings)
    == []
  expect cuts_after(start + howling(rate, persistence_ms + 120, 1000), settings) == [1000]
}

test "no burst that's shorter than the persistence time is cut, even among hiss" (
  pitch: u8,
  length: u8,
  start: u8,
) {
  // With these settings, nothing but the persistence time spares the burst.
  settings = Settings {
    ..usual,
    persistence_ms: Int(length) + 1,
    longest_whistle_ms: 0,
    loud_db: -120,
  }

  burst =
    silence(rate, start % 16) + tone(rate, length, 90 + 15 * Int(pitch), 0.0) + silence(rate, 100)
  expect cuts_after(mix(burst, hiss(rate, 400, -60.0, start)[..burst.size]), settings) == []
}

test "two howls that beat are left alone if they're protected, or shorter than the persistence" {
  pair = howls(rate, 600, [(1500, -10.0), (each(1507, 1530), -12.0)])
  expect cuts_after(pair, usual, [Band { low_hz: 1515, high_hz: 1515 }]) == []
  expect cuts_after(pair + silence(rate, 100), Settings { ..usual, persistence_ms: 601 }) == []
}

test "a short tone beside a howl earns no cut of its own" {
  burst = silence(rate, 1100) + tone(rate, 190, 300 + each(25, 40, 55), each(-6.0, -12.0, -18.0))
  expect cuts_after(mix(howling(rate, 1400, 300), burst + silence(rate, 110))) is [hz]
    and (hz - 300).abs() <= 6
}

test "a short blast isn't cut for being on the pitch of a faint, steady tone" {
  (hum_db, hz, ms) = (each(-22.0, -30.0), each(1000, 1004, 1010), each(50, 150))
  sound = silence(rate, 1700) + blast(rate, ms, hz) + silence(rate, 300 - ms)
  expect cuts_after(mix(tone(rate, 2000, 1000, hum_db), sound)) == []
}

test "a short blast that swells isn't cut for being on the pitch of a faint, steady tone" {
  sound = silence(rate, 1000) + blast(rate, 150, 2000, 80) + silence(rate, 350)
  expect cuts_after(mix(tone(rate, 1500, 2000, -40.0), sound)) == []
}

test "no swell that's shorter than the persistence time is cut, however old the tone beneath it" (
  length: u8,
  attack: u8,
  offset: u8,
  faintness: u8,
) {
  ms = 150 + 2 * Int(length)
  swell = blast(rate, ms, 2000 + Int(offset) % 16, ms - ms * Int(attack) / 256)

  // The tone goes on for long enough that a cluster would forget the swell's crest.
  sound = silence(rate, 1000) + swell + silence(rate, 5000)
  steady = tone(rate, 6000 + ms, 2000, -21.0 - F64(faintness) / 4.0)
  expect cuts_after(mix(sound, steady), Settings { ..usual, persistence_ms: ms + 1 }) == []
}

test "no rhythm of short blasts is cut, whether an echo or a faint tone fills its gaps" (
  pitch: u8,
  length: u8,
  gap: u8,
  faintness: u8,
) {
  (hz, ms) = (700 + 10 * Int(pitch), 199 - Int(length) / 2)
  blasts = repeated(rate, blast(rate, ms, hz), ms + 80 + 2 * Int(gap), 2400)
  expect cuts_after(in_a_hall(rate, blasts)) == []
  expect cuts_after(mix(blasts, tone(rate, 2400, hz, -30.0 - F64(faintness) / 10.0))) == []
}
