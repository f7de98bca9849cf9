// Who gets a cut when there are too few, and which howl is reported as waiting.

import ../howl { Catcher }
import ../src/cuts { Cut }
import ../src/settings { Settings }
import ../src/sounds { howling, howls, mix, silence, tone }
import ./helpers { at_48k, is_on, play, play_howl_at_48k, rate, rest_at_48k, summary, usual }

fn expect_second_howl_to_wait(edit catcher: Catcher) {
  play_howl_at_48k(edit catcher, 1000)
  rest_at_48k(edit catcher, 3000)
  play_howl_at_48k(edit catcher, 3100)
  expect catcher.cuts() is [Cut { hz: 1000, .. }] and catcher.waiting_howl() == 3100
  rest_at_48k(edit catcher, 800)
  expect catcher.waiting_howl() == 3100
  rest_at_48k(edit catcher, 400)
  expect catcher.waiting_howl() is none
}

// There are few levels, so that howls are often equally loud.
type Faintness = Int where 0 <= it <= 3

test "a howl that finds no room in a sound check waits" {
  var catcher = Catcher.new(Settings { ..at_48k, max_cuts: 1 }, [])
  catcher.start_sound_check()
  expect_second_howl_to_wait(edit catcher)
}

test "a howl waits if fixed cuts fill the list" {
  var catcher = Catcher.load(Settings { ..at_48k, max_cuts: 1 }, [], "1000 12")
  expect_second_howl_to_wait(edit catcher)
}

test "a howl that can take a live cut doesn't wait, and leaves a loaded one alone" {
  var catcher = Catcher.load(Settings { ..at_48k, max_cuts: 2 }, [], "1000 12")
  sound = howling(48_000, 1500, 2500) + silence(48_000, 3000) + howling(48_000, 1500, 3100)
  for hop in sound.chunks(480) {
    _ = play(edit catcher, hop)
    expect catcher.waiting_howl() is none
  }

  expect summary(catcher) == [(1000, 12, 12), (3100, 18, 0)]
}

test "a freed cut goes to the louder of two waiting howls" {
  (low_db, high_db, loud_hz, faint_hz) = each((-30.0, -6.0, 3130, 700), (-6.0, -30.0, 700, 3130))
  sound = howls(48_000, 7000, [(700, low_db), (3130, high_db)])
  var catcher = Catcher.load(Settings { ..at_48k, max_cuts: 1 }, [], "5000 18")
  _ = play(edit catcher, sound[..48 * 3000])
  expect catcher.waiting_howl() == loud_hz

  expect catcher.free_cut(5000)
  _ = play(edit catcher, sound[48 * 3000..])
  expect summary(catcher) == [(loud_hz, 18, 0)] and catcher.waiting_howl() == faint_hz
}

test "if cuts are short, the loudest howls get them, and of equally loud ones, the lowest" (
  faintness: [Faintness; 4],
  detuning: [u8; 4],
  room: u8,
) {
  // None of these pitches is a harmonic of another.
  howls = List.filled_by(
    4,
    index => (
      [1130, 1370, 1790, 2030][index] + Int(detuning[index]) % 16,
      -13.0 - F64(faintness[index]),
    ),
  )

  var sound = silence(rate, 4000)
  for (hz, level_db) in howls { sound = mix(sound, tone(rate, 4000, hz, level_db)) }

  // Fixed cuts fill the list, so there's no room until all the howls are being heard.
  max_cuts = 1 + Int(room) % 3
  var catcher = Catcher.load(Settings { ..usual, max_cuts }, [], "300 6\n400 6\n500 6\n")
  _ = play(edit catcher, sound[..rate])
  for hz in [300, 400, 500] { _ = catcher.free_cut(hz) }
  _ = play(edit catcher, sound[rate..])

  expect catcher.cuts().size == max_cuts
  for (hz, _) in howls.sorted_by(((hz, level_db)) => (-level_db, hz))[..max_cuts] {
    expect catcher.cuts().any(cut => is_on(cut, hz))
  }
}
