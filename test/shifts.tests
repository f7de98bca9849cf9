// Shifting the fixed cuts.

import ../howl { Catcher }
import ../src/preset { preset_of }
import ../src/settings { Band }
import ../src/sounds { hiss, level_of, silence, tone }
import ./helpers { at_48k, bits, outcomes, play, play_howl_at_48k, rest_at_48k, summary }

test "a preset is shifted up and back before any audio" {
  var catcher = Catcher.load(at_48k, [], "300 9\n1000 18\n2500 12\n")
  expect catcher.shift_fixed_cuts(10) == 3
  expect preset_of(catcher.cuts()) == "303 9\n1010 18\n2525 12\n"
  expect catcher.shift_fixed_cuts(-10) == 3
  expect preset_of(catcher.cuts()) == "300 9\n1000 18\n2500 12\n"
}

test "a shifted pitch is rounded to the nearest hertz, with halves going up" {
  (thousandths, moved, preset) =
    each((2, 2, "100 6\n251 6\n752 6\n"), (-2, 1, "100 6\n250 6\n749 6\n"))
  var catcher = Catcher.load(at_48k, [], "100 6\n250 6\n750 6\n")
  expect catcher.shift_fixed_cuts(thousandths) == moved
  expect preset_of(catcher.cuts()) == preset
}

test "a shift has to be from -50 to 50" {
  var catcher = Catcher.load(at_48k, [], "1000 18")
  before = copy catcher.cuts()
  for thousandths in [0, 51, -51, Int.max_value(), Int.min_value()] {
    expect catcher.shift_fixed_cuts(thousandths) == 0
    expect catcher.cuts() == before
  }

  expect catcher.shift_fixed_cuts(50) == 1
  expect summary(catcher) == [(1050, 18, 18)]
  expect catcher.shift_fixed_cuts(-50) == 1
  expect summary(catcher) == [(998, 18, 18)]
}

test "with no cuts, a shift moves none, and every bit passes through" {
  var catcher = Catcher.new(at_48k, [])
  expect catcher.shift_fixed_cuts(10) == 0
  input = hiss(48_000, 100, -20.0) + [-0.0]
  expect bits(play(edit catcher, input)) == bits(input)
}

test "a shifted cut has its full depth at its new pitch" {
  var catcher = Catcher.load(at_48k, [], "1000 18")
  rest_at_48k(edit catcher, 1000)
  expect catcher.shift_fixed_cuts(11) == 1

  // A tenth of a second has enough cycles for its level to be exact to 0.01 dB.
  output = play(edit catcher, tone(48_000, 1000, 1011, -30.0))
  for tenth in output[48 * 200..].chunks(4800) { expect (level_of(tenth) + 48.0).abs() < 0.1 }
}

test "a shifted cut is heard at its new pitch from the next sample, even as it glides in" {
  var shifted = Catcher.load(at_48k, [], "1000 18"), twin = Catcher.load(at_48k, [], "1050 18")
  before = silence(48_000, 200).first_items(each(0, 1, 200, 479, 480, 5000))
  expect play(edit shifted, before) == play(edit twin, before)

  expect shifted.shift_fixed_cuts(50) == 1
  input = hiss(48_000, 30, -30.0)
  expect bits(play(edit shifted, input)) == bits(play(edit twin, input))
}

test "a shifted cut keeps its depth, its floor and its hold, and a live one isn't moved" {
  set_time_limit(120s)
  var catcher = Catcher.load(at_48k, [], "1000 6")
  play_howl_at_48k(edit catcher, 1000)
  play_howl_at_48k(edit catcher, 3100)
  expect catcher.shift_fixed_cuts(20) == 1
  expect summary(catcher) == [(1020, 18, 6), (3100, 18, 0)]

  rest_at_48k(edit catcher, 14_000)
  expect summary(catcher)[0] == (1020, 12, 6)
  rest_at_48k(edit catcher, 46_000)
  expect summary(catcher) == [(1020, 6, 6)]
  expect not catcher.free_cut(1000)
  expect catcher.free_cut(1020)
}

test "a shift works in a sound check, and the preset's report keeps its pitches" {
  var catcher = Catcher.load(at_48k, [], "1000 12")
  catcher.start_sound_check()
  play_howl_at_48k(edit catcher, 2500)
  expect catcher.shift_fixed_cuts(10) == 1
  catcher.end_sound_check()
  expect preset_of(catcher.cuts()) == "1010 12\n2500 18\n"
  expect outcomes(catcher) == [(1, 1000, :loaded)]
}

test "a cut isn't shifted to half the sample rate or beyond" {
  var catcher = Catcher.load(at_48k, [], "1000 6\n23990 6\n")
  expect catcher.shift_fixed_cuts(10) == 1
  expect preset_of(catcher.cuts()) == "1010 6\n23990 6\n"
}

test "a cut isn't shifted onto a protected band, though it may pass over one" {
  (thousandths, preset) = each((3, "1003 6\n"), (4, "1000 6\n"), (37, "1000 6\n"), (38, "1038 6\n"))
  var catcher = Catcher.load(at_48k, [Band { low_hz: 1020, high_hz: 1020 }], "1000 6")
  expect catcher.shift_fixed_cuts(thousandths) == Int(preset != "1000 6\n")
  expect preset_of(catcher.cuts()) == preset
}

test "a cut isn't shifted onto a live one, so a sound check's preset still loads whole" {
  var catcher = Catcher.load(at_48k, [], "1000 6\n2500 6\n")
  catcher.start_sound_check()
  play_howl_at_48k(edit catcher, 1020)
  expect catcher.shift_fixed_cuts(20) == 1
  catcher.end_sound_check()
  expect summary(catcher) == [(1000, 6, 6), (1020, 18, 18), (2550, 6, 6)]
  expect summary(Catcher.load(at_48k, [], preset_of(catcher.cuts()))) == summary(catcher)
}
