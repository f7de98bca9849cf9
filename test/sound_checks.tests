// Fixing cuts in a sound check, and freeing them.

import ../howl { Catcher }
import ../src/preset { preset_of }
import ../src/sounds { hiss }
import ./helpers { at_48k, bits, play, play_howl_at_48k, rest_at_48k, summary }

test "a sound check's cuts are kept, and a later howl gets a live one" {
  set_time_limit(120s)
  var catcher = Catcher.new(at_48k, [])
  catcher.start_sound_check()
  play_howl_at_48k(edit catcher, 2500)
  rest_at_48k(edit catcher, 40_000)
  play_howl_at_48k(edit catcher, 1000)
  catcher.end_sound_check()
  rest_at_48k(edit catcher, 60_000)
  expect summary(catcher) == [(1000, 18, 18), (2500, 18, 18)]

  play_howl_at_48k(edit catcher, 3100)
  expect summary(catcher) == [(1000, 18, 18), (2500, 18, 18), (3100, 18, 0)]
  expect preset_of(catcher.cuts()) == "1000 18\n2500 18\n"
}

test "a freed cut is held afresh, and then released" {
  set_time_limit(120s)
  var catcher = Catcher.load(at_48k, [], "1000 18\n2500 9\n")
  rest_at_48k(edit catcher, 60_000)
  before = copy catcher.cuts()
  expect not catcher.free_cut(1001)
  expect catcher.cuts() == before

  expect catcher.free_cut(1000)
  expect not catcher.free_cut(1000)
  rest_at_48k(edit catcher, 9500)
  expect summary(catcher) == [(1000, 18, 0), (2500, 9, 9)]
  rest_at_48k(edit catcher, 20_500)
  expect summary(catcher) == [(2500, 9, 9)]

  expect catcher.free_cut(2500)
  rest_at_48k(edit catcher, 30_000)
  input = hiss(48_000, 100, -20.0) + [-0.0]
  expect bits(play(edit catcher, input)) == bits(input)
}
