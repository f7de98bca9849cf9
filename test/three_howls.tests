// Three evenly spaced howls, put through the catcher's other rules.

import ../howl { Catcher }
import ../src/preset { preset_of }
import ../src/settings { Settings }
import ../src/sounds { howls }
import ./helpers { at_48k, bits, play, rest_at_48k, summary }

fn three_howls(sample_rate: Int = 48_000, highest_db: F64 = -12.0) -> List<F32> {
  howls(sample_rate, 9000, [(1000, -12.0), (1045, -12.0), (1090, highest_db)])
}

const three_live_cuts: List<(Int, Int, Int)> = [(1000, 18, 0), (1045, 18, 0), (1090, 18, 0)]

test "a sound check fixes the three howls' cuts, and a shift moves them all" {
  set_time_limit(120s)
  var catcher = Catcher.new(at_48k, [])
  catcher.start_sound_check()
  _ = play(edit catcher, three_howls())
  catcher.end_sound_check()
  rest_at_48k(edit catcher, 30_000)
  expect preset_of(catcher.cuts()) == "1000 18\n1045 18\n1090 18\n"

  expect catcher.shift_fixed_cuts(45) == 3
  expect preset_of(catcher.cuts()) == "1045 18\n1092 18\n1139 18\n"
}

test "one of the three howls shares a loaded cut, and the others get live ones" {
  var catcher = Catcher.load(at_48k, [], "1040 6")
  _ = play(edit catcher, three_howls())
  expect summary(catcher) == [(1000, 18, 0), (1040, 18, 6), (1090, 18, 0)]
  expect catcher.waiting_howl() is none
}

test "with no cuts allowed, the three howls pass through exactly, and the loudest waits" {
  var catcher = Catcher.new(Settings { ..at_48k, max_cuts: 0 }, [])
  input = three_howls(highest_db: -10.0)
  expect bits(play(edit catcher, input)) == bits(input)
  expect catcher.waiting_howl() == 1090
  rest_at_48k(edit catcher, 1500)
  expect catcher.waiting_howl() is none
}

test "the size of the blocks makes no difference to the three howls" {
  input = three_howls()
  var whole = Catcher.new(at_48k, []), divided = Catcher.new(at_48k, []), output = List<F32>()
  for block in input.chunks(each(1, 479, 1441)) { output += play(edit divided, block) }

  expect bits(output) == bits(play(edit whole, input))
  expect summary(divided) == three_live_cuts and divided.cuts() == whole.cuts()
}

test "wild samples among the three howls come out as they went in, and change nothing else" {
  (first, second) = (3 * 48_000, 8 * 48_000)
  var wild = three_howls(), zeroed = copy wild
  (wild[first], wild[second]) = (F32.nan(), 32_768.0)
  (zeroed[first], zeroed[second]) = (0.0, 0.0)

  var catcher = Catcher.new(at_48k, []), twin = Catcher.new(at_48k, [])
  var expected = play(edit twin, zeroed)
  (expected[first], expected[second]) = (wild[first], wild[second])
  expect bits(play(edit catcher, wild)) == bits(expected)
  expect summary(catcher) == three_live_cuts and catcher.cuts() == twin.cuts()
}

test "the three howls get the same cuts at other sample rates" {
  sample_rate = each(44_100, 96_000)
  var catcher = Catcher.new(Settings { sample_rate }, [])
  _ = play(edit catcher, three_howls(sample_rate))
  expect summary(catcher) == three_live_cuts
}
