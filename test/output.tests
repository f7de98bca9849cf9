// What comes out: the very same samples with no cuts, and otherwise what the list of cuts says.

import ../howl { Catcher }
import ../src/settings { Band, Settings }
import ../src/sounds { hiss, howling, level_of, mix, tone }
import ./helpers { bits, loss_db, play, rate, usual }

test "with no cuts, every bit passes through" (patterns: List<u32>) {
  odd = [F32.nan(), F32.from_bits(0x7f80_0001), F32.infinity(), -0.0, F32.from_bits(1)]
  input = hiss(rate, 50, -20.0) + odd + patterns.map(pattern => F32.from_bits(pattern))
  var catcher = Catcher.new(usual, [])
  expect bits(play(edit catcher, input)) == bits(input)
}

test "a howl that gets no cut passes through exactly" {
  (max_cuts, protected_hz) = each((0, 3000), (12, 1000))
  bands = [Band { low_hz: protected_hz, high_hz: protected_hz }]
  input = howling(rate, 600, 1000) + [F32.from_bits(0x7f80_0001), -0.0]
  var catcher = Catcher.new(Settings { ..usual, max_cuts }, bands)
  expect bits(play(edit catcher, input)) == bits(input)
}

test "every bit passes through until the first cut is listed" {
  input = howling(rate, 600, 1000)
  var catcher = Catcher.new(usual, []), at = 0
  while catcher.cuts().is_empty() {
    expect bits(play(edit catcher, input[at..at + 1])) == bits(input[at..at + 1])
    at += 1
  }

  expect bits(play(edit catcher, input[at..at + 80])) != bits(input[at..at + 80])
}

test "every bit passes through again once the last cut is released" {
  var catcher = Catcher.new(Settings { ..usual, hold_ms: 100, release_ms_per_db: 20 }, [])
  _ = play(edit catcher, howling(rate, 400, 1000))
  expect catcher.cuts().size == 1

  input = hiss(rate, 400, -20.0)
  expect bits(play(edit catcher, input)) != bits(input)
  expect catcher.cuts().is_empty()
  expect bits(play(edit catcher, input)) == bits(input)
}

test "the sound never loses more than the crew's limit, even a shallow one" {
  max_depth_db = each(1, 2, 3, 4, 5, 7)
  var catcher = Catcher.new(Settings { ..usual, max_depth_db }, [])
  input = howling(rate, 900, 1000)
  output = play(edit catcher, input)
  losses = List.filled_by(input.size / 8, cycle => loss_db(input, output, 8 * cycle, 8))
  expect losses.all(loss => -0.01 < loss < F64(max_depth_db) + 0.01)
  expect losses[losses.size - 1] > F64(max_depth_db) - 0.01
}

test "a release is heard a decibel at a time, as the list says" {
  var catcher = Catcher.new(Settings { ..usual, hold_ms: 200, release_ms_per_db: 100 }, [])
  _ = play(edit catcher, howling(rate, 600, 2000))

  // This is too faint to count as a howl. It takes a while for the filter to forget the real one.
  probe = tone(rate, 10, 2000, -70.0)
  for _ in 0..15 { _ = play(edit catcher, probe) }

  var heard = List<Int>()
  while catcher.cuts() is [cut] {
    (depth_db, is_gliding) = (cut.depth_db, cut.unchanged_ms == 0)
    loss = loss_db(probe, play(edit catcher, probe), 0, probe.size)
    if not is_gliding {
      expect (loss - F64(depth_db)).abs() < 0.01
      heard.push_unique(depth_db)
    }
  }

  expect heard == [9, 8, 7, 6, 5, 4, 3, 2, 1]
}

test "a cut isn't disturbed when an earlier one is released" {
  var catcher = Catcher.new(Settings { ..usual, hold_ms: 1500, release_ms_per_db: 10 }, [])
  _ = play(edit catcher, howling(rate, 400, 630))
  second = howling(rate, 2000, 1000)
  _ = play(edit catcher, second[..rate * 14 / 10])
  expect catcher.cuts().size == 2

  output = play(edit catcher, second[rate * 14 / 10..])
  expect catcher.cuts().size == 1
  for cycle in output.chunks(8) { expect (level_of(cycle) + 24.0).abs() < 0.1 }
}

test "the size of the blocks makes no difference" (sizes: List<u8>) {
  input = mix(howling(rate, 600, 1000), hiss(rate, 600, -60.0))
  var whole = Catcher.new(usual, []), divided = Catcher.new(usual, []), output = List<F32>()
  while output.size < input.size {
    for size in sizes + [1] {
      output += play(edit divided, input[output.size..].first_items(size))
    }
  }

  expect bits(output) == bits(play(edit whole, input))
  expect divided.cuts() == whole.cuts() and whole.cuts().size == 1
}
