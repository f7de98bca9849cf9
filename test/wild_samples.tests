// A wild sample comes out as it went in, and changes nothing else.

import ../howl { Catcher }
import ../src/cuts { Cut }
import ../src/sounds { howling, howls, level_of, silence, tone }
import ./helpers { at_48k, bits, cuts_after, play, rate, usual }

// Plays a howl at 300 Hz, then 1 s of silence, and returns the output from `sample` on.
fn output_from(sample: F32) -> List<F32> {
  var catcher = Catcher.new(at_48k, [])
  second = silence(48_000, 1000)
  _ = play(edit catcher, howling(48_000, 1500, 300) + second)
  expect catcher.cuts() is [Cut { hz: 300, depth_db: 18, .. }]
  play(edit catcher, [sample] + second + second)
}

// Returns a sample beyond 16, from the very next F32 up to an infinity and the NaNs.
fn wild_sample(wildness: u8, is_negative: Bool) -> F32 {
  exponent = 131 + u32(wildness) % 125
  fraction = if wildness == 0 { 1 } else { u32(wildness) / 125 }
  F32.from_bits((u32(Int(is_negative)) << 31) | (exponent << 23) | fraction)
}

test "a wild sample comes out as it went in, and doesn't make a cut ring" {
  wild: F32 = each(32_768.0, 16.5, 3e38, -3e38)
  output = output_from(wild)
  expect output[0] == wild
  expect bits(output[1..]) == bits(output_from(0.0)[1..])
}

test "wild samples change nothing else, wherever they are and however many" (
  bursts: List<(u16, u8, Bool)>,
  length: u8,
) {
  var wild = howls(rate, 800, [(630, -6.0), (1700, -6.0)]), zeroed = copy wild
  for (start, wildness, is_negative) in bursts {
    for offset in 0..=Int(length) {
      at = (37 * Int(start) + offset) % wild.size
      (wild[at], zeroed[at]) = (wild_sample(wildness, is_negative), 0.0)
    }
  }

  var catcher = Catcher.new(usual, []), twin = Catcher.new(usual, [])
  for start in 0..wild.size by 100 {
    (block, zeroed_block) = (wild[start..start + 100], zeroed[start..start + 100])
    var expected = play(edit twin, zeroed_block)
    for at, sample in block {
      if sample != zeroed_block[at] { expected[at] = sample }
    }

    expect bits(play(edit catcher, block)) == bits(expected)
    expect catcher.cuts() == twin.cuts()
  }
}

test "a sample of exactly 16 is filtered" {
  sign: F32 = each(1.0, -1.0)
  output = output_from(16.0 * sign)
  expect 15.9 < output[0] * sign < 16.0
  expect output[1..].all(sample => sample.abs() <= 0.05)
}

test "a sample that one cut takes past 16 is still audio to the next" {
  var full = Catcher.new(usual, [])
  _ = play(edit full, howls(rate, 500, [(630, -6.0), (1700, -6.0)]) + silence(rate, 4000))
  expect full.cuts().size == 2

  var small = copy full
  square = tone(rate, 100, 610, 0.0).map(sample => F32(if sample < 0.0 { -1 } else { 1 }))
  output = play(edit full, square.map(sample => 16.0 * sample))
  expect output.any(sample => sample > 16.0)
  expect output == play(edit small, square).map(sample => 16.0 * sample)
}

test "a sample that isn't finite doesn't hide a howl, or stop its cut from working" {
  var input = howling(rate, 1500, 1000), catcher = Catcher.new(usual, [])
  odd = each(F32.nan(), F32.infinity())
  (input[rate / 5], input[rate]) = (odd, odd)
  expect cuts_after(input[..rate * 35 / 100]) == [1000]

  output = play(edit catcher, input)
  expect output.count(sample => not sample.is_finite()) == 2
  expect (level_of(output.last_items(800)) + 24.0).abs() < 0.01
}
