// Loading and saving presets, and what a loaded cut does.

import ../howl { Catcher, default_settings }
import ../src/preset { BadPreset, preset_of }
import ../src/settings { BadSettings, Band, Settings }
import ../src/sounds { hiss, level_of, tone }
import ./helpers {
  at_48k, bits, loss_db, outcomes, play, play_howl_at_48k, rate, rest_at_48k, summary, usual,
}

test "a preset is fitted to the settings" {
  catcher = Catcher.load(
    Settings { ..at_48k, max_cuts: 2, max_depth_db: 12 },
    [Band { low_hz: 2400, high_hz: 2800 }],
    "500 9\n1005 15\n1000 15\n2840 18\n24000 18\n300 9\n",
  )

  expect outcomes(catcher) == [
    (1, 500, :no_room),
    (2, 1005, :too_close),
    (3, 1000, :loaded_at_limit),
    (4, 2840, :protected),
    (5, 24_000, :too_high),
    (6, 300, :loaded),
  ]
  expect preset_of(catcher.cuts()) == "300 9\n1000 12\n"
}

test "a preset that was edited by hand is saved in the plain form" {
  catcher = Catcher.load(at_48k, [], "# main hall\r\n\r\n 2500\t9 \r\n1000 18")
  expect outcomes(catcher) == [(3, 2500, :loaded), (4, 1000, :loaded)]
  expect preset_of(catcher.cuts()) == "1000 18\n2500 9\n"
}

test "an empty preset loads no cuts, and every bit passes through" {
  var catcher = Catcher.load(at_48k, [], "")
  expect catcher.cuts().is_empty() and catcher.preset_report().is_empty()
  input = hiss(48_000, 100, -20.0) + [-0.0]
  expect bits(play(edit catcher, input)) == bits(input)
}

test "a bad preset is refused, but bad settings are reported first" {
  expect Catcher.load(at_48k, [], "1000 18\n\n2500 0\n") fails BadPreset { line_number: 3 }
  expect Catcher.load(default_settings(0), [], "1000") fails BadSettings.sample_rate
  expect Catcher.load(at_48k, [Band { low_hz: 2, high_hz: 1 }], "1000") fails BadSettings.band
}

test "a loaded cut is heard, deepened by a howl, and released down to its floor" {
  set_time_limit(120s)
  var catcher = Catcher.load(at_48k, [], "1000 6")
  expect summary(catcher) == [(1000, 6, 6)]

  output = play(edit catcher, tone(48_000, 1000, 1000, -30.0))
  for cycle in output[48 * 200..].chunks(48) { expect (level_of(cycle) + 36.0).abs() < 0.1 }

  rest_at_48k(edit catcher, 1000)
  play_howl_at_48k(edit catcher, 1008)
  expect summary(catcher) == [(1000, 18, 6)] and preset_of(catcher.cuts()) == "1000 6\n"
  rest_at_48k(edit catcher, 15_500)
  expect summary(catcher) == [(1000, 12, 6)]
  rest_at_48k(edit catcher, 44_500)
  expect summary(catcher) == [(1000, 6, 6)]
}

test "a loaded cut glides in during the first hop" {
  var catcher = Catcher.load(at_48k, [], "12000 6")
  input = tone(48_000, 20, 12_000, -30.0)
  output = play(edit catcher, input)
  losses = List.filled_by(20, ms => loss_db(input, output, 48 * ms, 48))
  expect losses[0] < 0.5 and 2.0 < losses[5] < 4.0 and losses[..=10].is_sorted()
  expect losses[10..].all(loss => (loss - 6.0).abs() < 0.01)
}

test "a loaded cut has its depth even where no howl is looked for" {
  hz = each(1, 20, 3990, 3999)
  var catcher = Catcher.load(usual, [], "{hz} 12")
  input = tone(rate, 10_000, hz, -60.0)
  expect (loss_db(input, play(edit catcher, input), 9 * rate, rate) - 12.0).abs() < 0.1
}
