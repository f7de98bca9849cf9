// Settings that are bad, or extreme.

import ../howl { Catcher, default_settings, explain }
import ../src/settings { Settings }
import ../src/sounds { howling }
import ./helpers { cuts_after, rate, usual }

test "bad settings are refused, with a reason" {
  expect Catcher.new(default_settings(0), []) fails :sample_rate
  expect explain(:max_depth) == "the greatest depth has to be at least 1 dB"
}

test "the most extreme settings work" {
  most = Int.max_value()
  expect cuts_after(howling(rate, 600, 1000), Settings { ..usual, persistence_ms: most }) == []

  settings = Settings {
    ..usual,
    max_cuts: 1000,
    max_depth_db: most,
    persistence_ms: 0,
    threshold_db: Int.min_value(),
    longest_whistle_ms: most,
    hold_ms: most,
    release_ms_per_db: most,
  }

  expect cuts_after(howling(rate, 600, 1000), settings) == [1000]
}
