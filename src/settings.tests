const usual = Settings { sample_rate: 48_000 }

test find_problem {
  usual, []                                        => none
  Settings { sample_rate: 8000, max_cuts: 0, max_depth_db: 1 }, [] => none
  Settings { sample_rate: 768_000, max_cuts: 1000 }, [] => none
  Settings { sample_rate: 7999 }, []               => some(:sample_rate)
  Settings { sample_rate: 768_001 }, []            => some(:sample_rate)
  Settings { ..usual, max_cuts: -1 }, []           => some(:max_cuts)
  Settings { ..usual, max_cuts: 1001 }, []         => some(:max_cuts)
  Settings { ..usual, max_depth_db: 0 }, []        => some(:max_depth)
  Settings { ..usual, persistence_ms: -1 }, []     => some(:negative_time)
  Settings { ..usual, longest_whistle_ms: -1 }, [] => some(:negative_time)
  Settings { ..usual, hold_ms: -1 }, []            => some(:negative_time)
  Settings { ..usual, release_ms_per_db: -1 }, []  => some(:negative_time)
  usual, [Band { low_hz: 440, high_hz: 440 }]      => none
  usual, [Band { low_hz: 441, high_hz: 440 }]      => some(:band)
  usual, [Band { low_hz: -1, high_hz: 440 }]       => some(:band)
  usual, [Band { low_hz: 1, high_hz: 2 }, Band { low_hz: 4, high_hz: 3 }] => some(:band)
}

test "the defaults are those in README.md" {
  expect usual == Settings {
    sample_rate: 48_000,
    max_cuts: 12,
    max_depth_db: 18,
    persistence_ms: 200,
    threshold_db: -50,
    loud_db: -20,
    longest_whistle_ms: 1500,
    hold_ms: 10_000,
    release_ms_per_db: 1000,
  }
}
