import ../sounds { level_of, tone }

// Passes whole hops of samples through the cuts as they stand, with no time passing for them.
fn Bank.play(edit self, take samples: List<F32>) -> List<F32> {
  size = @settings.sample_rate / 100
  for start in 0..samples.size by size {
    @aim()
    @apply(edit samples[start..start + size])
  }

  samples
}

test "every cut in a long list is heard" {
  var bank = Bank.new(Settings { sample_rate: 16_000, max_cuts: 20 }, [])
  pitches: List<Hertz> = List.filled_by(20, index => 300 + 350 * index)
  bank.run(10, pitches)
  hz = pitches[each(0..20)]

  // The filter hasn't quite settled, and its neighbors take a little too.
  expect 5.99 < -level_of(bank.play(tone(16_000, 200, hz, 0.0)).last_items(1600)) < 7.0
}

test "a cut sounds the same in a slot that another has used" {
  settings = Settings { ..usual, max_cuts: 1 }
  var used = Bank.new(settings, []), fresh = Bank.new(settings, [])
  used.run(10, [500])
  _ = used.play(tone(48_000, 50, 500, 0.0))
  used.run(2010, [1000])
  fresh.run(10, [1000])
  expect used.cuts() == fresh.cuts()

  input = tone(48_000, 20, 1000, -20.0)
  expect used.play(input) == fresh.play(input)
}
