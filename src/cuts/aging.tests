test "an idle cut is held, and then released a decibel at a time" {
  var bank = Bank.new(Settings { ..usual, hold_ms: 3000, release_ms_per_db: 500 }, [])
  bank.run(10, [1000])
  bank.run(3010)
  expect bank.summary() == [(1000, 6)]
  bank.run(10)
  expect bank.summary() == [(1000, 5)]
  bank.run(2490)
  expect bank.summary() == [(1000, 1)]
  bank.run(10)
  expect bank.summary() == [(1000, 0)]
  bank.run(10)
  expect bank.summary() == []
}

test "every cut in a long list is released" {
  var bank = Bank.new(Settings { ..usual, max_cuts: 50, hold_ms: 0, release_ms_per_db: 100 }, [])
  pitches: List<Hertz> = List.filled_by(50, index => 300 + 350 * index)
  bank.run(10, pitches)
  bank.run(600)
  expect bank.summary() == pitches.map(hz => (Int(hz), 0))
  bank.run(10)
  expect bank.summary() == []
}

test "a howl that's back just as its cut has been released gets a new one" {
  var bank = Bank.new(Settings { ..usual, hold_ms: 0, release_ms_per_db: 100 }, [])
  bank.run(10, [1000])
  bank.run(590)
  bank.run(10, [1000])
  expect bank.summary() == [(1000, 0)]
  bank.run(10, [1000])
  expect bank.summary() == [(1000, 6)]
}

test "a cut isn't released while its howl goes on, even with no hold" {
  var bank = Bank.new(Settings { ..usual, hold_ms: 0, release_ms_per_db: 0 }, [])
  bank.run(10, [500, 1000])
  bank.run(2000, [1000])
  expect bank.summary() == [(1000, 18)]
}
