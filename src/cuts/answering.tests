test "a cut deepens in steps while its howl lasts, up to the limit" {
  var bank = Bank.new(Settings { ..usual, max_depth_db: 11 }, [])
  bank.run(200, [1000])
  expect bank.summary() == [(1000, 6)]
  bank.run(10, [1000])
  expect bank.summary() == [(1000, 9)]
  bank.run(5000, [1000])
  expect bank.summary() == [(1000, 11)]
}

test "a cut gets deeper than the default if the crew allows" {
  var bank = Bank.new(Settings { ..usual, max_depth_db: 40 }, [])
  bank.run(3000, [1000])
  expect bank.summary() == [(1000, 40)]
}

test "even a first cut keeps to the limits" {
  var bank = Bank.new(Settings { ..usual, max_cuts: 2, max_depth_db: 4 }, [])
  bank.run(10, [500, 1000, 2000])
  expect bank.summary() == [(500, 4), (1000, 4)]

  bank = Bank.new(Settings { ..usual, max_cuts: 0 }, [])
  bank.run(10, [500])
  expect bank.summary() == []
}

test "a cut follows a howl that shifts, but not onto another cut" {
  var bank = Bank.new(usual, [])
  bank.run(200, [1000, 1025])
  bank.run(200, [1008])
  expect bank.summary() == [(1008, 9), (1025, 6)]
  bank.run(200, [1016])
  expect bank.summary() == [(1008, 12), (1025, 6)]
}

test "no part of a cut's width is in a protected band" {
  var bank =
    Bank.new(usual, [Band { low_hz: 2000, high_hz: 3000 }, Band { low_hz: 440, high_hz: 440 }])
  bank.run(10, [429, 430, 440, 450, 451, 2000, 2500, 3000])
  expect bank.summary() == [(429, 6), (451, 6)]

  bank.run(1000, [433, 447])
  expect bank.summary() == [(429, 6), (451, 6)]
}

test "the last cuts go to the loudest howls that need one" {
  var bank = Bank.new(Settings { ..usual, max_cuts: 3 }, [Band { low_hz: 440, high_hz: 440 }])
  bank.run(10, [4000])
  bank.hear([(440, 0.0), (500, -30.0), (1000, -9.0), (2000, -20.0), (3000, -6.0), (4000, -3.0)])
  expect bank.summary() == [(1000, 6), (3000, 6), (4000, 6)] and bank.waiting_howl() == 2000
}

test "howls are equally loud if they're within 0.4 dB, and then the lowest goes first" {
  (low_db, first_hz) = each((-6.0, 500), (-6.39, 500), (-6.41, 1000))
  var bank = Bank.new(Settings { ..usual, max_cuts: 1 }, [])
  bank.hear([(2000, -6.0), (1000, -6.0), (500, low_db)])
  expect bank.summary() == [(first_hz, 6)]
}

test "when all cuts are in use, a howl gets the one that has long been idle" {
  var bank = Bank.new(Settings { ..usual, max_cuts: 2 }, [])
  bank.run(10, [500])
  bank.run(10, [1000])
  bank.run(1900, [3000])
  expect bank.summary() == [(500, 6), (1000, 6)]
  bank.run(200, [3000])
  expect bank.summary() == [(1000, 6), (3000, 6)]
}

test "the cut that's given up is the longest idle, and not the longest unchanged" {
  var bank = Bank.new(Settings { ..usual, max_cuts: 2, hold_ms: 2500 }, [])
  bank.run(10, [500])
  bank.run(100)
  bank.run(10, [1000])
  bank.run(2420)
  expect bank.summary() == [(500, 5), (1000, 6)]
  bank.run(20, [3000])
  expect bank.summary() == [(1000, 6), (3000, 6)]
}

test "a protected howl costs no other cut its place" {
  var bank = Bank.new(Settings { ..usual, max_cuts: 1 }, [Band { low_hz: 440, high_hz: 440 }])
  bank.run(10, [1000])
  bank.run(5000, [440])
  expect bank.summary() == [(1000, 6)]
}

test "a howl that's back keeps its idle cut, even from a louder one in the same hop" {
  var bank = Bank.new(Settings { ..usual, max_cuts: 1 }, [])
  bank.run(10, [1000])
  bank.run(2000)
  bank.hear([(500, -6.0), (1000, -30.0)])
  expect bank.summary() == [(1000, 9)] and bank.waiting_howl() == 500
}

test "an idle cut isn't given up in the hop that its howl comes back, even to a lower howl" {
  var bank = Bank.new(Settings { ..usual, max_cuts: 1 }, [])
  bank.run(10, [1000])
  bank.run(2000)
  bank.run(10, [500, 1000])
  bank.run(10)
  expect bank.summary() == [(1000, 9)] and bank.waiting_howl() == 500
}

test "a cut that's been given up is gone a hop later, even if its howl comes back then" {
  var bank = Bank.new(Settings { ..usual, max_cuts: 1 }, [])
  bank.run(10, [1000])
  bank.run(2000)
  bank.run(10, [500])
  expect bank.summary() == [(1000, 0)]
  bank.run(10, [500, 1000])
  expect bank.summary() == [(500, 6)] and bank.waiting_howl() == 1000
}

test "the waiting howl is the latest, and of several at once, the loudest that isn't protected" {
  var bank = Bank.new(Settings { ..usual, max_cuts: 0 }, [Band { low_hz: 440, high_hz: 440 }])
  bank.hear([(500, -20.0), (1000, -3.0), (2000, -10.0), (440, 0.0)])
  expect bank.waiting_howl() == 1000

  bank.run(10, [3000])
  bank.run(990)
  expect bank.waiting_howl() == 3000
  bank.run(10)
  expect bank.waiting_howl() is none
}
