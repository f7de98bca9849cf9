const usual = Settings { sample_rate: 48_000 }

// Lets a hop pass, with a howl at each of these pitches and levels.
fn Bank.hear(edit self, heard: [(Hertz, F64)]) {
  var howls = heard.map(((hz, level_db)) => Peak { hz, level_db })
  @age()
  @answer_all(edit howls)
}

// Lets some time pass, with the same, equally loud howls in every hop.
fn Bank.run(edit self, ms: Int, howls: [Hertz] = []) {
  heard = howls.map(hz => (hz, -6.0))
  for _ in 0..ms / 10 { @hear(heard) }
}

// Returns each cut's pitch and depth.
fn Bank.summary(self) -> List<(Int, Int)> {
  @cuts().map(cut => (Int(cut.hz), cut.depth_db)).sorted()
}

test "a cut deepens in steps while its howl lasts, up to the limit" {
  var bank = Bank.new(Settings { ..usual, max_depth_db: 11 }, [])
  bank.run(200, [1000])
  expect bank.summary() == [(1000, 6)]
  bank.run(10, [1000])
  expect bank.summary() == [(1000, 9)]
  bank.run(5000, [1000])
  expect bank.summary() == [(1000, 11)]
}

test "a cut gets deeper than the default if the crew allows" {
  var bank = Bank.new(Settings { ..usual, max_depth_db: 40 }, [])
  bank.run(3000, [1000])
  expect bank.summary() == [(1000, 40)]
}

test "even a first cut keeps to the limits" {
  var bank = Bank.new(Settings { ..usual, max_cuts: 2, max_depth_db: 4 }, [])
  bank.run(10, [500, 1000, 2000])
  expect bank.summary() == [(500, 4), (1000, 4)]

  bank = Bank.new(Settings { ..usual, max_cuts: 0 }, [])
  bank.run(10, [500])
  expect bank.summary() == []
}

test "a cut follows a howl that shifts, but not onto another cut" {
  var bank = Bank.new(usual, [])
  bank.run(200, [1000, 1025])
  bank.run(200, [1008])
  expect bank.summary() == [(1008, 9), (1025, 6)]
  bank.run(200, [1016])
  expect bank.summary() == [(1008, 12), (1025, 6)]
}

test "no part of a cut's width is in a protected band" {
  var bank =
    Bank.new(usual, [Band { low_hz: 2000, high_hz: 3000 }, Band { low_hz: 440, high_hz: 440 }])
  bank.run(10, [429, 430, 440, 450, 451, 2000, 2500, 3000])
  expect bank.summary() == [(429, 6), (451, 6)]

  bank.run(1000, [433, 447])
  expect bank.summary() == [(429, 6), (451, 6)]
}

test "an idle cut isn't given up in the hop that its howl comes back, even to a lower howl" {
  var bank = Bank.new(Settings { ..usual, max_cuts: 1 }, [])
  bank.run(10, [1000])
  bank.run(2000)
  bank.run(10, [500, 1000])
  bank.run(10)
  expect bank.summary() == [(1000, 9)] and bank.waiting_howl() == 500
}

test "a cut that's been given up is gone a hop later, even if its howl comes back then" {
  var bank = Bank.new(Settings { ..usual, max_cuts: 1 }, [])
  bank.run(10, [1000])
  bank.run(2000)
  bank.run(10, [500])
  expect bank.summary() == [(1000, 0)]
  bank.run(10, [500, 1000])
  expect bank.summary() == [(500, 6)] and bank.waiting_howl() == 1000
}

test "when all cuts are in use, a howl gets the one that has long been idle" {
  var bank = Bank.new(Settings { ..usual, max_cuts: 2 }, [])
  bank.run(10, [500])
  bank.run(10, [1000])
  bank.run(1900, [3000])
  expect bank.summary() == [(500, 6), (1000, 6)]
  bank.run(200, [3000])
  expect bank.summary() == [(1000, 6), (3000, 6)]
}

test "a protected howl costs no other cut its place" {
  var bank = Bank.new(Settings { ..usual, max_cuts: 1 }, [Band { low_hz: 440, high_hz: 440 }])
  bank.run(10, [1000])
  bank.run(5000, [440])
  expect bank.summary() == [(1000, 6)]
}

test "the cut that's given up is the longest idle, and not the longest unchanged" {
  var bank = Bank.new(Settings { ..usual, max_cuts: 2, hold_ms: 2500 }, [])
  bank.run(10, [500])
  bank.run(100)
  bank.run(10, [1000])
  bank.run(2420)
  expect bank.summary() == [(500, 5), (1000, 6)]
  bank.run(20, [3000])
  expect bank.summary() == [(1000, 6), (3000, 6)]
}

// Returns each fixed cut's pitch and floor.
fn Bank.floors(self) -> List<(Int, Int)> {
  @cuts().filter(cut => cut.is_fixed()).map(cut => (Int(cut.hz), cut.floor_db)).sorted()
}

fn Bank.run_sound_check(edit self, ms: Int, howls: [Hertz] = []) {
  @start_sound_check()
  @run(ms, howls)
  @end_sound_check()
}

test "in a sound check, a cut is moved and deepened, but not released or given up" {
  var bank = Bank.new(Settings { ..usual, max_cuts: 1 }, [])
  bank.start_sound_check()
  bank.run(200, [1000])
  bank.run(200, [1008])
  bank.run(40_000, [3000])
  expect bank.summary() == [(1008, 9)] and bank.floors() == []
  bank.end_sound_check()
  expect bank.floors() == [(1008, 9)]
}

test "starting a sound check that's on, or ending one that's off, does nothing" {
  var bank = Bank.new(usual, [])
  bank.run(10, [1000])
  bank.end_sound_check()
  expect bank.floors() == []

  bank.start_sound_check()
  bank.run_sound_check(0)
  expect bank.floors() == [(1000, 6)]

  bank.run(1000, [1000, 2000])
  bank.end_sound_check()
  expect bank.floors() == [(1000, 6)]
}

test "a cut that's already at 0 dB goes, however short the sound check" {
  var bank = Bank.new(Settings { ..usual, hold_ms: 0, release_ms_per_db: 100 }, [])
  bank.run(10, [1000])
  bank.run(600)
  expect bank.summary() == [(1000, 0)]
  bank.run_sound_check(each(0, 10))
  expect bank.floors() == []
  bank.run(10)
  expect bank.summary() == []
}

test "a fixed cut is deepened where it is, and released down to its floor" {
  var bank = Bank.new(usual, [])
  bank.run_sound_check(10, [1000])
  bank.run(1000, [1008])
  expect bank.summary() == [(1000, 18)] and bank.floors() == [(1000, 6)]
  bank.run(60_000)
  expect bank.summary() == [(1000, 6)]
}

test "a second sound check holds a fixed cut's extra depth, and makes it the floor" {
  var bank = Bank.new(usual, [])
  bank.run_sound_check(200, [1000])
  bank.run(10, [1000])
  bank.run_sound_check(40_000)
  expect bank.floors() == [(1000, 9)]
}

test "a howl takes a live cut, though a fixed one has been idle longer" {
  var bank = Bank.new(Settings { ..usual, max_cuts: 2 }, [])
  bank.run_sound_check(10, [500])
  bank.run(10, [1000])
  bank.run(2100, [3000])
  expect bank.summary() == [(500, 6), (3000, 6)]
}

test "a freed cut keeps its extra depth, and a howl can take it 2 s later" {
  var bank = Bank.new(Settings { ..usual, max_cuts: 1 }, [])
  bank.run_sound_check(200, [1000])
  bank.run(10, [1000])
  bank.run(5000, [3000])
  expect bank.free_cut(1000)
  bank.run(1990, [3000])
  expect bank.summary() == [(1000, 9)] and bank.floors() == []
  bank.run(20, [3000])
  expect bank.summary() == [(3000, 6)]
}

test "a cut that's freed during a sound check is fixed again at its end" {
  var bank = Bank.new(usual, [])
  bank.run_sound_check(10, [1000])
  bank.start_sound_check()
  expect bank.free_cut(1000)
  bank.run(40_000)
  bank.end_sound_check()
  expect bank.floors() == [(1000, 6)]
}

test "the waiting howl is the latest, and of several at once, the loudest that isn't protected" {
  var bank = Bank.new(Settings { ..usual, max_cuts: 0 }, [Band { low_hz: 440, high_hz: 440 }])
  bank.hear([(500, -20.0), (1000, -3.0), (2000, -10.0), (440, 0.0)])
  expect bank.waiting_howl() == 1000

  bank.run(10, [3000])
  bank.run(990)
  expect bank.waiting_howl() == 3000
  bank.run(10)
  expect bank.waiting_howl() is none
}

test "the last cuts go to the loudest howls that need one" {
  var bank = Bank.new(Settings { ..usual, max_cuts: 3 }, [Band { low_hz: 440, high_hz: 440 }])
  bank.run(10, [4000])
  bank.hear([(440, 0.0), (500, -30.0), (1000, -9.0), (2000, -20.0), (3000, -6.0), (4000, -3.0)])
  expect bank.summary() == [(1000, 6), (3000, 6), (4000, 6)] and bank.waiting_howl() == 2000
}

test "howls are equally loud if they're within 0.4 dB, and then the lowest goes first" {
  (low_db, first_hz) = each((-6.0, 500), (-6.39, 500), (-6.41, 1000))
  var bank = Bank.new(Settings { ..usual, max_cuts: 1 }, [])
  bank.hear([(2000, -6.0), (1000, -6.0), (500, low_db)])
  expect bank.summary() == [(first_hz, 6)]
}

test "a howl that's back keeps its idle cut, even from a louder one in the same hop" {
  var bank = Bank.new(Settings { ..usual, max_cuts: 1 }, [])
  bank.run(10, [1000])
  bank.run(2000)
  bank.hear([(500, -6.0), (1000, -30.0)])
  expect bank.summary() == [(1000, 9)] and bank.waiting_howl() == 500
}

type Thousandths = Int where -52 <= it <= 52

// Each of these pitches is close enough to the next to share its cut.
type Place = Int where 0 <= it <= 7
type Step = howl(Place, u8) | rest(u8) | start | end | free(Place) | shift(Thousandths)

fn pitch_at(place: Place) -> Hertz { 1000 + 8 * place }

test "whatever the mixer does, only the end of a sound check or freeing changes a floor" (
  steps: List<Step>,
) {
  var bank = Bank.new(Settings { ..usual, max_cuts: 2, hold_ms: 2100, release_ms_per_db: 20 }, [])
  var floors = List<(Int, Int)>(), is_on = false
  for step in steps + steps {
    before = copy bank.cuts()
    match step {
      :howl(place, hops) => bank.run(10 * Int(hops), [pitch_at(place)])
      :rest(hops) => bank.run(100 * Int(hops))
      :start => {
        bank.start_sound_check()
        is_on = true
      }
      :end => {
        if is_on {
          floors = bank.summary().filter(((_, depth_db)) => depth_db > 0)
        }

        bank.end_sound_check()
        is_on = false
      }
      :free(place) => {
        expect bank.free_cut(pitch_at(place)) == floors.any(((hz, _)) => hz == pitch_at(place))
        floors.retain(((hz, _)) => hz != pitch_at(place))
      }
      :shift(thousandths) => {
        _ = bank.shift(thousandths)
        expect bank.cuts().size == before.size
        floors = []
        for index, was in before {
          hz = if was.is_fixed() { bank.cuts()[index].hz } else { was.hz }
          expect bank.cuts()[index] == Cut { ..was, hz }
          if was.is_fixed() { floors.push((hz, was.floor_db)) }
        }

        floors.sort()
      }
    }

    expect bank.floors() == floors
    if is_on and before.all(was => was.depth_db > 0) {
      for index, was in before { expect bank.cuts()[index].depth_db >= was.depth_db }
    }
  }

  bank.end_sound_check()
  bank.run(3000)
  expect bank.summary() == bank.floors()
}
