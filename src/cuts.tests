// The tests of sound checks and fixed cuts, after the helpers that the parts' tests share.

const usual = Settings { sample_rate: 48_000 }

// Lets a hop pass, with a howl at each of these pitches and levels.
fn Bank.hear(edit self, heard: [(Hertz, F64)]) {
  var howls = heard.map(((hz, level_db)) => Peak { hz, level_db })
  @age()
  @answer_all(edit howls)
}

// Lets some time pass, with the same, equally loud howls in every hop.
fn Bank.run(edit self, ms: Int, howls: [Hertz] = []) {
  heard = howls.map(hz => (hz, -6.0))
  for _ in 0..ms / 10 { @hear(heard) }
}

// Returns each cut's pitch and depth.
fn Bank.summary(self) -> List<(Int, Int)> {
  @cuts().map(cut => (Int(cut.hz), cut.depth_db)).sorted()
}

// Returns each fixed cut's pitch and floor.
fn Bank.floors(self) -> List<(Int, Int)> {
  @cuts().filter(cut => cut.is_fixed()).map(cut => (Int(cut.hz), cut.floor_db)).sorted()
}

fn Bank.run_sound_check(edit self, ms: Int, howls: [Hertz] = []) {
  @start_sound_check()
  @run(ms, howls)
  @end_sound_check()
}

type Thousandths = Int where -52 <= it <= 52

// Each of these pitches is close enough to the next to share its cut.
type Place = Int where 0 <= it <= 7
type Step = howl(Place, u8) | rest(u8) | start | end | free(Place) | shift(Thousandths)

fn pitch_at(place: Place) -> Hertz { 1000 + 8 * place }

test "in a sound check, a cut is moved and deepened, but not released or given up" {
  var bank = Bank.new(Settings { ..usual, max_cuts: 1 }, [])
  bank.start_sound_check()
  bank.run(200, [1000])
  bank.run(200, [1008])
  bank.run(40_000, [3000])
  expect bank.summary() == [(1008, 9)] and bank.floors() == []
  bank.end_sound_check()
  expect bank.floors() == [(1008, 9)]
}

test "starting a sound check that's on, or ending one that's off, does nothing" {
  var bank = Bank.new(usual, [])
  bank.run(10, [1000])
  bank.end_sound_check()
  expect bank.floors() == []

  bank.start_sound_check()
  bank.run_sound_check(0)
  expect bank.floors() == [(1000, 6)]

  bank.run(1000, [1000, 2000])
  bank.end_sound_check()
  expect bank.floors() == [(1000, 6)]
}

test "a cut that's already at 0 dB goes, however short the sound check" {
  var bank = Bank.new(Settings { ..usual, hold_ms: 0, release_ms_per_db: 100 }, [])
  bank.run(10, [1000])
  bank.run(600)
  expect bank.summary() == [(1000, 0)]
  bank.run_sound_check(each(0, 10))
  expect bank.floors() == []
  bank.run(10)
  expect bank.summary() == []
}

test "a fixed cut is deepened where it is, and released down to its floor" {
  var bank = Bank.new(usual, [])
  bank.run_sound_check(10, [1000])
  bank.run(1000, [1008])
  expect bank.summary() == [(1000, 18)] and bank.floors() == [(1000, 6)]
  bank.run(60_000)
  expect bank.summary() == [(1000, 6)]
}

test "a second sound check holds a fixed cut's extra depth, and makes it the floor" {
  var bank = Bank.new(usual, [])
  bank.run_sound_check(200, [1000])
  bank.run(10, [1000])
  bank.run_sound_check(40_000)
  expect bank.floors() == [(1000, 9)]
}

test "a howl takes a live cut, though a fixed one has been idle longer" {
  var bank = Bank.new(Settings { ..usual, max_cuts: 2 }, [])
  bank.run_sound_check(10, [500])
  bank.run(10, [1000])
  bank.run(2100, [3000])
  expect bank.summary() == [(500, 6), (3000, 6)]
}

test "a freed cut keeps its extra depth, and a howl can take it 2 s later" {
  var bank = Bank.new(Settings { ..usual, max_cuts: 1 }, [])
  bank.run_sound_check(200, [1000])
  bank.run(10, [1000])
  bank.run(5000, [3000])
  expect bank.free_cut(1000)
  bank.run(1990, [3000])
  expect bank.summary() == [(1000, 9)] and bank.floors() == []
  bank.run(20, [3000])
  expect bank.summary() == [(3000, 6)]
}

test "a cut that's freed during a sound check is fixed again at its end" {
  var bank = Bank.new(usual, [])
  bank.run_sound_check(10, [1000])
  bank.start_sound_check()
  expect bank.free_cut(1000)
  bank.run(40_000)
  bank.end_sound_check()
  expect bank.floors() == [(1000, 6)]
}

test "whatever the mixer does, only the end of a sound check or freeing changes a floor" (
  steps: List<Step>,
) {
  var bank = Bank.new(Settings { ..usual, max_cuts: 2, hold_ms: 2100, release_ms_per_db: 20 }, [])
  var floors = List<(Int, Int)>(), is_on = false
  for step in steps + steps {
    before = copy bank.cuts()
    match step {
      :howl(place, hops) => bank.run(10 * Int(hops), [pitch_at(place)])
      :rest(hops) => bank.run(100 * Int(hops))
      :start => {
        bank.start_sound_check()
        is_on = true
      }
      :end => {
        if is_on {
          floors = bank.summary().filter(((_, depth_db)) => depth_db > 0)
        }

        bank.end_sound_check()
        is_on = false
      }
      :free(place) => {
        expect bank.free_cut(pitch_at(place)) == floors.any(((hz, _)) => hz == pitch_at(place))
        floors.retain(((hz, _)) => hz != pitch_at(place))
      }
      :shift(thousandths) => {
        _ = bank.shift(thousandths)
        expect bank.cuts().size == before.size
        floors = []
        for index, was in before {
          hz = if was.is_fixed() { bank.cuts()[index].hz } else { was.hz }
          expect bank.cuts()[index] == Cut { ..was, hz }
          if was.is_fixed() { floors.push((hz, was.floor_db)) }
        }

        floors.sort()
      }
    }

    expect bank.floors() == floors
    if is_on and before.all(was => was.depth_db > 0) {
      for index, was in before { expect bank.cuts()[index].depth_db >= was.depth_db }
    }
  }

  bank.end_sound_check()
  bank.run(3000)
  expect bank.summary() == bank.floors()
}
