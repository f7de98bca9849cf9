import ../loading { load_cut }

// Fixes a cut at each pitch, and returns where each is after a shift.
fn after_shift(pitches: [Int], thousandths: Int, bands: [Band] = []) -> List<Int> {
  var bank = Bank.new(usual, bands)
  for hz in pitches { expect load_cut(edit bank, hz, 6) == :loaded }
  _ = bank.shift(thousandths)
  bank.cuts().map(cut => Int(cut.hz))
}

// These pitches are near each other, a protected band and half the sample rate.
type Pitch = Int where 3500 <= it < 4000

test "a cut may be shifted to where another has just been, whatever their order" {
  expect after_shift([1000, 1020, 1040], 20) == [1020, 1040, 1061]
  expect after_shift([1040, 1000, 1020], 20) == [1061, 1020, 1040]
  expect after_shift([1000, 1040, 1020], -20) == [980, 1019, 1000]
}

test "a cut that's held back holds back those that would land on it, but not one that passes it" {
  expect after_shift([980, 1000, 1020], 20, [Band { low_hz: 1050, high_hz: 1050 }])
    == [980, 1000, 1020]
  expect after_shift([1000, 1020], 50, [Band { low_hz: 1080, high_hz: 1080 }]) == [1050, 1020]
  expect after_shift([23_500, 23_990], 20) == [23_500, 23_990]
}

test "of two cuts that a shift would bring too close, only the one in front moves" {
  expect after_shift([105, 112], -50) == [100, 112]
  expect after_shift([1058, 1070], 10) == [1058, 1081]
}

test "a cut is shifted right up to half the sample rate, even an odd one" {
  (sample_rate, hz) = each((48_000, 23_976), (48_001, 24_000))
  var bank = Bank.new(Settings { sample_rate }, [])
  _ = load_cut(edit bank, 23_976, 6)
  _ = bank.shift(1)
  expect bank.floors() == [(hz, 6)]
}

test "shifting agrees with a plain model" (
  written: List<(Pitch, Bool)>,
  is_low: Bool,
  protected_hz: Pitch,
  shifts: List<Thousandths>,
) {
  // Low cuts all have one width, and rounding matters more to them.
  drop = if is_low { 3499 } else { 0 }
  band = Band { low_hz: protected_hz - drop, high_hz: protected_hz - drop }
  var bank = Bank.new(Settings { sample_rate: 8000, max_cuts: 100 }, [band])
  for (hz, is_fixed) in written {
    if is_fixed {
      _ = load_cut(edit bank, hz - drop, 1 + hz % 18)
    } else {
      bank.run(10, [hz - drop])
    }
  }

  for thousandths in shifts {
    var expected = copy bank.cuts(), moved = 0
    for was in bank.cuts().sorted_by(cut => -thousandths * cut.hz) {
      exact = was.hz * (1000 + thousandths)
      hz = exact / 1000 + Int(exact % 1000 >= 500)
      if was.floor_db == 0 or thousandths.abs() > 50 or hz == was.hz or hz >= 4000 { continue }
      if (hz - band.low_hz).abs() <= max(hz / 60, 10) { continue }

      index = expected.find(was) else panic("each cut moves once")
      others = expected[..index] + expected[index + 1..]
      if others.any(other => (hz - other.hz).abs() <= max(max(hz, other.hz) / 90, 6)) { continue }
      expected[index].hz = hz
      moved += 1
    }

    expect bank.shift(thousandths) == moved
    expect bank.cuts() == expected
  }
}
