// What the tests of a whole catcher share. The sounds that they play are in src/sounds.tests.

import ../howl { Catcher }
import ../src/cuts { Cut }
import ../src/loading { Outcome }
import ../src/settings { Band, Settings }
import ../src/sounds { howling, level_of, silence }

// The lowest sample rate makes the quickest tests.
pub const rate = 8000
pub const usual = Settings { sample_rate: rate }
pub const at_48k = Settings { sample_rate: 48_000 }

pub fn play(edit catcher: Catcher, take samples: List<F32>) -> List<F32> {
  catcher.process(edit samples)
  samples
}

pub fn play_howl_at_48k(edit catcher: Catcher, hz: Int) {
  _ = play(edit catcher, howling(48_000, 1500, hz))
}

pub fn rest_at_48k(edit catcher: Catcher, ms: Int) { _ = play(edit catcher, silence(48_000, ms)) }

pub fn cuts_after(samples: [F32], settings: Settings = usual, bands: [Band] = []) -> List<Int> {
  var catcher = Catcher.new(settings, bands)
  _ = play(edit catcher, samples)
  catcher.cuts().map(cut => Int(cut.hz)).sorted()
}

// Returns each cut's pitch, depth and floor, from low to high.
pub fn summary(catcher: Catcher) -> List<(Int, Int, Int)> {
  catcher.cuts().map(cut => (Int(cut.hz), cut.depth_db, cut.floor_db)).sorted()
}

// Returns each line's number, pitch and outcome.
pub fn outcomes(catcher: Catcher) -> List<(Int, Int, Outcome)> {
  catcher.preset_report().map(line => (line.line_number, line.hz, line.outcome))
}

pub fn is_on(cut: Cut, hz: Int) -> Bool { (cut.hz - hz).abs() <= 6 }

pub fn bits(samples: [F32]) -> List<u32> { samples.map(sample => sample.bits()) }

// Returns how much quieter a stretch of the output is than the same stretch of the input.
pub fn loss_db(input: [F32], output: [F32], start: Int, size: Int) -> F64 {
  level_of(input[start..start + size]) - level_of(output[start..start + size])
}
