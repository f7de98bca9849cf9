import ./preset { parse, preset_of }
import ./settings { Band }

const usual = Settings { sample_rate: 48_000 }

fn outcomes(preset: Str, settings: Settings = usual, bands: [Band] = []) -> List<Outcome> {
  var bank = Bank.new(settings, bands)
  load_entries(edit bank, parse(preset)).map(line => line.outcome)
}

test "cuts are taken deepest first, as written, then by lower pitch, then by earlier line" {
  settings = Settings { ..usual, max_cuts: 1, max_depth_db: 6 }
  expect outcomes("500 9\n1000 12", settings) == [:no_room, :loaded_at_limit]
  expect outcomes("1000 6\n500 6", settings) == [:no_room, :loaded]
  expect outcomes("500 6\n500 6", settings) == [:loaded, :too_close]
}

test "a pitch has to be below half the sample rate, even an odd one" {
  expect outcomes("23999 6\n24000 9\n9223372036854775807 9") == [:loaded, :too_high, :too_high]
  expect outcomes("5512 6\n5513 9", Settings { sample_rate: 11_025 }) == [:loaded, :too_high]
}

test "a cut gets the first outcome that applies" {
  bands = [Band { low_hz: 440, high_hz: 30_000 }]
  expect outcomes(
    "429 30\n24000 20\n430 20\n423 20\n422 20",
    Settings { ..usual, max_cuts: 1 },
    bands,
  ) == [:loaded_at_limit, :too_high, :protected, :too_close, :no_room]
}

// These pitches are near each other, a protected band and half the sample rate.
type Pitch = Int where 3700 <= it <= 4020
type Depth = Int where 1 <= it <= 5
type Room = Int where 0 <= it <= 5

test "loading agrees with a plain model, and what it loads survives a save" (
  written: List<(Pitch, Depth)>,
  max_cuts: Room,
  max_depth_db: Depth,
  protected_hz: Pitch,
) {
  var expected = List<PresetLine>(), floors = List<(Pitch, Depth)>()
  for depth in reverse 1..=5 {
    for hz in 3700..=4020 {
      for index, line in written {
        if line.0 != hz or line.1 != depth { continue }

        outcome: Outcome = if hz >= 4000 {
          :too_high
        } else if (hz - protected_hz).abs() <= hz / 60 {
          :protected
        } else if floors.any(((other, _)) => (hz - other).abs() <= max(hz, other) / 90) {
          :too_close
        } else if floors.size == max_cuts {
          :no_room
        } else {
          floors.push((hz, min(depth, max_depth_db)))
          if depth > max_depth_db { :loaded_at_limit } else { :loaded }
        }

        expected.push(PresetLine { line_number: index + 1, hz, outcome })
      }
    }
  }

  settings = Settings { sample_rate: 8000, max_cuts, max_depth_db }
  var bank = Bank.new(settings, [Band { low_hz: protected_hz, high_hz: protected_hz }])
  var next_week = copy bank
  expect load_entries(edit bank, parse(text_of(written)))
    == expected.sorted_by(line => line.line_number)

  saved = preset_of(bank.cuts())
  expect saved == text_of(floors.sorted())
  expect load_entries(edit next_week, parse(saved)).all(line => line.outcome == :loaded)
  expect preset_of(next_week.cuts()) == saved
}

fn text_of(cuts: [(Pitch, Depth)]) -> Text { cuts.map(((hz, depth)) => "{hz} {depth}\n").join("") }
