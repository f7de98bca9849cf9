import ./preset { parse, preset_of }
import ./settings { Band, Settings }

const usual = Settings { sample_rate: 48_000 }

fn outcomes(preset: Str, settings: Settings = usual, bands: [Band] = []) -> List<Outcome> {
  var bank = Bank.new(settings, bands)
  load_entries(edit bank, parse(preset)).map(line => line.outcome)
}

test "cuts are taken deepest first, as written, then by lower pitch, then by earlier line" {
  settings = Settings { ..usual, max_cuts: 1, max_depth_db: 6 }
  expect outcomes("500 9\n1000 12", settings) == [:no_room, :loaded_at_limit]
  expect outcomes("1000 6\n500 6", settings) == [:no_room, :loaded]
  expect outcomes("500 6\n500 6", settings) == [:loaded, :too_close]
}

test "a pitch has to be below half the sample rate, even an odd one" {
  expect outcomes("23999 6\n24000 9\n9223372036854775807 9") == [:loaded, :too_high, :too_high]
  expect outcomes("5512 6\n5513 9", Settings { sample_rate: 11_025 }) == [:loaded, :too_high]
}

test "a cut gets the first outcome that applies" {
  bands = [Band { low_hz: 440, high_hz: 30_000 }]
  expect outcomes(
    "429 30\n24000 20\n430 20\n423 20\n422 20",
    Settings { ..usual, max_cuts: 1 },
    bands,
  ) == [:loaded_at_limit, :too_high, :protected, :too_close, :no_room]
}
