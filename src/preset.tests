// Returns each cut's line number, pitch and floor.
fn rows(preset: [u8]) -> List<(Int, Int, Int)> {
  parse(preset).map(entry => (entry.line_number, Int(entry.hz), Int(entry.floor_db)))
}

test "a preset has the floor of each fixed cut, lowest pitch first" {
  live = Cut { hz: 1500, depth_db: 18, idle_ms: 0, unchanged_ms: 0 }
  cuts = [Cut { ..live, hz: 2500, floor_db: 18 }, live, Cut { ..live, hz: 300, floor_db: 6 }]
  expect preset_of(cuts) == "300 6\n2500 18\n"
  expect preset_of([live]) == ""
}

test "a preset that was edited by hand is read" {
  expect rows("# main hall\r\n\r\n 2500\t9 \r\n1000 18") == [(3, 2500, 9), (4, 1000, 18)]
  expect rows(" \t\n\t # 500 6\n1 \t 1\r") == [(3, 1, 1)]
  expect rows("") == []
}

test "a preset is read whatever its comments' encoding, and with a byte order mark" {
  expect rows(concat(["# sal", [0xe3], "o\n1000 6"])) == [(2, 1000, 6)]
  expect rows("\u{feff}# salão\n1000 6") == [(2, 1000, 6)]
  expect rows("\u{feff}1000 6") == [(1, 1000, 6)]
}

test "a number may have leading zeros, and be as large as an Int" {
  expect rows("0".repeat(30) + "1000 9223372036854775807") == [(1, 1000, Int.max_value())]
}

test "the first bad line is reported, counting all lines" {
  expect parse("1000 18\n\n2500 0\n") fails BadPreset { line_number: 3 }
  expect parse("# hall\r\nbad\r\nworse") fails BadPreset { line_number: 2 }
}

test "a line has to be two whole numbers from 1 up, in digits alone" {
  line: Text = each(
    "1000",
    "1000 18 3",
    "1000 -6",
    "1000.5 6",
    "9".repeat(30) + " 6",
    "1000 9223372036854775808",
    "0 6",
    "+1000 6",
    "1_000 6",
    "1e3 6",
    "1000,6",
    "1000 6 # stage",
    "1000\r6",
    "1000\u{c}6",
    "1000 6\u{0}",
    "1000 6\r2500 9",
  )
  expect parse(line) fails BadPreset { line_number: 1 }
}
