// Writes and reads presets, which are text with a line for each fixed cut.

import ./cuts { Cut }

const blanks = ascii_set(" \t")

// Some Windows editors begin a file with this, and don't show it.
const byte_order_mark = "\u{feff}"

pub type Positive = Int where it >= 1

// A cut as a preset gives it, which the settings may not allow.
pub data Entry { line_number: Int, hz: Positive, floor_db: Positive }

pub data BadPreset {
  // The first bad line, counting all lines from 1.
  line_number: Int,
}

// Returns the preset for a list of cuts. It needs no catcher, so any thread can save a copy of the
// list. It does allocate.
export fn preset_of(cuts: [Cut]) -> Text {
  var text = ""
  for cut in cuts.filter(cut => cut.is_fixed()).sorted_by(cut => cut.hz) {
    text.add("{cut.hz} {cut.floor_db}\n")
  }

  text
}

// Returns a preset's cuts in the text's order. It takes bytes, since a crew's comments may not be
// UTF-8, and a Str that isn't would stop the mixer.
pub fn parse(preset: [u8]) -> List<Entry> fails BadPreset {
  text = preset.strip_prefix(byte_order_mark) else preset
  var entries = List<Entry>()
  for index, line in text.split('\n').list() {
    visible = (line.strip_suffix("\r") else line).trim_chars(blanks)
    if visible.is_empty() or visible[0] == '#' { continue }

    line_number = index + 1
    entries.push(parse_entry(visible, line_number) else fail BadPreset { line_number })
  }

  entries
}

fn parse_entry(line: [u8], line_number: Int) -> Entry? {
  gap = try line.find_in(blanks)
  hz = try parse_number(line[..gap])
  floor_db = try parse_number(line[gap + 1..].trim_start_chars(blanks))
  Entry { line_number, hz, floor_db }
}

fn parse_number(digits: [u8]) -> Positive? { Positive.of(try digits.parse_digits(10)) }
