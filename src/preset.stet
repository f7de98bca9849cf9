// Writes and reads presets, which are text with a line for each fixed cut.

part proofs/preset

import ./cuts { Cut }

const blanks = ascii_set(" \t")

// Some Windows editors begin a file with this, and don't show it.
const byte_order_mark = "\u{feff}"

pub type Positive = Int where it >= 1

// A cut as a preset gives it, which the settings may not allow.
pub data Entry { line_number: Int, hz: Positive, floor_db: Positive }

pub data BadPreset {
  // The first bad line, counting all lines from 1.
  line_number: Int,
}

// Returns the preset for a list of cuts. It needs no catcher, so any thread can save a copy of the
// list. It does allocate.
export fn preset_of(cuts: [Cut]) -> Text {
  claim is_written_as(fixed_by_pitch(cuts), result)

  fixed = fixed_by_pitch(cuts)
  var text = ""
  for cut in fixed {
    proof one_more_line(text, line_for(cut))
    text.add("{cut.hz} {cut.floor_db}\n")
  }

  text
}

pub fn fixed_by_pitch(cuts: [Cut]) -> List<Cut> {
  claim every cut in cuts { cut.floor_db <= 0 or result.has(cut) }
  claim result.size <= cuts.size and every cut in result { cut.floor_db > 0 and cuts.has(cut) }
  claim every i in 1..result.size { result[i - 1].hz <= result[i].hz }
  claim if cuts.all_distinct(cut => cut.hz) { result.all_distinct(cut => cut.hz) }

  cuts.filter(cut => cut.is_fixed()).sorted_by(cut => cut.hz)
}

// Says that the text has a line for each of the cuts, in order, and nothing else.
pub spec fn is_written_as(cuts: [Cut], text: [u8]) -> Bool {
  lines = text.parts('\n')
  lines.size == cuts.size + 1
    and lines[cuts.size].is_empty()
    and every i, cut in cuts { lines[i] == line_for(cut) }
}

spec fn line_for(cut: Cut) -> [u8] {
  signed_decimal(cut.hz) + [' '] + signed_decimal(cut.floor_db)
}

// Returns a preset's cuts in the text's order. It takes bytes, since a crew's comments may not be
// UTF-8, and a Str that isn't would stop the mixer.
pub fn parse(preset: [u8]) -> List<Entry> fails BadPreset {
  // What was written is read back.
  claim every cuts: List<Cut> {
    if is_written_as(cuts, preset) and every cut in cuts { can_be_saved(cut) } {
      succeeds and are_entries_for(result, cuts)
    }
  }

  prove every cuts: List<Cut> {
    if is_written_as(cuts, preset) { not preset.starts_with(byte_order_mark) }
  }

  text = preset.strip_prefix(byte_order_mark) else preset
  var entries = List<Entry>()
  for index, line in text.split('\n').list() {
    invariant every cuts: List<Cut> {
      if is_written_as(cuts, preset) and every cut in cuts { can_be_saved(cut) } {
        are_entries_for(entries, cuts[..min(index, cuts.size)])
      }
    }

    if parse_line(line, index + 1) is some(entry) { entries.push(entry) }
  }

  entries
}

pub spec fn can_be_saved(cut: Cut) -> Bool { cut.hz >= 1 and cut.floor_db >= 1 }

pub spec fn are_entries_for(entries: [Entry], cuts: [Cut]) -> Bool {
  entries.size == cuts.size and every i, cut in cuts {
    entries[i].hz == cut.hz and entries[i].floor_db == cut.floor_db
  }
}

// Returns none for a blank line or a comment.
fn parse_line(line: [u8], line_number: Int) -> Entry? fails BadPreset {
  claim if line.is_empty() { succeeds and result is none }
  claim every cut: Cut {
    if can_be_saved(cut) and line == line_for(cut) {
      succeeds and result is some(entry) and entry.hz == cut.hz and entry.floor_db == cut.floor_db
    }
  } by {
    line_reads_back(line, cut)
  }

  visible = (line.strip_suffix("\r") else line).trim_chars(blanks)
  if visible.is_empty() or visible[0] == '#' { return none }
  parse_entry(visible, line_number) else fail BadPreset { line_number }
}

fn parse_entry(line: [u8], line_number: Int) -> Entry? {
  gap = try line.find_in(blanks)
  hz = try parse_number(line[..gap])
  floor_db = try parse_number(line[gap + 1..].trim_start_chars(blanks))
  Entry { line_number, hz, floor_db }
}

fn parse_number(digits: [u8]) -> Positive? { Positive.of(try digits.parse_digits(10)) }
