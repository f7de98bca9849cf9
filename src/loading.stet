// Fits a preset's cuts to the crew's settings, which may have changed since it was saved.

import ./cuts { Bank, Outcome }
import ./preset { Entry }

// What became of one of a preset's cuts.
pub data PresetLine { line_number: Int, hz: Int, outcome: Outcome }

// Loads the cuts that fit, and returns what became of each, in the order given.
pub fn load_entries(edit bank: Bank, entries: [Entry]) -> List<PresetLine> {
  var lines = entries.map(entry => PresetLine {
    line_number: entry.line_number,
    hz: entry.hz,
    outcome: :no_room,
  })

  for index in entries.sorted_indexes(goes_before) {
    lines[index].outcome = bank.load(entries[index].hz, entries[index].floor_db)
  }

  lines
}

// The deepest cuts go first, then the lowest, and then the earliest.
fn goes_before(a: Entry, b: Entry) -> Bool {
  (-a.floor_db, a.hz, a.line_number) < (-b.floor_db, b.hz, b.line_number)
}
