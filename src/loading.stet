// Fits a preset's cuts to the crew's settings, which may have changed since it was saved.

import ./cuts { Bank, Cut, Outcome, are_close }
import ./preset { Entry }
import ./settings { Settings }

// What became of one of a preset's cuts.
pub data PresetLine { line_number: Int, hz: Int, outcome: Outcome }

// Loads the cuts that fit, and returns what became of each, in the order given.
pub fn load_entries(edit bank: Bank, entries: [Entry]) -> List<PresetLine> {
  proved require bank.cuts().is_empty()

  claim bank.settings == old bank.settings and bank.protected_bands == old bank.protected_bands
  claim result.size == entries.size and every i, entry in entries {
    result[i].line_number == entry.line_number and result[i].hz == entry.hz
  }

  // The cuts are just those that are reported as loaded.
  claim every cut in bank.cuts() {
    any i, entry in entries {
      result[i].outcome.is_loaded and is_cut_for(cut, entry, bank.settings)
    }
  }

  claim every i, entry in entries {
    if result[i].outcome.is_loaded {
      any cut in bank.cuts() { is_cut_for(cut, entry, bank.settings) }
    }
  }

  // If they all fit, none is left out.
  claim if all_fit(entries, old bank) {
    every line in result { line.outcome.is_loaded }
  }

  var lines = entries.map(entry => PresetLine {
    line_number: entry.line_number,
    hz: entry.hz,
    outcome: :no_room,
  })

  order = entries.sorted_indexes(goes_before)
  for done, index in order {
    invariant every cut in bank.cuts() {
      any k in 0..done {
        lines[order[k]].outcome.is_loaded and is_cut_for(cut, entries[order[k]], bank.settings)
      }
    }

    invariant every i, entry in entries {
      if lines[i].outcome.is_loaded {
        any cut in bank.cuts() { is_cut_for(cut, entry, bank.settings) }
      }
    }

    invariant if all_fit(entries, old bank) {
      every k in 0..done { lines[order[k]].outcome.is_loaded }
    }

    lines[index].outcome = bank.load(entries[index].hz, entries[index].floor_db)
  }

  lines
}

pub spec fn all_fit(entries: [Entry], bank: Bank) -> Bool {
  entries.size <= bank.settings.max_cuts
    and every entry in entries { bank.allows(entry.hz) }
    and every i, entry in entries {
      every j, other in entries { i == j or not are_close(entry.hz, other.hz) }
    }
}

pub spec fn is_cut_for(cut: Cut, entry: Entry, settings: Settings) -> Bool {
  cut.hz == entry.hz
    and cut.floor_db == min(entry.floor_db, settings.max_depth_db)
    and cut.depth_db == cut.floor_db
}

// The deepest cuts go first, then the lowest, and then the earliest.
fn goes_before(a: Entry, b: Entry) -> Bool {
  (-a.floor_db, a.hz, a.line_number) < (-b.floor_db, b.hz, b.line_number)
}
