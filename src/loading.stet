// Fits a preset's cuts to the crew's settings, which may have changed since it was saved.

import ./cuts { Bank, Cut, are_close }
import ./preset { Entry }
import ./settings { Settings }

// What can become of a preset's cut. It gets the first of these that applies.
pub table Outcome | is_loaded: Bool | message: Str {
  too_high        | false           | "left out, since its pitch isn't below half the sample rate"
  protected       | false           | "left out, since it would reach a protected band"
  too_close       | false           | "left out, since it's close enough to share a cut that's already loaded"
  no_room         | false           | "left out, since there's no room for more cuts"
  loaded_at_limit | true            | "loaded at the depth limit, since it was deeper"
  loaded          | true            | "loaded as written"
}

// What became of one of a preset's cuts.
pub data PresetLine { line_number: Int, hz: Int, outcome: Outcome }

// Loads the cuts that fit, and returns what became of each, in the order given.
pub fn load_entries(edit bank: Bank, entries: [Entry]) -> List<PresetLine> {
  proved require bank.cuts().is_empty()

  claim bank.settings == old bank.settings and bank.protected_bands == old bank.protected_bands
  claim result.size == entries.size and every i, entry in entries {
    result[i].line_number == entry.line_number and result[i].hz == entry.hz
  }

  // The cuts are just those that are reported as loaded.
  claim every cut in bank.cuts() {
    any i, entry in entries {
      result[i].outcome.is_loaded and is_cut_for(cut, entry, bank.settings)
    }
  }

  claim every i, entry in entries {
    if result[i].outcome.is_loaded {
      any cut in bank.cuts() { is_cut_for(cut, entry, bank.settings) }
    }
  }

  // If they all fit, none is left out.
  claim if all_fit(entries, old bank) {
    every line in result { line.outcome.is_loaded }
  }

  var lines = entries.map(entry => PresetLine {
    line_number: entry.line_number,
    hz: entry.hz,
    outcome: :no_room,
  })

  order = entries.sorted_indexes(goes_before)
  for done, index in order {
    invariant every cut in bank.cuts() {
      any k in 0..done {
        lines[order[k]].outcome.is_loaded and is_cut_for(cut, entries[order[k]], bank.settings)
      }
    }

    invariant if all_fit(entries, old bank) {
      every k in 0..done { lines[order[k]].outcome.is_loaded }
    }

    lines[index].outcome = load_cut(edit bank, entries[index].hz, entries[index].floor_db)
  }

  lines
}

// Adds one fixed cut, as far as the crew's limits allow.
pub fn load_cut(edit bank: Bank, hz: Int, floor_db: Int) -> Outcome {
  require hz >= 1 and floor_db >= 1

  // A cut is only left out for a reason.
  claim result.is_loaded
    == ((old bank).allows(hz)
      and (old bank).cuts().size < bank.settings.max_cuts
      and every cut in (old bank).cuts() { not are_close(cut.hz, hz) })

  if bank.is_too_high(hz) { return :too_high }
  if bank.is_protected(hz) { return :protected }
  if bank.cuts().any(cut => are_close(cut.hz, hz)) { return :too_close }
  if not bank.has_room() { return :no_room }

  depth_db = min(floor_db, bank.settings.max_depth_db)
  bank.add(Cut { hz, depth_db, floor_db: depth_db, idle_ms: 0, unchanged_ms: 0 })
  if depth_db < floor_db { :loaded_at_limit } else { :loaded }
}

pub spec fn all_fit(entries: [Entry], bank: Bank) -> Bool {
  entries.size <= bank.settings.max_cuts
    and every entry in entries { bank.allows(entry.hz) }
    and every i, entry in entries {
      every j, other in entries { i == j or not are_close(entry.hz, other.hz) }
    }
}

pub spec fn is_cut_for(cut: Cut, entry: Entry, settings: Settings) -> Bool {
  cut.hz == entry.hz
    and cut.floor_db == min(entry.floor_db, settings.max_depth_db)
    and cut.depth_db == cut.floor_db
}

// The deepest cuts go first, then the lowest, and then the earliest.
fn goes_before(a: Entry, b: Entry) -> Bool {
  (-a.floor_db, a.hz, a.line_number) < (-b.floor_db, b.hz, b.line_number)
}
