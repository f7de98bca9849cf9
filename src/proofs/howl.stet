// The terms that the catcher's claims use, and the proof that a preset survives a save.

part of howl

spec fn sound_the_same(cuts: [Cut], others: [Cut]) -> Bool {
  cuts.size == others.size and every i, cut in cuts {
    cut.hz == others[i].hz and cut.depth_db == others[i].depth_db
  }
}

spec fn are_as_deep(cuts: [Cut], others: [Cut]) -> Bool {
  cuts.size == others.size and every i, cut in cuts { cut.depth_db == others[i].depth_db }
}

// Says that each cut that's new, moved or deeper than in `earlier` is on a peak that had persisted
// by the end of the trackers' first `hops` hops.
spec fn are_earned(
  cuts: [Cut],
  earlier: [Cut],
  trackers: Trackers,
  hops: Int,
  persistence_ms: Int,
) -> Bool {
  require 0 <= hops <= trackers.hops()

  every cut in cuts {
    is_nothing_more(cut, earlier) or any hz: Hertz {
      are_close(cut.hz, hz) and trackers.had_persisted(hz, persistence_ms, hops)
    }
  }
}

spec fn Catcher.has_loaded(self, entries: [Entry]) -> Bool {
  every cut in @cuts() {
    any entry in entries { is_cut_for(cut, entry, @bank.settings) }
  }
    and if all_fit(entries, @bank) {
      every entry in entries {
        any cut in @cuts() { is_cut_for(cut, entry, @bank.settings) }
      }
    }
}

// Saving, then loading with the same settings and bands, gives back the same fixed pitches and
// floors, and no other cuts. Nothing calls this, since it's only here for its claim.
pub fn survives_a_save(catcher: Catcher) -> ProofOnly<Bool> {
  claim succeeds and result

  saved = preset_of(catcher.cuts())

  spec fixed = fixed_by_pitch(catcher.cuts())
  prove catcher.cuts().all_distinct(cut => cut.hz)
  prove every cut in fixed {
    catcher.bank.allows(cut.hz) and 1 <= cut.floor_db <= catcher.bank.settings.max_depth_db
  }

  prove every i, cut in fixed {
    every j, other in fixed { i == j or not are_close(cut.hz, other.hz) }
  }

  loaded = Catcher.load(catcher.bank.settings, catcher.bank.protected_bands, saved)
  prove all_fit(parse(saved), loaded.bank)
  prove keeps_fixed(loaded.cuts(), fixed)
  prove keeps_fixed(fixed, loaded.cuts())
  proof_only(
    keeps_fixed(loaded.cuts(), catcher.cuts())
      and keeps_fixed(catcher.cuts(), loaded.cuts())
      and every cut in loaded.cuts() { cut.floor_db > 0 }
  )
}
