// Keeps the list of cuts within the crew's limits, and fixes and frees them. Its parts do the rest.

part cuts/aging, cuts/answering, cuts/filtering, cuts/shifting

import ./notch { Notch, can_tune_to, width_hz }
import ./peaks { Peak }
import ./settings { Band, Settings, find_problem }
import ./units { Hertz, SampleRate, hop_ms, max_hz }
import ./wild { is_audio }

pub data Cut {
  // The middle of the cut.
  hz: Hertz,
  // This is 0 only for the last 10 ms of a cut, while it fades out.
  depth_db: Int,
  // A fixed cut is never shallower than this. It's 0 for a live cut.
  floor_db: Int = 0,
  // How long ago a howl was last heard here, or the cut was freed.
  idle_ms: Int,
  // How long ago the depth was last set.
  unchanged_ms: Int,
}

// A fixed cut is only moved by a shift, is never given up, and is only released down to its floor.
export fn Cut.is_fixed(self) -> Bool { @floor_db > 0 }

// A howl that found no room, and no cut to take.
type WaitingHowl { hz: Hertz, level_db: F64, age_ms: Int = 0 }

pub type Bank {
  pub readonly settings: Settings,
  pub readonly protected_bands: List<Band>,
  // The first `count` slots are in use, and each has the notch at the same index.
  slots: List<Cut>,
  notches: List<Notch>,
  // For each cut that has answered a howl in this hop, the level of the one that it goes by. A
  // cut's first howl in a hop overwrites this, so it means nothing from one hop to the next.
  howl_levels_db: List<F64>,
  count: Size = 0,
  pub readonly is_in_sound_check: Bool = false,
  waiting: WaitingHowl? = none,
}
  where slots.size == settings.max_cuts
    and notches.size == slots.size
    and howl_levels_db.size == slots.size
    and count <= slots.size
  claim @settings.max_depth_db >= 1 and SampleRate.of(@settings.sample_rate) is not none
  claim every i in 0..@count {
    0 <= @slots[i].floor_db <= @slots[i].depth_db <= @settings.max_depth_db
  }
  claim every i in 0..@count {
    every band in @protected_bands { not would_touch(@slots[i].hz, band) }
  }
  claim every i in 0..@count { can_tune_to(@slots[i].hz, @settings.sample_rate) }
  // Two cuts on one pitch would get around the limit on depth.
  claim every i in 0..@count {
    every j in 0..@count { i == j or not are_close(@slots[i].hz, @slots[j].hz) }
  }
  claim every method {
    @settings == old @settings and @protected_bands == old @protected_bands
  }

pub fn Bank.new(settings: Settings, protected_bands: [Band]) -> Bank {
  require find_problem(settings, protected_bands) is none

  Bank {
    settings,
    protected_bands,
    slots: List.filled(settings.max_cuts, Cut { hz: 0, depth_db: 0, idle_ms: 0, unchanged_ms: 0 }),
    notches: List.filled(settings.max_cuts, Notch.new()),
    howl_levels_db: List.filled(settings.max_cuts, 0.0),
  }
}

pub fn Bank.cuts(self) -> [Cut] { @slots[..@count] }

pub fn Bank.has_room(self) -> Bool { @count < @slots.size }

pub fn Bank.waiting_howl(self) -> Hertz? { @waiting?.hz }

pub fn Bank.add(edit self, cut: Cut) {
  require @has_room()
  proved require can_tune_to(cut.hz, @settings.sample_rate)
  proved require not @is_protected(cut.hz)
  proved require every other in @cuts() { not are_close(other.hz, cut.hz) }
  proved require 0 <= cut.floor_db <= cut.depth_db <= @settings.max_depth_db

  @slots[@count] = cut
  @notches[@count] = Notch.new()
  @count += 1
}

pub fn Bank.start_sound_check(edit self) { @is_in_sound_check = true }

pub fn Bank.end_sound_check(edit self) {
  if not @is_in_sound_check { return }
  @is_in_sound_check = false

  // A cut that's fading out gets a floor of 0, so it stays live, and goes.
  for edit cut in @slots[..@count] { cut.floor_db = cut.depth_db }
}

// Makes the fixed cut at exactly this pitch live. Returns false if there's none.
pub fn Bank.free_cut(edit self, hz: Int) -> Bool {
  index = @cuts().find_where(cut => cut.hz == hz and cut.is_fixed()) else return false
  edit cut = @slots[index]
  (cut.floor_db, cut.idle_ms) = (0, 0)
  true
}

pub fn Bank.is_too_high(self, hz: Int) -> Bool { hz >= @settings.sample_rate.ceil_div(2) }

// Returns true if the cut at `index` would land on another by moving to this pitch.
fn Bank.is_crowded(self, hz: Hertz, index: Size) -> Bool {
  require index < @count

  @cuts().any(other => other.hz != @slots[index].hz and are_close(other.hz, hz))
}

pub fn Bank.is_protected(self, hz: Hertz) -> Bool {
  // A howl isn't left alone for a band that its cut wouldn't reach.
  claim if result {
    any band in @protected_bands {
      band.low_hz - max(hz / 60, 10) <= hz <= band.high_hz + max(hz / 60, 10)
    }
  }

  @protected_bands.any(band => would_touch(hz, band))
}

fn would_touch(hz: Hertz, band: Band) -> Bool {
  band.low_hz <= hz + width_hz(hz) / 2 and hz - width_hz(hz) / 2 <= band.high_hz
}

// Returns true if a cut at either pitch would do for the other.
pub fn are_close(a: Hertz, b: Hertz) -> Bool {
  // The claims about persistence use this too, so it mustn't be too generous.
  claim result == ((a - b).abs() <= max(max(a, b) / 90, 6))

  (a - b).abs() * 3 <= width_hz(max(a, b))
}

pub spec fn Bank.allows(self, hz: Int) -> Bool {
  can_tune_to(hz, @settings.sample_rate)
    and every band in @protected_bands { not would_touch(hz, band) }
}

// Says that a cut is neither new, nor moved, nor deeper than it was among the `earlier` ones.
pub spec fn is_nothing_more(cut: Cut, earlier: [Cut]) -> Bool {
  any was in earlier { was.hz == cut.hz and was.depth_db >= cut.depth_db }
}

// Says that each of the `earlier` cuts that was fixed is still there, with its pitch and its floor.
pub spec fn keeps_fixed(cuts: [Cut], earlier: [Cut]) -> Bool {
  every was in earlier {
    was.floor_db == 0 or any cut in cuts { cut.hz == was.hz and cut.floor_db == was.floor_db }
  }
}
