// Decides whether a sound has grown as a howl does, or is sinking as a bell or a drum does.

import ./timing { Age, has_lasted }

// A howl climbs in many small steps. A drum or a whistle gets to its full level in a few hops.
pub const climb_db = 0.5
const climbs_of_a_howl = 12

// A swell is a run of climbs, with no longer pause than this between them.
const longest_pause_hops = 25

// A level that loses no more than this in a hop is holding.
const sinking_db = 0.05

pub fn has_sunk(level_db: F64, hop_before_db: F64) -> Bool { level_db < hop_before_db - sinking_db }

pub type Growth {
  climbs: Int = 0,
  hops_since_climb: Int = 0,
  // The latest swell is timed by itself, since it may be a new sound on the pitch of an old one.
  swell_age: Age = 1,
  // Once this is true, it stays so.
  pub readonly has_grown: Bool = false,
}

pub fn Growth.new() -> Growth { Growth {} }

pub fn Growth.pass_hop(edit self) {
  @hops_since_climb = @hops_since_climb.saturating_add(1)
  @swell_age = @swell_age.saturating_add(1)
}

pub fn Growth.climb(edit self) {
  // Each climb of a slow howl is a new swell, so without this it might wait forever.
  if @climbs >= climbs_of_a_howl { return }

  if @hops_since_climb > longest_pause_hops { @swell_age = 1 }
  @hops_since_climb = 0
  @climbs += 1
}

pub fn Growth.undo_climbs(edit self) { @climbs = 0 }

// Call this for each spectrum in which the sound is still near the level that it climbed to.
pub fn Growth.confirm(edit self, persistence_ms: Int) {
  if @climbs >= climbs_of_a_howl and has_lasted(@swell_age, persistence_ms) { @has_grown = true }
}
