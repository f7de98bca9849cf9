// Answers a hop's howls, by placing, deepening, moving or giving up cuts, or by letting them wait.

part of cuts

const first_depth_db = 6
const deepening_db = 3

// The room needs this long to show whether a cut was deep enough.
const settling_ms = 200

// A cut that two howls share only leaves one for the other if that's this much louder.
const louder_db = 3.0

// Howls count as equally loud within this range, since a level is only measured to a third of a
// decibel.
const equally_loud_db = 0.4

// A cut that was needed more lately than this isn't given up for another howl.
const min_idle_to_yield_ms = 2000

// Decides in which order one hop's howls get their turn, and gives each to `answer_one`. It leaves
// them in that order.
pub fn Bank.answer_all(edit self, edit howls: [Peak]) {
  proved require every howl in howls { can_tune_to(howl.hz, @settings.sample_rate) }

  claim every cut in @cuts() {
    is_nothing_more(cut, (old self).cuts()) or any howl in old howls { are_close(cut.hz, howl.hz) }
  }

  claim keeps_fixed(@cuts(), (old self).cuts())
  claim every howl in old howls { Bank.answer_one(_, howl.hz, _) called }

  // Those that have a cut go first, so that it isn't given up for another.
  var answered = 0
  for index in 0..howls.size {
    // Swapping brings in no new howl.
    invariant every howl in howls {
      can_tune_to(howl.hz, @settings.sample_rate) and any was in old howls { was.hz == howl.hz }
    }

    // Any cut that has gained so far is on one of the howls.
    invariant every cut in @cuts() {
      is_nothing_more(cut, (old self).cuts())
        or any howl in old howls { are_close(cut.hz, howl.hz) }
    }

    if @cuts().any(cut => are_close(cut.hz, howls[index].hz)) {
      howls.swap(answered, index)
      @answer_one(howls[answered].hz, howls[answered].level_db)
      answered += 1
    }
  }

  for index in answered..howls.size {
    // Swapping brings in no new howl.
    invariant every howl in howls {
      can_tune_to(howl.hz, @settings.sample_rate) and any was in old howls { was.hz == howl.hz }
    }

    invariant every was in old howls {
      any howl in howls { howl.hz == was.hz }
    }

    invariant every i in 0..index { Bank.answer_one(_, howls[i].hz, _) called }

    // Any cut that has gained so far is on one of the howls.
    invariant every cut in @cuts() {
      is_nothing_more(cut, (old self).cuts())
        or any howl in old howls { are_close(cut.hz, howl.hz) }
    }

    // Once the list is full, their order makes no difference.
    if @has_room() and find_first_in_line(howls[index..]) is some(offset) {
      howls.swap(index, index + offset)
    }

    @answer_one(howls[index].hz, howls[index].level_db)
  }
}

// Returns the index of the loudest howl, or of equally loud ones, the lowest.
fn find_first_in_line(howls: [Peak]) -> Size? {
  loudest = try howls.max_by(howl => howl.level_db)
  howls.find_min_by(howl => (howl.level_db < loudest.level_db - equally_loud_db, howl.hz))
}

// Answers a howl whose turn has come. It renews the cut that's on it, or else places one, or else
// gives up an idle one to make room. Failing those, the howl waits.
fn Bank.answer_one(edit self, hz: Hertz, level_db: F64) {
  proved require can_tune_to(hz, @settings.sample_rate)

  claim every cut in @cuts() {
    is_nothing_more(cut, (old self).cuts()) or are_close(cut.hz, hz)
  }

  claim keeps_fixed(@cuts(), (old self).cuts())

  // A howl that isn't protected always has a cut afterward, if there's room for one.
  claim if not @is_protected(hz) and (old self).cuts().size < @settings.max_cuts {
    any cut in @cuts() { are_close(cut.hz, hz) }
  }

  // If it has a cut already, the nearest stops being idle, and is 3 dB deeper if it has had 200 ms
  // to work.
  claim if not @is_protected(hz) and any was in (old self).cuts() { are_close(was.hz, hz) } {
    any i, was in (old self).cuts() {
      (old self).is_nearest(was, hz)
        and @slots[i].idle_ms == 0
        and @slots[i].depth_db
          == min(was.depth_db + 3 * Int(was.unchanged_ms >= 200), @settings.max_depth_db)
    }
  }

  // A new cut's filter holds nothing of the cut that had its slot before. The others are left
  // alone.
  claim @count == old @count or @count == old @count + 1
  claim every i in 0..@count {
    identical(@notches[i], if i < old @count { old @notches[i] } else { Notch.new() })
  }

  // A cut is only given up for a howl that has nowhere else to go, and only if it may be, and no
  // other live cut has been idle longer.
  claim every i, was in (old self).cuts() {
    if @slots[i].depth_db < was.depth_db {
      (old self).lacks_room_for(hz)
        and (old self).may_give_up(was)
        and every other in (old self).cuts() { other.is_fixed() or other.idle_ms <= was.idle_ms }
    }
  }

  // If there is such a cut, the howl isn't kept waiting.
  claim if (old self).lacks_room_for(hz)
      and any was in (old self).cuts() { (old self).may_give_up(was) } {
    any cut in @cuts() { cut.depth_db == 0 }
  }

  // If there isn't, it's the waiting howl, unless one that's as loud has waited in this hop. No
  // other howl is.
  claim identical(
    @waiting,
    if (old self).must_wait(hz) and (old self).outranks_waiting(level_db) {
      WaitingHowl { hz, level_db }
    } else {
      old @waiting
    },
  )

  if @is_protected(hz) { return }

  if @find_cut_for(hz) is some(index) {
    @renew(index, hz, level_db)
  } else if @has_room() {
    @place(hz, level_db)
  } else if @find_cut_to_give_up() is some(index) {
    // It fades out, so its slot is free a hop from now.
    @slots[index].depth_db = 0
  } else if @outranks_waiting(level_db) {
    @waiting = WaitingHowl { hz, level_db }
  }
}

// Returns the index of the nearest cut that would do for a howl.
fn Bank.find_cut_for(self, hz: Hertz) -> Size? {
  index = try @cuts().find_min_by(cut => (not are_close(cut.hz, hz), (cut.hz - hz).abs()))
  if are_close(@slots[index].hz, hz) { index } else { none }
}

// Answers a howl with a cut that's already there, which stops being idle, and may deepen and move.
fn Bank.renew(edit self, index: Size, hz: Hertz, level_db: F64) {
  require index < @count
  proved require can_tune_to(hz, @settings.sample_rate)
  proved require not @is_protected(hz)

  is_first_in_hop = @slots[index].idle_ms > 0
  @slots[index].idle_ms = 0
  @slots[index].deepen(@settings.max_depth_db)

  // Of the howls that share the cut in this hop, it goes by the loudest.
  if is_first_in_hop or level_db >= @howl_levels_db[index] + louder_db {
    @howl_levels_db[index] = level_db
    if @can_follow(index, hz) { @slots[index].hz = hz }
  }
}

// Takes a cut one step deeper, if its last depth has had time to work.
fn Cut.deepen(edit self, max_depth_db: Int) {
  proved require 0 <= @depth_db <= max_depth_db

  if @unchanged_ms < settling_ms { return }
  @depth_db += min(deepening_db, max_depth_db - @depth_db)
  @unchanged_ms = 0
}

// A howl drifts as the singer moves. A live cut follows it, but only in a hop when its depth is
// set, and not onto another cut.
fn Bank.can_follow(self, index: Size, hz: Hertz) -> Bool {
  require index < @count

  cut = @slots[index]
  not cut.is_fixed() and cut.unchanged_ms == 0 and not @is_crowded(hz, index)
}

fn Bank.place(edit self, hz: Hertz, level_db: F64) {
  require @has_room()
  proved require can_tune_to(hz, @settings.sample_rate)
  proved require not @is_protected(hz)
  proved require every i in 0..@count { not are_close(@slots[i].hz, hz) }

  depth_db = min(first_depth_db, @settings.max_depth_db)
  @howl_levels_db[@count] = level_db
  @add(Cut { hz, depth_db, idle_ms: 0, unchanged_ms: 0 })
}

// Returns the index of the live cut that has been idle longest, if a howl may take it.
fn Bank.find_cut_to_give_up(self) -> Size? {
  if @is_in_sound_check { return none }

  index = try @cuts().find_max_by(cut => (not cut.is_fixed(), cut.idle_ms))
  cut = @slots[index]
  if not cut.is_fixed() and cut.idle_ms >= min_idle_to_yield_ms { index } else { none }
}

// The howl to report is the latest that had to wait, and of several in one hop, the loudest.
fn Bank.outranks_waiting(self, level_db: F64) -> Bool {
  other = @waiting else return true
  other.age_ms > 0 or level_db > other.level_db
}

// Says that a cut would do for a howl, and that no nearer one would.
spec fn Bank.is_nearest(self, cut: Cut, hz: Hertz) -> Bool {
  are_close(cut.hz, hz) and every other in @cuts() {
    if are_close(other.hz, hz) { (cut.hz - hz).abs() <= (other.hz - hz).abs() }
  }
}

spec fn Bank.lacks_room_for(self, hz: Hertz) -> Bool {
  @count == @settings.max_cuts
    and not @is_protected(hz)
    and every cut in @cuts() { not are_close(cut.hz, hz) }
}

spec fn Bank.may_give_up(self, cut: Cut) -> Bool {
  not @is_in_sound_check and cut.floor_db == 0 and cut.idle_ms >= 2000
}

spec fn Bank.must_wait(self, hz: Hertz) -> Bool {
  @lacks_room_for(hz) and every cut in @cuts() { not @may_give_up(cut) }
}
