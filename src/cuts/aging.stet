// Lets time pass for the cuts and the waiting howl, and slowly releases idle cuts.

part of cuts

// A howl that had to wait is reported for this long.
const waiting_report_ms = 1000

// Lets a hop's time pass. Cuts that have faded out are dropped, and idle ones slowly released.
pub fn Bank.age(edit self) {
  claim every cut in @cuts() { is_nothing_more(cut, (old self).cuts()) }
  claim keeps_fixed(@cuts(), (old self).cuts())

  // A cut stays, with its own filter, until it has faded out. It's only released slowly.
  claim every i, was in (old self).cuts() {
    was.depth_db == 0 or any j, cut in @cuts() {
      is_a_hop_older(cut, was, @settings, @is_in_sound_check)
        and identical(@notches[j], old @notches[i])
    }
  }

  // A waiting howl is forgotten after 1 s.
  claim if old @waiting is some(was) and was.age_ms + 10 < 1000 {
    @waiting is some(howl) and howl.hz == was.hz and howl.age_ms == was.age_ms + 10
  } else {
    @waiting is none
  }

  if @waiting is some(howl) { @waiting = howl.a_hop_later() }

  while @cuts().find_where(cut => cut.depth_db == 0) is some(index) {
    invariant every i, was in (old self).cuts() {
      was.depth_db == 0
        or any j, cut in @cuts() { cut == was and identical(@notches[j], old @notches[i]) }
    }

    @remove(index)
  }

  for edit cut in @slots[..@count] { cut.age(@settings, @is_in_sound_check) }
}

fn Bank.remove(edit self, index: Size) {
  require index < @count

  // Cuts are only removed before a hop's howls are answered, so `howl_levels_db` needn't follow.
  @count -= 1
  @slots.swap(index, @count)
  @notches.swap(index, @count)
}

fn Cut.age(edit self, settings: Settings, is_in_sound_check: Bool) {
  require @depth_db > 0

  claim is_a_hop_older(self, old self, settings, is_in_sound_check)

  @idle_ms = @idle_ms.saturating_add(hop_ms)
  @unchanged_ms = @unchanged_ms.saturating_add(hop_ms)
  if is_in_sound_check or @depth_db <= @floor_db { return }

  // A cut whose howl goes on has been idle for one hop by now, so that hop doesn't count.
  if @idle_ms - hop_ms > settings.hold_ms and @unchanged_ms >= settings.release_ms_per_db {
    (@depth_db, @unchanged_ms) = (@depth_db - 1, 0)
  }
}

fn WaitingHowl.a_hop_later(self) -> WaitingHowl? {
  if @age_ms >= waiting_report_ms - hop_ms { return none }
  WaitingHowl { ..self, age_ms: @age_ms + hop_ms }
}

// Says that a cut has been idle 10 ms longer, and has given back one decibel if both its hold and
// the time for that decibel are over, unless it's at its floor or in a sound check. Otherwise it
// has kept its depth.
spec fn is_a_hop_older(cut: Cut, was: Cut, settings: Settings, is_in_sound_check: Bool) -> Bool {
  idle_ms = min(was.idle_ms + 10, Int.max_value())
  is_due = idle_ms - 10 > settings.hold_ms and was.unchanged_ms + 10 >= settings.release_ms_per_db
  is_kept = is_in_sound_check or was.depth_db <= was.floor_db
  cut.hz == was.hz
    and cut.floor_db == was.floor_db
    and cut.idle_ms == idle_ms
    and cut.depth_db == was.depth_db - Int(is_due and not is_kept)
}
