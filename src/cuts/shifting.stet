// Moves the fixed cuts together, as the hall warms up.

part of cuts

// How far the fixed cuts may be shifted at once, in thousandths of their pitch.
type Shift = Int where -50 <= it <= 50

// Moves each fixed cut by some thousandths of its pitch, unless the crew's limits or another cut
// are in the way. Returns how many changed pitch.
pub fn Bank.shift(edit self, thousandths: Int) -> Int {
  claim keeps_all_but_pitch(@cuts(), (old self).cuts())
  claim @is_shifted_from((old self).cuts(), thousandths)
  claim result == count_moved(@cuts(), (old self).cuts())
  claim if (old self).is_aimed() { @is_aimed() }

  shift = Shift.of(thousandths) else return 0

  // The cut in front goes first, so that none is held back by one that's about to leave.
  var moved = 0, front = Int.max_value()
  while @find_next_to_shift(shift, front) is some(index) {
    invariant keeps_all_but_pitch(@cuts(), (old self).cuts())
    invariant moved == count_moved(@cuts(), (old self).cuts())
    invariant if (old self).is_aimed() { @is_aimed() }

    // A cut that has had its turn is never behind the front again, and the rest haven't moved.
    invariant every i, was in (old self).cuts() {
      if was.is_fixed() and was.lead(shift) >= front {
        @slots[i].lead(shift) >= front
          and (@slots[i].hz == shifted_hz(was.hz, shift)
            or @slots[i].hz == was.hz and @is_held_back(i, shifted_hz(was.hz, shift), shift, front))
      } else {
        @slots[i].hz == was.hz
      }
    }

    // The front keeps going back, and no cut's lead is below -max_hz.
    decreases front + max_hz

    front = @slots[index].lead(shift)
    hz = shifted_hz(@slots[index].hz, shift)
    if hz != @slots[index].hz and @can_move(index, hz) {
      @slots[index].hz = hz
      @notches[index].retune(hz, @settings.sample_rate)
      moved += 1
    }
  }

  moved
}

fn shifted_hz(hz: Hertz, shift: Shift) -> Int {
  // It's the nearest hertz, with halves going up.
  claim -500 < 1000 * result - hz * (1000 + shift) <= 500

  (hz * (1000 + shift) + 500) / 1000
}

// Returns how far along a cut is, in the direction of a shift.
fn Cut.lead(self, shift: Shift) -> Int {
  if shift < 0 { -@hz } else { @hz }
}

// Returns the index of the foremost fixed cut that's behind `front`.
fn Bank.find_next_to_shift(self, shift: Shift, front: Int) -> Size? {
  index =
    try @cuts().find_max_by(cut => (cut.is_fixed() and cut.lead(shift) < front, cut.lead(shift)))
  cut = @slots[index]
  if cut.is_fixed() and cut.lead(shift) < front { index } else { none }
}

fn Bank.can_move(self, index: Size, hz: Int) -> Bool {
  require index < @count
  proved require hz >= 1

  not @is_too_high(hz) and not @is_protected(hz) and not @is_crowded(hz, index)
}

// Says that the cuts differ from the `earlier` ones in nothing but pitch.
pub spec fn keeps_all_but_pitch(cuts: [Cut], earlier: [Cut]) -> Bool {
  cuts.size == earlier.size and every i, was in earlier { cuts[i] == Cut { ..was, hz: cuts[i].hz } }
}

pub spec fn count_moved(cuts: [Cut], earlier: [Cut]) -> Int {
  range_list(0, min(cuts.size, earlier.size)).count(i => cuts[i].hz != earlier[i].hz)
}

// Says that each of the `earlier` cuts that was fixed has its new pitch, or else has stayed because
// it couldn't be there. No live cut has moved, and none at all if the shift is too large.
pub spec fn Bank.is_shifted_from(self, earlier: [Cut], thousandths: Int) -> Bool {
  @count == earlier.size and every i, was in earlier {
    if was.floor_db > 0 and -50 <= thousandths <= 50 {
      hz = shifted_hz(was.hz, thousandths)
      @slots[i].hz == hz or @slots[i].hz == was.hz and not @is_clear_at(hz, i)
    } else {
      @slots[i].hz == was.hz
    }
  }
}

spec fn Bank.is_clear_at(self, hz: Int, index: Int) -> Bool {
  @allows(hz) and every j, other in @cuts() { j == index or not are_close(other.hz, hz) }
}

// Says that what keeps a cut from this pitch won't move during the rest of the shift.
spec fn Bank.is_held_back(self, index: Int, hz: Int, shift: Shift, front: Int) -> Bool {
  not @allows(hz) or any j, other in @cuts() {
    j != index and are_close(other.hz, hz) and (not other.is_fixed() or other.lead(shift) >= front)
  }
}
