// Passes the audio through a filter for each cut.

part of cuts

// Sets the filters for the next hop.
pub fn Bank.aim(edit self) {
  claim @is_aimed() and @cuts() == (old self).cuts()

  for index in 0..@count {
    @notches[index].aim(@slots[index].hz, @slots[index].depth_db, @settings.sample_rate)
  }
}

pub fn Bank.apply(edit self, edit samples: [F32]) {
  proved require every sample in samples { is_audio(sample) }

  claim identical(samples, (old self).output_for(old samples))
  claim if (old self).is_aimed() { @is_aimed() }

  for edit notch in @notches[..@count] { notch.apply(edit samples) }
}

// Says that each cut's filter is set to the pitch and the depth that the list gives.
pub spec fn Bank.is_aimed(self) -> Bool {
  every i, cut in @cuts() {
    @notches[i].tuned_to == (cut.hz, @settings.sample_rate)
      and @notches[i].gliding_to == (cut.depth_db, @settings.sample_rate)
  }
}

// Returns what comes of passing the samples through each cut's filter in turn.
pub spec fn Bank.output_for(self, input: [F32]) -> [F32] {
  require input.size <= Size.max_items()

  in_series(@notches[..@count], input)
}

spec fn in_series(notches: [Notch], input: [F32]) -> [F32] {
  require input.size <= Size.max_items()

  claim result.size == input.size

  last = notches.last() else return input
  last.output_for(in_series(notches[..notches.size - 1], input))
}
