// Catches loudspeaker howl in a live microphone stream, and places narrow cuts on it. The mixer
// keeps the sound devices, and pushes each microphone's samples through its own Catcher.

// A panic would take the whole mixer down.
must not panic

part src/proofs/howl

import ./src/analyzer { Analyzer }
import ./src/cuts {
  Bank, Cut, are_close, count_moved, is_nothing_more, keeps_all_but_pitch, keeps_fixed,
}
import ./src/loading { Outcome, PresetLine, all_fit, is_cut_for, load_entries }
import ./src/peaks { Peak, unused_peak }
import ./src/preset { BadPreset, Entry, fixed_by_pitch, parse, preset_of }
import ./src/settings { BadSettings, Band, Settings, find_problem }
import ./src/trackers { Trackers }
import ./src/units { Hertz, hop_size }
import ./src/wild { copy_audio, is_audio, replace_audio, silenced }

// Looks after one channel.
pub type Catcher {
  analyzer: Analyzer,
  trackers: Trackers,
  bank: Bank,
  hop_size: Size,
  left_in_hop: Size,
  // Room for a hop's samples, without the wild ones.
  audio: List<F32>,
  // Room for a hop's howls.
  howls: List<Peak>,
  preset_lines: List<PresetLine>,
  // What `new` or `load` was given. These aren't really stored, and nothing else may set them.
  given_settings: ProofOnly<Settings>,
  given_bands: ProofOnly<List<Band>>,
  // The cuts at the start, and after each hop since. It isn't really stored either.
  history: ProofOnly<List<List<Cut>>>,
  // Each of those lists, as any shifts before the next hop's end left it.
  shifted_history: ProofOnly<List<List<Cut>>>,
} where 1 <= left_in_hop <= hop_size and audio.size == hop_size
  claim @trackers.are_sized_for(@analyzer)
  claim @howls.size == @trackers.most_howls()
  claim @analyzer.rate == @bank.settings.sample_rate
  // What's heard is what's listed.
  claim @bank.is_aimed()
  // A hop is 10 ms of samples, rounded up.
  claim @bank.settings.sample_rate <= @hop_size * 100 < @bank.settings.sample_rate + 100
  // The crew's limits stay as they were given.
  claim @bank.settings == @given_settings and @bank.protected_bands == @given_bands
  claim find_problem(@bank.settings, @bank.protected_bands) is none
  // Within a hop, a cut may be fixed, freed or shifted, but its depth stays as it is.
  claim @history.size == @trackers.hops() + 1
    and @shifted_history.size == @history.size
    and sound_the_same(@bank.cuts(), @shifted_history[@history.size - 1])
  claim every k in 0..@history.size { are_as_deep(@shifted_history[k], @history[k]) }
  // Any cuts at the start are the preset's.
  claim every cut in @history[0] {
    any line in @preset_lines { line.hz == cut.hz and line.outcome.is_loaded }
  }
  // Apart from shifts, a cut is only placed, moved or deepened for a peak that had lasted the
  // persistence time by then.
  claim every k in 1..@history.size {
    are_earned(@history[k], @shifted_history[k - 1], @trackers, k, @bank.settings.persistence_ms)
  }

// Returns settings for the crew to start from.
export fn default_settings(sample_rate: Int) -> Settings { Settings { sample_rate } }

// Says what was wrong, in words for the crew.
export fn explain(problem: BadSettings) -> Str { problem.message }

// Says what became of a preset's cut, in words for the crew.
export fn explain_outcome(outcome: Outcome) -> Str { outcome.message }

// Makes a catcher with no cuts. This allocates, so don't call it on the audio thread.
export fn Catcher.new(settings: Settings, protected_bands: [Band]) -> Catcher fails BadSettings {
  claim succeeds == (find_problem(settings, protected_bands) is none)
  claim if succeeds {
    result.bank.settings == settings and result.bank.protected_bands == protected_bands
  }

  claim if succeeds { result.cuts().is_empty() }

  if find_problem(settings, protected_bands) is some(problem) { fail problem }
  Catcher.starting_with(settings, protected_bands, [])
}

// Makes a catcher whose fixed cuts are those of a preset, as far as the settings and the bands
// allow. Bad settings are reported before a bad preset. This allocates too.
export fn Catcher.load(settings: Settings, protected_bands: [Band], text: [u8]) -> Catcher
    fails BadSettings | BadPreset {
  claim if succeeds {
    result.bank.settings == settings and result.bank.protected_bands == protected_bands
  }

  claim succeeds == (find_problem(settings, protected_bands) is none and parse(text) succeeds)

  // Each cut is one of the preset's, and if those all fit, none is left out.
  claim if succeeds { result.has_loaded(parse(text)) }

  if find_problem(settings, protected_bands) is some(problem) { fail problem }
  Catcher.starting_with(settings, protected_bands, parse(text))
}

// Returns what became of each of the preset's cuts, in the text's order.
export fn Catcher.preset_report(self) -> [PresetLine] { @preset_lines }

// Filters the next samples of the stream in place, with no delay. Full scale is 1.0. A block can
// have any size, and how the stream is divided into blocks makes no difference. A sample that isn't
// from -16 to 16 is left as it is, and counts as silence.
export fn Catcher.process(edit self, edit samples: [F32]) {
  // If no cut was active at any time during the block, samples pass through exactly.
  claim if every k in old @history.size - 1..@history.size { @history[k].is_empty() } {
    identical(samples, old samples)
  }

  // So they always do if the crew allows no cuts.
  claim if @bank.settings.max_cuts == 0 { identical(samples, old samples) }

  // A sample that isn't from -16 to 16 comes out as it went in.
  claim every at, sample in old samples {
    -16.0 <= sample <= 16.0 or identical(samples[at], sample)
  }

  // The spectra are examined after each hop of samples, and at no other time.
  claim (@trackers.hops() - (old @trackers).hops()) * @hop_size
    == samples.size + @left_in_hop - old @left_in_hop

  // Whatever the audio, a fixed cut keeps its pitch and its floor, and a sound check stays on or
  // off.
  claim keeps_fixed(@cuts(), (old self).cuts())
  claim @bank.is_in_sound_check == old @bank.is_in_sound_check

  // Audio is never taken for a shift.
  claim @shifted_history == old @shifted_history + @history[old @history.size..]

  // The crew's limits stay as they were.
  claim @bank.settings == old @bank.settings and @bank.protected_bands == old @bank.protected_bands

  // It's safe on an audio thread.
  claim never allocates
  claim never frees
  claim terminates

  var done = 0
  while done < samples.size {
    invariant (@trackers.hops() - (old @trackers).hops()) * @hop_size
      == done + @left_in_hop - old @left_in_hop
    invariant @shifted_history == old @shifted_history + @history[old @history.size..]

    size = min(@left_in_hop, samples.size - done)
    @process_within_hop(edit samples[done..done + size])
    done += size
  }
}

// Returns the active cuts, in no particular order. The list is good until the catcher is changed.
export fn Catcher.cuts(self) -> [Cut] {
  // The number and depth of cuts never exceed the crew's limits, and no cut is a boost.
  claim result.size <= @bank.settings.max_cuts
  claim every cut in result { 0 <= cut.depth_db <= @bank.settings.max_depth_db }

  // No cut is shallower than its floor.
  claim every cut in result { 0 <= cut.floor_db <= cut.depth_db }

  // No cut is on a protected frequency, or within 10 Hz of one.
  claim every cut in result {
    every band in @bank.protected_bands { cut.hz < band.low_hz - 10 or cut.hz > band.high_hz + 10 }
  }

  // Nor is one within half of a cut's width, which is a thirtieth of its pitch.
  claim every cut in result {
    every band in @bank.protected_bands {
      cut.hz + cut.hz / 60 < band.low_hz or cut.hz - cut.hz / 60 > band.high_hz
    }
  }

  // Every cut is at a pitch that a filter can be tuned to.
  claim every cut in result { 0 < 2 * cut.hz < @bank.settings.sample_rate }

  // No two cuts pile up on one pitch.
  claim every i in 0..result.size {
    every j in 0..i { (result[i].hz - result[j].hz).abs() > 6 }
  }

  @bank.cuts()
}

// Starts a sound check, unless one is on. Until it ends, no cut is released or given up.
export fn Catcher.start_sound_check(edit self) {
  claim @bank.is_in_sound_check and @cuts() == (old self).cuts()

  // It's safe on an audio thread.
  claim never allocates
  claim never frees
  claim terminates

  @bank.start_sound_check()
}

// Ends the sound check, if one is on. Every cut becomes fixed, with its present depth as its floor,
// except one that's already at 0 dB.
export fn Catcher.end_sound_check(edit self) {
  claim not @bank.is_in_sound_check and @cuts().size == (old self).cuts().size
  claim every i, was in (old self).cuts() {
    @cuts()[i]
      == if old @bank.is_in_sound_check { Cut { ..was, floor_db: was.depth_db } } else { was }
  }

  // It's safe on an audio thread.
  claim never allocates
  claim never frees
  claim terminates

  @bank.end_sound_check()
}

// Frees the fixed cut at exactly this pitch, and returns whether there was one. It becomes live at
// its present depth, and its hold starts afresh.
export fn Catcher.free_cut(edit self, hz: Int) -> Bool {
  claim result == any was in (old self).cuts() { was.hz == hz and was.floor_db > 0 }
  claim @cuts().size == (old self).cuts().size
  claim every i, was in (old self).cuts() {
    @cuts()[i]
      == if was.hz == hz and was.floor_db > 0 {
        Cut { ..was, floor_db: 0, idle_ms: 0 }
      } else {
        was
      }
  }

  // It's safe on an audio thread.
  claim never allocates
  claim never frees
  claim terminates

  @bank.free_cut(hz)
}

// Multiplies each fixed cut's pitch by (1000 + thousandths) / 1000, to the nearest hertz, and
// returns how many changed pitch. A number that isn't from -50 to 50 changes nothing. A cut stays
// where it is if it wouldn't be below half the sample rate, would reach a protected band, or would
// be close enough to share another cut.
export fn Catcher.shift_fixed_cuts(edit self, thousandths: Int) -> Int {
  // No cut is added or removed, and each keeps its depth, its floor, and its hold and release.
  claim keeps_all_but_pitch(@cuts(), (old self).cuts())

  claim @bank.is_shifted_from((old self).cuts(), thousandths)
  claim result == count_moved(@cuts(), (old self).cuts())
  claim @bank.is_in_sound_check == old @bank.is_in_sound_check
  claim @preset_report() == (old self).preset_report()

  // It's safe on an audio thread.
  claim never allocates
  claim never frees
  claim terminates

  moved = @bank.shift(thousandths)
  @shifted_history = proof_only(@shifted_history[..@history.size - 1] + [@bank.cuts()])
  moved
}

// Returns the pitch of the latest unprotected howl that found no room, and no cut to take. Of
// several at once, it's the loudest. After 1 s without any, there's none.
export fn Catcher.waiting_howl(self) -> Int? {
  // It's safe on an audio thread.
  claim never allocates
  claim never frees
  claim terminates

  @bank.waiting_howl()
}

// The rest isn't for the mixer to call.

fn Catcher.starting_with(settings: Settings, protected_bands: [Band], entries: [Entry]) -> Catcher {
  require find_problem(settings, protected_bands) is none

  claim result.has_loaded(entries)

  var bank = Bank.new(settings, protected_bands)
  preset_lines = load_entries(edit bank, entries)
  bank.aim()

  analyzer = Analyzer.new(settings.sample_rate, settings.threshold_db, settings.loud_db)
  trackers = Trackers.new(analyzer)
  howls = List.filled(trackers.most_howls(), unused_peak)
  size = hop_size(settings.sample_rate)
  Catcher {
    analyzer,
    trackers,
    bank,
    hop_size: size,
    left_in_hop: size,
    audio: List.filled(size, F32(0)),
    howls,
    preset_lines,
    given_settings: proof_only(settings),
    given_bands: proof_only(protected_bands),
    history: proof_only([bank.cuts()]),
    shifted_history: proof_only([bank.cuts()]),
  }
}

fn Catcher.process_within_hop(edit self, edit samples: [F32]) {
  require samples.size <= @left_in_hop

  claim if (old self).cuts().is_empty() { identical(samples, old samples) }
  claim keeps_fixed(@cuts(), (old self).cuts())

  // A wild sample is left as it is, and counts as silence in the spectra and the filters.
  claim before Analyzer.hear(_, heard) { identical(heard, silenced(old samples)) }
  claim every at, filtered in (old @bank).output_for(silenced(old samples)) {
    identical(samples[at], if is_audio(old samples[at]) { filtered } else { old samples[at] })
  }

  // The cuts only change at the end of a hop.
  claim if samples.size < old @left_in_hop {
    @cuts() == (old self).cuts()
      and @history == old @history
      and @shifted_history == old @shifted_history
  } else {
    @history == old @history + [@cuts()] and @shifted_history == old @shifted_history + [@cuts()]
  }

  // Only the input says which samples are wild, since a filter may take audio past the limit.
  edit audio = @audio[..samples.size]
  copy_audio(samples, edit audio)

  // The analyzer hears the microphone before the cuts, which would hide a howl that survives them.
  @analyzer.hear(audio)
  @bank.apply(edit audio)
  replace_audio(edit samples, audio)

  if samples.size < @left_in_hop {
    @left_in_hop -= samples.size
  } else {
    @left_in_hop = @hop_size
    @end_hop()
  }
}

fn Catcher.end_hop(edit self) {
  claim @trackers.are_a_hop_on_from(old @trackers, @analyzer)
  claim @history == old @history + [@cuts()]
  claim @shifted_history == old @shifted_history + [@cuts()]

  // The cuts are updated once a hop, and get just one hop older.
  claim update_cuts.calls.size == 1 and Bank.age.calls.size == 1

  @analyzer.analyze()
  @trackers.follow(@analyzer, @bank.settings)
  update_cuts(edit @bank, @trackers, edit @howls)

  @history = proof_only(@history + [@bank.cuts()])
  @shifted_history = proof_only(@shifted_history + [@bank.cuts()])
}

// Lets a hop's time pass for the cuts, and answers that hop's howls.
fn update_cuts(edit bank: Bank, trackers: Trackers, edit howls: [Peak]) {
  require howls.size == trackers.most_howls()
  proved require trackers.are_in_range(bank.settings.sample_rate)

  claim are_earned(
    bank.cuts(),
    (old bank).cuts(),
    trackers,
    trackers.hops(),
    bank.settings.persistence_ms,
  )
  claim keeps_fixed(bank.cuts(), (old bank).cuts())

  // No howl goes unanswered.
  claim every hz: Hertz {
    if trackers.hear_howl_at(hz, bank.settings) { Bank.answer_one(_, hz, _) called }
  }

  count = trackers.list_howls(bank.settings, edit howls)
  bank.age()
  bank.answer_all(edit howls[..count])
  bank.aim()
}
