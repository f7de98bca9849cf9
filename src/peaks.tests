import ./analyzer { Analyzer }
import ./sounds { hiss, mix, partial, silence, tone }

fn peaks_of(rate: SampleRate, samples: [F32]) -> List<Peak> {
  var analyzer = Analyzer.new(rate, -50, -20)
  analyzer.hear(samples)
  analyzer.analyze()
  analyzer.peaks()
}

test "a tone is one peak, with its pitch and its level, at any sample rate" {
  rate = each(8000, 22_050, 44_100, 48_000, 34_100, 34_101, 768_000)
  hz = each(100, 441, 1013, 3900)
  peaks = peaks_of(rate, tone(rate, 73, hz, -20.0)).filter(peak => peak.level_db > -50.0)
  expect peaks.size == 1
  expect (peaks[0].hz - hz).abs() <= 1 and (peaks[0].level_db + 20.0).abs() < 0.4
}

test "tones are found among others, and under hiss" {
  tones = mix(tone(16_000, 60, 1000, -20.0), tone(16_000, 60, 1120, -26.0))
  peaks = peaks_of(16_000, mix(tones, hiss(16_000, 60, -50.0)))
  expect peaks.filter(peak => peak.level_db > -50.0).map(peak => peak.hz) == [1000, 1120]
}

test "a tone is found down to -120 dB" {
  expect peaks_of(8000, tone(8000, 60, 1000, -119.0)).size == 1
  expect peaks_of(8000, tone(8000, 60, 1000, -121.0)).size == 0
}

test "a tone is a peak if it's well over 12 dB above a broad sound, but not if it's under that" {
  (level_db, is_peak) = each((-14.0, true), (-32.0, false))

  // This click's spectrum is level, at -30 dB.
  var samples = tone(8000, 60, 1000, level_db)
  samples[240] += 3.8
  expect peaks_of(8000, samples).any(peak => peak.hz == 1000) == is_peak
}

test "a peak knows the level an octave above it, wherever it falls between bins" {
  hz = each(200, 1000, 1800) + each(0..16)
  peaks = peaks_of(8000, mix(tone(8000, 60, hz, -10.0), tone(8000, 60, 2 * hz, -30.0)))
  expect peaks.max_by(peak => peak.level_db) is some(peak) and (peak.octave_db + 30.0).abs() < 1.5
}

test "a tone has no side lobes until its skirt ends, just over 33 Hz away" {
  (apart, is_side_lobe) = each((17, false), (33, false), (34, true))
  peak = Peak { hz: 1000 + each(-1, 1) * apart, level_db: -40.0 }
  expect peak.may_be_side_lobe_of(Peak { hz: 1000, level_db: 0.0 }) == is_side_lobe
}

test "silence, a click and a fast sweep have no narrow peak" {
  var samples = silence(16_000, 60)
  expect peaks_of(16_000, samples) == []

  samples[480] = 1.0
  expect peaks_of(16_000, samples) == []

  sweep = partial(16_000, 60, time => 500.0 + 20_000.0 * time, _ => -6.0)
  expect peaks_of(16_000, sweep).all(peak => peak.level_db < -60.0)
}

test "a tone that nobody can hear isn't a peak" {
  expect peaks_of(48_000, tone(48_000, 60, 20_000, -6.0)).any(peak => peak.hz == 20_000)
  expect peaks_of(48_000, tone(48_000, 60, 20_002, -6.0)).all(peak => peak.level_db < -30.0)
  expect peaks_of(96_000, tone(96_000, 60, 25_000, -6.0)) == []
}
