import ./sounds { hiss, mix, partial, tone }

fn peaks_of(rate: SampleRate, samples: [F32]) -> List<Peak> {
  var analyzer = Analyzer.new(rate, -50)
  analyzer.hear(samples)
  analyzer.analyze()
  analyzer.peaks()
}

test "a tone is one peak, with its pitch and its level, at any sample rate" {
  rate = each(8000, 22_050, 44_100, 48_000, 34_100, 34_101, 768_000)
  hz = each(100, 441, 1013, 3900)
  peaks = peaks_of(rate, tone(rate, 73, hz, -20.0)).filter(peak => peak.level_db > -50.0)
  expect peaks.size == 1
  expect (peaks[0].hz - hz).abs() <= 1 and (peaks[0].level_db + 20.0).abs() < 0.4
}

test "tones are found among others, and under hiss" {
  tones = mix(tone(16_000, 60, 1000, -20.0), tone(16_000, 60, 1120, -26.0))
  peaks = peaks_of(16_000, mix(tones, hiss(16_000, 60, -50.0)))
  expect peaks.filter(peak => peak.level_db > -50.0).map(peak => peak.hz) == [1000, 1120]
}

test "silence, a click and a fast sweep have no narrow peak" {
  var samples = List.filled(960, F32(0))
  expect peaks_of(16_000, samples) == []

  samples[480] = 1.0
  expect peaks_of(16_000, samples) == []

  sweep = partial(16_000, 60, time => 500.0 + 20_000.0 * time, _ => -6.0)
  expect peaks_of(16_000, sweep).all(peak => peak.level_db < -60.0)
}

test "a tone that nobody can hear isn't a peak" {
  expect peaks_of(48_000, tone(48_000, 60, 20_000, -6.0)).any(peak => peak.hz == 20_000)
  expect peaks_of(48_000, tone(48_000, 60, 20_002, -6.0)).all(peak => peak.level_db < -30.0)
  expect peaks_of(96_000, tone(96_000, 60, 25_000, -6.0)) == []
}

test "a sample that isn't finite doesn't hide a tone" {
  var samples = tone(16_000, 60, 1000, -20.0)
  samples[300] = each(F32.nan(), F32.infinity())
  expect peaks_of(16_000, samples).any(peak => peak.hz == 1000)
}
