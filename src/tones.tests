import ./analyzer { Analyzer }
import ./sounds { mix, silence, tone }

fn tones_of(rate: SampleRate, samples: [F32], loud_db: Int = -20) -> List<Tone> {
  var analyzer = Analyzer.new(rate, -50, loud_db)
  analyzer.hear(samples)
  analyzer.analyze()
  analyzer.tones()
}

test "a tone has its pitch and its level in both windows, at any sample rate" {
  rate = each(8000, 44_100, 48_000, 48_200, 768_000)
  hz = each(60, 1013, 3900)
  expect tones_of(rate, tone(rate, 183, hz, -20.0)) is [found]
    and found.peak.hz == hz
    and (found.peak.level_db + 20.0).abs() < 0.1
    and (found.nearby_db + 20.0).abs() < 0.1
}

test "a tone is found 25 Hz from one that's 30 dB louder, at any point in their beat" {
  (hz, ms) = (each(1000..1006), each(170, 180, 190, 200))
  pair = mix(tone(8000, ms, hz, -30.0), tone(8000, ms, hz + 25, 0.0))
  expect tones_of(8000, pair, -30) is [faint, _]
    and (faint.peak.hz - hz).abs() <= 1
    and (faint.peak.level_db + 30.0).abs() < 0.5
}

test "a tone is found from 50 Hz up, and down to 10 dB below what's loud" {
  (hz, level_db, count) = each((50, -6.0, 1), (49, -6.0, 0), (1000, -29.0, 1), (1000, -31.0, 0))
  expect tones_of(8000, tone(8000, 170, hz, level_db)).size == count
}

test "a tone's side lobes aren't tones, however little counts as loud" {
  expect tones_of(8000, tone(8000, 170, each(1000..1006), 0.0), -200).size == 1
}

test "the short window shows a gap that the long one blurs" {
  sound = tone(8000, 110, 1000, -6.0) + silence(8000, 60)
  expect tones_of(8000, sound).any(found => found.peak.level_db > -9.0 and found.nearby_db < -99.0)
}
