import ./sounds { level_of, silence, tone }

fn filtered(
  rate: SampleRate,
  hz: Hertz,
  take samples: List<F32>,
  depth_at_hop: fn(Int) -> Int,
) -> List<F32> {
  var notch = Notch.new()
  size = hop_size(rate)
  for hop in 0..samples.size / size {
    notch.aim(hz, depth_at_hop(hop), rate)
    notch.apply(edit samples[hop * size..(hop + 1) * size])
  }

  samples
}

// Returns how many decibels a tone loses, once the filter has settled.
fn loss_db(rate: SampleRate, cut_hz: Hertz, depth_db: Int, tone_hz: Int) -> F64 {
  -level_of(
    filtered(rate, cut_hz, tone(rate, 700, tone_hz, 0.0), _ => depth_db).last_items(rate / 2)
  )
}

test "a cut has its depth at its pitch, about 3 dB at its edges, and little a tone away" {
  (rate, hz) = each((8000, 100), (8000, 3500), (48_000, 1000), (44_100, 18_000))
  depth_db = each(1, 6, 18, 40)
  expect (loss_db(rate, hz, depth_db, hz) - F64(depth_db)).abs() < 0.01

  for side in [-1, 1] {
    expect 0.0 < loss_db(rate, hz, depth_db, hz + side * width_hz(hz) / 2) < min(F64(depth_db), 3.3)
    expect 0.0 < loss_db(rate, hz, depth_db, hz + side * width_hz(hz) * 3) < 0.2
  }
}

test "each depth is reached in one hop, and never passed" {
  (from_db, to_db) = (each(0, 5, 60), each(0..=24))
  output =
    filtered(8000, 2000, tone(8000, 220, 2000, 0.0), hop => if hop < 20 { from_db } else { to_db })

  // The glide is from sample 1600 to 1680, and a cycle has 4 samples.
  expect (level_of(output[1680..]) + F64(to_db)).abs() < 0.01
  for cycle in output[1600..].chunks(4) {
    expect F64(min(from_db, to_db)) - 0.01 < -level_of(cycle) < F64(max(from_db, to_db)) + 0.01
  }
}

test "a glide ends on its depth at any rate, however deep the cut and faint the tone" {
  rate = each(22_050, 44_100, 96_000)
  (depth_db, level_db) = each((3, 0.0), (60, 0.0), (18, -140.0))
  size = hop_size(rate)
  input = tone(rate, 80, 5000, level_db)[..7 * size]
  output = filtered(rate, 5000, input, hop => if hop < 5 { 0 } else { depth_db })
  loss = level_of(input[6 * size..]) - level_of(output[6 * size..])
  expect (loss - F64(depth_db)).abs() < 0.01
}

test "silence empties a filter, before its numbers get so small that they're slow" {
  var notch = Notch.new()
  for hop in 0..200 {
    notch.aim(1000, 18, 8000)
    var samples = List.filled(80, F32(Int(hop == 0)))
    notch.apply(edit samples)
  }

  expect notch.band == 0.0 and notch.low == 0.0
}

test "a cut comes and goes without a click" {
  samples =
    filtered(48_000, 130, tone(48_000, 400, 130, 0.0), hop => if 11 <= hop < 29 { 40 } else { 0 })

  // The tone's own steepest step is 0.017.
  for at in 1..samples.size { expect (samples[at] - samples[at - 1]).abs() < 0.018 }
}

test "a filter that's retuned in mid-glide goes on as if it had always had that pitch" {
  var retuned = Notch.new(), twin = Notch.new(), start_of_hop = copy silence(48_000, 10)[..200]
  retuned.aim(each(950, 1050), 18, 48_000)
  twin.aim(1000, 18, 48_000)
  retuned.apply(edit start_of_hop)
  twin.apply(edit start_of_hop)

  retuned.retune(1000, 48_000)
  rest_of_hop = tone(48_000, 10, 1000, 0.0)[200..]
  expect retuned.output_for(rest_of_hop) == twin.output_for(rest_of_hop)
}

test "retuning makes no burst, even with a sound at half the rate" {
  (from_hz, to_hz) = each((100, 95), (1000, 1050), (3990, 3791), (3999, 3799), (3809, 3999))
  tone_hz = each(0, from_hz, to_hz, 4000)
  var notch = Notch.new()
  for hop in 0..110 {
    notch.aim(if hop <= 100 { from_hz } else { to_hz }, 40, 8000)
    if hop == 100 { notch.retune(to_hz, 8000) }

    var samples =
      List.filled_by(80, at => F32((pi * F64(tone_hz * (80 * hop + at)) / 4000.0).cos()))
    notch.apply(edit samples)

    // What the filter held rings out at the new pitch, and beats with a tone at the old one.
    if hop >= 100 { expect samples.all(sample => sample.abs() < 1.5) }
  }
}
