// Finds the loud tones in a window that's long enough to tell each from the sound beside it. In the
// short window, howls that are close in pitch run together, and so do a low howl and a surdo.

import ./peaks { Peak, peak_at, unused_peak }
import ./spectrum { bin_width_hz, decibels, greatest, is_in_range }
import ./units { Hertz, SampleRate }
import ./windows { tone_width_hz }

pub data Tone {
  // As the long window has it.
  peak: Peak,
  // The level of all that the short window has near its pitch. This shows the gaps and the strokes
  // that the long one blurs.
  nearby_db: F64,
}

pub const unused_tone = Tone { peak: unused_peak, nearby_db: 0.0 }

const nearby_hz = 35

// The short window finds no peaks much lower than this.
const lowest_hz = 50

// A loud tone has to be followed through its dips, but looking at anything fainter would only cost
// time.
const below_loud_db = 10.0

// The window gives each tone ripples on both sides, which are at least 58 dB below it.
const below_loudest_power_ratio = 100_000.0  // 50 dB

// Writes the tones from low to high, and returns how many there are.
pub fn find_tones(
  long_powers: [F64],
  short_powers: [F64],
  rate: SampleRate,
  loud_db: Int,
  edit found: [Tone],
) -> Size {
  require found.size >= long_powers.size

  claim result <= found.size and every i in 0..result { is_in_range(found[i].peak.hz, rate) }

  floor = max(
    10.0.pow((F64(loud_db) - below_loud_db) / 10.0),
    greatest(long_powers) / below_loudest_power_ratio,
  )
  var count = 0
  for bin in 1..long_powers.size - 1 {
    power = long_powers[bin]
    if power < floor or power <= long_powers[bin - 1] or power < long_powers[bin + 1] { continue }

    if peak_at(long_powers, bin, rate) is some(peak) and peak.hz >= lowest_hz {
      found[count] = Tone { peak, nearby_db: level_near(peak.hz, short_powers, rate) }
      count += 1
    }
  }

  count
}

fn level_near(hz: Hertz, powers: [F64], rate: SampleRate) -> F64 {
  bin_hz = bin_width_hz(powers, rate)
  first = (F64(hz - nearby_hz) / bin_hz).ceil().to_int_clamped(0, powers.size)
  end = (F64(hz + nearby_hz) / bin_hz).ceil().to_int_clamped(first, powers.size)
  decibels(powers[first..end].sum() * bin_hz / tone_width_hz)
}
