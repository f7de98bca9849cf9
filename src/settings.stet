// What the crew can set.

import ./units { max_sample_rate, min_sample_rate }

// More cuts than this wouldn't fit side by side in the range of hearing.
export const most_cuts = 1000

pub data Settings {
  // In hertz, from 8,000 to 768,000.
  sample_rate: Int,
  // There are never more cuts than this. It can be from 0 to 1,000.
  max_cuts: Int = 12,
  // No cut is ever deeper than this. It has to be at least 1.
  max_depth_db: Int = 18,
  // A peak that's shorter than this never earns a cut.
  persistence_ms: Int = 200,
  // A peak that's quieter than this is left alone. A sine wave at full scale is 0 dB.
  threshold_db: Int = -50,
  // A steady peak that's at least this loud needn't be seen to grow, since it may have no room to.
  loud_db: Int = -20,
  // But it has to stay that loud for longer than this, or it's taken for a whistle.
  longest_whistle_ms: Int = 1500,
  // A cut keeps its depth for this long after its howl has stopped.
  hold_ms: Int = 10_000,
  // It then gives back a decibel each time that this has passed.
  release_ms_per_db: Int = 1000,
}

// A range of frequencies, including both ends. For a single frequency, make the two equal.
pub data Band { low_hz: Int, high_hz: Int }

pub table BadSettings | message: Str {
  sample_rate         | "the sample rate has to be from 8,000 to 768,000 Hz"
  max_cuts            | "the number of cuts has to be from 0 to 1,000"
  max_depth           | "the greatest depth has to be at least 1 dB"
  negative_time       | "a time can't be negative"
  band                | "a protected band can't begin below 0 Hz, or end before it begins"
}

// Returns the first thing that's wrong, or none if the settings can be used.
pub fn find_problem(settings: Settings, protected_bands: [Band]) -> BadSettings? {
  // A band that's back to front would protect nothing, and the crew wouldn't know.
  claim if result is none {
    every band in protected_bands { band.low_hz <= band.high_hz }
  }

  if not min_sample_rate <= settings.sample_rate <= max_sample_rate { return :sample_rate }
  if not 0 <= settings.max_cuts <= most_cuts { return :max_cuts }
  if settings.max_depth_db < 1 { return :max_depth }
  if settings.persistence_ms < 0 or settings.longest_whistle_ms < 0 { return :negative_time }
  if settings.hold_ms < 0 or settings.release_ms_per_db < 0 { return :negative_time }
  if not protected_bands.all(band => 0 <= band.low_hz <= band.high_hz) { return :band }
  none
}
