// Measures tones that are too close in pitch to make a steady peak each.
//
// Two such tones beat, and their peak swells, splits and shifts. But the middle of their power
// hardly moves, and the way that it's spread about that middle shows where each of them is.

import ./peaks { Peak, unused_peak }
import ./spectrum { bin_width_hz, decibels, greatest, is_in_range, silence_db, to_pitch }
import ./units { SampleRate, far_below_ratio }
import ./windows { tone_variance, tone_width_hz }

// A hump in the spectrum that has a deep valley on each side. It may be one tone, or several.
pub data Cluster {
  // The middle of its power, with the level of all of it.
  middle: Peak,
  // The two tones that would spread their power as it does. For a lone tone, both are `middle`.
  low: Peak,
  high: Peak,
}

pub fn Cluster.lone(peak: Peak) -> Cluster { Cluster { middle: peak, low: peak, high: peak } }

pub const unused_cluster = Cluster.lone(unused_peak)

pub spec fn Cluster.is_in_range(self, rate: Int) -> Bool {
  is_in_range(@middle.hz, rate) and is_in_range(@low.hz, rate) and is_in_range(@high.hz, rate)
}

// Both valleys have to be this near to the top. Tones that are further apart make a peak each.
const reach_hz = 90.0
const valley_power_ratio = 100.0  // 20 dB

// A howling cluster is above the threshold, and is about the loudest, apart from sound that's far
// below it. It has to be followed through its beats' dips, but looking at anything fainter than
// this would only cost time.
const below_threshold_db = 20.0
const below_loudest_power_ratio = 10_000.0  // 40 dB

// A second tone with less of the power than this can't be told from noise.
const least_share = 0.03

// Writes the short spectrum's clusters from low to high, and returns how many there are.
pub fn find_clusters(
  powers: [F64],
  rate: SampleRate,
  threshold_db: Int,
  edit found: [Cluster],
) -> Size {
  require found.size >= powers.size

  claim result <= found.size and every i in 0..result { found[i].is_in_range(rate) }

  faintest = 10.0.pow((F64(threshold_db) - below_threshold_db) / 10.0)

  // The search goes downward, so that lower sound only counts once it's no longer far below.
  var count = 0, loudest = greatest(powers[powers.size / far_below_ratio..])
  for bin in reverse 1..powers.size - 1 {
    lowest_near = powers[bin / far_below_ratio]
    if lowest_near > loudest { loudest = lowest_near }

    (power, floor) = (powers[bin], max(faintest, loudest / below_loudest_power_ratio))
    if power < floor or power <= powers[bin - 1] or power < powers[bin + 1] { continue }

    if cluster_at(powers, bin, rate) is some(cluster) {
      found[count] = cluster
      count += 1
    }
  }

  found[..count].reverse()
  count
}

// Returns the cluster whose strongest bin is `top`, if there is one.
fn cluster_at(powers: [F64], top: Size, rate: SampleRate) -> Cluster? {
  require top < powers.size

  bin_hz = bin_width_hz(powers, rate)
  reach = (reach_hz / bin_hz).to_int_clamped(0, powers.size)
  first = try edge(powers, top, -1, reach)
  last = try edge(powers, top, 1, reach)
  hump = powers[first..=last]

  total = moment(hump, 0.0, 0)
  center = moment(hump, 0.0, 1) / total
  middle = Peak {
    hz: try to_pitch((F64(first) + center) * bin_hz, rate),
    level_db: decibels(total * bin_hz / tone_width_hz),
    octave_db: if 2 * last < powers.size {
      decibels(greatest(powers[2 * first..=2 * last]))
    } else {
      silence_db
    },
  }

  variance = moment(hump, center, 2) / total * bin_hz.powi(2) - tone_variance
  skew = moment(hump, center, 3) / total * bin_hz.powi(3)
  as_pair(middle, variance, skew, rate) else Cluster.lone(middle)
}

// Walks away from the top, and returns the last bin before the valley. A valley is two bins wide,
// since two tones can cancel in one.
fn edge(powers: [F64], top: Size, step: Int, reach: Size) -> Size? {
  require top < powers.size, step == 1 or step == -1

  claim if result is some(bin) { bin < powers.size and (bin - top) * step >= 0 }

  valley = powers[top] / valley_power_ratio
  for distance in 0..=reach {
    bin = top + distance * step
    if not 0 <= bin + 2 * step < powers.size or powers[bin] > powers[top] { return none }
    if max(powers[bin + step], powers[bin + 2 * step]) <= valley { return bin }
  }

  none
}

// Adds up the powers, each times its distance from `center` in bins, raised to `order`.
fn moment(powers: [F64], center: F64, order: i32) -> F64 {
  var sum = 0.0
  for bin, power in powers { sum += power * (F64(bin) - center).powi(order) }
  sum
}

// Returns the one pair of tones whose power has this middle, variance and skew.
fn as_pair(middle: Peak, variance: F64, skew: F64, rate: SampleRate) -> Cluster? {
  if variance <= 0.0 { return none }

  lean = skew / variance
  apart = (lean * lean + 4.0 * variance).sqrt()
  (below, above) = ((apart - lean) / 2.0, (apart + lean) / 2.0)
  if min(below, above) < least_share * apart { return none }

  // The stronger tone is the nearer to the middle.
  Cluster {
    middle,
    low: try part_of(middle, -below, above / apart, rate),
    high: try part_of(middle, above, below / apart, rate),
  }
}

fn part_of(whole: Peak, offset_hz: F64, share: F64, rate: SampleRate) -> Peak? {
  hz = try to_pitch(F64(whole.hz) + offset_hz, rate)
  Peak { ..whole, hz, level_db: whole.level_db + decibels(share) }
}
