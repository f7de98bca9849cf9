// The running average that the trackers keep of a pitch, a level or a vote.

import ./timing { Age }

// Takes in the latest of `count` values. The first few count equally. After that, each new one has
// `least_weight` of the say, so the old ones are slowly forgotten.
pub fn update_average(edit average: F64, latest: F64, count: Age, least_weight: F64) {
  average += (latest - average) * max(least_weight, 1.0 / F64(count))
}

test "an average is the mean at first, and then gives each new value its least weight" {
  var average = 99.0, averages = List<F64>()
  for index, latest in [8.0, 4.0, 0.0, 0.0, 7.0] {
    update_average(edit average, latest, index + 1, 0.25)
    averages.push(average)
  }

  expect averages == [8.0, 6.0, 4.0, 3.0, 4.0]
}
