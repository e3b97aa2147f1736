import ../dispatch/policy { Settings }
import ../testing/samples { small_run }
import ../world/city { City }

test "each passenger's fate under one policy is set beside the other's" {
  city = Frozen.of(City())

  // Within 700 m, the second passenger has no rider, which leaves one free for the third. That
  // rider takes 75 seconds to cover 596 m.
  fates =
    of_everyone(Comparison(city, small_run(city).evening, Settings { radius: 700, window: 10 }))
  expect fates.map(row => (row.number, row.asked_at)) == [(1, 10), (2, 20), (3, 30)]
  expect fates.map(row => row.served_by) == [:both, :neither, :only_pooled]
  expect fates.map(row => row.nearest.stage) == [:completed, :canceled, :gave_up]
  expect fates.map(row => row.nearest.wait) == [some(46), some(60), some(30)]
  expect fates.map(row => row.pooled.wait) == [some(46), some(30), some(75)]
}

expect served_by(:completed, :gave_up) == :only_nearest
expect served_by(:canceled, :riding) == :unfinished
