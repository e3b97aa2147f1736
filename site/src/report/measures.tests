import ../testing/samples { asking, on_avenue, pooled, run_of, small_run, usual }
import ../world/city { City }
import ../world/evening { Evening }

test "those who cancel or give up have no part in the wait" {
  // The only one who's carried asks at second 10, and is picked up at 56.
  expect Figures.at_end(small_run(City()))
    == Figures { trips: 1, cancellations: 2, empty_km: 1, wait: 46 }
}

// Everyone has a rider at their own corner, so they wait only for the next pool to close.
fn wait_of(asked_at: [Int]) -> Int {
  requests = asked_at.map(at => asking(at, 8, for_match: 70, for_pickup: 400))
  evening = Evening.of(:dry, requests, List.filled(asked_at.size, on_avenue(8)))
  Figures.at_end(Run(City(), evening, pooled(400, 60))).wait
}

test "the wait starts at the request, and its mean is to the nearest second, halves up" {
  expect wait_of([50, 49]) == 11 and wait_of([49, 48]) == 12
  expect wait_of([50, 50, 49]) == 10 and wait_of([50, 49, 49]) == 11
}

test "someone who's picked up at 18:00 sharp counts" { expect wait_of([50, 3570]) == 20 }

test "on the usual evening, the smallest radius cuts empty driving and the wait, and adds no trips" {
  expect Figures.at_end(run_of(usual, :nearest_rider))
    == Figures { trips: 859, cancellations: 382, empty_km: 1596, wait: 177 }
  expect Figures.at_end(run_of(usual, pooled(400, 1)))
    == Figures { trips: 853, cancellations: 447, empty_km: 174, wait: 34 }
}

test "more trips is better, and less of the others, and a tie is neither" {
  expect Measure.all.map(measure => measure.is_better(2, 1)) == [true, false, false, false]
  expect Measure.all.map(measure => measure.is_better(1, 2)) == [false, true, true, true]
  expect not Measure.all.any(measure => measure.is_better(1, 1))
}
