import ../dispatch/policy { Settings, no_limit }
import ../world/city { City }
import ../world/evening { Evening, Request }
import ../world/streets { corner_at }
import ./samples { downpour_run, small_run }

test "those who cancel or give up have no part in the wait" {
  // The only one who's carried asks at second 10, and is picked up at 56.
  expect Figures.at_end(small_run(City()))
    == Figures { trips: 1, cancellations: 2, empty_km: 1, wait: 46 }
}

// Everyone has a rider at their own corner, so they wait only for the next pool to close.
fn wait_of(asked_at: [Int]) -> Int {
  (origin, destination) = (corner_at(8, 7), corner_at(8, 12))
  requests =
    asked_at.map(at => Request { at, origin, destination, match_by: at + 70, pickup_by: at + 400 })
  evening = Evening.of(:dry, requests, List.filled(asked_at.size, origin))
  Figures.at_end(Run(City(), evening, :pooled(Settings { radius: 400, window: 60 }))).wait
}

test "the wait starts at the request, and its mean is to the nearest second, halves up" {
  expect wait_of([50, 49]) == 11 and wait_of([49, 48]) == 12
  expect wait_of([50, 50, 49]) == 10 and wait_of([50, 49, 49]) == 11
}

test "someone who's picked up at 18:00 sharp counts" { expect wait_of([50, 3570]) == 20 }

test "the figures of the usual evening are the ticket's" {
  city = City()
  expect Figures.at_end(downpour_run(city, :nearest_rider))
    == Figures { trips: 859, cancellations: 382, empty_km: 1596, wait: 177 }
  expect Figures.at_end(downpour_run(city, :pooled(Settings { radius: 400, window: 1 })))
    == Figures { trips: 853, cancellations: 447, empty_km: 174, wait: 34 }
}

test "more trips is better, and less of the others, and a tie is neither" {
  expect Measure.all.map(measure => measure.is_better(2, 1)) == [true, false, false, false]
  expect Measure.all.map(measure => measure.is_better(1, 2)) == [false, true, true, true]
  expect not Measure.all.any(measure => measure.is_better(1, 1))
}
