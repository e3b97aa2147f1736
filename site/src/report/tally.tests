import ../dispatch/policy { Policy, no_limit, no_wait }
import ../testing/samples { pooled, run_of, small_run, usual }
import ../world/city { City }
import ./stage { Stage }

// In the small run, at 8 meters a second:
// - Rider 1 is sent 362 m at second 10, picks up at 56, and ends a 965 m trip at 177.
// - Rider 0 is sent 2,709 m at second 20, is canceled at 80, and stops after 596 m, at 95.
// - The third passenger asks at 30, and gives up at 60.

fn stages(run: Run, request: Size, times: [Int]) -> List<Stage> {
  times.map(now => stage.of_passenger(run, request, now))
}

test "each passenger's stage changes at the right second" {
  run = small_run(City())
  expect stages(run, 0, [9, 10, 55, 56, 176, 177])
    == [:yet_to_ask, :rider_coming, :rider_coming, :riding, :riding, :completed]
  expect stages(run, 1, [20, 79, 80]) == [:rider_coming, :rider_coming, :canceled]
  expect stages(run, 2, [29, 30, 59, 60]) == [:yet_to_ask, :waiting, :waiting, :gave_up]
}

test "the figures partway through and at the end are those worked out by hand" {
  run = small_run(City())
  during = Tally.at(run, 58)
  expect during.passengers == Passengers { requested: 3, waiting: 1, under_way: 2 }
  expect (during.fleet.carrying, during.fleet.driving_empty, during.fleet.free()) == (1, 1, 0)
  expect during.fleet.empty_meters == 362.0 + 596.0 * 38.0 / 75.0

  after = Tally.at(run, 177)
  expect after.passengers == Passengers { requested: 3, completed: 1, gave_up: 1, canceled: 1 }
  expect after.fleet.free() == 2 and after.fleet.average_pickup() == 193
  expect (after.fleet.empty_meters, after.fleet.carrying_meters) == (958.0, 965.0)
  expect (after.fleet.empty_km(), after.fleet.empty_percent()) == (1, 50)
}

test "a rider whose passenger canceled is driving empty until the next corner" {
  run = small_run(City())
  expect Tally.at(run, 94).fleet.driving_empty == 1 and Tally.at(run, 95).fleet.driving_empty == 0
}

test "before anyone has moved, there's no average and no share" {
  fleet = Tally.at(small_run(City()), 0).fleet
  expect fleet.average_pickup() is none and fleet.empty_percent() is none
}

test "in a downpour, the nearest-rider fleet is fully busy and mostly empty" {
  fleet = Tally.at(run_of(usual, :nearest_rider), 2100).fleet
  expect fleet.free() == 0 and fleet.driving_empty > 2 * fleet.carrying
}

test "with no radius, a short wait serves more people than none, or than a long one" {
  served = [no_wait, 20, 60].map(window => {
    run = run_of(usual, pooled(no_limit, window))
    Tally.at(run, hour).passengers.completed
  })

  expect served[1] > served[0] and served[1] > served[2]
}

test "a history's riders and passengers agree at every step" {
  policy = each(Policy.nearest_rider, pooled(1500, 10))
  steps = history(run_of(usual, policy))
  expect steps.size == 121
  for step in steps {
    (fleet, passengers) = (step.fleet, step.passengers)
    expect fleet.free() >= 0 and fleet.carrying <= passengers.under_way
    expect passengers.under_way <= fleet.carrying + fleet.driving_empty
    expect fleet.matches == passengers.under_way + passengers.completed + passengers.canceled
  }
}
