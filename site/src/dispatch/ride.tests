import ../testing/samples { asking }
import ../world/streets { corner_at }
import ../world/weather { Storm }

// The rider is eight blocks west of the passenger, along one avenue.
fn sent(city: City, storm: Storm, now: Int, patience: Int) -> Match {
  request = asking(now, 8, for_match: 1, for_pickup: patience)
  send(city, Evening.of(storm, [request], []), 4, corner_at(0, 7), 0, now)
}

expect seconds_to_ride(800, 480) == 100 and seconds_to_ride(801, 480) == 101
expect seconds_to_ride(0, 480) == 0

test "a rider fetches the passenger at 8 meters a second, and takes them where they asked" {
  city = City()
  made = sent(city, :dry, 50, 600)
  trip = made.trip else panic("it was cancelled")
  expect made.pickup_meters == city.meters(corner_at(0, 7), corner_at(8, 7))
  expect made.pickup_seconds == made.pickup_meters.ceil_div(8)
  expect trip.departs == 50 + made.pickup_seconds and trip.to == corner_at(8, 12)
  expect made.ends_at() == trip.departs + trip.meters.ceil_div(8)
}

test "a downpour slows a rider to 6 meters a second" {
  made = sent(City(), :downpour, 1000, 600)
  expect made.pickup_seconds == made.pickup_meters.ceil_div(6)
}

test "each leg is ridden at the speed of when it begins, as the rain comes and as it goes" {
  // The monsoon builds from 600 to 780 and eases from 2700 to 3000, and these pickups span that.
  (now, approach_speed, trip_speed) = each((600, 480, 312), (2700, 312, 480))
  made = sent(City(), :monsoon, now, 600)
  trip = made.trip else panic("it was cancelled")
  expect trip.departs == now + (made.pickup_meters * 60).ceil_div(approach_speed)
  expect trip.arrives == trip.departs + (trip.meters * 60).ceil_div(trip_speed)
}

test "a rider who arrives at the last second gets the trip, and one a second later doesn't" {
  city = City()
  needed = sent(city, :dry, 0, 600).pickup_seconds
  expect sent(city, :dry, 0, needed).trip is not none
  expect sent(city, :dry, 0, needed - 1).trip is none
}

test "when the passenger cancels, the rider stops at the next corner" {
  city = City()

  // A minute is 480 meters, which is partway along the third block.
  made = sent(city, :dry, 0, 60)
  expect made.trip is none and made.approach.to == corner_at(3, 7)
  expect made.ends_at() == city.meters(corner_at(0, 7), corner_at(3, 7)).ceil_div(8)
  expect made.pickup_meters > 1500
}
