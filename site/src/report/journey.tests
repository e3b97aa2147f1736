import ../testing/samples { pooled, run_of, small_run, usual }
import ../world/streets { corner_at }
import ../world/weather { Second }

test "a journey's route leads to the passenger, then to their destination, and then ends" {
  city = City()
  run = small_run(city)
  expect Journey.at(city, run, 0, 30.0).route.last() == city.position(corner_at(8, 7))
  expect Journey.at(city, run, 0, 56.0).route.first() == city.position(corner_at(8, 7))
  expect Journey.at(city, run, 0, 56.0).route.last() == city.position(corner_at(8, 12))
  expect Journey.at(city, run, 0, 177.0).route == [] and Journey.at(city, run, 1, 80.0).route == []
}

test "a click picks a passenger or their rider, and only while they're on the map" {
  city = City()
  run = small_run(city)
  expect pick(city, run, 40.0, city.position(corner_at(3, 7))) == 2
  expect pick(city, run, 40.0, city.position(corner_at(14, 7))) == 1
  expect pick(city, run, 40.0, city.position(corner_at(1, 7))) == 1
  expect pick(city, run, 40.0, city.position(corner_at(20, 18))) is none
  expect pick(city, run, 140.0, city.position(corner_at(14, 7))) is none
}

test "a click on a cross picks whoever canceled, as does one on the rider whom they left" {
  city = City()
  run = small_run(city)

  // The third passenger gives up at second 60. The second cancels at 80, and their rider rides on
  // to the corner of column 3.
  expect pick(city, run, 100.0, city.position(corner_at(14, 7))) == 1
  expect pick(city, run, 100.0, city.position(corner_at(3, 7))) == 2
  expect pick(city, run, 81.0, Scene.at(city, run, 81.0).driving_empty[0].at) == 1
}

test "a click has to be within 250 meters, and a passenger who's riding is where their rider is" {
  city = City()
  run = small_run(city)
  waiting = city.position(corner_at(3, 7))
  expect pick(city, run, 40.0, Point { ..waiting, y: waiting.y + 249.0 }) == 2
  expect pick(city, run, 40.0, Point { ..waiting, y: waiting.y + 251.0 }) is none
  expect pick(city, run, 170.0, city.position(corner_at(8, 12))) == 0
  expect pick(city, run, 170.0, city.position(corner_at(8, 7))) is none
}

// Every mark that's drawn for a passenger or for a busy rider.
fn marks(drawn: Scene) -> List<Point> {
  drawn.waiting.map(waiting => waiting.at)
    + drawn.cancellations.map(cross => cross.at)
    + drawn.driving_empty.filter_map(rider => rider.passenger)
    + (drawn.driving_empty + drawn.carrying).map(rider => rider.at)
}

// The passenger's rider is at that point, or they asked there and haven't been picked up.
fn is_theirs(city: City, run: Run, request: Size, clock: F64, point: Point) -> Bool {
  asked = run.evening.requests[request]
  is_at_origin = city.position(asked.origin) == point and F64(asked.at) <= clock
  made = run.ledger.match_for(request) else return is_at_origin
  (is_at_origin and (made.trip is none or clock < F64(made.approach.arrives)))
    or (F64(made.made_at()) <= clock < F64(made.ends_at())
      and path_ahead(city, run, made, clock)[0] == point)
}

test "a click right on any mark picks someone whose mark is there" (left: Second, is_pooled: Bool) {
  set_time_limit(120s)
  city = City()
  run = run_of(usual, if is_pooled { pooled(700, 45) } else { :nearest_rider })

  // Small numbers are drawn most often, and the map is fuller late in the hour.
  clock = F64(3600 - left) - 0.25
  for mark in marks(Scene.at(city, run, clock)) {
    expect pick(city, run, clock, mark) is some(request)
      and is_theirs(city, run, request, clock, mark)
  }
}
