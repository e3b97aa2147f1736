import ../world/streets { corner_at }
import ./samples { small_run }
import ./scene { Scene }

test "a journey's route leads to the passenger, then to their destination, and then ends" {
  city = City()
  run = small_run(city)
  expect Journey.at(city, run, 0, 30.0).route.last() == city.position(corner_at(8, 7))
  expect Journey.at(city, run, 0, 56.0).route.first() == city.position(corner_at(8, 7))
  expect Journey.at(city, run, 0, 56.0).route.last() == city.position(corner_at(8, 12))
  expect Journey.at(city, run, 0, 177.0).route == [] and Journey.at(city, run, 1, 80.0).route == []
}

test "a click picks a passenger or their rider, and only while they're on the map" {
  city = City()
  run = small_run(city)
  expect pick(city, run, 40.0, city.position(corner_at(3, 7))) == 2
  expect pick(city, run, 40.0, city.position(corner_at(14, 7))) == 1
  expect pick(city, run, 40.0, city.position(corner_at(1, 7))) == 1
  expect pick(city, run, 40.0, city.position(corner_at(20, 18))) is none
  expect pick(city, run, 140.0, city.position(corner_at(14, 7))) is none
}

test "a click on a cross picks whoever canceled, as does one on the rider whom they left" {
  city = City()
  run = small_run(city)

  // The third passenger gives up at second 60. The second cancels at 80, and their rider rides on
  // to the corner of column 3.
  expect pick(city, run, 100.0, city.position(corner_at(14, 7))) == 1
  expect pick(city, run, 100.0, city.position(corner_at(3, 7))) == 2
  expect pick(city, run, 81.0, Scene.at(city, run, 81.0).driving_empty[0].at) == 1
}

test "a click has to be within 250 meters, and a passenger who's riding is where their rider is" {
  city = City()
  run = small_run(city)
  waiting = city.position(corner_at(3, 7))
  expect pick(city, run, 40.0, Point { ..waiting, y: waiting.y + 249.0 }) == 2
  expect pick(city, run, 40.0, Point { ..waiting, y: waiting.y + 251.0 }) is none
  expect pick(city, run, 170.0, city.position(corner_at(8, 12))) == 0
  expect pick(city, run, 170.0, city.position(corner_at(8, 7))) is none
}
