import ../dispatch/policy { Policy }
import ../testing/samples { pooled, run_of, small_run, usual }
import ../world/streets { corner_at }
import ./tally { Tally }

test "riders start at their corners, and stay where their last ride ended" {
  city = City()
  run = small_run(city)
  expect Scene.at(city, run, 0.0)
    == Scene { free: [city.position(corner_at(0, 7)), city.position(corner_at(6, 7))] }
  expect Scene.at(city, run, 500.0)
    == Scene { free: [city.position(corner_at(3, 7)), city.position(corner_at(8, 12))] }
}

test "a rider is tied to their passenger until that passenger cancels" {
  city = City()
  run = small_run(city)
  expect Scene.at(city, run, 79.5).driving_empty[0].passenger == city.position(corner_at(14, 7))

  after = Scene.at(city, run, 80.0)
  expect after.driving_empty[0].passenger is none
  expect after.cancellations.map(mark => (mark.request, mark.at))
    == [(1, city.position(corner_at(14, 7))), (2, city.position(corner_at(3, 7)))]
}

test "a passenger waits where they asked, and a cancellation's mark fades over the next minute" {
  city = City()
  run = small_run(city)
  expect Scene.at(city, run, 59.0).waiting
    == [Waiting { request: 2, at: city.position(corner_at(3, 7)) }]

  // One gives up at second 60, and the other cancels at 80.
  expect Scene.at(city, run, 110.0).cancellations.map(mark => mark.freshness.to_fixed(2))
    == ["0.50", "0.17"]
  expect Scene.at(city, run, 120.0).cancellations.map(mark => mark.request) == [1]
  expect Scene.at(city, run, 140.0).cancellations == []
}

test "a rider faces the next corner of their route, and moves between whole seconds" {
  city = City()
  run = small_run(city)
  expect Scene.at(city, run, 10.5).driving_empty[0].next == city.position(corner_at(7, 7))

  // The trip begins at second 56, and half a second is 4 meters.
  carrying = Scene.at(city, run, 56.5).carrying[0]
  expect carrying.next == city.position(corner_at(8, 8))
  expect carrying.at.distance_to(city.position(corner_at(8, 7))).to_fixed(1) == "4.0"
}

test "no rider ever jumps" {
  city = City()
  run = small_run(city)
  for second in 0..200 {
    for before in everyone(Scene.at(city, run, F64(second))) {
      expect everyone(Scene.at(city, run, F64(second + 1))).any(at => at.distance_to(before) < 9.0)
    }
  }
}

fn everyone(scene: Scene) -> List<Point> {
  scene.free + (scene.driving_empty + scene.carrying).map(rider => rider.at)
}

test "the map shows as many of each kind as the figures count" {
  city = City()
  policy = each(Policy.nearest_rider, pooled(1000, 20))
  run = run_of(usual, policy)
  for now in 0..=3600 by 97 {
    (scene, tally) = (Scene.at(city, run, F64(now) + 0.5), Tally.at(run, now))
    expect (scene.free.size, scene.driving_empty.size, scene.carrying.size, scene.waiting.size)
      == (
        tally.fleet.free(),
        tally.fleet.driving_empty,
        tally.fleet.carrying,
        tally.passengers.waiting,
      )
  }
}
