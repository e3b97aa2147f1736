import ./streets { corner_at }

fn length(path: [Point]) -> F64 {
  var total = 0.0
  for i in 1..path.size { total += path[i - 1].distance_to(path[i]) }

  total
}

test "every corner is on the map, and can be reached from every other" {
  city = City()
  expect city.distances.all(meters => meters < 10_000)
  expect city.positions.all(at => 0.0 < at.x < streets.width and 0.0 < at.y < streets.height)
}

test "no street gives a shortcut, and distances are the same both ways" {
  city = City()
  for street in streets.all() {
    meters = city.position(street.from).distance_to(city.position(street.to))
    for start in 0..corner_count {
      expect F64((city.meters(start, street.from) - city.meters(start, street.to)).abs()) <= meters
      expect city.meters(start, street.to) == city.meters(street.to, start)
    }
  }
}

// Only the shortest distances can meet this. There's just one city, so it's all of them.
test "from any corner to any other, the distance is that of the best street in" {
  city = City()
  var ways_in = List.filled(corner_count, List<(Corner, Int)>())
  for street in streets.all() {
    meters = streets.position(street.from).distance_to(streets.position(street.to))
    whole = meters.floor().to_int() else panic("a street has no length")
    expect whole > 0
    ways_in[street.to].push((street.from, whole))
    ways_in[street.from].push((street.to, whole))
  }

  for start in 0..corner_count {
    for end, ways in ways_in {
      least = ways.map(((from, meters)) => city.meters(start, from) + meters).min()
      expect (if end == start { some(0) } else { least }) == city.meters(start, end)
    }
  }
}

test "a route keeps to the streets, and is as long as its distance says" {
  city = City()
  joined = Set.of(streets.all().map(street => (Int(street.from), Int(street.to))))
  for from in 0..corner_count by 7 {
    to = (from * 31 + 5) % corner_count
    route = city.route(from, to)
    expect route.first() == from and route.last() == to
    for i in 1..route.size {
      expect joined.has((min(route[i - 1], route[i]), max(route[i - 1], route[i])))
    }

    // Each street's length is cut to whole meters.
    drawn = length(route.map(corner => city.position(corner)))
    expect 0.0 <= drawn - F64(city.meters(from, to)) < F64(route.size)
  }
}

test "crossing the river takes a bridge" {
  city = City()
  expect city.meters(corner_at(15, 7), corner_at(16, 7)) < 450
  expect city.meters(corner_at(15, 9), corner_at(16, 9)) > 1100
}

test "a rider partway along a street is between its corners" {
  city = City()
  (from, next, to) = (corner_at(2, 7), corner_at(3, 7), corner_at(6, 7))
  path = city.path_ahead(from, to, 50.0)
  expect (path[0].distance_to(city.position(from)) - 50.0).abs() < 1.0
  expect path[1] == city.position(next) and path.size == 5
  expect city.corner_after(from, to, 50) == next and city.corner_after(from, to, 0) == from
  expect city.path_ahead(from, to, 9000.0) == [city.position(to)]
  expect city.path_ahead(to, to, 0.0) == [city.position(to)]
}
