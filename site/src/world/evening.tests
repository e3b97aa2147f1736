import ../testing/samples { usual }

test "a day's requests are the same every time, whatever the size of the fleet" {
  city = City()
  requests = Evening(city, usual).requests
  expect Evening(city, usual).requests == requests
  expect Evening(city, Scenario { ..usual, fleet_size: 60 }).requests == requests
  expect Evening(city, Scenario { ..usual, day: 2 }).requests != requests
}

test "requests come in at the rate that the weather sets" {
  city = City()
  for storm in Storm.all {
    var before_rain = 0, in_rain = 0
    for day in 1..=20 {
      requests = Evening(city, Scenario { ..usual, storm, day }).requests
      before_rain += requests.count(request => request.at < 600)
      in_rain += requests.count(request => 1200 <= request.at < 1800)
    }

    // Twenty days of ten minutes each.
    dry = 200.0 * dry_requests_a_minute
    wet = dry * F64(100 + storm.extra_demand_percent) / 100.0
    expect 0.95 * dry < F64(before_rain) < 1.05 * dry
    expect 0.95 * wet < F64(in_rain) < 1.05 * wet
  }
}

test "every request is within the hour, and for a trip of a usual length" {
  city = City()
  for request in Evening(city, usual).requests {
    expect 0 <= request.at < 3600
    expect 700 <= city.meters(request.origin, request.destination) <= 2400
  }
}

test "passengers are as patient as How it works says" {
  requests = Evening(City(), usual).requests
  for_match = requests.map(request => request.match_by - request.at)
  expect for_match.min() == 30 and for_match.max() == 75
  expect requests.all(request => 6 * 60 <= request.pickup_by - request.at <= 13 * 60)
}
