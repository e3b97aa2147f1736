import ../dispatch/policy { Settings }
import ../world/evening { Evening, Request }
import ../world/streets { corner_at }

// Two passengers ask in the second pool. Both are nearest to the rider at column 8, but only the
// first is within a kilometer of the one at column 2. A third is out of everyone's reach.
fn contested(city: City, radius: Int) -> Run {
  requests = [6, 9, 25].map(column => Request {
    at: 12,
    origin: corner_at(column, 7),
    destination: corner_at(8, 12),
    match_by: 25,
    pickup_by: 600,
  })

  evening = Evening.of(:dry, requests, [corner_at(2, 7), corner_at(0, 19), corner_at(8, 7)])
  Run(city, evening, :pooled(Settings { radius, window: 10 }))
}

fn seconds(city: City, from: Int, to: Int) -> Int {
  city.meters(corner_at(from, 7), corner_at(to, 7)).ceil_div(8)
}

test "solving makes a match that taking requests in order misses" {
  city = City()
  run = contested(city, 1000)
  study = PoolStudy(city, run, number_at(run, 29))
  expect study.roll.at == 20 and study.extra_matches() == 1
  expect study.solved.seconds == seconds(city, 2, 6) + seconds(city, 8, 9)
  expect study.in_order.seconds == seconds(city, 8, 6)
  expect study.reachable_passengers() == [0, 1] and study.notable_riders() == [0, 2]
}

test "only the contested pool is a win, and there's none when nobody is in reach" {
  city = City()
  expect wins(city, contested(city, 1000)) == [20]
  expect wins(city, contested(city, 100)) == []
}
