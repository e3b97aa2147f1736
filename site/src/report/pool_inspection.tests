import ../testing/samples { asking, on_avenue, pooled }
import ../world/evening { Evening, Request }
import ../world/streets { corner_at }

// They're in the pool that closes at second 20, and in no other.
fn in_second_pool(column: Int) -> Request { asking(12, column, for_match: 13, for_pickup: 588) }

// Two passengers ask in the second pool. Both are nearest to the rider at column 8, but only the
// first is within a kilometer of the one at column 2. A third is out of everyone's reach.
fn contested(city: City, radius: Int) -> Run {
  requests = [6, 9, 25].map(in_second_pool)
  evening = Evening.of(:dry, requests, [on_avenue(2), corner_at(0, 19), on_avenue(8)])
  Run(city, evening, pooled(radius, 10))
}

fn seconds(city: City, from: Int, to: Int) -> Int {
  city.meters(on_avenue(from), on_avenue(to)).ceil_div(8)
}

test "solving makes a match that taking requests in order misses" {
  city = City()
  run = contested(city, 1000)
  inspection = PoolInspection(city, run, number_at(run, 29))
  expect inspection.roll.at == 20 and inspection.extra_matches() == 1
  expect inspection.solved.seconds == seconds(city, 2, 6) + seconds(city, 8, 9)
  expect inspection.in_order.seconds == seconds(city, 8, 6)
  expect inspection.reachable_passengers() == [0, 1] and inspection.notable_riders() == [0, 2]
}

test "only the contested pool is a win, and there's none when nobody is in reach" {
  city = City()
  expect wins(city, contested(city, 1000)) == [20]
  expect wins(city, contested(city, 100)) == []
}

test "a pool with as many matches is a win if solving saves a minute, and not if it saves less" {
  city = City()

  // The lone rider is at column 8, and the second to ask is right there.
  (column, won) = each((6, false), (5, true))
  requests = [column, 8].map(origin => in_second_pool(origin))
  run = Run(city, Evening.of(:dry, requests, [on_avenue(8)]), pooled(2000, 10))
  expect PoolInspection(city, run, 2).seconds_saved() == seconds(city, 8, column)
  expect (seconds(city, 8, column) >= 60) == won and wins(city, run).has(20) == won
}

test "the table has a passenger's three nearest riders, and not the fourth" {
  city = City()
  starts = [3, 8, 1, 9, 6].map(column => on_avenue(column))
  run = Run(city, Evening.of(:dry, [in_second_pool(8)], starts), pooled(2000, 10))
  expect PoolInspection(city, run, 2).notable_riders() == [1, 3, 4]
}
