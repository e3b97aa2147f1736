import random
import ./nearest
import ./pool { PickupSeconds, match_count }

fn seconds_of(pool: Pool, chosen: Plan) -> Int {
  var total = 0
  for passenger, choice in chosen {
    rider = choice else continue
    total += pool.pickups[passenger][rider] else panic("a match is out of reach")
  }

  total
}

// Tries every plan for the passengers from this one on, and gives the best count and total.
fn by_trying_all(pool: Pool, passenger: Int, taken: List<Int>) -> (Int, Int) {
  if passenger == pool.pickups.size { return (0, 0) }
  var best = by_trying_all(pool, passenger + 1, taken)
  for rider, pickup in pool.pickups[passenger] {
    seconds = pickup else continue
    if taken.has(rider) { continue }
    (count, total) = by_trying_all(pool, passenger + 1, taken + [rider])
    if (-(count + 1), total + seconds) < (-best.0, best.1) { best = (count + 1, total + seconds) }
  }

  best
}

// A short `longest` makes many ties.
fn random_pool(seed: Int, longest: Int) -> Pool {
  var rng = random.new(seed)
  (passengers, riders, reach) = (rng.below(7), rng.below(7), rng.float())
  var pickups = List<List<PickupSeconds?>>()
  for _ in 0..passengers {
    var row = List<PickupSeconds?>()
    for _ in 0..riders {
      row.push(if rng.chance(reach) { rng.below(longest + 1) } else { none })
    }

    pickups.push(row)
  }

  Pool { rider_count: riders, pickups }
}

test "the first passenger gives up the nearest rider, so that the second has one too" {
  pool = Pool { rider_count: 2, pickups: [[90, 60], [none, 70]] }
  expect plan(pool) == [some(0), some(1)]
  expect match_count(nearest.plan(pool)) == 1
}

test "one more match is worth the longest of pickups" {
  pool = Pool {
    rider_count: 3,
    pickups: [[0, 86_400, none], [none, 0, 86_400], [86_400, none, none]],
  }

  expect plan(pool) == [some(1), some(2), some(0)]
}

test "a lone rider goes to the nearest passenger, and not to the first" {
  expect plan(Pool { rider_count: 1, pickups: [[300], [40], [200]] }) == [none, some(0), none]
}

test "a pool may have no passengers, no riders, or nobody in reach" {
  expect plan(Pool { rider_count: 3, pickups: [] }) == []
  expect plan(Pool { rider_count: 0, pickups: [[], []] }) == [none, none]
  expect plan(Pool { rider_count: 1, pickups: [[none]] }) == [none]
}

test "it does as well as trying every plan" (seed: Int) {
  for longest in [2, 600, 86_400] {
    pool = random_pool(seed, longest)
    chosen = plan(pool)
    riders = chosen.filter_map(choice => choice)
    expect Set.of(riders).size == riders.size
    expect (match_count(chosen), seconds_of(pool, chosen)) == by_trying_all(pool, 0, [])
  }
}
