// The solver treats a pool as a market. A match is worth a large reward less its pickup time, and
// each rider has a price. If nobody would rather have another rider at those prices, and riders
// whom nobody wants cost nothing, then the plan is the best one.
import ./pool { Plan, Pool, longest_pickup }

// One more match outweighs all the pickup time that a pool could have.
pub fn reward(pool: Pool) -> Int { pool.pickups.size * longest_pickup + 1 }

// The plan has only the passengers who have joined so far, and `holders` is the same plan by rider.
pub data Market { plan: Plan, holders: List<Size?>, prices: List<Int> }

pub fn Market.empty(pool: Pool) -> Market {
  Market {
    plan: [],
    holders: List<Size?>.filled(pool.rider_count, none),
    prices: List.filled(pool.rider_count, 0),
  }
}
