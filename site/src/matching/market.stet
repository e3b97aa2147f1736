// The solver treats a pool as a market. A match is worth a large reward less its pickup time, and
// each rider has a price. If nobody would rather have another rider at those prices, and riders
// whom nobody wants cost nothing, then the plan is the best one. duality.stet proves that.
import ./pool { Plan, Pool, is_in_reach, longest_pickup, seconds_for }

// One more match outweighs all the pickup time that a pool could have.
pub fn reward(pool: Pool) -> Int {
  claim result == exact_reward(pool)

  pool.pickups.size * longest_pickup + 1
}

pub spec fn exact_reward(pool: Pool) -> Int { pool.pickups.size * longest_pickup + 1 }

// The plan has only the passengers who have joined so far, and `holders` is the same plan by rider.
pub data Market { plan: Plan, holders: List<Size?>, prices: List<Int> }

pub fn Market.empty(pool: Pool) -> Market {
  Market {
    plan: [],
    holders: List<Size?>.filled(pool.rider_count, none),
    prices: List.filled(pool.rider_count, 0),
  }
}

pub spec fn price_of(prices: [Int], choice: Size?) -> Int {
  rider = choice else return 0
  prices.get(rider) else 0
}

// What a choice is worth to a passenger, once they've paid for it.
pub spec fn gain(pool: Pool, prices: [Int], passenger: Int, choice: Size?) -> Int {
  if choice is none { return 0 }
  exact_reward(pool) - seconds_for(pool, passenger, choice) - price_of(prices, choice)
}

// The passenger would gain no more from another rider, or from going without.
pub spec fn is_content(pool: Pool, prices: [Int], passenger: Int, choice: Size?) -> Bool {
  (if choice is some(rider) { is_in_reach(pool, passenger, rider) } else { true })
    and gain(pool, prices, passenger, choice) >= 0
    and every rider in 0..pool.rider_count {
      if is_in_reach(pool, passenger, rider) {
        gain(pool, prices, passenger, some(rider)) <= gain(pool, prices, passenger, choice)
      }
    }
}

pub spec fn is_consistent(pool: Pool, market: Market) -> Bool {
  market.plan.size <= pool.pickups.size
    and market.holders.size == pool.rider_count
    and market.prices.size == pool.rider_count
    and every price in market.prices { price >= 0 }
    and every passenger, choice in market.plan {
      if choice is some(rider) {
        rider < pool.rider_count and market.holders[rider] == some(passenger)
      }
    }
    and every rider, holder in market.holders {
      if holder is some(passenger) {
        passenger < market.plan.size and market.plan[passenger] == some(rider)
      }
    }
}

pub spec fn is_balanced(pool: Pool, market: Market) -> Bool {
  is_consistent(pool, market)
    and every passenger, choice in market.plan {
      is_content(pool, market.prices, passenger, choice)
    }
    and every rider, holder in market.holders { holder is not none or market.prices[rider] == 0 }
}
