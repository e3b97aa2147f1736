// Finds the cheapest way to fit one more passenger into a market, by Dijkstra's method.
import ./chains { Chain, Search, are_explored, are_real, cost_to_displace, displacing, is_cheapest }
import ./market { Market, gain, is_balanced, reward }
import ./pool { Pool, is_in_reach }

pub fn cheapest(pool: Pool, market: Market) -> Search {
  proved require is_balanced(pool, market) and market.plan.size < pool.pickups.size
  claim is_cheapest(pool, market, result)

  newcomer = market.plan.size
  unreached = Chain { cost: 0, mover: newcomer, moves: 0, is_final: false }
  var chains = List.filled(pool.rider_count, unreached), cost = 0, dropout = newcomer
  extend(pool, market.prices, edit chains, newcomer, 0, 0)

  loop {
    invariant are_real(pool, market, chains) and cost <= 0
    invariant are_explored(pool, market, chains, cost)
    invariant every rider, chain in chains {
      if chain.is_final {
        market.holders[rider] is not none and chain.cost < 0 and chain.cost <= cost
      }
    }

    invariant every chain in chains {
      every other in chains {
        if chain.is_final and not other.is_final { chain.cost <= other.cost }
      }
    }

    invariant displacing(market, chains, dropout).is_final
    invariant cost == cost_to_displace(pool, market, chains, dropout)
    decreases chains.count(chain => not chain.is_final)

    rider = cheapest_open(chains, cost)
      else return Search { chains, cost, ending: :goes_without(dropout) }
    holder = market.holders[rider]
      else return Search { cost: chains[rider].cost, chains, ending: :free_rider(rider) }

    chains[rider].is_final = true
    seconds = pool.pickups[holder][rider] else panic("a matched rider is out of reach")
    displaced = chains[rider].cost + reward(pool) - seconds - market.prices[rider]
    if displaced < cost { (cost, dropout) = (displaced, holder) }

    // The holder was content, so moving them can't undercut any chain that's already final.
    prove displaced == cost_to_displace(pool, market, chains, holder)
    prove are_real(pool, market, chains)
    spec before = chains
    prove every other in 0..chains.size {
      if is_in_reach(pool, holder, other) {
        chains[rider].cost <= displaced - gain(pool, market.prices, holder, some(other))
      }
    }

    extend(pool, market.prices, edit chains, holder, displaced, chains[rider].moves)
    prove every other, chain in chains {
      chain.is_final == before[other].is_final and (chain == before[other] or not chain.is_final)
    }
  }
}

// The rider with the cheapest chain that isn't final yet, if that costs less than `limit`.
fn cheapest_open(chains: [Chain], limit: Int) -> Size? {
  claim if result is some(rider) {
    rider < chains.size
      and not chains[rider].is_final
      and chains[rider].cost < limit
      and every chain in chains { chain.is_final or chains[rider].cost <= chain.cost }
  } else {
    every chain in chains { chain.is_final or limit <= chain.cost }
  }

  var cheapest: Size? = none, least = limit
  for rider, chain in chains {
    invariant if cheapest is some(best) {
      best < rider and not chains[best].is_final and chains[best].cost == least and least < limit
    } else {
      least == limit
    }

    if not chain.is_final and chain.cost < least { (cheapest, least) = (some(rider), chain.cost) }
  }

  cheapest
}

// Tries moving a passenger, whom it took `moves` moves to displace, to each rider in their reach.
fn extend(
  pool: Pool,
  prices: [Int],
  edit chains: List<Chain>,
  mover: Size,
  displaced: Int,
  moves: Size,
) {
  proved require chains.size == pool.rider_count == prices.size and mover < pool.pickups.size
  claim chains.size == old chains.size
  claim every rider, chain in chains {
    spec cost = displaced - gain(pool, prices, mover, some(rider))
    if is_in_reach(pool, mover, rider) and cost < (old chains)[rider].cost {
      chain.cost == cost and chain.mover == mover and chain.moves > moves and not chain.is_final
    } else {
      chain == (old chains)[rider]
    }
  }

  for rider in 0..pool.rider_count {
    seconds = pool.pickups[mover][rider] else continue
    cost = displaced - (reward(pool) - seconds - prices[rider])
    if cost < chains[rider].cost {
      chains[rider] = Chain { cost, mover, moves: moves + 1, is_final: false }
    }
  }
}
