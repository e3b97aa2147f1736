// The pooled policy, which solves a pool by the Hungarian method. Passengers join a market one at a
// time, and it's brought back into balance after each.
import ./chains { Chain, Search, cost_to_displace, displacing, is_cheapest }
import ./duality
import ./market { Market, gain, is_balanced, is_consistent, is_content }
import ./pool { Plan, Pool, is_best }
import ./search

pub fn plan(pool: Pool) -> Plan {
  claim is_best(pool, result)
  claim terminates

  var market = Market.empty(pool)
  for passenger in 0..pool.pickups.size {
    invariant is_balanced(pool, market) and market.plan.size == passenger

    // With a tight radius most passengers have nobody in reach, and they need no search.
    if pool.pickups[passenger].all(pickup => pickup is none) {
      market.plan.push(none)
    } else {
      admit(pool, edit market)
    }
  }

  proof duality.balanced_is_best(pool, market)
  market.plan
}

fn admit(pool: Pool, edit market: Market) {
  proved require is_balanced(pool, market) and market.plan.size < pool.pickups.size
  claim is_balanced(pool, market) and market.plan.size == old market.plan.size + 1

  found = search.cheapest(pool, market)
  raise_prices(edit market.prices, found)
  proof everyone_breaks_even(pool, old market, found, market.prices)
  market.plan.push(none)
  match found.ending {
    :free_rider(rider) => shift(pool, edit market, found.chains, rider)
    :goes_without(passenger) => {
      rider = market.plan[passenger] else return
      market.plan[passenger] = none
      market.holders[rider] = none
      shift(pool, edit market, found.chains, rider)
    }
  }
}

spec fn are_raised(before: [Int], after: [Int], found: Search) -> Bool {
  after.size == before.size == found.chains.size and every rider, price in after {
    price == before[rider] + max(0, found.cost - found.chains[rider].cost)
  }
}

// The riders who were fought over get just dear enough that each move in the chain breaks even.
fn raise_prices(edit prices: List<Int>, found: Search) {
  proved require prices.size == found.chains.size
  claim are_raised(old prices, prices, found)

  for rider, chain in found.chains { prices[rider] += max(0, found.cost - chain.cost) }
}

// At the new prices, everyone is content both to stay and to make their move.
proof fn everyone_breaks_even(pool: Pool, market: Market, found: Search, prices: [Int]) {
  require is_balanced(pool, market), is_cheapest(pool, market, found)
  require are_raised(market.prices, prices, found)
  claim every passenger, choice in market.plan { is_content(pool, prices, passenger, choice) }
  claim every rider, chain in found.chains {
    if chain.cost < 0 and chain.cost <= found.cost {
      is_content(pool, prices, chain.mover, some(rider))
    }
  }

  claim if found.ending is :goes_without(passenger) { is_content(pool, prices, passenger, none) }
}

// The last move of the chain to this rider can be made. It's either the newcomer's, or it frees a
// rider whose chain is shorter.
spec fn can_move(pool: Pool, market: Market, chains: [Chain], rider: Size) -> Bool {
  chain = chains.get(rider) else return false
  chain.mover < market.plan.size
    and is_content(pool, market.prices, chain.mover, some(rider))
    and if market.plan[chain.mover] is some(left) {
      left < chains.size and chains[left].is_final and chains[left].moves < chain.moves
    } else {
      chain.mover == market.plan.size - 1
    }
}

// The market is in balance but for the newcomer and one vacant rider, and a chain joins those two.
spec fn is_mid_shift(pool: Pool, market: Market, chains: [Chain], vacant: Size) -> Bool {
  is_consistent(pool, market)
    and vacant < chains.size == pool.rider_count
    and market.holders[vacant] is none
    and market.plan.size > 0
    and every passenger in 0..market.plan.size - 1 {
      is_content(pool, market.prices, passenger, market.plan[passenger])
    }
    and market.plan[market.plan.size - 1] is none
    and every rider, holder in market.holders {
      holder is not none or rider == vacant or market.prices[rider] == 0
    }
    and can_move(pool, market, chains, vacant)
    and every rider, chain in chains {
      if chain.is_final and chain.moves < chains[vacant].moves {
        can_move(pool, market, chains, rider)
      }
    }
}

// Makes a chain's moves from last to first. Each one frees the rider that the next one takes.
fn shift(pool: Pool, edit market: Market, chains: [Chain], last: Size) {
  proved require is_mid_shift(pool, market, chains, last)
  claim is_balanced(pool, market) and market.plan.size == old market.plan.size

  var vacant = last
  loop {
    invariant is_mid_shift(pool, market, chains, vacant)
      and market.plan.size == old market.plan.size
    decreases chains[vacant].moves

    mover = chains[vacant].mover
    left = market.plan[mover]
    market.plan[mover] = vacant
    market.holders[vacant] = mover
    vacant = left else return
    market.holders[vacant] = none
  }
}
