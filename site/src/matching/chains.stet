// To fit a newcomer into a market, they take a rider, whose passenger takes another, and so on,
// until somebody takes a free rider or goes without. This file says what's known of such chains.
import ./market { Market, gain }
import ./pool { Pool, is_in_reach }

// The cheapest known chain of moves in which `mover` ends up taking a rider. Costs are measured
// from leaving the newcomer unmatched, so only a negative one is worth having.
pub data Chain { cost: Int, mover: Size, moves: Size, is_final: Bool }

pub type Ending = free_rider(Size) | goes_without(Size)

// There's a chain for each rider. `cost` is that of the cheapest chain that has an ending.
pub data Search { chains: List<Chain>, cost: Int, ending: Ending }

// The chain that leaves a passenger looking for a rider. The newcomer's has no moves.
pub spec fn displacing(market: Market, chains: [Chain], passenger: Int) -> Chain {
  if passenger == market.plan.size { return Chain { cost: 0, mover: 0, moves: 0, is_final: true } }
  if 0 <= passenger < market.plan.size and market.plan[passenger] is some(rider) {
    if rider < chains.size { return chains[rider] }
  }

  Chain { cost: 0, mover: 0, moves: 0, is_final: false }
}

// The cost of that chain, and of the passenger's losing the rider that they have.
pub spec fn cost_to_displace(pool: Pool, market: Market, chains: [Chain], passenger: Int) -> Int {
  if not (0 <= passenger < market.plan.size) { return 0 }
  displacing(market, chains, passenger).cost
    + gain(pool, market.prices, passenger, market.plan[passenger])
}

// Each chain that's worth having adds one move to a final chain.
pub spec fn are_real(pool: Pool, market: Market, chains: [Chain]) -> Bool {
  chains.size == pool.rider_count and every rider, chain in chains {
    if chain.cost < 0 {
      is_in_reach(pool, chain.mover, rider)
        and displacing(market, chains, chain.mover).is_final
        and displacing(market, chains, chain.mover).moves < chain.moves
        and chain.cost
          == cost_to_displace(pool, market, chains, chain.mover)
            - gain(pool, market.prices, chain.mover, some(rider))
    }
  }
}

// No move that a displaced passenger could make gives a cheaper chain than those that are known.
pub spec fn are_explored(pool: Pool, market: Market, chains: [Chain], cost: Int) -> Bool {
  every passenger in 0..=market.plan.size {
    if displacing(market, chains, passenger).is_final {
      cost <= cost_to_displace(pool, market, chains, passenger) and every rider, chain in chains {
        if is_in_reach(pool, passenger, rider) {
          chain.cost
            <= cost_to_displace(pool, market, chains, passenger)
              - gain(pool, market.prices, passenger, some(rider))
        }
      }
    }
  }
}

pub spec fn is_cheapest(pool: Pool, market: Market, found: Search) -> Bool {
  are_real(pool, market, found.chains)
    and are_explored(pool, market, found.chains, found.cost)
    and every rider, chain in found.chains {
      if chain.is_final {
        market.holders.get(rider) is some(some(_)) and chain.cost < 0 and chain.cost <= found.cost
      } else {
        chain.cost >= found.cost
      }
    }
    and match found.ending {
      :free_rider(rider) => market.holders.get(rider) is some(none)
        and rider < found.chains.size
        and found.chains[rider].cost == found.cost
        and found.cost < 0
      :goes_without(passenger) => displacing(market, found.chains, passenger).is_final
        and cost_to_displace(pool, market, found.chains, passenger) == found.cost
    }
}
