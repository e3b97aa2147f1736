// Finds the cheapest way to fit one more passenger into a market, by Dijkstra's method. The
// newcomer takes a rider, whose passenger takes another, and so on, until somebody takes a free
// rider or goes without.
import ./market { Market, reward }
import ./pool { Pool }

// The cheapest known chain of moves in which `mover` ends up taking a rider. Costs are measured
// from leaving the newcomer unmatched, so only a negative one is worth having.
pub data Chain { cost: Int, mover: Size, moves: Size, is_final: Bool }

pub type Ending = free_rider(Size) | goes_without(Size)

// There's a chain for each rider. `cost` is that of the cheapest chain that has an ending.
pub data Search { chains: List<Chain>, cost: Int, ending: Ending }

pub fn cheapest(pool: Pool, market: Market) -> Search {
  newcomer = market.plan.size
  var chains =
    List.filled(pool.rider_count, Chain { cost: 0, mover: newcomer, moves: 0, is_final: false })
  var cost = 0, dropout = newcomer
  extend(pool, market, edit chains, newcomer, 0, 0)

  loop {
    rider = cheapest_open(chains, cost)
      else return Search { chains, cost, ending: :goes_without(dropout) }
    holder = market.holders[rider]
      else return Search { cost: chains[rider].cost, chains, ending: :free_rider(rider) }

    chains[rider].is_final = true
    seconds = pool.pickups[holder][rider] else panic("a matched rider is out of reach")
    displaced = chains[rider].cost + reward(pool) - seconds - market.prices[rider]
    if displaced < cost { (cost, dropout) = (displaced, holder) }
    extend(pool, market, edit chains, holder, displaced, chains[rider].moves)
  }
}

// The rider with the cheapest chain that isn't final yet, if that costs less than `limit`.
fn cheapest_open(chains: [Chain], limit: Int) -> Size? {
  var cheapest: Size? = none, least = limit
  for rider, chain in chains {
    if not chain.is_final and chain.cost < least { (cheapest, least) = (some(rider), chain.cost) }
  }

  cheapest
}

// Tries moving a passenger, whom it took `moves` moves to displace, to each rider in their reach.
fn extend(
  pool: Pool,
  market: Market,
  edit chains: List<Chain>,
  mover: Size,
  displaced: Int,
  moves: Size,
) {
  for rider in 0..pool.rider_count {
    seconds = pool.pickups[mover][rider] else continue
    cost = displaced - (reward(pool) - seconds - market.prices[rider])
    if cost < chains[rider].cost {
      chains[rider] = Chain { cost, mover, moves: moves + 1, is_final: false }
    }
  }
}
