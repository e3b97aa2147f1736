// The pooled policy, which solves a pool by the Hungarian method. Passengers join a market one at a
// time, and it's brought back into balance after each.
import ./market { Market }
import ./pool { Plan, Pool }
import ./search { Chain, Search }

pub fn plan(pool: Pool) -> Plan {
  var market = Market.empty(pool)
  for _ in 0..pool.pickups.size { admit(pool, edit market) }

  market.plan
}

fn admit(pool: Pool, edit market: Market) {
  found = search.cheapest(pool, market)
  raise_prices(edit market.prices, found)
  market.plan.push(none)
  match found.ending {
    :free_rider(rider) => shift(edit market, found.chains, rider)
    :goes_without(passenger) => {
      rider = market.plan[passenger] else return
      market.plan[passenger] = none
      market.holders[rider] = none
      shift(edit market, found.chains, rider)
    }
  }
}

// The riders who were fought over get just dear enough that each move in the chain breaks even.
fn raise_prices(edit prices: List<Int>, found: Search) {
  for rider, chain in found.chains { prices[rider] += max(0, found.cost - chain.cost) }
}

// Makes a chain's moves from last to first. Each one frees the rider that the next one takes.
fn shift(edit market: Market, chains: [Chain], last: Size) {
  var vacant = last
  loop {
    mover = chains[vacant].mover
    left = market.plan[mover]
    market.plan[mover] = vacant
    market.holders[vacant] = mover
    vacant = left else return
    market.holders[vacant] = none
  }
}
