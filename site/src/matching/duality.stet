// The proof that a balanced market's plan is the best one. Each passenger gains at least as much
// from it as from any other plan, and no plan pays more in prices, so no plan is worth more.
import ./market { Market, exact_reward, gain, is_balanced, price_of }
import ./pool {
  Plan, Pool, is_allowed, is_best, is_no_worse, longest_pickup, match_count, seconds_for,
  shares_no_rider, total_seconds,
}

pub proof fn balanced_is_best(pool: Pool, market: Market) {
  require is_balanced(pool, market), market.plan.size == pool.pickups.size
  claim is_best(pool, market.plan)

  prove every other: Plan {
    if is_allowed(pool, other) { is_no_worse(pool, market.plan, other) }
  } by {
    beats(pool, market, other)
  }
}

proof fn beats(pool: Pool, market: Market, other: [Size?]) {
  require is_balanced(pool, market), is_allowed(pool, market.plan), is_allowed(pool, other)
  claim is_no_worse(pool, market.plan, other)

  gains_most(pool, market, other, other.size)
  gain_adds_up(pool, market.prices, market.plan, other.size)
  gain_adds_up(pool, market.prices, other, other.size)
  pays_all(market.prices, market.plan, other.size)
  pays_at_most_all(market.prices, other, other.size)

  // The prices cancel out, and what's left is each plan's worth.
  prove match_count(market.plan) * exact_reward(pool) - total_seconds(pool, market.plan)
    >= match_count(other) * exact_reward(pool) - total_seconds(pool, other)
}

// These two add up over the first `count` passengers.
spec fn total_gain(pool: Pool, prices: [Int], plan: [Size?], count: Int) -> Int {
  if not (0 < count <= plan.size) { return 0 }
  total_gain(pool, prices, plan, count - 1) + gain(pool, prices, count - 1, plan[count - 1])
}

spec fn total_paid(prices: [Int], plan: [Size?], count: Int) -> Int {
  if not (0 < count <= plan.size) { return 0 }
  total_paid(prices, plan, count - 1) + price_of(prices, plan[count - 1])
}

proof fn gains_most(pool: Pool, market: Market, other: [Size?], count: Int) {
  require is_balanced(pool, market), is_allowed(pool, other)
  require 0 <= count <= other.size == market.plan.size
  claim total_gain(pool, market.prices, other, count)
    <= total_gain(pool, market.prices, market.plan, count)

  if count > 0 { gains_most(pool, market, other, count - 1) }
}

proof fn gain_adds_up(pool: Pool, prices: [Int], plan: [Size?], count: Int) {
  require 0 <= count <= plan.size

  spec seconds =
    range_list(0, count).sum(passenger => seconds_for(pool, passenger, plan[passenger]))
  spec matches = plan[..count].count(choice => choice is not none)
  claim total_gain(pool, prices, plan, count)
    == matches * exact_reward(pool) - seconds - total_paid(prices, plan, count)
  claim 0 <= seconds <= count * longest_pickup

  if count > 0 { gain_adds_up(pool, prices, plan, count - 1) }
}

// No rider is paid for twice. The induction crosses off the last passenger's rider.
proof fn pays_at_most_all(prices: [Int], plan: [Size?], count: Int) {
  require shares_no_rider(plan), 0 <= count <= plan.size, every price in prices { price >= 0 }
  claim total_paid(prices, plan, count) <= prices.sum()

  if count > 0 {
    if plan[count - 1] is some(rider) and rider < prices.size {
      pays_at_most_all(prices.with_item_at(rider, 0), plan, count - 1)
    } else {
      pays_at_most_all(prices, plan, count - 1)
    }
  }
}

// If every rider who has a price is chosen, all the prices are paid.
proof fn pays_all(prices: [Int], plan: [Size?], count: Int) {
  require shares_no_rider(plan), 0 <= count <= plan.size
  require every rider, price in prices {
    price == 0 or any passenger in 0..count { plan[passenger] == some(rider) }
  }

  claim total_paid(prices, plan, count) == prices.sum()

  if count > 0 {
    if plan[count - 1] is some(rider) and rider < prices.size {
      pays_all(prices.with_item_at(rider, 0), plan, count - 1)
    } else {
      pays_all(prices, plan, count - 1)
    }
  }
}
