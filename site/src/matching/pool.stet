// A pool is an assignment problem: some waiting passengers, some free riders, and how long each
// pickup would take. This file says what a plan for one is, and what makes a plan the best.

// No street in the city is anywhere near a day's ride from another.
pub const longest_pickup = 86_400

pub type PickupSeconds = Int where 0 <= it <= longest_pickup

// There's a row for each passenger, with an entry for each rider. It's none if that rider is
// outside the radius.
pub data Pool { rider_count: Size, pickups: List<List<PickupSeconds?>> }
  where pickups.all(row => row.size == rider_count)

// A plan has one entry for each passenger, which is their rider if they get one. So no plan can
// give a passenger two riders.
pub type Plan = List<Size?>

pub spec fn is_in_reach(pool: Pool, passenger: Int, rider: Int) -> Bool {
  0 <= passenger < pool.pickups.size
    and 0 <= rider < pool.rider_count
    and pool.pickups[passenger][rider] is not none
}

pub spec fn shares_no_rider(plan: [Size?]) -> Bool {
  every a in 0..plan.size {
    every b in 0..plan.size { a == b or plan[a] is none or plan[a] != plan[b] }
  }
}

pub spec fn is_allowed(pool: Pool, plan: [Size?]) -> Bool {
  plan.size == pool.pickups.size and shares_no_rider(plan) and every passenger, choice in plan {
    if choice is some(rider) { is_in_reach(pool, passenger, rider) }
  }
}

pub fn match_count(plan: [Size?]) -> Int { plan.count(choice => choice is not none) }

// A passenger who gets no rider adds nothing.
pub spec fn seconds_for(pool: Pool, passenger: Int, choice: Size?) -> Int {
  rider = choice else return 0
  if is_in_reach(pool, passenger, rider) { pool.pickups[passenger][rider] else 0 } else { 0 }
}

pub spec fn total_seconds(pool: Pool, plan: [Size?]) -> Int {
  range_list(0, plan.size).sum(passenger => seconds_for(pool, passenger, plan[passenger]))
}

// No allowed plan makes more matches, and none makes as many in less total pickup time.
pub spec fn is_best(pool: Pool, plan: [Size?]) -> Bool {
  is_allowed(pool, plan) and every other: Plan {
    if is_allowed(pool, other) { is_no_worse(pool, plan, other) }
  }
}

pub spec fn is_no_worse(pool: Pool, plan: [Size?], other: [Size?]) -> Bool {
  match_count(plan) > match_count(other)
    or (match_count(plan) == match_count(other)
      and total_seconds(pool, plan) <= total_seconds(pool, other))
}

// The harm that a best plan must never do: leave a passenger waiting while a rider who's in reach
// stands idle.
pub proof fn strands_nobody(pool: Pool, plan: Plan, passenger: Size, rider: Size) {
  require is_best(pool, plan), is_in_reach(pool, passenger, rider)
  claim plan[passenger] is not none or plan.has(some(rider))

  if plan[passenger] is none and not plan.has(some(rider)) {
    spec better = plan.with_item_at(passenger, some(rider))
    prove is_allowed(pool, better) and not is_no_worse(pool, plan, better)
  }
}
