// The nearest-rider policy: each passenger in turn gets the closest rider who's still free.
import ./pool { Plan, Pool, is_allowed, is_in_reach, seconds_for }

// The choice is a rider who's at least as near as this one, if this one is in reach.
spec fn is_as_near(pool: Pool, passenger: Int, choice: Size?, rider: Size) -> Bool {
  if is_in_reach(pool, passenger, rider) {
    choice is not none
      and seconds_for(pool, passenger, choice) <= seconds_for(pool, passenger, some(rider))
  } else {
    true
  }
}

// A rider is only passed over for one at least as near, or because they went to someone who asked
// earlier.
pub spec fn is_nearest_first(pool: Pool, plan: [Size?]) -> Bool {
  every passenger in 0..plan.size {
    every rider in 0..pool.rider_count {
      is_as_near(pool, passenger, plan[passenger], rider)
        or any earlier in 0..passenger { plan[earlier] == some(rider) }
    }
  }
}

pub fn plan(pool: Pool) -> Plan {
  claim is_allowed(pool, result)
  claim is_nearest_first(pool, result)

  var chosen = Plan(), taken_by = List<Size?>.filled(pool.rider_count, none)
  for passenger in 0..pool.pickups.size {
    invariant chosen.size == passenger and taken_by.size == pool.rider_count
    invariant every earlier, choice in chosen {
      if choice is some(rider) {
        is_in_reach(pool, earlier, rider) and taken_by[rider] == some(earlier)
      }
    }

    invariant every rider, taker in taken_by {
      if taker is some(earlier) { earlier < passenger and chosen[earlier] == some(rider) }
    }

    choice = nearest_free(pool, passenger, taken_by)
    if choice is some(rider) { taken_by[rider] = passenger }
    chosen.push(choice)
  }

  chosen
}

fn nearest_free(pool: Pool, passenger: Size, taken_by: [Size?]) -> Size? {
  proved require passenger < pool.pickups.size and taken_by.size == pool.rider_count
  claim if result is some(rider) {
    is_in_reach(pool, passenger, rider) and taken_by[rider] is none
  }

  claim every rider in 0..pool.rider_count {
    if taken_by[rider] is none { is_as_near(pool, passenger, result, rider) }
  }

  var nearest: Size? = none, least = 0
  for rider in 0..pool.rider_count {
    invariant if nearest is some(best) {
      is_in_reach(pool, passenger, best)
        and taken_by[best] is none
        and least == seconds_for(pool, passenger, nearest)
    }

    seconds = pool.pickups[passenger][rider] else continue
    if taken_by[rider] is none and (nearest is none or seconds < least) {
      (nearest, least) = (some(rider), seconds)
    }
  }

  nearest
}
