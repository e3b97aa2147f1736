// One round of matching: call the roll, make a plan, and send the riders off.
import ../matching/pool { Plan, Pool, match_count, shares_no_rider }
import ../world/city { City }
import ../world/evening { Evening }
import ./ledger { Ledger }
import ./policy { Policy }
import ./ride
import ./roll_call { RollCall, are_ascending }

// An hour's pools would take a lot of memory, so they're only kept for the proofs.
pub data Round { roll: RollCall, plan: Plan, pool: ProofOnly<Pool> }

pub spec fn Round.follows(self, city: City, evening: Evening, policy: Policy) -> Bool {
  @roll.has_pool(city, evening, policy.settings().radius, @pool)
    and policy.is_followed(@pool, @plan)
}

pub fn hold(city: City, evening: Evening, policy: Policy, edit ledger: Ledger, now: Int) -> Round {
  claim result.roll.at == now and result.roll.is_complete(evening, old ledger)
  claim result.follows(city, evening, policy)
  claim is_booked(old ledger, ledger, result.roll, result.plan)

  roll = RollCall(evening, ledger, now)
  pool = roll.pool(city, evening, policy.settings().radius)
  plan = policy.plan(pool)
  book(city, evening, edit ledger, roll, plan)
  Round { roll, plan, pool: proof_only(pool) }
}

// The ledger has gained each of the plan's matches, and no others.
spec fn is_booked(before: Ledger, after: Ledger, roll: RollCall, plan: [Size?]) -> Bool {
  after.matches.size == before.matches.size + match_count(plan)
    and before.matches.is_prefix_of(after.matches)
    and plan.size <= roll.passengers.size
    and every row, choice in plan {
      if choice is some(column) {
        column < roll.riders.size and any position in before.matches.size..after.matches.size {
          after.matches[position].request == roll.passengers[row].id
            and after.matches[position].rider == roll.riders[column].id
            and after.matches[position].made_at() == roll.at
        }
      }
    }
}

fn book(city: City, evening: Evening, edit ledger: Ledger, roll: RollCall, plan: [Size?]) {
  proved require are_ascending(roll.passengers) and are_ascending(roll.riders)
  proved require every passenger in roll.passengers { ledger.is_unmatched(passenger.id) }
  proved require every rider in roll.riders { ledger.is_free(rider.id, roll.at) }
  proved require plan.size == roll.passengers.size and shares_no_rider(plan)
  claim is_booked(old ledger, ledger, roll, plan)

  for row, choice in plan {
    invariant every later in row..plan.size {
      ledger.is_unmatched(roll.passengers[later].id)
        and (if plan[later] is some(column) and column < roll.riders.size {
          ledger.is_free(roll.riders[column].id, roll.at)
        } else {
          true
        })
    }

    rider = roll.riders[choice else continue]
    ledger.add(ride.send(city, evening, rider.id, rider.corner, roll.passengers[row].id, roll.at))
  }
}
