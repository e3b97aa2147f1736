// One round of matching: call the roll, make a plan, and send the riders off.
import ../matching/pool { Plan, Pool, match_count, seconds_for, total_seconds }
import ../world/city { City }
import ../world/evening { Evening }
import ./ledger { Ledger, Match }
import ./policy { Policy }
import ./ride { is_faithful }
import ./roll_call { RollCall }

// An hour's pools would take a lot of memory, so they're only kept for the proofs. So is the
// ledger as the round found it.
pub data Round { roll: RollCall, plan: Plan, pool: ProofOnly<Pool>, before: ProofOnly<Ledger> }

pub spec fn Round.follows(self, city: City, evening: Evening, policy: Policy) -> Bool {
  @roll.is_complete(evening, @before)
    and @roll.has_pool(city, evening, policy.settings().radius, @pool)
    and policy.is_followed(@pool, @plan)
}

// The match is the one that the plan has in this row. It starts where the roll found its rider, and
// takes the pickup time that the pool counted.
pub spec fn Round.has_planned(self, row: Int, made: Match) -> Bool {
  some(some(column)) = @plan.get(row) else return false
  passenger = @roll.passengers.get(row) else return false
  rider = @roll.riders.get(column) else return false
  made.request == passenger.id
    and made.rider == rider.id
    and made.made_at() == @roll.at
    and made.approach.from == rider.corner
    and made.pickup_seconds == seconds_for(@pool, row, some(column))
}

// These are each of the plan's matches, and no others.
pub spec fn Round.has_sent(self, sent: [Match]) -> Bool {
  sent.size == match_count(@plan)
    and sent.sum(made => made.pickup_seconds) == total_seconds(@pool, @plan)
    and every row, choice in @plan {
      choice is none or any made in sent { @has_planned(row, made) }
    }
    and every made in sent {
      any row in 0..@plan.size { @has_planned(row, made) }
    }
}

pub fn hold(city: City, evening: Evening, policy: Policy, edit ledger: Ledger, now: Int) -> Round {
  proved require every made in ledger.matches { made.made_at() <= now }
  claim result.roll.at == now and result.before == old ledger
  claim result.follows(city, evening, policy)
  claim is_booked(city, evening, old ledger, ledger, result)

  roll = RollCall(evening, ledger, now)
  pool = roll.pool(city, evening, policy.settings().radius)
  held = Round { roll, plan: policy.plan(pool), pool: proof_only(pool), before: proof_only(ledger) }
  book(city, evening, proof_only(policy), edit ledger, held)
  held
}

// The ledger has gained the rides that the round sent, and nothing else about it has changed.
pub spec fn is_booked(
  city: City,
  evening: Evening,
  before: Ledger,
  after: Ledger,
  held: Round,
) -> Bool {
  after.starts == before.starts
    and after.match_of.size == before.match_of.size
    and before.matches.is_prefix_of(after.matches)
    and held.has_sent(after.matches[before.matches.size..])
    and every made in after.matches[before.matches.size..] { is_faithful(city, evening, made) }
}

fn book(city: City, evening: Evening, policy: ProofOnly<Policy>, edit ledger: Ledger, held: Round) {
  proved require held.before == ledger and held.follows(city, evening, policy)
  proved require every made in ledger.matches { made.made_at() <= held.roll.at }
  claim is_booked(city, evening, old ledger, ledger, held)

  Round { roll, plan, .. } = held
  spec var sent = List<Match>()
  for row, choice in plan {
    invariant ledger.matches == old ledger.matches + sent
    invariant ledger.starts == old ledger.starts
      and ledger.match_of.size == old ledger.match_of.size
    invariant every made in ledger.matches { made.made_at() <= roll.at }
    invariant every later in row..plan.size { ledger.is_unmatched(roll.passengers[later].id) }
    invariant every later in row..plan.size {
      if plan[later] is some(column) {
        ledger.riders[roll.riders[column].id] == old ledger.riders[roll.riders[column].id]
      }
    }

    invariant sent.size == match_count(plan[..row])
    invariant sent.sum(made => made.pickup_seconds)
      == range_list(0, row).sum(passenger => seconds_for(held.pool, passenger, plan[passenger]))
    invariant every done in 0..row {
      plan[done] is none or any made in sent { held.has_planned(done, made) }
    }

    invariant every made in sent {
      any done in 0..row { held.has_planned(done, made) }
    }

    invariant every made in sent { is_faithful(city, evening, made) }

    rider = roll.riders[choice else continue]
    made = ride.send(city, evening, rider.id, rider.corner, roll.passengers[row].id, roll.at)
    prove held.has_planned(row, made)
    ledger.add(made)
    spec sent = sent + [made]
  }

  prove ledger.matches[old ledger.matches.size..] == sent
}
