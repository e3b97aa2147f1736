// What riders and passengers can count on in any run. These speak of the finished ledger, which is
// what the page shows, and not of how the rounds went about filling it.
import ../matching/pool {
  Plan, is_allowed, is_in_reach, match_count, strands_nobody, total_seconds,
}
import ./ledger { Match, left_by }
import ./run { Run, made_before, made_during }

// Nobody is matched before they ask or once they've given up, or from beyond the radius.
pub proof fn is_fairly_made(run: Run, made: Match) {
  require run.ledger.matches.has(made)

  spec asked = run.evening.requests[made.request]
  claim asked.at <= made.made_at() < asked.match_by
  claim run.city.meters(made.approach.from, asked.origin) <= run.policy.settings().radius

  if run.rounds.first_where(held => held.roll.at == made.made_at()) is some(held) {
    prove made_during(run.ledger.matches, held.roll.at).has(made)
    prove every row in 0..held.plan.size {
      if held.has_planned(row, made) and held.plan[row] is some(column) {
        is_in_reach(held.pool, row, column)
          and run.city.meters(made.approach.from, asked.origin) <= run.policy.settings().radius
      }
    }
  }
}

// No other way of matching a pool makes more matches than the ledger has for it, or as many in less
// pickup time.
pub proof fn is_unbeaten(run: Run, number: Size, other: Plan) {
  require run.policy is :pooled(_), number < run.rounds.size
  require is_allowed(run.rounds[number].pool, other)

  spec held = run.rounds[number]
  spec sent = made_during(run.ledger.matches, held.roll.at)
  claim sent.size >= match_count(other)
  claim if sent.size == match_count(other) {
    sent.sum(made => made.pickup_seconds) <= total_seconds(held.pool, other)
  }
}

// Under either policy, a round never leaves someone waiting while a rider in their reach is idle.
pub proof fn leaves_nobody_stranded(run: Run, number: Size, request: Size, rider: Size) {
  require number < run.rounds.size, request < run.evening.requests.size
  require rider < run.evening.starts.size

  spec now = run.rounds[number].roll.at
  spec asked = run.evening.requests[request]
  spec idle = left_by(made_before(run.ledger.matches, now), rider, run.evening.starts[rider])
  claim if asked.at <= now < asked.match_by
      and idle.free_at <= now
      and run.city.meters(idle.corner, asked.origin) <= run.policy.settings().radius {
    any made in run.ledger.matches {
      (made.request == request and made.made_at() <= now)
        or (made.rider == rider and made.made_at() == now)
    }
  }

  spec held = run.rounds[number]
  spec sent = made_during(run.ledger.matches, now)
  if asked.at <= now < asked.match_by
      and idle.free_at <= now
      and held.before.is_unmatched(request) {
    if held.roll.passengers.find_where(person => person.id == request) is some(row)
        and held.roll.riders.find_where(person => person.id == rider) is some(column)
        and run.city.meters(idle.corner, asked.origin) <= run.policy.settings().radius {
      prove held.roll.riders[column].corner == idle.corner
      prove is_in_reach(held.pool, row, column)
      if run.policy is :pooled(_) { strands_nobody(held.pool, held.plan, row, column) }
      prove held.plan[row] is not none or held.plan.has(some(column))
      prove any made in sent { made.request == request or made.rider == rider }
    }
  }
}
