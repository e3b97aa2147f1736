// One pool laid open, beside what taking its requests in order would have done with it.
import ../dispatch/roll_call { RollCall }
import ../dispatch/run { Run, made_during }
import ../matching/nearest
import ../matching/pool { Plan, Pool, match_count, seconds_for, total_seconds }
import ../world/city { City }
import ../world/weather { hour }

pub data Outcome { plan: Plan, matches: Int, seconds: Int }

fn Outcome.new(pool: Pool, plan: Plan) -> Outcome {
  claim result.plan == plan and result.matches == match_count(plan)
  claim result.seconds == total_seconds(pool, plan)

  var seconds = 0
  for passenger, choice in plan {
    invariant seconds == range_list(0, passenger).sum(done => seconds_for(pool, done, plan[done]))

    rider = choice else continue
    seconds += pool.pickups[passenger][rider] else panic("a match is out of reach")
  }

  Outcome { plan, matches: match_count(plan), seconds }
}

pub data PoolInspection { roll: RollCall, pool: Pool, solved: Outcome, in_order: Outcome }

// The number of the latest pool to have closed.
pub fn number_at(run: Run, now: Int) -> Int {
  claim if 0 <= now <= hour {
    result < run.rounds.size
      and run.rounds[result].roll.at <= now
      and every later in result + 1..run.rounds.size { now < run.rounds[later].roll.at }
  }

  now / run.policy.settings().window
}

spec fn PoolInspection.is_of(self, run: Run, number: Int) -> Bool {
  held = run.rounds.get(number) else return false
  sent = made_during(run.ledger.matches, held.roll.at)
  @roll == held.roll
    and @pool == held.pool
    and @solved.plan == held.plan
    and @solved.matches == sent.size
    and @solved.seconds == sent.sum(made => made.pickup_seconds)
}

pub fn PoolInspection.new(city: City, run: Run, number: Int) -> PoolInspection {
  // The table is worked out again, since a run doesn't keep it, but it's the one that was solved.
  claim if identical(city, run.city) { result.is_of(run, number) }

  round = run.rounds[number]
  pool = round.roll.pool(city, run.evening, run.policy.settings().radius)
  PoolInspection {
    roll: round.roll,
    solved: Outcome(pool, round.plan),
    in_order: Outcome(pool, nearest.plan(pool)),
    pool,
  }
}

pub fn PoolInspection.extra_matches(self) -> Int { @solved.matches - @in_order.matches }

pub fn PoolInspection.seconds_saved(self) -> Int { @in_order.seconds - @solved.seconds }

// The positions of the passengers who have a rider in reach.
pub fn PoolInspection.reachable_passengers(self) -> List<Size> {
  var found = List<Size>()
  for passenger, row in @pool.pickups {
    if row.any(pickup => pickup is not none) { found.push(passenger) }
  }

  found
}

// On a quiet evening there are far too many free riders to list. These are the positions of those
// that either plan uses, and of each passenger's three nearest.
pub fn PoolInspection.notable_riders(self) -> List<Size> {
  var found = Set.of((@solved.plan + @in_order.plan).filter_map(choice => choice))
  for row in @pool.pickups {
    var in_reach = List<(Int, Size)>()
    for rider, pickup in row { in_reach.push((pickup else continue, rider)) }
    in_reach.sort()
    for (_, rider) in in_reach[..min(3, in_reach.size)] { found.add(rider) }
  }

  found.keys().sorted()
}

// The times of the pools in which solving makes an extra match, or saves a minute or more.
pub fn wins(city: City, run: Run) -> List<Int> {
  var times = List<Int>()
  for number in 0..run.rounds.size {
    inspection = PoolInspection(city, run, number)
    if inspection.extra_matches() > 0 or inspection.seconds_saved() >= 60 {
      times.push(inspection.roll.at)
    }
  }

  times
}
