import random
import ../testing/samples { asking, on_avenue, pooled }
import ../world/evening { Request, Scenario }
import ../world/streets { Corner }
import ../world/weather { Storm }
import ./ledger { Leg, Match }
import ./policy { no_limit }

fn pairs(run: Run) -> List<(Int, Int, Int)> {
  run.ledger.matches.map(made => (made.made_at(), Int(made.request), Int(made.rider)))
}

test "waiting ten seconds saves a long pickup" {
  city = City()
  evening = Evening.of(:dry, [asking(1, 6), asking(4, 9)], [on_avenue(2), on_avenue(8)])
  expect pairs(Run(city, evening, :nearest_rider)) == [(1, 0, 1), (4, 1, 0)]
  expect pairs(Run(city, evening, pooled(no_limit, 10))) == [(10, 0, 0), (10, 1, 1)]
}

test "a rider at exactly the radius is in reach, and one a meter beyond it isn't" {
  city = City()
  evening = Evening.of(:dry, [asking(0, 6)], [on_avenue(2)])
  meters = city.meters(on_avenue(2), on_avenue(6))
  expect pairs(Run(city, evening, pooled(meters, 5))) == [(0, 0, 0)]
  expect pairs(Run(city, evening, pooled(meters - 1, 5))) == []
}

test "a passenger who gives up as the pool closes isn't in it" {
  city = City()
  evening = Evening.of(:dry, [asking(1, 6)], [on_avenue(2)])
  expect pairs(Run(city, evening, pooled(no_limit, 60))) == [(60, 0, 0)]
  expect pairs(Run(city, evening, pooled(no_limit, 61))) == []
}

test "an evening may have no requests, or no riders" {
  city = City()
  expect pairs(Run(city, Evening.of(:dry, [], [on_avenue(2)]), :nearest_rider)) == []
  expect pairs(Run(city, Evening.of(:dry, [asking(1, 6)], []), pooled(900, 5))) == []
}

// The most matches, and the least total for that many, by growing a flow along Bellman-Ford paths.
// It shares nothing with the solver.
fn best_by_flow(edges: [(Int, Int, Int)], passengers: Int, riders: Int) -> (Int, Int) {
  (source, sink) = (passengers + riders, passengers + riders + 1)
  var arcs = edges.map(((passenger, rider, seconds)) => (passenger, passengers + rider, seconds))
  for passenger in 0..passengers { arcs.push((source, passenger, 0)) }
  for rider in 0..riders { arcs.push((passengers + rider, sink, 0)) }

  var count = 0, total = 0
  loop {
    var cost = List<Int?>.filled(sink + 1, none), via = List.filled(sink + 1, 0), changed = true
    cost[source] = 0
    while changed {
      changed = false
      for index, (from, to, seconds) in arcs {
        through = (cost[from] else continue) + seconds
        if through < (cost[to] else through + 1) {
          (cost[to], via[to], changed) = (through, index, true)
        }
      }
    }

    total += cost[sink] else return (count, total)
    count += 1
    var node = sink
    while node != source {
      (from, to, seconds) = copy arcs[via[node]]
      arcs[via[node]] = (to, from, -seconds)
      node = from
    }
  }
}

fn audit_leg(city: City, storm: Storm, leg: Leg) {
  expect leg.meters == city.meters(leg.from, leg.to)
  expect leg.arrives - leg.departs == (leg.meters * 60).ceil_div(storm.speed(leg.departs))
}

fn audit_ride(city: City, evening: Evening, sent: Match) {
  (request, approach) = (evening.requests[sent.request], sent.approach)
  audit_leg(city, evening.storm, approach)
  if sent.trip is some(trip) {
    audit_leg(city, evening.storm, trip)
    expect (approach.to, trip.from, trip.to)
      == (request.origin, request.origin, request.destination)
    expect trip.departs == approach.departs + sent.pickup_seconds <= request.pickup_by
    return
  }

  // The rider stops at the first corner of their route that they hadn't passed at the cancellation.
  expect approach.departs + sent.pickup_seconds > request.pickup_by
  covered = (request.pickup_by - approach.departs) * evening.storm.speed(approach.departs)
  ahead = city.route(approach.from, request.origin)
    .filter(corner => city.meters(approach.from, corner) * 60 >= covered)
  expect ahead.first() == approach.to
}

// Goes through the hour a second at a time, knowing only the requests and the ledger's matches.
fn audit(city: City, run: Run) {
  (evening, settings) = (run.evening, run.policy.settings())
  var corners = copy evening.starts, free_at = List.filled(evening.starts.size, 0)
  var is_matched = List.filled(evening.requests.size, false)
  for now in 0..=3600 {
    made = run.ledger.matches.filter(sent => sent.made_at() == now)
    if now % settings.window != 0 {
      expect made.is_empty()
      continue
    }

    var edges = List<(Int, Int, Int)>(), waiting = 0
    for id, request in evening.requests {
      if is_matched[id] or now < request.at or now >= request.match_by { continue }
      for rider, corner in corners {
        meters = city.meters(corner, request.origin)
        if free_at[rider] > now or meters > settings.radius { continue }
        edges.push((waiting, rider, (meters * 60).ceil_div(evening.storm.speed(now))))
      }

      waiting += 1
    }

    if run.policy is :pooled(_) {
      expect (made.size, made.sum(sent => sent.pickup_seconds))
        == best_by_flow(edges, waiting, corners.size)
    } else {
      expect made.size == min(waiting, free_at.count(at => at <= now))
    }

    for sent in made {
      request = evening.requests[sent.request]
      expect free_at[sent.rider] <= now and not is_matched[sent.request]
      expect request.at <= now < request.match_by and sent.approach.from == corners[sent.rider]
      expect sent.pickup_meters == city.meters(corners[sent.rider], request.origin)
      expect sent.pickup_meters <= settings.radius
      audit_ride(city, evening, sent)
      (corners[sent.rider], free_at[sent.rider]) = (sent.last_leg().to, sent.ends_at())
      is_matched[sent.request] = true
    }
  }
}

test "every round of a real evening stands up to an independent audit" {
  set_time_limit(120s)
  storm = each(Storm.shower, Storm.monsoon)
  policy = each(Policy.nearest_rider, pooled(700, 5), pooled(2000, 20), pooled(no_limit, 60))
  city = City()
  audit(city, Run(city, Evening(city, Scenario { storm, fleet_size: 160, day: 3 }), policy))
}

// A few people on a few corners, so that there are ties, pickups and trips of no length, and riders
// who come free just as a pool closes. They ask in no order, around one end of the hour or the
// start of the rain.
fn odd_evening(seed: Int) -> Evening {
  var rng = random.new(seed), requests = List<Request>(), starts = List<Corner>()
  around = [0, 600, 3600][rng.below(3)]
  for _ in 0..rng.below(12) {
    at = around + 5 * rng.between(-8, 20)
    match_by = at + [1, 5, 30, 75][rng.below(4)]
    requests.push(Request {
      at,
      origin: on_avenue(rng.below(4)),
      destination: on_avenue(rng.below(4)),
      match_by,
      pickup_by: match_by + [1, 20, 600][rng.below(3)],
    })
  }

  for _ in 0..rng.below(5) { starts.push(on_avenue(rng.below(4))) }

  Evening.of(Storm.all[rng.below(Storm.all.size)], requests, starts)
}

test "small and odd evenings stand up to the same audit" (seed: Int) {
  set_time_limit(120s)
  (city, evening) = (City(), odd_evening(seed))
  for policy in [Policy.nearest_rider, pooled(0, 1), pooled(400, 5), pooled(no_limit, 7)] {
    audit(city, Run(city, evening, policy))
  }
}
