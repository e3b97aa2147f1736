// The figures that the console shows for a run, up to a given second.
import ../dispatch/ledger { Ledger, Match }
import ../dispatch/run { Run }
import ../world/weather { hour }
import ./stage { Stage, is_at, meters_covered }

pub data Passengers {
  requested: Int = 0,
  waiting: Int = 0,
  under_way: Int = 0,
  completed: Int = 0,
  gave_up: Int = 0,
  canceled: Int = 0,
}

pub fn Passengers.cancellations(self) -> Int { @gave_up + @canceled }

pub data Fleet {
  size: Int,
  carrying: Int = 0,
  driving_empty: Int = 0,
  empty_meters: F64 = 0.0,
  carrying_meters: F64 = 0.0,
  matches: Int = 0,
  pickup_seconds: Int = 0,
}

pub fn Fleet.free(self) -> Int { @size - @carrying - @driving_empty }

pub fn Fleet.empty_km(self) -> Int { (@empty_meters / 1000.0).round().to_int() else 0 }

// The part of all the distance ridden that had no passenger. It's none until someone has moved.
pub fn Fleet.empty_percent(self) -> Int? {
  (100.0 * @empty_meters / (@empty_meters + @carrying_meters)).round().to_int()
}

// This is of the pickups that riders were sent on, including those that were then canceled.
pub fn Fleet.average_pickup(self) -> Int? {
  if @matches == 0 { none } else { (@pickup_seconds + @matches / 2) / @matches }
}

pub data Tally { passengers: Passengers, fleet: Fleet }

pub fn Tally.at(run: Run, now: Int) -> Tally {
  claim are_counted(run, now, result.passengers) and is_counted(run, now, result.fleet)

  Tally { passengers: count_passengers(run, now), fleet: count_fleet(run, now) }
}

// A run's history has a tally this often, in seconds, from the start of the hour to its end.
pub const history_step = 30

pub fn history(run: Run) -> List<Tally> {
  claim result.size == hour / history_step + 1
  claim every step, tally in result {
    are_counted(run, step * history_step, tally.passengers)
      and is_counted(run, step * history_step, tally.fleet)
  }

  List.filled_by(hour / history_step + 1, step => Tally.at(run, step * history_step))
}

spec fn number_at(run: Run, now: Int, stage: Stage, among: Int) -> Int {
  range_list(0, among).count(request => is_at(run, request, now, stage))
}

spec fn are_counted_among(run: Run, now: Int, count: Passengers, among: Int) -> Bool {
  count.waiting == number_at(run, now, :waiting, among)
    and count.under_way
      == number_at(run, now, :rider_coming, among) + number_at(run, now, :riding, among)
    and count.completed == number_at(run, now, :completed, among)
    and count.gave_up == number_at(run, now, :gave_up, among)
    and count.canceled == number_at(run, now, :canceled, among)
}

pub spec fn are_counted(run: Run, now: Int, count: Passengers) -> Bool {
  are_counted_among(run, now, count, run.evening.requests.size)
}

pub fn count_passengers(run: Run, now: Int) -> Passengers {
  // Everyone who has asked is counted once, and the policy has no bearing on how many that is.
  claim result.requested == run.evening.requests.count(request => request.at <= now)
  claim result.requested
    == result.waiting + result.under_way + result.completed + result.gave_up + result.canceled
  claim are_counted(run, now, result)

  var count = Passengers {}
  for request in 0..run.evening.requests.size {
    invariant are_counted_among(run, now, count, request)

    match stage.of_passenger(run, request, now) {
      :yet_to_ask => continue
      :waiting => count.waiting += 1
      :rider_coming | :riding => count.under_way += 1
      :completed => count.completed += 1
      :gave_up => count.gave_up += 1
      :canceled => count.canceled += 1
    }

    count.requested += 1
  }

  count
}

spec fn is_counted_among(matches: [Match], now: Int, fleet: Fleet) -> Bool {
  fleet.matches == matches.count(made => made.made_at() <= now)
    and fleet.pickup_seconds
      == matches.sum(made => if made.made_at() <= now { made.pickup_seconds } else { 0 })
    and fleet.carrying == matches.count(made => stage.of_rider(made, now) == :carrying)
    and fleet.driving_empty == matches.count(made => stage.of_rider(made, now) == :driving_empty)
}

pub spec fn is_counted(run: Run, now: Int, fleet: Fleet) -> Bool {
  fleet.size == run.evening.starts.size and is_counted_among(run.ledger.matches, now, fleet)
}

fn count_fleet(run: Run, now: Int) -> Fleet {
  claim is_counted(run, now, result)

  var fleet = Fleet { size: run.evening.starts.size }
  for position, made in run.ledger.matches {
    invariant fleet.size == run.evening.starts.size
    invariant is_counted_among(run.ledger.matches[..position], now, fleet)

    if made.made_at() > now {
      // The ledger is in order of time, so none of the rest count either.
      proof ignores_the_future(run.ledger.matches, position, now, fleet)
      break
    }

    fleet.matches += 1
    fleet.pickup_seconds += made.pickup_seconds
    fleet.empty_meters += meters_covered(made.approach, F64(now))
    if made.trip is some(trip) { fleet.carrying_meters += meters_covered(trip, F64(now)) }

    match stage.of_rider(made, now) {
      :carrying => fleet.carrying += 1
      :driving_empty => fleet.driving_empty += 1
      :free => continue
    }
  }

  fleet
}

proof fn ignores_the_future(matches: [Match], first: Int, now: Int, fleet: Fleet) {
  require 0 <= first <= matches.size, is_counted_among(matches[..first], now, fleet)
  require every later in first..matches.size { matches[later].made_at() > now }
  claim is_counted_among(matches, now, fleet)
  decreases matches.size - first

  if first < matches.size { ignores_the_future(matches, first + 1, now, fleet) }
}

// No rider is counted twice, so the figures never have more busy riders than there are in the
// fleet.
pub proof fn never_overcounts(run: Run, now: Int, fleet: Fleet) {
  require is_counted(run, now, fleet)
  claim fleet.carrying + fleet.driving_empty <= fleet.size

  spec busy = run.ledger.matches.filter(made => made.made_at() <= now < made.ends_at())
  have_own_riders(run.ledger, now, run.ledger.matches.size)
  pigeonhole_in_range(busy, made => made.rider, 0, fleet.size)
}

proof fn have_own_riders(ledger: Ledger, now: Int, among: Size) {
  require among <= ledger.matches.size

  spec matches = ledger.matches[..among]
  spec busy = matches.filter(made => made.made_at() <= now < made.ends_at())
  claim busy.all_distinct(made => made.rider)
  claim busy.size
    == matches.count(made => stage.of_rider(made, now) == :carrying)
      + matches.count(made => stage.of_rider(made, now) == :driving_empty)

  if among > 0 { have_own_riders(ledger, now, among - 1) }
}
