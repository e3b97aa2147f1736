// The figures that the console shows for a run, up to a given second.
import ../dispatch/run { Run }
import ../world/weather { hour }
import ./stage { meters_covered }

pub data Passengers {
  requested: Int = 0,
  waiting: Int = 0,
  under_way: Int = 0,
  completed: Int = 0,
  gave_up: Int = 0,
  canceled: Int = 0,
}

pub fn Passengers.cancellations(self) -> Int { @gave_up + @canceled }

pub data Fleet {
  size: Int,
  carrying: Int = 0,
  driving_empty: Int = 0,
  empty_meters: F64 = 0.0,
  carrying_meters: F64 = 0.0,
  matches: Int = 0,
  pickup_seconds: Int = 0,
}

pub fn Fleet.free(self) -> Int { @size - @carrying - @driving_empty }

pub fn Fleet.empty_km(self) -> Int { (@empty_meters / 1000.0).round().to_int() else 0 }

// The part of all the distance ridden that had no passenger. It's none until someone has moved.
pub fn Fleet.empty_percent(self) -> Int? {
  (100.0 * @empty_meters / (@empty_meters + @carrying_meters)).round().to_int()
}

// This is of the pickups that riders were sent on, including those that were then canceled.
pub fn Fleet.average_pickup(self) -> Int? {
  if @matches == 0 { none } else { (@pickup_seconds + @matches / 2) / @matches }
}

pub data Tally { passengers: Passengers, fleet: Fleet }

pub fn Tally.at(run: Run, now: Int) -> Tally {
  Tally { passengers: count_passengers(run, now), fleet: count_fleet(run, now) }
}

// A run's history has a tally this often, in seconds, from the start of the hour to its end.
pub const history_step = 30

pub fn history(run: Run) -> List<Tally> {
  List.filled_by(hour / history_step + 1, step => Tally.at(run, step * history_step))
}

pub fn count_passengers(run: Run, now: Int) -> Passengers {
  // Everyone who has asked is counted once, and the policy has no bearing on how many that is.
  claim result.requested == run.evening.requests.count(request => request.at <= now)
  claim result.requested
    == result.waiting + result.under_way + result.completed + result.gave_up + result.canceled

  var count = Passengers {}
  for request in 0..run.evening.requests.size {
    match stage.of_passenger(run, request, now) {
      :yet_to_ask => continue
      :waiting => count.waiting += 1
      :rider_coming | :riding => count.under_way += 1
      :completed => count.completed += 1
      :gave_up => count.gave_up += 1
      :canceled => count.canceled += 1
    }

    count.requested += 1
  }

  count
}

fn count_fleet(run: Run, now: Int) -> Fleet {
  var fleet = Fleet { size: run.evening.starts.size }
  for made in run.ledger.matches {
    if made.made_at() > now { break }
    fleet.matches += 1
    fleet.pickup_seconds += made.pickup_seconds
    fleet.empty_meters += meters_covered(made.approach, F64(now))
    if made.trip is some(trip) { fleet.carrying_meters += meters_covered(trip, F64(now)) }

    match stage.of_rider(made, now) {
      :carrying => fleet.carrying += 1
      :driving_empty => fleet.driving_empty += 1
      :free => continue
    }
  }

  fleet
}
