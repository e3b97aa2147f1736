// Where a passenger or a rider stands at a given second of a run.
import fields
import ../dispatch/ledger { Leg, Match }
import ../dispatch/promises { is_fairly_made }
import ../dispatch/run { Run }

// A passenger who `gave_up` never had a rider, and one who `canceled` had one on the way.
pub type Stage = yet_to_ask | waiting | rider_coming | riding | completed | gave_up | canceled
pub Stage is fields.Fields

// What each stage tells a reader about the passenger's request and their match.
pub spec fn is_at(run: Run, request: Int, now: Int, stage: Stage) -> Bool {
  asked = run.evening.requests.get(request) else return false
  made = match_so_far(run, request, now) else return match stage {
    :yet_to_ask => now < asked.at
    :waiting => asked.at <= now < asked.match_by
    :gave_up => asked.match_by <= now
    else => false
  }

  match stage {
    :rider_coming => now < made.approach.arrives and now < asked.pickup_by
    :canceled => made.trip is none and asked.pickup_by <= now
    :riding => made.trip is some(trip) and trip.departs <= now < trip.arrives
    :completed => made.trip is some(trip) and trip.arrives <= now
    else => false
  }
}

// The passenger's match, if it has been made by now.
pub spec fn match_so_far(run: Run, request: Int, now: Int) -> Match? {
  position = try try run.ledger.match_of.get(request)
  made = try run.ledger.matches.get(position)
  if made.made_at() <= now { made } else { none }
}

pub fn of_passenger(run: Run, request: Size, now: Int) -> Stage {
  claim every stage: Stage { is_at(run, request, now, stage) == (stage == result) }

  proof if run.ledger.match_of.get(request) is some(some(position)) {
    is_fairly_made(run, run.ledger.matches[position])
  }

  asked = run.evening.requests[request]
  if now < asked.at { return :yet_to_ask }
  position = run.ledger.match_of[request]
    else return if now < asked.match_by { :waiting } else { :gave_up }

  made = run.ledger.matches[position]
  if now < made.made_at() { return :waiting }
  trip = made.trip else return if now < asked.pickup_by { :rider_coming } else { :canceled }
  if now < trip.departs { :rider_coming } else if now < trip.arrives { :riding } else { :completed }
}

pub type Activity = free | driving_empty | carrying

// What this match has its rider doing.
pub fn of_rider(made: Match, now: Int) -> Activity {
  claim (result == :driving_empty) == (made.approach.departs <= now < made.approach.arrives)
  claim (result == :carrying) == (made.trip is some(trip) and trip.departs <= now < trip.arrives)

  if now < made.made_at() or now >= made.ends_at() { return :free }
  if now < made.approach.arrives { :driving_empty } else { :carrying }
}

// The first rule as it's seen on the maps: two passengers never have one rider at the same time.
pub proof fn shows_no_shared_rider(run: Run, first: Size, second: Size, now: Int) {
  require first < run.evening.requests.size, second < run.evening.requests.size, first != second
  require of_passenger(run, first, now) is :rider_coming | :riding
  require of_passenger(run, second, now) is :rider_coming | :riding
  claim run.ledger.match_for(first) is some(one)
    and run.ledger.match_for(second) is some(other)
    and one.rider != other.rider
}

pub fn meters_covered(leg: Leg, now: F64) -> F64 {
  if now >= F64(leg.arrives) { return F64(leg.meters) }
  if now <= F64(leg.departs) { return 0.0 }
  F64(leg.meters) * (now - F64(leg.departs)) / F64(leg.arrives - leg.departs)
}
