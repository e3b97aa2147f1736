// Where a passenger or a rider stands at a given second of a run.
import fields
import ../dispatch/ledger { Leg, Match }
import ../dispatch/run { Run }

// A passenger who `gave_up` never had a rider, and one who `canceled` had one on the way.
pub type Stage = yet_to_ask | waiting | rider_coming | riding | completed | gave_up | canceled
pub Stage is fields.Fields

pub fn of_passenger(run: Run, request: Size, now: Int) -> Stage {
  asked = run.evening.requests[request]
  if now < asked.at { return :yet_to_ask }
  position = run.ledger.match_of[request]
    else return if now < asked.match_by { :waiting } else { :gave_up }

  made = run.ledger.matches[position]
  if now < made.made_at() { return :waiting }
  trip = made.trip else return if now < asked.pickup_by { :rider_coming } else { :canceled }
  if now < trip.departs { :rider_coming } else if now < trip.arrives { :riding } else { :completed }
}

pub type Activity = free | driving_empty | carrying

// What this match has its rider doing.
pub fn of_rider(made: Match, now: Int) -> Activity {
  if now < made.made_at() or now >= made.ends_at() { return :free }
  if now < made.approach.arrives { :driving_empty } else { :carrying }
}

pub fn meters_covered(leg: Leg, now: F64) -> F64 {
  if now >= F64(leg.arrives) { return F64(leg.meters) }
  if now <= F64(leg.departs) { return 0.0 }
  F64(leg.meters) * (now - F64(leg.departs)) / F64(leg.arrives - leg.departs)
}
