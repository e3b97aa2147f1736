// What comes of sending a rider to a passenger. A rider keeps the speed that they set off at until
// the end of that leg, so a pickup takes exactly the time that the dispatcher counted on.
import ../matching/pool { PickupSeconds }
import ../world/city { City, Meters }
import ../world/evening { Evening }
import ../world/streets { Corner }
import ../world/weather { Speed, Storm }
import ./ledger { Leg, Match }

pub fn seconds_to_ride(meters: Meters, speed: Speed) -> PickupSeconds {
  // It's the first whole second by which the distance has been covered.
  claim (result - 1) * speed < meters * 60 <= result * speed

  (meters * 60).ceil_div(speed)
}

fn leg(city: City, from: Corner, to: Corner, departs: Int, speed: Speed) -> Leg {
  meters = city.meters(from, to)
  Leg { from, to, meters, departs, arrives: departs + seconds_to_ride(meters, speed) }
}

// The leg is as long as the streets make it, and is ridden at the speed of when it begins.
spec fn is_timed(city: City, storm: Storm, ridden: Leg) -> Bool {
  ridden.meters == city.meters(ridden.from, ridden.to)
    and ridden.arrives
      == ridden.departs + seconds_to_ride(ridden.meters, storm.speed(ridden.departs))
}

// The match says what comes of setting off from that corner, at that time, for that passenger.
pub spec fn is_faithful(city: City, evening: Evening, made: Match) -> Bool {
  asked = evening.requests.get(made.request) else return false
  meters = city.meters(made.approach.from, asked.origin)
  seconds = seconds_to_ride(meters, evening.storm.speed(made.made_at()))
  made.pickup_meters == meters
    and made.pickup_seconds == seconds
    and is_timed(city, evening.storm, made.approach)
    and if made.trip is some(trip) {
      // Nobody is carried after they've canceled, or to anywhere but where they asked to go.
      trip.departs == made.made_at() + seconds
        and trip.departs <= asked.pickup_by
        and made.approach.to == asked.origin
        and trip.from == asked.origin
        and trip.to == asked.destination
        and is_timed(city, evening.storm, trip)
    } else {
      // Nobody cancels on a rider who'd be in time, or is left expecting one who's been let go.
      asked.pickup_by < made.made_at() + seconds and asked.pickup_by <= made.ends_at()
    }
}

pub fn send(
  city: City,
  evening: Evening,
  rider: Size,
  from: Corner,
  request: Size,
  now: Int,
) -> Match {
  claim result.rider == rider and result.request == request and result.made_at() == now
  claim result.approach.from == from and is_faithful(city, evening, result)

  asked = evening.requests[request]
  speed = evening.storm.speed(now)
  planned = leg(city, from, asked.origin, now, speed)
  made = Match {
    rider,
    request,
    pickup_meters: planned.meters,
    pickup_seconds: planned.arrives - now,
    approach: planned,
    trip: none,
  }

  if planned.arrives <= asked.pickup_by {
    trip_speed = evening.storm.speed(planned.arrives)
    trip = leg(city, asked.origin, asked.destination, planned.arrives, trip_speed)

    // The ledger relies on this. It's Match's `where`, which alone would be left to a run-time
    // check.
    prove trip.departs == made.approach.arrives
    return Match { ..made, trip }
  }

  // The passenger cancels first, and the rider pulls over at the next corner.
  covered = ((asked.pickup_by - now) * speed).ceil_div(60)
  stop = city.corner_after(from, asked.origin, covered)
  Match { ..made, approach: leg(city, from, stop, now, speed) }
}
