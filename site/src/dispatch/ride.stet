// What comes of sending a rider to a passenger. A rider keeps the speed that they set off at until
// the end of that leg, so a pickup takes exactly the time that the dispatcher counted on.
import ../matching/pool { PickupSeconds }
import ../world/city { City, Meters }
import ../world/evening { Evening }
import ../world/streets { Corner }
import ../world/weather { Speed }
import ./ledger { Leg, Match }

pub fn seconds_to_ride(meters: Meters, speed: Speed) -> PickupSeconds {
  // It's the first whole second by which the distance has been covered.
  claim (result - 1) * speed < meters * 60 <= result * speed

  (meters * 60).ceil_div(speed)
}

fn leg(city: City, from: Corner, to: Corner, departs: Int, speed: Speed) -> Leg {
  meters = city.meters(from, to)
  Leg { from, to, meters, departs, arrives: departs + seconds_to_ride(meters, speed) }
}

pub fn send(
  city: City,
  evening: Evening,
  rider: Size,
  from: Corner,
  request: Size,
  now: Int,
) -> Match {
  claim result.rider == rider and result.request == request and result.made_at() == now

  // Nobody is carried after they've canceled, or to anywhere but where they asked to go.
  claim if result.trip is some(trip) {
    trip.departs <= evening.requests[request].pickup_by
      and trip.from == evening.requests[request].origin
      and trip.to == evening.requests[request].destination
  }

  asked = evening.requests[request]
  speed = evening.storm.speed(now)
  planned = leg(city, from, asked.origin, now, speed)
  made = Match {
    rider,
    request,
    pickup_meters: planned.meters,
    pickup_seconds: planned.arrives - now,
    approach: planned,
    trip: none,
  }

  if planned.arrives <= asked.pickup_by {
    trip_speed = evening.storm.speed(planned.arrives)
    return Match {
      ..made,
      trip: leg(city, asked.origin, asked.destination, planned.arrives, trip_speed),
    }
  }

  // The passenger cancels first, and the rider pulls over at the next corner.
  covered = ((asked.pickup_by - now) * speed).ceil_div(60)
  stop = city.corner_after(from, asked.origin, covered)
  Match { ..made, approach: leg(city, from, stop, now, speed) }
}
