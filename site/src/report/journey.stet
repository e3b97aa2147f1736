// One passenger's evening, for following them on the map.
import ../dispatch/run { Run }
import ../world/city { City }
import ../world/streets { Point }
import ./scene { path_ahead, whole_second }
import ./stage { Stage }

// `route` starts where their rider is, and is empty unless one is fetching or carrying them.
pub data Journey { stage: Stage, origin: Point, destination: Point, route: List<Point> }

pub fn Journey.at(city: City, run: Run, request: Size, clock: F64) -> Journey {
  asked = run.evening.requests[request]
  current = stage.of_passenger(run, request, whole_second(clock))
  var route = List<Point>()
  if current is :rider_coming | :riding and run.ledger.match_for(request) is some(made) {
    route = path_ahead(city, run, made, clock)
  }

  Journey {
    stage: current,
    origin: city.position(asked.origin),
    destination: city.position(asked.destination),
    route,
  }
}

// A click further than this from any mark, in meters, picks nobody.
const pick_range = 250.0

// The passenger whose mark, or whose rider's, is nearest to a point on the map.
pub fn pick(city: City, run: Run, clock: F64, point: Point) -> Size? {
  var nearest: Size? = none, least = pick_range
  for request in 0..run.evening.requests.size {
    journey = Journey.at(city, run, request, clock)
    distance = match journey.stage {
      :waiting => point.distance_to(journey.origin)
      :rider_coming => min(point.distance_to(journey.origin), point.distance_to(journey.route[0]))
      :riding => point.distance_to(journey.route[0])
      else => continue
    }

    if distance < least { (nearest, least) = (some(request), distance) }
  }

  nearest
}
