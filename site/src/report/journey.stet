// One passenger's evening, for following them on the map.
import ../dispatch/run { Run }
import ../world/city { City }
import ../world/streets { Point }
import ./scene { Scene, path_ahead, whole_second }
import ./stage { Stage }

// `route` starts where their rider is, and is empty unless one is fetching or carrying them.
pub data Journey { stage: Stage, origin: Point, destination: Point, route: List<Point> }

pub fn Journey.at(city: City, run: Run, request: Size, clock: F64) -> Journey {
  asked = run.evening.requests[request]
  current = stage.of_passenger(run, request, whole_second(clock))
  var route = List<Point>()
  if current is :rider_coming | :riding and run.ledger.match_for(request) is some(made) {
    route = path_ahead(city, run, made, clock)
  }

  Journey {
    stage: current,
    origin: city.position(asked.origin),
    destination: city.position(asked.destination),
    route,
  }
}

// A click further than this from any mark, in meters, picks nobody.
const pick_range = 250.0

// The passenger whose mark, or whose rider's, is nearest to a point on the map. It goes by the
// scene that's drawn. On a corner that has several marks, someone who's still there comes before a
// cross.
pub fn pick(city: City, run: Run, clock: F64, point: Point) -> Size? {
  drawn = Scene.at(city, run, clock)
  marks = drawn.waiting.map(waiting => (waiting.request, waiting.at))
    + drawn.driving_empty.filter_map(rider => (rider.request, try rider.passenger))
    + (drawn.driving_empty + drawn.carrying).map(rider => (rider.request, rider.at))
    + drawn.cancellations.map(cross => (cross.request, cross.at))

  var nearest: Size? = none, least = pick_range
  for (request, at) in marks {
    distance = point.distance_to(at)
    if distance < least { (nearest, least) = (some(request), distance) }
  }

  nearest
}
