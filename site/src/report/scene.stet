// Where everyone is on the map at one moment of a run.
import ../dispatch/ledger { Match }
import ../dispatch/run { Run }
import ../world/city { City }
import ../world/streets { Point }
import ./stage { meters_covered }

// A cancellation is marked for this many seconds.
const mark_lasts = 60.0

// A rider who was sent for `request`. `next` is the corner that they're heading for, and
// `passenger` is where the person whom they're fetching stands.
pub data Moving { request: Size, at: Point, next: Point, passenger: Point? = none }

pub data Waiting { request: Size, at: Point }

// `freshness` falls from 1 to 0 as the mark ages.
pub data Cancellation { key request: Size, at: Point, freshness: F64 }

pub data Scene {
  free: List<Point> = [],
  driving_empty: List<Moving> = [],
  carrying: List<Moving> = [],
  waiting: List<Waiting> = [],
  cancellations: List<Cancellation> = [],
}

pub fn Scene.at(city: City, run: Run, clock: F64) -> Scene {
  var scene = Scene {}
  scene.add_riders(city, run, clock)
  scene.add_passengers(city, run, clock)
  scene
}

pub fn whole_second(clock: F64) -> Int { clock.floor().to_int() else 0 }

fn Scene.add_riders(edit self, city: City, run: Run, clock: F64) {
  now = whole_second(clock)
  var latest = List<Size?>.filled(run.evening.starts.size, none)
  for position, made in run.ledger.matches {
    if made.made_at() <= now { latest[made.rider] = position }
  }

  for rider, position in latest {
    if position is some(known) {
      made = run.ledger.matches[known]
      match stage.of_rider(made, now) {
        :free => @free.push(city.position(made.last_leg().to))
        :driving_empty => @driving_empty.push(moving(city, run, made, clock))
        :carrying => @carrying.push(moving(city, run, made, clock))
      }
    } else {
      @free.push(city.position(run.evening.starts[rider]))
    }
  }
}

fn moving(city: City, run: Run, made: Match, clock: F64) -> Moving {
  path = path_ahead(city, run, made, clock)
  is_fetching = stage.of_passenger(run, made.request, whole_second(clock)) == :rider_coming
  Moving {
    request: made.request,
    at: path[0],
    next: path.get(1) else path[0],
    passenger: if is_fetching {
      city.position(run.evening.requests[made.request].origin)
    } else {
      none
    },
  }
}

// The streets that a matched rider still has to cover, to the passenger or to the destination.
pub fn path_ahead(city: City, run: Run, made: Match, clock: F64) -> List<Point> {
  if made.trip is some(trip) and clock >= F64(trip.departs) {
    return city.path_ahead(trip.from, trip.to, meters_covered(trip, clock))
  }

  origin = run.evening.requests[made.request].origin
  city.path_ahead(made.approach.from, origin, meters_covered(made.approach, clock))
}

fn Scene.add_passengers(edit self, city: City, run: Run, clock: F64) {
  now = whole_second(clock)
  for request, asked in run.evening.requests {
    left_at = match stage.of_passenger(run, request, now) {
      :yet_to_ask => return
      :gave_up => asked.match_by
      :canceled => asked.pickup_by
      :riding | :completed | :rider_coming => continue
      :waiting => {
        @waiting.push(Waiting { request, at: city.position(asked.origin) })
        continue
      }
    }

    freshness = 1.0 - (clock - F64(left_at)) / mark_lasts
    if freshness > 0.0 {
      @cancellations.push(Cancellation { request, at: city.position(asked.origin), freshness })
    }
  }
}
