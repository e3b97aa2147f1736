// What a run is measured by, in the charts and in a study.
import fields
import ../dispatch/ledger { Match }
import ../dispatch/run { Run }
import ../world/weather { hour }
import ./tally { Tally }

pub table Measure | label: Str         | unit: Str {
  trips           | "Completed trips"  | ""
  cancellations   | "Cancellations"    | ""
  empty_km        | "Empty driving"    | " km"
  wait            | "Passenger's wait" | " s"
}

pub fn Measure.is_better(self, figure: Int, than: Int) -> Bool {
  claim result == if self == :trips { figure > than } else { figure < than }

  match self {
    :trips => figure > than
    :cancellations | :empty_km | :wait => figure < than
  }
}

// The measures that a tally has, so that they can be charted through the hour.
pub type Tallied = Measure where it != :wait

pub const tallied: List<Tallied> = [:trips, :cancellations, :empty_km]

pub fn figure_in(tally: Tally, measure: Tallied) -> Int {
  match measure {
    :trips => tally.passengers.completed
    :cancellations => tally.passengers.cancellations()
    :empty_km => tally.fleet.empty_km()
    :wait => panic("the wait isn't tallied")
  }
}

// The four whole numbers that a study keeps of each run, all taken at 18:00.
pub data Figures { trips: Int, cancellations: Int, empty_km: Int, wait: Int }
pub Figures is fields.Fields

pub fn Figures.at_end(run: Run) -> Figures {
  spec shown = Tally.at(run, hour)
  claim result.trips == shown.passengers.completed
  claim result.cancellations == shown.passengers.cancellations()
  claim result.empty_km == shown.fleet.empty_km()
  claim is_mean_wait(run, result.wait)

  last = Tally.at(run, hour)
  Figures {
    trips: figure_in(last, :trips),
    cancellations: figure_in(last, :cancellations),
    empty_km: figure_in(last, :empty_km),
    wait: mean_wait(run),
  }
}

pub fn Figures.get(self, measure: Measure) -> Int {
  match measure {
    :trips => @trips
    :cancellations => @cancellations
    :empty_km => @empty_km
    :wait => @wait
  }
}

spec fn is_picked_up(made: Match) -> Bool { made.trip is some(trip) and trip.departs <= hour }

spec fn seconds_waited(run: Run, made: Match) -> Int {
  if is_picked_up(made) {
    made.approach.arrives - run.evening.requests[made.request].at
  } else {
    0
  }
}

// The exact mean is at most half a second below `wait`, and less than half a second above it.
spec fn is_mean_wait(run: Run, wait: Int) -> Bool {
  people = run.ledger.matches.count(is_picked_up)
  seconds = run.ledger.matches.sum(made => seconds_waited(run, made))
  (2 * wait - 1) * people <= 2 * seconds < (2 * wait + 1) * people
}

fn mean_wait(run: Run) -> Int {
  claim is_mean_wait(run, result)

  var people = 0, seconds = 0
  for made in run.ledger.matches {
    if made.trip is some(trip) and trip.departs <= hour {
      people += 1
      seconds += trip.departs - run.evening.requests[made.request].at
    }
  }

  if people == 0 {
    panic("every setting picks up hundreds of people in an evening")
  }

  (2 * seconds + people).floor_div(2 * people)
}
