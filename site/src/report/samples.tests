// Evenings for tests to share.
import ../dispatch/policy { Policy }
import ../dispatch/run { Run }
import ../world/city { City }
import ../world/evening { Evening, Request, Scenario }
import ../world/streets { corner_at }
import ./study { Length, Results, Study }

fn asking(at: Int, column: Int, pickup_by: Int) -> Request {
  Request {
    at,
    origin: corner_at(column, 7),
    destination: corner_at(8, 12),
    match_by: at + 30,
    pickup_by,
  }
}

// Two riders and three passengers on a dry avenue. The first is carried, the second cancels while
// their rider is on the way, and the third finds nobody free.
pub fn small_run(city: City) -> Run {
  requests: List<Request> = [asking(10, 8, 600), asking(20, 14, 80), asking(30, 3, 600)]
  Run(city, Evening.of(:dry, requests, [corner_at(0, 7), corner_at(6, 7)]), :nearest_rider)
}

pub fn downpour_run(city: City, policy: Policy) -> Run {
  Run(city, Evening(city, Scenario { storm: :downpour, fleet_size: 160, day: 1 }), policy)
}

pub fn finished(take study: Study) -> Study {
  while not study.is_finished() { study = study.advanced() }

  study
}

pub fn study_of(first: Scenario, length: Length) -> Study { finished(Study(first, length)) }

// The ticket's usual study, but with any number of evenings.
pub fn downpours(length: Length) -> List<Results> {
  study_of(Scenario { storm: :downpour, fleet_size: 160, day: 1 }, length).evenings
}
